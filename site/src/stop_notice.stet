// Says why a machine has stopped, and lets anyone clear its flag.
import calls
import widgets/relative_time { RelativeTime }
import ../../src/machines { Flag }

pub view StopNotice(flag: Flag) {
  live decision = calls.deciding_on(flag)

  <div class="stop-notice">
    <p>
      <strong>
        if flag.reason.is_blank() { "Stopped" } else { "Stopped: {flag.reason}" }
      </strong>
      <small>"{flag.by.name} · " <RelativeTime at={flag.by.at} is_past={true}/></small>
    </p>
    <button
      class="small"
      aria-label="Machine {flag.machine} is running again"
      on.click={await Server.machines.mark_running(@decision.seen)}
    >
      "Running again"
    </button>
  </div>
}
