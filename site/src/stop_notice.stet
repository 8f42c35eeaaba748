// Says why a machine has stopped, and lets anyone clear its flag.
import widgets/relative_time { RelativeTime }
import ../../src/machines { Flag }
import ./deciding { working_from }

pub view StopNotice(flag: Flag) {
  live decision = working_from(flag)

  <div class="stop-notice">
    <p>
      <strong>
        if flag.reason.is_blank() { "Stopped" } else { "Stopped: {flag.reason}" }
      </strong>
      <small>"{flag.by.name} · " <RelativeTime at={flag.by.at} is_past={true}/></small>
    </p>
    <button
      class="small"
      aria-label="Machine {flag.machine} is running again"
      on.click={await Server.machines.mark_running(@decision.seen) catch refusal {
        @decision.tell(refusal)
      }}
    >
      "Running again"
    </button>
  </div>
}
