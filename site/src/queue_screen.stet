// The orders that the cash office has still to pack, with stopped machines first.
import icons { Icon }
import widgets/relative_time { RelativeTime }
import ../../share/words
import ../../src/machines
import ../../src/packing { Waiting }
import ../../src/receiving
import ./layout { Shell }
import ./order_views { OrderLink }

view QueueScreen() at "/queue" in Shell {
  live queue = await Server.packing.queue()
  live cards = await Server.machines.list()
  live differences = await Server.receiving.differences()

  <title>"To pack"</title>
  <header>
    <hgroup><h1>"To pack"</h1><p>"Stopped machines first, and then the oldest orders"</p></hgroup>
  </header>
  for card in @cards if card.flag is not none and card.orders.is_empty() {
    <p class="alert warning">"Machine {card.number} has stopped, and has no change on order."</p>
  }
  if @queue.is_empty() {
    <div class="empty">
      <Icon name={icons.package_check}/>
      <h2>"Nothing to pack"</h2>
      <p>"New orders appear here as they're sent."</p>
    </div>
  }
  <div class="queue">
    for entry in @queue key entry.summary.number { <QueueRow entry={entry}/> }
  </div>
  if not @differences.is_empty() {
    <section class="stack">
      <h2>"Differences to sign off"</h2>
      for order in @differences { <OrderLink order={order}/> }
    </section>
  }
}

view QueueRow(entry: Waiting) {
  live order = entry.summary

  <a class="card entry" class.stopped={entry.flag is not none} href="/orders/{@order.number}">
    <span class="lane-light" aria-hidden="true">"{@order.machine}"</span>
    <div class="about">
      <div class="row">
        <h2>"Machine {@order.machine}"</h2>
        if entry.flag is some(flag) {
          <span class="badge danger">
            <span>"Stopped " <RelativeTime at={flag.by.at} is_past={true}/></span>
          </span>
        }
      </div>
      <p>{words.lots(entry.wanted).join(", ")}</p>
      <small class="muted">
        "Order {@order.number} · {@order.placed.name} · "
        <RelativeTime at={@order.placed.at} is_past={true}/>
        if not entry.note.is_blank() { " · “{entry.note}”" }
      </small>
    </div>
    <div class="outlook">
      <strong class="number">{words.dollars(@order.value)}</strong>
      match entry.outlook {
        :in_full => <span class="status success">"In stock"</span>
        :made_up => <span class="status warning">"Needs smaller coins"</span>
        :short => <span class="status danger">"Will be short"</span>
      }
    </div>
  </a>
}
