// The parts of an order that several screens show.
import icons { Icon }
import ../../share/bag { Line }
import ../../share/cash { Lot }
import ../../share/words
import ../../src/order { Status }
import ../../src/orders { Summary }
import ./cash_views { KindLabel, Total }

pub table status_label(status: Status) -> Str {
  :waiting    => "Waiting"
  :packed     => "Ready to count"
  :received   => "Received"
  :differs    => "Count differs"
  :signed_off => "Signed off"
  :canceled   => "Canceled"
}

pub view StatusBadge(status: Status) {
  <span
    class="badge"
    class.hue-1={status is :packed}
    class.success={status is :received}
    class.danger={status is :differs}
  >
    {status_label(status)}
  </span>
}

pub view OrderLink(order: Summary) {
  <a class="order-link" href="/orders/{order.number}" aria-label="Open order {order.number}">
    <span>"Order {order.number} · {words.dollars(order.value)}"</span>
    <span class="state"><StatusBadge status={order.status}/></span>
    <Icon name={icons.chevron_right}/>
  </a>
}

pub view LotList(lots: [Lot], label: Str) {
  <ul class="list" aria-label={label}>
    for lot in lots key lot.kind.key() {
      <li>
        <KindLabel kind={lot.kind}/>
        <strong class="times number">"× {lot.count}"</strong>
        <span class="amount number">{words.dollars(lot.value())}</span>
      </li>
    }
  </ul>
  <Total label={label} cents={cash.total(lots)}/>
}

// Says what a line is missing, and what makes up for it. It draws nothing for a line that's in
// full.
pub view Shortage(line: Line, children: view()) {
  live missing = line.missing()
  live value = words.dollars(@missing.value())

  if line.outcome() is not :in_full {
    <div class="shortage" class.short={line.outcome() is :short}>
      <p>
        if line.outcome() is :short {
          <strong>"{words.name(@missing.kind)}: short by {@value}"</strong>
          <span>"Missing {words.lot(@missing)}, of {line.wanted.count} ordered"</span>
        } else {
          <strong>"{words.name(@missing.kind)}: {@value} made up with smaller coins"</strong>
          <span>
            "{words.lots(line.substitutes).join(" + ")} in place of {words.lot(@missing)}"
          </span>
        }
      </p>
      children()
    </div>
  }
}
