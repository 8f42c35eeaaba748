// One order, with whichever step the person can take next.
import locale
import ../../share/bag
import ../../share/words
import ../../src/orders { Details, Event }
import ./cancel_button { CancelButton }
import ./comparison { Comparison }
import ./count_form { Correction, CountForm }
import ./layout { Shell }
import ./order_views { LotList, Shortage, StatusBadge }
import ./packing_panel { PackingPanel }
import ./sign_off_form { SignOffForm }
import ./stop_notice { StopNotice }

view OrderScreen(number: Int) at "/orders/{number}" in Shell {
  live order = await Server.orders.one(number)

  <title>"Order {number}"</title>
  <header>
    <hgroup>
      <h1>"Order {number} for machine {@order.summary.machine}"</h1>
      <p class="row">
        <StatusBadge status={@order.summary.status}/>"{words.dollars(@order.summary.value)} ordered"
      </p>
    </hgroup>
    if @order.steps.has(:cancel) { <CancelButton order={@order.summary}/> }
  </header>
  if @order.flag is some(flag) { <StopNotice flag={flag}/> }
  <div class="panels">
    <div class="stack"><Contents order={@order}/></div>
    <Timeline events={@order.events}/>
  </div>
}

view Contents(order: Details) {
  if order.lines is some(lines) {
    <PackedBag order={order} lines={lines}/>
  } else if order.steps.has(:pack) {
    <PackingPanel number={order.summary.number}/>
  } else {
    <div class="card stack">
      <h2>"What was ordered"</h2><LotList lots={order.wanted} label="Ordered"/>
    </div>
  }
}

view PackedBag(order: Details, lines: [bag.Line]) {
  live packed = bag.contents(lines)

  for line in lines key line.wanted.kind.key() { <Shortage line={line}/> }
  if order.counted is some(counted) {
    <Comparison
      ordered={order.wanted}
      packed={@packed}
      counted={counted}
      corrected={order.corrected}
    />
    if order.steps.has(:sign_off) {
      <SignOffForm number={order.summary.number} is_corrected={order.corrected is not none}/>
    } else if order.summary.status is :differs {
      <p class="alert">
        "A clerk or a manager who neither packed nor counted this bag has to sign it off."
      </p>
    }
    <Correction
      number={order.summary.number}
      packed={@packed}
      first={counted}
      is_offered={order.steps.has(:correct)}
    />
  } else if order.steps.has(:count) {
    <CountForm number={order.summary.number} packed={@packed}/>
  } else {
    if order.summary.status is :packed {
      <p class="alert">"You packed this bag, so someone else has to count it."</p>
    }
    <div class="card stack"><h2>"What was packed"</h2><LotList lots={@packed} label="Packed"/></div>
  }
}

view Timeline(events: [Event]) {
  <aside class="card stack">
    <h2>"Who did what"</h2>
    <ol class="timeline">
      for step in events {
        <li>
          <strong>"{step.verb} by {step.by.name}"</strong>
          <small class="muted">{locale.date_time(step.by.at)}</small>
          if not step.note.is_blank() { <q>{step.note}</q> }
        </li>
      }
    </ol>
  </aside>
}
