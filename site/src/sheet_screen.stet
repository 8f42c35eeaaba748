// One balance sheet. For an attendant the query is refused, and they get the error page.
import locale
import ../../share/words
import ../../src/closing
import ../../src/sheet { OrderAmount }
import ../../src/sheets { Check, Recount }
import ./form_parts { Field }
import ./layout { Shell }
import ./sheet_tables { MachinesTable, SafeTable }

view SheetScreen(number: Int) at "/sheets/{number}" in Shell {
  live shown = await Server.sheets.one(number)
  live figures = @shown.figures

  <title>"Sheet {number}"</title>
  <header class="for-paper">
    <hgroup>
      <h1>"Sheet {number}"</h1>
      if @shown.closed is some(closed) {
        <p>"Closed by {closed.name}, {locale.date_time(closed.at)}"</p>
        <CheckLine check={@shown.check}/>
      } else {
        <p>"Open, with the figures so far"</p>
        <PrintedLine/>
      }
    </hgroup>
    if @shown.closed is none {
      <a class="button primary" href="/sheets/{number}/close">"Count the safe and close"</a>
    }
  </header>
  <section class="stack">
    <hgroup><h2>"The safe"</h2><p>"In rolls or bundles, with the totals in dollars"</p></hgroup>
    <SafeTable kinds={@figures.kinds} total={@figures.safe_total}/>
    <RecountList recounts={@figures.recounts}/>
  </section>
  <section class="stack">
    <hgroup>
      <h2>"The machines"</h2><p>"A bag is out from packing until it's counted or canceled"</p>
    </hgroup>
    <MachinesTable machines={@figures.machines} total={@figures.machines_total}/>
    <OrderList label="Orders still out" orders={@figures.out} shows_plus={false}/>
    <OrderList label="Differences not signed off" orders={@figures.unsigned} shows_plus={true}/>
  </section>
  if @shown.may_check { <CheckForm number={number}/> }
}

view PrintedLine() {
  var printed_at = Clock.now()

  // The screen may have been open for hours.
  task note_the_time {
    loop {
      await Window.wait_for(["beforeprint"])
      @printed_at = Clock.now()
    }
  }

  <p class="printed">"Printed {locale.date_time(@printed_at)}"</p>
}

view CheckLine(check: Check?) {
  <p class="about">
    if check is some(Check { by, note }) {
      "Checked by {by.name}, {locale.date_time(by.at)}"
      if not note.is_blank() { ": " <q>{note}</q> }
    } else {
      "Not checked"
    }
  </p>
}

view CheckForm(number: Int) {
  <form class="card" on.submit={await Server.closing.mark_checked(number, form)}>
    <hgroup>
      <h2>"Check this sheet"</h2><p>"Your name is saved beside the close. No figure changes."</p>
    </hgroup>
    <Field label="Note (optional)" name="note"/>
    <footer><button class="primary">"Mark as checked"</button></footer>
  </form>
}

view RecountList(recounts: [Recount]) {
  <h3>"Recounts"</h3>
  if recounts.is_empty() {
    <p class="muted">"None changed a figure."</p>
  } else {
    <ul class="list" aria-label="Recounts">
      for i, recount in recounts key i {
        <li>
          <div class="about">
            "{words.full_name(recount.kind)}: "
            // A recount didn't always need a reason.
            if recount.reason.is_blank() { "no reason was saved" } else { <q>{recount.reason}</q> }
            <small>"{locale.date_time(recount.by.at)} by {recount.by.name}"</small>
          </div>
          <span class="number">{words.signed(recount.change)}</span>
        </li>
      }
    </ul>
  }
}

view OrderList(label: Str, orders: [OrderAmount], shows_plus: Bool) {
  <h3>{label}</h3>
  if orders.is_empty() {
    <p class="muted">"There are none."</p>
  } else {
    // Differences that nobody signs off can run to thousands. A later part is only laid out when
    // it's scrolled to, and unlike a loop's `row_height`, that leaves no row off a printout.
    <div>
      for i, part in orders.chunks(200) key i {
        <ul class="list part" aria-label={label}>
          for amount in part { <OrderItem amount={amount} shows_plus={shows_plus}/> }
        </ul>
      }
    </div>
  }
}

view OrderItem(amount: OrderAmount, shows_plus: Bool) {
  <li>
    <div>
      <a href="/orders/{amount.order}">"Order {amount.order}"</a>" for machine {amount.machine}"
    </div>
    <span class="number">
      {if shows_plus { words.signed_dollars(amount.cents) } else { words.dollars(amount.cents) }}
    </span>
  </li>
}
