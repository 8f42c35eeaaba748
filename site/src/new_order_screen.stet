// Where an attendant orders change for one machine.
import router
import widgets/toasts
import ../../share/cash { Lot }
import ../../src/orders
import ./cash_views { LotsPicker }
import ./deciding { working_from }
import ./form_parts { Field }
import ./layout { Shell }
import ./order_views { OrderLink }
import ./stop_notice { StopNotice }

view NewOrderScreen(number: Int) at "/machines/{number}/order" in Shell {
  live choices = await Server.orders.form_for(number)
  live on_order = working_from(@choices.machine.orders.map(order => order.number))
  var lots = List<Lot>()

  <title>"Change for machine {number}"</title>
  <div class="stack one-column">
    <hgroup><h1>"Change for machine {number}"</h1><p>{@choices.machine.place}</p></hgroup>
    if @choices.machine.flag is some(flag) { <StopNotice flag={flag}/> }
    if not @choices.machine.orders.is_empty() {
      <p class="alert warning">"Change is already on order for this machine."</p>
      for order in @choices.machine.orders { <OrderLink order={order}/> }
    }
    if @choices.kinds.is_empty() {
      <p class="empty">"The cash office hasn't listed any rolls or bundles yet."</p>
    } else {
      <form
        class="card"
        on.submit={
          placed = await Server.orders.place(number, @on_order.seen, @lots, form) catch refusal {
            @on_order.tell(refusal)
          }
          form.reset()
          toasts.show("Order {placed} has gone to the cash office.", kind: :success)
          router.push("/")
        }
      >
        <LotsPicker kinds={@choices.kinds} lots={edit @lots}/>
        <Field label="Note for the cash office (optional)" name="note"/>
        <footer>
          <button class="primary">"Send the order"</button>
          <button type="button" on.click={router.push("/")}>"Back"</button>
        </footer>
      </form>
    }
  </div>
}
