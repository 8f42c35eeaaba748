// Cancels an order, once the person has confirmed it.
import ../../src/orders { Summary }
import ./deciding { working_from }
import ./form_parts { DialogButtons, Field, FormDialog }

pub view CancelButton(order: Summary) {
  live decision = working_from(order)
  var is_asking = false

  <button on.click={@is_asking = true}>"Cancel the order"</button>
  if @is_asking {
    <FormDialog title="Cancel order {order.number}?" on.close={@is_asking = false}>
      <form
        on.submit={await Server.orders.cancel(@decision.seen, form) catch refusal {
          @decision.tell(refusal)
        }}
      >
        if order.status is :packed {
          <p class="alert warning">
            "Only do this if you have the bag. All that was packed goes back into the stock."
          </p>
        }
        <Field
          label={if order.status is :packed { "Why" } else { "Why (optional)" }}
          name="note"
          autofocus
        />
        <DialogButtons submit="Cancel it" on.close={@is_asking = false}/>
      </form>
    </FormDialog>
  }
}
