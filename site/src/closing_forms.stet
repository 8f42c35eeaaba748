// The two ways to close an order that didn't go to plan.
import ../../src/orders { Summary }
import ../../src/receiving
import ./deciding { working_from }
import ./form_parts { DialogButtons, Field, FormDialog }

pub view CancelButton(order: Summary) {
  live decision = working_from(order)
  var is_asking = false

  <button on.click={@is_asking = true}>"Cancel the order"</button>
  if @is_asking {
    <FormDialog title="Cancel order {order.number}?" on.close={@is_asking = false}>
      <form
        on.submit={await Server.orders.cancel(@decision.seen, form) catch refusal {
          @decision.tell(refusal)
        }}
      >
        if order.status is :packed {
          <p class="alert warning">
            "Only do this if you have the bag. All that was packed goes back into the stock."
          </p>
        }
        <Field
          label={if order.status is :packed { "Why" } else { "Why (optional)" }}
          name="note"
          autofocus
        />
        <DialogButtons submit="Cancel it" on.close={@is_asking = false}/>
      </form>
    </FormDialog>
  }
}

pub view SignOffForm(number: Int, is_corrected: Bool) {
  live decision = working_from(is_corrected)

  <form
    class="card"
    on.submit={await Server.receiving.sign_off(number, @decision.seen, form) catch refusal {
      @decision.tell(refusal)
    }}
  >
    <hgroup>
      <h2>"Look into the difference"</h2>
      <p>"Every figure is kept. If the rolls turn up in the office, recount the stock too."</p>
    </hgroup>
    <Field label="What you found" name="note" required/>
    <footer><button class="primary">"Sign off"</button></footer>
  </form>
}
