// The two ways to close an order that didn't go to plan.
import calls
import ../../share/words
import ../../src/orders { Summary }
import ../../src/receiving
import ../../src/stamp { Note }
import ./form_parts { DialogButtons, Field, FormDialog }

pub view CancelButton(order: Summary) {
  live decision = calls.deciding_on(order)
  var is_asking = false

  <button on.click={@is_asking = true}>"Cancel the order"</button>
  if @is_asking {
    <FormDialog title="Cancel order {order.number}?" on.close={@is_asking = false}>
      <form on.submit={await Server.orders.cancel(@decision.seen, form)}>
        if order.status is :packed {
          <p class="alert warning">
            "Only do this if you have the bag. All that was packed goes back into the stock."
          </p>
        }
        <Field
          label={if order.status is :packed { "Why" } else { "Why (optional)" }}
          name="note"
          autofocus
        />
        <DialogButtons submit="Cancel it" on.close={@is_asking = false}/>
      </form>
    </FormDialog>
  }
}

pub view SignOffForm(number: Int, is_corrected: Bool) {
  live decision = calls.deciding_on(is_corrected)

  action sign_off(note: Note) {
    skip if running

    await Server.receiving.sign_off(number, @decision.seen, note) catch refusal {
      if refusal.code == "changed_elsewhere" { fail calls.invalid(words.count_was_corrected) }
      fail refusal
    }
  }

  <form class="card" on.submit={sign_off(form)}>
    <hgroup>
      <h2>"Look into the difference"</h2>
      <p>"Every figure is kept. If the rolls turn up in the office, recount the stock too."</p>
    </hgroup>
    <Field label="What you found" name="note" required/>
    <footer><button class="primary">"Sign off"</button></footer>
  </form>
}
