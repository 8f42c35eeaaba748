// Where a third person signs off a count that differs.
import ../../src/receiving
import ./deciding { working_from }
import ./form_parts { Field }

pub view SignOffForm(number: Int, is_corrected: Bool) {
  live decision = working_from(is_corrected)

  <form
    class="card"
    on.submit={await Server.receiving.sign_off(number, @decision.seen, form) catch refusal {
      @decision.tell(refusal)
    }}
  >
    <hgroup>
      <h2>"Look into the difference"</h2>
      <p>"Every figure is kept. If the rolls turn up in the office, recount the stock too."</p>
    </hgroup>
    <Field label="What you found" name="note" required/>
    <footer><button class="primary">"Sign off"</button></footer>
  </form>
}
