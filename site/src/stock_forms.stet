// The dialogs that change the stock.
import ../../share/cash { Kind, Lot }
import ../../share/words
import ../../src/stock
import ./cash_views { LotsPicker }
import ./deciding { working_from }
import ./form_parts { DialogButtons, Field, FormDialog }

pub view NewKindDialog(on.close) {
  <FormDialog title="New kind" on.close={on.close()}>
    <form
      on.submit={
        await Server.stock.add_kind(form)
        form.reset()
        on.close()
      }
    >
      <label>
        "It comes as"
        <select name="wrapping" value="roll">
          <option value="roll">"A roll of coins"</option>
          <option value="bundle">"A bundle of bills"</option>
        </select>
      </label>
      <Field
        label="One coin or bill, in dollars"
        name="face"
        inputmode="decimal"
        placeholder="0.50"
        required
      />
      <Field
        label="The whole roll or bundle, in dollars"
        name="value"
        inputmode="decimal"
        placeholder="10.00"
        required
      />
      <DialogButtons submit="Add" on.close={on.close()}/>
    </form>
  </FormDialog>
}

pub view DeliveryDialog(kinds: [Kind], on.close) {
  var lots = List<Lot>()

  <FormDialog title="What has come in?" on.close={on.close()}>
    <form
      on.submit={
        // allow(unchecked-edit): a delivery is added to the stock, and replaces nothing.
        await Server.stock.take_delivery(@lots, form)
        form.reset()
        on.close()
      }
    >
      <LotsPicker kinds={kinds} lots={edit @lots}/>
      <Field label="Note (optional)" name="note"/>
      <DialogButtons submit="Add to the stock" on.close={on.close()}/>
    </form>
  </FormDialog>
}

pub view RecountDialog(kind: Kind, on.close) {
  live latest = Server.stock.books_for(kind)

  <FormDialog title="Recount the {words.name(kind).lower_ascii()}" on.close={on.close()}>
    if @latest is some(books) {
      <RecountForm books={books} on.close={on.close()}/>
    } else {
      <p class="muted">{@latest.failure?.message else "Looking up the stock…"}</p>
      <footer><button type="button" on.click={on.close()}>"Close"</button></footer>
    }
  </FormDialog>
}

view RecountForm(books: stock.Books, on.close) {
  live decision = working_from(books)

  <form
    on.submit={
      await Server.stock.recount(@decision.seen, form) catch refusal { @decision.tell(refusal) }
      form.reset()
      on.close()
    }
  >
    <p class="muted">
      "There should be {words.lot(books.lot)}. Leave out any that are in packed bags."
    </p>
    <Field label="How many there are" name="count" inputmode="numeric" required autofocus/>
    <Field label="Why (if it differs)" name="note"/>
    <DialogButtons submit="Save the count" on.close={on.close()}/>
  </form>
}
