// Where a clerk counts the whole safe, to close the open sheet.
import router
import widgets/toasts
import ../../share/cash { Kind }
import ../../share/words
import ../../src/closing { SafeBooks, Tally }
import ./cash_views { KindLabel }
import ./deciding { working_from }
import ./layout { Shell }

view CloseScreen(number: Int) at "/sheets/{number}/close" in Shell {
  live books = await Server.closing.books()
  var was_open = @books.sheet == number

  <title>"Close sheet {number}"</title>
  <div class="stack one-column">
    <hgroup>
      <h1>"Close sheet {number}"</h1>
      <p>"Count all the rolls and bundles in the safe. Leave out any that are in packed bags."</p>
    </hgroup>
    if @books.sheet != number {
      <p class="alert warning">
        <span>
          if 1 <= number < @books.sheet { "Sheet {number} has been closed. " }
          <a href="/sheets/{@books.sheet}">"Sheet {@books.sheet} is the open one."</a>
        </span>
      </p>
    }
    // If someone else closes the sheet, the form stays, with what was typed.
    if @was_open { <CloseForm number={number} books={@books}/> }
  </div>
}

view CloseForm(number: Int, books: SafeBooks) {
  live decision = working_from(books)
  live began = @decision.seen.value

  // After Back or a reload, this keeps a count from coming back if the stock has moved since. It
  // doesn't follow `began`, since a new key would clear what a refusal has to keep.
  var typing_key = books.last_entry

  action close(tallies: List<Tally>) {
    skip if running

    latest = await Server.closing.books()
    await Server.closing.close(@began, tallies) catch refusal {
      @decision.tell_up_to(latest, refusal)
    }

    toasts.show("Sheet {number} is closed.", kind: :success)
    router.push("/sheets/{number}")
  }

  <form class="card" key={@typing_key} on.submit={close(form)}>
    if @began.lots.is_empty() {
      <p class="muted">"No kinds are listed, so there's nothing to count."</p>
    }
    <ul class="list">
      for lot in @began.lots key lot.kind.key() {
        (name, row) = (words.full_name(lot.kind), row_number(lot.kind))
        <li>
          <KindLabel kind={lot.kind}/>
          <span class="books muted">"{lot.count} on the books"</span>
          <label>
            "Counted"
            <input
              class="count"
              inputmode="numeric"
              autocomplete="off"
              name="tallies[{row}].count"
              aria-label="Counted: {name}"
              required
            />
          </label>
          <div class="reason">
            <input
              name="tallies[{row}].reason"
              aria-label="Why (if it differs): {name}"
              placeholder="Why (if it differs)"
            />
          </div>
        </li>
      }
    </ul>
    <footer>
      <button class="primary">"Save the count and close"</button>
      <button type="button" on.click={router.push("/sheets/{number}")}>"Cancel"</button>
    </footer>
  </form>
}

// A row's fields keep their names when other kinds are listed or removed.
fn row_number(kind: Kind) -> Int {
  (kind.face * cash.max_value + kind.value) * 2 + Int(kind.form)
}
