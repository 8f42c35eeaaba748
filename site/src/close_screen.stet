// Where a clerk counts the whole safe, to close the open sheet.
import router
import widgets/toasts
import ../../share/cash { Kind }
import ../../share/words
import ../../src/closing { SafeBooks, Tally }
import ./cash_views { KindLabel }
import ./layout { Shell }

view CloseScreen(number: Int) at "/sheets/{number}/close" in Shell {
  live books = await Server.closing.books()
  var at_start = @books

  <title>"Close sheet {number}"</title>
  <div class="stack one-column">
    <hgroup>
      <h1>"Close sheet {number}"</h1>
      <p>"Count all the rolls and bundles in the safe. Leave out any that are in packed bags."</p>
    </hgroup>
    if @books.sheet != number {
      <p class="alert warning">
        <span>
          if 1 <= number < @books.sheet { "Sheet {number} has been closed. " }
          <a href="/sheets/{@books.sheet}">"Sheet {@books.sheet} is the open one."</a>
        </span>
      </p>
    }
    // If someone else closes the sheet, the form stays, with what was typed.
    if @at_start.sheet == number { <CloseForm at_start={@at_start}/> }
  </div>
}

view CloseForm(at_start: SafeBooks) {
  // This doesn't follow the live books, or a change would slip by without being named to the clerk.
  var began = at_start

  action close(tallies: List<Tally>) {
    skip if running

    // A refusal names all that has changed up to this reading, so the next try can begin from it.
    latest = await Server.closing.books()
    await Server.closing.close(@began, tallies) catch refusal {
      if refusal.code == "books_changed" { @began = latest }
      fail refusal
    }

    toasts.show("Sheet {@began.sheet} is closed.", kind: :success)
    router.push("/sheets/{@began.sheet}")
  }

  // After Back or a reload, the key keeps a count from coming back if the stock has moved since.
  <form class="card" key={at_start.last_entry} on.submit={close(form)}>
    if @began.lots.is_empty() {
      <p class="muted">"No kinds are listed, so there's nothing to count."</p>
    }
    <ul class="list">
      for lot in @began.lots key lot.kind.key() {
        (name, row) = (words.full_name(lot.kind), row_number(lot.kind))
        <li>
          <KindLabel kind={lot.kind}/>
          <span class="books muted">"{lot.count} on the books"</span>
          <label>
            "Counted"
            <input
              class="count"
              inputmode="numeric"
              autocomplete="off"
              name="tallies[{row}].count"
              aria-label="Counted: {name}"
              required
            />
          </label>
          <div class="reason">
            <input
              name="tallies[{row}].reason"
              aria-label="Why (if it differs): {name}"
              placeholder="Why (if it differs)"
            />
          </div>
        </li>
      }
    </ul>
    <footer>
      <button class="primary">"Save the count and close"</button>
      <button type="button" on.click={router.push("/sheets/{at_start.sheet}")}>"Cancel"</button>
    </footer>
  </form>
}

// A row's fields keep their names when other kinds are listed or removed.
fn row_number(kind: Kind) -> Int {
  (kind.face * cash.max_value + kind.value) * 2 + Int(kind.form)
}
