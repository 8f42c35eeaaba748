// Where the receiver enters what they find in the bag, and corrects it.
import icons { Icon }
import widgets/dialog
import widgets/menus
import ../../share/cash { Count, Kind, Lot }
import ../../share/words
import ../../src/orders
import ../../src/receiving
import ../../src/stamp { Note }
import ./cash_views { KindLabel, Total }
import ./form_parts { Field }

// A count starts blank, so that nobody can confirm a bag without entering each figure.
data Entry { kind: Kind, count: Count? = none }

fn lots_of(entries: [Entry]) -> List<Lot> {
  entries.filter_map(entry => entry.count.map(count => Lot { kind: entry.kind, count }))
}

pub view CountForm(number: Int, packed: [Lot]) {
  var entries = packed.map(lot => Entry { kind: lot.kind })
  live counted = lots_of(@entries)

  action confirm(note: Note) {
    skip if running

    if cash.combined(@counted) != packed {
      is_sure = await dialog.confirm(
        "Your count differs from what was packed",
        detail: "Both will be saved. You can correct your count once, until it's signed off.",
        accept: "Save my count",
        decline: "Count again",
      )
      if not is_sure { return }
    }

    await Server.receiving.confirm(number, @counted, note)
  }

  <form class="card" on.submit={confirm(form)}>
    <hgroup>
      <h2>"Count the bag"</h2><p>"Enter how many rolls or bundles you find of each."</p>
    </hgroup>
    <CountFields packed={packed} entries={edit @entries}/>
    <Field label="Note (optional)" name="note"/>
    <footer><button class="primary"><Icon name={icons.check}/>"Confirm my count"</button></footer>
  </form>
}

// This draws nothing unless `is_offered`, or the person has begun. A correction that a sign-off
// overtakes then stays, with what was typed, and the server says why it's refused.
pub view Correction(number: Int, packed: [Lot], first: [Lot], is_offered: Bool) {
  var has_begun = false

  if @has_begun {
    <CorrectionForm number={number} packed={packed} first={first} on.close={@has_begun = false}/>
  } else if is_offered {
    <div><button on.click={@has_begun = true}>"Correct my count"</button></div>
  }
}

view CorrectionForm(number: Int, packed: [Lot], first: [Lot], on.close) {
  var entries = cash.kinds_in(packed + first).map(kind => Entry { kind })

  <form
    class="card"
    on.submit={
      // allow(unchecked-edit): It starts blank, and is saved beside the first count.
      await Server.receiving.correct(number, lots_of(@entries), form)
      await on.close()
    }
  >
    <hgroup>
      <h2>"Correct your count"</h2>
      <p>"Enter all that's in the bag. You can do this once, and your first count is kept too."</p>
    </hgroup>
    <CountFields packed={packed} entries={edit @entries}/>
    <Field label="Why" name="note" required/>
    <footer>
      <button class="primary">"Save the correction"</button>
      <button type="button" on.click={on.close()}>"Cancel"</button>
    </footer>
  </form>
}

view CountFields(packed: [Lot], edit entries: List<Entry>) {
  <ul class="list">
    for i, entry in @entries key entry.kind.key() {
      <li>
        <KindLabel kind={entry.kind}/>
        <span class="muted">"{cash.count_of(packed, entry.kind)} packed"</span>
        <input
          type="number"
          class="count"
          min="0"
          max="9999"
          required
          aria-label={words.full_name(entry.kind)}
          value={edit @entries[i].count}
        />
      </li>
    }
  </ul>
  <OtherKinds
    shown={@entries.map(entry => entry.kind)}
    on.pick={@entries.push(Entry { kind: value })}
  />
  <Total label="You counted" cents={cash.total(lots_of(@entries))}/>
}

view OtherKinds(shown: [Kind], on.pick: Kind) {
  live listed = Server.orders.kinds()
  live others = (@listed else []).filter(kind => not shown.has(kind))

  if not @others.is_empty() {
    <div>
      <menus.Menu class="ghost small">
        view label() {
          <Icon name={icons.plus}/>"There's something else in the bag"
        }
        for kind in @others key kind.key() {
          <menus.MenuItem on.click={on.pick(kind)}>{words.full_name(kind)}</menus.MenuItem>
        }
      </menus.Menu>
    </div>
  }
}
