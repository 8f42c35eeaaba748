// Draws rolls and bundles, in the colors that banks wrap them in.
import icons { Icon }
import ../../share/cash { Count, Kind, Lot }
import ../../share/words

table wrapper_color(wrapping: cash.Form, face: Int) -> Literal {
  :roll   | 1     => "#c9372c"
  :roll   | 5     => "#2b62b8"
  :roll   | 10    => "#23804a"
  :roll   | 25    => "#c9620a"
  :roll   | 50    => "#8a6d3b"
  :bundle | 100   => "#2b62b8"
  :bundle | 500   => "#c9372c"
  :bundle | 1_000 => "#a07c00"
  :bundle | 2_000 => "#7446a8"
  _       | _     => "#646a73"
}

view Picture(kind: Kind) {
  live color = wrapper_color(kind.form, kind.face)

  <svg viewBox="0 0 60 30" aria-hidden="true">
    if kind.form is :roll {
      metal: Literal = if kind.face == 1 { "#c98a5b" } else { "#c4c8cd" }
      <rect x="2" y="5" width="53" height="20" rx="5" fill={@color}/>
      <rect x="6" y="7" width="44" height="2" rx="1" fill="white" opacity="0.3"/>
      <ellipse cx="53" cy="15" rx="5" ry="9.3" fill={metal} stroke={@color} stroke-width="1.5"/>
    } else {
      <rect x="4" y="6" width="55" height="22" rx="2" fill="#8fa98c"/>
      <rect x="1" y="3" width="55" height="22" rx="2" fill="#d3e2cd" stroke="#8fa98c"/>
      <rect x="15" y="2" width="28" height="26" fill={@color}/>
    }
    <text x="28" y="19.5">{words.short_amount(kind.face)}</text>
  </svg>
}

pub view KindLabel(kind: Kind) {
  <span class="kind">
    <Picture kind={kind}/>
    <span><strong>{words.name(kind)}</strong><small>{words.wrapper(kind)}</small></span>
  </span>
}

// A row for each kind, to choose how many. `lots` has those that are above zero.
pub view LotsPicker(kinds: [Kind], edit lots: List<Lot>) {
  // A kind that's taken off the list after it was chosen keeps its row, so that it can be cleared.
  live shown = cash.in_till_order(kinds + @lots.map(lot => lot.kind))

  fn set(kind: Kind, count: Count) {
    @lots = cash.combined(@lots.filter(lot => lot.kind != kind) + [Lot { kind, count }])
  }

  <ul class="list">
    for kind in @shown key kind.key() {
      lot = @lots.first_where(it => it.kind == kind) else Lot { kind, count: 0 }
      <li>
        <KindLabel kind={kind}/>
        <span class="number muted end wide-only">
          if lot.count > 0 { {words.dollars(lot.value())} }
        </span>
        <Stepper label={words.full_name(kind)} count={lot.count} on.set={set(kind, value)}/>
      </li>
    }
  </ul>
  <Total label="Total" cents={cash.total(@lots)}/>
}

view Stepper(label: Str, count: Count, on.set: Count) {
  var typed = ""

  fn step(change: Int) {
    next = Count.of(count + change) else return
    @typed = "{next}"
    on.set(next)
  }

  // Anything that isn't a count adds nothing to the total, and the field's pattern stops the form.
  fn enter(text: Str) { on.set(Count.of(text.to_int() else 0) else 0) }

  <span class="stepper">
    <button
      type="button"
      class="icon"
      tabindex="-1"
      aria-label="Fewer {label}"
      disabled={count == 0}
      on.click={step(-1)}
    >
      <Icon name={icons.minus}/>
    </button>
    <input
      inputmode="numeric"
      class="count"
      pattern={`[0-9]{0,4}`}
      title="A whole number, up to 9999"
      placeholder="0"
      data-never-store=""
      aria-label={label}
      value={edit @typed}
      on.input={enter(value)}
    />
    <button type="button" class="icon" tabindex="-1" aria-label="More {label}" on.click={step(1)}>
      <Icon name={icons.plus}/>
    </button>
  </span>
}

pub view Total(label: Str, cents: Int) {
  <p class="total">"{label} " <output class="number">{words.dollars(cents)}</output></p>
}
