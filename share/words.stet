// How money is written, on the page and in the server's refusals.
import ./cash { Kind, Lot }

pub fn dollars(cents: Int) -> Text {
  sign = if cents < 0 { "−" } else { "" }
  "{sign}${(cents.abs() / 100).with_commas()}.{(cents.abs() % 100).zero_pad(2)}"
}

pub fn signed_dollars(cents: Int) -> Text {
  if cents > 0 { "+{dollars(cents)}" } else { dollars(cents) }
}

pub fn signed(count: Int) -> Text {
  if count < 0 { "−{-count}" } else if count > 0 { "+{count}" } else { "0" }
}

// As it's printed on a coin, a bill or a wrapper.
pub fn short_amount(cents: Int) -> Text {
  if cents < 100 { return "{cents}¢" }
  if cents % 100 == 0 { "${(cents / 100).with_commas()}" } else { dollars(cents) }
}

pub fn name(kind: Kind) -> Text {
  match (kind.form, Int(kind.face)) {
    (:roll, 1) => "Pennies"
    (:roll, 5) => "Nickels"
    (:roll, 10) => "Dimes"
    (:roll, 25) => "Quarters"
    (:roll, 50) => "Half dollars"
    (:roll, face) => "{short_amount(face)} coins"
    (:bundle, face) => "{short_amount(face)} bills"
  }
}

pub fn wrapper(kind: Kind) -> Text { "{short_amount(kind.value)} {kind.form.name}" }

// An office may have two sizes of bundle for one bill, so this has the size too.
pub fn full_name(kind: Kind) -> Text { "{name(kind)}, {wrapper(kind)}" }

pub fn lot(some_cash: Lot) -> Text {
  form = some_cash.kind.form.name
  "{some_cash.count.with_noun(form, "{form}s")} of {name(some_cash.kind).lower_ascii()}"
}

// Puts each lot into words, with its size if there's another of the same coin or bill.
pub fn lots(all: [Lot]) -> List<Text> {
  all.map(it => {
    has_twin = all.any(other => other.kind != it.kind and name(other.kind) == name(it.kind))
    size: Text = " ({short_amount(it.kind.value)} a {it.kind.form.name})"
    if has_twin { lot(it) + size } else { lot(it) }
  })
}

expect dollars(123_405) == "$1,234.05" and dollars(-50) == "−$0.50"
expect full_name(cash.pennies) == "Pennies, 50¢ roll"
expect full_name(cash.tens) == "$10 bills, $1,000 bundle"
expect lot(Lot { kind: cash.dimes, count: 1 }) == "1 roll of dimes"
