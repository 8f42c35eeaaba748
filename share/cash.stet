// Rolls of coins and bundles of bills. Every amount of money is in cents.

// The most that a roll, a bundle or a whole order may be worth, which is a bundle of $100 bills. It
// also bounds the search for a substitution.
pub const max_value = 1_000_000

pub type Cents = Int where 1 <= it <= max_value
pub type Count = Int where 0 <= it <= 9_999, "Enter a whole number from 0 to 9,999."
pub type Form = roll | bundle

// A kind of roll or bundle. `face` is the value of one coin or bill, and `value` of them all.
pub data Kind { form: Form, face: Cents, value: Cents } where value % face == 0

// Some rolls or bundles of one kind.
pub data Lot { kind: Kind, count: Count }

pub type KindKey = (Int, Int, Int)

// Tells kinds apart, and orders them as a till does: coins before bills, and small before large.
pub fn Kind.key(self) -> KindKey {
  (if @form is :roll { 0 } else { 1 }, @face, @value)
}

// Only coins can stand in for something, and only if each is worth less than what it replaces.
pub fn Kind.can_replace(self, missing: Kind) -> Bool { @form is :roll and @face < missing.face }

pub fn Lot.value(self) -> Int { @kind.value * @count }

// What the claims mean by the value of some lots.
pub spec fn worth(lots: [Lot]) -> Int { lots.sum(lot => lot.kind.value * lot.count) }

pub fn total(lots: [Lot]) -> Int {
  claim result == worth(lots)

  lots.sum(lot => lot.value())
}

// What the claims mean by how many rolls or bundles of a kind there are.
pub spec fn number_in(lots: [Lot], kind: Kind) -> Int {
  lots.sum(lot => if lot.kind == kind { Int(lot.count) } else { 0 })
}

pub spec fn same_cash(these: [Lot], those: [Lot]) -> Bool {
  every kind: Kind { number_in(these, kind) == number_in(those, kind) }
}

pub spec fn has_each_kind_once(lots: [Lot]) -> Bool { lots.all_distinct(lot => lot.kind) }

// If no kind comes twice, the number of a kind is just what its own lot says.
pub proof fn number_is_own_count(lots: [Lot]) {
  require has_each_kind_once(lots)

  claim every lot in lots { number_in(lots, lot.kind) == lot.count }

  if lots.size > 0 { number_is_own_count(lots[..lots.size - 1]) }
}

pub fn count_of(lots: [Lot], kind: Kind) -> Int {
  claim result == number_in(lots, kind)

  lots.sum(lot => if lot.kind == kind { Int(lot.count) } else { 0 })
}

// Returns the same cash as one lot of each kind, in a till's order and with none that's empty.
pub fn combined(lots: [Lot]) -> List<Lot> {
  claim has_each_kind_once(result)
  claim same_cash(result, lots) by {
    number_is_own_count(result)
    prove every kind: Kind {
      if result.any(lot => lot.kind == kind) { number_in(result, kind) == number_in(lots, kind) }
    }

    prove every lot in lots {
      lot.count == 0 or result.any(merged => merged.kind == lot.kind)
    }

    prove every kind: Kind {
      if not result.any(lot => lot.kind == kind) {
        number_in(result, kind) == 0 and number_in(lots, kind) == 0
      }
    }
  }

  claim every lot in result { lot.count > 0 }

  kinds_in(lots.filter(lot => lot.count > 0)).map(kind => Lot { kind, count: count_of(lots, kind) })
}

pub fn kinds_in(lots: [Lot]) -> List<Kind> {
  claim result.all_distinct(kind => kind)
  claim result.size <= lots.size and (result.size == lots.size) == has_each_kind_once(lots)
  claim every lot in lots { result.has(lot.kind) }
  claim every kind in result {
    any lot in lots { lot.kind == kind }
  }

  Map.of(lots, lot => (lot.kind, true)).keys().sorted_by(kind => kind.key())
}

// Returns each of the kinds once.
pub fn in_till_order(kinds: [Kind]) -> List<Kind> {
  claim every kind in kinds { result.has(kind) }

  kinds_in(kinds.map(kind => Lot { kind, count: 0 }))
}

pub fn has_repeats(lots: [Lot]) -> Bool {
  claim result != has_each_kind_once(lots)

  kinds_in(lots).size < lots.size
}

// ## What banks in the United States supply

pub const pennies = Kind { form: :roll, face: 1, value: 50 }
pub const nickels = Kind { form: :roll, face: 5, value: 200 }
pub const dimes = Kind { form: :roll, face: 10, value: 500 }
pub const quarters = Kind { form: :roll, face: 25, value: 1_000 }
pub const dollar_coins = Kind { form: :roll, face: 100, value: 2_500 }
pub const ones = Kind { form: :bundle, face: 100, value: 10_000 }
pub const fives = Kind { form: :bundle, face: 500, value: 50_000 }
pub const tens = Kind { form: :bundle, face: 1_000, value: 100_000 }

pub const usual_kinds: List<Kind> = [
  pennies,
  nickels,
  dimes,
  quarters,
  dollar_coins,
  ones,
  fives,
  tens,
]
