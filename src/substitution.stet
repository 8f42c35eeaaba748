// Finds smaller coins that are worth exactly what's missing.
import ../share/cash { Cents, Kind, Lot, number_in, total, worth }

// Returns rolls from `stock` that make up `amount` of the `missing` kind, or none if no choice of
// them does. As much as possible is in the largest coin, then in the next, and so on.
pub fn find(missing: Kind, amount: Cents, stock: [Lot]) -> List<Lot>? {
  claim if result is some(lots) { worth(lots) == amount }
  claim if result is some(lots) {
    every lot in lots { lot.kind.form is :roll and lot.kind.face < missing.face }
  }

  claim if result is some(lots) {
    every lot in lots {
      any held in stock { held.kind == lot.kind and 0 < lot.count <= held.count }
    }
  }

  claim if result is some(lots) {
    every kind: Kind { number_in(lots, kind) <= number_in(stock, kind) }
  }

  supply = stock
    .filter(lot => lot.count > 0 and lot.kind.can_replace(missing))
    .sorted_by(lot => (-lot.kind.face, -lot.kind.value))
  prove every kind: Kind { number_in(supply, kind) <= number_in(stock, kind) }
  if total(supply) < amount { return none }

  // Taking as much as fits isn't enough: after one $5 roll of dimes, no number of $2 rolls of
  // nickels finishes $10. So each coin in turn only gives a share that the later ones can finish.
  sums = Sums(amount, supply)
  var lots = List<Lot>(), owed: Int = amount, first = 0
  while owed > 0 {
    invariant owed >= 0 and worth(lots) + owed == amount and 0 <= first <= supply.size
    invariant every kind: Kind { number_in(lots, kind) <= number_in(supply[..first], kind) }

    face = supply[first].kind.face
    end = first + supply[first..].count(lot => lot.kind.face == face)
    share = try largest_share(owed, supply[first..end], rest => sums.can_pay(end, rest))
    lots.extend(share)
    (owed, first) = (owed - total(share), end)
  }

  lots
}

// Returns the rolls of one coin that pay the most, while leaving a rest that can be finished.
fn largest_share(owed: Int, sizes: [Lot], can_finish: fn(Int) -> Bool) -> List<Lot>? {
  claim if result is some(lots) { 0 <= worth(lots) <= owed }

  most = min(owed, total(sizes))
  sums = Sums(most, sizes)
  for share in reverse 0..=most by sums.unit {
    if sums.can_pay(0, share) and can_finish(owed - share) { return in_rolls(share, sizes, sums) }
  }

  none
}

// Makes up a share that these sizes of roll can pay, with the most of each size in turn.
fn in_rolls(share: Int, sizes: [Lot], sums: Sums) -> List<Lot> {
  require share >= 0

  claim worth(result) == share
  claim every lot in result {
    any held in sizes { held.kind == lot.kind and 0 < lot.count <= held.count }
  }

  claim every kind: Kind { number_in(result, kind) <= number_in(sizes, kind) }

  var lots = List<Lot>(), owed = share
  for i, Lot { kind, count: in_stock } in sizes {
    invariant owed >= 0 and worth(lots) + owed == share
    invariant every any_kind: Kind { number_in(lots, any_kind) <= number_in(sizes[..i], any_kind) }

    var count: Int = min(in_stock, owed / kind.value)
    while count > 0 and not sums.can_pay(i + 1, owed - count * kind.value) { count -= 1 }
    if count == 0 { continue }
    lots.push(Lot { kind, count })
    owed -= count * kind.value
  }

  if owed != 0 { panic("the share was found to be payable") }
  lots
}

// `rows[i][n]` says whether the lots from the i-th on can pay exactly n units. The unit divides
// every value, which keeps the rows short: it's 50 cents for the usual rolls.
type Sums { unit: Int, rows: List<List<Bool>> }

fn Sums.new(amount: Int, supply: [Lot]) -> Sums {
  var unit: Int = supply[0].kind.value
  for lot in supply { unit = unit.gcd(lot.kind.value) }

  var rows: List<List<Bool>> = [List.filled_by(amount / unit + 1, units => units == 0)]
  for lot in reverse supply {
    row = with_rolls(rows[0], lot.kind.value / unit, lot.count)
    rows.insert(0, row)
  }

  Sums { unit, rows }
}

fn Sums.can_pay(self, first_lot: Int, amount: Int) -> Bool {
  amount % @unit == 0 and @rows[first_lot][amount / @unit]
}

// Returns what becomes payable with up to `count` more rolls, each worth `size` units.
fn with_rolls(payable: [Bool], size: Int, count: Int) -> List<Bool> {
  var fewest = List.filled(payable.size, count + 1)
  for units, is_payable in payable {
    if is_payable {
      fewest[units] = 0
    } else if units >= size {
      fewest[units] = fewest[units - size] + 1
    }
  }

  fewest.map(rolls => rolls <= count)
}
