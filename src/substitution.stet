// Finds smaller coins that are worth exactly what's missing.
import ../share/cash { Cents, Kind, Lot, number_in, total, worth }

// Returns rolls from `stock` that make up `amount` of the `missing` kind, or none if no choice of
// them does. It uses as many of the largest coins as it can.
pub fn find(missing: Kind, amount: Cents, stock: [Lot]) -> List<Lot>? {
  claim if result is some(lots) { worth(lots) == amount }
  claim if result is some(lots) {
    every lot in lots { lot.kind.form is :roll and lot.kind.face < missing.face }
  }

  claim if result is some(lots) {
    every lot in lots {
      any held in stock { held.kind == lot.kind and 0 < lot.count <= held.count }
    }
  }

  claim if result is some(lots) {
    every kind: Kind { number_in(lots, kind) <= number_in(stock, kind) }
  }

  smaller = stock.filter(lot => lot.count > 0 and lot.kind.can_replace(missing))
  pay(amount, smaller.sorted_by(lot => (-lot.kind.face, -lot.kind.value)))
}

// Taking as much as fits isn't enough: after one $5 roll of dimes, no number of $2 rolls of nickels
// finishes $10. So this only takes a count that leaves something which the later lots can pay.
fn pay(amount: Cents, supply: [Lot]) -> List<Lot>? {
  claim if result is some(lots) { worth(lots) == amount }
  claim if result is some(lots) {
    every lot in lots {
      any held in supply { held.kind == lot.kind and 0 < lot.count <= held.count }
    }
  }

  claim if result is some(lots) {
    every kind: Kind { number_in(lots, kind) <= number_in(supply, kind) }
  }

  if total(supply) < amount { return none }
  sums = Sums(amount, supply)
  var lots = List<Lot>(), owed: Int = amount
  for i, Lot { kind, count: in_stock } in supply {
    invariant owed >= 0 and worth(lots) + owed == amount
    invariant every any_kind: Kind {
      number_in(lots, any_kind) <= number_in(supply[..i], any_kind)
    }

    var count: Int = min(in_stock, owed / kind.value)
    while count > 0 and not sums.can_pay(i + 1, owed - count * kind.value) { count -= 1 }
    if count == 0 { continue }
    lots.push(Lot { kind, count })
    owed -= count * kind.value
  }

  if owed == 0 { lots } else { none }
}

// `rows[i][n]` says whether the lots from the i-th on can pay exactly n units. The unit divides
// every value, which keeps the rows short: it's 50 cents for the usual rolls.
type Sums { unit: Int, rows: List<List<Bool>> }

fn Sums.new(amount: Cents, supply: [Lot]) -> Sums {
  var unit: Int = amount
  for lot in supply { unit = unit.gcd(lot.kind.value) }

  var rows: List<List<Bool>> = [List.filled_by(amount / unit + 1, units => units == 0)]
  for lot in reverse supply {
    row = with_rolls(rows[0], lot.kind.value / unit, lot.count)
    rows.insert(0, row)
  }

  Sums { unit, rows }
}

fn Sums.can_pay(self, first_lot: Int, amount: Int) -> Bool { @rows[first_lot][amount / @unit] }

// Returns what becomes payable with up to `count` more rolls, each worth `size` units.
fn with_rolls(payable: [Bool], size: Int, count: Int) -> List<Bool> {
  var fewest = List.filled(payable.size, count + 1)
  for units, is_payable in payable {
    if is_payable {
      fewest[units] = 0
    } else if units >= size {
      fewest[units] = fewest[units - size] + 1
    }
  }

  fewest.map(rolls => rolls <= count)
}
