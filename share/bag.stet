// What goes in a bag for each line of an order.
import ./cash { Count, Kind, Lot }

// `given` counts the kind that was asked for. Any substitutes are smaller coins, and are worth
// exactly the rest. A Line that breaks this can't be made, saved or read from a request.
pub data Line { wanted: Lot, given: Count, substitutes: List<Lot> = [] }
  where given <= wanted.count
    and substitutes.all(lot => lot.kind.form is :roll and lot.kind.face < wanted.kind.face)
    and (substitutes.is_empty()
      or cash.total(substitutes) == (wanted.count - given) * wanted.kind.value)

// This would notice if the `where` above were weakened.
pub proof fn substitutes_are_smaller_coins(line: Line) {
  claim every lot in line.substitutes { lot.kind.can_replace(line.wanted.kind) }
}

pub proof fn is_never_worth_more_than_ordered(line: Line) {
  claim line.worth() <= line.wanted.kind.value * line.wanted.count
}

pub type Outcome = in_full | made_up | short

pub fn Line.missing(self) -> Lot { Lot { kind: @wanted.kind, count: @wanted.count - @given } }

pub fn Line.outcome(self) -> Outcome {
  // A line that isn't marked short has exactly the value that was ordered.
  claim (result is :short) != (@worth() == @wanted.kind.value * @wanted.count)

  if @given == @wanted.count { return :in_full }
  if @substitutes.is_empty() { :short } else { :made_up }
}

pub spec fn Line.worth(self) -> Int { @wanted.kind.value * @given + cash.worth(@substitutes) }

// A bag's outcome is that of its worst line.
pub fn outcome(lines: [Line]) -> Outcome {
  lines.map(line => line.outcome()).max_by(it => Int(it)) else :in_full
}

pub fn short_by(lines: [Line]) -> Int {
  lines.sum(line => if line.outcome() is :short { line.missing().value() } else { 0 })
}

// What the claims mean by how many of a kind a bag has, whether they were ordered or stand in.
pub spec fn number_in(lines: [Line], kind: Kind) -> Int {
  lines.sum(line => line.own(kind) + cash.number_in(line.substitutes, kind))
}

pub spec fn Line.own(self, kind: Kind) -> Int {
  if @wanted.kind == kind { Int(@given) } else { 0 }
}

// Everything in the bag, with one lot for each kind.
pub fn contents(lines: [Line]) -> List<Lot> {
  claim every kind: Kind { cash.number_in(result, kind) == number_in(lines, kind) }

  var lots = List<Lot>()
  for line in lines {
    lots.push(Lot { kind: line.wanted.kind, count: line.given })
    lots.extend(line.substitutes)
  }

  cash.combined(lots)
}
