// Works out what to pack for an order, from what's in stock.
import ../share/bag { Line }
import ../share/cash { Count, Kind, Lot }
import ./substitution

// Returns a line for each lot that's wanted. A kind that's `declined` gets no substitutes.
pub fn plan(wanted: [Lot], stock: [Lot], declined: [Kind] = []) -> List<Line> {
  require not cash.has_repeats(wanted), not cash.has_repeats(stock)

  claim result.map(line => line.wanted) == wanted
  claim fits(result, stock)
  claim has_own_kinds_first(result, stock)
  claim respects(result, declined)

  (lines, spare) = own_kinds(wanted, stock)

  // The smallest coins have the fewest substitutes, so they choose first.
  turns = List
    .filled_by(lines.size, i => i)
    .filter(i => lines[i].outcome() is :short and not declined.has(wanted[i].kind))
    .sorted_by(i => wanted[i].kind.face)
  var best = make_up(lines, spare, turns)

  // A line may have lost its coins to one that could have used others, so it gets to try first.
  for unlucky in turns {
    invariant differs_in_substitutes(best, lines, turns) and fits(best, stock)

    if best[unlucky].outcome() is not :short { continue }
    other = make_up(lines, spare, turns.sorted_by(i => i != unlucky))
    if bag.short_by(other) < bag.short_by(best) { best = other }
  }

  best
}

// All the lines together, with their substitutes, have no more of any kind than the stock has.
pub spec fn fits(lines: [Line], stock: [Lot]) -> Bool {
  every kind: Kind { bag.number_in(lines, kind) <= cash.number_in(stock, kind) }
}

// A line gets all that there is of its own kind, so a substitution never makes another line short.
pub spec fn has_own_kinds_first(lines: [Line], stock: [Lot]) -> Bool {
  every line in lines {
    line.given == min(line.wanted.count, cash.number_in(stock, line.wanted.kind))
  }
}

pub spec fn respects(lines: [Line], declined: [Kind]) -> Bool {
  every line in lines {
    if declined.has(line.wanted.kind) { line.substitutes.is_empty() }
  }
}

// Returns each line with just its own kind, and the stock that's then spare.
fn own_kinds(wanted: [Lot], stock: [Lot]) -> (List<Line>, List<Lot>) {
  proved require cash.has_each_kind_once(wanted), cash.has_each_kind_once(stock)

  claim result.0.map(line => line.wanted) == wanted
  claim has_own_kinds_first(result.0, stock)
  claim every line in result.0 { line.substitutes.is_empty() }
  claim cash.has_each_kind_once(result.1)
  claim every kind: Kind {
    bag.number_in(result.0, kind) + cash.number_in(result.1, kind) == cash.number_in(stock, kind)
  }

  var spare: List<Lot> = stock, lines = List<Line>()
  for at, lot in wanted {
    invariant lines.map(line => line.wanted) == wanted[..at]
    invariant has_own_kinds_first(lines, stock)
    invariant every line in lines { line.substitutes.is_empty() }
    invariant cash.has_each_kind_once(spare)
    invariant every kind: Kind {
      bag.number_in(lines, kind) + cash.number_in(spare, kind) == cash.number_in(stock, kind)
    }

    invariant every later in at..wanted.size { bag.number_in(lines, wanted[later].kind) == 0 }

    given = Count(min(lot.count, cash.count_of(spare, lot.kind)))
    spare = without(spare, [Lot { kind: lot.kind, count: given }])
    lines.push(Line { wanted: lot, given })
  }

  (lines, spare)
}

// Lets the line at each position in `turns` take its substitutes from what's still spare.
fn make_up(take lines: List<Line>, take spare: List<Lot>, turns: [Int]) -> List<Line> {
  proved require cash.has_each_kind_once(spare)

  claim differs_in_substitutes(result, old lines, turns)
  claim every kind: Kind {
    bag.number_in(result, kind) <= bag.number_in(old lines, kind) + cash.number_in(old spare, kind)
  }

  for i in turns {
    invariant differs_in_substitutes(lines, old lines, turns)
    invariant cash.has_each_kind_once(spare)
    invariant every kind: Kind {
      bag.number_in(lines, kind) + cash.number_in(spare, kind)
        <= bag.number_in(old lines, kind) + cash.number_in(old spare, kind)
    }

    missing = lines[i].missing()
    substitutes = substitution.find(missing.kind, missing.value(), spare) else continue
    spare = without(spare, substitutes)

    // allow(slow-guard): a line has only a few substitutes.
    lines[i].substitutes = substitutes
  }

  lines
}

// The two only differ in the substitutes of the lines at these positions.
spec fn differs_in_substitutes(these: [Line], those: [Line], positions: [Int]) -> Bool {
  these.size == those.size and every i in 0..these.size {
    these[i].wanted == those[i].wanted
      and these[i].given == those[i].given
      and (positions.has(i) or these[i].substitutes == those[i].substitutes)
  }
}

fn without(stock: [Lot], taken: [Lot]) -> List<Lot> {
  // So a bag fits because nothing asks for too much, and not because this would panic.
  proved require every kind: Kind { cash.number_in(taken, kind) <= cash.number_in(stock, kind) }
  proved require cash.has_each_kind_once(stock)

  claim cash.has_each_kind_once(result)
  claim every kind: Kind {
    cash.number_in(result, kind) == cash.number_in(stock, kind) - cash.number_in(taken, kind)
  } by {
    cash.number_is_own_count(stock)
    cash.number_is_own_count(result)
  }

  stock.map(lot => Lot { kind: lot.kind, count: lot.count - cash.count_of(taken, lot.kind) })
}
