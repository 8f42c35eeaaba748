// Works out what to pack for an order, from what's in stock.
import ../share/bag { Line }
import ../share/cash { Count, Kind, Lot }
import ./substitution

// Returns a line for each lot that's wanted. A kind that's `declined` gets no substitutes.
pub fn plan(wanted: [Lot], stock: [Lot], declined: [Kind] = []) -> List<Line> {
  // Every line gets its own kind first, so that a substitution never makes another line short.
  var spare: List<Lot> = stock, lines = List<Line>()
  for lot in wanted {
    given = Count(min(lot.count, cash.count_of(spare, lot.kind)))
    spare = without(spare, [Lot { kind: lot.kind, count: given }])
    lines.push(Line { wanted: lot, given })
  }

  // The smallest coins have the fewest substitutes, so they choose first.
  turns = List
    .filled_by(lines.size, i => i)
    .filter(i => lines[i].outcome() is :short and not declined.has(wanted[i].kind))
    .sorted_by(i => wanted[i].kind.face)
  var best = make_up(lines, spare, turns)

  // A line may have lost its coins to one that could have used others, so it gets to try first.
  for unlucky in turns {
    if best[unlucky].outcome() is not :short { continue }
    other = make_up(lines, spare, turns.sorted_by(i => i != unlucky))
    if bag.short_by(other) < bag.short_by(best) { best = other }
  }

  best
}

// Lets the line at each position in `turns` take its substitutes from what's still spare.
fn make_up(take lines: List<Line>, take spare: List<Lot>, turns: [Int]) -> List<Line> {
  for i in turns {
    missing = lines[i].missing()
    substitutes = substitution.find(missing.kind, missing.value(), spare) else continue
    spare = without(spare, substitutes)

    // allow(slow-guard): a line has only a few substitutes.
    lines[i].substitutes = substitutes
  }

  lines
}

fn without(stock: [Lot], taken: [Lot]) -> List<Lot> {
  stock.map(lot => Lot { kind: lot.kind, count: lot.count - cash.count_of(taken, lot.kind) })
}
