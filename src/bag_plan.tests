import ../share/cash { dimes, dollar_coins, nickels, ones, pennies, quarters }
import ./helpers/lots { lot }
import ./substitution

test "what's in stock is packed, and only the rest is made up" {
  lines = plan([lot(4, quarters)], [lot(9, dimes), lot(3, quarters)])
  expect lines == [Line { wanted: lot(4, quarters), given: 3, substitutes: [lot(2, dimes)] }]
  expect bag.outcome(lines) is :made_up and bag.short_by(lines) == 0
}

test "a line that can only partly be made up is short, and gets no substitutes" {
  lines = plan([lot(4, quarters)], [lot(3, dimes), lot(2, quarters)])
  expect bag.contents(lines) == [lot(2, quarters)]
  expect bag.outcome(lines) is :short and bag.short_by(lines) == 2_000
}

test "a substitution doesn't take what another line asked for" {
  lines = plan([lot(1, quarters), lot(2, dimes)], [lot(3, dimes)])
  expect lines.map(line => line.outcome()) == [:short, :in_full]
}

test "a declined substitution leaves its coins for another line" {
  (wanted, stock) = ([lot(2, dimes), lot(1, quarters)], [lot(5, nickels)])
  expect plan(wanted, stock).map(line => line.outcome()) == [:made_up, :short]
  expect plan(wanted, stock, declined: [dimes]).map(line => line.outcome()) == [:short, :made_up]
}

test "a line gives up its first choice if that lets another be made up too" {
  lines = plan([lot(1, quarters), lot(1, dollar_coins)], [lot(15, nickels), lot(2, dimes)])
  expect lines[0].substitutes == [lot(5, nickels)]
  expect lines[1].substitutes == [lot(1, dimes), lot(10, nickels)]
}

test "with nothing in stock, every line is short" {
  expect plan([lot(2, dimes)], []) == [Line { wanted: lot(2, dimes), given: 0 }]
}

type Few = Int where 0 <= it <= 4
type Many = Int where 0 <= it <= 30

const kinds = [pennies, nickels, dimes, quarters, dollar_coins, ones]

test "a bag fits the stock, and a line is only short if what's left can't make it up" (
  ordered: [Few; 6],
  held: [Many; 6],
  turned_down: [Bool; 6],
) {
  wanted = cash.combined(List.filled_by(6, i => lot(ordered[i], kinds[i])))
  stock = List.filled_by(6, i => lot(held[i], kinds[i]))
  declined = List.filled_by(6, i => i).filter(i => turned_down[i]).map(i => kinds[i])
  check_plan(wanted, stock, [])
  check_plan(wanted, stock, declined)
}

// Two sizes of roll have the same coin, and nothing is in a till's order.
const odd_kinds = [
  quarters,
  Kind { form: :roll, face: 10, value: 250 },
  dollar_coins,
  Kind { form: :roll, face: 1, value: 49 },
  dimes,
]

test "a bag fits the stock, and is only short if it has to be, with tied coins and unsorted lists" (
  ordered: [Few; 5],
  held: [Many; 5],
  declined: Few,
) {
  wanted = List.filled_by(5, i => lot(ordered[i], odd_kinds[i])).filter(it => it.count > 0)
  stock = List.filled_by(5, i => lot(held[i], odd_kinds[i])).reversed()
  check_plan(wanted, stock, [odd_kinds[declined]])
}

fn check_plan(wanted: [Lot], stock: [Lot], declined: [Kind]) {
  lines = plan(wanted, stock, declined: declined)
  packed = bag.contents(lines)

  expect lines.map(line => line.wanted) == wanted
  expect packed.all(it => it.count <= cash.count_of(stock, it.kind))
  expect cash.total(packed) + bag.short_by(lines) == cash.total(wanted)
  left = without(stock, packed)
  for line in lines.filter(it => it.outcome() is :short) {
    expect cash.count_of(left, line.wanted.kind) == 0
    if declined.has(line.wanted.kind) { continue }
    expect substitution.find(line.wanted.kind, line.missing().value(), left) is none
  }

  for line in lines {
    expect line.given == min(line.wanted.count, cash.count_of(stock, line.wanted.kind))
    expect line.substitutes.is_empty() or not declined.has(line.wanted.kind)

    // Whichever line chose first, none could have had larger coins from what's left.
    if line.outcome() is :made_up {
      within_reach = cash.combined(left + line.substitutes)
      expect substitution.find(line.wanted.kind, line.missing().value(), within_reach)
        == line.substitutes
    }
  }
}
