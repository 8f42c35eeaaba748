import ../share/cash {
  Count, Form, dimes, dollar_coins, fives, nickels, ones, pennies, quarters, tens,
}
import ./helpers/lots { lot, small_dollar_coins }

test "the largest coins are used first" {
  stock = [lot(99, pennies), lot(99, nickels), lot(3, dimes)]
  expect find(quarters, 1_000, stock) == some([lot(2, dimes)])
  expect find(quarters, 2_000, stock) == some([lot(3, dimes), lot(2, nickels), lot(2, pennies)])
}

test "a larger coin is passed over if it leads nowhere" {
  expect find(quarters, 1_000, [lot(1, dimes), lot(5, nickels)]) == some([lot(5, nickels)])
}

test "the largest coin gives all that it can, whatever its sizes of roll" {
  (large, small, expected) = each<(Count, Count, List<Lot>)>(
    (19, 5, [lot(16, dollar_coins), lot(5, small_dollar_coins)]),
    (19, 4, [lot(19, dollar_coins), lot(1, small_dollar_coins), lot(1, dimes)]),
    (20, 25, [lot(20, dollar_coins)]),
  )
  stock = [lot(10, dimes), lot(small, small_dollar_coins), lot(large, dollar_coins)]
  expect find(fives, 50_000, stock) == some(expected)
}

test "nearly the right value won't do" {
  expect find(dimes, 500, [lot(99, nickels), lot(1, pennies)]) is none
  expect find(quarters, 1_000, []) is none
}

test "larger coins, equal coins and bills are never used" {
  expect find(dimes, 1_000, [lot(99, quarters)]) is none
  expect find(ones, 10_000, [lot(99, dollar_coins)]) is none
  expect find(fives, 50_000, [lot(99, ones)]) is none
}

test "the largest order can be made up, even with a roll that has an odd value" {
  odd = Kind { form: :roll, face: 1, value: 49 }
  lots = find(tens, cash.max_value, [lot(999, quarters), lot(9_999, odd)])
  expect lots == some([lot(951, quarters), lot(1_000, odd)])
}

type Small = Int where 1 <= it <= 6
data Shelf { form: Form, face: Small, pieces: Small, count: Small }

fn Shelf.lot(self) -> Lot {
  lot(@count - 1, Kind { form: @form, face: @face, value: @face * @pieces })
}

// Tries every count of every lot.
fn is_payable(amount: Int, lots: [Lot]) -> Bool {
  first = lots.first() else return amount == 0
  for count in 0..=first.count {
    if is_payable(amount - count * first.kind.value, lots[1..]) { return true }
  }

  false
}

test "a substitution is found whenever there is one" (shelves: [Shelf; 4], face: Small) {
  stock = shelves.map(shelf => shelf.lot())
  missing = Kind { form: :roll, face: face + 1, value: face + 1 }
  usable = stock.filter(it => it.kind.form is :roll and it.kind.face <= face)
  for amount in 1..=60 {
    expect (find(missing, amount, stock) is not none) == is_payable(amount, usable)
  }
}

// Every way to take some of each lot.
fn choices(lots: [Lot]) -> List<List<Lot>> {
  first = lots.first() else return [[]]
  choices(lots[1..]).flat_map(rest => {
    List.filled_by(first.count + 1, count => [lot(count, first.kind)] + rest)
  })
}

// The value in each coin from the largest down, and then the number of each roll from the largest.
fn merit(choice: [Lot]) -> (List<Int>, List<Int>) {
  by_coin = List.filled_by(3, i => total(choice.filter(it => it.kind.face == 3 - i)))
  by_roll = choice.sorted_by(it => (-it.kind.face, -it.kind.value)).map(it => Int(it.count))
  (by_coin, by_roll)
}

// Five shelves share three coins, so some coin nearly always comes in several sizes.
test "of all the exact choices, it's the one with most in the largest coins" (shelves: [Shelf; 5]) {
  stock = cash.combined(shelves.map(shelf => {
    Shelf { ..shelf, form: :roll, face: shelf.face % 3 + 1 }.lot()
  }))

  all = choices(stock)
  for amount in 1..=60 {
    best = all.filter(choice => total(choice) == amount).max_by(choice => merit(choice))
    found = find(nickels, amount, stock)
    expect found.map(lots => cash.combined(lots)) == best.map(lots => cash.combined(lots))
  }
}
