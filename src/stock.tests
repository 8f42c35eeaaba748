import test_tabs { css }
import server/scenarios { wait }
import ../share/cash { dimes, quarters }
import ./helpers/accounts { signed_in }
import ./helpers/cast { Cast, open_store, store_with_a_full_bag }
import ./helpers/lots { lot }
import ./helpers/reading { column, in_stock }
import ./helpers/sending { cancel_call, pack_call, place_order, recount_call }
import ./main { play }
import ./orders
import ./receiving

with scenarios

test "an attendant can't see the stock or change it" {
  play(() => {
    Cast { ann, cal, .. } = open_store([lot(5, dimes)])
    expect ann.send(Server.stock.list()) fails e and e.kind is :forbidden
    expect ann.send(Server.stock.books_for(dimes)) fails e and e.kind is :forbidden
    for call in [
      Server.stock.add_kind(:roll, 0.50, 10),
      Server.stock.add_usual_kinds(),
      Server.stock.remove_kind(quarters),
      Server.stock.take_delivery([lot(1, dimes)], ""),
      recount_call(cal, dimes, 4, why: "Miscounted"),
    ] {
      expect ann.send(call) fails e and e.kind is :forbidden
    }
  })
}

test "a recount is refused if the stock has changed meanwhile" {
  play(() => {
    Cast { manager, cal, .. } = open_store([lot(5, dimes)])
    recounting = recount_call(cal, dimes, 4, why: "Miscounted")
    manager.send(Server.stock.take_delivery([lot(10, dimes)], ""))
    expect cal.send(recounting) fails e and e.message.contains("changed while you were counting")
    expect in_stock(cal) == [lot(15, dimes)]
  })
}

type Move = deliver | pack | pack_and_put_back | recount_to_nine

test "a recount is saved just when none of its kind has moved since it began" {
  set_time_limit(2m)
  moves = [dimes, quarters].flat_map(kind => Move.all.map(move => (kind, move)))
  var sequences: List<List<(Kind, Move)>> = [[]]
  for first in moves {
    sequences.push([first])
    for second in moves { sequences.push([first, second]) }
  }

  play(() => {
    cast = open_store()
    for meanwhile in sequences {
      for kind in [dimes, quarters] { make_move(cast, kind, :recount_to_nine) }
      recounting = recount_call(cast.cal, dimes, 20, why: "Miscounted")
      for (kind, move) in meanwhile { make_move(cast, kind, move) }

      is_undisturbed = meanwhile.all(((kind, _)) => kind != dimes)
      reply = cast.cal.post_call(recounting)
      expect reply.contains("changed while you were counting") != is_undisturbed
      expect (cash.count_of(in_stock(cast.cal), dimes) == 20) == is_undisturbed
    }
  })
}

fn make_move(cast: Cast, kind: Kind, move: Move) {
  match move {
    :deliver => cast.manager.send(Server.stock.take_delivery([lot(1, kind)], ""))
    :pack | :pack_and_put_back => {
      number = place_order(cast.ann, 1, [lot(1, kind)])
      cast.manager.send(pack_call(cast.manager, number))
      if move is :pack_and_put_back {
        cast.cal.send(cancel_call(cast.cal, number, why: "Not needed"))
      }
    }
    :recount_to_nine => cast.manager.send(recount_call(cast.manager, kind, 9, why: "Miscounted"))
  }
}

test "a delivery with a mistake in it adds nothing" {
  play(() => {
    cal = open_store([lot(9_999, quarters)]).cal
    (second, reason) = each(
      (lot(1, quarters), "The stock of quarters has to stay between 0 and 9,999."),
      (lot(9_999, dimes), "Enter each kind only once."),
      (
        lot(1, Kind { form: :roll, face: 3, value: 30 }),
        "The cash office doesn't list “3¢ coins, 30¢ roll”.",
      ),
    )
    expect cal.send(Server.stock.take_delivery([lot(1, dimes), second], "")) fails e
      and e.message == reason
    expect in_stock(cal) == [lot(9_999, quarters)]
  })
}

type Pieces = Int where 1 <= it <= 100

test "in a delivery, an order or a count, a row at zero changes nothing, listed or not" (
  wrapping: Form,
  face: Pieces,
  pieces: Pieces,
) {
  drawn = Kind { form: wrapping, face, value: face * pieces }
  play(() => {
    Cast { ann, cal, .. } = open_store()
    cal.send(Server.stock.remove_kind(quarters))
    for other in [drawn, quarters, cash.ones].filter(kind => kind != dimes) {
      rows = [lot(0, other), lot(2, dimes)]
      cal.send(Server.stock.take_delivery(rows, ""))
      expect in_stock(cal) == [lot(2, dimes)]

      number = place_order(ann, 1, rows)
      cal.send(pack_call(cal, number))
      ann.send(Server.receiving.confirm(number, rows, ""))
      order = ann.send(Server.orders.one(number))
      expect order.wanted == [lot(2, dimes)] and order.counted == some([lot(2, dimes)])
    }
  })
}

test "a kind is listed once, and stays listed while there's any in stock" {
  play(() => {
    cal = open_store([lot(1, dimes)]).cal
    expect cal.send(Server.stock.add_kind(:roll, 0.10, 5)) fails e
      and e.message == "That roll is already listed."
    expect cal.send(Server.stock.add_kind(:roll, 0, 5)) fails e and e.kind is :invalid
    expect cal.send(Server.stock.remove_kind(dimes)) fails e
      and e.message.contains("still in stock")
  })
}

// ## Through the page

test "a clerk lists the usual kinds, enters a delivery and recounts" with test_tabs {
  play(() => {
    tab = signed_in("admin").open_tab("/stock")
    tab.click("List the usual kinds")
    tab.click("Remove $10 bills, $1,000 bundle")
    tab.click("Enter a delivery")
    tab.type("Dimes, $5 roll", "12")
    tab.click("Fewer Dimes, $5 roll")
    tab.type("Pennies, 50¢ roll", "3")
    tab.click("More $5 bills, $500 bundle")
    expect tab.texts(css("output")) == ["$556.50"]
    tab.click("Add to the stock")
    expect tab.texts(css(".stats dd")) == ["$556.50", "$56.50", "$500.00"]

    tab.click("Recount Dimes, $5 roll")
    expect tab.has_text(css("dialog"), "There should be 11 rolls of dimes.")
    expect tab.is_focused("How many there are")
    tab.type("How many there are", "9")
    tab.type("Why (if it differs)", "Miscounted")
    tab.click("Save the count")
    expect column(tab, "Stock", 2) == ["3", "Out", "9", "Out", "Out", "Out", "1"]
    expect column(tab, "Stock", 3)[..3] == ["$1.50", "$0.00", "$45.00"]
  })
}

test "a recount that changes the figure has to say why, and the log shows that" with test_tabs {
  play(() => {
    cal = open_store([lot(9, quarters)]).cal
    tab = cal.open_tab("/stock")
    tab.click("Recount Quarters, $10 roll")
    for (count, blank) in [("0", "   "), ("7", ""), ("10", "")] {
      tab.type("How many there are", count)
      tab.type(css("dialog [name=note]"), blank)
      tab.click("Save the count")
      expect in_stock(cal) == [lot(9, quarters)] and column(tab, "Log", 2) == ["+9"]
      expect tab.texts(css(".field-error")) == ["Say why the count differs from the books."]
      expect tab.value("How many there are") == count and tab.value("Why (if it differs)") == blank
    }

    // The message beside the reason doesn't hold up a count that's corrected to agree.
    tab.type("How many there are", "9")
    tab.click("Save the count")

    tab.click("Recount Quarters, $10 roll")
    tab.type("How many there are", "7")
    tab.type("Why (if it differs)", "Two rolls not found")
    tab.click("Save the count")
    expect in_stock(cal) == [lot(7, quarters)] and column(tab, "Log", 2) == ["−2", "0", "+9"]
    expect column(tab, "Log", 4) == ["Recount: Two rolls not found", "Recount", "Delivery"]
    expect column(tab, "Log", 5)[0].ends_with("by cal")
  })
}

test "a clerk is stopped if a bag went out and came back during their count" with test_tabs {
  play(() => {
    Cast { ann, cal, manager, .. } = open_store([lot(9, dimes)])
    tab = cal.open_tab("/stock")
    tab.click("Recount Dimes, $5 roll")

    // There's no signal in the safe, so the page never sees the stock at 7.
    tab.set_network(:offline)
    wait(1m)
    manager.send(pack_call(manager, place_order(ann, 1, [lot(2, dimes)])))
    tab.type("How many there are", "7")
    tab.type("Why (if it differs)", "Not found")
    cal.send(cancel_call(cal, 1, why: "Not needed"))
    tab.set_network(:ok)
    wait(1m)
    tab.click("Save the count")
    expect in_stock(cal) == [lot(9, dimes)]
    expect tab.has_text(css(".form-error"), "The stock changed while you were counting.")

    tab.type("How many there are", "8")
    tab.click("Save the count")
    expect in_stock(cal) == [lot(8, dimes)]
  })
}

test "a recount that was left by a reload starts blank once a bag has gone out" with test_tabs {
  play(() => {
    Cast { ann, cal, di, .. } = store_with_a_full_bag()
    tab = di.open_tab("/stock")
    tab.click("Recount Dimes, $5 roll")
    tab.type("How many there are", "19")
    tab.type("Why (if it differs)", "one lost")
    tab.reload()
    cal.send(pack_call(cal, place_order(ann, 2, [lot(5, dimes)])))
    tab.click("Recount Dimes, $5 roll")
    expect tab.value("How many there are") == ""
    expect in_stock(cal) == [lot(15, dimes), lot(4, quarters)]
  })
}

test "a new kind has to hold a whole number of coins" with test_tabs {
  play(() => {
    tab = signed_in("admin").open_tab("/stock")
    tab.click("Add a kind")
    tab.type("One coin or bill, in dollars", "0.50")
    tab.type("The whole roll or bundle, in dollars", "10.20")
    tab.click("Add")
    expect tab.is_visible("That isn't a multiple of $0.50.")
    tab.type("The whole roll or bundle, in dollars", "10")
    tab.click("Add")
    expect tab.is_visible("Half dollars") and tab.is_visible("$10 roll")
  })
}
