import test_tabs { css }
import server/scenarios { becomes_true, wait }
import ../share/cash { Count, dimes, dollar_coins, fives, nickels, ones, pennies, quarters }
import ./helpers/cast { Cast, open_store, store_with_a_full_bag }
import ./helpers/lots { lot, small_dollar_coins }
import ./helpers/reading { in_stock }
import ./helpers/sending { at_once, only_one_saved, pack_call, place_order, recount_call }
import ./main { play }
import ./stock

with scenarios

test "an order moves to the front when its machine stops" with test_tabs {
  play(() => {
    Cast { ann, cal, .. } = open_store([lot(2, dimes)])
    tab = cal.open_tab("/queue")
    expect tab.is_visible("Nothing to pack")
    for (machine, kind) in [(2, dimes), (1, quarters), (3, ones)] {
      _ = place_order(ann, machine, [lot(1, kind)])
    }

    expect becomes_true(
      15s,
      () => tab.texts(css(".entry h2")) == ["Machine 2", "Machine 1", "Machine 3"],
    )
    expect tab.texts(css(".outlook > *"))
      == ["$5.00", "In stock", "$10.00", "Needs smaller coins", "$100.00", "Will be short"]

    ann.send(Server.machines.flag_stopped(3, ""))
    expect becomes_true(
      15s,
      () => tab.texts(css(".entry h2")) == ["Machine 3", "Machine 2", "Machine 1"],
    )
    tab.visit("/orders/1")
    tab.click("Pack its bag first.")
    expect tab.address() == "/orders/3" and not tab.is_visible("The bag is packed")
    expect cal.send(pack_call(cal, 3)) fails e
      and e.message == "There's nothing to put in this bag."
  })
}

test "among stopped machines the oldest order is first, whichever stopped first" with test_tabs {
  play(() => {
    Cast { ann, cal, .. } = open_store()
    for machine in [1, 3, 2, 1, 3] { _ = place_order(ann, machine, [lot(1, dimes)]) }
    for machine in [2, 3] { ann.send(Server.machines.flag_stopped(machine, "")) }
    expect cal.send(Server.packing.queue()).map(entry => entry.summary.number) == [2, 3, 5, 1, 4]
    expect cal.open_tab("/queue").texts(css(".entry h2"))
      == ["Machine 3", "Machine 2", "Machine 3", "Machine 1", "Machine 1"]
  })
}

test "a clerk is warned of passing one stopped machine for another" with test_tabs {
  play(() => {
    Cast { ann, cal, .. } = open_store([lot(1, dimes)])
    for machine in [3, 2] {
      _ = place_order(ann, machine, [lot(1, dimes)])
      ann.send(Server.machines.flag_stopped(machine, ""))
    }

    tab = cal.open_tab("/orders/2")
    expect tab.texts(css(".alert")) == ["Machine 3 has stopped. Pack its bag first."]
    tab.click("Pack its bag first.")
    expect tab.address() == "/orders/1" and tab.count(css(".alert")) == 0
  })
}

test "whichever machines have stopped, a clerk is warned of just the first that they'd pass"
    with test_tabs {
  stopped = each<List<Int>>([], [1], [2], [3], [1, 2], [1, 3], [2, 3], [1, 2, 3])
  ordered_for = [1, 2, 1, 3, 3]
  play(() => {
    Cast { ann, cal, .. } = open_store([lot(1, dimes)])
    for machine in ordered_for { _ = place_order(ann, machine, [lot(1, dimes)]) }
    for machine in stopped { ann.send(Server.machines.flag_stopped(machine, "")) }

    tab = cal.open_tab("/queue")
    for i, own in ordered_for {
      // A stopped machine waits for those that ordered before it, and a running one for them all.
      rivals = if stopped.has(own) { ordered_for[..i] } else { ordered_for[..] }
      passed = rivals.find_where(machine => machine != own and stopped.has(machine))
      tab.visit("/orders/{i + 1}")
      if passed is some(at) {
        expect tab.texts(css(".alert"))
          == ["Machine {ordered_for[at]} has stopped. Pack its bag first."]
        tab.click("Pack its bag first.")
        expect tab.address() == "/orders/{at + 1}"
      } else {
        expect tab.is_visible("The bag is packed") and tab.count(css(".alert")) == 0
      }
    }
  })
}

test "a clerk is shown each shortage, can decline a substitution, and packs the bag"
    with test_tabs {
  play(() => {
    Cast { ann, cal, .. } = open_store([lot(6, nickels), lot(3, dimes), lot(1, quarters)])
    _ = place_order(ann, 1, [lot(3, pennies), lot(1, nickels), lot(3, quarters)])
    tab = cal.open_tab("/orders/1")
    expect tab.is_visible("Pennies: short by $1.50")
    expect tab.is_visible("Quarters: $20.00 made up with smaller coins")
    expect tab.is_visible("2 rolls of dimes + 5 rolls of nickels in place of 2 rolls of quarters")
    expect tab.texts(css(".times, output")) == ["× 6", "× 2", "× 1", "$32.00"]

    tab.click("Mark short instead: Quarters, $10 roll")
    expect tab.is_visible("Quarters: short by $20.00") and tab.texts(css("output")) == ["$12.00"]
    accepts = each(true, false)
    if accepts { tab.click("Use smaller coins for Quarters, $10 roll") }
    tab.click("The bag is packed")
    expect tab.is_visible("Nothing to pack")
    left: List<Lot> = if accepts { [lot(1, dimes)] } else { [lot(5, nickels), lot(3, dimes)] }
    expect in_stock(cal) == left
  })
}

test "a substitution with two sizes of roll for one coin gives each size" with test_tabs {
  (large, small, sentence) = each<(Count, Count, Str)>(
    (19, 5, "16 rolls of $1 coins ($25 a roll) + 5 rolls of $1 coins ($20 a roll)"),
    (
      19,
      4,
      "19 rolls of $1 coins ($25 a roll) + 1 roll of $1 coins ($20 a roll) + 1 roll of dimes",
    ),
    (20, 25, "20 rolls of $1 coins"),
  )
  play(() => {
    Cast { ann, cal, .. } = open_store([lot(10, dimes), lot(large, dollar_coins)])
    cal.send(Server.stock.add_kind(:roll, 1, 20))
    cal.send(Server.stock.take_delivery([lot(small, small_dollar_coins)], ""))
    tab = cal.open_tab("/orders/{place_order(ann, 1, [lot(1, fives)])}")
    expect tab.texts(css(".shortage span")) == ["{sentence} in place of 1 bundle of $5 bills"]
  })
}

test "a substitution mixes a coin's sizes of roll before it turns to a smaller coin"
    with test_tabs {
  (small, sentence) = each<(Count, Str)>(
    (5, "1 roll of dimes ($5 a roll) + 5 rolls of dimes ($3 a roll)"),
    (4, "3 rolls of dimes ($5 a roll) + 1 roll of dimes ($3 a roll) + 1 roll of nickels"),
  )
  play(() => {
    Cast { ann, cal, .. } = store_with_a_full_bag()
    cal.send(Server.stock.add_kind(:roll, 0.10, 3))
    cal.send(Server.stock.add_kind(:roll, 0.05, 2))
    cal.send(recount_call(cal, dimes, 3, why: "Lent out"))
    delivered = [lot(10, nickels), lot(small, Kind { ..dimes, value: 300 })]
    cal.send(Server.stock.take_delivery(delivered, ""))
    tab = cal.open_tab("/orders/{place_order(ann, 2, [lot(6, quarters)])}")
    expect tab.texts(css(".shortage span")) == ["{sentence} in place of 2 rolls of quarters"]
  })
}

test "two clerks can't both pack one order, or the same last rolls" {
  play(() => {
    Cast { ann, cal, manager, .. } = open_store([lot(9, dimes), lot(2, quarters)])
    for machine in [1, 2] { _ = place_order(ann, machine, [lot(2, quarters)]) }
    (second, reason) = each((1, "has already been packed"), (2, "The stock has just changed."))
    replies = at_once([(cal, pack_call(cal, 1)), (manager, pack_call(manager, second))])
    expect replies[1 - only_one_saved(replies)].contains(reason)
    expect in_stock(cal) == [lot(9, dimes)]
  })
}

test "an attendant can't pack, and a clerk can't pack a bag of their own making" {
  play(() => {
    Cast { ann, cal, .. } = open_store([lot(1, dimes)])
    _ = place_order(ann, 1, [lot(2, dimes)])
    expect ann.send(pack_call(cal, 1)) fails e and e.kind is :forbidden
    lines = [Line { wanted: lot(2, dimes), given: 2 }]
    last_entry_at_start = each(-1, 0, 1, Int.max_value())
    forged = Filling { order: 1, declined: [], lines, last_entry_at_start }
    expect cal.send(Server.packing.pack(Seen.of(forged))) fails e and e.code == "changed_elsewhere"
  })
}

test "a bag leaves the stock once, even if the server crashes or its disk fails" {
  set_time_limit(5m)
  play(() => {
    Cast { ann, cal, .. } = open_store([lot(9, dimes)])
    call = pack_call(cal, place_order(ann, 1, [lot(1, quarters)]))
    same_call = cal.with_header("idempotency-key", "first-bag")
    _ = simulate(() => same_call.post_call(call))
    same_call.send(call)
    expect in_stock(cal) == [lot(7, dimes)]
    expect ann.send(Server.orders.one(1)).summary.status is :packed
  })
}

test "a clerk is stopped once if the list changes while they fill the bag" with test_tabs {
  play(() => {
    Cast { ann, cal, manager, .. } = open_store([lot(9, dimes)])
    _ = place_order(ann, 1, [lot(1, quarters)])
    tab = cal.open_tab("/orders/1")
    expect tab.texts(css(".tally, .times")) == ["1", "× 2"]
    manager.send(Server.stock.take_delivery([lot(1, quarters)], ""))
    wait(15s)
    tab.click("The bag is packed")
    expect tab.is_visible(list_has_changed) and tab.texts(css(".times")) == ["× 1"]
    tab.click("The bag is packed")
    expect in_stock(cal) == [lot(9, dimes)] and tab.count(css(".tally")) == 0
  })
}

test "a clerk is stopped if the list has changed back, since they may have packed from either"
    with test_tabs {
  play(() => {
    Cast { ann, cal, manager, .. } = open_store([lot(9, dimes)])
    _ = place_order(ann, 1, [lot(1, quarters)])
    tab = cal.open_tab("/orders/1")
    for (count, shown) in [(1, "× 1"), (0, "× 2")] {
      manager.send(recount_call(manager, quarters, count, why: "Miscounted"))
      wait(15s)
      expect tab.texts(css(".times")) == [shown]
    }

    tab.double_click("The bag is packed")
    expect tab.is_visible(list_has_changed) and in_stock(cal) == [lot(9, dimes)]
    wait(1s)
    tab.click("The bag is packed")
    expect in_stock(cal) == [lot(7, dimes)]
  })
}

test "a clerk who had nothing to pack isn't stopped by the delivery they waited for"
    with test_tabs {
  play(() => {
    Cast { ann, cal, manager, .. } = open_store()
    _ = place_order(ann, 1, [lot(1, quarters)])
    tab = cal.open_tab("/orders/1")
    manager.send(Server.stock.take_delivery([lot(3, quarters)], ""))
    wait(15s)
    tab.click("The bag is packed")
    expect in_stock(cal) == [lot(2, quarters)]
  })
}

test "the queue mentions a stopped machine until change is ordered for it" with test_tabs {
  play(() => {
    Cast { ann, cal, .. } = open_store()
    ann.send(Server.machines.flag_stopped(2, ""))
    tab = cal.open_tab("/queue")
    expect tab.texts(css(".alert")) == ["Machine 2 has stopped, and has no change on order."]
    _ = place_order(ann, 2, [lot(1, dimes), lot(2, ones)])
    expect becomes_true(15s, () => tab.is_visible("1 roll of dimes, 2 bundles of $1 bills"))
    expect tab.count(css(".alert")) == 0
    expect ann.open_tab("/queue").is_visible("That's only for the cash office.")
  })
}

// The $1 coins and the $1 bills each come in two sizes.
const twins = [dimes, small_dollar_coins, dollar_coins, Kind { ..ones, value: 2_000 }, ones]

test "the queue never describes two of an order's kinds in the same words" (is_ordered: [Bool; 5])
    with test_tabs {
  wanted = List.filled_by(5, i => lot(if is_ordered[i] or i == 0 { 2 } else { 0 }, twins[i]))
  play(() => {
    Cast { ann, cal, .. } = open_store()
    for form in cash.Form.all { cal.send(Server.stock.add_kind(form, 1, 20)) }
    _ = place_order(ann, 1, wanted)
    sentence = cal.open_tab("/queue").texts(css(".entry p")).first_where(it => it.contains("dimes"))
    phrases = (sentence else "").split_text(", ").map(phrase => Text(phrase))
    expect Set.of(phrases).size == cash.combined(wanted).size and sentence is not none
  })
}
