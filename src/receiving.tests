import calls { ExportCall }
import test_tabs { BrowserTab, css }
import extra/data_table { Query }
import server/scenarios { TestClient, kill, start, wait }
import ../share/cash { dimes, nickels, quarters }
import ./helpers/accounts { invited }
import ./helpers/cast { Cast, store_with_a_count, store_with_a_full_bag, store_with_a_made_up_bag }
import ./helpers/lots { lot }
import ./helpers/reading { column, in_stock, list_items, machine_rows, order_lists, table_rows }
import ./helpers/sending {
  at_once, correct_call, only_one_saved, pack_call, place_order, recount_call, sign_off_call,
}
import ./history
import ./main { play }
import ./orders

with scenarios

test "a count that matches closes the order" with test_tabs {
  play(() => {
    tab = store_with_a_made_up_bag().ann.open_tab("/")
    expect tab.is_visible("Ready to count")
    tab.click("Open order 1")
    expect tab.is_visible("4 rolls of dimes in place of 2 rolls of quarters")
    tab.type("Dimes, $5 roll", "4")
    tab.click("Confirm my count")
    expect not tab.is_visible("Counted by ann") and tab.texts(css("output")) == ["$20.00"]
    tab.type("Quarters, $10 roll", "1")
    tab.click("Confirm my count")
    expect tab.is_visible("Received") and tab.is_visible("Counted by ann")
    expect tab.texts(css(".stats dd")) == ["$30.00", "$30.00", "$0.00"]
    tab.click("Checkouts")
    expect tab.count(css(".order-link")) == 0
  })
}

test "a count that differs is kept beside the packed amount, through a restart" with test_tabs {
  play(() => {
    Cast { ann, cal, .. } = store_with_a_made_up_bag()
    tab = ann.open_tab("/orders/1")
    tab.type("Dimes, $5 roll", "3")
    tab.type("Quarters, $10 roll", "1")
    tab.click("There's something else in the bag")
    tab.click("Nickels, $2 roll")
    tab.type("Nickels, $2 roll", "1")
    tab.click("Confirm my count")
    tab.click("Count again")
    expect ann.send(Server.orders.one(1)).counted is none
    tab.click("Confirm my count")
    tab.click("Save my count")

    kill()
    start([])
    tab.reload()
    expect tab.is_visible("Count differs")
    expect tab.texts(css(".stats dd")) == ["$30.00", "$27.00", "−$3.00"]
    columns = [2, 3, 4, 5].map(number => column(tab, "Rolls and bundles", number).join(" "))
    expect columns == ["0 0 3", "0 4 1", "1 3 1", "+1 −1 0"]
    expect in_stock(cal) == [lot(6, dimes)]
  })
}

test "a count with the right value in the wrong rolls still differs" {
  play(() => {
    ann = store_with_a_made_up_bag().ann
    ann.send(Server.receiving.confirm(1, [lot(6, dimes), lot(0, quarters)], ""))
    expect ann.send(Server.orders.one(1)).summary.status is :differs
  })
}

test "the person who packed a bag can't confirm it" with test_tabs {
  play(() => {
    cal = store_with_a_made_up_bag().cal
    reason = "You packed this bag, so someone else has to count it."
    tab = cal.open_tab("/orders/1")
    expect tab.is_visible(reason) and not tab.is_visible("Confirm my count")
    expect cal.send(Server.receiving.confirm(1, [lot(4, dimes), lot(1, quarters)], "")) fails e
      and e.message == reason
  })
}

test "of two people who count a bag at once, only one is saved" {
  play(() => {
    Cast { ann, manager, .. } = store_with_a_made_up_bag()
    replies = at_once([
      (ann, Server.receiving.confirm(1, [lot(3, dimes), lot(1, quarters)], "")),
      (manager, Server.receiving.confirm(1, [lot(4, dimes), lot(1, quarters)], "")),
    ])
    first = only_one_saved(replies)
    expect replies[1 - first].contains("This bag has already been counted.")
    expect ann.send(Server.orders.one(1)).counted == some([lot(3 + first, dimes), lot(1, quarters)])
  })
}

test "a count has to cover the whole of a bag that's been packed" {
  play(() => {
    ann = store_with_a_made_up_bag().ann
    expect ann.send(Server.receiving.confirm(1, [lot(4, dimes)], "")) fails e
      and e.message == "Count the quarters too, even if there are none."
    waiting = place_order(ann, 2, [lot(1, nickels)])
    expect ann.send(Server.receiving.confirm(waiting, [lot(1, nickels)], "")) fails e
      and e.message == "This order hasn't been packed yet."
  })
}

test "a difference is signed off by a third person, and both figures stay" with test_tabs {
  play(() => {
    Cast { ann, cal, di, manager } = store_with_a_made_up_bag()
    signing = sign_off_call(manager, 1)
    expect manager.send(signing) fails e and e.message == "There's no difference to sign off."
    di.send(Server.receiving.confirm(1, [lot(5, dimes), lot(1, quarters)], ""))
    for person in [copy cal, ann, di] {
      expect person.send(signing) fails e and e.kind is :forbidden
    }

    expect not cal.open_tab("/orders/1").is_visible("Sign off")

    tab = manager.open_tab("/orders/1")
    tab.type("What you found", "One roll too many was packed")
    tab.click("Sign off")
    expect tab.is_visible("Signed off by Manager")
    expect tab.texts(css(".stats dd")) == ["$30.00", "$35.00", "+$5.00"]
  })
}

test "a short bag is counted against what was packed, and not what was ordered" with test_tabs {
  play(() => {
    Cast { ann, cal, .. } = store_with_a_made_up_bag()
    cal.send(pack_call(cal, place_order(ann, 2, [lot(8, dimes)])))
    tab = ann.open_tab("/orders/2")
    expect tab.is_visible("Missing 2 rolls of dimes, of 8 ordered") and tab.is_visible("6 packed")
    tab.type("Dimes, $5 roll", "6")
    tab.click("Confirm my count")
    expect tab.is_visible("Dimes: short by $10.00")
    expect tab.texts(css(".stats dd")) == ["$30.00", "$30.00", "$0.00"]
  })
}

test "a row that was added by mistake can be left at zero, even if its kind is then removed"
    with test_tabs {
  play(() => {
    Cast { ann, cal, .. } = store_with_a_made_up_bag()
    tab = ann.open_tab("/orders/1")
    tab.type("Dimes, $5 roll", "4")
    tab.type("Quarters, $10 roll", "1")
    tab.click("There's something else in the bag")
    tab.click("Nickels, $2 roll")
    tab.type("Nickels, $2 roll", "0")
    cal.send(Server.stock.remove_kind(nickels))
    tab.click("Confirm my count")
    expect tab.is_visible("Received")
  })
}

// ## Correcting a count

test "only whoever counted a bag corrects the count, whoever ordered it" with test_tabs {
  play(() => {
    (Cast { ann, cal, di, manager }, (bo, _)) = (store_with_a_full_bag(), invited("bo"))
    others: List<TestClient> = [ann, cal, di, manager]
    for person in others + [copy bo] {
      expect person.send(correct_call(5)) fails e
        and e.message == "This bag hasn't been counted yet."
    }

    bo.send(Server.receiving.confirm(1, [lot(4, quarters)], ""))
    for person in others {
      expect person.send(correct_call(5)) fails e
        and e.message == "Only whoever counted this bag can correct the count."
      expect not person.open_tab("/orders/1").is_visible("Correct my count")
    }

    bo.send(correct_call(5))
    order = bo.send(Server.orders.one(1))
    expect order.summary.status is :received and order.summary.difference == 0
    expect order.counted == some([lot(4, quarters)]) and order.corrected == some([lot(5, quarters)])
  })
}

test "a correction follows a count's rules about kinds, and has to change one and say why" {
  play(() => {
    ann = store_with_a_count(4).ann
    before = ann.send(Server.orders.one(1))
    (counted, why, problem) = each<(List<Lot>, Note, Str)>(
      ([], "Empty", "Count the quarters too"),
      ([lot(1, dimes)], "Dimes", "Count the quarters too"),
      ([lot(2, quarters), lot(3, quarters)], "Two piles", "Enter each kind only once"),
      ([lot(5, quarters), lot(1, nickels)], "Not listed", "Nickels"),
      ([lot(4, quarters), lot(0, dimes), lot(0, nickels)], "Same", "same as your first count"),
      ([lot(5, quarters)], "", "Say why"),
      ([lot(5, quarters)], "\u{a0}\t", "Say why"),
    )
    expect ann.send(Server.receiving.correct(1, counted, why)) fails e
      and e.kind is :invalid
      and e.message.contains(problem)
    expect ann.send(Server.orders.one(1)) == before
  })
}

test "a correction can take back a kind that wasn't packed, and keep one that's now unlisted" {
  play(() => {
    Cast { ann, cal, .. } = store_with_a_full_bag()
    ann.send(Server.receiving.confirm(1, [lot(5, quarters), lot(1, dimes)], ""))
    cal.send(recount_call(cal, quarters, 0, why: "Sent to the bank"))
    cal.send(Server.stock.remove_kind(quarters))
    ann.send(correct_call(5))
    expect ann.send(Server.orders.one(1)).summary.status is :received
  })
}

test "of two corrections that are sent at once, only one is saved" {
  play(() => {
    ann = store_with_a_count(4).ann
    replies = at_once([(ann, correct_call(5)), (ann, correct_call(6))])
    first = only_one_saved(replies)
    expect replies[1 - first].contains("This count has already been corrected.")
    expect ann.send(Server.orders.one(1)).corrected == some([lot(5 + first, quarters)])
  })
}

const dimes_field = "Dimes, $5 roll"
const quarters_field = "Quarters, $10 roll"

fn begin_to_correct(person: TestClient) -> BrowserTab {
  tab = person.open_tab("/orders/1")
  tab.click("Correct my count")
  tab
}

fn save_correction(tab: BrowserTab, rolls_of_quarters: Str, why: Str) {
  tab.type(quarters_field, rolls_of_quarters)
  tab.type("Why", why)
  tab.click("Save the correction")
}

fn add_dimes(tab: BrowserTab, rolls: Str) {
  tab.click("There's something else in the bag")
  tab.click(dimes_field)
  tab.type(dimes_field, rolls)
}

fn typed(tab: BrowserTab) -> List<Text> { [tab.value(quarters_field), tab.value("Why")] }
fn problems(tab: BrowserTab) -> List<Text> { tab.texts(css(".form-error, .field-error")) }

test "a count that's corrected to match is received, and its page shows both" with test_tabs {
  set_time_limit(2m)
  play(() => {
    Cast { ann, cal, di, .. } = store_with_a_full_bag()
    log = cal.send(Server.history.of_stock(Query {}))
    tab = ann.open_tab("/orders/1")
    tab.type(quarters_field, "4")
    tab.type("Note (optional)", "One short")
    tab.click("Confirm my count")
    tab.click("Save my count")
    wait(5m)
    tab.click("Correct my count")
    expect typed(tab) == ["", ""]
    tab.set_network(each(:ok, :lost_reply(1)), only: "/_calls/receiving/correct", optional: true)
    save_correction(tab, "5", "Bottom of the bag")
    wait(1m)

    for _ in 0..2 {
      expect tab.is_visible("Received") and tab.count(css("main form, main button")) == 0
      expect tab.texts(css(".stats dt")) == ["Packed", "First counted", "Corrected", "Difference"]
      expect tab.texts(css(".stats dd")) == ["$50.00", "$40.00", "$50.00", "$0.00"]
      expect tab.texts(css("thead th"))[2..]
        == ["Packed", "First counted", "Corrected", "Difference"]
      expect [3, 4, 5, 6].flat_map(n => column(tab, "Rolls and bundles", n)) == ["5", "4", "5", "0"]
      expect tab.texts(css(".timeline li:last-child > *")).map(it => it.replace("\u{202f}", " "))
        == ["Corrected by ann", "Mar 1, 2027, 9:05 AM", "Bottom of the bag"]
      expect di.send(sign_off_call(di, 1)) fails e and e.kind is :forbidden
      expect machine_rows(cal, 1) == [[1, 0, 50, 0, 50, 0, 0]] and order_lists(cal, 1) == [[], []]
      expect in_stock(cal) == [lot(20, dimes), lot(4, quarters)]
      expect cal.send(Server.history.of_stock(Query {})) == log
      kill()
      start([])
      tab.reload()
    }
  })
}

test "a count that matched can be corrected, and then differs everywhere" with test_tabs {
  set_time_limit(2m)
  play(() => {
    Cast { ann, cal, di, .. } = store_with_a_count(5)
    tab = begin_to_correct(ann)
    add_dimes(tab, "1")
    save_correction(tab, "4", "One was dimes")
    expect tab.is_visible("Count differs")
    expect tab.texts(css(".stats dd")) == ["$50.00", "$50.00", "$45.00", "−$5.00"]
    columns = [3, 4, 5, 6].map(number => column(tab, "Rolls and bundles", number).join(" "))
    expect columns == ["0 5", "0 5", "1 4", "+1 −1"]
    tab.visit("/orders?filter=status:differs")
    expect column(tab, "All orders", 1) == ["Order 1"]
      and column(tab, "All orders", 7) == ["−$5.00"]
    tab.visit("/orders?filter=status:received")
    expect not tab.is_visible("Order 1")

    office = di.open_tab("/sheets/1")
    expect table_rows(office, "The machines")[0]
      == "Machine 1 | $0.00 | $50.00 | $0.00 | $45.00 | −$5.00 | $0.00"
    expect list_items(office, "Differences not signed off") == ["Order 1 for machine 1 −$5.00"]
    expect cal.send(sign_off_call(cal, 1)) fails e and e.kind is :forbidden
    office.visit("/queue")
    office.click("Open order 1")
    office.type("What you found", "A roll of dimes was packed by mistake")
    office.click("Sign off")
    expect office.is_visible("Signed off by di")
  })
}

test "a refused correction says why and keeps what was typed, and only one is saved"
    with test_tabs {
  set_time_limit(2m)
  play(() => {
    ann = store_with_a_count(4).ann
    (tab, before) = (begin_to_correct(ann), ann.send(Server.orders.one(1)))
    add_dimes(tab, "0")
    for (rolls, why, problem) in [
      ("4", "Counted again", "That's the same as your first count, so there's nothing to correct."),
      ("", "Counted again", "This is required."),
      ("5", "   ", "Say why the count has changed."),
    ] {
      save_correction(tab, rolls, why)
      expect problems(tab) == [problem]
      expect typed(tab) == [rolls, why] and tab.value(dimes_field) == "0"
      expect ann.send(Server.orders.one(1)) == before
    }

    save_correction(tab, "3", "Counted again")
    expect tab.texts(css(".stats dd")) == ["$50.00", "$40.00", "$30.00", "−$20.00"]
    expect not tab.is_visible("Correct my count") and not tab.is_visible("Save the correction")
    expect ann.send(correct_call(5)) fails e
      and e.message == "This count has already been corrected."
  })
}

test "a correction asks again for a kind that was only in the first count" with test_tabs {
  play(() => {
    ann = store_with_a_full_bag().ann
    ann.send(Server.receiving.confirm(1, [lot(4, quarters), lot(1, dimes)], ""))
    tab = begin_to_correct(ann)
    save_correction(tab, "5", "Bottom of the bag")
    expect tab.value(dimes_field) == "" and problems(tab).size == 1
    tab.click("Cancel")
    tab.click("Correct my count")
    expect typed(tab) == ["", ""]
  })
}

test "a correction has to drop a kind that wasn't packed and is no longer listed" with test_tabs {
  play(() => {
    Cast { ann, cal, .. } = store_with_a_full_bag()
    cal.send(Server.stock.add_kind(:roll, 0.05, 2))
    ann.send(Server.receiving.confirm(1, [lot(4, quarters), lot(1, nickels)], ""))
    cal.send(Server.stock.remove_kind(nickels))
    tab = begin_to_correct(ann)
    tab.type("Nickels, $2 roll", "1")
    save_correction(tab, "5", "Bottom of the bag")
    expect problems(tab) == ["The cash office doesn't list “Nickels, $2 roll”."]

    tab.type("Nickels, $2 roll", "0")
    tab.click("Save the correction")
    expect tab.is_visible("Received")
    expect ann.send(Server.orders.one(1)).corrected == some([lot(5, quarters)])
  })
}

test "a correction that a sign-off overtakes is refused, and keeps what was typed" with test_tabs {
  play(() => {
    Cast { ann, di, .. } = store_with_a_count(4)
    tab = begin_to_correct(ann)
    di.send(sign_off_call(di, 1))
    wait(each(0s, 1m))
    save_correction(tab, "5", "Bottom of the bag")
    expect problems(tab) == ["This count has been signed off, so it can't be corrected."]
    expect typed(tab) == ["5", "Bottom of the bag"]
    order = ann.send(Server.orders.one(1))
    expect order.summary.status is :signed_off and order.summary.difference == -10_00
    tab.click("Cancel")
    expect not tab.is_visible("Correct my count")
  })
}

test "a corrected count's figures fit a phone, a tablet and a desk" with test_tabs {
  play(() => {
    ann = store_with_a_count(4).ann
    ann.send(correct_call(3))
    tab = ann.open_tab("/orders/1")
    for width in [360, 768, 920, 1_120, 1_280] {
      tab.resize(width, 800)
      for part in ["html", ":has(> table)"] { expect not tab.overflows_horizontally(css(part)) }
    }
  })
}

// ## Signing off a count that has been corrected

test "a sign-off of the first count is refused, whatever the correction is worth" {
  (corrected, problem) = each<(List<Lot>, Str)>(
    ([lot(3, quarters)], "The count has been corrected since you saw it."),
    ([lot(3, quarters), lot(2, dimes)], "The count has been corrected since you saw it."),
    ([lot(5, quarters)], "The count has been corrected, and now there's no difference"),
  )
  play(() => {
    Cast { ann, di, .. } = store_with_a_count(4)
    signing = sign_off_call(di, 1)
    ann.send(Server.receiving.correct(1, corrected, "Counted again"))
    before = di.send(Server.orders.one(1))
    expect di.send(signing) fails e and e.message.starts_with(problem)
    expect di.send(Server.orders.one(1)) == before
  })
}

test "of a correction and a sign-off that are sent at once, only one is saved" {
  play(() => {
    Cast { ann, di, .. } = store_with_a_count(4)
    _ = only_one_saved(at_once([(ann, correct_call(3)), (di, sign_off_call(di, 1))]))
    order = di.send(Server.orders.one(1)).summary
    expect order.difference == if order.status is :signed_off { -10_00 } else { -20_00 }
  })
}

fn begin_to_sign_off(clerk: TestClient) -> BrowserTab {
  tab = clerk.open_tab("/orders/1")
  tab.type("What you found", "Not in the office")
  tab
}

test "a signer is told of a correction that comes as they type, or as they send" with test_tabs {
  set_time_limit(2m)
  play(() => {
    Cast { ann, di, .. } = store_with_a_count(4)
    tab = begin_to_sign_off(di)
    if each(true, false) {
      ann.send(correct_call(3))
      wait(1m)
      tab.double_click("Sign off")  // The second click mustn't count as having read the refusal.
    } else {
      tab.set_network(:late_request(5s), only: "/_calls/receiving/sign_off")
      tab.click("Sign off")
      ann.send(correct_call(3))
    }

    wait(1m)
    expect problems(tab) == [count_was_corrected]
    expect tab.is_visible("Count differs") and tab.value("What you found") == "Not in the office"
    expect tab.texts(css(".stats dd")) == ["$50.00", "$40.00", "$30.00", "−$20.00"]

    tab.click("Sign off")
    expect tab.is_visible("Signed off by di")
    expect machine_rows(di, 1) == [[1, 0, 50, 0, 30, -20, 0]] and order_lists(di, 1) == [[], []]
  })
}

test "a sign-off that a matching correction overtakes is refused, and says so" with test_tabs {
  play(() => {
    Cast { ann, di, .. } = store_with_a_count(4)
    tab = begin_to_sign_off(di)
    tab.set_network(:late_request(5s), only: "/_calls/receiving/sign_off")
    tab.click("Sign off")
    ann.send(correct_call(5))
    wait(6s)
    expect tab.is_visible("Received")
    expect tab.screen().contains("The count has been corrected, and now there's no difference")
  })
}
