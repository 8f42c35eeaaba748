import test_tabs { css }
import server/scenarios { TestClient, wait }
import ../share/cash { dimes, pennies, quarters, tens }
import ./helpers/accounts { id_of }
import ./helpers/cast { Cast, open_store, store_with_a_made_up_bag }
import ./helpers/lots { lot }
import ./helpers/reading { in_stock }
import ./helpers/sending { at_once, cancel_call, only_one_saved, pack_call, place_order }
import ./main { play }
import ./people
import ./receiving

with scenarios

test "an attendant's order is placed once, whatever the network does" with test_tabs {
  play(() => {
    tab = open_store().ann.open_tab("/")
    tab.click("Order change for machine 2")
    tab.click("Send the order")
    expect tab.is_visible("Enter at least one roll or bundle.")
    tab.type("Quarters, $10 roll", "4")
    tab.click("More Pennies, 50¢ roll")
    tab.set_network(each(:ok, :lost_request(1), :lost_reply(1)))
    tab.click("Send the order")
    wait(45s)
    expect tab.count(css(".order-link")) == 1 and tab.is_visible("Order 1 · $40.50")

    tab.click("Open order 1")
    expect tab.is_visible("Order 1 for machine 2") and tab.is_visible("Ordered by ann")
    expect tab.texts(css(".times, .amount, output")) == ["× 1", "$0.50", "× 4", "$40.00", "$40.50"]
  })
}

test "of two people who order for one machine at once, the second has to look again" {
  play(() => {
    Cast { ann, cal, .. } = open_store()
    order = Server.orders.place(1, Seen.of(List<Int>()), [lot(1, dimes)], "")
    replies = at_once([(ann, order), (cal, order)])
    expect replies[1 - only_one_saved(replies)].contains("Check that yours is still needed.")
    expect place_order(ann, 1, [lot(1, dimes)]) == 2
  })
}

test "an order needs a machine that exists, and a value that fits in a bag" {
  play(() => {
    Cast { ann, manager, .. } = open_store()
    expect place_order(ann, 1, [lot(10, tens), lot(1, pennies)]) fails e
      and e.message == "One order can be for up to $10,000."
    expect ann.send(Server.orders.place(4, Seen.of(List<Int>()), [lot(1, dimes)], "")) fails e
      and e.message == "There's no machine 4."
    expect place_order(ann, 1, [lot(10, tens)]) == 1
    expect manager.send(Server.machines.remove(1)) fails e
      and e.message.contains("still has change on order")
  })
}

test "an attendant can cancel only their own order, and only until it's packed" {
  play(() => {
    Cast { ann, cal, .. } = store_with_a_made_up_bag()
    (own, other) = (place_order(ann, 2, [lot(1, dimes)]), place_order(cal, 3, [lot(1, dimes)]))
    for number in [1, other] {
      expect ann.send(cancel_call(ann, number)) fails e and e.kind is :forbidden
    }

    ann.send(cancel_call(ann, own))
    expect cal.send(pack_call(cal, own)) fails e and e.message == "This order has been canceled."
  })
}

const packed_it = "You packed this bag, so someone else has to cancel it."

test "the packer can't cancel a bag, so a count that goes against them is saved" with test_tabs {
  play(() => {
    Cast { ann, cal, .. } = open_store([lot(9, quarters)])
    cal.send(pack_call(cal, place_order(ann, 1, [lot(5, quarters)])))
    expect cal.send(cancel_call(cal, 1, why: "Not needed")) fails e and e.message == packed_it
    expect in_stock(cal) == [lot(4, quarters)]
    tab = cal.open_tab("/orders/1")
    expect tab.is_visible("Packed by cal") and not tab.is_visible("Cancel the order")

    ann.send(Server.receiving.confirm(1, [lot(4, quarters)], ""))
    tab.reload()
    expect tab.texts(css(".stats dd")) == ["$50.00", "$40.00", "−$10.00"]
  })
}

test "another clerk may cancel a packed bag, and has to say why" with test_tabs {
  play(() => {
    Cast { ann, cal, di, .. } = open_store([lot(9, quarters)])
    cal.send(pack_call(cal, place_order(ann, 1, [lot(5, quarters)])))
    tab = di.open_tab("/orders/1")
    tab.click("Cancel the order")
    for blank in ["", "   "] {
      tab.type(css("dialog [name=note]"), blank)
      tab.click("Cancel it")
      expect ann.send(Server.orders.one(1)).summary.status is :packed
      expect in_stock(cal) == [lot(4, quarters)]
      expect tab.texts(css(".field-error")) == ["Say why this bag is going back into the stock."]
      expect tab.value("Why") == blank
    }

    tab.type("Why", "Machine was refilled")
    tab.click("Cancel it")
    expect tab.is_visible("Canceled by di") and tab.texts(css("q")) == ["Machine was refilled"]
    expect ann.send(Server.orders.one(1)).summary.status is :canceled
    expect in_stock(cal) == [lot(9, quarters)]
  })
}

test "a manager can't cancel a bag that they ordered and packed, but a waiting order needs no reason"
    with test_tabs {
  play(() => {
    Cast { ann, cal, manager, .. } = open_store([lot(9, quarters)])
    manager.send(pack_call(manager, place_order(manager, 1, [lot(2, quarters)])))
    expect manager.send(cancel_call(manager, 1, why: "Not needed")) fails e
      and e.message == packed_it
    cal.send(cancel_call(cal, 1, why: "Not needed"))

    tab = ann.open_tab("/orders/{place_order(ann, 1, [lot(1, quarters)])}")
    tab.click("Cancel the order")
    expect tab.value("Why (optional)") == ""
    tab.click("Cancel it")
    expect tab.is_visible("Canceled by ann") and in_stock(cal) == [lot(9, quarters)]
  })
}

test "a packer who has since been made an attendant is told why they can't cancel" {
  play(() => {
    Cast { manager, di, .. } = open_store([lot(9, quarters)])
    di.send(pack_call(di, place_order(di, 1, [lot(2, quarters)])))
    manager.send(Server.people.set_role(id_of(manager, "di"), :attendant))
    expect di.send(cancel_call(di, 1, why: "Not needed")) fails e and e.message == packed_it
  })
}

test "canceling a packed order puts its bag back in the stock, once" with test_tabs {
  play(() => {
    Cast { ann, cal, manager, .. } = store_with_a_made_up_bag()
    cal.send(Server.stock.remove_kind(quarters))
    tab = manager.open_tab("/orders/1")
    tab.click("Cancel the order")
    tab.type("Why", "Not needed")
    tab.click("Cancel it")
    expect tab.is_visible("Canceled by Manager")
    expect manager.send(cancel_call(manager, 1, why: "Not needed")) fails e
      and e.message == "This order has been canceled."
    expect ann.send(Server.receiving.confirm(1, [], "")) fails e and e.kind is :forbidden
    expect in_stock(cal) == [lot(10, dimes), lot(1, quarters)]
  })
}

test "a bag that the stock has no room for stays packed, and none of it is put back" {
  play(() => {
    Cast { ann, cal, manager, .. } = store_with_a_made_up_bag()
    cal.send(Server.stock.take_delivery([lot(9_999, quarters)], ""))
    expect manager.send(cancel_call(manager, 1, why: "Not needed")) fails e
      and e.message == "The stock of quarters has to stay between 0 and 9,999."
    expect in_stock(cal) == [lot(6, dimes), lot(9_999, quarters)]
    expect ann.send(Server.orders.one(1)).summary.status is :packed
  })
}

test "an order can't be canceled from a screen that's behind, or once it's counted" {
  play(() => {
    Cast { ann, cal, manager, .. } = open_store([lot(1, dimes)])
    while_waiting = cancel_call(manager, place_order(ann, 1, [lot(1, dimes)]))
    cal.send(pack_call(cal, 1))
    expect manager.send(while_waiting) fails e and e.code == "changed_elsewhere"
    ann.send(Server.receiving.confirm(1, [lot(1, dimes)], ""))
    expect manager.send(cancel_call(manager, 1)) fails e
      and e.message == "This bag has already been counted."
  })
}

test "a bag that's counted and canceled at once is either delivered or put back" {
  play(() => {
    Cast { ann, cal, manager, .. } = store_with_a_made_up_bag()
    replies = at_once([
      (ann, Server.receiving.confirm(1, [lot(4, dimes), lot(1, quarters)], "")),
      (manager, cancel_call(manager, 1, why: "Not needed")),
    ])
    expect replies.map(reply => reply.status()).sorted() == [200, 403]
    is_delivered = replies[0].status() == 200
    expect ann.send(Server.orders.one(1)).summary.status
      == if is_delivered { :received } else { :canceled }
    left: List<Lot> = if is_delivered {
      [lot(6, dimes)]
    } else {
      [lot(10, dimes), lot(1, quarters)]
    }

    expect in_stock(cal) == left
  })
}

test "a count that isn't a whole number stops the order, and isn't just left out" with test_tabs {
  play(() => {
    ann = open_store().ann
    tab = ann.open_tab("/machines/1/order")
    tab.type("Dimes, $5 roll", "2")
    tab.type("Quarters, $10 roll", each("2.0", "-1", "10000"))
    tab.click("Send the order")
    expect tab.count(css(".field-error")) == 1
    expect ann.send(Server.orders.one(1)) fails e and e.kind is :not_found
  })
}

test "a kind that's removed while someone is ordering it can be taken off their order"
    with test_tabs {
  play(() => {
    Cast { ann, cal, .. } = open_store()
    tab = ann.open_tab("/machines/1/order")
    tab.type("Dimes, $5 roll", "2")
    tab.type("Quarters, $10 roll", "1")
    cal.send(Server.stock.remove_kind(quarters))
    wait(15s)
    tab.click("Send the order")
    expect tab.is_visible("The cash office doesn't list “Quarters, $10 roll”.")
    tab.click("Fewer Quarters, $10 roll")
    tab.click("Send the order")
    expect ann.send(Server.orders.one(1)).wanted == [lot(2, dimes)]
  })
}
