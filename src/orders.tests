import tasks
import test_tabs { css }
import server/scenarios { wait }
import ../share/cash { dimes, pennies, tens }
import ./cast { Cast, open_store, place_order }
import ./main { play }
import ./substitution { lot }

with scenarios

test "an attendant's order is placed once, whatever the network does" with test_tabs {
  play(() => {
    tab = open_store().ann.open_tab("/")
    tab.click("Order change for machine 2")
    tab.click("Send the order")
    expect tab.is_visible("Enter at least one roll or bundle.")
    tab.type("Quarters, $10 roll", "4")
    tab.click("More Pennies, 50¢ roll")
    tab.set_network(each(:ok, :lost_request(1), :lost_reply(1)))
    tab.click("Send the order")
    wait(45s)
    expect tab.count(css(".order-link")) == 1 and tab.is_visible("Order 1 · $40.50")

    tab.click("Open order 1")
    expect tab.is_visible("Order 1 for machine 2") and tab.is_visible("Ordered by ann")
    expect tab.texts(css(".times, .amount, output")) == ["× 1", "$0.50", "× 4", "$40.00", "$40.50"]
  })
}

test "of two people who order for one machine at once, the second has to look again" {
  play(() => {
    Cast { ann, cal, .. } = open_store()
    (both, order) =
      ([copy ann, cal], Server.orders.place(1, Seen.of(List<Int>()), [lot(1, dimes)], ""))
    replies = tasks.map_index(2, i => both[i].post_call(order))
    expect replies.count(reply => reply.status() == 200) == 1
    expect replies.any(reply => reply.contains("Check that yours is still needed."))
    expect place_order(ann, 1, [lot(1, dimes)]) == 2
  })
}

test "an order needs a machine that exists, and a value that fits in a bag" {
  play(() => {
    Cast { ann, manager, .. } = open_store()
    expect place_order(ann, 1, [lot(10, tens), lot(1, pennies)]) fails e
      and e.message == "One order can be for up to $10,000."
    expect ann.send(Server.orders.place(4, Seen.of(List<Int>()), [lot(1, dimes)], "")) fails e
      and e.message == "There's no machine 4."
    expect place_order(ann, 1, [lot(10, tens)]) == 1
    expect manager.send(Server.machines.remove(1)) fails e
      and e.message.contains("still has change on order")
  })
}
