// The people and the store that the scenes begin with.
import server/scenarios { TestClient }
import ../../share/cash { Count, Lot, dimes, quarters }
import ../machines
import ../receiving
import ../stock
import ./accounts { invited, signed_in }
import ./lots { lot }
import ./sending { cancel_call, pack_call, place_order }

// Ann is an attendant, and Cal is a cash clerk.
pub data Cast { manager: TestClient, ann: TestClient, cal: TestClient }

// The store has machines 1 to 3, and lists the usual kinds.
pub fn open_store(delivered: [Lot] = []) -> Cast {
  manager = signed_in("admin")
  for number in 1..=3 { manager.send(Server.machines.add(number, "")) }
  manager.send(Server.stock.add_usual_kinds())
  if not delivered.is_empty() { manager.send(Server.stock.take_delivery(delivered, "")) }
  Cast { manager, ann: invited("ann").0, cal: invited("cal", :clerk).0 }
}

// Ann has ordered three rolls of quarters. Cal has packed one, with four of his ten rolls of dimes.
pub fn store_with_a_bag() -> Cast {
  cast = open_store([lot(10, dimes), lot(1, quarters)])
  cast.cal.send(pack_call(cast.cal, place_order(cast.ann, 1, [lot(3, quarters)])))
  cast
}

// Di is a second clerk.
pub data Day { manager: TestClient, ann: TestClient, cal: TestClient, di: TestClient }

// Cal has packed order 1, which is five rolls of quarters for machine 1. That leaves 20 rolls of
// dimes and 4 of quarters, and no other kind is listed.
pub fn day_with_a_bag() -> Day {
  (manager, ann, cal, di) =
    (signed_in("admin"), invited("ann").0, invited("cal", :clerk).0, invited("di", :clerk).0)
  for number in 1..=2 { manager.send(Server.machines.add(number, "")) }
  cal.send(Server.stock.add_kind(:roll, 0.10, 5))
  cal.send(Server.stock.add_kind(:roll, 0.25, 10))
  cal.send(Server.stock.take_delivery([lot(20, dimes), lot(9, quarters)], ""))
  cal.send(pack_call(cal, place_order(ann, 1, [lot(5, quarters)])))
  Day { manager, ann, cal, di }
}

// Ann has then counted this many rolls of quarters in that bag.
pub fn counted_day(rolls_of_quarters: Count) -> Day {
  day = day_with_a_bag()
  day.ann.send(Server.receiving.confirm(1, [lot(rolls_of_quarters, quarters)], ""))
  day
}

// The day that the balance sheets' scenes begin with. Order 1 was counted a roll short, order 2 is
// out, order 3 was put back, and order 4 is waiting. That leaves 16 rolls of dimes, and no
// quarters.
pub fn trial_day() -> Day {
  Day { manager, ann, cal, di } = day_with_a_bag()
  ann.send(Server.receiving.confirm(1, [lot(4, quarters)], ""))
  cal.send(pack_call(cal, place_order(ann, 2, [lot(6, quarters)])))
  cal.send(pack_call(cal, place_order(ann, 1, [lot(2, dimes)])))
  di.send(cancel_call(di, 3, why: "Not needed"))
  _ = place_order(ann, 2, [lot(1, dimes)])
  Day { manager, ann, cal, di }
}
