// The people and the store that the scenes begin with.
import server/scenarios { TestClient }
import ../../share/cash { Count, Lot, dimes, quarters }
import ../machines
import ../receiving
import ../stock
import ./accounts { invited, signed_in }
import ./lots { lot }
import ./sending { cancel_call, pack_call, place_order }

// Ann is an attendant, and Cal and Di are cash clerks.
pub data Cast { manager: TestClient, ann: TestClient, cal: TestClient, di: TestClient }

// The store has this many machines, and lists no kinds.
fn bare_store(machine_count: Int) -> Cast {
  manager = signed_in("admin")
  for number in 1..=machine_count { manager.send(Server.machines.add(number, "")) }
  Cast {
    manager,
    ann: invited("ann").0,
    cal: invited("cal", :clerk).0,
    di: invited("di", :clerk).0,
  }
}

// ## With machines 1 to 3, and the usual kinds

pub fn open_store(delivered: [Lot] = []) -> Cast {
  cast = bare_store(3)
  cast.manager.send(Server.stock.add_usual_kinds())
  if not delivered.is_empty() { cast.manager.send(Server.stock.take_delivery(delivered, "")) }
  cast
}

// Ann has ordered three rolls of quarters. Cal has packed one, with four of his ten rolls of dimes.
pub fn store_with_a_made_up_bag() -> Cast {
  cast = open_store([lot(10, dimes), lot(1, quarters)])
  cast.cal.send(pack_call(cast.cal, place_order(cast.ann, 1, [lot(3, quarters)])))
  cast
}

// ## With machines 1 and 2, and just dimes and quarters

// Cal has packed order 1, which is five rolls of quarters for machine 1. That leaves 20 rolls of
// dimes and 4 of quarters.
pub fn store_with_a_full_bag() -> Cast {
  cast = bare_store(2)
  Cast { ann, cal, .. } = cast
  cal.send(Server.stock.add_kind(:roll, 0.10, 5))
  cal.send(Server.stock.add_kind(:roll, 0.25, 10))
  cal.send(Server.stock.take_delivery([lot(20, dimes), lot(9, quarters)], ""))
  cal.send(pack_call(cal, place_order(ann, 1, [lot(5, quarters)])))
  cast
}

// Ann has then counted this many rolls of quarters in that bag.
pub fn store_with_a_count(rolls_of_quarters: Count) -> Cast {
  cast = store_with_a_full_bag()
  cast.ann.send(Server.receiving.confirm(1, [lot(rolls_of_quarters, quarters)], ""))
  cast
}

// What the balance sheets' scenes begin with. Order 1 was counted a roll short, order 2 is out,
// order 3 was put back, and order 4 is waiting. That leaves 16 rolls of dimes, and no quarters.
pub fn store_after_a_day() -> Cast {
  cast = store_with_a_count(4)
  Cast { ann, cal, di, .. } = cast
  cal.send(pack_call(cal, place_order(ann, 2, [lot(6, quarters)])))
  cal.send(pack_call(cal, place_order(ann, 1, [lot(2, dimes)])))
  di.send(cancel_call(di, 3, why: "Not needed"))
  _ = place_order(ann, 2, [lot(1, dimes)])
  cast
}
