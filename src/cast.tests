// The people and the store that the scenes begin with.
import calls { ExportCall, Seen }
import test_tabs { BrowserTab, css }
import server/scenarios { TestClient }
import ../share/cash { Count, Kind, Lot, dimes, quarters }
import ./account { signed_in }
import ./machines
import ./orders
import ./packing { Filling, Proposal }
import ./people { invited }
import ./receiving
import ./stamp { Note }
import ./stock
import ./substitution { lot }

// Ann is an attendant, and Cal is a cash clerk.
pub data Cast { manager: TestClient, ann: TestClient, cal: TestClient }

// The store has machines 1 to 3, and lists the usual kinds.
pub fn open_store(delivered: [Lot] = []) -> Cast {
  manager = signed_in("admin")
  for number in 1..=3 { manager.send(Server.machines.add(number, "")) }
  manager.send(Server.stock.add_usual_kinds())
  if not delivered.is_empty() { manager.send(Server.stock.take_delivery(delivered, "")) }
  Cast { manager, ann: invited("ann").0, cal: invited("cal", :clerk).0 }
}

pub fn in_stock(clerk: TestClient) -> List<Lot> {
  clerk.send(Server.stock.list()).filter(it => it.count > 0)
}

// Reads down one column of the table that has this label. The first column is 1.
pub fn column(tab: BrowserTab, label: Str, number: Int) -> List<Text> {
  tab.texts(css("[aria-label='{label}'] tbody tr > :nth-child({number})"))
}

pub fn place_order(person: TestClient, machine: Int, lots: [Lot]) -> Int {
  on_order = person.send(Server.orders.form_for(machine)).machine.orders.map(it => it.number)
  person.send(Server.orders.place(machine, Seen.of(on_order), lots, ""))
}

// The call that packs an order as it's now proposed.
pub fn pack_call(clerk: TestClient, number: Int, declined: [Kind] = []) -> ExportCall<()> {
  Proposal { lines, last_entry, .. } = clerk.send(Server.packing.proposal(number, declined))
  filling = Filling { order: number, declined, lines, last_entry_at_start: last_entry }
  Server.packing.pack(Seen.of(filling))
}

pub fn cancel_call(person: TestClient, number: Int, why: Note = "") -> ExportCall<()> {
  Server.orders.cancel(Seen.of(person.send(Server.orders.one(number)).summary), why)
}

// The call that signs off the count as it now stands.
pub fn sign_off_call(person: TestClient, number: Int) -> ExportCall<()> {
  is_corrected = person.send(Server.orders.one(number)).corrected is not none
  Server.receiving.sign_off(number, Seen.of(is_corrected), "Found it")
}

// The call that saves a recount which the clerk begins now.
pub fn recount_call(clerk: TestClient, kind: Kind, count: Count, why: Note = "") -> ExportCall<()> {
  Server.stock.recount(Seen.of(clerk.send(Server.stock.books_for(kind))), count, why)
}

// Ann has ordered three rolls of quarters. Cal has packed one, with four of his ten rolls of dimes.
pub fn store_with_a_bag() -> Cast {
  cast = open_store([lot(10, dimes), lot(1, quarters)])
  cast.cal.send(pack_call(cast.cal, place_order(cast.ann, 1, [lot(3, quarters)])))
  cast
}

// Di is a second clerk.
pub data Day { manager: TestClient, ann: TestClient, cal: TestClient, di: TestClient }

// Cal has packed order 1, which is five rolls of quarters for machine 1. That leaves 20 rolls of
// dimes and 4 of quarters, and no other kind is listed.
pub fn day_with_a_bag() -> Day {
  (manager, ann, cal, di) =
    (signed_in("admin"), invited("ann").0, invited("cal", :clerk).0, invited("di", :clerk).0)
  for number in 1..=2 { manager.send(Server.machines.add(number, "")) }
  cal.send(Server.stock.add_kind(:roll, 0.10, 5))
  cal.send(Server.stock.add_kind(:roll, 0.25, 10))
  cal.send(Server.stock.take_delivery([lot(20, dimes), lot(9, quarters)], ""))
  cal.send(pack_call(cal, place_order(ann, 1, [lot(5, quarters)])))
  Day { manager, ann, cal, di }
}

// The day that the balance sheets' scenes begin with. Order 1 was counted a roll short, order 2 is
// out, order 3 was put back, and order 4 is waiting. That leaves 16 rolls of dimes, and no
// quarters.
pub fn trial_day() -> Day {
  Day { manager, ann, cal, di } = day_with_a_bag()
  ann.send(Server.receiving.confirm(1, [lot(4, quarters)], ""))
  cal.send(pack_call(cal, place_order(ann, 2, [lot(6, quarters)])))
  cal.send(pack_call(cal, place_order(ann, 1, [lot(2, dimes)])))
  di.send(cancel_call(di, 3, why: "Not needed"))
  _ = place_order(ann, 2, [lot(1, dimes)])
  Day { manager, ann, cal, di }
}
