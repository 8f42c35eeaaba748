// The calls that a page would make. A client's `send` sends one and returns its result, or fails as
// it would on the page. `post_call` returns the whole reply.
import calls { ExportCall, Seen }
import tasks
import server/scenarios { Reply, TestClient }
import ../../share/cash { Count, Kind, Lot, quarters }
import ../closing { Tally }
import ../orders
import ../packing { Filling, Proposal }
import ../receiving
import ../stamp { Note }
import ../stock
import ./lots { lot }

pub fn place_order(person: TestClient, machine: Int, lots: [Lot]) -> Int {
  on_order = person.send(Server.orders.form_for(machine)).machine.orders.map(it => it.number)
  person.send(Server.orders.place(machine, Seen.of(on_order), lots, ""))
}

// The call that packs an order as it's now proposed.
pub fn pack_call(clerk: TestClient, number: Int, declined: [Kind] = []) -> ExportCall<()> {
  Proposal { lines, last_entry, .. } = clerk.send(Server.packing.proposal(number, declined))
  filling = Filling { order: number, declined, lines, last_entry_at_start: last_entry }
  Server.packing.pack(Seen.of(filling))
}

pub fn cancel_call(person: TestClient, number: Int, why: Note = "") -> ExportCall<()> {
  Server.orders.cancel(Seen.of(person.send(Server.orders.one(number)).summary), why)
}

// The call that corrects order 1's count to just these quarters.
pub fn correct_call(rolls_of_quarters: Count) -> ExportCall<()> {
  Server.receiving.correct(1, [lot(rolls_of_quarters, quarters)], "Bottom of the bag")
}

// The call that signs off the count as it now stands.
pub fn sign_off_call(person: TestClient, number: Int) -> ExportCall<()> {
  is_corrected = person.send(Server.orders.one(number)).corrected is not none
  Server.receiving.sign_off(number, Seen.of(is_corrected), "Found it")
}

// The call that saves a recount which the clerk begins now.
pub fn recount_call(clerk: TestClient, kind: Kind, count: Count, why: Note = "") -> ExportCall<()> {
  Server.stock.recount(Seen.of(clerk.send(Server.stock.books_for(kind))), count, why)
}

// The call that saves a count of the safe which the clerk begins now.
pub fn close_call(clerk: TestClient, counts: [Count], why: Note = "") -> ExportCall<()> {
  Server.closing.close(
    clerk.send(Server.closing.books()),
    counts.map(count => Tally { count, reason: why }),
  )
}

// ## Acting at the same time

// Has each person send their call at once, and returns the replies in the same order. The test is
// run with each of the calls setting off first.
pub fn at_once<T: Owned>(sent: [(TestClient, ExportCall<T>)]) -> List<Reply> {
  (count, first) = (sent.size, each(0..sent.size))
  replies = tasks.map_index(count, turn => {
    (person, call) = sent[(first + turn) % count]
    person.post_call(call)
  })

  replies[count - first..] + replies[..count - first]
}

// Returns the position of the call that was saved, of which there has to be just one.
pub fn only_one_saved(replies: [Reply]) -> Int {
  expect replies.count(reply => reply.status() == 200) == 1
  replies.find_where(reply => reply.status() == 200) else never
}
