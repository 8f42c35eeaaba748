// The numbered self-checkout machines, and which of them have stopped.
import calls { Edit, Seen }
import server/backend { Staff, Tx, User }
import ./access
import ./account
import ./machine { Machine, MachineNumber, Place, Stop }
import ./orders { Summary }
import ./stamp { Note, Signature, Stamp }
import ./state { State }

pub data Flag { machine: Int, by: Signature, reason: Text }

// `orders` has those that are still to be packed or counted.
pub data MachineCard { key number: Int, place: Place, flag: Flag?, orders: List<Summary> }

pub spec fn has_stopped(db: State, number: Int) -> Bool {
  db.machines.row(number)?.stop is not none
}

pub fn flag_of(db: State, number: Int) -> Flag? {
  claim (result is not none) == has_stopped(db, number)

  stop = try db.machines.get(number)?.stop
  Flag { machine: number, by: account.signature(db, stop.stamp), reason: stop.reason }
}

pub fn card_for(db: State, user: User, number: Int, saved: Machine) -> MachineCard {
  open =
    access.open_orders_for(db, user, number).map(((id, order)) => orders.summary(db, id, order))
  MachineCard { number, place: saved.place, flag: flag_of(db, number), orders: open }
}

export query list(user: User, db: State) -> List<MachineCard> {
  claim succeeds and every number: Int {
    (db.machines.row(number) is not none) == result.any(card => card.number == number)
  }

  claim succeeds
    and every card in result { (card.flag is not none) == has_stopped(db, card.number) }
  claim succeeds and every i in 1..result.size {
    if has_stopped(db, result[i].number) { has_stopped(db, result[i - 1].number) }
  }

  cards = access.machines(db, user).map(((number, saved)) => card_for(db, user, number, saved))
  stopped_first(cards)
}

fn stopped_first(cards: [MachineCard]) -> List<MachineCard> {
  claim is_permutation(result, cards)
  claim every i in 1..result.size {
    if result[i - 1].flag is none { result[i].flag is none }
  }

  cards.sorted_by(card => (card.flag is none, card.number))
}

// ## What anyone on the floor does

export mutation flag_stopped(user: User, edit db: State, edit tx: Tx, number: Int, reason: Note) {
  saved = access.machine(db, user, number)
  if saved.stop is some(stop) {
    fail calls.invalid("{account.name_of(db, stop.stamp.by)} has already flagged machine {number}.")
  }

  db.machines.put(number, Machine { ..saved, stop: Stop { stamp: Stamp(tx), reason } })
}

// This takes the flag that the person saw, so that a late press can't clear a newer one.
export mutation mark_running(user: User, edit db: State, seen: Seen<Flag>) {
  number = seen.value.machine
  saved = access.machine(db, user, number)
  flag = flag_of(db, number) else return
  seen.check_unchanged(flag, message: "Machine {number} has stopped again since you looked.")
  db.machines.put(number, Machine { ..saved, stop: none })
}

// ## What a manager does

export mutation add(_: Staff, edit db: State, number: MachineNumber, place: Place) {
  if db.machines.has(number) {
    fail calls.invalid("There's already a machine {number}.", field: "number")
  }

  db.machines.insert(number, Machine { place })
}

export mutation move(staff: Staff, edit db: State, number: Int, change: Edit<Place>) -> Place {
  saved = access.machine_to_set_up(db, staff, number)
  place = change.over(saved.place)
  db.machines.put(number, Machine { ..saved, place })
  place
}

export mutation remove(_: Staff, edit db: State, number: Int) {
  if db.orders.count_by(it => it.open_for_machine, number) > 0 {
    fail calls.invalid("Machine {number} still has change on order. Count or cancel that first.")
  }

  db.machines.remove(number)
}
