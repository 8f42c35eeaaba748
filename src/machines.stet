// The numbered self-checkout machines.
import calls
import server/backend { Staff, User }
import ./access
import ./machine { Machine, MachineNumber, Place }
import ./state { State }

pub data MachineCard { key number: Int, place: Place }

export query list(user: User, db: State) -> List<MachineCard> {
  access.machines(db, user).map(((number, saved)) => MachineCard { number, place: saved.place })
}

export mutation add(_: Staff, edit db: State, number: MachineNumber, place: Place) {
  if db.machines.has(number) {
    fail calls.invalid("There's already a machine {number}.", field: "number")
  }

  db.machines.insert(number, Machine { place })
}
