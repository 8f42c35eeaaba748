// Who may see and do what. Queries and mutations get their rows from these functions, and don't
// test the user themselves. An export that's only for managers takes `Staff`.
import calls
import server/backend { Staff, User }
import ./machine { Machine }
import ./roles { Role }
import ./state { State }

pub fn is_manager(user: User) -> Bool { user.role >= Role.manager.rank() }

// ## Machines
// Everyone who works here sees every machine.

pub fn machines(db: State, _user: User) -> List<(Int, Machine)> { db.machines.all().to_list() }

pub fn machine(db: State, _user: User, number: Int) -> Machine { find_machine(db, number) }

pub fn machine_to_set_up(db: State, _manager: Staff, number: Int) -> Machine {
  find_machine(db, number)
}

fn find_machine(db: State, number: Int) -> Machine {
  db.machines.get(number) else fail calls.not_found("There's no machine {number}.")
}
