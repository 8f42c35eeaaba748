// Who may see and do what. Queries and mutations get their rows from these functions, and don't
// test the user themselves. An export that's only for managers takes `Staff`.
import calls
import server/backend { Staff, User }
import server/private_rows { Reader }
import ./machine { Machine }
import ./roles { Role }
import ./safe
import ./state { State }

pub fn is_manager(user: User) -> Bool { user.role >= Role.manager.rank() }

pub fn is_in_office(user: User) -> Bool { user.role >= Role.clerk.rank() }

// Returns the key to the stock and its log, or refuses someone who isn't in the cash office.
pub fn office(user: User) -> Reader {
  claim succeeds == (user.role >= Role.clerk.rank())

  if not is_in_office(user) { fail calls.forbidden("That's only for the cash office.") }
  private_rows.read_as(safe.office)
}

// ## Machines
// Everyone who works here sees every machine.

pub fn machines(db: State, _user: User) -> List<(Int, Machine)> { db.machines.all().to_list() }

pub fn machine(db: State, _user: User, number: Int) -> Machine { find_machine(db, number) }

pub fn machine_to_set_up(db: State, _manager: Staff, number: Int) -> Machine {
  find_machine(db, number)
}

fn find_machine(db: State, number: Int) -> Machine {
  db.machines.get(number) else fail calls.not_found("There's no machine {number}.")
}
