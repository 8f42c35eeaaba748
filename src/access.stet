// Who may see and do what. Queries and mutations get their rows from these functions, and don't
// test the user themselves. An export that's only for managers takes `Staff`.
import calls
import server/backend { Staff, User }
import server/private_rows { Reader }
import ./machine { Machine }
import ./order { Order, Remark, Status }
import ./roles { Role }
import ./safe
import ./sheet { Closed }
import ./state { State }

pub fn is_manager(user: User) -> Bool { user.role >= Role.manager.rank() }

pub fn is_in_office(user: User) -> Bool { user.role >= Role.clerk.rank() }

// Returns the key to the stock, its log and the sheets, or refuses someone who isn't in the office.
pub fn office(user: User) -> Reader {
  claim succeeds == (user.role >= Role.clerk.rank())

  if not is_in_office(user) { fail calls.forbidden("That's only for the cash office.") }
  private_rows.read_as(safe.office)
}

// ## Machines
// Everyone who works here sees every machine.

pub fn machines(db: State, _user: User) -> List<(Int, Machine)> { db.machines.all().to_list() }

pub fn machine(db: State, _user: User, number: Int) -> Machine { find_machine(db, number) }

pub fn machine_to_set_up(db: State, _manager: Staff, number: Int) -> Machine {
  find_machine(db, number)
}

fn find_machine(db: State, number: Int) -> Machine {
  db.machines.get(number) else fail calls.not_found("There's no machine {number}.")
}

// ## Orders
// Everyone sees every order, since one shift often receives what another ordered.

pub fn order(db: State, _user: User, number: Int) -> Order {
  db.orders.get(number) else fail calls.not_found("There's no order {number}.")
}

pub fn open_orders_for(db: State, _user: User, machine_number: Int) -> List<(Int, Order)> {
  db.orders.all_with_key(it => it.open_for_machine, machine_number).to_list()
}

pub fn orders_that_are(db: State, _user: User, status: Status) -> List<(Int, Order)> {
  db.orders.all_with_key(it => it.status, status.name).to_list()
}

pub type Step = pack | count | correct | sign_off | cancel

// Returns the order if `user` may take this step now. Otherwise the page shows why they may not.
pub fn order_for(db: State, user: User, number: Int, step: Step) -> Order {
  // A step is refused just when NOTES.md says so.
  claim if db.orders.row(number) is some(found) and found.status() returns status {
    succeeds == may_take(user, found, status, step)
  }

  saved = order(db, user, number)
  if refusal(user, saved, step) is some(reason) { fail calls.forbidden(reason) }
  saved
}

pub spec fn may_take(user: User, saved: Order, status: Status, step: Step) -> Bool {
  is_office = user.role >= Role.clerk.rank()
  (packer, counter) = (saved.bag?.stamp.by, saved.receipt?.stamp.by)
  is_own_and_waiting = status is :waiting and saved.request.stamp.by == user.id
  match step {
    :pack => status is :waiting and is_office
    :count => status is :packed and packer != user.id
    :correct => status is :received | :differs and counter == user.id and saved.correction is none
    :sign_off => status is :differs and is_office and packer != user.id and counter != user.id
    :cancel => saved.is_open() and packer != user.id and (is_office or is_own_and_waiting)
  }
}

// The page offers just these.
pub fn steps_open_to(user: User, saved: Order) -> List<Step> {
  Step.all.filter(step => refusal(user, saved, step) is none)
}

fn refusal(user: User, saved: Order, step: Step) -> Literal? {
  if saved.cancellation is not none { return "This order has been canceled." }
  match step {
    :pack => refusal_to_pack(user, saved)
    :count => refusal_to_count(user, saved)
    :correct => refusal_to_correct(user, saved)
    :sign_off => refusal_to_sign_off(user, saved)
    :cancel => refusal_to_cancel(user, saved)
  }
}

fn refusal_to_pack(user: User, saved: Order) -> Literal? {
  if not is_in_office(user) { return "Only the cash office packs bags." }
  if saved.bag is not none { return "This order has already been packed." }
  none
}

fn refusal_to_count(user: User, saved: Order) -> Literal? {
  packed = saved.bag else return "This order hasn't been packed yet."
  if saved.receipt is not none { return "This bag has already been counted." }
  if packed.stamp.by == user.id {
    return "You packed this bag, so someone else has to count it."
  }

  none
}

fn refusal_to_correct(user: User, saved: Order) -> Literal? {
  if saved.status() is :waiting | :packed { return "This bag hasn't been counted yet." }
  if saved.receipt?.stamp.by != user.id {
    return "Only whoever counted this bag can correct the count."
  }

  if saved.correction is not none { return "This count has already been corrected." }
  if saved.sign_off is not none {
    return "This count has been signed off, so it can't be corrected."
  }

  none
}

fn refusal_to_sign_off(user: User, saved: Order) -> Literal? {
  if not is_in_office(user) { return "Only the cash office signs off a difference." }
  if saved.status() is :received and saved.correction is not none {
    return "The count has been corrected, and now there's no difference to sign off."
  }

  if saved.status() is not :differs { return "There's no difference to sign off." }
  if saved.bag?.stamp.by == user.id or saved.receipt?.stamp.by == user.id {
    return "You packed or counted this bag, so someone else has to sign it off."
  }

  none
}

fn refusal_to_cancel(user: User, saved: Order) -> Literal? {
  if saved.receipt is not none { return "This bag has already been counted." }
  if saved.bag?.stamp.by == user.id {
    return "You packed this bag, so someone else has to cancel it."
  }

  if is_in_office(user) { return none }
  if saved.bag is not none {
    return "This order has been packed, so ask the cash office to cancel it."
  }

  if saved.request.stamp.by != user.id { return "That isn't your order." }
  none
}

// ## Balance sheets
// These refuse an attendant before they look for a row, so the refusal says nothing about it.

// Returns none for the open sheet, and for one that doesn't exist.
pub fn closed_sheet(db: State, user: User, number: Int) -> Closed? {
  reader = office(user)
  row = try db.sheets.get(number)
  row.read(reader) else panic("the office owns every sheet")
}

pub fn check_of(db: State, user: User, number: Int) -> Remark? {
  reader = office(user)
  row = try db.sheet_checks.get(number)
  row.read(reader) else panic("the office owns every check")
}

// Returns none if `user` may check this sheet now. The page offers a check just then.
pub fn refusal_to_check(db: State, user: User, number: Int) -> Literal? {
  closed = closed_sheet(db, user, number) else return "Only a closed sheet can be checked."
  if db.sheet_checks.has(number) { return "This sheet has already been checked." }
  if closed.stamp.by == user.id {
    return "You closed this sheet, so someone else has to check it."
  }

  none
}
