import calls { Edit, Seen }
import server/access_test { Customer }
import server/request_search
import server/scenarios { TestClient, anonymous }
import server/two_worlds
import ../share/bag { Line }
import ../share/cash { Count, Lot, dimes, ones, quarters }
import ./closing
import ./helpers/accounts { invited, signed_in }
import ./helpers/cast { Cast, open_store }
import ./helpers/lots { lot }
import ./helpers/sending {
  cancel_call, close_call, pack_call, place_order, recount_call, sign_off_call,
}
import ./machine { Place }
import ./machines
import ./main { play }
import ./orders
import ./packing { Filling }
import ./people
import ./receiving
import ./stock

// This finds each export by itself, and fails if it lets in a visitor, someone who has left, or a
// role that may not use it. Everyone works in the same store, so the rows themselves are shared.
test "each route is closed to those who may not use it" with scenarios {
  set_time_limit(5m)
  access_test.run(play, set_up_users, [:shared("/*")])
}

// The rules are proved, so this is mostly a search for panics. Each seed takes some 15 seconds. For
// a longer search, make the seed a parameter of the test and pass --thorough.
test "no request breaks a rule, or gets a 500" with scenarios {
  set_time_limit(10m)
  request_search.run(play, u8(each(0..24)), set_up_open_orders)
}

// Leaves orders at each step, and so little stock that the next bag runs short.
fn set_up_open_orders(name: Str) -> Customer {
  (attendant, (clerk, _), manager) =
    (invited(name).0, invited("clerk-{name}", :clerk), signed_in("admin"))
  machine = manager.send(Server.machines.list()).size + 1
  manager.send(Server.machines.add(machine, ""))
  clerk.send(Server.stock.add_usual_kinds())
  clerk.send(Server.stock.take_delivery([lot(12, dimes), lot(1, quarters)], ""))
  numbers = List.filled_by(8, _ => place_order(attendant, machine, [lot(1, quarters)]))
  for number in numbers[..5] { clerk.send(pack_call(clerk, number)) }
  for number in numbers[..2] {
    attendant.send(Server.receiving.confirm(number, [lot(1, dimes), lot(0, quarters)], ""))
  }

  manager.send(sign_off_call(manager, numbers[0]))
  manager.send(cancel_call(manager, numbers[2], why: "Not needed"))
  clerk.send(recount_call(clerk, ones, 1, why: "Found one"))
  close_and_check(clerk, manager)
  _ = manager.send(Server.machines.move(machine, Edit.of<Place>("", "By the deli")))
  Customer { people: [manager, clerk, attendant] }
}

// Adding these steps to the set-up above makes that search lose others, such as packing.
test "no change of role, flag or count breaks a rule, or gets a 500" with scenarios {
  set_time_limit(10m)
  request_search.run(play, u8(each(0..16)), set_up_changed_role_flag_and_count)
}

// Changes a role, a flag, a count and the list of kinds. It leaves a flag and a count to be
// changed, and a bag to be packed.
fn set_up_changed_role_flag_and_count(name: Str) -> Customer {
  ((attendant, id), manager) = (invited(name, :clerk), signed_in("admin"))
  manager.send(Server.people.set_role(id, :attendant))
  machine = manager.send(Server.machines.list()).size + 1
  manager.send(Server.machines.add(machine, ""))
  attendant.send(Server.machines.flag_stopped(machine, ""))
  flag = attendant.send(Server.orders.form_for(machine)).machine.flag else never
  attendant.send(Server.machines.mark_running(Seen.of(flag)))
  attendant.send(Server.machines.flag_stopped(machine, ""))

  manager.send(Server.stock.add_usual_kinds())
  manager.send(Server.stock.remove_kind(quarters))
  manager.send(recount_call(manager, dimes, 9, why: "Found them"))
  numbers = List.filled_by(3, _ => place_order(attendant, machine, [lot(2, dimes)]))
  for number in numbers {
    manager.send(pack_call(manager, number))
    attendant.send(Server.receiving.confirm(number, [lot(1, dimes)], ""))
  }

  attendant.send(Server.receiving.correct(numbers[0], [lot(2, dimes)], "Found one"))
  _ = place_order(attendant, machine, [lot(2, dimes)])
  Customer { people: [manager, attendant] }
}

// Closes two sheets, so that one is left to be checked.
fn close_and_check(clerk: TestClient, manager: TestClient) {
  books = clerk.send(Server.closing.books())
  for _ in 0..2 {
    clerk.send(close_call(clerk, books.lots.map(it => it.count)))
  }

  manager.send(Server.closing.mark_checked(books.sheet, "Agreed"))
}

// This plays a scene twice, changing only a secret, and fails if any route then sends an outsider
// something different.
test "only a manager can tell what a member's email address is" with scenarios {
  set_time_limit(5m)
  two_worlds.run(play, worlds => {
    Cast { manager: admin, ann: attendant, cal, .. } = open_store([lot(1, dimes)])
    _ = worlds.secretly_either(
      owner: admin,
      outsiders: [copy attendant, copy cal, anonymous()],
      () => admin.post_call(Server.people.invite("Amy", "amy@example.com", :attendant)),
      () => admin.post_call(Server.people.invite("Amy", "may@example.com", :attendant)),
    )
    for outsider in [copy attendant, cal, anonymous()] { try_to_tell(outsider, attendant) }
  })
}

// The second world has other amounts, or else has a row for a kind that the first never had.
test "an attendant can't tell how much cash has been delivered" with scenarios {
  set_time_limit(5m)
  other_delivery = each<List<Lot>>([lot(900, dimes)], [lot(1, dimes), lot(1, quarters)])
  two_worlds.run(play, worlds => {
    Cast { ann, cal, .. } = open_store()
    _ = place_order(ann, 1, [lot(5, dimes)])
    _ = worlds.secretly_either(
      owner: cal,
      outsiders: [copy ann, anonymous()],
      () => cal.post_call(Server.stock.take_delivery([lot(1, dimes)], "")),
      () => cal.post_call(Server.stock.take_delivery(other_delivery, "")),
    )
    for outsider in [copy ann, anonymous()] { try_to_tell(outsider, ann) }
  })
}

test "an attendant can't tell whether a sheet has been closed" with scenarios {
  set_time_limit(5m)
  two_worlds.run(play, worlds => {
    Cast { ann, cal, .. } = open_store()
    counts = List.filled(8, Count(0))
    _ = worlds.secretly_either(
      owner: cal,
      outsiders: [copy ann, anonymous()],
      () => cal.post_call(close_call(cal, counts)),
      () => cal.post_call(recount_call(cal, dimes, 0)),
    )
    for outsider in [copy ann, anonymous()] { try_to_tell(outsider, ann) }
  })
}

// These are the writes that the test can't make up. The ones about cash would each work with one
// roll of dimes in stock, and be refused with 900.
fn try_to_tell(outsider: TestClient, attendant: TestClient) {
  number = place_order(attendant, 2, [lot(5, dimes)])
  lines: List<Line> = [Line { wanted: lot(5, dimes), given: 1 }]
  lots = cash.usual_kinds.map(kind => lot(if kind == dimes { 1 } else { 0 }, kind))
  tallies = lots.map(it => closing.Tally { count: it.count, reason: "" })
  _ = outsider.post_call(
    Server.closing.close(closing.SafeBooks { sheet: 1, lots, last_entry: 1 }, tallies)
  )
  _ = outsider.post_call(Server.closing.mark_checked(1, ""))

  books = stock.Books { lot: lot(1, dimes), last_entry_of_kind: 1 }
  _ = outsider.post_call(Server.stock.recount(Seen.of(books), 1, ""))
  _ = outsider.post_call(Server.packing.pack(Seen.of(Filling {
    order: number,
    declined: [],
    lines,
    last_entry_at_start: 1,
  })))

  _ = outsider.post_call(Server.stock.take_delivery([lot(9_500, dimes)], ""))
  _ = outsider.post_call(Server.stock.remove_kind(quarters))

  _ = outsider.post_call(Server.machines.move(2, Edit.of<Place>("", "By the deli")))
  _ = attendant.post_call(Server.machines.flag_stopped(2, ""))
  flag = attendant.send(Server.orders.one(number)).flag else never
  _ = outsider.post_call(Server.machines.mark_running(Seen.of(flag)))
}

const only_for_the_office = """
  /_calls/stock/* /_calls/packing/* /_calls/history/of_stock /_calls/sheets/* /_calls/closing/*
  """

const only_for_members = """
  /_calls/* except /_calls/account/join /_calls/account/sign_in /_calls/reset/* /_calls/session
  /_calls/sign_out
  """

const only_for_managers = """
  /_calls/people/* /_calls/machines/add /_calls/machines/move /_calls/machines/remove
  """

// This is called for each of two users, on one server. If the test can't make an export work, it
// prints a line to add here, and a release waits for that.
fn set_up_users(name: Str) -> Customer {
  (user, signed_out, admin) = (invited(name).0, invited("old-{name}").0, signed_in("admin"))
  expect signed_out.post("/_calls/sign_out", "").status() == 204
  ((clerk, _), (leaver, leaver_id)) =
    (invited("clerk-{name}", :clerk), invited("left-{name}", :clerk))
  fill_an_order(admin, clerk, user)

  // Every row is shared, so `leavers` finds nothing that they should lose. This one loses it all.
  (disabled, disabled_id) = invited("gone-{name}", :clerk)
  admin.send(Server.people.set_disabled(disabled_id, true))
  Customer {
    people: [clerk, user],
    staff: [copy admin],
    staff_only: [only_for_managers],
    refused: [
      (signed_out, "/_calls/account/me"),
      (user, only_for_the_office),
      (disabled, only_for_members),
    ],
    leavers: [(leaver, admin.new_call(Server.people.set_disabled(leaver_id, true)))],
  }
}

// This shows the test the calls that it couldn't guess.
fn fill_an_order(manager: TestClient, clerk: TestClient, attendant: TestClient) {
  machine = manager.send(Server.machines.list()).size + 1
  manager.send(Server.machines.add(machine, ""))
  clerk.send(Server.stock.add_usual_kinds())
  clerk.send(Server.stock.add_kind(:roll, 0.01, stock.Dollars.units(machine)))
  clerk.send(Server.stock.take_delivery([lot(50, dimes), lot(50, ones)], ""))
  number = place_order(attendant, machine, [lot(2, dimes), lot(1, ones)])
  clerk.send(pack_call(clerk, number))
  attendant.send(Server.receiving.confirm(number, [lot(1, dimes), lot(1, ones)], ""))
  attendant.send(Server.receiving.correct(number, [lot(3, dimes), lot(1, ones)], "Miscounted"))
  manager.send(sign_off_call(manager, number))
  unwanted = attendant.send(Server.orders.one(place_order(attendant, machine, [lot(1, dimes)])))
  attendant.send(Server.orders.cancel(Seen.of(unwanted.summary), ""))
  clerk.send(recount_call(clerk, ones, 1, why: "Found one"))

  // Both users' counts of the safe have to have the same kinds.
  clerk.send(Server.stock.remove_kind(cash.Kind { form: :roll, face: 1, value: machine }))
  close_and_check(clerk, manager)
}
