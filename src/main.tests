// Scenes run the real main on a simulated network, disk and clock.
import calls { Seen }
import server/scenarios { TestClient, kill, start }
import ../share/bag
import ../share/cash { Count, Kind, Lot }
import ./account
import ./closing
import ./helpers/accounts { invited }
import ./helpers/cast { Cast, open_store }
import ./helpers/lots { lot }
import ./helpers/reading { in_stock, machine_rows, order_lists, safe_rows }
import ./helpers/sending { cancel_call, close_call, pack_call, recount_call, sign_off_call }
import ./machines
import ./order { Status }
import ./orders
import ./packing
import ./people
import ./receiving
import ./sheets
import ./stamp { Signature }
import ./stock

// Starts the server and runs a scene.
pub fn play(scene: fn()) {
  settings: [Str] = [
    "ADMIN_EMAIL=admin@example.com",
    "ADMIN_PASSWORD=a-password",
    "SMTP={scenarios.mail_relay_address("smtp")}",
    "MAIL_FROM=app@example.com",
    "SITE_URL=https://app.example",
  ]

  scenarios.run(main, settings: settings, scene)
}

// ## The server against a plain model
// The model is written from NOTES.md, and shares no code with the server. It knows only dimes and
// quarters, so that its one substitution is two rolls of dimes for a roll of quarters.

// Ann is an attendant, Cal is a clerk, and Max is a manager. Bo begins as an attendant.
type Person = ann | bo | cal | max
type Few = Int where 0 <= it <= 3
type Third = Int where 1 <= it <= 3
data Rolls { dimes: Int = 0, quarters: Int = 0 }

table Why | note: Str {
  empty   | ""
  spaces  | "  "
  given   | "Not needed"
}

// The first number of a step picks an order, a machine, a sheet or an amount.
type Action =
  | place(Third, Few, Few)
  | pack(Third, declines: Bool)
  | count(Third, extra_dimes: Bool)
  | correct(Third, extra_dimes: Few, why: Why)
  | sign_off(Third, saw_first_count: Bool)
  | cancel(Third, why: Why)
  | deliver(Few, Few)
  | recount_dimes(Few, why: Why)
  | flag(Third)
  | mark_running(Third)
  | set_role_of_bo(is_clerk: Bool)
  | close(extra_dimes: Few, why: Why)
  | check(Third)
  | restart

type Turns = List<(Person, Action)> where it.size <= 30

data ModelOrder {
  machine: Int,
  wanted: Rolls,
  placer: Person,
  status: Status = :waiting,
  packed: Rolls? = none,
  counted: Rolls? = none,
  corrected: Rolls? = none,
  handlers: List<Person> = [],  // who packed it, and who counted it
}

// The model writes on the open sheet as each thing happens, where the server works it out later.
// The rows are the dimes and the quarters in rolls, and machines 1 to 3 in dollars.
type SafeColumn = opening | delivered | packed | put_back | recounted | closing
type BagColumn = opening | packed | put_back | counted | difference | still_out

data ModelSheet {
  safe: List<List<Int>> = List.filled(2, List.filled(6, 0)),
  machines: List<List<Int>> = List.filled(3, List.filled(6, 0)),
  recounts: List<Int> = [],
  lists: List<List<Int>> = [],
  closer: Person? = none,
  is_checked: Bool = false,
}

type Model {
  stock: Rolls = Rolls {},
  orders: List<ModelOrder> = [],
  stopped: List<Int> = [],
  is_bo_a_clerk: Bool = false,
  sheet: ModelSheet = ModelSheet {},
  closed: List<ModelSheet> = [],
}

// Returns whether the action is allowed.
fn Model.apply(edit self, person: Person, action: Action) -> Bool {
  is_office = person is :cal | :max or (person is :bo and @is_bo_a_clerk)
  match action {
    :place(machine, dimes, quarters) => {
      if dimes + quarters == 0 { return false }
      @orders.push(ModelOrder { machine, wanted: Rolls { dimes, quarters }, placer: person })
    }
    :pack(number, declines) => {
      edit order = @orders[number - 1]
      bag = model_bag(order.wanted, @stock, declines)
      if not is_office or order.status is not :waiting or bag == Rolls {} { return false }
      @stock = Rolls { dimes: @stock.dimes - bag.dimes, quarters: @stock.quarters - bag.quarters }
      order = ModelOrder { ..order, status: :packed, packed: bag, handlers: [person] }
      @sheet.write_rolls(:packed, bag)
      @sheet.write_dollars(order.machine, :packed, bag.dollars())
    }
    :count(number, extra_dimes) => {
      edit order = @orders[number - 1]
      if order.status is not :packed or order.handlers.has(person) { return false }
      order.counted = order.count_with(extra_dimes)
      order.status = if extra_dimes { :differs } else { :received }
      order.handlers.push(person)
      @sheet.write_dollars(order.machine, :counted, order.count_with(extra_dimes).dollars())
      if extra_dimes { @sheet.write_dollars(order.machine, :difference, 5) }
    }
    :correct(number, extra_dimes, why) => {
      edit order = @orders[number - 1]
      (first, found) = (order.counted else return false, order.bag_with(extra_dimes))
      if order.handlers[1] != person or order.status is :signed_off { return false }
      if order.corrected is not none or found == first or why is not :given { return false }
      order.corrected = found
      order.status = if extra_dimes > 0 { :differs } else { :received }
      @sheet.write_dollars(order.machine, :counted, found.dollars() - first.dollars())
      @sheet.write_dollars(order.machine, :difference, found.dollars() - first.dollars())
    }
    :sign_off(number, saw_first_count) => {
      edit order = @orders[number - 1]
      if saw_first_count and order.corrected is not none { return false }
      if not is_office or order.status is not :differs or order.handlers.has(person) {
        return false
      }

      order.status = :signed_off
    }
    :cancel(number, why) => {
      edit order = @orders[number - 1]
      may_cancel = match order.status {
        :waiting => is_office or order.placer == person
        :packed => is_office and not order.handlers.has(person) and why is :given
        else => false
      }

      if not may_cancel { return false }
      order.status = :canceled
      if order.packed is some(bag) {
        @sheet.write_rolls(:put_back, bag)
        @sheet.write_dollars(order.machine, :put_back, bag.dollars())
        @add(bag)
      }
    }
    :deliver(dimes, quarters) => {
      if not is_office or dimes + quarters == 0 { return false }
      @add(Rolls { dimes, quarters })
      @sheet.write_rolls(:delivered, Rolls { dimes, quarters })
    }
    :recount_dimes(dimes, why) => {
      if not is_office or (dimes != @stock.dimes and why is not :given) { return false }
      @recount_dimes(dimes - @stock.dimes)
    }
    :flag(machine) => {
      if @stopped.has(machine) { return false }
      @stopped.push(machine)
    }
    :mark_running(machine) => @stopped.retain(other => other != machine)
    :set_role_of_bo(is_clerk) => {
      if person is not :max { return false }
      @is_bo_a_clerk = is_clerk
    }
    :close(extra_dimes, why) => {
      if not is_office or (extra_dimes > 0 and why is not :given) { return false }
      @recount_dimes(extra_dimes)
      finished = ModelSheet { ..@sheet_so_far(), closer: person }
      @sheet = ModelSheet {
        safe: finished.safe.map(row => [row[5], 0, 0, 0, 0, 0]),
        machines: finished.machines.map(row => [row[5], 0, 0, 0, 0, 0]),
      }

      @closed.push(finished)
    }
    :check(number) => {
      if not is_office or number > @closed.size { return false }
      edit sheet = @closed[number - 1]
      if sheet.is_checked or sheet.closer == person { return false }
      sheet.is_checked = true
    }
    :restart => {}
  }

  true
}

fn Model.add(edit self, rolls: Rolls) {
  @stock = Rolls { dimes: @stock.dimes + rolls.dimes, quarters: @stock.quarters + rolls.quarters }
}

fn Model.recount_dimes(edit self, change: Int) {
  @stock.dimes += change
  @sheet.write_rolls(:recounted, Rolls { dimes: change })
  if change != 0 { @sheet.recounts.push(change) }
}

fn ModelSheet.write_rolls(edit self, column: SafeColumn, rolls: Rolls) {
  @safe[0][Int(column)] += rolls.dimes
  @safe[1][Int(column)] += rolls.quarters
}

fn ModelSheet.write_dollars(edit self, machine: Int, column: BagColumn, dollars: Int) {
  @machines[machine - 1][Int(column)] += dollars
}

fn Model.sheet_so_far(self) -> ModelSheet {
  var sheet = ModelSheet { ..@sheet, lists: [[], []] }
  sheet.write_rolls(:closing, @stock)
  for i, order in @orders {
    if order.status is :packed {
      sheet.write_dollars(order.machine, :still_out, order.count_with(false).dollars())
      sheet.lists[0].push(i + 1)
    }

    if order.status is :differs { sheet.lists[1].push(i + 1) }
  }

  sheet
}

fn expect_sheet(clerk: TestClient, number: Int, expected: ModelSheet) {
  // The store lists the usual kinds, of which dimes and quarters are the third and the fourth.
  (rows, shown) = (safe_rows(clerk, number), clerk.send(Server.sheets.one(number)))
  expect rows[2..4] == expected.safe
  expect rows[8] == List.filled_by(6, i => expected.safe[0][i] * 5_00 + expected.safe[1][i] * 10_00)
  expect machine_rows(clerk, number)
    == List
      .filled_by(3, i => [i + 1] + expected.machines[i])
      .filter(row => row[1..].any(figure => figure != 0))
  expect order_lists(clerk, number) == expected.lists
  expect shown.figures.recounts.map(it => it.change) == expected.recounts
  expect (shown.closed is none) == (expected.closer is none)
  expect (shown.check is not none) == expected.is_checked
}

fn model_bag(wanted: Rolls, held: Rolls, declines: Bool) -> Rolls {
  own = Rolls {
    dimes: min(wanted.dimes, held.dimes),
    quarters: min(wanted.quarters, held.quarters),
  }

  with_more = own.dimes + 2 * (wanted.quarters - own.quarters)
  if declines or with_more > held.dimes { own } else { Rolls { ..own, dimes: with_more } }
}

fn ModelOrder.count_with(self, extra_dimes: Bool) -> Rolls {
  @bag_with(if extra_dimes { 1 } else { 0 })
}

fn ModelOrder.bag_with(self, extra_dimes: Int) -> Rolls {
  bag = @packed else Rolls {}
  Rolls { ..bag, dimes: bag.dimes + extra_dimes }
}

fn Model.queue(self) -> List<Int> {
  var urgent = List<Int>(), others = List<Int>()
  for i, order in @orders {
    if order.status is not :waiting { continue }
    if @stopped.has(order.machine) { urgent.push(i + 1) } else { others.push(i + 1) }
  }

  urgent + others
}

fn Rolls.dollars(self) -> Int { 5 * @dimes + 10 * @quarters }
fn Rolls.lots(self) -> List<Lot> { [lot(@dimes, cash.dimes), lot(@quarters, cash.quarters)] }
fn Rolls.shown(self) -> List<Lot> { @lots().filter(it => it.count > 0) }

// Sends the action as a page would, and returns whether the server accepted it. The page is up to
// date, unless the action says otherwise.
fn is_accepted(
  client: TestClient,
  clerk: TestClient,
  bo_id: Text,
  model: Model,
  action: Action,
) -> Bool {
  reply = match action {
    :place(machine, dimes, quarters) => {
      open = client.send(Server.orders.form_for(machine)).machine.orders.map(it => it.number)
      client.post_call(
        Server.orders.place(machine, Seen.of(open), Rolls { dimes, quarters }.lots(), "")
      )
    }
    :pack(number, declines) => {
      declined: List<Kind> = if declines { [cash.quarters] } else { [] }
      client.post_call(pack_call(clerk, number, declined: declined))
    }
    :count(number, extra_dimes) => {
      counted = model.orders[number - 1].count_with(extra_dimes)
      client.post_call(Server.receiving.confirm(number, counted.lots().reversed(), ""))
    }
    :correct(number, extra_dimes, why) => {
      found = model.orders[number - 1].bag_with(extra_dimes)
      client.post_call(Server.receiving.correct(number, found.lots().reversed(), why.note))
    }
    :sign_off(number, true) =>
      client.post_call(Server.receiving.sign_off(number, Seen.of(false), "Found it"))
    :sign_off(number, false) => client.post_call(sign_off_call(client, number))
    :cancel(number, why) => client.post_call(cancel_call(client, number, why: why.note))
    :deliver(dimes, quarters) =>
      client.post_call(Server.stock.take_delivery(Rolls { dimes, quarters }.lots(), ""))
    :recount_dimes(dimes, why) =>
      client.post_call(recount_call(clerk, cash.dimes, dimes, why: why.note))
    :flag(machine) => client.post_call(Server.machines.flag_stopped(machine, ""))
    :mark_running(machine) => {
      // A press for a flag that has gone does nothing, and isn't refused.
      gone = machines.Flag {
        machine,
        by: Signature { name: "ann", at: Moment.epoch() },
        reason: "",
      }

      flag = client.send(Server.orders.form_for(machine)).machine.flag else gone
      client.post_call(Server.machines.mark_running(Seen.of(flag)))
    }
    :set_role_of_bo(is_clerk) =>
      client.post_call(Server.people.set_role(bo_id, if is_clerk { :clerk } else { :attendant }))
    :close(extra_dimes, why) => {
      found = Rolls { ..model.stock, dimes: model.stock.dimes + extra_dimes }.lots()
      counts: List<Count> = cash.usual_kinds.map(kind => Count(cash.count_of(found, kind)))
      client.post_call(close_call(clerk, counts, why: why.note))
    }
    :check(number) => client.post_call(Server.closing.mark_checked(number, ""))
    :restart => {
      kill()
      start([])
      return true
    }
  }

  expect reply.status() < 500  // A 500 would mean that only `State.rules` had stopped it.
  reply.status() == 200
}

// This leaves one order waiting, one packed, and one whose count differs. Machine 3 is stopped.
const opening: List<(Person, Action)> = [
  (:cal, :deliver(3, 2)),
  (:max, :deliver(3, 0)),
  (:ann, :place(1, 1, 2)),
  (:bo, :place(2, 1, 0)),
  (:ann, :place(3, 0, 1)),
  (:cal, :pack(2, false)),
  (:cal, :pack(3, false)),
  (:bo, :count(3, true)),
  (:ann, :flag(3)),
]

test "the server accepts, refuses and shows just what a plain model does" (
  turns: Turns,
  closes_first: Bool,
  corrects_first: Few?,
) with scenarios {
  set_time_limit(5m)
  play(() => {
    Cast { ann, cal, manager, .. } = open_store()
    (bo, bo_id) = invited("bo")
    clients = [ann, copy bo, copy cal, manager]
    var model = Model {}
    first_close: List<(Person, Action)> = if closes_first {
      [(:cal, :close(0, :empty))]
    } else {
      []
    }

    // Few drawn turns are a correction by the right person, and with a reason.
    var first_correction = List<(Person, Action)>()
    if corrects_first is some(dimes) { first_correction.push((:bo, :correct(3, dimes, :given))) }

    for (person, action) in opening + first_close + first_correction + turns {
      accepted = is_accepted(clients[Int(person)], cal, bo_id, model, action)
      expect accepted == model.apply(person, action)
      expect in_stock(cal) == model.stock.shown()
      expect cal.send(Server.packing.queue()).map(it => it.summary.number) == model.queue()
      expect cal.send(Server.machines.list()).filter_map(it => it.flag?.machine)
        == model.stopped.sorted()
      expect bo.send(Server.account.me()).is_in_office == model.is_bo_a_clerk
      expect_sheet(cal, model.closed.size + 1, model.sheet_so_far())
    }

    for i, sheet in model.closed { expect_sheet(cal, i + 1, sheet) }

    for i, order in model.orders {
      shown = clients[0].send(Server.orders.one(i + 1))
      expect shown.summary.status == order.status and shown.wanted == order.wanted.shown()
      expect shown.lines.map(lines => bag.contents(lines)) == order.packed.map(it => it.shown())
      expect shown.counted == order.counted.map(it => it.shown())
      expect shown.corrected == order.corrected.map(it => it.shown())
      latest = if order.corrected is none { order.counted } else { order.corrected }
      expect shown.summary.difference
        == latest.map(it => 100 * (it.dollars() - order.bag_with(0).dollars()))
    }
  })
}
