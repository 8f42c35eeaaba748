// Scenes run the real main on a simulated network, disk and clock.
import calls { Seen }
import server/scenarios { TestClient, kill, start }
import ../share/bag
import ../share/cash { Kind, Lot }
import ./account { joined }  // so that stet eval has it
import ./cast { Cast, cancel_call, in_stock, open_store, recount_call }
import ./machines
import ./order { Status }
import ./orders
import ./packing
import ./people { invited }
import ./receiving
import ./stock
import ./substitution { lot }

// Starts the server and runs a scene.
pub fn play(scene: fn()) {
  settings: [Str] = [
    "ADMIN_EMAIL=admin@example.com",
    "ADMIN_PASSWORD=a-password",
    "SMTP={scenarios.mail_relay_address("smtp")}",
    "MAIL_FROM=app@example.com",
    "SITE_URL=https://app.example",
  ]

  scenarios.run(main, settings: settings, scene)
}

// ## The server against a plain model
// The model is written from NOTES.md, and shares no code with the server. It knows only dimes and
// quarters, so that its one substitution is two rolls of dimes for a roll of quarters.

// Ann and Bo are attendants, Cal is a clerk, and Max is a manager.
type Person = ann | bo | cal | max
type Few = Int where 0 <= it <= 3
type Third = Int where 1 <= it <= 3
data Rolls { dimes: Int = 0, quarters: Int = 0 }

table Why | note: Str {
  empty   | ""
  spaces  | "  "
  given   | "Not needed"
}

// The first number of a step picks an order, a machine or an amount.
type Action =
  | place(Third, Few, Few)
  | pack(Third, declines: Bool)
  | count(Third, extra_dimes: Bool)
  | sign_off(Third)
  | cancel(Third, why: Why)
  | deliver(Few, Few)
  | recount_dimes(Few, why: Why)
  | flag(Third)
  | restart

type Turns = List<(Person, Action)> where it.size <= 30

data ModelOrder {
  machine: Int,
  wanted: Rolls,
  placer: Person,
  status: Status = :waiting,
  packed: Rolls? = none,
  counted: Rolls? = none,
  handlers: List<Person> = [],  // who packed it, and who counted it
}

type Model { stock: Rolls = Rolls {}, orders: List<ModelOrder> = [], stopped: List<Int> = [] }

// Returns whether the action is allowed.
fn Model.apply(edit self, person: Person, action: Action) -> Bool {
  is_office = person is :cal | :max
  match action {
    :place(machine, dimes, quarters) => {
      if dimes + quarters == 0 { return false }
      @orders.push(ModelOrder { machine, wanted: Rolls { dimes, quarters }, placer: person })
    }
    :pack(number, declines) => {
      edit order = @orders[number - 1]
      bag = model_bag(order.wanted, @stock, declines)
      if not is_office or order.status is not :waiting or bag == Rolls {} { return false }
      @stock = Rolls { dimes: @stock.dimes - bag.dimes, quarters: @stock.quarters - bag.quarters }
      order = ModelOrder { ..order, status: :packed, packed: bag, handlers: [person] }
    }
    :count(number, extra_dimes) => {
      edit order = @orders[number - 1]
      if order.status is not :packed or order.handlers.has(person) { return false }
      order.counted = order.count_with(extra_dimes)
      order.status = if extra_dimes { :differs } else { :received }
      order.handlers.push(person)
    }
    :sign_off(number) => {
      edit order = @orders[number - 1]
      if not is_office or order.status is not :differs or order.handlers.has(person) {
        return false
      }

      order.status = :signed_off
    }
    :cancel(number, why) => {
      edit order = @orders[number - 1]
      may_cancel = match order.status {
        :waiting => is_office or order.placer == person
        :packed => is_office and not order.handlers.has(person) and why is :given
        else => false
      }

      if not may_cancel { return false }
      order.status = :canceled
      if order.packed is some(bag) { @add(bag) }
    }
    :deliver(dimes, quarters) => {
      if not is_office or dimes + quarters == 0 { return false }
      @add(Rolls { dimes, quarters })
    }
    :recount_dimes(dimes, why) => {
      if not is_office or (dimes != @stock.dimes and why is not :given) { return false }
      @stock.dimes = dimes
    }
    :flag(machine) => {
      if @stopped.has(machine) { return false }
      @stopped.push(machine)
    }
    :restart => {}
  }

  true
}

fn Model.add(edit self, rolls: Rolls) {
  @stock = Rolls { dimes: @stock.dimes + rolls.dimes, quarters: @stock.quarters + rolls.quarters }
}

fn model_bag(wanted: Rolls, held: Rolls, declines: Bool) -> Rolls {
  own = Rolls {
    dimes: min(wanted.dimes, held.dimes),
    quarters: min(wanted.quarters, held.quarters),
  }

  with_more = own.dimes + 2 * (wanted.quarters - own.quarters)
  if declines or with_more > held.dimes { own } else { Rolls { ..own, dimes: with_more } }
}

fn ModelOrder.count_with(self, extra_dimes: Bool) -> Rolls {
  bag = @packed else Rolls {}
  if extra_dimes { Rolls { ..bag, dimes: bag.dimes + 1 } } else { bag }
}

fn Model.queue(self) -> List<Int> {
  var urgent = List<Int>(), others = List<Int>()
  for i, order in @orders {
    if order.status is not :waiting { continue }
    if @stopped.has(order.machine) { urgent.push(i + 1) } else { others.push(i + 1) }
  }

  urgent + others
}

fn Rolls.lots(self) -> List<Lot> { [lot(@dimes, cash.dimes), lot(@quarters, cash.quarters)] }
fn Rolls.shown(self) -> List<Lot> { @lots().filter(it => it.count > 0) }

// Sends the action as an up-to-date page would, and returns whether the server accepted it.
fn is_accepted(client: TestClient, clerk: TestClient, model: Model, action: Action) -> Bool {
  reply = match action {
    :place(machine, dimes, quarters) => {
      open = client.send(Server.orders.form_for(machine)).machine.orders.map(it => it.number)
      client.post_call(
        Server.orders.place(machine, Seen.of(open), Rolls { dimes, quarters }.lots(), "")
      )
    }
    :pack(number, declines) => {
      declined: List<Kind> = if declines { [cash.quarters] } else { [] }
      client.post_call(
        Server.packing.pack(Seen.of(clerk.send(Server.packing.proposal(number, declined))))
      )
    }
    :count(number, extra_dimes) => {
      counted = model.orders[number - 1].count_with(extra_dimes)
      client.post_call(Server.receiving.confirm(number, counted.lots().reversed(), ""))
    }
    :sign_off(number) => client.post_call(Server.receiving.sign_off(number, "Found it"))
    :cancel(number, why) => client.post_call(cancel_call(client, number, why: why.note))
    :deliver(dimes, quarters) =>
      client.post_call(Server.stock.take_delivery(Rolls { dimes, quarters }.lots(), ""))
    :recount_dimes(dimes, why) =>
      client.post_call(recount_call(clerk, cash.dimes, dimes, why: why.note))
    :flag(machine) => client.post_call(Server.machines.flag_stopped(machine, ""))
    :restart => {
      kill()
      start([])
      return true
    }
  }

  expect reply.status() < 500  // A 500 would mean that only `State.rules` had stopped it.
  reply.status() == 200
}

// This leaves one order waiting, one packed, and one whose count differs.
const opening: List<(Person, Action)> = [
  (:cal, :deliver(3, 2)),
  (:max, :deliver(3, 0)),
  (:ann, :place(1, 1, 2)),
  (:bo, :place(2, 1, 0)),
  (:ann, :place(3, 0, 1)),
  (:cal, :pack(2, false)),
  (:cal, :pack(3, false)),
  (:bo, :count(3, true)),
]

test "the server accepts, refuses and shows just what a plain model does" (turns: Turns)
    with scenarios {
  set_time_limit(5m)
  play(() => {
    Cast { ann, cal, manager } = open_store()
    clients = [ann, invited("bo").0, copy cal, manager]
    var model = Model {}
    for (person, action) in opening + turns {
      accepted = is_accepted(clients[Int(person)], cal, model, action)
      expect accepted == model.apply(person, action)
      expect in_stock(cal) == model.stock.shown()
      expect cal.send(Server.packing.queue()).map(it => it.summary.number) == model.queue()
    }

    for i, order in model.orders {
      shown = clients[0].send(Server.orders.one(i + 1))
      expect shown.summary.status == order.status and shown.wanted == order.wanted.shown()
      expect shown.lines.map(lines => bag.contents(lines)) == order.packed.map(it => it.shown())
      expect shown.counted == order.counted.map(it => it.shown())
    }
  })
}
