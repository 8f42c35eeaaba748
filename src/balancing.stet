// Works out the open sheet, from the one before it and all that has been saved since.
import server/backend { User }
import server/private_rows { Reader }
import ../share/bag
import ../share/cash { Kind }
import ./access
import ./order { Order }
import ./safe { Movement }
import ./sheet { BagFigures, KindRow, MachineRow, Outstanding, SafeFigures, Sheet }
import ./state { State }

pub fn open_sheet(db: State, user: User) -> Sheet {
  sheet_after(db, user, access.closed_sheet(db, user, db.sheets.size())?.sheet else Sheet {})
}

fn sheet_after(db: State, user: User, previous: Sheet) -> Sheet {
  reader = access.office(user)
  entries = safe.entries_after(db, reader, previous.last_entry)
  bags = previous.out.map(carried => follow(db, user, carried, was_out: true))
    + packed_in(db, user, entries).map(packed => follow(db, user, packed, was_out: false))

  Sheet {
    kinds: kind_rows(db, reader, previous, entries),
    recounts: entries.filter(entry => entry.cause is :recount and entry.change != 0),
    machines: machine_rows(bags),
    out: bags.filter(it => it.fate is :out).map(it => it.packed).sorted_by(it => it.order),
    unsigned: access.orders_that_are(db, user, :differs).map(((number, order)) => Outstanding {
      order: number,
      machine: order.request.machine,
      cents: order.difference() else panic("a count that differs has a bag and a receipt"),
    }),
    last_entry: db.stock_log.size(),
  }
}

// ## The safe

fn kind_rows(db: State, reader: Reader, previous: Sheet, entries: [Movement]) -> List<KindRow> {
  listed = cash.kinds_in(safe.contents(db, reader))
  kinds = listed + previous.kinds.map(row => row.kind) + entries.map(entry => entry.kind)
  cash.in_till_order(kinds)
    .map(kind => kind_row(kind, previous.closing_of(kind), entries, safe.on_hand(db, reader, kind)))
    .filter(row => listed.has(row.kind) or row.figures != SafeFigures {})
}

fn kind_row(kind: Kind, opening: Int, entries: [Movement], closing: Int) -> KindRow {
  own = entries.filter(entry => entry.kind == kind)
  figures = SafeFigures {
    opening,
    delivered: own.sum(entry => if entry.cause is :delivery { Int(entry.change) } else { 0 }),
    packed: own.sum(entry => if entry.cause is :packed(_) { -Int(entry.change) } else { 0 }),
    put_back: own.sum(entry => if entry.cause is :put_back(_) { Int(entry.change) } else { 0 }),
    recounted: own.sum(entry => if entry.cause is :recount { Int(entry.change) } else { 0 }),
    closing,
  }

  KindRow { kind, figures }
}

// ## The machines
// Only a bag that's out can be counted or put back. So a sheet's bags are those that were out as it
// opened and those that its part of the log packs, and no clock is needed to tell which.

type Fate = out | put_back | counted(cents: Int)
data FollowedBag { packed: Outstanding, was_out: Bool, fate: Fate }

fn packed_in(db: State, user: User, entries: [Movement]) -> List<Outstanding> {
  var numbers = Set<Int>()
  for entry in entries {
    if entry.cause is :packed(number) { numbers.add(number) }
  }

  var bags = List<Outstanding>()
  for number in numbers {
    order = access.order(db, user, number)
    lines = order.bag?.lines else panic("the log only says that an order was packed if it was")
    cents = cash.total(bag.contents(lines))
    bags.push(Outstanding { order: number, machine: order.request.machine, cents })
  }

  bags
}

fn follow(db: State, user: User, packed: Outstanding, was_out: Bool) -> FollowedBag {
  FollowedBag { packed, was_out, fate: fate_of(access.order(db, user, packed.order)) }
}

fn fate_of(order: Order) -> Fate {
  if order.receipt is some(receipt) { return :counted(cash.total(receipt.counted)) }
  if order.cancellation is none { :out } else { :put_back }
}

// What one bag adds to its machine's row.
fn FollowedBag.row(self) -> MachineRow {
  worth = @packed.cents
  (opening, packed) = if @was_out { (worth, 0) } else { (0, worth) }
  figures = match @fate {
    :out => BagFigures { opening, packed, still_out: worth }
    :put_back => BagFigures { opening, packed, put_back: worth }
    :counted(counted) => BagFigures { opening, packed, counted, difference: counted - worth }
  }

  MachineRow { machine: @packed.machine, figures }
}

// Every bag is worth something, so a machine has a figure that isn't zero just if it has a bag.
fn machine_rows(bags: [FollowedBag]) -> List<MachineRow> {
  parts = bags.map(it => it.row())
  Map.of(parts, part => (part.machine, true)).keys().sorted().map(machine => MachineRow {
    machine,
    figures: sheet.added_up(parts.filter(part => part.machine == machine)),
  })
}
