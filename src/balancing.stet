// Works out the open sheet, from the one before it and all that has been saved since.
import server/backend { User }
import server/private_rows { Reader }
import ../share/bag
import ../share/cash { Kind }
import ./access
import ./safe { Movement }
import ./sheet { BagFigures, KindRow, MachineRow, OrderAmount, SafeFigures, Sheet }
import ./state { State }

pub fn open_number(db: State) -> Int { db.sheets.size() + 1 }

pub fn open_sheet(db: State, user: User) -> Sheet {
  sheet_after(db, user, access.closed_sheet(db, user, db.sheets.size())?.sheet else Sheet {})
}

fn sheet_after(db: State, user: User, previous: Sheet) -> Sheet {
  claim if succeeds { result.follows(previous) }
  claim if succeeds { closes_with_stock(db, access.office(user), result.kinds) }
  claim if succeeds { result.last_entry == db.stock_log.size() }
  claim if succeeds { result.last_correction == db.corrections.size() }

  reader = access.office(user)
  entries = safe.entries_after(db, reader, previous.last_entry)
  packed = packed_in(db, user, entries)
  fates = fates_of(db, user, previous.out + packed)
  corrected = corrections_after(db, user, previous.last_correction)
  Sheet {
    kinds: kind_rows(db, reader, previous, entries),
    recounts: entries.filter(entry => entry.cause is :recount and entry.change != 0),
    machines: machine_rows(previous.machines, packed, fates, corrected),
    out: fates.out.sorted_by(it => it.order),
    unsigned: unsigned_differences(db, user),
    last_entry: db.stock_log.size(),
    last_correction: db.corrections.size(),
  }
}

// ## The safe

fn kind_rows(db: State, reader: Reader, previous: Sheet, entries: [Movement]) -> List<KindRow> {
  claim sheet.kinds_follow(result, previous.kinds)
  claim closes_with_stock(db, reader, result)

  listed = listed_kinds(db)
  candidates = listed + previous.kinds.map(row => row.kind) + entries.map(entry => entry.kind)
  kinds = cash.in_till_order(candidates)
  var rows = List<KindRow>()
  for done, kind in kinds {
    invariant every row in rows {
      row.figures.opening == sheet.of_kind(previous.kinds, row.kind).closing
        and row.figures.closing == safe.held(db, reader, row.kind.key())
    }

    invariant every earlier in kinds[..done] {
      if listed.has(earlier) or sheet.of_kind(previous.kinds, earlier).closing != 0 {
        rows.any(row => row.kind == earlier)
      }
    }

    opening = sheet.of_kind(previous.kinds, kind).closing
    figures = figures_for(kind, opening, entries, safe.on_hand(db, reader, kind))
    if listed.has(kind) or figures != SafeFigures {} { rows.push(KindRow { kind, figures }) }
  }

  prove every kind in listed { kinds.has(kind) }
  prove every kind in listed { rows.any(row => row.kind == kind) }
  prove every row in previous.kinds { kinds.has(row.kind) }
  rows
}

// Each row closes with what's in stock, and each kind that's listed has a row.
pub fn closes_with_stock(db: State, reader: Reader, rows: [KindRow]) -> Bool {
  rows.all(row => row.figures.closing == (db.stock.get(row.kind.key())?.read(reader) else 0))
    and listed_kinds(db).all(kind => rows.any(row => row.kind == kind))
}

fn listed_kinds(db: State) -> List<Kind> {
  claim every kind: Kind {
    if safe.is_listed(db, kind) { result.has(kind) }
  }

  db.kinds.all().values().map(listing => listing.kind)
}

fn figures_for(kind: Kind, opening: Int, entries: [Movement], closing: Int) -> SafeFigures {
  claim result.opening == opening and result.closing == closing

  own = entries.filter(entry => entry.kind == kind)
  SafeFigures {
    opening,
    delivered: own.sum(entry => if entry.cause is :delivery { Int(entry.change) } else { 0 }),
    packed: own.sum(entry => if entry.cause is :packed(_) { -Int(entry.change) } else { 0 }),
    put_back: own.sum(entry => if entry.cause is :put_back(_) { Int(entry.change) } else { 0 }),
    recounted: own.sum(entry => if entry.cause is :recount { Int(entry.change) } else { 0 }),
    closing,
  }
}

// ## The machines
// Only a bag that's out can be counted or put back. So a sheet's bags are those that were out as it
// opened and those that its part of the log packs, and no clock is needed to tell which.

fn packed_in(db: State, user: User, entries: [Movement]) -> List<OrderAmount> {
  var numbers = Set<Int>()
  for entry in entries {
    if entry.cause is :packed(number) { numbers.add(number) }
  }

  var bags = List<OrderAmount>()
  for number in numbers {
    order = access.order(db, user, number)
    lines = order.bag?.lines else panic("the log only says that an order was packed if it was")
    cents = cash.total(bag.contents(lines))
    bags.push(OrderAmount { order: number, machine: order.request.machine, cents })
  }

  bags
}

// What each correction added to the value of its first count, which may be on an earlier sheet.
fn corrections_after(db: State, user: User, last: Int) -> List<OrderAmount> {
  db.corrections.all().after(last).values().map(number => {
    order = access.order(db, user, number)
    (some(first), some(correction)) =
      (order.receipt, order.correction) else panic("an order is only listed as corrected if it was")
    cents = cash.total(correction.counted) - cash.total(first.counted)
    OrderAmount { order: number, machine: order.request.machine, cents }
  })
}

// What has become of some bags, going by their first counts.
data Fates {
  put_back: List<OrderAmount> = [],
  counted: List<OrderAmount> = [],
  differences: List<OrderAmount> = [],
  out: List<OrderAmount> = [],
}

fn fates_of(db: State, user: User, bags: [OrderAmount]) -> Fates {
  claim if succeeds { accounts_for(result, bags) }

  var fates = Fates {}
  for done, packed in bags {
    invariant accounts_for(fates, bags[..done])

    order = access.order(db, user, packed.order)
    if order.receipt is some(receipt) {
      cents = cash.total(receipt.counted)
      fates.counted.push(OrderAmount { ..packed, cents })
      fates.differences.push(OrderAmount { ..packed, cents: cents - packed.cents })
    } else if order.cancellation is none {
      fates.out.push(packed)
    } else {
      fates.put_back.push(packed)
    }
  }

  fates
}

// No cent of any machine's bags is lost, or is there twice.
spec fn accounts_for(fates: Fates, bags: [OrderAmount]) -> Bool {
  every machine: Int {
    share(bags, machine) - share(fates.put_back, machine) + share(fates.differences, machine)
      == share(fates.counted, machine) + share(fates.out, machine)
  }
}

spec fn share(amounts: [OrderAmount], machine: Int) -> Int {
  amounts.sum(it => if it.machine == machine { it.cents } else { 0 })
}

fn total_for(amounts: [OrderAmount], machine: Int) -> Int {
  claim result == share(amounts, machine)

  amounts.sum(it => if it.machine == machine { it.cents } else { 0 })
}

fn machine_rows(
  previous: [MachineRow],
  packed: [OrderAmount],
  fates: Fates,
  corrected: [OrderAmount],
) -> List<MachineRow> {
  claim sheet.machines_follow(result, previous)

  candidates = previous.map(row => row.machine) + (packed + corrected).map(it => it.machine)
  machines = Map.of(candidates, machine => (machine, true)).keys().sorted()
  var rows = List<MachineRow>()
  for done, machine in machines {
    invariant every row in rows {
      row.figures.opening == sheet.of_machine(previous, row.machine).still_out
    }

    invariant every earlier in machines[..done] {
      sheet.of_machine(previous, earlier).still_out == 0 or rows.any(row => row.machine == earlier)
    }

    figures = BagFigures {
      opening: sheet.of_machine(previous, machine).still_out,
      packed: total_for(packed, machine),
      put_back: total_for(fates.put_back, machine),
      counted: total_for(fates.counted, machine) + total_for(corrected, machine),
      difference: total_for(fates.differences, machine) + total_for(corrected, machine),
      still_out: total_for(fates.out, machine),
    }

    if figures != BagFigures {} { rows.push(MachineRow { machine, figures }) }
  }

  prove every row in previous { machines.has(row.machine) }
  rows
}

fn unsigned_differences(db: State, user: User) -> List<OrderAmount> {
  access.orders_that_are(db, user, :differs).map(((number, order)) => OrderAmount {
    order: number,
    machine: order.request.machine,
    cents: order.difference() else panic("a count that differs has a bag and a receipt"),
  })
}
