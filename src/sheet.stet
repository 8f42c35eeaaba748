// A balance sheet, as it's saved. A row that doesn't balance can't be made, saved or read.
import ../share/cash { Kind }
import ./safe { Movement }
import ./stamp { Stamp }

// In a kind's row these are rolls or bundles, and in the total they're cents.
pub data SafeFigures {
  opening: Int = 0,
  delivered: Int = 0,
  packed: Int = 0,
  put_back: Int = 0,
  recounted: Int = 0,
  closing: Int = 0,
} where opening + delivered - packed + put_back + recounted == closing

pub data KindRow { kind: Kind, figures: SafeFigures }

// These are in cents. `opening` is what was out as the sheet opened.
pub data BagFigures {
  opening: Int = 0,
  packed: Int = 0,
  put_back: Int = 0,
  counted: Int = 0,
  difference: Int = 0,
  still_out: Int = 0,
} where opening + packed - put_back + difference == counted + still_out

pub data MachineRow { machine: Int, figures: BagFigures }

// A sum of money that belongs to one order, such as its bag's worth or its count's difference.
pub data OrderAmount { key order: Int, machine: Int, cents: Int }

// The defaults are what there was before sheet 1.
pub data Sheet {
  kinds: List<KindRow> = [],
  recounts: List<Movement> = [],  // those that changed a figure
  machines: List<MachineRow> = [],
  out: List<OrderAmount> = [],
  unsigned: List<OrderAmount> = [],
  last_entry: Int = 0,       // The next sheet takes in the log from after this entry.
  last_correction: Int = 0,  // and the corrections from after this one
}

pub data Closed { sheet: Sheet, stamp: Stamp }

// A kind or a machine that has no row has only zeros. The rules and the code that they judge both
// use these two, so each has a claim of its own.
pub fn of_kind(rows: [KindRow], kind: Kind) -> SafeFigures {
  claim rows.has(KindRow { kind, figures: result })
    or (result == SafeFigures {} and rows.all(row => row.kind != kind))

  rows.first_where(row => row.kind == kind)?.figures else SafeFigures {}
}

pub fn of_machine(rows: [MachineRow], machine: Int) -> BagFigures {
  claim rows.has(MachineRow { machine, figures: result })
    or (result == BagFigures {} and rows.all(row => row.machine != machine))

  rows.first_where(row => row.machine == machine)?.figures else BagFigures {}
}

// Whether this opens with just what the other closed with.
pub fn Sheet.follows(self, previous: Sheet) -> Bool {
  kinds_follow(@kinds, previous.kinds) and machines_follow(@machines, previous.machines)
}

pub fn kinds_follow(rows: [KindRow], previous: [KindRow]) -> Bool {
  rows.all(row => row.figures.opening == of_kind(previous, row.kind).closing)
    and previous.all(was => {
      of_kind(previous, was.kind).closing == 0 or rows.any(row => row.kind == was.kind)
    })
}

pub fn machines_follow(rows: [MachineRow], previous: [MachineRow]) -> Bool {
  rows.all(row => row.figures.opening == of_machine(previous, row.machine).still_out)
    and previous.all(was => {
      of_machine(previous, was.machine).still_out == 0
        or rows.any(row => row.machine == was.machine)
    })
}

pub fn Sheet.safe_total(self) -> SafeFigures {
  SafeFigures {
    opening: @kinds.sum(row => row.kind.value * row.figures.opening),
    delivered: @kinds.sum(row => row.kind.value * row.figures.delivered),
    packed: @kinds.sum(row => row.kind.value * row.figures.packed),
    put_back: @kinds.sum(row => row.kind.value * row.figures.put_back),
    recounted: @kinds.sum(row => row.kind.value * row.figures.recounted),
    closing: @kinds.sum(row => row.kind.value * row.figures.closing),
  }
}

pub fn Sheet.machines_total(self) -> BagFigures {
  BagFigures {
    opening: @machines.sum(row => row.figures.opening),
    packed: @machines.sum(row => row.figures.packed),
    put_back: @machines.sum(row => row.figures.put_back),
    counted: @machines.sum(row => row.figures.counted),
    difference: @machines.sum(row => row.figures.difference),
    still_out: @machines.sum(row => row.figures.still_out),
  }
}
