// A balance sheet, as it's saved. A row that doesn't balance can't be made, saved or read.
import ../share/cash { Kind }
import ./safe { Movement }
import ./stamp { Stamp }

// In a kind's row these are rolls or bundles, and in the total they're cents.
pub data SafeFigures {
  opening: Int = 0,
  delivered: Int = 0,
  packed: Int = 0,
  put_back: Int = 0,
  recounted: Int = 0,
  closing: Int = 0,
} where opening + delivered - packed + put_back + recounted == closing

pub data KindRow { kind: Kind, figures: SafeFigures }

// These are in cents. `opening` is what was out as the sheet opened.
pub data BagFigures {
  opening: Int = 0,
  packed: Int = 0,
  put_back: Int = 0,
  counted: Int = 0,
  difference: Int = 0,
  still_out: Int = 0,
} where opening + packed - put_back + difference == counted + still_out

pub data MachineRow { machine: Int, figures: BagFigures }

// An order in one of a sheet's lists, with what its bag is worth or what its count differs by.
pub data Outstanding { key order: Int, machine: Int, cents: Int }

// The defaults are what there was before sheet 1.
pub data Sheet {
  kinds: List<KindRow> = [],
  recounts: List<Movement> = [],  // those that changed a figure
  machines: List<MachineRow> = [],
  out: List<Outstanding> = [],
  unsigned: List<Outstanding> = [],
  last_entry: Int = 0,  // The next sheet takes in the log from after this entry.
}

pub data Closed { sheet: Sheet, stamp: Stamp }

pub fn Sheet.closing_of(self, kind: Kind) -> Int {
  @kinds.first_where(row => row.kind == kind)?.figures.closing else 0
}

pub fn Sheet.safe_total(self) -> SafeFigures {
  SafeFigures {
    opening: @kinds.sum(row => row.kind.value * row.figures.opening),
    delivered: @kinds.sum(row => row.kind.value * row.figures.delivered),
    packed: @kinds.sum(row => row.kind.value * row.figures.packed),
    put_back: @kinds.sum(row => row.kind.value * row.figures.put_back),
    recounted: @kinds.sum(row => row.kind.value * row.figures.recounted),
    closing: @kinds.sum(row => row.kind.value * row.figures.closing),
  }
}

pub fn added_up(rows: [MachineRow]) -> BagFigures {
  BagFigures {
    opening: rows.sum(row => row.figures.opening),
    packed: rows.sum(row => row.figures.packed),
    put_back: rows.sum(row => row.figures.put_back),
    counted: rows.sum(row => row.figures.counted),
    difference: rows.sum(row => row.figures.difference),
    still_out: rows.sum(row => row.figures.still_out),
  }
}
