// A balance sheet's figures. A row that doesn't balance can't be made.
import ../share/cash { Kind }
import ./safe { Movement }

// In a kind's row these are rolls or bundles, and in the total they're cents.
pub data SafeFigures {
  opening: Int = 0,
  delivered: Int = 0,
  packed: Int = 0,
  put_back: Int = 0,
  recounted: Int = 0,
  closing: Int = 0,
} where opening + delivered - packed + put_back + recounted == closing

pub data KindRow { kind: Kind, figures: SafeFigures }

// The defaults are what there was before sheet 1.
pub data Sheet {
  kinds: List<KindRow> = [],
  recounts: List<Movement> = [],  // those that changed a figure
  last_entry: Int = 0,            // The next sheet takes in the log from after this entry.
}

pub fn Sheet.closing_of(self, kind: Kind) -> Int {
  @kinds.first_where(row => row.kind == kind)?.figures.closing else 0
}

pub fn Sheet.safe_total(self) -> SafeFigures {
  SafeFigures {
    opening: @kinds.sum(row => row.kind.value * row.figures.opening),
    delivered: @kinds.sum(row => row.kind.value * row.figures.delivered),
    packed: @kinds.sum(row => row.kind.value * row.figures.packed),
    put_back: @kinds.sum(row => row.kind.value * row.figures.put_back),
    recounted: @kinds.sum(row => row.kind.value * row.figures.recounted),
    closing: @kinds.sum(row => row.kind.value * row.figures.closing),
  }
}
