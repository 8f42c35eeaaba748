// The cash office's balance sheets, as the page shows them.
import calls
import fields
import extra/data_table { Query, ServerPage }
import server/backend { User }
import ../share/cash { Kind }
import ./access
import ./account
import ./balancing
import ./sheet { BagFigures, KindRow, MachineRow, OrderAmount, SafeFigures, Sheet }
import ./stamp { Signature }
import ./state { State }

pub data Recount { kind: Kind, change: Int, by: Signature, reason: Text }
pub data Check { by: Signature, note: Text }

pub data Figures {
  kinds: List<KindRow>,
  safe_total: SafeFigures,
  recounts: List<Recount>,
  machines: List<MachineRow>,
  machines_total: BagFigures,
  out: List<OrderAmount>,
  unsigned: List<OrderAmount>,
}

// `closed` is none for the open sheet.
pub data Details { figures: Figures, closed: Signature?, check: Check?, may_check: Bool }

export query one(user: User, db: State, number: Int) -> Details {
  saved = access.closed_sheet(db, user, number)
  if saved is none and number != db.sheets.size() + 1 {
    fail calls.not_found("There's no sheet {number}.")
  }

  Details {
    figures: figures_of(db, saved?.sheet else balancing.open_sheet(db, user)),
    closed: saved.map(it => account.signature(db, it.stamp)),
    check: access.check_of(db, user, number)
      .map(it => Check { by: account.signature(db, it.stamp), note: it.note }),
    may_check: access.refusal_to_check(db, user, number) is none,
  }
}

fn figures_of(db: State, found: Sheet) -> Figures {
  Figures {
    kinds: found.kinds,
    safe_total: found.safe_total(),
    recounts: found.recounts.map(entry => Recount {
      kind: entry.kind,
      change: entry.change,
      by: account.signature(db, entry.stamp),
      reason: entry.note,
    }),
    machines: found.machines,
    machines_total: found.machines_total(),
    out: found.out,
    unsigned: found.unsigned,
  }
}

// A sheet in the list, in cents.
pub data Summary {
  number: Int,
  closed: Signature?,
  closing: Int,
  recounted: Int,
  difference: Int,
  is_checked: Bool,
}

pub Summary is fields.Fields

// Has the newest first, which is the open one.
export query list(user: User, db: State, query: Query) -> ServerPage<Summary> {
  _ = access.office(user)
  total = db.sheets.size() + 1
  newest = total - query.offset()
  var rows = List<Summary>()
  for number in reverse max(1, newest - query.limit() + 1)..=newest {
    rows.push(summary(db, user, number))
  }

  ServerPage { rows, total, query }
}

fn summary(db: State, user: User, number: Int) -> Summary {
  saved = access.closed_sheet(db, user, number)
  found = saved?.sheet else balancing.open_sheet(db, user)
  in_safe = found.safe_total()
  Summary {
    number,
    closed: saved.map(it => account.signature(db, it.stamp)),
    closing: in_safe.closing,
    recounted: in_safe.recounted,
    difference: found.machines_total().difference,
    is_checked: db.sheet_checks.has(number),
  }
}
