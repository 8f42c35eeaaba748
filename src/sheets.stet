// The cash office's balance sheets, as the page shows them.
import calls
import fields
import extra/data_table { Query, ServerPage }
import server/backend { User }
import ../share/cash { Kind }
import ./access
import ./account
import ./balancing
import ./sheet { BagFigures, KindRow, MachineRow, OrderAmount, SafeFigures, Sheet }
import ./stamp { Signature }
import ./state { State }

pub data Recount { kind: Kind, change: Int, by: Signature, reason: Text }
pub data Check { by: Signature, note: Text }

pub data Figures {
  kinds: List<KindRow>,
  safe_total: SafeFigures,
  recounts: List<Recount>,
  machines: List<MachineRow>,
  machines_total: BagFigures,
  out: List<OrderAmount>,
  unsigned: List<OrderAmount>,
}

// `closed` is none for the open sheet.
pub data Details { figures: Figures, closed: Signature?, check: Check?, may_check: Bool }

export query one(user: User, db: State, number: Int) -> Details {
  // A closed sheet's rows and lists are sent as they were saved, whatever has happened since.
  claim if succeeds {
    if db.sheets.row(number)?.read(access.office(user)) is some(closed) {
      shows(result.figures, closed.sheet)
    }
  }

  // The open sheet goes on from the last closed one, and ends with the stock as it is now.
  claim if succeeds and number == db.sheets.size() + 1 and db.sheets.row(number) is none {
    previous = db.sheets.row(number - 1)?.read(access.office(user))
    sheet.kinds_follow(result.figures.kinds, previous?.sheet.kinds else [])
      and sheet.machines_follow(result.figures.machines, previous?.sheet.machines else [])
      and balancing.closes_with_stock(db, access.office(user), result.figures.kinds)
  }

  saved = access.closed_sheet(db, user, number)
  if saved is none and number != balancing.open_number(db) {
    fail calls.not_found("There's no sheet {number}.")
  }

  Details {
    figures: figures_of(db, saved?.sheet else balancing.open_sheet(db, user)),
    closed: saved.map(it => account.signature(db, it.stamp)),
    check: access.check_of(db, user, number)
      .map(it => Check { by: account.signature(db, it.stamp), note: it.note }),
    may_check: access.refusal_to_check(db, user, number) is none,
  }
}

spec fn shows(figures: Figures, found: Sheet) -> Bool {
  figures.kinds == found.kinds
    and figures.machines == found.machines
    and figures.out == found.out
    and figures.unsigned == found.unsigned
    and figures.recounts.size == found.recounts.size
    and every i in 0..found.recounts.size {
      (shown, entry) = (figures.recounts[i], found.recounts[i])
      shown.kind == entry.kind and shown.change == entry.change and shown.reason == entry.note
    }
}

fn figures_of(db: State, found: Sheet) -> Figures {
  claim shows(result, found)

  Figures {
    kinds: found.kinds,
    safe_total: found.safe_total(),
    recounts: found.recounts.map(entry => Recount {
      kind: entry.kind,
      change: entry.change,
      by: account.signature(db, entry.stamp),
      reason: entry.note,
    }),
    machines: found.machines,
    machines_total: found.machines_total(),
    out: found.out,
    unsigned: found.unsigned,
  }
}

// A sheet in the list, in cents.
pub data Summary {
  number: Int,
  closed: Signature?,
  closing: Int,
  recounted: Int,
  difference: Int,
  is_checked: Bool,
}

pub Summary is fields.Fields

// Has the newest first, which is the open one.
export query list(user: User, db: State, query: Query) -> ServerPage<Summary> {
  _ = access.office(user)
  total = balancing.open_number(db)
  newest = total - query.offset()
  var rows = List<Summary>()
  for number in reverse max(1, newest - query.limit() + 1)..=newest {
    rows.push(summary(db, user, number))
  }

  ServerPage { rows, total, query }
}

fn summary(db: State, user: User, number: Int) -> Summary {
  saved = access.closed_sheet(db, user, number)
  found = saved?.sheet else balancing.open_sheet(db, user)
  in_safe = found.safe_total()
  Summary {
    number,
    closed: saved.map(it => account.signature(db, it.stamp)),
    closing: in_safe.closing,
    recounted: in_safe.recounted,
    difference: found.machines_total().difference,
    is_checked: db.sheet_checks.has(number),
  }
}
