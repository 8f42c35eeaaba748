// The cash office's balance sheets, as the page shows them.
import calls
import server/backend { User }
import ../share/cash { Kind }
import ./access
import ./account
import ./balancing
import ./sheet { BagFigures, KindRow, MachineRow, Outstanding, SafeFigures, Sheet }
import ./stamp { Signature }
import ./state { State }

pub data Recount { kind: Kind, change: Int, by: Signature, reason: Text }

// `closed` is none for the open sheet.
pub data Details {
  closed: Signature?,
  kinds: List<KindRow>,
  safe_total: SafeFigures,
  recounts: List<Recount>,
  machines: List<MachineRow>,
  machines_total: BagFigures,
  out: List<Outstanding>,
  unsigned: List<Outstanding>,
}

export query one(user: User, db: State, number: Int) -> Details {
  if access.closed_sheet(db, user, number) is some(saved) {
    return Details { ..details_of(db, saved.sheet), closed: account.signature(db, saved.stamp) }
  }

  if number != db.sheets.size() + 1 { fail calls.not_found("There's no sheet {number}.") }
  details_of(db, balancing.open_sheet(db, user))
}

fn details_of(db: State, found: Sheet) -> Details {
  Details {
    closed: none,
    kinds: found.kinds,
    safe_total: found.safe_total(),
    recounts: found.recounts.map(entry => Recount {
      kind: entry.kind,
      change: entry.change,
      by: account.signature(db, entry.stamp),
      reason: entry.note,
    }),
    machines: found.machines,
    machines_total: sheet.added_up(found.machines),
    out: found.out,
    unsigned: found.unsigned,
  }
}
