// The cash office's balance sheets, as the page shows them.
import calls
import server/backend { User }
import ../share/cash { Kind }
import ./access
import ./account
import ./balancing
import ./sheet { KindRow, SafeFigures, Sheet }
import ./stamp { Signature }
import ./state { State }

pub data Recount { kind: Kind, change: Int, by: Signature, reason: Text }

pub data Details { kinds: List<KindRow>, safe_total: SafeFigures, recounts: List<Recount> }

export query one(user: User, db: State, number: Int) -> Details {
  _ = access.office(user)
  if number != 1 { fail calls.not_found("There's no sheet {number}.") }
  sheet = balancing.sheet_after(db, user, Sheet {})
  Details {
    kinds: sheet.kinds,
    safe_total: sheet.safe_total(),
    recounts: sheet.recounts.map(entry => Recount {
      kind: entry.kind,
      change: entry.change,
      by: account.signature(db, entry.stamp),
      reason: entry.note,
    }),
  }
}
