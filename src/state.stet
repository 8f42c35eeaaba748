// What the server saves, and the rules that it follows. Rows are held in memory, and each change is
// synced to a log on disk before the reply is sent.
import server/members
import server/private_rows { Private }
import server/saved_state { Tx }
import server/store
import ../share/cash { Count, KindKey }
import ./machine { Machine }
import ./machine_rules
import ./name_rules
import ./naming { NameIndexes }
import ./order { Order, OrderIndexes, Remark }
import ./order_rules
import ./roles { Role }
import ./safe { Listing, Movement }
import ./sheet { Closed }
import ./sheet_rules
import ./stock_rules

// A form shows the message that follows each `where`.
pub type UserName = Text
  where not it.is_blank() and it.char_count() <= 100, "Enter a name of up to 100 characters."

pub type State {
  // By user id. Show these to others, and not email addresses.
  pub names: store.Table<Text, UserName, store.InMemory, NameIndexes> = store.Table(),
  pub machines: store.Table<Int, Machine> = store.Table(),  // by number
  pub kinds: store.Table<KindKey, Listing> = store.Table(),
  pub stock: store.Table<KindKey, Private<Count>> = store.Table(),
  pub stock_log: store.Table<Int, Private<Movement>> = store.Table(),  // numbered from 1
  pub orders: store.Table<Int, Order, store.InMemory, OrderIndexes> = store.Table(),  // by number

  // The numbers of the orders whose counts were corrected, in turn from 1. The sheets go by this.
  pub corrections: store.Table<Int, Int> = store.Table(),

  // Numbered from 1. The open sheet isn't saved, but is worked out from the last of these.
  pub sheets: store.Table<Int, Private<Closed>> = store.Table(),
  pub sheet_checks: store.Table<Int, Private<Remark>> = store.Table(),  // by the sheet's number
}

pub State is store.Tables

pub const database = saved_state.Database<State>.new()

// Users sign in with an email address that they've shown is theirs. Their session is in a cookie.
pub const store_options: saved_state.Options = saved_state.Options {
  members: members.Options {
    token_transport: :cookie,
    names: :confirmed_emails,
    // This lets one manager remove another who has left.
    top_role: Role.manager.rank(),
  },
}

pub State is saved_state.Stored {
  keeps_members = true
  keeps_jobs = true
  staff_role = Role.manager.rank()  // The lowest rank for an export that takes `Staff`.

  // This runs after every change, whichever mutation, job or sign-up made it. If a rule is broken,
  // nothing is saved, and the log names the first. In each part, a `proved require` shows that no
  // mutation can break the rule above it.
  fn rules(before: State, after: State, edit tx: Tx) {
    // A new table won't compile until it's listed here, so that it isn't left without rules.
    State {
      names: _,
      machines: _,
      kinds: _,
      stock: _,
      stock_log: _,
      orders: _,
      corrections: _,
      sheets: _,
      sheet_checks: _,
    } = after

    reader = private_rows.read_as(safe.office)
    name_rules.of_giving_names(before, after, edit tx)
    machine_rules.of_setting_up(before, after, edit tx)
    machine_rules.of_flags(before, after, edit tx)

    stock_rules.of_who_changes_it(before, after, edit tx)
    stock_rules.of_the_log(before, after, reader, edit tx)
    stock_rules.of_the_list_of_kinds(before, after, reader, edit tx)

    // This proves of every change what `invariants` tests: that the stock is the sum of its log.
    // It has to stay here, since the parts' proofs only pass on to each mutation through a function
    // that has a `proved require` of its own.
    if not tx.skips_proof {
      proved require safe.log_explains_stock(after, before, reader)
    }

    order_rules.of_every_step(before, after, edit tx)
    order_rules.of_packing(before, after, edit tx)
    order_rules.of_counting(before, after, edit tx)
    order_rules.of_correcting(before, after, edit tx)
    order_rules.of_what_a_correction_touches(before, after, edit tx)
    order_rules.of_signing_off(before, after, edit tx)
    order_rules.of_the_sequence(before, after, edit tx)
    order_rules.of_canceling(before, after, edit tx)
    order_rules.of_the_cash_in_bags(before, after, reader, edit tx)

    sheet_rules.of_closing(before, after, reader, edit tx)
    sheet_rules.of_its_figures(before, after, reader, edit tx)
    sheet_rules.of_checking(before, after, reader, edit tx)
    sheet_rules.of_who_closes_or_checks(before, after, edit tx)
  }

  // These are also tested on what an older release saved, at the first start after they change.
  fn invariants(before: State, after: State, edit checks: saved_state.Checks) {
    is_as_ordered = after.orders.all_new_values(
      before.orders,
      order => (order.request.lots, order.bag),
      ((wanted, packed)) => packed is none or packed?.lines.map(line => line.wanted) == wanted,
    )
    kept_lines = checks.keeps_rule("a bag has just the lines that were ordered", is_as_ordered)
    proved require kept_lines

    reader = private_rows.read_as(safe.office)
    adds_up = after.stock_log.totals_match(
      before.stock_log,
      key: row => row.read(reader)?.kind.key() else (0, 0, 0),
      amount: row => row.read(reader)?.change else 0,
      totals: after.stock,
      totals_before: before.stock,
      total: row => row.read(reader) else 0,
    )
    checks.guard_rule("the stock is the sum of its log", adds_up)
  }
}
