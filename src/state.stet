// What the server saves, and the rules that it follows. Rows are held in memory, and each change is
// synced to a log on disk before the reply is sent.
import server/members
import server/private_rows { Private }
import server/saved_state
import server/store
import ../share/cash { Count, KindKey }
import ./balancing
import ./machine { Machine }
import ./naming
import ./naming { NameIndexes }
import ./order { Order, OrderIndexes, Remark }
import ./order_rules
import ./roles { Role }
import ./safe { Listing, Movement }
import ./sheet { Closed, Sheet }
import ./stamp { Stamp }

// A form shows the message that follows each `where`.
pub type UserName = Text
  where not it.is_blank() and it.char_count() <= 100, "Enter a name of up to 100 characters."

pub type State {
  // By user id. Show these to others, and not email addresses.
  pub names: store.Table<Text, UserName, store.InMemory, NameIndexes> = store.Table(),
  pub machines: store.Table<Int, Machine> = store.Table(),  // by number
  pub kinds: store.Table<KindKey, Listing> = store.Table(),
  pub stock: store.Table<KindKey, Private<Count>> = store.Table(),
  pub stock_log: store.Table<Int, Private<Movement>> = store.Table(),  // numbered from 1
  pub orders: store.Table<Int, Order, store.InMemory, OrderIndexes> = store.Table(),  // by number

  // The numbers of the orders whose counts were corrected, in turn from 1. The sheets go by this.
  pub corrections: store.Table<Int, Int> = store.Table(),

  // Numbered from 1. The open sheet isn't saved, but is worked out from the last of these.
  pub sheets: store.Table<Int, Private<Closed>> = store.Table(),
  pub sheet_checks: store.Table<Int, Private<Remark>> = store.Table(),  // by the sheet's number
}

pub State is store.Tables

pub const database = saved_state.Database<State>.new()

// Users sign in with an email address that they've shown is theirs. Their session is in a cookie.
pub const store_options: saved_state.Options = saved_state.Options {
  members: members.Options {
    token_transport: :cookie,
    names: :confirmed_emails,
    // This lets one manager remove another who has left.
    top_role: Role.manager.rank(),
  },
}

pub State is saved_state.Stored {
  keeps_members = true
  keeps_jobs = true
  staff_role = Role.manager.rank()  // The lowest rank for an export that takes `Staff`.

  // This runs after every change, whichever mutation, job or sign-up made it. If a rule is broken,
  // nothing is saved. Each `proved require` shows that no mutation can break the rule above it.
  fn rules(before: State, after: State, edit tx: saved_state.Tx) {
    State { names, machines, kinds, stock, stock_log, orders, corrections, sheets, sheet_checks } =
      after
    is_manager = tx.role >= Role.manager.rank()

    only_own_name = names.all_changes(before.names, (member_id, _, _) => member_id == tx.user_id)
    tx.guard_rule("only a manager can set someone else's name", only_own_name or is_manager)

    // This isn't an invariant, since accounts that already share a name may keep it.
    has_own_name = names.all_new_values(
      before.names,
      name => naming.key(name),
      key => names.count_by(it => it.name, key) == 1,
    )
    kept_names = tx.keeps_rule("nobody is given a name that another account has", has_own_name)
    proved require kept_names

    same_machines = machines.all_changes(before.machines, (_, was, now) => was?.place == now?.place)
    kept_machines = tx.keeps_rule("only a manager sets up machines", same_machines or is_manager)
    proved require kept_machines

    own_stamp = Stamp(tx)
    is_own_flag = machines.all_new_values(
      before.machines,
      machine => machine.stop,
      stop => stop is none or stop?.stamp == own_stamp,
    )
    kept_flags = tx.keeps_rule("nobody flags a machine in someone else's name", is_own_flag)
    proved require kept_flags

    is_in_office = tx.role >= Role.clerk.rank()
    same_stock = kinds.all_changes(before.kinds, (_, _, _) => false)
      and stock_log.all_changes(before.stock_log, (_, _, _) => false)
    kept_stock = tx.keeps_rule("only the cash office changes the stock", same_stock or is_in_office)
    proved require kept_stock

    reader = private_rows.read_as(safe.office)
    only_grows = stock_log.all_changes(before.stock_log, (_, was, now) => {
      was is none and now is some(row) and row.read(reader)?.stamp == own_stamp
    })

    kept_log = tx.keeps_rule("the log is only added to, and in one's own name", only_grows)
    proved require kept_log

    has_reasons = stock_log.all_changes(before.stock_log, (_, _, now) => {
      now?.read(reader) is some(movement)
        and movement.is_explained(number => orders.get(number) != before.orders.get(number))
    })

    kept_reasons = tx.keeps_rule("the stock only changes for a saved reason", has_reasons)
    proved require kept_reasons

    // This proves of every change what `invariants` tests: that the stock is the sum of its log.
    if not tx.skips_proof {
      proved require safe.log_explains_stock(after, before, reader)
    }

    is_only_added_to = orders.all_changes(before.orders, (_, was, now) => {
      earlier = was else return true
      now is some(later) and order_rules.keeps_earlier_steps(earlier, later)
    })

    kept_steps =
      tx.keeps_rule("what was ordered, packed or counted never changes", is_only_added_to)
    proved require kept_steps

    // So the lower of two numbers is the older order.
    is_numbered = orders.all_changes(before.orders, (number, was, _) => {
      was is not none or before.orders.size() < number <= orders.size()
    })

    kept_numbers = tx.keeps_rule("a new order gets the next number", is_numbered)
    proved require kept_numbers

    is_stamped = orders.all_changes(before.orders, (_, was, now) => {
      now is some(later) and order_rules.is_stamped(was, later, own_stamp)
    })

    kept_stamps = tx.keeps_rule("nobody takes a step in someone else's name", is_stamped)
    proved require kept_stamps

    has_two_people = orders.all_changes(before.orders, (_, was, now) => {
      was?.receipt is not none or (now is some(later) and order_rules.has_second_counter(later))
    })

    kept_two_people = tx.keeps_rule("whoever packed a bag can't confirm it", has_two_people)
    proved require kept_two_people

    has_three_people = orders.all_changes(before.orders, (_, was, now) => {
      was?.sign_off is not none or (now is some(later) and order_rules.has_third_signer(later))
    })

    kept_three_people = tx.keeps_rule("a third person signs off a difference", has_three_people)
    proved require kept_three_people

    corrects_own = orders.all_changes(before.orders, (_, was, now) => {
      was?.correction == now?.correction
        or (was is some(earlier) and order_rules.may_be_corrected_by(earlier, own_stamp.by))
    })

    kept_correctors =
      tx.keeps_rule("only its counter corrects a count, once, before a sign-off", corrects_own)
    proved require kept_correctors

    says_why_corrected = orders.all_changes(before.orders, (_, was, now) => {
      was?.correction is not none
        or (now is some(later) and order_rules.has_reason_if_corrected(later))
    })

    kept_correction_reasons =
      tx.keeps_rule("a count is only corrected with a reason", says_why_corrected)
    proved require kept_correction_reasons

    same_corrections =
      orders.all_changes(before.orders, (_, was, now) => was?.correction == now?.correction)
    leaves_stock = same_stock and stock.all_changes(before.stock, (_, _, _) => false)
    kept_apart =
      tx.keeps_rule("a correction doesn't change the stock", same_corrections or leaves_stock)
    proved require kept_apart

    // Otherwise a correction would be on no sheet, or on two.
    next_correction = before.corrections.size() + 1
    is_listed = orders.all_changes(before.orders, (number, was, now) => {
      was?.correction == now?.correction or corrections.get(next_correction) == number
    })

    lists_no_other = corrections.all_changes(before.corrections, (turn, was, now) => {
      turn == next_correction
        and was is none
        and now is some(number)
        and orders.get(number)?.correction != before.orders.get(number)?.correction
    })

    kept_corrections =
      tx.keeps_rule("each correction is listed once, in turn", is_listed and lists_no_other)
    proved require kept_corrections

    same_bags = orders.all_changes(before.orders, (_, was, now) => was?.bag == now?.bag)
    kept_packers = tx.keeps_rule("only the cash office packs bags", same_bags or is_in_office)
    proved require kept_packers

    same_sign_offs =
      orders.all_changes(before.orders, (_, was, now) => was?.sign_off == now?.sign_off)
    kept_signers = tx.keeps_rule("only the cash office signs off", same_sign_offs or is_in_office)
    proved require kept_signers

    cancels_own = orders.all_changes(before.orders, (_, was, now) => {
      was?.cancellation == now?.cancellation
        or (was is some(earlier) and order_rules.is_own_and_unpacked(earlier, own_stamp.by))
    })

    kept_cancelers = tx.keeps_rule(
      "an attendant cancels only their own order, before it's packed",
      cancels_own or is_in_office,
    )
    proved require kept_cancelers

    // These two say what would do harm, and don't rest on `Order.status` as the sequence does.
    stays_canceled = orders.all_old_rows(before.orders, order => order.cancellation is none)
    kept_canceled = tx.keeps_rule("nothing more is done with a canceled order", stays_canceled)
    proved require kept_canceled

    stays_delivered = orders.all_changes(before.orders, (_, _, now) => {
      now?.receipt is none or now?.cancellation is none
    })

    kept_delivered = tx.keeps_rule("a counted bag is never canceled", stays_delivered)
    proved require kept_delivered

    is_in_sequence = orders.all_changes(before.orders, (_, was, now) => {
      now is some(later) and order_rules.is_in_sequence(was, later)
    })

    kept_sequence = tx.keeps_rule("an order's steps are taken in sequence", is_in_sequence)
    proved require kept_sequence

    has_other_canceler = orders.all_changes(before.orders, (_, _, now) => {
      now is some(later) and order_rules.has_second_canceler(later)
    })

    kept_other_canceler = tx.keeps_rule("whoever packed a bag can't cancel it", has_other_canceler)
    proved require kept_other_canceler

    says_why_canceled = orders.all_changes(before.orders, (_, _, now) => {
      now is some(later) and order_rules.has_reason_if_put_back(later)
    })

    kept_cancel_reasons = tx.keeps_rule("a bag only goes back with a reason", says_why_canceled)
    proved require kept_cancel_reasons

    comes_from_stock = orders.all_changes(before.orders, (_, was, now) => {
      order_rules.keeps_cash(was, now, kind => {
        safe.on_hand(after, reader, kind) - safe.on_hand(before, reader, kind)
      })
    })

    tx.guard_rule("what's in a bag has come out of the stock", comes_from_stock)

    // That only tests the kinds in one bag. This covers every kind, and any number of bags.
    if not tx.skips_proof {
      proved require identical(orders, before.orders)
        or order_rules.conserves_cash(after, before, reader)
    }

    // Only listed kinds are planned with, so a line would be short of cash that's in the safe.
    stays_listed = kinds.all_changes(before.kinds, (key, _, now) => {
      if now is some(listing) {
        listing.kind.key() == key
      } else {
        (stock.get(key)?.read(reader) else 0) == 0
      }
    })

    comes_in_listed = stock.all_changes(before.stock, (key, was, now) => {
      kinds.has(key) or (now?.read(reader) else 0) <= (was?.read(reader) else 0)
    })

    kept_listed =
      tx.keeps_rule("a kind that's in stock is listed", stays_listed and comes_in_listed)
    proved require kept_listed

    stays_closed = sheets.all_old_rows(before.sheets, _ => false)
    kept_closed = tx.keeps_rule("a closed sheet never changes", stays_closed)
    proved require kept_closed

    is_closed_in_turn = sheets.all_changes(before.sheets, (number, _, now) => {
      number == before.sheets.size() + 1 and now?.read(reader)?.stamp == own_stamp
    })

    kept_turns =
      tx.keeps_rule("only the open sheet is closed, and in one's own name", is_closed_in_turn)
    proved require kept_turns

    carries_over = sheets.all_changes(before.sheets, (number, _, now) => {
      previous = before.sheets.get(number - 1)?.read(reader)?.sheet else Sheet {}
      now?.read(reader) is some(closed) and closed.sheet.follows(previous)
    })

    kept_openings =
      tx.keeps_rule("a sheet opens with what the one before closed with", carries_over)
    proved require kept_openings

    is_up_to_date = sheets.all_changes(before.sheets, (_, _, now) => {
      now?.read(reader) is some(closed)
        and closed.sheet.last_entry == stock_log.size()
        and balancing.closes_with_stock(after, reader, closed.sheet.kinds)
    })

    kept_closings = tx.keeps_rule("a sheet closes with the stock at that moment", is_up_to_date)
    proved require kept_closings

    has_corrections = sheets.all_changes(before.sheets, (_, _, now) => {
      now?.read(reader)?.sheet.last_correction == corrections.size()
    })

    kept_cutoffs = tx.keeps_rule("a sheet closes after the latest correction", has_corrections)
    proved require kept_cutoffs

    is_checked_once = sheet_checks.all_changes(before.sheet_checks, (_, was, now) => {
      was is none and now is some(row) and row.read(reader)?.stamp == own_stamp
    })

    kept_checks = tx.keeps_rule("a sheet is checked once, and in one's own name", is_checked_once)
    proved require kept_checks

    has_other_checker = sheet_checks.all_changes(before.sheet_checks, (number, _, now) => {
      before.sheets.get(number) is some(row)
        and row.read(reader) is some(closed)
        and closed.stamp.by != now?.read(reader)?.stamp.by
    })

    kept_checkers =
      tx.keeps_rule("a sheet is checked after someone else closed it", has_other_checker)
    proved require kept_checkers

    same_sheets = sheets.all_changes(before.sheets, (_, _, _) => false)
      and sheet_checks.all_changes(before.sheet_checks, (_, _, _) => false)
    kept_sheets =
      tx.keeps_rule("only the cash office closes or checks", same_sheets or is_in_office)
    proved require kept_sheets
  }

  fn invariants(before: State, after: State, edit checks: saved_state.Checks) {
    is_as_ordered = after.orders.all_new_values(
      before.orders,
      order => (order.request.lots, order.bag),
      ((wanted, packed)) => packed is none or packed?.lines.map(line => line.wanted) == wanted,
    )
    kept_lines = checks.keeps_rule("a bag has just the lines that were ordered", is_as_ordered)
    proved require kept_lines

    reader = private_rows.read_as(safe.office)
    adds_up = after.stock_log.totals_match(
      before.stock_log,
      key: row => row.read(reader)?.kind.key() else (0, 0, 0),
      amount: row => row.read(reader)?.change else 0,
      totals: after.stock,
      totals_before: before.stock,
      total: row => row.read(reader) else 0,
    )
    checks.guard_rule("the stock is the sum of its log", adds_up)
  }
}
