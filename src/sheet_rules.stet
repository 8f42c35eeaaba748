// How a balance sheet is closed and checked. `State.rules` applies these to every change, whatever
// made it. The types in sheet.stet check that each row balances.
import server/private_rows { Reader }
import server/saved_state { Tx }
import ./balancing
import ./roles { Role }
import ./sheet { Sheet }
import ./stamp { Stamp }
import ./state { State }

pub fn of_closing(before: State, after: State, reader: Reader, edit tx: Tx) {
  own_stamp = Stamp(tx)
  stays_closed = after.sheets.all_old_rows(before.sheets, _ => false)
  kept_closed = tx.keeps_rule("a closed sheet never changes", stays_closed)
  proved require kept_closed

  is_closed_in_turn = after.sheets.all_changes(before.sheets, (number, _, now) => {
    number == before.sheets.size() + 1 and now?.read(reader)?.stamp == own_stamp
  })

  kept_turns =
    tx.keeps_rule("only the open sheet is closed, and in one's own name", is_closed_in_turn)
  proved require kept_turns
}

pub fn of_its_figures(before: State, after: State, reader: Reader, edit tx: Tx) {
  carries_over = after.sheets.all_changes(before.sheets, (number, _, now) => {
    previous = before.sheets.get(number - 1)?.read(reader)?.sheet else Sheet {}
    now?.read(reader) is some(closed) and closed.sheet.follows(previous)
  })

  kept_openings = tx.keeps_rule("a sheet opens with what the one before closed with", carries_over)
  proved require kept_openings

  is_up_to_date = after.sheets.all_changes(before.sheets, (_, _, now) => {
    now?.read(reader) is some(closed)
      and closed.sheet.last_entry == after.stock_log.size()
      and balancing.closes_with_stock(after, reader, closed.sheet.kinds)
  })

  kept_closings = tx.keeps_rule("a sheet closes with the stock at that moment", is_up_to_date)
  proved require kept_closings

  has_corrections = after.sheets.all_changes(before.sheets, (_, _, now) => {
    now?.read(reader)?.sheet.last_correction == after.corrections.size()
  })

  kept_cutoffs = tx.keeps_rule("a sheet closes after the latest correction", has_corrections)
  proved require kept_cutoffs
}

pub fn of_checking(before: State, after: State, reader: Reader, edit tx: Tx) {
  own_stamp = Stamp(tx)
  is_checked_once = after.sheet_checks.all_changes(before.sheet_checks, (_, was, now) => {
    was is none and now is some(row) and row.read(reader)?.stamp == own_stamp
  })

  kept_checks = tx.keeps_rule("a sheet is checked once, and in one's own name", is_checked_once)
  proved require kept_checks

  has_other_checker = after.sheet_checks.all_changes(before.sheet_checks, (number, _, now) => {
    before.sheets.get(number) is some(row)
      and row.read(reader) is some(closed)
      and closed.stamp.by != now?.read(reader)?.stamp.by
  })

  kept_checkers =
    tx.keeps_rule("a sheet is checked after someone else closed it", has_other_checker)
  proved require kept_checkers
}

pub fn of_who_closes_or_checks(before: State, after: State, edit tx: Tx) {
  is_in_office = tx.role >= Role.clerk.rank()
  same_sheets = after.sheets.all_changes(before.sheets, (_, _, _) => false)
    and after.sheet_checks.all_changes(before.sheet_checks, (_, _, _) => false)
  kept_sheets = tx.keeps_rule("only the cash office closes or checks", same_sheets or is_in_office)
  proved require kept_sheets
}
