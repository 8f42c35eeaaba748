// Reads back what the server has, and what a page shows.
import test_tabs { BrowserTab, css }
import extra/data_table { Query }
import server/scenarios { TestClient }
import ../../share/cash { Lot }
import ../history
import ../sheet { MachineRow }
import ../sheets
import ../stock

// ## From the server

pub fn in_stock(clerk: TestClient) -> List<Lot> {
  clerk.send(Server.stock.list()).filter(it => it.count > 0)
}

pub fn log_size(clerk: TestClient) -> Int { clerk.send(Server.history.of_stock(Query {})).total }

// Each kind's row, and then the total in cents.
pub fn safe_rows(clerk: TestClient, number: Int) -> List<List<Int>> {
  shown = clerk.send(Server.sheets.one(number)).figures
  (shown.kinds.map(row => row.figures) + [shown.safe_total]).map(it => [
    it.opening,
    it.delivered,
    it.packed,
    it.put_back,
    it.recounted,
    it.closing,
  ])
}

// Each machine's number, and then its figures in whole dollars.
pub fn machine_rows(clerk: TestClient, number: Int) -> List<List<Int>> {
  clerk.send(Server.sheets.one(number)).figures.machines
    .map((MachineRow { machine, figures: it }) => {
      cents = [it.opening, it.packed, it.put_back, it.counted, it.difference, it.still_out]
      expect cents.all(amount => amount % 100 == 0)
      [machine] + cents.map(amount => amount / 100)
    })
}

// The orders that are out, and those that aren't signed off.
pub fn order_lists(clerk: TestClient, number: Int) -> List<List<Int>> {
  shown = clerk.send(Server.sheets.one(number)).figures
  [shown.out.map(it => it.order), shown.unsigned.map(it => it.order)]
}

// ## From a page

// Reads down one column of the table that has this label. The first column is 1.
pub fn column(tab: BrowserTab, label: Str, number: Int) -> List<Text> {
  tab.texts(css("[aria-label='{label}'] tbody tr > :nth-child({number})"))
}

// Reads across each row of the table that has this label.
pub fn table_rows(tab: BrowserTab, label: Str) -> List<Text> {
  width = tab.count(css("[aria-label='{label}'] thead th"))
  tab.texts(css("[aria-label='{label}'] tbody tr > *"))
    .chunks(width)
    .map(cells => cells.join(" | "))
}

pub fn list_items(tab: BrowserTab, label: Str) -> List<Text> {
  tab.texts(css("ul[aria-label='{label}'] li"))
}
