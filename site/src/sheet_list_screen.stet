// Every balance sheet, with the newest first.
import locale
import extra/data_table { Column, Query, column }
import ../../share/words
import ../../src/sheets { Summary }
import ./layout { Shell }

view SheetListScreen(edit page: Int = 1, edit page_size: Int = 25) at "/sheets" in Shell {
  live query = Query { page: @page, page_size: @page_size }
  live found = await Server.sheets.list(Query { page: @page, page_size: @page_size })
  live table = data_table.table(
    @found.rows,
    sheet => "{sheet.number}",
    columns(),
    @query,
    server_total: @found.total,
    is_loading: @found.query != @query,
    on.query: (@page, @page_size) = (value.page, value.page_size),
  )

  <title>"Balance sheets"</title>
  <header>
    <hgroup>
      <h1>"Balance sheets"</h1><p>"Newest first. The open one has the figures so far."</p>
    </hgroup>
  </header>
  <data_table.Table table={@table} label="All sheets">
    view cell(sheet, field) { <Cell sheet={sheet} field={field}/> }
  </data_table.Table>
  <data_table.Footer table={@table}/>
}

fn columns() -> List<Column> {
  [
    column("number", "Sheet", sortable: false),
    column("closed.at", "Closed", sortable: false, cell_class: "wrap"),
    column("closing", "Closing value", sortable: false),
    column("recounted", "Recounts", sortable: false),
    column("difference", "Bags' difference", sortable: false),
    column("is_checked", "Checked", sortable: false),
  ]
}

view Cell(sheet: Summary, field: Str) {
  match field {
    "number" => <a class="row-link" href="/sheets/{sheet.number}">"Sheet {sheet.number}"</a>
    "closed.at" => if sheet.closed is some(closed) {
      "{locale.date_time(closed.at)} by {closed.name}"
    } else {
      <span class="badge hue-1">"Open"</span>
    }
    "closing" => "{words.dollars(sheet.closing)}"
    "recounted" => <Net cents={sheet.recounted}/>
    "difference" => <Net cents={sheet.difference}/>
    else => if sheet.is_checked {
      <span class="badge success">"Checked"</span>
    } else if sheet.closed is none {
      "–"
    } else {
      "Not checked"
    }
  }
}

view Net(cents: Int) {
  <span class.danger={cents != 0}>{words.signed_dollars(cents)}</span>
}
