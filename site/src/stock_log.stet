// Each change to the stock, and who made it.
import calls
import locale
import extra/data_table { Column, Query, column }
import ../../share/words
import ../../src/history { LogEntry }

pub view StockLog() {
  var query = Query { page_size: 10 }
  live latest = Server.history.of_stock(@query)
  live found = calls.keep_previous(@latest)
  live table = data_table.table(
    @found.value?.rows,
    entry => "{entry.id}",
    columns(),
    @query,
    server_total: @found.value?.total else 0,
    is_loading: @found.is_stale,
    on.query: @query = value,
  )

  <h2>"Log"</h2>
  if @latest.failure is some(error) { <p class="alert danger">{error.message}</p> }
  <data_table.Table table={@table} label="Log" empty="Nothing has come in or gone out yet.">
    view cell(entry, field) { <Cell entry={entry} field={field}/> }
  </data_table.Table>
  <data_table.Footer table={@table}/>
}

fn columns() -> List<Column> {
  [
    column("name", "Kind", has_data: false),
    column("change", "Change", sortable: false),
    column("left", "Left", sortable: false),
    column("note", "Why", sortable: false, cell_class: "wrap"),
    column("by.at", "When", sortable: false),
  ]
}

view Cell(entry: LogEntry, field: Str) {
  match field {
    "name" => "{words.full_name(entry.kind)}"
    "change" => "{words.signed(entry.change)}"
    "left" => "{entry.left}"
    "note" => <Reason entry={entry}/>
    else => "{locale.date_time(entry.by.at)} by {entry.by.name}"
  }
}

view Reason(entry: LogEntry) {
  match entry.cause {
    :delivery => "Delivery"
    :recount => "Recount"
    :packed(order) => <a href="/orders/{order}">"Packed for order {order}"</a>
    :put_back(order) => <a href="/orders/{order}">"Put back from order {order}"</a>
  }
  if not entry.note.is_blank() { ": {entry.note}" }
}
