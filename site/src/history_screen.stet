// Every order, to search and filter.
import locale
import extra/data_table { Column, DataTable, FilterOption, Query, column }
import ../../share/words
import ../../src/history
import ../../src/machines
import ../../src/order { Status }
import ../../src/orders { Summary }
import ./layout { Shell }
import ./order_views { StatusBadge, status_label }

view HistoryScreen(
  edit search: Text = "",
  edit filter: Text = "",
  edit sort: Text = "",
  edit page: Int = 1,
  edit page_size: Int = 25,
) at "/orders" in Shell {
  live query = Query {
    search: @search,
    filter: @filter,
    sort: @sort,
    page: @page,
    page_size: @page_size,
  }

  live found = await Server.history.of_orders(Query {
    search: @search,
    filter: @filter,
    sort: @sort,
    page: @page,
    page_size: @page_size,
  })

  live cards = await Server.machines.list()
  live table = data_table.table(
    @found.rows,
    order => "{order.number}",
    columns(@cards.map(card => card.number).sorted()),
    @query,
    server_total: @found.total,
    is_loading: @found.query != @query,
    on.query: (@search, @filter, @sort, @page, @page_size) = value.parts(),
  )

  <title>"Orders"</title>
  <header>
    <hgroup>
      <h1>"Orders"</h1><p>"Newest first. Search by an order's number, or by who placed it."</p>
    </hgroup>
  </header>
  <DataTable table={@table} label="All orders" empty="Nobody has ordered change yet.">
    view cell(order, field) { <Cell order={order} field={field}/> }
  </DataTable>
}

fn columns(machine_numbers: [Int]) -> List<Column> {
  by_machine = machine_numbers.map(n => FilterOption { value: "{n}", label: "Machine {n}" })
  by_status = Status.all.map(it => FilterOption { value: it.name, label: status_label(it) })
  [
    column("number", "Order", sortable: false),
    column("machine", "Machine", sortable: false, options: by_machine),
    column("status", "Status", sortable: false, options: by_status),
    column("placed.at", "Placed", sortable: false),
    column("value", "Ordered", sortable: false),
    column("outcome", "Packed", sortable: false),
    column("difference", "Difference", sortable: false),
  ]
}

view Cell(order: Summary, field: Str) {
  match field {
    "number" => <a class="row-link" href="/orders/{order.number}">"Order {order.number}"</a>
    "machine" => "{order.machine}"
    "status" => <StatusBadge status={order.status}/>
    "placed.at" => "{locale.date_time(order.placed.at)} by {order.placed.name}"
    "value" => "{words.dollars(order.value)}"
    "outcome" => match order.outcome {
      some(:in_full) => "In full"
      some(:made_up) => "With smaller coins"
      some(:short) => <span class="danger">"Short"</span>
      none => "–"
    }
    else => if order.difference is some(cents) {
      <span class.danger={cents != 0}>{words.signed_dollars(cents)}</span>
    } else {
      "–"
    }
  }
}
