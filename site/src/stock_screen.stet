// What the cash office has. For anyone else the query is refused, and they get the error page.
import fields
import icons { Icon }
import extra/data_table
import ../../share/cash { Lot }
import ../../share/words
import ../../src/stock
import ./cash_views { KindLabel }
import ./layout { Shell }
import ./stock_forms { DeliveryDialog, NewKindDialog, RecountDialog }
import ./stock_log { StockLog }

view StockScreen() at "/stock" in Shell {
  live lots = await Server.stock.list()
  var is_adding_kind = false
  var is_delivering = false

  <title>"Stock"</title>
  <header>
    <hgroup><h1>"Stock"</h1><p>"The rolls and bundles in the cash office"</p></hgroup>
    <button on.click={@is_adding_kind = true}><Icon name={icons.plus}/>"Add a kind"</button>
    if not @lots.is_empty() {
      <button class="primary" on.click={@is_delivering = true}>
        <Icon name={icons.truck}/>"Enter a delivery"
      </button>
    }
  </header>
  if @lots.is_empty() {
    <div class="empty">
      <Icon name={icons.vault}/>
      <h2>"Nothing is listed yet"</h2>
      <p>"Attendants can order the rolls and bundles that you list here."</p>
      <button class="primary" on.click={await Server.stock.add_usual_kinds()}>
        "List the usual kinds"
      </button>
    </div>
  } else {
    <Totals lots={@lots}/>
    <StockTable lots={@lots}/>
  }
  <StockLog/>
  if @is_adding_kind { <NewKindDialog on.close={@is_adding_kind = false}/> }
  if @is_delivering {
    <DeliveryDialog kinds={cash.kinds_in(@lots)} on.close={@is_delivering = false}/>
  }
}

view Totals(lots: [Lot]) {
  live in_coins = cash.total(lots.filter(lot => lot.kind.form is :roll))

  <dl class="stats">
    <div><dt>"In the office"</dt><dd>{words.dollars(cash.total(lots))}</dd></div>
    <div><dt>"Coins"</dt><dd>{words.dollars(@in_coins)}</dd></div>
    <div><dt>"Bills"</dt><dd>{words.dollars(cash.total(lots) - @in_coins)}</dd></div>
  </dl>
}

data StockRow { lot: Lot, value: Int }

StockRow is fields.Fields

view StockTable(lots: [Lot]) {
  live rows = lots.map(lot => StockRow { lot, value: lot.value() })
  live table = data_table.table(
    @rows,
    row => words.full_name(row.lot.kind),
    [
      data_table.column("kind", "Kind", width: 240, has_data: false),
      data_table.column("lot.count", "In stock"),
      data_table.column("value", "Value"),
      data_table.actions_column("Actions", width: 210),
    ],
    is_paged: false,
  )

  <data_table.Table table={@table} label="Stock">
    view cell(row, field) {
      match field {
        "lot.count" => if row.lot.count == 0 {
          <span class="badge warning">"Out"</span>
        } else {
          "{row.lot.count}"
        }
        "value" => "{words.dollars(row.value)}"
        "actions" => <RowButtons lot={row.lot}/>
        else => <KindLabel kind={row.lot.kind}/>
      }
    }
  </data_table.Table>
}

view RowButtons(lot: Lot) {
  live name = words.full_name(lot.kind)
  var is_counting = false

  if lot.count == 0 {
    <button
      class="small ghost"
      aria-label="Remove {@name}"
      on.click={await Server.stock.remove_kind(lot.kind)}
    >
      "Remove"
    </button>
  }
  <button class="small" aria-label="Recount {@name}" on.click={@is_counting = true}>
    "Recount"
  </button>
  if @is_counting {
    <RecountDialog kind={lot.kind} on.close={@is_counting = false}/>
  }
}
