// The receiver's count, beside what was ordered and what was packed.
import fields
import extra/data_table
import ../../share/cash { Kind, Lot, count_of, total }
import ../../share/words
import ./cash_views { KindLabel }

data Figures { kind: Kind, ordered: Int, packed: Int, counted: Int, difference: Int }

Figures is fields.Fields

pub view Comparison(ordered: [Lot], packed: [Lot], counted: [Lot]) {
  live difference = total(counted) - total(packed)
  live rows = cash.kinds_in(ordered + packed + counted).map(kind => Figures {
    kind,
    ordered: count_of(ordered, kind),
    packed: count_of(packed, kind),
    counted: count_of(counted, kind),
    difference: count_of(counted, kind) - count_of(packed, kind),
  })

  live table = data_table.table(@rows, row => words.full_name(row.kind), columns(), is_paged: false)

  <dl class="stats">
    <div><dt>"Packed"</dt><dd>{words.dollars(total(packed))}</dd></div>
    <div><dt>"Counted"</dt><dd>{words.dollars(total(counted))}</dd></div>
    <div>
      <dt>"Difference"</dt>
      <dd class.danger={@difference != 0}>{words.signed_dollars(@difference)}</dd>
    </div>
  </dl>
  <data_table.Table table={@table} label="Rolls and bundles">
    view cell(row, field) {
      match field {
        "name" => <KindLabel kind={row.kind}/>
        "difference" if row.difference != 0 => <span class="badge danger">
          {words.signed(row.difference)}
        </span>
        else => "{@table.cell_text(row, field)}"
      }
    }
  </data_table.Table>
}

fn columns() -> List<data_table.Column> {
  [
    data_table.column("name", "Kind", width: 220, has_data: false),
    data_table.column("ordered", "Ordered", sortable: false),
    data_table.column("packed", "Packed", sortable: false),
    data_table.column("counted", "Counted", sortable: false),
    data_table.column("difference", "Difference", sortable: false),
  ]
}
