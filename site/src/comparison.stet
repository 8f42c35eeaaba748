// The receiver's count and any correction, beside what was ordered and what was packed.
import fields
import extra/data_table
import ../../share/cash { Kind, Lot, count_of, total }
import ../../share/words
import ./cash_views { KindLabel }

data Figures {
  kind: Kind,
  ordered: Int,
  packed: Int,
  counted: Int,
  corrected: Int,
  difference: Int,
}

Figures is fields.Fields

pub view Comparison(ordered: [Lot], packed: [Lot], counted: [Lot], corrected: List<Lot>?) {
  live latest: List<Lot> = corrected else counted
  live count_label = if corrected is none { "Counted" } else { "First counted" }
  live difference = total(@latest) - total(packed)
  live rows = cash.kinds_in(ordered + packed + counted + @latest).map(kind => Figures {
    kind,
    ordered: count_of(ordered, kind),
    packed: count_of(packed, kind),
    counted: count_of(counted, kind),
    corrected: count_of(@latest, kind),
    difference: count_of(@latest, kind) - count_of(packed, kind),
  })

  live table = data_table.table(
    @rows,
    row => words.full_name(row.kind),
    columns(@count_label, corrected is not none),
    is_paged: false,
  )

  <dl class="stats">
    <div><dt>"Packed"</dt><dd>{words.dollars(total(packed))}</dd></div>
    <div><dt>{@count_label}</dt><dd>{words.dollars(total(counted))}</dd></div>
    if corrected is not none {
      <div><dt>"Corrected"</dt><dd>{words.dollars(total(@latest))}</dd></div>
    }
    <div>
      <dt>"Difference"</dt>
      <dd class.danger={@difference != 0}>{words.signed_dollars(@difference)}</dd>
    </div>
  </dl>
  <data_table.Table table={@table} label="Rolls and bundles">
    view cell(row, field) {
      match field {
        "name" => <KindLabel kind={row.kind}/>
        "difference" if row.difference != 0 => <span class="badge danger">
          {words.signed(row.difference)}
        </span>
        else => "{@table.cell_text(row, field)}"
      }
    }
  </data_table.Table>
}

fn columns(count_label: Str, is_corrected: Bool) -> List<data_table.Column> {
  var all: List<data_table.Column> = [
    data_table.column("name", "Kind", width: 200, has_data: false),
    data_table.column("ordered", "Ordered", sortable: false, width: 85),
    data_table.column("packed", "Packed", sortable: false, width: 85),
    data_table.column("counted", count_label, sortable: false, width: 115),
  ]

  if is_corrected {
    all.push(data_table.column("corrected", "Corrected", sortable: false, width: 100))
  }

  all + [data_table.column("difference", "Difference", sortable: false, width: 100)]
}
