// A balance sheet's two tables.
import fields
import extra/data_table { column }
import ../../share/words { dollars, signed_dollars }
import ../../src/sheet { BagFigures, KindRow, MachineRow, SafeFigures }

// `cells` has a text for each heading but the first.
data Row { name: Text, cells: List<Text>, is_total: Bool = false }

Row is fields.Fields

pub view SafeTable(kinds: [KindRow], total: SafeFigures) {
  live rows =
    kinds.map(row => Row { name: words.full_name(row.kind), cells: in_rolls(row.figures) })

  <FiguresTable
    label="The safe"
    headings={["Kind", "Opening", "Delivered", "Packed", "Put back", "Recounted", "Closing"]}
    rows={@rows + [Row { name: "Total", cells: in_dollars(total), is_total: true }]}
  />
}

fn in_rolls(it: SafeFigures) -> List<Text> {
  [it.opening, it.delivered, it.packed, it.put_back].map(count => "{count}")
    + [words.signed(it.recounted), "{it.closing}"]
}

fn in_dollars(it: SafeFigures) -> List<Text> {
  [it.opening, it.delivered, it.packed, it.put_back].map(cents => dollars(cents))
    + [signed_dollars(it.recounted), dollars(it.closing)]
}

pub view MachinesTable(machines: [MachineRow], total: BagFigures) {
  live rows =
    machines.map(row => Row { name: "Machine {row.machine}", cells: cells_of(row.figures) })

  <FiguresTable
    label="The machines"
    headings={[
      "Machine", "Out at opening", "Packed", "Put back", "Counted", "Difference", "Still out",
    ]}
    rows={@rows + [Row { name: "Total", cells: cells_of(total), is_total: true }]}
  />
}

fn cells_of(it: BagFigures) -> List<Text> {
  [it.opening, it.packed, it.put_back, it.counted].map(cents => dollars(cents))
    + [signed_dollars(it.difference), dollars(it.still_out)]
}

view FiguresTable(label: Str, headings: [Str], rows: List<Row>) {
  live columns = [column("name", headings[0], sortable: false, width: 240, cell_class: "wrap")]
    + headings[1..].map(heading => column(heading, heading, numeric: true, has_data: false))
  live table = data_table.table(rows, row => row.name, @columns, is_paged: false)

  <data_table.Table table={@table} label={label} class="figures">
    view cell(row, field) {
      if headings[1..].find(field) is some(at) {
        {row.cells[at]}
      } else {
        <span class.total-row={row.is_total}>{row.name}</span>
      }
    }
  </data_table.Table>
}
