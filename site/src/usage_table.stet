// What each department usually takes of one supply.
import locale
import extra/data_table
import ../../share/units { Packing, Unit }
import ../../src/habits { Usage }
import ./amounts

pub view UsageTable(rows: List<Usage>, packing: Packing) {
  live columns = [
    data_table.column("department", "Department"),
    data_table.column("usual", "Usually takes"),
    data_table.column("limit", "Held above"),
    data_table.column("last_filled", "Last filled"),
  ]
  live table = data_table.table(rows, row => row.department, @columns, default_sort: "department")

  <data_table.Table
    table={@table}
    label="Usual amounts"
    empty="No order of this has been filled yet."
  >
    view cell(row, field) {
      match field {
        "usual" => "{amounts.in_packs(packing, row.usual)}"
        "limit" => if row.limit is some(limit) {
          {Unit.piece.counted(limit)}
        } else {
          <span class="muted">"Too few fills yet"</span>
        }
        "last_filled" => if row.last_filled is some(at) {
          {locale.date_time(at)}
        } else {
          <span class="muted">"Never"</span>
        }
        else => "{row.department}"
      }
    }
  </data_table.Table>
  if @table.page_count > 1 { <data_table.Footer table={@table}/> }
}
