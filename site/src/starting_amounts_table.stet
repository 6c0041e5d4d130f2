// One supply's starting amounts, for the ship and for each department.
import locale
import extra/data_table
import ../../share/units { Unit }
import ../../src/starting_amounts { Row, Target }
import ../../src/supplies { Listing }
import ./amounts
import ./starting_amount_dialogs { ClearAmountDialog, SetAmountDialog }

pub view StartingAmountsTable(rows: List<Row>, supply: Listing) {
  live columns = [
    data_table.column("department", "For", sortable: false, cell_class: "wrap"),
    data_table.column("amount", "Amount", has_data: false),
    data_table.column("set", "Set by", cell_class: "wrap", has_data: false),
    data_table.actions_column("Change or clear", width: 168),
  ]
  live table = data_table.table(rows, row => row.department_id else "ship", @columns)
  var setting: Row? = none
  var clearing: Row? = none

  <data_table.Table table={@table} label="Starting amounts">
    view cell(row, field) {
      match field {
        "department" => "{row.department else "The whole ship"}"
        "amount" => if row.amount is some(amount) {
          {
            amount.quantity.map(it => amounts.spelled_out(supply.packing, it))
              else Unit.piece.counted(amount.pieces)
          }
        } else {
          <span class="muted">"None"</span>
        }
        "set" => if row.amount is some(amount) {
          "{amount.set_by}, {locale.date_time(amount.set_at)}"
        }
        else => {
          verb = if row.amount is none { "Set" } else { "Change" }
          <button class="small" aria-label="{verb} for {whose(row)}" on.click={@setting = row}>
            {verb}
          </button>
          if row.amount is not none {
            " "
            <button
              class="small ghost"
              aria-label="Clear for {whose(row)}"
              on.click={@clearing = row}
            >
              "Clear"
            </button>
          }
        }
      }
    }
  </data_table.Table>
  if @table.page_count > 1 { <data_table.Footer table={@table}/> }
  if @setting is some(row) {
    <SetAmountDialog
      supply={supply}
      target={target(supply, row)}
      whose={whose(row)}
      on.save={@setting = none}
      on.close={@setting = none}
    />
  }
  if @clearing is some(row) {
    <ClearAmountDialog target={target(supply, row)} whose={whose(row)} on.close={@clearing = none}/>
  }
}

fn whose(row: Row) -> Text { row.department else "the whole ship" }

fn target(supply: Listing, row: Row) -> Target {
  Target { supply_id: supply.id, department_id: row.department_id }
}
