// Closed orders: a department's own, or for the storekeeper everyone's.
import locale
import extra/data_table { DataTable, FilterOption, Query }
import ../../src/account
import ../../src/history
import ../../src/order { Stage }
import ./layout { Shell }
import ./order_parts { OutcomeBadges, stage_label }

const closed_stages: List<Stage> = [:filled, :canceled, :turned_down]

view HistoryScreen(
  edit search: Text = "",
  edit filter: Text = "",
  edit sort: Text = "",
  edit page: Int = 1,
  edit page_size: Int = 25,
) at "/history" in Shell {
  live me = await Server.account.me()
  live found = await Server.history.page(Query {
    search: @search,
    filter: @filter,
    sort: @sort,
    page: @page,
    page_size: @page_size,
  })

  live query = Query {
    search: @search,
    filter: @filter,
    sort: @sort,
    page: @page,
    page_size: @page_size,
  }

  live outcomes =
    closed_stages.map(stage => FilterOption { value: stage.name, label: stage_label(stage) })
  live columns = [
    data_table.column("supply", "Supply", cell_class: "wrap"),
    data_table.column("department", "Department", sortable: false, hidden: not @me.keeps_store),
    data_table.column("quantity", "Ordered", sortable: false),
    data_table.column("pieces", "In pieces"),
    data_table.column("placed_by", "By", sortable: false),
    data_table.column("stage", "Outcome", sortable: false, options: @outcomes),
    data_table.column("closed", "Closed"),
  ]
  live table = data_table.table(
    @found.rows,
    row => row.id,
    @columns,
    @query,
    default_sort: "-closed",
    server_total: @found.total,
    is_loading: @found.query != @query,
    on.query: (@search, @filter, @sort, @page, @page_size) = value.parts(),
  )

  <title>"History"</title>
  <header>
    <hgroup>
      <h1>"History"</h1>
      <p>
        if @me.keeps_store {
          "Every department's closed orders."
        } else {
          "Your department's closed orders."
        }
      </p>
    </hgroup>
  </header>
  <DataTable table={@table} label="Closed orders" empty="No order has been closed yet.">
    view cell(row, field) {
      match field {
        "supply" => <a class="row-link" href="/orders/{row.id}">{row.supply}</a>
        "quantity" => <span>
          {row.quantity}
          if row.review is some(review) { " " <span class="badge">{review.name}</span> }
        </span>
        "stage" => <OutcomeBadges stage={row.stage} missing={row.missing}/>
        "closed" => "{locale.date_time(row.closed)}"
        else => "{@table.cell_text(row, field)}"
      }
    }
  </DataTable>
}
