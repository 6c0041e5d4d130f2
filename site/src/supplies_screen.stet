// The list of supplies. A storekeeper adds to it.
import icons { Icon }
import extra/data_table { Column, DataTable }
import ../../src/account
import ../../src/supplies { Listing }
import ./layout { Shell }
import ./supply_forms { NewSupplyDialog }

view SuppliesScreen() at "/supplies" in Shell {
  live me = await Server.account.me()
  live listings = await Server.supplies.list()
  live columns = [
    data_table.column("name", "Supply", cell_class: "wrap"),
    data_table.column("location", "Location"),
    data_table.column("packing.pieces_per_box", "Pieces per box"),
    data_table.column("packing.boxes_per_carton", "Boxes per carton"),
    data_table.column("in_stock", "In stock"),
    Column { ..data_table.actions_column("Order", width: 96), hidden: @me.department is none },
  ]
  live table = data_table.table(@listings, listing => listing.id, @columns)
  var is_adding = false

  <title>"Supplies"</title>
  <header>
    <hgroup><h1>"Supplies"</h1><p>"What the store carries, and how it's packed."</p></hgroup>
    if @me.keeps_store {
      <a class="button" href="/supplies/starting-amounts">"Starting amounts"</a>
      <button class="primary" on.click={@is_adding = true}>
        <Icon name={icons.plus}/>"Add a supply"
      </button>
    }
  </header>
  <DataTable
    table={@table}
    label="Supplies"
    empty="The storekeeper hasn't listed any supplies yet."
  >
    view cell(listing, field) {
      match field {
        "name" => <SupplyName listing={listing} is_link={@me.keeps_store}/>
        "in_stock" => if listing.in_stock == 0 {
          <span class.danger={not listing.is_retired}>"None"</span>
        } else {
          {listing.stock.text()}
        }
        "actions" => if @me.department is not none and not listing.is_retired {
          <a class="button small" href="/new/{listing.id}" aria-label="Order {listing.name}">
            "Order"
          </a>
        }
        else => "{@table.cell_text(listing, field)}"
      }
    }
  </DataTable>
  if @is_adding { <NewSupplyDialog on.close={@is_adding = false}/> }
}

view SupplyName(listing: Listing, is_link: Bool) {
  if is_link {
    <a class="row-link" href="/supplies/{listing.id}">{listing.name}</a>
  } else {
    <strong>{listing.name}</strong>
  }
  if listing.is_retired { " " <span class="badge">"Retired"</span> }
}
