// The supplies that still need a starting amount for the ship, to be set one after another.
import extra/data_table { DataTable }
import widgets/toasts
import ../../src/starting_amounts { Target }
import ../../src/supplies { Listing }
import ./layout { Shell }
import ./starting_amount_dialogs { SetAmountDialog }

view UnsetSuppliesScreen() at "/supplies/starting-amounts" in Shell {
  live listings = await Server.starting_amounts.unset()
  live columns = [
    data_table.column("name", "Supply", cell_class: "wrap"),
    data_table.column("location", "Location"),
    data_table.column("packing.pieces_per_box", "Pieces per box"),
    data_table.column("packing.boxes_per_carton", "Boxes per carton"),
    data_table.actions_column("Set", width: 96),
  ]
  live table = data_table.table(@listings, listing => listing.id, @columns)

  // The one that's being set, and those that were listed below it. It stays in the dialog even if
  // someone else takes it off the list, so that what's typed can't go to another supply.
  var setting: Listing? = none
  var later_ids: List<Text> = []
  live by_id = Map.of(@listings, listing => (listing.id, listing))
  live next = @later_ids.filter_map(id => @by_id.get(id)).first()

  fn begin(listing: Listing, ids: List<Text>) {
    @setting = listing
    @later_ids = if ids.find(listing.id) is some(at) { ids[at + 1..] } else { [] }
  }

  fn go_on(saved: Listing) {
    toasts.show("{saved.name} has a starting amount.", kind: :success)
    if @next is some(listing) { begin(listing, @later_ids) } else { @setting = none }
  }

  <title>"Starting amounts"</title>
  <header>
    <hgroup>
      <h1>"Starting amounts"</h1>
      <p>"These supplies have none for the whole ship. Set roughly what one order should be."</p>
    </hgroup>
  </header>
  <DataTable
    table={@table}
    label="Supplies with no starting amount"
    empty="No supply is waiting for one."
  >
    view cell(listing, field) {
      if field == "actions" {
        <button
          class="small"
          aria-label="Set {listing.name}"
          on.click={begin(listing, @table.matching_rows().map(row => copy row.id))}
        >
          "Set"
        </button>
      } else {
        "{@table.cell_text(listing, field)}"
      }
    }
  </DataTable>
  if @setting is some(listing) {
    <SetAmountDialog
      key={listing.id}
      supply={@by_id.get(listing.id) else listing}
      target={Target { supply_id: listing.id }}
      whose="the whole ship"
      has_next={@next is not none}
      on.save={go_on(listing)}
      on.close={@setting = none}
    />
  }
}
