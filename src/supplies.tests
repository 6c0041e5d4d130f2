import test_tabs { css }
import server/scenarios { TestClient }
import ../share/units { Quantity }
import ../share/usual { Recent }
import ./account { joined, signed_in }
import ./habits
import ./main { play }
import ./ship { Ship }
import ./stock

with scenarios

pub const gloves = Details { name: "Gloves", pieces_per_box: 100, boxes_per_carton: 10 }

test "the storekeeper lists a supply, after a mistake in its pack size" with test_tabs {
  play(() => {
    tab = signed_in("admin").open_tab("/supplies")
    expect tab.is_visible("The storekeeper hasn't listed any supplies yet.")
    tab.click("Add a supply")
    tab.type("Name", "Gauze")
    tab.type("Location", "Rack B")
    tab.type("Pieces per box", "0")
    tab.type("Boxes per carton", "24")
    tab.click("Add")
    expect tab.is_visible("Enter a whole number from 1 to 10,000.")
    tab.type("Pieces per box", "50")
    expect tab.is_visible("So a carton holds 1,200 pieces.")
    tab.click("Add")
    expect tab.is_visible("50 pieces to a box, 24 boxes to a carton · Rack B")
    tab.click("Supplies")
    expect tab.texts(css("tbody td")) == ["Gauze", "Rack B", "50", "24", "None"]
  })
}

test "the storekeeper corrects a supply, and retires it" with test_tabs {
  play(() => {
    admin = signed_in("admin")
    id = admin.send(Server.supplies.add(gloves))
    admin.send(Server.stock.receive(id, 2, none, 30))
    tab = admin.open_tab("/supplies/{id}")
    tab.click("Edit")
    tab.type("Pieces per box", "200")
    tab.click("Save")
    tab.click("Retire")
    tab.click("Supplies")
    expect tab.texts(css("tbody td"))
      == ["Gloves Retired", "", "200", "10", "2 cartons + 30 pieces"]
  })
}

test "new pack sizes keep the counts on the shelf, and what was sent before" {
  play(() => {
    ship = Ship()
    gauze = ship.add_supply("Gauze")
    ship.sam.send(Server.stock.receive(gauze, none, 2, 30))
    id = ship.order(ship.ann, 2, :box, gauze)
    ship.sam.send(ship.filling(id))
    before = ship.sam.send(Server.supplies.one(gauze))
    expect before.listing.in_stock == 5_030

    larger = Details { ..before.details, pieces_per_box: 200 }
    _ = ship.sam.send(Server.supplies.update(gauze, Edit.of(before.details, larger)))
    after = ship.sam.send(Server.supplies.one(gauze)).listing
    expect after.stock == Packs { cartons: 5, pieces: 30 } and after.in_stock == 10_030
    expect ship.card(id).pieces == 200 and ship.card(id).recent.usual() == 200
  })
}

test "two supplies can't have the same name" {
  play(() => {
    admin = signed_in("admin")
    _ = admin.send(Server.supplies.add(gloves))
    expect admin.send(Server.supplies.add(Details { ..gloves, name: " GLOVES" })) fails e
      and e.message == "There's already a supply with that name."
  })
}

test "crew can't list a supply" {
  play(() => {
    expect joined("ann").send(Server.supplies.add(gloves)) fails e and e.kind is :forbidden
  })
}

// ## Changing pack sizes

const first_stock = Packs { cartons: 4, boxes: 1, pieces: 7 }

// The ward always takes 2 boxes, and the lab 30 pieces.
fn ship_with_habits() -> Ship {
  ship = Ship()
  ship.fill_times(ship.ann, 5, 2, :box)
  ship.fill_times(ship.lee, 5, 30, :piece)
  ship.set_stock(first_stock)
  ship
}

fn sizes(pieces_per_box: PackSize, boxes_per_carton: PackSize = 10) -> Packing {
  Packing { pieces_per_box, boxes_per_carton }
}

fn recent_of(ship: Ship, who: TestClient) -> Recent {
  who.send(Server.habits.slip(ship.gloves)).recent
}

test "a corrected size keeps the counts, and each fill counts as what was ordered" {
  play(() => {
    ship = ship_with_habits()
    _ = ship.sam.send(ship.resizing(sizes(10)))
    listing = ship.sam.send(Server.supplies.one(ship.gloves)).listing
    expect listing.stock == first_stock and listing.in_stock == 417

    wards = recent_of(ship, ship.ann)
    expect wards.suggestion(sizes(10), Quantity { count: 2, unit: :box }) is none
    expect wards.usual() == 20 and recent_of(ship, ship.lee).usual() == 30
    expect ship.card(ship.order(ship.ann, 8, :box)).stage is :ready
    expect ship.card(ship.order(ship.ann, 9, :box)).stage is :held
  })
}
