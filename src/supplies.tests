import test_tabs { css }
import server/scenarios { TestClient, wait }
import ../share/units { Quantity }
import ../share/usual { Basis }
import ./account { joined, signed_in }
import ./habits
import ./main { play }
import ./ship { Ship, gloves, sizes }
import ./stock

with scenarios

test "the storekeeper lists a supply, after a mistake in its pack size" with test_tabs {
  play(() => {
    tab = signed_in("admin").open_tab("/supplies")
    expect tab.is_visible("The storekeeper hasn't listed any supplies yet.")
    tab.click("Add a supply")
    tab.type("Name", "Gauze")
    tab.type("Location", "Rack B")
    tab.type("Pieces per box", "0")
    tab.type("Boxes per carton", "24")
    tab.click("Add")
    expect tab.is_visible("Enter a whole number from 1 to 10,000.")
    tab.type("Pieces per box", "50")
    expect tab.is_visible("So a carton holds 1,200 pieces.")
    tab.click("Add")
    expect tab.is_visible("50 pieces to a box, 24 boxes to a carton · Rack B")
    tab.click("Supplies")
    expect tab.texts(css("tbody td")) == ["Gauze", "Rack B", "50", "24", "None"]
  })
}

test "the storekeeper corrects a supply, and retires it" with test_tabs {
  play(() => {
    admin = signed_in("admin")
    id = admin.send(Server.supplies.add(gloves))
    admin.send(Server.stock.receive(id, 2, none, 30))
    tab = admin.open_tab("/supplies/{id}")
    tab.click("Edit")
    tab.type("Pieces per box", "200")
    tab.click("They were listed wrong")
    tab.click("Save")
    tab.click("Retire")
    tab.click("Supplies")
    expect tab.texts(css("tbody td"))
      == ["Gloves Retired", "", "200", "10", "2 cartons + 30 pieces"]
  })
}

test "a corrected size keeps the counts on the shelf, and what was sent before" {
  play(() => {
    ship = Ship()
    gauze = ship.add_supply("Gauze")
    ship.sam.send(Server.stock.receive(gauze, none, 2, 30))
    id = ship.order(ship.ann, 2, :box, gauze)
    ship.sam.send(ship.filling(id))
    before = ship.sam.send(Server.supplies.one(gauze))
    expect before.listing.in_stock == 5_030

    larger = Details { ..before.details, pieces_per_box: 200 }
    seen = Seen.of(before.listing.stock)
    _ = ship.sam.send(
      Server.supplies.resize(gauze, seen, Edit.of(before.details, larger), :listed_wrong)
    )
    after = ship.sam.send(Server.supplies.one(gauze)).listing
    expect after.stock == Packs { cartons: 5, pieces: 30 } and after.in_stock == 10_030
    expect ship.card(id).pieces == 200 and ship.card(id).basis.usual() == 400
  })
}

test "two supplies can't have the same name" {
  play(() => {
    admin = signed_in("admin")
    _ = admin.send(Server.supplies.add(gloves))
    expect admin.send(Server.supplies.add(Details { ..gloves, name: " GLOVES" })) fails e
      and e.message == "There's already a supply with that name."
  })
}

test "a name that differs only by a doubled space, a line break or a zero-width space is taken" {
  name = each("Face  masks", "Face\nmasks", "Face \u{200b}masks", "Fa\u{200b}ce masks")
  play(() => {
    admin = signed_in("admin")
    _ = admin.send(Server.supplies.add(Details { ..gloves, name: "Face masks" }))
    expect admin.send(Server.supplies.add(Details { ..gloves, name })) fails e
      and e.message == "There's already a supply with that name."
  })
}

test "a supply that has a twin in older data can be moved, or renamed to anything free" {
  twin = Supply { name: "Face  masks", location: "", packing: gloves.packing() }
  var db = State {}
  db.supplies.insert("first", Supply { ..twin, name: "Face masks" })
  db.supplies.insert("twin", twin)
  expect relabeled(db, "twin", twin, Details { ..Details(twin), location: "Rack 2" })
    == Supply { ..twin, location: "Rack 2" }
  expect relabeled(db, "twin", twin, Details { ..gloves, name: "Old  masks" }).name == "Old masks"
  expect relabeled(db, "twin", twin, Details { ..gloves, name: "Face masks" }) fails _
}

test "crew can't list a supply" {
  play(() => {
    expect joined("ann").send(Server.supplies.add(gloves)) fails e and e.kind is :forbidden
  })
}

// ## Changing pack sizes

const first_stock = Packs { cartons: 4, boxes: 1, pieces: 7 }

// The ward always takes 2 boxes, and the lab 30 pieces.
fn ship_with_habits() -> Ship {
  ship = Ship()
  ship.fill_times(ship.ann, 5, 2, :box)
  ship.fill_times(ship.lee, 5, 30, :piece)
  ship.set_stock(first_stock)
  ship
}

fn basis_of(ship: Ship, who: TestClient) -> Basis {
  who.send(Server.habits.slip(ship.gloves)).basis
}

test "a corrected size keeps the counts, and each fill counts as what was ordered" {
  play(() => {
    ship = ship_with_habits()
    _ = ship.sam.send(ship.resizing(:listed_wrong, sizes(10)))
    listing = ship.sam.send(Server.supplies.one(ship.gloves)).listing
    expect listing.stock == first_stock and listing.in_stock == 417

    wards = basis_of(ship, ship.ann)
    expect wards.suggestion(sizes(10), Quantity { count: 2, unit: :box }) is none
    expect wards.usual() == 20 and basis_of(ship, ship.lee).usual() == 30
    expect ship.card(ship.order(ship.ann, 8, :box)).stage is :ready
    expect ship.card(ship.order(ship.ann, 9, :box)).stage is :held
  })
}

test "a change of size has to say which kind it is, and a change of name isn't asked"
    with test_tabs {
  play(() => {
    ship = ship_with_habits()
    unexplained = Edit.of(gloves, Details { ..gloves, pieces_per_box: 10 })
    expect ship.sam.send(Server.supplies.update(ship.gloves, unexplained)) fails e
      and e.message == "Say whether the sizes were listed wrong, or the packs have changed."

    tab = ship.sam.open_tab("/supplies/{ship.gloves}")
    tab.click("Edit")
    tab.type("Pieces per box", "10")
    expect not tab.is_checked("They were listed wrong")
      and not tab.is_checked("The packs have changed")
    tab.click("Save")
    expect ship.sam.send(Server.supplies.one(ship.gloves)).details == gloves

    // A choice is forgotten if the sizes are put back.
    tab.click("The packs have changed")
    tab.type("Pieces per box", "100")
    tab.type("Name", "Mitts")
    expect not tab.is_visible("The packs have changed")
    tab.click("Save")
    expect tab.texts(css("h1")) == ["Mitts"] and tab.count(css(".alert")) == 0
    expect ship.stock() == first_stock
  })
}

test "the stock is saved as it was shown, and a recount is suggested until there's been one"
    with test_tabs {
  (reason, field, size, shown, saved, usual) = each(
    (
      "They were listed wrong",
      "Pieces per box",
      "10",
      "4 cartons + 1 box + 7 pieces, which is 417 pieces in all",
      first_stock,
      20,
    ),
    (
      "The packs have changed",
      "Pieces per box",
      "50",
      "4,107 pieces, all counted as loose",
      Packs { pieces: 4_107 },
      200,
    ),
    (
      "The packs have changed",
      "Boxes per carton",
      "20",
      "41 boxes + 7 pieces, which is 4,107 pieces in all",
      Packs { boxes: 41, pieces: 7 },
      200,
    ),
  )

  play(() => {
    ship = ship_with_habits()
    tab = ship.sam.open_tab("/supplies/{ship.gloves}")
    tab.click("Edit")
    tab.type(field, size)
    tab.click(reason)
    expect tab.texts(css("dialog .notice")) == ["The stock will be {shown}."]
    tab.click("Save")
    expect ship.stock() == saved and basis_of(ship, ship.ann).usual() == usual
    expect tab.has_text(css(".alert"), "worth a recount")

    tab.type("Pieces counted", "5")
    tab.click("Save the count")
    expect tab.count(css(".alert")) == 0 and ship.stock() == Packs { ..saved, pieces: 5 }
    tab.click("Edit")
    tab.type(field, "3")
    expect not tab.is_checked(reason)
  })
}

test "a delivery that's entered meanwhile isn't repacked unread" with test_tabs {
  play(() => {
    ship = ship_with_habits()
    tab = ship.sam.open_tab("/supplies/{ship.gloves}")
    tab.click("Edit")
    tab.type("Pieces per box", "50")
    tab.click("The packs have changed")
    signed_in("admin").send(Server.stock.receive(ship.gloves, 1, none, none))
    wait(each(0s, 5s))
    tab.click("Save")
    expect ship.stock().cartons == 5 and tab.has_text(css("dialog .notice"), "5,107 pieces")
    tab.click("Save")
    expect ship.stock() == Packs { pieces: 5_107 }
  })
}

test "fills from before new packs keep their pieces when a size is corrected" {
  play(() => {
    ship = Ship()
    ship.fill_times(ship.ann, 2, 2, :box)
    _ = ship.sam.send(ship.resizing(:new_packs, sizes(50)))
    ship.fill_times(ship.ann, 3, 4, :box)
    _ = ship.sam.send(ship.resizing(:listed_wrong, sizes(60)))

    fills = basis_of(ship, ship.ann).recent.fills
    expect fills.map(fill => Int(fill.pieces)) == [200, 200, 240, 240, 240]
    expect ship.card(ship.order(ship.ann, 960, :piece)).stage is :ready
    expect ship.card(ship.order(ship.ann, 961, :piece)).stage is :held
    for card in fills[2..].map(fill => ship.card(fill.order_id)) {
      expect card.terms.quantity.text() == "4 boxes" and card.pieces == 200
    }
  })
}

test "new packs are refused if the store couldn't count the stock" {
  (packing, cartons, most) = each(
    (sizes(50), 100_000, Packs { pieces: 100_000_000 }),
    (sizes(100, 20), 10_000_000, Packs { boxes: 100_000_000 }),
  )

  play(() => {
    ship = Ship()
    ship.set_stock(Packs { cartons, boxes: 1 })
    expect ship.sam.send(ship.resizing(:new_packs, packing)) fails e
      and e.message == "That would be more than the store can count."
    ship.set_stock(Packs { cartons })
    _ = ship.sam.send(ship.resizing(:new_packs, packing))
    expect ship.stock() == most
  })
}
