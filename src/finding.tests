// Finding a supply by its name, under "New order".
import test_tabs { BrowserTab, css }
import server/scenarios { wait }
import ./main { play }
import ./ship { Ship }
import ./supplies

with scenarios, test_tabs

// The ward has had each of these, and the last of them most recently.
fn supply_ward(ship: Ship, ids: [Text]) {
  for id in ids {
    ship.sam.send(ship.filling(ship.order(ship.ann, 1, :box, id)))
    wait(1s)
  }
}

fn opened_by(tab: BrowserTab, typed: Str) -> Text {
  tab.type("Find a supply", typed)
  tab.press("enter")
  name = tab.texts(css("h1")).join("")
  tab.click("New order")
  name
}

test "Enter opens the supply that was typed, and not a longer one that was filled later" {
  play(() => {
    ship = Ship()
    _ = ship.add_supply("Gloves S")
    supply_ward(
      ship,
      ["Syringe 5 ml", "Syringe 50 ml", "Gloves M"].map(name => ship.add_supply(name)),
    )
    tab = ship.ann.open_tab("/new")
    for typed in ["Syringe 5 ml", "syringe  5 ML", "5 syringe"] {
      expect opened_by(tab, typed) == "Syringe 5 ml"
    }

    expect opened_by(tab, "syringe") == "Syringe 50 ml"
    expect opened_by(tab, "gloves s") == "Gloves S"
    expect opened_by(tab, "gloves") == "Gloves"

    tab.type("Find a supply", "gloves s")
    expect tab.texts(css("[role=option]")) == ["Gloves S", "Gloves M", "Gloves"]
    expect tab.texts(css(".tiles strong"))
      == ["Gloves M", "Syringe 50 ml", "Syringe 5 ml", "Gloves", "Gloves S"]
  })
}

test "a whole name comes first whatever its spacing, and its accents tell it from another" {
  play(() => {
    ship = Ship()
    names = ["Tube 5 ml", "Tube 5 ml sterile", "Gloves S", "Crepe", "Crêpe"]
    supply_ward(ship, names.map(name => ship.add_supply(name)))
    tab = ship.ann.open_tab("/new")
    expect opened_by(tab, " tube 5 ml ") == "Tube 5 ml"
    expect opened_by(tab, "glove s") == "Gloves S"
    expect opened_by(tab, "CREPE") == "Crepe"
    for typed in ["CRÊPE", "cre\u{302}pe"] { expect opened_by(tab, typed) == "Crêpe" }
  })
}

test "a whole name is found behind more matches than are listed, unless it's retired" {
  play(() => {
    ship = Ship()
    for size in 0..50 { _ = ship.add_supply("Adhesive tape {size}") }
    tape = ship.add_supply("Tape")
    tab = ship.ann.open_tab("/new")
    expect opened_by(tab, "tape") == "Tape"
    ship.sam.send(Server.supplies.set_retired(tape, true))
    wait(5s)
    expect opened_by(tab, "tape") == "Adhesive tape 0"
  })
}

test "there are 16 tiles at most, and a supply that has none is still found by its name" {
  play(() => {
    ship = Ship()
    for size in 1..=15 { _ = ship.add_supply("Tape {size}") }
    (tab, tiles) = (ship.ann.open_tab("/new"), css(".tiles strong"))
    expect tab.count(tiles) == 16 and not tab.is_visible("See all the supplies")

    _ = ship.add_supply("Zinc")
    wait(5s)
    expect tab.count(tiles) == 16 and not tab.texts(tiles).has("Zinc")
    expect tab.is_visible("See all the supplies") and opened_by(tab, "zinc") == "Zinc"
  })
}
