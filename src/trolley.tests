import calls { Edit }
import test_tabs { BrowserTab, css }
import server/scenarios { wait }
import ../share/units { Packs }
import ./main { play }
import ./ship { Ship }
import ./supplies { Details }

with scenarios, test_tabs

fn wards_turns(ship: Ship) -> List<Turn> {
  ship.sam.send(Server.trolley.of_department(ship.ward)).map(item => item.turn)
}

fn filling(packs: Packs, opens_carton: Bool = false, opens_box: Bool = false) -> Turn {
  :fill(Pick { packs, opens_carton, opens_box })
}

// On paper the lab's line comes first, and opens the carton.
test "each line allows for those above it, but not for another department's" {
  play(() => {
    ship = Ship()
    expect wards_turns(ship) == []
    _ = ship.order(ship.lee, 1, :box)
    _ = (ship.order(ship.ann, 2, :box), ship.order(ship.bo, 3, :box))
    expect wards_turns(ship)
      == [filling(Packs { boxes: 2 }, opens_carton: true), filling(Packs { boxes: 3 })]
    expect ship.lee.send(Server.trolley.of_department(ship.lab)) fails e and e.kind is :forbidden
  })
}

test "a line that's short keeps back the later ones of its supply, and no others" {
  play(() => {
    ship = Ship()
    masks = ship.add_supply("Masks", "Rack B")
    ship.set_stock(Packs { boxes: 3 })
    _ = ship.order(ship.ann, 5, :carton, masks)
    for count in [2, 2, 1] { _ = ship.order(ship.ann, count, :box) }
    expect wards_turns(ship)
      == [filling(Packs { boxes: 2 }), :short(100), :behind_short, filling(Packs { cartons: 5 })]
  })
}

test "a line that the fills above it will hold takes no stock, and a held order isn't a line" {
  play(() => {
    ship = Ship()
    ship.fill_times(ship.ann, 4, 10, :piece)
    ship.set_stock(Packs { pieces: 110 })
    for count in [10, 100, 40] { _ = ship.order(ship.ann, count, :piece) }
    expect wards_turns(ship)
      == [filling(Packs { pieces: 10 }), :held, filling(Packs { pieces: 40 })]

    // One that would be short as well counts as short.
    ship.set_stock(Packs { pieces: 109 })
    expect wards_turns(ship) == [filling(Packs { pieces: 10 }), :short(1), :behind_short]

    ship.fill_pieces(ship.ann, [10])
    expect wards_turns(ship) == [filling(Packs { pieces: 10 }), filling(Packs { pieces: 40 })]
  })
}

// ## On the screen

// Gloves are in Rack 1, masks in Rack 2 and syringes in Rack 3, with five cartons of each. This
// returns the ids of the masks and the syringes too.
fn stocked_ship() -> (Ship, Text, Text) {
  ship = Ship()
  racked = Edit.of(supplies.gloves, Details { ..supplies.gloves, location: "Rack 1" })
  _ = ship.sam.send(Server.supplies.update(ship.gloves, racked))
  ship.set_stock(Packs { cartons: 5 })
  (masks, syringes) = (ship.add_supply("Masks", "Rack 2"), ship.add_supply("Syringes", "Rack 3"))
  (ship, masks, syringes)
}

const ask = "Mark all filled for Ward"

fn open_question(ship: Ship) -> BrowserTab {
  tab = ship.sam.open_tab("/picking")
  tab.click(ask)
  tab
}

fn question(tab: BrowserTab) -> List<Text> {
  tab.texts(css(".supply, .packs strong, .opening, .caution"))
}

fn is_told(tab: BrowserTab, text: Str) -> Bool { tab.texts(css(".toast")) == ["{text} ×"] }

fn stages(ship: Ship, ids: [Text]) -> Text { ids.map(id => ship.card(id).stage.name).join(" ") }

test "a department's lines are filled after one question, and backing out changes nothing" {
  play(() => {
    (ship, masks, _) = stocked_ship()
    wards_masks = ship.order(ship.ann, 1, :carton, masks)
    ids = [ship.order(ship.ann, 2, :box), wards_masks, ship.order(ship.lee, 1, :box)]
    tab = ship.sam.open_tab("/picking")
    expect tab.texts(css("section > header")) == ["Lab", "Ward Mark all filled"]
    tab.click(ask)
    expect question(tab) == ["Gloves", "2 boxes", "Open a carton.", "Masks", "1 carton"]
    tab.click("Back to the pick list")
    expect stages(ship, ids) == "ready ready ready" and ship.stock() == Packs { cartons: 5 }

    tab.click(ask)
    tab.click("Mark 2 filled")
    expect is_told(tab, "Ward: 2 orders were filled, and 0 are still open.")
    expect tab.address() == "/picking" and tab.texts(css("h2")) == ["Lab"]
    expect stages(ship, ids) == "filled filled ready"
    expect ship.stock() == Packs { cartons: 4, boxes: 8 }
    expect ship.sam.send(Server.supplies.one(masks)).listing.stock == Packs { cartons: 4 }
    expect ids[..2].all(id => ship.card(id).trail[1].name == "Sam")

    // The lab's pick has changed, but by Sam's own fills, so it takes no second press.
    tab.click("Mark filled: Gloves for Lab")
    expect ship.stock() == Packs { cartons: 4, boxes: 7 }
  })
}

test "only the first line opens a pack, and the fills count in the question's order" {
  play(() => {
    (ship, _, _) = stocked_ship()
    _ = (ship.order(ship.ann, 10, :piece), ship.order(ship.ann, 30, :piece))
    tab = open_question(ship)
    expect question(tab)
      == ["Gloves", "10 pieces", "Open a carton, and one of its boxes.", "Gloves", "30 pieces"]
    tab.click("Mark 2 filled")
    expect ship.stock() == Packs { cartons: 4, boxes: 9, pieces: 60 }
    form = ship.ann.open_tab("/new/{ship.gloves}")
    expect form.texts(css(".fills .number")) == ["10", "30"]
  })
}

test "the question says which lines are left open for lack of stock, and the others go ahead" {
  play(() => {
    (ship, masks, _) = stocked_ship()
    ship.set_stock(Packs { boxes: 3 })
    ids = [2, 2, 1].map(count => ship.order(ship.ann, count, :box))
      + [ship.order(ship.ann, 1, :box, masks)]
    tab = open_question(ship)
    expect question(tab) == [
      "Gloves",
      "2 boxes",
      "There isn't enough for every order of this.",
      "Gloves",
      "Left open for lack of stock. It would be 100 pieces short.",
      "Gloves",
      "Left open for lack of stock. A line above is waiting for the same supply.",
      "Masks",
      "1 box",
      "Open a carton.",
    ]

    tab.click("Mark 2 filled, and leave 2 open")
    expect is_told(tab, "Ward: 2 orders were filled, and 2 are still open.")
    expect stages(ship, ids) == "filled ready ready filled" and ship.stock() == Packs { boxes: 1 }
  })
}

test "if no line can be filled there's nothing to accept" {
  play(() => {
    (ship, _, _) = stocked_ship()
    ship.set_stock(Packs {})
    _ = (ship.order(ship.ann, 1, :box), ship.order(ship.ann, 2, :box))
    tab = open_question(ship)
    expect tab.texts(css("h1")) == ["None of these can be filled for Ward"]
    expect tab.texts(css("main button")) == ["Back to the pick list"]

    tab.visit("/picking/{ship.lab}")
    expect tab.texts(css("h1")) == ["There's nothing to pick for this department."]
    expect ship.ann.open_tab("/picking/{ship.ward}").is_visible("Only the storekeeper can do that.")
  })
}

test "the question has the pick list's cautions, which don't stop a fill" {
  play(() => {
    (ship, masks, _) = stocked_ship()
    ship.fill_pieces(ship.ann, [10])
    ids = [ship.order(ship.ann, 1, :carton), ship.order(ship.ann, 1, :box, masks)]
    _ = ship.order(ship.lee, 5, :carton, masks)
    tab = open_question(ship)
    expect tab.texts(css(".caution")) == [
      "That's 100 times their usual, with too few fills to hold it.",
      "There isn't enough for every order of this.",
    ]

    tab.click("Mark 2 filled")
    expect stages(ship, ids) == "filled filled"
  })
}

test "a line that the fills above it will hold is left open, and the rest go ahead" {
  play(() => {
    (ship, _, _) = stocked_ship()
    ship.fill_times(ship.ann, 4, 10, :piece)
    ids = [10, 100, 40].map(count => ship.order(ship.ann, count, :piece))
    tab = open_question(ship)
    expect tab.texts(css("li:nth-child(2) .caution")) == [
      "That's 10 times their usual, with too few fills to hold it.",
      "Left open. After the lines above, it's over 4 times their usual, and will be held.",
    ]

    tab.click("Mark 2 filled, and leave 1 open")
    expect is_told(tab, "Ward: 2 orders were filled, and 1 is still open.")
    expect stages(ship, ids) == "filled held filled"
  })
}

test "500 lines are filled once each, even after two presses" {
  set_time_limit(5m)
  play(() => {
    (ship, _, _) = stocked_ship()
    for _ in 0..500 { _ = ship.order(ship.ann, 1, :piece) }
    tab = open_question(ship)
    tab.double_click("Mark 500 filled")
    wait(1s)
    expect is_told(tab, "Ward: 500 orders were filled, and 0 are still open.")
    expect ship.stock() == Packs { cartons: 4, boxes: 5 }
  })
}

test "the button and its question fit a phone, and the button isn't printed" {
  play(() => {
    (ship, _, _) = stocked_ship()
    long = ship.add_supply("Polyisoprene".repeat(8), "Rack 4")
    _ = (ship.order(ship.ann, 1_234, :piece), ship.order(ship.ann, 6, :carton, long))
    tab = ship.sam.open_tab("/picking")
    tab.set_printing(true)
    expect tab.texts(css("main button")) == [] and tab.texts(css("h2")) == ["Ward"]
    tab.set_printing(false)

    tab.resize(320, 640)
    expect not tab.overflows_horizontally(css("html"))
    tab.click(ask)
    expect not tab.overflows_horizontally(css("html"))
    expect not tab.overflows_horizontally(css("li:first-child .plan small"))
    tab.click("Mark 1 filled, and leave 1 open")
    expect is_told(tab, "Ward: 1 order was filled, and 1 is still open.")
  })
}
