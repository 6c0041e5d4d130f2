import tasks
import test_tabs { BrowserTab, css }
import server/scenarios { TestClient, kill, start, wait }
import ../share/resizing { Reason }
import ../share/units { Count, Unit }
import ./account { signed_in }
import ./departments
import ./habits
import ./main { play }
import ./order { Stage }
import ./ordering
import ./people { invited }
import ./screens { enter }
import ./ship { Ship, sizes }

with scenarios

fn stage_of(ship: Ship, who: TestClient, count: Count, unit: Unit) -> Stage {
  ship.card(ship.order(who, count, unit)).stage
}

fn expect_limit(ship: Ship, who: TestClient, pieces: Count) {
  expect stage_of(ship, who, pieces, :piece) is :ready
  expect stage_of(ship, who, pieces + 1, :piece) is :held
}

// How many orders the change would hold, and how many it would release.
fn effect(ship: Ship, quantity: Quantity?, department_id: Text? = none) -> (Int, Int) {
  outlook = ship.outlook(quantity, department_id)
  (outlook.holds, outlook.releases)
}

const ten_pieces = Quantity { count: 10, unit: :piece }
const two_boxes = Quantity { count: 2, unit: :box }

test "the ship's amount holds a first order in any department, and only of that supply" {
  play(() => {
    ship = Ship()
    masks = ship.add_supply("Masks")
    ship.start_at(10, :piece)
    id = ship.order(ship.ann, 10, :carton)
    expect ship.card(id).stage is :held
    ship.bo.send(ship.confirming(id))
    expect ship.card(id).stage is :ready
    expect_limit(ship, ship.ann, 40)

    (cy, _) = invited("Cy", :crew, ship.sam.send(Server.departments.add("Galley")))
    expect_limit(ship, cy, 40)
    expect ship.card(ship.order(ship.ann, 10, :carton, masks)).stage is :ready
  })
}

test "a department's own amount comes before the ship's, until it's cleared" {
  play(() => {
    ship = Ship()
    ship.start_at(10, :piece)
    ship.start_at(2, :box, ship.lab)
    eight = ship.order(ship.lee, 8, :box)
    expect ship.card(eight).stage is :ready and stage_of(ship, ship.lee, 9, :box) is :held
    expect stage_of(ship, ship.ann, 1, :box) is :held
    expect effect(ship, Quantity { count: 1, unit: :piece }) == (0, 0)

    expect ship.outlook(none, ship.lab) == Outlook { was: 200, pieces: none, holds: 1, releases: 0 }
    ship.sam.send(ship.clearing(ship.lab))
    expect ship.card(eight).stage is :held
  })
}

test "crew can't set or clear any amount, or ask what that would do, and an admin can" {
  play(() => {
    ship = Ship()
    for department_id in [none, some(ship.ward), some(ship.lab)] {
      ship.start_at(2, :box, department_id)
      asking = Server.starting_amounts.outlook(ship.target(department_id), none)
      expect ship.ann.send(asking) fails e and e.kind is :forbidden
      for call in [ship.starting(ten_pieces, department_id), ship.clearing(department_id)] {
        expect ship.ann.send(call) fails e and e.kind is :forbidden
      }

      signed_in("admin").send(ship.starting(ten_pieces, department_id))
      expect ship.outlook(none, department_id).was == 10
    }
  })
}

test "an amount is only for a real supply and a real department" {
  play(() => {
    ship = Ship()
    seen = Seen.of(ship.outlook(ten_pieces))
    for target in [Target { supply_id: "cake" }, ship.target("galley"), ship.target(whole_ship)] {
      expect ship.sam.send(Server.starting_amounts.set(target, seen, ten_pieces)) fails e
        and e.kind is :not_found
    }
  })
}

test "fills replace the stand-ins one by one, and after five the amount doesn't matter" {
  afterwards = each(some(ten_pieces), some(Quantity { count: 5, unit: :carton }), none)
  play(() => {
    ship = Ship()
    ship.start_at(10, :piece)
    for (pieces, usual) in [(30, 10), (35, 10), (40, 30), (100, 35), (120, 40)] {
      ship.fill_pieces(ship.ann, [pieces])
      expect ship.ann.send(Server.habits.slip(ship.gloves)).basis.usual() == usual
    }

    ship.sam.send(if afterwards is some(it) { ship.starting(it) } else { ship.clearing() })
    expect_limit(ship, ship.ann, 160)
  })
}

test "an amount holds and releases waiting orders, but not one that was over it or is confirmed" {
  play(() => {
    ship = Ship()
    five = ship.order(ship.ann, 5, :box)
    expect ship.card(five).stage is :ready and effect(ship, ten_pieces) == (1, 0)
    ship.start_at(10, :piece)
    six = ship.order(ship.ann, 6, :box)
    expect ship.card(five).stage is :held and ship.card(six).stage is :held

    expect effect(ship, two_boxes) == (0, 1)
    ship.start_at(2, :box)
    expect ship.card(five).stage is :ready and ship.card(six).stage is :held
    ship.sam.send(ship.clearing())
    expect ship.card(five).stage is :ready and ship.card(six).stage is :held

    ship.bo.send(ship.confirming(six))
    expect effect(ship, ten_pieces) == (1, 0)
    ship.start_at(10, :piece)
    expect ship.card(five).stage is :held and ship.card(six).stage is :ready
  })
}

test "when an amount races a fill that it would hold, only one of them is saved" {
  play(() => simulate(only: [], () => {
    ship = Ship()
    id = ship.order(ship.ann, 5, :box)
    storekeepers = [signed_in("admin"), copy ship.sam]
    presses = [ship.starting(ten_pieces), ship.filling(id)]
    are_saved = tasks.map_index(2, i => storekeepers[i].post_call(presses[i]).status() == 200)
    expect are_saved[0] != are_saved[1]
    expect ship.card(id).stage == if are_saved[0] { :held } else { :filled }
    expect (ship.outlook(none).was is not none) == are_saved[0]
  }))
}

// ## Pack sizes

test "after a correction, an amount counts as its number and unit, and other supplies' stay" {
  play(() => {
    ship = Ship()
    masks = Target { supply_id: ship.add_supply("Masks") }
    ship.start_at(2, :box, supply_id: masks.supply_id)
    ship.start_at(2, :box)
    ship.start_at(100, :piece, ship.lab)
    _ = ship.sam.send(ship.resizing(:listed_wrong, sizes(10)))
    expect_limit(ship, ship.ann, 80)
    expect_limit(ship, ship.lee, 400)
    expect ship.sam.send(Server.starting_amounts.outlook(masks, none)).was == 200
  })
}

test "an amount keeps its pieces through new packs, and through any correction after those" {
  play(() => {
    ship = Ship()
    ship.start_at(2, :box)
    _ = ship.sam.send(ship.resizing(:new_packs, sizes(50)))
    expect ship.outlook(none).was == 200
    ship.start_at(4, :box, ship.lab)
    _ = ship.sam.send(ship.resizing(:listed_wrong, sizes(60)))
    expect_limit(ship, ship.ann, 800)
    expect_limit(ship, ship.lee, 960)
  })
}

test "an amount isn't saved from a screen that shows old pack sizes" {
  play(() => {
    ship = Ship()
    setting = ship.starting(two_boxes)
    _ = ship.sam.send(ship.resizing(:listed_wrong, sizes(10)))
    expect ship.sam.send(setting) fails e and e.message == has_changed
    expect ship.outlook(none).was is none
  })
}

// ## The supply's screen

fn notice(tab: BrowserTab) -> Text { tab.texts(css("dialog .notice")).join(" ") }

fn amounts(tab: BrowserTab) -> List<Text> { tab.texts(css("#starting td:nth-child(2)")) }

fn usage(tab: BrowserTab) -> List<Text> { tab.texts(css("#usage td:not(:last-child)")) }

test "the storekeeper sets, changes and clears amounts, and is told first what each will do"
    with test_tabs {
  play(() => {
    ship = Ship()
    _ = (ship.order(ship.lee, 8, :box), ship.order(ship.ann, 1, :box))
    tab = ship.sam.open_tab("/supplies/{ship.gloves}")
    expect tab.texts(css("#starting td:first-child")) == ["The whole ship", "Lab", "Ward"]
    expect amounts(tab) == ["None", "None", "None"] and usage(tab).is_empty()

    tab.click("Set for Ward")
    enter(tab, "7", "cartons")
    tab.press("escape")
    tab.click("Set for Lab")
    expect tab.value("How many") == "" and tab.count(css(".units :checked")) == 0
    enter(tab, "1", "boxes")
    expect notice(tab) == "That's 100 pieces. Saving it will hold 1 open order and release 0."
    tab.click("Save")
    expect usage(tab) == ["Lab", "1 box (100 pieces)", "400 pieces"]

    tab.click("Change for Lab")
    expect tab.value("How many") == "" and tab.count(css(".units :checked")) == 0
    enter(tab, "2", "boxes")
    expect notice(tab) == "That's 200 pieces. Saving it will hold 0 open orders and release 1."
    tab.click("Save")
    tab.click("Set for the whole ship")
    enter(tab, "10", "pieces")
    expect notice(tab) == "That's 10 pieces. Saving it will hold 1 open order and release 0."
    tab.click("Save")
    expect amounts(tab) == ["10 pieces", "2 boxes (200 pieces)", "None"]
    expect usage(tab)
      == ["Lab", "2 boxes (200 pieces)", "800 pieces", "Ward", "10 pieces", "40 pieces"]

    tab.click("Clear for Lab")
    expect notice(tab) == "Clearing it will hold 1 open order and release 0."
    tab.click("Clear it")
    expect amounts(tab) == ["10 pieces", "None", "None"] and tab.count(css("dialog")) == 0
    expect usage(tab) == ["Lab", "10 pieces", "40 pieces", "Ward", "10 pieces", "40 pieces"]
  })
}

test "each amount lasts through a restart, with who set it and when" with test_tabs {
  play(() => {
    ship = Ship()
    ship.start_at(2, :box)
    wait(3h)
    signed_in("admin").send(ship.starting(ten_pieces, ship.ward))
    saved = ship.sam.send(Server.starting_amounts.of_supply(ship.gloves))
    kill()
    start([])
    expect ship.sam.send(Server.starting_amounts.of_supply(ship.gloves)) == saved
    tab = ship.sam.open_tab("/supplies/{ship.gloves}")
    expect amounts(tab) == ["2 boxes (200 pieces)", "None", "10 pieces"]
    expect tab.texts(css("#starting td:nth-child(3)"))
      == ["Sam, Mar 1, 2027, 9:00 AM", "", "Admin, Mar 1, 2027, 12:00 PM"]
  })
}

test "an amount is shown in its packs after a correction, and in pieces after new packs"
    with test_tabs {
  (reason, box, shown) =
    each((Reason.listed_wrong, 10, "2 boxes (20 pieces)"), (Reason.new_packs, 50, "200 pieces"))
  play(() => {
    ship = Ship()
    ship.start_at(2, :box)
    _ = ship.sam.send(ship.resizing(reason, sizes(box)))
    expect amounts(ship.sam.open_tab("/supplies/{ship.gloves}"))[0] == shown
  })
}

// The screen may or may not have caught up by the time of the press.
test "a change is stopped once if it would now hold more than the storekeeper read" with test_tabs {
  (is_clearing, delay) = (each(true, false), each(0s, 5s))
  play(() => {
    ship = Ship()
    ship.start_at(10, :piece)
    ship.start_at(2, :box, ship.lab)
    tab = ship.sam.open_tab("/supplies/{ship.gloves}")
    tab.click(if is_clearing { "Clear for Lab" } else { "Change for Lab" })
    if not is_clearing { enter(tab, "1", "boxes") }
    expect notice(tab).contains("hold 0")
    placing =
      Server.ordering.place(ship.gloves, Seen.of(sizes(100)), Quantity { count: 8, unit: :box }, "")
    id = ship.lee.send(placing)
    wait(delay)
    button = if is_clearing { "Clear it" } else { "Save" }
    tab.click(button)
    expect ship.card(id).stage is :ready and notice(tab).contains("hold 1")
    tab.click(button)
    expect ship.card(id).stage is :held
  })
}

test "an amount can't be saved until what it will do has been shown" with test_tabs {
  play(() => {
    ship = Ship()
    tab = ship.sam.open_tab("/supplies/{ship.gloves}")
    tab.click("Set for Ward")
    enter(tab, "1", "boxes")
    tab.set_network(:late_request(2s), only: "outlook")
    tab.type("How many", "12")
    expect notice(tab).starts_with("You'll see here") and tab.is_disabled("Save")
    tab.set_network(:ok)
    wait(5s)
    expect notice(tab).starts_with("That's 1,200 pieces.")
    tab.click("Save")
    expect amounts(tab)[2] == "12 boxes (1,200 pieces)"
  })
}

// ## The list of supplies with no amount for the ship

fn listed(tab: BrowserTab) -> List<Text> { tab.texts(css("tbody td:first-child")) }

fn ships_pieces(ship: Ship, supply_id: Str) -> Pieces? {
  ship.sam.send(Server.starting_amounts.of_supply(supply_id))[0].amount?.pieces
}

test "the storekeeper's list has the supplies with no amount for the ship, and refuses a bad one"
    with test_tabs {
  play(() => {
    ship = Ship()
    (masks, _) = (ship.add_supply("Masks"), ship.add_supply("Syringes"))
    ship.sam.send(Server.supplies.set_retired(ship.add_supply("Gauze"), true))
    ship.start_at(10, :piece)
    ship.start_at(2, :box, ship.lab, masks)
    tab = ship.sam.open_tab("/supplies")
    tab.click("Starting amounts")
    expect listed(tab) == ["Masks", "Syringes"]

    tab.click("Set Masks")
    tab.type("How many", "1")
    tab.click("Save and go on")
    expect tab.count(css("dialog .field-error")) == 1
    for count in ["0", "100001"] {
      enter(tab, count, "boxes")
      tab.click("Save and go on")
      expect tab.is_visible("Enter a whole number from 1 to 100,000.")
    }

    expect ships_pieces(ship, masks) is none
    tab.type("How many", "1")
    tab.click("Save and go on")
    tab.click("Cancel")
    expect listed(tab) == ["Syringes"] and ships_pieces(ship, masks) == 100
    expect ship.ann.open_tab(tab.address()).is_visible("Only the storekeeper can do that.")
  })
}

test "each save goes on to the next supply as they're listed, and skips one that was set meanwhile"
    with test_tabs {
  play(() => {
    ship = Ship()
    ids = ["Aprons", "Masks", "Swabs", "Tape"].map(name => ship.add_supply(name))
    tab = ship.sam.open_tab("/supplies/starting-amounts")
    tab.click("Supply")
    tab.click("Supply")
    expect listed(tab) == ["Tape", "Swabs", "Masks", "Gloves", "Aprons"]
    tab.click("Set Swabs")
    ship.start_at(9, :piece)
    for i, name in ["Swabs", "Masks", "Aprons"] {
      expect tab.texts(css("dialog h2")) == [name] and tab.is_focused("How many")
      expect tab.value("How many") == "" and tab.count(css(".units :checked")) == 0
      enter(tab, "{i + 1}", "boxes")
      tab.press_in("How many", "enter")
    }

    expect tab.count(css("dialog")) == 0 and listed(tab) == ["Tape"]
    expect ids.map(id => ships_pieces(ship, id) else 0) == [300, 200, 100, 0]
  })
}

test "an amount that someone else has just set isn't replaced at the first press" with test_tabs {
  play(() => {
    ship = Ship()
    _ = ship.add_supply("Masks")
    (tab, setting) = (ship.sam.open_tab("/supplies/starting-amounts"), ship.starting(ten_pieces))
    tab.click("Set Gloves")
    enter(tab, "2", "boxes")
    signed_in("admin").send(setting)
    wait(each(0s, 5s))
    tab.click("Save and go on")
    expect tab.texts(css("dialog h2")) == ["Gloves"] and ships_pieces(ship, ship.gloves) == 10
  })
}
