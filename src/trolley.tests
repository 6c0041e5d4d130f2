import calls { Edit }
import test_tabs { BrowserTab, css }
import server/scenarios { kill, start, wait }
import ../share/picking { Pick }
import ../share/units { Packs }
import ./account { signed_in }
import ./main { play }
import ./pick_list { Plan }
import ./ship { Ship, filling_as_listed, stocked_ship }
import ./stock
import ./departments

with scenarios, test_tabs

fn wards_turns(ship: Ship) -> List<Turn> {
  ship.sam.send(Server.trolley.of_department(ship.ward)).map(line => line.turn)
}

fn filling(packs: Packs, opens_carton: Bool = false, opens_box: Bool = false) -> Turn {
  :fill(Pick { packs, opens_carton, opens_box })
}

fn short(left: Packs, missing: Int) -> Turn {
  :short(Plan { pick: Pick { packs: left, opens_carton: false, opens_box: false }, missing })
}

// On paper the lab's line comes first, and opens the carton.
test "each line allows for those above it, but not for another department's" {
  play(() => {
    ship = Ship()
    expect wards_turns(ship) == []
    _ = ship.order(ship.lee, 1, :box)
    _ = (ship.order(ship.ann, 2, :box), ship.order(ship.bo, 3, :box))
    expect wards_turns(ship)
      == [filling(Packs { boxes: 2 }, opens_carton: true), filling(Packs { boxes: 3 })]
    expect ship.lee.send(Server.trolley.of_department(ship.lab)) fails e and e.kind is :forbidden
  })
}

test "a line that's short keeps back the later ones of its supply, and no others" {
  play(() => {
    ship = Ship()
    masks = ship.add_supply("Masks", "Rack B")
    ship.set_stock(Packs { boxes: 3 })
    _ = ship.order(ship.ann, 5, :carton, masks)
    for count in [2, 2, 1] { _ = ship.order(ship.ann, count, :box) }
    expect wards_turns(ship) == [
      filling(Packs { boxes: 2 }),
      short(Packs { boxes: 1 }, 100),
      :behind_short,
      filling(Packs { cartons: 5 }),
    ]
  })
}

test "a line that the fills above it will hold takes no stock, and a held order isn't a line" {
  play(() => {
    ship = Ship()
    ship.fill_times(ship.ann, 4, 10, :piece)
    ship.set_stock(Packs { pieces: 110 })
    for count in [10, 100, 40] { _ = ship.order(ship.ann, count, :piece) }
    expect wards_turns(ship)
      == [filling(Packs { pieces: 10 }), :held, filling(Packs { pieces: 40 })]

    // One that would be short as well counts as short.
    ship.set_stock(Packs { pieces: 109 })
    expect wards_turns(ship)
      == [filling(Packs { pieces: 10 }), short(Packs { pieces: 99 }, 1), :behind_short]

    ship.fill_pieces(ship.ann, [10])
    expect wards_turns(ship) == [filling(Packs { pieces: 10 }), filling(Packs { pieces: 40 })]
  })
}

// ## On the screen

const ask = "Mark all filled for Ward"

fn open_question(ship: Ship) -> BrowserTab {
  tab = ship.sam.open_tab("/picking")
  tab.click(ask)
  tab
}

fn question(tab: BrowserTab) -> List<Text> {
  tab.texts(css(".supply, .packs strong, .opening, .caution"))
}

fn is_told(tab: BrowserTab, text: Str) -> Bool { tab.texts(css(".toast")) == ["{text} ×"] }

fn stages(ship: Ship, ids: [Text]) -> Text { ids.map(id => ship.card(id).stage.name).join(" ") }

test "a department's lines are filled after one question, and backing out changes nothing" {
  play(() => {
    (ship, masks, _) = stocked_ship()
    wards_masks = ship.order(ship.ann, 1, :carton, masks)
    ids = [ship.order(ship.ann, 2, :box), wards_masks, ship.order(ship.lee, 1, :box)]
    tab = ship.sam.open_tab("/picking")
    expect tab.texts(css("section > header")) == ["Lab", "Ward Mark all filled"]
    tab.click(ask)
    expect question(tab) == ["Gloves", "2 boxes", "Open a carton.", "Masks", "1 carton"]
    tab.click("Back to the pick list")
    expect stages(ship, ids) == "ready ready ready" and ship.stock() == Packs { cartons: 5 }

    tab.click(ask)
    tab.click("Mark 2 filled")
    expect is_told(tab, "Ward: 2 orders were filled, and 0 are still open.")
    expect tab.address() == "/picking" and tab.texts(css("h2")) == ["Lab"]
    expect stages(ship, ids) == "filled filled ready"
    expect ship.stock() == Packs { cartons: 4, boxes: 8 }
    expect ship.stock_of(masks) == Packs { cartons: 4 }
    expect ids[..2].all(id => ship.card(id).trail[1].name == "Sam")

    // The lab's pick has changed, but by Sam's own fills, so it takes no second press.
    tab.click("Mark filled: Gloves for Lab")
    expect ship.stock() == Packs { cartons: 4, boxes: 7 }
  })
}

test "only the first line opens a pack, and the fills count in the question's order" {
  play(() => {
    (ship, _, _) = stocked_ship()
    _ = (ship.order(ship.ann, 10, :piece), ship.order(ship.ann, 30, :piece))
    tab = open_question(ship)
    expect question(tab)
      == ["Gloves", "10 pieces", "Open a carton, and one of its boxes.", "Gloves", "30 pieces"]
    tab.click("Mark 2 filled")
    expect ship.stock() == Packs { cartons: 4, boxes: 9, pieces: 60 }
    form = ship.ann.open_tab("/new/{ship.gloves}")
    expect form.texts(css(".fills .number")) == ["10", "30"]
  })
}

test "the question says which lines are left open for lack of stock, and the others go ahead" {
  play(() => {
    (ship, masks, _) = stocked_ship()
    ship.set_stock(Packs { boxes: 3 })
    ids = [2, 2, 1].map(count => ship.order(ship.ann, count, :box))
      + [ship.order(ship.ann, 1, :box, masks)]
    tab = open_question(ship)
    expect question(tab) == [
      "Gloves",
      "2 boxes",
      "There isn't enough for every order of this.",
      "Gloves",
      "Left open for lack of stock. It would be 100 pieces short.",
      "Gloves",
      "Left open for lack of stock. A line above is waiting for the same supply.",
      "Masks",
      "1 box",
      "Open a carton.",
    ]

    tab.click("Mark 2 filled, and leave 2 open")
    expect is_told(tab, "Ward: 2 orders were filled, and 2 are still open.")
    expect stages(ship, ids) == "filled ready ready filled" and ship.stock() == Packs { boxes: 1 }
  })
}

test "if no line can be filled there's nothing to accept" {
  play(() => {
    (ship, _, _) = stocked_ship()
    ship.set_stock(Packs {})
    _ = (ship.order(ship.ann, 1, :box), ship.order(ship.ann, 2, :box))
    tab = open_question(ship)
    expect tab.texts(css("h1")) == ["None of these can be filled for Ward"]
    expect tab.texts(css("main button")) == ["Back to the pick list"]

    tab.visit("/picking/{ship.lab}")
    expect tab.texts(css("h1")) == ["There's nothing to pick for this department."]
    expect ship.ann.open_tab("/picking/{ship.ward}").is_visible("Only the storekeeper can do that.")
  })
}

test "the question has the pick list's cautions, which don't stop a fill" {
  play(() => {
    (ship, masks, _) = stocked_ship()
    ship.fill_pieces(ship.ann, [10])
    ids = [ship.order(ship.ann, 1, :carton), ship.order(ship.ann, 1, :box, masks)]
    _ = ship.order(ship.lee, 5, :carton, masks)
    tab = open_question(ship)
    expect tab.texts(css(".caution")) == [
      "That's 100 times their usual, with too few fills to hold it.",
      "There isn't enough for every order of this.",
    ]

    tab.click("Mark 2 filled")
    expect stages(ship, ids) == "filled filled"
  })
}

test "a line that the fills above it will hold is left open, and the rest go ahead" {
  play(() => {
    (ship, _, _) = stocked_ship()
    ship.fill_times(ship.ann, 4, 10, :piece)
    ids = [10, 100, 40].map(count => ship.order(ship.ann, count, :piece))
    tab = open_question(ship)
    expect tab.texts(css("li:nth-child(2) .caution")) == [
      "That's 10 times their usual, with too few fills to hold it.",
      "Left open. After the lines above, it's over 4 times their usual, and will be held.",
    ]

    tab.click("Mark 2 filled, and leave 1 open")
    expect is_told(tab, "Ward: 2 orders were filled, and 1 is still open.")
    expect stages(ship, ids) == "filled held filled"
  })
}

test "500 lines are filled once each, even after two presses" {
  set_time_limit(5m)
  play(() => {
    (ship, _, _) = stocked_ship()
    for _ in 0..500 { _ = ship.order(ship.ann, 1, :piece) }
    tab = open_question(ship)
    tab.double_click("Mark 500 filled")
    wait(2s)  // The fills take about 3 simulated seconds, and the press waits for 2 of those.
    expect is_told(tab, "Ward: 500 orders were filled, and 0 are still open.")
    expect ship.stock() == Packs { cartons: 4, boxes: 5 }
  })
}

test "the button and its question fit a phone, and the button isn't printed" {
  play(() => {
    (ship, _, _) = stocked_ship()
    long = ship.add_supply("Polyisoprene".repeat(8), "Rack 4")
    _ = (ship.order(ship.ann, 1_234, :piece), ship.order(ship.ann, 6, :carton, long))
    tab = ship.sam.open_tab("/picking")
    tab.set_printing(true)
    expect tab.texts(css("main button")) == [] and tab.texts(css("h2")) == ["Ward"]
    tab.set_printing(false)

    tab.resize(320, 640)
    expect not tab.overflows_horizontally(css("html"))
    tab.click(ask)
    expect not tab.overflows_horizontally(css("html"))
    expect not tab.overflows_horizontally(css("li:first-child .plan small"))
    tab.click("Mark 1 filled, and leave 1 open")
    expect is_told(tab, "Ward: 1 order was filled, and 1 is still open.")
  })
}

test "the longest name of a department doesn't push either off a phone" {
  play(() => {
    (ship, name) = (Ship(), "Otolaryngology".repeat(7))
    _ = ship.sam.send(Server.departments.rename(ship.ward, Edit.of("Ward", name)))
    _ = (ship.order(ship.ann, 1, :box), ship.order(ship.ann, 2, :box))
    tab = ship.sam.open_tab("/picking")
    tab.resize(320, 640)
    expect not tab.overflows_horizontally(css("html"))
    tab.click("Mark all filled for {name}")
    expect tab.is_visible("Mark 2 filled") and not tab.overflows_horizontally(css("html"))
  })
}

// ## Ending early

// The ward has ordered a box each of gloves, masks and syringes, and Sam has the question open.
fn three_lines() -> (Ship, List<Text>, BrowserTab) {
  (ship, masks, syringes) = stocked_ship()
  ids = [copy ship.gloves, masks, syringes].map(supply => ship.order(ship.ann, 1, :box, supply))
  tab = open_question(ship)
  (ship, ids, tab)
}

type Meanwhile = new_quantity | canceled | filled | held | too_little | other_packs | none_left

// The page has had time to hear of the change, or hasn't.
test "it ends at a line that's no longer as shown, and says where and why" {
  set_time_limit(5m)
  (meanwhile, delay) = (each(Meanwhile.all), each(0s, 5s))
  play(() => {
    (ship, ids, tab) = three_lines()
    (admin, shown, masks) = (signed_in("admin"), question(tab), ship.card(ids[1]).supply_id)
    match meanwhile {
      :new_quantity => _ = ship.ann.send(ship.changing(ids[1], 2, :box))
      :canceled => ship.ann.send(ship.canceling(ids[1]))
      :filled => admin.send(filling_as_listed(admin, ids[1]))
      :held => ship.start_at(1, :piece, supply_id: masks)
      :too_little => _ = admin.send(ship.counting(masks, Packs { pieces: 99 }))
      :other_packs => _ = admin.send(ship.counting(masks, Packs { boxes: 50 }))
      :none_left => _ = admin.send(ship.counting(masks, Packs {}))
    }

    wait(delay)
    expect question(tab) == shown
    masks_were = ship.card(ids[1])
    tab.click("Mark 3 filled")
    expect ship.card(ids[1]) == masks_were and stages(ship, [ids[0], ids[2]]) == "filled ready"
    open = if meanwhile is :canceled | :filled { "1 is" } else { "2 are" }
    expect tab.address() == "/picking"
      and is_told(
        tab,
        "Ward: stopped at line 2, 1 box of Masks. {reason(meanwhile)} 1 order was filled, and {open} still open.",
      )
  })
}

table reason(meanwhile: Meanwhile) -> Str {
  :new_quantity               => "That didn't go through, because this has changed since you saw it. Please check it and try again."
  :canceled                   => "That order has been canceled."
  :filled                     => "That order has already been filled."
  :held                       => "That order is held until a colleague confirms it."
  :too_little or :other_packs => "The stock has just changed. Check what to pick, and try again."
  :none_left                  => "There's none of that in stock."
}

test "an order that's placed after the question opened is left for the next one" {
  play(() => {
    (ship, ids, tab) = three_lines()
    later = ship.order(ship.ann, 1, :box)
    wait(each(0s, 5s))
    tab.click("Mark 3 filled")
    expect stages(ship, ids + [later]) == "filled filled filled ready"
    expect is_told(tab, "Ward: 3 orders were filled, and 1 is still open.")

    // Forward asks afresh.
    tab.forward()
    expect question(tab) == ["Gloves", "1 box"]
  })
}

test "a line that was shown as left open stays open after a delivery" {
  play(() => {
    (ship, masks, _) = stocked_ship()
    ids = [ship.order(ship.ann, 6, :carton), ship.order(ship.ann, 1, :box, masks)]
    tab = open_question(ship)
    ship.sam.send(Server.stock.receive(ship.gloves, 1, none, none))
    wait(5s)
    tab.click("Mark 1 filled, and leave 1 open")
    expect stages(ship, ids) == "ready filled"
  })
}

test "it ends if the server goes, and doesn't go on when that's back" {
  play(() => {
    (ship, ids, tab) = three_lines()
    tab.set_network(:late_reply(1s))
    tab.click("Mark 3 filled")
    kill()
    wait(1m)
    expect is_told(
      tab,
      "Ward: stopped at line 2, 1 box of Masks. The connection failed, so check whether that one was filled. Apart from it, 1 order was filled, and 1 is still open.",
    )
    start([])
    wait(1m)
    expect stages(ship, ids) == "filled ready ready"

    tab.click("Back to the pick list")
    tab.click(ask)
    tab.click("Mark 2 filled")
    wait(2s)
    expect stages(ship, ids) == "filled filled filled"
  })
}

test "with no connection it says that nothing was filled" {
  play(() => {
    (ship, ids, tab) = three_lines()
    tab.set_network(:offline)
    tab.click("Mark 3 filled")
    wait(1m)
    tab.set_network(:ok)
    wait(1m)
    expect stages(ship, ids) == "ready ready ready"
    expect tab.texts(css("main button")) == ["Back to the pick list"]
      and is_told(
        tab,
        "Ward: stopped at line 1, 1 box of Gloves. The server can't be reached. Please try again. 0 orders were filled, and 3 are still open.",
      )
  })
}

test "if a fill is never answered, it's counted as neither filled nor open" {
  is_saved = each(true, false)
  play(() => {
    (ship, ids, tab) = three_lines()
    tab.set_network(if is_saved { :lost_reply(1_000) } else { :lost_request(1_000) })
    tab.click("Mark 3 filled")
    wait(1m)
    tab.set_network(:ok)
    wait(1m)
    expect stages(ship, ids) == "{if is_saved { "filled" } else { "ready" }} ready ready"
    expect is_told(
      tab,
      "Ward: stopped at line 1, 1 box of Gloves. The connection failed, so check whether that one was filled. Apart from it, 0 orders were filled, and 2 are still open.",
    )

    tab.click("Back to the pick list")
    tab.click(ask)
    tab.click(css("footer .primary"))
    expect stages(ship, ids) == "filled filled filled"
    expect ship.stock() == Packs { cartons: 4, boxes: 9 }
  })
}

test "a message that's lost, late or repeated fills nothing twice, and doesn't end it early" {
  play(() => {
    (ship, ids, tab) = three_lines()
    tab.set_network(each(:lost_request(1), :lost_reply(1), :late_request(9s), :repeat(1s)))
    tab.click("Mark 3 filled")
    wait(4s)
    expect is_told(tab, "Ward: 3 orders were filled, and 0 are still open.")
    wait(1m)
    expect stages(ship, ids) == "filled filled filled"
    expect ship.stock() == Packs { cartons: 4, boxes: 9 }
  })
}

test "it goes on if the storekeeper leaves the screen, and still tells them" {
  play(() => {
    (ship, ids, tab) = three_lines()
    tab.set_network(:late_reply(1s))
    tab.click("Mark 3 filled")
    expect tab.is_visible("Filled 0 of 3") and tab.texts(css("main button")) == []
    tab.click("History")
    wait(3s)
    expect stages(ship, ids) == "filled filled filled" and tab.address() == "/history"
    expect is_told(tab, "Ward: 3 orders were filled, and 0 are still open.")
  })
}

test "of two storekeepers who accept at once, one ends early, and each line is filled once" {
  play(() => {
    (ship, ids, sams) = three_lines()
    admins = signed_in("admin").open_tab("/picking/{ship.ward}")
    sams.set_network(each(:late_request(1s), :late_reply(1s)))
    sams.click("Mark 3 filled")
    admins.click("Mark 3 filled")
    wait(3s)
    expect stages(ship, ids) == "filled filled filled"
    expect ship.stock() == Packs { cartons: 4, boxes: 9 }
    told = (sams.texts(css(".toast")) + admins.texts(css(".toast"))).sorted()
    expect told.size == 2 and told[0].contains("3 orders were filled")
    expect told[1].contains("has already been filled. 0 orders were filled")
  })
}

// ## The report of an early end

const masks_report = "Ward: stopped at line 2, 1 box of Masks."

// Ann changed the masks while the question was open, so the gloves are all that Sam has filled.
fn ended_at_masks() -> (Ship, List<Text>, BrowserTab) {
  (ship, ids, tab) = three_lines()
  _ = ship.ann.send(ship.changing(ids[1], 2, :box))
  tab.click("Mark 3 filled")
  expect tab.has_text(css(".toast"), masks_report)
    and tab.has_text(css(".toast"), "2 are still open")
  (ship, ids, tab)
}

test "the report stays until the storekeeper asks again and accepts" {
  play(() => {
    (ship, ids, tab) = ended_at_masks()
    wait(1m)
    tab.click(ask)
    expect tab.has_text(css(".toast"), masks_report)
    tab.click("Mark 2 filled")
    expect is_told(tab, "Ward: 2 orders were filled, and 0 are still open.")
    expect stages(ship, ids) == "filled filled filled"
  })
}

type Afterward =
  | dismisses
  | fills_wards_line
  | fills_wards_trolley
  | fills_labs_line
  | fills_labs_trolley
  | is_stopped
  | ends_again
  | backs_out
  | turns_down
  | sees_history
  | admin_fills

test "the report goes just when it's dismissed or the tab fills one of that department's orders" {
  set_time_limit(5m)
  afterward = each(Afterward.all)
  play(() => {
    (ship, ids, tab) = ended_at_masks()
    _ = (ship.order(ship.lee, 1, :box), ship.order(ship.lee, 2, :box))
    wait(5s)
    match afterward {
      :dismisses => tab.click("Dismiss")
      :fills_wards_line => tab.click("Mark filled: Syringes for Ward")
      :fills_labs_line => tab.click(css("section:first-of-type li:first-child .primary"))
      :is_stopped => tab.click("Mark filled: Masks for Ward")
      :fills_wards_trolley | :fills_labs_trolley | :ends_again | :backs_out => {
        tab.click(if afterward is :fills_labs_trolley { "Mark all filled for Lab" } else { ask })
        if afterward is :ends_again { _ = ship.ann.send(ship.changing(ids[1], 3, :box)) }
        tab.click(if afterward is :backs_out { "Back to the pick list" } else { "Mark 2 filled" })
      }
      :turns_down => {
        tab.click("Turn down Masks for Ward")
        tab.type("Tell Ward why", "We're out")
        tab.click("Turn it down")
      }
      :sees_history => tab.click("History")
      :admin_fills => {
        admin = signed_in("admin")
        admin.send(filling_as_listed(admin, ids[2]))
      }
    }

    wait(1m)
    expect tab.has_text(css("body"), masks_report)
      == (afterward is not :dismisses | :fills_wards_line | :fills_wards_trolley)
  })
}

// The report is a toast, and the stop on a line is one of the notices that Stet draws.
test "each kind of message is clear of the bar at any size, and a page's last button can be reached" {
  set_time_limit(2m)
  play(() => {
    (_, _, tab) = ended_at_masks()
    wait(1m)
    expect tab.texts(css(".toast button")) == ["×"]
    tab.click("Mark filled: Masks for Ward")
    screens = [(320, 568), (390, 700), (390, 800), (667, 375), (768, 1_024), (1_280, 800)]
    for (width, height) in screens {
      tab.resize(width, height)
      bar = tab.bounding_box(css("nav"))
      expect not tab.bounding_box(css(".toast")).overlaps(bar)
      expect not tab.bounding_box(css("#notices")).overlaps(bar)
    }

    tab.resize(320, 568)
    tab.click(css("#notices button"))
    tab.scroll_by(css("h1"), 0.0, 5_000.0)
    wait(1s)
    last_button = tab.bounding_box("Mark filled: Syringes for Ward")
    expect last_button.y + last_button.height <= tab.bounding_box(css(".toast")).y
    tab.click("History")
    expect tab.address() == "/history"
  })
}
