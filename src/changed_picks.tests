// The stop on a pick that someone else has changed since the storekeeper's tab showed it.
import test_tabs { BrowserTab, css }
import server/scenarios { wait }
import ../share/picking { Pick }
import ../share/units { Packs }
import ./account { signed_in }
import ./main { play }
import ./pick_list
import ./screens { cautions_at, fill_button, is_told_of_change, pick_shown, plans }
import ./ship { Ship, filling_as_listed, stocked_ship }
import ./stock

with scenarios, test_tabs

fn expect_one_press(ship: Ship, tab: BrowserTab, id: Str) {
  tab.click(fill_button(id))
  expect ship.card(id).stage is :filled
}

fn expect_stop(ship: Ship, tab: BrowserTab, id: Str, saying: Str = "") {
  supply_id = ship.card(id).supply_id
  stock = ship.stock_of(supply_id)
  tab.click(fill_button(id))
  expect ship.card(id).stage is :ready and ship.stock_of(supply_id) == stock
  expect is_told_of_change(tab) and tab.has_text(css("#notices"), saying)
  wait(1s)
}

fn expect_two_presses(ship: Ship, tab: BrowserTab, id: Str) {
  expect_stop(ship, tab, id)
  expect_one_press(ship, tab, id)
}

test "an order that's changed while the storekeeper is away isn't marked filled unread" {
  play(() => {
    ship = Ship()
    id = ship.order(ship.ann, 2, :box)
    tab = ship.sam.open_tab("/picking")
    _ = ship.ann.send(ship.changing(id, 3, :box))
    wait(each(0s, 5s))
    tab.click("Mark filled: Gloves for Ward")
    expect ship.card(id).stage is :ready and plans(tab) == ["3 boxes", "Open a carton."]
    tab.click("Mark filled: Gloves for Ward")
    expect ship.stock() == Packs { cartons: 49, boxes: 7 }
  })
}

test "a delivery that's entered while the storekeeper is away isn't sent unread" {
  play(() => {
    ship = Ship()
    ship.set_stock(Packs { boxes: 2 })
    id = ship.order(ship.ann, 4, :box)
    tab = ship.sam.open_tab("/picking")
    expect plans(tab)[0] == "2 boxes"
    signed_in("admin").send(Server.stock.receive(ship.gloves, 1, none, none))
    wait(5s)
    tab.click("Mark filled: Gloves for Ward")
    expect ship.card(id).stage is :ready and plans(tab) == ["4 boxes", "Open a carton."]
    tab.click("Mark filled: Gloves for Ward")
    expect ship.stock() == Packs { boxes: 8 }
  })
}

test "the storekeeper's own fill changes the next line's pick, and that takes no second press" {
  play(() => {
    ship = Ship()
    _ = (ship.order(ship.lee, 3, :box), ship.order(ship.ann, 3, :box))
    tab = ship.sam.open_tab("/picking")
    tab.click("Mark filled: Gloves for Lab")
    wait(each(0s, 5s))
    expect plans(tab) == ["3 boxes"]
    tab.click("Mark filled: Gloves for Ward")
    expect ship.stock() == Packs { cartons: 49, boxes: 4 }
  })
}

type Meanwhile = delivery | count | labs_fill | new_quantity | new_order

fn wards_pick(ship: Ship) -> Pick? {
  lines = ship.sam.send(Server.pick_list.current()).ready
  try lines.first_where(line => line.card.department == "Ward")?.plan.pick
}

// The screen may or may not have caught up by the time of the press.
test "one press fills an order just if its pick is still the one that was read" {
  set_time_limit(5m)
  shelf = each(Packs { boxes: 3 }, Packs { boxes: 9 }, Packs { cartons: 1 })
  (meanwhile, delay) = (each(Meanwhile.all), each(0s, 5s))
  play(() => {
    (ship, admin) = (Ship(), signed_in("admin"))
    _ = admin.send(ship.counting(ship.gloves, shelf))
    (wards, labs) = (ship.order(ship.ann, 4, :box), ship.order(ship.lee, 1, :box))
    (tab, was_read) = (ship.sam.open_tab("/picking"), wards_pick(ship))
    match meanwhile {
      :delivery => admin.send(Server.stock.receive(ship.gloves, none, 4, none))
      :count => _ = admin.send(ship.counting(ship.gloves, Packs { pieces: 400 }))
      :labs_fill => admin.send(filling_as_listed(admin, labs))
      :new_quantity => _ = ship.ann.send(ship.changing(wards, 2, :box))
      :new_order => _ = ship.order(ship.lee, 2, :box)
    }

    is_same = wards_pick(ship) == was_read
    wait(delay)
    tab.click(css("section:last-of-type button:not(.ghost)"))
    if tab.is_visible("Send it short") { tab.click("Send it short") }
    expect ship.card(wards).stage == if is_same { :filled } else { :ready }
  })
}

// ## Whatever comes between the change and the press

// Sam's list says 100 loose syringes for the lab, and a box of gloves twice for the ward.
data Fetching { ship: Ship, tab: BrowserTab, syringes: Text, labs: Text, wards: List<Text> }

fn Fetching.new() -> Fetching {
  (ship, _, syringes) = stocked_ship()
  _ = ship.sam.send(ship.counting(syringes, Packs { pieces: 150 }))
  labs = ship.order(ship.lee, 1, :box, syringes)
  wards = List.filled_by(2, _ => ship.order(ship.ann, 1, :box))
  tab = ship.sam.open_tab("/picking")
  expect pick_shown(tab, labs) == ["100 pieces"]
  Fetching { ship, tab, syringes, labs, wards }
}

fn Fetching.deliver(self) {
  signed_in("admin").send(Server.stock.receive(@syringes, none, 4, none))
}

fn Fetching.expect_labs_stop(self) {
  expect pick_shown(@tab, @labs) == ["1 box"]
  expect_two_presses(@ship, @tab, @labs)
  expect @ship.stock_of(@syringes) == Packs { boxes: 3, pieces: 150 }
}

type Detour = waits | fills_another | sees_history | backs_out | accepts

test "a changed pick is stopped once, whatever the storekeeper does before pressing" {
  set_time_limit(5m)
  detour = each(Detour.all)
  play(() => {
    day = Fetching()
    day.deliver()
    wait(5s)
    match detour {
      :waits => wait(11m)
      :fills_another => {
        wait(8h)
        expect_one_press(day.ship, day.tab, day.wards[0])
      }
      :sees_history => {
        day.tab.click("History")
        day.tab.back()
      }
      :backs_out | :accepts => {
        day.tab.click("Mark all filled for Ward")
        day.tab.click(if detour is :accepts { "Mark 2 filled" } else { "Back to the pick list" })
      }
    }

    wait(1s)
    day.expect_labs_stop()
  })
}

test "a pick that changes while the storekeeper is on another screen is stopped" {
  goes_back = each(true, false)
  play(() => {
    day = Fetching()
    day.tab.click("History")
    day.deliver()
    wait(5s)
    if goes_back { day.tab.back() } else { day.tab.click(css("nav a[href='/picking']")) }
    wait(1s)
    day.expect_labs_stop()
  })
}

test "a pick that changes while another department's fills are under way is stopped" {
  leaves_question = each(true, false)
  play(() => {
    day = Fetching()
    day.tab.click("Mark all filled for Ward")
    day.tab.set_network(:late_reply(1s))
    day.tab.click("Mark 2 filled")
    if leaves_question { day.tab.back() }
    day.deliver()
    wait(5s)
    expect day.wards.all(id => day.ship.card(id).stage is :filled)
    day.expect_labs_stop()
  })
}

test "a pick that's out of stock and then comes back changed is stopped" {
  play(() => {
    ((ship, _, syringes), admin) = (stocked_ship(), signed_in("admin"))
    _ = admin.send(ship.counting(syringes, Packs { pieces: 100 }))
    id = ship.order(ship.ann, 1, :box, syringes)
    tab = ship.sam.open_tab("/picking")
    expect pick_shown(tab, id) == ["100 pieces"]
    _ = admin.send(ship.counting(syringes, Packs {}))
    wait(5s)
    admin.send(Server.stock.receive(syringes, none, 4, none))
    wait(5s)
    expect_two_presses(ship, tab, id)
    expect ship.stock_of(syringes) == Packs { boxes: 3 }
  })
}

test "an order that's changed, held and confirmed is stopped" {
  play(() => {
    (ship, _, _) = stocked_ship()
    ship.start_at(1, :box)
    id = ship.order(ship.ann, 1, :box)
    tab = ship.sam.open_tab("/picking")
    _ = ship.ann.send(ship.changing(id, 5, :box))
    wait(5s)
    expect tab.texts(css("#held .amount strong")) == ["5 boxes"]
    ship.bo.send(ship.confirming(id))
    wait(5s)
    expect_two_presses(ship, tab, id)
    expect ship.stock() == Packs { cartons: 4, boxes: 5 }
  })
}

test "the storekeeper's own trolley, a new order and a first pick take no second press" {
  play(() => {
    ((ship, masks, _), admin) = (stocked_ship(), signed_in("admin"))
    _ = admin.send(ship.counting(masks, Packs {}))
    _ = (ship.order(ship.ann, 1, :box), ship.order(ship.ann, 1, :box))
    (labs, unstocked) = (ship.order(ship.lee, 1, :box), ship.order(ship.lee, 1, :box, masks))
    tab = ship.sam.open_tab("/picking")
    expect pick_shown(tab, labs) == ["1 box", "Open a carton."]
    tab.click("Mark all filled for Ward")
    expect tab.count(css(".caution")) == 0
    tab.click("Mark 2 filled")
    expect pick_shown(tab, labs) == ["1 box"]
    expect_one_press(ship, tab, labs)
    expect ship.stock() == Packs { cartons: 4, boxes: 7 }

    later = ship.order(ship.bo, 1, :box)
    _ = ship.lee.send(ship.changing(unstocked, 2, :box))
    wait(5s)
    admin.send(Server.stock.receive(masks, 1, none, none))
    wait(5s)
    for id in [later, unstocked] { expect_one_press(ship, tab, id) }
  })
}

test "the stop says what the pick was, and a double press doesn't get past it" {
  set_time_limit(2m)
  how = each("mouse", "finger", "keys")
  play(() => {
    day = Fetching()
    (tab, button) = (day.tab, fill_button(day.labs))
    day.deliver()
    wait(5s)
    match how {
      "mouse" => tab.double_click(button)
      "finger" => for _ in 0..2 { tab.tap(button) }
      else => for _ in 0..2 { tab.press_in(button, "enter") }
    }

    expect day.ship.card(day.labs).stage is :ready
    expect tab.texts(css("#notices")) == [
      "That wasn't saved. This has changed since you saw it, when it was 100 pieces. Check what you've fetched, and press again. Dismiss",
    ]

    wait(1s)
    tab.press_in(button, "enter")
    expect day.ship.card(day.labs).stage is :filled
  })
}

test "if the server knows of a change first, its refusal is the only stop" {
  play(() => {
    day = Fetching()
    day.tab.set_network(:late_request(1s))
    day.tab.click(fill_button(day.labs))
    day.deliver()
    wait(5s)
    expect day.ship.card(day.labs).stage is :ready and is_told_of_change(day.tab)
    expect_one_press(day.ship, day.tab, day.labs)
  })
}

test "an order that's changed and changed back is stopped" {
  play(() => {
    day = Fetching()
    day.tab.click("History")
    for count in [2, 1] {
      _ = day.ship.lee.send(day.ship.changing(day.labs, count, :box))
    }

    day.tab.click(css("nav a[href='/picking']"))
    day.tab.click(fill_button(day.labs))
    expect day.tab.has_text(css("#notices"), "since you saw it, and is now back to 100 pieces.")
    expect_one_press(day.ship, day.tab, day.labs)
  })
}

test "a count that's undone is stopped only if the tab had it" {
  is_watching = each(true, false)
  play(() => {
    ((ship, _, _), admin) = (stocked_ship(), signed_in("admin"))
    id = ship.order(ship.ann, 1, :box)
    tab = ship.sam.open_tab("/picking")
    if not is_watching { tab.click("History") }
    for counted in [Packs {}, Packs { cartons: 5 }] {
      _ = admin.send(ship.counting(ship.gloves, counted))
      wait(5s)
    }

    if is_watching {
      expect_stop(ship, tab, id, saying: "is now back to 1 box")
    } else {
      tab.click(css("nav a[href='/picking']"))
    }

    expect_one_press(ship, tab, id)
    expect ship.stock() == Packs { cartons: 4, boxes: 9 }
  })
}

test "a reload forgets a change, and without one each further change is stopped too" {
  reloads = each(true, false)
  play(() => {
    (ship, _, _) = stocked_ship()
    id = ship.order(ship.ann, 1, :box)
    tab = ship.sam.open_tab("/picking")
    _ = ship.ann.send(ship.changing(id, 2, :box))
    wait(5s)
    if reloads {
      tab.reload()
    } else {
      expect_stop(ship, tab, id, saying: "when it was 1 box")
      _ = ship.ann.send(ship.changing(id, 3, :box))
      wait(5s)
      expect_stop(ship, tab, id, saying: "when it was 2 boxes")
    }

    expect_one_press(ship, tab, id)
    expect ship.stock() == Packs { cartons: 4, boxes: if reloads { 8 } else { 7 } }
  })
}

// The lab's pick is back as it was by the time that Sam sees the list again.
test "the storekeeper's own fills don't hide a change that came before them" {
  play(() => {
    ship = Ship()
    ship.set_stock(Packs { boxes: 2, pieces: 500 })
    labs = ship.order(ship.lee, 3, :box)
    _ = (ship.order(ship.ann, 1, :box), ship.order(ship.ann, 1, :box))
    tab = ship.sam.open_tab("/picking")
    tab.click("Mark all filled for Ward")
    signed_in("admin").send(Server.stock.receive(ship.gloves, none, 2, none))
    tab.click("Mark 2 filled")
    expect pick_shown(tab, labs) == ["2 boxes", "100 pieces"]
    expect_two_presses(ship, tab, labs)
  })
}

// Either fill opens the carton that the lab's line said to open.
test "another storekeeper's fill isn't taken for the tab's own, even if both pressed that line" {
  play(() => {
    (ship, admin) = (Ship(), signed_in("admin"))
    (labs, wards) = (ship.order(ship.lee, 1, :box), ship.order(ship.ann, 1, :box))
    tab = ship.sam.open_tab("/picking")
    tab.set_network(:late_request(1s))
    tab.click(fill_button(wards))
    admin.send(filling_as_listed(admin, wards))
    wait(5s)
    expect ship.card(wards).trail[1].name != "Sam" and pick_shown(tab, labs) == ["1 box"]
    expect_two_presses(ship, tab, labs)
  })
}

test "a fill that's never answered is the tab's own just if it was saved" {
  set_time_limit(2m)
  (is_saved, is_trolley) = (each(true, false), each(true, false))
  play(() => {
    (ship, admin) = (Ship(), signed_in("admin"))
    (labs, wards) = (ship.order(ship.lee, 1, :box), ship.order(ship.ann, 1, :box))
    _ = ship.order(ship.ann, 1, :box)
    tab = ship.sam.open_tab("/picking")
    if is_trolley { tab.click("Mark all filled for Ward") }
    tab.set_network(if is_saved { :lost_reply(1_000) } else { :lost_request(1_000) })
    tab.click(if is_trolley { "Mark 2 filled" } else { fill_button(wards) })
    wait(1m)
    tab.set_network(:ok)
    wait(1m)
    if is_trolley { tab.click("Back to the pick list") }
    if not is_saved { admin.send(filling_as_listed(admin, wards)) }
    wait(5s)
    expect pick_shown(tab, labs) == ["1 box"]
    if is_saved { expect_one_press(ship, tab, labs) } else { expect_two_presses(ship, tab, labs) }
  })
}

// ## Pressing before an earlier fill has been answered

// The first fill opens a carton or takes the last box, so the others aren't picked as they said.
test "presses in quick succession over a slow link each fill their line" {
  shelf = each(Packs { cartons: 1 }, Packs { boxes: 1, pieces: 250 })
  is_saved_late = each(true, false)
  play(() => {
    ship = Ship()
    ship.set_stock(shelf)
    ids = [copy ship.lee, copy ship.ann, copy ship.bo].map(who => ship.order(who, 1, :box))
    tab = ship.sam.open_tab("/picking")
    tab.set_network(if is_saved_late { :late_request(1.5s) } else { :late_reply(1.5s) })
    for id in ids { tab.click(fill_button(id)) }
    wait(3s)
    expect ids.all(id => ship.card(id).stage is :filled)
    expect ship.stock()
      == if shelf.cartons == 1 { Packs { boxes: 7 } } else { Packs { pieces: 50 } }
  })
}

test "a press that an earlier fill leaves too little for is refused, and can then be sent short" {
  is_saved_late = each(true, false)
  play(() => {
    ship = Ship()
    ship.set_stock(Packs { boxes: 3 })
    (labs, wards) = (ship.order(ship.lee, 2, :box), ship.order(ship.ann, 2, :box))
    tab = ship.sam.open_tab("/picking")
    tab.set_network(if is_saved_late { :late_request(1.5s) } else { :late_reply(1.5s) })
    for id in [copy labs, copy wards] { tab.click(fill_button(id)) }
    wait(3s)
    expect ship.card(labs).stage is :filled and ship.card(wards).stage is :ready
    expect ship.stock() == Packs { boxes: 1 } and is_told_of_change(tab)

    tab.click("Send short: Gloves for Ward")
    expect tab.is_visible("Send 1 box of Gloves to Ward?")
    tab.click("Send it short")
    expect ship.card(wards).stage is :filled and ship.card(wards).missing == 100
  })
}

test "an order isn't sent shorter than the question said, if an earlier fill is saved late" {
  play(() => {
    ship = Ship()
    ship.set_stock(Packs { boxes: 3 })
    (_, id) = (ship.order(ship.lee, 1, :box), ship.order(ship.ann, 4, :box))
    tab = ship.sam.open_tab("/picking")
    tab.set_network(:late_request(2s))
    tab.click("Mark filled: Gloves for Lab")
    tab.set_network(:ok)
    tab.click("Send short: Gloves for Ward")
    expect tab.is_visible("Send 3 boxes of Gloves to Ward?")
    wait(5s)
    tab.click("Send it short")
    expect ship.card(id).stage is :ready and ship.stock() == Packs { boxes: 2 }
  })
}

// Either the lab's fill or the ward's syringes have to open a carton.
test "a press during the storekeeper's own trolley is filled, and doesn't stop the trolley" {
  play(() => {
    (ship, masks, syringes) = stocked_ship()
    wards = [copy masks, copy masks, masks, copy syringes].map(
      supply => ship.order(ship.ann, 1, :box, supply)
    )
    labs = ship.order(ship.lee, 1, :box, syringes)
    tab = ship.sam.open_tab("/picking")
    tab.click("Mark all filled for Ward")
    tab.set_network(:late_reply(1.5s))
    tab.click("Mark 4 filled")
    tab.back()
    tab.set_network(:late_reply(1.9s))
    wait(2s)
    expect tab.address() == "/picking" and ship.card(wards[3]).stage is :ready
    tab.click(fill_button(labs))
    wait(5s)
    expect (wards + [labs]).all(id => ship.card(id).stage is :filled)
    expect ship.stock_of(syringes) == Packs { cartons: 4, boxes: 8 }
  })
}

test "a press that waits for an earlier fill is stopped if someone else changes its pick meanwhile" {
  play(() => {
    ship = Ship()
    ship.set_stock(Packs { pieces: 250 })
    (labs, wards) = (ship.order(ship.lee, 10, :piece), ship.order(ship.ann, 1, :box))
    tab = ship.sam.open_tab("/picking")
    tab.set_network(:late_request(1.5s))
    for id in [copy labs, copy wards] { tab.click(fill_button(id)) }
    signed_in("admin").send(Server.stock.receive(ship.gloves, none, 4, none))
    wait(3s)
    expect ship.stock() == Packs { boxes: 4, pieces: 240 } and is_told_of_change(tab)
    expect_one_press(ship, tab, wards)
  })
}

// ## In the question of "Mark all filled"

// Sam's list said a box of gloves and a box of masks. Ann has made that 2 boxes of masks, and Bo
// has since ordered 3 boxes of gloves. The ids are in the list's order.
fn changed_trolley() -> (Ship, List<Text>, BrowserTab) {
  (ship, masks, _) = stocked_ship()
  (gloves, changed) = (ship.order(ship.ann, 1, :box), ship.order(ship.ann, 1, :box, masks))
  tab = ship.sam.open_tab("/picking")
  wait(2m)
  _ = ship.ann.send(ship.changing(changed, 2, :box))
  ids = [gloves, ship.order(ship.bo, 3, :box), changed]
  wait(each(0s, 5s))
  tab.click("Mark all filled for Ward")
  (ship, ids, tab)
}

test "the question marks and counts the lines that have changed, and says who ordered each" {
  set_time_limit(2m)
  play(() => {
    (ship, ids, tab) = changed_trolley()
    expect tab.texts(css(".supply")) == ["Gloves", "Gloves", "Masks"]
    expect tab.texts(css(".caution")) == cautions_at(tab, 3)
    expect cautions_at(tab, 3)
      == ["This has changed since you saw it, when it was 1 box, with a carton to open."]
    expect tab.texts(css("footer .changes")) == ["1 line has changed since you saw it."]
    expect tab.texts(css(".trolley .placed"))
      == ["Ann · 2 minutes ago", "Bo · now", "Ann · 2 minutes ago"]

    tab.click("Mark 3 filled")
    expect ids.all(id => ship.card(id).stage is :filled)
    expect ship.card(ids[2]).trail.last()?.step == some(:filled(Packs { boxes: 2 }))
  })
}

test "the question counts a line whose number has changed, and one whose unit has" {
  play(() => {
    (ship, masks, _) = stocked_ship()
    ids = [ship.order(ship.ann, 1, :box), ship.order(ship.ann, 1, :box, masks)]
    tab = ship.sam.open_tab("/picking")
    _ = ship.ann.send(ship.changing(ids[0], 2, :box))
    _ = ship.ann.send(ship.changing(ids[1], 30, :piece))
    wait(each(0s, 5s))
    tab.click("Mark all filled for Ward")
    caution = "This has changed since you saw it, when it was 1 box, with a carton to open."
    expect cautions_at(tab, 1) == [caution] and cautions_at(tab, 2) == [caution]
    expect tab.texts(css("footer .changes")) == ["2 lines have changed since you saw them."]
  })
}

test "backing out of the question leaves a changed line's stop in place" {
  set_time_limit(2m)
  play(() => {
    (ship, ids, tab) = changed_trolley()
    tab.click("Back to the pick list")
    wait(1s)
    expect_one_press(ship, tab, ids[0])
    expect_two_presses(ship, tab, ids[2])
  })
}

test "a line that has had its stop gets no caution, and one that's left open keeps its stop" {
  play(() => {
    (ship, masks, _) = stocked_ship()
    (told, short) = (ship.order(ship.ann, 1, :box), ship.order(ship.ann, 6, :carton, masks))
    tab = ship.sam.open_tab("/picking")
    _ = (
      ship.ann.send(ship.changing(told, 2, :box)),
      ship.ann.send(ship.changing(short, 7, :carton)),
    )
    wait(5s)
    tab.click(fill_button(told))
    tab.click("Mark all filled for Ward")
    expect cautions_at(tab, 1) == []
    expect cautions_at(tab, 2) == [
      "This has changed since you saw it, when it was 5 cartons, for an order of 6 cartons.",
      "Left open for lack of stock. It would be 2,000 pieces short.",
    ]

    tab.click("Mark 1 filled, and leave 1 open")
    tab.click(fill_button(short))
    expect is_told_of_change(tab) and not tab.is_visible("Send it short")
  })
}

test "a pick that only the question has shown is stopped too" {
  play(() => {
    ship = Ship()
    id = ship.order(ship.ann, 1, :box)
    tab = ship.sam.open_tab("/picking/{ship.ward}")
    expect tab.count(css(".caution, .changes")) == 0
    _ = ship.ann.send(ship.changing(id, 2, :box))
    tab.click("Back to the pick list")
    expect_two_presses(ship, tab, id)
  })
}

// On the pick list, both lines say 2 boxes all along.
test "a line gets a caution if an earlier question showed other packs for it" {
  play(() => {
    ship = Ship()
    ship.set_stock(Packs { boxes: 3, pieces: 500 })
    _ = (ship.order(ship.ann, 2, :box), ship.order(ship.ann, 2, :box))
    tab = ship.sam.open_tab("/picking")
    tab.click("Mark all filled for Ward")
    tab.click("Back to the pick list")
    signed_in("admin").send(Server.stock.receive(ship.gloves, none, 1, none))
    wait(5s)
    tab.click("Mark all filled for Ward")
    expect cautions_at(tab, 1) == []
    expect cautions_at(tab, 2)
      == ["This has changed since you saw it, when it was 1 box + 100 pieces."]
  })
}

test "a line's own press isn't stopped if only its pick in a question that was left has changed" {
  play(() => {
    ship = Ship()
    ship.set_stock(Packs { boxes: 3, pieces: 500 })
    ids = List.filled_by(2, _ => ship.order(ship.ann, 2, :box))
    tab = ship.sam.open_tab("/picking")
    tab.click("Mark all filled for Ward")
    expect tab.texts(css(".packs strong")) == ["2 boxes", "1 box", "100 pieces"]
    tab.click("Back to the pick list")
    signed_in("admin").send(Server.stock.receive(ship.gloves, none, 1, none))
    wait(5s)
    for id in ids {
      expect_one_press(ship, tab, id)
      expect ship.card(id).trail[1].step == :filled(Packs { boxes: 2 })
    }

    expect ship.stock() == Packs { pieces: 500 }
  })
}

// The pick list says 2 boxes for the last line, before the question and after it.
test "a line is stopped if a delivery has changed the pick that the accepted question gave it" {
  play(() => {
    ship = Ship()
    ship.set_stock(Packs { boxes: 3, pieces: 500 })
    (_, id) = (ship.order(ship.ann, 2, :box), ship.order(ship.ann, 2, :box))
    tab = ship.sam.open_tab("/picking")
    tab.click("Mark all filled for Ward")
    expect tab.texts(css(".packs strong")) == ["2 boxes", "1 box", "100 pieces"]
    signed_in("admin").send(Server.stock.receive(ship.gloves, none, 1, none))
    tab.click("Mark 2 filled")
    expect_two_presses(ship, tab, id)
  })
}

test "an order that's held and released as it was, beside the tab's own fills, takes one press" {
  play(() => {
    ship = Ship()
    (labs, wards) = (ship.order(ship.lee, 1, :box), ship.order(ship.ann, 1, :box))
    tab = ship.sam.open_tab("/picking")
    ship.start_at(1, :piece, ship.ward)
    wait(5s)
    expect_one_press(ship, tab, labs)
    ship.bo.send(ship.confirming(wards))
    wait(5s)
    expect_one_press(ship, tab, wards)
  })
}
