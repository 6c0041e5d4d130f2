// The stop on a pick that someone else has changed since the storekeeper's tab showed it.
import test_tabs { BrowserTab, css }
import server/scenarios { wait }
import ../share/units { Packs }
import ./account { signed_in }
import ./main { play }
import ./ship { Ship, filling_as_listed }
import ./stock
import ./trolley { stocked_ship }

with scenarios, test_tabs

fn row(id: Str) -> Text { ".picks li:has(a[href='/orders/{id}'])" }

pub fn fill_button(id: Str) -> Text { css("{row(id)} button:not(.ghost)") }

fn pick_shown(tab: BrowserTab, id: Str) -> List<Text> {
  tab.texts(css("{row(id)} :is(.packs strong, .opening)"))
}

pub fn is_told_of_change(tab: BrowserTab) -> Bool {
  tab.texts(css("#notices"))
    .any(text => text.contains("has changed") or text.contains("just changed"))
}

fn expect_one_press(ship: Ship, tab: BrowserTab, id: Str) {
  tab.click(fill_button(id))
  expect ship.card(id).stage is :filled
}

fn expect_two_presses(ship: Ship, tab: BrowserTab, id: Str) {
  supply_id = ship.card(id).supply_id
  stock = ship.stock_of(supply_id)
  tab.click(fill_button(id))
  expect ship.card(id).stage is :ready and ship.stock_of(supply_id) == stock
  expect is_told_of_change(tab)
  wait(1s)
  expect_one_press(ship, tab, id)
}

// Sam's list says 100 loose syringes for the lab, and a box of gloves twice for the ward.
data Fetching { ship: Ship, tab: BrowserTab, syringes: Text, labs: Text, wards: List<Text> }

fn Fetching.new() -> Fetching {
  (ship, _, syringes) = stocked_ship()
  _ = ship.sam.send(ship.counting(syringes, Packs { pieces: 150 }))
  labs = ship.order(ship.lee, 1, :box, syringes)
  wards = List.filled_by(2, _ => ship.order(ship.ann, 1, :box))
  tab = ship.sam.open_tab("/picking")
  expect pick_shown(tab, labs) == ["100 pieces"]
  Fetching { ship, tab, syringes, labs, wards }
}

fn Fetching.deliver(self) {
  signed_in("admin").send(Server.stock.receive(@syringes, none, 4, none))
}

fn Fetching.expect_stop(self) {
  expect pick_shown(@tab, @labs) == ["1 box"]
  expect_two_presses(@ship, @tab, @labs)
  expect @ship.stock_of(@syringes) == Packs { boxes: 3, pieces: 150 }
}

type Detour = waits | fills_another | sees_history | backs_out | accepts

test "a changed pick is stopped once, whatever the storekeeper does before pressing" {
  set_time_limit(5m)
  detour = each(Detour.all)
  play(() => {
    day = Fetching()
    day.deliver()
    wait(5s)
    match detour {
      :waits => wait(11m)
      :fills_another => {
        wait(8h)
        expect_one_press(day.ship, day.tab, day.wards[0])
      }
      :sees_history => {
        day.tab.click("History")
        day.tab.back()
      }
      :backs_out | :accepts => {
        day.tab.click("Mark all filled for Ward")
        day.tab.click(if detour is :accepts { "Mark 2 filled" } else { "Back to the pick list" })
      }
    }

    wait(1s)
    day.expect_stop()
  })
}

test "a pick that changes while the storekeeper is on another screen is stopped" {
  goes_back = each(true, false)
  play(() => {
    day = Fetching()
    day.tab.click("History")
    day.deliver()
    wait(5s)
    if goes_back { day.tab.back() } else { day.tab.click(css("nav a[href='/picking']")) }
    wait(1s)
    day.expect_stop()
  })
}

test "a pick that changes while another department's fills are under way is stopped" {
  leaves_question = each(true, false)
  play(() => {
    day = Fetching()
    day.tab.click("Mark all filled for Ward")
    day.tab.set_network(:late_reply(1s))
    day.tab.click("Mark 2 filled")
    if leaves_question { day.tab.back() }
    day.deliver()
    wait(5s)
    expect day.wards.all(id => day.ship.card(id).stage is :filled)
    day.expect_stop()
  })
}

test "a pick that's out of stock and then comes back changed is stopped" {
  play(() => {
    ((ship, _, syringes), admin) = (stocked_ship(), signed_in("admin"))
    _ = admin.send(ship.counting(syringes, Packs { pieces: 100 }))
    id = ship.order(ship.ann, 1, :box, syringes)
    tab = ship.sam.open_tab("/picking")
    expect pick_shown(tab, id) == ["100 pieces"]
    _ = admin.send(ship.counting(syringes, Packs {}))
    wait(5s)
    admin.send(Server.stock.receive(syringes, none, 4, none))
    wait(5s)
    expect_two_presses(ship, tab, id)
    expect ship.stock_of(syringes) == Packs { boxes: 3 }
  })
}

test "an order that's changed, held and confirmed is stopped" {
  play(() => {
    (ship, _, _) = stocked_ship()
    ship.start_at(1, :box)
    id = ship.order(ship.ann, 1, :box)
    tab = ship.sam.open_tab("/picking")
    _ = ship.ann.send(ship.changing(id, 5, :box))
    wait(5s)
    expect tab.texts(css("#held .amount strong")) == ["5 boxes"]
    ship.bo.send(ship.confirming(id))
    wait(5s)
    expect_two_presses(ship, tab, id)
    expect ship.stock() == Packs { cartons: 4, boxes: 5 }
  })
}

test "the storekeeper's own trolley, a new order and a first pick take no second press" {
  play(() => {
    ((ship, masks, _), admin) = (stocked_ship(), signed_in("admin"))
    _ = admin.send(ship.counting(masks, Packs {}))
    _ = (ship.order(ship.ann, 1, :box), ship.order(ship.ann, 1, :box))
    (labs, unstocked) = (ship.order(ship.lee, 1, :box), ship.order(ship.lee, 1, :box, masks))
    tab = ship.sam.open_tab("/picking")
    expect pick_shown(tab, labs) == ["1 box", "Open a carton."]
    tab.click("Mark all filled for Ward")
    expect tab.count(css(".caution")) == 0
    tab.click("Mark 2 filled")
    expect pick_shown(tab, labs) == ["1 box"]
    expect_one_press(ship, tab, labs)
    expect ship.stock() == Packs { cartons: 4, boxes: 7 }

    later = ship.order(ship.bo, 1, :box)
    _ = ship.lee.send(ship.changing(unstocked, 2, :box))
    wait(5s)
    admin.send(Server.stock.receive(masks, 1, none, none))
    wait(5s)
    for id in [later, unstocked] { expect_one_press(ship, tab, id) }
  })
}
