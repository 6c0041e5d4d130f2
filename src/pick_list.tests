import calls { Seen }
import test_tabs { BrowserTab, css }
import server/scenarios { wait }
import ../share/units { Packs, Unit }
import ./account { signed_in }
import ./main { play }
import ./people { invited }
import ./screens { plans }
import ./ship { Ship, stocked_ship }
import ./departments

with scenarios, test_tabs

test "the storekeeper is told what to fetch and what to open, and held orders are set apart" {
  play(() => {
    ship = Ship()
    _ = ship.held_order()  // The fills before it leave 49 cartons, 9 boxes and 31 pieces.
    _ = (ship.order(ship.ann, 35, :piece), ship.order(ship.lee, 23, :box))
    tab = ship.sam.open_tab("/")
    expect tab.address() == "/picking" and tab.texts(css("nav .badge")) == ["2"]
    expect tab.texts(css("h2")) == ["Lab", "Ward", "Held, and not to be picked yet"]
    expect plans(tab) == ["2 cartons", "3 boxes", "35 pieces", "Open a box."]
    expect tab.texts(css("#held button")) == ["Turn down"]

    tab.click("Mark filled: Gloves for Ward")
    tab.click("Mark filled: Gloves for Lab")
    expect tab.is_visible("There's nothing to pick.")
    expect ship.stock() == Packs { cartons: 47, boxes: 5, pieces: 96 }
  })
}

test "a shortage is shown before it bites, and an order can be sent short" {
  play(() => {
    ship = Ship()
    ship.set_stock(Packs { boxes: 5 })
    _ = (ship.order(ship.lee, 3, :box), ship.order(ship.ann, 4, :box))
    tab = ship.sam.open_tab("/picking")
    scarce = "There isn't enough for every order of this."
    expect plans(tab) == ["3 boxes", scarce, "4 boxes", scarce]
    tab.click("Mark filled: Gloves for Lab")
    expect plans(tab) == ["2 boxes", "That's all there is, and 200 pieces short."]
    tab.click("Send short: Gloves for Ward")
    expect tab.is_visible("That closes the order, 200 pieces short.")
    tab.click("Send it short")
    expect ship.stock() == Packs {}

    _ = ship.order(ship.ann, 1, :box)
    wait(5s)
    expect plans(tab) == ["There's none in stock."] and tab.is_visible("Add stock")
  })
}

test "a large order with too short a history to hold it is pointed out, and can be turned down" {
  play(() => {
    ship = Ship()
    ship.fill_pieces(ship.ann, [10, 10])
    id = ship.order(ship.ann, 10, :carton)
    tab = ship.sam.open_tab("/picking")
    expect plans(tab)
      == ["10 cartons", "That's 1,000 times their usual, with too few fills to hold it."]
    tab.click("Turn down Gloves for Ward")
    tab.type("Tell Ward why", "Did you mean pieces?")
    tab.click("Turn it down")
    expect ship.card(id).stage is :turned_down
      and ship.card(id).trail[1].remark == "Did you mean pieces?"
  })
}

test "a likely mix-up is still pointed out when it would empty the shelf" {
  play(() => {
    ship = Ship()
    ship.fill_pieces(ship.ann, [10, 10])
    _ = ship.order(ship.ann, 60, :carton)
    expect ship.sam.open_tab("/picking").texts(css(".caution")) == [
      "That's 6,000 times their usual, with too few fills to hold it.",
      "That's all there is, and 10,020 pieces short.",
    ]
  })
}

// The ward usually takes one box, and the lab has ordered two.
test "a line has each caution that's true of it, whichever others it has" {
  set_time_limit(5m)
  (fills, ordered, in_stock) = (each(0, 1, 4), each(4, 5), each(0, 3, 5, 7))
  play(() => {
    ship = Ship()
    ship.fill_pieces(ship.ann, List.filled(fills, 100))
    ship.set_stock(Packs { boxes: in_stock })
    _ = (ship.order(ship.ann, ordered, :box), ship.order(ship.lee, 2, :box))

    shown = ship.sam.open_tab("/picking").texts(css("section:last-of-type .caution")).join(" ")
    expect shown.contains("times their usual") == (fills > 0 and ordered > 4)
    expect shown.contains("none in stock") == (in_stock == 0)
    expect shown.contains("pieces short") == (0 < in_stock < ordered)
    expect shown.contains("isn't enough for every order") == (ordered <= in_stock < ordered + 2)
  })
}

test "a line shows only its order's latest note, and the order's own screen shows each" {
  play(() => {
    (ship, _, _) = stocked_ship()
    id = ship.order(ship.ann, 1, :box, remark: "Latex-free only")
    _ = ship.bo.send(ship.changing(id, 2, :box, remark: "One more please"))
    _ = ship.ann.send(ship.changing(id, 3, :box))
    tab = ship.sam.open_tab("/picking")
    expect tab.texts(css(".remark")) == ["Bo: “One more please”"]
    tab.click("Gloves")
    expect tab.texts(css(".remark")) == ["“Latex-free only”", "“One more please”"]
  })
}

test "crew can't open the pick list" {
  play(() => {
    expect Ship().ann.open_tab("/picking").is_visible("Only the storekeeper can do that.")
  })
}

test "a new ship's storekeeper is shown what's left to set up" {
  play(() => {
    admin = signed_in("admin")
    _ = admin.send(Server.departments.add("Galley"))
    expect admin.open_tab("/").texts(css(".first-steps a")) == [
      "List your supplies, with their pack sizes and stock",
      "Invite the crew, and put each in their department",
    ]
    expect Ship().sam.open_tab("/").count(css(".first-steps")) == 0
  })
}

test "lines go in the order of their places, with no caution for just enough or a confirmed order" {
  play(() => {
    ship = Ship()
    (aprons, masks) = (ship.add_supply("Aprons", "Rack B"), ship.add_supply("Masks", "Rack A"))
    _ = (ship.order(ship.ann, 5, :carton, aprons), ship.order(ship.ann, 1, :carton, masks))
    ship.bo.send(ship.confirming(ship.held_order()))
    tab = ship.sam.open_tab("/picking")
    expect tab.texts(css(".order-title a")) == ["Gloves", "Masks", "Aprons"]
    expect plans(tab) == ["10 cartons", "1 carton", "5 cartons"]
    expect tab.has_text(css("main"), "confirmed by Bo")
  })
}

test "locations are sorted by their numbers, whatever their capitals, on both lists" {
  play(() => {
    ship = Ship()
    for location in ["Rack 10", "rack 9", "Rack 2", "Rack 2, shelf 11", "RACK 2, shelf 3"] {
      _ = ship.order(ship.ann, 1, :box, ship.add_supply("Kept at {location}", location))
    }

    in_order: List<Text> = ["Rack 2", "RACK 2, shelf 3", "Rack 2, shelf 11", "rack 9", "Rack 10"]
    tab = ship.sam.open_tab("/supplies")
    tab.click("Location")
    expect tab.texts(css("tbody td:nth-child(2)")) == in_order + [""]
    tab.visit("/picking")
    expect tab.texts(css(".location")) == in_order
  })
}

test "a held order's advice can be read in full at any width" {
  play(() => {
    ship = Ship()
    ship.fill_times(ship.lee, 5, 10, :piece)
    _ = ship.order(ship.lee, 10, :carton)
    (tab, advice) = (ship.sam.open_tab("/picking"), css("#held small", showing: "Lab: "))
    expect tab.texts(advice)
      == ["Lab: Nobody else in Lab can confirm it. The storekeeper can add a colleague."]
    for width in [320, 390, 700, 980, 1_280, 1_920] {
      tab.resize(width, 800)
      expect not tab.overflows_horizontally(advice) and not tab.overflows_horizontally(css("html"))
    }
  })
}

// ## On paper

fn printed_plans(tab: BrowserTab) -> List<Text> {
  tab.set_printing(true)
  printed = plans(tab)
  tab.set_printing(false)
  printed
}

test "on paper each line allows for those above it, and on the screen none does" {
  play(() => {
    ship = Ship()
    ship.set_stock(Packs { cartons: 1 })
    (cy, _) = invited("Cy", :crew, ship.sam.send(Server.departments.add("Theater")))
    wards = ship.order(ship.ann, 5, :box)
    ids = [ship.order(ship.lee, 3, :box), ship.order(cy, 3, :box), wards]
    tab = ship.sam.open_tab("/picking")
    (opening, scarce) = ("Open a carton.", "There isn't enough for every order of this.")
    expect plans(tab)
      == ["3 boxes", opening, scarce, "3 boxes", opening, scarce, "5 boxes", opening, scarce]
    expect printed_plans(tab) == [
      "3 boxes",
      opening,
      scarce,
      "3 boxes",
      scarce,
      "4 boxes",
      "That's all there is, and 100 pieces short.",
    ]

    tab.click("Mark filled: Gloves for Lab")
    tab.click("Mark filled: Gloves for Theater")
    tab.click("Send short: Gloves for Ward")
    tab.click("Send it short")
    for i, boxes in [3, 3, 4] {
      expect ship.card(ids[i]).trail[1].step == :filled(Packs { boxes })
    }

    expect ship.stock() == Packs {}
  })
}

test "the paper gives the order of work, keeps the cautions, and skips a line that will be held" {
  play(() => {
    ship = Ship()
    ship.fill_times(ship.ann, 4, 10, :piece)
    ship.fill_times(ship.lee, 1, 10, :piece)
    ship.set_stock(Packs { cartons: 1, boxes: 2, pieces: 20 })
    _ = ship.order(ship.lee, 1, :carton)
    for (count, unit) in [(10, Unit.piece), (1, :box), (40, :piece)] {
      _ = ship.order(ship.ann, count, unit)
    }

    tab = ship.sam.open_tab("/picking")
    expect printed_plans(tab) == [
      "1 carton",
      "That's 100 times their usual, with too few fills to hold it.",
      "10 pieces",
      "Don't pick this. After the lines above, it's over 4 times their usual, and will be held.",
      "40 pieces",
      "Open a box.",
    ]

    expect tab.texts(css("hgroup p")) == ["Each order is worked out from what's on the shelf now."]
    tab.set_printing(true)
    expect tab.texts(css("hgroup p")) == [
      "Pick these and mark them filled in this order, from top to bottom. Each is worked out from what the lines above it leave.",
    ]
  })
}

test "the paper skips a line that will be held once a fill has replaced a stand-in" {
  play(() => {
    ship = Ship()
    ship.start_at(1, :box)
    ship.fill_times(ship.ann, 2, 10, :piece)
    (_, boxes) = (ship.order(ship.ann, 10, :piece), ship.order(ship.ann, 3, :box))
    tab = ship.sam.open_tab("/picking")
    expect plans(tab) == ["10 pieces", "3 boxes"]
    expect printed_plans(tab) == [
      "10 pieces",
      "Don't pick this. After the lines above, it's over 4 times their usual, and will be held.",
    ]

    tab.click(css(".picks li:first-child button.primary"))
    expect ship.card(boxes).stage is :held and tab.texts(css("#held .amount strong")) == ["3 boxes"]
  })
}

type Few = Int where 0 <= it <= 5
data Wish { is_wards: Bool, is_gauze: Bool, count: Few, unit: Unit }

// The ward is some small fills short of five, so a line can also put a later one on hold. Any
// starting amounts are in boxes.
test "marking a printed list from top to bottom saves just what the paper says" (
  wishes: List<Wish>,
  fills_to_go: Few,
  ships_amount: Few?,
  wards_amount: Few?,
  cartons: Few,
  boxes: Few,
  pieces: Few,
) {
  set_time_limit(5m)
  play(() => {
    ship = Ship()
    gauze = ship.add_supply("Gauze", "Rack A")
    ship.fill_times(ship.ann, 5 - fills_to_go, 3, :piece)
    ship.set_stock(Packs { cartons, boxes, pieces })
    for wish in wishes[..min(wishes.size, 12)] {
      who = if wish.is_wards { ship.ann } else { ship.lee }
      _ = ship.order(
        who,
        wish.count + 1,
        wish.unit,
        if wish.is_gauze { gauze } else { ship.gloves },
      )
    }

    if ships_amount is some(count) { ship.start_at(count + 1, :box) }
    if wards_amount is some(count) { ship.start_at(count + 1, :box, ship.ward) }
    for line in ship.sam.send(Server.pick_list.current()).ready {
      id = line.card.terms.id
      plan = match line.turn {
        :fill(pick) => Plan { pick, missing: 0 }
        :short(all_there_is) => all_there_is
        :behind_short => panic("the paper keeps no line back")
        :held => {
          expect ship.card(id).stage is :held
          continue
        }
      }

      pick = plan.pick else {
        listed = ship.sam.send(Server.pick_list.current()).ready
        expect listed.any(it => it.card.terms.id == id and it.plan.pick is none)
        continue
      }

      ship.sam.send(Server.filling.fill(Seen.of(line.card.terms), Seen.of(pick)))
      expect ship.card(id).trail[1].step == :filled(pick.packs)
      expect ship.card(id).missing == plan.missing
    }
  })
}
