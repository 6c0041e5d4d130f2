// The order form and the usual amounts, through the page.
import test_tabs { BrowserTab, css }
import extra/data_table
import server/scenarios
import ../share/units { Quantity }
import ./history
import ./main { play }
import ./screens { enter }
import ./ship { Ship, sizes }
import ./stock

with scenarios

fn verdict(tab: BrowserTab) -> List<Text> { tab.texts(css(".verdict :is(h3, p, button)")) }

test "someone who types ten cartons is asked if they meant ten pieces" with test_tabs {
  play(() => {
    ship = Ship()
    ship.fill_pieces(ship.bo, [500, 8, 30, 10, 12, 9])
    tab = ship.ann.open_tab("/new")
    expect tab.texts(css(".tiles small")) == ["Usually 10 pieces"]
    tab.type("Find a supply", "glo")
    tab.press("enter")
    enter(tab, "10", "cartons")
    expect verdict(tab) == [
      "Did you mean 10 pieces?",
      "That's 10,000 pieces, 1,000 times the usual 10 pieces. A colleague will have to confirm it.",
      "Yes, make it 10 pieces",
    ]
    expect tab.is_visible("Order it anyway")

    tab.click("Yes, make it 10 pieces")
    expect verdict(tab) == ["That's 10 pieces, in line with the usual 10 pieces."]
    tab.click("Place the order")
    open = ship.ann.send(Server.habits.slip(ship.gloves)).open
    expect open.map(card => (card.pieces, card.stage)) == [(10, :ready)]
  })
}

test "the chart draws the last five fills, this order and the limit on one scale" with test_tabs {
  play(() => {
    ship = Ship()
    ship.fill_pieces(ship.bo, [500, 8, 30, 10, 12, 9])
    tab = ship.ann.open_tab("/new/{ship.gloves}")
    enter(tab, "1", "boxes")
    expect tab.texts(css(".fills .number")) == ["8", "30", "10", "12", "9", "100"]
    expect tab.texts(css("figcaption"))
      == ["Held above 40 pieces, which is 4 times the median of the last 5."]
    expect tab.attribute(css("li:nth-child(2) .bar"), "style") == "width: 30%;"
    expect tab.attribute(css(".this.over .bar"), "style") == "width: 100%;"
    expect tab.attribute(css(".this .limit"), "style") == "left: 40%;"
    enter(tab, "10", "cartons")
    expect tab.attribute(css("li:nth-child(2) .bar"), "style") == "width: 20%;"
    expect tab.attribute(css(".this .runs-off"), "style") == "width: 100%;"
    enter(tab, "40", "pieces")
    expect tab.count(css(".over")) == 0 and tab.is_visible("Place the order")
  })
}

test "with a short history it still suggests, upward too, and says that nothing is held"
    with test_tabs {
  play(() => {
    ship = Ship()
    ship.fill_pieces(ship.bo, [200, 200, 200])
    tab = ship.ann.open_tab("/new/{ship.gloves}")
    enter(tab, "2", "pieces")
    expect verdict(tab)[..2]
      == ["Did you mean 2 boxes?", "That's 2 pieces, far less than the usual 2 boxes (200 pieces)."]
    enter(tab, "11", "boxes")
    expect verdict(tab) == [
      "That's 1,100 pieces, over 5 times the usual 2 boxes (200 pieces). It won't be held, so check it yourself.",
      "Make it the usual 2 boxes",
    ]
  })
}

test "one or two mistaken fills aren't suggested to the next person, though three are"
    with test_tabs {
  fills = each(1, 2, 3)
  play(() => {
    ship = Ship()
    ship.fill_times(ship.bo, fills, 10, :carton)
    tab = ship.ann.open_tab("/new/{ship.gloves}")
    enter(tab, "10", "pieces")
    remark = "That's 10 pieces, far less than the usual 10 cartons (10,000 pieces)."
    if fills < 3 {
      expect verdict(tab) == [remark]
    } else {
      expect verdict(tab) == ["Did you mean 10 cartons?", remark, "Yes, make it 10 cartons"]
    }
  })
}

test "one fill is enough to suggest a smaller unit" with test_tabs {
  play(() => {
    ship = Ship()
    ship.fill_pieces(ship.bo, [10])
    tab = ship.ann.open_tab("/new/{ship.gloves}")
    enter(tab, "10", "cartons")
    expect verdict(tab)[0] == "Did you mean 10 pieces?"
  })
}

// This presses whatever the form offers, so it doesn't depend on where an offer comes from.
test "the form offers more than was typed only once there are three fills" with test_tabs {
  set_time_limit(5m)
  (fills, usual) = (each(1, 2, 3), each(2, 200, 2_000))
  play(() => {
    ship = Ship()
    ship.fill_pieces(ship.bo, List.filled(fills, usual))
    tab = ship.ann.open_tab("/new/{ship.gloves}")
    for (unit, size) in [("pieces", 1), ("boxes", 100), ("cartons", 1_000)] {
      for count in [1, 2, 11, 30] {
        enter(tab, "{count}", unit)
        typed = count * size
        is_offered = tab.count(css(".verdict button")) > 0
        expect is_offered == (typed > 4 * usual or (4 * typed < usual and fills == 3))
        if not is_offered { continue }
        tab.click(css(".verdict button"))
        offered =
          tab.texts(css(".this .number"))[0].replace(",", "").to_int() else panic("a number")
        expect offered < typed or fills == 3
      }
    }
  })
}

test "a first order needs a unit and a number, and a second is warned of the first" with test_tabs {
  play(() => {
    ship = Ship()
    tab = ship.ann.open_tab("/new/{ship.gloves}")
    tab.type("How many", "3")
    tab.click("Place the order")
    enter(tab, "0", "boxes")
    tab.click("Place the order")
    expect tab.is_visible("Enter a whole number from 1 to 100,000.")
    expect ship.ann.send(Server.habits.slip(ship.gloves)).open.is_empty()

    tab.type("How many", "3")
    expect verdict(tab)
      == ["That's 300 pieces. Your department hasn't had this before, so check the unit yourself."]
    tab.click("Place the order")
    expect ship.bo.open_tab("/new/{ship.gloves}").texts(css(".alert"))
      == ["Ann has already ordered 3 boxes of this, and it hasn't come yet."]
    expect ship.lee.open_tab("/new/{ship.gloves}").count(css(".alert")) == 0
  })
}

test "an order is placed once, whatever the network does" with test_tabs {
  play(() => {
    ship = Ship()
    tab = ship.ann.open_tab("/new/{ship.gloves}")
    enter(tab, "2", "boxes")
    tab.set_network(each(:lost_request(1), :lost_reply(1), :repeat(5s)))
    tab.click("Place the order")
    scenarios.wait(45s)
    expect ship.ann.send(Server.habits.slip(ship.gloves)).open.size == 1
  })
}

test "the storekeeper sees what each department usually takes of a supply" with test_tabs {
  play(() => {
    ship = Ship()
    ship.fill_pieces(ship.ann, [300, 100, 200, 900, 150])
    ship.fill_pieces(ship.lee, [7, 5])
    tab = ship.sam.open_tab("/supplies/{ship.gloves}")
    expect tab.texts(css("#usage td:not(:last-child)")) == [
      "Lab", "5 pieces", "Too few fills yet",
      "Ward", "2 boxes (200 pieces)", "800 pieces",
    ]
    expect ship.ann.send(Server.habits.of_supply(ship.gloves)) fails e and e.kind is :forbidden
  })
}

test "the largest packs, stock and order are worked out exactly on every screen" with test_tabs {
  play(() => {
    ship = Ship()
    huge = supplies.Details { name: "Beads", pieces_per_box: 10_000, boxes_per_carton: 10_000 }
    beads = ship.sam.send(Server.supplies.add(huge))
    ship.sam.send(Server.stock.receive(beads, 100_000_000, 100_000_000, 99_999_999))
    for _ in 0..3 {
      ship.sam.send(ship.filling(ship.order(ship.ann, 100_000, :carton, beads)))
    }

    tab = ship.ann.open_tab("/new/{beads}")
    enter(tab, "100000", "pieces")
    expect verdict(tab)[0] == "Did you mean 100,000 cartons?"
    tab.click("Yes, make it 100,000 cartons")
    tab.click("Place the order")
    expect tab.is_visible("10,000,000,000,000 pieces")

    store = ship.sam.open_tab("/supplies/{beads}")
    expect store.texts(css(".stats dd"))[3] == "9,971,000,099,999,999"
    store.visit("/supplies")
    expect store.has_text(css("tbody"), "99,700,000 cartons")
  })
}

test "what the department had last is offered first, and retired supplies not at all"
    with test_tabs {
  play(() => {
    ship = Ship()
    (aprons, masks, swabs) =
      (ship.add_supply("Aprons"), ship.add_supply("Masks"), ship.add_supply("Swabs"))
    ship.fill_pieces(ship.ann, [10])
    scenarios.wait(1h)
    ship.sam.send(ship.filling(ship.order(ship.ann, 20, :box, swabs)))
    ship.sam.send(ship.filling(ship.order(ship.lee, 1, :box, aprons)))
    ship.sam.send(Server.supplies.set_retired(masks, true))
    _ = ship.order(ship.bo, 1, :box, swabs)

    tab = ship.ann.open_tab("/new")
    expect tab.texts(css(".tiles strong")) == ["Swabs", "Gloves", "Aprons"]
    expect tab.texts(css(".tiles small"))
      == ["Usually 2 cartons (2,000 pieces)", "Usually 10 pieces", "None filled yet"]
    tab.visit("/supplies")
    expect tab.count(css("tbody .button")) == 3
    tab.click("Order Gloves")
    expect tab.is_visible("How many") and tab.count(css(".alert")) == 0
  })
}

// ## With a starting amount

fn sources(tab: BrowserTab) -> List<Text> { tab.texts(css(".goes-by, figcaption")) }

test "a first order of ten cartons is questioned and held, and each screen says what that goes by"
    with test_tabs {
  play(() => {
    ship = Ship()
    _ = ship.add_supply("Masks")
    ship.start_at(10, :piece)
    tab = ship.ann.open_tab("/new")
    expect tab.texts(css(".tiles small")) == ["Usually 10 pieces", "None filled yet"]
    tab.visit("/new/{ship.gloves}")
    ships = "the ship's starting amount of 10 pieces"
    caption = "Held above 40 pieces, which is 4 times the usual amount. That goes by {ships}."
    expect sources(tab) == ["The usual amount goes by {ships}.", caption]
    enter(tab, "10", "pieces")
    expect tab.attribute(css(".this .limit"), "style") == "left: 80%;"
    enter(tab, "10", "cartons")
    expect verdict(tab) == [
      "Did you mean 10 pieces?",
      "That's 10,000 pieces, 1,000 times the usual 10 pieces. A colleague will have to confirm it.",
      "Yes, make it 10 pieces",
    ]
    expect tab.texts(css(".fills .number")) == ["10,000"]

    tab.click("Order it anyway")
    expect sources(tab) == [caption]
      and tab.texts(css(".notice p")) == [
        "That's 1,000 times the usual 10 pieces, which goes by {ships}. Waiting for Bo to confirm it.",
      ]

    bos = ship.bo.open_tab("/")
    bos.click("Confirm 10 cartons")
    bos.click("Yes, we need that many")
    expect bos.texts(css("#ready .amount strong")) == ["10 cartons"]
    expect ship.ann.send(Server.history.page(data_table.Query {})).total == 0
  })
}

test "the form gives the starting amount beside the fills, and not once there are five"
    with test_tabs {
  afterwards = each(none, some(Quantity { count: 5, unit: :carton }))
  play(() => {
    ship = Ship()
    ship.start_at(10, :piece, ship.ward)
    ship.fill_pieces(ship.ann, [30, 35, 40, 100])
    tab = ship.ann.open_tab("/new/{ship.gloves}")
    both = "4 fills and the department's starting amount of 10 pieces"
    expect sources(tab) == [
      "The usual amount goes by {both}.",
      "Held above 140 pieces, which is 4 times the usual amount. That goes by {both}.",
    ]
    expect tab.texts(css(".fills .number")) == ["30", "35", "40", "100"]

    ship.fill_pieces(ship.ann, [120])
    if afterwards is some(amount) { ship.sam.send(ship.starting(amount, ship.ward)) }
    tab.reload()
    expect sources(tab) == ["Held above 160 pieces, which is 4 times the median of the last 5."]
    expect not tab.screen().contains("starting")
  })
}

test "the form offers more at once with a department's own amount, and with the ship's at three fills"
    with test_tabs {
  fills = each(0, 2, 3)
  play(() => {
    ship = Ship()
    ship.start_at(2, :box)
    ship.start_at(2, :box, ship.lab)
    ship.fill_times(ship.ann, fills, 2, :box)
    (wards, labs) =
      (ship.ann.open_tab("/new/{ship.gloves}"), ship.lee.open_tab("/new/{ship.gloves}"))
    for tab in [wards, labs] {
      enter(tab, "2", "cartons")
      expect verdict(tab)[0] == "Did you mean 2 boxes?"
      enter(tab, "2", "pieces")
    }

    expect verdict(labs)[0] == "Did you mean 2 boxes?"
    if fills < 3 {
      expect verdict(wards) == ["That's 2 pieces, far less than the usual 2 boxes (200 pieces)."]
    } else {
      expect verdict(wards)[0] == "Did you mean 2 boxes?"
    }
  })
}

test "an order that stays held says why, after the amount is raised and after it's cleared"
    with test_tabs {
  play(() => {
    ship = Ship()
    ship.start_at(10, :piece)
    id = ship.order(ship.ann, 6, :box)
    ship.start_at(2, :box)
    tab = ship.bo.open_tab("/orders/{id}")
    was_over = "That was over 4 times the usual amount when it was ordered."
    expect tab.texts(css(".notice p")) == [
      "{was_over} The usual amount now goes by the ship's starting amount of 2 boxes (200 pieces).",
    ]

    ship.sam.send(ship.clearing())
    tab.reload()
    expect tab.texts(css(".notice p, figcaption")) == [
      "{was_over} That went by a starting amount, which has since been cleared.",
      "This order stays held, though there's no limit for new ones until 5 have been filled.",
    ]
  })
}

test "after new packs, crew are given a starting amount in the new ones" with test_tabs {
  play(() => {
    ship = Ship()
    ship.start_at(2, :box)
    _ = ship.sam.send(ship.resizing(:new_packs, sizes(50)))
    expect sources(ship.ann.open_tab("/new/{ship.gloves}"))[0]
      == "The usual amount goes by the ship's starting amount of 4 boxes (200 pieces)."
  })
}

test "a tile with only a starting amount comes after what the department has had" with test_tabs {
  play(() => {
    ship = Ship()
    ship.sam.send(ship.filling(ship.order(ship.ann, 3, :box, ship.add_supply("Swabs"))))
    ship.start_at(2, :box, ship.ward)
    tab = ship.ann.open_tab("/new")
    expect tab.texts(css(".tiles :is(strong, small)"))
      == ["Swabs", "Usually 3 boxes (300 pieces)", "Gloves", "Usually 2 boxes (200 pieces)"]
    expect ship.lee.open_tab("/new").texts(css(".tiles small")).all(it => it == "None filled yet")
  })
}
