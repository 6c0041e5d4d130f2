import test_tabs { BrowserTab, css }
import server/scenarios { wait }
import ./main { play }
import ./ship { Ship }

with scenarios, test_tabs

fn column(tab: BrowserTab, number: Int) -> List<Text> {
  tab.texts(css("tbody td:nth-child({number})"))
}

test "a department's history has its closed orders, and the storekeeper's has everyone's" {
  play(() => {
    ship = Ship()
    expect ship.ann.open_tab("/history").is_visible("No order has been closed yet.")
    (first, second) = (ship.order(ship.ann, 2, :carton), ship.order(ship.bo, 3, :box))
    _ = (ship.order(ship.bo, 77, :piece), ship.ann.send(ship.changing(first, 2, :box)))
    ship.fill_pieces(ship.lee, [5])
    wait(1m)
    ship.bo.send(ship.canceling(second))
    wait(1m)
    ship.sam.send(ship.filling(first))

    anns = ship.ann.open_tab("/history")
    expect column(anns, 2) == ["2 boxes changed", "3 boxes"] and column(anns, 3) == ["200", "300"]
    expect column(anns, 4) == ["Ann", "Bo"] and column(anns, 5) == ["Filled", "Canceled"]

    sams = ship.sam.open_tab("/history")
    expect column(sams, 2) == ["Ward", "Ward", "Lab"]
    sams.visit("/history?sort=pieces")
    expect column(sams, 4) == ["5", "200", "300"]
    sams.visit("/history?filter=stage:filled&search=ward")
    expect column(sams, 4) == ["200"]
  })
}

test "the second page starts where the first one ends" {
  play(() => {
    ship = Ship()
    ship.fill_pieces(ship.ann, List.filled_by(27, i => 100 + i))
    expect column(ship.ann.open_tab("/history?page=2"), 3) == ["101", "100"]
  })
}

test "an order that a colleague confirmed is marked" {
  play(() => {
    ship = Ship()
    id = ship.held_order()
    ship.bo.send(ship.confirming(id))
    ship.sam.send(ship.filling(id))
    expect column(ship.ann.open_tab("/history"), 2)[..2] == ["10 cartons confirmed", "9 pieces"]
  })
}
