import server/scenarios
import ../share/units { Packs }
import ./main { play }
import ./ship { Ship }

with scenarios

fn wards_turns(ship: Ship) -> List<Turn> {
  ship.sam.send(Server.trolley.of_department(ship.ward)).map(item => item.turn)
}

fn filling(packs: Packs, opens_carton: Bool = false, opens_box: Bool = false) -> Turn {
  :fill(Pick { packs, opens_carton, opens_box })
}

// On paper the lab's line comes first, and opens the carton.
test "each line allows for those above it, but not for another department's" {
  play(() => {
    ship = Ship()
    expect wards_turns(ship) == []
    _ = ship.order(ship.lee, 1, :box)
    _ = (ship.order(ship.ann, 2, :box), ship.order(ship.bo, 3, :box))
    expect wards_turns(ship)
      == [filling(Packs { boxes: 2 }, opens_carton: true), filling(Packs { boxes: 3 })]
    expect ship.lee.send(Server.trolley.of_department(ship.lab)) fails e and e.kind is :forbidden
  })
}

test "a line that's short keeps back the later ones of its supply, and no others" {
  play(() => {
    ship = Ship()
    masks = ship.add_supply("Masks", "Rack B")
    ship.set_stock(Packs { boxes: 3 })
    _ = ship.order(ship.ann, 5, :carton, masks)
    for count in [2, 2, 1] { _ = ship.order(ship.ann, count, :box) }
    expect wards_turns(ship)
      == [filling(Packs { boxes: 2 }), :short(100), :behind_short, filling(Packs { cartons: 5 })]
  })
}

test "a line that the fills above it will hold takes no stock, and a held order isn't a line" {
  play(() => {
    ship = Ship()
    ship.fill_times(ship.ann, 4, 10, :piece)
    ship.set_stock(Packs { pieces: 110 })
    for count in [10, 100, 40] { _ = ship.order(ship.ann, count, :piece) }
    expect wards_turns(ship)
      == [filling(Packs { pieces: 10 }), :held, filling(Packs { pieces: 40 })]

    // One that would be short as well counts as short.
    ship.set_stock(Packs { pieces: 109 })
    expect wards_turns(ship) == [filling(Packs { pieces: 10 }), :short(1), :behind_short]

    ship.fill_pieces(ship.ann, [10])
    expect wards_turns(ship) == [filling(Packs { pieces: 10 }), filling(Packs { pieces: 40 })]
  })
}
