// A department's first screen.
import calls { Seen }
import test_tabs { BrowserTab, css }
import server/scenarios { wait }
import ../share/units { Packs }
import ./account { joined }
import ./main { play }
import ./ship { Ship }
import ./filling

with scenarios, test_tabs

fn amounts(tab: BrowserTab, section: Str) -> List<Text> {
  tab.texts(css("#{section} .amount strong"))
}

test "a newcomer is told whom to ask, and a new department that nothing is waiting" {
  play(() => {
    expect joined("mal").open_tab("/").has_text(css("main"), "Ask the storekeeper to put you in")
    expect Ship().lee.open_tab("/").is_visible("Nothing is waiting to be picked.")
  })
}

test "the board sorts a department's orders by stage, and leaves out the others'" {
  play(() => {
    ship = Ship()
    refused = ship.order(ship.ann, 7, :piece)
    _ = ship.held_order()
    _ = (
      ship.order(ship.bo, 40, :piece),
      ship.order(ship.lee, 3, :box),
      ship.order(ship.ann, 2, :piece),
    )
    wait(1m)
    ship.sam.send(Server.filling.turn_down(Seen.of(ship.card(refused).terms), "Wrong size"))
    wait(1m)
    ship.set_stock(Packs { pieces: 4 })
    ship.fill_pieces(ship.ann, [11])

    tab = ship.ann.open_tab("/")
    expect amounts(tab, "held") == ["10 cartons"]
    expect amounts(tab, "ready") == ["40 pieces", "2 pieces"]
    expect amounts(tab, "closed")
      == ["11 pieces", "7 pieces", "9 pieces", "12 pieces", "10 pieces", "30 pieces"]
    expect tab.texts(css("#closed .badge"))[..4] == ["Filled", "7 short", "Turned down", "Filled"]
    expect tab.texts(css(".remark")) == ["Sam: “Wrong size”"]
  })
}

test "a held order shows up for a colleague, who puts it right with one press" {
  play(() => {
    ship = Ship()
    (anns, bos) = (ship.ann.open_tab("/"), ship.bo.open_tab("/"))
    _ = ship.held_order()
    wait(5s)
    expect bos.texts(css("nav .badge")) == ["1"] and anns.count(css("nav .badge")) == 0
    bos.click("Make it 10 pieces")
    wait(5s)
    expect amounts(anns, "held") == [] and amounts(anns, "ready") == ["10 pieces"]
    expect bos.count(css("nav .badge")) == 0
  })
}
