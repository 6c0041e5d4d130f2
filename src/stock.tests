import test_tabs { css }
import server/scenarios
import ./account { signed_in }
import ./main { play }
import ./ship { gloves }
import ./supplies

with scenarios

test "deliveries add up, and a count replaces them" with test_tabs {
  play(() => {
    admin = signed_in("admin")
    id = admin.send(Server.supplies.add(gloves))
    admin.send(Server.stock.receive(id, 2, 1, none))
    tab = admin.open_tab("/supplies/{id}")
    tab.click("Add to stock")
    expect tab.is_visible("Enter how many cartons, boxes or pieces arrived.")
    tab.type("Cartons delivered", "1")
    tab.type("Pieces delivered", "7")
    tab.click("Add to stock")
    expect tab.texts(css(".stats dd")) == ["3", "1", "7", "3,107"]

    tab.type("Boxes counted", "4")
    tab.click("Save the count")
    expect tab.texts(css(".stats dd")) == ["3", "4", "7", "3,407"]
  })
}

test "a delivery is added once, whatever the network does" with test_tabs {
  play(() => {
    admin = signed_in("admin")
    id = admin.send(Server.supplies.add(gloves))
    tab = admin.open_tab("/supplies/{id}")
    tab.type("Cartons delivered", "2")
    tab.set_network(each(:lost_request(1), :lost_reply(1), :repeat(5s)))
    tab.click("Add to stock")
    scenarios.wait(45s)
    expect admin.send(Server.supplies.one(id)).listing.stock == Packs { cartons: 2 }
  })
}

test "a count can't undo a later delivery, and a delivery can't overflow the count" {
  play(() => {
    admin = signed_in("admin")
    id = admin.send(Server.supplies.add(gloves))
    admin.send(Server.stock.receive(id, 2, none, none))
    counting = Server.stock.recount(id, Edit.of(Packs {}, Packs { boxes: 1 }))
    expect admin.send(counting) fails e and e.code == "changed_elsewhere"
    expect admin.send(Server.stock.receive(id, 100_000_000, none, none)) fails e
      and e.message == "That's more than the store can count."
  })
}
