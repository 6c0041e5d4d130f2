// One order's screen, as each person sees it.
import test_tabs { BrowserTab, css }
import server/scenarios { anonymous, as_user, checkpoint, wait }
import ../share/units { Packs }
import ./account { mailed_code }
import ./main { play }
import ./people { id_of, invited }
import ./reset
import ./ship { Ship }

with scenarios

fn buttons(tab: BrowserTab) -> List<Text> { tab.texts(css("main .card button")) }
fn trail(tab: BrowserTab) -> List<Text> { tab.texts(css(".trail span")) }

test "a held order offers each person just what the server allows them" with test_tabs {
  play(() => {
    ship = Ship()
    _ = invited("Cy", :crew, ship.ward)
    address = "/orders/{ship.held_order()}"
    anns = ship.ann.open_tab(address)
    expect anns.texts(css(".notice :is(h3, p)")) == [
      "Was this meant to be 10 pieces?",
      "That's 1,000 times the usual 10 pieces. Waiting for Bo or Cy to confirm it.",
    ]
    expect buttons(anns) == ["Make it 10 pieces", "Change", "Cancel"]
    expect buttons(ship.bo.open_tab(address))
      == ["Make it 10 pieces", "Confirm 10 cartons", "Change", "Cancel"]
    expect buttons(ship.sam.open_tab(address)) == []
    expect ship.lee.open_tab(address).is_visible("There's no such order.")
  })
}

test "someone whose only colleague has left is told that nobody can confirm" with test_tabs {
  play(() => {
    ship = Ship()
    (_, kim_id) = invited("Kim", :crew, ship.lab)
    ship.fill_pieces(ship.lee, [1, 1, 1, 1, 1])
    id = ship.order(ship.lee, 5, :piece)
    expect ship.lee.send(Server.orders.confirmers(id)) == ["Kim"]
    expect ship.ann.send(Server.orders.confirmers(id)) fails e and e.kind is :not_found
    ship.sam.send(Server.people.set_disabled(kim_id, true))
    expect ship.sam.send(Server.departments.post(kim_id, ship.lab)) fails e
      and e.message.contains("disabled")
    expect ship.lee.open_tab("/orders/{id}")
      .has_text(css(".notice"), "Nobody else in Lab can confirm it.")
  })
}

test "nobody is told to wait for someone who hasn't accepted their invitation" with test_tabs {
  play(() => {
    ship = Ship()
    ship.sam.send(Server.people.invite("Kim", "kim@example.com", :crew, ship.lab))
    ship.fill_pieces(ship.lee, [1, 1, 1, 1, 1])
    id = ship.order(ship.lee, 5, :piece)
    expect ship.lee.open_tab("/orders/{id}")
      .has_text(css(".notice"), "Nobody else in Lab can confirm it.")
  })
}

const nobody_else = "Nobody else in Ward can confirm it. The storekeeper can add a colleague."

test "when an edit leaves nobody to confirm, the department is told a way out, which works"
    with test_tabs {
  play(() => {
    ship = Ship()
    id = ship.held_order()
    _ = ship.bo.send(ship.changing(id, 9, :carton))
    (anns, bos) = (ship.ann.open_tab("/"), ship.bo.open_tab("/orders/{id}"))
    way_out = "Or Ann, who placed it, can set the quantity anew, or cancel it and order again."
    for tab in [anns, bos] {
      expect tab.texts(css(".notice p"))
        == ["That's 900 times the usual 10 pieces. {nobody_else} {way_out}"]
    }

    expect ship.sam.open_tab("/picking").texts(css("#held .amount + small"))
      == ["Ward: {nobody_else}"]
    _ = ship.ann.send(ship.changing(id, 90, :box))
    ship.bo.send(ship.confirming(id))
  })
}

type Twist = third_colleague | placer_leaves | editor_leaves | no_edits_left

test "a way out is only given where it's needed and would work" with test_tabs {
  twist = each(Twist.all)
  play(() => {
    ship = Ship()
    id = ship.held_order()
    edits = if twist is :no_edits_left { 50 } else { 1 }
    for count in 1..=edits { _ = ship.bo.send(ship.changing(id, count, :box)) }
    if twist is :third_colleague { _ = invited("Cy", :crew, ship.ward) }
    if twist is :placer_leaves | :editor_leaves {
      leaver = id_of(ship.sam, if twist is :placer_leaves { "Ann" } else { "Bo" })
      ship.sam.send(Server.departments.post(leaver, ship.lab))
    }

    reader = if twist is :placer_leaves { ship.bo } else { ship.ann }
    expect reader.open_tab("/orders/{id}").texts(css(".notice p"))[0].ends_with(match twist {
      :third_colleague => "Waiting for Cy to confirm it."
      :placer_leaves | :editor_leaves => nobody_else
      :no_edits_left => "Or Ann, who placed it, can cancel it and order again."
    })
  })
}

type AccountMove = invite | send_again | accept | withdraw | disable | enable | to_lab | to_ward

// Returns whether Kim can sign in, and is then allowed to confirm the order.
fn kim_can_confirm(id: Str) -> Bool {
  reply = anonymous().post_call(Server.account.sign_in("kim@example.com", "a-password"))
  if reply.status() != 200 { return false }
  card = as_user("kim").with_login(reply).send(Server.orders.one(id)) catch _ { return false }
  card.allowed.has(:confirm)
}

// Some of the moves are refused, which is fine.
test "a held order waits for someone just if they could confirm it" (moves: List<AccountMove>)
    with test_tabs {
  set_time_limit(5m)
  play(() => {
    ship = Ship()
    ship.fill_pieces(ship.lee, [1, 1, 1, 1, 1])
    id = ship.order(ship.lee, 5, :piece)
    tabs = [ship.lee.open_tab("/orders/{id}"), ship.sam.open_tab("/picking")]
    var code = ""
    for move in [AccountMove.invite] + moves[..min(moves.size, 6)] {
      kim = ship.sam.send(Server.people.list()).first_where(it => it.name == "Kim")?.id else "gone"
      since = checkpoint()
      reply = match move {
        :invite =>
          ship.sam.post_call(Server.people.invite("Kim", "kim@example.com", :crew, ship.lab))
        :send_again => ship.sam.post_call(Server.people.send_again(kim))
        :accept => anonymous().post_call(Server.reset.set_password(code, "a-password"))
        :withdraw => ship.sam.post_call(Server.people.withdraw(kim))
        :disable => ship.sam.post_call(Server.people.set_disabled(kim, true))
        :enable => ship.sam.post_call(Server.people.set_disabled(kim, false))
        :to_lab => ship.sam.post_call(Server.departments.post(kim, ship.lab))
        :to_ward => ship.sam.post_call(Server.departments.post(kim, ship.ward))
      }

      if move is :invite | :send_again and reply.status() == 200 {
        code = mailed_code("Kim", since)
      }

      wait(5s)
      advice = if kim_can_confirm(id) { "Waiting for Kim" } else { "Nobody else in Lab" }
      for tab in tabs { expect tab.has_text(css("main"), advice) }
    }
  })
}

test "an order is confirmed, changed, corrected and filled, and its trail tells all that"
    with test_tabs {
  play(() => {
    ship = Ship()
    id = ship.held_order()
    (anns, bos) = (ship.ann.open_tab("/orders/{id}"), ship.bo.open_tab("/orders/{id}"))
    bos.click("Confirm 10 cartons")
    expect bos.is_visible("Does Ward really need 10 cartons (10,000 pieces) of Gloves?")
    bos.click("Yes, we need that many")
    wait(5s)
    expect anns.texts(css(".card .badge")) == ["To be picked"]

    anns.click("Change Gloves")
    expect anns.is_visible("Bo confirmed 10 cartons. A change clears that.")
    anns.type("How many", "12")
    anns.type("Note", "Two more")
    anns.click("Save")
    expect anns.texts(css(".card .badge")) == ["Held"]

    anns.click("Make it 12 pieces")
    ship.set_stock(Packs { pieces: 9 })
    ship.sam.send(ship.filling(id))
    wait(5s)
    expect trail(bos) == [
      "Ann ordered 10 cartons (10,000 pieces)",
      "Bo confirmed it",
      "Ann changed it to 12 cartons (12,000 pieces)",
      "“Two more”",
      "Ann changed it to 12 pieces",
      "Sam sent 9 pieces, which was 3 pieces short",
    ]
    expect buttons(bos) == []
  })
}

test "a quantity that changes while a colleague is being asked isn't confirmed" with test_tabs {
  play(() => {
    ship = Ship()
    id = ship.held_order()
    tab = ship.bo.open_tab("/orders/{id}")
    tab.click("Confirm 10 cartons")
    _ = ship.ann.send(ship.changing(id, 40, :carton))
    wait(each(0s, 5s))
    tab.click("Yes, we need that many")
    expect tab.has_text(css("body"), "changed since")
    expect ship.card(id).stage is :held
  })
}

test "an order is canceled only after a second press" with test_tabs {
  play(() => {
    ship = Ship()
    id = ship.order(ship.ann, 2, :box)
    tab = ship.bo.open_tab("/orders/{id}")
    tab.click("Cancel Gloves")
    tab.click("Keep it")
    expect ship.card(id).stage is :ready
    tab.click("Cancel Gloves")
    tab.click("Cancel the order")
    expect trail(tab) == ["Ann ordered 2 boxes (200 pieces)", "Bo canceled it"]
  })
}

test "an order that stays held after the median has risen says why" with test_tabs {
  play(() => {
    ship = Ship()
    ship.fill_pieces(ship.ann, [20, 20, 20, 20, 20])
    id = ship.order(ship.ann, 1, :box)
    ship.fill_pieces(ship.ann, [80, 80, 80])
    expect ship.bo.open_tab("/orders/{id}").texts(css(".notice p"))
      == ["That was over 4 times the usual amount when it was ordered."]
  })
}
