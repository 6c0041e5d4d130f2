// The example in README.md, step by step, from an empty ship.
import test_tabs { BrowserTab, css, open_tab }
import server/scenarios { checkpoint, wait }
import ./account { mailed_code, sign_in_by_form }
import ./main { play }
import ./screens { enter, plans }

with scenarios, test_tabs

// Returns the link that they're mailed.
fn invite_to_ward(tab: BrowserTab, name: Str) -> Text {
  since = checkpoint()
  tab.click("Invite someone")
  tab.type("Their name", name)
  tab.type("Their email", "{name.lower_ascii()}@example.com")
  tab.type("Their department", "Ward")
  tab.click("Invite")
  "/reset#{mailed_code(name, since)}"
}

fn accept(tab: BrowserTab, link: Str, name: Str) {
  tab.visit(link)
  tab.type("Password", "a-password")
  tab.click("Set password")
  tab.click("Sign in with it")
  sign_in_by_form(tab, name, "a-password")
}

test "on an empty ship, a mix-up is questioned, held, put right and filled" {
  play(() => {
    store = open_tab("/")
    sign_in_by_form(store, "admin", "a-password")
    store.click("Supplies")
    store.click("Add a supply")
    store.type("Name", "Gloves")
    store.type("Pieces per box", "100")
    store.type("Boxes per carton", "10")
    store.click("Add")
    store.type("Cartons delivered", "5")
    store.click("Add to stock")

    store.click("Set for the whole ship")
    enter(store, "10", "pieces")
    store.click("Save")

    store.click("People")
    store.type("New department", "Ward")
    store.click("Add department")
    (anns_link, bos_link) = (invite_to_ward(store, "Ann"), invite_to_ward(store, "Bo"))

    ward = open_tab("/", browser: "private")
    accept(ward, anns_link, "ann")
    ward.click("New order")
    ward.click(css(".tiles a"))
    enter(ward, "10", "cartons")
    expect ward.is_visible("Did you mean 10 pieces?")

    ward.click("Order it anyway")
    expect ward.texts(css(".card .badge")) == ["Held"] and not ward.is_visible("Confirm 10 cartons")
    store.click("Pick list")
    expect store.texts(css("h2")) == ["Held, and not to be picked yet"]

    accept(ward, bos_link, "bo")
    expect ward.is_visible("Was this meant to be 10 pieces?")
      and ward.is_visible("Confirm 10 cartons")
    ward.click("Make it 10 pieces")

    wait(5s)
    expect plans(store) == ["10 pieces", "Open a carton, and one of its boxes."]
    store.click("Mark filled: Gloves for Ward")
    store.click("Supplies")
    expect store.has_text(css("tbody"), "4 cartons + 9 boxes + 90 pieces")
  })
}
