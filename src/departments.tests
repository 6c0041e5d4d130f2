import test_tabs { css }
import server/scenarios
import ./account { joined, signed_in }
import ./main { play }
import ./people { invited }
import ./supplies

with scenarios

test "a newcomer sees nothing until the storekeeper puts them in a department" with test_tabs {
  play(() => {
    ann = joined("ann")
    expect ann.send(Server.supplies.list()) fails e and e.message.contains("Ask the storekeeper")

    office = invited("sam", :storekeeper).0.open_tab("/people")
    expect office.texts(css("nav .badge")) == ["1"]
    office.type("New department", "Ward")
    office.click("Add department")
    expect office.texts(css(".departments small")) == ["0 people"]
    office.click("Department of ann@example.com")
    office.click(css("[role=menuitemradio]", text: "Ward"))
    expect office.texts(css(".departments small"))
      == ["1 person, so nobody can confirm their held orders"]
    expect ann.send(Server.supplies.list()).is_empty() and office.count(css("nav .badge")) == 0

    office.click("Rename Ward")
    office.type("Department's name", "A Ward")
    office.click("Save")
    expect ann.send(Server.account.me()).department == "A Ward"

    office.click("Department of ann@example.com")
    office.click("None")
    expect ann.send(Server.supplies.list()) fails e and e.kind is :forbidden
  })
}

test "crew can't choose their own department" {
  play(() => {
    (ann, ann_id) = invited("ann")
    ward = signed_in("admin").send(Server.departments.add("Ward"))
    expect ann.send(Server.departments.post(ann_id, ward)) fails e and e.kind is :forbidden
  })
}

test "a department's name is its own, and a posting needs a real person and department" {
  play(() => {
    (admin, (_, ann_id)) = (signed_in("admin"), invited("ann"))
    (ward, lab) =
      (admin.send(Server.departments.add("Ward")), admin.send(Server.departments.add("Lab")))
    expect admin.send(Server.departments.add("ward")) fails e and e.message.contains("already")
    expect admin.send(Server.departments.rename(lab, Edit.of("Lab", "WARD"))) fails e
      and e.message.contains("already")
    expect admin.send(Server.departments.post(ann_id, "galley")) fails e and e.kind is :not_found
    expect admin.send(Server.departments.post("nobody", ward)) fails e and e.kind is :not_found
  })
}
