import test_tabs { css, open_tab }
import server/scenarios { TestClient, anonymous, checkpoint }
import ./account { mailed_code, signed_in }
import ./departments
import ./main { play }
import ./people
import ./reset
import ./roles { Role }

// Returns someone whom the admin has invited, and their account's id.
pub fn invited(name: Str, role: Role = :crew, department_id: Text? = none) -> (TestClient, Text) {
  (admin, since) = (signed_in("admin"), checkpoint())
  admin.send(Server.people.invite(name, "{name.lower_ascii()}@example.com", role, department_id))
  anonymous().send(Server.reset.set_password(mailed_code(name, since), "a-password"))
  (signed_in(name), id_of(admin, name))
}

pub fn id_of(staff: TestClient, name: Str) -> Text {
  everyone = staff.send(Server.people.list())
  copy (everyone.first_where(it => it.email == "{name.lower_ascii()}@example.com")
    else panic("not listed")).id
}

test "an admin invites someone as a storekeeper, demotes them, and disables them"
    with scenarios, test_tabs {
  play(() => {
    (office, since) = (signed_in("admin").open_tab("/account"), checkpoint())
    office.click("People")
    office.click("Invite someone")
    office.type("Their name", "ann")
    office.type("Their email", "ann@example.com")
    office.type("Their role", "storekeeper")
    office.click("Invite")
    anonymous().send(Server.reset.set_password(mailed_code("ann", since), "a-password"))

    ann = signed_in("ann")
    expect ann.send(Server.people.list()).size == 2
    office.click("Account of ann@example.com")
    office.click("Make crew")
    expect ann.send(Server.people.list()) fails e and e.kind is :forbidden
    office.click("Account of ann@example.com")
    office.click("Disable")
    expect ann.send(Server.people.list()) fails e and e.kind is :signed_out
  })
}

test "a storekeeper can't give a role, or change their equals or an admin" with scenarios {
  play(() => {
    ((ann, _), _) = (invited("ann", :storekeeper), invited("bo", :storekeeper))
    inviting = Server.people.invite("cy", "cy@example.com", :storekeeper, none)
    expect ann.send(inviting) fails e and e.kind is :forbidden
    for person in ann.send(Server.people.list()) {
      expect ann.send(Server.people.set_disabled(person.id, true)) fails e and e.kind is :forbidden
    }
  })
}

test "an admin can disable another, even the first, but not themselves" with scenarios {
  play(() => {
    ((ann, ann_id), first) = (invited("ann", :admin), signed_in("admin"))
    ann.send(Server.people.set_disabled(id_of(ann, "admin"), true))
    expect first.send(Server.people.list()) fails e and e.kind is :signed_out
    expect ann.send(Server.people.set_disabled(ann_id, true)) fails e and e.kind is :forbidden
  })
}

// ## Inviting someone again

fn kim_in(staff: TestClient) -> Person {
  staff.send(Server.people.list()).first_where(it => it.name == "Kim") else panic("not listed")
}

test "the form leaves the department and the role of someone who is already invited"
    with scenarios, test_tabs {
  play(() => {
    admin = signed_in("admin")
    ward = admin.send(Server.departments.add("Ward"))
    admin.send(Server.people.invite("Kim", "kim@example.com", :storekeeper, ward))
    office = admin.open_tab("/people")
    office.click("Invite someone")
    office.type("Their name", "Kim")
    office.type("Their email", "kim@example.com")
    office.click("Invite")
    expect (kim_in(admin).role, kim_in(admin).department) == (:storekeeper, "Ward")
    expect office.texts(css(".field-error")) == [
      "That address is already invited. For a new link, choose “Send again” in their row's menu.",
    ]
  })
}

test "no invitation changes anyone who is already listed, or mails them" with scenarios {
  set_time_limit(5m)
  (standing, role, sender) =
    (each(Standing.all), each(Role.crew, Role.storekeeper), each("admin", "Sam"))
  play(() => {
    (admin, _, since) = (signed_in("admin"), invited("Sam", :storekeeper), checkpoint())
    ward = admin.send(Server.departments.add("Ward"))
    admin.send(Server.people.invite("Kim", "kim@example.com", role, ward))
    code = mailed_code("Kim", since)
    match standing {
      :invited => {}
      :active => anonymous().send(Server.reset.set_password(code, "a-password"))
      :disabled => admin.send(Server.people.set_disabled(kim_in(admin).id, true))
    }

    (staff, listed, later) = (signed_in(sender), admin.send(Server.people.list()), checkpoint())
    for email in ["kim@example.com", "KIM@Example.com", " kim@example.com "] {
      reply = staff.post_call(Server.people.invite("Kimberly", email, :crew, none))
      expect admin.send(Server.people.list()) == listed and 400 <= reply.status() < 500
    }

    scenarios.wait(1m)
    expect later.outgoing_calls("MAIL kim@example.com").is_empty()
  })
}

test "Send again replaces the link, whether or not it has expired, and nothing else"
    with scenarios, test_tabs {
  set_time_limit(5m)
  play(() => {
    (admin, since) = (signed_in("admin"), checkpoint())
    ward = admin.send(Server.departments.add("Ward"))
    admin.send(Server.people.invite("Kim", "kim@example.com", :storekeeper, ward))
    (old_code, was) = (mailed_code("Kim", since), kim_in(admin))
    scenarios.wait(each(1h, 200h))

    (office, later) = (signed_in("admin").open_tab("/people"), checkpoint())
    office.click("Account of kim@example.com")
    office.click("Send again")
    code = mailed_code("Kim", later)
    expect kim_in(signed_in("admin")) == was
    expect anonymous().send(Server.reset.set_password(old_code, "a-password")) fails _
    anonymous().send(Server.reset.set_password(code, "a-password"))
    me = signed_in("Kim").send(Server.account.me())
    expect (me.name, me.department, me.keeps_store, me.is_admin) == ("Kim", "Ward", true, false)
  })
}

test "a link is sent again by just those who may withdraw it" with scenarios {
  set_time_limit(5m)
  (role, senders_role) = (each(Role.all), each(Role.all))
  play(() => {
    (admin, (sender, _)) = (signed_in("admin"), invited("Sam", senders_role))
    admin.send(Server.people.invite("Kim", "kim@example.com", role, none))
    id = kim_in(admin).id
    is_allowed = senders_role is :admin or (senders_role is :storekeeper and role is :crew)
    if senders_role is not :crew {
      expect sender.send(Server.people.invite("Kim", "kim@example.com", :crew, none)) fails e
        and e.message.contains("ask an admin") != is_allowed
    }

    status = if is_allowed { 200 } else { 403 }
    expect sender.post_call(Server.people.send_again(id)).status() == status
    expect sender.post_call(Server.people.withdraw(id)).status() == status
  })
}

test "no link is sent from an old screen to someone who has joined, or is withdrawn or disabled"
    with scenarios {
  play(() => {
    (admin, (_, anns_id)) = (signed_in("admin"), invited("Ann"))
    expect admin.send(Server.people.send_again(anns_id)) fails e and e.message.contains("joined")
    admin.send(Server.people.invite("Kim", "kim@example.com", :crew, none))
    id = kim_in(admin).id
    admin.send(Server.people.set_disabled(id, true))
    expect admin.send(Server.people.send_again(id)) fails e and e.message.contains("disabled")
    admin.send(Server.people.withdraw(id))
    expect admin.send(Server.people.send_again(id)) fails e and e.kind is :not_found
  })
}
