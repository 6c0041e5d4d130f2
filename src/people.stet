// What storekeepers and admins do to other people's accounts. Each can change those of a lower
// rank, and admins can also demote or disable each other. Nobody can change their own, so an admin
// is always left.
//
// Nothing here sets a password or an address, since whoever can do that can sign in as anyone, and
// read what's private to them. People choose their own passwords, by a link that's mailed to them.
import calls
import fields
import text_search
import server/backend { After, Staff, Tx }
import server/members
import server/password_reset
import ./account
import ./account { UserName }
import ./account_mail
import ./departments
import ./roles { Role }
import ./state { database, State }

// If the role went to whoever joined first, a stranger could take over a new server. If no admin
// can sign in, a new ADMIN_EMAIL adds another, who can then disable the old ones.
pub fn add_first_admin() {
  members.add_admin_from_env_with(
    "ADMIN_EMAIL",
    "ADMIN_PASSWORD",
    database,
    Role.admin.rank(),
    (draft, admin) => { draft.state.names.insert(admin.id, "Admin") },
  )
}

pub type Standing = active | invited | disabled

pub data Person {
  key id: Text,
  name: Text,
  email: Text,
  role: Role,
  standing: Standing,
  department_id: Text?,
  department: Text?,
  is_waiting: Bool,  // They can do nothing until they're put in a department.
  may_change: Bool,
}

pub Person is fields.Fields

// Those who are waiting come first.
export query list(staff: Staff) -> List<Person> {
  everyone =
    database.members().list().items.map(member => describe(database.state(), staff, member))
  everyone.sorted_by(person => (not person.is_waiting, text_search.fold(person.name)))
}

// How many people have joined, and need a department.
export query waiting_count(_: Staff) -> Int {
  database.members().list().items.count(member => is_waiting(database.state(), member))
}

fn is_waiting(db: State, member: members.Member) -> Bool {
  not (db.postings.has(member.id) or roles.keeps_store(member.role) or member.disabled)
}

fn describe(db: State, staff: Staff, member: members.Member) -> Person {
  department_id = db.postings.get(member.id)
  Person {
    id: member.id,
    name: account.name_of(db, member.id),
    email: member.name,
    role: roles.with_rank(member.role),
    standing: if member.disabled { :disabled } else if member.invited { :invited } else { :active },
    department_id,
    department: department_id.map(id => departments.name_of(db, id)),
    is_waiting: is_waiting(db, member),
    may_change: may_change(staff, member),
  }
}

fn may_change(staff: Staff, member: members.Member) -> Bool {
  member.role < staff.role
    or (member.role == staff.role and staff.role >= Role.admin.rank() and member.id != staff.id)
}

// Adds a member, and mails them a link. Checking the mail settings needs a port, which a
// transaction can't use. So this returns `After`, and Invitation's `save` is the transaction.
export mutation invite(
  _: Staff,
  name: UserName,
  email: Text,
  role: Role,
  department_id: Text?,
) -> After<Invitation, ()> {
  account_mail.check_can_send()
  After(Invitation { name, email, role, department_id })
}

data Invitation { name: UserName, email: Text, role: Role, department_id: Text? }

Invitation is backend.Change {
  fn save(self, staff: Staff, edit db: State, edit tx: Tx) {
    if @role is not :crew { roles.check_at_least(staff.role, :admin) }
    if tx.members.by_name(@email) is some(earlier) and earlier.invited and not earlier.disabled {
      advice = if may_change(staff, earlier) { "choose" } else { "ask an admin to choose" }
      fail calls.invalid(
        "That address is already invited. For a new link, {advice} “Send again” in their row's menu.",
        field: "email",
      )
    }

    member = password_reset.invite(edit tx, @email, members.as_staff(staff), database)
    members.set_role(edit tx, member.id, @role.rank(), members.as_staff(staff), database)
    db.names.put(member.id, @name)
    departments.set_posting(edit db, member.id, @department_id)
  }
}

// Mails a new link to someone who hasn't accepted, which ends their old one.
export mutation send_again(_: Staff, id: Text) -> After<NewLink, ()> {
  account_mail.check_can_send()
  After(NewLink { id })
}

data NewLink { id: Text }

NewLink is backend.Change {
  fn save(self, staff: Staff, edit _db: State, edit tx: Tx) {
    member = tx.members.get(@id) else fail calls.not_found("That invitation has been withdrawn.")
    if not member.invited { fail calls.invalid("They've already joined.") }
    if member.disabled {
      fail calls.invalid("Their account is disabled. Enable it first.")
    }

    _ = password_reset.invite(edit tx, member.name, members.as_staff(staff), database)
  }
}

// Removes someone who hasn't accepted, which ends their link and frees their address.
export mutation withdraw(staff: Staff, edit db: State, edit tx: Tx, id: Text) {
  members.withdraw_invitation(edit tx, id, members.as_staff(staff), database)
  db.names.remove(id)
  db.postings.remove(id)
}

export mutation set_role(staff: Staff, edit _db: State, edit tx: Tx, id: Text, role: Role) {
  roles.check_at_least(staff.role, :admin)
  members.set_role(edit tx, id, role.rank(), members.as_staff(staff), database)
}

// For someone who has left. They're signed out and can't sign in, and their orders stay. They
// leave their department too, so that nobody is told to wait for them.
export mutation set_disabled(
  staff: Staff,
  edit db: State,
  edit tx: Tx,
  id: Text,
  is_disabled: Bool,
) {
  if is_disabled {
    members.disable(edit tx, id, members.as_staff(staff), database)
    db.postings.remove(id)
  } else {
    members.enable(edit tx, id, members.as_staff(staff), database)
  }
}
