// The storekeeper's list of accounts and departments. For anyone else the query is refused, and
// they get the error page.
import icons { Icon }
import extra/data_table { DataTable }
import widgets/dialog
import widgets/menus { Menu, MenuItem, RadioItem }
import widgets/toasts
import ../../src/account
import ../../src/departments
import ../../src/people { Person }
import ../../src/roles { Role }
import ./department_list { DepartmentList }
import ./layout { Field, Shell }

view PeopleScreen() at "/people" in Shell {
  live everyone = await Server.people.list()
  live listings = await Server.departments.list()
  live me = await Server.account.me()
  live columns = [
    data_table.column("name", "Name", also_shows: ["email"]),
    data_table.column("department", "Department", filter: true),
    data_table.column("role", "Role"),
    data_table.actions_column("Account"),
  ]
  live table = data_table.table(@everyone, person => person.id, @columns)
  var is_inviting = false

  <title>"People"</title>
  <header>
    <hgroup>
      <h1>"People"</h1><p>"Someone can order once you've put them in a department."</p>
    </hgroup>
    <button class="primary" on.click={@is_inviting = true}>
      <Icon name={icons.user_plus}/>"Invite someone"
    </button>
  </header>
  <DataTable table={@table} label="People">
    view cell(person, field) {
      match field {
        "name" => <PersonName person={person}/>
        "department" => <DepartmentMenu person={person} listings={@listings}/>
        "role" => <span class="capitalized">{person.role.name}</span>
        else => if person.may_change { <AccountMenu person={person} is_admin={@me.is_admin}/> }
      }
    }
  </DataTable>
  <DepartmentList listings={@listings} everyone={@everyone}/>
  if @is_inviting {
    <InviteDialog listings={@listings} is_admin={@me.is_admin} on.close={@is_inviting = false}/>
  }
}

view PersonName(person: Person) {
  <div class="titled">
    <span>
      <strong>{person.name}</strong>
      if person.standing is not :active {
        " " <span class="badge capitalized">{person.standing.name}</span>
      }
    </span>
    <small>{person.email}</small>
  </div>
}

view DepartmentMenu(person: Person, listings: List<departments.Listing>) {
  <Menu class="small" aria-label="Department of {person.email}">
    view label() {
      if person.department is some(name) {
        {name}
      } else {
        <span class.warning={person.is_waiting}>"No department"</span>
      }
      <Icon name={icons.chevron_down}/>
    }
    for listing in listings {
      <RadioItem
        checked={person.department_id == listing.id}
        on.click={await Server.departments.post(person.id, listing.id)}
      >
        {listing.name}
      </RadioItem>
    }
    <RadioItem
      checked={person.department_id is none}
      on.click={await Server.departments.post(person.id, none)}
    >
      "None"
    </RadioItem>
  </Menu>
}

view AccountMenu(person: Person, is_admin: Bool) {
  live is_disabled = person.standing is :disabled

  fn send_again() {
    await Server.people.send_again(person.id)
    toasts.show(
      "{person.name} will get a new link, and the old one no longer works.",
      kind: :success,
    )
  }

  <Menu class="ghost icon small" aria-label="Account of {person.email}">
    view label() { <Icon name={icons.ellipsis}/> }
    for role in Role.all.filter(it => is_admin and it != person.role) key role {
      <MenuItem on.click={await Server.people.set_role(person.id, role)}>
        "Make {role.name}"
      </MenuItem>
    }
    <MenuItem on.click={await Server.people.set_disabled(person.id, not @is_disabled)}>
      if @is_disabled { "Enable" } else { "Disable" }
    </MenuItem>
    if person.standing is :invited {
      <MenuItem on.click={await send_again()}>"Send again"</MenuItem>
      <MenuItem on.click={await Server.people.withdraw(person.id)}>
        "Withdraw the invitation"
      </MenuItem>
    }
  </Menu>
}

view InviteDialog(listings: List<departments.Listing>, is_admin: Bool, on.close) {
  <dialog.Dialog aria-label="Invitation" on.close={on.close()}>
    <h2>"Invitation"</h2>
    <form
      on.submit={
        await Server.people.invite(form)
        toasts.show("They'll get a link by email, to choose a password.", kind: :success)
        await on.close()
      }
    >
      <Field label="Their name" name="name" required autocomplete="off"/>
      <Field label="Their email" name="email" type="email" required autocomplete="off"/>
      <div class="side-by-side">
        <label>
          "Their department"
          <select name="department_id">
            <option value="">"None"</option>
            for listing in listings { <option value={listing.id}>{listing.name}</option> }
          </select>
        </label>
        <label>
          "Their role"
          <select name="role" class="capitalized">
            for role in Role.all.filter(it => is_admin or it is :crew) key role {
              <option value={role}>{role.name}</option>
            }
          </select>
        </label>
      </div>
      if is_admin {
        <p class="muted">"An admin can demote or disable any other admin, including you."</p>
      }
      <footer>
        <button type="button" on.click={on.close()}>"Cancel"</button>
        <button class="primary">"Invite"</button>
      </footer>
    </form>
  </dialog.Dialog>
}
