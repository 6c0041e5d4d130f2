// The departments on the People screen, with forms to add and rename them.
import editing { Draft }
import ../../src/departments { Listing }
import ../../src/people { Person }

pub view DepartmentList(listings: List<Listing>, everyone: List<Person>) {
  <section class="narrow-section">
    <h2>"Departments"</h2>
    if listings.is_empty() {
      <p class="muted">"Add the departments that order from the store, such as Ward or Theatre."</p>
    }
    <ul class="list departments">
      for listing in listings {
        <DepartmentRow
          listing={listing}
          headcount={everyone.count(
            person => person.department_id == listing.id and person.standing is :active
          )}
        />
      }
    </ul>
    <form
      class="row"
      on.submit={
        _ = await Server.departments.add(form)
        form.reset()
      }
    >
      <div>
        <input name="name" aria-label="New department" placeholder="New department" required/>
      </div>
      <button>"Add department"</button>
    </form>
  </section>
}

view DepartmentRow(listing: Listing, headcount: Int) {
  var is_renaming = false

  <li>
    if @is_renaming {
      <RenameForm listing={listing} on.close={@is_renaming = false}/>
    } else {
      <div>
        <strong>{listing.name}</strong>
        <small>
          {headcount.with_noun("person", "people")}
          if headcount == 1 { ", so nobody can confirm their held orders" }
        </small>
      </div>
      <button class="ghost small" aria-label="Rename {listing.name}" on.click={@is_renaming = true}>
        "Rename"
      </button>
    }
  </li>
}

view RenameForm(listing: Listing, on.close) {
  var draft = Draft.of(listing.name)

  <form
    class="row"
    edits={edit @draft}
    key={listing.id}
    on.submit={
      await Server.departments.rename(listing.id, form)
      await on.close()
    }
  >
    <div><input aria-label="Department's name" value={edit @draft} required autofocus/></div>
    <button>"Save"</button>
    <button type="button" class="ghost" on.click={on.close()}>"Cancel"</button>
  </form>
}
