// The storekeeper's forms for a supply's name and pack sizes.
import editing { Draft }
import router
import widgets/dialog
import ../../share/units { Packing, Unit }
import ../../src/supplies { Details }
import ./layout { Field }

pub view NewSupplyDialog(on.close) {
  var draft = Draft<Details>.blank()

  <dialog.Dialog aria-label="New supply" on.close={on.close()}>
    <h2>"New supply"</h2>
    <form
      edits={edit @draft}
      key={1}
      on.submit={
        id = await Server.supplies.add(form)
        router.push("/supplies/{id}")
      }
    >
      <SupplyFields draft={edit @draft}/>
      <footer>
        <button type="button" on.click={on.close()}>"Cancel"</button>
        <button class="primary">"Add"</button>
      </footer>
    </form>
  </dialog.Dialog>
}

pub view SupplyEditor(id: Text, details: Details, on.close) {
  var draft = Draft.of(details)

  <dialog.Dialog aria-label="Edit the supply" on.close={on.close()}>
    <h2>"Edit the supply"</h2>
    <form
      edits={edit @draft}
      key={id}
      on.submit={
        await Server.supplies.update(id, form)
        await on.close()
      }
    >
      <SupplyFields draft={edit @draft}/>
      <footer>
        <button type="button" on.click={on.close()}>"Cancel"</button>
        <button class="primary">"Save"</button>
      </footer>
    </form>
  </dialog.Dialog>
}

view SupplyFields(edit draft: Draft<Details>) {
  <Field label="Name" value={edit @draft.name} required autocomplete="off"/>
  <Field label="Location" value={edit @draft.location} placeholder="Such as Hold 2, rack B"/>
  <div class="side-by-side">
    <Field label="Pieces per box" inputmode="numeric" value={edit @draft.pieces_per_box} required/>
    <Field
      label="Boxes per carton"
      inputmode="numeric"
      value={edit @draft.boxes_per_carton}
      required
    />
  </div>
  if (@draft.pieces_per_box.value(), @draft.boxes_per_carton.value())
      is (some(pieces), some(boxes)) {
    <p class="muted">"So a carton holds {Unit.piece.counted(pieces * boxes)}."</p>
  }
}
