// The storekeeper's forms for a supply's name and pack sizes.
import calls
import editing { Draft }
import router
import widgets/dialog
import ../../share/resizing { Reason }
import ../../share/units { Packing, Unit }
import ../../src/supplies { Details, Listing }
import ./layout { Field }

pub view NewSupplyDialog(on.close) {
  var draft = Draft<Details>.blank()

  <dialog.Dialog aria-label="New supply" on.close={on.close()}>
    <h2>"New supply"</h2>
    <form
      edits={edit @draft}
      key={1}
      on.submit={
        id = await Server.supplies.add(form)
        router.push("/supplies/{id}")
      }
    >
      <SupplyFields draft={edit @draft}/>
      <footer>
        <button type="button" on.click={on.close()}>"Cancel"</button>
        <button class="primary">"Add"</button>
      </footer>
    </form>
  </dialog.Dialog>
}

pub view SupplyEditor(supply: Listing, details: Details, on.resize, on.close) {
  var draft = Draft.of(details)
  live decision = calls.deciding_on(supply.stock)
  live new_packing = if typed_packing(@draft) == supply.packing {
    none
  } else {
    typed_packing(@draft)
  }

  <dialog.Dialog aria-label="Edit the supply" on.close={on.close()}>
    <h2>"Edit the supply"</h2>
    <form
      edits={edit @draft}
      key={supply.id}
      on.submit={
        if @new_packing is not none {
          await Server.supplies.resize(supply.id, @decision.seen, form)
          await on.resize()
        } else {
          await Server.supplies.update(supply.id, form)
        }

        await on.close()
      }
    >
      <SupplyFields draft={edit @draft}/>
      if @new_packing is some(packing) {
        <ReasonFields supply={supply} packing={packing}/>
      }
      <footer>
        <button type="button" on.click={on.close()}>"Cancel"</button>
        <button class="primary">"Save"</button>
      </footer>
    </form>
  </dialog.Dialog>
}

view SupplyFields(edit draft: Draft<Details>) {
  <Field label="Name" value={edit @draft.name} required autocomplete="off"/>
  <Field label="Location" value={edit @draft.location} placeholder="Such as Hold 2, rack B"/>
  <div class="side-by-side">
    <Field label="Pieces per box" inputmode="numeric" value={edit @draft.pieces_per_box} required/>
    <Field
      label="Boxes per carton"
      inputmode="numeric"
      value={edit @draft.boxes_per_carton}
      required
    />
  </div>
  if typed_packing(@draft) is some(packing) {
    <p class="muted">"So a carton holds {Unit.piece.counted(packing.pieces_in(:carton))}."</p>
  }
}

fn typed_packing(draft: Draft<Details>) -> Packing? {
  Packing {
    pieces_per_box: try draft.pieces_per_box.value(),
    boxes_per_carton: try draft.boxes_per_carton.value(),
  }
}

table reason_label(reason: Reason) -> Str {
  :listed_wrong => "They were listed wrong"
  :new_packs    => "The packs have changed"
}

table effect_on_usual(reason: Reason) -> Str {
  :listed_wrong => "Usual amounts follow the corrected sizes."
  :new_packs    => "Usual amounts stay the same in pieces."
}

// Neither is chosen beforehand, since the wrong one spoils both the stock and the usual amounts.
view ReasonFields(supply: Listing, packing: Packing) {
  var reason: Reason? = none

  <fieldset name="reason">
    <legend>"Why are the sizes changing?"</legend>
    for choice in Reason.all {
      <label>
        <input
          type="radio"
          name="reason"
          value={choice}
          aria-label={reason_label(choice)}
          on.change={@reason = choice}
          required
        />
        <span class="titled">
          <strong>{reason_label(choice)}</strong><small>{effect_on_usual(choice)}</small>
        </span>
      </label>
    }
  </fieldset>
  if @reason is some(reason) {
    <p class="notice" role="status">{stock_outlook(reason, supply, packing)}</p>
  }
}

fn stock_outlook(reason: Reason, supply: Listing, packing: Packing) -> Text {
  stock = resizing.stock_after(reason, supply.packing, packing, supply.stock)
    else return resizing.too_many_to_count
  in_all = Unit.piece.counted(packing.total(stock))
  if stock.cartons + stock.boxes == 0 { return "The stock will be {in_all}, all counted as loose." }
  "The stock will be {stock.text()}, which is {in_all} in all."
}
