// Setting and clearing a starting amount. Each says first what it would do to the open orders.
import calls
import editing { Draft }
import widgets/dialog
import ../../share/units { Quantity, Unit }
import ../../src/starting_amounts { Outlook, Target }
import ../../src/supplies { Listing }
import ./quantity_fields { CountAndUnit }

// Save is disabled until the real one has come.
const not_yet_known = Outlook { was: none, pieces: none, holds: 0, releases: 0 }

fn effect(outlook: Outlook) -> Text {
  (holds, releases) = (outlook.holds.with_noun("open order", "open orders"), outlook.releases)
  "will hold {holds} and release {releases.with_commas()}."
}

// It starts blank even to change an amount, whose old unit may now mean something else.
pub view SetAmountDialog(
  supply: Listing,
  target: Target,
  whose: Str,
  has_next: Bool = false,
  on.save,
  on.close,
) {
  var draft = Draft<Quantity>.blank()
  live outlook = Server.starting_amounts.outlook(target, @draft.value())
  live decision = calls.deciding_on(@outlook else not_yet_known)

  <dialog.Dialog aria-label="Set a starting amount" on.close={on.close()}>
    <hgroup><h2>{supply.name}</h2><p>"Starting amount for {whose}"</p></hgroup>
    <form
      edits={edit @draft}
      key={"{supply.id} {target.department_id else ""}"}
      on.submit={
        await Server.starting_amounts.set(target, @decision.seen, form)
        form.reset()
        await on.save()
      }
    >
      <CountAndUnit draft={edit @draft} packing={supply.packing}/>
      <p class="notice" role="status">
        if @outlook is some(outlook) and outlook.pieces is some(pieces) {
          "That's {Unit.piece.counted(pieces)}. Saving it {effect(outlook)}"
        } else {
          {
            @outlook.failure?.message
              else "You'll see here what it would do to the open orders, before you save it."
          }
        }
      </p>
      <footer>
        <button type="button" on.click={on.close()}>"Cancel"</button>
        <button class="primary" disabled={@outlook is none}>
          if has_next { "Save and go on" } else { "Save" }
        </button>
      </footer>
    </form>
  </dialog.Dialog>
}

pub view ClearAmountDialog(target: Target, whose: Str, on.close) {
  live outlook = Server.starting_amounts.outlook(target, none)

  <dialog.Dialog aria-label="Clear a starting amount" on.close={on.close()}>
    <h2>"Clear the starting amount for {whose}?"</h2>
    if @outlook is some(outlook) {
      <ClearForm target={target} outlook={outlook} on.close={on.close()}/>
    } else if @outlook.failure is some(failure) {
      <p class="notice" role="alert">{failure.message}</p>
    }
  </dialog.Dialog>
}

view ClearForm(target: Target, outlook: Outlook, on.close) {
  live decision = calls.deciding_on(outlook)

  <form
    on.submit={
      await Server.starting_amounts.clear(target, @decision.seen)
      await on.close()
    }
  >
    <p class="notice" role="status">"Clearing it {effect(outlook)}"</p>
    <footer>
      <button type="button" on.click={on.close()}>"Keep it"</button>
      <button class="danger">"Clear it"</button>
    </footer>
  </form>
}
