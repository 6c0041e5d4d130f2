// What a department can do about one of its open orders.
import calls { Edit }
import editing { Draft }
import widgets/dialog
import widgets/toasts
import ../../share/units { Quantity }
import ../../src/ordering
import ../../src/orders { Card }
import ./amounts
import ./layout { Field }
import ./order_parts { WhoCanConfirm, why_held }
import ./quantity_fields { QuantityFields }

// Says why an order is held. Putting the unit right is the easiest thing to do, and confirming
// takes a second press, which spells the amount out.
pub view HoldNotice(card: Card) {
  live decision = calls.deciding_on(card.terms)
  live quantity = card.terms.quantity
  live meant = card.basis.suggestion(card.packing, @quantity)

  fn correct(to: Quantity) {
    _ = await Server.ordering.change(card.terms.id, Edit.of(@quantity, to), "")
    toasts.show("Changed to {to.text()}.", kind: :success)
  }

  fn confirm() {
    question = "Does {card.department} really need {amounts.spelled_out(card.packing, @quantity)} of {card.supply}?"
    if await dialog.confirm(question, why_held(card), accept: "Yes, we need that many") {
      await Server.ordering.confirm(@decision.seen)
      toasts.show("Confirmed. It's with the storekeeper now.", kind: :success)
    }
  }

  <div class="notice odd">
    if @meant is some(likely) { <h3>"Was this meant to be {likely.text()}?"</h3> }
    <p>
      {why_held(card)}
      if not card.allowed.has(:confirm) { " " <WhoCanConfirm card={card}/> }
    </p>
    <div class="row">
      if card.allowed.has(:change) and @meant is some(likely) {
        <button class="primary" on.click={await correct(likely)}>"Make it {likely.text()}"</button>
      }
      if card.allowed.has(:confirm) {
        <button on.click={await confirm()}>"Confirm {@quantity.text()}"</button>
      }
    </div>
  </div>
}

pub view ChangeButtons(card: Card) {
  live decision = calls.deciding_on(card.terms)
  var is_changing = false

  fn cancel() {
    question = "Cancel the order for {card.terms.quantity.text()} of {card.supply}?"
    if await dialog.confirm(
      question,
      accept: "Cancel the order",
      decline: "Keep it",
      is_destructive: true,
    ) {
      await Server.ordering.cancel(@decision.seen)
    }
  }

  if card.allowed.has(:change) {
    <button class="small" aria-label="Change {card.supply}" on.click={@is_changing = true}>
      "Change"
    </button>
  }
  if card.allowed.has(:cancel) {
    <button class="small ghost" aria-label="Cancel {card.supply}" on.click={await cancel()}>
      "Cancel"
    </button>
  }
  if @is_changing {
    <ChangeDialog card={card} on.close={@is_changing = false}/>
  }
}

view ChangeDialog(card: Card, on.close) {
  var draft = Draft.of(card.terms.quantity)

  <dialog.Dialog aria-label="Change the quantity" on.close={on.close()}>
    <h2>{card.supply}</h2>
    <form
      edits={edit @draft}
      key={card.terms.id}
      on.submit={
        await Server.ordering.change(card.terms.id, form)
        await on.close()
      }
    >
      <QuantityFields draft={edit @draft} packing={card.packing} basis={card.basis}/>
      <Field label="Note" name="remark" placeholder="Optional" autocomplete="off"/>
      if card.confirmed_by is some(name) {
        <p class="muted">"{name} confirmed {card.terms.quantity.text()}. A change clears that."</p>
      }
      <footer>
        <button type="button" on.click={on.close()}>"Leave it"</button>
        <button class="primary">"Save"</button>
      </footer>
    </form>
  </dialog.Dialog>
}
