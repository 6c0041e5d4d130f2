// Turning an order down, which takes a reason.
import calls
import widgets/dialog
import ../../src/filling
import ../../src/orders { Card }
import ./layout { Field }

pub view TurnDownButton(card: Card) {
  live decision = calls.deciding_on(card.terms)
  var is_asking = false

  <button
    class="small ghost"
    aria-label="Turn down {card.supply} for {card.department}"
    on.click={@is_asking = true}
  >
    "Turn down"
  </button>
  if @is_asking {
    <dialog.Dialog aria-label="Turn down an order" on.close={@is_asking = false}>
      <h2>"Turn down {card.terms.quantity.text()} of {card.supply}?"</h2>
      <form on.submit={await Server.filling.turn_down(@decision.seen, form)}>
        <Field
          label="Tell {card.department} why"
          name="reason"
          required
          autofocus
          autocomplete="off"
        />
        <footer>
          <button type="button" on.click={@is_asking = false}>"Keep it"</button>
          <button class="danger">"Turn it down"</button>
        </footer>
      </form>
    </dialog.Dialog>
  }
}
