// What the storekeeper is told about picking one order.
import ../../share/picking { Pick }
import ../../share/usual
import ../../src/orders { Card }
import ./amounts
import ./quantity_fields { UnitIcon }
import ./seen_picks { Fetch }

pub const too_little_for_all = "There isn't enough for every order of this."

pub const will_be_held =
  "After the lines above, it's over {usual.times_allowed} times their usual, and will be held."

pub fn what_changed(card: Card, was: Fetch, now: Pick?) -> Text {
  packs = was.pick.packs.text()
  if was.quantity == card.terms.quantity and was.pick == now {
    return "This has changed since you saw it, and is now back to {packs}."
  }

  is_order_news = was.quantity != card.terms.quantity and was.quantity.text() != packs
  order = if is_order_news { ", for an order of {was.quantity.text()}" } else { "" }
  "This has changed since you saw it, when it was {packs}{opened(was.pick)}{order}."
}

table opened(pick: Pick) -> Str {
  Pick { opens_carton: true, opens_box: true, .. } => ", with a carton and a box to open"
  Pick { opens_carton: true, .. } => ", with a carton to open"
  Pick { opens_box: true, .. }    => ", with a box to open"
  else                            => ""
}

// The children are its cautions.
pub view PickDetails(card: Card, pick: Pick?, children: view()) {
  <div class="titled plan">
    if pick is some(fetched) { <PacksToFetch pick={fetched}/> }
    <small>"Ordered as {amounts.spelled_out(card.packing, card.terms.quantity)}"</small>
    children()
  </div>
}

view PacksToFetch(pick: Pick) {
  <div class="packs">
    for (unit, count) in pick.packs.parts() key unit {
      <strong><UnitIcon unit={unit}/>{unit.counted(count)}</strong>
    }
  </div>
  if not pick.opening().is_empty() { <span class="opening">{pick.opening()}</span> }
}

pub view Caution(text: Str) { <span class="warning caution">{text}</span> }

// With too few fills for a hold, nobody else has had a second look.
pub view MixUpCaution(card: Card) {
  amount = card.basis.usual() else return

  if card.confirmed_by is none and usual.compare(card.pieces, amount) is :far_above {
    times = amounts.multiple(card.pieces, amount)
    <Caution text="That's {times} their usual, with too few fills to hold it."/>
  }
}
