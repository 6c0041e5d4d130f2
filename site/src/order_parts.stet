// The parts of an order that several screens show.
import widgets/relative_time { RelativeTime }
import ../../share/edit_limit { has_edits_left }
import ../../share/units { Unit }
import ../../share/usual
import ../../src/order { Stage }
import ../../src/orders { Card }
import ./amounts

pub table stage_label(stage: Stage) -> Str {
  :held        => "Held"
  :ready       => "To be picked"
  :filled      => "Filled"
  :canceled    => "Canceled"
  :turned_down => "Turned down"
}

table stage_tone(stage: Stage) -> Literal {
  :held        => "warning"
  :ready       => "primary"
  :filled      => "success"
  :canceled    => ""
  :turned_down => "danger"
}

pub view StageBadge(stage: Stage) {
  <span class="badge {stage_tone(stage)}">{stage_label(stage)}</span>
}

pub view OutcomeBadges(stage: Stage, missing: Int) {
  <span class="badges">
    <StageBadge stage={stage}/>
    if missing > 0 {
      <span class="badge warning">"{missing.with_commas()} short"</span>
    }
  </span>
}

// The quantity as it was ordered, and in pieces if that's another number.
pub view Amount(card: Card) {
  <p class="amount">
    <strong>{card.terms.quantity.text()}</strong>
    if card.terms.quantity.unit is not :piece {
      " " <small>{Unit.piece.counted(card.pieces)}</small>
    }
  </p>
}

pub view OrderTitle(card: Card) {
  <div class="titled order-title">
    <a href="/orders/{card.terms.id}">{card.supply}</a>
    <WhoOrdered card={card}/>
    if card.latest_remark is some(entry) {
      <span class="remark">"{entry.name}: “{entry.remark}”"</span>
    }
  </div>
}

pub view WhoOrdered(card: Card) {
  <small class="placed">
    "{card.placed_by} · "
    <RelativeTime at={card.placed_at} is_past={true}/>
    if card.confirmed_by is some(name) { " · confirmed by {name}" }
  </small>
}

pub fn why_held(card: Card) -> Text {
  sources = amounts.goes_by(card.packing, card.basis)
  if card.basis.is_over_limit(card.pieces) and card.basis.usual() is some(amount) {
    times =
      "{amounts.multiple(card.pieces, amount)} the usual {amounts.in_packs(card.packing, amount)}"
    return "That's {times}{sources.map(it => ", which goes by {it}") else ""}."
  }

  was_over = "That was over {usual.times_allowed} times the usual amount when it was ordered."
  if sources is some(it) { return "{was_over} The usual amount now goes by {it}." }

  // Fills are never taken away, so only a starting amount can have set a limit that's gone.
  if card.basis.limit() is none {
    return "{was_over} That went by a starting amount, which has since been cleared."
  }

  was_over
}

pub view WhoCanConfirm(card: Card) {
  live confirmers = Server.orders.confirmers(card.terms.id)

  if @confirmers is some(names) {
    {waiting_for(names, card.department)}
    if names.is_empty() and card.editor_could_confirm and card.allowed.has(:cancel) {
      " {way_out(card)}"
    }
  }
}

// For a department whose only two people have placed and edited the order.
fn way_out(card: Card) -> Text {
  anew = if has_edits_left(card.edits) { "set the quantity anew, or " } else { "" }
  "Or {card.placed_by}, who placed it, can {anew}cancel it and order again."
}

fn waiting_for(names: [Text], department: Str) -> Text {
  last = names.last()
    else return "Nobody else in {department} can confirm it. The storekeeper can add a colleague."
  others = names[..names.size - 1]
  "Waiting for {if others.is_empty() { "" } else { "{others.join(", ")} or " }}{last} to confirm it."
}
