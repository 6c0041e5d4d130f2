// One order: where it stands, how it compares, and all that's happened to it.
import locale
import ../../share/units { Unit }
import ../../src/order { Step }
import ../../src/orders { Card, Entry }
import ./amounts
import ./fills_chart { FillsChart }
import ./layout { Shell }
import ./order_actions { ChangeButtons, HoldNotice }
import ./order_parts { Amount, StageBadge }

view OrderScreen(id: Text) at "/orders/{id}" in Shell {
  live card = await Server.orders.one(id)

  <title>"{@card.supply} for {@card.department}"</title>
  <header>
    <hgroup><h1>{@card.supply}</h1><p>"For {@card.department} · {@card.packing.text()}"</p></hgroup>
    if @card.allowed.has(:change) { <a class="button" href="/new">"Order something else"</a> }
  </header>
  <div class="columns top">
    <div class="card stack">
      <div class="row spread"><Amount card={@card}/><StageBadge stage={@card.stage}/></div>
      if @card.stage is :held { <HoldNotice card={@card}/> }
      <ol class="trail">
        for i, entry in @card.trail key i { <TrailEntry card={@card} entry={entry}/> }
      </ol>
      <div class="row"><ChangeButtons card={@card}/></div>
    </div>
    // Later fills say nothing about an order that's closed.
    if @card.stage is :held | :ready {
      <div class="card stack">
        <h2>"{@card.department}'s last filled orders, in pieces"</h2>
        <FillsChart
          basis={@card.basis}
          packing={@card.packing}
          ordered={Int(@card.pieces)}
          is_held={@card.stage is :held}
        />
      </div>
    }
  </div>
}

view TrailEntry(card: Card, entry: Entry) {
  <li class="titled">
    <span>"{entry.name} {deed(card, entry.step)}"</span>
    if not entry.remark.is_blank() { <span class="remark">"“{entry.remark}”"</span> }
    <small>{locale.date_time(entry.at)}</small>
  </li>
}

fn deed(card: Card, step: Step) -> Text {
  match step {
    :placed(quantity) => "ordered {amounts.spelled_out(card.packing, quantity)}"
    :changed(quantity) => "changed it to {amounts.spelled_out(card.packing, quantity)}"
    :confirmed => "confirmed it"
    :filled(packs) if card.missing == 0 => "sent {packs.text()}"
    :filled(packs) => "sent {packs.text()}, which was {Unit.piece.counted(card.missing)} short"
    :canceled => "canceled it"
    :turned_down => "turned it down"
  }
}
