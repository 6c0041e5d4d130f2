// What this tab has shown of each line, and what it has filled. It outlasts any screen, but not a
// reload. The rules of that memory, and their claims, are in seen_picks.stet.
import ../../share/picking { Pick }
import ../../src/orders { Card }
import ../../src/pick_list { Line, PickList }
import ./seen_picks { SeenPicks }

pub var seen = SeenPicks()

// A shelf can only be compared if it allows for just the fills that have been noted, so any other
// supply's lines are passed over. Call this again when the `unanswered` fills change.
pub fn note_list(list: PickList, unanswered: [Card]) {
  var noted = @seen
  listed = Set.of(list.ready.map(line => copy line.card.terms.id))

  // The list is ahead if an order has left it before its fill is answered, and so before it's
  // noted.
  ahead = unanswered.filter(card => not listed.has(card.terms.id)).map(card => copy card.supply_id)

  // It's behind if it still has an order whose fill has been noted.
  behind = list.ready
    .filter(line => noted.has_filled(line.card.terms.id))
    .map(it => copy it.card.supply_id)

  supplies_out_of_step = Set.of(ahead + behind)
  for line in list.ready {
    if supplies_out_of_step.has(line.card.supply_id) { continue }
    noted.note_line(line.card, line.shelf, line.plan.pick)
  }

  @seen = noted
}

// The lines have to be fetched while none of this tab's fills is under way.
pub fn note_question(lines: [Line]) {
  var noted = @seen
  for line in lines {
    pick = if line.turn is :fill(it) { some(it) } else { none }
    noted.note_line(line.card, line.shelf, pick)
    if pick is some(in_turn) { noted.note_in_turn(line.card, in_turn) }
  }

  @seen = noted
}

pub fn note_fill(card: Card, pick: Pick) {
  if not @seen.has_filled(card.terms.id) { @seen.note_fill(card, pick) }
}

pub fn note_stop(id: Str) { @seen.note_stop(id) }
