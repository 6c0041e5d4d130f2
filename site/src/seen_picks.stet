// What a tab has shown of each line, and which lines someone else has changed since. The server
// doesn't say who changed the stock, so the tab counts what its own fills take, and puts the rest
// down to others. A *stop* is the refusal of the next press on such a line.
import ../../share/picking { Pick }
import ../../share/units { PackCount, Packing, Packs, Quantity }
import ../../src/orders { Card }

// What the storekeeper may have gone to fetch.
pub data Fetch { quantity: Quantity, pick: Pick }

// Packs that have left a shelf. Opening one adds smaller ones, so a count can be negative.
data Taken { cartons: Int = 0, boxes: Int = 0, pieces: Int = 0 }

fn Taken.adding(self, packing: Packing, pick: Pick) -> Taken {
  (cartons_opened, boxes_opened) = (Int(pick.opens_carton), Int(pick.opens_box))
  Taken {
    cartons: @cartons + pick.packs.cartons + cartons_opened,
    boxes: @boxes + pick.packs.boxes + boxes_opened - cartons_opened * packing.boxes_per_carton,
    pieces: @pieces + pick.packs.pieces - boxes_opened * packing.pieces_per_box,
  }
}

// A supply's shelf, and all that this tab's fills had taken from it by then.
data Stock { shelf: Packs, taken: Taken }

// The shelf if this tab's fills had taken `taken` instead. It's none if they couldn't have.
fn Stock.shelf_with(self, taken: Taken) -> Packs? {
  Packs {
    cartons: try PackCount.of(@shelf.cartons + @taken.cartons - taken.cartons),
    boxes: try PackCount.of(@shelf.boxes + @taken.boxes - taken.boxes),
    pieces: try PackCount.of(@shelf.pieces + @taken.pieces - taken.pieces),
  }
}

// So a fill that's counted accounts for just what the server takes off the shelf.
pub proof fn counts_what_a_fill_takes(packing: Packing, was: Stock, pieces: Int) {
  require 0 <= pieces <= packing.total(was.shelf)

  spec picked = picking.pick(packing, was.shelf, pieces)

  claim was.shelf_with(was.taken.adding(packing, picked.0)) == picked.1
}

fn pick_from(card: Card, shelf: Packs) -> Pick {
  picking.pick_at_most(card.packing, shelf, card.pieces).0
}

// A line's pick in the last question that had one, and what this tab's fills had taken by then.
data InTurn { pick: Pick, taken: Taken }

// A line as it was when the tab last had it.
data Known {
  edits: Int,
  stock: Stock,
  shown: Fetch,  // when it last had a pick
  in_turn: InTurn? = none,
  before_change: Fetch? = none,  // The next press is stopped if there is one.
}

// If the tab's own fills came in between too, it can't tell which came first. So the pick counts as
// changed if it would differ without them, or if it's neither as shown nor as they'd have left it.
fn Known.have_others_changed_pick(self, card: Card, now: Stock) -> Bool {
  if @stock == now { return false }
  (old_pick, new_pick) = (pick_from(card, @stock.shelf), pick_from(card, now.shelf))
  if now.shelf_with(@stock.taken) is some(shelf) and pick_from(card, shelf) != old_pick {
    return true
  }

  new_pick != @shown.pick
    and @stock.shelf_with(now.taken).map(it => pick_from(card, it)) != new_pick
}

// A line is kept while it's held or out of stock, and even when a list leaves it out, since Back
// can show an old list.
pub type SeenPicks {
  lines: Map<Text, Known> = Map(),  // by order
  taken: Map<Text, Taken> = Map(),  // by supply
  filled: Set<Text> = Set(),        // the orders that this tab has filled
}

pub fn SeenPicks.new() -> SeenPicks { SeenPicks {} }

fn SeenPicks.taken_from(self, supply_id: Str) -> Taken { @taken.get(supply_id) else Taken {} }

// What to send for a press on `pressed`, now that the fills that were ahead of it have ended.
pub fn SeenPicks.pick_in_place_of(self, card: Card, pressed: Pick) -> Pick {
  // Nobody is sent less than the storekeeper agreed to.
  claim card.packing.total(result.packs) == card.packing.total(pressed.packs)

  known = @lines.get(card.terms.id) else return pressed
  shelf = known.stock.shelf_with(@taken_from(card.supply_id)) else return pressed
  latest = pick_from(card, shelf)
  if card.packing.total(latest.packs) == card.packing.total(pressed.packs) {
    latest
  } else {
    pressed
  }
}

// It's none unless the line's next press is to be stopped.
pub fn SeenPicks.before_change(self, id: Str) -> Fetch? { try @lines.get(id)?.before_change }

pub fn SeenPicks.has_filled(self, id: Str) -> Bool { @filled.has(id) }

// `shelf` has to be from after all the fills that have been noted, and before any others of this
// tab's. `pick` is the one that's shown.
pub fn SeenPicks.note_line(edit self, card: Card, shelf: Packs, pick: Pick?) {
  spec was = old @lines.get(card.terms.id)
  spec own_fills = old @taken_from(card.supply_id)
  spec stop = old @before_change(card.terms.id)

  // From its first pick on, a line is kept as it now is, for the next time to be compared with.
  claim match @lines.get(card.terms.id) {
    some(it) => (was is not none or pick is not none)
      and it.edits == card.edits
      and it.stock == Stock { shelf, taken: own_fills }
    none => was is none and pick is none
  }

  claim @taken == old @taken

  // No stop is lost, and no other line is given one.
  claim if stop is not none { @before_change(card.terms.id) == stop }
  claim every other: Text {
    other == card.terms.id or @lines.get(other) == old @lines.get(other)
  }

  // A line that's new, or has had no pick until now, isn't stopped.
  claim if was is none { @before_change(card.terms.id) is none }

  // One that has been edited is. So is one whose pick has changed with no fill from this tab.
  claim if was is some(it) and stop is none {
    (it.edits == card.edits
        and (it.stock.taken != own_fills
          or pick_from(card, it.stock.shelf) == pick_from(card, shelf)))
      or @before_change(card.terms.id) == it.shown
  }

  // If this tab's fills are all that has happened to the shelf, they cause no stop.
  claim if was is some(it) and it.edits == card.edits and it.stock.shelf_with(own_fills) == shelf {
    @before_change(card.terms.id) == stop
  }

  id = card.terms.id
  stock = Stock { shelf, taken: @taken_from(card.supply_id) }
  shown = pick.map(it => Fetch { quantity: card.terms.quantity, pick: it })
  known = @lines.get(id) else {
    if shown is some(first) {
      @lines[id] = Known { edits: card.edits, stock, shown: first }
    }

    return
  }

  is_changed = card.edits != known.edits or known.have_others_changed_pick(card, stock)
  @lines[id] = Known {
    edits: card.edits,
    stock,
    shown: shown else known.shown,
    in_turn: known.in_turn,
    before_change: if is_changed {
      known.before_change else known.shown
    } else {
      known.before_change
    },
  }
}

// A question's pick allows for the lines above it, so it can change while the pick list's doesn't.
pub fn SeenPicks.note_in_turn(edit self, card: Card, pick: Pick) {
  spec known_before = old @lines.get(card.terms.id)
  spec stop = old @before_change(card.terms.id)

  // No stop is lost, a line's first question causes none, and nothing else is forgotten.
  claim if stop is not none or known_before?.in_turn is none {
    @before_change(card.terms.id) == stop
  }

  claim @lines.get(card.terms.id)?.stock == known_before?.stock
  claim @lines.get(card.terms.id)?.edits == known_before?.edits
  claim every other: Text {
    other == card.terms.id or @lines.get(other) == old @lines.get(other)
  }

  taken = @taken_from(card.supply_id)
  edit known = @lines.get(card.terms.id) else return
  if known.before_change is none
      and known.in_turn is some(was)
      and was.taken == taken
      and was.pick != pick {
    known.before_change = Fetch { quantity: card.terms.quantity, pick: was.pick }
  }

  known.in_turn = InTurn { pick, taken }
}

pub fn SeenPicks.note_fill(edit self, card: Card, pick: Pick) {
  claim every other: Text {
    other == card.terms.id or @lines.get(other) == old @lines.get(other)
  }

  claim @taken_from(card.supply_id) == (old @taken_from(card.supply_id)).adding(card.packing, pick)
  claim every other: Text {
    other == card.supply_id or @taken_from(other) == old @taken_from(other)
  }

  _ = @lines.swap_remove(card.terms.id)
  @taken[card.supply_id] = @taken_from(card.supply_id).adding(card.packing, pick)
  _ = @filled.add(card.terms.id)
}

// The storekeeper has been told of the change.
pub fn SeenPicks.note_stop(edit self, id: Str) {
  claim @before_change(id) is none
  claim every other: Text { other == id or @lines.get(other) == old @lines.get(other) }

  if edit @lines.get(id) is some(known) {
    known.before_change = none
    known.in_turn = none
  }
}
