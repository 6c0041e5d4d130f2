// What a department usually takes of one supply, and how a new order compares. The page asks as
// someone types, and the server asks again to decide.
import json { Json }
import ./units { Packing, Pieces, Quantity, Unit }

pub const fills_compared = 5
pub const times_allowed = 4
const fills_trusted = 3

// A filled order. `pack_changes` is its supply's count of those at the time.
pub data Fill { key order_id: Text, at: Moment, pieces: Pieces, pack_changes: Int = 0 }

// The last few filled orders, oldest first.
pub data Recent { fills: List<Fill> = [] } where fills.size <= fills_compared

// The page is sent the whole row.
pub Recent is Json

pub fn Recent.adding(self, fill: Fill) -> Recent {
  // The new fill goes last, and only the oldest of five makes way for it.
  claim result.fills == (if @fills.size < 5 { @fills[..] } else { @fills[1..] }) + [fill]

  var fills = copy @fills
  if fills.size == fills_compared { _ = fills.remove(0) }
  fills.push(fill)
  Recent { fills }
}

// The median. Of an even number it's the lower middle one, so it's always an amount that was really
// ordered.
pub fn Recent.usual(self) -> Pieces? {
  claim (result is none) == @fills.is_empty()
  claim if result is some(median) {
    @fills.count(fill => fill.pieces < median) <= (@fills.size - 1) / 2
      and @fills.count(fill => fill.pieces > median) <= @fills.size / 2
  }

  if @fills.is_empty() { return none }
  @fills.sorted_by(fill => fill.pieces)[(@fills.size - 1) / 2].pieces
}

// The most that can be ordered without a colleague's confirmation, if there's a limit yet.
pub fn Recent.limit(self) -> Int? {
  claim (result is none) == (@fills.size < 5)
  claim if result is some(most) and @usual() is some(median) { most == 4 * median }

  if @fills.size < fills_compared { return none }
  times_allowed * (try @usual())
}

pub fn Recent.is_over_limit(self, pieces: Pieces) -> Bool {
  // To be over four times the median of five is to be over four times at least three of them.
  claim result == (@fills.size == 5 and @fills.count(fill => pieces > 4 * fill.pieces) >= 3)

  // An amount like those that they've been taking is never held up, and one that dwarfs them all
  // never gets by.
  claim if @fills.all(fill => pieces <= fill.pieces) { not result }
  claim if @fills.size == 5 and @fills.all(fill => pieces >= 10 * fill.pieces) { result }

  @limit() is some(limit) and pieces > limit
}

pub type Comparison = far_below | near | far_above

pub fn compare(pieces: Pieces, usual: Pieces) -> Comparison {
  claim (result is :far_above) == (pieces > 4 * usual)
  claim (result is :far_below) == (4 * pieces < usual)

  if pieces > times_allowed * usual { return :far_above }
  if pieces * times_allowed < usual { :far_below } else { :near }
}

// The usual amount, if `pieces` is so far from it that the form should offer something else. One
// or two fills may be mistakes, so they're no reason to offer more.
fn Recent.amount_to_offer(self, pieces: Pieces) -> Pieces? {
  usual = try @usual()
  match compare(pieces, usual) {
    :far_above => usual
    :far_below if @fills.size >= fills_trusted => usual
    else => none
  }
}

// The usual amount in its simplest form, for when no other unit would mend what was typed.
pub fn Recent.usual_instead(self, packing: Packing, typed: Quantity) -> Quantity? {
  claim if result is some(offered) { @usual() == packing.pieces(offered) }
  claim if @fills.size < 3 and result is some(offered) {
    packing.pieces(offered) <= packing.pieces(typed)
  }

  packing.simplest(try @amount_to_offer(packing.pieces(typed)))
}

// If a quantity is far from the usual, returns the same number in a unit that would be near it.
pub fn Recent.suggestion(self, packing: Packing, typed: Quantity) -> Quantity? {
  claim never panics

  // There's one just when what was typed is out of bounds, and some unit would be within them.
  // Too small an amount takes three fills.
  claim (result is not none)
    == (@usual() is some(median)
      and not is_in_bounds(packing.pieces(typed), median)
      and (@fills.size >= 3 or packing.pieces(typed) > median)
      and any unit: Unit { is_in_bounds(pieces_if(packing, typed, unit), median) })

  // It's within them, and no other unit is nearer. Of two that are as near, it's the smaller.
  claim if result is some(meant) and @usual() is some(median) {
    is_in_bounds(packing.pieces(meant), median) and every unit: Unit {
      if is_in_bounds(pieces_if(packing, typed, unit), median) {
        lead = lead_of(packing.pieces(meant), pieces_if(packing, typed, unit), median)
        lead > 0 or (lead == 0 and Int(meant.unit) <= Int(unit))
      }
    }
  }

  // Taking it never changes the number, or gets the order held.
  claim if result is some(meant) {
    meant.count == typed.count
      and meant.unit != typed.unit
      and not @is_over_limit(packing.pieces(meant))
  }

  // No mix-up goes unmentioned: if the order would be held, and another unit would make it just
  // what they usually take, something is suggested.
  claim every unit: Unit {
    if @is_over_limit(packing.pieces(typed))
        and @usual() == packing.pieces(Quantity { count: typed.count, unit }) {
      result is not none
    }
  }

  // Nobody is talked out of what they always take, or into less than a quarter of the least that
  // they've lately had.
  claim if @fills.all(fill => fill.pieces == packing.pieces(typed)) { result is none }
  claim if result is some(meant) { @fills.any(fill => fill.pieces <= 4 * packing.pieces(meant)) }

  // One or two fills may be mistakes, so they talk nobody into more than they typed.
  claim if @fills.size < 3 and result is some(meant) {
    packing.pieces(meant) <= packing.pieces(typed)
  }

  usual = try @amount_to_offer(packing.pieces(typed))
  var best: Quantity? = none
  for unit in Unit.all {
    other = Quantity { count: typed.count, unit }
    pieces = packing.pieces(other)
    if compare(pieces, usual) is not :near { continue }
    if best is some(rival) and not is_nearer(pieces, packing.pieces(rival), usual) { continue }
    best = other
  }

  best
}

// Whether `a` is fewer times more or less than the usual than `b` is. The ratios are multiplied
// out, since dividing would round a close call into a tie.
fn is_nearer(a: Pieces, b: Pieces, usual: Pieces) -> Bool {
  i128(max(a, usual)) * min(b, usual) < i128(max(b, usual)) * min(a, usual)
}

// ## The claims' words, which the code doesn't share

spec fn pieces_if(packing: Packing, typed: Quantity, unit: Unit) -> Int {
  packing.pieces(Quantity { count: typed.count, unit })
}

// From a quarter of the usual amount to four times it.
spec fn is_in_bounds(pieces: Int, median: Int) -> Bool { median <= 4 * pieces <= 16 * median }

// Above 0 if `ours` is nearer to the median than `theirs`, and 0 in a tie. Half is as far as
// double.
spec fn lead_of(ours: Int, theirs: Int, median: Int) -> Int {
  max(theirs, median) * min(ours, median) - max(ours, median) * min(theirs, median)
}
