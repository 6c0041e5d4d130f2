// What a department usually takes of one supply, and how a new order compares. The page asks as
// someone types, and the server asks again to decide.
import json { Json }
import ./units { Packing, Pieces, Quantity, Unit }

pub const fills_compared = 5
pub const times_allowed = 4

// A filled order.
pub data Fill { key order_id: Text, at: Moment, pieces: Pieces }

// The last few filled orders, oldest first.
pub data Recent { fills: List<Fill> = [] } where fills.size <= fills_compared

// The page is sent the whole row.
pub Recent is Json

pub fn Recent.adding(self, fill: Fill) -> Recent {
  // The new fill goes last, and only the oldest of five makes way for it.
  claim result.fills == (if @fills.size < 5 { @fills[..] } else { @fills[1..] }) + [fill]

  var fills = copy @fills
  if fills.size == fills_compared { _ = fills.remove(0) }
  fills.push(fill)
  Recent { fills }
}

// The median. Of an even number it's the lower middle one, so it's always an amount that was really
// ordered.
pub fn Recent.usual(self) -> Pieces? {
  claim (result is none) == @fills.is_empty()
  claim if result is some(median) {
    @fills.count(fill => fill.pieces < median) <= (@fills.size - 1) / 2
      and @fills.count(fill => fill.pieces > median) <= @fills.size / 2
  }

  if @fills.is_empty() { return none }
  @fills.sorted_by(fill => fill.pieces)[(@fills.size - 1) / 2].pieces
}

// The most that can be ordered without a colleague's confirmation, if there's a limit yet.
pub fn Recent.limit(self) -> Int? {
  if @fills.size < fills_compared { return none }
  times_allowed * (try @usual())
}

pub fn Recent.is_over_limit(self, pieces: Pieces) -> Bool {
  // To be over four times the median of five is to be over four times at least three of them.
  claim result == (@fills.size == 5 and @fills.count(fill => pieces > 4 * fill.pieces) >= 3)

  // An amount like those that they've been taking is never held up, and one that dwarfs them all
  // never gets by.
  claim if @fills.all(fill => pieces <= fill.pieces) { not result }
  claim if @fills.size == 5 and @fills.all(fill => pieces >= 10 * fill.pieces) { result }

  @limit() is some(limit) and pieces > limit
}

pub type Comparison = far_below | near | far_above

pub fn compare(pieces: Pieces, usual: Pieces) -> Comparison {
  if pieces > times_allowed * usual { return :far_above }
  if pieces * times_allowed < usual { :far_below } else { :near }
}

// If a quantity is far from the usual, returns the same number in a unit that would be near it.
pub fn Recent.suggestion(self, packing: Packing, typed: Quantity) -> Quantity? {
  claim if result is some(meant) {
    meant.count == typed.count
      and meant.unit != typed.unit
      and not @is_over_limit(packing.pieces(meant))
  }

  // No mix-up goes unmentioned: if the order would be held, and another unit would make it just
  // what they usually take, something is suggested.
  claim every unit: Unit {
    if @is_over_limit(packing.pieces(typed))
        and @usual() == packing.pieces(Quantity { count: typed.count, unit }) {
      result is not none
    }
  }

  usual = try @usual()
  if compare(packing.pieces(typed), usual) is :near { return none }
  Unit.all
    .map(unit => Quantity { count: typed.count, unit })
    .filter(other => compare(packing.pieces(other), usual) is :near)
    .min_by(other => distance(packing.pieces(other), usual))
}

// How many times the one amount is the other, in thousandths, whichever is the larger.
fn distance(a: Pieces, b: Pieces) -> Int { max(a, b) * 1_000 / min(a, b) }
