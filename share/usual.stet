// What a department usually takes of one supply, and how a new order compares. The page asks as
// someone types, and the server asks again to decide.
import json { Json }
import ./units { Packing, Pieces, Quantity, Unit }

pub const fills_compared = 5
pub const times_allowed = 4
const fills_trusted = 3

// A filled order. `pack_changes` is its supply's count of those at the time.
pub data Fill { key order_id: Text, at: Moment, pieces: Pieces, pack_changes: Int = 0 }

// The last few filled orders, oldest first.
pub data Recent { fills: List<Fill> = [] } where fills.size <= fills_compared

// The page is sent the whole row.
pub Recent is Json

pub fn Recent.adding(self, fill: Fill) -> Recent {
  // The new fill goes last, and only the oldest of five makes way for it.
  claim result.fills == (if @fills.size < 5 { @fills[..] } else { @fills[1..] }) + [fill]

  var fills = copy @fills
  if fills.size == fills_compared { _ = fills.remove(0) }
  fills.push(fill)
  Recent { fills }
}

// The starting amount that applies to a department, which is its own or else the ship's.
pub data Starting { pieces: Pieces, is_own: Bool }

pub fn applying(own: Pieces?, ships: Pieces?) -> Starting? {
  if own is some(pieces) { return Starting { pieces, is_own: true } }
  Starting { pieces: try ships, is_own: false }
}

// All that a department's orders of a supply are compared with.
pub data Basis { recent: Recent = Recent {}, starting: Starting? = none }

fn Basis.fills_missing(self) -> Size { fills_compared - @recent.fills.size }

// The starting amount, for as long as it plays a part.
pub fn Basis.stand_in(self) -> Starting? {
  if @fills_missing() > 0 { @starting } else { none }
}

// The median. Of an even number it's the lower middle one, so it's always an amount that was really
// ordered or set.
pub fn Basis.usual(self) -> Pieces? {
  claim (result is none) == (@recent.fills.is_empty() and @starting is none)
  claim if result is some(median) {
    @count_below(median) <= (@size() - 1) / 2 and @count_above(median) <= @size() / 2
  }

  // One or two fills may be mistakes, and they can't move it off the starting amount.
  claim if @recent.fills.size < 3 and @starting is some(start) { result == start.pieces }

  var amounts = @recent.fills.map(fill => fill.pieces)
  if @starting is some(start) { amounts.grow_by(@fills_missing(), start.pieces) }
  median_of(amounts)
}

fn median_of(amounts: [Pieces]) -> Pieces? {
  claim (result is none) == amounts.is_empty()
  claim if result is some(median) {
    amounts.count(it => it < median) <= (amounts.size - 1) / 2
      and amounts.count(it => it > median) <= amounts.size / 2
  }

  if amounts.is_empty() { return none }
  amounts.sorted()[(amounts.size - 1) / 2]
}

// The most that can be ordered without a colleague's confirmation, if there's a limit yet.
pub fn Basis.limit(self) -> Int? {
  claim (result is none) == (@recent.fills.size < 5 and @starting is none)
  claim if result is some(most) and @usual() is some(median) { most == 4 * median }

  if @fills_missing() > 0 and @starting is none { return none }
  times_allowed * (try @usual())
}

pub fn Basis.is_over_limit(self, pieces: Pieces) -> Bool {
  spec fills = @recent.fills
  spec stand_ins_dwarfed = if @starting is some(start) and pieces > 4 * start.pieces {
    5 - fills.size
  } else {
    0
  }

  // To be over four times the median of five is to be over four times at least three of them.
  claim result
    == (@size() == 5 and fills.count(fill => pieces > 4 * fill.pieces) + stand_ins_dwarfed >= 3)

  // An amount like those that they've been taking, and were expected to, is never held up. One that
  // dwarfs them all never gets by, even as a first order.
  claim if fills.all(fill => pieces <= fill.pieces)
      and (fills.size >= 3 or pieces <= (@starting?.pieces else pieces)) {
    not result
  }

  claim if fills.all(fill => pieces >= 10 * fill.pieces)
      and (fills.size == 5 or (@starting is some(start) and pieces >= 10 * start.pieces)) {
    result
  }

  @limit() is some(limit) and pieces > limit
}

pub type Comparison = far_below | near | far_above

pub fn compare(pieces: Pieces, usual: Pieces) -> Comparison {
  claim (result is :far_above) == (pieces > 4 * usual)
  claim (result is :far_below) == (4 * pieces < usual)

  if pieces > times_allowed * usual { return :far_above }
  if pieces * times_allowed < usual { :far_below } else { :near }
}

// The usual amount, if `pieces` is so far from it that the form should offer something else. One
// or two fills may be mistakes, and the ship's starting amount is only a rough guess, so neither is
// a reason to offer more.
fn Basis.amount_to_offer(self, pieces: Pieces) -> Pieces? {
  usual = try @usual()
  match compare(pieces, usual) {
    :far_above => usual
    :far_below if @recent.fills.size >= fills_trusted or @starting?.is_own == true => usual
    else => none
  }
}

// The usual amount in its simplest form, for when no other unit would mend what was typed.
pub fn Basis.usual_instead(self, packing: Packing, typed: Quantity) -> Quantity? {
  claim if result is some(offered) { @usual() == packing.pieces(offered) }
  claim if not @is_trusted() and result is some(offered) {
    packing.pieces(offered) <= packing.pieces(typed)
  }

  packing.simplest(try @amount_to_offer(packing.pieces(typed)))
}

// If a quantity is far from the usual, returns the same number in a unit that would be near it.
pub fn Basis.suggestion(self, packing: Packing, typed: Quantity) -> Quantity? {
  claim never panics

  // There's one just when what was typed is out of bounds, and some unit would be within them.
  // Too small an amount takes three fills, or the department's own starting amount.
  claim (result is not none)
    == (@usual() is some(median)
      and not is_in_bounds(packing.pieces(typed), median)
      and (@is_trusted() or packing.pieces(typed) > median)
      and any unit: Unit { is_in_bounds(pieces_if(packing, typed, unit), median) })

  // It's within them, and no other unit is nearer. Of two that are as near, it's the smaller.
  claim if result is some(meant) and @usual() is some(median) {
    is_in_bounds(packing.pieces(meant), median) and every unit: Unit {
      if is_in_bounds(pieces_if(packing, typed, unit), median) {
        lead = lead_of(packing.pieces(meant), pieces_if(packing, typed, unit), median)
        lead > 0 or (lead == 0 and Int(meant.unit) <= Int(unit))
      }
    }
  }

  // Taking it never changes the number, or gets the order held.
  claim if result is some(meant) {
    meant.count == typed.count
      and meant.unit != typed.unit
      and not @is_over_limit(packing.pieces(meant))
  }

  // No mix-up goes unmentioned: if the order would be held, and another unit would make it just
  // what they usually take, something is suggested.
  claim every unit: Unit {
    if @is_over_limit(packing.pieces(typed))
        and @usual() == packing.pieces(Quantity { count: typed.count, unit }) {
      result is not none
    }
  }

  // Nobody is talked out of what they always take, or into less than a quarter of the least that
  // they've lately had. Until the third fill, a starting amount counts among those.
  spec early = if @recent.fills.size < 3 { @starting } else { none }
  claim if @recent.fills.all(fill => fill.pieces == packing.pieces(typed))
      and (early is none or early?.pieces == packing.pieces(typed)) {
    result is none
  }

  claim if result is some(meant) {
    @recent.fills.any(fill => fill.pieces <= 4 * packing.pieces(meant))
      or (early is some(start) and start.pieces <= 4 * packing.pieces(meant))
  }

  // Neither one or two fills nor the ship's guess talks anybody into more than they typed.
  claim if not @is_trusted() and result is some(meant) {
    packing.pieces(meant) <= packing.pieces(typed)
  }

  usual = try @amount_to_offer(packing.pieces(typed))
  var best: Quantity? = none
  for unit in Unit.all {
    other = Quantity { count: typed.count, unit }
    pieces = packing.pieces(other)
    if compare(pieces, usual) is not :near { continue }
    if best is some(rival) and not is_nearer(pieces, packing.pieces(rival), usual) { continue }
    best = other
  }

  best
}

// Whether `a` is fewer times more or less than the usual than `b` is. The ratios are multiplied
// out, since dividing would round a close call into a tie.
fn is_nearer(a: Pieces, b: Pieces, usual: Pieces) -> Bool {
  i128(max(a, usual)) * min(b, usual) < i128(max(b, usual)) * min(a, usual)
}

// With five fills, a starting amount changes nothing that anyone is held to or offered.
pub proof fn five_fills_stand_alone(basis: Basis, packing: Packing, typed: Quantity) {
  require basis.recent.fills.size == 5

  spec alone = Basis { recent: basis.recent }
  claim basis.usual() == alone.usual() and basis.limit() == alone.limit()
  claim basis.suggestion(packing, typed) == alone.suggestion(packing, typed)
  claim basis.usual_instead(packing, typed) == alone.usual_instead(packing, typed)
}

// ## The claims' words, which the code doesn't share

// How many amounts the median is taken from.
spec fn Basis.size(self) -> Int {
  if @starting is none { @recent.fills.size } else { 5 }
}

spec fn Basis.count_below(self, pieces: Int) -> Int {
  @recent.fills.count(fill => fill.pieces < pieces)
    + (if @starting is some(start) and start.pieces < pieces { 5 - @recent.fills.size } else { 0 })
}

spec fn Basis.count_above(self, pieces: Int) -> Int {
  @recent.fills.count(fill => fill.pieces > pieces)
    + (if @starting is some(start) and start.pieces > pieces { 5 - @recent.fills.size } else { 0 })
}

spec fn Basis.is_trusted(self) -> Bool {
  @recent.fills.size >= 3 or (@starting is some(start) and start.is_own)
}

spec fn pieces_if(packing: Packing, typed: Quantity, unit: Unit) -> Int {
  packing.pieces(Quantity { count: typed.count, unit })
}

// From a quarter of the usual amount to four times it.
spec fn is_in_bounds(pieces: Int, median: Int) -> Bool { median <= 4 * pieces <= 16 * median }

// Above 0 if `ours` is nearer to the median than `theirs`, and 0 in a tie. Half is as far as
// double.
spec fn lead_of(ours: Int, theirs: Int, median: Int) -> Int {
  max(theirs, median) * min(ours, median) - max(ours, median) * min(theirs, median)
}
