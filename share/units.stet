// Pieces, boxes and cartons, and the words for them.

pub table Unit | plural: Str {
  piece        | "pieces"
  box          | "boxes"
  carton       | "cartons"
}

// As in "1 box" or "1,200 pieces".
pub fn Unit.counted(self, count: Int) -> Text {
  "{count.with_commas()} {if count == 1 { @name } else { @plural }}"
}

// The limits are far above any real pack, and keep every product of these numbers within an Int.
pub type PackSize = Int where 1 <= it <= 10_000, "Enter a whole number from 1 to 10,000."

pub data Packing { pieces_per_box: PackSize, boxes_per_carton: PackSize }

pub fn Packing.pieces_in(self, unit: Unit) -> Int {
  claim if unit is :piece { result == 1 }
  claim if unit is :box { result == @pieces_per_box }
  claim if unit is :carton { result == @pieces_per_box * @boxes_per_carton }

  match unit {
    :piece => 1
    :box => @pieces_per_box
    :carton => @pieces_per_box * @boxes_per_carton
  }
}

pub fn Packing.text(self) -> Text {
  "{Unit.piece.counted(@pieces_per_box)} to a box, {Unit.box.counted(@boxes_per_carton)} to a carton"
}

pub type Count = Int where 1 <= it <= 100_000, "Enter a whole number from 1 to 100,000."

// An amount as someone wrote it, such as 10 cartons.
pub data Quantity { count: Count, unit: Unit }

pub fn Quantity.text(self) -> Text { @unit.counted(@count) }

// The most is the largest count of the largest cartons.
pub type Pieces = Int where 1 <= it <= 10_000_000_000_000

pub fn Packing.pieces(self, quantity: Quantity) -> Pieces {
  claim result == match quantity.unit {
    :piece => quantity.count
    :box => quantity.count * @pieces_per_box
    :carton => quantity.count * (@pieces_per_box * @boxes_per_carton)
  }

  quantity.count * @pieces_in(quantity.unit)
}

// Writes an amount in the largest unit that it's a whole number of. It's none if that number is too
// large to order.
pub fn Packing.simplest(self, pieces: Pieces) -> Quantity? {
  claim if result is some(quantity) { @pieces(quantity) == pieces }

  unit = Unit.all.last_where(it => pieces % @pieces_in(it) == 0) else :piece
  Quantity { count: try Count.of(pieces / @pieces_in(unit)), unit }
}

pub type PackCount = Int where 0 <= it <= 100_000_000, "Enter a whole number from 0 to 100,000,000."

// Real goods, as on a shelf or a trolley: unopened cartons, unopened boxes that aren't in one of
// those, and loose pieces.
pub data Packs { cartons: PackCount = 0, boxes: PackCount = 0, pieces: PackCount = 0 }

pub fn Packing.total(self, packs: Packs) -> Int {
  claim result
    == packs.cartons * (@pieces_per_box * @boxes_per_carton)
      + packs.boxes * @pieces_per_box
      + packs.pieces

  packs.cartons * @pieces_in(:carton) + packs.boxes * @pieces_in(:box) + packs.pieces
}

// The units of which there are any, largest first.
pub fn Packs.parts(self) -> List<(Unit, Int)> {
  counts: List<(Unit, Int)> = [(:carton, @cartons), (:box, @boxes), (:piece, @pieces)]
  counts.filter(((_, count)) => count > 0)
}

// As in "1 carton + 20 pieces".
pub fn Packs.text(self) -> Text {
  parts = @parts().map(((unit, count)) => unit.counted(count))
  if parts.is_empty() { "None" } else { parts.join(" + ") }
}
