// Pieces, boxes and cartons, and the words for them.

pub table Unit | plural: Str {
  piece        | "pieces"
  box          | "boxes"
  carton       | "cartons"
}

// As in "1 box" or "1,200 pieces".
pub fn Unit.counted(self, count: Int) -> Text {
  "{count.with_commas()} {if count == 1 { @name } else { @plural }}"
}

// The limits are far above any real pack, and keep every product of these numbers within an Int.
pub type PackSize = Int where 1 <= it <= 10_000, "Enter a whole number from 1 to 10,000."

pub data Packing { pieces_per_box: PackSize, boxes_per_carton: PackSize }

pub fn Packing.pieces_in(self, unit: Unit) -> Int {
  match unit {
    :piece => 1
    :box => @pieces_per_box
    :carton => @pieces_per_box * @boxes_per_carton
  }
}

pub fn Packing.text(self) -> Text {
  "{Unit.piece.counted(@pieces_per_box)} to a box, {Unit.box.counted(@boxes_per_carton)} to a carton"
}
