// Words for amounts. Anything that's in boxes or cartons is given in pieces too.
import ../../share/units { Packing, Pieces, Quantity, Unit }
import ../../share/usual { Basis }

// As in "2 boxes (200 pieces)".
pub fn spelled_out(packing: Packing, quantity: Quantity) -> Text {
  if quantity.unit is :piece { return quantity.text() }
  "{quantity.text()} ({Unit.piece.counted(packing.pieces(quantity))})"
}

// The same for a number of pieces, in the largest unit that fits it.
pub fn in_packs(packing: Packing, pieces: Pieces) -> Text {
  quantity = packing.simplest(pieces) else return Unit.piece.counted(pieces)
  spelled_out(packing, quantity)
}

// As in "5 times" or "over 5 times".
pub fn multiple(pieces: Pieces, usual: Pieces) -> Text {
  "{if pieces % usual == 0 { "" } else { "over " }}{(pieces / usual).with_commas()} times"
}

// While a starting amount plays a part, this is as in "2 fills and the ship's starting amount of 10
// pieces". It's written from its pieces, since the packs that it was set in may have changed.
pub fn goes_by(packing: Packing, basis: Basis) -> Text? {
  starting = try basis.stand_in()
  fills = basis.recent.fills.size
  beside = if fills == 0 { "" } else { "{fills.with_noun("fill", "fills")} and " }
  whose = if starting.is_own { "department's" } else { "ship's" }
  "{beside}the {whose} starting amount of {in_packs(packing, starting.pieces)}"
}
