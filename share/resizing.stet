// What a change of pack sizes does to the stock. The page shows it, and the server saves it.
import ./units { PackCount, Packing, Packs }

pub type Reason = listed_wrong | new_packs

pub const too_many_to_count = "That would be more than the store can count."

// Returns none if the store can't count that many.
pub fn stock_after(reason: Reason, was: Packing, now: Packing, stock: Packs) -> Packs? {
  spec keeps_box = was.pieces_per_box == now.pieces_per_box
  spec all_boxes = stock.cartons * was.boxes_per_carton + stock.boxes

  // A correction makes or loses no pack, and new packs make or lose no piece.
  claim if reason is :listed_wrong { result == stock }
  claim if reason is :new_packs and result is some(left) { now.total(left) == was.total(stock) }

  // No old pack is counted as a new one of another size, and no box that still fits is given up.
  claim if reason is :new_packs and result is some(left) {
    left.cartons == 0 and left.boxes == (if keeps_box { all_boxes } else { 0 })
  }

  claim (result is none)
    == (reason is :new_packs
      and (if keeps_box { all_boxes } else { was.total(stock) }) > 100_000_000)

  if reason is :listed_wrong { return stock }
  if now.pieces_per_box != was.pieces_per_box {
    return Packs { pieces: try PackCount.of(was.total(stock)) }
  }

  boxes = try PackCount.of(stock.boxes + stock.cartons * was.boxes_per_carton)
  Packs { boxes, pieces: stock.pieces }
}
