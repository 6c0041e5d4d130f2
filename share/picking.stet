// How an amount is taken from the shelf, in unopened packs where possible.
import ./units { Packing, Packs, Pieces }

// `packs` is what's handed over. To get those, the storekeeper may first have to open one more
// carton, one more box, or both.
pub data Pick { packs: Packs, opens_carton: Bool, opens_box: Bool }

// Returns the pick, and what it leaves on the shelf.
pub fn pick(packing: Packing, shelf: Packs, wanted: Int) -> (Pick, Packs) {
  proved require 0 <= wanted <= packing.total(shelf)
  spec per_box = packing.pieces_per_box
  spec per_carton = packing.pieces_per_box * packing.boxes_per_carton

  claim never panics

  // They get just what's wanted, and nothing is made or lost.
  claim packing.total(result.0.packs) == wanted
  claim packing.total(result.1) == packing.total(shelf) - wanted

  // They don't get a carton's worth in smaller packs while an unopened carton is there, or a box's
  // worth of loose pieces while there's an unopened box.
  claim result.0.packs.cartons == shelf.cartons
    or result.0.packs.boxes * per_box + result.0.packs.pieces < per_carton
  claim result.0.packs.pieces < per_box or (result.1.cartons == 0 and result.1.boxes == 0)

  // Those packs are chosen first. A box is then opened only if too few pieces are loose, and a
  // carton only if too few boxes are out of theirs. So a carton may be opened for a sealed box,
  // though loose pieces would have made up the amount.
  claim result.0.opens_box == (result.0.packs.pieces > shelf.pieces)
  claim result.0.opens_carton == (result.0.packs.boxes + one_if(result.0.opens_box) > shelf.boxes)

  // Someone who does as the pick says leaves just this on the shelf.
  claim result.1.cartons == shelf.cartons - result.0.packs.cartons - one_if(result.0.opens_carton)
  claim result.1.boxes
    == shelf.boxes
      + one_if(result.0.opens_carton) * packing.boxes_per_carton
      - result.0.packs.boxes
      - one_if(result.0.opens_box)
  claim result.1.pieces
    == shelf.pieces + one_if(result.0.opens_box) * per_box - result.0.packs.pieces

  // No seal is broken for an order of whole cartons that are there, or on a pack that's then sent
  // whole.
  claim if wanted % per_carton == 0 and wanted <= shelf.cartons * per_carton {
    result.0 == Pick {
      packs: Packs { cartons: result.0.packs.cartons },
      opens_carton: false,
      opens_box: false,
    }
  }

  claim if result.0.opens_box { result.0.packs.pieces < per_box }
  claim if result.0.opens_carton { result.0.packs.boxes < packing.boxes_per_carton }

  cartons = min(shelf.cartons, wanted / packing.pieces_in(:carton))
  after_cartons = wanted - cartons * packing.pieces_in(:carton)
  sealed_boxes = shelf.boxes + (shelf.cartons - cartons) * packing.boxes_per_carton
  boxes = min(sealed_boxes, after_cartons / packing.pieces_per_box)
  pieces = after_cartons - boxes * packing.pieces_per_box

  opens_box = pieces > shelf.pieces
  boxes_used = boxes + one_if(opens_box)
  opens_carton = boxes_used > shelf.boxes
  left = Packs {
    cartons: shelf.cartons - cartons - one_if(opens_carton),
    boxes: shelf.boxes + (if opens_carton { packing.boxes_per_carton } else { 0 }) - boxes_used,
    pieces: shelf.pieces + (if opens_box { packing.pieces_per_box } else { 0 }) - pieces,
  }

  (Pick { packs: Packs { cartons, boxes, pieces }, opens_carton, opens_box }, left)
}

// The same for an order, which gets all that there is if that's less than it wants.
pub fn pick_at_most(packing: Packing, shelf: Packs, wanted: Pieces) -> (Pick, Packs) {
  pick(packing, shelf, min(wanted, packing.total(shelf)))
}

fn one_if(condition: Bool) -> Int {
  claim 0 <= result <= 1 and (result == 1) == condition  // The claims above call this too.

  if condition { 1 } else { 0 }
}

// What the storekeeper has to open, as a sentence, or "" if nothing.
pub table Pick.opening(self) -> Str {
  Pick { opens_carton: true, opens_box: true, .. } => "Open a carton, and one of its boxes."
  Pick { opens_carton: true, .. } => "Open a carton."
  Pick { opens_box: true, .. }    => "Open a box."
  else                            => ""
}
