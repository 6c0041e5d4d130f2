const gloves = Packing { pieces_per_box: 100, boxes_per_carton: 10 }

fn described(shelf: Packs, wanted: Int) -> Text {
  if not (0 <= wanted <= gloves.total(shelf)) { panic("the shelf has too little") }
  (picked, left) = pick(gloves, shelf, wanted)
  "{picked.packs.text()} | {picked.opening()} | {left.text()}"
}

test "whole cartons go first, then whole boxes, then loose pieces" {
  expect described(Packs { cartons: 3, boxes: 30, pieces: 500 }, 2_340)
    == "2 cartons + 3 boxes + 40 pieces |  | 1 carton + 27 boxes + 460 pieces"
}

test "boxes stand in for a carton, and loose pieces for a box, when there's none" {
  expect described(Packs { boxes: 11, pieces: 150 }, 1_220)
    == "11 boxes + 120 pieces |  | 30 pieces"
}

test "loose pieces are used up before a box is opened" {
  expect described(Packs { boxes: 1, pieces: 10 }, 10) == "10 pieces |  | 1 box"
  expect described(Packs { boxes: 1, pieces: 10 }, 11) == "11 pieces | Open a box. | 99 pieces"
}

test "a carton is opened for a sealed box, even if loose pieces would make up the amount" {
  expect described(Packs { cartons: 1, pieces: 150 }, 100)
    == "1 box | Open a carton. | 9 boxes + 150 pieces"
  expect described(Packs { cartons: 1, pieces: 150 }, 99) == "99 pieces |  | 1 carton + 51 pieces"
}

test "a carton and one of its boxes are opened for loose pieces" {
  expect described(Packs { cartons: 1 }, 999)
    == "9 boxes + 99 pieces | Open a carton, and one of its boxes. | 1 piece"
}
