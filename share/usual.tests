import ./units { Count }

const gloves = Packing { pieces_per_box: 100, boxes_per_carton: 10 }

fn after_filling(amounts: [Int], starting: Starting? = none) -> Basis {
  var recent = Recent {}
  for i, pieces in amounts {
    recent = recent.adding(Fill { order_id: "{i}", at: Moment.epoch(), pieces })
  }

  Basis { recent, starting }
}

fn suggested(amounts: [Int], count: Count, unit: Unit, packing: Packing = gloves) -> Text {
  after_filling(amounts).suggestion(packing, Quantity { count, unit })?.text() else "nothing"
}

test "the limit is four times the median, and not the mean, the middle fill or the latest" {
  basis = after_filling([30, 9_000, 5, 10, 20])
  expect basis.usual() == 20
  expect not basis.is_over_limit(80) and basis.is_over_limit(81)
}

test "nothing is over the limit until five orders have been filled" {
  expect not after_filling(List.filled(each(0..5), 1)).is_over_limit(1_000_000)
}

test "a sixth fill pushes out the oldest" {
  expect after_filling([1, 1, 1, 50, 50]).usual() == 1
  expect after_filling([1, 1, 1, 50, 50, 50]).usual() == 50
}

test "with an even number of fills, the usual amount is the lower middle one" {
  expect after_filling([40, 10, 30, 20]).usual() == 20
}

test "the suggested unit is the one that brings the number near the usual amount" {
  expect suggested([12], 10, :carton) == "10 pieces"
  expect suggested([800], 10, :carton) == "10 boxes"
  expect suggested([200, 200, 200], 2, :piece) == "2 boxes"
  expect suggested([3_000, 3_000, 3_000], 2, :box) == "2 cartons"
}

test "nothing is suggested without a history, for a usual amount, or if no unit would fit" {
  expect suggested([], 10, :carton) == "nothing"
  expect suggested([200, 200, 200], each(50, 800), :piece) == "nothing"
  expect suggested([200], 10, :carton) == "nothing"
}

test "a quarter of the usual and four times it are both within bounds, and no further" {
  expect suggested(List.filled(3, 4_000), 1, :piece) == "1 carton"
  expect suggested(List.filled(3, 4_001), 1, :piece) == "nothing"
  expect suggested([25], 1, :carton) == "1 box" and suggested([24], 1, :carton) == "nothing"
  expect suggested([250], 1, :carton) == "nothing" and suggested([249], 1, :carton) == "1 box"
}

test "of two units that fit, the nearer is suggested, and in a tie the smaller" {
  pairs = Packing { pieces_per_box: 2, boxes_per_carton: 50 }
  expect suggested([19], 10, :carton, pairs) == "10 boxes"
  expect suggested([11], 10, :carton, pairs) == "10 pieces"
  singles = Packing { pieces_per_box: 1, boxes_per_carton: 50 }
  expect suggested([10], 10, :carton, singles) == "10 pieces"
}

test "an amount is written in the largest unit that fits it exactly" {
  texts = [2_000, 2_100, 2_101, 100].map(pieces => gloves.simplest(pieces)?.text() else "")
  expect texts == ["2 cartons", "21 boxes", "2,101 pieces", "1 box"]
}

test "the nearer unit is suggested, however close the two are" {
  // 141,422 is 1.41422 times the pieces, and the boxes are 1.41421 times that.
  pairs = Packing { pieces_per_box: 2, boxes_per_carton: 50 }
  expect suggested([141_422], 100_000, :carton, pairs) == "100,000 boxes"
  expect suggested([141_421], 100_000, :carton, pairs) == "100,000 pieces"
}

test "a starting amount stands in for each fill that's missing" {
  (fills, start) = ([30, 35, 40, 100, 120], Starting { pieces: 10, is_own: each(true, false) })
  for count, usual in [10, 10, 10, 30, 35, 40] {
    basis = after_filling(fills[..count], start)
    expect basis.usual() == usual and basis.limit() == 4 * usual
    expect (basis.stand_in() is none) == (count == 5)
  }

  // It may be the median itself, with fills on both sides.
  expect after_filling([1, 2, 90, 99], start).usual() == 10
}

test "larger offers begin at once with a department's own amount, and wait with the ship's" {
  (is_own, fills) = (each(true, false), each(0..=5))
  basis = after_filling(List.filled(fills, 200), Starting { pieces: 200, is_own })
  two_boxes = Quantity { count: 2, unit: :box }
  expect basis.suggestion(gloves, Quantity { count: 2, unit: :carton }) == two_boxes
  expect basis.usual_instead(gloves, Quantity { count: 11, unit: :box }) == two_boxes

  larger = if is_own or fills >= 3 { some(two_boxes) } else { none }
  expect basis.suggestion(gloves, Quantity { count: 2, unit: :piece }) == larger
  expect basis.usual_instead(gloves, Quantity { count: 2, unit: :piece }) == larger
}
