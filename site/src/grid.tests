// There are seven rows of nine level gaps, and six rows of ten upright ones.
expect all_gaps.size == 123
expect gap_at(9, 0, false) is none and gap_at(9, 0, true) is not none
expect gap_at(0, 6, true) is none and gap_at(0, 6, false) is not none
expect Post { x: 0, y: 0 }.leaving(:north) is none

test "the north side of a wall is walked eastward" {
  side = Gap { x: 2, y: 3, is_upright: false }.front()
  expect side.start() == Post { x: 2, y: 3 }
  expect side.end() == Post { x: 3, y: 3 }
}

test "a right turn undoes a left turn" (heading: Heading) {
  expect heading.left().right() == heading
}
