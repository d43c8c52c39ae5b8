import ./samples { item, sample_line }

fn valves(side: Offset, width: Extent, margin: Length = 0) -> (Int, Int) {
  range = sample_line.valves_over(item(1, 0, 1, side, width), margin)
  (range.first, range.end)
}

test "an item is under each lane that it overlaps, but not one that it only borders" {
  expect valves(10_000, 10_000) == (1, 2)
  expect valves(9_999, 10_002) == (0, 3)
  expect valves(10_000, 10_000, margin: 1) == (0, 3)
}

test "the part of an item that's beside the row of jets is under no valve" {
  expect valves(-5_000, 100_000) == (0, 4)
  expect valves(-5_000, 5_000) == (0, 0)
  expect valves(40_000, 5_000) == (4, 4)
}

test "the belt's farthest travel is rounded up" {
  expect sample_line.max_travel(4) == 5
  expect sample_line.max_travel(5) == 7
}
