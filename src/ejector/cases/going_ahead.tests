// A pulse that opens before one that its valve has already been given.
import ../line { Item, Line }
import ../samples { item, sample_line }
import ./rig { Rig, limited }

// Valve 0 has been given a pulse from 238 to 243 ms, for item 9, when these items are reported. So
// one that goes ahead of it has to close by 230 ms.
fn reported_late(eject: [Item], protect: [Item] = [], line: Line = sample_line) -> Rig {
  var rig = Rig([item(9, 40_000, 5_000)], line: Line { ..line, lookahead: 50_000 })
  rig.run(190)
  for good in protect { _ = rig.planner.protect(good) }
  for bad in eject { rig.eject(bad) }
  rig.run(200)
  rig
}

test "a pulse that goes ahead of another is cut short, or brought earlier" {
  (bad, open_at) = each(
    (item(1, 30_000, 9_000), 228_000),
    (item(1, 0, 40_000), 200_000),
    (item(1, 31_000, 2_000), 228_000),
    (item(1, 25_000, 40_000), 223_000),  // which could have had what's left after the recovery
  )

  rig = reported_late([bad])
  expect rig.windows() == [(0, 238_000, 243_000), (0, open_at, 230_000)]
  expect rig.outcomes() == [:fired(1, 1), :fired(1, 1)]
}

test "a pulse that goes ahead only merges as far as leaves the valve its rest" {
  (length, close_at) = each((5_000, 230_000), (5_001, 223_000))
  rig = reported_late([item(1, 20_000, 5_000), item(2, 27_000, length)])
  expect rig.windows() == [(0, 238_000, 243_000), (0, 218_000, close_at)]
}

test "an item's own pulse doesn't go ahead of one that has caught it" {
  var rig = Rig([item(1, 0, 100_000), item(2, 20_000, 5_000)], line: Line {
    ..sample_line,
    lookahead: 50_000,
  })

  rig.run(400)
  expect rig.windows() == [(0, 218_000, 223_000), (0, 233_000, 263_000)]
}

test "an item with no air ahead of its valve's pulse gets what's left after it" {
  rig = reported_late(
    [item(1, 5_000, 30_000, side: 12_000), item(2, 28_000, 30_000)],
    line: limited(1),
  )
  expect rig.windows() == [(0, 238_000, 243_000), (1, 203_000, 233_000), (0, 251_000, 256_000)]
}

test "an item is still missed as recovering if a pulse ahead would give it too little air" {
  rig = reported_late([each(item(1, 30_001, 9_000), item(1, 31_001, 2_000))])
  expect rig.outcomes() == [:missed(:recovering), :fired(1, 1)]
}

test "a protected item is blamed if it's what stops a pulse from going ahead" {
  rig = reported_late([item(1, 10_000, 5_000)], [item(8, 9_000, 7_000)])
  expect rig.outcomes() == [:missed(:protected(8)), :fired(1, 1)]
}
