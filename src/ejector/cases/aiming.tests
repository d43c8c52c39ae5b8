// When an item's pulse opens and closes, however the belt has moved.
import ../line { Line }
import ../samples { item, sample_line }
import ./rig { Rig, steady }

test "each valve over an item blows from its front to its back" {
  rig = steady([item(1, 5_000, 10_000, side: 15_000, width: 10_000)])
  expect rig.windows() == [(1, 203_000, 213_000), (2, 203_000, 213_000)]
  expect rig.outcomes() == [:fired(2, 2)]
}

test "detections may come in any order" {
  rig = steady([item(1, 60_000, 10_000), item(2, 0, 10_000)])
  expect rig.pulses.map(pulse => pulse.items) == [[2], [1]]
}

test "a late detection gets what's left of its pulse, or is missed" {
  var rig = Rig([])
  rig.run(210)
  rig.eject(item(1, 0, 20_000))
  rig.eject(item(2, 0, 12_000, side: 12_000))
  rig.eject(item(3, -90_000, 5_000))
  rig.run(20)
  expect rig.windows() == [(0, 211_000, 218_000)]
  expect rig.outcomes() == [:fired(1, 1), :missed(:detected_late), :missed(:detected_late)]
}

test "items wait out a stop, and are timed by the new speed" {
  var rig = Rig([item(1, 0, 10_000)])
  rig.run(150)
  rig.run(1_000, counts_per_tick: 0)
  expect rig.pulses.is_empty() and rig.reports.is_empty()
  rig.run(200, counts_per_tick: 5)
  expect rig.windows() == [(0, 1_248_000, 1_268_000)]
}

test "a belt that has made up a rollback is timed by its real speed" {
  var rig = Rig([item(1, 0, 3_000)], line: Line { ..sample_line, valve_delay: 8_000 })
  rig.run(190)
  rig.run(19, counts_per_tick: -10)
  rig.tick(1_000, -9)
  rig.run(100)
  expect rig.windows() == [(0, 231_900, 234_900)] and rig.outcomes() == [:fired(1, 1)]
}

test "two ticks that come close together don't spoil the aim on a steady belt" {
  // The belt runs at 0.5 m/s, and the count happens to change in the 20 us between the two.
  var rig = Rig([item(1, -4_000, 2_000)], line: Line { ..sample_line, lookahead: 10_000 })
  rig.tick(9_990, 49)
  for _ in 0..37 { rig.tick(10_000, 50) }
  rig.tick(20, 1)
  for _ in 0..3 { rig.tick(10_000, 50) }
  expect rig.outcomes() == [:fired(1, 1)]

  // It's timed by 51 counts in 10,020 us, which is 2% too fast.
  expect rig.windows() == [(0, 389_798, 393_728)]
}

test "nothing fires while the belt is rolled back" {
  var rig = Rig([item(1, 0, 20_000)], [item(2, -15_000, 10_000)])
  rig.run(196)
  rig.tick(1_000, -20)
  rig.run(20, counts_per_tick: 1)
  expect rig.pulses.is_empty()
  rig.run(100)
  expect rig.outcomes() == [:fired(1, 1)]
}

test "nothing fires while the belt is too fast" {
  var rig = Rig([item(1, 0, 10_000)])
  rig.run(200, counts_per_tick: 13)
  expect rig.pulses.is_empty() and rig.outcomes() == [:missed(:too_fast)]
}
