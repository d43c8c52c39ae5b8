// Whether an item counts as having met its pulse, and when it gets another.
import ../line { Line }
import ../samples { item, sample_line }
import ./rig { Rig }

test "an item is reported at the first tick that shows its air to be over" {
  var rig = Rig([item(1, 0, 10_000)])
  rig.run(209)
  expect rig.reports.is_empty()
  rig.run(1)
  expect rig.outcomes() == [:fired(1, 1)]
}

test "an item that the belt stops just short of its pulse gets another" {
  var rig = Rig([item(1, 0, 10_000)])
  rig.run(197)
  rig.run(500, counts_per_tick: 0)
  expect rig.windows() == [(0, 198_000, 208_000)] and rig.reports.is_empty()
  rig.run(100, counts_per_tick: 2)
  expect rig.pulses.size == 2 and rig.outcomes() == [:fired(1, 1)]
}

test "a stop earns another pulse only if the encoder's error can't have hidden the item's arrival" {
  // The belt stops with the place -100 under the jets, give or take an error of 101.
  (front, pulses) = each((0, 1), (1, 2))
  var rig = Rig([item(1, front, 10_000)])
  rig.run(199)
  rig.tick(1_000, 9)
  rig.run(100, counts_per_tick: 0)
  rig.run(100, counts_per_tick: 2)
  expect rig.pulses.size == pulses and rig.outcomes() == [:fired(1, 1)]
}

test "an item that can't have reached its air, even at top speed, gets another pulse" {
  // With 1 ms of air left it's 2,000 short, and at the next tick it has arrived.
  var rig = Rig([item(1, 0, 11_000)], line: Line { ..sample_line, lookahead: 10_000 })
  for _ in 0..19 { rig.tick(10_000, 100) }
  for _ in 0..6 { rig.tick(10_000, 40) }
  expect rig.windows() == [(0, 198_000, 209_000), (0, 217_000, 240_500)]
  expect rig.outcomes() == [:fired(1, 1)]
}

test "an item that the belt pulls back from the jets before the air starts gets another pulse" {
  var rig = Rig([item(1, 0, 40_000)])
  rig.run(202)
  rig.run(3, counts_per_tick: -10)
  rig.run(100, counts_per_tick: 0)
  expect rig.windows() == [(0, 203_000, 233_000)] and rig.reports.is_empty()
  rig.run(100)
  expect rig.pulses.size == 2 and rig.outcomes() == [:fired(1, 1)]
}

test "an item that the belt pulls back once the air has met it was fired on" {
  var rig = Rig([item(1, 0, 10_000)])
  rig.run(202)
  rig.run(20, counts_per_tick: -10)
  expect rig.pulses.size == 1 and rig.outcomes() == [:fired(1, 1)]
}

test "an item that outruns its pulse isn't reported as fired on" {
  var rig = Rig([item(1, 0, 1_000)], line: Line { ..sample_line, valve_delay: 20_000 })
  rig.run(180)
  expect rig.pulses.size == 1
  rig.run(30, counts_per_tick: 12)
  expect rig.outcomes() == [:missed(:speed_change)]
}

test "an item that must have been gone before its air, even at top speed, is missed" {
  // The air starts at 200 ms, and a microsecond later the item is 5,500 past the jets.
  line = Line { ..sample_line, valve_delay: 20_000, lookahead: 10_000 }
  var rig = Rig([item(1, 0, 2_000)], line: line)
  for _ in 0..17 { rig.tick(10_000, 100) }
  for elapsed in [10_000, 10_000, 10_001] { rig.tick(elapsed, 125) }
  expect rig.windows() == [(0, 180_000, 182_000)] and rig.outcomes() == [:missed(:speed_change)]
}

test "a pulse that should have caught an item doesn't count if the item outruns it" {
  // The belt goes from 0.1 to 1.2 m/s within the valve's delay.
  line = Line { ..sample_line, valve_delay: 20_000 }
  var rig = Rig([item(1, 0, 400), item(2, 100, 3_200)], line: line)
  rig.run(1_979, counts_per_tick: 1)
  rig.run(30, counts_per_tick: 12)
  expect rig.pulses.map(pulse => pulse.items) == [[1, 2]]
  expect rig.outcomes() == [:missed(:speed_change), :missed(:speed_change)]
}

test "an item whose own pulse is ruled out is fired on by another that was already planned" {
  var rig = Rig([item(1, 0, 12_000)], line: Line { ..sample_line, lookahead: 10_000 })
  for _ in 0..19 { rig.tick(10_000, 100) }
  rig.tick(10_000, 50)
  rig.eject(item(2, 1_000, 9_000))

  // Item 2's pulse is planned 2 ms before a tick shows item 1 to have stayed short of its own.
  rig.tick(10_000, 30)
  for _ in 0..40 { rig.tick(2_000, 6) }
  expect rig.windows() == [(0, 198_000, 210_000), (0, 218_000, 248_000)]
  expect rig.pulses.map(pulse => pulse.items) == [[1], [2]]
  expect rig.outcomes() == [:fired(1, 1), :fired(1, 1)]
}
