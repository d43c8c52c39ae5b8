// Pulses that compete for a limited air supply.
import ../ledger { Outcome, Report }
import ../line { Line, ValveCount }
import ../samples { item, sample_line }
import ./rig { Rig, limited }

test "a pulse that's put off is handed out at the first tick whose lookahead reaches it" {
  var rig = Rig([item(1, 0, 10_000), item(2, 4_000, 20_000, side: 12_000)], line: limited(1))
  rig.run(400)
  expect rig.windows() == [(0, 198_000, 208_000), (1, 208_000, 222_000)]
  expect rig.pulses[1].planned_at.time == 207_000
}

test "a last-chance pulse has to fit in the air supply" {
  (max_open, outcome) = each((2, Outcome.fired(1, 1)), (1, Outcome.missed(:no_air)))
  bad = [item(1, 0, 2_000), item(2, -5_000, 20_000, side: 22_000)]
  var rig = Rig(bad, [item(9, 4_000, 10_000)], limited(max_open))
  rig.run(400)
  expect rig.outcomes() == [outcome, :fired(1, 1)]
}

test "a pulse that has missed still takes its share of the air" {
  // The belt stops 12 mm short of item 1, so its pulse is ruled out while the valve is still open.
  var rig = Rig([item(1, 0, 30_000)], line: Line { ..limited(1), lookahead: 10_000 })
  rig.run(188)
  rig.run(34, counts_per_tick: 0)
  rig.eject(item(2, -11_000, 2_000, side: 12_000))
  rig.run(1)
  expect rig.windows() == [(0, 198_000, 228_000), (1, 228_000, 241_000)]
  expect rig.planner.finish().reports.last() == Report { item: 1, outcome: :missed(:unfinished) }
}

test "an item's pulses stay extra after the valve that fired on it is done with it" {
  // Valve 1 is done with item 1 at 245 ms, and the protected item keeps valve 0 off it until 251.
  good = item(9, -5_000, 55_000, side: 0, width: 1_000)
  bad = [item(1, 0, 60_000, width: 17_000), item(2, 48_000, 20_000, side: 32_000)]
  var rig = Rig(bad, [good], limited(2, reserve: 1))
  rig.run(400)
  expect rig.windows() == [(1, 213_000, 243_000), (3, 246_000, 266_000)]
}

test "an item whose pulse is ruled out may use the reserve again" {
  // Item 1 stops just short of its pulse, and its next has to fit beside item 2's.
  var rig = Rig([item(1, 0, 10_000)], line: limited(2, reserve: 1))
  rig.run(197)
  rig.run(500, counts_per_tick: 0)
  rig.eject(item(2, -1_000, 10_000, side: 12_000))
  rig.run(100, counts_per_tick: 2)
  expect rig.windows() == [(0, 198_000, 208_000), (1, 715_000, 745_000), (0, 720_000, 750_000)]
  expect rig.outcomes() == [:fired(1, 1), :fired(1, 1)]
}

test "an item that would have lost its valve anyway isn't missed for no_air" {
  max_open = each<ValveCount?>(none, 1)
  line = Line { ..sample_line, lookahead: 10_000, max_pulse: 10_000, max_open }
  var rig = Rig([item(1, 2_000, 10_000, side: 12_000)], line: line)
  rig.run(190)

  // Item 3's pulse wouldn't fit beside item 1's, but it's too far behind item 2's to merge.
  rig.eject(item(2, -5_000, 3_000))
  rig.eject(item(3, 2_500, 3_000))
  rig.tick(2_000, 20)
  rig.run(30)
  expect rig.windows() == [(1, 200_000, 210_000), (0, 193_000, 196_000)]
  expect rig.outcomes() == [:fired(1, 1), :fired(1, 1), :missed(:recovering)]
}
