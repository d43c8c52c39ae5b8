// What a protected item does to the pulses near it.
import ../line { Line }
import ../samples { item, sample_line }
import ./rig { Rig, steady }

test "a pulse ends early for a protected item behind, and starts late for one ahead" {
  expect steady([item(1, 0, 20_000)], [item(2, 20_000, 5_000)]).windows() == [(0, 198_000, 212_519)]
  expect steady([item(1, 0, 20_000)], [item(2, -5_000, 5_000)]).windows() == [(0, 202_000, 218_000)]
}

test "an item beside a protected one is missed, or fired on by its other valves" {
  good = item(9, -5_000, 20_000, side: 0, width: 3_000)
  expect steady([item(1, 0, 10_000, side: 4_000)], [good]).outcomes() == [:missed(:protected(9))]
  expect steady([item(1, 0, 10_000, width: 15_000)], [good]).outcomes() == [:fired(1, 2)]
}

test "a last-chance pulse is the shortest, even if the rest of its item would be safe" {
  rig = steady([item(1, 20, 2_000)], [item(2, 4_400, 5_000)])
  expect rig.windows() == [(0, 198_000, 200_000)] and rig.outcomes() == [:fired(1, 1)]
}

test "a camera that's as near as it can be doesn't hurry a pulse" {
  var rig = Rig([item(1, 500, 2_000)], line: Line { ..sample_line, detection_lag: 192_648 })
  rig.run(400)
  expect rig.windows() == [(0, 198_500, 200_500)]
}

test "a protected item that's detected after a pulse for its place is exposed" {
  var rig = Rig([item(1, 0, 20_000)])
  rig.run(200)
  expect rig.planner.protect(item(2, 10_000, 5_000)) == :exposed
  expect rig.planner.protect(item(3, 60_000, 5_000)) == :safe
}
