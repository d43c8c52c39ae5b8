// Which reason a miss is given.
import ../ledger { MissReason, Report }
import ../planner { Planner }
import ../samples { item, sample_line }
import ./rig { Rig, seldom_ticked, steady }

test "an item beside the row of jets is out of reach" {
  expect Rig([item(1, 0, 10_000, side: 40_000)]).outcomes() == [:missed(:out_of_reach)]
}

test "a miss names the first of two protected items in its way" {
  rig = steady([item(1, 0, 20_000)], [item(8, -5_000, 10_000), item(9, 4_000, 20_000)])
  expect rig.outcomes() == [:missed(:protected(8))]
}

test "a miss gives the reason of the valve over the item's middle, and not of one that it grazes" {
  // The item lies from 2,000 to 11,000 across the belt, so nearly all of it is under valve 0.
  goods = [item(8, -5_000, 20_000, side: 0, width: 1_000), item(9, -5_000, 20_000, side: 12_000)]
  expect steady([item(1, 0, 10_000, width: 9_000)], goods).outcomes() == [:missed(:protected(8))]
}

test "a protected item stays the reason for a miss when a recovery follows it" {
  rig = seldom_ticked([item(1, -6_000, 2_000), item(2, 0, 3_000)], [item(9, 4_000, 5_000)])
  expect rig.windows() == [(0, 192_000, 194_000)]
  expect rig.outcomes() == [:fired(1, 1), :missed(:protected(9))]
}

test "a recovery stays the reason for a miss when a protected item follows it" {
  var rig = Rig([item(1, 0, 30_000), item(2, 34_000, 4_000)], [item(9, 37_000, 5_000)])
  rig.run(231)

  // On a slower belt the valve does recover in time, but by then the protected item is too near.
  rig.run(100, counts_per_tick: 3)
  expect rig.outcomes() == [:fired(1, 1), :missed(:recovering)]
}

test "a detection is only blamed for a miss if the item's pulse could already have been due" {
  // At top speed, the belt covers 3,750 in the valve's delay and the lookahead.
  (front, reason) = each((749, MissReason.detected_late), (750, MissReason.tick_gap))
  var rig = Rig([])
  rig.run(197)
  rig.eject(item(1, front, 5_000))
  rig.tick(30_000, 300)
  expect rig.outcomes() == [:missed(reason)]
}

test "a miss gives the first of two faults in timing" {
  var rig = Rig([])
  rig.run(199)
  rig.eject(item(1, 0, 5_000))
  rig.run(2, counts_per_tick: 50)
  expect rig.outcomes() == [:missed(:detected_late)]
}

test "an item that has passed before the first tick is missed for want of a tick" {
  var planner = Planner.new(sample_line)
  expect planner.eject(item(1, 0, 10_000)) is none
  expect planner.tick(0, 3_000).reports == [Report { item: 1, outcome: :missed(:tick_gap) }]
}

test "an item that passes between two ticks is missed" {
  var rig = Rig([item(1, 0, 10_000)])
  rig.run(190)
  rig.tick(30_000, 300)
  expect rig.outcomes() == [:missed(:tick_gap)]
}
