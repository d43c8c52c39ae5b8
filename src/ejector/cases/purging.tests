// When a purge goes, and what it does for the items under its valve.
import ../jets { Warning }
import ../ledger { Outcome, Report }
import ../line { Line }
import ../planner { Planner }
import ../samples { item, sample_line }
import ./rig { Rig, limited }

test "a purge opens at the next tick, even the first, and whether or not the belt moves" {
  var rig = Rig { planner: Planner.new(sample_line) }
  rig.planner.purge(2)
  rig.tick(500, 0)
  rig.planner.purge(0)
  rig.run(20, counts_per_tick: each(0, 10))
  expect rig.windows() == [(2, 500, 2_500), (0, 1_500, 3_500)]
  expect rig.pulses.all(pulse => pulse.items.is_empty()) and rig.planner.finish().unpurged == []
}

test "asking twice gives one purge, and the next waits for the valve to recover" {
  var rig = Rig([])
  for valve in [1, 1] { rig.planner.purge(valve) }
  rig.run(1)
  for valve in [1, 1] { rig.planner.purge(valve) }
  rig.run(50)
  expect rig.windows() == [(1, 1_000, 3_000), (1, 11_000, 13_000)]
}

test "an item's pulse is chosen before a purge of its valve" {
  var rig = Rig([item(1, 0, 10_000)])
  rig.run(196)
  rig.planner.purge(0)
  rig.run(50)
  expect rig.windows() == [(0, 198_000, 208_000), (0, 216_000, 218_000)]
}

test "an item that finds its valve recovering from a purge is missed for that" {
  var rig = Rig([item(1, 0, 5_000)])
  rig.run(195)
  rig.planner.purge(0)
  rig.run(50)
  expect rig.windows() == [(0, 196_000, 198_000)] and rig.outcomes() == [:missed(:recovering)]
}

test "a purge goes ahead of a pulse that's been handed out, if the valve recovers in between" {
  (front, purge_at) = each((0, 188_000), (-1, 216_000))
  var rig = Rig([item(1, front, 10_000)], line: Line { ..sample_line, lookahead: 20_000 })
  rig.run(187)
  rig.planner.purge(0)
  rig.run(50)
  expect rig.windows() == [(0, 198_000 + front, 208_000 + front), (0, purge_at, purge_at + 2_000)]
}

test "a purge that goes ahead of a pulse doesn't shorten the recovery after that one" {
  var rig = Rig([item(1, 0, 10_000)], line: Line { ..sample_line, lookahead: 20_000 })
  rig.run(179)
  for _ in 0..2 {
    rig.planner.purge(0)
    rig.run(1)
  }

  rig.eject(item(2, 12_000, 4_000))
  rig.run(50)
  expect rig.windows() == [(0, 198_000, 208_000), (0, 180_000, 182_000), (0, 216_000, 218_000)]
  expect rig.outcomes() == [:fired(1, 1), :missed(:recovering)]
}

test "a purge waits for a protected item that it could hit, and doesn't hold up the others" {
  // At top speed the belt covers 5,000 before the air stops. Add the clearance and the
  // encoder's 101.
  (front, open_at) = each((101, 194_000), (100, 212_000))
  var rig = Rig([], [item(9, front, 10_000)])
  rig.run(193)
  for valve in [0, 1] { rig.planner.purge(valve) }
  rig.run(50)
  expect rig.windows().sorted() == [(0, open_at, open_at + 2_000), (1, 194_000, 196_000)]
}

test "a purge is never had while a protected item is stopped under its valve" {
  var rig = Rig([], [item(9, 0, 10_000)])
  rig.run(205)
  rig.planner.purge(0)
  rig.run(500, counts_per_tick: 0)
  expect rig.pulses.is_empty() and rig.planner.finish().unpurged == [0]
}

test "a purge waits for a protected item that has rolled back, and then for the belt to make that up" {
  // The protected item passes the jets, and comes back under them.
  var rig = Rig([], [item(9, 0, 10_000)])
  rig.run(215)
  rig.run(1, counts_per_tick: -100)
  rig.planner.purge(0)
  rig.run(50, counts_per_tick: 0)
  rig.run(50)
  expect rig.windows() == [(0, 277_000, 279_000)]
}

test "a purge waits while the belt is too fast" {
  var rig = Rig([])
  rig.planner.purge(0)
  rig.run(20, counts_per_tick: 20)
  rig.tick(10_000, 100)
  expect rig.windows() == [(0, 30_000, 32_000)]
}

test "a purge on a belt that has rolled back is watched from where the belt stands" {
  (count, warning) = each<(Int, Warning?)>((99, :rolled_back), (100, none), (114, :too_fast))
  var rig = Rig([])
  rig.run(20)
  rig.tick(1_000, -100)
  rig.planner.purge(0)
  rig.tick(10_000, 0)
  expect rig.windows() == [(0, 31_000, 33_000)]
  expect rig.planner.tick(32_000, count).warning == warning
}

test "a purge gives the same warnings as any other pulse" {
  var rig = Rig([])
  rig.planner.purge(0)
  rig.run(1)
  expect rig.planner.protect(item(9, -198_000, 5_000)) is :exposed
  expect rig.planner.tick(2_000, 9).warning == :rolled_back
}

test "purges take turns for the air, lowest valve first, and leave the reserve" {
  var rig = Rig([], line: each(limited(2), limited(3, reserve: 1)))
  for valve in [3, 1, 2] { rig.planner.purge(valve) }
  rig.run(10)
  expect rig.windows() == [(1, 1_000, 3_000), (2, 1_000, 3_000), (3, 3_000, 5_000)]
}

test "a purge waits unless all of it fits beside the items' pulses" {
  var rig = Rig([item(1, 0, 10_000, side: 32_000)], line: limited(1))
  rig.run(196)
  rig.planner.purge(0)
  rig.run(50)
  expect rig.windows() == [(3, 198_000, 208_000), (0, 208_000, 210_000)]
}

test "an item that a purge gives enough air isn't missed, though the purge doesn't name it" {
  // The item's own pulse would be centered on it, and by then a protected item is beside it.
  (purge_ms, outcome) = each((198, Outcome.fired(1, 1)), (197, Outcome.missed(:protected(9))))
  var rig = Rig([item(1, 1, 100_000)])
  rig.run(purge_ms)
  rig.planner.purge(0)
  rig.run(1)
  expect rig.planner.protect(item(9, 10_000, 100_000, side: 9_000, width: 500)) is :safe
  rig.run(200)
  expect rig.pulses.map(pulse => pulse.items) == [[]] and rig.outcomes() == [outcome]
}

test "an item that a purge gives enough air still gets its own pulse" {
  var rig = Rig([item(1, 0, 100_000)])
  rig.run(199)
  rig.planner.purge(0)
  rig.run(200)
  expect rig.windows() == [(0, 200_000, 202_000), (0, 233_000, 263_000)]
  expect rig.pulses.map(pulse => pulse.items) == [[], [1]] and rig.outcomes() == [:fired(1, 1)]
}

test "a purge on a stopped belt counts for no item" {
  var rig = Rig([item(1, 0, 100_000)])
  rig.run(205)
  rig.run(20, counts_per_tick: 0)
  rig.planner.purge(0)
  rig.run(20, counts_per_tick: 0)
  expect rig.windows() == [(0, 226_000, 228_000)]
  expect rig.planner.finish().reports == [Report { item: 1, outcome: :missed(:unfinished) }]
}
