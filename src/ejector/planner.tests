import ./ledger { Outcome }
import ./line { ValveCount }
import ./samples { item, sample_line }

// A planner on a belt that the test drives, with all that it has returned.
type Rig {
  planner: Planner,
  time: Int = 0,
  count: Int = 0,
  pulses: List<Pulse> = [],
  reports: List<Report> = [],
}

fn Rig.new(eject: [Item], protect: [Item] = [], line: Line = sample_line) -> Rig {
  var rig = Rig { planner: Planner.new(line) }
  rig.tick(0, 0)
  for good in protect { _ = rig.planner.protect(good) }
  for bad in eject { rig.eject(bad) }
  rig
}

fn Rig.eject(edit self, bad: Item) {
  if @planner.eject(bad) is some(report) { @reports.push(report) }
}

fn Rig.tick(edit self, elapsed: Int, counts: Int) {
  @time += elapsed
  @count += counts
  plan = @planner.tick(@time, @count)
  @pulses += plan.pulses
  @reports += plan.reports
}

// Ticks every millisecond. Ten counts a tick is 1 m/s, at which the place 0 on the belt reaches the
// jets at 200 ms.
fn Rig.run(edit self, milliseconds: Int, counts_per_tick: Int = 10) {
  for _ in 0..milliseconds { @tick(1_000, counts_per_tick) }
}

fn Rig.windows(self) -> List<(Int, Int, Int)> {
  @pulses.map(pulse => (Int(pulse.valve), pulse.open_at, pulse.close_at))
}

fn Rig.outcomes(self) -> List<Outcome> {
  @reports.sorted_by(report => report.item).map(report => report.outcome)
}

fn steady(eject: [Item], protect: [Item] = []) -> Rig {
  var rig = Rig(eject, protect)
  rig.run(400)
  rig
}

// The same belt with a tick every 10 ms, so that several pulses can fall due at one tick.
fn seldom_ticked(eject: [Item], protect: [Item] = []) -> Rig {
  var rig = Rig(eject, protect, Line { ..sample_line, lookahead: 10_000 })
  for _ in 0..40 { rig.tick(10_000, 100) }
  rig
}

test "each valve over an item blows from its front to its back" {
  rig = steady([item(1, 5_000, 10_000, side: 15_000, width: 10_000)])
  expect rig.windows() == [(1, 203_000, 213_000), (2, 203_000, 213_000)]
  expect rig.outcomes() == [:fired(2, 2)]
}

test "detections may come in any order" {
  rig = steady([item(1, 60_000, 10_000), item(2, 0, 10_000)])
  expect rig.pulses.map(pulse => pulse.items) == [[2], [1]]
}

test "a pulse ends early for a protected item behind, and starts late for one ahead" {
  expect steady([item(1, 0, 20_000)], [item(2, 20_000, 5_000)]).windows() == [(0, 198_000, 212_519)]
  expect steady([item(1, 0, 20_000)], [item(2, -5_000, 5_000)]).windows() == [(0, 202_000, 218_000)]
}

test "an item beside a protected one is missed, or fired on by its other valves" {
  good = item(9, -5_000, 20_000, side: 0, width: 3_000)
  expect steady([item(1, 0, 10_000, side: 4_000)], [good]).outcomes() == [:missed(:protected(9))]
  expect steady([item(1, 0, 10_000, width: 15_000)], [good]).outcomes() == [:fired(1, 2)]
}

test "a last-chance pulse is the shortest, even if the rest of its item would be safe" {
  rig = steady([item(1, 20, 2_000)], [item(2, 4_400, 5_000)])
  expect rig.windows() == [(0, 198_000, 200_000)] and rig.outcomes() == [:fired(1, 1)]
}

test "a camera that's as near as it can be doesn't hurry a pulse" {
  var rig = Rig([item(1, 500, 2_000)], line: Line { ..sample_line, detection_lag: 192_648 })
  rig.run(400)
  expect rig.windows() == [(0, 198_500, 200_500)]
}

test "a recovering valve fires late, or not at all" {
  first = item(1, 0, 30_000)
  expect steady([first, item(2, 31_000, 10_000)]).windows()
    == [(0, 198_000, 228_000), (0, 236_000, 239_000)]
  expect steady([first, item(2, 31_000, 8_000)]).outcomes() == [:fired(1, 1), :missed(:recovering)]
}

test "items that are closer than the recovery time share a pulse" {
  rig = steady([item(1, 0, 5_000), item(2, 12_999, 5_000), item(3, 25_000, 5_000)])
  expect rig.windows() == [(0, 198_000, 228_000)] and rig.pulses[0].items == [1, 2, 3]
  expect rig.outcomes() == [:fired(1, 1), :fired(1, 1), :fired(1, 1)]
}

test "items that leave time to recover get their own pulses" {
  expect steady([item(1, 0, 5_000), item(2, 13_000, 5_000)]).windows()
    == [(0, 198_000, 203_000), (0, 211_000, 216_000)]
}

test "pulses don't merge if the blast would be too long" {
  expect steady([item(1, 0, 15_000), item(2, 16_000, 14_001)]).windows()
    == [(0, 198_000, 213_000), (0, 221_000, 228_001)]
}

test "pulses don't merge across a protected item" {
  rig = steady([item(1, 0, 5_000), item(2, 12_000, 10_000)], [item(3, 8_000, 1_000)])
  expect rig.windows() == [(0, 198_000, 202_919), (0, 211_000, 220_000)]
}

test "an item within another's pulse shares it, and one that's only caught gets its own too" {
  rig = steady([item(1, 0, 20_000), item(2, 5_000, 5_000), item(3, 15_000, 25_000)])
  expect rig.windows() == [(0, 198_000, 218_000), (0, 226_000, 238_000)]
  expect rig.pulses.map(pulse => pulse.items) == [[1, 2, 3], [3]]
}

test "an item that has been caught by a pulse is fired on if the run ends before its own" {
  var rig = Rig([item(1, 0, 20_000), item(2, 10_000, 120_000)])
  rig.run(each(197, 225))
  expect rig.pulses.map(pulse => pulse.items) == [[1, 2]]
  expect rig.planner.finish().reports.last() == Report { item: 2, outcome: :fired(1, 1) }
}

test "a pulse that should have caught an item doesn't count if the item outruns it" {
  // The belt goes from 0.1 to 1.2 m/s within the valve's delay.
  line = Line { ..sample_line, valve_delay: 20_000 }
  var rig = Rig([item(1, 0, 400), item(2, 100, 3_200)], line: line)
  rig.run(1_979, counts_per_tick: 1)
  rig.run(30, counts_per_tick: 12)
  expect rig.pulses.map(pulse => pulse.items) == [[1, 2]]
  expect rig.outcomes() == [:missed(:speed_change), :missed(:speed_change)]
}

test "two long items that lie side by side share one pulse" {
  rig = steady([item(1, 0, 100_000, width: 3_000), item(2, 0, 100_000, side: 5_000, width: 3_000)])
  expect rig.windows() == [(0, 233_000, 263_000)] and rig.pulses[0].items == [1, 2]
}

test "an item that can't have its own pulse makes do with part of another's" {
  rig = steady([item(1, 0, 30_000), item(2, 25_000, 10_000)])
  expect rig.windows() == [(0, 198_000, 228_000)] and rig.pulses[0].items == [1, 2]
}

test "two items that lie side by side share a pulse that a protected item cuts short" {
  twins = [item(1, 0, 20_000, width: 3_000), item(2, 0, 20_000, side: 5_000, width: 3_000)]
  rig = steady(twins, [item(9, 14_000, 20_000, side: 10_500)])
  expect rig.outcomes() == [:fired(1, 1), :fired(1, 1)]
  expect rig.windows() == [(0, 198_000, 207_719)] and rig.pulses[0].items.sorted() == [1, 2]
}

test "of two pulses that are due at one tick, the earlier takes the later in" {
  rig = seldom_ticked([item(1, 3_000, 3_000), item(2, 7_500, 3_000)])
  expect rig.windows() == [(0, 201_000, 208_500)] and rig.pulses[0].items == [1, 2]
  expect rig.outcomes() == [:fired(1, 1), :fired(1, 1)]
}

test "the item whose pulse can open first wins, even if it's smaller and farther back" {
  // The long item's own pulse would be centered on it, and open at 206 ms.
  rig = seldom_ticked([item(1, 3_000, 40_000), item(2, 5_000, 2_000)])
  expect rig.windows() == [(0, 203_000, 205_000), (0, 213_000, 241_000)]
  expect rig.pulses.map(pulse => pulse.items) == [[1, 2], [1]]
}

test "a miss names the first of two protected items in its way" {
  rig = steady([item(1, 0, 20_000)], [item(8, -5_000, 10_000), item(9, 4_000, 20_000)])
  expect rig.outcomes() == [:missed(:protected(8))]
}

test "a miss gives the reason of the valve over the item's middle, and not of one that it grazes" {
  // The item lies from 2,000 to 11,000 across the belt, so nearly all of it is under valve 0.
  goods = [item(8, -5_000, 20_000, side: 0, width: 1_000), item(9, -5_000, 20_000, side: 12_000)]
  expect steady([item(1, 0, 10_000, width: 9_000)], goods).outcomes() == [:missed(:protected(8))]
}

test "a protected item stays the reason for a miss when a recovery follows it" {
  rig = seldom_ticked([item(1, -6_000, 2_000), item(2, 0, 3_000)], [item(9, 4_000, 5_000)])
  expect rig.windows() == [(0, 192_000, 194_000)]
  expect rig.outcomes() == [:fired(1, 1), :missed(:protected(9))]
}

test "a recovery stays the reason for a miss when a protected item follows it" {
  var rig = Rig([item(1, 0, 30_000), item(2, 34_000, 4_000)], [item(9, 37_000, 5_000)])
  rig.run(231)

  // On a slower belt the valve does recover in time, but by then the protected item is too near.
  rig.run(100, counts_per_tick: 3)
  expect rig.outcomes() == [:fired(1, 1), :missed(:recovering)]
}

test "an item beside the row of jets is out of reach" {
  expect Rig([item(1, 0, 10_000, side: 40_000)]).outcomes() == [:missed(:out_of_reach)]
}

test "a late detection gets what's left of its pulse, or is missed" {
  var rig = Rig([])
  rig.run(210)
  rig.eject(item(1, 0, 20_000))
  rig.eject(item(2, 0, 12_000, side: 12_000))
  rig.eject(item(3, -90_000, 5_000))
  rig.run(20)
  expect rig.windows() == [(0, 211_000, 218_000)]
  expect rig.outcomes() == [:fired(1, 1), :missed(:detected_late), :missed(:detected_late)]
}

test "a detection is only blamed for a miss if the item's pulse could already have been due" {
  // At top speed, the belt covers 3,750 in the valve's delay and the lookahead.
  (front, reason) = each((749, MissReason.detected_late), (750, MissReason.tick_gap))
  var rig = Rig([])
  rig.run(197)
  rig.eject(item(1, front, 5_000))
  rig.tick(30_000, 300)
  expect rig.outcomes() == [:missed(reason)]
}

test "a miss gives the first of two faults in timing" {
  var rig = Rig([])
  rig.run(199)
  rig.eject(item(1, 0, 5_000))
  rig.run(2, counts_per_tick: 50)
  expect rig.outcomes() == [:missed(:detected_late)]
}

test "a protected item that's detected after a pulse for its place is exposed" {
  var rig = Rig([item(1, 0, 20_000)])
  rig.run(200)
  expect rig.planner.protect(item(2, 10_000, 5_000)) == :exposed
  expect rig.planner.protect(item(3, 60_000, 5_000)) == :safe
}

test "items wait out a stop, and are timed by the new speed" {
  var rig = Rig([item(1, 0, 10_000)])
  rig.run(150)
  rig.run(1_000, counts_per_tick: 0)
  expect rig.pulses.is_empty() and rig.reports.is_empty()
  rig.run(200, counts_per_tick: 5)
  expect rig.windows() == [(0, 1_248_000, 1_268_000)]
}

test "an item that the belt stops just short of its pulse gets another" {
  var rig = Rig([item(1, 0, 10_000)])
  rig.run(197)
  rig.run(500, counts_per_tick: 0)
  expect rig.windows() == [(0, 198_000, 208_000)] and rig.reports.is_empty()
  rig.run(100, counts_per_tick: 2)
  expect rig.pulses.size == 2 and rig.outcomes() == [:fired(1, 1)]
}

test "an item is reported at the first tick that shows its air to be over" {
  var rig = Rig([item(1, 0, 10_000)])
  rig.run(209)
  expect rig.reports.is_empty()
  rig.run(1)
  expect rig.outcomes() == [:fired(1, 1)]
}

test "a stop earns another pulse only if the encoder's error can't have hidden the item's arrival" {
  // The belt stops with the place -100 under the jets, give or take an error of 101.
  (front, pulses) = each((0, 1), (1, 2))
  var rig = Rig([item(1, front, 10_000)])
  rig.run(199)
  rig.tick(1_000, 9)
  rig.run(100, counts_per_tick: 0)
  rig.run(100, counts_per_tick: 2)
  expect rig.pulses.size == pulses and rig.outcomes() == [:fired(1, 1)]
}

test "an item that outruns its pulse isn't reported as fired on" {
  var rig = Rig([item(1, 0, 1_000)], line: Line { ..sample_line, valve_delay: 20_000 })
  rig.run(180)
  expect rig.pulses.size == 1
  rig.run(30, counts_per_tick: 12)
  expect rig.outcomes() == [:missed(:speed_change)]
}

test "an item that can't have reached its air, even at top speed, gets another pulse" {
  // With 1 ms of air left it's 2,000 short, and at the next tick it has arrived.
  var rig = Rig([item(1, 0, 11_000)], line: Line { ..sample_line, lookahead: 10_000 })
  for _ in 0..19 { rig.tick(10_000, 100) }
  for _ in 0..6 { rig.tick(10_000, 40) }
  expect rig.windows() == [(0, 198_000, 209_000), (0, 217_000, 240_500)]
  expect rig.outcomes() == [:fired(1, 1)]
}

test "an item whose own pulse is ruled out is fired on by another that was already planned" {
  var rig = Rig([item(1, 0, 12_000)], line: Line { ..sample_line, lookahead: 10_000 })
  for _ in 0..19 { rig.tick(10_000, 100) }
  rig.tick(10_000, 50)
  rig.eject(item(2, 1_000, 9_000))

  // Item 2's pulse is planned 2 ms before a tick shows item 1 to have stayed short of its own.
  rig.tick(10_000, 30)
  for _ in 0..40 { rig.tick(2_000, 6) }
  expect rig.windows() == [(0, 198_000, 210_000), (0, 218_000, 248_000)]
  expect rig.pulses.map(pulse => pulse.items) == [[1], [2]]
  expect rig.outcomes() == [:fired(1, 1), :fired(1, 1)]
}

test "an item that must have been gone before its air, even at top speed, is missed" {
  // The air starts at 200 ms, and a microsecond later the item is 5,500 past the jets.
  line = Line { ..sample_line, valve_delay: 20_000, lookahead: 10_000 }
  var rig = Rig([item(1, 0, 2_000)], line: line)
  for _ in 0..17 { rig.tick(10_000, 100) }
  for elapsed in [10_000, 10_000, 10_001] { rig.tick(elapsed, 125) }
  expect rig.windows() == [(0, 180_000, 182_000)] and rig.outcomes() == [:missed(:speed_change)]
}

test "nothing fires while the belt is rolled back" {
  var rig = Rig([item(1, 0, 20_000)], [item(2, -15_000, 10_000)])
  rig.run(196)
  rig.tick(1_000, -20)
  rig.run(20, counts_per_tick: 1)
  expect rig.pulses.is_empty()
  rig.run(100)
  expect rig.outcomes() == [:fired(1, 1)]
}

test "an item that the belt pulls back from the jets before the air starts gets another pulse" {
  var rig = Rig([item(1, 0, 40_000)])
  rig.run(202)
  rig.run(3, counts_per_tick: -10)
  rig.run(100, counts_per_tick: 0)
  expect rig.windows() == [(0, 203_000, 233_000)] and rig.reports.is_empty()
  rig.run(100)
  expect rig.pulses.size == 2 and rig.outcomes() == [:fired(1, 1)]
}

test "an item that the belt pulls back once the air has met it was fired on" {
  var rig = Rig([item(1, 0, 10_000)])
  rig.run(202)
  rig.run(20, counts_per_tick: -10)
  expect rig.pulses.size == 1 and rig.outcomes() == [:fired(1, 1)]
}

test "a belt that has made up a rollback is timed by its real speed" {
  var rig = Rig([item(1, 0, 3_000)], line: Line { ..sample_line, valve_delay: 8_000 })
  rig.run(190)
  rig.run(19, counts_per_tick: -10)
  rig.tick(1_000, -9)
  rig.run(100)
  expect rig.windows() == [(0, 231_900, 234_900)] and rig.outcomes() == [:fired(1, 1)]
}

test "two ticks that come close together don't spoil the aim on a steady belt" {
  // The belt runs at 0.5 m/s, and the count happens to change in the 20 us between the two.
  var rig = Rig([item(1, -4_000, 2_000)], line: Line { ..sample_line, lookahead: 10_000 })
  rig.tick(9_990, 49)
  for _ in 0..37 { rig.tick(10_000, 50) }
  rig.tick(20, 1)
  for _ in 0..3 { rig.tick(10_000, 50) }
  expect rig.outcomes() == [:fired(1, 1)]

  // It's timed by 51 counts in 10,020 us, which is 2% too fast.
  expect rig.windows() == [(0, 389_798, 393_728)]
}

test "nothing fires while the belt is too fast" {
  var rig = Rig([item(1, 0, 10_000)])
  rig.run(200, counts_per_tick: 13)
  expect rig.pulses.is_empty() and rig.outcomes() == [:missed(:too_fast)]
}

test "an item that has passed before the first tick is missed for want of a tick" {
  var planner = Planner.new(sample_line)
  expect planner.eject(item(1, 0, 10_000)) is none
  expect planner.tick(0, 3_000).reports == [Report { item: 1, outcome: :missed(:tick_gap) }]
}

test "an item that passes between two ticks is missed" {
  var rig = Rig([item(1, 0, 10_000)])
  rig.run(190)
  rig.tick(30_000, 300)
  expect rig.outcomes() == [:missed(:tick_gap)]
}

test "finishing reports the items that are still on the belt" {
  var rig = Rig([item(1, 0, 10_000), item(2, 50_000, 10_000)])
  rig.run(197)
  expect rig.planner.finish().reports.map(report => report.outcome)
    == [:fired(1, 1), :missed(:unfinished)]
}

type Nudge = Int where -20 <= it <= 40

// At each step the belt moves, and an item is reported with its back a few micrometers from the
// jets.
fn with_late_items(steps: [(Nudge, Nudge)]) -> Rig {
  var rig = Rig([])
  for id, (counts, back) in steps {
    rig.tick(5_000, counts)
    rig.eject(item(id, rig.count * 100 - 201_000 + back, 1_000, width: 15_000))
  }

  rig
}

test "finishing gives the reasons that repeating the last tick would" (
  steps: List<(Nudge, Nudge)>,
) {
  var again = with_late_items(steps)
  again.tick(0, 0)
  ended = with_late_items(steps)
  for report in ended.planner.finish().reports {
    settled = again.reports.first_where(other => other.item == report.item)
    has_pulse = ended.pulses.any(pulse => pulse.items.has(report.item))
    unsettled: Outcome = if has_pulse { :fired(2, 2) } else { :missed(:unfinished) }
    expect report.outcome == (settled?.outcome else unsettled)
  }
}

test "an id can't be used again until it has been reported" {
  var rig = Rig([item(1, 0, 10_000)])
  expect rig.eject(item(1, 300_000, 10_000)) fails DuplicateItem { id: 1 }
  rig.run(300)
  rig.eject(item(1, 300_000, 10_000))
  rig.run(300)
  expect rig.outcomes() == [:fired(1, 1), :fired(1, 1)]
}

fn limited(max_open: ValveCount, reserve: Size = 0) -> Line {
  Line { ..sample_line, max_open, reserve }
}

test "an item's pulses stay extra after the valve that fired on it is done with it" {
  // Valve 1 is done with item 1 at 245 ms, and the protected item keeps valve 0 off it until 251.
  good = item(9, -5_000, 55_000, side: 0, width: 1_000)
  bad = [item(1, 0, 60_000, width: 17_000), item(2, 48_000, 20_000, side: 32_000)]
  var rig = Rig(bad, [good], limited(2, reserve: 1))
  rig.run(400)
  expect rig.windows() == [(1, 213_000, 243_000), (3, 246_000, 266_000)]
}

test "an item whose pulse is ruled out may use the reserve again" {
  // Item 1 stops just short of its pulse, and its next has to fit beside item 2's.
  var rig = Rig([item(1, 0, 10_000)], line: limited(2, reserve: 1))
  rig.run(197)
  rig.run(500, counts_per_tick: 0)
  rig.eject(item(2, -1_000, 10_000, side: 12_000))
  rig.run(100, counts_per_tick: 2)
  expect rig.windows() == [(0, 198_000, 208_000), (1, 715_000, 745_000), (0, 720_000, 750_000)]
  expect rig.outcomes() == [:fired(1, 1), :fired(1, 1)]
}

test "an item that would have lost its valve anyway isn't missed for no_air" {
  max_open = each<ValveCount?>(none, 1)
  line = Line { ..sample_line, lookahead: 10_000, max_pulse: 10_000, max_open }
  var rig = Rig([item(1, 2_000, 10_000, side: 12_000)], line: line)
  rig.run(190)

  // Item 3's pulse wouldn't fit beside item 1's, but it's too far behind item 2's to merge.
  rig.eject(item(2, -5_000, 3_000))
  rig.eject(item(3, 2_500, 3_000))
  rig.tick(2_000, 20)
  rig.run(30)
  expect rig.windows() == [(1, 200_000, 210_000), (0, 193_000, 196_000)]
  expect rig.outcomes() == [:fired(1, 1), :fired(1, 1), :missed(:recovering)]
}

test "a last-chance pulse has to fit in the air supply" {
  (max_open, outcome) = each((2, Outcome.fired(1, 1)), (1, Outcome.missed(:no_air)))
  bad = [item(1, 0, 2_000), item(2, -5_000, 20_000, side: 22_000)]
  var rig = Rig(bad, [item(9, 4_000, 10_000)], limited(max_open))
  rig.run(400)
  expect rig.outcomes() == [outcome, :fired(1, 1)]
}

test "a pulse that has missed still takes its share of the air" {
  // The belt stops 12 mm short of item 1, so its pulse is ruled out while the valve is still open.
  var rig = Rig([item(1, 0, 30_000)], line: Line { ..limited(1), lookahead: 10_000 })
  rig.run(188)
  rig.run(34, counts_per_tick: 0)
  rig.eject(item(2, -11_000, 2_000, side: 12_000))
  rig.run(1)
  expect rig.windows() == [(0, 198_000, 228_000), (1, 228_000, 241_000)]
  expect rig.planner.finish().reports.last() == Report { item: 1, outcome: :missed(:unfinished) }
}

test "a pulse that's put off is handed out at the first tick whose lookahead reaches it" {
  var rig = Rig([item(1, 0, 10_000), item(2, 4_000, 20_000, side: 12_000)], line: limited(1))
  rig.run(400)
  expect rig.windows() == [(0, 198_000, 208_000), (1, 208_000, 222_000)]
  expect rig.pulses[1].planned_at.time == 207_000
}

// Valve 0 has been given a pulse from 238 to 243 ms, for item 9, when these items are reported. So
// one that goes ahead of it has to close by 230 ms.
fn reported_late(eject: [Item], protect: [Item] = [], line: Line = sample_line) -> Rig {
  var rig = Rig([item(9, 40_000, 5_000)], line: Line { ..line, lookahead: 50_000 })
  rig.run(190)
  for good in protect { _ = rig.planner.protect(good) }
  for bad in eject { rig.eject(bad) }
  rig.run(200)
  rig
}

test "a pulse that goes ahead of another is cut short, or brought earlier" {
  (bad, open_at) = each(
    (item(1, 30_000, 9_000), 228_000),
    (item(1, 0, 40_000), 200_000),
    (item(1, 31_000, 2_000), 228_000),
    (item(1, 25_000, 40_000), 223_000),  // which could have had what's left after the recovery
  )

  rig = reported_late([bad])
  expect rig.windows() == [(0, 238_000, 243_000), (0, open_at, 230_000)]
  expect rig.outcomes() == [:fired(1, 1), :fired(1, 1)]
}

test "an item is still missed as recovering if a pulse ahead would give it too little air" {
  rig = reported_late([each(item(1, 30_001, 9_000), item(1, 31_001, 2_000))])
  expect rig.outcomes() == [:missed(:recovering), :fired(1, 1)]
}

test "a protected item is blamed if it's what stops a pulse from going ahead" {
  rig = reported_late([item(1, 10_000, 5_000)], [item(8, 9_000, 7_000)])
  expect rig.outcomes() == [:missed(:protected(8)), :fired(1, 1)]
}

test "a pulse that goes ahead only merges as far as leaves the valve its rest" {
  (length, close_at) = each((5_000, 230_000), (5_001, 223_000))
  rig = reported_late([item(1, 20_000, 5_000), item(2, 27_000, length)])
  expect rig.windows() == [(0, 238_000, 243_000), (0, 218_000, close_at)]
}

test "an item with no air ahead of its valve's pulse gets what's left after it" {
  rig = reported_late(
    [item(1, 5_000, 30_000, side: 12_000), item(2, 28_000, 30_000)],
    line: limited(1),
  )
  expect rig.windows() == [(0, 238_000, 243_000), (1, 203_000, 233_000), (0, 251_000, 256_000)]
}

test "an item's own pulse doesn't go ahead of one that has caught it" {
  var rig = Rig([item(1, 0, 100_000), item(2, 20_000, 5_000)], line: Line {
    ..sample_line,
    lookahead: 50_000,
  })

  rig.run(400)
  expect rig.windows() == [(0, 218_000, 223_000), (0, 233_000, 263_000)]
}

test "a purge opens at the next tick, even the first, and whether or not the belt moves" {
  var rig = Rig { planner: Planner.new(sample_line) }
  rig.planner.purge(2)
  rig.tick(500, 0)
  rig.planner.purge(0)
  rig.run(20, counts_per_tick: each(0, 10))
  expect rig.windows() == [(2, 500, 2_500), (0, 1_500, 3_500)]
  expect rig.pulses.all(pulse => pulse.items.is_empty()) and rig.planner.finish().unpurged == []
}

test "asking twice gives one purge, and the next waits for the valve to recover" {
  var rig = Rig([])
  for valve in [1, 1] { rig.planner.purge(valve) }
  rig.run(1)
  for valve in [1, 1] { rig.planner.purge(valve) }
  rig.run(50)
  expect rig.windows() == [(1, 1_000, 3_000), (1, 11_000, 13_000)]
}

test "a valve that isn't in the row is refused, and finishing lists the waiting purges" {
  var planner = Planner.new(sample_line)
  for valve in [3, 0, 3] { planner.purge(valve) }
  valve = each(-1, 4, Int.min_value(), Int.max_value())
  expect planner.purge(valve) fails NoSuchValve { valve }
  expect planner.finish() == Ending { reports: [], unpurged: [0, 3] }
}

test "an item's pulse is chosen before a purge of its valve" {
  var rig = Rig([item(1, 0, 10_000)])
  rig.run(196)
  rig.planner.purge(0)
  rig.run(50)
  expect rig.windows() == [(0, 198_000, 208_000), (0, 216_000, 218_000)]
}

test "an item that finds its valve recovering from a purge is missed for that" {
  var rig = Rig([item(1, 0, 5_000)])
  rig.run(195)
  rig.planner.purge(0)
  rig.run(50)
  expect rig.windows() == [(0, 196_000, 198_000)] and rig.outcomes() == [:missed(:recovering)]
}

test "a purge waits for a protected item that it could hit, and doesn't hold up the others" {
  // At top speed the belt covers 5,000 before the air stops. Add the clearance and the
  // encoder's 101.
  (front, open_at) = each((101, 194_000), (100, 212_000))
  var rig = Rig([], [item(9, front, 10_000)])
  rig.run(193)
  for valve in [0, 1] { rig.planner.purge(valve) }
  rig.run(50)
  expect rig.windows().sorted() == [(0, open_at, open_at + 2_000), (1, 194_000, 196_000)]
}

test "a purge is never had while a protected item is stopped under its valve" {
  var rig = Rig([], [item(9, 0, 10_000)])
  rig.run(205)
  rig.planner.purge(0)
  rig.run(500, counts_per_tick: 0)
  expect rig.pulses.is_empty() and rig.planner.finish().unpurged == [0]
}

test "a purge waits for a protected item that has rolled back, and then for the belt to make that up" {
  // The protected item passes the jets, and comes back under them.
  var rig = Rig([], [item(9, 0, 10_000)])
  rig.run(215)
  rig.run(1, counts_per_tick: -100)
  rig.planner.purge(0)
  rig.run(50, counts_per_tick: 0)
  rig.run(50)
  expect rig.windows() == [(0, 277_000, 279_000)]
}

test "a purge on a belt that has rolled back is watched from where the belt stands" {
  (count, warning) = each<(Int, Warning?)>((99, :rolled_back), (100, none), (114, :too_fast))
  var rig = Rig([])
  rig.run(20)
  rig.tick(1_000, -100)
  rig.planner.purge(0)
  rig.tick(10_000, 0)
  expect rig.windows() == [(0, 31_000, 33_000)]
  expect rig.planner.tick(32_000, count).warning == warning
}

test "a purge waits while the belt is too fast" {
  var rig = Rig([])
  rig.planner.purge(0)
  rig.run(20, counts_per_tick: 20)
  rig.tick(10_000, 100)
  expect rig.windows() == [(0, 30_000, 32_000)]
}

test "a purge gives the same warnings as any other pulse" {
  var rig = Rig([])
  rig.planner.purge(0)
  rig.run(1)
  expect rig.planner.protect(item(9, -198_000, 5_000)) is :exposed
  expect rig.planner.tick(2_000, 9).warning == :rolled_back
}

test "purges take turns for the air, lowest valve first, and leave the reserve" {
  var rig = Rig([], line: each(limited(2), limited(3, reserve: 1)))
  for valve in [3, 1, 2] { rig.planner.purge(valve) }
  rig.run(10)
  expect rig.windows() == [(1, 1_000, 3_000), (2, 1_000, 3_000), (3, 3_000, 5_000)]
}

test "a purge waits unless all of it fits beside the items' pulses" {
  var rig = Rig([item(1, 0, 10_000, side: 32_000)], line: limited(1))
  rig.run(196)
  rig.planner.purge(0)
  rig.run(50)
  expect rig.windows() == [(3, 198_000, 208_000), (0, 208_000, 210_000)]
}

test "a purge goes ahead of a pulse that's been handed out, if the valve recovers in between" {
  (front, purge_at) = each((0, 188_000), (-1, 216_000))
  var rig = Rig([item(1, front, 10_000)], line: Line { ..sample_line, lookahead: 20_000 })
  rig.run(187)
  rig.planner.purge(0)
  rig.run(50)
  expect rig.windows() == [(0, 198_000 + front, 208_000 + front), (0, purge_at, purge_at + 2_000)]
}

test "a purge that goes ahead of a pulse doesn't shorten the recovery after that one" {
  var rig = Rig([item(1, 0, 10_000)], line: Line { ..sample_line, lookahead: 20_000 })
  rig.run(179)
  for _ in 0..2 {
    rig.planner.purge(0)
    rig.run(1)
  }

  rig.eject(item(2, 12_000, 4_000))
  rig.run(50)
  expect rig.windows() == [(0, 198_000, 208_000), (0, 180_000, 182_000), (0, 216_000, 218_000)]
  expect rig.outcomes() == [:fired(1, 1), :missed(:recovering)]
}

test "an item that a purge gives enough air isn't missed, though the purge doesn't name it" {
  // The item's own pulse would be centered on it, and by then a protected item is beside it.
  (purge_ms, outcome) = each((198, Outcome.fired(1, 1)), (197, Outcome.missed(:protected(9))))
  var rig = Rig([item(1, 1, 100_000)])
  rig.run(purge_ms)
  rig.planner.purge(0)
  rig.run(1)
  expect rig.planner.protect(item(9, 10_000, 100_000, side: 9_000, width: 500)) is :safe
  rig.run(200)
  expect rig.pulses.map(pulse => pulse.items) == [[]] and rig.outcomes() == [outcome]
}

test "an item that a purge gives enough air still gets its own pulse" {
  var rig = Rig([item(1, 0, 100_000)])
  rig.run(199)
  rig.planner.purge(0)
  rig.run(200)
  expect rig.windows() == [(0, 200_000, 202_000), (0, 233_000, 263_000)]
  expect rig.pulses.map(pulse => pulse.items) == [[], [1]] and rig.outcomes() == [:fired(1, 1)]
}

test "a purge on a stopped belt counts for no item" {
  var rig = Rig([item(1, 0, 100_000)])
  rig.run(205)
  rig.run(20, counts_per_tick: 0)
  rig.planner.purge(0)
  rig.run(20, counts_per_tick: 0)
  expect rig.windows() == [(0, 226_000, 228_000)]
  expect rig.planner.finish().reports == [Report { item: 1, outcome: :missed(:unfinished) }]
}
