// Judges a planner by where its air really lands on a simulated belt. The judging uses none of the
// library's sums.
import random
import ./jets { Pulse }
import ./ledger { Report }
import ./line { Item, Line, ValveCount }
import ./planner { Planner }
import ./verdicts
import ./world { Stretch, World, between, jerky_belt, limited_line, random_line }

// The user is warned at each tick that shows the belt to be where a pulse wasn't checked for, up to
// the first tick after that pulse's air.
fn World.expect_warnings(self, pulse: Pulse) {
  first = @ticks.partition_point(tick => tick.time < pulse.planned_at.time)
  planned = @ticks[first]
  for tick in @ticks[first + 1..] {
    moved = tick.travel - planned.travel
    most = (tick.time - planned.time) * @line.max_speed + @line.nanometers_per_count + 3_000
    if moved < 0 or moved > most { expect @warned_at.has(tick.time) }
    if tick.time >= pulse.close_at + @line.valve_delay { return }
  }
}

fn World.expect_rules_kept(self) {
  if @stretches.all(stretch => 0 <= stretch.speed <= @line.max_speed) {
    expect @warned_at.is_empty()
  }

  safe = @protected.filter(item => not @exposed.has(item)).map(item => @whereabouts(item))
  for at, pulse in @pulses {
    if @behaves_during(pulse) {
      expect not safe.any(item => @hits(pulse, item, @line.clearance, @line.clearance))
    }

    @expect_warnings(pulse)
    expect @line.min_pulse <= pulse.close_at - pulse.open_at <= @line.max_pulse
    for earlier in @pulses[..at].filter(earlier => earlier.valve == pulse.valve) {
      expect pulse.open_at - earlier.close_at >= @line.recovery
        or earlier.open_at - pulse.close_at >= @line.recovery
    }
  }

  expect @reports.map(report => report.item).sorted() == @unwanted.map(item => item.id).sorted()
  for report in @reports {
    if report.outcome is :fired(_, _) {
      item = @unwanted_item(report.item)
      expect @pulses.any(pulse => {
        pulse.items.has(item.id)
          or @has_purges and pulse.items.is_empty() and @pulses_over(item, pulse.valve).has(pulse)
      })
    }

    if report.outcome == :missed(:too_fast) {
      expect @stretches.any(stretch => stretch.speed > @line.max_speed)
    }
  }
}

// On a steady belt with regular ticks, air meets every item that's reported as fired on, and only
// a neighbor or the edge of the row causes a miss.
fn World.expect_true_report(self, report: Report, speed: Int) {
  item = @unwanted_item(report.item)
  valves = @valves_over(item)
  match report.outcome {
    :fired(fired, out_of) => {
      aimed = @pulses.filter(pulse => pulse.items.has(item.id))
      expect out_of == valves.size and fired == Set.of(aimed.map(pulse => pulse.valve)).size
      expect aimed.all(pulse => @hits(pulse, item, reach: 2 * @line.nanometers_per_count / 1000))
    }
    :missed(:out_of_reach) => expect valves.is_empty()
    :missed(:recovering) => {
      rest = (@line.recovery + @line.min_pulse) * speed / 1000
      expect @pulses.any(pulse => valves.has(pulse.valve) and @hits(pulse, item, reach: rest))
    }
    :missed(:protected(id)) => {
      good = @protected.first_where(good => good.id == id) else panic("an unknown item")
      warning = @line.lookahead + @line.valve_delay + @line.min_pulse
      reach = @line.clearance + (warning * @line.max_speed + 2 * @line.nanometers_per_count) / 1000
      expect valves.any(valve => @is_under(valve, good, @line.clearance))
      expect good.front - reach <= item.front + item.length
        and item.front <= good.front + good.length + reach
    }
    :missed(reason) => panic("item {item.id} was missed for no good reason: {reason}")
  }
}

test "the rules hold on a belt that stops and starts, with ticks that may be late" (seed: u64) {
  var rng = random.new(seed)
  line = random_line(edit rng)
  var world = World { line, stretches: jerky_belt(edit rng, line) }
  world.run(edit rng, max_gap: line.lookahead * between(edit rng, 1, 4))
  world.expect_rules_kept()
  verdicts.expect_true_reports(world)
}

test "the rules hold on a belt that also rolls back and goes too fast" (seed: u64) {
  var rng = random.new(seed)
  line = random_line(edit rng)
  var world = World { line, stretches: jerky_belt(edit rng, line, is_unruly: true) }
  world.run(edit rng, max_gap: line.lookahead * between(edit rng, 1, 4))
  world.expect_rules_kept()
  verdicts.expect_true_reports(world)
}

test "the rules hold when the camera reports items late, even after they pass the jets" (
  seed: u64,
) {
  var rng = random.new(seed)
  line = random_line(edit rng)
  overdue = line.camera_to_jets - line.detection_lag + between(edit rng, -30_000, 20_000)
  var world = World { line, stretches: jerky_belt(edit rng, line) }
  world.run(edit rng, max_gap: line.lookahead, overdue: overdue)
  world.expect_rules_kept()
  verdicts.expect_true_reports(world)
}

test "on a steady belt, every report is true" (seed: u64) {
  var rng = random.new(seed)
  line = random_line(edit rng)
  speed = between(edit rng, line.max_speed / 2, line.max_speed)
  var world = World { line, stretches: [Stretch { time: 0, travel: 0, speed }] }
  world.run(edit rng, max_gap: line.lookahead)
  world.expect_rules_kept()
  verdicts.expect_true_reports(world)
  for report in world.reports { world.expect_true_report(report, speed) }
}

test "the rules hold with too little air, however the belt runs and the camera reports" (
  seed: u64,
) {
  var rng = random.new(seed)
  line = limited_line(edit rng)
  var world = World { line, stretches: jerky_belt(edit rng, line, is_unruly: rng.below(2) == 0) }
  overdue = rng.below(2) * rng.below(line.camera_to_jets)
  world.run(edit rng, max_gap: line.lookahead * between(edit rng, 1, 4), overdue: overdue)
  world.expect_rules_kept()
  verdicts.expect_true_reports(world)
}

test "the rules hold with purges, however the belt runs and the camera reports" (seed: u64) {
  var rng = random.new(seed)
  line = if rng.below(2) == 0 { limited_line(edit rng) } else { random_line(edit rng) }
  stretches = jerky_belt(edit rng, line, is_unruly: rng.below(2) == 0)
  var world = World { line, stretches, has_purges: true }
  overdue = rng.below(2) * rng.below(line.camera_to_jets)
  world.run(edit rng, max_gap: line.lookahead * between(edit rng, 1, 4), overdue: overdue)
  world.expect_rules_kept()
  verdicts.expect_true_reports(world)
}

test "the rules hold with an encoder whose step is far above the clearance" (seed: u64) {
  var rng = random.new(seed)
  line = Line {
    ..random_line(edit rng),
    nanometers_per_count: between(edit rng, 100_000, 5_000_000),
  }

  stretches = jerky_belt(edit rng, line, is_unruly: rng.below(2) == 0)
  var world = World { line, stretches, has_purges: true }
  world.run(edit rng, max_gap: line.lookahead)
  world.expect_rules_kept()
}

fn expect_rules_kept_out_of_order(seed: u64) {
  var rng = random.new(seed)
  drawn = if rng.below(2) == 0 { limited_line(edit rng) } else { random_line(edit rng) }
  line = Line { ..drawn, camera_to_jets: 200_000, lookahead: between(edit rng, 10_000, 40_000) }
  stretches = jerky_belt(edit rng, line, is_unruly: rng.below(2) == 0)
  var world = World { line, stretches, has_purges: rng.below(2) == 0, straggle: 200_000 }
  world.run(edit rng, max_gap: between(edit rng, 2_000, 10_000))
  world.expect_rules_kept()
  verdicts.expect_true_reports(world)
}

test "the rules hold with a long lookahead, and items reported out of order" (seed: u64) {
  expect_rules_kept_out_of_order(seed)
}

test "the rules hold when a pulse that had no air goes ahead of another from the same tick" {
  expect_rules_kept_out_of_order(6_102_602)
}

fn unruly_run(line: Line, seed: u64, has_purges: Bool) -> World {
  var rng = random.new(seed)
  var world = World { line, stretches: jerky_belt(edit rng, line, is_unruly: true), has_purges }
  world.run(edit rng, max_gap: line.lookahead)
  world
}

test "a limit that only just leaves room for every pulse changes nothing" (seed: u64) {
  var rng = random.new(seed)
  line = Line { ..random_line(edit rng), lookahead: between(edit rng, 200, 4_000) }
  has_purges = each(false, true)
  free = unruly_run(line, seed, has_purges)
  reserve = rng.below(2)
  limited =
    unruly_run(Line { ..line, max_open: max(free.peak(), 1) + reserve, reserve }, seed, has_purges)
  expect limited.pulses == free.pulses and limited.reports == free.reports
  expect limited.reported_after == free.reported_after
}

// A number from `low` to `high` that's often at one end, and otherwise of any magnitude.
fn extreme(edit rng: random.Rng, low: Int, high: Int) -> Int {
  [low, high, min(low + rng.below(10.pow(rng.below(18))), high)][min(rng.below(5), 2)]
}

fn extreme_line(edit rng: random.Rng) -> Line {
  loop {
    max_speed = extreme(edit rng, 1, 1_000_000)
    lookahead = extreme(edit rng, 0, 1_000_000_000)
    valve_delay = extreme(edit rng, 0, 1_000_000_000)
    min_pulse = extreme(edit rng, 1, 1_000_000_000)
    nanometers_per_count = extreme(edit rng, 1, 1_000_000_000)
    clearance = extreme(edit rng, 0, 100_000_000)
    room = max_speed * (lookahead + valve_delay + min_pulse) + nanometers_per_count + 2_000
    nearest = clearance + room.ceil_div(1000)
    if nearest > 1_000_000_000 { continue }

    return Line {
      valves: 2,
      valve_pitch: extreme(edit rng, 1, 1_000_000_000),
      camera_to_jets: extreme(edit rng, nearest, 1_000_000_000),
      detection_lag: 0,
      clearance,
      nanometers_per_count,
      max_speed,
      valve_delay,
      min_pulse,
      max_pulse: extreme(edit rng, min_pulse, 1_000_000_000),
      recovery: extreme(edit rng, 1, 1_000_000_000),
      lookahead,
      speed_window: extreme(edit rng, 1, 1_000_000_000),
    }
  }
}

test "nothing overflows at the ends of the ranges, and every item is reported" (seed: u64) {
  var rng = random.new(seed)
  (max_open, reserve) = each<(ValveCount?, Size)>((none, 0), (1, 0), (100_000, 99_999))
  has_purges = each(false, true)
  line = Line { ..extreme_line(edit rng), max_open, reserve }
  var planner = Planner.new(line), unwanted = List<Int>(), reports = List<Report>()
  var time = extreme(edit rng, 0, 900_000_000_000_000_000)
  var travel = extreme(edit rng, 0, 8_000_000_000_000_000) * (1 - 2 * rng.below(2))
  for id in 0..100 {
    item = Item {
      id,
      front: travel + extreme(edit rng, 0, 2_000_000_000) * (1 - 2 * rng.below(2)),
      side: -extreme(edit rng, 0, 1_000_000_000),
      length: extreme(edit rng, 1, 1_000_000_000),
      width: extreme(edit rng, 1, 1_000_000_000),
    }

    if rng.below(20) == 0 {
      _ = planner.protect(item)
    } else {
      unwanted.push(id)
      if planner.eject(item) is some(report) { reports.push(report) }
    }

    if has_purges and id % 3 == 0 { planner.purge(id % 2) }
    time += extreme(edit rng, 0, 1_000_000_000_000_000)
    travel += extreme(edit rng, 0, 1_000_000_000) - rng.below(2)
    reports += planner.tick(time, travel * 1000 / line.nanometers_per_count).reports
  }

  expect (reports + planner.finish().reports).map(report => report.item).sorted() == unwanted
}
