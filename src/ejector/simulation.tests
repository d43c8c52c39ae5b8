// Judges a planner by where its air really lands on a simulated belt. The judging uses none of the
// library's sums.
import random
import ./conditions { Conditions, Purging, draw_run }
import ./jets { Pulse }
import ./ledger { Report }
import ./line { Line }
import ./verdicts
import ./world { World, between, random_line }

const out_of_order = Conditions {
  supply: :either,
  line: :far_sighted,
  belt: :either,
  purges: :either,
  camera: :out_of_order,
  ticks: :frequent,
}

// The user is warned at each tick that shows the belt to be where a pulse wasn't checked for, up to
// the first tick after that pulse's air.
fn World.expect_warnings(self, pulse: Pulse) {
  first = @ticks.partition_point(tick => tick.time < pulse.planned_at.time)
  planned = @ticks[first]
  for tick in @ticks[first + 1..] {
    moved = tick.travel - planned.travel
    most = (tick.time - planned.time) * @line.max_speed + @line.nanometers_per_count + 3_000
    if moved < 0 or moved > most { expect @warned_at.has(tick.time) }
    if tick.time >= pulse.close_at + @line.valve_delay { return }
  }
}

fn World.expect_rules_kept(self) {
  if @stretches.all(stretch => 0 <= stretch.speed <= @line.max_speed) {
    expect @warned_at.is_empty()
  }

  safe = @protected.filter(item => not @exposed.has(item)).map(item => @whereabouts(item))
  for at, pulse in @pulses {
    if @behaves_during(pulse) {
      expect not safe.any(item => @hits(pulse, item, @line.clearance, @line.clearance))
    }

    @expect_warnings(pulse)
    expect @line.min_pulse <= pulse.close_at - pulse.open_at <= @line.max_pulse
    for earlier in @pulses[..at].filter(earlier => earlier.valve == pulse.valve) {
      expect pulse.open_at - earlier.close_at >= @line.recovery
        or earlier.open_at - pulse.close_at >= @line.recovery
    }
  }

  expect @reports.map(report => report.item).sorted() == @unwanted.map(item => item.id).sorted()
  for report in @reports {
    if report.outcome is :fired(_, _) {
      item = @unwanted_item(report.item)
      expect @pulses.any(pulse => {
        pulse.items.has(item.id)
          or @has_purges and pulse.items.is_empty() and @pulses_over(item, pulse.valve).has(pulse)
      })
    }

    if report.outcome == :missed(:too_fast) {
      expect @stretches.any(stretch => stretch.speed > @line.max_speed)
    }
  }
}

fn World.expect_all_kept(self) {
  @expect_rules_kept()
  verdicts.expect_reports_fit_ticks(self)
}

// On a steady belt with regular ticks, air meets every item that's reported as fired on, and only
// a neighbor or the edge of the row causes a miss.
fn World.expect_borne_out_on_steady_belt(self, report: Report) {
  speed = @stretches[0].speed
  item = @unwanted_item(report.item)
  valves = @valves_over(item)
  match report.outcome {
    :fired(fired, out_of) => {
      aimed = @pulses.filter(pulse => pulse.items.has(item.id))
      expect out_of == valves.size and fired == Set.of(aimed.map(pulse => pulse.valve)).size
      expect aimed.all(pulse => @hits(pulse, item, reach: 2 * @line.nanometers_per_count / 1000))
    }
    :missed(:out_of_reach) => expect valves.is_empty()
    :missed(:recovering) => {
      rest = (@line.recovery + @line.min_pulse) * speed / 1000
      expect @pulses.any(pulse => valves.has(pulse.valve) and @hits(pulse, item, reach: rest))
    }
    :missed(:protected(id)) => {
      good = @protected.first_where(good => good.id == id) else panic("an unknown item")
      warning = @line.lookahead + @line.valve_delay + @line.min_pulse
      reach = @line.clearance + (warning * @line.max_speed + 2 * @line.nanometers_per_count) / 1000
      expect valves.any(valve => @is_under(valve, good, @line.clearance))
      expect good.front - reach <= item.front + item.length
        and item.front <= good.front + good.length + reach
    }
    :missed(reason) => panic("item {item.id} was missed for no good reason: {reason}")
  }
}

test "the rules hold on a belt that stops and starts, with ticks that may be late" (seed: u64) {
  draw_run(seed, Conditions { ticks: :late }).expect_all_kept()
}

test "the rules hold on a belt that also rolls back and goes too fast" (seed: u64) {
  draw_run(seed, Conditions { belt: :unruly, ticks: :late }).expect_all_kept()
}

test "the rules hold when the camera reports items late, even after they pass the jets" (
  seed: u64,
) {
  draw_run(seed, Conditions { camera: :at_the_jets }).expect_all_kept()
}

test "on a steady belt, every report is true" (seed: u64) {
  world = draw_run(seed, Conditions { belt: :steady })
  world.expect_all_kept()
  for report in world.reports { world.expect_borne_out_on_steady_belt(report) }
}

test "the rules hold with too little air, however the belt runs and the camera reports" (
  seed: u64,
) {
  conditions = Conditions { supply: :limited, belt: :either, camera: :often_late, ticks: :late }
  draw_run(seed, conditions).expect_all_kept()
}

test "the rules hold with purges, however the belt runs and the camera reports" (seed: u64) {
  conditions = Conditions {
    supply: :either,
    belt: :either,
    purges: :asked,
    camera: :often_late,
    ticks: :late,
  }

  draw_run(seed, conditions).expect_all_kept()
}

test "the rules hold with an encoder whose step is far above the clearance" (seed: u64) {
  // The speed is too rough for the reports to be judged.
  draw_run(seed, Conditions { line: :coarse, belt: :either, purges: :asked }).expect_rules_kept()
}

test "the rules hold with a long lookahead, and items reported out of order" (seed: u64) {
  draw_run(seed, out_of_order).expect_all_kept()
}

test "the rules hold when a pulse that had no air goes ahead of another from the same tick" {
  world = draw_run(6_102_602, out_of_order)
  world.expect_all_kept()

  // The seed only leads to that for as long as `draw_run` draws in the same order.
  expect world.unwanted.any(item => world.valves_over(item).any(valve => {
    world.pulses_for(item, valve).first()
      != world.pulses_over(item, valve).first_where(pulse => not pulse.items.is_empty())
  }))
}

test "a limit that only just leaves room for every pulse changes nothing" (seed: u64) {
  var rng = random.new(seed)
  line = Line { ..random_line(edit rng), lookahead: between(edit rng, 200, 4_000) }
  conditions = Conditions { belt: :unruly, purges: each(Purging.unasked, Purging.asked) }
  free = conditions.run(line, random.new(seed))
  reserve = rng.below(2)
  just_enough = Line { ..line, max_open: max(free.peak(), 1) + reserve, reserve }
  limited = conditions.run(just_enough, random.new(seed))
  expect limited.pulses == free.pulses and limited.reports == free.reports
  expect limited.reported_after == free.reported_after
}
