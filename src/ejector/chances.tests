// Looks for a chance that the planner let slip: any tick with a safe pulse, on a rested valve, that
// would have counted for an item that was missed. It knows nothing of how pulses are chosen.
import random
import ./line { Item, Line }
import ./world { Stretch, World, between, random_line }

// The belt runs at 1 m/s, so a micrometer takes a microsecond. Pulses often have just one length.
fn steady_world(edit rng: random.Rng, nanometers_per_count: Int, lookahead: Int) -> World {
  drawn = random_line(edit rng)
  line = Line {
    ..drawn,
    camera_to_jets: 200_000,
    nanometers_per_count,
    max_speed: between(edit rng, 1_000, 2_000),
    max_pulse: [drawn.min_pulse, drawn.max_pulse][rng.below(2)],
    lookahead,
  }

  World { line, stretches: [Stretch { time: 0, travel: 0, speed: 1_000 }] }
}

// Whether the valve could have given the item a shortest pulse as well as all its other pulses.
// Only openings that would count with `spare` microseconds of error in the aim are tried.
fn World.had_chance(self, item: Item, valve: Int, spare: Int) -> Bool {
  pulses = @pulses.filter(pulse => pulse.valve == valve)
  front_due = item.front + @line.camera_to_jets - @line.valve_delay
  air = min(@line.min_pulse, item.length.ceil_div(2)) + spare
  @ticks[@detected_after[item.id]..@reported_after[item.id]].any(tick => {
    first = max(tick.time, front_due + air - @line.min_pulse)
    last = min(tick.time + @line.lookahead, front_due + item.length - air)
    if last < first { return false }
    ([first] + pulses.map(pulse => pulse.close_at + @line.recovery)).any(open_at => {
      close_at = open_at + @line.min_pulse
      first <= open_at <= last
        and @blockers(valve, tick, close_at).is_empty()
        and pulses.all(pulse => {
          max(pulse.open_at, open_at) - min(pulse.close_at, close_at) >= @line.recovery
        })
    })
  })
}

fn World.expect_no_chance_lost(self, spare: Int = 0) {
  for item in @unwanted {
    for valve in @valves_over(item) {
      if @pulses_for(item, valve).is_empty() { expect not @had_chance(item, valve, spare) }
    }
  }
}

test "with an exact encoder, no item is missed that a safe pulse would count for" (seed: u64) {
  var rng = random.new(seed)
  var world = steady_world(edit rng, 1_000, lookahead: between(edit rng, 500, 12_000))
  world.item_lengths = each((200, 4_000), (200, 40_000))
  world.run(edit rng, max_gap: world.line.lookahead)
  world.expect_no_chance_lost()
}

test "no item loses its pulse to a count that's longer than the lookahead" (seed: u64) {
  var rng = random.new(seed)
  var world = steady_world(edit rng, 500_000, lookahead: between(edit rng, 100, 400))
  world.run(edit rng, max_gap: world.line.lookahead)

  // The aim is out by up to a count, and by as much again from the rough speed.
  world.expect_no_chance_lost(spare: 1_000)
}

test "no item is missed for being reported out of order, if its valve had room for it" (seed: u64) {
  var rng = random.new(seed)
  var world = steady_world(edit rng, 1_000, lookahead: between(edit rng, 10_000, 70_000))
  world.item_lengths = each((200, 4_000), (200, 40_000))
  world.straggle = world.line.camera_to_jets
  world.run(edit rng, max_gap: between(edit rng, 1_000, 10_000))
  world.expect_no_chance_lost()
}
