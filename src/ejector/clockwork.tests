// Holds the planner to the microsecond, on a belt that it can measure without error: the belt runs
// at 1 m/s and the encoder counts micrometers. So there's no slack in what counts as in the way, in
// which item wins a valve or in what has to merge. The judging uses none of the library's sums.
import random
import ./jets { Pulse }
import ./ledger { MissReason }
import ./line { Item, Line }
import ./world { Stretch, Tick, World, between, random_line }

fn clockwork(seed: u64) -> World {
  var rng = random.new(seed)
  line = Line {
    ..random_line(edit rng),
    camera_to_jets: between(edit rng, 90_000, 200_000),
    nanometers_per_count: 1_000,
    max_speed: between(edit rng, 1_000, 2_000),
    lookahead: between(edit rng, 1_000, 12_000),  // long enough for items to compete at one tick
  }

  var world = World { line, stretches: [Stretch { time: 0, travel: 0, speed: 1_000 }] }
  world.run(edit rng, max_gap: line.lookahead)
  world
}

// When a command has to be given for its air to meet the item's front, and its back.
fn World.front_due(self, item: Item) -> Int {
  item.front + @line.camera_to_jets - @line.valve_delay
}

fn World.back_due(self, item: Item) -> Int { @front_due(item) + item.length }

// Whether the item's own pulse runs from its front to its back. Other pulses are centered, or come
// earlier than that.
fn World.fits_a_pulse(self, item: Item) -> Bool {
  @line.min_pulse <= item.length <= @line.max_pulse
}

fn World.is_enough_air(self, item: Item, open_at: Int, close_at: Int) -> Bool {
  air = min(close_at, @back_due(item)) - max(open_at, @front_due(item))
  air >= @line.min_pulse or 2 * air >= item.length
}

// Whether the pulse could safely have closed at this time instead, as far as its tick showed.
fn World.could_close_at(self, pulse: Pulse, close_at: Int) -> Bool {
  tick = @ticks[@ticks.partition_point(other => other.time < pulse.planned_at.time)]
  unreported = tick.travel / 1000 - @line.detection_lag
  @blockers(pulse.valve, tick, close_at).is_empty() and not @could_reach(tick, unreported, close_at)
}

// Whether the pulse only catches the start of the item, and a pulse for the rest of it, after the
// recovery, is already known to be safe.
fn World.leaves_more_to_do(self, pulse: Pulse, item: Item) -> Bool {
  length = item.length.clamp(@line.min_pulse, @line.max_pulse)
  open_at = pulse.close_at + @line.recovery
  close_at = open_at + @line.min_pulse
  pulse.close_at < @front_due(item) + (item.length - length) / 2 + length
    and @is_enough_air(item, open_at, close_at)
    and @could_close_at(pulse, close_at)
}

// Whether the item has no need of another pulse from this valve.
fn World.serves(self, pulse: Pulse, item: Item) -> Bool {
  pulse.items.has(item.id) and not @leaves_more_to_do(pulse, item)
}

type Prospect = not_now | free(open_at: Int) | blocked(List<MissReason>)

// Whether the item could have the shortest pulse at this tick, after the valve's earlier pulses.
fn World.prospect(self, item: Item, valve: Int, tick: Tick, earlier: [Pulse]) -> Prospect {
  length = item.length.clamp(@line.min_pulse, @line.max_pulse)
  due = max(tick.time, @front_due(item) + (item.length - length) / 2)
  lookahead_end = tick.time + @line.lookahead
  if due > lookahead_end or not @is_enough_air(item, due, due + @line.min_pulse) { return :not_now }

  open_at = if earlier.last() is some(last) {
    max(due, last.close_at + @line.recovery)
  } else {
    due
  }

  close_at = open_at + @line.min_pulse
  if not @is_enough_air(item, open_at, close_at) { return :blocked([:recovering]) }
  if open_at > lookahead_end { return :not_now }

  blockers = @blockers(valve, tick, close_at)
  if blockers.is_empty() { return :free(open_at) }
  :blocked(blockers.map(good => MissReason.protected(good.id)))
}

// Follows an item through each of a valve's decisions. Whenever it could have a pulse, the valve
// has to open by then, for it or for another. Returns what first got in its way, if it was never
// served.
fn World.follow(self, item: Item, valve: Int) -> List<MissReason> {
  pulses = @pulses.filter(pulse => pulse.valve == valve)
  var first_blocked = List<MissReason>()
  for tick in @ticks[@detected_after[item.id]..@reported_after[item.id]] {
    from = pulses.partition_point(pulse => pulse.planned_at.time < tick.time)
    to = pulses.partition_point(pulse => pulse.planned_at.time <= tick.time)
    for next in from..=to {
      match @prospect(item, valve, tick, pulses[..next]) {
        :not_now => {}
        :free(open_at) => expect next < to and pulses[next].open_at <= open_at
        :blocked(reasons) => if first_blocked.is_empty() { first_blocked = reasons }
      }

      if next < to and @serves(pulses[next], item) { return [] }
    }
  }

  first_blocked
}

test "no item waits while it could have a pulse, and a miss gives the first obstacle" (seed: u64) {
  world = clockwork(seed)
  for report in world.reports {
    item = world.unwanted_item(report.item)
    for valve in world.valves_over(item) {
      reasons = world.follow(item, valve)
      if report.outcome is :missed(reason)
          and valve == world.middle_valve(item)
          and world.fits_a_pulse(item) {
        expect reasons.has(reason)
      }
    }
  }
}

// Whether a pulse has to be lengthened for this item: the valve couldn't recover in time for it,
// and all of its own pulse fits in safely.
fn World.should_merge(self, pulse: Pulse, item: Item) -> Bool {
  close_at = @back_due(item)
  @fits_a_pulse(item)
    and @front_due(item) < pulse.close_at + @line.recovery
    and pulse.close_at < close_at <= pulse.open_at + @line.max_pulse
    and @could_close_at(pulse, close_at)
}

test "a pulse names just the waiting items that get enough air, and merges all it can" (seed: u64) {
  world = clockwork(seed)
  for pulse in world.pulses {
    expect not pulse.items.is_empty()
    for item in world.unwanted.filter(item => world.is_under(pulse.valve, item, 0)) {
      aimed = world.pulses_for(item, pulse.valve)
      is_waiting = not aimed.any(own => own.open_at < pulse.open_at and world.serves(own, item))
      expect pulse.items.has(item.id)
        == (is_waiting and world.is_enough_air(item, pulse.open_at, pulse.close_at))
      if is_waiting { expect not world.should_merge(pulse, item) }
    }
  }
}

test "a valve that gives an item enough air has fired on it" (seed: u64) {
  world = clockwork(seed)
  for pulse in world.pulses {
    for item in world.unwanted.filter(item => world.is_under(pulse.valve, item, 0)) {
      if world.is_enough_air(item, pulse.open_at, pulse.close_at) {
        expect not world.pulses_for(item, pulse.valve).is_empty()
        expect world.reports.any(
          report => report.item == item.id and report.outcome is :fired(_, _)
        )
      }
    }
  }
}
