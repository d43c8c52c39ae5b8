// Drives a planner from a simulated belt whose true position is known at every microsecond, and
// keeps a record for the tests to judge. What's worked out from that record uses none of the
// library's sums.
import random
import ./jets { Pulse }
import ./ledger { Report }
import ./line { Item, Line }
import ./planner { Ending, Planner }

// From `time` on, the belt runs at `speed` nanometers a microsecond from `travel` nanometers.
pub data Stretch { time: Int, travel: Int, speed: Int }

// `travel` is what the encoder showed, in nanometers. The belt was less than one count beyond that.
// `farthest` is the most that it had shown so far.
pub data Tick { time: Int, travel: Int, farthest: Int }

pub data World {
  line: Line,
  stretches: List<Stretch>,
  has_purges: Bool = false,  // whether they're asked for now and then
  item_lengths: (Int, Int) = (3_000, 40_000),  // the least and the most
  straggle: Int = 0,  // an unwanted item is reported up to this much farther on than is usual
  unwanted: List<Item> = [],
  protected: List<Item> = [],
  exposed: List<Item> = [],  // those of the protected that the planner said came too late
  pulses: List<Pulse> = [],
  reports: List<Report> = [],
  ticks: List<Tick> = [],
  // For each valve and item, the pulses that would give it enough air at the speed that was
  // measured.
  expected: Map<(Int, Int), List<Pulse>> = Map(),
  warned_at: List<Int> = [],  // the times of the ticks that gave a warning
  // How many ticks there had been when each item was detected, and when it was reported on.
  detected_after: Map<Int, Size> = Map(),
  reported_after: Map<Int, Size> = Map(),
}

pub fn between(edit rng: random.Rng, low: Int, high: Int) -> Int { low + rng.below(high - low + 1) }

pub fn random_line(edit rng: random.Rng) -> Line {
  min_pulse = between(edit rng, 500, 3_000)
  Line {
    valves: between(edit rng, 1, 5),
    valve_pitch: between(edit rng, 5_000, 15_000),
    camera_to_jets: between(edit rng, 80_000, 200_000),
    detection_lag: between(edit rng, 0, 40_000),
    clearance: rng.below(2) * rng.below(3_000),
    nanometers_per_count: between(edit rng, 1_000, 100_000),
    max_speed: between(edit rng, 500, 3_000),
    valve_delay: rng.below(5_000),
    min_pulse,
    max_pulse: min_pulse + rng.below(30_000),
    recovery: between(edit rng, 1, 15_000),
    lookahead: between(edit rng, 200, 2_000),
  }
}

// A random line whose air supply can't keep all of its valves open.
pub fn limited_line(edit rng: random.Rng) -> Line {
  max_open = between(edit rng, 1, 3)
  valves = max_open + between(edit rng, 1, 4)
  Line { ..random_line(edit rng), valves, max_open, reserve: rng.below(max_open) }
}

// A belt that jumps without warning between stopped, top speed and any speed between. If it's
// unruly, it also rolls back and goes above its top speed.
pub fn jerky_belt(edit rng: random.Rng, line: Line, is_unruly: Bool = false) -> List<Stretch> {
  var stretches = List<Stretch>(), time = 0, travel = 0
  while travel < 800_000_000 {
    top = line.max_speed
    speeds = [0, top, rng.below(top), -rng.below(top), top + rng.below(top)]
    speed = speeds[rng.below(if is_unruly { 5 } else { 3 })]
    stretches.push(Stretch { time, travel, speed })
    elapsed = between(edit rng, 1, 30_000)
    time += elapsed
    travel += elapsed * speed
  }

  stretches + [Stretch { time, travel, speed: line.max_speed }]
}

fn World.stretch_at(self, time: Int) -> Int {
  @stretches.partition_point(stretch => stretch.time <= time) - 1
}

pub fn World.stretches_between(self, from: Int, to: Int) -> [Stretch] {
  @stretches[@stretch_at(max(from, 0))..=@stretch_at(to)]
}

pub fn World.travel_at(self, time: Int) -> Int {
  stretch = @stretches[@stretch_at(time)]
  stretch.travel + (time - stretch.time) * stretch.speed
}

// Scatters items, which may overlap, and runs the belt until they have all passed. Each is reported
// at the last tick that the detection lag allows, or else `overdue` farther on. Ticks are up to
// `max_gap` apart.
pub fn World.run(edit self, edit rng: random.Rng, max_gap: Int, overdue: Int = 0) {
  var unseen = List.filled_by(between(edit rng, 1, 40), id => Item {
    id,
    front: rng.below(400_000),
    side: between(edit rng, -10_000, @line.valves * @line.valve_pitch),
    length: between(edit rng, @item_lengths.0, @item_lengths.1),
    width: between(edit rng, 1, 20_000),
  })

  is_good = unseen.map(_ => rng.below(3) == 0)
  due = unseen.map(item => {
    straggle = if is_good[item.id] { 0 } else { between(edit rng, 0, @straggle) }
    item.front + @line.detection_lag + overdue + straggle
  })

  unseen.sort_by(item => -due[item.id])
  var planner = Planner.new(@line), time = 0, purges = Set<Size>()
  while @travel_at(time) < 700_000_000 {
    travel = @travel_at(time)
    while unseen.last() is some(item) and due[item.id] * 1000 < travel {
      @detected_after[item.id] = @ticks.size
      if is_good[item.id] {
        @protected.push(item)
        if planner.protect(item) is :exposed { @exposed.push(item) }
      } else {
        @unwanted.push(item)
        if planner.eject(item) is some(report) { @add_report(report) }
      }

      unseen.pop()
    }

    if @has_purges and rng.below(10) == 0 {
      valve = rng.below(@line.valves)
      planner.purge(valve)
      purges.add(valve)
    }

    count = travel.floor_div(@line.nanometers_per_count)
    shown = count * @line.nanometers_per_count
    @ticks.push(Tick { time, travel: shown, farthest: max(shown, @ticks.last()?.farthest else 0) })
    plan = planner.tick(time, count)
    expect plan.pulses.all(pulse => time <= pulse.open_at <= time + @line.lookahead)
    if shown < @ticks[@ticks.size - 1].farthest {
      expect plan.pulses.all(pulse => pulse.items.is_empty() and @has_stood())
    }

    for pulse in plan.pulses.filter(pulse => pulse.items.is_empty()) {
      expect purges.swap_remove(pulse.valve)
      expect pulse.open_at == time and pulse.close_at == time + @line.min_pulse
    }

    if plan.warning is not none { @warned_at.push(time) }
    for report in plan.reports { @add_report(report) }
    if plan.motion is :moving(speed) {
      for pulse in plan.pulses { @note_expected(pulse, speed) }
    }

    @pulses += plan.pulses
    time += between(edit rng, max_gap / 2, max_gap)
  }

  if @line.max_open is some(most) {
    expect planner.jets.supply.peak == @peak() and @peak() <= most
  }

  expect planner.finish() == Ending { reports: [], unpurged: purges.keys().sorted() }
  expect @exposed.is_empty() or overdue > 0
}

// Whether the latest ticks have shown one count for the speed_window.
fn World.has_stood(self) -> Bool {
  now = @ticks[@ticks.size - 1]
  changed = @ticks.find_last_where(tick => tick.travel != now.travel) else -1
  now.time - @ticks[changed + 1].time >= @line.speed_window
}

// The speed is in micrometers a second, and an item's passage is rounded outward to a microsecond.
fn World.note_expected(edit self, pulse: Pulse, speed: Int) {
  for item in @unwanted {
    if @reported_after.has(item.id) or not @is_under(pulse.valve, item, 0) { continue }
    to_go = item.front + @line.camera_to_jets - pulse.planned_at.travel
    arrives = pulse.planned_at.time + (to_go * 1_000_000).floor_div(speed)
    leaves = pulse.planned_at.time + ((to_go + item.length) * 1_000_000).ceil_div(speed)
    air = min(pulse.close_at + @line.valve_delay, leaves)
      - max(pulse.open_at + @line.valve_delay, arrives)
    if air >= @line.min_pulse or 2 * air >= leaves - arrives {
      @expected.get_or_insert((pulse.valve, item.id), []).push(pulse)
    }
  }
}

fn World.add_report(edit self, report: Report) {
  @reports.push(report)
  @reported_after[report.item] = @ticks.size
}

pub fn World.unwanted_item(self, id: Int) -> Item {
  @unwanted.first_where(item => item.id == id) else panic("an unknown item")
}

pub fn World.pulses_for(self, item: Item, valve: Int) -> List<Pulse> {
  @pulses.filter(pulse => pulse.valve == valve and pulse.items.has(item.id))
}

pub fn World.pulses_over(self, item: Item, valve: Int) -> List<Pulse> {
  @expected.get((valve, item.id)) else []
}

pub fn open_at_once(pulses: [Pulse], moment: Int) -> Int {
  pulses.count(pulse => pulse.open_at <= moment < pulse.close_at)
}

// The most valves that were open at once.
pub fn World.peak(self) -> Int {
  @pulses.map(pulse => open_at_once(@pulses, pulse.open_at)).max() else 0
}

// Whether the belt kept to what protection takes for granted, from the pulse's tick to the end of
// its air.
pub fn World.behaves_during(self, pulse: Pulse) -> Bool {
  stretches = @stretches_between(pulse.planned_at.time, pulse.close_at + @line.valve_delay)
  stretches.all(stretch => 0 <= stretch.speed <= @line.max_speed)
}

pub fn World.is_under(self, valve: Int, item: Item, margin: Int) -> Bool {
  left = max(valve * @line.valve_pitch, item.side - margin)
  left < min((valve + 1) * @line.valve_pitch, item.side + item.width + margin)
}

// Whether the pulse's air comes within `margin` of the item across the belt, and `reach` along it.
pub fn World.hits(self, pulse: Pulse, item: Item, margin: Int = 0, reach: Int = 0) -> Bool {
  start = pulse.open_at + @line.valve_delay
  stop = pulse.close_at + @line.valve_delay
  turns = @stretches_between(start, stop)[1..].map(stretch => stretch.travel)
  travels = (turns + [@travel_at(start), @travel_at(stop)]).sorted()
  from = travels[0] - @line.camera_to_jets * 1000
  to = travels[travels.size - 1] - @line.camera_to_jets * 1000
  @is_under(pulse.valve, item, margin)
    and from <= (item.front + item.length + reach) * 1000
    and (item.front - reach) * 1000 <= to
}

// All the belt that a protected item could be on, since it can be up to a step behind its front.
pub fn World.whereabouts(self, good: Item) -> Item {
  Item { ..good, length: good.length + @line.nanometers_per_count.ceil_div(1000) }
}

pub fn World.valves_over(self, item: Item) -> List<Int> {
  List.filled_by(@line.valves, valve => valve).filter(valve => @is_under(valve, item, 0))
}

// The valve whose lane's middle is nearest to the item's, and the higher one if two are as near.
pub fn World.middle_valve(self, item: Item) -> Int {
  nearest = @valves_over(item).min_by(valve => {
    (((2 * valve + 1) * @line.valve_pitch - (2 * item.side + item.width)).abs(), -valve)
  })

  nearest else panic("an item that's out of reach")
}

// The planner reads the encoder to the whole micrometer below.
fn World.under_jets(self, travel: Int) -> Int {
  (travel.floor_div(1000) - @line.camera_to_jets) * 1000
}

// How far the belt can be beyond `under_jets`: a count, in whole micrometers, and what was rounded.
fn World.blur(self) -> Int { @line.nanometers_per_count.round_up(1000) + 1000 }

// Whether the item has passed the jets, and must have done so this long before the tick.
pub fn World.shows_passed(self, tick: Tick, item: Item, ago: Int = 0) -> Bool {
  (item.front + item.length) * 1000 < @under_jets(tick.farthest) - max(ago, 0) * @line.max_speed
}

// Whether the item is short of the jets, and must still be this long after the tick.
pub fn World.shows_short(self, tick: Tick, item: Item, ahead: Int = 0) -> Bool {
  @under_jets(tick.travel) + @blur() + max(ahead, 0) * @line.max_speed <= item.front * 1000
}

// Whether a belt at top speed could bring this place to the jets within `time` of the tick.
pub fn World.is_within(self, tick: Tick, place: Int, time: Int) -> Bool {
  place * 1000 < @under_jets(tick.farthest) + @blur() + time * @line.max_speed
}

// Whether a belt at top speed could bring this place within the clearance of a pulse that's planned
// at the tick.
pub fn World.could_reach(self, tick: Tick, place: Int, close_at: Int) -> Bool {
  @is_within(tick, place - @line.clearance, close_at + @line.valve_delay - tick.time)
}

// The protected items that forbid a pulse which is planned at the tick, with the belt anywhere from
// its travel to its farthest.
pub fn World.blockers(self, valve: Int, tick: Tick, close_at: Int) -> List<Item> {
  @protected.filter(good => {
    @is_under(valve, good, @line.clearance)
      and @under_jets(tick.travel) <= (@whereabouts(good).back() + @line.clearance) * 1000
      and @could_reach(tick, good.front, close_at)
  })
}
