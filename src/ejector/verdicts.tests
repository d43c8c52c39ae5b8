// Judges each report against what happened on a simulated belt, however that belt moved. It works
// in nanometers, and uses none of the library's sums.
import ./jets { Pulse }
import ./ledger { MissReason, Report }
import ./line { Item }
import ./world { Tick, World }

pub fn expect_true_reports(world: World) {
  for report in world.reports { world.expect_true(report) }
}

fn World.expect_true(self, report: Report) {
  item = @unwanted_item(report.item)
  valves = @valves_over(item)
  if valves.is_empty() {
    expect report.outcome == :missed(:out_of_reach)
    return
  }

  // The report doesn't wait for another tick once the item has passed the jets.
  waited = @ticks[@detected_after[item.id]..@reported_after[item.id] - 1]
  expect not waited.any(tick => @shows_passed(tick, item))

  var fired = 0
  for valve in valves {
    if @judge_pulses(item, valve) {
      fired += 1
    } else {
      expect not @hindrances(item, valve).is_empty()
    }
  }

  match report.outcome {
    :fired(count, out_of) => expect count == fired and fired > 0 and out_of == valves.size
    :missed(reason) => expect fired == 0 and @hindrances(item, valves[valves.size / 2]).has(reason)
  }
}

// Returns whether the valve fired on the item: it aimed a pulse that the ticks don't show to have
// missed. It may only aim a second if the first really did miss.
fn World.judge_pulses(self, item: Item, valve: Int) -> Bool {
  pulses = @pulses_for(item, valve)
  for at, pulse in pulses {
    if @ticks_show_miss(pulse, item) {
      expect not @hits(pulse, item)
    } else {
      expect at == pulses.size - 1
      return true
    }
  }

  false
}

// Whether the item had passed before the air started, or hadn't arrived by the time that it
// stopped.
fn World.ticks_show_miss(self, pulse: Pulse, item: Item) -> Bool {
  start = pulse.open_at + @line.valve_delay
  stop = pulse.close_at + @line.valve_delay
  before = @ticks.partition_point(tick => tick.time <= start) - 1
  after = @ticks.partition_point(tick => tick.time < stop)
  @shows_passed(@ticks[before], item)
    or @ticks[before..=after].all(tick => @shows_short(tick, item))
}

// The planner reads the encoder to the whole micrometer below.
fn World.under_jets(self, tick: Tick) -> Int {
  (tick.travel.floor_div(1000) - @line.camera_to_jets) * 1000
}

// How far the belt can be beyond `under_jets`: a count, in whole micrometers, and what was rounded.
fn World.blur(self) -> Int { @line.nanometers_per_count.round_up(1000) + 1000 }

fn World.shows_passed(self, tick: Tick, item: Item) -> Bool {
  (item.front + item.length) * 1000 < @under_jets(tick)
}

fn World.shows_short(self, tick: Tick, item: Item) -> Bool {
  @under_jets(tick) + @blur() <= item.front * 1000
}

// Whether a belt at top speed could bring this place to the jets within `time` of the tick.
fn World.is_within(self, tick: Tick, place: Int, time: Int) -> Bool {
  place * 1000 < @under_jets(tick) + @blur() + time * @line.max_speed
}

// Every reason that would be true of this valve's missing the item.
fn World.hindrances(self, item: Item, valve: Int) -> List<MissReason> {
  var reasons = List<MissReason>()
  detected = @detected_after[item.id]
  notice = @line.valve_delay + @line.lookahead
  if detected > 0 and @is_within(@ticks[detected - 1], item.front, notice) {
    reasons.push(:detected_late)
  }

  // A merged pulse is aimed from far off, and any change of speed since then can make it miss.
  for pulse in @pulses_for(item, valve) {
    if @has_speed_changed(pulse.planned_at.time, pulse.close_at + @line.valve_delay) {
      reasons.push_unique(:speed_change)
    }
  }

  // Otherwise only the ticks at which a pulse could have been planned for the item matter.
  warning = notice + @line.min_pulse
  for at in detected..@reported_after[item.id] {
    tick = @ticks[at]
    if not @is_within(tick, item.front, warning) { continue }
    if at < 2 or tick.time - @ticks[at - 1].time > @line.lookahead {
      reasons.push_unique(:tick_gap)
    }

    if at > 0 and @has_speed_changed(@ticks[at - 1].time, tick.time) {
      reasons.push_unique(:speed_change)
    }

    if @is_busy(valve, tick.time) { reasons.push_unique(:recovering) }
    for good in @protected {
      margin = @line.clearance
      if @is_under(valve, good, margin)
          and @is_within(tick, good.front - margin, warning)
          and @under_jets(tick) <= (good.front + good.length + margin) * 1000 {
        reasons.push_unique(:protected(good.id))
      }
    }
  }

  reasons
}

// Whether the belt ran at more than one speed from the ticks that gave its speed at `from` to `to`.
fn World.has_speed_changed(self, from: Int, to: Int) -> Bool {
  previous = @ticks[max(@ticks.partition_point(tick => tick.time < from) - 1, 0)]
  stretches = @stretches_between(min(from - @line.speed_window, previous.time), to)
  stretches.any(stretch => stretch.speed != stretches[0].speed)
}

// Whether a pulse that had been handed out by this time kept the valve from opening at once.
fn World.is_busy(self, valve: Int, time: Int) -> Bool {
  @pulses.any(pulse => {
    pulse.valve == valve and pulse.planned_at.time <= time < pulse.close_at + @line.recovery
  })
}
