// Judges each report against what happened on a simulated belt, however that belt moved. It uses
// none of the library's sums.
import ./jets { Pulse }
import ./ledger { MissReason, Report }
import ./line { Item }
import ./world { Stretch, Tick, World, open_at_once }

// Each item is fired on just if the ticks allow that a pulse met it, and each miss gives a reason
// that really arose.
pub fn expect_reports_fit_ticks(world: World) {
  for report in world.reports { world.expect_fits_ticks(report) }
}

fn World.expect_fits_ticks(self, report: Report) {
  item = @unwanted_item(report.item)
  valves = @valves_over(item)
  if valves.is_empty() {
    expect report.outcome == :missed(:out_of_reach)
    return
  }

  // The report doesn't wait for another tick once the item has passed the jets.
  waited = @ticks[@detected_after[item.id]..@reported_after[item.id] - 1]
  expect not waited.any(tick => @shows_passed(tick, item))

  var fired = 0
  for valve in valves {
    if @judge_pulses(item, valve) {
      fired += 1
    } else {
      expect not @hindrances(item, valve).is_empty()
    }
  }

  match report.outcome {
    :fired(count, out_of) => expect count == fired and fired > 0 and out_of == valves.size
    :missed(reason) => expect fired == 0 and @hindrances(item, @middle_valve(item)).has(reason)
  }
}

// Returns whether the valve fired on the item: a pulse was expected to give it enough air, and the
// ticks don't show that pulse to have missed.
fn World.judge_pulses(self, item: Item, valve: Int) -> Bool {
  named = @pulses_for(item, valve)
  over = @pulses_over(item, valve)
  expect named.all(pulse => over.has(pulse))

  // The first to be chosen names it. Where air is short, that needn't be its tick's first to open.
  first = over.first_where(pulse => not pulse.items.is_empty())
  expect named.first() == first
    or @line.max_open is not none and named.first()?.planned_at == first?.planned_at

  var has_fired = false
  for pulse in over {
    if @ticks_show_miss(pulse, item) {
      expect not @hits(pulse, item) or @misbehaves_around(pulse)
    } else {
      // A pulse that's for this item alone is its last, unless it really did miss.
      if pulse.items == [item.id] { expect named.last() == pulse }
      has_fired = true
    }
  }

  has_fired
}

// Whether a belt that keeps to its top speed must have taken the item past before the air started,
// or can't have brought it by the time that the air stopped.
fn World.ticks_show_miss(self, pulse: Pulse, item: Item) -> Bool {
  start = pulse.open_at + @line.valve_delay
  stop = pulse.close_at + @line.valve_delay
  around = @ticks_around(pulse)
  for tick in @ticks[@ticks.partition_point(each => each.time < pulse.planned_at.time)..] {
    if @shows_passed(tick, item) { return @shows_passed(tick, item, ago: tick.time - start) }
    if @shows_short(tick, item, ahead: stop - tick.time) {
      return around.all(other => other.time > tick.time or @shows_short(other, item))
    }

    if tick.time >= stop { return false }
  }

  false
}

// From the last tick before a pulse's air to the first one after it.
fn World.ticks_around(self, pulse: Pulse) -> [Tick] {
  before = @ticks.partition_point(tick => tick.time <= pulse.open_at + @line.valve_delay) - 1
  after = @ticks.partition_point(tick => tick.time < pulse.close_at + @line.valve_delay)
  @ticks[before..].first_items(after - before + 1)  // The run may end before the air does.
}

// A belt that turns around, or goes too fast, can take an item to the air unseen.
fn World.misbehaves_around(self, pulse: Pulse) -> Bool {
  ticks = @ticks_around(pulse)
  stretches = @stretches_between(pulse.planned_at.time, ticks[ticks.size - 1].time)
  stretches.any(stretch => stretch.speed < 0 or stretch.speed > @line.max_speed)
}

// Every reason that would be true of this valve's missing the item.
fn World.hindrances(self, item: Item, valve: Int) -> List<MissReason> {
  var reasons = List<MissReason>()
  detected = @detected_after[item.id]
  notice = @line.valve_delay + @line.lookahead
  if detected > 0 and @is_within(@ticks[detected - 1], item.front, notice) {
    reasons.push(:detected_late)
  }

  // A merged pulse is aimed from far off, and any change of speed since then can make it miss.
  for pulse in @pulses_over(item, valve) {
    if @has_speed_changed(pulse.planned_at.time, pulse.close_at + @line.valve_delay) {
      reasons.push_unique(:speed_change)
    }
  }

  // Otherwise only the ticks at which a pulse could have been planned for the item matter.
  warning = notice + @line.min_pulse
  for at in detected..@reported_after[item.id] {
    tick = @ticks[at]
    if not @is_within(tick, item.front, warning) { continue }
    if at < 2 or tick.time - @ticks[at - 1].time > @line.lookahead {
      reasons.push_unique(:tick_gap)
    }

    if at > 0 and @has_speed_changed(@ticks[at - 1].time, tick.time) {
      reasons.push_unique(:speed_change)
    }

    if @stretches_behind(tick.time, tick.time).any(stretch => stretch.speed > @line.max_speed) {
      reasons.push_unique(:too_fast)
    }

    if @is_busy(valve, tick.time) { reasons.push_unique(:recovering) }
    if @is_air_short(item, valve, tick.time) { reasons.push_unique(:no_air) }

    // A protected item that has only rolled back stops no item's pulse, since none is planned then.
    at_farthest = Tick { ..tick, travel: tick.farthest }
    for good in @blockers(valve, at_farthest, tick.time + @line.lookahead + @line.min_pulse) {
      reasons.push_unique(:protected(good.id))
    }
  }

  reasons
}

// How the belt ran from the ticks that gave its speed at `from`, up to `to`.
fn World.stretches_behind(self, from: Int, to: Int) -> [Stretch] {
  previous = @ticks[max(@ticks.partition_point(tick => tick.time < from) - 1, 0)]
  @stretches_between(min(from - @line.speed_window, previous.time), to)
}

fn World.has_speed_changed(self, from: Int, to: Int) -> Bool {
  stretches = @stretches_behind(from, to)
  stretches.any(stretch => stretch.speed != stretches[0].speed)
}

// Whether a pulse that had been handed out by this time kept the valve from opening at once.
fn World.is_busy(self, valve: Int, time: Int) -> Bool {
  @pulses.any(pulse => {
    pulse.valve == valve and pulse.planned_at.time <= time < pulse.close_at + @line.recovery
  })
}

// Whether the other valves' pulses so far left no air at some moment of a shortest pulse that could
// be handed out at this time. The reserve only counts if some pulse had been aimed at the item,
// or was a purge that should have given it enough air.
fn World.is_air_short(self, item: Item, valve: Int, time: Int) -> Bool {
  most = @line.max_open else return false
  so_far = @pulses.filter(pulse => pulse.planned_at.time <= time)
  has_air = so_far.any(pulse => {
    pulse.items.has(item.id)
      or pulse.items.is_empty() and @pulses_over(item, pulse.valve).has(pulse)
  })

  limit = if has_air { most - @line.reserve } else { most }
  others = so_far.filter(pulse => pulse.valve != valve)
  others.any(pulse => {
    moment = max(pulse.open_at, time)
    moment < time + @line.lookahead + @line.min_pulse and open_at_once(others, moment) >= limit
  })
}
