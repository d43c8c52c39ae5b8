// Works out a valve's next pulse from the items that are near it. Nothing here changes any state.
import ./aim { Limits, Shot, Window }
import ./belt { BeltState, MicrometersPerSecond }
import ./jets { Gap, Jets }
import ./line { Item, ItemId, Line }
import ./target { Target }

// A valve's turn to plan, at a tick when the belt is moving.
pub data Turn { valve: Size, belt: BeltState, speed: MicrometersPerSecond }

pub fn Turn.passage(self, line: Line, item: Item) -> Window {
  aim.passage(line, @belt.reading, @speed, item)
}

// A pulse that ends the gap limits this one as a protected item does. It opens within the
// lookahead, so the gap may be gone by the next tick.
pub fn Turn.limits(self, jets: Jets, gap: Gap) -> Limits {
  safe_until = jets.close_by(@valve)
  Limits {
    now: @belt.reading.time,
    ready_at: gap.ready_at,
    close_by: min(safe_until, gap.close_by else safe_until),
    is_last_chance: gap.close_by is not none or jets.is_last_chance(@valve),
  }
}

// The valve's first gap with room for the target. One that other pulses have caught is waiting for
// a pulse for the rest of it, so it doesn't go ahead of those.
pub fn Turn.first_gap(self, jets: Jets, target: Target, passage: Window) -> Gap {
  proved require passage.open_at < passage.close_at

  now = @belt.reading.time
  caught_until = target.caught_by.max_by(air => air.pulse.close_at)?.pulse.close_at
  jets.gap_for(@valve, passage, max(now, caught_until else now))
}

// Whether the turn is one of these jets' valves, at their latest tick, and not rolled back.
pub spec fn Turn.is_for(self, jets: Jets) -> Bool {
  @valve < jets.line.valves and jets.reading == @belt.reading and jets.shown == @belt.reading
}

// What the valve could do for an item now, if it had all the air that it wanted.
pub fn Turn.shot(self, jets: Jets, target: Target) -> Shot {
  passage = @passage(jets.line, target.item)

  // Most items are far off, and it's slow to work out their limits.
  if aim.is_far_off(jets.line, passage, @belt.reading.time) { return :not_yet }
  aim.choose_shot(jets.line, passage, @limits(jets, @first_gap(jets, target, passage)))
}

pub fn Turn.wanted(self, jets: Jets, target: Target) -> Window? {
  if @shot(jets, target) is :take_it(pulse) { pulse } else { none }
}

// Whether the limit puts off or rules out a pulse that the valve could otherwise hand out now.
pub spec fn Turn.is_held_back(self, jets: Jets, target: Target, is_extra: Bool) -> Bool {
  @shot(jets, target) is :take_it(pulse)
    and not jets.fits(pulse.open_at, pulse.open_at + jets.line.min_pulse, is_extra)
}

// Whether a pulse keeps every rule but the air supply's, and min_pulse of it is enough for its
// item.
spec fn Turn.is_allowed(self, jets: Jets, passage: Window, pulse: Window) -> Bool {
  line = jets.line
  @belt.reading.time <= pulse.open_at <= @belt.reading.time + line.lookahead
    and jets.is_rested(@valve, pulse.open_at, pulse.close_at)
    and pulse.close_at <= jets.close_by(@valve)
    and line.min_pulse <= pulse.close_at - pulse.open_at <= line.max_pulse
    and aim.is_enough_air(line, passage, pulse.open_at, pulse.open_at + line.min_pulse)
}

// The pulse that's wanted, put off until there's air for it as it would be for a recovery. It may
// still have to be cut short, but min_pulse of it is enough for its item.
pub fn Turn.fitted(self, jets: Jets, target: Target, served: Set<ItemId>) -> Window? {
  proved require @is_for(jets)
  spec line = jets.line
  spec is_extra = served.has(target.item.id)
  spec expected = @passage(line, target.item)
  claim (result != @wanted(jets, target)) == @is_held_back(jets, target, is_extra)
  claim if result is some(pulse) {
    @is_allowed(jets, expected, pulse)
      and jets.fits(pulse.open_at, pulse.open_at + line.min_pulse, is_extra)
  }

  // It opens as soon as it fits, and only leaves its first gap if it can't wait for that long
  // there.
  spec limits = @limits(jets, @first_gap(jets, target, expected))
  spec latest = aim.latest_opening(line, expected, limits)
  claim if @wanted(jets, target) is some(wanted) {
    every moment in wanted.open_at..=latest {
      if jets.fits(moment, moment + line.min_pulse, is_extra) {
        result is some(pulse) and wanted.open_at <= pulse.open_at <= moment
      }
    }
  }

  var pulse = try @wanted(jets, target)
  spec first = pulse
  loop {
    invariant first.open_at <= pulse.open_at and @is_allowed(jets, expected, pulse)
    invariant pulse == first
      or not jets.fits(first.open_at, first.open_at + line.min_pulse, is_extra)
    invariant every moment in first.open_at..=latest {
      if jets.fits(moment, moment + line.min_pulse, is_extra) { pulse.open_at <= moment }
    }

    ready_at = jets.air_from(pulse.open_at, is_extra: served.has(target.item.id))
    if ready_at == pulse.open_at { return pulse }

    passage = @passage(jets.line, target.item)
    gap = jets.gap_for(@valve, passage, ready_at)
    prove if ready_at <= latest { jets.is_rested(@valve, ready_at, ready_at + line.min_pulse) }
    prove if ready_at <= latest { gap.ready_at == ready_at }
    prove if ready_at <= latest { @limits(jets, gap).close_by == limits.close_by }
    :take_it(later) = aim.choose_shot(jets.line, passage, @limits(jets, gap)) else return none
    prove if ready_at <= latest { later.open_at == ready_at }
    pulse = later
  }
}

// The valve's pulse for an item, with the limit or as if there were none.
fn Turn.offer(self, jets: Jets, target: Target, served: Set<ItemId>, is_limited: Bool) -> Window? {
  proved require @is_for(jets)

  if is_limited { @fitted(jets, target, served) } else { @wanted(jets, target) }
}

// `whole` is the shot merged with no thought of the air. Returns it if it fits, and otherwise cuts
// the shot short or merges less.
pub fn Turn.within_air(
  self,
  jets: Jets,
  shot: Window,
  whole: Window,
  waiting: [Window],
  close_by: Int,
  is_extra: Bool,
) -> Window {
  spec shortest = shot.open_at + jets.line.min_pulse
  proved require @is_for(jets) and @belt.reading.time <= shot.open_at == whole.open_at
  proved require shortest <= shot.close_at <= whole.close_at
  proved require jets.fits(shot.open_at, shortest, is_extra)
  claim result.open_at == shot.open_at and shortest <= result.close_at <= whole.close_at
  claim jets.fits(result.open_at, result.close_at, is_extra)

  // It's only cut short where it would stop fitting.
  claim result.close_at >= shot.close_at
    or not jets.fits(shot.open_at, result.close_at + 1, is_extra)
  claim if jets.fits(whole.open_at, whole.close_at, is_extra) { result == whole }

  end = jets.air_until(whole, is_extra)
  if end == whole.close_at { return whole }
  cut = Window { ..shot, close_at: min(shot.close_at, end) }
  aim.merge(jets.line, cut, waiting, close_by, end)
}

// Returns the target whose pulse opens first, with that pulse. A tie goes to the one that's farther
// ahead.
pub fn Turn.first_shot(
  self,
  jets: Jets,
  targets: [Target],
  served: Set<ItemId>,
  is_limited: Bool,
) -> (Size, Window)? {
  proved require @is_for(jets)
  claim if result is some((winner, window)) {
    winner < targets.size
      and targets[winner].is_waiting()
      and @offer(jets, targets[winner], served, is_limited) == window
  }

  // No item that could have a pulse is passed over, except for one that opens at least as soon.
  claim every target in targets {
    if target.is_waiting() and @offer(jets, target, served, is_limited) is some(own) {
      result is some((_, window)) and window.open_at <= own.open_at
    }
  }

  // Of those that could open just as soon, none is farther ahead than the winner.
  claim every target in targets {
    if target.is_waiting()
        and @offer(jets, target, served, is_limited) is some(own)
        and result is some((winner, window)) {
      window.open_at < own.open_at or targets[winner].item.front <= target.item.front
    }
  }

  var first: (Size, Window)? = none
  for at, target in targets {
    // The best so far beats or equals each item so far.
    invariant every done in 0..at {
      if targets[done].is_waiting()
          and @offer(jets, targets[done], served, is_limited) is some(own) {
        first is some((winner, best))
          and (best.open_at < own.open_at
            or best.open_at == own.open_at
              and targets[winner].item.front <= targets[done].item.front)
      }
    }

    if not target.is_waiting() { continue }
    window = @offer(jets, target, served, is_limited) else continue
    is_first = first is not some((winner, best))
      or window.open_at < best.open_at
      or window.open_at == best.open_at and target.item.front < targets[winner].item.front
    if is_first { first = (at, window) }
  }

  first
}

// Whether a pulse that's about to be handed out for another item is this one's pulse too.
pub fn Turn.shares(self, jets: Jets, pulse: Window, passage: Window, close_by: Int) -> Bool {
  proved require passage.open_at < passage.close_at and pulse.close_at >= 0

  later = jets.gap_for(@valve, passage, pulse.close_at + jets.line.recovery)
  aim.shares(jets.line, pulse, passage, close_by, @limits(jets, later))
}
