// Works out a valve's next pulse from the items that are near it. Nothing here changes any state.
import ./aim { Limits, Shot, Window }
import ./belt { BeltState, MicrometersPerSecond }
import ./gaps { Gap, fits_from, gap_for, is_last_chance }
import ./jets { Jets }
import ./line { Item, ItemId, Line }
import ./target { Target }

// A valve's turn to plan, at a tick when the belt is moving.
pub data Turn { valve: Size, belt: BeltState, speed: MicrometersPerSecond }

pub fn Turn.passage(self, line: Line, item: Item) -> Window {
  aim.passage(line, @belt.reading, @speed, item)
}

// A pulse that ends the gap limits this one as a protected item does. It opens within the
// lookahead, so the gap may be gone by the next tick.
pub fn Turn.limits(self, jets: Jets, gap: Gap) -> Limits {
  safe_until = jets.close_by(@valve)
  Limits {
    now: @belt.reading.time,
    ready_at: gap.ready_at,
    close_by: min(safe_until, gap.close_by else safe_until),
    is_last_chance: gap.close_by is not none or is_last_chance(jets, @valve),
  }
}

// The valve's first gap with room for the target. One that other pulses have caught is waiting for
// a pulse for the rest of it, so it doesn't go ahead of those.
pub fn Turn.first_gap(self, jets: Jets, target: Target, passage: Window) -> Gap {
  proved require passage.open_at < passage.close_at

  now = @belt.reading.time
  caught_until = target.caught_by.max_by(meeting => meeting.window.close_at)?.window.close_at
  gap_for(jets, @valve, passage, max(now, caught_until else now))
}

// Whether the turn is one of these jets' valves, at their latest tick, and not rolled back.
pub spec fn Turn.is_for(self, jets: Jets) -> Bool {
  now = @belt.reading
  @valve < jets.line.valves and jets.reading == now and now.travel == now.farthest
}

// The pulse that the valve could give an item now if it had all the air that it wanted, or else why
// it couldn't.
pub fn Turn.shot_ignoring_supply(self, jets: Jets, target: Target) -> Shot {
  passage = @passage(jets.line, target.item)

  // Most items are far off, and it's slow to work out their limits.
  if aim.is_far_off(jets.line, passage, @belt.reading.time) { return :not_yet }
  aim.choose_shot(jets.line, passage, @limits(jets, @first_gap(jets, target, passage)))
}

// That pulse alone. An item that already has its own gets none.
pub fn Turn.pulse_ignoring_supply(self, jets: Jets, target: Target) -> Window? {
  if not target.is_waiting() { return none }
  if @shot_ignoring_supply(jets, target) is :take_it(pulse) { pulse } else { none }
}

// Whether the limit puts off or rules out a pulse that the valve could otherwise hand out now.
pub spec fn Turn.is_held_back(self, jets: Jets, target: Target, is_extra: Bool) -> Bool {
  @pulse_ignoring_supply(jets, target) is some(pulse)
    and not jets.fits(pulse.open_at, pulse.open_at + jets.line.min_pulse, is_extra)
}

// Whether a pulse keeps every rule but the air supply's, and min_pulse of it is enough for its
// item.
spec fn Turn.is_allowed(self, jets: Jets, passage: Window, pulse: Window) -> Bool {
  line = jets.line
  @belt.reading.time <= pulse.open_at <= @belt.reading.time + line.lookahead
    and jets.is_rested(@valve, pulse.open_at, pulse.close_at)
    and pulse.close_at <= jets.close_by(@valve)
    and line.min_pulse <= pulse.close_at - pulse.open_at <= line.max_pulse
    and aim.is_enough_air(line, passage, pulse.open_at, pulse.open_at + line.min_pulse)
}

// The item's pulse, put off until there's air for it as it would be for a recovery. It may still
// have to be cut short, but min_pulse of it is enough for its item.
pub fn Turn.pulse_within_supply(self, jets: Jets, target: Target, served: Set<ItemId>) -> Window? {
  proved require @is_for(jets)
  spec line = jets.line
  spec is_extra = served.has(target.item.id)
  spec expected = @passage(line, target.item)
  claim (result != @pulse_ignoring_supply(jets, target)) == @is_held_back(jets, target, is_extra)
  claim if result is some(pulse) {
    target.is_waiting()
      and @is_allowed(jets, expected, pulse)
      and jets.fits(pulse.open_at, pulse.open_at + line.min_pulse, is_extra)
  }

  // It opens as soon as it fits, and only leaves its first gap if it can't wait for that long
  // there.
  spec limits = @limits(jets, @first_gap(jets, target, expected))
  spec latest = aim.last_useful_opening(line, expected, limits)
  claim if @pulse_ignoring_supply(jets, target) is some(wanted) {
    every moment in wanted.open_at..=latest {
      if jets.fits(moment, moment + line.min_pulse, is_extra) {
        result is some(pulse) and wanted.open_at <= pulse.open_at <= moment
      }
    }
  }

  var pulse = try @pulse_ignoring_supply(jets, target)
  if jets.line.max_open is none { return pulse }

  spec first = pulse
  loop {
    invariant first.open_at <= pulse.open_at and @is_allowed(jets, expected, pulse)
    invariant pulse == first
      or not jets.fits(first.open_at, first.open_at + line.min_pulse, is_extra)
    invariant every moment in first.open_at..=latest {
      if jets.fits(moment, moment + line.min_pulse, is_extra) { pulse.open_at <= moment }
    }

    ready_at = fits_from(jets, pulse.open_at, is_extra: served.has(target.item.id))
    if ready_at == pulse.open_at { return pulse }

    passage = @passage(jets.line, target.item)
    gap = gap_for(jets, @valve, passage, ready_at)
    prove if ready_at <= latest { jets.is_rested(@valve, ready_at, ready_at + line.min_pulse) }
    prove if ready_at <= latest { gap.ready_at == ready_at }
    prove if ready_at <= latest { @limits(jets, gap).close_by == limits.close_by }

    // So within its first gap, the pulse opens just when there's air for it.
    proof aim.can_be_put_off(line, expected, limits, ready_at)
    :take_it(later) = aim.choose_shot(jets.line, passage, @limits(jets, gap)) else return none
    prove if ready_at <= latest { later.open_at == ready_at }
    pulse = later
  }
}

// `merged` is an item's `own` pulse, lengthened over `others` with no thought of the supply.
// Returns it if it fits, and otherwise cuts the item's pulse short or merges less.
fn Turn.trim_to_supply(
  self,
  jets: Jets,
  own: Window,
  merged: Window,
  others: [Window],
  close_by: Int,
  is_extra: Bool,
) -> Window {
  spec shortest = own.open_at + jets.line.min_pulse
  proved require @is_for(jets) and @belt.reading.time <= own.open_at == merged.open_at
  proved require shortest <= own.close_at <= merged.close_at
  proved require jets.fits(own.open_at, shortest, is_extra)
  claim result.open_at == own.open_at and shortest <= result.close_at <= merged.close_at
  claim jets.fits(result.open_at, result.close_at, is_extra)

  // It's only cut short where it would stop fitting.
  claim result.close_at >= own.close_at or not jets.fits(own.open_at, result.close_at + 1, is_extra)
  claim if jets.fits(merged.open_at, merged.close_at, is_extra) { result == merged }

  end = jets.fits_until(merged, is_extra)
  if end == merged.close_at { return merged }
  cut = Window { ..own, close_at: min(own.close_at, end) }
  aim.merge(jets.line, cut, others, close_by, end)
}

// `pulses` has the one that each target could have, if any. Returns the target whose pulse opens
// first, with that pulse. A tie goes to the one that's farther ahead.
fn first_to_open(targets: [Target], pulses: [Window?]) -> (Size, Window)? {
  proved require pulses.size == targets.size
  claim if result is some((winner, window)) { winner < pulses.size and pulses[winner] == window }

  // No item that could have a pulse is passed over, except for one that opens at least as soon.
  claim every pulse in pulses {
    if pulse is some(own) {
      result is some((_, window)) and window.open_at <= own.open_at
    }
  }

  // Of those that could open just as soon, none is farther ahead than the winner.
  claim every at, pulse in pulses {
    if pulse is some(own) and result is some((winner, window)) {
      window.open_at < own.open_at or targets[winner].item.front <= targets[at].item.front
    }
  }

  var first: (Size, Window)? = none
  for at, pulse in pulses {
    // The best so far beats or equals each item so far.
    invariant every done in 0..at {
      if pulses[done] is some(own) {
        first is some((winner, best))
          and (best.open_at < own.open_at
            or best.open_at == own.open_at
              and targets[winner].item.front <= targets[done].item.front)
      }
    }

    window = pulse else continue
    is_first = first is not some((winner, best))
      or window.open_at < best.open_at
      or window.open_at == best.open_at and targets[at].item.front < targets[winner].item.front
    if is_first { first = (at, window) }
  }

  first
}

// A valve's next pulse, before it's handed out.
pub data Choice {
  winner: Size,  // the position of the target that it was chosen for
  window: Window,
  close_by: Int,           // the latest that it could have closed, apart from the air supply
  passages: List<Window>,  // one for each target
  // Whether the valve would have chosen another pulse, or another winner, with no limit on the air.
  is_changed_by_supply: Bool,
}

// Picks the target whose pulse can open first, merges in those that it can, and trims the pulse to
// the air supply. `served` has the items whose pulses are extra.
pub fn Turn.choose(self, jets: Jets, targets: [Target], served: Set<ItemId>) -> Choice? {
  proved require @is_for(jets)
  claim if result is some(choice) {
    choice.passages == targets.map(target => @passage(jets.line, target.item))
      and choice.winner < targets.size
      and targets[choice.winner].is_waiting()
  }

  // Even once it's merged or trimmed, the pulse keeps every rule and is enough for the winner.
  claim if result is some(choice) {
    winner = targets[choice.winner].item
    @is_allowed(jets, @passage(jets.line, winner), choice.window)
      and jets.fits(choice.window.open_at, choice.window.close_at, served.has(winner.id))
  }

  // It opens just when the winner's own pulse would.
  claim if result is some(choice) {
    @pulse_within_supply(jets, targets[choice.winner], served)?.open_at == choice.window.open_at
  }

  // No waiting item could open sooner, or as soon from farther ahead.
  claim every target in targets {
    if @pulse_within_supply(jets, target, served) is some(own) {
      result is some(choice)
        and (choice.window.open_at < own.open_at
          or choice.window.open_at == own.open_at
            and targets[choice.winner].item.front <= target.item.front)
    }
  }

  pulses = targets.map(target => @pulse_within_supply(jets, target, served))
  (winner, own) = try first_to_open(targets, pulses)
  passages = targets.map(target => @passage(jets.line, target.item))
  close_by = @close_by_for(jets, passages[winner], own)
  var others = List<Window>()
  for at, target in targets {
    if at != winner and target.is_waiting() { others.push(passages[at]) }
  }

  merged = aim.merge(jets.line, own, others, close_by, close_by)
  is_extra = served.has(targets[winner].item.id)
  window = @trim_to_supply(jets, own, merged, others, close_by, is_extra)
  is_changed_by_supply = jets.line.max_open is not none
    and (window != merged
      or first_to_open(targets, targets.map(target => @pulse_ignoring_supply(jets, target)))
        != (winner, own))
  Choice { winner, window, close_by, passages, is_changed_by_supply }
}

// How far a pulse could be lengthened, before a protected item or the valve's next pulse.
fn Turn.close_by_for(self, jets: Jets, passage: Window, pulse: Window) -> Int {
  proved require @is_for(jets) and passage.open_at < passage.close_at
  proved require @is_allowed(jets, passage, pulse)
  claim pulse.close_at <= result <= jets.close_by(@valve)
  claim jets.is_rested(@valve, pulse.open_at, result)

  gap = gap_for(jets, @valve, passage, pulse.open_at)

  // The pulse is allowed, so it opens this gap and not a later one.
  prove gap.ready_at == pulse.open_at
  @limits(jets, gap).close_by
}

// Whether a pulse that's about to be handed out for another item is this one's pulse too.
pub fn Turn.shares(self, jets: Jets, choice: Choice, passage: Window) -> Bool {
  proved require passage.open_at < passage.close_at and choice.window.close_at >= 0

  later = gap_for(jets, @valve, passage, choice.window.close_at + jets.line.recovery)
  aim.shares(jets.line, choice.window, passage, choice.close_by, @limits(jets, later))
}
