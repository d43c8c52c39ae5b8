// Chooses when to blow at an item. All times are those of the commands to a valve, so the valve's
// delay has already been taken off.
import ./belt { MicrometersPerSecond, Reading }
import ./line { Item, Line }

pub data Window { open_at: Int, close_at: Int }

pub fn Window.length(self) -> Int { @close_at - @open_at }

// The window whose air would cover the item from front to back, if the belt kept its speed.
pub fn passage(line: Line, now: Reading, speed: MicrometersPerSecond, item: Item) -> Window {
  claim result.open_at < result.close_at

  under_jets = now.travel - line.camera_to_jets
  start = now.time - line.valve_delay
  Window {
    open_at: start + ((item.front - under_jets) * 1_000_000).floor_div(speed),
    close_at: start + ((item.back() - under_jets) * 1_000_000).ceil_div(speed),
  }
}

// Whether a pulse gives an item enough air to count: the shortest pulse's worth, or half of the
// item's passage if that's less.
pub fn covers(line: Line, pulse: Window, passage: Window) -> Bool {
  overlap = min(pulse.close_at, passage.close_at) - max(pulse.open_at, passage.open_at)
  overlap >= line.min_pulse or overlap * 2 >= passage.length()
}

// The pulse that an item would get from a rested valve. It's as long as the passage, within the
// limits on a pulse, and centered on it, unless it has to be earlier to close in time.
pub fn ideal_pulse(line: Line, passage: Window, close_by: Int) -> Window {
  length = passage.length().clamp(line.min_pulse, line.max_pulse)
  centered = passage.open_at + (passage.length() - length) / 2
  earliest = min(passage.open_at, passage.close_at - length)
  open_at = max(earliest, min(centered, close_by - length))
  Window { open_at, close_at: open_at + length }
}

// What limits one valve at a tick.
pub data Limits {
  now: Int,
  ready_at: Int,
  close_by: Int,
  // Whether the last opening could be gone by another tick within the lookahead.
  is_last_chance: Bool = false,
}

// The latest that a pulse which is handed out now can open, and still close in time.
fn Limits.last_safe_opening(self, line: Line) -> Int {
  min(@now + line.lookahead, @close_by - line.min_pulse)
}

pub type Shot =
  | take_it(Window)
  | not_yet   // a later tick will be soon enough
  | too_late  // too little of the item is left, whatever the valve's state
  | recovering
  | unsafe  // it can't be done by `close_by`

// Whether a pulse counts for an item: the item gets min_pulse of air, or air for half its passage.
pub spec fn is_enough_air(line: Line, passage: Window, open_at: Int, close_at: Int) -> Bool {
  air = min(close_at, passage.close_at) - max(open_at, passage.open_at)
  air >= line.min_pulse or 2 * air >= passage.close_at - passage.open_at
}

// Whether no pulse that opens at this moment or later could count, however long it lasted.
pub spec fn is_gone_by(line: Line, passage: Window, moment: Int) -> Bool {
  not is_enough_air(line, passage, moment, passage.close_at)
}

// Whether a shortest pulse at the end of the lookahead would be over before the item came.
pub fn is_far_off(line: Line, passage: Window, now: Int) -> Bool {
  now + line.lookahead + line.min_pulse <= passage.open_at
}

pub fn choose_shot(line: Line, passage: Window, limits: Limits) -> Shot {
  proved require passage.open_at < passage.close_at
  claim if result is :take_it(pulse) {
    max(limits.now, limits.ready_at) <= pulse.open_at <= limits.now + line.lookahead
      and pulse.close_at <= limits.close_by
      and line.min_pulse <= pulse.length() <= line.max_pulse
      and is_enough_air(line, passage, pulse.open_at, pulse.close_at)
  }

  // The pulse would still count if it were cut short to min_pulse.
  claim if result is :take_it(pulse) {
    is_enough_air(line, passage, pulse.open_at, pulse.open_at + line.min_pulse)
  }

  // Each answer that isn't a pulse is true.
  claim (result is :too_late) == is_gone_by(line, passage, limits.now)
  claim if result is :recovering { is_gone_by(line, passage, limits.ready_at) }

  // Not even the shortest pulse closes in time, if it opens as early as it can without losing air.
  spec soonest =
    max(max(limits.now, limits.ready_at), min(passage.open_at, passage.close_at - line.min_pulse))

  claim if result is :unsafe {
    soonest <= limits.now + line.lookahead and soonest + line.min_pulse > limits.close_by
  }

  // An item is only put off if it's still there for a tick that comes within the lookahead.
  claim if result is :not_yet { not is_gone_by(line, passage, limits.now + line.lookahead) }
  claim if is_far_off(line, passage, limits.now) { result is :not_yet }

  // At its last chance, an item gets a pulse if any shortest one within the limits would count.
  claim if limits.is_last_chance and result is not :take_it(_) {
    every open_at in max(limits.now, limits.ready_at)..=limits.now + line.lookahead {
      open_at + line.min_pulse > limits.close_by
        or not is_enough_air(line, passage, open_at, open_at + line.min_pulse)
    }
  }

  shot = aimed_shot(line, passage, limits)
  if shot is :take_it(_) or not limits.is_last_chance { return shot }

  open_at = limits.last_safe_opening(line)
  last = Window { open_at, close_at: open_at + line.min_pulse }
  is_ready = max(limits.now, limits.ready_at) <= open_at
  if is_ready and covers(line, last, passage) { :take_it(last) } else { shot }
}

// The ideal pulse, put off until the valve is ready and cut short to close in time.
fn aimed_shot(line: Line, passage: Window, limits: Limits) -> Shot {
  lookahead_end = limits.now + line.lookahead
  earliest = max(ideal_pulse(line, passage, limits.close_by).open_at, limits.now)
  if earliest > lookahead_end { return :not_yet }
  if not covers(line, pulse_from(line, earliest, passage), passage) { return :too_late }

  var pulse = pulse_from(line, max(earliest, limits.ready_at), passage)
  if not covers(line, pulse, passage) { return :recovering }
  if pulse.open_at > lookahead_end { return :not_yet }

  pulse.close_at = min(pulse.close_at, limits.close_by)
  if pulse.length() < line.min_pulse or not covers(line, pulse, passage) { return :unsafe }
  :take_it(pulse)
}

// The latest safe opening from which a pulse would still give the item enough air.
pub fn last_useful_opening(line: Line, passage: Window, limits: Limits) -> Int {
  least_air = min(line.min_pulse, passage.length().ceil_div(2))
  min(limits.last_safe_opening(line), passage.close_at - least_air)
}

// A pulse can be put off to any moment up to `last_useful_opening`, as if by a recovery, and no
// later. A valve's bid in contest.stet is worked out from that range alone. So if this didn't hold,
// a valve could win a turn at which it has no pulse, or not bid for one that it could have.
pub proof fn can_be_put_off(line: Line, passage: Window, limits: Limits, ready_at: Int) {
  require passage.open_at < passage.close_at
  claim if choose_shot(line, passage, limits) is :take_it(wanted) and wanted.open_at <= ready_at {
    shot = choose_shot(line, passage, Limits { ..limits, ready_at })
    if ready_at <= last_useful_opening(line, passage, limits) {
      shot is :take_it(pulse) and pulse.open_at == ready_at
    } else {
      shot is not :take_it(_)
    }
  }
}

// Lengthens a pulse over each later item that would otherwise find the valve recovering, if the
// item's whole pulse fits in within the length limit and `end`. The items' own pulses are aimed by
// `close_by`, and `end` is sooner than that if the air supply runs out first.
pub fn merge(line: Line, first: Window, passages: [Window], close_by: Int, end: Int) -> Window {
  require first.length() <= line.max_pulse and first.close_at <= end
  claim result.open_at == first.open_at and first.close_at <= result.close_at <= end
  claim result.length() <= line.max_pulse

  limit = min(first.open_at + line.max_pulse, end)
  var wanted = passages.map(passage => ideal_pulse(line, passage, close_by))
  wanted.sort_by(next => next.open_at)

  var close_at = first.close_at
  for next in wanted {
    if next.open_at < close_at + line.recovery and close_at < next.close_at <= limit {
      close_at = next.close_at
    }
  }

  Window { open_at: first.open_at, close_at }
}

// Whether a pulse that was chosen for another item is this one's pulse too. It isn't if it only
// catches the start of an item whose own pulse, after the recovery, is already known to be safe.
// `close_by` is this pulse's limit, and `later` has those of that own pulse.
pub fn shares(line: Line, pulse: Window, passage: Window, close_by: Int, later: Limits) -> Bool {
  proved require passage.open_at < passage.close_at
  claim if result { is_enough_air(line, passage, pulse.open_at, pulse.close_at) }

  if not covers(line, pulse, passage) { return false }
  if ideal_pulse(line, passage, close_by).close_at <= pulse.close_at { return true }

  match aimed_shot(line, passage, Limits { ..later, now: later.ready_at }) {
    :take_it(_) | :not_yet => false
    :too_late | :recovering | :unsafe => true
  }
}

// The pulse that opens at this moment and lasts as near to the end of the passage as it may.
fn pulse_from(line: Line, open_at: Int, passage: Window) -> Window {
  length = (passage.close_at - open_at).clamp(line.min_pulse, line.max_pulse)
  Window { open_at, close_at: open_at + length }
}
