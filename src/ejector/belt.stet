// Turns the encoder's ticks into the belt's travel and speed.
import ./line { Line, Position, Timestamp }

pub type MicrometersPerSecond = Int where 1 <= it <= 1_000_000_000

pub type Motion =
  | stopped  // which includes rolling back, and having no speed yet
  | moving(MicrometersPerSecond)
  | too_fast  // above the line's max_speed

// Where the belt was at a tick.
pub data Reading {
  time: Timestamp,
  travel: Position,    // what the encoder showed
  farthest: Position,  // the most that it had shown so far, which is more after a rollback
} where travel <= farthest

pub data BeltState {
  reading: Reading,
  motion: Motion,
  is_rolled_back: Bool,  // and not yet past where it was
  is_standing: Bool,     // the ticks have shown one count for at least the speed_window
  // True if no earlier tick could plan for this moment, being too long ago or the very first.
  is_after_gap: Bool,
}

pub table TickError | message: Str {
  time_went_back    | "the tick is earlier than the one before"
  count_too_large   | "the count is too large for this encoder"
}

pub type Belt {
  recent: Deque<Reading> = Deque(),  // the readings that speed is measured from, oldest first
  before_recent: Reading? = none,    // the one that came just before those
  has_speed: Bool = false,
  is_rolled_back: Bool = false,
  count: Int = 0,
  count_since: Timestamp = 0,  // every tick from this time on has shown that count
}

// The last tick's reading.
pub spec fn Belt.reading(self) -> Reading? { @recent.last() }

pub fn Belt.new() -> Belt {
  claim result.reading() is none

  Belt {}
}

// Whether a tick is earlier than the last, or its travel doesn't fit in 64 bits of nanometers.
pub spec fn is_bad_tick(line: Line, last_time: Int?, time: Int, count: Int) -> Bool {
  time < (last_time else 0)
    or not (Int.min_value() <= count * line.nanometers_per_count <= Int.max_value())
}

// Takes the encoder's running count at a moment. A belt that rolls back counts as stopped until
// it's past where it was.
pub fn Belt.tick(edit self, line: Line, time: Timestamp, count: Int) -> BeltState {
  spec before = (old self).reading()

  // The belt only counts as moving when it's at its farthest.
  claim if succeeds and result.motion is :moving(_) {
    result.reading.travel == result.reading.farthest
  }

  // It's only behind that while it counts as rolled back.
  claim if succeeds {
    result.is_rolled_back or result.reading.travel == result.reading.farthest
  }

  claim if succeeds {
    now = result.reading
    now.time == time
      and now.travel == (count * line.nanometers_per_count).floor_div(1000)
      and now.farthest == max(now.travel, before?.farthest else now.travel)
  }

  claim if succeeds {
    @reading() == result.reading and time >= (before?.time else 0)
  }

  claim fails == is_bad_tick(line, before?.time, time, count)
  claim if fails { identical(self, old self) }

  nanometers = count.checked_mul(line.nanometers_per_count) else fail TickError.count_too_large
  travel = nanometers.floor_div(1000)
  previous = @recent.last() else {
    first = Reading { time, travel, farthest: travel }
    @recent.push_back(first)
    @count = count
    @count_since = time
    return BeltState {
      reading: first,
      motion: :stopped,
      is_rolled_back: false,
      is_standing: false,
      is_after_gap: true,
    }
  }

  if time < previous.time { fail TickError.time_went_back }
  is_after_gap = not @has_speed or time - previous.time > line.lookahead

  // Speed is measured from where the belt last turned around.
  if travel < previous.travel {
    @recent.clear()
    @before_recent = none
  }

  while @recent.size > 1 and @recent[0].time < time - line.speed_window {
    @before_recent = @recent.pop_front()
  }

  reading = Reading { time, travel, farthest: max(previous.farthest, travel) }
  @recent.push_back(reading)
  @has_speed = true

  if count != @count { @count_since = time }
  @count = count

  if travel != previous.farthest { @is_rolled_back = travel < previous.farthest }
  BeltState {
    reading,
    motion: if @is_rolled_back { :stopped } else { @motion(line, reading) },
    is_rolled_back: @is_rolled_back,
    is_standing: time - @count_since >= line.speed_window,
    is_after_gap,
  }
}

// Whether the belt has to have gone above max_speed to get from one reading to the other.
pub fn is_too_fast(line: Line, from: Reading, to: Reading) -> Bool {
  distance = i128(to.travel - from.travel)
  (distance - line.encoder_error()) * 1000 > i128(to.time - from.time) * line.max_speed
}

// The reading to measure speed from. After a gap in the ticks, the recent ones may be too close
// together for the encoder's steps to average out. The gap then counts too, unless it was a stop.
fn Belt.baseline(self, line: Line, now: Reading) -> Reading {
  oldest = @recent[0]
  before = @before_recent else return oldest
  is_too_short = (now.time - oldest.time) * 2 < line.speed_window
  was_stop = oldest.travel - before.travel <= line.encoder_error()
  if is_too_short and not was_stop { before } else { oldest }
}

fn Belt.motion(self, line: Line, to: Reading) -> Motion {
  if is_too_fast(line, @recent[0], to) { return :too_fast }
  from = @baseline(line, to)
  distance = i128(to.travel - from.travel)
  elapsed = i128(to.time - from.time)
  if elapsed <= 0 { return :stopped }

  // The encoder's steps can make a belt at its top speed seem a little faster.
  speed = min(distance * 1_000_000 / elapsed, line.max_speed * 1000)
  if speed <= 0 { :stopped } else { :moving(Int(speed)) }
}
