// The measurements of a sorting line, and of the items on it.
//
// Lengths are in micrometers and times are in microseconds. The upper limits are far beyond any
// real line, and are only there to keep the arithmetic within 64 bits.
import json { Json }

pub type Length = Int where 0 <= it <= 1_000_000_000  // up to a kilometer
pub type Extent = Int where 1 <= it <= 1_000_000_000  // a Length that can't be 0
pub type Offset = Int where -1_000_000_000 <= it <= 1_000_000_000
pub type Position = Int where -10_000_000_000_000_000 <= it <= 10_000_000_000_000_000
pub type Micros = Int where 0 <= it <= 1_000_000_000  // up to 1,000 seconds
pub type Period = Int where 1 <= it <= 1_000_000_000  // Micros that can't be 0
pub type Timestamp = Int where 0 <= it <= 1_000_000_000_000_000_000
pub type MillimetersPerSecond = Int where 1 <= it <= 1_000_000
pub type ValveCount = Int where 1 <= it <= 100_000
pub type ItemId = Int

pub data Line {
  valves: ValveCount,
  // Valve n covers the lane from n * valve_pitch to (n + 1) * valve_pitch across the belt.
  valve_pitch: Extent,
  camera_to_jets: Extent,
  // How far past the camera an item's front can be by the time that it's reported.
  detection_lag: Length,
  // How far the air stays from a protected item, on every side.
  clearance: Length,
  nanometers_per_count: Extent,
  max_speed: MillimetersPerSecond,
  // Air starts this long after a valve is told to open, and stops this long after it's told to
  // close.
  valve_delay: Micros,
  min_pulse: Period,
  max_pulse: Period,
  // With no rest at all, two pulses could join into a blast that outlasts max_pulse.
  recovery: Period,
  // How long before it opens a pulse may be handed out. It should be at least the gap between
  // ticks.
  lookahead: Micros,
  // Speed is averaged over this long, to smooth out the encoder's steps.
  speed_window: Period = 10_000,
  // The most valves that the air supply can keep open at once, if there's a limit.
  max_open: ValveCount? = none,
  // How many of those are kept for items that have no air yet.
  reserve: Size = 0,
}
  where min_pulse <= max_pulse, "min_pulse is above max_pulse",
    reserve == 0 or reserve < (max_open else 0), "reserve needs a max_open above it",
    // Otherwise even the shortest pulse could hit something that the camera has yet to report.
    max_speed * (lookahead + valve_delay + min_pulse) + nanometers_per_count + 2_000
      <= (camera_to_jets - detection_lag - clearance) * 1000,
    "camera_to_jets leaves no room for a pulse after detection_lag, clearance and the delays"

Line is Json { null_is_none = false }

// The length of one count, rounded up.
pub fn Line.step(self) -> Extent { @nanometers_per_count.ceil_div(1000) }

// The most that the belt can be ahead of what the encoder shows: one count, and what rounding to
// micrometers loses.
pub fn Line.encoder_error(self) -> Extent { @step() + 1 }

// The farthest that the belt can move in this time.
pub fn Line.max_travel(self, time: Int) -> Int {
  require 0 <= time <= 2_000_000_000_000

  (time * @max_speed).ceil_div(1000)
}

// How many valves may be open during a pulse, counting its own. A pulse is extra if another already
// counts for the item that it's chosen for.
pub fn Line.open_limit(self, is_extra: Bool) -> Int? {
  (try @max_open) - if is_extra { @reserve } else { 0 }
}

// An item's bounding box.
pub data Item {
  id: ItemId,
  // The belt's travel at the moment when the item's front edge was under the camera. It comes
  // from the count, so the item can be up to a step behind it.
  front: Position,
  // The distance from the outer edge of valve 0's lane to the item's nearer side.
  side: Offset,
  length: Extent,
  width: Extent,
}

pub fn Item.back(self) -> Int { @front + @length }

// The valves from `first` up to but not including `end`.
pub data ValveRange { first: Size, end: Size } where first <= end

pub fn ValveRange.size(self) -> Size { @end - @first }

// Whether a valve's lane overlaps an item that has been widened by `margin` on each side.
pub spec fn is_in_lane(line: Line, valve: Int, item: Item, margin: Int) -> Bool {
  valve * line.valve_pitch < item.side + item.width + margin
    and item.side - margin < (valve + 1) * line.valve_pitch
}

pub fn Line.valves_over(self, item: Item, margin: Length) -> ValveRange {
  claim result.end <= @valves
  claim every valve in 0..@valves {
    (result.first <= valve < result.end) == is_in_lane(self, valve, item, margin)
  }

  first = (item.side - margin).floor_div(@valve_pitch)
  end = (item.side + item.width + margin).ceil_div(@valve_pitch)
  ValveRange { first: first.clamp(0, @valves), end: end.clamp(0, @valves) }
}

// The valve over the item's middle, or the nearest one if that's beside the row of jets.
pub fn Line.middle_valve(self, item: Item) -> Size {
  (item.side + item.width / 2).floor_div(@valve_pitch).clamp(0, @valves - 1)
}
