// What the library's tests share.
import ./line { Extent, Item, Line, Offset, Position }

// At 1 m/s a micrometer takes a microsecond, which keeps the tests' sums easy to follow.
pub const sample_line = Line {
  valves: 4,
  valve_pitch: 10_000,
  camera_to_jets: 200_000,
  detection_lag: 50_000,
  clearance: 1_000,
  nanometers_per_count: 100_000,
  max_speed: 1_250,
  valve_delay: 2_000,
  min_pulse: 2_000,
  max_pulse: 30_000,
  recovery: 8_000,
  lookahead: 1_000,
}

// By default the item lies in the middle of valve 0's lane, clear of valve 1's.
pub fn item(
  id: Int,
  front: Position,
  length: Extent,
  side: Offset = 2_000,
  width: Extent = 6_000,
) -> Item {
  Item { id, front, side, length, width }
}
