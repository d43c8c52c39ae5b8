// Few moments, so that pulses often start and end together.
type Instant = Int where 0 <= it <= 20
type Span = Int where 1 <= it <= 8
type Few = Int where 1 <= it <= 4

fn supply_with(windows: [(Int, Int)]) -> Supply {
  var supply = Supply.new()
  for (open_at, close_at) in windows { supply.add(Window { open_at, close_at }) }
  supply
}

test "a valve may open at the very moment that another closes" {
  supply = supply_with([(10, 20), (20, 30)])
  expect supply.peak == 1
  expect supply.first_room(10, 5, limit: 1) == 30
  expect supply.first_room(10, 5, limit: 2) == 10
}

test "a gap is only room if it's long enough" {
  supply = supply_with([(10, 20), (25, 30)])
  expect supply.first_room(10, 5, limit: 1) == 20
  expect supply.first_room(10, 6, limit: 1) == 30
  expect supply.room_until(Window { open_at: 20, close_at: 40 }, limit: 1) == 25
}

test "pulses that are over are forgotten, but their peak isn't" {
  var supply = supply_with([(10, 20), (15, 30)])
  supply.forget_before(30)
  expect supply.steps.is_empty() and supply.peak == 2
}

test "the supply agrees with a count of the pulses at each moment" (
  pulses: List<(Instant, Span)>,
  now: Instant,
  length: Span,
  limit: Few,
) {
  windows = pulses.map(((open_at, span)) => (Int(open_at), open_at + span))
  counts = List.filled_by(50, at => windows.count(((from, to)) => from <= at < to))
  var supply = supply_with(windows)
  supply.forget_before(now)
  expect supply.peak == counts.max()
  for from in now..30 {
    var start = from, end = from
    while counts[start..start + length].any(count => count >= limit) { start += 1 }
    while end < from + length and counts[end] < limit { end += 1 }
    expect supply.first_room(from, length, limit) == start
    expect supply.room_until(Window { open_at: from, close_at: from + length }, limit) == end
  }
}
