import random
import ./samples { sample_line }
import ./world { between }

// The state after the last of these ticks, each a time and a count. A count is 100 micrometers.
fn after(ticks: [(Timestamp, Int)]) -> BeltState {
  var belt = Belt.new(), state: BeltState? = none
  for (time, count) in ticks { state = belt.tick(sample_line, time, count) }
  state else panic("there were no ticks")
}

test "it takes two ticks to measure a speed" {
  expect after([(0, 0)]).motion == :stopped
  expect after([(5, 0), (5, 1)]).motion == :stopped
  expect after([(0, 0), (1_000, 10)]).motion == :moving(1_000_000)
  expect after([(0, -5), (1_000, 5)]).motion == :moving(1_000_000)
}

test "speed is averaged over the window, and older ticks are forgotten" {
  expect after([(0, 0), (5_000, 50), (10_000, 60)]).motion == :moving(600_000)
  expect after([(0, 0), (5_000, 50), (10_000, 60), (15_000, 70)]).motion == :moving(200_000)
}

test "a steady belt's speed is right, however unevenly the ticks come" (seed: u64) {
  var rng = random.new(seed), belt = Belt.new(), time = 0
  real = between(edit rng, 50, sample_line.max_speed)

  // It may be out by one count in half of the window, which is 20 mm/s.
  for _ in 0..100 {
    motion = belt.tick(sample_line, time, time * real / 100_000).motion
    if time >= 5_000 {
      expect motion is :moving(speed) and (speed - real * 1_000).abs() <= 20_000
    }

    time += rng.below([2, 200, 12_000, 1_000_000][rng.below(4)])
  }
}

test "a belt that's slower than a count for each tick still has a speed" {
  expect after([(0, 0), (1_000, 1), (2_000, 1)]).motion == :moving(50_000)
}

test "a long stop doesn't drag down the speed after a restart" {
  expect after([(0, 0), (9_000_000, 1), (9_000_100, 2)]).motion == :moving(1_000_000)
}

test "a belt whose count stays the same for a whole window has stopped" {
  expect after([(0, 0), (1_000, 10), (11_000, 10)]).motion == :stopped
}

test "a belt that rolls back is stopped until it has made up the distance" {
  rolled_back = after([(0, 0), (1_000, 10), (2_000, 8), (3_000, 9)])
  expect rolled_back.motion == :stopped
  expect rolled_back.reading == Reading { time: 3_000, travel: 900, farthest: 1_000 }
  expect after([(0, 0), (1_000, 10), (2_000, 8), (3_000, 12)]).motion == :moving(400_000)
}

test "after a rollback, speed owes nothing to the ticks before the belt turned around" (seed: u64) {
  var rng = random.new(seed), belt = Belt.new(), time = 0, count = 0
  var since_turn = Belt.new()
  for _ in 0..100 {
    elapsed = between(edit rng, 1, 8_000)
    counts = between(edit rng, -5, elapsed / 80)
    time += elapsed
    count += counts
    if counts < 0 { since_turn = Belt.new() }

    state = belt.tick(sample_line, time, count)
    fresh = since_turn.tick(sample_line, time, count)
    if state.motion is not :stopped { expect state.motion == fresh.motion }
  }
}

test "a belt that only quivers where it stopped isn't moving" {
  expect after([(0, 10), (1_000, 9), (2_000, 10)]).motion == :stopped
  expect after([(0, 10), (1_000, 9), (2_000, 10), (3_000, 10)]).motion == :stopped
}

test "a belt isn't standing if its count has changed, even by less than a micrometer" {
  line = Line { ..sample_line, nanometers_per_count: 100 }
  var belt = Belt.new()
  for (time, count, is_standing) in [(0, 5, false), (10_000, 5, true), (20_000, 4, false)] {
    expect belt.tick(line, time, count).is_standing == is_standing
  }
}

test "one count too many is put down to the encoder, and two are too fast" {
  expect after([(0, 0), (8_000, 101)]).motion == :moving(1_250_000)
  expect after([(0, 0), (8_000, 102)]).motion == :too_fast
}

test "a tick follows a gap if it's further from the last than the lookahead" {
  expect after([(0, 0), (1_000, 10)]).is_after_gap
  expect not after([(0, 0), (1_000, 10), (2_000, 20)]).is_after_gap
  expect after([(0, 0), (1_000, 10), (2_001, 20)]).is_after_gap
}

test "a tick that can't be right is refused" {
  expect after([(10, 0), (9, 1)]) fails TickError.time_went_back
  expect after([(0, Int.max_value())]) fails TickError.count_too_large
}
