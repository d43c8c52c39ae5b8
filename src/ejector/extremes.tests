// Tries the planner at the ends of every range, where its arithmetic could overflow.
import random
import ./ledger { Report }
import ./line { Item, Line, ValveCount }
import ./planner { Planner }

// A number from `low` to `high` that's often at one end, and otherwise of any magnitude.
fn extreme(edit rng: random.Rng, low: Int, high: Int) -> Int {
  [low, high, min(low + rng.below(10.pow(rng.below(18))), high)][min(rng.below(5), 2)]
}

fn extreme_line(edit rng: random.Rng) -> Line {
  loop {
    max_speed = extreme(edit rng, 1, 1_000_000)
    lookahead = extreme(edit rng, 0, 1_000_000_000)
    valve_delay = extreme(edit rng, 0, 1_000_000_000)
    min_pulse = extreme(edit rng, 1, 1_000_000_000)
    nanometers_per_count = extreme(edit rng, 1, 1_000_000_000)
    clearance = extreme(edit rng, 0, 100_000_000)
    room = max_speed * (lookahead + valve_delay + min_pulse) + nanometers_per_count + 2_000
    nearest = clearance + room.ceil_div(1000)
    if nearest > 1_000_000_000 { continue }

    return Line {
      valves: 2,
      valve_pitch: extreme(edit rng, 1, 1_000_000_000),
      camera_to_jets: extreme(edit rng, nearest, 1_000_000_000),
      detection_lag: 0,
      clearance,
      nanometers_per_count,
      max_speed,
      valve_delay,
      min_pulse,
      max_pulse: extreme(edit rng, min_pulse, 1_000_000_000),
      recovery: extreme(edit rng, 1, 1_000_000_000),
      lookahead,
      speed_window: extreme(edit rng, 1, 1_000_000_000),
    }
  }
}

test "nothing overflows at the ends of the ranges, and every item is reported" (seed: u64) {
  var rng = random.new(seed)
  (max_open, reserve) = each<(ValveCount?, Size)>((none, 0), (1, 0), (100_000, 99_999))
  has_purges = each(false, true)
  line = Line { ..extreme_line(edit rng), max_open, reserve }
  var planner = Planner.new(line), unwanted = List<Int>(), reports = List<Report>()
  var time = extreme(edit rng, 0, 900_000_000_000_000_000)
  var travel = extreme(edit rng, 0, 8_000_000_000_000_000) * (1 - 2 * rng.below(2))
  for id in 0..100 {
    item = Item {
      id,
      front: travel + extreme(edit rng, 0, 2_000_000_000) * (1 - 2 * rng.below(2)),
      side: -extreme(edit rng, 0, 1_000_000_000),
      length: extreme(edit rng, 1, 1_000_000_000),
      width: extreme(edit rng, 1, 1_000_000_000),
    }

    if rng.below(20) == 0 {
      _ = planner.protect(item)
    } else {
      unwanted.push(id)
      if planner.eject(item) is some(report) { reports.push(report) }
    }

    if has_purges and id % 3 == 0 { planner.purge(id % 2) }
    time += extreme(edit rng, 0, 1_000_000_000_000_000)
    travel += extreme(edit rng, 0, 1_000_000_000) - rng.below(2)
    reports += planner.tick(time, travel * 1000 / line.nanometers_per_count).reports
  }

  expect (reports + planner.finish().reports).map(report => report.item).sorted() == unwanted
}
