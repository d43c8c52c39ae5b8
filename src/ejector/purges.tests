import random
import ./line { Item, Line }
import ./planner { Planner }
import ./world { Tick, World, between, random_line }

test "however a belt comes to rest, each valve is purged unless it could hit a protected item" (
  seed: u64,
) {
  var rng = random.new(seed)
  step = [300, 100_000, 2_500_000][rng.below(3)]
  line = Line { ..random_line(edit rng), nanometers_per_count: step }
  var world = World { line, stretches: [] }, planner = Planner.new(line)
  var time = 0, count = 0, farthest = Int.min_value()

  // The belt lurches both ways, by any distance. Items are reported before or after they pass.
  for id in 0..between(edit rng, 1, 10) {
    good = Item {
      id,
      front: rng.below(150_000) - line.camera_to_jets,
      side: rng.below(line.valves * line.valve_pitch),
      length: between(edit rng, 1, 40_000),
      width: between(edit rng, 1, 10_000),
    }

    expect planner.protect(good) is :safe
    world.protected.push(good)
    most = [1, 60_000_000 / step][rng.below(2)]
    count += between(edit rng, -most, 2 * most)
    farthest = max(farthest, count * step)
    time += rng.below(20_000)
    _ = planner.tick(time, count)
  }

  valves = List.filled_by(line.valves, valve => Size(valve))
  for valve in valves { planner.purge(valve) }
  time += line.speed_window
  for wait in [1, 2, 60_000_000] { expect planner.tick(time + wait, count).warning is none }

  standing = Tick { time, travel: count * step, farthest }
  expect planner.finish().unpurged == valves.filter(valve => {
    not world.blockers(valve, standing, time + line.min_pulse).is_empty()
  })
}
