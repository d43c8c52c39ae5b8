// Plans the pulses for one stone that has a good nut just behind it.
import /src/ejector/line { Item, Line }
import /src/ejector/planner { Planner }

const settings = Line {
  valves: 4,
  valve_pitch: 10_000,
  camera_to_jets: 200_000,
  detection_lag: 50_000,
  clearance: 1_000,
  nanometers_per_count: 100_000,
  max_speed: 1_250,
  valve_delay: 2_000,
  min_pulse: 2_000,
  max_pulse: 30_000,
  recovery: 8_000,
  lookahead: 1_000,
}

fn main() {
  var planner = Planner.new(settings)
  stone = Item { id: 1, front: 0, side: 2_000, length: 20_000, width: 6_000 }
  nut = Item { id: 2, front: 20_000, side: 2_000, length: 15_000, width: 6_000 }
  if planner.eject(stone) is some(report) { Console.print("{report}") }
  if planner.protect(nut) is :exposed { Console.print("the nut was detected too late") }

  // The encoder is read every millisecond, and the belt runs at 1 m/s.
  for step in 0..300 {
    plan = planner.tick(step * 1_000, step * 10)
    if plan.warning is some(warning) { Console.print("the nut may have been hit: {warning}") }
    for pulse in plan.pulses {
      Console.print("open valve {pulse.valve} from {pulse.open_at} to {pulse.close_at}")
    }

    for report in plan.reports { Console.print("{report}") }
  }

  for report in planner.finish().reports { Console.print("{report}") }
}
