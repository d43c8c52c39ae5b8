// The one set-up of the simulations. A test names its conditions, and the rest is drawn from a
// seed.
import random
import ./line { Line }
import ./world { Stretch, World, between, jerky_belt, limited_line, random_line }

pub type AirSupply = unlimited | limited | either

pub type LineKind =
  | usual
  | coarse       // the encoder's step is far above the clearance
  | far_sighted  // the lookahead is long

pub type BeltKind =
  | steady
  | jerky   // it stops and starts, within max_speed
  | unruly  // it also rolls back and goes too fast
  | either  // jerky or unruly

pub type Purging = unasked | asked | either

pub type Camera =
  | timely
  | at_the_jets   // items are reported about as they come to the jets, or just after
  | often_late    // in half of the runs, by anything up to the distance to the jets
  | out_of_order  // each unwanted item is late by an amount of its own

pub type Ticks =
  | timely    // within the lookahead
  | late      // up to four lookaheads apart
  | frequent  // up to 10 ms apart, whatever the lookahead

pub data Conditions {
  supply: AirSupply = :unlimited,
  line: LineKind = :usual,
  belt: BeltKind = :jerky,
  purges: Purging = :unasked,
  camera: Camera = :timely,
  ticks: Ticks = :timely,
}

pub fn draw_run(seed: u64, conditions: Conditions) -> World {
  var rng = random.new(seed)
  line = conditions.draw_line(edit rng)
  conditions.run(line, rng)
}

fn Conditions.draw_line(self, edit rng: random.Rng) -> Line {
  is_limited = @supply is :limited or @supply is :either and rng.below(2) == 0
  drawn = if is_limited { limited_line(edit rng) } else { random_line(edit rng) }
  match @line {
    :usual => drawn
    :coarse => Line { ..drawn, nanometers_per_count: between(edit rng, 100_000, 5_000_000) }
    :far_sighted => Line {
      ..drawn,
      camera_to_jets: 200_000,
      lookahead: between(edit rng, 10_000, 40_000),
    }
  }
}

// Runs a planner on this line, in place of one that's drawn.
pub fn Conditions.run(self, line: Line, take rng: random.Rng) -> World {
  stretches: List<Stretch> = match @belt {
    :steady => [
      Stretch { time: 0, travel: 0, speed: between(edit rng, line.max_speed / 2, line.max_speed) },
    ]
    :jerky => jerky_belt(edit rng, line)
    :unruly => jerky_belt(edit rng, line, is_unruly: true)
    :either => jerky_belt(edit rng, line, is_unruly: rng.below(2) == 0)
  }

  has_purges = @purges is :asked or @purges is :either and rng.below(2) == 0
  (overdue, straggle) = match @camera {
    :timely => (0, 0)
    :at_the_jets =>
      (line.camera_to_jets - line.detection_lag + between(edit rng, -30_000, 20_000), 0)
    :often_late => (rng.below(2) * rng.below(line.camera_to_jets), 0)
    :out_of_order => (0, 200_000)
  }

  max_gap = match @ticks {
    :timely => line.lookahead
    :late => line.lookahead * between(edit rng, 1, 4)
    :frequent => between(edit rng, 2_000, 10_000)
  }

  var world = World { line, stretches, has_purges, straggle }
  world.run(edit rng, max_gap, overdue)
  world
}
