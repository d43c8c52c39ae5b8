import ./belt { Reading }
import ./samples { item, sample_line }

// Jets at a tick when the place 0 on the belt is under them.
fn jets_at_zero() -> Jets {
  var jets = Jets.new(sample_line)
  jets.advance(Reading { time: 1_000_000, travel: 200_000, farthest: 200_000 })
  jets
}

test "a pulse starts its own valve's recovery" {
  var jets = jets_at_zero()
  _ = jets.fire(1, 1_000_500, 1_004_000, [7])
  passage = Window { open_at: 1_000_500, close_at: 1_020_000 }
  expect gap_for(jets, 1, passage, from: 0) == Gap { ready_at: 1_012_000, close_by: none }
  expect gap_for(jets, 0, passage, from: 0) == Gap { ready_at: 0, close_by: none }
}

test "it's a valve's last chance once a count could bring its last opening within the lookahead" {
  // The belt can cover 6,250 in the lookahead, the delay and a pulse. Add the clearance, and the
  // encoder's 101 for each tick.
  (front, is_last) = each((7_451, true), (7_452, false))
  var jets = jets_at_zero()
  expect jets.protect(item(1, front, 5_000))
  expect is_last_chance(jets, 0) == is_last and not is_last_chance(jets, 1)
}
