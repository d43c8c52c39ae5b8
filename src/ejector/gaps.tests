import ./belt { Reading }
import ./samples { item, sample_line }

test "it's a valve's last chance once a count could bring its last opening within the lookahead" {
  // The belt can cover 6,250 in the lookahead, the delay and a pulse. Add the clearance, and the
  // encoder's 101 for each tick.
  (front, is_last) = each((7_451, true), (7_452, false))
  var jets = Jets.new(sample_line)
  jets.advance(Reading { time: 1_000_000, travel: 200_000, farthest: 200_000 })
  expect jets.protect(item(1, front, 5_000))
  expect is_last_chance(jets, 0) == is_last and not is_last_chance(jets, 1)
}
