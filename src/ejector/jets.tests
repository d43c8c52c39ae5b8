import ./samples { item, sample_line }

// A reading of a belt that has been as far as 200,000, which brings the place 0 under the jets.
fn reading(time: Int, travel: Position) -> Reading {
  Reading { time, travel, farthest: max(travel, 200_000) }
}

// Jets at a tick when the place 0 on the belt is under them.
fn jets_at_zero() -> Jets {
  var jets = Jets.new(sample_line)
  jets.advance(reading(1_000_000, 200_000))
  jets
}

test "the air stops before a belt at top speed could bring a protected item" {
  var jets = jets_at_zero()
  expect jets.protect(item(1, 90_000, 5_000))
  expect jets.protect(item(2, 26_101, 5_000))

  // Less the clearance and the encoder's error, there are 25 mm, which take 20 ms.
  expect jets.close_by(0) == 1_000_000 + 20_000 - 2_000
  expect jets.next_protected(0) == 2
}

test "the air stays off belt that the camera may still report on" {
  expect jets_at_zero().close_by(0) == 1_000_000 + 119_119 - 2_000
}

test "a protected item holds back the lanes within its clearance" {
  var jets = jets_at_zero()
  expect jets.protect(item(1, 0, 5_000, side: 10_999, width: 8_001))
  expect [0, 1, 2].map(valve => jets.next_protected(valve)) == [1, 1, none]
}

test "a valve is held back until the encoder shows that a protected item has passed" {
  // Its back may be a step of 100 behind -1,100, which is just within the clearance.
  var jets = jets_at_zero()
  expect jets.protect(item(1, -5_000, 3_900))
  expect jets.close_by(0) < 1_000_000
  jets.advance(reading(1_000_001, 200_001))
  expect jets.next_protected(0) is none
}

test "protection comes too late for a place that a pulse may reach" {
  var jets = jets_at_zero()
  _ = jets.fire(0, 1_000_000, 1_006_000, [7])
  expect not jets.protect(item(1, 11_100, 5_000))
  expect jets.protect(item(2, 11_101, 5_000))
  expect jets.protect(item(3, 0, 5_000, side: 22_000))
}

test "a belt that leaves the stretch that a pulse was checked for gives a warning" {
  var jets = jets_at_zero()
  _ = jets.fire(0, 1_000_000, 1_006_000, [7])

  // In 4 ms it can cover 5,000, and the encoder's error is 101.
  warnings =
    [199_999, 200_000, 205_101, 205_102].map(travel => { jets.warning(reading(1_004_000, travel)) })

  expect warnings == [:rolled_back, none, none, :too_fast]
}

test "a rollback gives no warning once a tick has shown the air to be over" {
  (time, is_warned) = each((1_007_999, true), (1_008_000, false))
  var jets = jets_at_zero()
  _ = jets.fire(0, 1_000_000, 1_006_000, [7])
  jets.advance(reading(time, 200_000))
  expect (jets.warning(reading(1_009_000, 190_000)) is not none) == is_warned
}
