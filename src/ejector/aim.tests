import ./samples { item, sample_line }

fn window(open_at: Int, close_at: Int) -> Window { Window { open_at, close_at } }

fn shot(passage: Window, now: Int = 0, ready_at: Int = 0, close_by: Int = 1_000_000) -> Shot {
  choose_shot(sample_line, passage, Limits { now, ready_at, close_by })
}

test "a passage is worked out from the speed, and is early by the valve's delay" {
  now = Reading { time: 50_000, travel: 200_000, farthest: 200_000 }
  expect passage(sample_line, now, 1_000_000, item(1, 5_000, 10_000)) == window(53_000, 63_000)
  expect passage(sample_line, now, 500_000, item(1, 5_000, 10_000)) == window(58_000, 78_000)
}

test "a pulse covers the whole item, and is chosen no sooner than the lookahead" {
  expect shot(window(1_000, 11_000)) == :take_it(window(1_000, 11_000))
  expect shot(window(1_001, 11_000)) == :not_yet
}

test "the pulse for a very short or very long item is centered on it" {
  expect shot(window(1_000, 1_400)) == :take_it(window(200, 2_200))
  expect shot(window(0, 100_000)) == :not_yet
  expect shot(window(0, 100_000), now: 34_000) == :take_it(window(35_000, 65_000))
}

test "a long item is hit sooner if its middle is too near something protected" {
  expect shot(window(0, 100_000), close_by: 30_500) == :take_it(window(500, 30_500))
}

test "a pulse is cut short to be safe, but not below the shortest pulse" {
  expect shot(window(0, 10_000), close_by: 2_000) == :take_it(window(0, 2_000))
  expect shot(window(0, 10_000), close_by: 1_999) == :unsafe
}

test "a recovering valve takes what's left of the item, if that's enough" {
  expect shot(window(0, 10_000), ready_at: 8_000) == :not_yet
  expect shot(window(0, 10_000), now: 7_000, ready_at: 8_000) == :take_it(window(8_000, 10_000))
  expect shot(window(0, 10_000), ready_at: 8_001) == :recovering
}

test "a short item needs air for half of its passage" {
  expect shot(window(0, 1_000), now: 500) == :take_it(window(500, 2_500))
  expect shot(window(0, 1_000), now: 501) == :too_late
}

test "at its last chance, an item gets the latest shortest pulse, if that counts and the valve is ready" {
  (ready_at, close_by, expected) = each(
    (0, 2_500, Shot.take_it(window(500, 2_500))),
    (0, 3_050, Shot.take_it(window(1_000, 3_000))),
    (500, 2_500, Shot.take_it(window(500, 2_500))),
    (501, 2_500, Shot.not_yet),
    (0, 2_499, Shot.not_yet),
  )

  limits = Limits { now: 0, ready_at, close_by, is_last_chance: true }
  expect choose_shot(sample_line, window(1_500, 3_500), limits) == expected
}
