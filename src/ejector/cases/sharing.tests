// Items that share a valve: its recovery, merging, and which of them wins.
import ../samples { item }
import ./rig { seldom_ticked, steady }

test "a recovering valve fires late, or not at all" {
  first = item(1, 0, 30_000)
  expect steady([first, item(2, 31_000, 10_000)]).windows()
    == [(0, 198_000, 228_000), (0, 236_000, 239_000)]
  expect steady([first, item(2, 31_000, 8_000)]).outcomes() == [:fired(1, 1), :missed(:recovering)]
}

test "items that leave time to recover get their own pulses" {
  expect steady([item(1, 0, 5_000), item(2, 13_000, 5_000)]).windows()
    == [(0, 198_000, 203_000), (0, 211_000, 216_000)]
}

test "items that are closer than the recovery time share a pulse" {
  rig = steady([item(1, 0, 5_000), item(2, 12_999, 5_000), item(3, 25_000, 5_000)])
  expect rig.windows() == [(0, 198_000, 228_000)] and rig.pulses[0].items == [1, 2, 3]
  expect rig.outcomes() == [:fired(1, 1), :fired(1, 1), :fired(1, 1)]
}

test "pulses don't merge if the blast would be too long" {
  expect steady([item(1, 0, 15_000), item(2, 16_000, 14_001)]).windows()
    == [(0, 198_000, 213_000), (0, 221_000, 228_001)]
}

test "pulses don't merge across a protected item" {
  rig = steady([item(1, 0, 5_000), item(2, 12_000, 10_000)], [item(3, 8_000, 1_000)])
  expect rig.windows() == [(0, 198_000, 202_919), (0, 211_000, 220_000)]
}

test "of two pulses that are due at one tick, the earlier takes the later in" {
  rig = seldom_ticked([item(1, 3_000, 3_000), item(2, 7_500, 3_000)])
  expect rig.windows() == [(0, 201_000, 208_500)] and rig.pulses[0].items == [1, 2]
  expect rig.outcomes() == [:fired(1, 1), :fired(1, 1)]
}

test "the item whose pulse can open first wins, even if it's smaller and farther back" {
  // The long item's own pulse would be centered on it, and open at 206 ms.
  rig = seldom_ticked([item(1, 3_000, 40_000), item(2, 5_000, 2_000)])
  expect rig.windows() == [(0, 203_000, 205_000), (0, 213_000, 241_000)]
  expect rig.pulses.map(pulse => pulse.items) == [[1, 2], [1]]
}

test "an item within another's pulse shares it, and one that's only caught gets its own too" {
  rig = steady([item(1, 0, 20_000), item(2, 5_000, 5_000), item(3, 15_000, 25_000)])
  expect rig.windows() == [(0, 198_000, 218_000), (0, 226_000, 238_000)]
  expect rig.pulses.map(pulse => pulse.items) == [[1, 2, 3], [3]]
}

test "two long items that lie side by side share one pulse" {
  rig = steady([item(1, 0, 100_000, width: 3_000), item(2, 0, 100_000, side: 5_000, width: 3_000)])
  expect rig.windows() == [(0, 233_000, 263_000)] and rig.pulses[0].items == [1, 2]
}

test "an item that can't have its own pulse makes do with part of another's" {
  rig = steady([item(1, 0, 30_000), item(2, 25_000, 10_000)])
  expect rig.windows() == [(0, 198_000, 228_000)] and rig.pulses[0].items == [1, 2]
}

test "two items that lie side by side share a pulse that a protected item cuts short" {
  twins = [item(1, 0, 20_000, width: 3_000), item(2, 0, 20_000, side: 5_000, width: 3_000)]
  rig = steady(twins, [item(9, 14_000, 20_000, side: 10_500)])
  expect rig.outcomes() == [:fired(1, 1), :fired(1, 1)]
  expect rig.windows() == [(0, 198_000, 207_719)] and rig.pulses[0].items.sorted() == [1, 2]
}
