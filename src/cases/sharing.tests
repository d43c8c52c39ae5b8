// Replays in which items share a valve.
import server/scenarios
import ../command { expect_replay, steady_ticks }

test "a recovery of 1 keeps pulses apart" with scenarios {
  input = """
    eject 1 0 2000 30000 6000
    eject 2 30000 2000 30000 6000
    eject 3 60000 2000 30000 6000
    {steady_ticks(160, 310)}
    """
  lines = [
    "pulse valve=0 open=198000 close=228000 items=1",
    "pulse valve=0 open=228001 close=258000 items=2",
    "fired item=1 valves=1/1",
    "pulse valve=0 open=258001 close=288000 items=3",
    "fired item=2 valves=1/1",
    "fired item=3 valves=1/1",
    "total pulses=3 fired=3 missed=0 exposed=0",
  ]

  expect_replay(input, lines, `"recovery": 1`)
}

test "of two pulses that could open at once, that of the item farther ahead wins" with scenarios {
  // Items 2 and 3 both wait for the valve to recover. Item 2 is ahead, but is detected last.
  detected_at = each(160, 190)
  input = """
    eject 1 0 1000 20000 3000
    eject 3 23000 6000 38000 3000
    {steady_ticks(160, detected_at - 10)}
    eject 2 22000 1000 11000 3000
    {steady_ticks(detected_at, 280)}
    """
  expect_replay(input, [
    "pulse valve=0 open=198000 close=218000 items=1",
    "pulse valve=0 open=226000 close=255000 items={if detected_at == 160 { "2,3" } else { "3,2" }}",
    "fired item=1 valves=1/1",
    "fired item=2 valves=1/1",
    "fired item=3 valves=1/1",
    "total pulses=2 fired=3 missed=0 exposed=0",
  ])
}

test "an item that's caught by one pulse and then gets its own is named in both" with scenarios {
  input = "eject 1 0 1000 20000 3000\neject 2 10000 6000 120000 3000\n{steady_ticks(160, 350)}"
  expect_replay(input, [
    "pulse valve=0 open=198000 close=218000 items=1,2",
    "fired item=1 valves=1/1",
    "pulse valve=0 open=253000 close=283000 items=2",
    "fired item=2 valves=1/1",
    "total pulses=2 fired=2 missed=0 exposed=0",
  ])
}

test "an item that another's pulse blows off is fired on, though the belt speeds up"
    with scenarios {
  var input = "eject 1 0 1000 23000 3000\neject 2 4000 6000 30000 3000\n{steady_ticks(160, 190)}"
  for step in 1..=7 {
    input.add("tick {190_000 + step * 10_000} {1_900 + step * 120}\n")
  }

  expect_replay(input, [
    "pulse valve=0 open=198000 close=221000 items=1,2",
    "fired item=1 valves=1/1",
    "fired item=2 valves=1/1",
    "total pulses=1 fired=2 missed=0 exposed=0",
  ])
}

test "an item that another's pulse blows off is fired on, with a 1 mm encoder" with scenarios {
  var input = "eject 1 0 1000 28000 3000\neject 2 4000 6000 31000 3000\n"
  for ms in 200..=310 by 10 { input.add("tick {ms * 1_000} {ms * 85 / 100}\n") }
  lines = [
    "pulse valve=0 open=236750 close=266750 items=1,2",
    "fired item=1 valves=1/1",
    "fired item=2 valves=1/1",
    "total pulses=1 fired=2 missed=0 exposed=0",
  ]

  expect_replay(input, lines, `"nanometers_per_count": 1000000`)
}

test "a late item's pulse goes ahead of one that its valve has been given" with scenarios {
  input = """
    eject 2 40000 2000 5000 6000
    tick 180000 1800
    tick 190000 1900
    eject 1 20000 2000 15000 6000
    tick 200000 2000
    tick 210000 2100
    tick 220000 2200
    tick 230000 2300
    tick 240000 2400
    tick 250000 2500
    """
  lines = [
    "pulse valve=0 open=238000 close=243000 items=2",
    "pulse valve=0 open=218000 close=230000 items=1",
    "fired item=1 valves=1/1",
    "fired item=2 valves=1/1",
    "total pulses=2 fired=2 missed=0 exposed=0",
  ]

  expect_replay(input, lines, `"lookahead": 50000`)
}

test "an item goes ahead of a pulse even if it could have what's left after it" with scenarios {
  input = """
    eject 2 40000 2000 5000 6000
    tick 180000 1800
    tick 190000 1900
    eject 1 25000 2000 40000 6000
    tick 200000 2000
    tick 210000 2100
    tick 220000 2200
    tick 230000 2300
    tick 240000 2400
    tick 250000 2500
    tick 260000 2600
    tick 270000 2700
    """
  lines = [
    "pulse valve=0 open=238000 close=243000 items=2",
    "pulse valve=0 open=223000 close=230000 items=1",
    "fired item=1 valves=1/1",
    "fired item=2 valves=1/1",
    "total pulses=2 fired=2 missed=0 exposed=0",
  ]

  expect_replay(input, lines, `"lookahead": 50000`)
}

test "after a pause, an item's second pulse goes ahead of another's first" with scenarios {
  input = """
    eject 1 0 2000 5000 6000
    eject 2 40000 2000 5000 6000
    {steady_ticks(180, 190)}
    tick 205000 1900
    tick 215000 2000
    tick 225000 2100
    """
  lines = [
    "pulse valve=0 open=198000 close=203000 items=1",
    "pulse valve=0 open=238000 close=243000 items=2",
    "pulse valve=0 open=215000 close=218000 items=1",
    "pulse valve=0 open=253000 close=258000 items=2",
    "fired item=1 valves=1/1",
    "fired item=2 valves=1/1",
    "total pulses=4 fired=2 missed=0 exposed=0",
  ]

  expect_replay(input, lines, `"lookahead": 50000`)
}
