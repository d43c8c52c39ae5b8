import server/scenarios { CommandResult, run_command, write_file }
import ./command {
  events_file, expect_bad_event, expect_bad_settings, expect_replay, line_with, steady_ticks,
  with_tool,
}

test "the example is replayed from a file or from standard input" with scenarios {
  expected = """
    pulse valve=0 open=198000 close=222000 items=1,2
    fired item=1 valves=1/1
    missed item=4 reason=protected by=3
    fired item=2 valves=1/1
    missed item=5 reason=recovering
    total pulses=1 fired=2 missed=2 exposed=0

    """
  with_tool(() => {
    expect run_command("line.json events.txt") == CommandResult { stdout: expected }
    expect run_command("line.json", input: events_file) == CommandResult { stdout: expected }
    expect run_command("line.json -", input: events_file) == CommandResult { stdout: expected }
  })
}

test "a protected item that comes too late is reported" with scenarios {
  input = "eject 1 0 0 9000 9000\ntick 0 1800\ntick 10000 1900\nprotect 2 5000 0 9000 9000\n"
  expect_replay(input, [
    "pulse valve=0 open=18000 close=27000 items=1",
    "exposed item=2",
    "fired item=1 valves=1/1",
    "total pulses=1 fired=1 missed=0 exposed=1",
  ])
}

test "a belt that goes too fast is reported once each time" with scenarios {
  input = "tick 0 0\ntick 10000 200\ntick 20000 400\ntick 30000 500\ntick 40000 700\n"
  expect_replay(input, [
    "too_fast time=10000",
    "too_fast time=40000",
    "total pulses=0 fired=0 missed=0 exposed=0",
  ])
}

test "a belt that rolls a protected item back into the air is reported" with scenarios {
  // Item 2 has just cleared the jets when the pulse is planned, and is back under them at 20 ms.
  input = """
    eject 1 0 0 20000 9000
    protect 2 -7000 0 5000 9000
    tick 0 1900
    tick 10000 2000
    tick 20000 1960
    tick 25000 1950
    """
  expect_replay(input, [
    "pulse valve=0 open=10000 close=28000 items=1",
    "rolled_back time=20000",
    "fired item=1 valves=1/1",
    "total pulses=1 fired=1 missed=0 exposed=0",
  ])
}

test "a lurch that takes a protected item into the air is reported" with scenarios {
  // The belt runs at 1.5 m/s for 7 ms, but its average over the speed_window is below max_speed.
  input = """
    eject 1 0 0 10000 9000
    protect 2 10000 0 5000 9000
    tick 7000 1985
    tick 10000 2000
    tick 17000 2105
    """
  expect_replay(input, [
    "pulse valve=0 open=10000 close=15119 items=1",
    "too_fast time=17000",
    "fired item=1 valves=1/1",
    "total pulses=1 fired=1 missed=0 exposed=0",
  ])
}

test "an item that another's pulse blows off is fired on, though the belt speeds up"
    with scenarios {
  var input = "eject 1 0 1000 23000 3000\neject 2 4000 6000 30000 3000\n{steady_ticks(160, 190)}"
  for step in 1..=7 {
    input.add("tick {190_000 + step * 10_000} {1_900 + step * 120}\n")
  }

  expect_replay(input, [
    "pulse valve=0 open=198000 close=221000 items=1,2",
    "fired item=1 valves=1/1",
    "fired item=2 valves=1/1",
    "total pulses=1 fired=2 missed=0 exposed=0",
  ])
}

test "an item that another's pulse blows off is fired on, with a 1 mm encoder" with scenarios {
  var input = "eject 1 0 1000 28000 3000\neject 2 4000 6000 31000 3000\n"
  for ms in 200..=310 by 10 { input.add("tick {ms * 1_000} {ms * 85 / 100}\n") }
  lines = [
    "pulse valve=0 open=236750 close=266750 items=1,2",
    "fired item=1 valves=1/1",
    "fired item=2 valves=1/1",
    "total pulses=1 fired=2 missed=0 exposed=0",
  ]

  expect_replay(input, lines, `"nanometers_per_count": 1000000`)
}

test "an item that's caught by one pulse and then gets its own is named in both" with scenarios {
  input = "eject 1 0 1000 20000 3000\neject 2 10000 6000 120000 3000\n{steady_ticks(160, 350)}"
  expect_replay(input, [
    "pulse valve=0 open=198000 close=218000 items=1,2",
    "fired item=1 valves=1/1",
    "pulse valve=0 open=253000 close=283000 items=2",
    "fired item=2 valves=1/1",
    "total pulses=2 fired=2 missed=0 exposed=0",
  ])
}

test "of two pulses that could open at once, that of the item farther ahead wins" with scenarios {
  // Items 2 and 3 both wait for the valve to recover. Item 2 is ahead, but is detected last.
  detected_at = each(160, 190)
  input = """
    eject 1 0 1000 20000 3000
    eject 3 23000 6000 38000 3000
    {steady_ticks(160, detected_at - 10)}
    eject 2 22000 1000 11000 3000
    {steady_ticks(detected_at, 280)}
    """
  expect_replay(input, [
    "pulse valve=0 open=198000 close=218000 items=1",
    "pulse valve=0 open=226000 close=255000 items={if detected_at == 160 { "2,3" } else { "3,2" }}",
    "fired item=1 valves=1/1",
    "fired item=2 valves=1/1",
    "fired item=3 valves=1/1",
    "total pulses=2 fired=3 missed=0 exposed=0",
  ])
}

test "after a rollback, an item is timed from where the belt turned around" with scenarios {
  input = """
    eject 1 0 2000 10000 6000
    {steady_ticks(160, 180)}
    tick 190000 1860
    tick 192000 1855
    tick 196000 1895
    tick 206000 1995
    tick 216000 2095
    tick 226000 2195
    """
  expect_replay(input, [
    "pulse valve=0 open=204500 close=214500 items=1",
    "fired item=1 valves=1/1",
    "total pulses=1 fired=1 missed=0 exposed=0",
  ])
}

test "a protected item isn't blamed once a later pulse is shown to have missed" with scenarios {
  input = """
    protect 1 -10000 2000 6000 6000
    eject 2 0 2000 2000 6000
    {steady_ticks(160, 180)}
    tick 190000 1920
    tick 200000 1940
    tick 210000 1960
    tick 220000 1980
    tick 230000 2100
    tick 240000 2220
    """
  expect_replay(input, [
    "pulse valve=0 open=228000 close=238000 items=2",
    "missed item=2 reason=speed_change",
    "total pulses=1 fired=0 missed=1 exposed=0",
  ])
}

test "with a max_open, the replay says how much air it used" with scenarios {
  // Valve 1 opens just as valve 0 closes, and the events end before that.
  input = """
    eject 1 0 2000 2000 6000
    eject 2 2000 12000 5000 6000
    eject 3 1000 22000 20000 6000
    {steady_ticks(180, 190)}
    """
  lines = [
    "pulse valve=0 open=198000 close=200000 items=1",
    "pulse valve=1 open=200000 close=205000 items=2",
    "pulse valve=2 open=199000 close=219000 items=3",
    "fired item=1 valves=1/1",
    "fired item=2 valves=1/1",
    "fired item=3 valves=1/1",
    "air peak=2 open_time=27000",
    "total pulses=3 fired=3 missed=0 exposed=0",
  ]

  expect_replay(input, lines, `"max_open": 100000`)
}

test "a replay without a pulse used no air" with scenarios {
  lines = ["air peak=0 open_time=0", "total pulses=0 fired=0 missed=0 exposed=0"]
  expect_replay("", lines, `"max_open": 1`)
}

test "a pulse that doesn't fit is put off, or its item is missed for no_air" with scenarios {
  input = """
    eject 1 0 2000 10000 6000
    eject 2 4000 22000 20000 6000
    eject 3 1000 32000 6000 6000
    {steady_ticks(170, 260)}
    """
  lines = [
    "pulse valve=0 open=198000 close=208000 items=1",
    "pulse valve=2 open=208000 close=222000 items=2",
    "fired item=1 valves=1/1",
    "missed item=3 reason=no_air",
    "fired item=2 valves=1/1",
    "air peak=1 open_time=24000",
    "total pulses=2 fired=2 missed=1 exposed=0",
  ]

  expect_replay(input, lines, `"max_open": 1`)
}

test "the valves nearest to a wide item's middle get the air" with scenarios {
  input = """
    eject 1 0 1000 20000 38000
    {steady_ticks(170, 260)}
    """
  lines = [
    "pulse valve=1 open=198000 close=218000 items=1",
    "pulse valve=2 open=198000 close=218000 items=1",
    "fired item=1 valves=2/4",
    "air peak=2 open_time=40000",
    "total pulses=2 fired=1 missed=0 exposed=0",
  ]

  expect_replay(input, lines, `"max_open": 2`)
}

test "an item's first pulse beats another's extra one" with scenarios {
  input = """
    eject 1 0 1000 20000 28000
    eject 2 1000 32000 8000 6000
    {steady_ticks(170, 260)}
    """
  lines = [
    "pulse valve=1 open=198000 close=218000 items=1",
    "pulse valve=3 open=199000 close=207000 items=2",
    "pulse valve=0 open=207000 close=218000 items=1",
    "fired item=2 valves=1/1",
    "fired item=1 valves=2/3",
    "air peak=2 open_time=39000",
    "total pulses=3 fired=2 missed=0 exposed=0",
  ]

  expect_replay(input, lines, `"max_open": 2`)
}

test "the reserve is kept from extra pulses" with scenarios {
  input = """
    eject 1 0 1000 25000 28000
    eject 2 10000 32000 10000 6000
    {steady_ticks(170, 260)}
    """
  lines = [
    "pulse valve=0 open=198000 close=223000 items=1",
    "pulse valve=1 open=198000 close=223000 items=1",
    "pulse valve=3 open=208000 close=218000 items=2",
    "fired item=2 valves=1/1",
    "fired item=1 valves=2/3",
    "air peak=3 open_time=60000",
    "total pulses=3 fired=2 missed=0 exposed=0",
  ]

  expect_replay(input, lines, `"max_open": 3, "reserve": 1`)
}

test "a pulse is cut short where it would stop fitting" with scenarios {
  input = """
    eject 1 3000 4000 20000 14000
    eject 2 9000 32000 20000 6000
    {steady_ticks(170, 260)}
    """
  lines = [
    "pulse valve=0 open=201000 close=207000 items=1",
    "pulse valve=1 open=201000 close=221000 items=1",
    "pulse valve=3 open=207000 close=227000 items=2",
    "fired item=1 valves=2/2",
    "fired item=2 valves=1/1",
    "air peak=2 open_time=46000",
    "total pulses=3 fired=2 missed=0 exposed=0",
  ]

  expect_replay(input, lines, `"max_open": 2`)
}

test "a merge isn't made unless the whole lengthened pulse fits" with scenarios {
  input = """
    eject 1 3000 6000 3000 12000
    eject 2 9000 32000 20000 6000
    eject 3 8000 1000 13000 4000
    eject 4 10000 22000 6000 6000
    {steady_ticks(170, 260)}
    """
  lines = [
    "pulse valve=0 open=201000 close=204000 items=1",
    "pulse valve=1 open=201000 close=204000 items=1",
    "pulse valve=2 open=208000 close=214000 items=4",
    "pulse valve=3 open=207000 close=227000 items=2",
    "pulse valve=0 open=214000 close=219000 items=3",
    "fired item=1 valves=2/2",
    "fired item=4 valves=1/1",
    "fired item=3 valves=1/1",
    "fired item=2 valves=1/1",
    "air peak=2 open_time=37000",
    "total pulses=5 fired=4 missed=0 exposed=0",
  ]

  expect_replay(input, lines, `"max_open": 2`)
}

test "no_air stays the reason for a miss when a protected item follows it" with scenarios {
  input = """
    eject 1 0 2000 10000 6000
    eject 2 1000 22000 12000 6000
    protect 3 13000 22000 10000 6000
    {steady_ticks(170, 260)}
    """
  lines = [
    "pulse valve=0 open=198000 close=208000 items=1",
    "fired item=1 valves=1/1",
    "missed item=2 reason=no_air",
    "air peak=1 open_time=10000",
    "total pulses=1 fired=1 missed=1 exposed=0",
  ]

  expect_replay(input, lines, `"max_open": 1`)
}

test "a purge opens at the next tick" with scenarios {
  expect_replay("{steady_ticks(160, 170)}purge 2\n{steady_ticks(180, 200)}", [
    "pulse valve=2 open=180000 close=182000 items=",
    "total pulses=1 fired=0 missed=0 exposed=0",
  ])
}

test "a purge works at the first tick, and on a stopped belt" with scenarios {
  input = """
    purge 3
    purge 0
    tick 0 0
    tick 10000 0
    tick 20000 0
    purge 1 # the belt is stopped
    tick 30000 0
    tick 40000 0
    """
  expect_replay(input, [
    "pulse valve=0 open=0 close=2000 items=",
    "pulse valve=3 open=0 close=2000 items=",
    "pulse valve=1 open=30000 close=32000 items=",
    "total pulses=3 fired=0 missed=0 exposed=0",
  ])
}

test "purges are printed among the tick's pulses, and count in the air line" with scenarios {
  input = """
    eject 1 0 12000 10000 6000
    {steady_ticks(170, 180)}
    purge 3
    purge 0
    {steady_ticks(190, 260)}
    """
  lines = [
    "pulse valve=0 open=190000 close=192000 items=",
    "pulse valve=1 open=198000 close=208000 items=1",
    "pulse valve=3 open=190000 close=192000 items=",
    "fired item=1 valves=1/1",
    "air peak=2 open_time=14000",
    "total pulses=3 fired=1 missed=0 exposed=0",
  ]

  expect_replay(input, lines, `"max_open": 4`)
}

test "asking again only gives another purge once the first has been handed out" with scenarios {
  input = """
    eject 1 0 2000 10000 6000
    {steady_ticks(100, 110)}
    purge 0
    purge 0
    {steady_ticks(120, 140)}
    purge 0
    {steady_ticks(150, 260)}
    """
  expect_replay(input, [
    "pulse valve=0 open=120000 close=122000 items=",
    "pulse valve=0 open=150000 close=152000 items=",
    "pulse valve=0 open=198000 close=208000 items=1",
    "fired item=1 valves=1/1",
    "total pulses=3 fired=1 missed=0 exposed=0",
  ])
}

test "purges that are still waiting come between the last reports and the air line" with scenarios {
  input = "eject 7 0 2000 10000 6000\n{steady_ticks(0, 10)}purge 3\npurge 1\npurge 3\n"
  lines = [
    "missed item=7 reason=unfinished",
    "unpurged valve=1",
    "unpurged valve=3",
    "air peak=0 open_time=0",
    "total pulses=0 fired=0 missed=1 exposed=0",
  ]

  expect_replay(input, lines, `"max_open": 4`)
}

test "a valve that isn't in the row is a bad event, and earlier purges are reported"
    with scenarios {
  valve = each(4, -1)
  lines = ["unpurged valve=3", "total pulses=0 fired=0 missed=0 exposed=0"]
  expect_bad_event("purge 3\npurge {valve}\ntick 0 0\n", lines, "line 2: there's no valve {valve}")
}

test "a purge with an extra field is a bad event" with scenarios {
  input = "purge 1\ntick 0 0\npurge 1 2000\ntick 50000 0\n"
  lines = ["pulse valve=1 open=0 close=2000 items=", "total pulses=1 fired=0 missed=0 exposed=0"]
  expect_bad_event(input, lines, "line 3: expected VALVE")
}

test "air stays off a protected item that's nearly a step behind its FRONT" with scenarios {
  // Item 1 really passed the camera at 2,400, so it's still at the jets at 840 ms.
  input = """
    protect 1 0 2000 8900 16000
    eject 2 10000 2000 6000 6000
    tick 820000 82
    tick 830000 83
    purge 1
    tick 840000 84
    tick 850000 85
    tick 860000 86
    tick 870000 87
    """
  lines = [
    "pulse valve=0 open=850000 close=862000 items=2",
    "pulse valve=1 open=850000 close=852000 items=",
    "fired item=2 valves=1/1",
    "total pulses=2 fired=1 missed=0 exposed=0",
  ]

  expect_replay(input, lines, `"nanometers_per_count": 2500000`)
}

test "with pulses of one length, an item gets one before a count can rule it out" with scenarios {
  input = """
    eject 1 0 2000 40000 6000
    protect 2 15000 8500 30000 6000
    tick 198800 1988
    tick 208800 2088
    tick 208850 2088
    tick 208900 2089
    tick 208950 2089
    tick 209000 2090
    tick 250000 2500
    """
  lines = [
    "pulse valve=0 open=208850 close=210850 items=1",
    "fired item=1 valves=1/1",
    "total pulses=1 fired=1 missed=0 exposed=0",
  ]

  expect_replay(input, lines, `"max_pulse": 2000, "lookahead": 50`)
}

test "a short item gets a slightly early pulse if its own wouldn't be safe" with scenarios {
  input = """
    eject 1 0 2000 2000 6000
    protect 2 4000 2000 10000 6000
    tick 187800 1878
    tick 197800 1978
    tick 207800 2078
    """
  expect_replay(input, [
    "pulse valve=0 open=197879 close=199879 items=1",
    "fired item=1 valves=1/1",
    "total pulses=1 fired=1 missed=0 exposed=0",
  ])
}

test "a belt that has rolled back is purged once it has stood for the speed_window" with scenarios {
  input = """
    tick 0 1000
    tick 10000 1100
    tick 20000 1150
    tick 30000 1149
    purge 0
    tick 39999 1149
    tick 40000 1149
    tick 41000 1149
    tick 50000 1149
    tick 60000 1150
    purge 1
    tick 70000 1150
    tick 60000000 1150
    """
  expect_replay(input, [
    "pulse valve=0 open=40000 close=42000 items=",
    "pulse valve=1 open=70000 close=72000 items=",
    "total pulses=2 fired=0 missed=0 exposed=0",
  ])
}

test "a purge waits for a protected item that has rolled back under its valve" with scenarios {
  input = """
    protect 1 0 2000 10000 6000
    tick 200000 2000
    tick 210000 2100
    tick 220000 2150
    tick 230000 2090
    purge 0
    purge 2
    tick 240000 2090
    tick 60000000 2090
    """
  expect_replay(input, [
    "pulse valve=2 open=240000 close=242000 items=",
    "unpurged valve=0",
    "total pulses=1 fired=0 missed=0 exposed=0",
  ])
}

test "a late item's pulse goes ahead of one that its valve has been given" with scenarios {
  input = """
    eject 2 40000 2000 5000 6000
    tick 180000 1800
    tick 190000 1900
    eject 1 20000 2000 15000 6000
    tick 200000 2000
    tick 210000 2100
    tick 220000 2200
    tick 230000 2300
    tick 240000 2400
    tick 250000 2500
    """
  lines = [
    "pulse valve=0 open=238000 close=243000 items=2",
    "pulse valve=0 open=218000 close=230000 items=1",
    "fired item=1 valves=1/1",
    "fired item=2 valves=1/1",
    "total pulses=2 fired=2 missed=0 exposed=0",
  ]

  expect_replay(input, lines, `"lookahead": 50000`)
}

test "after a pause, an item's second pulse goes ahead of another's first" with scenarios {
  input = """
    eject 1 0 2000 5000 6000
    eject 2 40000 2000 5000 6000
    {steady_ticks(180, 190)}
    tick 205000 1900
    tick 215000 2000
    tick 225000 2100
    """
  lines = [
    "pulse valve=0 open=198000 close=203000 items=1",
    "pulse valve=0 open=238000 close=243000 items=2",
    "pulse valve=0 open=215000 close=218000 items=1",
    "pulse valve=0 open=253000 close=258000 items=2",
    "fired item=1 valves=1/1",
    "fired item=2 valves=1/1",
    "total pulses=4 fired=2 missed=0 exposed=0",
  ]

  expect_replay(input, lines, `"lookahead": 50000`)
}

test "an item that's past the jets when it's reported after the last tick was detected late"
    with scenarios {
  input = """
    tick 0 0
    tick 300000 3000
    eject 1 0 2000 10000 6000
    eject 2 95000 2000 10000 6000
    """
  expect_replay(input, [
    "missed item=1 reason=detected_late",
    "missed item=2 reason=unfinished",
    "total pulses=0 fired=0 missed=2 exposed=0",
  ])
}

test "a bad max_open is refused by name" with scenarios {
  expect_bad_settings("\"max_open\": {each("0", "-1", "100001", "1.5", "null", `"2"`)}", "max_open")
}

test "a reserve is refused by name unless it's 0, or has a max_open above it" with scenarios {
  settings = each(
    `"max_open": 2, "reserve": 2`,
    `"max_open": 2, "reserve": 3`,
    `"max_open": 2, "reserve": -1`,
    `"reserve": 1`,
  )

  expect_bad_settings(settings, "reserve")
}

test "a reserve of 0 needs no max_open" with scenarios {
  expect_replay("", ["total pulses=0 fired=0 missed=0 exposed=0"], `"reserve": 0`)
}

// The item reaches the jets when the count is 2,000.
table Miss      | events: Str {
  out_of_reach  | "eject 1 0 40000 9000 9000"
  detected_late | "tick 0 3000\neject 1 0 0 9000 9000\ntick 10000 3100"
  too_fast      | "eject 1 0 0 9000 9000\ntick 0 1800\ntick 10000 2100"
  tick_gap      | "eject 1 0 0 9000 9000\ntick 0 0\ntick 300000 3000"
  speed_change  | "eject 1 0 0 1000 9000\ntick 0 1900\ntick 10000 1900\ntick 20000 2020"
  unfinished    | "eject 1 0 0 9000 9000"
}

test "each fault in reach or timing is printed by its name" with scenarios {
  miss = each(Miss.all)
  with_tool(() => {
    lines = run_command("line.json", input: miss.events).stdout.lines()
    expect lines.last_items(2)
      == ["missed item=1 reason={miss.name}", "total pulses=0 fired=0 missed=1 exposed=0"]
  })
}

table Mistake | event: Str         | message: Str {
  unknown     | "keep 2"           | "expected tick, eject, protect or purge"
  early       | "tick 4 0"         | "the tick is earlier than the one before"
  duplicate   | "eject 1 50 0 9 9" | "item 1 is already waiting to be ejected"
}

test "a bad event ends the replay, and earlier items are still reported" with scenarios {
  mistake = each(Mistake.all)
  input = "tick 5 0\neject 1 0 0 9 9\n{mistake.event}\neject 3 0 0 9 9\n"
  lines = ["missed item=1 reason=unfinished", "total pulses=0 fired=0 missed=1 exposed=0"]
  expect_bad_event(input, lines, "line 3: {mistake.message}")
}

test "a carriage return inside a line is a bad event, even in a comment" with scenarios {
  input = "# a stone\r\neject 1 0 2000 20000 6000\r\n"
    + "# a good nut\rprotect 2 5000 8000 10000 6000\n{steady_ticks(180, 190)}"
  lines = ["missed item=1 reason=unfinished", "total pulses=0 fired=0 missed=1 exposed=0"]
  expect_bad_event(input, lines, "line 3: a carriage return may only come at the end of a line")
}

test "a file whose lines end in carriage returns alone is refused" with scenarios {
  input = events_file.utf8_lossy().replace("\n", "\r")
  lines = ["total pulses=0 fired=0 missed=0 exposed=0"]
  expect_bad_event(input, lines, "line 1: a carriage return may only come at the end of a line")
}

test "the example reads the same with CRLF line ends and a byte-order mark" with scenarios {
  input = concat(["\u{feff}", events_file.replace("\n", "\r\n")])
  with_tool(() => {
    expect run_command("line.json", input: input) == run_command("line.json events.txt")
  })
}

table FileLine | text: Str {
  blank        | ""
  comment      | "# a note"
  item         | "eject 1 0 40000 9 9"
  noted_item   | "eject 1 0 40000 9 9 # a stone"
}

table LineEnd | text: Str {
  lf          | "\n"
  crlf        | "\r\n"
  cr          | "\r"
}

test "however its lines end, each event is replayed, or the replay stops at a bad line" (
  lines: List<(FileLine, LineEnd)>,
) with scenarios {
  var input = ""
  for (line, end) in lines { input.add(line.text + end.text) }

  // The items are out of reach, so each one that's read is reported at once.
  var items = 0, line_number = 1, is_refused = false
  for text in input.split('\n') {
    is_refused = text.find('\r') is some(at) and at < text.size - 1
    if is_refused { break }
    items += text.count("eject")
    line_number += 1
  }

  with_tool(() => {
    result = run_command("line.json", input: input)
    expect result.stdout.ends_with("missed={items} exposed=0\n")
    expect result.exit_code == if is_refused { 1 } else { 0 }
    expect result.stderr.starts_with("replay: line {line_number}: ") == is_refused
  })
}

test "a misspelled setting is refused by name" with scenarios {
  expect_bad_settings(`"recover": 8000`, "recover", without: `"recovery"`)
}

test "a line that can't work is refused" with scenarios {
  (settings, words) = each(
    (`"valves": 0`, "must be 1 to 100000"),
    (`"max_pulse": 1999`, "min_pulse is above max_pulse"),
    (`"camera_to_jets": 60000`, "camera_to_jets leaves no room"),
    (`"camera_to_jets": 68601`, "camera_to_jets leaves no room"),
  )

  expect_bad_settings(settings, words)
}

test "the jets may be just as near the camera as the shortest pulse allows" with scenarios {
  with_tool(() => {
    write_file("line.json", line_with(`"camera_to_jets": 68602`))
    expect run_command("line.json events.txt").exit_code == 0
  })
}

test "a recovery of 0 is refused, since it lets pulses run together" with scenarios {
  expect_bad_settings(`"recovery": 0`, "recovery")
}

test "a recovery of 1 keeps pulses apart" with scenarios {
  input = """
    eject 1 0 2000 30000 6000
    eject 2 30000 2000 30000 6000
    eject 3 60000 2000 30000 6000
    {steady_ticks(160, 310)}
    """
  lines = [
    "pulse valve=0 open=198000 close=228000 items=1",
    "pulse valve=0 open=228001 close=258000 items=2",
    "fired item=1 valves=1/1",
    "pulse valve=0 open=258001 close=288000 items=3",
    "fired item=2 valves=1/1",
    "fired item=3 valves=1/1",
    "total pulses=3 fired=3 missed=0 exposed=0",
  ]

  expect_replay(input, lines, `"recovery": 1`)
}

test "a missing file is named" with scenarios {
  with_tool(() => {
    expect run_command(each("x events.txt", "line.json x"))
      == CommandResult { exit_code: 2, stderr: "replay: \"x\": no such file or folder\n" }
  })
}
