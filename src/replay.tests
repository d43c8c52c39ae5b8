// What the replay prints. The cases of each rule are in cases/.
import server/scenarios { run_command }
import ./command { expect_replay, steady_ticks, with_tool }

// The item reaches the jets when the count is 2,000.
table Miss      | events: Str {
  out_of_reach  | "eject 1 0 40000 9000 9000"
  detected_late | "tick 0 3000\neject 1 0 0 9000 9000\ntick 10000 3100"
  too_fast      | "eject 1 0 0 9000 9000\ntick 0 1800\ntick 10000 2100"
  tick_gap      | "eject 1 0 0 9000 9000\ntick 0 0\ntick 300000 3000"
  speed_change  | "eject 1 0 0 1000 9000\ntick 0 1900\ntick 10000 1900\ntick 20000 2020"
  unfinished    | "eject 1 0 0 9000 9000"
}

// Reasons

test "each fault in reach or timing is printed by its name" with scenarios {
  miss = each(Miss.all)
  with_tool(() => {
    lines = run_command("line.json", input: miss.events).stdout.lines()
    expect lines.last_items(2)
      == ["missed item=1 reason={miss.name}", "total pulses=0 fired=0 missed=1 exposed=0"]
  })
}

test "an item that only borders the row is out of reach, and its id is free again" with scenarios {
  input = """
    eject 1 0 40000 5000 6000
    eject 1 0 -6000 5000 6000
    eject 1 0 39999 5000 6000
    tick 180000 1800
    tick 190000 1900
    tick 200000 2000
    tick 210000 2100
    """
  expect_replay(input, [
    "missed item=1 reason=out_of_reach",
    "missed item=1 reason=out_of_reach",
    "pulse valve=3 open=198000 close=203000 items=1",
    "fired item=1 valves=1/1",
    "total pulses=1 fired=1 missed=2 exposed=0",
  ])
}

test "an item that passes in a gap between ticks is missed for that" with scenarios {
  input = """
    eject 1 0 2000 10000 6000
    tick 170000 1700
    tick 180000 1800
    tick 230000 2300
    """
  expect_replay(input, [
    "missed item=1 reason=tick_gap",
    "total pulses=0 fired=0 missed=1 exposed=0",
  ])
}

// This is the one stated exception to the rule that reasons are true.
test "a first tick that's sent twice gives speed_change for tick_gap" with scenarios {
  (repeat, reason) = each(("", "tick_gap"), ("tick 195000 1950", "speed_change"))
  expect_replay("eject 1 0 2000 3000 6000\ntick 195000 1950\n{repeat}\ntick 205000 2050\n", [
    "missed item=1 reason={reason}",
    "total pulses=0 fired=0 missed=1 exposed=0",
  ])
}

test "a protected item isn't blamed once a later pulse is shown to have missed" with scenarios {
  input = """
    protect 1 -10000 2000 6000 6000
    eject 2 0 2000 2000 6000
    {steady_ticks(160, 180)}
    tick 190000 1920
    tick 200000 1940
    tick 210000 1960
    tick 220000 1980
    tick 230000 2100
    tick 240000 2220
    """
  expect_replay(input, [
    "pulse valve=0 open=228000 close=238000 items=2",
    "missed item=2 reason=speed_change",
    "total pulses=1 fired=0 missed=1 exposed=0",
  ])
}

test "an item that's past the jets when it's reported after the last tick was detected late"
    with scenarios {
  input = """
    tick 0 0
    tick 300000 3000
    eject 1 0 2000 10000 6000
    eject 2 95000 2000 10000 6000
    """
  expect_replay(input, [
    "missed item=1 reason=detected_late",
    "missed item=2 reason=unfinished",
    "total pulses=0 fired=0 missed=2 exposed=0",
  ])
}

// Warnings

test "a protected item that comes too late is reported" with scenarios {
  input = "eject 1 0 0 9000 9000\ntick 0 1800\ntick 10000 1900\nprotect 2 5000 0 9000 9000\n"
  expect_replay(input, [
    "pulse valve=0 open=18000 close=27000 items=1",
    "exposed item=2",
    "fired item=1 valves=1/1",
    "total pulses=1 fired=1 missed=0 exposed=1",
  ])
}

test "only a late item that a pulse may hit is exposed" with scenarios {
  input = """
    eject 1 0 2000 10000 6000
    tick 180000 1800
    tick 190000 1900
    protect 2 5000 2000 5000 6000
    protect 3 5000 32000 5000 6000
    tick 200000 2000
    tick 210000 2100
    """
  expect_replay(input, [
    "pulse valve=0 open=198000 close=208000 items=1",
    "exposed item=2",
    "fired item=1 valves=1/1",
    "total pulses=1 fired=1 missed=0 exposed=1",
  ])
}

test "a belt that goes too fast is reported once each time" with scenarios {
  input = "tick 0 0\ntick 10000 200\ntick 20000 400\ntick 30000 500\ntick 40000 700\n"
  expect_replay(input, [
    "too_fast time=10000",
    "too_fast time=40000",
    "total pulses=0 fired=0 missed=0 exposed=0",
  ])
}

test "an item that passes while the belt is too fast is reported after the warning" with scenarios {
  input = """
    eject 1 0 2000 5000 6000
    tick 0 1700
    tick 10000 1900
    tick 20000 2100
    tick 30000 2200
    tick 40000 2400
    """
  expect_replay(input, [
    "too_fast time=10000",
    "missed item=1 reason=too_fast",
    "too_fast time=40000",
    "total pulses=0 fired=0 missed=1 exposed=0",
  ])
}

test "a belt that rolls a protected item back into the air is reported" with scenarios {
  // Item 2 has just cleared the jets when the pulse is planned, and is back under them at 20 ms.
  input = """
    eject 1 0 0 20000 9000
    protect 2 -7000 0 5000 9000
    tick 0 1900
    tick 10000 2000
    tick 20000 1960
    tick 25000 1950
    """
  expect_replay(input, [
    "pulse valve=0 open=10000 close=28000 items=1",
    "rolled_back time=20000",
    "fired item=1 valves=1/1",
    "total pulses=1 fired=1 missed=0 exposed=0",
  ])
}

test "a lurch that takes a protected item into the air is reported" with scenarios {
  // The belt runs at 1.5 m/s for 7 ms, but its average over the speed_window is below max_speed.
  input = """
    eject 1 0 0 10000 9000
    protect 2 10000 0 5000 9000
    tick 7000 1985
    tick 10000 2000
    tick 17000 2105
    """
  expect_replay(input, [
    "pulse valve=0 open=10000 close=15119 items=1",
    "too_fast time=17000",
    "fired item=1 valves=1/1",
    "total pulses=1 fired=1 missed=0 exposed=0",
  ])
}

// The air line, and purges

test "with a max_open, the replay says how much air it used" with scenarios {
  // Valve 1 opens just as valve 0 closes, and the events end before that.
  input = """
    eject 1 0 2000 2000 6000
    eject 2 2000 12000 5000 6000
    eject 3 1000 22000 20000 6000
    {steady_ticks(180, 190)}
    """
  lines = [
    "pulse valve=0 open=198000 close=200000 items=1",
    "pulse valve=1 open=200000 close=205000 items=2",
    "pulse valve=2 open=199000 close=219000 items=3",
    "fired item=1 valves=1/1",
    "fired item=2 valves=1/1",
    "fired item=3 valves=1/1",
    "air peak=2 open_time=27000",
    "total pulses=3 fired=3 missed=0 exposed=0",
  ]

  expect_replay(input, lines, `"max_open": 100000`)
}

test "a replay without a pulse used no air" with scenarios {
  lines = ["air peak=0 open_time=0", "total pulses=0 fired=0 missed=0 exposed=0"]
  expect_replay("", lines, `"max_open": 1`)
}

test "purges are printed among the tick's pulses, and count in the air line" with scenarios {
  input = """
    eject 1 0 12000 10000 6000
    {steady_ticks(170, 180)}
    purge 3
    purge 0
    {steady_ticks(190, 260)}
    """
  lines = [
    "pulse valve=0 open=190000 close=192000 items=",
    "pulse valve=1 open=198000 close=208000 items=1",
    "pulse valve=3 open=190000 close=192000 items=",
    "fired item=1 valves=1/1",
    "air peak=2 open_time=14000",
    "total pulses=3 fired=1 missed=0 exposed=0",
  ]

  expect_replay(input, lines, `"max_open": 4`)
}

test "purges that are still waiting come between the last reports and the air line" with scenarios {
  input = "eject 7 0 2000 10000 6000\n{steady_ticks(0, 10)}purge 3\npurge 1\npurge 3\n"
  lines = [
    "missed item=7 reason=unfinished",
    "unpurged valve=1",
    "unpurged valve=3",
    "air peak=0 open_time=0",
    "total pulses=0 fired=0 missed=1 exposed=0",
  ]

  expect_replay(input, lines, `"max_open": 4`)
}
