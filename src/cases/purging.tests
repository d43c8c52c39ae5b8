// Replays with purges.
import server/scenarios
import ../command { expect_replay, steady_ticks }

test "a purge opens at the next tick" with scenarios {
  expect_replay("{steady_ticks(160, 170)}purge 2\n{steady_ticks(180, 200)}", [
    "pulse valve=2 open=180000 close=182000 items=",
    "total pulses=1 fired=0 missed=0 exposed=0",
  ])
}

test "a purge works at the first tick, and on a stopped belt" with scenarios {
  input = """
    purge 3
    purge 0
    tick 0 0
    tick 10000 0
    tick 20000 0
    purge 1 # the belt is stopped
    tick 30000 0
    tick 40000 0
    """
  expect_replay(input, [
    "pulse valve=0 open=0 close=2000 items=",
    "pulse valve=3 open=0 close=2000 items=",
    "pulse valve=1 open=30000 close=32000 items=",
    "total pulses=3 fired=0 missed=0 exposed=0",
  ])
}

test "asking again only gives another purge once the first has been handed out" with scenarios {
  input = """
    eject 1 0 2000 10000 6000
    {steady_ticks(100, 110)}
    purge 0
    purge 0
    {steady_ticks(120, 140)}
    purge 0
    {steady_ticks(150, 260)}
    """
  expect_replay(input, [
    "pulse valve=0 open=120000 close=122000 items=",
    "pulse valve=0 open=150000 close=152000 items=",
    "pulse valve=0 open=198000 close=208000 items=1",
    "fired item=1 valves=1/1",
    "total pulses=3 fired=1 missed=0 exposed=0",
  ])
}

test "a belt that has rolled back is purged once it has stood for the speed_window" with scenarios {
  input = """
    tick 0 1000
    tick 10000 1100
    tick 20000 1150
    tick 30000 1149
    purge 0
    tick 39999 1149
    tick 40000 1149
    tick 41000 1149
    tick 50000 1149
    tick 60000 1150
    purge 1
    tick 70000 1150
    tick 60000000 1150
    """
  expect_replay(input, [
    "pulse valve=0 open=40000 close=42000 items=",
    "pulse valve=1 open=70000 close=72000 items=",
    "total pulses=2 fired=0 missed=0 exposed=0",
  ])
}

test "a purge waits for a protected item that has rolled back under its valve" with scenarios {
  input = """
    protect 1 0 2000 10000 6000
    tick 200000 2000
    tick 210000 2100
    tick 220000 2150
    tick 230000 2090
    purge 0
    purge 2
    tick 240000 2090
    tick 60000000 2090
    """
  expect_replay(input, [
    "pulse valve=2 open=240000 close=242000 items=",
    "unpurged valve=0",
    "total pulses=1 fired=0 missed=0 exposed=0",
  ])
}
