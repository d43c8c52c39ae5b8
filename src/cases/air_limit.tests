// Replays that are short of air.
import server/scenarios
import ../command { expect_replay, steady_ticks }

test "a pulse that doesn't fit is put off, or its item is missed for no_air" with scenarios {
  input = """
    eject 1 0 2000 10000 6000
    eject 2 4000 22000 20000 6000
    eject 3 1000 32000 6000 6000
    {steady_ticks(170, 260)}
    """
  lines = [
    "pulse valve=0 open=198000 close=208000 items=1",
    "pulse valve=2 open=208000 close=222000 items=2",
    "fired item=1 valves=1/1",
    "missed item=3 reason=no_air",
    "fired item=2 valves=1/1",
    "air peak=1 open_time=24000",
    "total pulses=2 fired=2 missed=1 exposed=0",
  ]

  expect_replay(input, lines, `"max_open": 1`)
}

test "a pulse is cut short where it would stop fitting" with scenarios {
  input = """
    eject 1 3000 4000 20000 14000
    eject 2 9000 32000 20000 6000
    {steady_ticks(170, 260)}
    """
  lines = [
    "pulse valve=0 open=201000 close=207000 items=1",
    "pulse valve=1 open=201000 close=221000 items=1",
    "pulse valve=3 open=207000 close=227000 items=2",
    "fired item=1 valves=2/2",
    "fired item=2 valves=1/1",
    "air peak=2 open_time=46000",
    "total pulses=3 fired=2 missed=0 exposed=0",
  ]

  expect_replay(input, lines, `"max_open": 2`)
}

test "a merge isn't made unless the whole lengthened pulse fits" with scenarios {
  input = """
    eject 1 3000 6000 3000 12000
    eject 2 9000 32000 20000 6000
    eject 3 8000 1000 13000 4000
    eject 4 10000 22000 6000 6000
    {steady_ticks(170, 260)}
    """
  lines = [
    "pulse valve=0 open=201000 close=204000 items=1",
    "pulse valve=1 open=201000 close=204000 items=1",
    "pulse valve=2 open=208000 close=214000 items=4",
    "pulse valve=3 open=207000 close=227000 items=2",
    "pulse valve=0 open=214000 close=219000 items=3",
    "fired item=1 valves=2/2",
    "fired item=4 valves=1/1",
    "fired item=3 valves=1/1",
    "fired item=2 valves=1/1",
    "air peak=2 open_time=37000",
    "total pulses=5 fired=4 missed=0 exposed=0",
  ]

  expect_replay(input, lines, `"max_open": 2`)
}

test "the valves nearest to a wide item's middle get the air" with scenarios {
  input = """
    eject 1 0 1000 20000 38000
    {steady_ticks(170, 260)}
    """
  lines = [
    "pulse valve=1 open=198000 close=218000 items=1",
    "pulse valve=2 open=198000 close=218000 items=1",
    "fired item=1 valves=2/4",
    "air peak=2 open_time=40000",
    "total pulses=2 fired=1 missed=0 exposed=0",
  ]

  expect_replay(input, lines, `"max_open": 2`)
}

test "an item's first pulse beats another's extra one" with scenarios {
  input = """
    eject 1 0 1000 20000 28000
    eject 2 1000 32000 8000 6000
    {steady_ticks(170, 260)}
    """
  lines = [
    "pulse valve=1 open=198000 close=218000 items=1",
    "pulse valve=3 open=199000 close=207000 items=2",
    "pulse valve=0 open=207000 close=218000 items=1",
    "fired item=2 valves=1/1",
    "fired item=1 valves=2/3",
    "air peak=2 open_time=39000",
    "total pulses=3 fired=2 missed=0 exposed=0",
  ]

  expect_replay(input, lines, `"max_open": 2`)
}

test "the reserve is kept from extra pulses" with scenarios {
  input = """
    eject 1 0 1000 25000 28000
    eject 2 10000 32000 10000 6000
    {steady_ticks(170, 260)}
    """
  lines = [
    "pulse valve=0 open=198000 close=223000 items=1",
    "pulse valve=1 open=198000 close=223000 items=1",
    "pulse valve=3 open=208000 close=218000 items=2",
    "fired item=2 valves=1/1",
    "fired item=1 valves=2/3",
    "air peak=3 open_time=60000",
    "total pulses=3 fired=2 missed=0 exposed=0",
  ]

  expect_replay(input, lines, `"max_open": 3, "reserve": 1`)
}

test "no_air stays the reason for a miss when a protected item follows it" with scenarios {
  input = """
    eject 1 0 2000 10000 6000
    eject 2 1000 22000 12000 6000
    protect 3 13000 22000 10000 6000
    {steady_ticks(170, 260)}
    """
  lines = [
    "pulse valve=0 open=198000 close=208000 items=1",
    "fired item=1 valves=1/1",
    "missed item=2 reason=no_air",
    "air peak=1 open_time=10000",
    "total pulses=1 fired=1 missed=1 exposed=0",
  ]

  expect_replay(input, lines, `"max_open": 1`)
}
