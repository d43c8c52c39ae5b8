// Replays that aim a pulse past a rollback or a protected item.
import server/scenarios
import ../command { expect_replay, steady_ticks }

test "after a rollback, an item is timed from where the belt turned around" with scenarios {
  input = """
    eject 1 0 2000 10000 6000
    {steady_ticks(160, 180)}
    tick 190000 1860
    tick 192000 1855
    tick 196000 1895
    tick 206000 1995
    tick 216000 2095
    tick 226000 2195
    """
  expect_replay(input, [
    "pulse valve=0 open=204500 close=214500 items=1",
    "fired item=1 valves=1/1",
    "total pulses=1 fired=1 missed=0 exposed=0",
  ])
}

test "an item that rolls back short of its pulse gets another" with scenarios {
  input = """
    eject 1 0 2000 10000 6000
    tick 180000 1800
    tick 190000 1900
    tick 200000 1890
    tick 210000 1890
    tick 220000 1990
    tick 230000 2090
    tick 240000 2190
    """
  expect_replay(input, [
    "pulse valve=0 open=198000 close=208000 items=1",
    "rolled_back time=200000",
    "pulse valve=0 open=220000 close=229000 items=1",
    "fired item=1 valves=1/1",
    "total pulses=2 fired=1 missed=0 exposed=0",
  ])
}

test "a protected item holds back just the lanes within its clearance" with scenarios {
  input = """
    eject 1 0 2000 10000 6000
    protect 2 -5000 10999 20000 8001
    eject 3 0 22000 10000 6000
    tick 180000 1800
    tick 190000 1900
    tick 200000 2000
    tick 210000 2100
    tick 220000 2200
    """
  expect_replay(input, [
    "pulse valve=2 open=198000 close=208000 items=3",
    "fired item=3 valves=1/1",
    "missed item=1 reason=protected by=2",
    "total pulses=1 fired=1 missed=1 exposed=0",
  ])
}

test "air stays off a protected item that's nearly a step behind its FRONT" with scenarios {
  // Item 1 really passed the camera at 2,400, so it's still at the jets at 840 ms.
  input = """
    protect 1 0 2000 8900 16000
    eject 2 10000 2000 6000 6000
    tick 820000 82
    tick 830000 83
    purge 1
    tick 840000 84
    tick 850000 85
    tick 860000 86
    tick 870000 87
    """
  lines = [
    "pulse valve=0 open=850000 close=862000 items=2",
    "pulse valve=1 open=850000 close=852000 items=",
    "fired item=2 valves=1/1",
    "total pulses=2 fired=1 missed=0 exposed=0",
  ]

  expect_replay(input, lines, `"nanometers_per_count": 2500000`)
}

test "with pulses of one length, an item gets one before a count can rule it out" with scenarios {
  input = """
    eject 1 0 2000 40000 6000
    protect 2 15000 8500 30000 6000
    tick 198800 1988
    tick 208800 2088
    tick 208850 2088
    tick 208900 2089
    tick 208950 2089
    tick 209000 2090
    tick 250000 2500
    """
  lines = [
    "pulse valve=0 open=208850 close=210850 items=1",
    "fired item=1 valves=1/1",
    "total pulses=1 fired=1 missed=0 exposed=0",
  ]

  expect_replay(input, lines, `"max_pulse": 2000, "lookahead": 50`)
}

test "a short item gets a slightly early pulse if its own wouldn't be safe" with scenarios {
  input = """
    eject 1 0 2000 2000 6000
    protect 2 4000 2000 10000 6000
    tick 187800 1878
    tick 197800 1978
    tick 207800 2078
    """
  expect_replay(input, [
    "pulse valve=0 open=197879 close=199879 items=1",
    "fired item=1 valves=1/1",
    "total pulses=1 fired=1 missed=0 exposed=0",
  ])
}
