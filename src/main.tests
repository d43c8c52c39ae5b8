// What the command reads, and what it refuses.
import server/scenarios { CommandResult, run_command, write_file }
import ./command {
  events_file, expect_bad_event, expect_bad_settings, expect_replay, line_with, steady_ticks,
  with_tool,
}

table Mistake | event: Str         | message: Str {
  unknown     | "keep 2"           | "expected tick, eject, protect or purge"
  early       | "tick 4 0"         | "the tick is earlier than the one before"
  duplicate   | "eject 1 50 0 9 9" | "item 1 is already waiting to be ejected"
}

table FileLine | text: Str {
  blank        | ""
  comment      | "# a note"
  item         | "eject 1 0 40000 9 9"
  noted_item   | "eject 1 0 40000 9 9 # a stone"
}

table LineEnd | text: Str {
  lf          | "\n"
  crlf        | "\r\n"
  cr          | "\r"
}

// Files

test "the example is replayed from a file or from standard input" with scenarios {
  expected = """
    pulse valve=0 open=198000 close=222000 items=1,2
    fired item=1 valves=1/1
    missed item=4 reason=protected by=3
    fired item=2 valves=1/1
    missed item=5 reason=recovering
    total pulses=1 fired=2 missed=2 exposed=0

    """
  with_tool(() => {
    expect run_command("line.json events.txt") == CommandResult { stdout: expected }
    expect run_command("line.json", input: events_file) == CommandResult { stdout: expected }
    expect run_command("line.json -", input: events_file) == CommandResult { stdout: expected }
  })
}

test "a missing file is named" with scenarios {
  with_tool(() => {
    expect run_command(each("x events.txt", "line.json x"))
      == CommandResult { exit_code: 2, stderr: "replay: \"x\": no such file or folder\n" }
  })
}

// Settings

test "a misspelled setting is refused by name" with scenarios {
  expect_bad_settings(`"recover": 8000`, "recover", without: `"recovery"`)
}

test "a line that can't work is refused" with scenarios {
  (settings, words) = each(
    (`"valves": 0`, "must be 1 to 100000"),
    (`"max_pulse": 1999`, "min_pulse is above max_pulse"),
    (`"camera_to_jets": 60000`, "camera_to_jets leaves no room"),
    (`"camera_to_jets": 68601`, "camera_to_jets leaves no room"),
  )

  expect_bad_settings(settings, words)
}

test "the jets may be just as near the camera as the shortest pulse allows" with scenarios {
  with_tool(() => {
    write_file("line.json", line_with(`"camera_to_jets": 68602`))
    expect run_command("line.json events.txt").exit_code == 0
  })
}

test "a recovery of 0 is refused, since it lets pulses run together" with scenarios {
  expect_bad_settings(`"recovery": 0`, "recovery")
}

test "a bad max_open is refused by name" with scenarios {
  expect_bad_settings("\"max_open\": {each("0", "-1", "100001", "1.5", "null", `"2"`)}", "max_open")
}

test "a reserve is refused by name unless it's 0, or has a max_open above it" with scenarios {
  settings = each(
    `"max_open": 2, "reserve": 2`,
    `"max_open": 2, "reserve": 3`,
    `"max_open": 2, "reserve": -1`,
    `"reserve": 1`,
  )

  expect_bad_settings(settings, "reserve")
}

test "a reserve of 0 needs no max_open" with scenarios {
  expect_replay("", ["total pulses=0 fired=0 missed=0 exposed=0"], `"reserve": 0`)
}

// Bad events

test "a bad event ends the replay, and earlier items are still reported" with scenarios {
  mistake = each(Mistake.all)
  input = "tick 5 0\neject 1 0 0 9 9\n{mistake.event}\neject 3 0 0 9 9\n"
  lines = ["missed item=1 reason=unfinished", "total pulses=0 fired=0 missed=1 exposed=0"]
  expect_bad_event(input, lines, "line 3: {mistake.message}")
}

test "an id that's still waiting is a bad event, even under another valve" with scenarios {
  input = """
    eject 1 0 2000 10000 6000
    tick 180000 1800
    eject 1 50000 22000 10000 6000
    tick 190000 1900
    """
  lines = ["missed item=1 reason=unfinished", "total pulses=0 fired=0 missed=1 exposed=0"]

  expect_bad_event(input, lines, "line 3: item 1 is already waiting to be ejected")
}

test "a valve that isn't in the row is a bad event, and earlier purges are reported"
    with scenarios {
  valve = each(4, -1)
  lines = ["unpurged valve=3", "total pulses=0 fired=0 missed=0 exposed=0"]
  expect_bad_event("purge 3\npurge {valve}\ntick 0 0\n", lines, "line 2: there's no valve {valve}")
}

test "a purge with an extra field is a bad event" with scenarios {
  input = "purge 1\ntick 0 0\npurge 1 2000\ntick 50000 0\n"
  lines = ["pulse valve=1 open=0 close=2000 items=", "total pulses=1 fired=0 missed=0 exposed=0"]
  expect_bad_event(input, lines, "line 3: expected VALVE")
}

// Line ends

test "the example reads the same with CRLF line ends and a byte-order mark" with scenarios {
  input = concat(["\u{feff}", events_file.replace("\n", "\r\n")])
  with_tool(() => {
    expect run_command("line.json", input: input) == run_command("line.json events.txt")
  })
}

test "a carriage return inside a line is a bad event, even in a comment" with scenarios {
  input = "# a stone\r\neject 1 0 2000 20000 6000\r\n"
    + "# a good nut\rprotect 2 5000 8000 10000 6000\n{steady_ticks(180, 190)}"
  lines = ["missed item=1 reason=unfinished", "total pulses=0 fired=0 missed=1 exposed=0"]
  expect_bad_event(input, lines, "line 3: a carriage return may only come at the end of a line")
}

test "a file whose lines end in carriage returns alone is refused" with scenarios {
  input = events_file.utf8_lossy().replace("\n", "\r")
  lines = ["total pulses=0 fired=0 missed=0 exposed=0"]
  expect_bad_event(input, lines, "line 1: a carriage return may only come at the end of a line")
}

test "however its lines end, each event is replayed, or the replay stops at a bad line" (
  lines: List<(FileLine, LineEnd)>,
) with scenarios {
  var input = ""
  for (line, end) in lines { input.add(line.text + end.text) }

  // The items are out of reach, so each one that's read is reported at once.
  var items = 0, line_number = 1, is_refused = false
  for text in input.split('\n') {
    is_refused = text.find('\r') is some(at) and at < text.size - 1
    if is_refused { break }
    items += text.count("eject")
    line_number += 1
  }

  with_tool(() => {
    result = run_command("line.json", input: input)
    expect result.stdout.ends_with("missed={items} exposed=0\n")
    expect result.exit_code == if is_refused { 1 } else { 0 }
    expect result.stderr.starts_with("replay: line {line_number}: ") == is_refused
  })
}
