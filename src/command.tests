// What the tests of the command share. They run the real main on a simulated machine.
import server/scenarios { CommandResult, run_command, write_file }
import ./main

const line_file: [u8] = embed "../example/line.json"
pub const events_file: [u8] = embed "../example/events.txt"

// The machine has the example's line.json and events.txt.
pub fn with_tool(scene: fn()) {
  scenarios.run(main.main, autostart: false, () => {
    write_file("line.json", line_file)
    write_file("events.txt", events_file)
    scene()
  })
}

// The example's line with these settings added or changed, such as `"valves": 2, "max_open": 1`.
// `without` names any to leave out, in quotes.
pub fn line_with(settings: Str, without: Str = "") -> Text {
  example = line_file.utf8_lossy().replace("\{", "").replace("}", "")
  kept = example.split(',').filter(field => {
    name = field.cut(':').0.trim()
    not settings.contains(name) and not without.contains(name)
  })

  "\{" + kept.join(",") + (if settings.is_empty() { "" } else { ", {settings}" }) + "}"
}

// A tick every 10 ms, from one millisecond to another, of a belt that runs at 1 m/s.
pub fn steady_ticks(from: Int, to: Int) -> Text {
  var ticks = ""
  for ms in from..=to by 10 { ticks.add("tick {ms * 1_000} {ms * 10}\n") }
  ticks
}

// The replay prints just these lines, and succeeds.
pub fn expect_replay(input: Str, lines: [Str], settings: Str = "") {
  with_tool(() => {
    write_file("line.json", line_with(settings))
    expect run_command("line.json", input: input)
      == CommandResult { stdout: lines.join("\n") + "\n" }
  })
}

// The replay prints just these lines, and stops at a bad event with this message.
pub fn expect_bad_event(input: Str, lines: [Str], message: Str) {
  with_tool(() => {
    expect run_command("line.json", input: input) == CommandResult {
      exit_code: 1,
      stdout: lines.join("\n") + "\n",
      stderr: "replay: {message}\n",
    }
  })
}

// The settings are refused before any event is replayed, with a message that has these words.
pub fn expect_bad_settings(settings: Str, words: Str, without: Str = "") {
  with_tool(() => {
    write_file("line.json", line_with(settings, without))
    result = run_command("line.json events.txt")
    expect result.exit_code == 2 and result.stdout == "" and result.stderr.contains(words)
  })
}
