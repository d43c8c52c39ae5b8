// replay LINE [EVENTS]
//
// Exits with 1 for a bad event, with 2 for bad arguments, a bad LINE or input that can't be read,
// and with 3 if output was lost.
import cli
import io
import json
import system
import ./ejector/line { Line }
import ./replay { BadEvent, Replay }

// Replays a sorting line's events, and prints each air jet pulse and what became of each unwanted
// item.
data Options {
  line: cli.File,           // the line's measurements, in JSON
  events: cli.FileOrDash?,  // the events, one to a line; standard input if it's left out
}

Options is cli.Cli { line as "LINE", events as "EVENTS" }

const byte_order_mark = "\u{feff}"

data Failure { exit_code: u8, message: Text }

fn read_line_file(file: cli.File) -> Line fails Failure {
  contents = io.read(file.path()) catch e { fail Failure { exit_code: 2, message: "{e}" } }
  json.decode_strict<Line>(contents) catch e {
    fail Failure { exit_code: 2, message: "{file}: {e}" }
  }
}

// Stops at the first bad event, since to skip a protected item would make later pulses unsafe.
fn feed_all(edit run: Replay, take input: io.Reader, print: fn([u8]) fails io.Error) -> Failure? {
  var line_number = 0
  loop {
    // This keeps every carriage return for the parser to judge, where read_line would drop one.
    line = try (input.read_until('\n') catch e { return Failure { exit_code: 2, message: "{e}" } })
    line_number += 1
    text = if line_number == 1 {
      line.strip_prefix(byte_order_mark) else line[..]
    } else {
      line[..]
    }

    output = run.feed(text) catch BadEvent { message } {
      return Failure { exit_code: 1, message: "line {line_number}: {message}" }
    }

    print(output)
  }
}

fn replay_files(options: Options, print: fn([u8]) fails io.Error) {
  var run = Replay.new(read_line_file(options.line))
  input = io.reader_or_stdin(options.events?.path()) catch e {
    fail Failure { exit_code: 2, message: "{e}" }
  }

  failure = feed_all(edit run, input, print)

  // The items that were accepted are reported even if the events were cut short.
  print(run.finish())
  if failure is some(reason) { fail reason }
}

fn main() -> u8 {
  options = cli.read<Options>("replay") catch e { return cli.report(e) }
  io.with_stdout(print => replay_files(options, print)) catch e {
    return match e {
      Failure { exit_code, message } =>
        io.report(exit_code, "replay: {system.unquoted_line(message)}")
      io.Error(lost) => io.report(3, "replay: the output is incomplete: {lost}")
    }
  }

  0
}
