// Reads one line of an event file.
import ./ejector/line { Extent, Item, Offset, Position, Timestamp }

pub type Event = tick(time: Timestamp, count: Int) | eject(Item) | protect(Item) | purge(valve: Int)

pub type ParseError =
  | stray_return
  | unknown_event
  | bad_tick
  | bad_item
  | bad_purge
  | bad_number(field: Text)

pub fn ParseError.message(self) -> Text {
  match self {
    :stray_return => "a carriage return may only come at the end of a line"
    :unknown_event => "expected tick, eject, protect or purge"
    :bad_tick => "expected TIME COUNT"
    :bad_item => "expected ID FRONT SIDE LENGTH WIDTH"
    :bad_purge => "expected VALVE"
    :bad_number(field) => "{field} isn't a whole number within its range"
  }
}

// Takes a line without its LF, and returns none if it's blank or only a comment.
pub fn parse(text: [u8]) -> Event? fails ParseError {
  // What follows a carriage return looks like a line of its own, and mustn't be lost in a comment.
  if text.find('\r') is some(at) and at < text.size - 1 { fail :stray_return }

  words = text.cut('#').0.words().list()
  kind = try words.first()
  if kind == "tick" { return parse_tick(words[1..]) }
  if kind == "eject" { return :eject(parse_item(words[1..])) }
  if kind == "protect" { return :protect(parse_item(words[1..])) }
  if kind == "purge" { return parse_purge(words[1..]) }
  fail :unknown_event
}

fn parse_tick(words: [[u8]]) -> Event fails ParseError {
  [time, count] = words else fail :bad_tick
  :tick(Timestamp.of(number(time, "TIME")) else fail :bad_number("TIME"), number(count, "COUNT"))
}

fn parse_item(words: [[u8]]) -> Item fails ParseError {
  [id, front, side, length, width] = words else fail :bad_item
  Item {
    id: number(id, "ID"),
    front: Position.of(number(front, "FRONT")) else fail :bad_number("FRONT"),
    side: Offset.of(number(side, "SIDE")) else fail :bad_number("SIDE"),
    length: Extent.of(number(length, "LENGTH")) else fail :bad_number("LENGTH"),
    width: Extent.of(number(width, "WIDTH")) else fail :bad_number("WIDTH"),
  }
}

fn parse_purge(words: [[u8]]) -> Event fails ParseError {
  [valve] = words else fail :bad_purge
  :purge(number(valve, "VALVE"))
}

fn number(word: [u8], field: Str) -> Int fails ParseError {
  word.to_int() else fail :bad_number(field)
}
