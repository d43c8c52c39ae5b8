test "blank lines and comments hold no event" {
  expect parse(each("", " \t", "# tick 1 2")) is none
  expect parse("  tick\t5  -6 # rolled back") == :tick(5, -6)
}

test "a detection's fields are read in order" (item: Item) {
  fields = "{item.id} {item.front} {item.side} {item.length} {item.width}"
  expect parse("eject {fields}") == :eject(item)
  expect parse("protect {fields}") == :protect(item)
}

test "a bad line says what's wrong with it" {
  expect parse(each("tick 1\r2", "# a\rtick 1 2", "tick 1 2\r\r")) fails ParseError.stray_return
  expect parse("keep 1 2 3 4 5") fails ParseError.unknown_event
  expect parse(each("tick 1", "tick 1 2 3")) fails ParseError.bad_tick
  expect parse("eject 1 2 3 4") fails ParseError.bad_item
  expect parse(each("purge", "purge 1 2000")) fails ParseError.bad_purge
  expect parse(each("purge one", "purge 1.0")) fails ParseError.bad_number("VALVE")
  expect parse(each("tick -1 0", "tick 1.5 0")) fails ParseError.bad_number("TIME")
  expect parse("protect 1 2 3 0 5") fails ParseError.bad_number("LENGTH")
  expect parse("eject 1 99999999999999999999 3 4 5") fails ParseError.bad_number("FRONT")
}
