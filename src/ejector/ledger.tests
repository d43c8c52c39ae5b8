fn ledger_with_wide_item() -> Ledger {
  var ledger = Ledger.new()
  ledger.add(7, ValveRange { first: 1, end: 4 }, middle: 2, reason: :unfinished)
  ledger
}

test "an item is fired on if any valve fires, and is reported after its last valve" {
  var ledger = ledger_with_wide_item()
  expect ledger.settle(7, 1, none) is none
  expect ledger.settle(7, 2, :recovering) is none
  expect ledger.settle(7, 3, none) == Report { item: 7, outcome: :fired(2, 3) }
  expect not ledger.is_waiting(7)
}

test "a miss has the reason of the middle valve" {
  var ledger = ledger_with_wide_item()
  _ = ledger.settle(7, 1, :recovering)
  _ = ledger.settle(7, 2, :protected(9))
  expect ledger.settle(7, 3, :recovering) == Report { item: 7, outcome: :missed(:protected(9)) }
}

test "closing reports what's left in order of id, and keeps what has been fired" {
  var ledger = ledger_with_wide_item()
  ledger.add(6, ValveRange { first: 0, end: 1 }, middle: 0, reason: :unfinished)
  _ = ledger.settle(7, 1, none)
  expect ledger.close() == [
    Report { item: 6, outcome: :missed(:unfinished) },
    Report { item: 7, outcome: :fired(1, 3) },
  ]
}
