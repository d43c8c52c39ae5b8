test "each rule for who gets the air outranks all those after it" {
  ranked = [
    Bid { is_extra: false, open_at: 1, front: 1, off_middle: 1, place: 1 },
    Bid { is_extra: false, open_at: 1, front: 1, off_middle: 1, place: 3 },
    Bid { is_extra: false, open_at: 1, front: 1, off_middle: 2, place: 0 },
    Bid { is_extra: false, open_at: 1, front: 2, off_middle: 0, place: 0 },
    Bid { is_extra: false, open_at: 2, front: 0, off_middle: 0, place: 0 },
    Bid { is_extra: true, open_at: 0, front: 0, off_middle: 0, place: 0 },
  ]

  for at, bid in ranked {
    for other_at, other in ranked { expect beats(bid, other) == (at < other_at) }
  }
}

test "of two items that tie, a valve bids for the first, which is the one that it would fire on" {
  any_time = [Span { first: 0, last: 9 }]
  openings = Openings { first: copy any_time[..], extra: copy any_time[..] }
  request = Request { open_at: 1, last_useful_opening: 9, is_extra: true, front: 0, off_middle: 0 }
  expect bid(0, [request, Request { ..request, is_extra: false }], openings)?.is_extra == true
}
