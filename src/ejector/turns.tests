test "each rule for who gets the air outranks all those after it" {
  ranked = [
    Bid { is_extra: false, open_at: 1, front: 1, off_middle: 1, place: 1 },
    Bid { is_extra: false, open_at: 1, front: 1, off_middle: 1, place: 3 },
    Bid { is_extra: false, open_at: 1, front: 1, off_middle: 2, place: 0 },
    Bid { is_extra: false, open_at: 1, front: 2, off_middle: 0, place: 0 },
    Bid { is_extra: false, open_at: 2, front: 0, off_middle: 0, place: 0 },
    Bid { is_extra: true, open_at: 0, front: 0, off_middle: 0, place: 0 },
  ]

  for at, bid in ranked {
    for other_at, other in ranked { expect beats(bid, other) == (at < other_at) }
  }
}
