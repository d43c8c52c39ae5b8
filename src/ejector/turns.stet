// Hands out a tick's pulses one at a time, since each leaves less air for the rest.
import ./aim { Window }
import ./belt { BeltState, MicrometersPerSecond }
import ./jets { Jets, Pulse, could_hit, names }
import ./lane { Bid, Lane, Turn }
import ./ledger { Ledger }
import ./line { ItemId, ValveRange }

// Whether one valve's pulse is handed out before another's.
fn beats(a: Bid, b: Bid) -> Bool {
  (a.is_extra, a.open_at, a.front, a.off_middle, a.valve)
    < (b.is_extra, b.open_at, b.front, b.off_middle, b.valve)
}

// `due` has the valves that could have a pulse at this tick. Returns the pulses in the order that
// they were chosen.
pub fn hand_out(
  edit lanes: List<Lane>,
  edit jets: Jets,
  ledger: Ledger,
  due: [Size],
  belt: BeltState,
  speed: MicrometersPerSecond,
) -> List<Pulse> {
  require lanes.size == jets.line.valves and jets.reading == belt.reading

  // The items that a pulse counts for, from any valve.
  var served = Set<ItemId>()
  for lane in lanes { lane.list_served(ledger, edit served) }

  // Each valve's latest bid is in the queue, where older ones are left to be skipped.
  var queue = Heap<Bid>(), pulses = List<Pulse>(), changed = copy due
  loop {
    for valve in changed {
      if lanes[valve].bid(jets, Turn { valve, belt, speed }, served) is some(bid) {
        queue.push(bid, beats)
      }
    }

    changed.clear()
    winner = queue.pop(beats) else break
    turn = Turn { valve: winner.valve, belt, speed }
    if lanes[turn.valve].bid(jets, turn, served) != winner { continue }

    pulse = lanes[turn.valve].fire(edit jets, turn, served)
    over = lanes[turn.valve].serve(jets.line, turn.valve, edit served)

    // A pulse that uses up the air can change any bid, and another only those for its items.
    window = Window { open_at: pulse.open_at, close_at: pulse.close_at }
    if jets.air_until(window, is_extra: true) < window.close_at {
      queue.clear()
      changed.extend(due)
    } else {
      for valve in over.first..over.end { changed.push(valve) }
    }

    pulses.push(pulse)
  }

  for valve in due {
    lanes[valve].note_no_air(jets, Turn { valve, belt, speed }, served)
  }

  pulses
}
