// Searches for the times at which a valve could blow: between its other pulses, ahead of a
// protected item and within the air supply. This only helps to choose a pulse, which the jets then
// check.
import ./aim { Window, covers, is_enough_air }
import ./jets { Jets }

// A time in which a valve may blow. It has recovered by `ready_at`, and if it has been given a
// pulse for later, it has to close by `close_by` to recover for that.
pub data Gap { ready_at: Int, close_by: Int? }

// The valve's first gap, from this moment on, with room for a pulse that counts for the passage. If
// there's none between its pulses, that's the time after them all.
pub fn gap_for(jets: Jets, valve: Size, passage: Window, from: Int) -> Gap {
  require valve < jets.line.valves
  proved require passage.open_at < passage.close_at and from >= 0
  spec shortest = jets.line.min_pulse
  claim from <= result.ready_at
  claim jets.is_rested(valve, result.ready_at, result.close_by else Int.max_value())
  claim if result.close_by is some(end) {
    result.ready_at + shortest <= end
      and is_enough_air(jets.line, passage, result.ready_at, end)
      and not jets.is_rested(valve, result.ready_at, end + 1)
  }

  // No sooner pulse would both count and leave the valve its rest.
  claim every sooner in from..result.ready_at {
    not (jets.is_rested(valve, sooner, sooner + shortest)
      and is_enough_air(jets.line, passage, sooner, sooner + shortest))
  }

  booked = jets.booked(valve)
  last = booked.last() else return Gap { ready_at: from, close_by: none }
  after_all = Gap { ready_at: max(from, last.close_at + jets.line.recovery), close_by: none }
  start = max(from, passage.open_at)
  if last.open_at <= start { return after_all }

  for at in booked.partition_point(pulse => pulse.open_at <= start)..booked.size {
    ready_at = if at == 0 { from } else { max(from, booked[at - 1].close_at + jets.line.recovery) }
    if ready_at >= passage.close_at { break }
    room = Window { open_at: ready_at, close_at: booked[at].open_at - jets.line.recovery }
    if room.length() >= jets.line.min_pulse and covers(jets.line, room, passage) {
      return Gap { ready_at, close_by: room.close_at }
    }
  }

  after_all
}

// Whether the valve's last safe opening could be gone by another tick within the lookahead. One
// more count can bring it forward at any moment. Unreported belt doesn't matter here, since it
// never gets any nearer.
pub fn is_last_chance(jets: Jets, valve: Size) -> Bool {
  require valve < jets.line.valves

  line = jets.line
  room = jets.room_to_protected(valve) else return false
  room - line.encoder_error() < line.max_travel(line.lookahead + line.valve_delay + line.min_pulse)
}

// The earliest moment, no sooner than `from`, at which there's air for the shortest pulse.
pub fn fits_from(jets: Jets, from: Int, is_extra: Bool) -> Int {
  proved require jets.reading is some(now) and now.time <= from
  claim from <= result and jets.fits(result, result + jets.line.min_pulse, is_extra)
  claim every sooner in from..result {
    not jets.fits(sooner, sooner + jets.line.min_pulse, is_extra)
  }

  jets.supply.first_room(from, jets.line.min_pulse, jets.line.open_limit(is_extra) else return from)
}
