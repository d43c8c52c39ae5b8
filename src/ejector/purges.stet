// The valves that are waiting to be blown clear.
import ./belt { BeltState }
import ./jets { Jets, Pulse, could_hit, is_purge, times_purged }
import ./lane { Lane, queued }
import ./line { ItemId }
import ./turn { Turn }

pub type Purges { valves: Set<Size> = Set() }

pub spec fn Purges.is_waiting(self, valve: Size) -> Bool { @valves.has(valve) }

// How many purges of this valve are still to be handed out.
pub spec fn Purges.owed(self, valve: Size) -> Int {
  if @is_waiting(valve) { 1 } else { 0 }
}

pub fn Purges.new() -> Purges { Purges {} }

pub fn Purges.is_empty(self) -> Bool { @valves.is_empty() }

pub fn Purges.add(edit self, valve: Size) { @valves.add(valve) }

// Lowest valve first.
pub fn Purges.waiting(self) -> List<Size> {
  claim result.is_sorted()
  claim every valve: Size { result.count(other => other == valve) == @owed(valve) }

  @valves.keys().sorted()
}

// No purge goes while the belt is too fast, or has rolled back and isn't yet standing, since
// protection can't tell where it will be.
pub fn can_purge_on(belt: BeltState) -> Bool {
  (not belt.is_rolled_back or belt.is_standing) and belt.motion is not :too_fast
}

// Whether one of these pulses is a purge of a valve that has the item in its queue.
pub spec fn is_purged_over(lanes: [Lane], pulses: [Pulse], id: Int) -> Bool {
  any pulse in pulses {
    pulse.items.is_empty() and pulse.valve < lanes.size and lanes[pulse.valve].holds(id) > 0
  }
}

// Hands out each purge that can be had at the jets' latest tick, lowest valve first. The items that
// they may count for are added to `aimed_at`.
pub fn Purges.hand_out(
  edit self,
  edit lanes: List<Lane>,
  edit jets: Jets,
  belt: BeltState,
  edit aimed_at: ProofOnly<List<ItemId>>,
) -> List<Pulse> {
  proved require lanes.size == jets.line.valves
  proved require every valve: Size {
    if @is_waiting(valve) { valve < lanes.size }
  }

  claim every valve: Size {
    times_purged(result, valve) + @owed(valve) == (old self).owed(valve)
  }

  claim every pulse in result {
    pulse.valve < lanes.size
      and is_purge(jets.line, pulse)
      and jets.reading == pulse.planned_at
      and every item in jets.all_protected { not could_hit(jets.line, pulse, item) }
  }

  claim jets.all_pulses == old jets.all_pulses + result
  claim jets.all_protected == old jets.all_protected
  claim jets.line == old jets.line and jets.reading == old jets.reading

  // No item leaves a queue, and a purge only counts for one in its own valve's, on a moving belt.
  claim lanes.size == old lanes.size
  claim every id: ItemId { queued(lanes, id) == queued(old lanes, id) }
  claim every at, lane in lanes {
    every id: ItemId {
      if lane.has_pulse_for(id) { (old lanes)[at].has_pulse_for(id) or aimed_at.has(id) }
    }
  }

  claim every id: ItemId {
    if (old aimed_at).has(id) {
      aimed_at.has(id)
    } else if aimed_at.has(id) {
      belt.motion is :moving(_) and is_purged_over(lanes, result, id)
    }
  }

  var pulses = List<Pulse>()
  waiting = @waiting()
  for at, valve in waiting {
    // The valves that are left are still waiting, and none comes twice.
    invariant every other: Size { waiting[at..].count(next => next == other) <= @owed(other) }
    invariant every other: Size {
      times_purged(pulses, other) + @owed(other) == (old self).owed(other)
    }

    prove @is_waiting(valve)
    pulse = jets.purge(valve) else continue
    prove every other: Size {
      times_purged(pulses + [pulse], other) == times_purged(pulses, other) + Int(other == valve)
    }

    if belt.motion is :moving(speed) {
      lanes[valve].count_purge(jets.line, Turn { valve, belt, speed }, pulse.window())
      aimed_at = proof_only(aimed_at + lanes[valve].ids_with_air())
    }

    @valves.swap_remove(valve)
    pulses.push(pulse)
  }

  pulses
}
