// The queue of unwanted items for one valve.
//
// Items wait by their place on the belt, and not by time. Their times are worked out afresh at each
// tick, so a change of speed or a stop only affects pulses that have already been handed out.
import ./aim { Limits, Window }
import ./belt { BeltState, MicrometersPerSecond, Reading }
import ./jets { Jets, Pulse, could_hit }
import ./ledger { MissReason, Settled }
import ./line { Item, Line }

type Target {
  item: Item,
  is_fired_on: Bool = false,
  // The first thing that stopped a pulse which was otherwise possible.
  obstacle: MissReason? = none,
  // The first thing that went wrong with the timing, which explains a miss if there's no obstacle.
  bad_timing: MissReason? = none,
}

fn is_nearer(a: Target, b: Target) -> Bool { a.item.front < b.item.front }

// Why an item has got further than the last tick expected.
fn surprise(belt: BeltState) -> MissReason {
  if belt.motion is :too_fast { return :too_fast }
  if belt.is_after_gap { :tick_gap } else { :speed_change }
}

// Whether a pulse for the item could already be due.
fn is_imminent(line: Line, now: Reading, item: Item) -> Bool {
  item.front < now.travel - line.camera_to_jets + line.max_travel(line.valve_delay + line.lookahead)
}

pub type Lane {
  coming: Heap<Target> = Heap(),
  near: List<Target> = [],  // those that a pulse planned now could reach
}

pub fn Lane.new() -> Lane { Lane {} }

pub fn Lane.add(edit self, line: Line, now: Reading?, item: Item) {
  is_late = now is some(reading) and is_imminent(line, reading, item)
  @coming.push(Target { item, bad_timing: if is_late { :detected_late } else { none } }, is_nearer)
}

// Moves the queue along to a new tick, and returns the items that this valve is done with.
pub fn Lane.advance(edit self, line: Line, belt: BeltState) -> List<Settled> {
  under_jets = belt.reading.travel - line.camera_to_jets
  horizon = under_jets + line.max_travel(line.valve_delay + line.lookahead + line.max_pulse)
  while @coming.peek() is some(next) and next.item.front <= horizon {
    @near.push(@coming.pop(is_nearer) else never)
  }

  if belt.motion is :too_fast {
    for edit target in @near {
      if is_imminent(line, belt.reading, target.item) {
        target.bad_timing = target.bad_timing else :too_fast
      }
    }
  }

  var settled = List<Settled>()
  @near.retain(target => {
    if target.is_fired_on {
      settled.push(Settled { item: target.item.id, miss: none })
    } else if target.item.back() < under_jets {
      reason = target.obstacle else target.bad_timing else surprise(belt)
      settled.push(Settled { item: target.item.id, miss: reason })
    } else {
      return true
    }

    false
  })

  settled
}

// The items that count as fired on if the run ends now.
pub fn Lane.settle_early(self) -> List<Settled> {
  @near
    .filter(target => target.is_fired_on)
    .map(target => Settled { item: target.item.id, miss: none })
}

// Fires the pulses that are due. When items compete, the one whose pulse can open first wins.
pub fn Lane.fire(
  edit self,
  edit jets: Jets,
  valve: Size,
  belt: BeltState,
  speed: MicrometersPerSecond,
) -> List<Pulse> {
  require valve < jets.line.valves and jets.reading == belt.reading
  claim every pulse in result {
    every item in jets.all_protected { not could_hit(jets.line, pulse, item) }
  }

  claim jets.all_pulses == old jets.all_pulses + result
  claim jets.all_protected == old jets.all_protected
  claim jets.line == old jets.line and jets.reading == old jets.reading

  var pulses = List<Pulse>()
  if @near.is_empty() { return pulses }

  passages = @near.map(target => aim.passage(jets.line, belt.reading, speed, target.item))
  while @first_shot(jets, valve, belt, passages) is some((at, window)) {
    @near[at].is_fired_on = true
    pulses.push(jets.fire(valve, window.open_at, window.close_at, [@near[at].item.id]))
  }

  pulses
}

fn limits_of(jets: Jets, valve: Size, now: Reading) -> Limits {
  Limits { now: now.time, ready_at: jets.ready_at(valve), close_by: jets.close_by(valve) }
}

// Returns the target whose pulse opens first, with that pulse, and notes what holds up the others.
fn Lane.first_shot(
  edit self,
  jets: Jets,
  valve: Size,
  belt: BeltState,
  passages: [Window],
) -> (Size, Window)? {
  limits = limits_of(jets, valve, belt.reading)
  var first: (Size, Window)? = none
  for at, edit target in @near {
    if target.is_fired_on { continue }
    match aim.choose_shot(jets.line, passages[at], limits) {
      :take_it(window) => if first is not some((_, best)) or window.open_at < best.open_at {
        first = (at, window)
      }
      :not_yet => {}
      :too_late => target.bad_timing = target.bad_timing else surprise(belt)
      :recovering => target.obstacle = target.obstacle else :recovering
      :unsafe => {
        blocker = jets.next_protected(valve) else panic("a Line leaves room for the shortest pulse")
        target.obstacle = target.obstacle else :protected(blocker)
      }
    }
  }

  first
}
