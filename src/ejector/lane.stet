// The queue of unwanted items for one valve.
//
// Items wait by their place on the belt, and not by time. Their times are worked out afresh at each
// tick, so a change of speed or a stop only affects pulses that have already been handed out.
import ./aim { Window }
import ./belt { BeltState, Reading }
import ./jets { Jets, Pulse, could_hit }
import ./ledger { Ledger, Settled, says_fired, times_settled }
import ./line { Item, ItemId, Line, ValveRange }
import ./meeting { Meeting }
import ./target { Target, is_caught, is_noted, surprise }
import ./turn { Choice, Turn }

pub type Lane {
  coming: Heap<Target> = Heap(),
  pub readonly near: List<Target> = [],  // those that a pulse planned now could reach
}
  claim every target in @coming.items() { not target.has_air() and not target.is_settled }
  claim every target in @near { not target.is_settled }

fn is_nearer(a: Target, b: Target) -> Bool { a.item.front < b.item.front }

// How many times the item is in this queue.
pub spec fn Lane.holds(self, id: Int) -> Int {
  times_among(@coming.items(), id) + times_among(@near, id)
}

// How many times the item is in these queues.
pub spec fn queued(lanes: [Lane], id: Int) -> Int { lanes.sum(lane => lane.holds(id)) }

// Whether the item is in this queue, with a pulse that the ticks haven't ruled out.
pub spec fn Lane.has_pulse_for(self, id: Int) -> Bool {
  any target in @near { target.item.id == id and target.has_air() }
}

// The items in this queue that have such a pulse.
pub spec fn Lane.ids_with_air(self) -> [ItemId] {
  claim every id: ItemId { result.has(id) == @has_pulse_for(id) }

  @near.filter(target => target.has_air()).map(target => target.item.id)
}

spec fn times_among(targets: [Target], id: Int) -> Int {
  targets.count(target => target.item.id == id)
}

pub fn Lane.new() -> Lane {
  claim every id: ItemId { result.holds(id) == 0 and not result.has_pulse_for(id) }

  Lane {}
}

pub fn Lane.add(edit self, line: Line, now: Reading?, item: Item) {
  claim every id: ItemId {
    @holds(id) == (old self).holds(id) + if id == item.id { 1 } else { 0 }
  }

  claim every id: ItemId { @has_pulse_for(id) == (old self).has_pulse_for(id) }

  @coming.push(Target.new(line, now, item), is_nearer)
}

// The last place on the belt that a pulse which is planned now could reach.
pub fn horizon_at(line: Line, now: Reading) -> Int {
  under_jets = now.farthest - line.camera_to_jets
  under_jets + line.max_travel(line.valve_delay + line.lookahead + line.max_pulse)
}

fn Lane.bring_near(edit self, horizon: Int) {
  claim every id: ItemId { @holds(id) == (old self).holds(id) }
  claim every id: ItemId { @has_pulse_for(id) == (old self).has_pulse_for(id) }

  while @coming.peek() is some(next) and next.item.front <= horizon {
    @near.push(@coming.pop(is_nearer) else never)
  }
}

// Moves the queue along to a new tick, and returns the items that this valve is done with.
// `horizon` is from `horizon_at`, which is the same for every valve and too slow to work out for
// each.
pub fn Lane.advance(edit self, line: Line, belt: BeltState, horizon: Int) -> List<Settled> {
  claim every id: ItemId {
    @holds(id) + times_settled(result, id) == (old self).holds(id)
  }

  claim every id: ItemId {
    if @has_pulse_for(id) or says_fired(result, id) { (old self).has_pulse_for(id) }
  }

  @bring_near(horizon)
  var settled = List<Settled>()
  spec before = @near
  for at, edit target in @near {
    // Each item so far is either still to be settled, or has been reported as settled.
    invariant every id: ItemId {
      @near[..at].count(done => done.item.id == id and not done.is_settled)
          + times_settled(settled, id)
        == times_among(before[..at], id)
    }

    if target.advance(line, belt) is some(outcome) { settled.push(outcome) }
  }

  if not settled.is_empty() { @near.retain(target => not target.is_settled) }
  settled
}

// The items that count as fired on if the run ends now.
pub fn Lane.settle_early(self) -> List<Settled> {
  claim every id: ItemId { times_settled(result, id) <= @holds(id) }
  claim every id: ItemId { says_fired(result, id) == @has_pulse_for(id) }

  @near
    .filter(target => target.has_air())
    .map(target => Settled { item: target.item.id, miss: none })
}

// Adds this valve's items that a pulse counts for, whether it's this valve's or that of one which
// is done with the item.
pub fn Lane.list_served(self, ledger: Ledger, edit served: Set<ItemId>) {
  for target in @near {
    if target.has_air() or ledger.has_fired_on(target.item.id) { served.add(target.item.id) }
  }
}

// Adds the items that this valve's latest pulse was the first to count for. Returns the valves over
// them, along with this one.
pub fn Lane.serve(self, line: Line, valve: Size, edit served: Set<ItemId>) -> ValveRange {
  var first = valve, end = valve + 1
  for target in @near {
    if target.has_air() and served.add(target.item.id) {
      over = line.valves_over(target.item, 0)
      first = min(first, over.first)
      end = max(end, over.end)
    }
  }

  ValveRange { first, end }
}

// Hands out the valve's next pulse, if it has one, merged with those that it can take in.
pub fn Lane.fire(edit self, edit jets: Jets, turn: Turn, served: Set<ItemId>) -> Pulse? {
  proved require turn.is_for(jets)
  claim if result is some(pulse) {
    every item in jets.all_protected { not could_hit(jets.line, pulse, item) }
  }

  claim if result is some(pulse) {
    pulse.planned_at == turn.belt.reading
      and turn.belt.reading.time <= pulse.open_at <= turn.belt.reading.time + jets.line.lookahead
  }

  // It names an item, so it can't be taken for a purge.
  claim if result is some(pulse) { not pulse.items.is_empty() }

  // Even once it's cut short or merged, a pulse gives enough air to a waiting item by whose limit
  // it fits. So it only uses the reserve for an item that isn't served.
  claim if result is some(pulse) {
    any target in old @near {
      passage = turn.passage(jets.line, target.item)
      target.is_waiting()
        and aim.is_enough_air(jets.line, passage, pulse.open_at, pulse.close_at)
        and (old jets).fits(pulse.open_at, pulse.close_at, served.has(target.item.id))
    }
  }

  // An item only meets no_air if its pulse didn't fit beside those that were handed out before.
  claim @near.size == old @near.size
  claim every at, before in old @near {
    if @near[at].obstacle is some(:no_air) and before.obstacle is not some(:no_air) {
      turn.is_held_back(old jets, before, served.has(before.item.id))
    }
  }

  // An item comes to have a pulse just when a pulse names it.
  claim every id: ItemId {
    @has_pulse_for(id)
      == ((old self).has_pulse_for(id) or result is some(pulse) and pulse.items.has(id))
  }

  claim every id: ItemId { @holds(id) == (old self).holds(id) }
  claim jets.all_pulses == old jets.all_pulses + if result is some(pulse) { [pulse] } else { [] }
  claim jets.all_protected == old jets.all_protected
  claim jets.line == old jets.line and jets.reading == old jets.reading

  choice = try turn.choose(jets, @near, served)

  // If the valve does just what it would with no limit, the limit has held nothing back.
  if choice.is_changed_by_supply { @note_no_air(jets, turn, served) }

  items = @assign(jets, turn, choice)
  pulse = jets.fire(turn.valve, choice.window.open_at, choice.window.close_at, items)
  _ = @review(jets, turn)
  pulse
}

// Gives a pulse to the target that it was chosen for and to each that should get enough air from
// it, and returns the ids of those that were waiting.
fn Lane.assign(edit self, jets: Jets, turn: Turn, choice: Choice) -> List<ItemId> {
  spec passages = choice.passages
  spec window = choice.window
  proved require every passage in passages { passage.open_at < passage.close_at }
  proved require passages.size == @near.size and window.close_at >= 0
  claim @near.size == old @near.size
  claim every id: ItemId { @holds(id) == (old self).holds(id) }
  claim every id: ItemId {
    @has_pulse_for(id) == ((old self).has_pulse_for(id) or result.has(id))
  }

  // Each item that's waiting, and is expected to get enough air, is named.
  claim every at, target in old @near {
    if target.is_waiting()
        and aim.is_enough_air(jets.line, passages[at], window.open_at, window.close_at) {
      result.has(target.item.id)
    }
  }

  // That air counts for it, and for an item whose own pulse may yet be ruled out.
  claim every at, target in @near {
    if aim.is_enough_air(jets.line, passages[at], window.open_at, window.close_at) {
      target.own?.window == window or any meeting in target.caught_by { meeting.window == window }
    }
  }

  // No earlier air is forgotten.
  claim every at, before in old @near {
    (before.is_waiting() or @near[at].own == before.own)
      and @near[at].was_caught == before.was_caught
      and every meeting in before.caught_by { @near[at].caught_by.has(meeting) }
  }

  claim every at, before in old @near { @near[at].obstacle == before.obstacle }

  var items = List<ItemId>()
  for at, edit target in @near {
    passage = choice.passages[at]
    if at != choice.winner and not aim.covers(jets.line, choice.window, passage) { continue }
    meeting = Meeting.new(jets.line, turn.belt.reading, target.item, choice.window)
    if target.is_waiting() { items.push(target.item.id) }
    if target.is_waiting() and (at == choice.winner or turn.shares(jets, choice, passage)) {
      target.set_own(meeting)
    } else {
      target.add_catch(meeting)
    }
  }

  items
}

// Counts a purge for each item that should get enough air from it, though it's aimed at none.
pub fn Lane.count_purge(edit self, line: Line, turn: Turn, window: Window) {
  claim every id: ItemId { @holds(id) == (old self).holds(id) }
  claim identical(@coming, old @coming) and @near.size == old @near.size

  // It counts for just those items, and changes nothing else.
  claim every at, before in old @near {
    passage = turn.passage(line, before.item)
    if aim.is_enough_air(line, passage, window.open_at, window.close_at) {
      is_caught(before, @near[at], Meeting.new(line, turn.belt.reading, before.item, window))
    } else {
      @near[at] == before
    }
  }

  for edit target in @near {
    if aim.covers(line, window, turn.passage(line, target.item)) {
      target.add_catch(Meeting.new(line, turn.belt.reading, target.item, window))
    }
  }
}

// Notes what holds up each waiting item, and returns whether any could have a pulse now.
pub fn Lane.review(edit self, jets: Jets, turn: Turn) -> Bool {
  proved require turn.is_for(jets)
  claim every id: ItemId { @has_pulse_for(id) == (old self).has_pulse_for(id) }
  claim every id: ItemId { @holds(id) == (old self).holds(id) }
  claim identical(@coming, old @coming) and @near.size == old @near.size
  claim every at, before in old @near {
    is_noted(before, @near[at], turn.shot_ignoring_supply(jets, before))
  }

  claim every before in old @near {
    if before.is_waiting() and turn.shot_ignoring_supply(jets, before) is :take_it(_) { result }
  }

  var is_due = false
  for edit target in @near {
    if not target.is_waiting() { continue }
    match turn.shot_ignoring_supply(jets, target) {
      :take_it(_) => is_due = true
      :not_yet => {}
      :too_late => target.note_bad_timing(surprise(turn.belt))
      :recovering => target.note_obstacle(:recovering)
      :unsafe => {
        // A miss is never put down to protection unless there's an item to protect.
        prove jets.next_protected(turn.valve) is not none
        blocker =
          jets.next_protected(turn.valve) else panic("a Line leaves room for the shortest pulse")
        target.note_obstacle(:protected(blocker))
      }
    }
  }

  is_due
}

// Notes the waiting items whose pulses the limit puts off or rules out.
pub fn Lane.note_no_air(edit self, jets: Jets, turn: Turn, served: Set<ItemId>) {
  proved require turn.is_for(jets)
  claim every id: ItemId { @has_pulse_for(id) == (old self).has_pulse_for(id) }
  claim every id: ItemId { @holds(id) == (old self).holds(id) }
  claim identical(@coming, old @coming) and @near.size == old @near.size

  // It's noted just for those that are really held back, and never over an earlier obstacle.
  claim every at, before in old @near {
    is_met = before.is_waiting()
      and before.obstacle is none
      and turn.is_held_back(jets, before, served.has(before.item.id))
    @near[at] == if is_met { before.with_obstacle(:no_air) } else { before }
  }

  for edit target in @near {
    if not target.is_waiting() or target.obstacle is not none { continue }
    if turn.pulse_within_supply(jets, target, served) != turn.pulse_ignoring_supply(jets, target) {
      target.note_obstacle(:no_air)
    }
  }
}
