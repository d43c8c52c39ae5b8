// The queue of unwanted items for one valve.
//
// Items wait by their place on the belt, and not by time. Their times are worked out afresh at each
// tick, so a change of speed or a stop only affects pulses that have already been handed out.
import ./aim { Limits, Shot, Window }
import ./air { Air }
import ./belt { BeltState, MicrometersPerSecond, Reading }
import ./jets { Gap, Jets, Pulse, could_hit, names }
import ./ledger { Ledger, MissReason, Settled, says_fired, times_settled }
import ./line { Item, ItemId, Line, ValveRange }
import ./target { Target, is_caught, is_noted, surprise }

fn is_nearer(a: Target, b: Target) -> Bool { a.item.front < b.item.front }

pub type Lane {
  coming: Heap<Target> = Heap(),
  near: List<Target> = [],  // those that a pulse planned now could reach
}
  claim every target in @coming.items() { not target.has_air() and not target.is_settled }
  claim every target in @near { not target.is_settled }

// How many times the item is in this queue.
pub spec fn Lane.holds(self, id: Int) -> Int {
  times_among(@coming.items(), id) + times_among(@near, id)
}

// How many times the item is in these queues.
pub spec fn queued(lanes: [Lane], id: Int) -> Int { lanes.sum(lane => lane.holds(id)) }

// Whether the item is in this queue, with a pulse that the ticks haven't ruled out.
pub spec fn Lane.has_pulse_for(self, id: Int) -> Bool {
  any target in @near { target.item.id == id and target.has_air() }
}

// The items in this queue that have such a pulse.
pub spec fn Lane.ids_with_air(self) -> [ItemId] {
  claim every id: ItemId { result.has(id) == @has_pulse_for(id) }

  @near.filter(target => target.has_air()).map(target => target.item.id)
}

spec fn times_among(targets: [Target], id: Int) -> Int {
  targets.count(target => target.item.id == id)
}

pub fn Lane.new() -> Lane {
  claim every id: ItemId { result.holds(id) == 0 and not result.has_pulse_for(id) }

  Lane {}
}

pub fn Lane.add(edit self, line: Line, now: Reading?, item: Item) {
  claim every id: ItemId {
    @holds(id) == (old self).holds(id) + if id == item.id { 1 } else { 0 }
  }

  claim every id: ItemId { @has_pulse_for(id) == (old self).has_pulse_for(id) }

  @coming.push(Target.new(line, now, item), is_nearer)
}

// Moves the queue along to a new tick, and returns the items that this valve is done with.
pub fn Lane.advance(edit self, line: Line, belt: BeltState) -> List<Settled> {
  claim every id: ItemId {
    @holds(id) + times_settled(result, id) == (old self).holds(id)
  }

  claim every id: ItemId {
    if @has_pulse_for(id) or says_fired(result, id) { (old self).has_pulse_for(id) }
  }

  under_jets = belt.reading.travel - line.camera_to_jets
  horizon = under_jets + line.max_travel(line.valve_delay + line.lookahead + line.max_pulse)
  while @coming.peek() is some(next) and next.item.front <= horizon {
    @near.push(@coming.pop(is_nearer) else never)
  }

  var settled = List<Settled>()
  for edit target in @near {
    if target.advance(line, belt) is some(outcome) { settled.push(outcome) }
  }

  if not settled.is_empty() { @near.retain(target => not target.is_settled) }
  settled
}

// The items that count as fired on if the run ends now.
pub fn Lane.settle_early(self) -> List<Settled> {
  claim every id: ItemId { times_settled(result, id) <= @holds(id) }
  claim every id: ItemId { says_fired(result, id) == @has_pulse_for(id) }

  @near
    .filter(target => target.has_air())
    .map(target => Settled { item: target.item.id, miss: none })
}

// A valve's turn to plan, at a tick when the belt is moving.
pub data Turn { valve: Size, belt: BeltState, speed: MicrometersPerSecond }

fn Turn.passage(self, line: Line, item: Item) -> Window {
  aim.passage(line, @belt.reading, @speed, item)
}

// A pulse that ends the gap limits this one as a protected item does. It opens within the
// lookahead, so the gap may be gone by the next tick.
fn Turn.limits(self, jets: Jets, gap: Gap) -> Limits {
  safe_until = jets.close_by(@valve)
  Limits {
    now: @belt.reading.time,
    ready_at: gap.ready_at,
    close_by: min(safe_until, gap.close_by else safe_until),
    is_last_chance: gap.close_by is not none or jets.is_last_chance(@valve),
  }
}

// The valve's first gap with room for the target. One that other pulses have caught is waiting for
// a pulse for the rest of it, so it doesn't go ahead of those.
fn Turn.first_gap(self, jets: Jets, target: Target, passage: Window) -> Gap {
  proved require passage.open_at < passage.close_at

  now = @belt.reading.time
  caught_until = target.caught_by.max_by(air => air.pulse.close_at)?.pulse.close_at
  jets.gap_for(@valve, passage, max(now, caught_until else now))
}

// Whether the turn is one of these jets' valves, at their latest tick, and not rolled back.
pub spec fn Turn.is_for(self, jets: Jets) -> Bool {
  @valve < jets.line.valves and jets.reading == @belt.reading and jets.shown == @belt.reading
}

// What the valve could do for an item now, if it had all the air that it wanted.
fn Turn.shot(self, jets: Jets, target: Target) -> Shot {
  passage = @passage(jets.line, target.item)

  // Most items are far off, and it's slow to work out their limits.
  if aim.is_far_off(jets.line, passage, @belt.reading.time) { return :not_yet }
  aim.choose_shot(jets.line, passage, @limits(jets, @first_gap(jets, target, passage)))
}

fn Turn.wanted(self, jets: Jets, target: Target) -> Window? {
  if @shot(jets, target) is :take_it(pulse) { pulse } else { none }
}

// Whether the limit puts off or rules out a pulse that the valve could otherwise hand out now.
spec fn Turn.is_held_back(self, jets: Jets, target: Target, is_extra: Bool) -> Bool {
  @shot(jets, target) is :take_it(pulse)
    and not jets.fits(pulse.open_at, pulse.open_at + jets.line.min_pulse, is_extra)
}

// Whether a pulse keeps every rule but the air supply's, and min_pulse of it is enough for its
// item.
spec fn Turn.is_allowed(self, jets: Jets, passage: Window, pulse: Window) -> Bool {
  line = jets.line
  @belt.reading.time <= pulse.open_at <= @belt.reading.time + line.lookahead
    and jets.is_rested(@valve, pulse.open_at, pulse.close_at)
    and pulse.close_at <= jets.close_by(@valve)
    and line.min_pulse <= pulse.close_at - pulse.open_at <= line.max_pulse
    and aim.is_enough_air(line, passage, pulse.open_at, pulse.open_at + line.min_pulse)
}

// The pulse that's wanted, put off until there's air for it as it would be for a recovery. It may
// still have to be cut short, but min_pulse of it is enough for its item.
fn Turn.fitted(self, jets: Jets, target: Target, served: Set<ItemId>) -> Window? {
  proved require @is_for(jets)
  spec line = jets.line
  spec is_extra = served.has(target.item.id)
  spec expected = @passage(line, target.item)
  claim (result != @wanted(jets, target)) == @is_held_back(jets, target, is_extra)
  claim if result is some(pulse) {
    @is_allowed(jets, expected, pulse)
      and jets.fits(pulse.open_at, pulse.open_at + line.min_pulse, is_extra)
  }

  // It opens as soon as it fits, and only leaves its first gap if it can't wait for that long
  // there.
  spec limits = @limits(jets, @first_gap(jets, target, expected))
  spec latest = aim.latest_opening(line, expected, limits)
  claim if @wanted(jets, target) is some(wanted) {
    every moment in wanted.open_at..=latest {
      if jets.fits(moment, moment + line.min_pulse, is_extra) {
        result is some(pulse) and wanted.open_at <= pulse.open_at <= moment
      }
    }
  }

  var pulse = try @wanted(jets, target)
  spec first = pulse
  loop {
    invariant first.open_at <= pulse.open_at and @is_allowed(jets, expected, pulse)
    invariant pulse == first
      or not jets.fits(first.open_at, first.open_at + line.min_pulse, is_extra)
    invariant every moment in first.open_at..=latest {
      if jets.fits(moment, moment + line.min_pulse, is_extra) { pulse.open_at <= moment }
    }

    ready_at = jets.air_from(pulse.open_at, is_extra: served.has(target.item.id))
    if ready_at == pulse.open_at { return pulse }

    passage = @passage(jets.line, target.item)
    gap = jets.gap_for(@valve, passage, ready_at)
    prove if ready_at <= latest { jets.is_rested(@valve, ready_at, ready_at + line.min_pulse) }
    prove if ready_at <= latest { gap.ready_at == ready_at }
    prove if ready_at <= latest { @limits(jets, gap).close_by == limits.close_by }
    :take_it(later) = aim.choose_shot(jets.line, passage, @limits(jets, gap)) else return none
    prove if ready_at <= latest { later.open_at == ready_at }
    pulse = later
  }
}

// The valve's pulse for an item, with the limit or as if there were none.
fn Turn.offer(self, jets: Jets, target: Target, served: Set<ItemId>, is_limited: Bool) -> Window? {
  proved require @is_for(jets)

  if is_limited { @fitted(jets, target, served) } else { @wanted(jets, target) }
}

// `whole` is the shot merged with no thought of the air. Returns it if it fits, and otherwise cuts
// the shot short or merges less.
fn Turn.within_air(
  self,
  jets: Jets,
  shot: Window,
  whole: Window,
  waiting: [Window],
  close_by: Int,
  is_extra: Bool,
) -> Window {
  spec shortest = shot.open_at + jets.line.min_pulse
  proved require @is_for(jets) and @belt.reading.time <= shot.open_at == whole.open_at
  proved require shortest <= shot.close_at <= whole.close_at
  proved require jets.fits(shot.open_at, shortest, is_extra)
  claim result.open_at == shot.open_at and shortest <= result.close_at <= whole.close_at
  claim jets.fits(result.open_at, result.close_at, is_extra)

  // It's only cut short where it would stop fitting.
  claim result.close_at >= shot.close_at
    or not jets.fits(shot.open_at, result.close_at + 1, is_extra)
  claim if jets.fits(whole.open_at, whole.close_at, is_extra) { result == whole }

  end = jets.air_until(whole, is_extra)
  if end == whole.close_at { return whole }
  cut = Window { ..shot, close_at: min(shot.close_at, end) }
  aim.merge(jets.line, cut, waiting, close_by, end)
}

// A waiting item's pulse, which the valve could open at any moment from `open_at` to `last_open` if
// there were air for it.
pub data Request {
  open_at: Int,
  last_open: Int,
  is_extra: Bool,
  front: Int,
  off_middle: Int,  // how many valves it is from the one over the item's middle
}

// An item makes a request for each gap that has room for it.
pub fn Lane.requests(self, jets: Jets, turn: Turn, served: Set<ItemId>) -> List<Request> {
  proved require turn.is_for(jets)

  var requests = List<Request>()
  for target in @near {
    if not target.is_waiting() { continue }
    item = target.item
    passage = turn.passage(jets.line, item)
    var gap = turn.first_gap(jets, target, passage)
    loop {
      limits = turn.limits(jets, gap)
      :take_it(wanted) = aim.choose_shot(jets.line, passage, limits) else break
      requests.push(Request {
        open_at: wanted.open_at,
        last_open: aim.latest_opening(jets.line, passage, limits),
        is_extra: served.has(item.id),
        front: item.front,
        off_middle: (turn.valve - jets.line.middle_valve(item)).abs(),
      })

      gap = jets.gap_for(turn.valve, passage, gap.close_by else break)
    }
  }

  requests
}

// Adds this valve's items that a pulse counts for, whether it's this valve's or that of one which
// is done with the item.
pub fn Lane.list_served(self, ledger: Ledger, edit served: Set<ItemId>) {
  for target in @near {
    if target.has_air() or ledger.has_fired_on(target.item.id) { served.add(target.item.id) }
  }
}

// Adds the items that this valve's latest pulse was the first to count for. Returns the valves over
// them, along with this one.
pub fn Lane.serve(self, line: Line, valve: Size, edit served: Set<ItemId>) -> ValveRange {
  var first = valve, end = valve + 1
  for target in @near {
    if target.has_air() and served.add(target.item.id) {
      over = line.valves_over(target.item, 0)
      first = min(first, over.first)
      end = max(end, over.end)
    }
  }

  ValveRange { first, end }
}

// Hands out the valve's next pulse, if it has one, merged with those that it can take in.
pub fn Lane.fire(edit self, edit jets: Jets, turn: Turn, served: Set<ItemId>) -> Pulse? {
  proved require turn.is_for(jets)
  claim if result is some(pulse) {
    every item in jets.all_protected { not could_hit(jets.line, pulse, item) }
  }

  claim if result is some(pulse) {
    pulse.planned_at == turn.belt.reading
      and turn.belt.reading.time <= pulse.open_at <= turn.belt.reading.time + jets.line.lookahead
  }

  // It names an item, so it can't be taken for a purge.
  claim if result is some(pulse) { not pulse.items.is_empty() }

  // Even once it's cut short or merged, a pulse gives enough air to a waiting item by whose limit
  // it fits. So it only uses the reserve for an item that isn't served.
  claim if result is some(pulse) {
    any target in old @near {
      passage = turn.passage(jets.line, target.item)
      target.is_waiting()
        and aim.is_enough_air(jets.line, passage, pulse.open_at, pulse.close_at)
        and (old jets).fits(pulse.open_at, pulse.close_at, served.has(target.item.id))
    }
  }

  // An item only meets no_air if its pulse didn't fit beside those that were handed out before.
  claim @near.size == old @near.size
  claim every at, before in old @near {
    if @near[at].obstacle is some(:no_air) and before.obstacle is not some(:no_air) {
      turn.is_held_back(old jets, before, served.has(before.item.id))
    }
  }

  // An item comes to have a pulse just when a pulse names it.
  claim every id: ItemId {
    @has_pulse_for(id)
      == ((old self).has_pulse_for(id) or result is some(pulse) and pulse.items.has(id))
  }

  claim every id: ItemId { @holds(id) == (old self).holds(id) }
  claim jets.all_pulses == old jets.all_pulses + if result is some(pulse) { [pulse] } else { [] }
  claim jets.all_protected == old jets.all_protected
  claim jets.line == old jets.line
    and jets.reading == old jets.reading
    and jets.shown == old jets.shown

  chosen = @first_shot(jets, turn, served, is_limited: true)
  (first, shot) = try chosen
  passages = @near.map(target => turn.passage(jets.line, target.item))
  gap = jets.gap_for(turn.valve, passages[first], shot.open_at)
  prove jets.is_rested(turn.valve, shot.open_at, shot.open_at + jets.line.min_pulse)
  prove gap.ready_at == shot.open_at
  close_by = turn.limits(jets, gap).close_by
  prove shot.close_at <= close_by and jets.is_rested(turn.valve, shot.open_at, close_by)
  var waiting = List<Window>()
  for at, target in @near {
    if at != first and target.is_waiting() { waiting.push(passages[at]) }
  }

  whole = aim.merge(jets.line, shot, waiting, close_by, close_by)
  is_extra = served.has(@near[first].item.id)
  window = turn.within_air(jets, shot, whole, waiting, close_by, is_extra)

  // If the valve does just what it would with no limit, the limit has held nothing back.
  if jets.line.max_open is not none
      and (window != whole or chosen != @first_shot(jets, turn, served, is_limited: false)) {
    @note_no_air(jets, turn, served)
  }

  items = @assign(jets, turn, window, first, passages, close_by)
  pulse = jets.fire(turn.valve, window.open_at, window.close_at, items)
  _ = @review(jets, turn)
  pulse
}

// Whether a pulse that's about to be handed out for another item is this one's pulse too.
fn Turn.shares(self, jets: Jets, pulse: Window, passage: Window, close_by: Int) -> Bool {
  proved require passage.open_at < passage.close_at and pulse.close_at >= 0

  later = jets.gap_for(@valve, passage, pulse.close_at + jets.line.recovery)
  aim.shares(jets.line, pulse, passage, close_by, @limits(jets, later))
}

// Gives a pulse to the target that it was chosen for and to each that should get enough air from
// it, and returns the ids of those that were waiting.
fn Lane.assign(
  edit self,
  jets: Jets,
  turn: Turn,
  window: Window,
  first: Size,
  passages: [Window],
  close_by: Int,
) -> List<ItemId> {
  proved require every passage in passages { passage.open_at < passage.close_at }
  proved require passages.size == @near.size and window.close_at >= 0
  claim @near.size == old @near.size
  claim every id: ItemId { @holds(id) == (old self).holds(id) }
  claim every id: ItemId {
    @has_pulse_for(id) == ((old self).has_pulse_for(id) or result.has(id))
  }

  // Each item that's waiting, and is expected to get enough air, is named.
  claim every at, target in old @near {
    if target.is_waiting()
        and aim.is_enough_air(jets.line, passages[at], window.open_at, window.close_at) {
      result.has(target.item.id)
    }
  }

  // That air counts for it, and for an item whose own pulse may yet be ruled out.
  claim every at, target in @near {
    if aim.is_enough_air(jets.line, passages[at], window.open_at, window.close_at) {
      target.pulse?.pulse == window or any air in target.caught_by { air.pulse == window }
    }
  }

  // No earlier air is forgotten.
  claim every at, before in old @near {
    (before.is_waiting() or @near[at].pulse == before.pulse)
      and @near[at].was_caught == before.was_caught
      and every air in before.caught_by { @near[at].caught_by.has(air) }
  }

  claim every at, before in old @near { @near[at].obstacle == before.obstacle }

  var items = List<ItemId>()
  for at, edit target in @near {
    if at != first and not aim.covers(jets.line, window, passages[at]) { continue }
    air = Air.new(jets.line, turn.belt, target.item, window)
    is_waiting = target.is_waiting()
    if is_waiting { items.push(target.item.id) }
    if is_waiting and (at == first or turn.shares(jets, window, passages[at], close_by)) {
      target.set_own(air)
    } else {
      target.add_catch(air)
    }
  }

  items
}

// Counts a purge for each item that should get enough air from it, though it's aimed at none.
pub fn Lane.count_purge(edit self, line: Line, turn: Turn, window: Window) {
  claim every id: ItemId { @holds(id) == (old self).holds(id) }
  claim identical(@coming, old @coming) and @near.size == old @near.size

  // It counts for just those items, and changes nothing else.
  claim every at, before in old @near {
    passage = turn.passage(line, before.item)
    if aim.is_enough_air(line, passage, window.open_at, window.close_at) {
      is_caught(before, @near[at], Air.new(line, turn.belt, before.item, window))
    } else {
      @near[at] == before
    }
  }

  for edit target in @near {
    if aim.covers(line, window, turn.passage(line, target.item)) {
      target.add_catch(Air.new(line, turn.belt, target.item, window))
    }
  }
}

// Notes what holds up each waiting item, and returns whether any could have a pulse now.
pub fn Lane.review(edit self, jets: Jets, turn: Turn) -> Bool {
  proved require turn.is_for(jets)
  claim every id: ItemId { @has_pulse_for(id) == (old self).has_pulse_for(id) }
  claim every id: ItemId { @holds(id) == (old self).holds(id) }
  claim identical(@coming, old @coming) and @near.size == old @near.size
  claim every at, before in old @near { is_noted(before, @near[at], turn.shot(jets, before)) }
  claim every before in old @near {
    if before.is_waiting() and turn.shot(jets, before) is :take_it(_) { result }
  }

  var is_due = false
  for edit target in @near {
    if not target.is_waiting() { continue }
    match turn.shot(jets, target) {
      :take_it(_) => is_due = true
      :not_yet => {}
      :too_late => target.note_bad_timing(surprise(turn.belt))
      :recovering => target.note_obstacle(:recovering)
      :unsafe => {
        // A miss is never put down to protection unless there's an item to protect.
        prove jets.next_protected(turn.valve) is not none
        blocker =
          jets.next_protected(turn.valve) else panic("a Line leaves room for the shortest pulse")
        target.note_obstacle(:protected(blocker))
      }
    }
  }

  is_due
}

// Notes the waiting items whose pulses the limit puts off or rules out.
pub fn Lane.note_no_air(edit self, jets: Jets, turn: Turn, served: Set<ItemId>) {
  proved require turn.is_for(jets)
  claim every id: ItemId { @has_pulse_for(id) == (old self).has_pulse_for(id) }
  claim every id: ItemId { @holds(id) == (old self).holds(id) }
  claim identical(@coming, old @coming) and @near.size == old @near.size

  // It's noted just for those that are really held back, and never over an earlier obstacle.
  claim every at, before in old @near {
    is_met = before.is_waiting()
      and before.obstacle is none
      and turn.is_held_back(jets, before, served.has(before.item.id))
    @near[at] == if is_met { before.with_obstacle(:no_air) } else { before }
  }

  for edit target in @near {
    if not target.is_waiting() or target.obstacle is not none { continue }
    if turn.fitted(jets, target, served) != turn.wanted(jets, target) {
      target.note_obstacle(:no_air)
    }
  }
}

// Returns the target whose pulse opens first, with that pulse. A tie goes to the one that's farther
// ahead.
fn Lane.first_shot(
  self,
  jets: Jets,
  turn: Turn,
  served: Set<ItemId>,
  is_limited: Bool,
) -> (Size, Window)? {
  proved require turn.is_for(jets)
  claim if result is some((winner, window)) {
    winner < @near.size
      and @near[winner].is_waiting()
      and turn.offer(jets, @near[winner], served, is_limited) == window
  }

  // No item that could have a pulse is passed over, except for one that opens at least as soon.
  claim every target in @near {
    if target.is_waiting() and turn.offer(jets, target, served, is_limited) is some(own) {
      result is some((_, window)) and window.open_at <= own.open_at
    }
  }

  // Of those that could open just as soon, none is farther ahead than the winner.
  claim every target in @near {
    if target.is_waiting()
        and turn.offer(jets, target, served, is_limited) is some(own)
        and result is some((winner, window)) {
      window.open_at < own.open_at or @near[winner].item.front <= target.item.front
    }
  }

  var first: (Size, Window)? = none
  for at, target in @near {
    // The best so far beats or equals each item so far.
    invariant every done in 0..at {
      if @near[done].is_waiting()
          and turn.offer(jets, @near[done], served, is_limited) is some(own) {
        first is some((winner, best))
          and (best.open_at < own.open_at
            or best.open_at == own.open_at and @near[winner].item.front <= @near[done].item.front)
      }
    }

    if not target.is_waiting() { continue }
    window = turn.offer(jets, target, served, is_limited) else continue
    is_first = first is not some((winner, best))
      or window.open_at < best.open_at
      or window.open_at == best.open_at and target.item.front < @near[winner].item.front
    if is_first { first = (at, window) }
  }

  first
}
