// The queue of unwanted items for one valve.
//
// Items wait by their place on the belt, and not by time. Their times are worked out afresh at each
// tick, so a change of speed or a stop only affects pulses that have already been handed out.
import ./aim { Limits, Shot, Window }
import ./air { Air }
import ./belt { BeltState, MicrometersPerSecond, Reading }
import ./jets { Gap, Jets, Pulse, could_hit, names }
import ./ledger { Ledger, MissReason, Settled, says_fired, times_settled }
import ./line { Item, ItemId, Line, ValveRange }

type Target {
  item: Item,
  // Its own pulse, until the ticks show whether it met that air. Without one, it's waiting.
  pulse: Air? = none,
  // Other pulses that should give it enough air too, until the ticks show whether they did.
  caught_by: List<Air> = [],
  was_caught: Bool = false,  // whether it has met one of those
  // The first thing that stopped a pulse which was otherwise possible.
  obstacle: MissReason? = none,
  // The first thing that went wrong with the timing, which explains a miss if there's no obstacle.
  bad_timing: MissReason? = none,
  is_settled: Bool = false,
}

// Whether a pulse that the ticks haven't ruled out counts for it.
fn Target.has_air(self) -> Bool {
  @pulse is not none or @was_caught or not @caught_by.is_empty()
}

fn is_nearer(a: Target, b: Target) -> Bool { a.item.front < b.item.front }

// Why an item has got further than the last tick expected.
fn surprise(belt: BeltState) -> MissReason {
  if belt.motion is :too_fast { return :too_fast }
  if belt.is_after_gap { :tick_gap } else { :speed_change }
}

// Whether a pulse for the item could already be due.
fn is_imminent(line: Line, now: Reading, item: Item) -> Bool {
  item.front < now.travel - line.camera_to_jets + line.max_travel(line.valve_delay + line.lookahead)
}

// Whether all of the item is past the jets.
pub fn has_passed(line: Line, now: Reading, item: Item) -> Bool {
  item.back() < now.travel - line.camera_to_jets
}

// Returns what the valve did about the item, once this tick makes that final.
fn Target.advance(edit self, line: Line, belt: BeltState) -> Settled? {
  proved require not @is_settled
  spec item = old @item
  spec is_past = item.front + item.length + line.camera_to_jets < belt.reading.travel
  spec judged = (old @pulse).map(air => air.after(line, belt, item))
  spec catches = (old @caught_by).map(air => air.after(line, belt, item))
  claim @item == item
  claim if result is some(settled) { settled.item == item.id } else { not is_past }
  claim @is_settled == (result is not none)

  // It keeps its own pulse unless the ticks rule that out, and the valve is done with it just when
  // it has met that air or passed.
  claim @pulse == if judged?.verdict is some(:ruled_out) { none } else { judged }
  claim @is_settled == (is_past or judged?.verdict is some(:met))

  // Any pulse that was expected to give it enough air counts, unless the ticks rule that air out.
  claim @has_air()
    == (@pulse is not none or old @was_caught or catches.any(air => air.verdict is not :ruled_out))

  claim if result is some(settled) { (settled.miss is none) == @has_air() }

  // No such air is forgotten between one tick and the next.
  claim @caught_by == catches.filter(air => air.verdict is :pending)
  claim @was_caught == (old @was_caught or catches.any(air => air.verdict is :met))

  // It's missed only once it has passed, and an obstacle comes before any fault in timing.
  claim if result is some(settled) and settled.miss is some(reason) {
    is_past and @pulse is none and reason == (@obstacle else @bad_timing else reason)
  }

  // A pulse that's written off clears what came before it, and counts as a change of speed.
  spec is_written_off =
    judged?.verdict is some(:ruled_out) or catches.any(air => air.verdict is :ruled_out)

  claim if is_written_off { @obstacle is none and @bad_timing is some(:speed_change) }
  claim if not is_written_off { @obstacle == old @obstacle }
  claim if not is_written_off and old @bad_timing is not none { @bad_timing == old @bad_timing }

  now = belt.reading
  if not @caught_by.is_empty() { @judge_catches(line, belt) }
  if @pulse is some(air) {
    own = air.after(line, belt, @item)
    @pulse = own
    match own.verdict {
      :pending => return none
      :met => return @settle(none)
      :ruled_out => {
        @pulse = none  // If the item is still to come, it gets another try.
        @write_off()
      }
    }
  }

  if belt.motion is :too_fast and is_imminent(line, now, @item) {
    @bad_timing = @bad_timing else :too_fast
  }

  if not has_passed(line, now, @item) { return none }
  @settle(if @has_air() { none } else { @obstacle else @bad_timing else surprise(belt) })
}

fn Target.judge_catches(edit self, line: Line, belt: BeltState) {
  judged = @caught_by.map(air => air.after(line, belt, @item))
  if judged.any(air => air.verdict is :met) { @was_caught = true }
  if judged.any(air => air.verdict is :ruled_out) { @write_off() }
  @caught_by = judged.filter(air => air.verdict is :pending)
}

// Notes that the item didn't come to a pulse's air when it was expected.
fn Target.write_off(edit self) {
  @obstacle = none
  @bad_timing = :speed_change
}

fn Target.settle(edit self, miss: MissReason?) -> Settled {
  @is_settled = true
  Settled { item: @item.id, miss }
}

pub type Lane {
  coming: Heap<Target> = Heap(),
  near: List<Target> = [],  // those that a pulse planned now could reach
}
  claim every target in @coming.items() { not target.has_air() and not target.is_settled }
  claim every target in @near { not target.is_settled }

// How many times the item is in this queue.
pub spec fn Lane.holds(self, id: Int) -> Int {
  times_among(@coming.items(), id) + times_among(@near, id)
}

// Whether the item is in this queue, with a pulse that the ticks haven't ruled out.
pub spec fn Lane.has_pulse_for(self, id: Int) -> Bool {
  any target in @near { target.item.id == id and target.has_air() }
}

// The items in this queue that have such a pulse.
pub spec fn Lane.ids_with_air(self) -> [ItemId] {
  claim every id: ItemId { result.has(id) == @has_pulse_for(id) }

  @near.filter(target => target.has_air()).map(target => target.item.id)
}

spec fn times_among(targets: [Target], id: Int) -> Int {
  targets.count(target => target.item.id == id)
}

pub fn Lane.new() -> Lane {
  claim every id: ItemId { result.holds(id) == 0 and not result.has_pulse_for(id) }

  Lane {}
}

pub fn Lane.add(edit self, line: Line, now: Reading?, item: Item) {
  claim every id: ItemId {
    @holds(id) == (old self).holds(id) + if id == item.id { 1 } else { 0 }
  }

  claim every id: ItemId { @has_pulse_for(id) == (old self).has_pulse_for(id) }

  is_late = now is some(reading) and is_imminent(line, reading, item)
  @coming.push(Target { item, bad_timing: if is_late { :detected_late } else { none } }, is_nearer)
}

// Moves the queue along to a new tick, and returns the items that this valve is done with.
pub fn Lane.advance(edit self, line: Line, belt: BeltState) -> List<Settled> {
  claim every id: ItemId {
    @holds(id) + times_settled(result, id) == (old self).holds(id)
  }

  claim every id: ItemId {
    if @has_pulse_for(id) or says_fired(result, id) { (old self).has_pulse_for(id) }
  }

  under_jets = belt.reading.travel - line.camera_to_jets
  horizon = under_jets + line.max_travel(line.valve_delay + line.lookahead + line.max_pulse)
  while @coming.peek() is some(next) and next.item.front <= horizon {
    @near.push(@coming.pop(is_nearer) else never)
  }

  var settled = List<Settled>()
  for edit target in @near {
    if target.advance(line, belt) is some(outcome) { settled.push(outcome) }
  }

  if not settled.is_empty() { @near.retain(target => not target.is_settled) }
  settled
}

// The items that count as fired on if the run ends now.
pub fn Lane.settle_early(self) -> List<Settled> {
  claim every id: ItemId { times_settled(result, id) <= @holds(id) }
  claim every id: ItemId { says_fired(result, id) == @has_pulse_for(id) }

  @near
    .filter(target => target.has_air())
    .map(target => Settled { item: target.item.id, miss: none })
}

// A valve's turn to plan, at a tick when the belt is moving.
pub data Turn { valve: Size, belt: BeltState, speed: MicrometersPerSecond }

fn Turn.passage(self, line: Line, item: Item) -> Window {
  aim.passage(line, @belt.reading, @speed, item)
}

// A pulse that ends the gap limits this one as a protected item does. It opens within the
// lookahead, so the gap may be gone by the next tick.
fn Turn.limits(self, jets: Jets, gap: Gap) -> Limits {
  safe_until = jets.close_by(@valve)
  Limits {
    now: @belt.reading.time,
    ready_at: gap.ready_at,
    close_by: min(safe_until, gap.close_by else safe_until),
    is_last_chance: gap.close_by is not none or jets.is_last_chance(@valve),
  }
}

// The valve's first gap with room for the target. One that other pulses have caught is waiting for
// a pulse for the rest of it, so it doesn't go ahead of those.
fn Turn.first_gap(self, jets: Jets, target: Target, passage: Window) -> Gap {
  proved require passage.open_at < passage.close_at

  now = @belt.reading.time
  caught_until = target.caught_by.max_by(air => air.pulse.close_at)?.pulse.close_at
  jets.gap_for(@valve, passage, max(now, caught_until else now))
}

// Whether the turn is one of these jets' valves, at their latest tick, and not rolled back.
pub spec fn Turn.is_for(self, jets: Jets) -> Bool {
  @valve < jets.line.valves and jets.reading == @belt.reading and jets.shown == @belt.reading
}

// What the valve could do for an item now, if it had all the air that it wanted.
fn Turn.shot(self, jets: Jets, target: Target) -> Shot {
  passage = @passage(jets.line, target.item)

  // Most items are far off, and it's slow to work out their limits.
  if aim.is_far_off(jets.line, passage, @belt.reading.time) { return :not_yet }
  aim.choose_shot(jets.line, passage, @limits(jets, @first_gap(jets, target, passage)))
}

fn Turn.wanted(self, jets: Jets, target: Target) -> Window? {
  if @shot(jets, target) is :take_it(pulse) { pulse } else { none }
}

// Whether the limit puts off or rules out a pulse that the valve could otherwise hand out now.
spec fn Turn.is_held_back(self, jets: Jets, target: Target, is_extra: Bool) -> Bool {
  @shot(jets, target) is :take_it(pulse)
    and not jets.fits(pulse.open_at, pulse.open_at + jets.line.min_pulse, is_extra)
}

// Whether a pulse keeps every rule but the air supply's, and min_pulse of it is enough for its
// item.
spec fn Turn.is_allowed(self, jets: Jets, passage: Window, pulse: Window) -> Bool {
  line = jets.line
  @belt.reading.time <= pulse.open_at <= @belt.reading.time + line.lookahead
    and jets.is_rested(@valve, pulse.open_at, pulse.close_at)
    and pulse.close_at <= jets.close_by(@valve)
    and line.min_pulse <= pulse.close_at - pulse.open_at <= line.max_pulse
    and aim.is_enough_air(line, passage, pulse.open_at, pulse.open_at + line.min_pulse)
}

// The pulse that's wanted, put off until there's air for it as it would be for a recovery. It may
// still have to be cut short, but min_pulse of it is enough for its item.
fn Turn.fitted(self, jets: Jets, target: Target, served: Set<ItemId>) -> Window? {
  proved require @is_for(jets)
  spec line = jets.line
  spec is_extra = served.has(target.item.id)
  spec expected = @passage(line, target.item)
  claim (result != @wanted(jets, target)) == @is_held_back(jets, target, is_extra)
  claim if result is some(pulse) {
    @is_allowed(jets, expected, pulse)
      and jets.fits(pulse.open_at, pulse.open_at + line.min_pulse, is_extra)
  }

  // It opens as soon as it fits, and only leaves its first gap if it can't wait for that long
  // there.
  spec limits = @limits(jets, @first_gap(jets, target, expected))
  spec latest = aim.latest_opening(line, expected, limits)
  claim if @wanted(jets, target) is some(wanted) {
    every moment in wanted.open_at..=latest {
      if jets.fits(moment, moment + line.min_pulse, is_extra) {
        result is some(pulse) and wanted.open_at <= pulse.open_at <= moment
      }
    }
  }

  var pulse = try @wanted(jets, target)
  spec first = pulse
  loop {
    invariant first.open_at <= pulse.open_at and @is_allowed(jets, expected, pulse)
    invariant pulse == first
      or not jets.fits(first.open_at, first.open_at + line.min_pulse, is_extra)
    invariant every moment in first.open_at..=latest {
      if jets.fits(moment, moment + line.min_pulse, is_extra) { pulse.open_at <= moment }
    }

    ready_at = jets.air_from(pulse.open_at, is_extra: served.has(target.item.id))
    if ready_at == pulse.open_at { return pulse }

    passage = @passage(jets.line, target.item)
    gap = jets.gap_for(@valve, passage, ready_at)
    prove if ready_at <= latest { jets.is_rested(@valve, ready_at, ready_at + line.min_pulse) }
    prove if ready_at <= latest { gap.ready_at == ready_at }
    prove if ready_at <= latest { @limits(jets, gap).close_by == limits.close_by }
    :take_it(later) = aim.choose_shot(jets.line, passage, @limits(jets, gap)) else return none
    prove if ready_at <= latest { later.open_at == ready_at }
    pulse = later
  }
}

// The valve's pulse for an item, with the limit or as if there were none.
fn Turn.offer(self, jets: Jets, target: Target, served: Set<ItemId>, is_limited: Bool) -> Window? {
  proved require @is_for(jets)

  if is_limited { @fitted(jets, target, served) } else { @wanted(jets, target) }
}

// `whole` is the shot merged with no thought of the air. Returns it if it fits, and otherwise cuts
// the shot short or merges less.
fn Turn.within_air(
  self,
  jets: Jets,
  shot: Window,
  whole: Window,
  waiting: [Window],
  close_by: Int,
  is_extra: Bool,
) -> Window {
  spec shortest = shot.open_at + jets.line.min_pulse
  proved require @is_for(jets) and @belt.reading.time <= shot.open_at == whole.open_at
  proved require shortest <= shot.close_at <= whole.close_at
  proved require jets.fits(shot.open_at, shortest, is_extra)
  claim result.open_at == shot.open_at and shortest <= result.close_at <= whole.close_at
  claim jets.fits(result.open_at, result.close_at, is_extra)

  // It's only cut short where it would stop fitting.
  claim result.close_at >= shot.close_at
    or not jets.fits(shot.open_at, result.close_at + 1, is_extra)
  claim if jets.fits(whole.open_at, whole.close_at, is_extra) { result == whole }

  end = jets.air_until(whole, is_extra)
  if end == whole.close_at { return whole }
  cut = Window { ..shot, close_at: min(shot.close_at, end) }
  aim.merge(jets.line, cut, waiting, close_by, end)
}

// A waiting item's pulse, which the valve could open at any moment from `open_at` to `last_open` if
// there were air for it.
pub data Request {
  open_at: Int,
  last_open: Int,
  is_extra: Bool,
  front: Int,
  off_middle: Int,  // how many valves it is from the one over the item's middle
}

// An item makes a request for each gap that has room for it.
pub fn Lane.requests(self, jets: Jets, turn: Turn, served: Set<ItemId>) -> List<Request> {
  proved require turn.is_for(jets)

  var requests = List<Request>()
  for target in @near {
    if target.pulse is not none { continue }
    item = target.item
    passage = turn.passage(jets.line, item)
    var gap = turn.first_gap(jets, target, passage)
    loop {
      limits = turn.limits(jets, gap)
      :take_it(wanted) = aim.choose_shot(jets.line, passage, limits) else break
      requests.push(Request {
        open_at: wanted.open_at,
        last_open: aim.latest_opening(jets.line, passage, limits),
        is_extra: served.has(item.id),
        front: item.front,
        off_middle: (turn.valve - jets.line.middle_valve(item)).abs(),
      })

      gap = jets.gap_for(turn.valve, passage, gap.close_by else break)
    }
  }

  requests
}

// Adds this valve's items that a pulse counts for, whether it's this valve's or that of one which
// is done with the item.
pub fn Lane.list_served(self, ledger: Ledger, edit served: Set<ItemId>) {
  for target in @near {
    if target.has_air() or ledger.has_fired_on(target.item.id) { served.add(target.item.id) }
  }
}

// Adds the items that this valve's latest pulse was the first to count for. Returns the valves over
// them, along with this one.
pub fn Lane.serve(self, line: Line, valve: Size, edit served: Set<ItemId>) -> ValveRange {
  var first = valve, end = valve + 1
  for target in @near {
    if target.has_air() and served.add(target.item.id) {
      over = line.valves_over(target.item, 0)
      first = min(first, over.first)
      end = max(end, over.end)
    }
  }

  ValveRange { first, end }
}

// Hands out the valve's next pulse, if it has one, merged with those that it can take in.
pub fn Lane.fire(edit self, edit jets: Jets, turn: Turn, served: Set<ItemId>) -> Pulse? {
  proved require turn.is_for(jets)
  claim if result is some(pulse) {
    every item in jets.all_protected { not could_hit(jets.line, pulse, item) }
  }

  claim if result is some(pulse) {
    pulse.planned_at == turn.belt.reading
      and turn.belt.reading.time <= pulse.open_at <= turn.belt.reading.time + jets.line.lookahead
  }

  // It names an item, so it can't be taken for a purge.
  claim if result is some(pulse) { not pulse.items.is_empty() }

  // Even once it's cut short or merged, a pulse gives enough air to a waiting item by whose limit
  // it fits. So it only uses the reserve for an item that isn't served.
  claim if result is some(pulse) {
    any target in old @near {
      passage = turn.passage(jets.line, target.item)
      target.pulse is none
        and aim.is_enough_air(jets.line, passage, pulse.open_at, pulse.close_at)
        and (old jets).fits(pulse.open_at, pulse.close_at, served.has(target.item.id))
    }
  }

  // An item only meets no_air if its pulse didn't fit beside those that were handed out before.
  claim @near.size == old @near.size
  claim every at, before in old @near {
    if @near[at].obstacle is some(:no_air) and before.obstacle is not some(:no_air) {
      turn.is_held_back(old jets, before, served.has(before.item.id))
    }
  }

  // An item comes to have a pulse just when a pulse names it.
  claim every id: ItemId {
    @has_pulse_for(id)
      == ((old self).has_pulse_for(id) or result is some(pulse) and pulse.items.has(id))
  }

  claim every id: ItemId { @holds(id) == (old self).holds(id) }
  claim jets.all_pulses == old jets.all_pulses + if result is some(pulse) { [pulse] } else { [] }
  claim jets.all_protected == old jets.all_protected
  claim jets.line == old jets.line
    and jets.reading == old jets.reading
    and jets.shown == old jets.shown

  chosen = @first_shot(jets, turn, served, is_limited: true)
  (first, shot) = try chosen
  passages = @near.map(target => turn.passage(jets.line, target.item))
  gap = jets.gap_for(turn.valve, passages[first], shot.open_at)
  prove jets.is_rested(turn.valve, shot.open_at, shot.open_at + jets.line.min_pulse)
  prove gap.ready_at == shot.open_at
  close_by = turn.limits(jets, gap).close_by
  prove shot.close_at <= close_by and jets.is_rested(turn.valve, shot.open_at, close_by)
  var waiting = List<Window>()
  for at, target in @near {
    if at != first and target.pulse is none { waiting.push(passages[at]) }
  }

  whole = aim.merge(jets.line, shot, waiting, close_by, close_by)
  is_extra = served.has(@near[first].item.id)
  window = turn.within_air(jets, shot, whole, waiting, close_by, is_extra)

  // If the valve does just what it would with no limit, the limit has held nothing back.
  if jets.line.max_open is not none
      and (window != whole or chosen != @first_shot(jets, turn, served, is_limited: false)) {
    @note_no_air(jets, turn, served)
  }

  items = @assign(jets, turn, window, first, passages, close_by)
  pulse = jets.fire(turn.valve, window.open_at, window.close_at, items)
  _ = @review(jets, turn)
  pulse
}

// Whether a pulse that's about to be handed out for another item is this one's pulse too.
fn Turn.shares(self, jets: Jets, pulse: Window, passage: Window, close_by: Int) -> Bool {
  proved require passage.open_at < passage.close_at and pulse.close_at >= 0

  later = jets.gap_for(@valve, passage, pulse.close_at + jets.line.recovery)
  aim.shares(jets.line, pulse, passage, close_by, @limits(jets, later))
}

// Gives a pulse to the target that it was chosen for and to each that should get enough air from
// it, and returns the ids of those that were waiting.
fn Lane.assign(
  edit self,
  jets: Jets,
  turn: Turn,
  window: Window,
  first: Size,
  passages: [Window],
  close_by: Int,
) -> List<ItemId> {
  proved require every passage in passages { passage.open_at < passage.close_at }
  proved require passages.size == @near.size and window.close_at >= 0
  claim @near.size == old @near.size
  claim every id: ItemId { @holds(id) == (old self).holds(id) }
  claim every id: ItemId {
    @has_pulse_for(id) == ((old self).has_pulse_for(id) or result.has(id))
  }

  // Each item that's waiting, and is expected to get enough air, is named.
  claim every at, target in old @near {
    if target.pulse is none
        and aim.is_enough_air(jets.line, passages[at], window.open_at, window.close_at) {
      result.has(target.item.id)
    }
  }

  // That air counts for it, and for an item whose own pulse may yet be ruled out.
  claim every at, target in @near {
    if aim.is_enough_air(jets.line, passages[at], window.open_at, window.close_at) {
      target.pulse?.pulse == window or any air in target.caught_by { air.pulse == window }
    }
  }

  // No earlier air is forgotten.
  claim every at, before in old @near {
    (before.pulse is none or @near[at].pulse == before.pulse)
      and @near[at].was_caught == before.was_caught
      and every air in before.caught_by { @near[at].caught_by.has(air) }
  }

  claim every at, before in old @near { @near[at].obstacle == before.obstacle }

  var items = List<ItemId>()
  for at, edit target in @near {
    if at != first and not aim.covers(jets.line, window, passages[at]) { continue }
    air = Air.new(jets.line, turn.belt, target.item, window)
    is_waiting = target.pulse is none
    if is_waiting { items.push(target.item.id) }
    if is_waiting and (at == first or turn.shares(jets, window, passages[at], close_by)) {
      target.pulse = air
    } else {
      target.caught_by.push(air)
    }
  }

  items
}

// Counts a purge for each item that should get enough air from it, though it's aimed at none.
pub fn Lane.count_purge(edit self, line: Line, turn: Turn, window: Window) {
  claim every id: ItemId { @holds(id) == (old self).holds(id) }
  claim identical(@coming, old @coming) and @near.size == old @near.size

  // It counts for just those items, and changes nothing else.
  claim every at, before in old @near {
    passage = turn.passage(line, before.item)
    if aim.is_enough_air(line, passage, window.open_at, window.close_at) {
      air = Air.new(line, turn.belt, before.item, window)
      @near[at].caught_by == before.caught_by + [air]
        and @near[at] == Target { ..before, caught_by: @near[at].caught_by }
    } else {
      @near[at] == before
    }
  }

  for edit target in @near {
    if aim.covers(line, window, turn.passage(line, target.item)) {
      target.caught_by.push(Air.new(line, turn.belt, target.item, window))
    }
  }
}

// Whether a target is as it was, except that its first obstacle and its first fault in timing have
// been noted. A note is never overwritten, and is only made for the shot that calls for it.
spec fn is_noted(before: Target, after: Target, shot: Shot) -> Bool {
  is_obstacle_right = match shot {
    _ if before.pulse is not none or before.obstacle is not none =>
      after.obstacle == before.obstacle
    :recovering => after.obstacle is some(:recovering)
    :unsafe => after.obstacle is some(:protected(_))
    else => after.obstacle is none
  }

  is_obstacle_right
    and (after.bad_timing == before.bad_timing or before.bad_timing is none and shot is :too_late)
    and after == Target { ..before, obstacle: after.obstacle, bad_timing: after.bad_timing }
}

// Notes what holds up each waiting item, and returns whether any could have a pulse now.
pub fn Lane.review(edit self, jets: Jets, turn: Turn) -> Bool {
  proved require turn.is_for(jets)
  claim every id: ItemId { @has_pulse_for(id) == (old self).has_pulse_for(id) }
  claim every id: ItemId { @holds(id) == (old self).holds(id) }
  claim identical(@coming, old @coming) and @near.size == old @near.size
  claim every at, before in old @near { is_noted(before, @near[at], turn.shot(jets, before)) }
  claim every before in old @near {
    if before.pulse is none and turn.shot(jets, before) is :take_it(_) { result }
  }

  var is_due = false
  for edit target in @near {
    if target.pulse is not none { continue }
    match turn.shot(jets, target) {
      :take_it(_) => is_due = true
      :not_yet => {}
      :too_late => target.bad_timing = target.bad_timing else surprise(turn.belt)
      :recovering => target.obstacle = target.obstacle else :recovering
      :unsafe => {
        // A miss is never put down to protection unless there's an item to protect.
        prove jets.next_protected(turn.valve) is not none
        blocker =
          jets.next_protected(turn.valve) else panic("a Line leaves room for the shortest pulse")
        target.obstacle = target.obstacle else :protected(blocker)
      }
    }
  }

  is_due
}

// Notes the waiting items whose pulses the limit puts off or rules out.
pub fn Lane.note_no_air(edit self, jets: Jets, turn: Turn, served: Set<ItemId>) {
  proved require turn.is_for(jets)
  claim every id: ItemId { @has_pulse_for(id) == (old self).has_pulse_for(id) }
  claim every id: ItemId { @holds(id) == (old self).holds(id) }
  claim identical(@coming, old @coming) and @near.size == old @near.size

  // It's noted just for those that are really held back, and never over an earlier obstacle.
  claim every at, before in old @near {
    is_met = before.pulse is none
      and before.obstacle is none
      and turn.is_held_back(jets, before, served.has(before.item.id))
    @near[at] == if is_met { Target { ..before, obstacle: :no_air } } else { before }
  }

  for edit target in @near {
    if target.pulse is not none or target.obstacle is not none { continue }
    if turn.fitted(jets, target, served) != turn.wanted(jets, target) { target.obstacle = :no_air }
  }
}

// Returns the target whose pulse opens first, with that pulse. A tie goes to the one that's farther
// ahead.
fn Lane.first_shot(
  self,
  jets: Jets,
  turn: Turn,
  served: Set<ItemId>,
  is_limited: Bool,
) -> (Size, Window)? {
  proved require turn.is_for(jets)
  claim if result is some((winner, window)) {
    winner < @near.size
      and @near[winner].pulse is none
      and turn.offer(jets, @near[winner], served, is_limited) == window
  }

  // No item that could have a pulse is passed over, except for one that opens at least as soon.
  claim every target in @near {
    if target.pulse is none and turn.offer(jets, target, served, is_limited) is some(own) {
      result is some((_, window)) and window.open_at <= own.open_at
    }
  }

  // Of those that could open just as soon, none is farther ahead than the winner.
  claim every target in @near {
    if target.pulse is none
        and turn.offer(jets, target, served, is_limited) is some(own)
        and result is some((winner, window)) {
      window.open_at < own.open_at or @near[winner].item.front <= target.item.front
    }
  }

  var first: (Size, Window)? = none
  for at, target in @near {
    // The best so far beats or equals each item so far.
    invariant every done in 0..at {
      if @near[done].pulse is none
          and turn.offer(jets, @near[done], served, is_limited) is some(own) {
        first is some((winner, best))
          and (best.open_at < own.open_at
            or best.open_at == own.open_at and @near[winner].item.front <= @near[done].item.front)
      }
    }

    if target.pulse is not none { continue }
    window = turn.offer(jets, target, served, is_limited) else continue
    is_first = first is not some((winner, best))
      or window.open_at < best.open_at
      or window.open_at == best.open_at and target.item.front < @near[winner].item.front
    if is_first { first = (at, window) }
  }

  first
}
