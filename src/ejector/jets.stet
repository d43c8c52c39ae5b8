// The row of valves, and the rules about when one may blow. Only this module can make a Pulse.
// It only says whether a pulse is allowed, and gaps.stet searches for one that is.
//
// Nothing here uses the belt's measured speed. From the latest tick on, the belt is taken to be
// anywhere from stopped dead to running at max_speed, and a pulse has to be safe in every case.
import ./aim { Window }
import ./belt { Reading, is_too_fast }
import ./line { Item, ItemId, Line, Position, is_in_lane }
import ./supply { Supply }

// The times are those of the commands to the valve. The air follows each by the valve's delay.
pub type Pulse {
  pub readonly valve: Size,
  pub readonly open_at: Int,
  pub readonly close_at: Int,
  pub readonly items: List<ItemId>,  // the unwanted items that it's aimed at, or none for a purge
  pub readonly planned_at: Reading,
}

pub fn Pulse.window(self) -> Window { Window { open_at: @open_at, close_at: @close_at } }

// Whether one of these pulses is aimed at the item.
pub spec fn names(pulses: [Pulse], id: Int) -> Bool {
  any pulse in pulses { pulse.items.has(id) }
}

// Whether a pulse is aimed at no item, and opens at its tick's own time for min_pulse.
pub spec fn is_purge(line: Line, pulse: Pulse) -> Bool {
  pulse.items.is_empty()
    and pulse.open_at == pulse.planned_at.time
    and pulse.close_at == pulse.open_at + line.min_pulse
}

// How many of these pulses are purges of the valve.
pub spec fn times_purged(pulses: [Pulse], valve: Int) -> Int {
  pulses.count(pulse => pulse.valve == valve and pulse.items.is_empty())
}

// How many of these pulses have their valves open at this moment.
pub spec fn open_at_once(pulses: [Pulse], moment: Int) -> Int {
  pulses.count(pulse => pulse.open_at <= moment < pulse.close_at)
}

// Whether any belt that keeps to max_speed could bring the item within the clearance of this
// pulse's air, wherever in its count the item is. It works in nanometers, in which a millimeter per
// second is one per microsecond.
pub spec fn could_hit(line: Line, pulse: Pulse, item: Item) -> Bool {
  nearest = (pulse.planned_at.travel - line.camera_to_jets) * 1000
  is_in_lane(line, pulse.valve, item, line.clearance)
    and nearest < (item.front + item.length + line.clearance + 1) * 1000 + line.nanometers_per_count
    and (item.front - line.clearance) * 1000 < air_reach(line, pulse)
}

// The place on the belt, in nanometers, that can't quite have reached the jets when the air stops.
pub spec fn air_reach(line: Line, pulse: Pulse) -> Int {
  (pulse.planned_at.travel - line.camera_to_jets + 1) * 1000
    + line.nanometers_per_count
    + line.max_speed * (pulse.close_at + line.valve_delay - pulse.planned_at.time)
}

// What `could_hit` means on the real belt. Its true travel, in nanometers, was `at_tick` when the
// encoder showed `count`, and is `later` at some `moment` before the air stops. However it got
// there, short of going backward or too fast, the item isn't within the clearance of the jets.
// The item is really at `true_front`, and was reported by the count at that place, `front_count`.
pub proof fn air_misses(
  line: Line,
  pulse: Pulse,
  item: Item,
  front_count: Int,
  true_front: Int,
  count: Int,
  at_tick: Int,
  moment: Int,
  later: Int,
) {
  require not could_hit(line, pulse, item) and is_in_lane(line, pulse.valve, item, line.clearance)
  require item.front == (front_count * line.nanometers_per_count).floor_div(1000)
  require 0 <= true_front - front_count * line.nanometers_per_count <= line.nanometers_per_count
  require pulse.planned_at.travel == (count * line.nanometers_per_count).floor_div(1000)
  require count * line.nanometers_per_count <= at_tick < (count + 1) * line.nanometers_per_count
  require pulse.planned_at.time <= moment <= pulse.close_at + line.valve_delay
  require at_tick <= later <= at_tick + line.max_speed * (moment - pulse.planned_at.time)
  claim later < true_front + (line.camera_to_jets - line.clearance) * 1000
    or later > true_front + (line.camera_to_jets + item.length + line.clearance) * 1000
}

// The belt has done what protection takes it never to do, so a protected item may have been hit.
pub type Warning = too_fast | rolled_back

// Whether the encoder shows the belt to be where a pulse wasn't checked for: behind where it was at
// the pulse's tick, or farther on than max_speed could have taken it.
pub spec fn has_strayed(line: Line, pulse: Pulse, time: Int, travel: Int) -> Bool {
  moved = travel - pulse.planned_at.travel
  moved < 0
    or (moved - 2) * 1000
      >= line.nanometers_per_count + line.max_speed * (time - pulse.planned_at.time)
}

// A pulse from when it's handed out until its air has stopped.
data UnderWay { planned_at: Reading, close_at: Int }

type Valve {
  protected: Heap<Item> = Heap(),   // those in or near its lane that haven't passed, nearest first
  last_passed: Item? = none,        // of those that have passed, the one whose back is hindmost
  booked: List<Window> = [],        // its pulses in order, less some that it has recovered from
  swept_to: Int = Int.min_value(),  // no pulse so far can reach this place on the belt
}
  claim is_heap(@protected.items(), is_nearer)

fn is_nearer(a: Item, b: Item) -> Bool { a.front < b.front }

fn Valve.protect(edit self, item: Item) {
  claim @booked == old @booked and @swept_to == old @swept_to
  claim @protected.items().has(item)
  claim every other in (old self).protected.items() { @protected.items().has(other) }

  @protected.push(item, is_nearer)
}

// A protected item has cleared the jets at this travel if its back is ahead of this place, even
// though it may be a step behind where it was reported.
fn cleared_to(line: Line, travel: Position) -> Int {
  travel - line.camera_to_jets - line.clearance - line.step()
}

// Forgets the protected items that are wholly ahead of `place`, apart from the first that a
// rollback would bring under the jets.
fn Valve.forget_passed(edit self, place: Int) {
  claim @booked == old @booked and @swept_to == old @swept_to
  claim every item in (old self).protected.items() {
    @protected.items().has(item) or item.back() < place and @has_passed(item)
  }

  claim if old @last_passed is some(item) { @has_passed(item) }
  claim @last_passed == old @last_passed or @last_passed is some(item) and item.back() < place

  while @protected.peek() is some(item) and item.back() < place {
    if @last_passed is not some(last) or last.back() < item.back() { @last_passed = item }
    @protected.pop(is_nearer)
  }
}

// Whether a rollback can't bring the item back without bringing `last_passed` back too.
spec fn Valve.has_passed(self, item: Item) -> Bool {
  @last_passed is some(last) and item.back() <= last.back()
}

// Whether these pulses are in order of time, with a rest after each.
pub spec fn is_in_order(line: Line, booked: [Window]) -> Bool {
  every later, pulse in booked {
    pulse.open_at < pulse.close_at
      and every earlier in 0..later { booked[earlier].close_at + line.recovery <= pulse.open_at }
  }
}

pub type Jets {
  pub readonly line: Line,
  pub readonly reading: Reading?,  // from the latest tick
  valves: List<Valve>,
  under_way: List<UnderWay>,
  pub readonly supply: Supply,  // which only counts pulses if the line has a max_open
  pub readonly all_protected: ProofOnly<List<Item>>,
  pub readonly all_pulses: ProofOnly<List<Pulse>>,
} where valves.size == line.valves
  // No pulse is too long or too short.
  claim every pulse in @all_pulses {
    @line.min_pulse <= pulse.close_at - pulse.open_at <= @line.max_pulse
  }
  // A valve always gets its rest between two pulses, in whichever order they were handed out.
  claim every later in 0..@all_pulses.size {
    every earlier in 0..later {
      if @all_pulses[earlier].valve == @all_pulses[later].valve {
        @all_pulses[earlier].close_at + @line.recovery <= @all_pulses[later].open_at
          or @all_pulses[later].close_at + @line.recovery <= @all_pulses[earlier].open_at
      }
    }
  }
  // A valve's air never runs on from one pulse into another, so max_pulse limits every blast.
  claim every later in 0..@all_pulses.size {
    every earlier in 0..later {
      if @all_pulses[earlier].valve == @all_pulses[later].valve {
        @all_pulses[earlier].close_at < @all_pulses[later].open_at
          or @all_pulses[later].close_at < @all_pulses[earlier].open_at
      }
    }
  }
  // No more than max_open valves are ever open at once.
  claim every moment: Int {
    if @line.max_open is some(most) { open_at_once(@all_pulses, moment) <= most }
  }
  // The supply knows of every pulse that a new one could overlap.
  claim every moment: Int {
    @line.max_open is none
      or @reading is some(now) and moment < now.time
      or @supply.open_at(moment) == open_at_once(@all_pulses, moment)
  }
  // Each valve remembers enough of its pulses.
  claim every pulse in @all_pulses {
    pulse.valve < @valves.size
      and @valves[pulse.valve].booked.last() is some(last)
      and pulse.close_at <= last.close_at
      and air_reach(@line, pulse) <= @valves[pulse.valve].swept_to * 1000
  }
  // A valve has booked every pulse that it has yet to recover from, and only its own pulses.
  claim every pulse in @all_pulses {
    pulse.valve < @valves.size and @valves[pulse.valve].booked.has(pulse.window())
      or @reading is some(now) and pulse.close_at + @line.recovery <= now.time
  }
  claim every at, valve in @valves {
    every window in valve.booked {
      any pulse in @all_pulses { pulse.valve == at and pulse.window() == window }
    }
  }
  // They're in order of time, with a rest after each.
  claim every valve in @valves { is_in_order(@line, valve.booked) }
  // A pulse is watched until a tick shows that its air has stopped.
  claim every pulse in @all_pulses {
    @under_way.has(UnderWay { planned_at: pulse.planned_at, close_at: pulse.close_at })
      or @reading is some(now) and pulse.close_at + @line.valve_delay <= now.time
  }
  // Each valve knows of every protected item that it could still hit.
  claim every item in @all_protected {
    every valve in 0..@valves.size {
      if is_in_lane(@line, valve, item, @line.clearance) {
        @valves[valve].protected.items().has(item) or @valves[valve].has_passed(item)
      }
    }
  }
  // Only a rollback can bring one that has passed near the jets again.
  claim every valve in @valves {
    if valve.last_passed is some(item) {
      @reading is some(now) and item.back() < cleared_to(@line, now.farthest)
    }
  }
  // No pulse has come near belt that the camera may still report on.
  claim every valve in @valves {
    valve.swept_to == Int.min_value()
      or @reading is some(now)
        and valve.swept_to <= now.farthest - @line.detection_lag - @line.clearance
  }

pub fn Jets.new(line: Line) -> Jets {
  Jets {
    line,
    reading: none,
    valves: List.filled_by(line.valves, _ => Valve {}),
    under_way: [],
    supply: Supply.new(),
    all_protected: proof_only([]),
    all_pulses: proof_only([]),
  }
}

// Keeps every later pulse off the item. Returns false if an earlier pulse may hit it.
pub fn Jets.protect(edit self, item: Item) -> Bool {
  claim @all_protected == old @all_protected + [item]
  claim @all_pulses == old @all_pulses and @reading == old @reading and @line == old @line
  claim if result {
    every pulse in @all_pulses { not could_hit(@line, pulse, item) }
  }

  // An item that's reported within the line's detection_lag is always in time.
  claim result or @reading is some(now) and now.farthest - item.front > @line.detection_lag

  range = @line.valves_over(item, @line.clearance)
  for valve in range.first..range.end {
    // The valves so far have the item.
    invariant every done in range.first..valve { @valves[done].protected.items().has(item) }

    // No valve has lost an item.
    invariant every at in 0..@valves.size {
      every other in (old @valves)[at].protected.items() {
        @valves[at].protected.items().has(other)
      }
    }

    @valves[valve].protect(item)
  }

  @all_protected = proof_only(@all_protected + [item])

  @valves[range.first..range.end].all(valve => valve.swept_to <= item.front - @line.clearance)
}

// Says whether a new tick shows that a pulse which was under way may not have been safe.
pub fn Jets.warning(self, now: Reading) -> Warning? {
  claim every pulse in @all_pulses {
    if @was_under_way(pulse) and has_strayed(@line, pulse, now.time, now.travel) {
      result is not none
    }
  }

  if @under_way.any(pulse => now.travel < pulse.planned_at.travel) { return :rolled_back }
  if @under_way.any(pulse => is_too_fast(@line, pulse.planned_at, now)) { return :too_fast }
  none
}

// Whether the pulse's air had yet to stop at the last tick.
pub spec fn Jets.was_under_way(self, pulse: Pulse) -> Bool {
  @reading is some(now) and now.time < pulse.close_at + @line.valve_delay
}

pub fn Jets.advance(edit self, now: Reading) {
  require @reading is not some(before) or before.farthest <= now.farthest
  proved require @reading is not some(before) or before.farthest <= now.farthest
  proved require @reading is not some(before) or before.time <= now.time
  claim @reading == now and @line == old @line
  claim @all_pulses == old @all_pulses and @all_protected == old @all_protected

  @reading = now
  @under_way.retain(pulse => now.time - @line.valve_delay < pulse.close_at)
  @supply.forget_before(now.time)
  place = cleared_to(@line, now.farthest)
  for edit valve in @valves {
    // Each valve's last passed item is clear of the jets. Saying so spares the proof a long search.
    invariant every at in 0..@valves.size {
      if @valves[at].last_passed is some(item) { item.back() < place }
    }

    valve.forget_passed(place)
  }
}

// The valve's pulses, less some that it has recovered from.
pub fn Jets.booked(self, valve: Size) -> [Window] {
  require valve < @line.valves
  claim is_in_order(@line, result)

  @valves[valve].booked
}

// Whether a pulse would leave the valve its rest, both after its earlier pulses and before any that
// have been handed out for later.
pub spec fn Jets.is_rested(self, valve: Size, open_at: Int, close_at: Int) -> Bool {
  valve < @valves.size and every other in @valves[valve].booked {
    other.close_at + @line.recovery <= open_at or close_at + @line.recovery <= other.open_at
  }
}

fn Jets.is_free(self, valve: Size, open_at: Int, close_at: Int) -> Bool {
  require valve < @line.valves
  claim result == @is_rested(valve, open_at, close_at)

  @valves[valve].booked.all(other => {
    other.close_at + @line.recovery <= open_at or close_at + @line.recovery <= other.open_at
  })
}

// The protected item that's under the valve, or else the next one to come.
pub fn Jets.next_protected(self, valve: Size) -> ItemId? {
  require valve < @line.valves

  @valves[valve].protected.peek()?.id
}

// Whether the belt has rolled back so far that a protected item which had passed no longer has.
pub fn Jets.is_protected_back(self, valve: Size) -> Bool {
  require valve < @line.valves

  @reading is some(now)
    and @valves[valve].last_passed is some(item)
    and item.back() >= cleared_to(@line, now.travel)
}

// The last moment at which a pulse that's planned now may close. Its air has to stop short of the
// next protected item, and of any belt that the camera may still report on.
pub fn Jets.close_by(self, valve: Size) -> Int {
  require valve < @line.valves

  // Only a protected item can rule out the shortest pulse.
  claim if @reading is some(now) and @next_protected(valve) is none {
    result >= now.time + @line.lookahead + @line.min_pulse
  }

  now = @reading else return 0
  var edge = now.farthest - @line.detection_lag
  if @valves[valve].protected.peek() is some(item) { edge = min(edge, item.front) }
  now.time + max(room_before(@line, now, edge), 0) * 1000 / @line.max_speed - @line.valve_delay
}

// How far the belt can surely go before this place comes within the clearance of the jets.
fn room_before(line: Line, now: Reading, place: Int) -> Int {
  place - line.clearance - (now.farthest - line.camera_to_jets + line.encoder_error())
}

// How far the belt can surely go before the valve's next protected item is within the clearance.
pub fn Jets.room_to_protected(self, valve: Size) -> Int? {
  require valve < @line.valves

  room_before(@line, try @reading, (try @valves[valve].protected.peek()).front)
}

// Whether a pulse fits in the air supply, counting itself and all that have been handed out.
pub spec fn Jets.fits(self, open_at: Int, close_at: Int, is_extra: Bool) -> Bool {
  @line.max_open is not some(most) or every moment in open_at..close_at {
    open_at_once(@all_pulses, moment) + 1 <= if is_extra { most - @line.reserve } else { most }
  }
}

// The first moment of the window at which there's no air for another valve, or else its end.
pub fn Jets.fits_until(self, window: Window, is_extra: Bool) -> Int {
  proved require @reading is some(now) and now.time <= window.open_at < window.close_at
  claim window.open_at <= result <= window.close_at and @fits(window.open_at, result, is_extra)
  claim result == window.close_at or not @fits(result, result + 1, is_extra)

  @supply.room_until(window, @line.open_limit(is_extra) else return window.close_at)
}

// Makes a pulse, and books the valve and the air for it.
// allow(slow-guard): The check of the valve's rest is kept as a last defense, though it's proved. It
// goes once through the valve's booked pulses, as booking this one does anyway.
pub fn Jets.fire(
  edit self,
  valve: Size,
  open_at: Int,
  close_at: Int,
  take items: List<ItemId>,
) -> Pulse {
  require valve < @line.valves
  require @reading is some(now) and now.time <= open_at
  require @is_free(valve, open_at, close_at)
  require open_at < close_at <= @close_by(valve) and not @is_protected_back(valve)
  require @line.min_pulse <= close_at - open_at <= @line.max_pulse

  // The planner is proved never to trip those checks, so its safety doesn't rest on a panic.
  proved require @reading is some(now) and now.time <= open_at
  proved require @is_rested(valve, open_at, close_at)
  proved require open_at < close_at <= @close_by(valve) and not @is_protected_back(valve)
  proved require @line.min_pulse <= close_at - open_at <= @line.max_pulse

  // Nor does it ever ask for more air than there is.
  proved require @fits(open_at, close_at, is_extra: false)

  // The pulse can't hit any item that was ever protected.
  claim every item in @all_protected { not could_hit(@line, result, item) }

  // Nor could it from anywhere up to the farthest that the belt has been.
  claim every travel: Position {
    if @reading is some(now) and result.planned_at.travel <= travel <= now.farthest {
      moved = Pulse { ..result, planned_at: Reading { ..now, travel } }
      every item in @all_protected { not could_hit(@line, moved, item) }
    }
  }

  claim result.valve == valve and result.open_at == open_at and result.close_at == close_at
  claim @reading == result.planned_at and result.items == old items
  claim @all_pulses == old @all_pulses + [result]
  claim @all_protected == old @all_protected and @reading == old @reading and @line == old @line

  now = @reading else never

  // To stop short of the nearest protected item is to stop short of them all.
  proof heap_root_is_minimum(@valves[valve].protected.items(), is_nearer)

  travel = @line.max_travel(close_at + @line.valve_delay - now.time)
  reach = now.farthest - @line.camera_to_jets + @line.encoder_error() + travel
  @valves[valve].swept_to = max(@valves[valve].swept_to, reach)
  @valves[valve].booked.retain(other => now.time < other.close_at + @line.recovery)
  place = @valves[valve].booked.partition_point(other => other.open_at < open_at)
  @valves[valve].booked.insert(place, Window { open_at, close_at })
  @under_way.push(UnderWay { planned_at: now, close_at })
  if @line.max_open is not none { @supply.add(Window { open_at, close_at }) }

  pulse = Pulse { valve, open_at, close_at, items, planned_at: now }
  @all_pulses = proof_only(@all_pulses + [pulse])
  pulse
}

// Opens the valve now, for the shortest pulse and at no item, if the rules allow that. The reserve
// is kept for items, so a purge has to fit as an extra pulse does.
pub fn Jets.purge(edit self, valve: Size) -> Pulse? {
  require valve < @line.valves
  claim if result is some(pulse) {
    pulse.valve == valve
      and is_purge(@line, pulse)
      and @reading == pulse.planned_at
      and (old self).fits(pulse.open_at, pulse.close_at, is_extra: true)
      and every item in @all_protected { not could_hit(@line, pulse, item) }
  }

  // It's only held up by a protected item, by another pulse of this valve or by the air supply.
  claim if result is none and @reading is some(now) {
    end = now.time + @line.min_pulse
    @next_protected(valve) is not none and end > @close_by(valve)
      or @is_protected_back(valve)
      or not @fits(now.time, end, is_extra: true)
      or any other in @all_pulses {
        other.valve == valve
          and now.time < other.close_at + @line.recovery
          and other.open_at < end + @line.recovery
      }
  }

  claim @all_pulses == old @all_pulses + if result is some(pulse) { [pulse] } else { [] }
  claim @all_protected == old @all_protected and @reading == old @reading and @line == old @line

  open_at = (try @reading).time
  close_at = open_at + @line.min_pulse
  if not @is_free(valve, open_at, close_at) { return none }
  if close_at > @close_by(valve) or @is_protected_back(valve) { return none }
  if @fits_until(Window { open_at, close_at }, is_extra: true) < close_at { return none }
  @fire(valve, open_at, close_at, [])
}
