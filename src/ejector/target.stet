// One valve's record of one unwanted item: the pulses that count for it, and what got in its way.
import ./aim { Shot }
import ./belt { BeltState, Reading }
import ./ledger { MissReason, Settled }
import ./line { Item, Line }
import ./meeting { Meeting }

pub type Target {
  pub readonly item: Item,
  // Its own pulse, until the ticks show whether it met that air. Without one, it's waiting.
  pub readonly own: Meeting? = none,
  // Other pulses that should give it enough air too, until the ticks show whether they did.
  pub readonly caught_by: List<Meeting> = [],
  pub readonly was_caught: Bool = false,  // whether it has met one of those
  // The first thing that stopped a pulse which was otherwise possible.
  pub readonly obstacle: MissReason? = none,
  // The first thing that went wrong with the timing, which explains a miss if there's no obstacle.
  pub readonly bad_timing: MissReason? = none,
  pub readonly is_settled: Bool = false,
}

// `now` is the latest tick, if there has been one.
pub fn Target.new(line: Line, now: Reading?, item: Item) -> Target {
  is_late = now is some(reading) and is_imminent(line, reading, item)
  Target { item, bad_timing: if is_late { :detected_late } else { none } }
}

pub fn Target.is_waiting(self) -> Bool { @own is none }

// Whether a pulse that the ticks haven't ruled out counts for it.
pub fn Target.has_air(self) -> Bool { @own is not none or @was_caught or not @caught_by.is_empty() }

pub fn Target.set_own(edit self, meeting: Meeting) { @own = meeting }

pub fn Target.add_catch(edit self, meeting: Meeting) { @caught_by.push(meeting) }

pub fn Target.note_obstacle(edit self, reason: MissReason) { @obstacle = @obstacle else reason }

pub fn Target.note_bad_timing(edit self, reason: MissReason) {
  @bad_timing = @bad_timing else reason
}

// Why an item has got further than the last tick expected.
pub fn surprise(belt: BeltState) -> MissReason {
  if belt.motion is :too_fast { return :too_fast }
  if belt.is_after_gap { :tick_gap } else { :speed_change }
}

// Whether a pulse for the item could already be due.
fn is_imminent(line: Line, now: Reading, item: Item) -> Bool {
  item.front
    < now.farthest - line.camera_to_jets + line.max_travel(line.valve_delay + line.lookahead)
}

// Whether all of the item is past the jets.
pub fn has_passed(line: Line, now: Reading, item: Item) -> Bool {
  item.back() < now.farthest - line.camera_to_jets
}

// Returns what the valve did about the item, once this tick makes that final.
pub fn Target.advance(edit self, line: Line, belt: BeltState) -> Settled? {
  proved require not @is_settled
  spec item = old @item
  spec is_past = item.front + item.length + line.camera_to_jets < belt.reading.farthest
  spec judged = (old @own).map(meeting => meeting.after(line, belt.reading, item))
  spec catches = (old @caught_by).map(meeting => meeting.after(line, belt.reading, item))
  claim @item == item
  claim if result is some(settled) { settled.item == item.id } else { not is_past }
  claim @is_settled == (result is not none)

  // It keeps its own pulse unless the ticks rule that out, and the valve is done with it just when
  // it has met that air or passed.
  claim @own == if judged?.verdict is some(:ruled_out) { none } else { judged }
  claim @is_settled == (is_past or judged?.verdict is some(:met))

  // Any pulse that was expected to give it enough air counts, unless the ticks rule that air out.
  claim @has_air()
    == (@own is not none
      or old @was_caught
      or catches.any(meeting => meeting.verdict is not :ruled_out))

  claim if result is some(settled) { (settled.miss is none) == @has_air() }

  // No such air is forgotten between one tick and the next.
  claim @caught_by == catches.filter(meeting => meeting.verdict is :pending)
  claim @was_caught == (old @was_caught or catches.any(meeting => meeting.verdict is :met))

  // It's missed only once it has passed, and an obstacle comes before any fault in timing.
  claim if result is some(settled) and settled.miss is some(reason) {
    is_past and @own is none and reason == (@obstacle else @bad_timing else reason)
  }

  // A pulse that's written off clears what came before it, and counts as a change of speed.
  spec is_written_off =
    judged?.verdict is some(:ruled_out) or catches.any(meeting => meeting.verdict is :ruled_out)

  claim if is_written_off { @obstacle is none and @bad_timing is some(:speed_change) }
  claim if not is_written_off { @obstacle == old @obstacle }
  claim if not is_written_off and old @bad_timing is not none { @bad_timing == old @bad_timing }

  now = belt.reading
  if not @caught_by.is_empty() { @judge_catches(line, now) }
  if @own is some(meeting) {
    own = meeting.after(line, now, @item)
    @own = own
    match own.verdict {
      :pending => return none
      :met => return @settle(none)
      :ruled_out => {
        @own = none  // If the item is still to come, it gets another try.
        @write_off()
      }
    }
  }

  if belt.motion is :too_fast and is_imminent(line, now, @item) { @note_bad_timing(:too_fast) }

  if not has_passed(line, now, @item) { return none }
  @settle(if @has_air() { none } else { @obstacle else @bad_timing else surprise(belt) })
}

fn Target.judge_catches(edit self, line: Line, now: Reading) {
  judged = @caught_by.map(meeting => meeting.after(line, now, @item))
  if judged.any(meeting => meeting.verdict is :met) { @was_caught = true }
  if judged.any(meeting => meeting.verdict is :ruled_out) { @write_off() }
  @caught_by = judged.filter(meeting => meeting.verdict is :pending)
}

// Notes that the item didn't come to a pulse's air when it was expected.
fn Target.write_off(edit self) {
  @obstacle = none
  @bad_timing = :speed_change
}

fn Target.settle(edit self, miss: MissReason?) -> Settled {
  @is_settled = true
  Settled { item: @item.id, miss }
}

// Whether a target is as it was, except that its first obstacle and its first fault in timing have
// been noted. A note is never overwritten, and is only made for the shot that calls for it.
pub spec fn is_noted(before: Target, after: Target, shot: Shot) -> Bool {
  is_obstacle_right = match shot {
    _ if not before.is_waiting() or before.obstacle is not none => after.obstacle == before.obstacle
    :recovering => after.obstacle is some(:recovering)
    :unsafe => after.obstacle is some(:protected(_))
    else => after.obstacle is none
  }

  is_obstacle_right
    and (after.bad_timing == before.bad_timing or before.bad_timing is none and shot is :too_late)
    and after == Target { ..before, obstacle: after.obstacle, bad_timing: after.bad_timing }
}

// Whether a target is as it was, except that one more pulse has caught it.
pub spec fn is_caught(before: Target, after: Target, meeting: Meeting) -> Bool {
  after.caught_by == before.caught_by + [meeting]
    and after == Target { ..before, caught_by: after.caught_by }
}

pub spec fn Target.with_obstacle(self, obstacle: MissReason) -> Target {
  Target { ..self, obstacle }
}
