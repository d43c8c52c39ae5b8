// Counts the valves that are open at each moment, since they all share one air supply.
import ./aim { Window }

// This many valves are open from the end of the step before, up to but not including `until`.
data Step { until: Int, open: Size }

// A step ends at each moment when a pulse opens or closes. After the last, no valve is open.
pub type Supply {
  steps: List<Step> = [],
  pub readonly peak: Size = 0,  // the most valves that are open at once, at any time
}
  claim is_in_order(@steps)

spec fn is_in_order(steps: [Step]) -> Bool {
  every later in 0..steps.size {
    every earlier in 0..later { steps[earlier].until < steps[later].until }
  }
}

spec fn is_in_step(steps: [Step], at: Int, moment: Int) -> Bool {
  0 <= at <= steps.size
    and (at == 0 or steps[at - 1].until <= moment)
    and (at == steps.size or moment < steps[at].until)
}

spec fn open_in(steps: [Step], moment: Int) -> Int {
  if steps.find_where(step => moment < step.until) is some(at) { steps[at].open } else { 0 }
}

// How many valves are open at this moment, unless it has been forgotten.
pub spec fn Supply.open_at(self, moment: Int) -> Int { open_in(@steps, moment) }

// Whether fewer than `limit` valves are open from one moment up to, but not including, another.
pub spec fn Supply.has_room(self, from: Int, to: Int, limit: Int) -> Bool {
  every moment in from..to { @open_at(moment) < limit }
}

pub fn Supply.new() -> Supply {
  claim every moment: Int { result.open_at(moment) == 0 }

  Supply {}
}

// The position of the step that the moment is in.
fn step_at(steps: [Step], moment: Int) -> Size {
  proved require is_in_order(steps)
  claim is_in_step(steps, result, moment)

  steps.partition_point(step => step.until <= moment)
}

// Makes a step end at this moment, and returns the position of the one after it.
fn split(edit steps: List<Step>, moment: Int) -> Size {
  proved require is_in_order(steps)
  claim is_in_order(steps)
  claim 0 < result <= steps.size and steps[result - 1].until == moment
  claim every other: Int { open_in(steps, other) == open_in(old steps, other) }
  claim every at, step in old steps {
    if step.until < moment { at < result and steps[at] == step }
  }

  at = step_at(steps, moment)
  if at > 0 and steps[at - 1].until == moment { return at }
  steps.insert(at, Step { until: moment, open: steps.get(at)?.open else 0 })
  at + 1
}

// Counts one more valve as open during the window.
pub fn Supply.add(edit self, window: Window) {
  require window.open_at < window.close_at
  claim every moment: Int {
    @open_at(moment) == (old self).open_at(moment) + Int(window.open_at <= moment < window.close_at)
  }

  first = split(edit @steps, window.open_at)
  end = split(edit @steps, window.close_at)
  for at in first..end {
    @steps[at].open += 1
    @peak = max(@peak, @steps[at].open)
  }
}

// Forgets the steps that are over, so that a long run is no slower than a short one.
pub fn Supply.forget_before(edit self, now: Int) {
  claim every moment: Int {
    moment < now or @open_at(moment) == (old self).open_at(moment)
  }

  @steps.remove_range(0, step_at(@steps, now))
}

// The earliest moment, no sooner than `from`, after which fewer than `limit` valves are open for
// the whole of `length`.
pub fn Supply.first_room(self, from: Int, length: Int, limit: Int) -> Int {
  proved require limit > 0 and length > 0
  claim from <= result and @has_room(result, result + length, limit)
  claim every sooner in from..result { not @has_room(sooner, sooner + length, limit) }

  var start = from
  for at in step_at(@steps, from)..@steps.size {
    invariant at == 0
      or @steps[at - 1].until < start + length and @has_room(start, @steps[at - 1].until, limit)

    step = @steps[at]
    spec begins = if at == 0 { start } else { @steps[at - 1].until }
    prove every sooner in start..step.until {
      if step.open >= limit { not @has_room(sooner, sooner + length, limit) }
    } by {
      prove @open_at(max(sooner, begins)) == step.open
    }

    if step.open >= limit { start = step.until } else if step.until - start >= length { break }
  }

  start
}

// The first moment of the window at which `limit` valves are open, or else its end.
pub fn Supply.room_until(self, window: Window, limit: Int) -> Int {
  proved require limit > 0 and window.open_at < window.close_at
  claim window.open_at <= result <= window.close_at and @has_room(window.open_at, result, limit)
  claim result == window.close_at or @open_at(result) >= limit

  var end = window.open_at
  for at in step_at(@steps, window.open_at)..@steps.size {
    invariant window.open_at <= end < window.close_at and is_in_step(@steps, at, end)

    step = @steps[at]
    if step.open >= limit { return end }
    if step.until >= window.close_at { break }
    end = step.until
  }

  window.close_at
}
