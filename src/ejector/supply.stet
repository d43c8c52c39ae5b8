// Counts the valves that are open at each moment, since they all share one air supply.
import ./aim { Window }

// This many valves are open from the end of the step before, up to but not including `until`.
data Step { until: Int, open: Size }

// A step ends at each moment when a pulse opens or closes. After the last, no valve is open.
pub type Supply {
  steps: List<Step> = [],
  pub readonly peak: Size = 0,  // the most valves that are open at once, at any time
}

pub fn Supply.new() -> Supply { Supply {} }

// The position of the step that the moment is in.
fn step_at(steps: [Step], moment: Int) -> Size {
  steps.partition_point(step => step.until <= moment)
}

// Makes a step end at this moment, and returns the position of the one after it.
fn split(edit steps: List<Step>, moment: Int) -> Size {
  at = step_at(steps, moment)
  if at > 0 and steps[at - 1].until == moment { return at }
  steps.insert(at, Step { until: moment, open: steps.get(at)?.open else 0 })
  at + 1
}

// Counts one more valve as open during the window.
pub fn Supply.add(edit self, window: Window) {
  require window.open_at < window.close_at

  first = split(edit @steps, window.open_at)
  end = split(edit @steps, window.close_at)
  for at in first..end {
    @steps[at].open += 1
    @peak = max(@peak, @steps[at].open)
  }
}

// Forgets the steps that are over, so that a long run is no slower than a short one.
pub fn Supply.forget_before(edit self, now: Int) { @steps.remove_range(0, step_at(@steps, now)) }

// The earliest moment, no sooner than `from`, after which fewer than `limit` valves are open for
// the whole of `length`.
pub fn Supply.first_room(self, from: Int, length: Int, limit: Int) -> Int {
  var start = from
  for at in step_at(@steps, from)..@steps.size {
    step = @steps[at]
    if step.open >= limit { start = step.until } else if step.until - start >= length { break }
  }

  start
}

// The first moment of the window at which `limit` valves are open, or else its end.
pub fn Supply.room_until(self, window: Window, limit: Int) -> Int {
  var end = window.open_at
  for at in step_at(@steps, window.open_at)..@steps.size {
    step = @steps[at]
    if step.open >= limit { return end }
    if step.until >= window.close_at { break }
    end = step.until
  }

  window.close_at
}
