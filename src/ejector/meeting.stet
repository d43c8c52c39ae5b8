// Judges from the ticks whether an item met the air of one pulse.
import ./aim { Window }
import ./belt { Reading }
import ./line { Item, Line }

pub type Verdict =
  | pending    // the air isn't over, and the item hasn't passed
  | met        // a belt within max_speed could have taken the item through it
  | ruled_out  // even at max_speed, the item had gone before it or can't come by its end

// What the ticks have shown of one item and one pulse, which was expected to give it enough air.
pub data Meeting {
  window: Window,
  // Whether the item was short of the jets at the last tick before the air, and at each one since.
  is_short: Bool,
  verdict: Verdict = :pending,
}

// The least that the belt still has to move, in nanometers, for the item to reach the jets. It's
// less than a count beyond what the encoder shows, which was rounded down to a micrometer.
spec fn least_to_go(line: Line, now: Reading, item: Item) -> Int {
  (item.front + line.camera_to_jets - now.travel - 1) * 1000 - line.nanometers_per_count
}

fn short_by(line: Line, now: Reading, item: Item) -> Int {
  item.front - (now.travel - line.camera_to_jets + line.encoder_error())
}

// `now` is the tick that planned the pulse.
pub fn Meeting.new(line: Line, now: Reading, item: Item, window: Window) -> Meeting {
  claim result.window == window and result.verdict is :pending
  claim if least_to_go(line, now, item) >= 1000 { result.is_short }

  Meeting { window, is_short: short_by(line, now, item) >= 0 }
}

// What's known after another tick.
pub fn Meeting.after(self, line: Line, now: Reading, item: Item) -> Meeting {
  // The least that the item has gone past the jets, in nanometers.
  spec gone = (now.farthest - line.camera_to_jets - item.front - item.length) * 1000
  spec to_go = least_to_go(line, now, item)
  spec blown_for = max(now.time - @window.open_at - line.valve_delay, 0)
  spec left = max(@window.close_at + line.valve_delay - now.time, 0)
  claim result.window == @window

  // There's a verdict once the item has passed or the air is over, and it isn't met until then.
  claim if gone > 0 or left == 0 {
    result.verdict is not :pending
  } else {
    result.verdict is not :met
  }

  // It only stands if a belt within max_speed could have taken the item through it.
  claim if result.verdict is not :ruled_out {
    if gone > 0 {
      gone <= blown_for * line.max_speed
    } else {
      to_go < left * line.max_speed + 1000 or not @is_short
    }
  }

  // The item counts as short for as long as each tick, from the last before the air, shows it to
  // be.
  claim if to_go >= 1000 and (@is_short or blown_for == 0) { result.is_short }

  // It's only ruled out if the item was gone before it, or can't come by its end.
  claim if result.verdict is :ruled_out {
    if gone > 0 { gone > blown_for * line.max_speed } else { to_go >= left * line.max_speed }
  }

  past_by = now.farthest - line.camera_to_jets - item.back()
  gap = short_by(line, now, item)
  since_start = now.time - (@window.open_at + line.valve_delay)
  until_stop = @window.close_at + line.valve_delay - now.time
  is_short = gap >= 0 and (@is_short or since_start <= 0)
  has_missed = if past_by > 0 {
    i128(past_by) * 1000 > i128(since_start) * line.max_speed
  } else {
    is_short and i128(gap) * 1000 >= i128(until_stop) * line.max_speed
  }

  if has_missed {
    return Meeting { window: @window, is_short, verdict: :ruled_out }
  }

  is_over = past_by > 0 or until_stop <= 0
  Meeting { window: @window, is_short, verdict: if is_over { :met } else { :pending } }
}
