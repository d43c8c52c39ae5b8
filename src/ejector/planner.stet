// Turns detections and encoder ticks into air jet pulses, and reports on every unwanted item.
//
// Give a Planner each detection as it arrives, and each tick as it happens. It uses no clock and
// does no input or output, so the same events always give the same plan.
import ./belt { Belt, Motion, is_bad_tick }
import ./contest
import ./jets { Jets, Pulse, Warning, could_hit, has_strayed, is_purge, names, times_purged }
import ./lane { Lane, horizon_at, queued }
import ./ledger { Ledger, MissReason, Report, reports_fired, times_reported }
import ./line { Item, ItemId, Line, Timestamp }
import ./purges { Purges, can_purge_on, is_purged_over }
import ./target { has_passed }
import ./turn { Turn }

// What a tick produces.
pub data Plan {
  pulses: List<Pulse>,  // in order of valve, and then of time
  reports: List<Report>,
  motion: Motion,
  // If there's one, pulses from earlier ticks may land on belt that they weren't checked for.
  warning: Warning?,
}

// What's left when the run ends.
pub data Ending {
  reports: List<Report>,
  unpurged: List<Size>,  // the valves whose purges were still waiting, lowest first
}

pub type Protection =
  | safe
  | exposed  // a pulse that was handed out before the item was detected may hit it

pub data DuplicateItem { id: ItemId }
pub data NoSuchValve { valve: Int }

pub unique type Planner {
  belt: Belt,
  pub readonly jets: Jets,
  lanes: List<Lane>,
  pub readonly ledger: Ledger,
  pub readonly purges: Purges,
  // The ids that a pulse has named, or a purge may have counted for, since they were last given to
  // `eject`.
  pub readonly aimed_at: ProofOnly<List<ItemId>>,
} where lanes.size == jets.line.valves
  claim @jets.reading == @belt.reading()
  // The ledger waits for just the valves that still have the item in their queues.
  claim every id: ItemId { queued(@lanes, id) == @ledger.unsettled(id) }
  claim every valve: Size {
    if @purges.is_waiting(valve) { valve < @jets.line.valves }
  }
  // Only one of those items is on its way to being reported as fired on.
  claim every id: ItemId {
    if @ledger.has_fired_on(id) { @aimed_at.has(id) }
  }
  claim every lane in @lanes {
    every id: ItemId {
      if lane.has_pulse_for(id) { @aimed_at.has(id) }
    }
  }

pub fn Planner.new(line: Line) -> Planner {
  claim result.jets.line == line and result.jets.reading is none and result.aimed_at == []
  claim every id: ItemId { result.ledger.owed(id) == 0 }
  claim every valve: Size { not result.purges.is_waiting(valve) }

  Planner {
    belt: Belt.new(),
    jets: Jets.new(line),
    lanes: List.filled_by(line.valves, _ => Lane.new()),
    ledger: Ledger.new(),
    purges: Purges.new(),
    aimed_at: proof_only([]),
  }
}

// Keeps all later pulses off the item.
pub fn Planner.protect(edit self, item: Item) -> Protection {
  claim @jets.all_protected == old @jets.all_protected + [item]
  claim if result is :safe {
    every pulse in @jets.all_pulses { not could_hit(@jets.line, pulse, item) }
  }

  claim if result is :exposed {
    @jets.reading is some(now) and now.farthest - item.front > @jets.line.detection_lag
  }

  claim @jets.all_pulses == old @jets.all_pulses and @jets.line == old @jets.line
  claim @jets.reading == old @jets.reading and identical(@ledger, old @ledger)
  claim @aimed_at == old @aimed_at and identical(@purges, old @purges)

  if @jets.protect(item) { :safe } else { :exposed }
}

// Queues an unwanted item. Its report comes from a later call, except that one which no jet can
// reach is reported at once. An id may be used again after its report.
pub fn Planner.eject(edit self, item: Item) -> Report? fails DuplicateItem {
  claim fails == (old @ledger).is_waiting(item.id)
  claim if fails { identical(self, old self) }
  claim if succeeds and result is some(report) {
    report.item == item.id and report.outcome == :missed(:out_of_reach)
  }

  claim if succeeds {
    every id: ItemId {
      @ledger.is_waiting(id) == ((old @ledger).is_waiting(id) or (id == item.id and result is none))
    }
  }

  // A pulse for an earlier item with this id doesn't count for this one.
  claim if succeeds {
    every id: ItemId {
      @aimed_at.has(id) == ((old @aimed_at).has(id) and id != item.id)
    }
  }

  claim identical(@jets, old @jets) and identical(@purges, old @purges)

  if @ledger.is_waiting(item.id) { fail DuplicateItem { id: item.id } }
  @aimed_at = proof_only(@aimed_at.filter(id => id != item.id))
  valves = @jets.line.valves_over(item, 0)
  if valves.size() == 0 {
    return Report { item: item.id, outcome: :missed(:out_of_reach) }
  }

  is_past = @jets.reading is some(now) and has_passed(@jets.line, now, item)
  reason: MissReason = if is_past { :detected_late } else { :unfinished }
  @ledger.add(item.id, valves, @jets.line.middle_valve(item), reason)
  for valve in valves.first..valves.end {
    // The item has joined one queue for each valve so far.
    invariant every id: ItemId {
      queued(@lanes, id)
        == queued(old @lanes, id) + if id == item.id { valve - valves.first } else { 0 }
    }

    @lanes[valve].add(@jets.line, @jets.reading, item)
  }

  none
}

// Asks for one pulse of min_pulse on the valve, aimed at no item. It comes from the first tick at
// which it can be had, and until then asking again adds nothing.
pub fn Planner.purge(edit self, valve: Int) fails NoSuchValve {
  claim fails == (valve < 0 or valve >= @jets.line.valves)
  claim if fails { identical(self, old self) }
  claim if succeeds {
    every other: Size {
      @purges.is_waiting(other) == ((old @purges).is_waiting(other) or other == valve)
    }
  }

  claim identical(@jets, old @jets) and identical(@ledger, old @ledger)
  claim @aimed_at == old @aimed_at

  if not (0 <= valve < @jets.line.valves) { fail NoSuchValve { valve } }
  @purges.add(valve)
}

// Takes the encoder's running count at a moment. Every pulse that's returned is final, and opens
// between now and the line's lookahead.
pub fn Planner.tick(edit self, time: Timestamp, count: Int) -> Plan fails belt.TickError {
  claim if succeeds {
    every pulse in result.pulses {
      every item in @jets.all_protected { not could_hit(@jets.line, pulse, item) }
    }
  }

  // Each pulse was checked from where the encoder says that the belt is, and isn't in the past.
  claim if succeeds {
    every pulse in result.pulses {
      pulse.planned_at.time == time
        and pulse.planned_at.travel == (count * @jets.line.nanometers_per_count).floor_div(1000)
        and time <= pulse.open_at <= time + @jets.line.lookahead
    }
  }

  // There's a warning if the belt is where a pulse that's under way wasn't checked for.
  claim if succeeds {
    travel = (count * @jets.line.nanometers_per_count).floor_div(1000)
    every pulse in old @jets.all_pulses {
      if (old @jets).was_under_way(pulse) and has_strayed(@jets.line, pulse, time, travel) {
        result.warning is not none
      }
    }
  }

  // The travel by which `protect` judges an item to be late is the most that the encoder has shown.
  claim if succeeds {
    shown = (count * @jets.line.nanometers_per_count).floor_div(1000)
    @jets.reading is some(now)
      and now.farthest == max(shown, (old @jets).reading?.farthest else shown)
  }

  // These are all the pulses that the jets' rules about length, recovery and air speak of.
  claim if succeeds {
    before = (old @jets.all_pulses).size
    @jets.all_pulses.size == before + result.pulses.size
      and @jets.all_pulses[..before] == old @jets.all_pulses
      and is_permutation(@jets.all_pulses[before..], result.pulses)
  }

  // They're in order of valve, and then of time.
  claim if succeeds {
    every later, pulse in result.pulses {
      every earlier in result.pulses[..later] {
        earlier.valve < pulse.valve
          or earlier.valve == pulse.valve and earlier.open_at <= pulse.open_at
      }
    }
  }

  // An item stops waiting just when it's reported, and only an item that was waiting is reported.
  claim if succeeds {
    every id: ItemId {
      times_reported(result.reports, id) + @ledger.owed(id) == (old @ledger).owed(id)
    }
  }

  // A purge stops waiting just when it's handed out, and only one that was waiting is handed out.
  claim if succeeds {
    every valve: Size {
      times_purged(result.pulses, valve) + @purges.owed(valve) == (old @purges).owed(valve)
    }
  }

  claim if succeeds {
    every pulse in result.pulses {
      if pulse.items.is_empty() {
        is_purge(@jets.line, pulse) and result.motion is not :too_fast
      }
    }
  }

  // An item is only reported as fired on if a pulse that an earlier tick returned named it, or was
  // a purge of a valve that it was waiting for, on a moving belt.
  claim if succeeds {
    every id: ItemId {
      if reports_fired(result.reports, id) { (old @aimed_at).has(id) }
    }
  }

  claim if succeeds {
    every id: ItemId {
      if (old @aimed_at).has(id) or names(result.pulses, id) {
        @aimed_at.has(id)
      } else if @aimed_at.has(id) {
        result.motion is :moving(_) and is_purged_over(@lanes, result.pulses, id)
      }
    }
  }

  claim @jets.all_protected == old @jets.all_protected and @jets.line == old @jets.line
  claim fails == is_bad_tick(@jets.line, (old @jets).reading?.time, time, count)
  claim if fails { identical(self, old self) }

  line = @jets.line
  state = @belt.tick(line, time, count)
  warning = if state.motion is :too_fast { Warning.too_fast } else { @jets.warning(state.reading) }

  @jets.advance(state.reading)

  var plan = Plan { pulses: [], reports: [], motion: state.motion, warning }
  var due = List<Turn>()
  horizon = horizon_at(line, state.reading)
  for valve, edit lane in @lanes {
    // A valve only gets a turn on a moving belt, which is at its farthest.
    invariant every turn in due { turn.is_for(@jets) and state.motion is :moving(_) }

    // The valves have only the pulses of earlier ticks, and so do the reports.
    invariant every at in 0..@lanes.size {
      every id: ItemId {
        if @lanes[at].has_pulse_for(id) { @aimed_at.has(id) }
      }
    }

    invariant every id: ItemId {
      if @ledger.has_fired_on(id) or reports_fired(plan.reports, id) { @aimed_at.has(id) }
    }

    @ledger.settle_all(valve, lane.advance(line, state, horizon), edit plan.reports)
    if state.motion is :moving(speed) {
      turn = Turn { valve, belt: state, speed }
      if lane.review(@jets, turn) { due.push(turn) }
    }
  }

  if not due.is_empty() {
    plan.pulses = contest.hand_out(edit @lanes, edit @jets, @ledger, due)
  }

  @aimed_at = proof_only(@aimed_at + plan.pulses.flat_map(pulse => pulse.items))
  spec for_items = plan.pulses
  spec named = @aimed_at
  prove every id: ItemId {
    named.has(id) == ((old @aimed_at).has(id) or names(for_items, id))
  }

  if not @purges.is_empty() and can_purge_on(state) {
    plan.pulses += @purges.hand_out(edit @lanes, edit @jets, state, edit @aimed_at)
  }

  spec unsorted = plan.pulses
  plan.pulses.sort_by(pulse => (pulse.valve, pulse.open_at))
  prove every id: ItemId { names(plan.pulses, id) == names(unsorted, id) }

  plan
}

// Ends the run, and reports every item that hasn't been reported yet, and every waiting purge.
pub fn Planner.finish(take self) -> Ending {
  claim every id: ItemId { times_reported(result.reports, id) == (old @ledger).owed(id) }
  claim every id: ItemId {
    if reports_fired(result.reports, id) { (old @aimed_at).has(id) }
  }

  claim every valve: Size {
    result.unpurged.count(other => other == valve) == (old @purges).owed(valve)
  }

  claim result.unpurged.is_sorted()

  var reports = List<Report>()
  for valve, lane in @lanes {
    // The ledger still waits for the valves that are left.
    invariant every id: ItemId { queued(@lanes[valve..], id) <= @ledger.unsettled(id) }

    // Whatever has come to count as fired on was named in a pulse.
    invariant every id: ItemId {
      if @ledger.has_fired_on(id) or reports_fired(reports, id) { @aimed_at.has(id) }
    }

    @ledger.settle_all(valve, lane.settle_early(), edit reports)
  }

  Ending { unpurged: @purges.waiting(), reports: reports + @ledger.close() }
}
