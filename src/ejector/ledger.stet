// Keeps the unwanted items that haven't been reported, and turns what each of an item's valves did
// into one report.
import ./line { ItemId, ValveRange }

pub type MissReason =
  | protected(ItemId)  // a pulse could have hit this protected item
  | recovering         // the valve was blowing or resting, and the item couldn't share that pulse
  | no_air             // too many valves were open for its pulse to fit
  | out_of_reach       // no valve's lane overlaps the item
  | detected_late      // the item was nearly at the jets, or past them, when it was detected
  | too_fast           // the belt was above max_speed, where no pulse is known to be safe
  | tick_gap           // no tick came in time to plan a pulse
  | speed_change       // the item didn't arrive when the belt's speed said that it would
  | unfinished         // the run ended before the item had passed the jets

pub type Outcome =
  | fired(valves: Size, out_of: Size)  // how many of the valves over the item fired on it
  | missed(MissReason)

pub data Report { item: ItemId, outcome: Outcome }

// What one valve did about an item. `miss` is none if it fired.
pub data Settled { item: ItemId, miss: MissReason? }

type Entry {
  valves: ValveRange,
  middle: Size,  // the valve whose reason a miss is given
  settled: Size = 0,
  fired: Size = 0,
  reason: MissReason,
}

fn Entry.outcome(self) -> Outcome {
  if @fired > 0 { :fired(@fired, @valves.size()) } else { :missed(@reason) }
}

pub type Ledger { entries: Map<ItemId, Entry> }
  claim every _, entry in @entries { entry.fired <= entry.settled < entry.valves.size() }

pub fn Ledger.new() -> Ledger {
  claim every id: ItemId { not result.is_waiting(id) }

  Ledger { entries: Map() }
}

pub fn Ledger.is_waiting(self, id: ItemId) -> Bool { @entries.has(id) }

// How many reports are still to be made for this id.
pub spec fn Ledger.owed(self, id: Int) -> Int {
  if @entries.has(id) { 1 } else { 0 }
}

// How many valves have yet to say what they did about this item.
pub spec fn Ledger.unsettled(self, id: ItemId) -> Int {
  if @entries.get(id) is some(entry) {
    entry.valves.end - entry.valves.first - entry.settled
  } else {
    0
  }
}

// Whether a valve has said that it fired on this item, which is still waiting for others.
pub fn Ledger.has_fired_on(self, id: ItemId) -> Bool {
  @entries.get(id) is some(entry) and entry.fired > 0
}

pub spec fn says_fired(results: [Settled], id: Int) -> Bool {
  any settled in results { settled.item == id and settled.miss is none }
}

pub spec fn reports_fired(reports: [Report], id: Int) -> Bool {
  any report in reports { report.item == id and report.outcome is :fired(_, _) }
}

pub spec fn times_settled(results: [Settled], id: Int) -> Int {
  results.count(settled => settled.item == id)
}

pub spec fn times_reported(reports: [Report], id: Int) -> Int {
  reports.count(report => report.item == id)
}

// `reason` is given for a miss if the run ends before the middle valve has given its own.
pub fn Ledger.add(edit self, id: ItemId, valves: ValveRange, middle: Size, reason: MissReason) {
  require not @is_waiting(id) and valves.size() > 0
  proved require valves.first <= middle < valves.end
  claim every other: ItemId {
    @is_waiting(other) == (other == id or (old self).is_waiting(other))
  }

  claim every other: ItemId {
    @unsettled(other) == if other == id { valves.size() } else { (old self).unsettled(other) }
  }

  claim every other: ItemId { @has_fired_on(other) == (old self).has_fired_on(other) }

  @entries[id] = Entry { valves, middle, reason }
}

// Records that one valve has fired on an item, or missed it for a reason. After the item's last
// valve it returns the report, which for a miss has the reason of the valve over its middle.
fn Ledger.settle(edit self, id: ItemId, valve: Size, miss: MissReason?) -> Report? {
  proved require @is_waiting(id)
  claim every other: ItemId {
    @unsettled(other) == (old self).unsettled(other) - if other == id { 1 } else { 0 }
  }

  claim every other: ItemId {
    if @has_fired_on(other) {
      (old self).has_fired_on(other) or (other == id and miss is none)
    }
  }

  claim if result is some(report) {
    (report.outcome is :fired(_, _)) == ((old self).has_fired_on(id) or miss is none)
  }

  claim if result is some(report) { report.item == id and (old self).is_waiting(id) }
  claim every other: ItemId {
    @is_waiting(other) == ((old self).is_waiting(other) and (other != id or result is none))
  }

  edit entry = @entries.get(id) else panic("a valve settles an item once, so it's still waiting")
  entry.settled += 1
  match miss {
    none => entry.fired += 1
    some(reason) => if valve == entry.middle { entry.reason = reason }
  }

  if entry.settled < entry.valves.size() { return none }
  report = Report { item: id, outcome: entry.outcome() }
  _ = @entries.swap_remove(id)
  report
}

pub fn Ledger.settle_all(edit self, valve: Size, results: [Settled], edit reports: List<Report>) {
  proved require every id: ItemId { times_settled(results, id) <= @unsettled(id) }
  claim every id: ItemId {
    @unsettled(id) + times_settled(results, id) == (old self).unsettled(id)
  }

  claim every id: ItemId {
    times_reported(reports, id) + @owed(id) == times_reported(old reports, id) + (old self).owed(id)
  }

  // An item only comes to count as fired on if this valve says so.
  claim every id: ItemId {
    if @has_fired_on(id) or reports_fired(reports, id) {
      (old self).has_fired_on(id) or reports_fired(old reports, id) or says_fired(results, id)
    }
  }

  for at, settled in results {
    invariant every id: ItemId {
      @unsettled(id) + times_settled(results[..at], id) == (old self).unsettled(id)
    }

    if @settle(settled.item, valve, settled.miss) is some(report) { reports.push(report) }
  }
}

// Reports every item that's still waiting, in order of id.
pub fn Ledger.close(take self) -> List<Report> {
  claim every id: ItemId { times_reported(result, id) == (old self).owed(id) }
  claim every id: ItemId {
    if reports_fired(result, id) { (old self).has_fired_on(id) }
  }

  var reports = List<Report>()
  for id, entry in @entries { reports.push(Report { item: id, outcome: entry.outcome() }) }
  reports.sort_by(report => report.item)
  reports
}
