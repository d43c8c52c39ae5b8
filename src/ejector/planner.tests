// The planner's calls: what they refuse, and how a run ends. The rules' cases are in cases/.
import ./cases/rig { Rig }
import ./ledger { Outcome }
import ./samples { item, sample_line }

type Nudge = Int where -20 <= it <= 40

// At each step the belt moves, and an item is reported with its back a few micrometers from the
// jets.
fn with_late_items(steps: [(Nudge, Nudge)]) -> Rig {
  var rig = Rig([])
  for id, (counts, back) in steps {
    rig.tick(5_000, counts)
    rig.eject(item(id, rig.count * 100 - 201_000 + back, 1_000, width: 15_000))
  }

  rig
}

test "an id can't be used again until it has been reported" {
  var rig = Rig([item(1, 0, 10_000)])
  expect rig.eject(item(1, 300_000, 10_000)) fails DuplicateItem { id: 1 }
  rig.run(300)
  rig.eject(item(1, 300_000, 10_000))
  rig.run(300)
  expect rig.outcomes() == [:fired(1, 1), :fired(1, 1)]
}

test "a valve that isn't in the row is refused, and finishing lists the waiting purges" {
  var planner = Planner.new(sample_line)
  for valve in [3, 0, 3] { planner.purge(valve) }
  valve = each(-1, 4, Int.min_value(), Int.max_value())
  expect planner.purge(valve) fails NoSuchValve { valve }
  expect planner.finish() == Ending { reports: [], unpurged: [0, 3] }
}

test "finishing reports the items that are still on the belt" {
  var rig = Rig([item(1, 0, 10_000), item(2, 50_000, 10_000)])
  rig.run(197)
  expect rig.planner.finish().reports.map(report => report.outcome)
    == [:fired(1, 1), :missed(:unfinished)]
}

test "an item that has been caught by a pulse is fired on if the run ends before its own" {
  var rig = Rig([item(1, 0, 20_000), item(2, 10_000, 120_000)])
  rig.run(each(197, 225))
  expect rig.pulses.map(pulse => pulse.items) == [[1, 2]]
  expect rig.planner.finish().reports.last() == Report { item: 2, outcome: :fired(1, 1) }
}

test "finishing gives the reasons that repeating the last tick would" (
  steps: List<(Nudge, Nudge)>,
) {
  var again = with_late_items(steps)
  again.tick(0, 0)
  ended = with_late_items(steps)
  for report in ended.planner.finish().reports {
    settled = again.reports.first_where(other => other.item == report.item)
    has_pulse = ended.pulses.any(pulse => pulse.items.has(report.item))
    unsettled: Outcome = if has_pulse { :fired(2, 2) } else { :missed(:unfinished) }
    expect report.outcome == (settled?.outcome else unsettled)
  }
}
