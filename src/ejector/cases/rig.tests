// What the cases in this folder share. Each file holds those for one group of rules.
import ../jets { Pulse }
import ../ledger { Outcome, Report }
import ../line { Item, Line, ValveCount }
import ../planner { Planner }
import ../samples { sample_line }

// A planner on a belt that the test drives, with all that it has returned.
pub data Rig {
  planner: Planner,
  time: Int = 0,
  count: Int = 0,
  pulses: List<Pulse> = [],
  reports: List<Report> = [],
}

pub fn Rig.new(eject: [Item], protect: [Item] = [], line: Line = sample_line) -> Rig {
  var rig = Rig { planner: Planner.new(line) }
  rig.tick(0, 0)
  for good in protect { _ = rig.planner.protect(good) }
  for bad in eject { rig.eject(bad) }
  rig
}

pub fn Rig.eject(edit self, bad: Item) {
  if @planner.eject(bad) is some(report) { @reports.push(report) }
}

pub fn Rig.tick(edit self, elapsed: Int, counts: Int) {
  @time += elapsed
  @count += counts
  plan = @planner.tick(@time, @count)
  @pulses += plan.pulses
  @reports += plan.reports
}

// Ticks every millisecond. Ten counts a tick is 1 m/s, at which the place 0 on the belt reaches the
// jets at 200 ms.
pub fn Rig.run(edit self, milliseconds: Int, counts_per_tick: Int = 10) {
  for _ in 0..milliseconds { @tick(1_000, counts_per_tick) }
}

pub fn Rig.windows(self) -> List<(Int, Int, Int)> {
  @pulses.map(pulse => (Int(pulse.valve), pulse.open_at, pulse.close_at))
}

pub fn Rig.outcomes(self) -> List<Outcome> {
  @reports.sorted_by(report => report.item).map(report => report.outcome)
}

pub fn steady(eject: [Item], protect: [Item] = []) -> Rig {
  var rig = Rig(eject, protect)
  rig.run(400)
  rig
}

// The same belt with a tick every 10 ms, so that several pulses can fall due at one tick.
pub fn seldom_ticked(eject: [Item], protect: [Item] = []) -> Rig {
  var rig = Rig(eject, protect, Line { ..sample_line, lookahead: 10_000 })
  for _ in 0..40 { rig.tick(10_000, 100) }
  rig
}

pub fn limited(max_open: ValveCount, reserve: Size = 0) -> Line {
  Line { ..sample_line, max_open, reserve }
}
