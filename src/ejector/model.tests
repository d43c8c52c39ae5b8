// A slow, plain planner that shares out the air and purges just as the rules are worded. It takes
// what a valve would do for an item with no limit from the library, and works everything else out
// afresh for each pulse.
import random
import ./aim { Limits, Window }
import ./belt { Belt, BeltState, MicrometersPerSecond }
import ./jets { Jets, Pulse }
import ./ledger { MissReason, Report }
import ./line { Extent, Item, Line }
import ./meeting { Meeting }
import ./planner { Ending, Planner }
import ./world { Stretch, World, between, jerky_belt, random_line }

// One valve's dealings with one item.
data Job {
  valve: Size,
  item: Item,
  own: Meeting? = none,
  others: List<Meeting> = [],
  obstacle: MissReason? = none,
  is_done: Bool = false,
  passage: Window = Window { open_at: 0, close_at: 1 },  // as the latest tick expects it
}

fn Job.has_air(self) -> Bool { @own is not none or not @others.is_empty() }
fn Job.is_waiting(self) -> Bool { not @is_done and @own is none }

fn Job.judge(edit self, line: Line, belt: BeltState) {
  @own = @own.map(meeting => meeting.after(line, belt.reading, @item))
  for edit meeting in @others {
    if meeting.verdict is :pending { meeting = meeting.after(line, belt.reading, @item) }
  }

  if @own?.verdict is some(:ruled_out) or @others.any(meeting => meeting.verdict is :ruled_out) {
    @obstacle = none
  }

  if @own?.verdict is some(:ruled_out) { @own = none }
  @others.retain(meeting => meeting.verdict is not :ruled_out)
  @is_done =
    @own?.verdict is some(:met) or @item.back() + line.camera_to_jets < belt.reading.farthest
}

// `jets` knows of no limit, and is only asked about protection.
type Model {
  line: Line,
  belt: Belt,
  jets: Jets,
  jobs: List<Job> = [],
  protected: List<Item> = [],
  ticks: List<(Int, Int)> = [],  // each one's time and count
  open: List<Window> = [],
  pulses: List<Pulse> = [],  // all that have been handed out
  purges: List<Size> = [],   // the valves that are waiting for one
}

fn Model.is_extra(self, job: Job) -> Bool {
  @jobs.any(other => other.item.id == job.item.id and other.has_air())
}

// The first moment of the window at which a pulse for this job wouldn't fit, or else its end.
fn Model.fits_until(self, job: Job, window: Window) -> Int {
  limit = (@line.max_open else @line.valves) - if @is_extra(job) { @line.reserve } else { 0 }
  moments = @open.map(other => max(other.open_at, window.open_at)) + [window.close_at]
  full = moments.filter(at => @open.count(other => other.open_at <= at < other.close_at) >= limit)
  min(full.min() else window.close_at, window.close_at)
}

// The times between the valve's pulses in which it's rested and will be again, from a moment on.
fn Model.gaps(self, valve: Size, from: Int) -> List<Window> {
  var gaps = List<Window>(), open_at = from
  for pulse in @pulses.filter(pulse => pulse.valve == valve).sorted_by(pulse => pulse.open_at) {
    close_at = pulse.open_at - @line.recovery
    if open_at < close_at { gaps.push(Window { open_at, close_at }) }
    open_at = max(open_at, pulse.close_at + @line.recovery)
  }

  gaps + [Window { open_at, close_at: Int.max_value() }]
}

fn Model.gaps_for(self, job: Job, now: Int) -> List<Window> {
  @gaps(job.valve, max(now, job.others.map(meeting => meeting.window.close_at).max() else now))
}

fn Model.shot_in(self, job: Job, now: Int, gap: Window, is_protecting: Bool = true) -> aim.Shot {
  close_by = if is_protecting { min(gap.close_at, @jets.close_by(job.valve)) } else { gap.close_at }
  shot = aim.choose_shot(@line, job.passage, Limits { now, ready_at: gap.open_at, close_by })
  could_be_gone =
    gap.close_at - @line.min_pulse < now + @line.lookahead or @could_lose_opening(job.valve)
  if shot is :take_it(_) or not could_be_gone { return shot }

  open_at = min(close_by - @line.min_pulse, now + @line.lookahead)
  last = Window { open_at, close_at: open_at + @line.min_pulse }
  if open_at >= gap.open_at and aim.covers(@line, last, job.passage) {
    :take_it(last)
  } else {
    shot
  }
}

// The valve is only to blame if it has no gap in which the job could otherwise have a pulse.
fn Model.shot(self, job: Job, now: Int) -> aim.Shot {
  gaps = @gaps_for(job, now)
  roomy = gaps.first_where(gap => @shot_in(job, now, gap, is_protecting: false) is :take_it(_))
  @shot_in(job, now, roomy else gaps[gaps.size - 1])
}

// The protected items in the valve's lane that haven't surely passed the jets at this travel.
fn Model.protected_from(self, valve: Size, travel: Int) -> List<Item> {
  @protected.filter(good => {
    lanes = @line.valves_over(good, @line.clearance)
    past_by = travel - @line.camera_to_jets - good.back() - @line.clearance
    lanes.first <= valve < lanes.end and past_by * 1000 <= @line.nanometers_per_count
  })
}

// Whether a tick within the lookahead could show a protected item too near for any pulse.
fn Model.could_lose_opening(self, valve: Size) -> Bool {
  travel = @jets.reading?.farthest else return false
  later = travel + @line.encoder_error()
  time = @line.lookahead + @line.valve_delay + @line.min_pulse
  @protected_from(valve, travel).any(good => {
    to_go = good.front - @line.clearance + @line.camera_to_jets - later - @line.encoder_error()
    to_go * 1000 < time * @line.max_speed
  })
}

fn Model.pulse_in(self, job: Job, now: Int, gap: Window, is_limited: Bool) -> Window? {
  :take_it(wanted) = @shot_in(job, now, gap) else return none
  if not is_limited { return wanted }

  // Air only comes free when a pulse closes.
  later = @open.map(other => other.close_at).filter(at => at > wanted.open_at).sorted()
  close_by = min(gap.close_at, @jets.close_by(job.valve))
  for open_at in [wanted.open_at] + later {
    length = (job.passage.close_at - open_at).clamp(@line.min_pulse, @line.max_pulse)
    safe = Window { open_at, close_at: min(open_at + length, close_by) }
    pulse = Window { open_at, close_at: @fits_until(job, safe) }
    if pulse.length() >= @line.min_pulse and aim.covers(@line, pulse, job.passage) {
      return if open_at <= now + @line.lookahead { pulse } else { none }
    }
  }

  none
}

data Choice { job: Job, pulse: Window, close_by: Int }

fn Model.choice_for(self, job: Job, now: Int, is_limited: Bool) -> Choice? {
  for gap in @gaps_for(job, now) {
    pulse = @pulse_in(job, now, gap, is_limited) else continue
    return Choice { job, pulse, close_by: min(gap.close_at, @jets.close_by(job.valve)) }
  }

  none
}

// The pulse that the valve puts forward, once it's merged.
fn Model.next_pulse(self, valve: Size, now: Int, is_limited: Bool) -> Choice? {
  jobs = @jobs.filter(job => job.valve == valve and job.is_waiting())
  choices = jobs.filter_map(job => @choice_for(job, now, is_limited))
  var best = copy try choices.min_by(choice => (choice.pulse.open_at, choice.job.item.front))
  close_by = best.close_by
  others = jobs.filter(job => job.item != best.job.item)
  wanted = others.map(job => aim.ideal_pulse(@line, job.passage, close_by))
  for next in wanted.sorted_by(pulse => pulse.open_at) {
    longer = Window { ..best.pulse, close_at: max(best.pulse.close_at, next.close_at) }
    if next.open_at < best.pulse.close_at + @line.recovery
        and longer.length() <= @line.max_pulse
        and longer.close_at <= close_by
        and (not is_limited or @fits_until(best.job, longer) == longer.close_at) {
      best.pulse = longer
    }
  }

  best
}

fn Model.obstacle(self, job: Job, now: Int) -> MissReason? {
  match @shot(job, now) {
    :recovering => :recovering
    :unsafe => :protected(try @jets.next_protected(job.valve))
    :take_it(wanted) if @choice_for(job, now, true)?.pulse.open_at != wanted.open_at => {
      limited = @next_pulse(job.valve, now, true)
      if limited == @next_pulse(job.valve, now, false) { none } else { :no_air }
    }
    else => none
  }
}

fn Model.winner(edit self, now: Int) -> Choice? {
  for at in 0..@jobs.size {
    if @jobs[at].is_waiting() {
      @jobs[at].obstacle = @jobs[at].obstacle else @obstacle(@jobs[at], now)
    }
  }

  choices = List.filled_by(@line.valves, valve => @next_pulse(valve, now, true))
  choices.filter_map(choice => choice).min_by(choice => {
    job = choice.job
    off_middle = (job.valve - @line.middle_valve(job.item)).abs()
    (@is_extra(job), choice.pulse.open_at, job.item.front, off_middle, job.valve)
  })
}

fn Model.hand_out(edit self, choice: Choice, belt: BeltState) -> Pulse {
  valve = choice.job.valve
  later = @gaps(valve, choice.pulse.close_at + @line.recovery).map(gap => Limits {
    now: gap.open_at,
    ready_at: gap.open_at,
    close_by: min(gap.close_at, @jets.close_by(valve)),
  })

  var items = List<Int>()
  for edit job in @jobs {
    if job.valve != valve or job.is_done { continue }
    if not aim.covers(@line, choice.pulse, job.passage) { continue }
    meeting = Meeting.new(@line, belt.reading, job.item, choice.pulse)
    is_own = job.item == choice.job.item
      or later.all(limits => aim.shares(@line, choice.pulse, job.passage, choice.close_by, limits))
    if job.own is none { items.push(job.item.id) }
    if job.own is none and is_own { job.own = meeting } else { job.others.push(meeting) }
  }

  @fire(valve, choice.pulse, items)
}

fn Model.fire(edit self, valve: Size, window: Window, items: [Int]) -> Pulse {
  pulse = @jets.fire(valve, window.open_at, window.close_at, items)
  @open.push(window)
  @pulses.push(pulse)
  pulse
}

fn Model.can_purge(self, valve: Size, purge: Window) -> Bool {
  limit = (@line.max_open else @line.valves) - @line.reserve
  moments = @open.map(other => other.open_at).filter(at => purge.open_at < at < purge.close_at)
  is_too_near = @pulses.any(other => {
    gap = max(other.open_at, purge.open_at) - min(other.close_at, purge.close_at)
    other.valve == valve and gap < @line.recovery
  })

  not is_too_near
    and purge.close_at <= @jets.close_by(valve)
    and (moments + [purge.open_at]).all(at => world.open_at_once(@pulses, at) < limit)
}

fn Model.has_stood(self) -> Bool {
  (now, count) = @ticks[@ticks.size - 1]
  changed = @ticks.find_last_where(tick => tick.1 != count) else -1
  now - @ticks[changed + 1].0 >= @line.speed_window
}

fn Model.hand_out_purges(edit self, belt: BeltState) -> List<Pulse> {
  var pulses = List<Pulse>()
  if belt.is_rolled_back and not @has_stood() or belt.motion is :too_fast { return pulses }
  purge = Window { open_at: belt.reading.time, close_at: belt.reading.time + @line.min_pulse }
  for valve in 0..@line.valves {
    if not @purges.has(valve) or not @can_purge(valve, purge) { continue }
    to_come = @protected_from(valve, belt.reading.farthest)
    if @protected_from(valve, belt.reading.travel) != to_come { continue }
    @purges.retain(other => other != valve)
    pulses.push(@fire(valve, purge, []))
    for edit job in @jobs {
      if job.valve != valve or job.is_done or belt.motion is :stopped { continue }
      if aim.covers(@line, purge, job.passage) {
        job.others.push(Meeting.new(@line, belt.reading, job.item, purge))
      }
    }
  }

  pulses
}

fn Model.tick(edit self, time: Int, count: Int) -> List<Pulse> {
  belt = @belt.tick(@line, time, count)
  @ticks.push((time, count))
  @jets.advance(belt.reading)
  @open.retain(window => window.close_at > time)
  for edit job in @jobs {
    if not job.is_done { job.judge(@line, belt) }
  }

  var pulses = List<Pulse>()
  if belt.motion is :moving(speed) {
    for edit job in @jobs {
      job.passage = aim.passage(@line, belt.reading, speed, job.item)
    }

    while @winner(time) is some(choice) { pulses.push(@hand_out(choice, belt)) }
  }

  pulses += @hand_out_purges(belt)
  pulses.sorted_by(pulse => (pulse.valve, pulse.open_at))
}

fn Model.expect_report(self, report: Report) {
  jobs = @jobs.filter(job => job.item.id == report.item)
  fired = jobs.count(job => job.has_air())
  expect jobs.all(job => job.is_done)
  match report.outcome {
    :fired(valves, out_of) => expect valves == fired and out_of == jobs.size
    :missed(reason) => {
      middle = jobs.first_where(job => job.valve == @line.middle_valve(job.item))
      is_obstacle = reason is :no_air | :recovering | :protected(_)
      expect fired == 0 and middle?.obstacle == if is_obstacle { reason } else { none }
    }
  }
}

fn summary(pulses: [Pulse]) -> List<(Int, Int, Int, List<Int>)> {
  pulses.map(pulse => (Int(pulse.valve), pulse.open_at, pulse.close_at, pulse.items.sorted()))
}

// Items that are crowded together, on a coarse grid so that they often tie. No two in one lane have
// the same front, since either of those may win.
fn crowd(edit rng: random.Rng, line: Line) -> List<Item> {
  var items = List<Item>()
  for id in 0..between(edit rng, 2, 16) {
    item = Item {
      id,
      front: rng.below(30) * 2_000,
      side: rng.below(line.valves * line.valve_pitch),
      length: between(edit rng, 1, [5, 40][rng.below(2)]) * 1_000,
      width: between(edit rng, 1, [1, 4][rng.below(2)] * line.valve_pitch),
    }

    over = line.valves_over(item, 0)
    is_twin = items.any(other => {
      lanes = line.valves_over(other, 0)
      other.front == item.front and lanes.first < over.end and over.first < lanes.end
    })

    if not is_twin { items.push(item) }
  }

  items
}

// How a run's items are reported, and the line that this calls for.
data Camera {
  notice: (Int, Int),  // the least and the most distance from the jets at which an item is reported
  camera_to_jets: Extent,
  extra_lookahead: Int,
  ticks_per_lookahead: Int,
}

const early = Camera {
  notice: (1_000_000, 1_000_000),
  camera_to_jets: 120_000,
  extra_lookahead: 0,
  ticks_per_lookahead: 1,
}

// With a long lookahead, an item is often reported after a pulse for one behind it.
const straggling = Camera {
  notice: (0, 79_999),
  camera_to_jets: 160_000,
  extra_lookahead: 40_000,
  ticks_per_lookahead: 5,
}

fn short_of_air(edit rng: random.Rng, camera: Camera) -> Line {
  max_open = between(edit rng, 1, 4)
  Line {
    ..random_line(edit rng),
    valves: between(edit rng, 2, 7),
    camera_to_jets: camera.camera_to_jets,
    nanometers_per_count: 1_000,
    max_speed: between(edit rng, 1_000, 1_500),
    lookahead: between(edit rng, 2_000, 20_000) + camera.extra_lookahead,
    max_open,
    reserve: rng.below(2) * rng.below(max_open),
  }
}

// All that the planner and the model were seen to agree on in one run.
data Agreed { pulses: List<Pulse> = [], reports: List<Report> = [] }

fn expect_same_as_model(
  seed: u64,
  is_steady: Bool,
  has_purges: Bool = false,
  camera: Camera = early,
) -> Agreed {
  var rng = random.new(seed)
  line = short_of_air(edit rng, camera)
  steady = [Stretch { time: 0, travel: 0, speed: 1_000 }]
  stretches = if is_steady { copy steady[..] } else { jerky_belt(edit rng, line, is_unruly: true) }
  world = World { line, stretches }
  var planner = Planner.new(line)
  var model = Model {
    line,
    belt: Belt.new(),
    jets: Jets.new(Line { ..line, max_open: none, reserve: 0 }),
  }

  var unseen = List<(Item, Int)>()  // each with the travel at which it's reported
  for item in crowd(edit rng, line) {
    if rng.below(8) == 0 {
      expect planner.protect(item) is :safe and model.jets.protect(item)
      model.protected.push(item)
    } else {
      early_by = between(edit rng, camera.notice.0, camera.notice.1)
      unseen.push((item, item.front + line.camera_to_jets - early_by))
    }
  }

  unwanted = unseen.map(((item, _)) => item.id)
  var time = 0, agreed = Agreed {}
  while not unseen.is_empty() or model.jobs.any(job => not job.is_done) {
    while has_purges and rng.below(3) == 0 {
      valve = rng.below(line.valves)
      planner.purge(valve)
      model.purges.push_unique(valve)
    }

    count = world.travel_at(time).floor_div(1_000)
    for (item, due) in unseen {
      if due > count { continue }
      expect planner.eject(item) is none
      over = line.valves_over(item, 0)
      for valve in over.first..over.end { model.jobs.push(Job { valve, item }) }
    }

    unseen.retain(((_, due)) => due > count)
    plan = planner.tick(time, count)
    expect summary(plan.pulses) == summary(model.tick(time, count))
    for report in plan.reports { model.expect_report(report) }
    agreed.pulses += plan.pulses
    agreed.reports += plan.reports
    time += between(edit rng, line.lookahead / 2, line.lookahead) / camera.ticks_per_lookahead
  }

  expect planner.finish() == Ending { reports: [], unpurged: model.purges.sorted() }

  // A run that stops early, or never starts, leaves an item's report uncompared.
  expect agreed.reports.map(report => report.item).sorted() == unwanted
  agreed
}

test "on a steady belt, the air is shared out as the model does it" (seed: u64) {
  _ = expect_same_as_model(seed, is_steady: true)
}

test "on an unruly belt, the air is shared out as the model does it" (seed: u64) {
  _ = expect_same_as_model(seed, is_steady: false)
}

test "on any belt, purges go when the model has them go" (seed: u64, is_steady: Bool) {
  _ = expect_same_as_model(seed, is_steady, has_purges: true)
}

test "with items reported out of order, pulses go ahead of others as in the model" (
  seed: u64,
  is_steady: Bool,
  has_purges: Bool,
) {
  _ = expect_same_as_model(seed, is_steady, has_purges, camera: straggling)
}

// Whether a pulse opens before one that its valve had been given at an earlier tick.
fn Agreed.has_gone_ahead(self) -> Bool {
  @pulses.any(pulse => {
    not pulse.items.is_empty() and @pulses.any(other => {
      other.valve == pulse.valve
        and other.planned_at.time < pulse.planned_at.time
        and pulse.open_at < other.open_at
    })
  })
}

test "the comparison with the model reaches each thing that the model is there to check" {
  is_steady = each(true, false)
  runs = List.filled_by(30, seed => {
    expect_same_as_model(
      u64(seed),
      is_steady,
      has_purges: seed % 2 == 0,
      camera: if seed % 3 == 0 { straggling } else { early },
    )
  })

  pulses = runs.flat_map(run => run.pulses)
  outcomes = runs.flat_map(run => run.reports).map(report => report.outcome)
  expect pulses.any(pulse => pulse.items.is_empty())
  expect pulses.any(pulse => pulse.items.size > 1)
  expect runs.any(run => run.has_gone_ahead())
  expect outcomes.any(outcome => outcome is :fired(_, _))
  expect outcomes.any(outcome => outcome is :missed(:protected(_)))
  expect outcomes.has(:missed(:recovering)) and outcomes.has(:missed(:no_air))
}
