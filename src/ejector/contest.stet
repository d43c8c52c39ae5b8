// Hands out a tick's pulses one at a time, since each leaves less air for the rest.
//
// This only decides whose turn it is. The valve then works out its own pulse, so no rule about
// safety rests on the bids.
import ./aim { Window }
import ./gaps { fits_from, gap_for }
import ./jets { Jets, Pulse, could_hit, names }
import ./lane { Lane, queued }
import ./ledger { Ledger }
import ./line { ItemId }
import ./turn { Turn }

// A waiting item's pulse, which the valve could open at any moment from `open_at` to
// `last_useful_opening` if there were air for it. aim.can_be_put_off proves that.
data Request {
  open_at: Int,
  last_useful_opening: Int,
  is_extra: Bool,
  front: Int,
  off_middle: Int,  // how many valves it is from the one over the item's middle
}

// An item makes a request for each gap that has room for it.
fn requests_of(lane: Lane, jets: Jets, turn: Turn, served: Set<ItemId>) -> List<Request> {
  proved require turn.is_for(jets)

  var requests = List<Request>()
  for target in lane.near {
    if not target.is_waiting() { continue }
    item = target.item
    passage = turn.passage(jets.line, item)
    var gap = turn.first_gap(jets, target, passage)
    loop {
      limits = turn.limits(jets, gap)
      :take_it(wanted) = aim.choose_shot(jets.line, passage, limits) else break
      requests.push(Request {
        open_at: wanted.open_at,
        last_useful_opening: aim.last_useful_opening(jets.line, passage, limits),
        is_extra: served.has(item.id),
        front: item.front,
        off_middle: (turn.valve - jets.line.middle_valve(item)).abs(),
      })

      gap = gap_for(jets, turn.valve, passage, gap.close_by else break)
    }
  }

  requests
}

// The moments from `first` to `last`, including both.
data Span { first: Int, last: Int }

// When the air supply lets a first pulse open at this tick, and when an extra one.
data Openings { first: List<Span>, extra: List<Span> }

fn Openings.new(jets: Jets, now: Int) -> Openings {
  proved require jets.reading?.time == now

  Openings { first: spans(jets, now, is_extra: false), extra: spans(jets, now, is_extra: true) }
}

fn spans(jets: Jets, now: Int, is_extra: Bool) -> List<Span> {
  proved require jets.reading?.time == now

  lookahead_end = now + jets.line.lookahead
  var found = List<Span>(), open_at = fits_from(jets, now, is_extra)
  while open_at <= lookahead_end {
    end = jets.fits_until(
      Window { open_at, close_at: lookahead_end + jets.line.min_pulse },
      is_extra,
    )
    found.push(Span { first: open_at, last: end - jets.line.min_pulse })
    open_at = fits_from(jets, end, is_extra)
  }

  found
}

fn Openings.earliest(self, request: Request) -> Int? {
  allowed = if request.is_extra { @extra[..] } else { @first[..] }
  span = try allowed.first_where(span => request.open_at <= span.last)
  open_at = max(request.open_at, span.first)
  if open_at <= request.last_useful_opening { open_at } else { none }
}

// The next pulse that a valve puts forward, with all that ranks it among the other valves' pulses.
// `place` is the valve's among those that are due, which are in order of number.
data Bid { is_extra: Bool, open_at: Int, front: Int, off_middle: Int, place: Size }

// Whether one valve's pulse is handed out before another's.
fn beats(a: Bid, b: Bid) -> Bool {
  (a.is_extra, a.open_at, a.front, a.off_middle, a.place)
    < (b.is_extra, b.open_at, b.front, b.off_middle, b.place)
}

// The requests compete just as their items do in Turn.choose, whether they're first or extra.
fn bid(place: Size, requests: [Request], openings: Openings) -> Bid? {
  var best: Bid? = none
  for request in requests {
    open_at = openings.earliest(request) else continue
    if best is some(rival) and (rival.open_at, rival.front) <= (open_at, request.front) { continue }
    Request { is_extra, front, off_middle, .. } = request
    best = Bid { is_extra, open_at, front, off_middle, place }
  }

  best
}

// The valves' bids, which are only worked out again when they may have changed.
type Contest {
  requests: List<List<Request>>,  // by place
  openings: Openings,
  queue: Heap<Bid> = Heap(),  // every current bid, and older ones that are skipped as they come up
}

fn Contest.set_openings(edit self, take openings: Openings) {
  @openings = openings
  var bids = List<Bid>()
  bids.reserve(@requests.size)
  for place, requests in @requests {
    if bid(place, requests, @openings) is some(next) { bids.push(next) }
  }

  @queue = Heap.of(bids, beats)
}

fn Contest.set_requests(edit self, place: Size, take requests: List<Request>) {
  if bid(place, requests, @openings) is some(next) { @queue.push(next, beats) }
  @requests[place] = requests
}

// Returns the place of the valve whose turn it is.
fn Contest.winner(edit self) -> Size? {
  loop {
    best = try @queue.pop(beats)
    if bid(best.place, @requests[best.place], @openings) == best { return best.place }
  }
}

// Whether the lanes and the jets have only changed by handing out these pulses, which are for
// items, safe and timely.
pub spec fn is_handed_out(
  pulses: [Pulse],
  old_lanes: [Lane],
  lanes: [Lane],
  old_jets: Jets,
  jets: Jets,
) -> Bool {
  jets.line == old_jets.line
    and jets.reading == old_jets.reading
    and jets.all_protected == old_jets.all_protected
    and jets.all_pulses == old_jets.all_pulses + pulses
    and lanes.size == old_lanes.size
    and every id: ItemId { queued(lanes, id) == queued(old_lanes, id) }
    and every at, lane in lanes {
      every id: ItemId {
        if lane.has_pulse_for(id) { old_lanes[at].has_pulse_for(id) or names(pulses, id) }
      }
    }
    and every pulse in pulses {
      not pulse.items.is_empty()
        and jets.reading == pulse.planned_at
        and pulse.planned_at.time <= pulse.open_at <= pulse.planned_at.time + jets.line.lookahead
        and every item in jets.all_protected { not could_hit(jets.line, pulse, item) }
    }
}

// `due` has a turn for each valve that could have a pulse at this tick, in order of number. Returns
// the pulses in the order that they were chosen.
pub fn hand_out(
  edit lanes: List<Lane>,
  edit jets: Jets,
  ledger: Ledger,
  due: [Turn],
) -> List<Pulse> {
  proved require lanes.size == jets.line.valves and due.size > 0
  proved require every turn in due { turn.is_for(jets) }
  claim is_handed_out(result, old lanes, lanes, old jets, jets)

  // The items that a pulse counts for, from any valve.
  var served = Set<ItemId>(), pulses = List<Pulse>()

  // With no limit, the order makes no difference.
  if jets.line.max_open is none {
    for turn in due {
      invariant is_handed_out(pulses, old lanes, lanes, old jets, jets)

      while lanes[turn.valve].fire(edit jets, turn, served) is some(pulse) { pulses.push(pulse) }
    }

    return pulses
  }

  // A busy line spends many ticks with no air for any pulse, whether first or extra.
  now = (jets.reading else never).time
  if fits_from(jets, now, is_extra: false) <= now + jets.line.lookahead {
    for lane in lanes { lane.list_served(ledger, edit served) }
    pulses = share_supply(edit lanes, edit jets, due, edit served)
  }

  for turn in due { lanes[turn.valve].note_no_air(jets, turn, served) }
  pulses
}

fn share_supply(
  edit lanes: List<Lane>,
  edit jets: Jets,
  due: [Turn],
  edit served: Set<ItemId>,
) -> List<Pulse> {
  proved require lanes.size == jets.line.valves and due.size > 0
  proved require every turn in due { turn.is_for(jets) }
  claim is_handed_out(result, old lanes, lanes, old jets, jets)

  now = (jets.reading else never).time
  requests = due.map(turn => requests_of(lanes[turn.valve], jets, turn, served))
  var contest = Contest { requests, openings: Openings { first: [], extra: [] } }
  var pulses = List<Pulse>()
  loop {
    openings = Openings.new(jets, now)
    if openings != contest.openings { contest.set_openings(openings) }
    turn = due[contest.winner() else return pulses]
    pulses.push(lanes[turn.valve].fire(edit jets, turn, served) else panic("a bid can be fired"))

    // The pulse changes its own valve's requests, and makes the others for its items extra.
    over = lanes[turn.valve].serve(jets.line, turn.valve, edit served)
    first = due.partition_point(other => other.valve < over.first)
    for place in first..due.partition_point(other => other.valve < over.end) {
      contest.set_requests(place, requests_of(lanes[due[place].valve], jets, due[place], served))
    }
  }
}
