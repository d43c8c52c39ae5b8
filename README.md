# Conveyor ejection queue

A Stet library that turns a camera's detections and an encoder's ticks into timed pulses for a row
of air jets. It never blows at a protected item, merges pulses where it safely can, keeps within the
air supply, and reports every unwanted item as fired on or missed, with the reason. A small command
replays event files through it.

## Replaying events

    stet build
    tmp/main example/line.json example/events.txt

prints

    pulse valve=0 open=198000 close=222000 items=1,2
    fired item=1 valves=1/1
    missed item=4 reason=protected by=3
    fired item=2 valves=1/1
    missed item=5 reason=recovering
    total pulses=1 fired=2 missed=2 exposed=0

A pulse names each waiting item that should get enough air from it. So an item that's caught by
another's pulse, and then gets its own, is named in both. `valves=` counts each valve once.

A purge is a pulse with nothing after `items=`. When the events end, each purge that's still waiting
prints `unpurged valve=N`, after the last reports on items.

If `max_open` is set, `air peak=N open_time=T` comes just before the totals. N is the most valves
that were open at once, and T is the sum of all the pulses' lengths. To see how much air a line would
use with no limit, set `max_open` to its number of valves and `reserve` to 0. With a `reserve` left
set, the figures can read low.

With no second file it reads standard input. It exits with 1 at the first bad event, after reporting
the items and purges so far, with 2 for bad settings or a file that can't be read, and with 3 if
output is lost.

All numbers are whole. **Lengths are in micrometers, and times in microseconds.** An event file has
one event to a line, in the order that they arrived, and `#` starts a comment. Lines end in LF or
CRLF. A carriage return anywhere but at the end of a line is a bad event, even in a comment.

| Event | Meaning |
|-|-|
| `tick TIME COUNT` | The encoder's running count at that time. Send one for each count, or at regular times |
| `eject ID FRONT SIDE LENGTH WIDTH` | An unwanted item |
| `protect ID FRONT SIDE LENGTH WIDTH` | An item that no pulse may hit |
| `purge VALVE` | Asks for one pulse of `min_pulse` on that valve, to blow its nozzle clear. Valves count from 0 |

FRONT is the belt's travel (the count times its length, rounded down) when the item's front edge was
under the camera. The item can be up to one step behind that, and protection allows for it. SIDE is
the distance from the outer edge of valve 0's lane to the item's nearer side.

| Setting | Meaning |
|-|-|
| `valves`, `valve_pitch` | The number of jets, and the width of each one's lane |
| `camera_to_jets` | The distance along the belt |
| `detection_lag` | How far past the camera an item's front can be by the time that it's reported |
| `clearance` | How far the air stays from a protected item. Allow for the air's spread, the camera's error and items that slip |
| `nanometers_per_count` | The encoder's step |
| `max_speed` | A speed that the belt never exceeds, in mm/s. The nearer to the real speed, the closer a pulse can come to a protected item |
| `valve_delay` | From a command to the air starting or stopping. A pulse's times are those of the commands |
| `min_pulse`, `max_pulse` | The shortest useful pulse, and the longest allowed |
| `recovery` | The rest from a valve's closing to its next opening. It has to be at least 1 |
| `lookahead` | How early a pulse may be handed out. Make it the longest usual gap between ticks |
| `speed_window` | The time that speed is averaged over. With only a few counts in it, the speed is rough and small items can be missed. It's optional, and is 10,000 by default |
| `max_open` | The most valves that may be open at once, from 1 to 100000. It's optional, and without it there's no limit |
| `reserve` | How many of those are kept for items that have no air yet. It's optional, and is 0 by default. Unless it's 0, it needs a `max_open` above it |

| Reason for a miss | Meaning |
|-|-|
| `protected by=ID` | The pulse could have hit that item |
| `recovering` | The valve was blowing or resting, and the item couldn't share that pulse |
| `no_air` | Too many valves were open, so its pulse was put off or ruled out |
| `out_of_reach` | No jet's lane overlaps the item |
| `detected_late` | It was nearly at the jets, or past them, when it was reported |
| `too_fast` | The belt was above `max_speed` |
| `tick_gap` | No tick came in time to plan its pulse |
| `speed_change` | It didn't arrive when the belt's speed said that it would |
| `unfinished` | The events ended before it had passed the jets or been given a pulse |

Three more lines warn that a protected item may have been hit.

| Warning | Meaning |
|-|-|
| `exposed item=ID` | That item was reported after a pulse for its place, or for belt behind it, had been handed out |
| `too_fast time=TIME` | The belt went above `max_speed`, over the `speed_window` or since a pulse that's under way was handed out |
| `rolled_back time=TIME` | The belt went back past where it was when a pulse that's under way was handed out |

## Using the library

The library is the folder src/ejector, and does no input or output. Copy it into your project, and
start from [example/demo.stet](example/demo.stet).

| Call | Returns |
|-|-|
| `Planner.new(line)` | A planner for those settings |
| `planner.eject(item)` | A report if no jet can reach the item, and otherwise none |
| `planner.protect(item)` | `:safe` or `:exposed` |
| `planner.purge(valve)` | Nothing, since a tick returns the pulse, with no items. It fails for a valve that isn't in the row |
| `planner.tick(time, count)` | The pulses to schedule, the reports that are now final, the belt's motion and any warning |
| `planner.finish()` | The remaining `reports`, and the valves that are still `unpurged` |

A pulse is final once it's returned, and may be due at once. If you open a valve late, still close
it on time. A later tick can return a pulse that opens before one that the same valve already has, so
schedule pulses by their times, and not in the order that they came.

Items wait by their place on the belt, and are timed afresh at each tick, so they can wait out any
stop. The measured speed is only used to aim. Each pulse has to be safe whether the belt then stops
dead or runs at `max_speed`, and is shortened or dropped until it is. One that doesn't fit within
`max_open` is put off or cut short, and among the valves an item's first pulse comes before another's
extra ones.

A purge opens at a tick's own time, and needs no speed. It keeps the same rules as any pulse, so it
waits for a protected item, for its valve's recovery and for air outside the `reserve`, and while the
belt is too fast. A belt that has rolled back first has to show one count for the `speed_window`, and
the purge has to be safe from there to the farthest that the belt has been. [NOTES.md](NOTES.md) has
the finer rules.

## Limits

- A new planner knows nothing of the items that are already between the camera and the jets, so its
  purge can hit them. After a restart, report them again or let them pass before you purge.
- A coarse encoder gives a rough speed and place, so a small item can be reported as `fired` though
  it got no air, even on a steady belt.
- A miss gives only its first obstacle, and the item might have been missed without that one too. So
  counting `no_air` can understate what more air would save.
- The caller has to unwrap a counter that wraps. Otherwise the belt seems to have rolled back, and
  items get no pulses, perhaps with no warning.
- If the first tick is sent twice, an item that passes before the next one can be missed as
  `speed_change`, where the true reason is `tick_gap`.
- With a `lookahead` far above the gap between ticks, an item can take a short pulse at what seems to
  be its last chance ahead of a protected item, and so cost a neighbor its own pulse.

## What's proved, and what's tested

Proved of the planner, for every call that returns:
- No pulse's air comes within the clearance of a protected item that the planner has been told of,
  unless that item was answered with `:exposed`. That holds for an item that's up to a step behind
  its FRONT, and for one that had rolled back under the jets. It takes the settings, ticks and
  detections to be otherwise true. It also takes the belt neither to exceed `max_speed` nor to roll
  back, from the tick that returns a pulse to the end of its air.
- An item is never `:exposed` if it's reported within `detection_lag` of its FRONT, going by the
  farthest that the belt has been.
- A tick gives a warning if it shows the belt behind where it was when a pulse was handed out, or
  farther on than `max_speed` and the encoder's error allow. That goes for every tick up to the first
  one after the pulse's air. What the belt does between two ticks can go unseen.
- Every pulse, merged or not, lasts from `min_pulse` to `max_pulse`, and opens between its tick and
  the lookahead.
- A valve rests for at least `recovery` between any two pulses, in whichever order they were handed
  out. So its air never runs for longer than `max_pulse` without a break.
- No more than `max_open` valves are ever open at once, whatever the belt does.
- Each unwanted item that's accepted is reported exactly once, at the latest by `finish`.
- An item is only reported as fired on if a pulse has named it, or a valve that it was waiting for
  was purged on a moving belt. A pulse for an earlier item with the same id doesn't count.
- Each waiting purge is handed out exactly once, or else is in the list from `finish`, which has the
  lowest valve first. No purge is handed out unless it was asked for.
- A purge opens at its tick's own time and lasts `min_pulse`. All that's said above of pulses goes for
  purges too.
- A tick is refused just when it's earlier than the last, or its count is too large. A purge is
  refused just when its valve isn't in the row. Neither refusal changes anything.

The jets also check each pulse's length, rest and closing time as it's made. The planner is proved
never to fail those checks.

None of that says that an item or a purge ever gets its pulse. For that, each single decision that a
valve makes is proved. These proofs take some things as given, and working them out is only tested:
which items are near enough to consider, when each is expected, which already have air, when the air
has to stop to spare a protected item, and whether this tick is the last chance to open in time.
- The item that a pulse is chosen for is expected to get enough air to count.
- Apart from the air supply, an item is only turned down for one of three reasons. Too little of it is
  left. Or no pulse that would count leaves the valve its rest, before or after its other pulses. Or a
  protected item is in the lane, and the shortest pulse wouldn't stop in time unless it came so early
  as to lose air. An item isn't considered for a pulse ahead of one that already counts for it.
- Apart from the air supply, an item gets a pulse at its last chance if any shortest one that's safe,
  rested and within the lookahead would count, however early.
- Apart from the air supply, an item is only left for a later tick if it will still be there after
  the lookahead.
- The air supply puts a pulse off no further than the first moment from which `min_pulse` of it fits,
  and only cuts it short where it would stop fitting. Finding that moment beyond another of the
  valve's pulses is only tested. A pulse only uses the `reserve` if it gives enough air to an item
  that has none.
- `no_air` is only noted for an item if the valve had a pulse for it at that tick, and not even
  `min_pulse` of that pulse fitted beside those that had been handed out.
- Of the valve's items that could have a pulse now, the one whose pulse opens first is chosen. A tie
  goes to the one whose front is farther ahead.
- A pulse that's chosen for an item names each waiting item that's expected to get enough air from
  it. A purge on a moving belt counts for just such items, without naming them.
- A valve doesn't miss an item while a pulse that counts for it still stands. A pulse can only count
  for an item that was detected before it was handed out.
- A purge never uses the `reserve`. A valve only turns one down for a protected item, for want of a
  rest before or after another of its pulses, or for want of air. While the belt is too fast, or has
  rolled back and isn't yet standing, the valve isn't asked, and the purge waits.
- A pulse is only written off for an item if a tick shows that, even at `max_speed`, the item had gone
  before the air or can't reach the jets by its end. It's always written off if the item had gone, or
  has stayed short of the jets and can't reach them, allowing for the encoder's error.
- A valve's reason for a miss is the first obstacle that it noted (a protected item, a recovery or
  lack of air), ahead of any fault in timing. Writing a pulse off clears that obstacle, and counts as
  a `speed_change`.
- Until the events end, a valve only misses an item once it has passed the jets.

Those proofs stop at the decision. That the decisions add up to a true report is only tested. These
are only tested too:
- That speed and arrival times are worked out rightly, that a valve is held back no more than it has
  to be, that pulses land on their items and merge when they should, which protected item a miss
  names, how many valves a report counts, and that reports are timely.
  - On simulated belts that are steady, jerky, rolling back or too fast, and with a late camera,
    an item has to be `fired` just when a pulse was expected to give it enough air and no tick rules
    that air out. Each reason has to be something that really happened as the item came to the jets.
    Only on the steady belt does the air have to meet every item that's fired on, since a change of
    speed between two ticks can go unseen.
  - On a belt with an exact encoder, no item may wait a microsecond while it could have a pulse. For
    items whose passage lasts from `min_pulse` to `max_pulse`, every merge that's due has to happen,
    and a miss has to give the first obstacle. An item that gets enough air can't be missed.
  - On steady belts, a search of every tick has to find no safe, shortest pulse that a valve could
    have given an item that it missed. That covers short items, pulses of one length, and items that
    are reported out of order.
- Which valve gets the air, which items already have some, and that a merge is made if it fits. On
  steady and unruly belts, every pulse and every obstacle has to match those of a slow model.
- That a purge goes at the first tick at which it can, after the items' pulses and lowest valve
  first. That's matched with the same model, which also judges when a belt that has rolled back is
  standing.
- That a limit which is never in the way changes no pulse and no report.
- That after a rollback, speed is measured from where the belt turned around.
- That a belt which keeps to its limits gives no warning, and nor does one that stands still under a
  purge.
- That every call returns. Overflow is checked at run time, and tried at the ends of every range.
- The replay command's reading and printing, including the `air` line.

A minute of a line with 128 valves, 600,000 ticks and 300,000 items replays in 4 to 5 seconds, with
or without a limit. A line that's always short of air takes up to four times as long as it would with
no limit. The cost of one tick grows with the square of the number of separate items that compete at
it, so 10,000 of those take half a second, and 100,000 take half a minute. Purging
99,000 valves over 99 ticks takes a quarter of a second.
