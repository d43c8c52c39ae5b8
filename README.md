# Conveyor ejection queue

On a sorting line, a camera spots unwanted items on a conveyor, and a row of air jets farther along
blows them off. This Stet library plans those blasts. You give it the camera's detections and the
ticks of an encoder, which measures the belt's travel, and it returns timed pulses for each jet's
valve. It keeps the air off protected items, merges pulses where it safely can, and stays within the
air supply. It reports every unwanted item as fired on, or as missed with the reason.

A small command replays a file of events through the library, so you can try a line's settings
before you use them. All numbers are whole. **Lengths are in micrometers, and times are in
microseconds.**

## Running a replay

From the top of the project, build the command and give it the example's settings and events:

    stet build
    tmp/main example/line.json example/events.txt

The replay prints this:

    pulse valve=0 open=198000 close=222000 items=1,2
    fired item=1 valves=1/1
    missed item=4 reason=protected by=3
    fired item=2 valves=1/1
    missed item=5 reason=recovering
    total pulses=1 fired=2 missed=2 exposed=0

Items 1 and 2 are close enough to share a pulse. Item 4 is let through because it touches protected
item 3, and item 5 has gone by before its valve has recovered.

If you leave out the second file, the command reads standard input. It exits with 1 at the first bad
event, after reporting the items and purges so far. It exits with 2 for bad settings or a file that
can't be read, and with 3 if output is lost.

### The settings

The first file describes the line in JSON, as [example/line.json](example/line.json) does.

| Setting | Meaning |
|-|-|
| `valves`, `valve_pitch` | The number of jets, and the width of each one's lane |
| `camera_to_jets` | The distance along the belt |
| `detection_lag` | How far past the camera an item's front can be by the time that it's reported |
| `clearance` | How far the air stays from a protected item. Allow for the air's spread, the camera's error and items that slip |
| `nanometers_per_count` | The encoder's step |
| `max_speed` | A speed that the belt never exceeds, in mm/s. The nearer to the real speed, the closer a pulse can come to a protected item |
| `valve_delay` | From a command to the air starting or stopping. A pulse's times are those of the commands |
| `min_pulse`, `max_pulse` | The shortest useful pulse, and the longest allowed |
| `recovery` | The rest from a valve's closing to its next opening. It has to be at least 1 |
| `lookahead` | How early a pulse may be handed out. Make it the longest usual gap between ticks |
| `speed_window` | The time that speed is averaged over. With only a few counts in it, the speed is rough and small items can be missed. It's optional, and is 10,000 by default |
| `max_open` | The most valves that may be open at once, from 1 to 100000. It's optional, and without it there's no limit |
| `reserve` | How many of those are kept for items that have no air yet. It's optional, and is 0 by default. Unless it's 0, it needs a `max_open` above it |

### The events

The second file has one event to a line, in the order that they arrived, and `#` starts a comment.
Lines end in LF or CRLF. A carriage return anywhere but at the end of a line is a bad event, even in
a comment.

| Event | Meaning |
|-|-|
| `tick TIME COUNT` | The encoder's running count at that time. Send one for each count, or at regular times |
| `eject ID FRONT SIDE LENGTH WIDTH` | An unwanted item |
| `protect ID FRONT SIDE LENGTH WIDTH` | An item that no pulse may hit |
| `purge VALVE` | Asks for one pulse of `min_pulse` on that valve, to blow its nozzle clear. Valves count from 0 |

FRONT is the belt's travel (the count times its length, rounded down) when the item's front edge was
under the camera, however long the camera takes to report it. The item can be up to one step behind
that, and protection allows for it. SIDE is the distance from the outer edge of valve 0's lane to the
item's nearer side.

### The output

A `pulse` line names just the waiting items that should get enough air from it. So an item that's
caught by another's pulse, and then gets its own, is named in both. A purge is a pulse with nothing
after `items=`.

A `fired` line says how many of the valves over the item fired on it, and counts each valve once. A
`missed` line gives one of these reasons.

| Reason for a miss | Meaning |
|-|-|
| `protected by=ID` | The pulse could have hit that item |
| `recovering` | The valve was blowing or resting, and the item couldn't share that pulse |
| `no_air` | Too many valves were open, so its pulse was put off or ruled out |
| `out_of_reach` | No jet's lane overlaps the item |
| `detected_late` | It was nearly at the jets, or past them, when it was reported |
| `too_fast` | The belt was above `max_speed` |
| `tick_gap` | No tick came in time to plan its pulse |
| `speed_change` | It didn't arrive when the belt's speed said that it would |
| `unfinished` | The events ended before it had passed the jets or been given a pulse |

Three more lines warn that a protected item may have been hit.

| Warning | Meaning |
|-|-|
| `exposed item=ID` | That item was reported after a pulse for its place, or for belt behind it, had been handed out. It may have passed untouched |
| `too_fast time=TIME` | The belt went above `max_speed`, over the `speed_window` or since a pulse that's under way was handed out |
| `rolled_back time=TIME` | The belt went back past where it was when a pulse that's under way was handed out |

When the events end, the replay reports the items that are left, and prints `unpurged valve=N` for
each purge that's still waiting, lowest valve first.

If `max_open` is set, `air peak=N open_time=T` comes just before the totals. N is the most valves
that were open at once, and T is the sum of all the pulses' lengths. To see how much air a line would
use with no limit, set `max_open` to its number of valves and `reserve` to 0. With a `reserve` left
set, the figures can read low.

## Using the library

The library is the folder src/ejector, and it does no input or output. Copy it into your project, and
start from [example/demo.stet](example/demo.stet), which you can run with
`stet run example/demo.stet`. Make one planner for the line, and give it each detection and each tick
as it arrives.

| Call | Returns |
|-|-|
| `Planner.new(line)` | A planner for those settings |
| `planner.eject(item)` | A report if no jet can reach the item, and otherwise none |
| `planner.protect(item)` | `:safe` or `:exposed` |
| `planner.purge(valve)` | Nothing, since a tick returns the pulse, with no items. It fails for a valve that isn't in the row |
| `planner.tick(time, count)` | The pulses to schedule, the reports that are now final, the belt's motion and any warning |
| `planner.finish()` | The remaining `reports`, and the valves that are still `unpurged` |

A pulse is final once it's returned, and opens between its tick and the `lookahead`, so it may be due
at once. If you open a valve late, still close it on time. A later tick can return a pulse that opens
before one that the same valve already has, so schedule pulses by their times, and not in the order
that they came. A call that's refused changes nothing.

Items wait by their place on the belt, and are timed afresh at each tick, so they can wait out any
stop. The measured speed is only used to aim. Each pulse has to be safe whether the belt then stops
dead or runs at `max_speed`, and is shortened or dropped until it is. One that doesn't fit within
`max_open` is put off or cut short, and among the valves an item's first pulse comes before another's
extra ones.

A purge opens at a tick's own time, and needs no speed. It keeps the same rules as any pulse, so it
waits for a protected item, for its valve's recovery and for air outside the `reserve`. It also waits
while the belt is too fast. A belt that has rolled back first has to show one unchanged count for the
`speed_window`, and the purge has to be safe from there to the farthest that the belt has been.
[NOTES.md](NOTES.md) has the finer rules.

## What's proved, and what's only tested

These promises are proved of the planner, for every call that returns. What they say of pulses goes
for purges too.

1. **No pulse comes within the clearance of a protected item** that the planner has been told of,
   unless it answered that the item was exposed. It never answers that for an item that's reported
   within `detection_lag`.
2. **No valve is overworked.** Every pulse lasts from `min_pulse` to `max_pulse`, and a valve rests
   for at least `recovery` between any two.
3. **No more than `max_open` valves are ever open at once.**
4. **Every unwanted item that's accepted is reported exactly once,** at the latest by `finish`. It's
   only reported as fired on if a pulse named it, or its valve was purged on a moving belt.
5. **Every purge that's waiting is handed out exactly once,** or else is listed by `finish`. None is
   handed out unasked.

The first promise assumes that the settings, ticks and detections are true, apart from the encoder's
step. It also assumes that the belt neither exceeds `max_speed` nor rolls back, from the tick that
returns a pulse to the end of its air. The planner is proved to give a warning if a tick shows
otherwise, but it can't recall the pulse, and what the belt does between two ticks can go unseen. The
other promises hold whatever the belt does. All of them assume that you open and close the valves at
the times given.

None of those promises says that an item gets a pulse. For that, a valve's single decisions are
proved. Each pulse is expected to give its item enough air, and the item that can open first wins. An
item is only turned down because too little of it is left, or for a protected item, the valve's rest
or the air supply. Those proofs take as given which items are near, when each is expected, which have
air already, how long a pulse is safe and whether it's a last chance. The claims in src/ejector have
the exact terms.

Working those things out is only tested, and so is the rest:

- **Pulses land on their items, and reports are true and timely.** Simulated belts that are steady,
  jerky, rolling back or too fast try the speed, the aim, the merging and each reason for a miss.
  Only on a steady belt does the air have to meet every item that's reported as fired on.
- **No item is missed needlessly.** On steady belts with no limit on the air, a search of every tick
  has to find no safe pulse that a missed item could have had.
- **The air is shared out, and purges go, as NOTES.md says.** Whole runs have to match a slow model,
  pulse for pulse. The model uses the library's own speed, aim and protection, so it doesn't check
  those.
- **A limit that's never in the way changes nothing,** and a belt that keeps to its limits gives no
  warning.
- **Every call returns.** Overflow is checked at run time, and is tried at the ends of every range.
  Each pulse's length, rest and closing time are also checked as it's made, and the planner is proved
  never to fail those three checks.
- **The replay command reads and prints as described above.**

To check all of this, run `stet prove --thorough` and then `stet test --thorough --scripts`.

## Limits

- A new planner knows nothing of the items that are already between the camera and the jets, so its
  purge can hit them. After a restart, report them again or let them pass before you purge.
- A coarse encoder gives a rough speed and place, so a small item can be reported as `fired` though
  it got no air, even on a steady belt.
- A miss gives only its first obstacle, and the item might have been missed without that one too. So
  counting `no_air` can understate what more air would save.
- The caller has to unwrap a counter that wraps. Otherwise the belt seems to have rolled back, and
  items get no pulses, perhaps with no warning.
- If the first tick is sent twice, an item that passes before the next one can be missed as
  `speed_change`, where the true reason is `tick_gap`.
- With a `lookahead` far above the gap between ticks, an item can take a short pulse at what seems to
  be its last chance ahead of a protected item, and so cost a neighbor its own pulse.
- The cost of one tick grows with at least the square of the number of separate items that compete at
  it. On a valve each, 10,000 of them take half a second, and 100,000 take half a minute. On one
  valve, 10,000 can take over 5 seconds, or some minutes if `max_open` is set.

Ordinary lines are far from that last limit. A minute of a line with 128 valves, 600,000 ticks and
300,000 items replays in under 5 seconds, with or without `max_open`. A line that's always short of
air takes up to four times as long as it would with no limit. Purging 99,000 valves over 99 ticks
takes a quarter of a second.
