# Reviews

Bugs 1 to 5 are fixed, and the owner has settled the nine questions. Bug 6 still stands.

## 2027-01-06, at f1159c6

Two bugs, both of them misses with a false reason. No fault was found in safety or in purging. The
examples use example/line.json, with any change that's named.

### What was tried
- 20,000 random replays, judged from outside by where the air lands. They had steady, jerky, rolling
  back and too fast belts, late cameras, uneven ticks, air limits and purges. None panicked. On the
  belts that kept their limits, none hit a protected item unannounced or gave a warning. On a steady
  belt with a timely camera and an encoder step up to 0.1 mm, the air met every item that was fired on.
- In the same replays: an ample `max_open` changed nothing, the `air` line added up, and with no purge
  the output matched the build from before purges. With no limit and no protected item in its lane,
  each purge went at the first tick that it could.
- Odd `purge` fields, CRLF, a byte-order mark, bad UTF-8, odd JSON, folders, a full disk, the ends of
  the ranges, and the library's demo.
- A minute of a 128-valve line: about 4 s before and after purges came in, and 3 to 6 s with purges.
  The slowest was 40 s, with 300,000 unwanted items, a `lookahead` of 20000, a `max_open` of 32 and a
  `reserve` of 16. That line takes 11 s with no limit.

### Bug 1: an item is missed as `recovering` while its valve is idle and rested
With `"lookahead": 50000`, the belt pauses for 15 ms:

    eject 1 0 2000 5000 6000
    eject 2 40000 2000 5000 6000
    tick 180000 1800
    tick 190000 1900
    tick 205000 1900
    tick 215000 2000
    tick 225000 2100

The program prints

    pulse valve=0 open=198000 close=203000 items=1
    pulse valve=0 open=238000 close=243000 items=2
    pulse valve=0 open=253000 close=258000 items=2
    missed item=1 reason=recovering
    fired item=2 valves=1/1

Item 1 should get a second pulse, from 215000 to 218000, and be `fired`, as it is if item 2 is left
out. NOTES.md gives an item another pulse when the belt stops short of its first, and rule 5 says that
it isn't missed if nothing is in the way. The valve has been rested since 211000, and would be again
by 226000, well before 238000. A `purge 0` before the tick at 215000 does get that slot. Even if the
owner accepts the miss, `recovering` ("the valve was blowing or resting") is false.

It happens on a steady belt too, when the camera is late. With the same settings:

    eject 2 40000 2000 5000 6000
    tick 180000 1800
    tick 190000 1900
    eject 1 10000 2000 5000 6000
    tick 200000 2000
    tick 210000 2100
    tick 220000 2200

This prints `missed item=1 reason=recovering`, though the valve's first pulse ever opens at 238000.
Without item 2, item 1 gets a pulse from 208000 to 213000, and is `fired`.

### Bug 2: an item that has passed the jets is missed as `unfinished`

    tick 0 0
    tick 300000 3000
    eject 1 0 2000 10000 6000

This prints `missed item=1 reason=unfinished`, which README.md gives for events that end before the
item has passed the jets. Its back was 90 mm past them when it was reported, so the reason should be
`detected_late` (rule 5). Repeating the last tick at the end gives that. It only affects items that
are reported after the last tick.

### For the owner to decide
README.md, NOTES.md or the ticket allows each of these. Each was seen, and could hurt a user.

1. **Should a purge wait after a restart?** A new planner knows nothing of the items that are already
   between the camera and the jets, yet purges at its first tick. `purge 0`, `tick 0 2000` blows at
   whatever is there. If `protect 1 -5000 2000 10000 6000` follows, it's `exposed`. If the item is
   never reported again, there's no warning.
2. **Should one count of encoder flicker block every purge on a stopped belt?** `tick 0 100`,
   `tick 10000 99`, `tick 20000 100`, `purge 1`, `tick 30000 100`, `tick 60000000 100` ends with
   `unpurged valve=1`. The belt is back just where it was, and nothing tells the operator why the
   valve is silent, so it can be taken for a broken one.
3. **Should a purge give way to an item that's nearly due?** With `"recovery": 20000` and
   `eject 1 0 2000 4000 6000`, at 1 m/s, a purge at 180000 makes the item `recovering`. Without the
   purge it's fired on.
4. **Should a doubtful pulse be reported apart from a sure one?** Take `eject 1 0 2000 2000 6000`,
   `tick 185000 1850`, `tick 195000 1950`, `tick 205000 2000`, `tick 215000 2100`. The item is `fired`,
   though it got no air if the belt paused from 195000 to 200000. With no change of speed at all, a
   coarse encoder does the same. Of 200 items 3 mm long, at 330 mm/s with a 2.5 mm step and a tick every
   10 ms, 6 were `fired` with no air, and 21 were missed for `speed_change`. README.md only warns that
   such items can be missed.
5. **Should an obstacle lapse once the belt has stopped?** Take `eject 1 0 2000 28000 6000` and
   `eject 2 29000 2000 4000 6000`, at 1 m/s until `tick 220000 2200`. Then `tick 230000 2200`,
   `tick 60000000 2200`, `tick 60030000 2500`. Item 2 is `recovering`, from a minute before it came to
   the jets. What really lost it was the last gap in the ticks.
6. **Should an item that the air did meet be counted as missed?** One that's reported after the pulse
   was handed out is missed, though it lies wholly within that air. So is one that's purged where it
   stands: `eject 1 0 2000 4000 6000`, `purge 0`, `tick 0 2010`, `tick 10000 2010`, `tick 20000 2110`
   gives `speed_change`.

## 2027-01-06, a second review, at abf8d1d

Four more bugs, numbered on from those above, which still stand. In the worst, air hits a protected
item with no warning. The examples use example/line.json, with any change that's named.

### What was tried
- Items placed between two counts, with FRONT taken from the count as README.md says.
- 6,000 random steady belts, each replayed in ways that should give the same answer: detections
  reversed, every tick sent twice, the row mirrored, times and counts shifted far out, and `max_open`
  set to just the peak that the line needs. None differed or panicked. Each miss for a protected item
  was replayed without the other unwanted items, and with a longer `max_pulse` if the item was long.
- Pulses of one fixed length, items no longer than `min_pulse`, and an encoder that wraps.
- src/ejector and the demo, copied into a new project without proofs/. It proves, tests and releases.
- Ten minutes of the 128-valve line: 34 s, in the same 14 MB as one minute. One minute takes 8 s with
  a `max_pulse` of a second, and 3 s with the longest `speed_window`. On a pipe that's still open, a
  pulse is printed at once.

### Bug 3: with a coarse encoder, air hits the back of a protected item, with no warning
With `"nanometers_per_count": 2500000`, the belt runs at a steady 250 mm/s, with a tick for each count.
A protected item, 8900 long, comes under the camera at a travel of 2400, when the count is 0. An
unwanted one follows at 12400, when the count is 4. README.md says that FRONT is "the count times its
length", so the events are

    protect 1 0 2000 8900 6000
    eject 2 10000 2000 6000 6000
    tick 820000 82
    tick 830000 83
    tick 840000 84
    tick 850000 85

The program prints

    pulse valve=0 open=840000 close=862000 items=2
    fired item=2 valves=1/1
    total pulses=1 fired=1 missed=0 exposed=0

The air starts at 842000, and item 1's back doesn't leave the jets until 845200. So it's blown on for
3.2 ms, though it should have 1 mm of clearance (rule 1). The pulse should wait for the tick at 850000,
as it does when the fronts are given as 2400 and 12400. A purge is let through at 840000 too.

Of 500 protected items at random places on that belt, each with an unwanted one up to 2 mm behind it,
160 had air within their clearance, and 27 of those were hit. With a 1 mm step, 41 had air within their
clearance, and none was hit. With the example's 0.1 mm step, all were clear. So they were with the step
added to `clearance`, but README.md doesn't list it among the things to allow for. The camera here
makes no error, and nothing slips.

### Bug 4: with pulses of one length, an item that has 15 mm clear is missed as `protected`
With `"max_pulse": 2000`, which equals `min_pulse`, and `"lookahead": 50`:

    eject 1 0 2000 40000 6000
    protect 2 15000 8500 30000 6000

The belt runs at a steady 1 m/s, with a tick every 50 us, so the lookahead is what README.md advises:

    seq 180000 50 250000 | awk '{ print "tick", $1, int($1 / 100) }'

The program hands out no pulse, and prints `missed item=1 reason=protected by=2`. The item should be
`fired`. Its first 15 mm are ahead of item 2, and there's a safe pulse at each of some 200 ticks.
NOTES.md says that a pulse "comes earlier to stay off a protected item", and rule 5 rules the miss out.
With a `lookahead` of 100, it gets a pulse from 208879 to 210879.

Of 500 such pairs at random places, 192 were missed. With a tick every 100 us at 1.1 m/s it was 26, and
with one every 1000 us at 1.22 m/s it was 3, each with a `lookahead` of one gap.

### Bug 5: a short item is missed as `protected`, though a pulse just earlier is safe and counts

    eject 1 0 2000 2000 6000
    protect 2 4000 2000 10000 6000
    tick 187800 1878
    tick 197800 1978
    tick 207800 2078

This prints `missed item=1 reason=protected by=2`, and does so with a tick every 100 us too. The item
should be `fired`. A pulse from 197800 to 199800 is safe, and gives it air for 90% of its passage, where
half is enough. With `purge 0` before the second tick, the program hands out that very pulse, and
prints `fired item=1`. NOTES.md has a pulse come earlier to stay off a protected item, and README.md
calls it proved that an item is only turned down for one if "not even the shortest pulse would stop in
time". If the owner accepts the miss, that sentence says too much.

### Bug 6: sending the first tick twice gives `speed_change` on a steady belt

    eject 1 0 2000 3000 6000
    tick 195000 1950
    tick 195000 1950
    tick 205000 2050

This prints `missed item=1 reason=speed_change`, though there was no speed until the item had passed.
It should be `tick_gap` (rule 5), as it is without the repeat. It's minor, and only affects items that
are at the jets as the ticks begin.

### For the owner to decide
These are allowed too, and each was seen.

7. **Should a protected item be blamed when it was lack of air that lost the item?** Take
   `"max_open": 1`, `eject 1 0 12000 20000 6000`, `eject 2 5000 2000 5000 6000` and
   `protect 3 11000 2000 5000 6000`, at 1 m/s with a tick every 1000 us. Item 2 is missed as
   `protected by=3`, its first obstacle. Yet with no limit it's fired on, and without item 3 it's still
   missed, for `no_air`. So counting `no_air` understates what a larger compressor would save.
8. **Should a count that jumps far back give a warning, even with no pulse under way?** After a 16-bit
   counter wraps, as in `tick 10000 65500`, `tick 20000 64`, nothing fires, and there's no warning. An
   item that's then reported right under the camera, `eject 1 6400 2000 10000 6000`, is missed as
   `detected_late`, which points at the camera. Only NOTES.md says that the caller has to unwrap it.
9. **Should README.md's way to measure a line's need for air say to leave `reserve` out?** For
   `eject 1 0 0 10000 40000` at 1 m/s, a `max_open` of 4 gives `air peak=4 open_time=40000`. With a
   `reserve` of 2 still in the file, it gives half of each.
