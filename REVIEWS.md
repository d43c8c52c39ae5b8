# Reviews

## 2027-01-06, at f1159c6

Two bugs, both of them misses with a false reason. No fault was found in safety or in purging. The
examples use example/line.json, with any change that's named.

### What was tried
- 20,000 random replays, judged from outside by where the air lands. They had steady, jerky, rolling
  back and too fast belts, late cameras, uneven ticks, air limits and purges. None panicked. On the
  belts that kept their limits, none hit a protected item unannounced or gave a warning. On a steady
  belt with a timely camera and an encoder step up to 0.1 mm, the air met every item that was fired on.
- In the same replays: an ample `max_open` changed nothing, the `air` line added up, and with no purge
  the output matched the build from before purges. With no limit and no protected item in its lane,
  each purge went at the first tick that it could.
- Odd `purge` fields, CRLF, a byte-order mark, bad UTF-8, odd JSON, folders, a full disk, the ends of
  the ranges, and the library's demo.
- A minute of a 128-valve line: about 4 s before and after purges came in, and 3 to 6 s with purges.
  The slowest was 40 s, with 300,000 unwanted items, a `lookahead` of 20000, a `max_open` of 32 and a
  `reserve` of 16. That line takes 11 s with no limit.

### Bug 1: an item is missed as `recovering` while its valve is idle and rested
With `"lookahead": 50000`, the belt pauses for 15 ms:

    eject 1 0 2000 5000 6000
    eject 2 40000 2000 5000 6000
    tick 180000 1800
    tick 190000 1900
    tick 205000 1900
    tick 215000 2000
    tick 225000 2100

The program prints

    pulse valve=0 open=198000 close=203000 items=1
    pulse valve=0 open=238000 close=243000 items=2
    pulse valve=0 open=253000 close=258000 items=2
    missed item=1 reason=recovering
    fired item=2 valves=1/1

Item 1 should get a second pulse, from 215000 to 218000, and be `fired`, as it is if item 2 is left
out. NOTES.md gives an item another pulse when the belt stops short of its first, and rule 5 says that
it isn't missed if nothing is in the way. The valve has been rested since 211000, and would be again
by 226000, well before 238000. A `purge 0` before the tick at 215000 does get that slot. Even if the
owner accepts the miss, `recovering` ("the valve was blowing or resting") is false.

It happens on a steady belt too, when the camera is late. With the same settings:

    eject 2 40000 2000 5000 6000
    tick 180000 1800
    tick 190000 1900
    eject 1 10000 2000 5000 6000
    tick 200000 2000
    tick 210000 2100
    tick 220000 2200

This prints `missed item=1 reason=recovering`, though the valve's first pulse ever opens at 238000.
Without item 2, item 1 gets a pulse from 208000 to 213000, and is `fired`.

### Bug 2: an item that has passed the jets is missed as `unfinished`

    tick 0 0
    tick 300000 3000
    eject 1 0 2000 10000 6000

This prints `missed item=1 reason=unfinished`, which README.md gives for events that end before the
item has passed the jets. Its back was 90 mm past them when it was reported, so the reason should be
`detected_late` (rule 5). Repeating the last tick at the end gives that. It only affects items that
are reported after the last tick.

### For the owner to decide
README.md, NOTES.md or the ticket allows each of these. Each was seen, and could hurt a user.

1. **Should a purge wait after a restart?** A new planner knows nothing of the items that are already
   between the camera and the jets, yet purges at its first tick. `purge 0`, `tick 0 2000` blows at
   whatever is there. If `protect 1 -5000 2000 10000 6000` follows, it's `exposed`. If the item is
   never reported again, there's no warning.
2. **Should one count of encoder flicker block every purge on a stopped belt?** `tick 0 100`,
   `tick 10000 99`, `tick 20000 100`, `purge 1`, `tick 30000 100`, `tick 60000000 100` ends with
   `unpurged valve=1`. The belt is back just where it was, and nothing tells the operator why the
   valve is silent, so it can be taken for a broken one.
3. **Should a purge give way to an item that's nearly due?** With `"recovery": 20000` and
   `eject 1 0 2000 4000 6000`, at 1 m/s, a purge at 180000 makes the item `recovering`. Without the
   purge it's fired on.
4. **Should a doubtful pulse be reported apart from a sure one?** Take `eject 1 0 2000 2000 6000`,
   `tick 185000 1850`, `tick 195000 1950`, `tick 205000 2000`, `tick 215000 2100`. The item is `fired`,
   though it got no air if the belt paused from 195000 to 200000. With no change of speed at all, a
   coarse encoder does the same. Of 200 items 3 mm long, at 330 mm/s with a 2.5 mm step and a tick every
   10 ms, 6 were `fired` with no air, and 21 were missed for `speed_change`. README.md only warns that
   such items can be missed.
5. **Should an obstacle lapse once the belt has stopped?** Take `eject 1 0 2000 28000 6000` and
   `eject 2 29000 2000 4000 6000`, at 1 m/s until `tick 220000 2200`. Then `tick 230000 2200`,
   `tick 60000000 2200`, `tick 60030000 2500`. Item 2 is `recovering`, from a minute before it came to
   the jets. What really lost it was the last gap in the ticks.
6. **Should an item that the air did meet be counted as missed?** One that's reported after the pulse
   was handed out is missed, though it lies wholly within that air. So is one that's purged where it
   stands: `eject 1 0 2000 4000 6000`, `purge 0`, `tick 0 2010`, `tick 10000 2010`, `tick 20000 2110`
   gives `speed_change`.
