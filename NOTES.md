# Notes

## Rules that must always hold
1. No pulse or purge hits a protected item whose FRONT came from the count, even one that has rolled back under the jets, and even if that lets a bad neighbor through.
2. No valve's air runs for longer than `max_pulse` without a break, whether its pulses are merged or not.
3. A valve never fires while it's recovering. It rests for `recovery` between any two pulses, in whichever order they were handed out.
4. Every unwanted item is reported exactly once, as fired on or as missed with the reason.
5. An item isn't missed if nothing is in the way, and the reason given for a miss is true. There's one exception: if the first tick is sent twice, an item that passes before the next tick can be missed as `speed_change`, where the true reason is `tick_gap`.
6. An item isn't reported as missed if a pulse was expected to give it enough air, unless the ticks rule that air out.
7. No more than `max_open` valves are ever open at once, whatever the belt does.
8. An item is missed for `no_air` only if the limit really held back its pulse.
9. A limit that's never in the way changes no pulse and no report.
10. Each waiting purge is handed out exactly once, or else reported as unpurged.

## Other rules

### The belt
- Speed, and whether the belt is stopped or too fast, are judged over `speed_window`. If the ticks within it span less than half of it, speed is measured from the tick before them, unless the belt moved no more than a count in that gap, which is taken for a stop.
- No item's pulse is planned before the second tick, while the belt is stopped or above `max_speed`, or after a rollback until the belt is past where it was. Its speed is then measured from where it turned around.
- Whether an item was reported late, is exposed or has passed the jets goes by the farthest that the belt has been, even if it has since rolled back.

### Protection
- Air keeps the whole clearance from anywhere that a protected item could be, with the encoder's step rounded up to a micrometer.
- No pulse comes near belt that may still hold an item which the camera has yet to report, going by `detection_lag`.

### Aiming a pulse
- Every valve whose lane overlaps an unwanted item aims at it, going by its FRONT alone.
- A valve's pulse runs from the item's front to its back. If the limits on a pulse don't allow that, it's centered on the item, or comes earlier to stay off a protected item.
- Enough air is `min_pulse` of it, or air for half of the item's passage. A pulse may be cut short so long as it gives that.
- An item gets one pulse of its own from each valve, however long it is. But if the ticks show that it's short of the jets for all of that air, even at `max_speed`, because the belt slowed, stopped or rolled back, it gets another.
- A tick is an item's last chance if the last opening ahead of the next protected item would fall within the lookahead with the belt one count farther on. If it would otherwise get no pulse from the valve at that tick, it gets `min_pulse`, as late as safety and the lookahead allow, provided that's enough air. That pulse is only lengthened for other items, and doesn't give way to a neighbor that a later tick could have served too.

### Items that share a valve
- The item whose pulse can open first wins, whatever their sizes. If their pulses could open at the same moment, the one whose front is farther ahead wins, whichever was detected first. With equal fronts either may win.
- A later item merges into a pulse if the valve couldn't recover in time for it, and the whole of its own pulse fits. A pulse is never lengthened for part of an item, which gets what's left after the recovery.
- An item's pulse takes the first gap between the valve's pulses that has room and air for it, with the valve's rest on both sides. There it's cut short or brought earlier as for a protected item. So it goes ahead of a pulse even if it could have what's left after it, but never ahead of one that already counts for it.
- A waiting item that's expected to get enough air from another's pulse still waits for a pulse for the rest of it, if that's already known to be safe. Its report waits until the valve has no more to do for it.
- An item that already has its own pulse from a valve isn't named in one that's chosen later. That air still counts for it, if its own pulse is then ruled out.

### The air supply
- A valve is open from its pulse's `open` up to, but not including, its `close`. Every pulse that's been handed out uses the air supply, even if it misses.
- A pulse is extra if the item that it's chosen for already has a pulse counting for it, from any valve, that the ticks so far haven't ruled out. Otherwise it's first. A first pulse has to fit within `max_open`, and an extra one within `max_open` less `reserve`, counting itself and all that were handed out before it.
- A pulse that doesn't fit opens at the earliest later moment from which it fits for long enough to last `min_pulse` and give its item enough air. It then runs on as it would after a recovery. If that's beyond the lookahead, or there's no such moment, the item waits for a later tick.
- A pulse is cut short where it would stop fitting. A merge is made only if the whole lengthened pulse fits, by the limit for the item that it was chosen for.
- At a tick, pulses are chosen one at a time. Each valve puts forward the winner among its own items, by the openings that fit. Among the valves, a first pulse beats an extra one. Then it goes by the earlier opening, the front that's farther ahead, the valve that's fewer valves from the one over its item's middle, and the lower valve number. The rest are then worked out again.

### Purges
- At a tick, the pulses for items are chosen first, and then the purges, lowest valve first. Each goes at the first tick at which all of it keeps the rules, and one that has to wait doesn't hold up the others. Asking again for one that's still waiting adds nothing.
- A purge may go ahead of a pulse that its valve has already been given, if the valve recovers in between. It doesn't give way to an item whose pulse is still to be handed out, so that item can be missed as `recovering` or for `no_air`.
- The warnings for a purge on a belt that has rolled back go by where the belt stands, so standing still gives none.
- On a moving belt, a purge counts for an item that's expected to get enough air from it, and the item still waits for its own pulse. So an item can be fired on though no pulse names it. On a belt that has stopped or rolled back, a purge counts for none.

### Reports
- An item is fired on if any of its valves has a pulse that was expected to give it enough air, and a belt within `max_speed` could have taken it through that air, given the ticks. So a doubtful pulse counts: a change of speed may go unseen between two ticks or leave the item only grazed, the belt may stop with it less than a count short of the jets, or the events may end before the air is over.
- A pulse doesn't count for an item that's detected after it was handed out, even one that reuses its item's id. So that item can be reported as missed though the air met it.
- Until the events end, a valve only misses an item once it has passed the jets. A report never waits beyond the first tick that shows that.
- A miss gives the reason of the valve over the item's middle, or the nearest valve if that's beside the row. That's the first protected item, recovery or lack of air that got in the way, or failing those, the first fault in timing. A pulse that's shown to have missed, whether the item's own or another's, clears what came before it, and counts as a `speed_change`.
- An item meets `no_air` when the limit puts off or rules out a pulse that its valve could otherwise have handed out at that tick. It doesn't if its pulse is only cut short, or if it loses the valve to the very pulse that would have won with no limit. One that the limit or a protected item only stops from merging is `recovering`.
- An item that's reported after the last tick is missed as `detected_late` if it's wholly past the jets, and otherwise as `unfinished`. Either way it's reported when the events end.
- The replay prints a warning once for each run of ticks that give it, and a warning doesn't change its exit code.

### What's refused
- A tick is refused if it's earlier than the last, or if its travel doesn't fit in 64 bits of nanometers.
- An unwanted item is refused if another with its id hasn't been reported yet. Protected items' ids are only labels.
- Settings are refused if the jets are too near the camera for even the shortest pulse to stay off belt that hasn't been reported on.
- A `max_open` of `null` is a bad value. For no limit, leave it out.
- A line that ends in two carriage returns is a bad event.
