# Notes

## Open questions
- **Should a first tick that's sent twice give `tick_gap`?** An item that passes before the next tick is missed as `speed_change`, against rule 5. That's bug 6 in REVIEWS.md. It stays, since the owner's list of faults left it out and keeps all other answers.
- **Should an item go ahead of a pulse if it could also have what's left after it?** It does, as it would for a protected item. But if that pulse already counts for the item, it waits for what's left.
- **Should a last-chance pulse give way when it would cost another item its pulse?** It doesn't. With a lookahead far above the gap between ticks, a short item can take one where a later tick would have had a safe pulse for it and its neighbor together.

## Rules that must always hold
1. No pulse or purge hits a protected item whose FRONT came from the count, even one that has rolled back under the jets, and even if that lets a bad neighbor through.
2. No valve's air runs for longer than `max_pulse` without a break, whether its pulses are merged or not.
3. A valve never fires while it's recovering. It rests for `recovery` between any two pulses, in whichever order they were handed out.
4. Every unwanted item is reported exactly once, as fired on or as missed with the reason.
5. An item isn't missed if nothing is in the way, and the reason given for a miss is true.
6. An item isn't reported as missed if a pulse was expected to give it enough air, unless the ticks rule that air out.
7. No more than `max_open` valves are ever open at once, whatever the belt does.
8. An item is missed for `no_air` only if the limit really held back its pulse.
9. A limit that's never in the way changes no pulse and no report.
10. Each waiting purge is handed out exactly once, or else reported as unpurged.

## Other rules
- An item's position is the belt's travel when its front passed the camera, however long the camera takes to report it.
- An item can be up to one step of the encoder behind its FRONT. Air keeps the whole clearance from anywhere that a protected item could be, with the step rounded up to a micrometer. An unwanted item is aimed at, and judged, by its FRONT alone.
- The user gives a top speed. Below it the belt may do anything, including stop dead, except roll back while a pulse is under way. If a tick shows that it went too fast or rolled back, there's a warning, but the pulse can't be recalled.
- No pulse comes near belt that may still hold an item which the camera has yet to report, going by `detection_lag`. A protected item that's later than that, and may be hit, is reported as exposed. So is one that's reported after the air has reached belt behind it, even if it passed the jets untouched.
- Every valve whose lane overlaps an unwanted item aims at it. The item is fired on if any of them fires, and the report says how many did.
- A valve's pulse runs from the item's front to its back. If the limits on a pulse don't allow that, it's centered on the item, or comes earlier to stay off a protected item.
- If an item would get no pulse from a valve at a tick, and its last safe opening could be gone by another tick within the lookahead, it gets `min_pulse` now. That opens as late as safety and the lookahead allow, provided that it gives enough air. Recovery, the air supply and competition apply as usual, and the pulse is only lengthened for other items.
- The last safe opening is the last one ahead of the next protected item. It could be gone if it would fall within the lookahead with the belt one count farther on.
- A pulse that's cut short still counts if the item gets `min_pulse` of air, or air for half of its passage. An item that a pulse is expected only to graze isn't named in it.
- When items compete for a valve, the one whose pulse can open first wins, whatever their sizes. If their pulses could open at the same moment, the one whose front is farther ahead wins, whichever was detected first. With equal fronts either may win.
- A later item merges into a pulse if the valve couldn't recover in time for it, and the whole of its own pulse fits. Otherwise it gets what's left after the recovery.
- An item's pulse may go ahead of one that its valve has already been given, if the valve recovers in between. It's cut short or brought earlier as for a protected item, so long as it gives enough air. It takes the first gap between the valve's pulses that has room and air for it, but never goes ahead of a pulse that already counts for the item.
- A pulse isn't lengthened for part of an item, even where a slightly longer blast would be safe and give it `min_pulse` of air.
- An item that's waiting for a valve, and is expected to get enough air from another's pulse, is named in that pulse, which counts as the valve firing on it. If a pulse for the rest of it is already known to be safe, it still waits for that one, and is named in both. The valve counts once, and the report waits until the valve has no more to do for the item.
- An item that already has its own pulse from a valve isn't named in one that's chosen later. That air still counts for it, if its own pulse is then ruled out.
- A pulse doesn't count for an unwanted item that's detected after it was handed out, so that item can be reported as missed though the air met it.
- An item gets one pulse of its own from each valve, however long it is. But if the ticks show that it's short of the jets for all of that air, even at `max_speed`, because the belt slowed, stopped or rolled back, it gets another.
- A valve is open from its pulse's `open` up to, but not including, its `close`. Every pulse that's been handed out uses the air supply, even if it misses.
- A pulse is extra if the item that it's chosen for already has a pulse counting for it, from any valve, that the ticks so far haven't ruled out. Otherwise it's first. A first pulse has to fit within `max_open`, and an extra one within `max_open` less `reserve`, counting itself and all that were handed out before it.
- A pulse that doesn't fit opens at the earliest later moment from which it fits for long enough to last `min_pulse` and give its item enough air. It then runs on as it would after a recovery. If that's beyond the lookahead, or there's no such moment, the item waits for a later tick.
- A pulse is cut short where it would stop fitting. A merge is made only if the whole lengthened pulse fits, by the limit for the item that it was chosen for.
- At a tick, pulses are chosen one at a time. Each valve puts forward the winner among its own items, by the openings that fit. Among the valves, a first pulse beats an extra one. Then it goes by the earlier opening, the front that's farther ahead, the valve that's fewer valves from the one over its item's middle, and the lower valve number. The rest are then worked out again.
- A valve meets `no_air` when the limit puts off or rules out a pulse that it could otherwise have handed out at that tick. A pulse that's only cut short doesn't meet it.
- An item that the limit only stops from merging into another's pulse is `recovering`, as it is when a protected item stops a merge. It's only `no_air` if its own pulse was held back too.
- An item doesn't meet `no_air` if it loses the valve to the very pulse that would have won with no limit, since the valve couldn't have handed its pulse out anyway.
- A purge is one pulse of `min_pulse`, aimed at no item, that opens at a tick's own time. At a tick, the pulses for items are chosen first, and then the purges, lowest valve first. Asking again for one that's still waiting adds nothing.
- A purge keeps out of the `reserve`. It goes at the first tick at which it can't hit a protected item, its valve has recovered, and all of it fits within `max_open` less `reserve`. One that has to wait doesn't hold up the others.
- A belt that has rolled back may be purged once the ticks have shown one unchanged count for at least `speed_window`. The purge still waits if it could hit a protected item with the belt anywhere from where it stands to the farthest it has been. Its warnings go by where the belt stands, so standing still gives none. Whether a late item is exposed goes by the farthest.
- A purge may go ahead of a pulse that its valve has already been given, if the valve recovers in between.
- A purge doesn't give way to an item whose pulse is still to be handed out, so that item can be missed as `recovering` or for `no_air`.
- A purge names no item. But on a moving belt it counts for one that's expected to get enough air from it, as another item's pulse would, and the item still waits for its own. So an item can be fired on though no pulse names it. On a belt that has stopped or rolled back, it counts for none.
- "Fired on" means that a pulse was expected to give the item enough air, and a belt within `max_speed` could have taken it through that air, given the ticks. A sudden change of speed between two ticks can go unseen.
- A doubtful pulse counts as fired on. So an item counts if a change of speed leaves it only grazed, if the belt stops with it less than a count short of the jets, or if the events end before its air is over.
- A miss gives the reason of the valve over the item's middle, or the nearest valve if that's beside the row. That's the first protected item, recovery or lack of air that got in the way, or failing those, the first fault in timing. A pulse that's shown to have missed, whether the item's own or another's, clears what came before it, and counts as a `speed_change`.
- Nothing is planned while the belt is above `max_speed`, and no item's pulse after it rolls back until it's past where it was. Its speed is then measured from where it turned around. Only a purge is planned before the second tick, or while the belt is stopped. Stopped and too fast are both judged over `speed_window`.
- If the ticks within `speed_window` span less than half of it, speed is measured from the tick before them, unless the belt moved no more than a count in that gap, which is taken for a stop.
- Whether an item was reported late, or has passed the jets, is judged by the farthest that the belt has been, even if it has since rolled back.
- An item that's reported after the last tick is missed as `detected_late` if it's wholly past the jets, and otherwise as `unfinished`. Either way it's reported when the events end.
- The replay prints a warning once for each run of ticks that give it. It doesn't change the exit code.
- A line that ends in two carriage returns is a bad event.
- A tick is refused if it's earlier than the last, or if its travel doesn't fit in 64 bits of nanometers.
- An unwanted item is refused if another with its id hasn't been reported yet. Protected items' ids are only labels.
- Settings are refused if the jets are too near the camera for even the shortest pulse to stay off belt that hasn't been reported on.
- A `max_open` of `null` is a bad value. For no limit, leave it out.
