# Notes

## Open questions
- **How does a detection say where an item is?** SPEC.md gives detections no time. So an item's position is the belt travel at which its front passed the camera, which doesn't depend on how long the camera takes to report it.
- **What may be assumed of the belt?** A pulse is handed out before its air blows, so "no pulse may hit a protected item" needs some limit. The user gives a top speed. Below it the belt may do anything, including stop dead, except roll back while a pulse is under way.
- **What if a protected item is reported after a pulse for its place has been handed out?** That pulse can't be recalled. The user says how far past the camera an item can be when it's reported, and no pulse comes near belt that may still hold such an item. An item that's later than that, and may be hit, is reported as exposed.

## Rules that must always hold
1. No pulse hits a protected item, even if that lets a bad neighbor through.
2. No pulse is longer than the limit, whether it's merged or not.
3. A valve never fires while it's recovering.
4. Every unwanted item is reported exactly once, as fired on or as missed with the reason.
5. An item isn't missed if nothing is in the way, and the reason given for a miss is true.
