# Notes

## Rules that always hold
1. Each active group of alternatives has exactly one active mode. Each part of an active parallel group is active, and nothing is active inside a mode that isn't.
2. An inner transition takes precedence over an outer one.
3. Exits always come before entries. A mode is left before the group around it, and entered after it.
4. Leaving a mode cancels its timer without touching any other.
5. A timer runs out exactly on time, once. Under the same conditions, the steps are the same however the ticks are batched.
6. A chart takes back every save of a controller that it started or restored and that it alone has run, whenever the save was made. The controller carries on as if it had never stopped.
7. Whatever the chart, a running controller never loops forever, panics or allocates.
8. A restored controller never has a stopped timer in a mode that always times out, as README.md defines that.
9. `restore` never allocates or panics, and refuses no words but those that its rules name.
10. Once ticks have passed, even 0, the controller is at rest or restless. A restless one takes no automatic step, in any part.
11. Rules 1 to 6 hold for automatic steps too. A waiting one comes before the next timeout, and before any more time passes.
12. A shifted timer runs out just when the shift's answer said, once, however the ticks are batched, unless it's shifted again or its mode is left.
13. A shift never changes which modes are active or any other timer, and never allocates. One that's refused changes nothing.
14. No timer ever has more left than its length. A shift that asks for that is refused, and isn't cut down to fit.
15. The step that `entries` gives enters exactly the active modes, once each, and each after the group around it. Asking for it never changes the controller or allocates.

## Other rules
- An inner transition that's enabled holds back the outer ones, even if it then loses to a transition in an earlier parallel part.
- A mode that's left out of the tree is never active, so several models of a product can share one Mode type.
- A controller that's handed to a chart with another tree, or other timer lengths, panics at once and is left unchanged. For that it holds a 64-bit hash of its tree in memory, beside its two words. The hash isn't saved.
- The layout of the saved words doesn't change between versions of this package, since callers have stored them.
- A timeout that takes no transition still gives a step, which is empty.
- After a shift, or between calls of `next_timeout`, a timer may have 0 ticks left. It's delivered before more time passes, unless its mode is left or it's given time first.
- A shift that takes off more than is left keeps no debt. Time that's given afterwards counts from 0.
- A `:spent` guard on a mode with no timer is refused with `:no_timer`, as a timeout on it is. `ChartError` has no case of its own for that, since callers may match on all of its cases.
- The first mode that a restless controller's 65th step would leave is the one in that step's first action: the innermost, in the last part that moves.
