# Notes

## Rules that always hold
These hold for automatic steps, just as for events and timeouts.

1. Each active group of alternatives has exactly one active mode. Each part of an active parallel group is active, and nothing is active inside a mode that isn't.
2. An inner transition takes precedence over an outer one.
3. Exits always come before entries. A mode is left before the group around it, and entered after it.
4. Leaving a mode cancels its timer without touching any other.
5. Unless its mode is left, a timer runs out once, exactly on time: after its length, or when its latest shift's answer said. Under the same conditions, the steps are the same however the ticks are batched.
6. A waiting automatic step comes before the next timeout, and before any more time passes. Once ticks have passed, even 0, the controller is at rest or restless. A restless one takes no automatic step, in any part.
7. No timer ever has more left than its length. A shift that asks for that is refused, and isn't cut down to fit.
8. A shift never changes which modes are active, or any other timer. One that's refused changes nothing.
9. A chart takes back every save of a controller that it started or restored and that it alone has run, whenever the save was made. The controller carries on as if it had never stopped.
10. `restore` refuses just the words that README.md's rules name. So a restored controller never has a stopped timer in a mode that always times out.
11. The step that `entries` gives enters exactly the active modes, once each, in the order of rule 3. Asking for it never changes the controller.
12. Whatever the chart, a running controller never loops forever, panics or allocates. That includes shifting a timer, restoring any words and asking for the entries. Only the caller's mistakes that README.md lists can cause a panic.

## Other rules
- An inner transition that's enabled holds back the outer ones, even if it then loses to a transition in an earlier parallel part.
- A mode that's left out of the tree is never active, so several models of a product can share one Mode type.
- A call that panics on another tree's controller leaves it unchanged. The hash that tells them apart is kept in memory beside the two words, and isn't saved.
- The layout of the saved words doesn't change between versions of this package, since callers have stored them.
- A timeout that takes no transition still gives a step, which is empty.
- Between calls of `next_timeout`, a timer may have 0 ticks left. It's treated just like one that was shifted to 0.
- A `:spent` guard on a mode with no timer is refused with `:no_timer`, as a timeout on it is. `ChartError` has no case of its own for that, since callers may match on all of its cases.
- The first mode that a restless controller's 65th step would leave is the one in that step's first action: the innermost, in the last part that moves.
