# Notes

## Open questions
SPEC.md leaves these open. Each says what the package does today.
- **Two parallel parts answer one event, and one transition leaves them both. Which is the inner one?** Neither. The earlier part wins, as in SCXML, however deep the other's transition is. So a trip from a later part is dropped if an earlier part moves on the same event. The alternatives are to let the transition that leaves the least win, or the one that leaves the most.
- **An inner and an outer timer run out on the same tick. Does the inner timeout replace the outer?** No. The inner one goes first, and the outer one follows unless its mode was left. Otherwise a safety limit, such as the longest defrost, could be lost to a coincidence. The cost is that a mode can be entered and left on one tick, so a compressor may start and stop at once.
- **A timer runs out while its guards are all false. Does it wait for them?** No, it's spent, as in UML. To try again, add a last timeout with no guard, from the mode to itself.
- **Does a transition from a group to a mode inside it leave the group?** No, unlike SCXML's default. Leaving it would restart the timers of parts that the transition doesn't mention, such as the compressor delay. But a group of alternatives does leave its active one, as in UML, even if the target is inside that. In the demo's tree, a transition from `on` to `defrosting` leaves the compressor alone, while one from `pump` stops it and restarts its delay. The alternative is to leave only what has to change, which takes a set of masks for each case.
- **Must a saved controller survive a change to its chart?** The two integers have no room for a version, so the caller keeps one. `restore` refuses words that break the chart's rules, but can't tell when another chart's words happen to fit.

## Rules that always hold
1. Each active group of alternatives has exactly one active mode. Each part of an active parallel group is active, and nothing is active inside a mode that isn't.
2. An inner transition takes precedence over an outer one.
3. Exits always come before entries. A mode is left before the group around it, and entered after it.
4. Leaving a mode cancels its timer without touching any other.
5. A timer runs out exactly on time, once, however the ticks are batched.
6. A chart takes back every save of a controller that it started or restored and that it alone has run, whenever the save was made. The controller carries on as if it had never stopped.
7. No event and no tick allocates.
8. A restored controller never has a stopped timer in a mode that always times out, as README.md defines that.
9. `restore` never allocates or panics, and refuses no words but those that its rules name.

## Other rules
- An inner transition that's enabled holds back the outer ones, even if it then loses to a transition in an earlier parallel part.
- A mode that's left out of the tree is never active, so several models of a product can share one Mode type.
- A controller that's handed to a chart with another tree, or other timer lengths, panics at once and is left unchanged. For that it holds a 64-bit hash of its tree in memory, beside its two words. The hash isn't saved.
- The layout of the saved words doesn't change between versions of this package, since callers have stored them.
- A timeout that takes no transition still gives a step, which is empty.
- Between calls of `next_timeout`, a timer may have 0 ticks left. It's delivered before more time passes, unless its mode is left first.
