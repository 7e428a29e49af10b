# Reviews

## 2027-01-08, at 97eebb5
**No bug found.**

### What was tried
All of it ran in built programs that import the package, as a user's would.
- 20,000 random charts against a separate model in Python, with 40 calls on each that compiled: events, ticks, single steps, shifts, changes of condition and restores. They had deep and wide trees of 1 to 64 modes, variants of 300 modes and 300 events, the 64th condition, many ties and clashes, restless loops, timers from 1 tick to the largest Int, and shifts at each limit and at both ends of Int. Every answer agreed, including 887 refusals for timers that didn't fit.
- A million transitions compile in 0.3 s, and a century of README.md's pump passes in one `advance` of 50 ms. Both times grow in line with the input. The benchmark came within a factor of 1.6 of README.md's figures.
- A tree of 65 modes is refused, and an event that holds data doesn't compile. The demo runs as it should. README.md's example can be released, and passes `must only panic explicitly`.

### For the owner to decide
README.md or NOTES.md gives each of these rules, so none counts as a bug. Each was tried, and could hurt a user. The pump is README.md's unless another is named.
1. **A defrost can't always be put off for five minutes.** Shifting `clear` by 300 fails with `:too_long` until 300 of its ticks have passed. With a timer of 120 it can never work: it's refused even with 1 tick left, when the defrost is about to begin. The ticket names no upper limit. This is NOTES.md's open question.
   - README.md's way round, a longer timer that's shifted down after each entry, depends on how `advance` is batched. With `defrosting` (600) and then `clear` (420, shifted by -300), the next defrost starts at tick 720 if ticks come singly, but at tick 800 in one batch of 800, since the shift has to wait for the call to return. It needs `next_timeout`, which README.md doesn't say.
2. **A torn save can skip the compressor's whole delay.** After 200 ticks the pump saves as (87, 5001), and after `satisfied` as (55, 2962313). `restore((55, 5001))` is accepted, and 0 ticks then give [-delayed +running]. The check for a lost timer doesn't cover a delay that's written with `:spent`, as README.md advises.
3. **A loop in one part turns off automatic trips in the others.** With an automatic loop on `clear`, an automatic stop on high pressure wasn't taken in 86,400 ticks, and the compressor ran on. `advance` gives no sign, and README.md's example never asks `restless_mode`.
4. **A trip can lose to an earlier part.** If one event takes `clear` to `defrosting` and `running` to `pump`, the step is just [-clear +defrosting].
5. **Two guards don't make an interlock.** Let `clear` go automatically to `defrosting` if `running` is inactive, and `delayed` to `running` if `defrosting` is inactive. Both guards see the modes from before the step, so 0 ticks give [-delayed -clear +defrosting +running]. README.md has the rule, but no warning.
6. **A save can change its meaning after an update.** With `delayed` and `running` written in the other order, the running pump's (87, 5001) is restored in `delayed`, with its delay spent.
7. **Any caller can shift away a protective delay.** Straight after `satisfied`, shifting `delayed` by -180 and letting 0 ticks pass restarts the compressor. The ticket wants this for installers, and a chart can't exempt a timer.
8. **A wrong hand-written `Enum` isn't noticed.** With two events at one position, each takes the other's transitions.

### What's called proved
On a scratch copy, two slips were made together, and all 235 claims were still proved. One numbered a group's children in reverse, so the demo started in `tripped`. The other gave pairs of a variant's cases one position. The committed code is right on both counts, but only tests say so.

Two other sentences promised too much. "No chart chatters" allows a chart that switched one mode on 29 times in 0 ticks. And "never panics, whatever ticks" leaves out a negative count, as from a clock that was set back, which panics where the caller passes it to `advance`.
