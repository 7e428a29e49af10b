# Reviews

## 2027-01-08, at 97eebb5
**No bug found.**

### What was tried
All of it ran in built programs that import the package, as a user's would.
- 20,000 random charts against a separate model in Python, with 40 calls on each that compiled: events, ticks, single steps, shifts, changes of condition and restores. They had deep and wide trees of 1 to 64 modes, variants of 300 modes and 300 events, the 64th condition, many ties and clashes, restless loops, timers from 1 tick to the largest Int, and shifts at each limit and at both ends of Int. Every answer agreed, including 887 refusals for timers that didn't fit.
- A million transitions compile in 0.3 s, and a century of README.md's pump passes in one `advance` of 50 ms. Both times grow in line with the input. The benchmark came within a factor of 1.6 of README.md's figures.
- A tree of 65 modes is refused, and an event that holds data doesn't compile. The demo runs as it should. README.md's example can be released, and passes `must only panic explicitly`.

### For the owner to decide
README.md or NOTES.md gives each of these rules, so none counts as a bug. Each was tried, and could hurt a user. The pump is README.md's unless another is named.
1. **A defrost can't always be put off for five minutes.** Shifting `clear` by 300 fails with `:too_long` until 300 of its ticks have passed. With a timer of 120 it can never work: it's refused even with 1 tick left, when the defrost is about to begin. The ticket names no upper limit. This is NOTES.md's open question.
   - README.md's way round, a longer timer that's shifted down after each entry, depends on how `advance` is batched. With `defrosting` (600) and then `clear` (420, shifted by -300), the next defrost starts at tick 720 if ticks come singly, but at tick 800 in one batch of 800, since the shift has to wait for the call to return. It needs `next_timeout`, which README.md doesn't say.
2. **A torn save can skip the compressor's whole delay.** After 200 ticks the pump saves as (87, 5001), and after `satisfied` as (55, 2962313). `restore((55, 5001))` is accepted, and 0 ticks then give [-delayed +running]. The check for a lost timer doesn't cover a delay that's written with `:spent`, as README.md advises.
3. **A loop in one part turns off automatic trips in the others.** With an automatic loop on `clear`, an automatic stop on high pressure wasn't taken in 86,400 ticks, and the compressor ran on. `advance` gives no sign, and README.md's example never asks `restless_mode`.
4. **A trip can lose to an earlier part.** If one event takes `clear` to `defrosting` and `running` to `pump`, the step is just [-clear +defrosting].
5. **Two guards don't make an interlock.** Let `clear` go automatically to `defrosting` if `running` is inactive, and `delayed` to `running` if `defrosting` is inactive. Both guards see the modes from before the step, so 0 ticks give [-delayed -clear +defrosting +running]. README.md has the rule, but no warning.
6. **A save can change its meaning after an update.** With `delayed` and `running` written in the other order, the running pump's (87, 5001) is restored in `delayed`, with its delay spent.
7. **Any caller can shift away a protective delay.** Straight after `satisfied`, shifting `delayed` by -180 and letting 0 ticks pass restarts the compressor. The ticket wants this for installers, and a chart can't exempt a timer.
8. **A wrong hand-written `Enum` isn't noticed.** With two events at one position, each takes the other's transitions.

### What's called proved
On a scratch copy, two slips were made together, and all 235 claims were still proved. One numbered a group's children in reverse, so the demo started in `tripped`. The other gave pairs of a variant's cases one position. The committed code is right on both counts, but only tests say so.

Two other sentences promised too much. "No chart chatters" allows a chart that switched one mode on 29 times in 0 ticks. And "never panics, whatever ticks" leaves out a negative count, as from a clock that was set back, which panics where the caller passes it to `advance`.

## 2027-01-08, at 590f3b6
**No bug found.** This review looked where the one above didn't, and didn't check what's called proved.

### What was tried
- **Other builds.** 2,510 random charts, with 60 calls on each and timers of up to 62 bits, gave the same steps and words in plain, `--dev` and `--min` builds, in JavaScript and in Wasm. 37 charts that were compiled as constants ran as they do when compiled at run time. README.md's pump, built as a freestanding C library, took 5 million random saves without a panic. ARM and RISC-V builds compile, but weren't run.
- **Older versions.** 2,510 charts of events and timeouts gave the same steps and saved words today as at five earlier commits, back to the first finished version, 2c7881e. Shifts added no instructions to an event or a tick. Automatic transitions added 5% to an event that moves one part and 9% to a long `advance`, and took 5% off a single tick, all of which was within the noise on a clock.
- **A caller's own types.** Variants with a case, a method or a table's column named `position` or `count`, a variant with a `where`, one variant as modes, events and conditions together, no events at all, and a constant chart with 5,000 events all work. An event takes 2.1 KB, as README.md says.
- **Misuse.** Dropping a step, keeping one after its chart is replaced, and using the controller inside `advance`'s closure don't compile. A tree 3 million deep is refused without a crash. 64 tasks can share a chart.
- `stet release` passes, and so does `stet prove deps` in a project that imports the package.

### For the owner to decide
These carry on from the list above. Each was tried. The first three have no warning in README.md, and the rest are rules that it gives.

9. **An event that wakes a sleeping caller can lose the compressor's whole delay.** After 200 ticks the pump may sleep for 2500. Let `satisfied` wake it 1000 ticks later. If the caller sends it, lets 0 ticks pass as README.md says, and then reports the 1000, it gets [-running +delayed], an empty step and [-delayed +running], all at one moment. README.md says to let the elapsed ticks pass before a shift or a change of conditions, but not before an event.
10. **A mistake in a constant chart isn't named.** README.md and the demo both compile their chart as a `const`. Change the demo's first row to `on: :timeout`, and the build stops with just "The failure is | ChartError", pointing at the line that calls `compile`. Catching it and panicking with its text says no more. The same kind of mistake at run time names its mode, as in "shut is in the tree twice", and other types of failure in a constant show their case, as in `one(3)`. It isn't counted as a bug, since `compile` fails with the right error and the message is the compiler's. But it's the package's to avoid: on a scratch copy without `ChartError`'s `Shown` line, the message was `no_timer(idle)`.
11. **`restore` switches nothing on.** Restoring (87, 5001) and letting 0 ticks pass gives no step, with the pump in `running`. So after a power cut, a caller that copies README.md's example has its compressor off while the controller has it running. One that sets its relays from `is_active` starts it with no delay. Only the comment on `restore` says that it has no actions.
12. **Changing one timer's length can garble another's in a save.** With `clear` cut from 2700 to 1800, 89 of the 180 saves made during a delay were accepted with the wrong times, and the rest were refused. (55, 1471187) had 2409 left in `clear` and 89 in `delayed`, and came back with 361 and 179. Raising `clear` to 3600, or `delayed` to 300, kept all 180 right, so a trial can make it look safe to go without a version. A live controller panics instead, even if `delayed` only went from 180 to 240.
13. **A repeated event can defeat a time limit.** With a row from `coil` to `defrosting` on `frost`, each further `frost` gives [-defrosting +defrosting] and restarts the 600 ticks. Sent every 300 ticks, it kept the coil defrosting for a day.
14. **One bad tick can leave a defrost on for good.** If its timeout is guarded by `:unless(:high_pressure)`, and the pressure is high for just the 600th tick, it's still defrosting 86,400 ticks later. An update that removes the guard doesn't end it if the controller is handed over live, and that chart then refuses its saves.
15. **Conditions and ticks that are given late squeeze time.** Let `running` go automatically to `delayed` under high pressure. Giving that condition with 1000 ticks that had already passed, and then 0 ticks without it, stops and restarts the compressor at once. Likewise, one `advance` of 3100 ticks on the running pump starts and ends a whole defrost in that call.
16. **A tie can pulse a relay.** If `delayed` and `compressor` both have timers of 180, and the group's timeout leaves it, tick 180 gives [-delayed +running] and then leaves `running` again.
17. **An installer's "skip every delay" can hang the caller.** Shifting each mode to 0 as it's entered, in a loop on `next_timeout`, was still going after a million steps with no time passing, and `restless_mode` gave no alarm.
