# modes

This Stet package is for people who program controllers for equipment. A heat pump, for example, can be heating, defrosting and waiting out a compressor delay, all at once. You describe those modes, their timers and the transitions between them. The package then keeps track of which modes are active, and tells you what to switch off and on, in order.

It suits small devices, since a running controller never allocates memory, and can be saved as two integers.

The main rules about steps, timers and saves are proved for every chart. Some others, such as the order among parallel parts, are only tested. [The last section](#whats-proved-and-whats-tested) lists both.

## A first example
This compressor has to rest for 180 seconds before each start. Make a project, and add the package to it. You can use any scope in place of `acme`.

```sh
stet new compressor tool empty
cd compressor
stet add PATH/TO/THIS/FOLDER acme/modes
```

Put this in src/main.stet:

```stet
import acme/modes { Chart, Conditions, Step, Transition, Tree, leaf, one_of }

type Mode = compressor | delayed | running
type Event = satisfied
type Row = Transition<Mode, Event>

const tree: Tree<Mode> = one_of(:compressor, [leaf(:delayed, timer: 180), leaf(:running)])

// A mistake in the chart stops the build, which only names it if the panic shows its `text()`.
const chart = Chart<Mode, Event>.compile(tree, [
  Row { from: :delayed, on: :timeout, to: :running },
  Row { from: :running, on: :event(:satisfied), to: :delayed },
]) catch mistake {
  panic("{mistake.text()}")
}

// A real program would switch its relays here.
fn perform(step: Step<Mode>) { Console.print("{step.list()}") }

fn main() {
  var (controller, first_step) = chart.start()
  perform(first_step)

  Console.print("180 seconds pass")
  chart.advance(edit controller, 180, Conditions.of([]), perform)

  Console.print("the room is warm")
  perform(chart.send(edit controller, :satisfied, Conditions.of([])))
}
```

Run it with `stet run`, and it prints:

```text
[enter(compressor), enter(delayed)]
180 seconds pass
[exit(delayed), enter(running)]
the room is warm
[exit(running), enter(delayed)]
```

The modes and events are your own variants. The *tree* says how the modes nest, and each row is a *transition* between them. Together they compile to a *chart*, which never changes. A *controller* is one running copy of that chart, with its own active modes and timers.

The package reads no clock. You call `advance` to say how many *ticks* have passed, which are seconds here, and `send` to deliver an event. You get back *steps*, whose *actions* are the exits and entries for you to perform. Before you connect a real clock, read [Sleeping and waking](#sleeping-and-waking), since the order of those calls matters.

## A whole heat pump
The rest of the code on this page makes up a second program. Its chart uses three more things:
- The *parallel parts* of an `all_of` are active together, as the coil and the compressor are here.
- A transition's *guards*, which are listed in `when`, have to pass before it's taken. They can test other modes, and *conditions* that you supply, such as what your sensors read.
- An *automatic* transition needs no event or timeout, and only waits for its guards.

```stet
import acme/modes {
  Chart, Conditions, Controller, Step, Ticks, Transition, Tree, all_of, leaf, one_of,
}

type Mode = pump | coil | clear | defrosting | compressor | delayed | running
type Event = frost | satisfied
type Condition = cold | high_pressure
type Row = Transition<Mode, Event, Condition>

const tree: Tree<Mode> = all_of(:pump, [
  one_of(:coil, [leaf(:clear, timer: 2700), leaf(:defrosting, timer: 600)]),
  one_of(:compressor, [leaf(:delayed, timer: 180), leaf(:running)]),
])

const rows: List<Row> = [
  Row { from: :clear, on: :event(:frost), to: :defrosting, when: [:holds(:cold)] },
  Row { from: :clear, on: :timeout, to: :defrosting, when: [:active(:running)] },
  Row { from: :clear, on: :timeout, to: :clear },
  Row { from: :defrosting, on: :timeout, to: :clear },
  Row { from: :defrosting, on: :automatic, to: :clear, when: [:inactive(:running)] },

  // Wait out the delay, and then for as long as the pressure is high.
  Row {
    from: :delayed,
    on: :automatic,
    to: :running,
    when: [:spent(:delayed), :unless(:high_pressure)],
  },
  Row { from: :running, on: :event(:satisfied), to: :delayed },
]

// A mistake in the chart stops the build, which only names it if the panic shows its `text()`.
const chart = Chart<Mode, Event, Condition>.compile(tree, rows) catch mistake {
  panic("{mistake.text()}")
}

fn perform(step: Step<Mode>) {
  for action in step {
    match action {
      :enter(:running) => Console.print("compressor on")
      :exit(:running) => Console.print("compressor off")
      :enter(:defrosting) => Console.print("valve reversed")
      :exit(:defrosting) => Console.print("valve back")
      else => {}
    }
  }
}
```

## The calls
| Call | What it does |
|-|-|
| `leaf`, `one_of`, `all_of` | Describe a mode, a group of alternatives that starts in its first, and a group of parallel parts. Each may have a `timer`. |
| `Chart.compile(tree, transitions)` | Compiles a description, or fails with a `ChartError`. Controllers can share a chart. |
| `chart.start()` | Returns a controller, and the step that enters its first modes. |
| `chart.can_run(controller)` | Says whether the controller came from a chart with this tree and these timer lengths. The calls below panic on one that didn't. |
| `chart.send(…)` | Delivers an event, and returns its step. |
| `chart.advance(…)` | Lets ticks pass, and hands you each automatic step and each timeout's step. You choose how long a tick is. |
| `chart.next_timeout(…)` | The same, a step at a time, for actions that may fail, send events or shift timers. |
| `chart.shift_timer(…)` | Gives a running timer more ticks or fewer, and returns what it then has left, or fails with a `ShiftError`. |
| `chart.restless_mode(…)` | Returns a mode if the controller is *restless*, which means that more than 64 automatic steps would follow in a row under these conditions. Use it to raise an alarm. It changes nothing. |
| `chart.is_active`, `ticks_left`, `ticks_until_timeout` | Read a controller. The last says how long you may sleep, and only counts timers. |
| `controller.save()`, `chart.restore(saved)` | Turn a controller into two *words*, each a u64, and back. Words that break the tree's rules, or have lost a timer, are refused. |
| `chart.entries(controller)` | Returns a step that enters each active mode, to switch your equipment on after restoring. It changes nothing. |

## Sleeping and waking
You may sleep for as long as `ticks_until_timeout` says. Whatever wakes you, there's one rule:

1. **Let the elapsed ticks pass, under the old conditions.**
2. **Give the event, the shift or the new conditions.**
3. **Let 0 ticks pass.**

```stet
// What woke the caller.
type Cause = time | event(Event) | shift(Mode, Int) | sensor(Condition, Bool)

// The rule for waking: the elapsed ticks under the old conditions, then the cause, then 0 ticks.
fn wake(
  edit pump: Controller<Mode>,
  edit sensors: Conditions<Condition>,
  elapsed: Ticks,
  cause: Cause,
) {
  chart.advance(edit pump, elapsed, sensors, perform)
  match cause {
    :time => {}
    :event(event) => perform(chart.send(edit pump, event, sensors))
    :shift(mode, ticks) => _ = chart.shift_timer(edit pump, mode, ticks)
    :sensor(condition, is_true) => sensors.set(condition, is_true)
  }

  chart.advance(edit pump, 0, sensors, perform)
}
```

Two warnings:
- **In any other order, a delay can be lost.** Ticks that you report after an event or a shift come off the timer that it started or shifted. Conditions apply from the start of the ticks that they're given with.
- **Oversleeping squeezes steps into one moment.** You still get every step, in order, but all at once. So a whole defrost can begin and end in one call, and a compressor that a timeout stops can restart with no rest.

## What a step does
- **Guards** are `:holds(condition)`, `:unless(condition)`, `:active(mode)`, `:inactive(mode)` and `:spent(mode)`. All of a transition's have to pass. They see the modes and timers as they were before the step.
- **`:spent(mode)` passes if the mode is active and its timer has stopped.** A timer with 0 ticks left isn't spent yet. It's spent from its timeout's step on, so that timeout's own guards see it as spent. `compile` refuses this guard on a mode that has no timer or isn't in the tree.
- **A mode takes the first of its transitions that's enabled,** unless a mode inside it has one too.
- **Parallel parts move in the same step.** If two transitions would leave the same mode, the one in the earlier part wins, however deep the other is.
- **So a trip can be lost** when an earlier part or an inner mode answers the same event. Give a trip an event of its own.
- **Exits come first,** from the inside out, and then entries, from the outside in. Parts are entered in the order they're written, and left in reverse.
- **A transition to its own mode, or to a group around it, restarts the target** and its timer. One from a part to a parallel part is refused.
- **A transition from a group to a mode inside it doesn't leave the group.** A parallel group's other parts are left alone. A group of alternatives leaves its active one and all that's inside it, even if the target is in there.
- **Each timeout is a step of its own.** In a tie, inner modes go before their groups, and earlier parts before later ones. The later timeout still follows unless its mode was left, so a mode can be entered and left on one tick.
- **A timeout whose guards all fail is spent.** To wait for them to pass, use an automatic transition with a `:spent` guard, as above. To run the timer again, add a last timeout with no guards, from the mode to itself.

## Automatic transitions
A transition that's `on: :automatic` is enabled whenever its mode is active and its guards pass. An *automatic step* treats the enabled ones as an event's are treated, and another follows if any are enabled afterwards. When none is, the controller is *at rest*.

- **They're taken when you let ticks pass, even 0,** by `advance` or `next_timeout`. `start`, `restore` and `send` take none, so let 0 ticks pass after each, before you sleep.
- **Each is a step of its own, and takes no time.** A waiting one comes before the next timeout, even on the same tick, and before any more time passes.
- **If more than 64 would follow in a row, the controller is *restless*,** and takes none of them, in any part. Events, timeouts and ticks go on, and automatic steps resume as soon as it's no longer restless. `restless_mode` names the first mode that the 65th step would leave.
- **A transition that stays enabled is a loop.** So give one from a group to a mode inside it a guard such as `:inactive(target)`.

Two warnings:
- **Restlessness holds back automatic trips too.** A trip on an event of its own still works. An inner automatic step also goes before an outer trip, so guard a start against whatever would trip it.
- **A torn save can end a wait early,** since a lost timer looks spent. Write both words in one operation.

## Keeping two modes apart
**Two guards don't make an interlock.** Guards see the modes from before the step, and parallel parts move together. So if `defrosting` is guarded by `:inactive(:running)`, and `running` by `:inactive(:defrosting)`, both can come on in one step.

**To keep two modes from ever being active together, put them in different alternatives of one `one_of`,** as in `one_of(:pump, [leaf(:delayed, timer: 180), leaf(:running), leaf(:defrosting)])`. Then no transition or save can make both active, and a step leaves one before it enters the other.

If they have to stay in parallel parts, guards will do if you keep all three of these rules. Neither `compile` nor `restore` checks such an interlock.
- **Make each an alternative in a `one_of`, and not its first,** which can be entered with no guard.
- **Guard every transition to either, or to a mode inside it,** on the other being inactive.
- **Don't let one step enter both.** No event may have such a transition to each, and only one of the two may have automatic ones. Timeouts are safe, since each is a step of its own.

## Shifting a timer
`chart.shift_timer(edit controller, mode, ticks)` gives the running timer of a mode or a group that many more ticks, or fewer if `ticks` is negative. It returns the ticks that the timer then has left, so a shift of 0 just reads them.

- **A shift isn't a step.** It has no actions, lets no time pass and takes no automatic step. `ticks_until_timeout` follows it at once.
- **Taking off all that's left, or more, leaves 0.** The timeout comes when ticks next pass, even 0, in the usual order. Until then the timer isn't spent, and can be given time again, which counts from 0.
- **A shift is forgotten when the mode is left.** The next entry starts the timer with its usual length. A save keeps the shift.
- **It fails with `:not_running`** if the mode is inactive, isn't in the tree or has no timer, or if its timer is spent. A shift that fails changes nothing.
- **It fails with `:too_long` if the timer would have more than its length,** so you can give back only what has passed or been taken off.
- **Don't shift every timer in a loop of timeouts to 0 as it starts.** `next_timeout` would then always have another step, with no time passing, and that doesn't count as restless. Leave each a tick.

### Leaving room for a shift
Give the mode a longer timer, and shift it down straight after each step that enters it, before any more ticks pass. That takes `next_timeout`, since `advance` lets the rest of its ticks pass before you can shift. If `clear` has a timer of 420, this makes it last 120, however the ticks are batched:

```stet
// Use this for the steps of `start` and `send` too.
fn perform_and_shift(edit pump: Controller<Mode>, step: Step<Mode>) {
  perform(step)
  if step.has(:enter(:clear)) { _ = chart.shift_timer(edit pump, :clear, -300) }
}

// Use this in place of every `advance`, even of 0 ticks.
fn advance_and_shift(edit pump: Controller<Mode>, ticks: Ticks, sensors: Conditions<Condition>) {
  var left: Ticks = ticks
  while chart.next_timeout(edit pump, edit left, sensors) is some(step) {
    perform_and_shift(edit pump, step)
  }
}
```
A step that you don't perform, as after a power cut, still needs its shift. But don't shift for the step that `entries` gives, which starts no timer.

## Saving and restoring
`restore` fails with `:impossible_modes` if the modes break the tree's rules. Otherwise it fails with `:impossible_timers` if the timers don't fit those modes, or if an active mode that *always times out* has a stopped timer. You can then start afresh.

- **A mode always times out** if it has a timeout transition with no guards, and that one and each of its timeouts written earlier leave the mode. That goes for groups too. A transition to the mode itself, or to a group around it, leaves it. One to a mode inside it doesn't. Automatic transitions don't count.
- **A timer with 0 ticks left is running,** and its timeout is still to come.
- **Any other stopped timer is taken to be spent,** so its mode won't time out, and `:spent` passes. Guards aren't reasoned about, so that includes a mode whose timeouts all have guards, even if they cover every case.
- **This is no checksum, so still write both words in one operation.** Words from two different saves can pass, and give a mode the wrong time left.
- **Words are judged by the transitions of the chart that restores them.** If an update makes a mode always time out, an old save in which its timer was spent is refused. The new chart can still run such a controller if it's handed over live, but refuses its saves until that mode has been left.
- **Keep a version beside the words.** They're for one tree and its timer lengths, and `restore` can't tell when another tree's words happen to fit.

## After a power cut
`restore` gives no actions. So perform `chart.entries(controller)`, and then let 0 ticks pass. That step enters each active mode, groups included, in the usual order, and has no exits. You can ask for it at any time, and asking starts no timer and takes no automatic step or timeout.

Two warnings:
- **Time without power isn't counted.** Each timer carries on with what it had left when it was saved.
- **A compressor that's restored as running starts at once,** however short the cut was. To make it wait, send the event that stops it, and let 0 ticks pass. Perform none of those steps, since everything is already off, and only then ask for the entries:

```stet
fn restore_with_delay(saved: (u64, u64), sensors: Conditions<Condition>) -> Controller<Mode> {
  var pump = chart.restore(saved)
  _ = chart.send(edit pump, :satisfied, sensors)
  chart.advance(edit pump, 0, sensors, _ => {})
  perform(chart.entries(pump))
  pump
}
```

## Running the heat pump
This `main` takes the pump through a delay, a shift and a power cut. Put it in src/main.stet, with all the code from "A whole heat pump" on.

```stet
fn main() {
  var sensors = Conditions<Condition>.of([:cold, :high_pressure])
  var (pump, first_step) = chart.start()
  perform(first_step)
  chart.advance(edit pump, 0, sensors, perform)

  wake(edit pump, edit sensors, 180, :time)  // The delay ends, but nothing starts.
  Console.print("pressure falls")
  wake(edit pump, edit sensors, 20, :sensor(:high_pressure, false))

  // An event ends a sleep of 1000 seconds. None of them come off the delay that it starts.
  wake(edit pump, edit sensors, 1000, :event(:satisfied))
  Console.print("restart in {chart.ticks_left(pump, :delayed) else 0} s")
  wake(edit pump, edit sensors, 180, :time)

  // A defrost is 100 seconds away, and someone is in the shower. Put it off for five minutes.
  wake(edit pump, edit sensors, 1220, :shift(:clear, 300))
  Console.print("defrost in {chart.ticks_left(pump, :clear) else 0} s")
  wake(edit pump, edit sensors, 400, :time)

  // A power cut drops the relays, and restoring doesn't switch them.
  Console.print("power cut")
  pump = chart.restore(pump.save())
  perform(chart.entries(pump))
  chart.advance(edit pump, 0, sensors, perform)

  wake(edit pump, edit sensors, 60, :event(:satisfied))
}
```

Run it with `stet run`, and it prints:

```text
pressure falls
compressor on
compressor off
restart in 180 s
compressor on
defrost in 400 s
valve reversed
power cut
valve reversed
compressor on
compressor off
valve back
```

demo/main.stet is a fuller heat pump. To try it, run `stet run demo/main.stet` in this package's folder.

## What fits
A controller's state is two 64-bit words. One has a bit for each active mode, and the other has its timers, which count down side by side, each in a *lane* of bits.
- A chart has room for 64 modes, counting groups, and 64 conditions. There's no limit on events or transitions, but with 64 modes each event takes about 2 KB, even if nothing handles it.
- It has room for 64 bits of timers. A timer takes one bit more than its length does, so 180 ticks take 9 bits, and 3,600 take 13. Alternatives share lanes, each as wide as its longest timer.

## Speed
Transitions are compiled to masks, which test, clear and set the bits of those words. bench/main.stet times a chart of 64 modes, with nine parallel parts and nine running timers. These figures are from one x86-64 core, and include reading the actions.

| Work | Time |
|-|-:|
| An event that's ignored | 1 ns |
| An event that moves one part | 6 ns |
| An event that moves all nine | 36 ns |
| A tick, with a timeout every sixth | 8 ns |
| A tick, with an automatic transition in each part, at rest | 25 ns |
| The same, restless in all nine | 2 µs |
| Shifting a timer | 4 ns |
| Compiling the chart | 26 µs |

Each automatic step first looks ahead to where the controller would rest, so a run of 64 costs about as much as 2,200 events.

## What's proved, and what's tested
### Proved
These hold for every chart that compiles, with a controller that it started or restored, and for automatic steps as for others. They're proved for the types in proved.stet, which allow any tree of up to 64 modes, 100 events and 64 conditions. Each line ends with the functions whose claims back it, which are the package's own calls or the laws in proved.stet. core/behavior.stet and core/compiled.stet define the claims' terms.

The rules about steps are proved for `send` and `next_timeout`. That `advance` hands you the same steps is only tested.
- **Each active group of alternatives has exactly one active mode.** An active parallel group has all of its parts active, and nothing is active inside a mode that isn't. (`active_modes_obey_the_tree`)
- **An inner transition takes precedence over an outer one.** A mode takes its first enabled transition, unless a mode inside it has one too, or it clashes with another that's taken. The step does nothing else. (`send`, `next_timeout`)
- **Exits come before entries.** A mode is left before the group around it, and entered after it. No mode changes without an action. (`exits_come_first`, `Step.next`, `send`)
- **Leaving a mode cancels its timer, and no other.** Entering one starts its timer in full. A transition leaves every other timer as it was, even one with 0 ticks left. (`send`, `no_event_shortens_a_wait`)
- **A waiting automatic step comes first, and takes no time.** `next_timeout` takes one just when the controller is neither at rest nor restless. (`next_timeout`, `only_ticks_shorten_a_wait`)
- **Otherwise `next_timeout` delivers each timeout on time.** It counts all the running timers down together, and stops at the first that runs out. In a tie, a mode goes before the groups around it. `ticks_until_timeout` gives the least time that any timer has left. (`next_timeout`, `ticks_until_timeout`)
- **`advance` leaves no timeout waiting, and the controller at rest or restless.** So does `next_timeout`, when it returns none. If no automatic step is waiting and no timer runs out, all of the ticks come off every timer. (`advance`, `next_timeout`)
- **At most 64 automatic steps come in a row,** with no event, timeout, shift or change of conditions between them. A restless controller takes none. `restless_mode` answers just when there would be a 65th, with the first mode that it would leave. Those 64 steps can still switch a relay on and off many times. (`count_steps_in_no_time`, `restless_mode`)
- **A shift changes one timer by what was asked, down to 0, and answers with what's left.** It changes no mode and no other timer. It's refused just when the timer isn't running or would have more than its length, and then changes nothing. (`shift_timer`, `a_shift_disturbs_nothing_else`)
- **A shifted timer runs out just when the answer said,** whatever events and batches of ticks follow, unless it's shifted again or its mode is left. (`wait_out_a_shift`)
- **`Conditions` holds the conditions that you made true, and no others.** (`list_conditions`, `set_condition`)
- **A chart has the transitions that you wrote, and no others.** Each mode's are in your order, with your guards. They decide which modes always time out, just as "Saving and restoring" says. (`compile`)
- **A transition enters its target, and leaves only what it should.** It leaves the target if that was active. In each group of alternatives around the target, it also leaves the active alternative, unless that holds both `from` and `to`. Which alternative a group starts in, when the transition doesn't say, is only tested. (`compile`)
- **`restore` accepts exactly the words that fit the chart.** The modes have to follow the first rule above. Only active modes may have timers, none with more than its length, and each active mode that always times out has to have its timer running. So it accepts words in which any other mode has lost its timer, and words that the transitions could never lead to. (`restore`)
- **A chart takes back every save of a controller that it alone has run,** even one made after a shift, or between two timeouts of a tick. The controller comes back as it was. (`restoring_undoes_saving`, `run_a_large_chart`)
- **`entries` enters each active mode once, and no other.** It has no exits, and enters a mode after the group around it. It can't change the controller, and never allocates. (`entries`, `count_entries_and_exits`)
- **A running controller never panics, loops forever or allocates,** whatever events, shifts, saved words and ticks (0 or more) it's given. That includes `advance` and looping over the actions, but not what your own closure does. Your program's proofs can't build on this: `must not panic` rejects calls such as `send`, so use `must only panic explicitly`. (`run_a_large_chart`, `run_a_chart_of_variants`, `send_advance_and_read`)

### Checked at run time
- Each call that takes a controller checks that it came from a chart with the same tree, and panics if not. That compares 64-bit hashes, so it catches a mistake, but not two trees that were made to collide.
- Ticks that pass can't be negative. Giving `advance` a negative count panics, so measure time by a clock that's never set back.
- `compile` checks that each timer was given a lane that's wide enough. It isn't proved to end, or not to panic.

### Not checked
An `Enum` that you write by hand has to give each value its own position, below its count. Two values with one position are taken for each other, and one that's out of range may panic.

### Only tested
These are tested by examples, and by running random charts against a plain statechart (tests/plain.tests). Those have up to 64 modes, 64 conditions and timers of up to 63 bits, and get events and shifts between timeouts and between automatic steps.
- `leaf`, `one_of` and `all_of` build the right Tree. `compile` accepts the descriptions that it should, and gives the right error for the others.
- A group of alternatives starts in the first that you wrote, both at `start` and when a transition leaves the choice open.
- The cases of your own variants are never taken for each other, as modes, events or conditions.
- The order among parallel parts: which wins a clash, whose actions come first, and whose timeout goes first in a tie.
- `advance` hands over every automatic step and every timeout's step. Under the same conditions, they're the same however the ticks are batched, with or without shifts.
- A live controller can be handed to another chart with the same tree and timer lengths, which runs it by its own transitions.
- The layout of the saved words, and that `can_run` tells different trees apart.
- The three rules for an interlock between parallel parts.

The code on this page is tested too, in a project of its own (test/). That covers the commands and output of both programs, the rule for waking, making a restored compressor wait, leaving room for a shift, and that a build names each kind of mistake in a chart.
