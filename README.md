# modes

A Stet package for nested and parallel state machines. A controller is two integers: one has a bit for each active mode, and the other has its timers, counting down side by side. Transitions are compiled to test, clear and set masks, and each event returns its exit and entry actions in order, without allocating.

## Using it
Add the package with `stet add PATH/TO/THIS/FOLDER acme/modes`, under any scope that you like. Modes, events and conditions are your own variants.

```stet
import acme/modes { Chart, Conditions, Step, Transition, Tree, all_of, leaf, one_of }

type Mode = pump | coil | clear | defrosting | compressor | delayed | running
type Event = frost | satisfied
type Condition = cold | high_pressure
type Row = Transition<Mode, Event, Condition>

const tree: Tree<Mode> = all_of(:pump, [
  one_of(:coil, [leaf(:clear), leaf(:defrosting, timer: 600)]),
  one_of(:compressor, [leaf(:delayed, timer: 180), leaf(:running)]),
])

const chart = Chart<Mode, Event, Condition>.compile(tree, [
  Row { from: :clear, on: :event(:frost), to: :defrosting, when: [:holds(:cold)] },
  Row { from: :defrosting, on: :timeout, to: :clear },
  Row { from: :delayed, on: :timeout, to: :running, when: [:unless(:high_pressure)] },
  Row { from: :delayed, on: :timeout, to: :delayed },  // Otherwise, wait again.
  Row { from: :running, on: :event(:satisfied), to: :delayed },
])

fn perform(step: Step<Mode>) {
  for action in step {
    match action {
      :enter(:running) => Console.print("compressor on")
      :exit(:running) => Console.print("compressor off")
      :enter(:defrosting) => Console.print("valve reversed")
      :exit(:defrosting) => Console.print("valve back")
      else => {}
    }
  }
}

fn main() {
  var (pump, first_step) = chart.start()
  perform(first_step)

  sensors = Conditions<Condition>.of([:cold])
  perform(chart.send(edit pump, :frost, sensors))  // valve reversed
  chart.advance(edit pump, 180, sensors, perform)  // compressor on

  pump = chart.restore(pump.save())
  chart.advance(edit pump, 420, sensors, perform)  // valve back
}
```
demo/main.stet is a fuller heat pump: `stet build demo/main.stet -o tmp/demo && tmp/demo`.

| Call | What it does |
|-|-|
| `leaf`, `one_of`, `all_of` | Describe a mode, a group of alternatives that starts in its first, and a group of parallel parts. Each may have a `timer`. |
| `Chart.compile(tree, transitions)` | Compiles a description, or fails with a `ChartError`. Controllers can share a chart. |
| `chart.start()` | Returns a controller, and the step that enters its first modes. |
| `chart.can_run(controller)` | Says whether the controller came from a chart with this tree and these timer lengths. The calls below panic on one that didn't. |
| `chart.send(…)` | Delivers an event, and returns its step. |
| `chart.advance(…)` | Lets ticks pass, and hands you each timeout's step. You choose how long a tick is. |
| `chart.next_timeout(…)` | The same, a timeout at a time, for actions that may fail or send events. |
| `chart.is_active`, `ticks_left`, `ticks_until_timeout` | Read a controller. The last says how long you may sleep. |
| `controller.save()`, `chart.restore(saved)` | Turn a controller into two u64s and back. Impossible words are refused. |

## What a step does
- **Guards** are `:holds(condition)`, `:unless(condition)`, `:active(mode)` and `:inactive(mode)`. All of a transition's have to pass. They see the modes as they were before the step.
- **A mode takes the first of its transitions that's enabled,** unless a mode inside it has one too.
- **Parallel parts move in the same step.** If two transitions would leave the same mode, the one in the earlier part wins.
- **Exits come first,** from the inside out, and then entries, from the outside in. Parts are entered in the order they're written, and left in reverse.
- **A transition to its own mode, or to a group around it, restarts the target** and its timer. One from a group to a mode inside it leaves neither the group nor its other parts. One from a part to a parallel part is refused.
- **Each timeout is a step of its own.** In a tie, inner modes go before their groups, and earlier parts before later ones. A timeout whose guards all fail is spent.

## What fits
- 64 modes, counting groups, and 64 conditions. There's no limit on events or transitions.
- 64 bits of timers. A timer takes one bit more than its length does, so 180 ticks take 9 bits, and 3,600 take 13. Alternatives share lanes, each as wide as its longest timer.
- Saved words are for one tree and its timer lengths. If those may change, store a version beside them. They have no checksum.

## Speed
bench/main.stet times a chart of 64 modes, with nine parallel parts and nine running timers. These figures are from one x86-64 core, and include reading the actions.

| Work | Time |
|-|-:|
| An event that's ignored | 1 ns |
| An event that moves one part | 6 ns |
| An event that moves all nine | 33 ns |
| A tick, with a timeout every sixth | 8 ns |
| Compiling the chart | 26 µs |

## What's proved, and what's tested
These are proved, for the variants in proved.stet:
- No exit follows an entry in a step.
- Starting, sending an event, letting time pass, reading the actions and restoring never allocate, apart from what your own closure does.
- `send` and `next_timeout` never loop forever.
- If `restore` accepts two words, the controller has exactly those words.

The rest is only tested, by examples and by running random charts of up to 64 modes against a plain statechart (tests/plain.tests):
- Each active group of alternatives has exactly one active mode.
- An inner transition takes precedence over an outer one.
- A step exits and enters the right modes, from the inside out and then from the outside in.
- Leaving a mode cancels its timer without touching any other, and timers run out on time however ticks are batched.
- A saved controller is always accepted by `restore`, and carries on where it was.

Nothing proves that a call can't panic. Indexes and arithmetic that aren't proved safe are checked at run time.
