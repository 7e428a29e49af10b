// A heat pump's first hour. A tick is a second.
import modes { Chart, Conditions, Controller, Step, Ticks, Transition, Tree, all_of, leaf, one_of }

type Mode =
  | pump
  | on
  | tripped
  | duty
  | idle
  | heating
  | coil
  | clear
  | defrosting
  | compressor
  | delayed
  | running

type Event = demand | satisfied | thawed | overpressure | reset
type Condition = frost | high_pressure
type Row = Transition<Mode, Event, Condition>

const tree: Tree<Mode> = one_of(:pump, [
  all_of(:on, [
    one_of(:duty, [leaf(:idle), leaf(:heating)]),
    one_of(:coil, [leaf(:clear, timer: 2700), leaf(:defrosting, timer: 600)]),
    one_of(:compressor, [leaf(:delayed, timer: 180), leaf(:running)]),
  ]),
  leaf(:tripped),
])

// A constant is compiled along with the program, so a mistake in the chart stops the build. The
// compiler only names it if the panic shows its `text()`.
const chart = Chart<Mode, Event, Condition>.compile(tree, [
  Row { from: :idle, on: :event(:demand), to: :heating },
  Row { from: :heating, on: :event(:satisfied), to: :idle },

  // Look for frost every 45 minutes, and defrost for at most 10, while the compressor runs.
  Row { from: :clear, on: :timeout, to: :defrosting, when: [:holds(:frost), :active(:running)] },
  Row { from: :clear, on: :timeout, to: :clear },
  Row { from: :defrosting, on: :event(:thawed), to: :clear },
  Row { from: :defrosting, on: :timeout, to: :clear },
  Row { from: :defrosting, on: :automatic, to: :clear, when: [:inactive(:running)] },

  // The compressor rests for three minutes before each start, and then until it's needed and safe.
  Row {
    from: :delayed,
    on: :automatic,
    to: :running,
    when: [:spent(:delayed), :active(:heating), :unless(:high_pressure)],
  },
  Row { from: :running, on: :event(:satisfied), to: :delayed },

  // A trip stops every part.
  Row { from: :on, on: :event(:overpressure), to: :tripped },
  Row { from: :tripped, on: :event(:reset), to: :on, when: [:unless(:high_pressure)] },
]) catch mistake {
  panic("{mistake.text()}")
}

// A real pump would switch its relays here.
fn perform(step: Step<Mode>) {
  actions = step.map(action => match action {
    :exit(mode) => "-{mode}"
    :enter(mode) => "+{mode}"
  })

  if not actions.is_empty() { Console.print("    {actions.join(" ")}") }
}

// Takes the automatic steps that are waiting, which starting, restoring and events don't.
fn settle(edit pump: Controller<Mode>, sensors: [Condition]) {
  chart.advance(edit pump, 0, Conditions.of(sensors), perform)
}

fn send(edit pump: Controller<Mode>, event: Event, sensors: [Condition] = []) {
  Console.print("{event}, with {sensors}")
  perform(chart.send(edit pump, event, Conditions.of(sensors)))
  settle(edit pump, sensors)
}

fn wait(edit pump: Controller<Mode>, seconds: Ticks, sensors: [Condition] = []) {
  Console.print("{seconds} seconds pass, with {sensors}")
  chart.advance(edit pump, seconds, Conditions.of(sensors), perform)
}

fn main() {
  var (pump, first_step) = chart.start()
  Console.print("power on")
  perform(first_step)
  settle(edit pump, sensors: [])
  send(edit pump, :demand)
  wait(edit pump, 2700, [:frost])
  send(edit pump, :satisfied)
  send(edit pump, :demand)
  wait(edit pump, 60)

  saved = pump.save()
  Console.print("saved as {saved}")
  pump = chart.restore(saved)
  Console.print("restored in {Mode.all.filter(mode => chart.is_active(pump, mode))}")
  perform(chart.entries(pump))
  settle(edit pump, sensors: [])

  wait(edit pump, 119)
  wait(edit pump, 1, [:high_pressure])
  wait(edit pump, 0)
  send(edit pump, :overpressure, [:high_pressure])
  send(edit pump, :reset, [:high_pressure])
  send(edit pump, :reset)
}
