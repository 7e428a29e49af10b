// A heat pump's first hour. A tick is a second.
import modes { Chart, Conditions, Controller, Step, Ticks, Transition, Tree, all_of, leaf, one_of }

type Mode =
  | pump
  | on
  | tripped
  | duty
  | idle
  | heating
  | coil
  | clear
  | defrosting
  | compressor
  | delayed
  | ready
  | running

type Event = demand | satisfied | thawed | overpressure | reset
type Condition = frost | high_pressure
type Row = Transition<Mode, Event, Condition>

const tree: Tree<Mode> = one_of(:pump, [
  all_of(:on, [
    one_of(:duty, [leaf(:idle), leaf(:heating)]),
    one_of(:coil, [leaf(:clear, timer: 2700), leaf(:defrosting, timer: 600)]),
    one_of(:compressor, [leaf(:delayed, timer: 180), leaf(:ready), leaf(:running)]),
  ]),
  leaf(:tripped),
])

// A constant is compiled along with the program, so a mistake in the chart stops the build.
const chart = Chart<Mode, Event, Condition>.compile(tree, [
  Row { from: :idle, on: :event(:demand), to: :heating },
  Row { from: :heating, on: :event(:satisfied), to: :idle },

  // Look for frost every 45 minutes, and defrost for at most 10.
  Row { from: :clear, on: :timeout, to: :defrosting, when: [:holds(:frost), :active(:running)] },
  Row { from: :clear, on: :timeout, to: :clear },
  Row { from: :defrosting, on: :event(:thawed), to: :clear },
  Row { from: :defrosting, on: :timeout, to: :clear },

  // The compressor rests for three minutes before each start.
  Row { from: :delayed, on: :timeout, to: :running, when: [:active(:heating)] },
  Row { from: :delayed, on: :timeout, to: :ready },
  Row { from: :ready, on: :event(:demand), to: :running },
  Row { from: :running, on: :event(:satisfied), to: :delayed },

  // A trip stops every part.
  Row { from: :on, on: :event(:overpressure), to: :tripped },
  Row { from: :tripped, on: :event(:reset), to: :on, when: [:unless(:high_pressure)] },
])

// A real pump would switch its relays here.
fn perform(step: Step<Mode>) {
  actions = step.map(action => match action {
    :exit(mode) => "-{mode}"
    :enter(mode) => "+{mode}"
  })

  if not actions.is_empty() { Console.print("    {actions.join(" ")}") }
}

fn send(edit pump: Controller<Mode>, event: Event, sensors: [Condition] = []) {
  Console.print("{event}, with {sensors}")
  perform(chart.send(edit pump, event, Conditions.of(sensors)))
}

fn wait(edit pump: Controller<Mode>, seconds: Ticks, sensors: [Condition] = []) {
  Console.print("{seconds} seconds pass, with {sensors}")
  chart.advance(edit pump, seconds, Conditions.of(sensors), perform)
}

fn main() {
  var (pump, first_step) = chart.start()
  Console.print("power on")
  perform(first_step)
  send(edit pump, :demand)
  wait(edit pump, 2700, [:frost])
  send(edit pump, :satisfied)
  send(edit pump, :demand)
  wait(edit pump, 60)

  saved = pump.save()
  Console.print("saved as {saved}")
  pump = chart.restore(saved)
  Console.print("restored in {Mode.all.filter(mode => chart.is_active(pump, mode))}")

  wait(edit pump, 120)
  send(edit pump, :thawed)
  send(edit pump, :overpressure, [:high_pressure])
  send(edit pump, :reset, [:high_pressure])
  send(edit pump, :reset)
}
