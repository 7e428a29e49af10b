// Saves in which an active mode's timer is stopped. It may have been spent, or lost on the way.
import modes { Chart, Conditions, Transition, Tree, all_of, leaf, one_of }

type Mode = pump | coil | clear | defrosting | compressor | delayed | running
type Event = frost | satisfied
type Condition = cold | high_pressure
type Row = Transition<Mode, Event, Condition>
type PumpChart = Chart<Mode, Event, Condition>

// This is the chart in README.md.
const tree: Tree<Mode> = all_of(:pump, [
  one_of(:coil, [leaf(:clear), leaf(:defrosting, timer: 600)]),
  one_of(:compressor, [leaf(:delayed, timer: 180), leaf(:running)]),
])

const rows: List<Row> = [
  Row { from: :clear, on: :event(:frost), to: :defrosting, when: [:holds(:cold)] },
  Row { from: :defrosting, on: :timeout, to: :clear },
  Row { from: :delayed, on: :timeout, to: :running, when: [:unless(:high_pressure)] },
  Row { from: :delayed, on: :timeout, to: :delayed },
  Row { from: :running, on: :event(:satisfied), to: :delayed },
]

const chart = PumpChart.compile(tree, rows)

test "a defrost that's saved with the timers' word from before it began is refused" {
  var pump = chart.start().0
  (_, stale_timers) = pump.save()
  _ = chart.send(edit pump, :frost, Conditions.of([:cold]))
  expect pump.save() == (59, 740529) and stale_timers == 739328
  expect chart.restore((59, stale_timers)) fails :impossible_timers
}
