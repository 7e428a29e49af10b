// README.md's heat pump, for tests that need its chart but none of its other code.
import modes { Transition, Tree, all_of, leaf, one_of }

pub type Mode = pump | coil | clear | defrosting | compressor | delayed | running
pub type Event = frost | satisfied
pub type Condition = cold | high_pressure
pub type Row = Transition<Mode, Event, Condition>

pub const tree: Tree<Mode> = all_of(:pump, [
  one_of(:coil, [leaf(:clear, timer: 2700), leaf(:defrosting, timer: 600)]),
  one_of(:compressor, [leaf(:delayed, timer: 180), leaf(:running)]),
])

pub const rows: List<Row> = [
  Row { from: :clear, on: :event(:frost), to: :defrosting, when: [:holds(:cold)] },
  Row { from: :clear, on: :timeout, to: :defrosting, when: [:active(:running)] },
  Row { from: :clear, on: :timeout, to: :clear },
  Row { from: :defrosting, on: :timeout, to: :clear },
  Row { from: :defrosting, on: :automatic, to: :clear, when: [:inactive(:running)] },
  Row {
    from: :delayed,
    on: :automatic,
    to: :running,
    when: [:spent(:delayed), :unless(:high_pressure)],
  },
  Row { from: :running, on: :event(:satisfied), to: :delayed },
]
