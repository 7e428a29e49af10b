import modes { Chart, Conditions, Transition, Tree, all_of, leaf, one_of }
import ./helpers { actions }

type Mode = pump | coil | clear | defrosting | compressor | delayed | running
type Event = frost
type Row = Transition<Mode, Event>

const parts: Tree<Mode> = all_of(:pump, [
  one_of(:coil, [leaf(:clear, timer: 2700), leaf(:defrosting, timer: 600)]),
  one_of(:compressor, [leaf(:delayed, timer: 180), leaf(:running)]),
])

const defrost = Row { from: :clear, on: :automatic, to: :defrosting, when: [:inactive(:running)] }
const run = Row { from: :delayed, on: :automatic, to: :running, when: [:inactive(:defrosting)] }

// The steps that a new controller takes in 0 ticks.
fn first_steps(tree: Tree<Mode>, rows: [Row]) -> List<Text> {
  chart = Chart<Mode, Event>.compile(tree, rows)
  var controller = chart.start().0, steps = List<Text>()
  chart.advance(edit controller, 0, Conditions.of([]), step => steps.push(actions(step)))
  steps
}

test "two guards both see the modes from before the step, so they aren't an interlock" {
  expect first_steps(parts, [defrost, run]) == ["-delayed -clear +defrosting +running"]
}

test "an interlock lets only one of its modes come on" {
  tree: Tree<Mode> = one_of(:pump, [leaf(:delayed, timer: 180), leaf(:running), leaf(:defrosting)])
  expect first_steps(tree, [run, Row { ..defrost, from: :delayed }]) == ["-delayed +running"]
}
