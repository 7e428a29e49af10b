import modes { Transition, Tree, all_of, leaf, one_of }
import ./rig { Rig }

type Mode = pump | coil | clear | defrosting | compressor | delayed | running
type Event = frost
type Row = Transition<Mode, Event>

const parts: Tree<Mode> = all_of(:pump, [
  one_of(:coil, [leaf(:clear, timer: 2700), leaf(:defrosting, timer: 600)]),
  one_of(:compressor, [leaf(:delayed, timer: 180), leaf(:running)]),
])

const defrost = Row { from: :clear, on: :automatic, to: :defrosting, when: [:inactive(:running)] }
const run = Row { from: :delayed, on: :automatic, to: :running, when: [:inactive(:defrosting)] }

test "two guards both see the modes from before the step, so they aren't an interlock" {
  var pump = Rig(parts, [defrost, run])
  expect pump.advance(0) == ["-delayed -clear +defrosting +running"]
}

test "an interlock lets only one of its modes come on" {
  tree: Tree<Mode> = one_of(:pump, [leaf(:delayed, timer: 180), leaf(:running), leaf(:defrosting)])
  var pump = Rig(tree, [run, Row { ..defrost, from: :delayed }])
  expect pump.advance(0) == ["-delayed +running"]
}
