// Saves in which an active mode's timer is stopped. It may have been spent, or lost on the way.
import modes { Chart, Conditions, Controller, Transition, Tree, all_of, leaf, one_of }
import ./helpers { actions }
import ./rig { Rig }

type Mode = pump | coil | clear | defrosting | compressor | delayed | running | reversing | draining
type Event = frost | satisfied
type Condition = cold | high_pressure
type Row = Transition<Mode, Event, Condition>
type PumpChart = Chart<Mode, Event, Condition>

const tree: Tree<Mode> = all_of(:pump, [
  one_of(:coil, [leaf(:clear), leaf(:defrosting, timer: 600)]),
  one_of(:compressor, [leaf(:delayed, timer: 180), leaf(:running)]),
])

const rows: List<Row> = [
  Row { from: :clear, on: :event(:frost), to: :defrosting, when: [:holds(:cold)] },
  Row { from: :defrosting, on: :timeout, to: :clear },
  Row { from: :delayed, on: :timeout, to: :running, when: [:unless(:high_pressure)] },
  Row { from: :delayed, on: :timeout, to: :delayed },
  Row { from: :running, on: :event(:satisfied), to: :delayed },
]

const chart = PumpChart.compile(tree, rows)

test "a defrost that's saved with the timers' word from before it began is refused" {
  var pump = chart.start().0
  (_, stale_timers) = pump.save()
  _ = chart.send(edit pump, :frost, Conditions.of([:cold]))
  expect pump.save() == (59, 740529) and stale_timers == 739328
  expect chart.restore((59, stale_timers)) fails :impossible_timers
}

test "a defrost with no timer is refused, and so is a delay that would have restarted itself" {
  expect chart.restore((91, 0)) fails :impossible_timers
  expect chart.restore((55, 0)) fails :impossible_timers
}

test "impossible modes are reported before a lost timer" {
  expect chart.restore((63, 0)) fails :impossible_modes
}

fn active_modes(owner: PumpChart, controller: Controller<Mode>) -> List<Mode> {
  Mode.all.filter(mode => owner.is_active(controller, mode))
}

test "modes that have no timers are restored without any" {
  pump = chart.restore((87, 0))
  expect active_modes(chart, pump) == [:pump, :coil, :clear, :compressor, :running]
}

test "a timer with 0 ticks left is running, and its timeout is still delivered" {
  expect chart.ticks_left(chart.restore((91, 841)), :defrosting) == 420

  var pump = Rig(tree, rows)
  pump.restore((91, 1))
  expect pump.ticks_left(:defrosting) == 0
  expect pump.advance(0) == ["-defrosting +clear"]
}

const retry = Row { from: :delayed, on: :timeout, to: :delayed }
const other_rows: List<Row> = rows.filter(row => row != retry)

test "an update that makes a mode always time out refuses a spent timer's save, but runs it live" {
  older = PumpChart.compile(tree, other_rows)
  var pump = older.start().0
  older.advance(edit pump, 180, Conditions.of([:high_pressure]), _ => {})
  expect pump.save() == (55, 0)

  restored = older.restore((55, 0))
  expect older.is_active(restored, :delayed) and older.ticks_left(restored, :delayed) is none
  expect chart.restore((55, 0)) fails :impossible_timers
  expect actions(chart.send(edit pump, :frost, Conditions.of([:cold]))) == "-clear +defrosting"
  expect chart.restore(pump.save()) fails :impossible_timers
}

test "a timer may be stopped if all of its timeouts have guards, even ones that cover every case" {
  guarded = PumpChart.compile(tree, other_rows + [Row { ..retry, when: [:holds(:high_pressure)] }])
  expect guarded.restore((55, 0)).save() == (55, 0)
}

const coil: Tree<Mode> = one_of(:coil, [
  one_of(:defrosting, [leaf(:reversing), leaf(:draining)], timer: 600),
  leaf(:clear),
])

const drain = Row { from: :defrosting, on: :timeout, to: :draining, when: [:holds(:cold)] }
const finish = Row { from: :defrosting, on: :timeout, to: :clear }

fn save_while_draining() -> (u64, u64) {
  draining = PumpChart.compile(coil, [drain, finish])
  var controller = draining.start().0
  draining.advance(edit controller, 600, Conditions.of([:cold]), _ => {})
  controller.save()
}

test "a group's timer may be stopped if an earlier timeout stays inside it, or if it has none" {
  lenient = PumpChart.compile(coil, each([drain, finish], [Row { ..drain, when: [] }, finish], []))
  restored = lenient.restore(save_while_draining())
  expect active_modes(lenient, restored) == [:coil, :defrosting, :draining]
  expect lenient.ticks_until_timeout(restored) is none
}

test "a group needs its timer if its first timeout is sure to leave it, whatever comes later" {
  leave = Row { ..finish, to: each(:clear, :defrosting, :coil) }
  strict = PumpChart.compile(coil, [leave, drain])
  expect strict.restore(save_while_draining()) fails :impossible_timers
}
