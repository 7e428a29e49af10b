import modes { Ticks, Transition, Tree, all_of, leaf, one_of }
import ./rig { Rig }

type Mode = pump | on | coil | clear | defrosting | compressor | delayed | running | tripped
type Event = frost | reset
type Condition = demand | high_pressure | leak | cold
type Row = Transition<Mode, Event, Condition>

const tree: Tree<Mode> = one_of(:pump, [
  all_of(:on, [
    one_of(:coil, [leaf(:clear), leaf(:defrosting, timer: 600)]),
    one_of(:compressor, [leaf(:delayed, timer: 180), leaf(:running)]),
  ]),
  leaf(:tripped),
])

const rows: List<Row> = [
  Row { from: :clear, on: :event(:frost), to: :defrosting },
  Row { from: :defrosting, on: :timeout, to: :clear },
  Row { from: :defrosting, on: :automatic, to: :clear, when: [:inactive(:running)] },
  Row {
    from: :delayed,
    on: :automatic,
    to: :running,
    when: [:spent(:delayed), :holds(:demand), :unless(:high_pressure)],
  },
  Row { from: :running, on: :automatic, to: :delayed, when: [:unless(:demand)] },
  Row { from: :on, on: :automatic, to: :tripped, when: [:holds(:leak)] },
]

// While the compressor is off, this makes a loop with the row that ends a defrost.
const defrost_if_cold = Row { from: :clear, on: :automatic, to: :defrosting, when: [:holds(:cold)] }

test "a delay that ends under high pressure waits for it to pass, even across a save" {
  var pump = Rig(tree, rows)
  expect pump.advance(179, [:demand]) == []
  expect pump.advance(1, [:demand, :high_pressure]) == [""]
  pump.restore(pump.save())
  expect pump.advance(0, [:demand]) == ["-delayed +running"]
}

fn defrosting_pump() -> Rig<Mode, Event, Condition> {
  var pump = Rig(tree, rows)
  expect pump.advance(180, [:demand]) == ["", "-delayed +running"]
  expect pump.send(:frost) == "-clear +defrosting"
  pump
}

test "one part follows another, before any time passes" {
  var pump = defrosting_pump()
  expect pump.advance(100) == ["-running +delayed", "-defrosting +clear"]
  expect pump.ticks_left(:delayed) == 80
}

test "automatic steps come one at a time and take no ticks, with or without a save between them" {
  var pump = defrosting_pump(), ticks: Ticks = 100
  expect pump.next_timeout(edit ticks) == "-running +delayed" and ticks == 100
  if each(false, true) { pump.restore(pump.save()) }
  expect pump.next_timeout(edit ticks) == "-defrosting +clear" and ticks == 100
  expect pump.next_timeout(edit ticks) is none and ticks == 0
  expect pump.ticks_left(:delayed) == 80
}

test "an event takes no automatic step, and the time to sleep only counts timers" {
  var pump = Rig(tree, rows)
  expect pump.send(:frost) == "-clear +defrosting"
  expect pump.is_active(:defrosting)
  expect pump.ticks_until_timeout() == 180
  expect pump.advance(0) == ["-defrosting +clear"]
  expect pump.ticks_left(:delayed) == 180
}

test "starting and restoring take no automatic step" {
  var pump = Rig(tree, rows + [Row { from: :delayed, on: :automatic, to: :tripped }])
  pump.restore(pump.save())
  expect pump.is_active(:delayed)
  expect pump.advance(0) == ["-delayed -compressor -clear -coil -on +tripped"]
}

test "an inner automatic transition goes first, and the outer one follows" {
  var pump = Rig(tree, rows)
  _ = pump.advance(180, [:demand])
  expect pump.advance(0, [:leak])
    == ["-running +delayed", "-delayed -compressor -clear -coil -on +tripped"]
}

test "an automatic transition doesn't make a mode always time out" {
  var pump = Rig(tree, rows + [Row { from: :delayed, on: :automatic, to: :tripped }])
  pump.restore((pump.save().0, 0))
  expect pump.advance(0, [:demand]).first() == "-delayed +running"
}

test "a restless pump takes no automatic step, until a timeout gives it a way to rest" {
  var pump = Rig(tree, rows + [defrost_if_cold])
  expect pump.restless_mode([:cold, :demand]) == :clear
  expect pump.restless_mode([:demand]) is none
  expect pump.advance(179, [:cold, :demand]) == []
  expect pump.ticks_left(:delayed) == 1
  expect pump.advance(1, [:cold, :demand]) == ["", "-delayed -clear +defrosting +running"]
  expect pump.restless_mode([:cold, :demand]) is none
  expect pump.advance(0, [:cold, :demand]) == []
}

test "a restless pump answers events and timeouts, but its trip waits for the loop to end" {
  var pump = Rig(tree, rows + [defrost_if_cold])
  expect pump.send(:frost, [:cold, :leak]) == "-clear +defrosting"
  expect pump.restless_mode([:cold, :leak]) == :defrosting
  expect pump.advance(600, [:cold, :leak]) == ["", "-defrosting +clear"]
  expect pump.advance(0, [:leak]) == ["-delayed -compressor -clear -coil -on +tripped"]
}

test "a loop in one part holds back the others, and the answer is the first exit of its step" {
  spin = Row { from: :coil, on: :automatic, to: :coil, when: [:holds(:cold)] }
  var pump = Rig(tree, rows + [spin])
  expect pump.advance(180, [:cold, :demand]) == [""]
  expect pump.restless_mode([:cold, :demand]) == :clear
  expect pump.advance(0, [:demand]) == ["-delayed +running"]

  both = Rig(tree, rows + [spin, Row { ..spin, from: :compressor, to: :compressor }])
  expect both.restless_mode([:cold]) == :delayed
}

test "a mode that restarts itself once it's spent isn't restless, since that restarts its timer" {
  restart = Row { from: :delayed, on: :automatic, to: :delayed, when: [:spent(:delayed)] }
  var pump = Rig(tree, rows + [restart])
  expect pump.advance(400) == ["", "-delayed +delayed", "", "-delayed +delayed"]
  expect pump.ticks_left(:delayed) == 140
}

type Part = both | a | a1 | a2 | b | b1 | b2 | b3

test "an automatic step comes before the next timeout of the same tick, and can cancel it" {
  parts: Tree<Part> = all_of(:both, [
    one_of(:a, [leaf(:a1, timer: 5), leaf(:a2)]),
    one_of(:b, [leaf(:b1, timer: 5), leaf(:b2), leaf(:b3)]),
  ])

  var rig = Rig(parts, [
    Transition<Part, Event> { from: :a1, on: :timeout, to: :a2 },
    Transition<Part, Event> { from: :b1, on: :timeout, to: :b2 },
    Transition<Part, Event> { from: :b1, on: :automatic, to: :b3, when: [:active(:a2)] },
  ])

  expect rig.advance(5) == ["-a1 +a2", "-b1 +b3"]
}
