import modes { Chart, Conditions, Controller, Transition, Tree, all_of, leaf, one_of }

type Mode = pump | on | cycle | heating | defrosting | compressor | resting | running | off
type Event = go | stop
type Row = Transition<Mode, Event>

fn compile(rows: [Row]) -> Chart<Mode, Event> {
  tree: Tree<Mode> = one_of(:pump, [
    all_of(
      :on,
      [
        one_of(:cycle, [leaf(:heating, timer: 100), leaf(:defrosting, timer: 5)]),
        one_of(:compressor, [leaf(:resting, timer: 30), leaf(:running)]),
      ],
      timer: 100,
    ),
    leaf(:off, timer: 7),
  ])

  Chart.compile(tree, rows)
}

fn timers(chart: Chart<Mode, Event>, controller: Controller<Mode>) -> Text {
  Mode.all.filter_map(mode => chart.ticks_left(controller, mode).map(n => "{mode}={n}")).join(" ")
}

test "entering a mode starts its timer, and leaving it cancels only that one" {
  chart = compile([
    Row { from: :heating, on: :event(:go), to: :defrosting },
    Row { from: :resting, on: :event(:stop), to: :running },
    Row { from: :on, on: :event(:stop), to: :off },
  ])

  var controller = chart.start().0
  expect timers(chart, controller) == "on=100 heating=100 resting=30"
  _ = chart.send(edit controller, :go, Conditions.of([]))
  expect timers(chart, controller) == "on=100 defrosting=5 resting=30"
  _ = chart.send(edit controller, :stop, Conditions.of([]))
  expect timers(chart, controller) == "on=100 defrosting=5"
  _ = chart.send(edit controller, :stop, Conditions.of([]))
  expect timers(chart, controller) == "off=7"
}

test "every kind of mode may have a timer" {
  tree: Tree<Mode> = one_of(:pump, [all_of(:on, [leaf(:heating, timer: 3)], timer: 2)], timer: 1)
  chart = Chart<Mode, Event>.compile(tree, [])
  expect timers(chart, chart.start().0) == "pump=1 on=2 heating=3"
}

test "timers that run together may take 64 bits, and no more" {
  most = (1 << 31) - 1
  var tree: Tree<Mode> = all_of(:on, [leaf(:heating, timer: most), leaf(:resting, timer: most)])
  chart = Chart<Mode, Event>.compile(tree, [])
  expect timers(chart, chart.start().0) == "heating={most} resting={most}"

  tree.children[0].timer = most + 1
  expect Chart<Mode, Event>.compile(tree, []) fails :timers_too_wide(65)
}

test "alternatives share their lanes, the widest with the widest" {
  long = 1 << 60
  tree: Tree<Mode> = one_of(:pump, [
    all_of(:on, [leaf(:heating, timer: long), leaf(:running, timer: 1)]),
    all_of(:off, [leaf(:defrosting, timer: 1), leaf(:resting, timer: long)]),
  ])

  chart = Chart<Mode, Event>.compile(tree, [])
  expect timers(chart, chart.start().0) == "heating={long} running=1"
}
