import modes {
  Chart, ChartError, Conditions, Controller, Ticks, Transition, Tree, all_of, leaf, one_of,
}
import ./helpers { actions }

type Mode = pump | fan | slow | fast | off | valve | shut | open | unused
type Event = go | stop
type Row = Transition<Mode, Event>

// `slow` and `fast` share a lane.
const fan: Tree<Mode> = one_of(:fan, [leaf(:slow, timer: 5), leaf(:fast, timer: 5), leaf(:off)])
const both: Tree<Mode> = all_of(:pump, [fan, one_of(:valve, [leaf(:shut, timer: 5), leaf(:open)])])

type Pump { chart: Chart<Mode, Event>, controller: Controller<Mode> }

fn Pump.new(tree: Tree<Mode>, rows: [Row]) -> Pump {
  chart = Chart<Mode, Event>.compile(tree, rows)
  Pump { controller: chart.start().0, chart }
}

fn Pump.advance(edit self, ticks: Ticks) -> List<Text> {
  var steps = List<Text>()
  @chart.advance(edit @controller, ticks, Conditions.of([]), step => steps.push(actions(step)))
  steps
}

fn Pump.go(edit self) -> Text {
  actions(@chart.send(edit @controller, :go, Conditions.of([])))
}

fn go_if_spent(from: Mode, to: Mode, timed: Mode) -> Row {
  Row { from, on: :event(:go), to, when: [:spent(timed)] }
}

test "a mode is spent once its timer has stopped, and only while it's active" {
  var pump = Pump(fan, [go_if_spent(:slow, :fast, :slow), go_if_spent(:fast, :off, :slow)])
  expect pump.advance(4) == [] and pump.go() == ""
  expect pump.advance(1) == [""] and pump.go() == "-slow +fast"
  expect pump.advance(5) == [""] and pump.go() == ""
}

test "a timeout's own guards see its timer as spent" {
  var pump = Pump(fan, [Row { from: :slow, on: :timeout, to: :fast, when: [:spent(:slow)] }])
  expect pump.advance(5) == ["-slow +fast"]
}

test "a timer with 0 ticks left isn't spent yet" {
  var pump = Pump(both, [go_if_spent(:slow, :fast, :shut)]), ticks: Ticks = 5
  _ = pump.chart.next_timeout(edit pump.controller, edit ticks, Conditions.of([]))
  expect pump.chart.ticks_left(pump.controller, :shut) == 0 and pump.go() == ""
  expect pump.advance(0) == [""] and pump.go() == "-slow +fast"
}

test "guards see the timers as they were before the step" {
  // The fan moves first, and either cancels the timer of `slow` or starts it again.
  opens = go_if_spent(:shut, :open, :slow)
  var canceled = Pump(both, [Row { from: :slow, on: :event(:go), to: :off }, opens])
  expect canceled.go() == "-slow +off"

  var restarted = Pump(both, [Row { from: :slow, on: :event(:go), to: :slow }, opens])
  _ = restarted.advance(5)
  expect restarted.go() == "-shut -slow +slow +open"
}

test "a stopped timer that's restored is spent" {
  var pump = Pump(fan, [go_if_spent(:slow, :fast, :slow)])
  pump.controller = pump.chart.restore((pump.controller.save().0, 0))
  expect pump.go() == "-slow +fast"
}

test "only a mode that's in the tree and has a timer can be named as spent" {
  expect Pump(fan, [go_if_spent(:slow, :fast, :off)]) fails :no_timer(:off)
  expect Pump(fan, [go_if_spent(:slow, :fast, :unused)]) fails :unknown_mode(:unused)
  expect "{ChartError<Mode>.no_timer(:off)}"
    == "off has a transition on timeout or is named as spent, but has no timer"
}
