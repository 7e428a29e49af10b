import modes { Chart, Conditions, Controller, Ticks, Transition, Tree, all_of, leaf, one_of }
import ./helpers { actions }

type Mode = pump | on | cycle | heating | defrosting | compressor | resting | running | off
type Event = go | stop
type Condition = cold | night
type Row = Transition<Mode, Event, Condition>

type Pump { chart: Chart<Mode, Event, Condition>, controller: Controller<Mode> }

fn Pump.new(rows: [Row]) -> Pump {
  tree: Tree<Mode> = one_of(:pump, [
    all_of(
      :on,
      [
        one_of(:cycle, [leaf(:heating, timer: 100), leaf(:defrosting, timer: 5)]),
        one_of(:compressor, [leaf(:resting, timer: 30), leaf(:running)]),
      ],
      timer: 100,
    ),
    leaf(:off),
  ])

  chart = Chart<Mode, Event, Condition>.compile(tree, rows)
  Pump { controller: chart.start().0, chart }
}

fn Pump.advance(edit self, ticks: Ticks, true_ones: [Condition] = []) -> List<Text> {
  var steps = List<Text>()
  @chart.advance(
    edit @controller,
    ticks,
    Conditions.of(true_ones),
    step => steps.push(actions(step)),
  )
  steps
}

fn Pump.send(edit self, event: Event) -> Text {
  actions(@chart.send(edit @controller, event, Conditions.of([])))
}

fn Pump.next_timeout(edit self, ticks: Ticks) -> Text? {
  var left: Ticks = ticks
  actions(try @chart.next_timeout(edit @controller, edit left, Conditions.of([])))
}

fn timeout(from: Mode, to: Mode) -> Row { Row { from, on: :timeout, to } }

test "a timer runs out on its last tick, and not before" {
  var pump = Pump([timeout(:resting, :running)])
  expect pump.advance(29) == [] and pump.advance(0) == []
  expect pump.chart.ticks_until_timeout(pump.controller) == 1
  expect pump.advance(1) == ["-resting +running"]
  expect pump.chart.ticks_until_timeout(pump.controller) == 70
}

test "a timer that starts partway through an advance counts from then" {
  var pump = Pump([timeout(:heating, :defrosting), timeout(:defrosting, :heating)])
  expect pump.advance(107) == ["", "-heating +defrosting", "", "-defrosting +heating"]
  expect pump.chart.ticks_left(pump.controller, :heating) == 98
}

test "restarting one mode's timer leaves the others where they were" {
  var pump = Pump([Row { from: :heating, on: :event(:go), to: :heating }])
  _ = pump.advance(10)
  _ = pump.send(:go)
  left = [Mode.on, :heating, :resting].map(mode => pump.chart.ticks_left(pump.controller, mode))
  expect left == [90, 100, 20]
}

test "a canceled timer never runs out" {
  var pump = Pump([Row { from: :on, on: :event(:stop), to: :off }, timeout(:resting, :running)])
  _ = pump.send(:stop)
  expect pump.chart.ticks_until_timeout(pump.controller) is none
  expect pump.advance(Int.max_value()) == []
}

test "in a tie the inner timeout goes first, and the outer one isn't lost" {
  var pump = Pump([timeout(:on, :off), timeout(:heating, :defrosting)])
  _ = pump.advance(99)
  expect pump.advance(1)
    == ["-heating +defrosting", "-resting -compressor -defrosting -cycle -on +off"]
}

test "a timeout that's due is canceled if an earlier one leaves its mode" {
  var pump = Pump([timeout(:on, :off), timeout(:heating, :on)])
  _ = pump.advance(99)
  expect pump.advance(1).size == 1
  expect pump.chart.ticks_left(pump.controller, :on) == 100
}

test "a timeout whose guard fails is spent, unless another transition restarts the mode" {
  guarded = Row { ..timeout(:resting, :running), when: [:holds(:cold)] }
  var once = Pump([guarded]), retrying = Pump([guarded, timeout(:resting, :resting)])
  expect once.advance(30) == [""] and once.advance(30, [:cold]) == []
  expect retrying.advance(30) == ["-resting +resting"]
  expect retrying.advance(30, [:cold]) == ["-resting +running"]
}

test "next_timeout stops at each timeout, and leaves the rest of the time" {
  var pump = Pump([timeout(:resting, :running)]), ticks: Ticks = 45
  step = try pump.chart.next_timeout(edit pump.controller, edit ticks, Conditions.of([]))
  expect actions(step) == "-resting +running" and ticks == 15
  expect pump.chart.next_timeout(edit pump.controller, edit ticks, Conditions.of([])) is none
  expect ticks == 0
}

// `heating` and `on` have run out together, and only the first timeout has been delivered.
fn between_two_timeouts(row: Row) -> Pump {
  var pump = Pump([timeout(:on, :off), timeout(:heating, :defrosting), row])
  _ = pump.advance(99)
  expect pump.next_timeout(1) == "-heating +defrosting"
  pump
}

test "an event between two timeouts of one tick doesn't lose the second, even if it's ignored" {
  var pump = between_two_timeouts(Row { from: :resting, on: :event(:go), to: :running })
  _ = pump.send(each(Event.all))
  expect pump.chart.ticks_left(pump.controller, :on) == 0
  expect pump.next_timeout(0) is some(step) and step.ends_with("-on +off")
}

test "an event between two timeouts of one tick cancels the second by leaving its mode" {
  var pump = between_two_timeouts(Row { from: :on, on: :event(:go), to: :on })
  _ = pump.send(:go)
  expect pump.next_timeout(0) is none
  expect pump.chart.ticks_left(pump.controller, :on) == 100
}

test "a timeout needs a timer" {
  expect Pump([timeout(:running, :resting)]) fails :no_timer(:running)
}
