import modes { Ticks, Transition, Tree, all_of, leaf, one_of }
import ./rig { Rig }

type Mode = pump | on | cycle | heating | defrosting | compressor | resting | running | off
type Event = go | stop
type Condition = cold | night
type Row = Transition<Mode, Event, Condition>

const tree: Tree<Mode> = one_of(:pump, [
  all_of(
    :on,
    [
      one_of(:cycle, [leaf(:heating, timer: 100), leaf(:defrosting, timer: 5)]),
      one_of(:compressor, [leaf(:resting, timer: 30), leaf(:running)]),
    ],
    timer: 100,
  ),
  leaf(:off),
])

fn timeout(from: Mode, to: Mode) -> Row { Row { from, on: :timeout, to } }

test "a timer runs out on its last tick, and not before" {
  var pump = Rig(tree, [timeout(:resting, :running)])
  expect pump.advance(29) == [] and pump.advance(0) == []
  expect pump.ticks_until_timeout() == 1
  expect pump.advance(1) == ["-resting +running"]
  expect pump.ticks_until_timeout() == 70
}

test "a timer that starts partway through an advance counts from then" {
  var pump = Rig(tree, [timeout(:heating, :defrosting), timeout(:defrosting, :heating)])
  expect pump.advance(107) == ["", "-heating +defrosting", "", "-defrosting +heating"]
  expect pump.ticks_left(:heating) == 98
}

test "restarting one mode's timer leaves the others where they were" {
  var pump = Rig(tree, [Row { from: :heating, on: :event(:go), to: :heating }])
  _ = pump.advance(10)
  _ = pump.send(:go)
  left = [Mode.on, :heating, :resting].map(mode => pump.ticks_left(mode))
  expect left == [90, 100, 20]
}

test "a canceled timer never runs out" {
  switch_off = Row { from: :on, on: :event(:stop), to: :off }
  var pump = Rig(tree, [switch_off, timeout(:resting, :running)])
  _ = pump.send(:stop)
  expect pump.ticks_until_timeout() is none
  expect pump.advance(Int.max_value()) == []
}

test "in a tie the inner timeout goes first, and the outer one isn't lost" {
  var pump = Rig(tree, [timeout(:on, :off), timeout(:heating, :defrosting)])
  _ = pump.advance(99)
  expect pump.advance(1)
    == ["-heating +defrosting", "-resting -compressor -defrosting -cycle -on +off"]
}

test "a timeout that's due is canceled if an earlier one leaves its mode" {
  var pump = Rig(tree, [timeout(:on, :off), timeout(:heating, :on)])
  _ = pump.advance(99)
  expect pump.advance(1).size == 1
  expect pump.ticks_left(:on) == 100
}

test "a timeout whose guard fails is spent, unless another transition restarts the mode" {
  guarded = Row { ..timeout(:resting, :running), when: [:holds(:cold)] }
  var once = Rig(tree, [guarded]), retrying = Rig(tree, [guarded, timeout(:resting, :resting)])
  expect once.advance(30) == [""] and once.advance(30, [:cold]) == []
  expect retrying.advance(30) == ["-resting +resting"]
  expect retrying.advance(30, [:cold]) == ["-resting +running"]
}

test "next_timeout stops at each timeout, and leaves the rest of the time" {
  var pump = Rig(tree, [timeout(:resting, :running)]), ticks: Ticks = 45
  expect pump.next_timeout(edit ticks) == "-resting +running" and ticks == 15
  expect pump.next_timeout(edit ticks) is none
  expect ticks == 0
}

// `heating` and `on` have run out together, and only the first timeout has been delivered.
fn between_two_timeouts(row: Row) -> Rig<Mode, Event, Condition> {
  var pump = Rig(tree, [timeout(:on, :off), timeout(:heating, :defrosting), row]), ticks: Ticks = 1
  _ = pump.advance(99)
  expect pump.next_timeout(edit ticks) == "-heating +defrosting"
  pump
}

test "an event between two timeouts of one tick doesn't lose the second, even if it's ignored" {
  var pump = between_two_timeouts(Row { from: :resting, on: :event(:go), to: :running })
  _ = pump.send(each(Event.all))
  expect pump.ticks_left(:on) == 0

  var no_ticks: Ticks = 0
  expect pump.next_timeout(edit no_ticks) is some(step) and step.ends_with("-on +off")
}

test "an event between two timeouts of one tick cancels the second by leaving its mode" {
  var pump = between_two_timeouts(Row { from: :on, on: :event(:go), to: :on })
  _ = pump.send(:go)

  var no_ticks: Ticks = 0
  expect pump.next_timeout(edit no_ticks) is none
  expect pump.ticks_left(:on) == 100
}

test "a timeout needs a timer" {
  expect Rig(tree, [timeout(:running, :resting)]) fails :no_timer(:running)
}
