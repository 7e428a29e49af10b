import modes { ChartError, Ticks, Transition, Tree, all_of, leaf, one_of }
import ./rig { Rig }

type Mode = pump | fan | slow | fast | off | valve | shut | open | unused
type Event = go | stop
type Row = Transition<Mode, Event>

// `slow` and `fast` share a lane.
const fan: Tree<Mode> = one_of(:fan, [leaf(:slow, timer: 5), leaf(:fast, timer: 5), leaf(:off)])
const both: Tree<Mode> = all_of(:pump, [fan, one_of(:valve, [leaf(:shut, timer: 5), leaf(:open)])])

fn go_if_spent(from: Mode, to: Mode, timed: Mode) -> Row {
  Row { from, on: :event(:go), to, when: [:spent(timed)] }
}

test "a mode is spent once its timer has stopped, and only while it's active" {
  var pump = Rig(fan, [go_if_spent(:slow, :fast, :slow), go_if_spent(:fast, :off, :slow)])
  expect pump.advance(4) == [] and pump.send(:go) == ""
  expect pump.advance(1) == [""] and pump.send(:go) == "-slow +fast"
  expect pump.advance(5) == [""] and pump.send(:go) == ""
}

test "a timeout's own guards see its timer as spent" {
  var pump = Rig(fan, [Row { from: :slow, on: :timeout, to: :fast, when: [:spent(:slow)] }])
  expect pump.advance(5) == ["-slow +fast"]
}

test "a timer with 0 ticks left isn't spent yet" {
  var pump = Rig(both, [go_if_spent(:slow, :fast, :shut)]), ticks: Ticks = 5
  _ = pump.next_timeout(edit ticks)
  expect pump.ticks_left(:shut) == 0 and pump.send(:go) == ""
  expect pump.advance(0) == [""] and pump.send(:go) == "-slow +fast"
}

test "guards see the timers as they were before the step" {
  // The fan moves first, and either cancels the timer of `slow` or starts it again.
  opens = go_if_spent(:shut, :open, :slow)
  var canceled = Rig(both, [Row { from: :slow, on: :event(:go), to: :off }, opens])
  expect canceled.send(:go) == "-slow +off"

  var restarted = Rig(both, [Row { from: :slow, on: :event(:go), to: :slow }, opens])
  _ = restarted.advance(5)
  expect restarted.send(:go) == "-shut -slow +slow +open"
}

test "a stopped timer that's restored is spent" {
  var pump = Rig(fan, [go_if_spent(:slow, :fast, :slow)])
  pump.restore((pump.save().0, 0))
  expect pump.send(:go) == "-slow +fast"
}

test "only a mode that's in the tree and has a timer can be named as spent" {
  expect Rig(fan, [go_if_spent(:slow, :fast, :off)]) fails :no_timer(:off)
  expect Rig(fan, [go_if_spent(:slow, :fast, :unused)]) fails :unknown_mode(:unused)
  expect "{ChartError<Mode>.no_timer(:off)}"
    == "off has a transition on timeout or is named as spent, but has no timer"
}
