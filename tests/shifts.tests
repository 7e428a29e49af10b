import modes { ShiftError, Ticks, TimerLength, Transition, Tree, all_of, leaf, one_of }
import ./rig { Rig }

type Mode = pump | coil | clear | defrosting | compressor | delayed | running | unused
type Event = satisfied
type Condition = demand
type Row = Transition<Mode, Event, Condition>

// `clear` and `defrosting` share a lane, which has room for 4,095 ticks.
fn tree(coil_timer: TimerLength? = none) -> Tree<Mode> {
  all_of(:pump, [
    one_of(:coil, [leaf(:clear, timer: 2700), leaf(:defrosting, timer: 600)], coil_timer),
    one_of(:compressor, [leaf(:delayed, timer: 180), leaf(:running)]),
  ])
}

const rows: List<Row> = [
  Row { from: :clear, on: :timeout, to: :defrosting },
  Row { from: :defrosting, on: :timeout, to: :clear },
  Row { from: :delayed, on: :automatic, to: :running, when: [:spent(:delayed), :holds(:demand)] },
  Row { from: :running, on: :event(:satisfied), to: :delayed },
]

test "a defrost is put off" {
  var pump = Rig(tree(), rows)
  _ = pump.advance(2600)
  expect pump.shift_timer(:clear, 300) == 400 and pump.ticks_until_timeout() == 400
  expect pump.advance(399) == []
  expect pump.advance(1) == ["-clear +defrosting"]
}

test "a delay is cut short, and has its usual length the next time" {
  var pump = Rig(tree(), rows)
  expect pump.shift_timer(:delayed, -170) == 10 and pump.ticks_left(:clear) == 2700
  expect pump.advance(10, [:demand]) == ["", "-delayed +running"]
  expect pump.send(:satisfied) == "-running +delayed" and pump.ticks_left(:delayed) == 180
}

test "taking off more than is left leaves 0, and the timeout comes when ticks next pass" {
  var pump = Rig(tree(), rows)
  expect pump.shift_timer(:delayed, each(-1000, Int.min_value())) == 0
  expect pump.is_active(:delayed) and pump.ticks_until_timeout() == 0
  expect pump.advance(0, [:demand]) == ["", "-delayed +running"]
}

test "a timer with 0 ticks left can be given time again, and keeps no debt" {
  var pump = Rig(tree(), rows)
  expect pump.shift_timer(:delayed, each(-180, -1000)) == 0
  expect pump.shift_timer(:delayed, 30) == 30
  expect pump.shift_timer(:delayed, 0) == 30
  expect pump.advance(29, [:demand]) == []
  expect pump.advance(1, [:demand]) == ["", "-delayed +running"]
}

test "timers that were shifted to 0 run out in the usual order" {
  var pump = Rig(tree(), rows)
  _ = pump.shift_timer(:delayed, -180)
  _ = pump.shift_timer(:clear, -2700)
  expect pump.advance(0, [:demand]) == ["-clear +defrosting", "", "-delayed +running"]
}

test "a mode that's inactive, isn't in the tree, has no timer or is spent can't be shifted" {
  var pump = Rig(tree(), rows)
  ticks = each(-10, 0, 10)
  expect pump.shift_timer(each(:defrosting, :unused, :coil), ticks) fails :not_running
  expect pump.save() == Rig(tree(), rows).save()

  _ = pump.advance(180)
  expect pump.shift_timer(:delayed, ticks) fails :not_running
  expect pump.ticks_left(:clear) == 2520
  expect pump.advance(0, [:demand]) == ["-delayed +running"]
}

test "a group's timer is shifted like any other" {
  var pump = Rig(tree(coil_timer: 3000), rows + [Row { from: :coil, on: :timeout, to: :coil }])
  expect pump.shift_timer(:coil, -2900) == 100 and pump.ticks_left(:clear) == 2700
  expect pump.advance(100) == ["-clear -coil +coil +clear"] and pump.ticks_left(:coil) == 3000
}

test "a shift takes no automatic step, even one that's waiting" {
  var pump = Rig(tree(), [Row { from: :clear, on: :automatic, to: :defrosting }])
  expect pump.shift_timer(:delayed, -180) == 0 and pump.ticks_left(:clear) == 2700
  expect pump.advance(0) == ["-clear +defrosting", ""]
}

test "a timeout can be put off between two steps of its own tick" {
  var pump = Rig(tree(), rows), ticks: Ticks = 180
  _ = pump.shift_timer(:clear, 180 - 2700)
  expect pump.next_timeout(edit ticks) == "-clear +defrosting" and pump.ticks_left(:delayed) == 0
  expect pump.shift_timer(:delayed, 5) == 5
  expect pump.advance(4) == [] and pump.advance(1) == [""]
}

test "a timer can be given up to its own length, and no more, whatever room its lane has" {
  var pump = Rig(tree(), rows)
  _ = pump.advance(2700 + 100)
  saved = pump.save()
  expect pump.shift_timer(:defrosting, each(101, 2200, 3596, Int.max_value())) fails :too_long
  expect pump.save() == saved

  expect pump.shift_timer(:defrosting, 100) == 600
  pump.restore(pump.save())
  expect pump.advance(599) == [] and pump.advance(1) == ["-defrosting +clear"]
}

test "a timer that fills the word can be shifted from end to end" {
  longest = Int.max_value()
  var pump = Rig<Mode, Event, Condition>(leaf(:delayed, timer: longest), [])
  expect pump.shift_timer(:delayed, each(1, longest)) fails :too_long
  expect pump.shift_timer(:delayed, Int.min_value()) == 0
  expect pump.shift_timer(:delayed, longest) == longest
  expect pump.advance(longest - 1) == [] and pump.advance(1) == [""]
}

test "a refused shift says why" {
  expect "{ShiftError.not_running}" == "the mode has no running timer to shift"
  expect "{ShiftError.too_long}" == "the shift would leave the timer with more than its length"
}
