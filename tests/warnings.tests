// What happens to a caller who does the things that README.md warns about.
import modes { Conditions, Ticks }
import runtime
import sim
import tasks
import ./readme_chart { Row, rows, tree }
import ./rig { Rig }

test "oversleeping loses no step" {
  var pump = Rig(tree, rows)
  defrost: List<Text> = ["-clear +defrosting", "-defrosting +clear"]
  expect pump.advance(6600) == ["", "-delayed +running"] + defrost + defrost
  expect pump.ticks_left(:clear) == 2700
}

test "words from two saves can pass" {
  var pump = Rig(tree, rows)
  _ = pump.advance(200)
  expect pump.save() == (87, 5001)
  _ = pump.advance(2600)
  expect pump.save() == (91, 1001)

  pump.restore((87, 1001))
  expect pump.is_active(:clear) and pump.is_active(:running) and pump.ticks_left(:clear) == 500
  expect pump.restore((91, 5001)) fails :impossible_timers
}

test "a loop of timeouts that are shifted to 0 isn't restless" {
  var pump = Rig(tree, rows), no_ticks: Ticks = 0
  _ = pump.advance(180)
  _ = pump.shift_timer(:clear, -2700)
  expect pump.next_timeout(edit no_ticks) == "-clear +defrosting"

  _ = pump.shift_timer(:defrosting, -600)
  expect pump.restless_mode() is none
  expect pump.next_timeout(edit no_ticks) == "-defrosting +clear"
  expect pump.next_timeout(edit no_ticks) is none
  expect pump.ticks_left(:clear) == 2700
}

const into_defrosting = Row { from: :coil, on: :automatic, to: :defrosting }

test "an automatic transition from a group to a mode inside it is a loop, unless it's guarded" {
  var unguarded = Rig(tree, [into_defrosting])
  expect unguarded.restless_mode() == :defrosting and unguarded.is_active(:clear)
  expect unguarded.advance(0) == []

  var guarded = Rig(tree, [Row { ..into_defrosting, when: [:inactive(:defrosting)] }])
  expect guarded.restless_mode() is none
  expect guarded.advance(0) == ["-clear +defrosting"]
}

test "a restless controller answers the other calls" {
  var pump = Rig(tree, [into_defrosting])
  expect pump.entries() == "+pump +coil +clear +compressor +delayed"
  expect pump.shift_timer(:delayed, -170) == 10

  pump.restore(pump.save())
  expect pump.advance(9) == [] and pump.advance(1) == [""]
  expect pump.ticks_left(:clear) == 2690 and pump.restless_mode() == :defrosting
}

fn advance_by_the_clock(then: Int, now: Int) {
  var pump = Rig(tree, rows)
  pump.chart.advance(edit pump.controller, now - then, Conditions.of([]), _ => {})
}

test "a negative count of ticks panics" {
  sim.allow_panics(1)
  advance_by_the_clock(100, 100)
  expect tasks.isolated(() => advance_by_the_clock(100, 99)) fails tasks.StopReport { .. }

  // The `where` of Ticks stops it, before `advance` begins.
  stop = try runtime.last_stop()
  expect (stop.kind, stop.file) == ("Where", "tests/warnings.tests")
}
