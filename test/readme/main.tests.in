// README.md's code for waking, and for making a restored compressor wait.
import ./relays { switched }
import ./rig { Rig }

test "an event that wakes the caller leaves the compressor its whole delay" {
  var pump = Rig(tree, rows), sensors = Conditions<Condition>.of([])
  _ = pump.advance(200)

  wake(edit pump.controller, edit sensors, 1000, :event(:satisfied))
  expect switched() == ["compressor off"]
  expect pump.ticks_left(:delayed) == 180 and pump.ticks_left(:clear) == 1500
  expect pump.advance(179) == []
  expect pump.advance(1) == ["", "-delayed +running"]
}

// The ticks until something wakes the caller, which sleeps no longer than its timers allow.
fn sleep(pump: Controller<Mode>, until_woken: Ticks) -> Ticks {
  min(until_woken, chart.ticks_until_timeout(pump) else until_woken)
}

test "whatever wakes the caller, the compressor rests for 180 ticks unless its delay is shifted" (
  history: List<(u16, Cause)>,
) {
  var pump = chart.start().0, sensors = Conditions<Condition>.of([]), owed = 0
  chart.advance(edit pump, 200, sensors, perform)
  for (until_woken, cause) in history {
    elapsed = sleep(pump, until_woken)
    owed = if cause is :shift(:delayed, _) { 0 } else { owed - elapsed }
    earlier = Console.print.calls.size
    wake(edit pump, edit sensors, elapsed, cause) catch _ { expect cause is :shift(_, _) }
    for line in switched(earlier) {
      if line == "compressor off" { owed = 180 }
      if line == "compressor on" { expect owed <= 0 }
    }
  }
}

test "a caller that sleeps switches what one that stays awake does, and leaves no step waiting" (
  history: List<(u16, Cause)>,
) {
  var pump = chart.start().0, sensors = Conditions<Condition>.of([])
  for (until_woken, cause) in history {
    elapsed = sleep(pump, until_woken)
    var awake = copy pump, awake_sensors = copy sensors
    earlier = Console.print.calls.size
    for _ in 0..elapsed { chart.advance(edit awake, 1, awake_sensors, perform) }
    wake(edit awake, edit awake_sensors, 0, cause) catch _ { expect cause is :shift(_, _) }
    expected = switched(earlier)

    wake(edit pump, edit sensors, elapsed, cause) catch _ { expect cause is :shift(_, _) }
    expect switched(earlier + expected.size) == expected and pump.save() == awake.save()

    var no_ticks: Ticks = 0
    expect chart.next_timeout(edit pump, edit no_ticks, sensors) is none
  }
}

test "a restored compressor that's stopped before its entries waits out its whole delay" {
  defrosting_words: (u64, u64) = (91, 1001)
  var pump = Rig(tree, rows)
  pump.restore(defrosting_words)
  expect pump.send(:satisfied) == "-running +delayed"
  expect pump.advance(0) == ["-defrosting +clear"]
  expect pump.entries() == "+pump +coil +clear +compressor +delayed"
  expect pump.ticks_left(:delayed) == 180

  expect restore_with_delay(defrosting_words, Conditions.of([])).save() == pump.save()
  expect switched() == []
}
