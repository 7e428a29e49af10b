// Tests of README.md's own code. test/importer.sh runs them beside it, in a user's project.

// What `perform` has printed, after its first `skipped` lines.
fn switched(skipped: Size = 0) -> List<Text> {
  Console.print.calls[skipped..].map(call => call.args.t)
}

test "an event that wakes the caller leaves the compressor its whole delay" {
  var pump = chart.start().0, sensors = Conditions<Condition>.of([])
  chart.advance(edit pump, 200, sensors, _ => {})

  wake(edit pump, edit sensors, 1000, :event(:satisfied))
  expect switched() == ["compressor off"]
  expect chart.ticks_left(pump, :delayed) == 180 and chart.ticks_left(pump, :clear) == 1500

  var steps = List<List<modes.Action<Mode>>>()
  chart.advance(edit pump, 179, sensors, step => steps.push(step.list()))
  expect steps == []
  chart.advance(edit pump, 1, sensors, step => steps.push(step.list()))
  expect steps == [[], [:exit(:delayed), :enter(:running)]]
}

// The ticks until something wakes the caller, which sleeps no longer than its timers allow.
fn sleep(pump: Controller<Mode>, until_woken: Ticks) -> Ticks {
  min(until_woken, chart.ticks_until_timeout(pump) else until_woken)
}

test "whatever wakes the caller, the compressor rests for 180 ticks unless its delay is shifted" (
  history: List<(u16, Cause)>,
) {
  var pump = chart.start().0, sensors = Conditions<Condition>.of([]), owed = 0
  chart.advance(edit pump, 200, sensors, perform)
  for (until_woken, cause) in history {
    elapsed = sleep(pump, until_woken)
    owed = if cause is :shift(:delayed, _) { 0 } else { owed - elapsed }
    earlier = Console.print.calls.size
    wake(edit pump, edit sensors, elapsed, cause) catch _ { expect cause is :shift(_, _) }
    for line in switched(earlier) {
      if line == "compressor off" { owed = 180 }
      if line == "compressor on" { expect owed <= 0 }
    }
  }
}

test "a caller that sleeps switches what one that stays awake does, and leaves no step waiting" (
  history: List<(u16, Cause)>,
) {
  var pump = chart.start().0, sensors = Conditions<Condition>.of([])
  for (until_woken, cause) in history {
    elapsed = sleep(pump, until_woken)
    var awake = copy pump, awake_sensors = copy sensors
    earlier = Console.print.calls.size
    for _ in 0..elapsed { chart.advance(edit awake, 1, awake_sensors, perform) }
    wake(edit awake, edit awake_sensors, 0, cause) catch _ { expect cause is :shift(_, _) }
    expected = switched(earlier)

    wake(edit pump, edit sensors, elapsed, cause) catch _ { expect cause is :shift(_, _) }
    expect switched(earlier + expected.size) == expected and pump.save() == awake.save()

    var no_ticks: Ticks = 0
    expect chart.next_timeout(edit pump, edit no_ticks, sensors) is none
  }
}
