// Tests of README.md's own code. test/importer.sh runs them beside it, in a user's project.
import ./helpers { actions }

fn steps(edit pump: Controller<Mode>, ticks: Ticks, true_ones: [Condition] = []) -> List<Text> {
  var taken = List<Text>()
  chart.advance(edit pump, ticks, Conditions.of(true_ones), step => taken.push(actions(step)))
  taken
}

// What `perform` has printed, after its first `skipped` lines.
fn switched(skipped: Size = 0) -> List<Text> {
  Console.print.calls[skipped..].map(call => call.args.t)
}

test "an event that wakes the caller leaves the compressor its whole delay" {
  var pump = chart.start().0, sensors = Conditions<Condition>.of([])
  _ = steps(edit pump, 200)

  wake(edit pump, edit sensors, 1000, :event(:satisfied))
  expect switched() == ["compressor off"]
  expect chart.ticks_left(pump, :delayed) == 180 and chart.ticks_left(pump, :clear) == 1500
  expect steps(edit pump, 179) == []
  expect steps(edit pump, 1) == ["", "-delayed +running"]
}

// The ticks until something wakes the caller, which sleeps no longer than its timers allow.
fn sleep(pump: Controller<Mode>, until_woken: Ticks) -> Ticks {
  min(until_woken, chart.ticks_until_timeout(pump) else until_woken)
}

test "whatever wakes the caller, the compressor rests for 180 ticks unless its delay is shifted" (
  history: List<(u16, Cause)>,
) {
  var pump = chart.start().0, sensors = Conditions<Condition>.of([]), owed = 0
  chart.advance(edit pump, 200, sensors, perform)
  for (until_woken, cause) in history {
    elapsed = sleep(pump, until_woken)
    owed = if cause is :shift(:delayed, _) { 0 } else { owed - elapsed }
    earlier = Console.print.calls.size
    wake(edit pump, edit sensors, elapsed, cause) catch _ { expect cause is :shift(_, _) }
    for line in switched(earlier) {
      if line == "compressor off" { owed = 180 }
      if line == "compressor on" { expect owed <= 0 }
    }
  }
}

test "a caller that sleeps switches what one that stays awake does, and leaves no step waiting" (
  history: List<(u16, Cause)>,
) {
  var pump = chart.start().0, sensors = Conditions<Condition>.of([])
  for (until_woken, cause) in history {
    elapsed = sleep(pump, until_woken)
    var awake = copy pump, awake_sensors = copy sensors
    earlier = Console.print.calls.size
    for _ in 0..elapsed { chart.advance(edit awake, 1, awake_sensors, perform) }
    wake(edit awake, edit awake_sensors, 0, cause) catch _ { expect cause is :shift(_, _) }
    expected = switched(earlier)

    wake(edit pump, edit sensors, elapsed, cause) catch _ { expect cause is :shift(_, _) }
    expect switched(earlier + expected.size) == expected and pump.save() == awake.save()

    var no_ticks: Ticks = 0
    expect chart.next_timeout(edit pump, edit no_ticks, sensors) is none
  }
}

const defrosting_words: (u64, u64) = (91, 1001)
const first_entries = "+pump +coil +clear +compressor +delayed"

test "a pump that's restored while defrosting gives its entries, and keeps its time" {
  var pump = chart.start().0
  _ = steps(edit pump, 2800)
  expect pump.save() == defrosting_words

  pump = chart.restore(defrosting_words)
  for _ in 0..2 {
    expect actions(chart.entries(pump)) == "+pump +coil +defrosting +compressor +running"
  }

  expect pump.save() == defrosting_words
  expect steps(edit pump, 499) == []
  expect steps(edit pump, 1) == ["-defrosting +clear"]
}

test "asking for the entries starts no timer, and takes no timeout or automatic step" {
  var pump = chart.start().0
  expect actions(chart.entries(pump)) == first_entries

  _ = chart.shift_timer(edit pump, :delayed, -180)
  expect actions(chart.entries(pump)) == first_entries and chart.ticks_left(pump, :delayed) == 0

  expect steps(edit pump, 0, [:high_pressure]) == [""]
  expect actions(chart.entries(pump)) == first_entries
  expect steps(edit pump, 0) == ["-delayed +running"]
}

test "a restored compressor that's stopped before its entries waits out its whole delay" {
  var pump = chart.restore(defrosting_words)
  expect actions(chart.send(edit pump, :satisfied, Conditions.of([]))) == "-running +delayed"
  expect steps(edit pump, 0) == ["-defrosting +clear"]
  expect actions(chart.entries(pump)) == first_entries and chart.ticks_left(pump, :delayed) == 180

  expect restore_with_delay(defrosting_words, Conditions.of([])).save() == pump.save()
  expect switched() == []
}

test "the entries are those of the moment that they were asked for" {
  var pump = chart.start().0
  entries = chart.entries(pump)
  _ = steps(edit pump, 2800)
  expect actions(entries) == first_entries
}
