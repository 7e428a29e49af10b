type Happening = event(Event) | seconds(u8)

test "whatever happens, the compressor never starts without three minutes of rest" (
  history: List<(Happening, List<Condition>)>,
) {
  var pump = chart.start().0, rested = 0
  for (happening, sensors) in history {
    was_running = chart.is_active(pump, :running)
    match happening {
      :event(event) => _ = chart.send(edit pump, event, Conditions.of(sensors))
      :seconds(seconds) => {
        chart.advance(edit pump, seconds, Conditions.of(sensors), _ => {})
        rested += seconds
      }
    }

    if chart.is_active(pump, :running) {
      expect was_running or rested >= 180
      rested = 0
    }
  }
}

test "whatever happens, a defrost ends with the compressor, which starts as soon as it may" (
  history: List<(Happening, List<Condition>)>,
) {
  var pump = chart.start().0
  send(edit pump, :demand)
  wait(edit pump, 2700, [:frost])
  expect chart.is_active(pump, :defrosting)

  for (happening, sensors) in history {
    was_running = chart.is_active(pump, :running)
    match happening {
      :event(event) => send(edit pump, event, sensors)
      :seconds(seconds) => wait(edit pump, seconds, sensors)
    }

    is_running = chart.is_active(pump, :running)
    expect chart.restless_mode(pump, Conditions.of(sensors)) is none
    expect is_running or not chart.is_active(pump, :defrosting)
    if sensors.has(:high_pressure) {
      expect was_running or not is_running
    } else if chart.is_active(pump, :heating) {
      expect is_running or chart.ticks_left(pump, :delayed) is not none
    }
  }
}

test "the demo's coil follows its compressor, and its delay waits out a second of high pressure" {
  expect main() == 0
  printed = Console.print.calls.map(call => call.args.t).join("\n")
  expect printed.contains("-running -heating +idle +delayed\n    -defrosting +clear\n")
  expect printed.contains("restored in [pump, on, duty, heating, coil, clear, compressor, delayed]")
  expect printed.contains("[high_pressure]\n0 seconds pass, with []\n    -delayed +running\n")
}

test "the demo enters its active modes again after restoring" {
  expect main() == 0
  printed = Console.print.calls.map(call => call.args.t).join("\n")
  expect printed.contains(
    "delayed]\n    +pump +on +duty +heating +coil +clear +compressor +delayed\n119 seconds"
  )
}
