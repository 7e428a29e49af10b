type Happening = event(Event) | seconds(u8)

test "whatever happens, the compressor never starts without three minutes of rest" (
  history: List<(Happening, List<Condition>)>,
) {
  var pump = chart.start().0, rested = 0
  for (happening, sensors) in history {
    was_running = chart.is_active(pump, :running)
    match happening {
      :event(event) => _ = chart.send(edit pump, event, Conditions.of(sensors))
      :seconds(seconds) => {
        chart.advance(edit pump, seconds, Conditions.of(sensors), _ => {})
        rested += seconds
      }
    }

    if chart.is_active(pump, :running) {
      expect was_running or rested >= 180
      rested = 0
    }
  }
}

test "the demo's pump is heating, defrosting and waiting out the delay at once" {
  expect main() == 0
  lines = Console.print.calls.map(call => call.args.t)
  expect lines.has("restored in [pump, on, duty, heating, coil, defrosting, compressor, delayed]")
}
