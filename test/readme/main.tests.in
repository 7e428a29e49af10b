// Tests of README.md's own code. test/importer.sh runs them beside it, in a user's project.
import acme/modes { Controller, Ticks }

type Cause = time | event(Event) | shift(Mode, Int) | sensor(Condition, Bool)

// A caller that follows README.md, which puts the elapsed ticks first for all but an event.
fn wake(
  edit pump: Controller<Mode>,
  edit sensors: Conditions<Condition>,
  elapsed: Ticks,
  cause: Cause,
) {
  if cause is not :event(_) { chart.advance(edit pump, elapsed, sensors, perform) }
  match cause {
    :time => {}
    :event(event) => perform(chart.send(edit pump, event, sensors))
    :shift(mode, ticks) => _ = chart.shift_timer(edit pump, mode, ticks)
    :sensor(condition, is_true) => sensors.set(condition, is_true)
  }

  chart.advance(edit pump, 0, sensors, perform)
  if cause is :event(_) { chart.advance(edit pump, elapsed, sensors, perform) }
}

// What `perform` has printed, after its first `skipped` lines.
fn switched(skipped: Size = 0) -> List<Text> {
  Console.print.calls[skipped..].map(call => call.args.t)
}

test "an event that wakes the caller leaves the compressor its whole delay" {
  var pump = chart.start().0, sensors = Conditions<Condition>.of([])
  chart.advance(edit pump, 200, sensors, _ => {})

  wake(edit pump, edit sensors, 1000, :event(:satisfied))
  expect switched() == ["compressor off"]
  expect chart.ticks_left(pump, :delayed) == 180 and chart.ticks_left(pump, :clear) == 1500

  var steps = List<List<modes.Action<Mode>>>()
  chart.advance(edit pump, 179, sensors, step => steps.push(step.list()))
  expect steps == []
  chart.advance(edit pump, 1, sensors, step => steps.push(step.list()))
  expect steps == [[], [:exit(:delayed), :enter(:running)]]
}
