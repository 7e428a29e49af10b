// README.md's way to leave room for a shift. Here `clear` has a timer of 420, and should last 120.

// A caller that follows README.md, and shifts `clear` down once it has been entered.
fn perform_and_shift(edit pump: Controller<Mode>, step: Step<Mode>) {
  perform(step)
  if step.has(:enter(:clear)) { _ = chart.shift_timer(edit pump, :clear, -300) }
}

fn advance_and_shift(edit pump: Controller<Mode>, ticks: Ticks, sensors: Conditions<Condition>) {
  var was_entered = false
  chart.advance(edit pump, ticks, sensors, step => {
    perform(step)
    if step.has(:enter(:clear)) { was_entered = true }
  })

  if was_entered and chart.is_active(pump, :clear) { _ = chart.shift_timer(edit pump, :clear, -300) }
}

// What `perform` has printed, after its first `skipped` lines.
fn switched(skipped: Size = 0) -> List<Text> {
  Console.print.calls[skipped..].map(call => call.args.t)
}

test "the next defrost begins at tick 720, whether 800 ticks come singly or all at once" {
  var pump = chart.start().0
  chart.advance(edit pump, 180, Conditions.of([]), _ => {})
  expect chart.send(edit pump, :frost, Conditions.of([:cold])).list()
    == [:exit(:clear), :enter(:defrosting)]

  batch = each(1, 800)
  for _ in 0..800 / batch { advance_and_shift(edit pump, batch, Conditions.of([])) }
  expect switched() == ["valve back", "valve reversed"]
  expect chart.ticks_left(pump, :defrosting) == 520
}
