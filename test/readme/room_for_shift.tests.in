// README.md's way to leave room for a shift. Here `clear` has a timer of 420, and should last 120.
import ./relays { switched }

test "the next defrost begins at tick 720, whether 800 ticks come singly or all at once" {
  var pump = chart.start().0
  chart.advance(edit pump, 180, Conditions.of([]), _ => {})
  expect chart.send(edit pump, :frost, Conditions.of([:cold])).list()
    == [:exit(:clear), :enter(:defrosting)]

  batch = each(1, 800)
  for _ in 0..800 / batch { advance_and_shift(edit pump, batch, Conditions.of([])) }
  expect switched() == ["valve back", "valve reversed"]
  expect chart.ticks_left(pump, :defrosting) == 520
}

// The longest has room for three defrosts.
type Batch = Int where 0 <= it <= 2200

test "clear lasts 120 ticks however it's entered, and however the ticks are batched" (
  history: List<(Batch, Event?, List<Condition>)>,
) {
  var (pump, first_step) = chart.start()
  perform_and_shift(edit pump, first_step)
  expect chart.ticks_left(pump, :clear) == 120

  for (ticks, event, true_ones) in history {
    sensors = Conditions.of(true_ones)
    var singly = copy pump
    earlier = Console.print.calls.size
    advance_and_shift(edit singly, 0, sensors)
    for _ in 0..ticks { advance_and_shift(edit singly, 1, sensors) }
    expected = switched(earlier)

    advance_and_shift(edit pump, ticks, sensors)
    expect switched(earlier + expected.size) == expected and pump.save() == singly.save()

    if event is some(sent) { perform_and_shift(edit pump, chart.send(edit pump, sent, sensors)) }
    if chart.ticks_left(pump, :clear) is some(left) { expect left <= 120 }
  }
}
