// Random charts have to give the same answers as the plain version.
import modes { Action, Chart, Conditions, Controller, Ticks }
import random { Rng }
import ../plain { Condition, Event, Mode, Plain, outer_first }
import ./draw { all_modes, lengthen_timers, pick, random_description, random_facts, random_length }

// Most shifts are of running timers, and many land on or beside a limit.
fn random_shift(edit rng: Rng, plain: Plain) -> (Mode, Int) {
  running = plain.timers.keys()
  mode = pick(edit rng, if running.is_empty() or rng.below(4) == 0 { all_modes } else { running })
  left = plain.timers.get(mode) else 0
  small = rng.below(15) - 7
  large = random_length(edit rng)
  sizes = [small, small, small, -left, 1 - left, large, -large, Int.min_value(), Int.max_value()]
  (mode, pick(edit rng, sizes))
}

// Makes up to two shifts in both versions. Half of the time it makes none.
fn shift_some(
  edit rng: Rng,
  chart: Chart<Mode, Event, Condition>,
  edit controller: Controller<Mode>,
  edit plain: Plain,
) {
  for _ in 0..pick(edit rng, [0, 0, 1, 2]) {
    (mode, ticks) = random_shift(edit rng, plain)
    before = controller.save()
    left = chart.shift_timer(edit controller, mode, ticks) catch refusal {
      expect controller.save() == before
      _ = plain.shift_timer(mode, ticks) catch expected {
        expect refusal == expected
        continue
      }

      panic("the plain version made a shift that was refused")
    }

    expect left == plain.shift_timer(mode, ticks)
    expect_agreement(chart, chart.restore(controller.save()), plain)
  }
}

fn expect_agreement(
  chart: Chart<Mode, Event, Condition>,
  controller: Controller<Mode>,
  plain: Plain,
) {
  expect chart.entries(controller).list() == plain.entries()
  expect chart.ticks_until_timeout(controller) == plain.timers.values().min()
  for mode in outer_first(plain.tree) {
    expect chart.is_active(controller, mode) == plain.active.has(mode)
    expect chart.ticks_left(controller, mode) == plain.timers.get(mode)
  }
}

test "a controller that's saved and restored at every turn agrees with the plain version" (
  seed: u32,
  has_shifts: Bool,
) {
  var rng = random.new(seed)
  (tree, rows) = random_description(edit rng)
  chart = Chart<Mode, Event, Condition>.compile(tree, rows)
  var plain = Plain { tree, rows }, controller = chart.start().0
  expect chart.start().1.list() == plain.start()

  for _ in 0..30 {
    if has_shifts { shift_some(edit rng, chart, edit controller, edit plain) }
    facts = random_facts(edit rng)
    if rng.below(2) == 0 {
      event = pick(edit rng, Event.all)
      expect chart.send(edit controller, event, Conditions.of(facts)).list()
        == plain.send(event, facts)
    } else {
      var steps = List<List<Action<Mode>>>()
      ticks = pick(edit rng, [0, 1, 1, 2, 3, 9])
      chart.advance(edit controller, ticks, Conditions.of(facts), step => steps.push(step.list()))
      expect steps == plain.advance(ticks, facts)
    }

    expect chart.restless_mode(controller, Conditions.of(facts)) == plain.restless_mode(facts)
    controller = chart.restore(controller.save())
    expect_agreement(chart, controller, plain)
  }
}

test "events between timeouts agree with the plain version, with timers of any length" (
  seed: u32,
  has_shifts: Bool,
) {
  var rng = random.new(seed)
  var (tree, rows) = random_description(edit rng)
  if rng.below(2) == 0 { lengthen_timers(edit rng, edit tree) }
  chart = Chart<Mode, Event, Condition>.compile(tree, rows)
  var plain = Plain { tree, rows }, controller = chart.start().0
  _ = plain.start()

  for _ in 0..40 {
    if has_shifts { shift_some(edit rng, chart, edit controller, edit plain) }
    facts = random_facts(edit rng)
    if rng.below(2) == 0 {
      event = pick(edit rng, Event.all)
      expect chart.send(edit controller, event, Conditions.of(facts)).list()
        == plain.send(event, facts)
    } else {
      soonest = plain.timers.values().min() else 0
      var ticks: Ticks = pick(edit rng, [0, 1, max(soonest - 1, 0), soonest, Int.max_value()])
      var plain_ticks: Int = ticks
      step = chart.next_timeout(edit controller, edit ticks, Conditions.of(facts))
      expect step.map(each => each.list()) == plain.next_timeout(edit plain_ticks, facts)
      expect ticks == plain_ticks
    }

    controller = chart.restore(controller.save())
    expect_agreement(chart, controller, plain)
  }
}

test "one long advance gives the same steps as the waits that it adds up" (
  seed: u32,
  has_shifts: Bool,
) {
  var rng = random.new(seed)
  var (tree, rows) = random_description(edit rng)
  lengthen_timers(edit rng, edit tree)
  chart = Chart<Mode, Event, Condition>.compile(tree, rows)
  var plain = Plain { tree, rows }, controller = chart.start().0
  _ = plain.start()

  for _ in 0..10 {
    if has_shifts { shift_some(edit rng, chart, edit controller, edit plain) }
    facts = random_facts(edit rng)
    var steps = List<List<Action<Mode>>>(), expected = plain.advance(0, facts), ticks = 0

    // No wait goes past a timeout, since a short timer that restarts could fill a long one.
    for _ in 0..rng.below(6) {
      soonest = plain.timers.values().min() else Int.max_value()
      var wait = min(pick(edit rng, [soonest, soonest, soonest / 2]), Int.max_value() - ticks)
      ticks += wait
      while plain.next_timeout(edit wait, facts) is some(actions) { expected.push(actions) }
    }

    chart.advance(edit controller, ticks, Conditions.of(facts), step => steps.push(step.list()))
    expect steps == expected
    expect_agreement(chart, controller, plain)
  }
}

test "a live controller that changes charts at every turn agrees with the plain version" (
  seed: u32,
) {
  var rng = random.new(seed)
  (tree, rows) = random_description(edit rng)
  var plain = Plain { tree, rows }
  var controller = Chart<Mode, Event, Condition>.compile(tree, rows).start().0
  _ = plain.start()

  for _ in 0..10 {
    plain.rows = rng.sample(rows, rows.size / 2)
    chart = Chart<Mode, Event, Condition>.compile(tree, plain.rows)
    facts = random_facts(edit rng)
    event = pick(edit rng, Event.all)
    expect chart.send(edit controller, event, Conditions.of(facts)).list()
      == plain.send(event, facts)

    var steps = List<List<Action<Mode>>>()
    chart.advance(edit controller, 2, Conditions.of(facts), step => steps.push(step.list()))
    expect steps == plain.advance(2, facts)
    expect_agreement(chart, controller, plain)
  }
}
