// How the ticks are batched makes no difference to a random chart.
import modes { Action, Chart, Conditions, Ticks }
import random
import ../plain { Condition, Event, Mode, outer_first }
import ./draw { random_description, random_facts }

test "any ticks leave a controller with no step waiting, however they're batched or saved" (
  seed: u32,
) {
  var rng = random.new(seed)
  (tree, rows) = random_description(edit rng)
  chart = Chart<Mode, Event, Condition>.compile(tree, rows)
  var whole = chart.start().0, split = chart.start().0

  for _ in 0..20 {
    facts = Conditions.of(random_facts(edit rng))
    batches = List.filled_by(1 + rng.below(4), _ => rng.below(6))
    var steps = List<List<Action<Mode>>>(), split_steps = List<List<Action<Mode>>>()
    chart.advance(edit whole, batches.sum(), facts, step => steps.push(step.list()))
    for batch in batches {
      var ticks: Ticks = batch
      while chart.next_timeout(edit split, edit ticks, facts) is some(step) {
        split_steps.push(step.list())
        split = chart.restore(split.save())
      }
    }

    expect split_steps == steps and split.save() == whole.save()

    var no_ticks: Ticks = 0
    expect chart.next_timeout(edit whole, edit no_ticks, facts) is none
  }
}

test "a shifted timer runs out just when the answer said, and once, however the ticks are batched" (
  seed: u32,
) {
  var rng = random.new(seed)
  (tree, rows) = random_description(edit rng)
  chart = Chart<Mode, Event, Condition>.compile(tree, rows)
  var controller = chart.start().0
  for _ in 0..10 {
    chart.advance(edit controller, rng.below(3), Conditions.of(random_facts(edit rng)), _ => {})
    running = outer_first(tree).filter(mode => chart.ticks_left(controller, mode) is not none)
    mode = rng.choice(running) else return
    answer = chart.shift_timer(edit controller, mode, rng.below(7) - 4) catch :too_long { continue }

    var passed = 0, is_left = false
    while passed <= answer and not is_left {
      facts = Conditions.of(random_facts(edit rng))
      ticks = rng.below(5)
      passed += ticks
      chart.advance(edit controller, ticks, facts, step => {
        if step.has(:exit(mode)) { is_left = true }
      })

      expected = if passed < answer { some(answer - passed) } else { none }
      expect is_left or chart.ticks_left(controller, mode) == expected
    }
  }
}
