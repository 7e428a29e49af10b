// Random charts have to give the same answers as the plain version.
import random { Rng }
import ../plain { Event, Mode, Plain }
import ./draw { all_modes, lengthen_timers, pick, random_description, random_facts, random_length }
import ./pair { Pair }

// Most shifts are of running timers, and many land on or beside a limit.
fn random_shift(edit rng: Rng, plain: Plain) -> (Mode, Int) {
  running = plain.timers.keys()
  mode = pick(edit rng, if running.is_empty() or rng.below(4) == 0 { all_modes } else { running })
  left = plain.timers.get(mode) else 0
  small = rng.below(15) - 7
  large = random_length(edit rng)
  sizes = [small, small, small, -left, 1 - left, large, -large, Int.min_value(), Int.max_value()]
  (mode, pick(edit rng, sizes))
}

// Makes up to two shifts in both versions. Half of the time it makes none.
fn shift_some(edit rng: Rng, edit both: Pair) {
  for _ in 0..pick(edit rng, [0, 0, 1, 2]) {
    (mode, ticks) = random_shift(edit rng, both.plain)
    both.shift_timer(mode, ticks)
  }
}

test "a controller that's saved and restored at every turn agrees with the plain version" (
  seed: u32,
  has_shifts: Bool,
) {
  var rng = random.new(seed)
  (tree, rows) = random_description(edit rng)
  var both = Pair(tree, rows)

  for _ in 0..30 {
    if has_shifts { shift_some(edit rng, edit both) }
    facts = random_facts(edit rng)
    if rng.below(2) == 0 {
      both.send(pick(edit rng, Event.all), facts)
    } else {
      both.advance(pick(edit rng, [0, 1, 1, 2, 3, 9]), facts)
    }

    both.expect_same_restless_mode(facts)
    both.save_and_restore()
    both.expect_same_state()
  }
}

test "events between timeouts agree with the plain version, with timers of any length" (
  seed: u32,
  has_shifts: Bool,
) {
  var rng = random.new(seed)
  var (tree, rows) = random_description(edit rng)
  if rng.below(2) == 0 { lengthen_timers(edit rng, edit tree) }
  var both = Pair(tree, rows)

  for _ in 0..40 {
    if has_shifts { shift_some(edit rng, edit both) }
    facts = random_facts(edit rng)
    if rng.below(2) == 0 {
      both.send(pick(edit rng, Event.all), facts)
    } else {
      soonest = both.plain.timers.values().min() else 0
      ticks = pick(edit rng, [0, 1, max(soonest - 1, 0), soonest, Int.max_value()])
      both.next_timeout(ticks, facts)
    }

    both.save_and_restore()
    both.expect_same_state()
  }
}

test "one long advance gives the same steps as the waits that it adds up" (
  seed: u32,
  has_shifts: Bool,
) {
  var rng = random.new(seed)
  var (tree, rows) = random_description(edit rng)
  lengthen_timers(edit rng, edit tree)
  var both = Pair(tree, rows)

  for _ in 0..10 {
    if has_shifts { shift_some(edit rng, edit both) }
    facts = random_facts(edit rng)
    var expected = both.plain.advance(0, facts), ticks = 0

    // No wait goes past a timeout, since a short timer that restarts could fill a long one.
    for _ in 0..rng.below(6) {
      soonest = both.plain.timers.values().min() else Int.max_value()
      var wait = min(pick(edit rng, [soonest, soonest, soonest / 2]), Int.max_value() - ticks)
      ticks += wait
      while both.plain.next_timeout(edit wait, facts) is some(actions) { expected.push(actions) }
    }

    expect both.advance_controller(ticks, facts) == expected
    both.expect_same_state()
  }
}

test "a live controller that changes charts at every turn agrees with the plain version" (
  seed: u32,
) {
  var rng = random.new(seed)
  (tree, rows) = random_description(edit rng)
  var both = Pair(tree, rows)

  for _ in 0..10 {
    both.change_rows(rng.sample(rows, rows.size / 2))
    facts = random_facts(edit rng)
    both.send(pick(edit rng, Event.all), facts)
    both.advance(2, facts)
    both.expect_same_state()
  }
}
