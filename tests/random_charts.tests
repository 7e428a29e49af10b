// Runs random charts of up to 64 modes, against the plain version and against the rules themselves.
import modes { Action, Chart, Conditions, Controller, Guard, Step, Ticks, Tree, leaf }
import random { Rng }
import ./plain {
  Condition, Event, Mode, Plain, Row, always_times_out, crosses_parts, holds, outer_first, problems,
}

const all_modes: List<Mode> = List.filled_by(64, number => Mode { number })
const all_conditions: List<Condition> = List.filled_by(64, number => Condition { number })

// Timers are short, so that they often run out together, and few enough to fit side by side.
fn random_tree(edit rng: Rng, names: [Mode], timed: [Mode]) -> Tree<Mode> {
  var tree = leaf(names[0]), rest = names[1..]
  if timed.has(tree.mode) { tree.timer = 1 + rng.below(7) }
  if not rest.is_empty() and rng.below(5) < 3 { tree.kind = :alternatives }
  while not rest.is_empty() {
    size = 1 + rng.below(rest.size)
    tree.children.push(random_tree(edit rng, rest[..size], timed))
    rest = rest[size..]
  }

  rng.shuffle(edit tree.children)
  tree
}

fn pick<T: Copy>(edit rng: Rng, items: [T]) -> T { items[rng.below(items.size)] }

fn random_guard(edit rng: Rng, names: [Mode], timed: [Mode]) -> Guard<Mode, Condition> {
  match rng.below(5) {
    0 => :holds(pick(edit rng, all_conditions))
    1 => :unless(pick(edit rng, all_conditions))
    2 => :active(pick(edit rng, names))
    3 => :inactive(pick(edit rng, names))
    else => :spent(pick(edit rng, timed))
  }
}

fn random_facts(edit rng: Rng) -> List<Condition> { rng.sample(all_conditions, rng.below(65)) }

fn random_row(edit rng: Rng, names: [Mode], timed: [Mode]) -> Row {
  Row {
    from: pick(edit rng, names),
    on: if rng.below(3) == 0 { :timeout } else { :event(pick(edit rng, Event.all)) },
    to: pick(edit rng, names),
    when: List.filled_by(rng.below(3), _ => random_guard(edit rng, names, timed)),
  }
}

// Each has a guard that its target is inactive, or else nearly every chart would be restless.
fn random_automatic_row(edit rng: Rng, names: [Mode], timed: [Mode]) -> Row {
  row = random_row(edit rng, names, timed)
  Row { ..row, on: :automatic, when: row.when + [:inactive(row.to)] }
}

fn random_description(edit rng: Rng) -> (Tree<Mode>, List<Row>) {
  size = pick(edit rng, [1, 4, 8, 8, 16, 16, 32, 64])
  names = rng.sample(all_modes, size)
  timed = rng.sample(names, min(size, 16))
  tree = random_tree(edit rng, names, timed)
  var rows = List.filled_by(3 * size, _ => random_row(edit rng, names, timed))
  for _ in 0..pick(edit rng, [0, 0, size, 2 * size]) {
    rows.push(random_automatic_row(edit rng, names, timed))
  }

  (
    tree,
    rows.filter(
      row => (row.on != :timeout or timed.has(row.from)) and not crosses_parts(tree, row)
    ),
  )
}

test "a controller that's saved and restored at every turn agrees with the plain version" (
  seed: u32,
  has_shifts: Bool,
) {
  var rng = random.new(seed)
  (tree, rows) = random_description(edit rng)
  chart = Chart<Mode, Event, Condition>.compile(tree, rows)
  var plain = Plain { tree, rows }, controller = chart.start().0
  expect chart.start().1.list() == plain.start()

  for _ in 0..30 {
    if has_shifts { shift_some(edit rng, chart, edit controller, edit plain) }
    facts = random_facts(edit rng)
    if rng.below(2) == 0 {
      event = pick(edit rng, Event.all)
      expect chart.send(edit controller, event, Conditions.of(facts)).list()
        == plain.send(event, facts)
    } else {
      var steps = List<List<Action<Mode>>>()
      ticks = pick(edit rng, [0, 1, 1, 2, 3, 9])
      chart.advance(edit controller, ticks, Conditions.of(facts), step => steps.push(step.list()))
      expect steps == plain.advance(ticks, facts)
    }

    expect chart.restless_mode(controller, Conditions.of(facts)) == plain.restless_mode(facts)
    controller = chart.restore(controller.save())
    expect_agreement(chart, controller, plain)
  }
}

// Most shifts are of running timers, and many land on or beside a limit.
fn random_shift(edit rng: Rng, plain: Plain) -> (Mode, Int) {
  running = plain.timers.keys()
  mode = pick(edit rng, if running.is_empty() or rng.below(4) == 0 { all_modes } else { running })
  left = plain.timers.get(mode) else 0
  small = rng.below(15) - 7
  large = random_length(edit rng)
  sizes = [small, small, small, -left, 1 - left, large, -large, Int.min_value(), Int.max_value()]
  (mode, pick(edit rng, sizes))
}

// Makes up to two shifts in both versions. Half of the time it makes none.
fn shift_some(
  edit rng: Rng,
  chart: Chart<Mode, Event, Condition>,
  edit controller: Controller<Mode>,
  edit plain: Plain,
) {
  for _ in 0..pick(edit rng, [0, 0, 1, 2]) {
    (mode, ticks) = random_shift(edit rng, plain)
    before = controller.save()
    left = chart.shift_timer(edit controller, mode, ticks) catch refusal {
      expect controller.save() == before
      _ = plain.shift_timer(mode, ticks) catch expected {
        expect refusal == expected
        continue
      }

      panic("the plain version made a shift that was refused")
    }

    expect left == plain.shift_timer(mode, ticks)
    expect_agreement(chart, chart.restore(controller.save()), plain)
  }
}

fn expect_agreement(
  chart: Chart<Mode, Event, Condition>,
  controller: Controller<Mode>,
  plain: Plain,
) {
  expect chart.entries(controller).list() == plain.entries()
  expect chart.ticks_until_timeout(controller) == plain.timers.values().min()
  for mode in outer_first(plain.tree) {
    expect chart.is_active(controller, mode) == plain.active.has(mode)
    expect chart.ticks_left(controller, mode) == plain.timers.get(mode)
  }
}

// Gives some of the timers one length, so that even long ones can run out together.
fn set_some_timers(edit rng: Rng, edit tree: Tree<Mode>, length: Int) {
  if tree.timer is not none and rng.below(4) == 0 { tree.timer = length }
  for edit child in tree.children { set_some_timers(edit rng, edit child, length) }
}

fn random_length(edit rng: Rng) -> Int { max(1, Int(rng.next() >> (1 + rng.below(63)))) }

// Tries timers of up to 63 bits, and keeps those that the word has room for.
fn lengthen_timers(edit rng: Rng, edit tree: Tree<Mode>) {
  for _ in 0..8 {
    var longer = copy tree
    length = random_length(edit rng)
    set_some_timers(edit rng, edit longer, length)
    _ = Chart<Mode, Event, Condition>.compile(longer, []) catch :timers_too_wide(_) { continue }
    tree = longer
  }
}

test "events between timeouts agree with the plain version, with timers of any length" (
  seed: u32,
  has_shifts: Bool,
) {
  var rng = random.new(seed)
  var (tree, rows) = random_description(edit rng)
  if rng.below(2) == 0 { lengthen_timers(edit rng, edit tree) }
  chart = Chart<Mode, Event, Condition>.compile(tree, rows)
  var plain = Plain { tree, rows }, controller = chart.start().0
  _ = plain.start()

  for _ in 0..40 {
    if has_shifts { shift_some(edit rng, chart, edit controller, edit plain) }
    facts = random_facts(edit rng)
    if rng.below(2) == 0 {
      event = pick(edit rng, Event.all)
      expect chart.send(edit controller, event, Conditions.of(facts)).list()
        == plain.send(event, facts)
    } else {
      soonest = plain.timers.values().min() else 0
      var ticks: Ticks = pick(edit rng, [0, 1, max(soonest - 1, 0), soonest, Int.max_value()])
      var plain_ticks: Int = ticks
      step = chart.next_timeout(edit controller, edit ticks, Conditions.of(facts))
      expect step.map(each => each.list()) == plain.next_timeout(edit plain_ticks, facts)
      expect ticks == plain_ticks
    }

    controller = chart.restore(controller.save())
    expect_agreement(chart, controller, plain)
  }
}

test "one long advance gives the same steps as the waits that it adds up" (
  seed: u32,
  has_shifts: Bool,
) {
  var rng = random.new(seed)
  var (tree, rows) = random_description(edit rng)
  lengthen_timers(edit rng, edit tree)
  chart = Chart<Mode, Event, Condition>.compile(tree, rows)
  var plain = Plain { tree, rows }, controller = chart.start().0
  _ = plain.start()

  for _ in 0..10 {
    if has_shifts { shift_some(edit rng, chart, edit controller, edit plain) }
    facts = random_facts(edit rng)
    var steps = List<List<Action<Mode>>>(), expected = plain.advance(0, facts), ticks = 0

    // No wait goes past a timeout, since a short timer that restarts could fill a long one.
    for _ in 0..rng.below(6) {
      soonest = plain.timers.values().min() else Int.max_value()
      var wait = min(pick(edit rng, [soonest, soonest, soonest / 2]), Int.max_value() - ticks)
      ticks += wait
      while plain.next_timeout(edit wait, facts) is some(actions) { expected.push(actions) }
    }

    chart.advance(edit controller, ticks, Conditions.of(facts), step => steps.push(step.list()))
    expect steps == expected
    expect_agreement(chart, controller, plain)
  }
}

test "any ticks leave a controller with no step waiting, however they're batched or saved" (
  seed: u32,
) {
  var rng = random.new(seed)
  (tree, rows) = random_description(edit rng)
  chart = Chart<Mode, Event, Condition>.compile(tree, rows)
  var whole = chart.start().0, split = chart.start().0

  for _ in 0..20 {
    facts = Conditions.of(random_facts(edit rng))
    batches = List.filled_by(1 + rng.below(4), _ => rng.below(6))
    var steps = List<List<Action<Mode>>>(), split_steps = List<List<Action<Mode>>>()
    chart.advance(edit whole, batches.sum(), facts, step => steps.push(step.list()))
    for batch in batches {
      var ticks: Ticks = batch
      while chart.next_timeout(edit split, edit ticks, facts) is some(step) {
        split_steps.push(step.list())
        split = chart.restore(split.save())
      }
    }

    expect split_steps == steps and split.save() == whole.save()

    var no_ticks: Ticks = 0
    expect chart.next_timeout(edit whole, edit no_ticks, facts) is none
  }
}

test "a shifted timer runs out just when the answer said, and once, however the ticks are batched" (
  seed: u32,
) {
  var rng = random.new(seed)
  (tree, rows) = random_description(edit rng)
  chart = Chart<Mode, Event, Condition>.compile(tree, rows)
  var controller = chart.start().0
  for _ in 0..10 {
    chart.advance(edit controller, rng.below(3), Conditions.of(random_facts(edit rng)), _ => {})
    running = outer_first(tree).filter(mode => chart.ticks_left(controller, mode) is not none)
    mode = rng.choice(running) else return
    answer = chart.shift_timer(edit controller, mode, rng.below(7) - 4) catch :too_long { continue }

    var passed = 0, is_left = false
    while passed <= answer and not is_left {
      facts = Conditions.of(random_facts(edit rng))
      ticks = rng.below(5)
      passed += ticks
      chart.advance(edit controller, ticks, facts, step => {
        if step.has(:exit(mode)) { is_left = true }
      })

      expected = if passed < answer { some(answer - passed) } else { none }
      expect is_left or chart.ticks_left(controller, mode) == expected
    }
  }
}

test "a live controller that changes charts at every turn agrees with the plain version" (
  seed: u32,
) {
  var rng = random.new(seed)
  (tree, rows) = random_description(edit rng)
  var plain = Plain { tree, rows }
  var controller = Chart<Mode, Event, Condition>.compile(tree, rows).start().0
  _ = plain.start()

  for _ in 0..10 {
    plain.rows = rng.sample(rows, rows.size / 2)
    chart = Chart<Mode, Event, Condition>.compile(tree, plain.rows)
    facts = random_facts(edit rng)
    event = pick(edit rng, Event.all)
    expect chart.send(edit controller, event, Conditions.of(facts)).list()
      == plain.send(event, facts)

    var steps = List<List<Action<Mode>>>()
    chart.advance(edit controller, 2, Conditions.of(facts), step => steps.push(step.list()))
    expect steps == plain.advance(2, facts)
    expect_agreement(chart, controller, plain)
  }
}

// Saves a controller after each step.
fn random_saves(edit rng: Rng, chart: Chart<Mode, Event, Condition>) -> List<(u64, u64)> {
  var controller = chart.start().0, saves: List<(u64, u64)> = [controller.save()]
  for _ in 0..20 {
    facts = Conditions.of(random_facts(edit rng))
    if rng.below(2) == 0 {
      _ = chart.send(edit controller, pick(edit rng, Event.all), facts)
    } else {
      var ticks: Ticks = pick(edit rng, [1, Int.max_value()])
      _ = chart.next_timeout(edit controller, edit ticks, facts)
    }

    saves.push(controller.save())
  }

  saves
}

test "torn and old saves are refused just when they break the tree's rules or have lost a timer" (
  seed: u32,
) {
  var rng = random.new(seed)
  var (tree, rows) = random_description(edit rng)
  if rng.below(2) == 0 { lengthen_timers(edit rng, edit tree) }
  chart = Chart<Mode, Event, Condition>.compile(tree, rows)
  older = Chart<Mode, Event, Condition>.compile(tree, rng.sample(rows, rows.size / 2))
  saves = random_saves(edit rng, chart) + random_saves(edit rng, older)
  limited = outer_first(tree).filter(mode => always_times_out(tree, rows, mode))

  // A chart with no transitions judges words by the tree alone.
  bare = Chart<Mode, Event, Condition>.compile(tree, [])
  for (active, timers) in saves {
    stale = pick(edit rng, saves).1
    words = (active, pick(edit rng, [timers, stale, 0]))
    controller = bare.restore(words) catch _ {
      expect chart.restore(words) fails :impossible_timers
      continue
    }

    is_lost = limited.any(mode => {
      bare.is_active(controller, mode) and bare.ticks_left(controller, mode) is none
    })

    if is_lost {
      expect chart.restore(words) fails :impossible_timers
    } else {
      expect chart.restore(words).save() == words
    }
  }
}

// Makes a change somewhere in the tree, which may or may not be a mistake.
fn disturb(edit rng: Rng, edit tree: Tree<Mode>) {
  if not tree.children.is_empty() and rng.below(4) > 0 {
    at = rng.below(tree.children.size)
    disturb(edit rng, edit tree.children[at])
    return
  }

  match rng.below(4) {
    0 => tree.mode = pick(edit rng, all_modes)
    1 => tree.kind = if tree.kind == :parallel { :alternatives } else { :parallel }
    2 => tree.timer = none
    else => tree.timer = random_length(edit rng)
  }
}

fn expect_right_verdict(tree: Tree<Mode>, rows: [Row]) {
  expected = problems(tree, rows)
  _ = Chart<Mode, Event, Condition>.compile(tree, rows) catch problem {
    expect expected.has(problem)
    return
  }

  expect expected == []
}

test "compile accepts every sound description, and names a real problem in any other" (seed: u32) {
  var rng = random.new(seed), tree = random_description(edit rng).0
  names = outer_first(tree)
  for _ in 0..8 {
    expect_right_verdict(tree, [random_row(edit rng, names, names)])
  }

  var disturbed = copy tree
  for _ in 0..4 {
    disturb(edit rng, edit disturbed)
    expect_right_verdict(disturbed, [random_row(edit rng, names, names)])
  }

  for _ in 0..4 {
    length = random_length(edit rng)
    set_some_timers(edit rng, edit tree, length)
    expect_right_verdict(tree, [])
  }
}

fn parent_of(tree: Tree<Mode>, mode: Mode) -> Mode? {
  child = try tree.children.first_where(each => holds(each, mode))
  parent_of(child, mode) else tree.mode
}

// Acts as the caller's equipment, which is switched only by actions. Nothing may be switched on or
// off twice, or be on at any moment while the group around it is off.
fn perform(edit on: Set<Mode>, tree: Tree<Mode>, step: Step<Mode>) {
  expect step.is_empty() == step.list().is_empty()

  var has_entered = false
  for action in step {
    match action {
      :exit(mode) => {
        expect on.has(mode) and not has_entered
        _ = on.swap_remove(mode)
      }
      :enter(mode) => {
        expect not on.has(mode)
        on.add(mode)
        has_entered = true
      }
    }

    if action is :exit(mode) | :enter(mode) and parent_of(tree, mode) is some(parent) {
      expect on.has(parent)
    }
  }
}

fn obeys(tree: Tree<Mode>, on: Set<Mode>) -> Bool {
  wanted = if not on.has(tree.mode) {
    0
  } else if tree.kind == :alternatives {
    1
  } else {
    tree.children.size
  }

  tree.children.count(child => on.has(child.mode)) == wanted
    and tree.children.all(child => obeys(child, on))
}

test "equipment that follows the actions has exactly one of each active group's alternatives on" (
  seed: u32,
) {
  var rng = random.new(seed), on = Set<Mode>()
  (tree, rows) = random_description(edit rng)
  chart = Chart<Mode, Event, Condition>.compile(tree, rows)
  var controller = chart.start().0
  perform(edit on, tree, chart.start().1)

  for _ in 0..20 {
    facts = Conditions.of(random_facts(edit rng))
    perform(edit on, tree, chart.send(edit controller, pick(edit rng, Event.all), facts))
    chart.advance(edit controller, rng.below(3), facts, step => perform(edit on, tree, step))
    expect on.has(tree.mode) and obeys(tree, on)
    expect outer_first(tree).all(mode => on.has(mode) == chart.is_active(controller, mode))
  }
}

test "equipment matches its controller again after a power cut between any two steps" (seed: u32) {
  var rng = random.new(seed)
  (tree, rows) = random_description(edit rng)
  chart = Chart<Mode, Event, Condition>.compile(tree, rows)
  for saved in random_saves(edit rng, chart) {
    var controller = chart.restore(saved), on = Set<Mode>()
    perform(edit on, tree, chart.entries(controller))
    facts = Conditions.of(random_facts(edit rng))
    chart.advance(edit controller, 0, facts, step => perform(edit on, tree, step))
    expect outer_first(tree).all(mode => on.has(mode) == chart.is_active(controller, mode))
  }
}

// The alternatives that aren't the first in their groups.
fn later_alternatives(tree: Tree<Mode>) -> List<Mode> {
  inner = tree.children.flat_map(later_alternatives)
  if tree.kind == :parallel { inner } else { tree.children[1..].map(child => child.mode) + inner }
}

fn is_within(tree: Tree<Mode>, mode: Mode, group: Mode) -> Bool {
  mode == group or (parent_of(tree, mode) is some(parent) and is_within(tree, parent, group))
}

// Follows README.md. Each way into one of two modes is guarded by its rival being inactive, and is
// dropped if it could be taken in the same step as an earlier way into that rival.
fn interlock(tree: Tree<Mode>, rows: [Row], one: Mode, other: Mode) -> List<Row> {
  var kept = List<Row>()
  for row in rows {
    (mode, rival) = if is_within(tree, row.to, one) { (one, other) } else { (other, one) }
    if not is_within(tree, row.to, mode) {
      kept.push(row)
    } else if row.on == :timeout
        or not kept.any(earlier => earlier.on == row.on and is_within(tree, earlier.to, rival)) {
      kept.push(Row { ..row, when: row.when + [:inactive(rival)] })
    }
  }

  kept
}

test "two interlocked modes in parallel parts are never active together" (seed: u32) {
  var rng = random.new(seed)
  (tree, rows) = random_description(edit rng)
  for _ in 0..8 {
    one = rng.choice(later_alternatives(tree)) else return
    other = pick(edit rng, later_alternatives(tree))
    if not crosses_parts(tree, Row { from: one, on: :automatic, to: other }) { continue }

    // Random rows seldom lead to both, so add some that do.
    var ways_in = List<Row>()
    for mode in [one, other] {
      way = Row {
        from: try parent_of(tree, mode),
        on: :automatic,
        to: mode,
        when: [:inactive(mode)],
      }

      ways_in += rng.sample([way] + Event.all.map(event => Row { ..way, on: :event(event) }), 2)
    }

    chart = Chart<Mode, Event, Condition>.compile(tree, interlock(tree, ways_in + rows, one, other))
    for saved in random_saves(edit rng, chart) {
      controller = chart.restore(saved)
      expect not (chart.is_active(controller, one) and chart.is_active(controller, other))
    }
  }
}
