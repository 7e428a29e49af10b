// Runs random charts of up to 64 modes, against the plain version and against the rules themselves.
import modes { Action, Chart, Conditions, Guard, Step, Tree, leaf }
import random { Rng }
import ./plain { Condition, Event, Mode, Plain, Row, holds, outer_first }

// Timers are short, so that they often run out together, and few enough to fit side by side.
fn random_tree(edit rng: Rng, names: [Mode], timed: [Mode]) -> Tree<Mode> {
  var tree = leaf(names[0]), rest = names[1..]
  if timed.has(tree.mode) { tree.timer = 1 + rng.below(7) }
  if not rest.is_empty() and rng.below(5) < 3 { tree.kind = :alternatives }
  while not rest.is_empty() {
    size = 1 + rng.below(rest.size)
    tree.children.push(random_tree(edit rng, rest[..size], timed))
    rest = rest[size..]
  }

  rng.shuffle(edit tree.children)
  tree
}

fn pick<T: Copy>(edit rng: Rng, items: [T]) -> T { items[rng.below(items.size)] }

fn random_guard(edit rng: Rng, names: [Mode]) -> Guard<Mode, Condition> {
  match rng.below(4) {
    0 => :holds(pick(edit rng, Condition.all))
    1 => :unless(pick(edit rng, Condition.all))
    2 => :active(pick(edit rng, names))
    else => :inactive(pick(edit rng, names))
  }
}

fn crosses_parts(tree: Tree<Mode>, row: Row) -> Bool {
  if tree.mode == row.from or tree.mode == row.to { return false }
  inner = tree.children.first_where(child => holds(child, row.from) and holds(child, row.to))
  if inner is some(child) { crosses_parts(child, row) } else { tree.kind == :parallel }
}

fn random_description(edit rng: Rng) -> (Tree<Mode>, List<Row>) {
  size = pick(edit rng, [1, 4, 8, 8, 16, 16, 32, 64])
  names = rng.sample(List.filled_by(64, number => Mode { number }), size)
  timed = rng.sample(names, min(size, 16))
  tree = random_tree(edit rng, names, timed)
  rows = List.filled_by(3 * size, _ => Row {
    from: pick(edit rng, names),
    on: if rng.below(3) == 0 { :timeout } else { :event(pick(edit rng, Event.all)) },
    to: pick(edit rng, names),
    when: List.filled_by(rng.below(3), _ => random_guard(edit rng, names)),
  })

  (
    tree,
    rows.filter(
      row => (row.on != :timeout or timed.has(row.from)) and not crosses_parts(tree, row)
    ),
  )
}

test "a controller that's saved and restored at every turn agrees with the plain version" (
  seed: u32,
) {
  var rng = random.new(seed)
  (tree, rows) = random_description(edit rng)
  chart = Chart<Mode, Event, Condition>.compile(tree, rows)
  var plain = Plain { tree, rows }, controller = chart.start().0
  expect chart.start().1.list() == plain.start()

  for _ in 0..30 {
    facts = rng.sample(Condition.all, rng.below(3))
    if rng.below(2) == 0 {
      event = pick(edit rng, Event.all)
      expect chart.send(edit controller, event, Conditions.of(facts)).list()
        == plain.send(event, facts)
    } else {
      var steps = List<List<Action<Mode>>>(), expected = List<List<Action<Mode>>>()
      ticks = pick(edit rng, [0, 1, 1, 2, 3, 9])
      chart.advance(edit controller, ticks, Conditions.of(facts), step => steps.push(step.list()))
      for _ in 0..ticks { expected += plain.tick(facts) }
      expect steps == expected
    }

    controller = chart.restore(controller.save())
    expect chart.ticks_until_timeout(controller) == plain.timers.values().min()
    for mode in outer_first(tree) {
      expect chart.is_active(controller, mode) == plain.active.has(mode)
      expect chart.ticks_left(controller, mode) == plain.timers.get(mode)
    }
  }
}

fn parent_of(tree: Tree<Mode>, mode: Mode) -> Mode? {
  child = try tree.children.first_where(each => holds(each, mode))
  parent_of(child, mode) else tree.mode
}

// Acts as the caller's equipment, which is switched only by actions. Nothing may be switched on or
// off twice, or be on at any moment while the group around it is off.
fn perform(edit on: Set<Mode>, tree: Tree<Mode>, step: Step<Mode>) {
  var has_entered = false
  for action in step {
    match action {
      :exit(mode) => {
        expect on.has(mode) and not has_entered
        _ = on.swap_remove(mode)
      }
      :enter(mode) => {
        expect not on.has(mode)
        on.add(mode)
        has_entered = true
      }
    }

    if action is :exit(mode) | :enter(mode) and parent_of(tree, mode) is some(parent) {
      expect on.has(parent)
    }
  }
}

fn obeys(tree: Tree<Mode>, on: Set<Mode>) -> Bool {
  wanted = if not on.has(tree.mode) {
    0
  } else if tree.kind == :alternatives {
    1
  } else {
    tree.children.size
  }

  tree.children.count(child => on.has(child.mode)) == wanted
    and tree.children.all(child => obeys(child, on))
}

test "equipment that follows the actions has exactly one of each active group's alternatives on" (
  seed: u32,
) {
  var rng = random.new(seed), on = Set<Mode>()
  (tree, rows) = random_description(edit rng)
  chart = Chart<Mode, Event, Condition>.compile(tree, rows)
  var controller = chart.start().0
  perform(edit on, tree, chart.start().1)

  for _ in 0..20 {
    facts = Conditions.of(rng.sample(Condition.all, rng.below(3)))
    perform(edit on, tree, chart.send(edit controller, pick(edit rng, Event.all), facts))
    chart.advance(edit controller, rng.below(3), facts, step => perform(edit on, tree, step))
    expect on.has(tree.mode) and obeys(tree, on)
    expect outer_first(tree).all(mode => on.has(mode) == chart.is_active(controller, mode))
  }
}
