// Draws random charts of up to 64 modes, and things to give them, for the tests in this folder.
import modes { Chart, Conditions, Guard, Ticks, Tree, leaf }
import random { Rng }
import ../plain { Condition, Event, Mode, Row, crosses_parts }

pub const all_modes: List<Mode> = List.filled_by(64, number => Mode { number })
const all_conditions: List<Condition> = List.filled_by(64, number => Condition { number })

pub fn pick<T: Copy>(edit rng: Rng, items: [T]) -> T { items[rng.below(items.size)] }

pub fn random_description(edit rng: Rng) -> (Tree<Mode>, List<Row>) {
  size = pick(edit rng, [1, 4, 8, 8, 16, 16, 32, 64])
  names = rng.sample(all_modes, size)
  timed = rng.sample(names, min(size, 16))
  tree = random_tree(edit rng, names, timed)
  var rows = List.filled_by(3 * size, _ => random_row(edit rng, names, timed))
  for _ in 0..pick(edit rng, [0, 0, size, 2 * size]) {
    rows.push(random_automatic_row(edit rng, names, timed))
  }

  (
    tree,
    rows.filter(
      row => (row.on != :timeout or timed.has(row.from)) and not crosses_parts(tree, row)
    ),
  )
}

// Timers are short, so that they often run out together, and few enough to fit side by side.
fn random_tree(edit rng: Rng, names: [Mode], timed: [Mode]) -> Tree<Mode> {
  var tree = leaf(names[0]), rest = names[1..]
  if timed.has(tree.mode) { tree.timer = 1 + rng.below(7) }
  if not rest.is_empty() and rng.below(5) < 3 { tree.kind = :alternatives }
  while not rest.is_empty() {
    size = 1 + rng.below(rest.size)
    tree.children.push(random_tree(edit rng, rest[..size], timed))
    rest = rest[size..]
  }

  rng.shuffle(edit tree.children)
  tree
}

pub fn random_row(edit rng: Rng, names: [Mode], timed: [Mode]) -> Row {
  Row {
    from: pick(edit rng, names),
    on: if rng.below(3) == 0 { :timeout } else { :event(pick(edit rng, Event.all)) },
    to: pick(edit rng, names),
    when: List.filled_by(rng.below(3), _ => random_guard(edit rng, names, timed)),
  }
}

// Each has a guard that its target is inactive, or else nearly every chart would be restless.
fn random_automatic_row(edit rng: Rng, names: [Mode], timed: [Mode]) -> Row {
  row = random_row(edit rng, names, timed)
  Row { ..row, on: :automatic, when: row.when + [:inactive(row.to)] }
}

fn random_guard(edit rng: Rng, names: [Mode], timed: [Mode]) -> Guard<Mode, Condition> {
  match rng.below(5) {
    0 => :holds(pick(edit rng, all_conditions))
    1 => :unless(pick(edit rng, all_conditions))
    2 => :active(pick(edit rng, names))
    3 => :inactive(pick(edit rng, names))
    else => :spent(pick(edit rng, timed))
  }
}

// Tries timers of up to 63 bits, and keeps those that the word has room for.
pub fn lengthen_timers(edit rng: Rng, edit tree: Tree<Mode>) {
  for _ in 0..8 {
    var longer = copy tree
    length = random_length(edit rng)
    set_some_timers(edit rng, edit longer, length)
    _ = Chart<Mode, Event, Condition>.compile(longer, []) catch :timers_too_wide(_) { continue }
    tree = longer
  }
}

// Gives some of the timers one length, so that even long ones can run out together.
pub fn set_some_timers(edit rng: Rng, edit tree: Tree<Mode>, length: Int) {
  if tree.timer is not none and rng.below(4) == 0 { tree.timer = length }
  for edit child in tree.children { set_some_timers(edit rng, edit child, length) }
}

pub fn random_length(edit rng: Rng) -> Int { max(1, Int(rng.next() >> (1 + rng.below(63)))) }

pub fn random_facts(edit rng: Rng) -> List<Condition> { rng.sample(all_conditions, rng.below(65)) }

// Saves a controller after each step.
pub fn random_saves(edit rng: Rng, chart: Chart<Mode, Event, Condition>) -> List<(u64, u64)> {
  var controller = chart.start().0, saves: List<(u64, u64)> = [controller.save()]
  for _ in 0..20 {
    facts = Conditions.of(random_facts(edit rng))
    if rng.below(2) == 0 {
      _ = chart.send(edit controller, pick(edit rng, Event.all), facts)
    } else {
      var ticks: Ticks = pick(edit rng, [1, Int.max_value()])
      _ = chart.next_timeout(edit controller, edit ticks, facts)
    }

    saves.push(controller.save())
  }

  saves
}
