// Pretend equipment follows a random chart's actions, and has to obey the tree's rules.
import modes { Chart, Conditions, Step, Tree }
import random
import ../plain { Condition, Event, Mode, outer_first, parent_of }
import ./draw { pick, random_description, random_facts, random_saves }

// Acts as the caller's equipment, which is switched only by actions. Nothing may be switched on or
// off twice, or be on at any moment while the group around it is off.
fn perform(edit on: Set<Mode>, tree: Tree<Mode>, step: Step<Mode>) {
  expect step.is_empty() == step.list().is_empty()

  var has_entered = false
  for action in step {
    match action {
      :exit(mode) => {
        expect on.has(mode) and not has_entered
        _ = on.swap_remove(mode)
      }
      :enter(mode) => {
        expect not on.has(mode)
        on.add(mode)
        has_entered = true
      }
    }

    if action is :exit(mode) | :enter(mode) and parent_of(tree, mode) is some(parent) {
      expect on.has(parent)
    }
  }
}

fn obeys(tree: Tree<Mode>, on: Set<Mode>) -> Bool {
  wanted = if not on.has(tree.mode) {
    0
  } else if tree.kind == :alternatives {
    1
  } else {
    tree.children.size
  }

  tree.children.count(child => on.has(child.mode)) == wanted
    and tree.children.all(child => obeys(child, on))
}

test "equipment that follows the actions has exactly one of each active group's alternatives on" (
  seed: u32,
) {
  var rng = random.new(seed), on = Set<Mode>()
  (tree, rows) = random_description(edit rng)
  chart = Chart<Mode, Event, Condition>.compile(tree, rows)
  var controller = chart.start().0
  perform(edit on, tree, chart.start().1)

  for _ in 0..20 {
    facts = Conditions.of(random_facts(edit rng))
    perform(edit on, tree, chart.send(edit controller, pick(edit rng, Event.all), facts))
    chart.advance(edit controller, rng.below(3), facts, step => perform(edit on, tree, step))
    expect on.has(tree.mode) and obeys(tree, on)
    expect outer_first(tree).all(mode => on.has(mode) == chart.is_active(controller, mode))
  }
}

test "equipment matches its controller again after a power cut between any two steps" (seed: u32) {
  var rng = random.new(seed)
  (tree, rows) = random_description(edit rng)
  chart = Chart<Mode, Event, Condition>.compile(tree, rows)
  for saved in random_saves(edit rng, chart) {
    var controller = chart.restore(saved), on = Set<Mode>()
    perform(edit on, tree, chart.entries(controller))
    facts = Conditions.of(random_facts(edit rng))
    chart.advance(edit controller, 0, facts, step => perform(edit on, tree, step))
    expect outer_first(tree).all(mode => on.has(mode) == chart.is_active(controller, mode))
  }
}
