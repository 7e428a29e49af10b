// Gives `compile` random descriptions, with and without mistakes.
import modes { Chart, Tree }
import random { Rng }
import ../plain { Condition, Event, Mode, Row, outer_first, problems }
import ./draw { all_modes, pick, random_description, random_length, random_row, set_some_timers }

// Makes a change somewhere in the tree, which may or may not be a mistake.
fn disturb(edit rng: Rng, edit tree: Tree<Mode>) {
  if not tree.children.is_empty() and rng.below(4) > 0 {
    at = rng.below(tree.children.size)
    disturb(edit rng, edit tree.children[at])
    return
  }

  match rng.below(4) {
    0 => tree.mode = pick(edit rng, all_modes)
    1 => tree.kind = if tree.kind == :parallel { :alternatives } else { :parallel }
    2 => tree.timer = none
    else => tree.timer = random_length(edit rng)
  }
}

fn expect_right_verdict(tree: Tree<Mode>, rows: [Row]) {
  expected = problems(tree, rows)
  _ = Chart<Mode, Event, Condition>.compile(tree, rows) catch problem {
    expect expected.has(problem)
    return
  }

  expect expected == []
}

test "compile accepts every sound description, and names a real problem in any other" (seed: u32) {
  var rng = random.new(seed), tree = random_description(edit rng).0
  names = outer_first(tree)
  for _ in 0..8 {
    expect_right_verdict(tree, [random_row(edit rng, names, names)])
  }

  var disturbed = copy tree
  for _ in 0..4 {
    disturb(edit rng, edit disturbed)
    expect_right_verdict(disturbed, [random_row(edit rng, names, names)])
  }

  for _ in 0..4 {
    length = random_length(edit rng)
    set_some_timers(edit rng, edit tree, length)
    expect_right_verdict(tree, [])
  }
}
