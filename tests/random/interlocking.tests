// Tries README.md's three rules for an interlock between parallel parts, on random charts.
import modes { Chart, Tree }
import random
import ../plain { Condition, Event, Mode, Row, crosses_parts, parent_of }
import ./draw { pick, random_description, random_saves }

// The alternatives that aren't the first in their groups.
fn later_alternatives(tree: Tree<Mode>) -> List<Mode> {
  inner = tree.children.flat_map(later_alternatives)
  if tree.kind == :parallel { inner } else { tree.children[1..].map(child => child.mode) + inner }
}

fn is_within(tree: Tree<Mode>, mode: Mode, group: Mode) -> Bool {
  mode == group or (parent_of(tree, mode) is some(parent) and is_within(tree, parent, group))
}

// Follows README.md. Each way into one of two modes is guarded by its rival being inactive, and is
// dropped if it could be taken in the same step as an earlier way into that rival.
fn interlock(tree: Tree<Mode>, rows: [Row], one: Mode, other: Mode) -> List<Row> {
  var kept = List<Row>()
  for row in rows {
    (mode, rival) = if is_within(tree, row.to, one) { (one, other) } else { (other, one) }
    if not is_within(tree, row.to, mode) {
      kept.push(row)
    } else if row.on == :timeout
        or not kept.any(earlier => earlier.on == row.on and is_within(tree, earlier.to, rival)) {
      kept.push(Row { ..row, when: row.when + [:inactive(rival)] })
    }
  }

  kept
}

test "two interlocked modes in parallel parts are never active together" (seed: u32) {
  var rng = random.new(seed)
  (tree, rows) = random_description(edit rng)
  for _ in 0..8 {
    one = rng.choice(later_alternatives(tree)) else return
    other = pick(edit rng, later_alternatives(tree))
    if not crosses_parts(tree, Row { from: one, on: :automatic, to: other }) { continue }

    // Random rows seldom lead to both, so add some that do.
    var ways_in = List<Row>()
    for mode in [one, other] {
      way = Row {
        from: try parent_of(tree, mode),
        on: :automatic,
        to: mode,
        when: [:inactive(mode)],
      }

      ways_in += rng.sample([way] + Event.all.map(event => Row { ..way, on: :event(event) }), 2)
    }

    chart = Chart<Mode, Event, Condition>.compile(tree, interlock(tree, ways_in + rows, one, other))
    for saved in random_saves(edit rng, chart) {
      controller = chart.restore(saved)
      expect not (chart.is_active(controller, one) and chart.is_active(controller, other))
    }
  }
}
