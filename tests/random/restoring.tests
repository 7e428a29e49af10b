// Gives `restore` words that a random chart may never have saved.
import modes { Chart }
import random
import ../plain { Condition, Event, Mode, always_times_out, outer_first }
import ./draw { lengthen_timers, pick, random_description, random_saves }

test "torn and old saves are refused just when they break the tree's rules or have lost a timer" (
  seed: u32,
) {
  var rng = random.new(seed)
  var (tree, rows) = random_description(edit rng)
  if rng.below(2) == 0 { lengthen_timers(edit rng, edit tree) }
  chart = Chart<Mode, Event, Condition>.compile(tree, rows)
  older = Chart<Mode, Event, Condition>.compile(tree, rng.sample(rows, rows.size / 2))
  saves = random_saves(edit rng, chart) + random_saves(edit rng, older)
  limited = outer_first(tree).filter(mode => always_times_out(tree, rows, mode))

  // A chart with no transitions judges words by the tree alone.
  bare = Chart<Mode, Event, Condition>.compile(tree, [])
  for (active, timers) in saves {
    stale = pick(edit rng, saves).1
    words = (active, pick(edit rng, [timers, stale, 0]))
    controller = bare.restore(words) catch _ {
      expect chart.restore(words) fails :impossible_timers
      continue
    }

    is_lost = limited.any(mode => {
      bare.is_active(controller, mode) and bare.ticks_left(controller, mode) is none
    })

    if is_lost {
      expect chart.restore(words) fails :impossible_timers
    } else {
      expect chart.restore(words).save() == words
    }
  }
}
