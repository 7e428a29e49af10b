import modes { Chart, ChartError, Tree, all_of, leaf, one_of }
import ./helpers { Numbered }

type Mode = pump | off | on | cycle | heating | defrosting | fan | slow | fast
type Event = go | stop

fn first_modes(tree: Tree<Mode>) -> List<Mode> {
  chart = Chart<Mode, Event>.compile(tree, [])
  (controller, _) = chart.start()
  Mode.all.filter(mode => chart.is_active(controller, mode))
}

fn running() -> Tree<Mode> {
  all_of(:on, [
    one_of(:cycle, [leaf(:heating), leaf(:defrosting)]),
    one_of(:fan, [leaf(:fast), leaf(:slow)]),
  ])
}

test "a controller starts in every part, and in the first of each group of alternatives" {
  expect first_modes(running()) == [:on, :cycle, :heating, :fan, :fast]
  expect first_modes(one_of(:pump, [leaf(:off), running()])) == [:pump, :off]
  expect first_modes(leaf(:pump)) == [:pump]
}

test "a mode can't be in two places" {
  expect first_modes(one_of(:pump, [leaf(:slow), running()])) fails :repeated_mode(:slow)
}

test "a group of alternatives needs at least one" {
  expect first_modes(all_of(:on, [one_of(:fan, [])])) fails :no_alternatives(:fan)
}

type Level = Numbered<100>

fn nest(depth: Size) -> Tree<Level> {
  var tree = leaf(Level { number: 0 })
  for number in 1..depth { tree = one_of(Level { number }, [tree]) }
  tree
}

test "64 modes fit, and 65 don't" {
  chart = Chart<Level, Event>.compile(nest(64), [])
  expect chart.is_active(chart.start().0, Level { number: 0 })
  expect Chart<Level, Event>.compile(nest(65), []) fails :too_many_modes
}

test "an error names the mode at fault" {
  expect "{ChartError<Mode>.repeated_mode(:slow)}" == "slow is in the tree twice"
}
