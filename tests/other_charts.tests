// Several charts share one Mode type here, so a controller can be handed to the wrong one.
import modes { Chart, Conditions, Controller, Transition, Tree, all_of, leaf, one_of }
import runtime
import sim
import tasks
import ./helpers { actions }

type Mode = compressor | delayed | running | tripped
type Event = go | stop

const delayed: Tree<Mode> = leaf(:delayed, timer: 180)
const running: Tree<Mode> = leaf(:running)
const tree: Tree<Mode> = one_of(:compressor, [delayed, running])

// Each differs from `tree` in one way.
const other_trees: List<Tree<Mode>> = [
  one_of(:compressor, [running, delayed]),
  one_of(:compressor, [delayed, running, leaf(:tripped)]),
  one_of(:compressor, [delayed]),
  one_of(:compressor, [delayed, leaf(:tripped)]),
  one_of(:compressor, [leaf(:delayed, timer: 181), running]),
  one_of(:compressor, [leaf(:delayed), running]),
  one_of(:compressor, [all_of(:delayed, [running], timer: 180)]),
  all_of(:compressor, [delayed, running]),
]

type Call =
  | send
  | advance
  | next_timeout
  | restless_mode
  | is_active
  | ticks_left
  | ticks_until_timeout
  | shift_timer
  | entries

fn make(call: Call, chart: Chart<Mode, Event>, take controller: Controller<Mode>) {
  var ticks: modes.Ticks = 180
  match call {
    :send => _ = chart.send(edit controller, :go, Conditions.of([]))
    :advance => chart.advance(edit controller, ticks, Conditions.of([]), _ => {})
    :next_timeout => _ = chart.next_timeout(edit controller, edit ticks, Conditions.of([]))
    :restless_mode => _ = chart.restless_mode(controller, Conditions.of([]))
    :is_active => _ = chart.is_active(controller, :delayed)
    :ticks_left => _ = chart.ticks_left(controller, :delayed)
    :ticks_until_timeout => _ = chart.ticks_until_timeout(controller)
    :shift_timer => _ = chart.shift_timer(edit controller, :delayed, 0)
    :entries => _ = chart.entries(controller)
  }
}

test "every call refuses a controller from a chart with another tree" {
  sim.allow_panics(1)
  controller = Chart<Mode, Event>.compile(tree, []).start().0
  other = Chart<Mode, Event>.compile(other_trees[each(0..other_trees.size)], [])
  expect not other.can_run(controller)

  call = each(Call.all)
  expect tasks.isolated(() => make(call, other, controller)) fails tasks.StopReport { .. }

  // A `require` blames its caller, so this is the call's own, and not some later one in core/.
  stop = try runtime.last_stop()
  expect (stop.kind, stop.file) == ("Requires", "tests/other_charts.tests")
}

test "a chart tells timer lengths apart by any one bit" {
  longest = Int.max_value()
  chart = Chart<Mode, Event>.compile(leaf(:delayed, timer: longest), [])
  other = Chart<Mode, Event>.compile(leaf(:delayed, timer: longest - (1 << each(0..63))), [])
  expect not other.can_run(chart.start().0)
}

test "a chart with the same tree runs a controller by its own transitions" {
  var controller = Chart<Mode, Event>.compile(tree, []).start().0
  other = Chart<Mode, Event>.compile(tree, [
    Transition<Mode, Event> { from: :delayed, on: :event(:go), to: :running },
  ])

  expect actions(other.send(edit controller, :go, Conditions.of([]))) == "-delayed +running"
}
