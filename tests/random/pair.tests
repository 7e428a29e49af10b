// A controller beside the plain version. Each call goes to both, which have to give one answer.
import modes { Action, Chart, Conditions, Controller, Ticks, Tree }
import ../plain { Condition, Event, Mode, Plain, Row, outer_first }

pub type Pair {
  chart: Chart<Mode, Event, Condition>,
  controller: Controller<Mode>,
  pub plain: Plain,
}

// Starts both versions.
pub fn Pair.new(tree: Tree<Mode>, rows: [Row]) -> Pair {
  chart = Chart<Mode, Event, Condition>.compile(tree, rows)
  var plain = Plain { tree, rows }
  expect chart.start().1.list() == plain.start()
  Pair { controller: chart.start().0, chart, plain }
}

// Hands the live controller to a chart with the same tree, and these transitions.
pub fn Pair.change_rows(edit self, rows: [Row]) {
  @chart = Chart.compile(@plain.tree, rows)
  @plain.rows = rows
}

pub fn Pair.send(edit self, event: Event, facts: [Condition]) {
  expect @chart.send(edit @controller, event, Conditions.of(facts)).list()
    == @plain.send(event, facts)
}

pub fn Pair.advance(edit self, ticks: Ticks, facts: [Condition]) {
  expect @advance_controller(ticks, facts) == @plain.advance(ticks, facts)
}

// Leaves the plain version alone, for a test that moves it in another way.
pub fn Pair.advance_controller(
  edit self,
  ticks: Ticks,
  facts: [Condition],
) -> List<List<Action<Mode>>> {
  var steps = List<List<Action<Mode>>>()
  @chart.advance(edit @controller, ticks, Conditions.of(facts), step => steps.push(step.list()))
  steps
}

pub fn Pair.next_timeout(edit self, ticks: Ticks, facts: [Condition]) {
  var left: Ticks = ticks, plain_left: Int = ticks
  step = @chart.next_timeout(edit @controller, edit left, Conditions.of(facts))
  expect step.map(each => each.list()) == @plain.next_timeout(edit plain_left, facts)
  expect left == plain_left
}

pub fn Pair.shift_timer(edit self, mode: Mode, ticks: Int) {
  before = @controller.save()
  left = @chart.shift_timer(edit @controller, mode, ticks) catch refusal {
    expect @controller.save() == before
    _ = @plain.shift_timer(mode, ticks) catch expected {
      expect refusal == expected
      return
    }

    panic("the plain version made a shift that was refused")
  }

  expect left == @plain.shift_timer(mode, ticks)
  @expect_plain_matches(@chart.restore(@controller.save()))
}

pub fn Pair.save_and_restore(edit self) { @controller = @chart.restore(@controller.save()) }

pub fn Pair.expect_same_restless_mode(self, facts: [Condition]) {
  expect @chart.restless_mode(@controller, Conditions.of(facts)) == @plain.restless_mode(facts)
}

pub fn Pair.expect_same_state(self) { @expect_plain_matches(@controller) }

fn Pair.expect_plain_matches(self, controller: Controller<Mode>) {
  expect @chart.entries(controller).list() == @plain.entries()
  expect @chart.ticks_until_timeout(controller) == @plain.timers.values().min()
  for mode in outer_first(@plain.tree) {
    expect @chart.is_active(controller, mode) == @plain.active.has(mode)
    expect @chart.ticks_left(controller, mode) == @plain.timers.get(mode)
  }
}
