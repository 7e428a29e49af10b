// A chart with one controller. Each method makes the package's call of the same name, with the
// conditions as a list of the true ones, and each step as text.
import modes { Chart, Conditions, Controller, Enum, Ticks, Transition, Tree }
import ./helpers { actions }

pub data Rig<Mode: Enum + Shown, Event: Enum, Condition: Enum> {
  chart: Chart<Mode, Event, Condition>,
  controller: Controller<Mode>,
}

// Compiles a chart, and starts its controller.
pub fn Rig.new(
  tree: Tree<Mode>,
  rows: [Transition<Mode, Event, Condition>],
) -> Rig<Mode, Event, Condition> {
  chart = Chart<Mode, Event, Condition>.compile(tree, rows)
  Rig { controller: chart.start().0, chart }
}

pub fn Rig.send(edit self, event: Event, true_ones: [Condition] = []) -> Text {
  actions(@chart.send(edit @controller, event, Conditions.of(true_ones)))
}

pub fn Rig.advance(edit self, ticks: Ticks, true_ones: [Condition] = []) -> List<Text> {
  var steps = List<Text>()
  conditions = Conditions.of(true_ones)
  @chart.advance(edit @controller, ticks, conditions, step => steps.push(actions(step)))
  steps
}

pub fn Rig.next_timeout(edit self, edit ticks: Ticks, true_ones: [Condition] = []) -> Text? {
  actions(try @chart.next_timeout(edit @controller, edit ticks, Conditions.of(true_ones)))
}

pub fn Rig.shift_timer(edit self, mode: Mode, ticks: Int) -> Ticks {
  @chart.shift_timer(edit @controller, mode, ticks)
}

pub fn Rig.is_active(self, mode: Mode) -> Bool { @chart.is_active(@controller, mode) }

pub fn Rig.ticks_left(self, mode: Mode) -> Ticks? { @chart.ticks_left(@controller, mode) }

pub fn Rig.ticks_until_timeout(self) -> Ticks? { @chart.ticks_until_timeout(@controller) }

pub fn Rig.restless_mode(self, true_ones: [Condition] = []) -> Mode? {
  @chart.restless_mode(@controller, Conditions.of(true_ones))
}

pub fn Rig.save(self) -> (u64, u64) { @controller.save() }

pub fn Rig.restore(edit self, saved: (u64, u64)) { @controller = @chart.restore(saved) }

pub fn Rig.entries(self) -> Text { actions(@chart.entries(@controller)) }
