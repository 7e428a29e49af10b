// Laws that take several calls to state. Nothing imports this file, which is here for its proofs.
import ./modes { Action, Chart, Conditions, Controller, Enum, Step, Ticks }

pub type Mode = heating | defrosting | resting
pub type Event = demand | satisfied
pub type Condition = frost | night

// Once a step has given an entry, its next action isn't an exit. That holds wherever the step has
// got to, so no exit ever follows an entry.
pub fn exits_come_first(edit step: Step<Mode>) -> (Action<Mode>?, Action<Mode>?) {
  claim if result.0 is some(:enter(_)) { result.1 is not some(:exit(_)) }

  first = step.next()
  (first, step.next())
}

// `advance` can't make this claim itself, since it would bind every caller's closure too.
pub fn send_advance_and_read(
  chart: Chart<Mode, Event, Condition>,
  edit controller: Controller<Mode>,
  event: Event,
  ticks: Ticks,
  true_ones: [Condition],
) -> Action<Mode>? {
  claim never allocates

  var latest: Action<Mode>? = none
  conditions = Conditions.of(true_ones)
  for action in chart.send(edit controller, event, conditions) { latest = action }
  chart.advance(edit controller, ticks, conditions, step => {
    for action in step { latest = action }
  })

  latest
}

// Stands in for a variant with n cases.
pub data Numbered<n> { number: Size } where number < n

pub Numbered<n> is Enum {
  fn count() -> Size { n }
  fn position(self) -> Size { @number }
}

// `of` and `set` can't make these two claims themselves, since a chart may have no conditions.
pub fn list_conditions(true_ones: [Numbered<64>]) -> Conditions<Numbered<64>> {
  claim every condition: Numbered<64> { result.has(condition) == true_ones.has(condition) }

  Conditions.of(true_ones)
}

pub fn set_condition(
  edit conditions: Conditions<Numbered<64>>,
  condition: Numbered<64>,
  is_true: Bool,
) {
  claim every other: Numbered<64> {
    conditions.has(other) == if other == condition { is_true } else { (old conditions).has(other) }
  }

  conditions.set(condition, is_true)
}
