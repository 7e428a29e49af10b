import modes { Enum, Step }

// Writes a step's actions in order, as in "-off +on".
pub fn actions<Mode: Enum + Shown>(step: Step<Mode>) -> Text {
  step
    .map(action => match action {
      :exit(mode) => "-{mode}"
      :enter(mode) => "+{mode}"
    })
    .join(" ")
}
