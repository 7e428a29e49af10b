import modes { Enum, Step }

// Writes a step's actions in order, as in "-off +on".
pub fn actions<Mode: Enum + Shown>(step: Step<Mode>) -> Text {
  step
    .map(action => match action {
      :exit(mode) => "-{mode}"
      :enter(mode) => "+{mode}"
    })
    .join(" ")
}

// Stands in for a variant with n cases.
pub data Numbered<n> { number: Size } where number < n

pub Numbered<n> is Enum {
  fn count() -> Size { n }
  fn position(self) -> Size { @number }
}
