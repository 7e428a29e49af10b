// The errors that a caller sees, from `compile`, `shift_timer` and `restore`.
import ./bits { word_size }
import ./enum { Enum }

pub type ChartError<Mode: Enum> =
  | too_many_modes
  | too_many_conditions
  | timers_too_wide(bits: Int)
  | repeated_mode(Mode)
  | no_alternatives(Mode)
  | unknown_mode(Mode)
  | no_timer(Mode)
  | crosses_parts(Mode, Mode)

ChartError<Mode: Enum + Shown> is Shown {
  fn text(self) -> Text {
    match self {
      :too_many_modes => "a chart has room for {word_size} modes, counting its groups"
      :too_many_conditions => "a chart has room for {word_size} conditions"
      :timers_too_wide(bits) => "the timers need {bits} bits, and there are {word_size}"
      :repeated_mode(mode) => "{mode} is in the tree twice"
      :no_alternatives(mode) => "{mode} is a group of alternatives, but has none"
      :unknown_mode(mode) => "a transition names {mode}, which isn't in the tree"
      :no_timer(mode) => "{mode} has a transition on timeout or is named as spent, but has no timer"
      :crosses_parts(from, to) => "{from} can't lead to {to}, which is in a part parallel to it"
    }
  }
}

pub type ShiftError = not_running | too_long

ShiftError is Shown {
  fn text(self) -> Text {
    match self {
      :not_running => "the mode has no running timer to shift"
      :too_long => "the shift would leave the timer with more than its length"
    }
  }
}

pub type RestoreError = impossible_modes | impossible_timers

RestoreError is Shown {
  fn text(self) -> Text {
    match self {
      :impossible_modes => "the saved modes don't fit this chart"
      :impossible_timers => "the saved timers don't fit the saved modes"
    }
  }
}
