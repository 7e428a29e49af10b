// What a caller writes to describe a controller, and what can be wrong with it.
import ./bits { word_size }
import ./enum { Enum }
import ./hierarchy { Kind, TimerLength }

// A mode and all that's inside it. Build one with `leaf`, `one_of` and `all_of`.
pub data Tree<Mode: Enum> {
  mode: Mode,
  kind: Kind,
  children: List<Tree<Mode>>,
  timer: TimerLength?,
}

// A timeout is that of the transition's own `from` mode, and no other mode sees it. An automatic
// transition needs nothing but its guards, and is taken when ticks pass, even 0.
pub type Trigger<Event: Enum> = event(Event) | timeout | automatic

// A test of the caller's conditions, or of the modes and timers as they were before the step. A
// mode is spent if it's active and its timer has stopped, which it has from its timeout's step on.
pub type Guard<Mode: Enum, Condition: Enum> =
  | holds(Condition)
  | unless(Condition)
  | active(Mode)
  | inactive(Mode)
  | spent(Mode)

// While `from` is active, and every guard in `when` passes, `on` takes the controller to `to`.
pub data Transition<Mode: Enum, Event: Enum, Condition: Enum> {
  from: Mode,
  on: Trigger<Event>,
  to: Mode,
  when: List<Guard<Mode, Condition>> = [],
}

pub type ChartError<Mode: Enum> =
  | too_many_modes
  | too_many_conditions
  | timers_too_wide(bits: Int)
  | repeated_mode(Mode)
  | no_alternatives(Mode)
  | unknown_mode(Mode)
  | no_timer(Mode)
  | crosses_parts(Mode, Mode)

ChartError<Mode: Enum + Shown> is Shown {
  fn text(self) -> Text {
    match self {
      :too_many_modes => "a chart has room for {word_size} modes, counting its groups"
      :too_many_conditions => "a chart has room for {word_size} conditions"
      :timers_too_wide(bits) => "the timers need {bits} bits, and there are {word_size}"
      :repeated_mode(mode) => "{mode} is in the tree twice"
      :no_alternatives(mode) => "{mode} is a group of alternatives, but has none"
      :unknown_mode(mode) => "a transition names {mode}, which isn't in the tree"
      :no_timer(mode) => "{mode} has a transition on timeout or is named as spent, but has no timer"
      :crosses_parts(from, to) => "{from} can't lead to {to}, which is in a part parallel to it"
    }
  }
}
