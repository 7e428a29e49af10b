// What a caller writes to describe a controller.
import ./enum { Enum }
import ./hierarchy { Kind, TimerLength }

// A mode and all that's inside it. Build one with `leaf`, `one_of` and `all_of`.
pub data Tree<Mode: Enum> {
  mode: Mode,
  kind: Kind,
  children: List<Tree<Mode>>,
  timer: TimerLength?,
}

// A timeout is that of the transition's own `from` mode, and no other mode sees it. An automatic
// transition needs nothing but its guards, and is taken when ticks pass, even 0.
pub type Trigger<Event: Enum> = event(Event) | timeout | automatic

// A test of the caller's conditions, or of the modes and timers as they were before the step. A
// mode is spent if it's active and its timer has stopped, which it has from its timeout's step on.
pub type Guard<Mode: Enum, Condition: Enum> =
  | holds(Condition)
  | unless(Condition)
  | active(Mode)
  | inactive(Mode)
  | spent(Mode)

// While `from` is active, and every guard in `when` passes, `on` takes the controller to `to`.
pub data Transition<Mode: Enum, Event: Enum, Condition: Enum> {
  from: Mode,
  on: Trigger<Event>,
  to: Mode,
  when: List<Guard<Mode, Condition>> = [],
}
