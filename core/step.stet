// The actions that a step calls for, read straight off two masks.
import ./bits { bit, highest, lowest }
import ./enum { Enum }
import ./machine { Change }

pub type Action<Mode: Enum> = exit(Mode) | enter(Mode)

// An iterator over a step's actions. It gives all the exits, from the inside out, and then all the
// entries, from the outside in. It borrows the chart, but not the controller.
pub type Step<Mode: Enum> { modes: [Mode], exits: u64, entries: u64 }

pub fn of<Mode: Enum>(change: Change, modes: [Mode]) -> Step<Mode> {
  Step { modes, exits: change.exits, entries: change.entries }
}

pub fn Step.is_empty(self) -> Bool { (@exits | @entries) == 0 }

// A group's bit is below those inside it, so the order of the bits is the order of the actions.
pub Step<Mode: Enum> is Iterator {
  fn next(edit self) -> Action<Mode>? {
    if @exits != 0 {
      innermost = highest(@exits)
      @exits &= ~bit(innermost)
      :exit(@modes[innermost])
    } else if @entries != 0 {
      outermost = lowest(@entries)
      @entries &= @entries - 1
      :enter(@modes[outermost])
    } else {
      none
    }
  }
}
