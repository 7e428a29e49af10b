// The actions that a step calls for, read straight off two masks.
import ./bits { bit, highest, lowest }
import ./enum { Enum }
import ./machine { Change }

pub type Action<Mode: Enum> = exit(Mode) | enter(Mode)

// An iterator over a step's actions. It gives all the exits, from the inside out, and then all the
// entries, from the outside in. It borrows the chart, but not the controller.
pub type Step<Mode: Enum> { modes: [Mode], exits: u64, entries: u64 }

// The actions that it has yet to give.
pub spec fn change_of<Mode: Enum>(step: Step<Mode>) -> Change {
  Change { exits: step.exits, entries: step.entries }
}

// Whether it reads its actions' modes from this list, which has one for each of its bits.
pub spec fn names<Mode: Enum>(step: Step<Mode>, modes: [Mode]) -> Bool {
  identical(step.modes, modes) and is_readable(step)
}

pub spec fn is_readable<Mode: Enum>(step: Step<Mode>) -> Bool {
  change_of(step).is_below(step.modes.size)
}

pub fn of<Mode: Enum>(change: Change, modes: [Mode]) -> Step<Mode> {
  Step { modes, exits: change.exits, entries: change.entries }
}

pub fn Step.is_empty(self) -> Bool { (@exits | @entries) == 0 }

// A group's bit is below those inside it, so the order of the bits is the order of the actions.
pub Step<Mode: Enum> is Iterator {
  fn next(edit self) -> Action<Mode>? {
    // Each call gives the highest exit, or else the lowest entry, and drops just that one.
    claim identical(@modes, old @modes)
    claim (result is none) == (old self).is_empty()
    claim match result {
      some(:exit(mode)) => old @exits != 0
        and identical(mode, @modes[highest(old @exits)])
        and @exits == old @exits & ~bit(highest(old @exits))
        and @entries == old @entries
      some(:enter(mode)) => old @exits == 0
        and old @entries != 0
        and identical(mode, @modes[lowest(old @entries)])
        and @entries == old @entries & ~bit(lowest(old @entries))
        and @exits == 0
      none => old @exits == 0 and old @entries == 0 and @exits == 0 and @entries == 0
    }

    if @exits != 0 {
      innermost = highest(@exits)
      @exits &= ~bit(innermost)
      :exit(@modes[innermost])
    } else if @entries != 0 {
      outermost = lowest(@entries)
      @entries &= @entries - 1
      :enter(@modes[outermost])
    } else {
      none
    }
  }
}
