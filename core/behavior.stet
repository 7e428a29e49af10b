// How a machine has to behave. These are the terms that its claims are written in.
part of machine

pub spec fn Machine.is_valid(self, state: State) -> Bool {
  @hierarchy.is_obeyed_by(state.active) and @timers.are_possible(state.timers, state.active)
}

// The ticks that a mode's timer has left, or none if it isn't running.
pub spec fn Machine.timer(self, state: State, mode: Int) -> u64? {
  if has_bit(state.active, mode) { @timers.ticks(state.timers, mode) } else { none }
}

// Whether a mode has a timeout with no guards, and that one and all before it leave the mode.
pub spec fn Machine.always_times_out(self, mode: Bit) -> Bool {
  opaque

  rules = @rules(:timeout, mode)
  any last, rule in rules {
    rule.guards == Guards {} and every rank in 0..=last { has_bit(rules[rank].modes.clear, mode) }
  }
}

// Whether each active mode that always times out has its timer running. This isn't part of
// `is_valid`, since a machine with other rules may have spent the timer and handed the state over.
pub spec fn Machine.has_needed_timers(self, state: State) -> Bool {
  opaque

  every mode in 0..64 {
    if has_bit(state.active, mode) and @always_times_out(mode) { @timer(state, mode) is not none }
  }
}

// Whether `change` is all that happened between two states. An entry starts a mode's timer, an exit
// cancels it, and every other timer is as it was.
pub spec fn Machine.is_change(self, before: State, change: Change, after: State) -> Bool {
  every mode in 0..64 {
    was_active = has_bit(before.active, mode)
    is_active = has_bit(after.active, mode)
    if has_bit(change.entries, mode) {
      is_active
        and was_active == has_bit(change.exits, mode)
        and @timer(after, mode) == @timers.length(mode)
    } else if has_bit(change.exits, mode) {
      was_active and not is_active
    } else {
      is_active == was_active and @timer(after, mode) == @timer(before, mode)
    }
  }
}

// A trigger that's offered to some of the active modes.
spec data Offer { tree: Hierarchy, handlers: Handlers, offered: u64, state: State, conditions: u64 }

// The first of a mode's rules whose guards pass.
spec fn Offer.choice(self, source: Int) -> Rule? {
  opaque

  if not has_bit(@offered, source) or source >= @handlers.by_source.size { return none }
  @handlers.by_source[source].first_where(rule => rule.guards.pass(@state, @conditions))
}

// A mode only gets a turn if no mode inside it has a transition that's enabled.
spec fn Offer.gives_turn_to(self, source: Int) -> Bool {
  every inner, node in @tree.nodes {
    if has_bit(node.ancestors, source) { @choice(inner) is none }
  }
}

// Whether `mode` is in a region that `change` replaced, just as a mode that had a turn chose.
spec fn Offer.explains(self, change: Change, mode: Int) -> Bool {
  any source in 0..64 {
    @choice(source) is some(rule)
      and @gives_turn_to(source)
      and has_bit(rule.modes.clear, mode)
      and change.includes(rule.modes, @state.active)
  }
}

spec fn Change.includes(self, update: Update, active: u64) -> Bool {
  opaque

  @exits & update.clear == active & update.clear and @entries & update.clear == update.set
}

// Each exit and entry comes from a mode that had a turn. And each of those has its transition
// taken, or else loses to another that replaces some of the same modes.
spec fn Offer.is_answered_by(self, change: Change) -> Bool {
  (every mode in 0..64 {
    if has_bit(change.exits | change.entries, mode) { @explains(change, mode) }
  })
    and every source in 0..64 {
      if @choice(source) is some(rule) and @gives_turn_to(source) {
        any mode in 0..64 { has_bit(rule.modes.clear, mode) and @explains(change, mode) }
      }
    }
}

// Whether `change` answers an event with inner transitions taking precedence over outer ones.
pub spec fn Machine.answers(
  self,
  state: State,
  event: Int,
  conditions: u64,
  change: Change,
) -> Bool {
  @by_event.get(event) is some(handlers)
    and Offer {
      tree: @hierarchy,
      handlers,
      offered: state.active,
      state,
      conditions,
    }.is_answered_by(change)
}

// Whether `ticks` have come off every running timer, and nothing else has changed.
pub spec fn Machine.is_wait(self, before: State, ticks: Int, after: State) -> Bool {
  after.active == before.active and every mode in 0..64 {
    has_counted(@timer(before, mode), @timer(after, mode), ticks)
  }
}

// Whether a mode's timer now has `left` ticks, and no mode or other timer has changed.
pub spec fn Machine.is_shift(self, before: State, mode: Int, left: Int, after: State) -> Bool {
  after.active == before.active
    and (@timer(after, mode) is some(now) and now == left)
    and every other in 0..64 {
      other == mode or @timer(after, other) == @timer(before, other)
    }
}

// Whether every running timer has more than `ticks` left.
pub spec fn Machine.outlasts(self, state: State, ticks: Int) -> Bool {
  every mode in 0..64 {
    if @timer(state, mode) is some(left) { left > ticks }
  }
}

// Whether one timer that had run out was stopped, and its mode alone was offered the timeout. No
// mode inside that one had a timer that had run out too. The guards saw the timer as stopped.
pub spec fn Machine.is_timeout(
  self,
  before: State,
  conditions: u64,
  change: Change,
  after: State,
) -> Bool {
  opaque

  any mode: Bit, stopped: State {
    @timer(before, mode) == 0
      and (every inner in 0..64 {
        if @hierarchy.is_within(inner, mode) and @timer(before, inner) == 0 { inner == mode }
      })
      and @is_stop(before, mode, stopped)
      and @is_change(stopped, change, after)
      and @timeout_of(mode, stopped, conditions).is_answered_by(change)
  }
}

spec fn Machine.timeout_of(self, mode: Bit, state: State, conditions: u64) -> Offer {
  Offer { tree: @hierarchy, handlers: @timeouts, offered: bit(mode), state, conditions }
}

spec fn Machine.is_stop(self, before: State, mode: Int, after: State) -> Bool {
  after.active == before.active and @timer(after, mode) is none and every other in 0..64 {
    other == mode or @timer(after, other) == @timer(before, other)
  }
}

// Whether `ticks` is the least that any running timer has left, or none if there's no such timer.
pub spec fn Machine.is_soonest(self, state: State, ticks: Int?) -> Bool {
  (every mode in 0..64 {
    if @timer(state, mode) is some(left) { ticks is some(least) and least <= left }
  })
    and if ticks is some(least) {
      any mode in 0..64 { @timer(state, mode) is some(left) and left == least }
    }
}

spec fn Machine.automatic_offer(self, state: State, conditions: u64) -> Offer {
  Offer { tree: @hierarchy, handlers: @automatic, offered: state.active, state, conditions }
}

// Whether `change` takes the enabled automatic transitions as it would an event's, and is all that
// happened.
pub spec fn Machine.is_automatic_step(
  self,
  before: State,
  conditions: u64,
  change: Change,
  after: State,
) -> Bool {
  @automatic_offer(before, conditions).is_answered_by(change) and @is_change(before, change, after)
}

// Whether no automatic transition is enabled.
pub spec fn Machine.is_at_rest(self, state: State, conditions: u64) -> Bool {
  opaque

  every source in 0..64 { @automatic_offer(state, conditions).choice(source) is none }
}

// The automatic step that would come after `earlier` others in a row, or none if it's at rest by
// then.
pub spec fn Machine.step_after(self, earlier: Int, state: State, conditions: u64) -> Change? {
  decreases earlier

  move = try @automatic_step(state, conditions)
  if earlier <= 0 { move.change } else { @step_after(earlier - 1, move.state, conditions) }
}

// The most automatic steps that README.md allows in a row. Only claims use this, and only code uses
// `max_automatic_steps`, so the proofs fail if either changes alone.
pub const promised_step_limit = 64

pub spec fn Machine.is_restless(self, state: State, conditions: u64) -> Bool {
  opaque

  @step_after(promised_step_limit, state, conditions) is not none
}

pub spec fn Machine.has_waiting_step(self, state: State, conditions: u64) -> Bool {
  not @is_at_rest(state, conditions) and not @is_restless(state, conditions)
}
