// Finds the automatic step that's waiting, and looks ahead to see whether the machine would rest.
part of machine

// A machine that would take more automatic steps than this in a row is restless, and takes none.
// The claims hold this to `promised_step_limit`.
const max_automatic_steps = 64

// Nothing remembers how many steps have been taken in a row, so each one looks ahead for itself.
fn Machine.waiting_step(self, state: State, conditions: u64) -> Move? {
  claim if @is_valid(state) { (result is not none) == @has_waiting_step(state, conditions) }
  claim if result is some(move) {
    @automatic_step(state, conditions) == move
      and @steps_to_rest(promised_step_limit, move.state, conditions)
        < @steps_to_rest(promised_step_limit, state, conditions)
  }

  move = try @automatic_step(state, conditions)
  proof nearer_to_rest(self, state, conditions)
  if @restless_mode(state, conditions) is none { move } else { none }
}

// The first mode that the step past the limit would leave, or none if the machine rests before it.
pub fn Machine.restless_mode(self, state: State, conditions: u64) -> Bit? {
  claim (result is not none) == @is_restless(state, conditions)
  claim if result is some(mode) {
    @step_after(promised_step_limit, state, conditions) is some(change)
      and change.exits != 0
      and mode == highest(change.exits)
  }

  claim if result is some(mode) { mode < @hierarchy.nodes.size }

  var ahead = state
  for taken in 0..max_automatic_steps {
    invariant @step_after(promised_step_limit - taken, ahead, conditions)
      == @step_after(promised_step_limit, state, conditions)

    ahead = (try @automatic_step(ahead, conditions)).state
  }

  highest((try @automatic_step(ahead, conditions)).change.exits)
}

// Returns none at rest. Every transition leaves some mode, so that's when a step would leave none.
fn Machine.automatic_step(self, state: State, conditions: u64) -> Move? {
  claim never panics
  claim terminates
  claim if @is_valid(state) { (result is none) == @is_at_rest(state, conditions) }

  spec outcome = @automatic_offer(state, conditions).outcome()
  claim result == if outcome.change.exits == 0 { none } else { some(outcome) }
  claim if result is some(move) {
    move.change.exits != 0
      and move.change.is_below(@hierarchy.nodes.size)
      and @due(move.state) <= @due(state)
  }

  claim if @is_valid(state) and result is some(move) {
    @is_valid(move.state) and @is_automatic_step(state, conditions, move.change, move.state)
  }

  claim if @is_valid(state) and @has_needed_timers(state) and result is some(move) {
    @has_needed_timers(move.state)
  }

  var next = state
  change = @step(edit next, @automatic, state.active, conditions)
  proof no_more_are_due(@timers.lanes, state.timers, next.timers)
  proof if @is_valid(state) { rest_leaves_nothing(self, state, conditions, change) }
  proof change_keeps_timers(self, state, change, next)
  if change.exits == 0 { none } else { Move { change, state: next } }
}
