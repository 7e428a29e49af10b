// Reads and shifts timers, lets ticks pass and delivers timeouts.
part of machine

pub fn Machine.ticks_left(self, state: State, mode: Bit) -> Ticks? {
  claim if @timer(state, mode) is some(left) {
    result is some(ticks) and ticks == left
  } else {
    result is none
  }

  if has(state.active, mode) { @timers.ticks_left(state.timers, mode) } else { none }
}

pub fn Machine.ticks_until_timeout(self, state: State) -> Ticks? {
  claim if @is_valid(state) { @is_soonest(state, result) }

  proof if @is_valid(state) { running_lanes_are_owned(@timers, state.timers, state.active) }
  if state.timers == 0 { return none }
  Int(@timers.lanes.ticks_until_due(state.timers, u64(Int.max_value())))
}

// Adds `ticks` to a running timer, and returns what it then has left.
pub fn Machine.shift_timer(self, edit state: State, mode: Bit, ticks: Int) -> Ticks
    fails ShiftError {
  claim if fails { state == old state }
  claim if @timer(old state, mode) is some(before) {
    if before + ticks > (@timers.length(mode) else 0) {
      fails :too_long
    } else {
      succeeds and result == max(before + ticks, 0)
    }
  } else {
    fails :not_running
  }

  claim if @is_valid(old state) and succeeds {
    @is_valid(state) and @is_shift(old state, mode, result, state)
  }

  claim if @is_valid(old state) and @has_needed_timers(old state) { @has_needed_timers(state) }

  had = @ticks_left(state, mode) else fail :not_running
  length = @hierarchy.nodes[mode].timer else panic("a running timer has a length")

  // A timer with more than its length may not fit its lane, and its save couldn't be restored.
  if ticks > length - had { fail :too_long }

  left = max(had + ticks, 0)
  state.timers = @timers.with_ticks(state.timers, mode, u64(left))
  proof if @is_valid(old state) {
    active_modes_are_apart(@timers, @hierarchy, state.active, state.active)
    changing_one_timer(@timers, old state.timers, state.active, mode, state.timers)
  }

  left
}

// The lanes that are due. As a number, this falls with each timeout until time moves on.
pub spec fn Machine.due(self, state: State) -> u64 { @timers.lanes.due(state.timers) }

// Takes the automatic step that's waiting. If there's none, it lets `ticks` pass until a timer is
// due, and delivers that one timeout. Returns none once they've all passed and nothing is due.
pub inline fn Machine.next_step(
  self,
  edit state: State,
  edit ticks: Ticks,
  conditions: u64,
) -> Change? {
  claim ticks <= old ticks
  claim result is none
    or ticks < old ticks
    or @due(state) < @due(old state)
    or (@due(state) == @due(old state)
      and @steps_to_rest(promised_step_limit, state, conditions)
        < @steps_to_rest(promised_step_limit, old state, conditions))
  claim if result is some(change) { change.is_below(@hierarchy.nodes.size) }
  claim if @is_valid(old state) { @is_valid(state) }
  claim if @is_valid(old state) and @has_needed_timers(old state) { @has_needed_timers(state) }
  claim if @is_valid(old state) and result is none {
    ticks == 0
      and @is_wait(old state, old ticks - ticks, state)
      and every mode in 0..64 { @timer(state, mode) != 0 }
  }

  spec was_waiting = @has_waiting_step(old state, conditions)
  claim if @is_valid(old state) and result is none { not @has_waiting_step(state, conditions) }
  claim if @is_valid(old state) and was_waiting {
    result is some(change)
      and ticks == old ticks
      and @is_automatic_step(old state, conditions, change, state)
      and @steps_to_rest(promised_step_limit, state, conditions)
        < @steps_to_rest(promised_step_limit, old state, conditions)
  }

  claim if @is_valid(old state) and not was_waiting and result is some(change) {
    any due: State {
      @is_wait(old state, old ticks - ticks, due) and @is_timeout(due, conditions, change, state)
    }
  }

  // Guards don't see how long a timer has left, so no step starts to wait while the ticks pass.
  if (state.active & @automatic.sources) != 0 and @waiting_step(state, conditions) is some(move) {
    state = move.state
    return move.change
  }

  proof no_sources_rest(self, state, conditions)
  lanes = @timers.lanes
  if lanes.due(state.timers) == 0 {
    // Every running lane has at least a tick left, so a single tick needs no search.
    passed = if ticks <= 1 { u64(ticks) } else { lanes.ticks_until_due(state.timers, u64(ticks)) }
    state.timers = lanes.count_down(state.timers, passed)
    proof counting_down(@timers, old state.timers, state.active, state.timers, passed)
    proof counts_are_unseen(self, old state, state, conditions)
    ticks -= Int(passed)
    if lanes.due(state.timers) == 0 { return none }
  }

  prove if @is_valid(state) { @timers.due_modes(state.timers, state.active) != 0 } by {
    due_lane_has_a_mode(@timers, state.timers, state.active)
  }

  @deliver_timeout(edit state, conditions)
}

// Timeouts that are due together get a step each. In a shared step, an inner one would take
// precedence over an outer one, and the outer would be lost for good.
fn Machine.deliver_timeout(self, edit state: State, conditions: u64) -> Change {
  claim result.is_below(@hierarchy.nodes.size) and @due(state) < @due(old state)
  claim if @is_valid(old state) {
    @is_valid(state) and @is_timeout(old state, conditions, result, state)
  }

  claim if @is_valid(old state) and @has_needed_timers(old state) { @has_needed_timers(state) }

  mode = @hierarchy.first_innermost(@timers.due_modes(state.timers, state.active))
  state.timers = @timers.stopped(state.timers, mode)
  prove if @is_valid(old state) { @is_valid(state) and @is_stop(old state, mode, state) } by {
    active_modes_are_apart(@timers, @hierarchy, state.active, state.active)
    changing_one_timer(@timers, old state.timers, state.active, mode, state.timers)
  }

  spec stopped = state.timers
  change = @step(edit state, @timeouts, bit(mode), conditions)
  proof fewer_are_due(@timers, mode, old state.timers, stopped, state.timers)
  proof timeout_keeps_timers(self, old state, conditions, change, state)
  change
}
