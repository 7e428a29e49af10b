// Judges saved words before they become a controller.
part of machine

// Refuses a state from outside if it breaks the tree's rules, or has lost a timer.
pub fn Machine.check_save(self, state: State) fails RestoreError {
  claim never panics
  claim succeeds == (@is_valid(state) and @has_needed_timers(state))
  claim (fails :impossible_modes) == not @hierarchy.is_obeyed_by(state.active)

  if not @hierarchy.is_configuration(state.active) { fail :impossible_modes }
  proof active_modes_are_apart(@timers, @hierarchy, state.active, state.active)
  if not @timers.allow(state.timers, state.active) { fail :impossible_timers }
  if @has_lost_timer(state) { fail :impossible_timers }
}

// Whether a state from outside has a stopped timer that these rules would never have left stopped.
fn Machine.has_lost_timer(self, state: State) -> Bool {
  claim result == not @has_needed_timers(state)

  for mode in 0..@hierarchy.nodes.size {
    if has(state.active, mode)
        and @ticks_left(state, mode) is none
        and @check_always_times_out(mode) {
      return true
    }
  }

  false
}

// Works out at run time what the spec function `always_times_out` defines.
fn Machine.check_always_times_out(self, mode: Bit) -> Bool {
  claim result == @always_times_out(mode)

  for rule in @timeouts.by_source[mode] {
    if not has(rule.modes.clear, mode) { return false }
    if rule.guards == Guards {} { return true }
  }

  false
}
