// Why automatic steps come to an end, and why passing time doesn't start any.
part of machine

// How many automatic steps would follow in a row, counting no further than `limit`.
pub spec fn Machine.steps_to_rest(self, limit: Int, state: State, conditions: u64) -> Int {
  decreases limit
  claim 0 <= result <= max(limit, 0)

  if limit <= 0 { return 0 }
  move = @automatic_step(state, conditions) else return 0
  1 + @steps_to_rest(limit - 1, move.state, conditions)
}

proof fn nearer_to_rest(machine: Machine, state: State, conditions: u64) {
  claim if not machine.is_restless(state, conditions)
      and machine.automatic_step(state, conditions) is some(move) {
    machine.steps_to_rest(promised_step_limit, move.state, conditions)
      < machine.steps_to_rest(promised_step_limit, state, conditions)
  }

  if machine.automatic_step(state, conditions) is some(move) {
    limit_is_unreached(machine, promised_step_limit - 1, move.state, conditions)
  }
}

proof fn limit_is_unreached(machine: Machine, limit: Size, state: State, conditions: u64) {
  decreases limit
  claim if machine.step_after(limit, state, conditions) is none {
    machine.steps_to_rest(limit + 1, state, conditions)
      == machine.steps_to_rest(limit, state, conditions)
  }

  if limit > 0 and machine.automatic_step(state, conditions) is some(move) {
    limit_is_unreached(machine, limit - 1, move.state, conditions)
  }
}

proof fn no_sources_rest(machine: Machine, state: State, conditions: u64) {
  claim if state.active & machine.automatic.sources == 0 { machine.is_at_rest(state, conditions) }
}

proof fn rest_leaves_nothing(machine: Machine, state: State, conditions: u64, change: Change) {
  spec offer = machine.automatic_offer(state, conditions)

  require machine.is_valid(state), offer.is_answered_by(change)

  claim (change.exits == 0) == machine.is_at_rest(state, conditions)

  if change.exits != 0 { prove offer.explains(change, bits.lowest(change.exits)) }

  prove every source in 0..64 {
    if offer.choice(source) is not none { change.exits != 0 }
  } by {
    enabled_leaves_something(machine, state, conditions, change, source)
  }
}

// Either the source has a turn, or it's held back by a later mode that's enabled too.
proof fn enabled_leaves_something(
  machine: Machine,
  state: State,
  conditions: u64,
  change: Change,
  source: Bit,
) {
  spec offer = machine.automatic_offer(state, conditions)

  require machine.is_valid(state), offer.is_answered_by(change), offer.choice(source) is not none
  decreases bits.word_size - source

  claim change.exits != 0

  prove every inner in source + 1..64 {
    if offer.choice(inner) is not none { change.exits != 0 }
  } by {
    enabled_leaves_something(machine, state, conditions, change, inner)
  }

  prove every winner in 0..64 {
    if offer.choice(winner) is some(rule) and change.includes(rule.modes, state.active) {
      change.exits != 0
    }
  } by {
    if offer.choice(winner) is some(rule) {
      prove rule.is_sound(winner, machine.hierarchy, machine.timers)
      prove overlap(state.active, rule.modes.clear)
    }
  }
}

// Whether two states differ only in how long their running timers have left.
spec fn Machine.are_alike(self, one: State, other: State) -> Bool {
  flags = @timers.lanes.flags
  one.active == other.active and one.timers & flags == other.timers & flags
}

proof fn counts_are_unseen(machine: Machine, one: State, other: State, conditions: u64) {
  require machine.are_alike(one, other)
  claim machine.has_waiting_step(one, conditions) == machine.has_waiting_step(other, conditions)

  alike_choices(machine, one, other, conditions)
  alike_runs(machine, promised_step_limit, one, other, conditions)
}

proof fn alike_choices(machine: Machine, one: State, other: State, conditions: u64) {
  require machine.are_alike(one, other)
  claim every source in 0..64 {
    machine.automatic_offer(one, conditions).choice(source)
      == machine.automatic_offer(other, conditions).choice(source)
  } by {
    unfold machine.automatic_offer(one, conditions).choice(source)
    unfold machine.automatic_offer(other, conditions).choice(source)
    prove every rule in machine.rules(:automatic, source) {
      rule.guards.pass(one, conditions) == rule.guards.pass(other, conditions)
    } by {
      unfold rule.is_sound(source, machine.hierarchy, machine.timers)
    }
  }
}

proof fn alike_runs(machine: Machine, earlier: Size, one: State, other: State, conditions: u64) {
  require machine.are_alike(one, other)
  decreases earlier
  claim machine.step_after(earlier, one, conditions)
    == machine.step_after(earlier, other, conditions)

  alike_choices(machine, one, other, conditions)
  alike_outcomes(
    machine,
    machine.automatic_offer(one, conditions),
    machine.automatic_offer(other, conditions),
    one.active & machine.automatic.sources,
    0,
    one,
    other,
  )
  if earlier > 0
      and machine.automatic_step(one, conditions) is some(ours)
      and machine.automatic_step(other, conditions) is some(theirs) {
    alike_runs(machine, earlier - 1, ours.state, theirs.state, conditions)
  }
}

// Where a step ends up. It follows `step` a turn at a time, just so that two steps can be compared.
spec fn Offer.outcome(self) -> Move { @outcome_from(@offered & @handlers.sources, 0, @state) }

spec fn Offer.outcome_from(self, waiting: u64, replaced: u64, now: State) -> Move {
  opaque

  decreases waiting

  if waiting != 0 and @tree.first_innermost(waiting) returns source and source < @tree.nodes.size {
    rest = waiting & ~bit(source)
    unblocked = rest & ~@tree.nodes[source].ancestors
    proof bits.clearing_shrinks(waiting, source, @tree.nodes[source].ancestors)
    rule = @choice(source) else return @outcome_from(rest, replaced, now)
    if (rule.modes.clear & replaced) != 0 { return @outcome_from(unblocked, replaced, now) }
    return @outcome_from(unblocked, replaced | rule.modes.clear, rule.applied_to(now))
  }

  Move {
    change: Change { exits: @state.active & replaced, entries: now.active & replaced },
    state: now,
  }
}

proof fn alike_outcomes(
  machine: Machine,
  one: Offer,
  other: Offer,
  waiting: u64,
  replaced: u64,
  ours: State,
  theirs: State,
) {
  require identical(one.tree, other.tree), one.state.active == other.state.active
  require every source in 0..64 { one.choice(source) == other.choice(source) }
  require machine.are_alike(ours, theirs)
  decreases waiting

  spec first = one.outcome_from(waiting, replaced, ours)
  spec second = other.outcome_from(waiting, replaced, theirs)
  claim first.change == second.change and machine.are_alike(first.state, second.state)

  if waiting != 0
      and one.tree.first_innermost(waiting) returns source
      and source < one.tree.nodes.size {
    rest = waiting & ~bit(source)
    unblocked = rest & ~one.tree.nodes[source].ancestors
    alike_outcomes(machine, one, other, rest, replaced, ours, theirs)
    alike_outcomes(machine, one, other, unblocked, replaced, ours, theirs)
    if one.choice(source) is some(rule) {
      more = replaced | rule.modes.clear
      alike_outcomes(
        machine,
        one,
        other,
        unblocked,
        more,
        rule.applied_to(ours),
        rule.applied_to(theirs),
      )
    }
  }
}
