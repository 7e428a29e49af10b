// Why a step keeps the rules, one transition at a time.
part of machine

// A step that began at `start` has got to `now`, by replacing these modes.
spec fn Machine.is_partway(self, start: State, replaced: u64, now: State) -> Bool {
  opaque

  change = Change { exits: start.active & replaced, entries: now.active & replaced }
  if @is_valid(start) { @is_valid(now) and @is_change(start, change, now) }
}

spec fn Rule.applied_to(self, state: State) -> State {
  State { active: @modes.applied_to(state.active), timers: @timers.applied_to(state.timers) }
}

proof fn taking_a_rule(
  machine: Machine,
  rule: Rule,
  source: Bit,
  start: State,
  replaced: u64,
  now: State,
) {
  spec tree = machine.hierarchy
  spec region = rule.modes.clear

  require rule.is_sound(source, tree, machine.timers), has_bit(start.active, source)
  require machine.is_partway(start, replaced, now), not overlap(region, replaced)

  claim every mode in 0..64 {
    if has_bit(region, mode) { mode < tree.nodes.size }
  }

  claim machine.is_partway(start, replaced | region, rule.applied_to(now))

  if machine.is_valid(start) {
    // The source may have been left by now, but nothing in the rule's region has.
    prove overlap(start.active, region)
    prove overlap(now.active, region)
    prove every wanted: u64 {
      if tree.is_obeyed_by(wanted)
          and overlap(wanted, region)
          and rule.modes.set == region & wanted {
        tree.is_obeyed_by(rule.applied_to(now).active)
      }
    } by {
      replacing_obeys(tree, region, now.active, wanted)
    }

    region_is_isolated(machine.timers, tree, region, now.active)
    replacing_timers(
      machine.timers, now.timers, now.active, region, rule.modes.set, rule.timers.clear,
      rule.timers.set,
    )
    prove machine.is_valid(rule.applied_to(now))
  }
}

// A mode with an enabled transition that's no longer waiting holds back the groups around it. If it
// had a turn, some of its region has been replaced.
spec fn Offer.is_settled_except(self, waiting: u64, replaced: u64) -> Bool {
  opaque

  every source, node in @tree.nodes {
    if not has_bit(waiting, source) and @choice(source) is some(rule) {
      not overlap(node.ancestors, waiting)
        and if @gives_turn_to(source) { overlap(rule.modes.clear, replaced) }
    }
  }
}

// Whether `source` had a turn, and its whole region is among the `replaced` modes, as it chose.
spec fn Offer.has_taken(self, source: Int, replaced: u64, now: u64) -> Bool {
  opaque

  @choice(source) is some(rule)
    and @gives_turn_to(source)
    and rule.modes.clear & ~replaced == 0
    and Change { exits: @state.active & replaced, entries: now & replaced }.includes(
      rule.modes, @state.active,
    )
}

spec fn Offer.explains_all(self, replaced: u64, now: u64) -> Bool {
  opaque

  every mode in 0..64 {
    if has_bit(replaced, mode) {
      any source in 0..64 {
        @has_taken(source, replaced, now)
          and @choice(source) is some(rule)
          and has_bit(rule.modes.clear, mode)
      }
    }
  }
}

proof fn taking_a_turn(offer: Offer, source: Bit, waiting: u64, replaced: u64) {
  require source < offer.tree.nodes.size,
    has_bit(waiting, source),
    offer.is_settled_except(waiting, replaced)
  require every mode in 0..64 {
    if has_bit(waiting, mode) and offer.tree.is_within(mode, source) { mode == source }
  }

  spec rest = waiting & ~bit(source)
  spec unblocked = rest & ~offer.tree.nodes[source].ancestors
  claim offer.gives_turn_to(source)
  claim if offer.choice(source) is none { offer.is_settled_except(rest, replaced) }
  claim if offer.choice(source) is some(rule) and overlap(rule.modes.clear, replaced) {
    offer.is_settled_except(unblocked, replaced)
  }

  claim if offer.choice(source) is some(rule)
      and overlap(rule.modes.clear, replaced | rule.modes.clear) {
    offer.is_settled_except(unblocked, replaced | rule.modes.clear)
  }

  unfold offer.is_settled_except(waiting, replaced)
  prove every middle in 0..64, group in 0..64 {
    if offer.tree.is_within(source, middle) and offer.tree.is_within(middle, group) {
      offer.tree.is_within(source, group)
    }
  } by {
    hierarchy.inside_is_inside(offer.tree, group)
  }
}

proof fn explaining_a_rule(
  offer: Offer,
  timers: Timers,
  source: Bit,
  rule: Rule,
  replaced: u64,
  now: u64,
) {
  require offer.choice(source) == rule,
    offer.gives_turn_to(source),
    offer.explains_all(replaced, now)
  require rule.modes.clear & replaced == 0, rule.is_sound(source, offer.tree, timers)

  spec more = replaced | rule.modes.clear
  claim offer.explains_all(more, rule.modes.applied_to(now)) and overlap(rule.modes.clear, more)

  prove rule.modes.set & ~rule.modes.clear == 0 and overlap(rule.modes.clear, more)

  after = rule.modes.applied_to(now)
  prove offer.has_taken(source, more, after)

  // The regions don't overlap, so this rule undoes nothing that an earlier one did.
  prove every earlier in 0..64 {
    if offer.has_taken(earlier, replaced, now) { offer.has_taken(earlier, more, after) }
  } by {
    if offer.choice(earlier) is some(taken) {
      update_survives(taken.modes, rule.modes, offer.state.active, replaced, now)
    }
  }

  unfold offer.explains_all(replaced, now)
}

proof fn update_survives(earlier: Update, later: Update, active: u64, replaced: u64, now: u64) {
  require earlier.clear & ~replaced == 0, later.clear & replaced == 0, later.set & ~later.clear == 0
  require Change { exits: active & replaced, entries: now & replaced }.includes(earlier, active)

  spec more = replaced | later.clear
  claim earlier.clear & ~more == 0
  claim Change { exits: active & more, entries: later.applied_to(now) & more }.includes(
    earlier, active,
  ) by bits
}

proof fn all_have_had_turns(offer: Offer, replaced: u64, now: u64) {
  require offer.handlers.by_source.size == offer.tree.nodes.size
  require offer.is_settled_except(0, replaced), offer.explains_all(replaced, now)

  spec change = Change { exits: offer.state.active & replaced, entries: now & replaced }
  claim offer.is_answered_by(change)

  // Both halves of the claim only need an explanation for some mode that was replaced.
  prove every mode in 0..64 {
    if has_bit(replaced, mode) { offer.explains(change, mode) }
  }
}

proof fn rule_makes_none_due(machine: Machine, rule: Rule, source: Bit, start: u64, now: u64) {
  require rule.is_sound(source, machine.hierarchy, machine.timers),
    machine.timers.lanes.none_fell_due(start, now)
  claim machine.timers.lanes.none_fell_due(start, rule.timers.applied_to(now))

  nothing_starts_due(
    machine.timers, now, rule.modes.clear, rule.modes.set, rule.timers.clear, rule.timers.set,
  )
}

// A mode that always times out has a timer, which starts whenever the mode is entered.
proof fn change_keeps_timers(machine: Machine, before: State, change: Change, after: State) {
  claim if machine.has_needed_timers(before) and machine.is_change(before, change, after) {
    machine.has_needed_timers(after)
  }
}

// A timeout stops one timer. If its mode always times out, that same step leaves the mode.
proof fn timeout_keeps_timers(
  machine: Machine,
  before: State,
  conditions: u64,
  change: Change,
  after: State,
) {
  claim if machine.has_needed_timers(before)
      and machine.is_timeout(before, conditions, change, after) {
    machine.has_needed_timers(after)
  }

  prove every mode: Bit, stopped: State {
    if has_bit(stopped.active, mode)
        and machine.always_times_out(mode)
        and machine.timeout_of(mode, stopped, conditions).is_answered_by(change) {
      has_bit(change.exits, mode)
    }
  } by {
    timeout_leaves(machine, mode, stopped, conditions, change)
  }
}

proof fn timeout_leaves(
  machine: Machine,
  mode: Bit,
  before: State,
  conditions: u64,
  change: Change,
) {
  spec offer = machine.timeout_of(mode, before, conditions)

  require has_bit(before.active, mode), machine.always_times_out(mode), offer.is_answered_by(change)

  claim has_bit(change.exits, mode)

  unfold machine.always_times_out(mode)
  unfold offer.choice(mode)
  prove offer.choice(mode) is some(rule) and has_bit(rule.modes.clear, mode)

  // No other mode is offered the timeout, so that rule has none to lose to.
  prove every other in 0..64 { other == mode or offer.choice(other) is none }
  prove offer.choice(mode) is some(rule) and change.includes(rule.modes, before.active)
}

pub spec fn Machine.timeouts_all_leave(self, mode: Bit) -> Bool {
  opaque

  every rule in @rules(:timeout, mode) { has_bit(rule.modes.clear, mode) }
}

// What a new rule does to whether `mode` always times out.
pub proof fn adding_a_rule(
  earlier: Machine,
  machine: Machine,
  trigger: Trigger,
  source: Bit,
  target: Bit,
  guards: Guards,
  mode: Bit,
) {
  require machine.has_added(earlier, trigger, source)
  require machine.has_rule(trigger, source, earlier.rule_count(trigger, source), target, guards)

  spec is_ours = trigger is :timeout and source == mode
  claim machine.timeouts_all_leave(mode)
    == (earlier.timeouts_all_leave(mode)
      and not (is_ours and machine.hierarchy.is_inside(target, mode)))
  claim machine.always_times_out(mode)
    == (earlier.always_times_out(mode)
      or (is_ours and machine.timeouts_all_leave(mode) and guards == Guards {}))
}
