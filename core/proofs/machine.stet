// Why a step keeps the rules, one transition at a time.
part of machine

// A step that began at `start` has got to `now`, by replacing these modes.
spec fn Machine.is_partway(self, start: State, replaced: u64, now: State) -> Bool {
  opaque

  change = Change { exits: start.active & replaced, entries: now.active & replaced }
  if @is_valid(start) { @is_valid(now) and @is_change(start, change, now) }
}

spec fn Rule.applied_to(self, state: State) -> State {
  State { active: @modes.applied_to(state.active), timers: @timers.applied_to(state.timers) }
}

proof fn taking_a_rule(
  machine: Machine,
  rule: Rule,
  source: Bit,
  start: State,
  replaced: u64,
  now: State,
) {
  spec tree = machine.hierarchy
  spec region = rule.modes.clear

  require rule.is_sound(source, tree, machine.timers), has_bit(start.active, source)
  require machine.is_partway(start, replaced, now), not overlap(region, replaced)

  claim machine.is_partway(start, replaced | region, rule.applied_to(now))

  unfold machine.is_partway(start, replaced, now)
  unfold rule.is_sound(source, tree, machine.timers)
  if machine.is_valid(start) {
    // The source may have been left by now, but nothing in the rule's region has.
    prove overlap(start.active, region)
    prove overlap(now.active, region)
    prove every wanted: u64 {
      if tree.is_obeyed_by(wanted)
          and overlap(wanted, region)
          and rule.modes.set == region & wanted {
        tree.is_obeyed_by(rule.applied_to(now).active)
      }
    } by {
      replacing_obeys(tree, region, now.active, wanted)
    }

    region_is_isolated(machine.timers, tree, region, now.active)
    replacing_timers(
      machine.timers, now.timers, now.active, region, rule.modes.set, rule.timers.clear,
      rule.timers.set,
    )
    prove machine.is_valid(rule.applied_to(now))
  }
}
