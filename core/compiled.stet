// How a chart has to match the transitions that its caller wrote. These are the terms that the
// claims on `compile` are written in.
part of modes

// Its rules are the first `done` transitions and no others, each in the order that it's written.
spec fn Chart.has_compiled(
  self,
  transitions: [Transition<Mode, Event, Condition>],
  done: Int,
) -> Bool {
  opaque

  0 <= done <= transitions.size
    and (every trigger: machine.Trigger, source: Bit {
      @machine.rule_count(trigger, source) == @count_from(transitions[..done], trigger, source)
    })
    and every at in 0..done { @has_in_order(transitions, at) }
}

// A transition's rule ranks just below those written before it with the same trigger and source.
spec fn Chart.has_in_order(
  self,
  transitions: [Transition<Mode, Event, Condition>],
  at: Int,
) -> Bool {
  opaque

  transitions.get(at) is some(transition)
    and @numbering.find(transition.from) is some(source)
    and @has_rule(transition, @count_from(transitions[..at], trigger_of(transition.on), source))
}

spec fn Chart.count_from(
  self,
  transitions: [Transition<Mode, Event, Condition>],
  trigger: machine.Trigger,
  source: Bit,
) -> Int {
  transitions.count(each => trigger_of(each.on) == trigger and @numbering.find(each.from) == source)
}

spec fn trigger_of<Event: Enum>(on: Trigger<Event>) -> machine.Trigger {
  match on {
    :event(named) => :event(named.position())
    :timeout => :timeout
    :automatic => :automatic
  }
}

spec fn Chart.has_rule(self, transition: Transition<Mode, Event, Condition>, rank: Int) -> Bool {
  opaque

  @numbering.find(transition.from) is some(from)
    and @numbering.find(transition.to) is some(to)
    and any guards: Guards {
      @machine.has_rule(trigger_of(transition.on), from, rank, to, guards)
        and mean_the_same(@numbering, @machine.timers, guards, transition.when)
        and (guards == Guards {}) == transition.when.is_empty()
    }
}

// Whether its only new rule is for this transition, and ranks last.
spec fn Chart.has_added(
  self,
  earlier: Chart<Mode, Event, Condition>,
  transition: Transition<Mode, Event, Condition>,
) -> Bool {
  trigger = trigger_of(transition.on)
  identical(@numbering, earlier.numbering)
    and identical(@machine.hierarchy, earlier.machine.hierarchy)
    and identical(@machine.timers, earlier.machine.timers)
    and @numbering.find(transition.from) is some(source)
    and @machine.has_added(earlier.machine, trigger, source)
    and @has_rule(transition, earlier.machine.rule_count(trigger, source))
}

// Whether the caller gave a mode a timeout with no guards, and neither that one nor any of its
// timeouts written earlier goes to a mode inside it.
spec fn Chart.always_times_out(
  self,
  transitions: [Transition<Mode, Event, Condition>],
  mode: Bit,
) -> Bool {
  opaque

  any last, transition in transitions {
    @is_timeout_of(transition, mode)
      and transition.when.is_empty()
      and @timeouts_all_leave(transitions[..last + 1], mode)
  }
}

spec fn Chart.timeouts_all_leave(
  self,
  transitions: [Transition<Mode, Event, Condition>],
  mode: Bit,
) -> Bool {
  every transition in transitions {
    if @is_timeout_of(transition, mode) { not @goes_inside(transition, mode) }
  }
}

spec fn Chart.is_timeout_of(
  self,
  transition: Transition<Mode, Event, Condition>,
  mode: Bit,
) -> Bool {
  transition.on is :timeout and @numbering.find(transition.from) == mode
}

spec fn Chart.goes_inside(self, transition: Transition<Mode, Event, Condition>, mode: Bit) -> Bool {
  @numbering.find(transition.to) is some(to) and @machine.hierarchy.is_inside(to, mode)
}

spec fn passes<Mode: Enum, Condition: Enum>(
  numbering: Numbering<Mode>,
  timers: Timers,
  guard: Guard<Mode, Condition>,
  state: State,
  conditions: Conditions<Condition>,
) -> Bool {
  opaque

  match guard {
    :holds(condition) => conditions.has(condition)
    :unless(condition) => not conditions.has(condition)
    :active(mode) => numbering.is_in(state.active, mode)
    :inactive(mode) => not numbering.is_in(state.active, mode)
    :spent(mode) => numbering.find(mode) is some(at)
      and has_bit(state.active, at)
      and timers.length(at) is not none
      and timers.ticks(state.timers, at) is none
  }
}

spec fn mean_the_same<Mode: Enum, Condition: Enum>(
  numbering: Numbering<Mode>,
  timers: Timers,
  guards: Guards,
  when: [Guard<Mode, Condition>],
) -> Bool {
  opaque

  every state: State, conditions: Conditions<Condition> {
    guards.pass(state, conditions.word)
      == every guard in when { passes(numbering, timers, guard, state, conditions) }
  }
}
