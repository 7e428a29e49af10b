// Runs a chart. Modes are bits here, events are numbers and transitions are masks.
//
// This file takes a step, and each of the machine's other jobs has a part in machine/.
part machine/automatic, machine/guards, machine/rules, machine/saves, machine/ticks
part behavior, proofs/automatic, proofs/machine

import ./bits { Bit, bit, has, highest, overlap }
import ./errors { RestoreError, ShiftError }
import ./hierarchy { Hierarchy, Ticks, replacing_obeys, root }
import ./lanes as lane_word { has_counted, no_more_are_due }
import ./timers {
  Timers, TooWide, active_modes_are_apart, changing_one_timer, counting_down, due_lane_has_a_mode,
  fewer_are_due, nothing_starts_due, region_is_isolated, replacing_timers, running_lanes_are_owned,
}

pub data State { active: u64, timers: u64 }

// The modes that a step left, and those that it entered. A mode that restarted is in both.
pub data Change { exits: u64, entries: u64 }

pub spec fn Change.is_below(self, size: Int) -> Bool {
  every mode in 0..64 {
    if has_bit(@exits | @entries, mode) { mode < size }
  }
}

// A step that hasn't been taken yet, and the state that it would lead to.
data Move { change: Change, state: State }

pub type Machine {
  pub readonly hierarchy: Hierarchy,
  pub readonly timers: Timers,
  by_event: List<Handlers>,
  timeouts: Handlers,
  automatic: Handlers,
}
  claim @hierarchy.is_complete() and @timers.suit(@hierarchy)
  claim every handlers in @by_event { handlers.are_sound(@hierarchy, @timers) }
  claim @timeouts.are_sound(@hierarchy, @timers)
  claim @automatic.are_sound(@hierarchy, @timers)
  claim every mode in 0..64 {
    if has_bit(@timeouts.sources, mode) { @timers.length(mode) is not none }
  }

pub fn Machine.new(take hierarchy: Hierarchy, event_count: Size) -> Machine fails TooWide {
  require hierarchy.is_complete()
  claim if succeeds {
    identical(result.hierarchy, old hierarchy) and result.event_count() == event_count
  }

  claim if succeeds {
    every trigger: Trigger, source: Bit { result.rule_count(trigger, source) == 0 }
  }

  timers = Timers(hierarchy)
  empty = Handlers { sources: 0, by_source: List.filled(hierarchy.nodes.size, []) }
  by_event = List.filled(event_count, empty)
  Machine { hierarchy, timers, by_event, timeouts: empty, automatic: empty }
}

pub spec fn Machine.event_count(self) -> Int { @by_event.size }

pub fn Machine.start(self) -> State {
  claim @is_valid(result) and @timers.have_started(result.timers, result.active)
  claim @hierarchy.takes_defaults(result.active, root)

  active = @hierarchy.configuration_with(root)
  proof active_modes_are_apart(@timers, @hierarchy, active, active)
  State { active, timers: @timers.started(active) }
}

pub fn Machine.send(self, edit state: State, event: Size, conditions: u64) -> Change {
  claim if @is_valid(old state) { @is_valid(state) and @is_change(old state, result, state) }
  claim result.is_below(@hierarchy.nodes.size)
  claim @answers(old state, event, conditions, result)

  @step(edit state, @by_event[event], state.active, conditions)
}

// Offers a trigger to each of the `offered` modes, from the inside out.
inline fn Machine.step(
  self,
  edit state: State,
  handlers: Handlers,
  offered: u64,
  conditions: u64,
) -> Change {
  spec offer = Offer { tree: @hierarchy, handlers, offered, state: old state, conditions }
  proved require handlers.are_sound(@hierarchy, @timers)
  proved require every mode in 0..64 {
    if has_bit(offered, mode) { has_bit(state.active, mode) }
  }

  claim if @is_valid(old state) { @is_valid(state) and @is_change(old state, result, state) }
  claim @timers.lanes.none_fell_due(old state.timers, state.timers)
  claim offer.is_answered_by(result) and result.is_below(@hierarchy.nodes.size)
  claim offer.outcome() == Move { change: result, state }

  var waiting = offered & handlers.sources, replaced: u64 = 0
  if waiting == 0 { return Change { exits: 0, entries: 0 } }

  before = state
  while waiting != 0 {
    decreases waiting
    invariant every mode in 0..64 {
      if has_bit(waiting, mode) { has_bit(offered, mode) and has_bit(handlers.sources, mode) }
    }

    invariant every mode in 0..64 {
      if has_bit(replaced, mode) { mode < @hierarchy.nodes.size }
    }

    invariant @timers.lanes.none_fell_due(old state.timers, state.timers)
    invariant @is_partway(old state, replaced, state)
    invariant offer.is_settled_except(waiting, replaced)
    invariant offer.explains_all(replaced, state.active)
    invariant offer.outcome_from(waiting, replaced, state) == offer.outcome()

    source = @hierarchy.first_innermost(waiting)
    proof taking_a_turn(offer, source, waiting, replaced)

    // The loop ends.
    proof bits.clearing_shrinks(waiting, source, @hierarchy.nodes[source].ancestors)
    proof unfold offer.choice(source)
    proof unfold offer.outcome_from(waiting, replaced, state)
    waiting &= ~bit(source)
    rules = handlers.by_source[source]
    rule = rules.first_where(each => each.guards.pass(before, conditions)) else continue

    // The groups around the source lose their turn, even if this rule then loses to an earlier
    // part's, by wanting to replace the same modes.
    waiting &= ~@hierarchy.nodes[source].ancestors
    if (rule.modes.clear & replaced) != 0 { continue }

    proof taking_a_rule(self, rule, source, old state, replaced, state)
    proof explaining_a_rule(offer, @timers, source, rule, replaced, state.active)
    proof rule_makes_none_due(self, rule, source, old state.timers, state.timers)
    replaced |= rule.modes.clear
    state.active = rule.modes.applied_to(state.active)
    state.timers = rule.timers.applied_to(state.timers)
  }

  proof all_have_had_turns(offer, replaced, state.active)  // No mode is waiting now.
  Change { exits: before.active & replaced, entries: state.active & replaced }
}
