// Runs a chart. Modes are bits here, events are numbers and transitions are masks.
part behavior, proofs/automatic, proofs/machine

import ./bits { Bit, bit, has, highest, overlap }
import ./errors { RestoreError, ShiftError }
import ./hierarchy { Hierarchy, Ticks, replacing_obeys, root }
import ./lanes as lane_word { has_counted, no_more_are_due }
import ./timers {
  Timers, TooWide, active_modes_are_apart, counting_down, due_lane_has_a_mode, fewer_are_due,
  nothing_starts_due, region_is_isolated, replacing_timers, running_lanes_are_owned, shifting,
  stopping,
}

// A machine that would take more automatic steps than this in a row is restless, and takes none.
// The claims hold this to `promised_step_limit`.
const max_automatic_steps = 64

pub data State { active: u64, timers: u64 }

// The modes that a step left, and those that it entered. A mode that restarted is in both.
pub data Change { exits: u64, entries: u64 }

pub spec fn Change.is_below(self, size: Int) -> Bool {
  every mode in 0..64 {
    if has_bit(@exits | @entries, mode) { mode < size }
  }
}

// What a transition asks of a word: under `mask`, it has to equal `wanted`. A bit that has to be
// both set and clear is wanted but left out of the mask, so that no word will do.
pub data Test { mask: u64 = 0, wanted: u64 = 0 }

pub spec fn Test.is_met(self, word: u64) -> Bool {
  every at in 0..64 { has_bit(word & @mask, at) == has_bit(@wanted, at) }
}

pub fn Test.ask(edit self, at: Bit, is_set: Bool) {
  claim every word: u64 {
    @is_met(word) == ((old self).is_met(word) and has_bit(word, at) == is_set)
  }

  var zeros = @mask ^ @wanted
  if is_set { @wanted |= bit(at) } else { zeros |= bit(at) }
  @mask = zeros ^ @wanted
}

fn Test.wrong_bits(self, word: u64) -> u64 {
  claim (result == 0) == @is_met(word)

  (word & @mask) ^ @wanted
}

// `stopped` has the flags of the lanes that mustn't be running.
pub data Guards { modes: Test = Test {}, conditions: Test = Test {}, stopped: u64 = 0 }

pub fn Guards.pass(self, state: State, conditions: u64) -> Bool {
  claim result
    == (@modes.is_met(state.active)
      and @conditions.is_met(conditions)
      and not overlap(state.timers, @stopped))

  (@modes.wrong_bits(state.active) | @conditions.wrong_bits(conditions)) == 0
    and (state.timers & @stopped) == 0
}

// What a transition does to a word.
data Update { clear: u64 = 0, set: u64 = 0 }

fn Update.applied_to(self, word: u64) -> u64 { (word & ~@clear) | @set }

// A compiled transition.
data Rule { guards: Guards, modes: Update, timers: Update }

// What `Machine.add` makes sure of. The rule clears a region that's active whenever its source is,
// and fills it from some configuration. It clears that region's lanes, and starts what it enters.
// Its guards read no more of a timer than its flag.
spec fn Rule.is_sound(self, source: Int, tree: Hierarchy, timers: Timers) -> Bool {
  opaque

  region = @modes.clear
  tree.is_region(region)
    and (every active: u64 {
      if tree.is_obeyed_by(active) and has_bit(active, source) { overlap(active, region) }
    })
    and (any wanted: u64 {
      tree.is_obeyed_by(wanted) and overlap(wanted, region) and @modes.set == region & wanted
    })
    and timers.is_mask(@timers.clear, region)
    and timers.have_started(@timers.set, @modes.set)
    and @guards.stopped & ~timers.lanes.flags == 0
}

pub type Trigger = event(Size) | timeout | automatic

// The rules for one trigger. `sources` has the modes that have any, so a step looks at no others.
type Handlers { sources: u64, by_source: List<List<Rule>> }

spec fn Handlers.are_sound(self, tree: Hierarchy, timers: Timers) -> Bool {
  @by_source.size == tree.nodes.size
    and (every source in 0..64 {
      has_bit(@sources, source) == (source < @by_source.size and @by_source[source].size > 0)
    })
    and every source, rules in @by_source {
      every rule in rules { rule.is_sound(source, tree, timers) }
    }
}

pub type Machine {
  pub readonly hierarchy: Hierarchy,
  pub readonly timers: Timers,
  by_event: List<Handlers>,
  timeouts: Handlers,
  automatic: Handlers,
}
  claim @hierarchy.is_complete() and @timers.suit(@hierarchy)
  claim every handlers in @by_event { handlers.are_sound(@hierarchy, @timers) }
  claim @timeouts.are_sound(@hierarchy, @timers)
  claim @automatic.are_sound(@hierarchy, @timers)
  claim every mode in 0..64 {
    if has_bit(@timeouts.sources, mode) { @timers.length(mode) is not none }
  }

pub type Refusal = crosses_parts | no_timer

pub fn Machine.new(take hierarchy: Hierarchy, event_count: Size) -> Machine fails TooWide {
  require hierarchy.is_complete()
  claim if succeeds {
    identical(result.hierarchy, old hierarchy) and result.event_count() == event_count
  }

  claim if succeeds {
    every trigger: Trigger, source: Bit { result.rule_count(trigger, source) == 0 }
  }

  timers = Timers(hierarchy)
  empty = Handlers { sources: 0, by_source: List.filled(hierarchy.nodes.size, []) }
  by_event = List.filled(event_count, empty)
  Machine { hierarchy, timers, by_event, timeouts: empty, automatic: empty }
}

pub spec fn Machine.event_count(self) -> Int { @by_event.size }

spec fn Machine.rules(self, trigger: Trigger, source: Bit) -> [Rule] {
  handlers = match trigger {
    :event(at) => @by_event.get(at)
    :timeout => some(@timeouts)
    :automatic => some(@automatic)
  }

  if handlers is some(found) { found.by_source.get(source) else [] } else { [] }
}

pub spec fn Machine.rule_count(self, trigger: Trigger, source: Bit) -> Int {
  @rules(trigger, source).size
}

// Whether the source's rule of this rank has these guards, replaces no more and no less than it
// should, and enters the target and otherwise first alternatives.
pub spec fn Machine.has_rule(
  self,
  trigger: Trigger,
  source: Bit,
  rank: Int,
  target: Bit,
  guards: Guards,
) -> Bool {
  @rules(trigger, source).get(rank) is some(rule)
    and rule.guards == guards
    and @hierarchy.is_reach(rule.modes.clear, source, target)
    and has_bit(rule.modes.clear, source) == not @hierarchy.is_inside(target, source)
    and has_bit(rule.modes.set, target)
    and @hierarchy.takes_defaults(rule.modes.set, target)
}

// Whether its only new rule is the source's last for this trigger.
pub spec fn Machine.has_added(self, earlier: Machine, trigger: Trigger, source: Bit) -> Bool {
  @rules(trigger, source).last() is some(rule) and every other: Trigger, mode: Bit {
    @rules(other, mode)
      == earlier.rules(other, mode) + if other == trigger and mode == source { [rule] } else { [] }
  }
}

// Compiles a transition. It ranks below those that its source already has.
pub fn Machine.add(edit self, trigger: Trigger, source: Bit, target: Bit, guards: Guards)
    fails Refusal {
  require (guards.stopped & ~@timers.lanes.flags) == 0
  claim identical(@hierarchy, old @hierarchy)
    and identical(@timers, old @timers)
    and @event_count() == (old self).event_count()
  claim if succeeds { @has_added(old self, trigger, source) }
  claim if succeeds {
    @has_rule(trigger, source, (old self).rule_count(trigger, source), target, guards)
  }

  if trigger is :timeout and @hierarchy.nodes[source].timer is none { fail :no_timer }

  replaced = @hierarchy.replaced(source, target) else fail :crosses_parts
  wanted = @hierarchy.configuration_with(target)
  entered = replaced & wanted
  modes = Update { clear: replaced, set: entered }

  // A mode elsewhere that shares one of these lanes can't be active along with the source.
  timers = Update { clear: @timers.mask(replaced), set: @timers.started(entered) }
  rule = Rule { guards, modes, timers }
  prove rule.is_sound(source, @hierarchy, @timers) by {
    active_modes_are_apart(@timers, @hierarchy, wanted, entered)
    prove overlap(wanted, replaced)
  }

  edit handlers = match trigger {
    :event(at) => @by_event[at]
    :timeout => @timeouts
    :automatic => @automatic
  }

  handlers.sources |= bit(source)
  handlers.by_source[source].push(rule)
}

pub fn Machine.start(self) -> State {
  claim @is_valid(result) and @timers.have_started(result.timers, result.active)
  claim @hierarchy.takes_defaults(result.active, root)

  active = @hierarchy.configuration_with(root)
  proof active_modes_are_apart(@timers, @hierarchy, active, active)
  State { active, timers: @timers.started(active) }
}

pub fn Machine.ticks_left(self, state: State, mode: Bit) -> Ticks? {
  claim if @timer(state, mode) is some(left) {
    result is some(ticks) and ticks == left
  } else {
    result is none
  }

  if has(state.active, mode) { @timers.ticks_left(state.timers, mode) } else { none }
}

// Adds `ticks` to a running timer, and returns what it then has left.
pub fn Machine.shift_timer(self, edit state: State, mode: Bit, ticks: Int) -> Ticks
    fails ShiftError {
  claim if fails { state == old state }
  claim if @timer(old state, mode) is some(before) {
    if before + ticks > (@timers.length(mode) else 0) {
      fails :too_long
    } else {
      succeeds and result == max(before + ticks, 0)
    }
  } else {
    fails :not_running
  }

  claim if @is_valid(old state) and succeeds {
    @is_valid(state) and @is_shift(old state, mode, result, state)
  }

  claim if @is_valid(old state) and @has_needed_timers(old state) { @has_needed_timers(state) }

  had = @ticks_left(state, mode) else fail :not_running
  length = @hierarchy.nodes[mode].timer else panic("a running timer has a length")

  // A timer with more than its length may not fit its lane, and its save couldn't be restored.
  if ticks > length - had { fail :too_long }

  left = max(had + ticks, 0)
  state.timers = @timers.with_ticks(state.timers, mode, u64(left))
  proof if @is_valid(old state) {
    active_modes_are_apart(@timers, @hierarchy, state.active, state.active)
    shifting(@timers, old state.timers, state.active, mode, state.timers)
  }

  left
}

// Refuses a state from outside if it breaks the tree's rules, or has lost a timer.
pub fn Machine.check_save(self, state: State) fails RestoreError {
  claim never panics
  claim succeeds == (@is_valid(state) and @has_needed_timers(state))
  claim (fails :impossible_modes) == not @hierarchy.is_obeyed_by(state.active)

  if not @hierarchy.is_configuration(state.active) { fail :impossible_modes }
  proof active_modes_are_apart(@timers, @hierarchy, state.active, state.active)
  if not @timers.allow(state.timers, state.active) { fail :impossible_timers }
  if @has_lost_timer(state) { fail :impossible_timers }
}

// Whether a state from outside has a stopped timer that these rules would never have left stopped.
fn Machine.has_lost_timer(self, state: State) -> Bool {
  claim result == not @has_needed_timers(state)

  for mode in 0..@hierarchy.nodes.size {
    if has(state.active, mode)
        and @ticks_left(state, mode) is none
        and @check_always_times_out(mode) {
      return true
    }
  }

  false
}

// Works out at run time what the spec function `always_times_out` defines.
fn Machine.check_always_times_out(self, mode: Bit) -> Bool {
  claim result == @always_times_out(mode)

  for rule in @timeouts.by_source[mode] {
    if not has(rule.modes.clear, mode) { return false }
    if rule.guards == Guards {} { return true }
  }

  false
}

pub fn Machine.send(self, edit state: State, event: Size, conditions: u64) -> Change {
  claim if @is_valid(old state) { @is_valid(state) and @is_change(old state, result, state) }
  claim result.is_below(@hierarchy.nodes.size)
  claim @answers(old state, event, conditions, result)

  @step(edit state, @by_event[event], state.active, conditions)
}

pub fn Machine.ticks_until_timeout(self, state: State) -> Ticks? {
  claim if @is_valid(state) { @is_soonest(state, result) }

  proof if @is_valid(state) { running_lanes_are_owned(@timers, state.timers, state.active) }
  if state.timers == 0 { return none }
  Int(@timers.lanes.ticks_until_due(state.timers, u64(Int.max_value())))
}

// The lanes that are due. As a number, this falls with each timeout until time moves on.
pub spec fn Machine.due(self, state: State) -> u64 { @timers.lanes.due(state.timers) }

// Takes the automatic step that's waiting. If there's none, it lets `ticks` pass until a timer is
// due, and delivers that one timeout. Returns none once they've all passed and nothing is due.
pub inline fn Machine.next_step(
  self,
  edit state: State,
  edit ticks: Ticks,
  conditions: u64,
) -> Change? {
  claim ticks <= old ticks
  claim result is none
    or ticks < old ticks
    or @due(state) < @due(old state)
    or (@due(state) == @due(old state)
      and @steps_to_rest(promised_step_limit, state, conditions)
        < @steps_to_rest(promised_step_limit, old state, conditions))
  claim if result is some(change) { change.is_below(@hierarchy.nodes.size) }
  claim if @is_valid(old state) { @is_valid(state) }
  claim if @is_valid(old state) and @has_needed_timers(old state) { @has_needed_timers(state) }
  claim if @is_valid(old state) and result is none {
    ticks == 0
      and @is_wait(old state, old ticks - ticks, state)
      and every mode in 0..64 { @timer(state, mode) != 0 }
  }

  spec was_waiting = @has_waiting_step(old state, conditions)
  claim if @is_valid(old state) and result is none { not @has_waiting_step(state, conditions) }
  claim if @is_valid(old state) and was_waiting {
    result is some(change)
      and ticks == old ticks
      and @is_automatic_step(old state, conditions, change, state)
      and @steps_to_rest(promised_step_limit, state, conditions)
        < @steps_to_rest(promised_step_limit, old state, conditions)
  }

  claim if @is_valid(old state) and not was_waiting and result is some(change) {
    any due: State {
      @is_wait(old state, old ticks - ticks, due) and @is_timeout(due, conditions, change, state)
    }
  }

  // Guards don't see how long a timer has left, so no step starts to wait while the ticks pass.
  if (state.active & @automatic.sources) != 0 and @waiting_step(state, conditions) is some(move) {
    state = move.state
    return move.change
  }

  proof no_sources_rest(self, state, conditions)
  lanes = @timers.lanes
  if lanes.due(state.timers) == 0 {
    // Every running lane has at least a tick left, so a single tick needs no search.
    passed = if ticks <= 1 { u64(ticks) } else { lanes.ticks_until_due(state.timers, u64(ticks)) }
    state.timers = lanes.count_down(state.timers, passed)
    proof counting_down(@timers, old state.timers, state.active, state.timers, passed)
    proof counts_are_unseen(self, old state, state, conditions)
    ticks -= Int(passed)
    if lanes.due(state.timers) == 0 { return none }
  }

  prove if @is_valid(state) { @timers.due_modes(state.timers, state.active) != 0 } by {
    due_lane_has_a_mode(@timers, state.timers, state.active)
  }

  @deliver_timeout(edit state, conditions)
}

// A step that hasn't been taken yet, and the state that it would lead to.
data Move { change: Change, state: State }

// Nothing remembers how many steps have been taken in a row, so each one looks ahead for itself.
fn Machine.waiting_step(self, state: State, conditions: u64) -> Move? {
  claim if @is_valid(state) { (result is not none) == @has_waiting_step(state, conditions) }
  claim if result is some(move) {
    @automatic_step(state, conditions) == move
      and @steps_to_rest(promised_step_limit, move.state, conditions)
        < @steps_to_rest(promised_step_limit, state, conditions)
  }

  move = try @automatic_step(state, conditions)
  proof nearer_to_rest(self, state, conditions)
  if @restless_mode(state, conditions) is none { move } else { none }
}

// The first mode that the step past the limit would leave, or none if the machine rests before it.
pub fn Machine.restless_mode(self, state: State, conditions: u64) -> Bit? {
  claim (result is not none) == @is_restless(state, conditions)
  claim if result is some(mode) {
    @step_after(promised_step_limit, state, conditions) is some(change)
      and change.exits != 0
      and mode == highest(change.exits)
  }

  claim if result is some(mode) { mode < @hierarchy.nodes.size }

  var ahead = state
  for taken in 0..max_automatic_steps {
    invariant @step_after(promised_step_limit - taken, ahead, conditions)
      == @step_after(promised_step_limit, state, conditions)

    ahead = (try @automatic_step(ahead, conditions)).state
  }

  highest((try @automatic_step(ahead, conditions)).change.exits)
}

// Returns none at rest. Every transition leaves some mode, so that's when a step would leave none.
fn Machine.automatic_step(self, state: State, conditions: u64) -> Move? {
  claim never panics
  claim terminates
  claim if @is_valid(state) { (result is none) == @is_at_rest(state, conditions) }

  spec outcome = @automatic_offer(state, conditions).outcome()
  claim result == if outcome.change.exits == 0 { none } else { some(outcome) }
  claim if result is some(move) {
    move.change.exits != 0
      and move.change.is_below(@hierarchy.nodes.size)
      and @due(move.state) <= @due(state)
  }

  claim if @is_valid(state) and result is some(move) {
    @is_valid(move.state) and @is_automatic_step(state, conditions, move.change, move.state)
  }

  claim if @is_valid(state) and @has_needed_timers(state) and result is some(move) {
    @has_needed_timers(move.state)
  }

  var next = state
  change = @step(edit next, @automatic, state.active, conditions)
  proof no_more_are_due(@timers.lanes, state.timers, next.timers)
  proof if @is_valid(state) { rest_leaves_nothing(self, state, conditions, change) }
  proof change_keeps_timers(self, state, change, next)
  if change.exits == 0 { none } else { Move { change, state: next } }
}

// Timeouts that are due together get a step each. In a shared step, an inner one would take
// precedence over an outer one, and the outer would be lost for good.
fn Machine.deliver_timeout(self, edit state: State, conditions: u64) -> Change {
  claim result.is_below(@hierarchy.nodes.size) and @due(state) < @due(old state)
  claim if @is_valid(old state) {
    @is_valid(state) and @is_timeout(old state, conditions, result, state)
  }

  claim if @is_valid(old state) and @has_needed_timers(old state) { @has_needed_timers(state) }

  mode = @hierarchy.first_innermost(@timers.due_modes(state.timers, state.active))
  state.timers = @timers.stopped(state.timers, mode)
  prove if @is_valid(old state) { @is_valid(state) and @is_stop(old state, mode, state) } by {
    active_modes_are_apart(@timers, @hierarchy, state.active, state.active)
    stopping(@timers, old state.timers, state.active, mode, state.timers)
  }

  spec stopped = state.timers
  change = @step(edit state, @timeouts, bit(mode), conditions)
  proof fewer_are_due(@timers, mode, old state.timers, stopped, state.timers)
  proof timeout_keeps_timers(self, old state, conditions, change, state)
  change
}

// Offers a trigger to each of the `offered` modes, from the inside out.
inline fn Machine.step(
  self,
  edit state: State,
  handlers: Handlers,
  offered: u64,
  conditions: u64,
) -> Change {
  spec offer = Offer { tree: @hierarchy, handlers, offered, state: old state, conditions }
  proved require handlers.are_sound(@hierarchy, @timers)
  proved require every mode in 0..64 {
    if has_bit(offered, mode) { has_bit(state.active, mode) }
  }

  claim if @is_valid(old state) { @is_valid(state) and @is_change(old state, result, state) }
  claim @timers.lanes.none_fell_due(old state.timers, state.timers)
  claim offer.is_answered_by(result) and result.is_below(@hierarchy.nodes.size)
  claim offer.outcome() == Move { change: result, state }

  var waiting = offered & handlers.sources, replaced: u64 = 0
  if waiting == 0 { return Change { exits: 0, entries: 0 } }

  before = state
  while waiting != 0 {
    decreases waiting
    invariant every mode in 0..64 {
      if has_bit(waiting, mode) { has_bit(offered, mode) and has_bit(handlers.sources, mode) }
    }

    invariant every mode in 0..64 {
      if has_bit(replaced, mode) { mode < @hierarchy.nodes.size }
    }

    invariant @timers.lanes.none_fell_due(old state.timers, state.timers)
    invariant @is_partway(old state, replaced, state)
    invariant offer.is_settled_except(waiting, replaced)
    invariant offer.explains_all(replaced, state.active)
    invariant offer.outcome_from(waiting, replaced, state) == offer.outcome()

    source = @hierarchy.first_innermost(waiting)
    proof taking_a_turn(offer, source, waiting, replaced)

    // The loop ends.
    proof bits.clearing_shrinks(waiting, source, @hierarchy.nodes[source].ancestors)
    proof unfold offer.choice(source)
    proof unfold offer.outcome_from(waiting, replaced, state)
    waiting &= ~bit(source)
    rules = handlers.by_source[source]
    rule = rules.first_where(each => each.guards.pass(before, conditions)) else continue

    // The groups around the source lose their turn, even if this rule then loses to an earlier
    // part's, by wanting to replace the same modes.
    waiting &= ~@hierarchy.nodes[source].ancestors
    if (rule.modes.clear & replaced) != 0 { continue }

    proof taking_a_rule(self, rule, source, old state, replaced, state)
    proof explaining_a_rule(offer, @timers, source, rule, replaced, state.active)
    proof rule_makes_none_due(self, rule, source, old state.timers, state.timers)
    replaced |= rule.modes.clear
    state.active = rule.modes.applied_to(state.active)
    state.timers = rule.timers.applied_to(state.timers)
  }

  proof all_have_had_turns(offer, replaced, state.active)  // No mode is waiting now.
  Change { exits: before.active & replaced, entries: state.active & replaced }
}
