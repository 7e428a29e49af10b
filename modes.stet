// Nested and parallel state machines whose whole configuration is one integer.

pub module

part core/compiled, proofs/modes

import type_parts { Nothing }
import ./core/bits { Bit, bit, word_size }
import ./core/conditions as condition_set
import ./core/description
import ./core/enum
import ./core/errors
import ./core/hierarchy
import ./core/machine { Change, Guards, Machine, State, promised_step_limit }
import ./core/numbering { Numbering, number }
import ./core/step
import ./core/timers { Timers }

pub type Kind = hierarchy.Kind
pub type Ticks = hierarchy.Ticks
pub type TimerLength = hierarchy.TimerLength

pub trait Enum = enum.Enum
pub type Tree<Mode: Enum> = description.Tree<Mode>

pub type Transition<Mode: Enum, Event: Enum, Condition: Enum = Nothing> =
  description.Transition<Mode, Event, Condition>

pub type Trigger<Event: Enum> = description.Trigger<Event>
pub type Guard<Mode: Enum, Condition: Enum = Nothing> = description.Guard<Mode, Condition>
pub type Conditions<Condition: Enum> = condition_set.Conditions<Condition>
pub type ChartError<Mode: Enum> = errors.ChartError<Mode>
pub type ShiftError = errors.ShiftError
pub type RestoreError = errors.RestoreError
pub type Step<Mode: Enum> = step.Step<Mode>
pub type Action<Mode: Enum> = step.Action<Mode>

// A mode with nothing inside it. Any mode or group may have a timer, which starts whenever it's
// entered, and is canceled when it's left.
pub fn leaf<Mode: Enum>(mode: Mode, timer: TimerLength? = none) -> Tree<Mode> {
  all_of(mode, [], timer)
}

// A group of alternatives. While it's active, so is exactly one of them. It starts in the first.
pub fn one_of<Mode: Enum>(
  mode: Mode,
  take alternatives: List<Tree<Mode>>,
  timer: TimerLength? = none,
) -> Tree<Mode> {
  Tree { mode, kind: :alternatives, children: alternatives, timer }
}

// A parallel group. While it's active, so are all of its parts.
pub fn all_of<Mode: Enum>(
  mode: Mode,
  take parts: List<Tree<Mode>>,
  timer: TimerLength? = none,
) -> Tree<Mode> {
  Tree { mode, kind: :parallel, children: parts, timer }
}

// A compiled description. It never changes, so any number of controllers can share it.
pub type Chart<Mode: Enum, Event: Enum, Condition: Enum = Nothing> {
  numbering: Numbering<Mode>,
  machine: Machine,
  fingerprint: u64,
}
  claim @numbering.describes(@machine.hierarchy)
    and @numbering.has_all_children(@machine.hierarchy, 0)
  claim @machine.event_count() == Event.count()

// One running machine. Its two words only make sense for one tree, so it carries that tree's
// fingerprint, and a chart with another panics instead of misreading them.
pub type Controller<Mode: Enum> { state: State, fingerprint: u64 }

// Whether the controller's modes obey the tree, and its timers fit those modes. `start` and
// `restore` only give such controllers, and every other call keeps them so.
pub spec fn Chart.is_valid(self, controller: Controller<Mode>) -> Bool {
  @can_run(controller) and @machine.is_valid(controller.state)
}

// Whether each active mode that always times out has its timer running. `start` and `restore` only
// give such controllers, and this chart's calls keep them so. Another chart's calls may not.
pub spec fn Chart.has_needed_timers(self, controller: Controller<Mode>) -> Bool {
  @machine.has_needed_timers(controller.state)
}

pub spec fn Chart.has_no_timeout_due(self, controller: Controller<Mode>) -> Bool {
  @machine.outlasts(controller.state, 0)
}

// How many automatic steps would follow in a row, counting no further than 64.
pub spec fn Chart.steps_to_rest(
  self,
  controller: Controller<Mode>,
  conditions: Conditions<Condition>,
) -> Int {
  @machine.steps_to_rest(promised_step_limit, controller.state, conditions.word)
}

// The tree that was compiled, and then each of the trees inside it.
pub spec fn Chart.subtrees(self) -> [Tree<Mode>] { @numbering.subtrees }

// The length that the caller's tree gives a mode's timer.
pub spec fn Chart.timer_length(self, mode: Mode) -> TimerLength? {
  @subtrees()[try @numbering.find(mode)].timer
}

// Whether the actions that a step has yet to give include this mode's exit.
pub spec fn Chart.leaves(self, taken: Step<Mode>, mode: Mode) -> Bool {
  @numbering.is_in(step.change_of(taken).exits, mode)
}

// Whether the actions that a step has yet to give include this mode's entry.
pub spec fn Chart.enters(self, taken: Step<Mode>, mode: Mode) -> Bool {
  @numbering.is_in(step.change_of(taken).entries, mode)
}

pub fn Chart.compile(
  tree: Tree<Mode>,
  transitions: [Transition<Mode, Event, Condition>],
) -> Chart<Mode, Event, Condition> fails ChartError<Mode> {
  claim if succeeds { identical(result.subtrees().first(), some(tree)) }
  claim if succeeds { result.has_compiled(transitions, transitions.size) }
  claim if succeeds {
    every mode: Bit {
      result.machine.always_times_out(mode) == result.always_times_out(transitions, mode)
    }
  }

  if Condition.count() > word_size { fail :too_many_conditions }

  (numbering, nesting) = number(tree)
  fingerprint = numbering.fingerprint(nesting)
  machine = Machine(nesting, Event.count()) catch wide { fail :timers_too_wide(wide.bits) }
  var chart = Chart<Mode, Event, Condition> { numbering, machine, fingerprint }
  for done, transition in transitions {
    // Adding a transition keeps the rules of those before it, and ranks below them.
    invariant chart.has_compiled(transitions, done)
    invariant every mode: Bit { chart.times_out_as_written(transitions[..done], mode) }

    spec earlier = chart
    chart.add(transition)
    proof compiling_one_more(earlier, chart, transitions, done)
    prove every mode: Bit { chart.times_out_as_written(transitions[..done + 1], mode) } by {
      timeouts_stay_as_written(earlier, chart, transitions, done, mode)
    }
  }

  chart
}

fn Chart.add(edit self, transition: Transition<Mode, Event, Condition>) fails ChartError<Mode> {
  claim identical(@numbering, old @numbering)
  claim if succeeds { @has_added(old self, transition) }

  source = @numbering.bit_of(transition.from)
  target = @numbering.bit_of(transition.to)
  guards = @compile_guards(transition.when)
  trigger: machine.Trigger = match transition.on {
    :event(event) => :event(event.position())
    :timeout => :timeout
    :automatic => :automatic
  }

  @machine.add(trigger, source, target, guards) catch refusal {
    match refusal {
      :crosses_parts => fail :crosses_parts(transition.from, transition.to)
      :no_timer => fail :no_timer(transition.from)
    }
  }
}

fn Chart.compile_guards(self, when: [Guard<Mode, Condition>]) -> Guards fails ChartError<Mode> {
  claim if succeeds { mean_the_same(@numbering, @machine.timers, result, when) }
  claim if succeeds { (result == Guards {}) == when.is_empty() }

  var guards = Guards {}
  for guard in when { @add_guard(edit guards, guard) }

  guards
}

fn Chart.add_guard(self, edit guards: Guards, guard: Guard<Mode, Condition>)
    fails ChartError<Mode> {
  claim if succeeds { guards != Guards {} }
  claim if succeeds {
    every state: State, conditions: Conditions<Condition> {
      guards.pass(state, conditions.word)
        == ((old guards).pass(state, conditions.word)
          and passes(@numbering, @machine.timers, guard, state, conditions))
    }
  }

  match guard {
    :holds(condition) => guards.conditions.ask(condition.position(), true)
    :unless(condition) => guards.conditions.ask(condition.position(), false)
    :active(mode) => guards.modes.ask(@numbering.bit_of(mode), true)
    :inactive(mode) => guards.modes.ask(@numbering.bit_of(mode), false)
    :spent(mode) => {
      // The lane is only this mode's while it's active.
      at = @numbering.bit_of(mode)
      flag = @machine.timers.flag(at) else fail :no_timer(mode)
      guards.modes.ask(at, true)
      guards.stopped |= bit(flag)
    }
  }
}

// Returns a controller in its first modes, and the step that enters them.
pub fn Chart.start(self) -> (Controller<Mode>, Step<Mode>) {
  claim never allocates
  claim @is_valid(result.0) and step.names(result.1, @numbering.modes)
  claim @machine.is_change(State { active: 0, timers: 0 }, step.change_of(result.1), result.0.state)
  claim @machine.hierarchy.takes_defaults(result.0.state.active, hierarchy.root)
  claim @has_needed_timers(result.0)

  state = @machine.start()
  change = Change { exits: 0, entries: state.active }
  (Controller { state, fingerprint: @fingerprint }, step.of(change, @numbering.modes))
}

// A step that enters each active mode, for equipment that has lost its state, as in a power cut.
// Asking for it changes nothing, so it starts no timer and takes no step that's waiting.
pub fn Chart.entries(self, controller: Controller<Mode>) -> Step<Mode> {
  from self
  require @can_run(controller)
  claim never allocates
  claim terminates
  claim step.change_of(result) == Change { exits: 0, entries: controller.state.active }
  claim if @is_valid(controller) { step.names(result, @numbering.modes) }

  step.of(Change { exits: 0, entries: controller.state.active }, @numbering.modes)
}

// Whether the controller came from this chart, or one with the same tree and timer lengths. Every
// other call that takes a controller requires it.
pub fn Chart.can_run(self, controller: Controller<Mode>) -> Bool {
  controller.fingerprint == @fingerprint
}

// Takes the transitions that an event calls for. If there are none, the step is empty.
pub fn Chart.send(
  self,
  edit controller: Controller<Mode>,
  event: Event,
  conditions: Conditions<Condition>,
) -> Step<Mode> {
  from self
  require @can_run(controller)
  claim never allocates
  claim terminates
  claim step.names(result, @numbering.modes)

  // An inner transition takes precedence over an outer one.
  claim @machine.answers(
    old controller.state,
    event.position(),
    conditions.word,
    step.change_of(result),
  )

  // The step's actions are all that happens, to the modes and to their timers.
  claim if @is_valid(old controller) {
    @is_valid(controller)
      and @machine.is_change(old controller.state, step.change_of(result), controller.state)
  }

  claim if @is_valid(old controller) and @has_needed_timers(old controller) {
    @has_needed_timers(controller)
  }

  step.of(@machine.send(edit controller.state, event.position(), conditions.word), @numbering.modes)
}

// Lets time pass, and calls `perform` with each automatic step and the step of each timeout, in
// order. A timer that one of those steps starts counts from that moment, so the result is the same
// as for one tick at a time.
pub fn Chart.advance(
  self,
  edit controller: Controller<Mode>,
  ticks: Ticks,
  conditions: Conditions<Condition>,
  perform: fn(Step<Mode>),
) {
  require @can_run(controller)
  claim if @is_valid(old controller) { @is_valid(controller) }
  claim if @is_valid(old controller) and @has_needed_timers(old controller) {
    @has_needed_timers(controller)
  }

  // It leaves no timeout waiting, and the controller at rest or restless.
  claim if @is_valid(old controller) { @machine.outlasts(controller.state, 0) }
  claim if @is_valid(old controller) {
    @machine.is_at_rest(controller.state, conditions.word)
      or @machine.is_restless(controller.state, conditions.word)
  }

  // If there's no step to take, all the ticks come off every timer.
  spec is_quiet = @machine.outlasts(old controller.state, ticks)
    and not @machine.has_waiting_step(old controller.state, conditions.word)
  claim if @is_valid(old controller) and is_quiet {
    @machine.is_wait(old controller.state, ticks, controller.state)
  }

  // Most calls have no step. Asking before the loop spares them the cost of setting it up.
  var left: Ticks = ticks
  first = @next_timeout(edit controller, edit left, conditions) else return
  perform(first)
  while @next_timeout(edit controller, edit left, conditions) is some(next) {
    decreases (left, @machine.due(controller.state), @steps_to_rest(controller, conditions))
    invariant if @is_valid(old controller) { @is_valid(controller) }
    invariant if @is_valid(old controller) and is_quiet {
      left == ticks and controller.state == old controller.state
    }

    perform(next)
  }
}

// Does what `advance` does a step at a time, for actions that may fail, send events, shift timers
// or change the conditions. It takes the time that passed off `ticks`. Call it until it returns
// none, even once `ticks` is 0, since several timers can run out together, and automatic steps take
// no time.
pub fn Chart.next_timeout(
  self,
  edit controller: Controller<Mode>,
  edit ticks: Ticks,
  conditions: Conditions<Condition>,
) -> Step<Mode>? {
  from self
  require @can_run(controller)
  claim never allocates
  claim terminates
  claim if @is_valid(old controller) { @is_valid(controller) }
  claim if @is_valid(old controller) and @has_needed_timers(old controller) {
    @has_needed_timers(controller)
  }

  // Unless the controller is at rest or restless, it takes an automatic step, and no time passes.
  spec was_waiting = @machine.has_waiting_step(old controller.state, conditions.word)
  claim if @is_valid(old controller) and was_waiting {
    result is some(next)
      and ticks == old ticks
      and step.names(next, @numbering.modes)
      and @machine.is_automatic_step(
        old controller.state,
        conditions.word,
        step.change_of(next),
        controller.state,
      )
      and @steps_to_rest(controller, conditions) < @steps_to_rest(old controller, conditions)
  }

  // Otherwise, either all the ticks come off every running timer, and none runs out.
  claim if @is_valid(old controller) and result is none {
    ticks == 0
      and not @machine.has_waiting_step(controller.state, conditions.word)
      and @machine.is_wait(old controller.state, old ticks, controller.state)
      and every at in 0..64 { @machine.timer(controller.state, at) != 0 }
  }

  // Or just enough come off for one to run out, and the step is its timeout.
  claim if @is_valid(old controller) and not was_waiting and result is some(next) {
    ticks <= old ticks and step.names(next, @numbering.modes) and any due: State {
      @machine.is_wait(old controller.state, old ticks - ticks, due)
        and @machine.is_timeout(due, conditions.word, step.change_of(next), controller.state)
    }
  }

  change = try @machine.next_step(edit controller.state, edit ticks, conditions.word)
  step.of(change, @numbering.modes)
}

// A controller is restless if more than 64 automatic steps would follow in a row, and it then takes
// none of them. This returns the first mode that the 65th would leave, or none if it isn't
// restless.
pub fn Chart.restless_mode(
  self,
  controller: Controller<Mode>,
  conditions: Conditions<Condition>,
) -> Mode? {
  require @can_run(controller)
  claim never allocates
  claim (result is not none) == @machine.is_restless(controller.state, conditions.word)
  claim if result is some(mode) {
    @machine.step_after(promised_step_limit, controller.state, conditions.word) is some(change)
      and change.exits != 0
      and identical(@numbering.modes.get(bits.highest(change.exits)), some(mode))
  }

  @numbering.modes[try @machine.restless_mode(controller.state, conditions.word)]
}

// How long the caller may sleep if no event comes. It only counts timers, and returns none if none
// is running.
pub fn Chart.ticks_until_timeout(self, controller: Controller<Mode>) -> Ticks? {
  require @can_run(controller)
  claim if @is_valid(controller) { @machine.is_soonest(controller.state, result) }

  @machine.ticks_until_timeout(controller.state)
}

pub fn Chart.is_active(self, controller: Controller<Mode>, mode: Mode) -> Bool {
  require @can_run(controller)
  claim result == @numbering.is_in(controller.state.active, mode)

  @numbering.find(mode) is some(at) and bits.has(controller.state.active, at)
}

// Returns none unless the mode's timer is running.
pub fn Chart.ticks_left(self, controller: Controller<Mode>, mode: Mode) -> Ticks? {
  require @can_run(controller)
  claim if @numbering.find(mode) is some(at)
      and @machine.timer(controller.state, at) is some(left) {
    result is some(ticks) and ticks == left
  } else {
    result is none
  }

  @machine.ticks_left(controller.state, try @numbering.find(mode))
}

// Gives a running timer `ticks` more, or fewer if that's negative, and returns what it then has
// left. It isn't a step, so a timer that's left with 0 runs out when ticks next pass. A shift that
// would leave the timer with more than its length is refused.
pub fn Chart.shift_timer(self, edit controller: Controller<Mode>, mode: Mode, ticks: Int) -> Ticks
    fails ShiftError {
  require @can_run(controller)
  claim never allocates
  claim terminates
  claim if @is_valid(old controller) { @is_valid(controller) }
  claim if @is_valid(old controller) and @has_needed_timers(old controller) {
    @has_needed_timers(controller)
  }

  // It's refused just when the timer isn't running or would be too long, and then changes nothing.
  claim if fails { identical(controller, old controller) }
  claim if @ticks_left(old controller, mode) is some(had) {
    if had + ticks > (@timer_length(mode) else 0) {
      fails :too_long
    } else {
      succeeds and result == max(had + ticks, 0)
    }
  } else {
    fails :not_running
  }

  // The timer has what the answer says, and no mode or other timer changes.
  claim controller.state.active == old controller.state.active
  claim if @is_valid(old controller) and succeeds {
    @numbering.find(mode) is some(shifted)
      and @machine.is_shift(old controller.state, shifted, result, controller.state)
  }

  at = @numbering.find(mode) else fail :not_running
  @machine.shift_timer(edit controller.state, at, ticks)
}

// The whole controller: the word of its modes, and the word of its timers.
pub fn Controller.save(self) -> (u64, u64) { (@state.active, @state.timers) }

// Brings back a saved controller, with no actions. The chart needs the same tree and timer lengths
// as when it was saved. Its transitions may differ, and it's by those that the words are judged: an
// active mode that always times out has to have its timer running, or it would miss its limit.
// To make the equipment match it, perform its `entries`.
pub fn Chart.restore(self, saved: (u64, u64)) -> Controller<Mode> fails RestoreError {
  claim never allocates
  claim never panics
  claim if succeeds { result.save() == saved and @can_run(result) }

  // It accepts all the words that obey the tree's rules and have lost no timer, and no others.
  spec words = State { active: saved.0, timers: saved.1 }
  claim succeeds == (@machine.is_valid(words) and @machine.has_needed_timers(words))
  claim (fails :impossible_modes) == not @machine.hierarchy.is_obeyed_by(saved.0)

  state = State { active: saved.0, timers: saved.1 }
  @machine.check_save(state)
  Controller { state, fingerprint: @fingerprint }
}
