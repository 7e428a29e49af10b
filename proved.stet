// Laws that are stated through the package's public calls, as a caller would make them. Nothing
// imports this file, which is here for its proofs.
//
// The types come first. Then each law is under the line of README.md's "Proved" list that it backs,
// in that list's order. Those lines, and the others, also rest on the calls' own claims.
import ./core/machine { promised_step_limit }
import ./core/step as steps { change_of, is_readable }
import ./modes { Action, Chart, Conditions, Controller, Enum, Step, Ticks }

// A generic claim is proved for the types that it's used with, and the laws use two families. The
// first has small variants, as a caller would write them.
pub type Mode = heating | defrosting | resting
pub type Event = demand | satisfied
pub type Condition = frost | night

// The second has too many cases to write out, so this stands in for a variant with n of them.
pub data Numbered<n> { number: Size } where number < n

pub Numbered<n> is Enum {
  fn count() -> Size { n }
  fn position(self) -> Size { @number }
}

// There are more of these than a chart has room for, so their laws cover trees of every size.
pub type Name = Numbered<100>
pub type LargeChart = Chart<Name, Name, Numbered<64>>

// README.md: "Each active group of alternatives has exactly one active mode."

// Exactly one alternative is active, in terms of the caller's own tree and of `is_active`.
pub proof fn active_modes_obey_the_tree(chart: LargeChart, controller: Controller<Name>, at: Size) {
  require chart.is_valid(controller), at < chart.subtrees().size

  spec group = chart.subtrees()[at]
  spec is_on = chart.is_active(controller, group.mode)
  claim if at == 0 { is_on }
  claim if is_on and group.kind == :alternatives {
    any chosen in group.children {
      every child in group.children {
        chart.is_active(controller, child.mode) == (child.mode == chosen.mode)
      }
    }
  } else {
    every child in group.children { chart.is_active(controller, child.mode) == is_on }
  }

  if is_on and group.kind == :alternatives { modes.an_alternative_is_active(chart, controller, at) }
}

// README.md: "Exits come before entries."

// Once a step has given an entry, its next action isn't an exit. That holds wherever the step has
// got to, so no exit ever follows an entry.
pub fn exits_come_first(edit step: Step<Mode>) -> (Action<Mode>?, Action<Mode>?) {
  claim if result.0 is some(:enter(_)) { result.1 is not some(:exit(_)) }

  first = step.next()
  (first, step.next())
}

// README.md: "Leaving a mode cancels its timer, and no other."

// The harm to rule out is that a compressor's delay is lost or cut short. Whatever the event, a
// mode that's still active has at least as long to wait as it had, even if that was 0 ticks.
pub fn no_event_shortens_a_wait(
  chart: LargeChart,
  edit controller: Controller<Name>,
  event: Name,
  conditions: Conditions<Numbered<64>>,
) {
  proved require chart.is_valid(controller)
  claim every mode: Name {
    if chart.ticks_left(old controller, mode) is some(had) and chart.is_active(controller, mode) {
      chart.ticks_left(controller, mode) is some(left) and left >= had
    }
  }

  _ = chart.send(edit controller, event, conditions)
}

// README.md: "A waiting automatic step comes first, and takes no time."

// No step that takes no time, automatic or not, cuts short a wait that has time left.
pub fn only_ticks_shorten_a_wait(
  chart: LargeChart,
  edit controller: Controller<Name>,
  conditions: Conditions<Numbered<64>>,
) {
  proved require chart.is_valid(controller)
  claim every mode: Name {
    if chart.ticks_left(old controller, mode) is some(had)
        and had > 0
        and chart.is_active(controller, mode) {
      chart.ticks_left(controller, mode) is some(left) and left >= had
    }
  }

  var ticks: Ticks = 0
  _ = chart.next_timeout(edit controller, edit ticks, conditions)
}

// README.md: "At most 64 automatic steps come in a row."

// The harm to rule out is that a mistake in a chart makes a relay chatter. If no timeout is due and
// no time passes, a controller goes quiet within 64 steps. A restless one doesn't move at all.
pub fn count_steps_in_no_time(
  chart: LargeChart,
  edit controller: Controller<Name>,
  conditions: Conditions<Numbered<64>>,
) -> Int {
  proved require chart.is_valid(controller), chart.has_no_timeout_due(controller)
  claim terminates
  claim result <= promised_step_limit
  claim if chart.restless_mode(old controller, conditions) is not none { result == 0 }

  var steps = 0, ticks: Ticks = 0
  while chart.next_timeout(edit controller, edit ticks, conditions) is not none {
    decreases chart.steps_to_rest(controller, conditions)
    invariant ticks == 0 and chart.is_valid(controller) and chart.has_no_timeout_due(controller)
    invariant steps + chart.steps_to_rest(controller, conditions) <= promised_step_limit
    invariant if chart.restless_mode(old controller, conditions) is not none {
      steps == 0 and identical(controller, old controller)
    }

    steps += 1
  }

  steps
}

// README.md: "A shift changes one timer by what was asked, down to 0, and answers with what's
// left."

// The harm to rule out is that putting off a defrost switches a relay, or cuts the compressor's
// delay short. Only the wait that's named can change, and only in the way that was asked for.
pub fn a_shift_disturbs_nothing_else(
  chart: LargeChart,
  edit controller: Controller<Name>,
  shifted: Name,
  ticks: Int,
) {
  proved require chart.is_valid(controller)
  claim every mode: Name {
    chart.is_active(controller, mode) == chart.is_active(old controller, mode)
  }

  claim every mode: Name {
    if chart.ticks_left(old controller, mode) is some(had) {
      chart.ticks_left(controller, mode) is some(left)
        and (left >= had or (mode == shifted and ticks < 0))
        and (left <= had or (mode == shifted and ticks > 0))
    } else {
      chart.ticks_left(controller, mode) is none
    }
  }

  _ = chart.shift_timer(edit controller, shifted, ticks) catch _ { return }
}

// README.md: "A shifted timer runs out just when the answer said."

// What had happened when `wait_out_a_shift` stopped.
pub spec data Wait { answer: Int, passed: Int, was_left: Bool }

// Shifts a timer, and then gives the controller any events and batches of ticks until that stops.
pub fn wait_out_a_shift(
  chart: LargeChart,
  edit controller: Controller<Name>,
  mode: Name,
  ticks: Int,
  turns: [(Name?, Ticks, Conditions<Numbered<64>>)],
) -> ProofOnly<Wait> {
  proved require chart.is_valid(controller)

  // Unless its mode was left, it's on course for the answer, or it stopped just then.
  claim if succeeds and not result.was_left {
    result.passed + (chart.ticks_left(controller, mode) else 0) == result.answer
  }

  answer = chart.shift_timer(edit controller, mode, ticks)
  spec var passed = 0
  spec var was_left = false
  for (event, batch, conditions) in turns {
    invariant chart.is_valid(controller)
    invariant was_left
      or (chart.ticks_left(controller, mode) is some(left) and passed + left == answer)

    var rest: Ticks = batch
    taken = if event is some(name) {
      some(chart.send(edit controller, name, conditions))
    } else {
      chart.next_timeout(edit controller, edit rest, conditions)
    }

    spec passed += batch - rest
    spec was_left = was_left or (taken is some(step) and chart.leaves(step, mode))
    if chart.ticks_left(controller, mode) is none { break }
  }

  proof_only(Wait { answer, passed, was_left })
}

// README.md: "`Conditions` holds the conditions that you made true, and no others."

// `of` and `set` can't make these two claims themselves, since a chart may have no conditions.
pub fn list_conditions(true_ones: [Numbered<64>]) -> Conditions<Numbered<64>> {
  claim every condition: Numbered<64> { result.has(condition) == true_ones.has(condition) }

  Conditions.of(true_ones)
}

pub fn set_condition(
  edit conditions: Conditions<Numbered<64>>,
  condition: Numbered<64>,
  is_true: Bool,
) {
  claim every other: Numbered<64> {
    conditions.has(other) == if other == condition { is_true } else { (old conditions).has(other) }
  }

  conditions.set(condition, is_true)
}

// README.md: "A chart takes back every save of a controller that it alone has run."

// A saved controller that has its timers is always accepted, and comes back exactly as it was.
// `run_a_large_chart`, at the end, shows that one which this chart alone has run does have them.
pub proof fn restoring_undoes_saving(chart: LargeChart, controller: Controller<Name>) {
  require chart.is_valid(controller), chart.has_needed_timers(controller)
  claim identical(chart.restore(controller.save()), controller)
}

// README.md: "`entries` enters each active mode once, and no other."

// The harm to rule out is that the relays don't match the controller after a power cut. Its entries
// switch a mode on once if it's active, and otherwise not at all. They switch nothing off.
pub fn count_entries_and_exits(
  chart: LargeChart,
  controller: Controller<Name>,
  mode: Name,
) -> (Int, Int) {
  proved require chart.is_valid(controller)
  claim result == (if chart.is_active(controller, mode) { 1 } else { 0 }, 0)

  var entries = 0, exits = 0
  for action in chart.entries(controller) {
    invariant entries + (if chart.enters(_rest, mode) { 1 } else { 0 })
      == if chart.is_active(controller, mode) { 1 } else { 0 }

    match action {
      :enter(entered) => if entered == mode { entries += 1 }
      :exit(_) => exits += 1
    }
  }

  (entries, exits)
}

// README.md: "A running controller never panics, loops forever or allocates."

// `advance` can't make this claim itself, since it would bind every caller's closure too.
pub fn send_advance_and_read(
  chart: Chart<Mode, Event, Condition>,
  edit controller: Controller<Mode>,
  event: Event,
  ticks: Ticks,
  true_ones: [Condition],
) -> Action<Mode>? {
  claim never allocates

  var latest: Action<Mode>? = none
  conditions = Conditions.of(true_ones)
  for action in chart.send(edit controller, event, conditions) { latest = action }
  chart.advance(edit controller, ticks, conditions, step => {
    for action in step { latest = action }
  })

  latest
}

pub type Call<M: Enum, E: Enum> =
  | send(E)
  | advance(Ticks)
  | next_timeout(Ticks)
  | shift_timer(M, Int)
  | read(M)
  | restore(u64, u64)

// A controller's whole life. It's started, and then gets any calls in any order.
fn run<M: Enum, E: Enum, C: Enum>(
  chart: Chart<M, E, C>,
  calls: [(Call<M, E>, List<C>)],
) -> Controller<M> {
  var (controller, first_step) = chart.start()
  read_all(first_step)
  for (call, true_ones) in calls {
    invariant chart.is_valid(controller)
    invariant chart.has_needed_timers(controller)

    conditions = Conditions.of(true_ones)
    match call {
      :send(event) => read_all(chart.send(edit controller, event, conditions))
      :advance(ticks) => chart.advance(edit controller, ticks, conditions, step => read_all(step))
      :next_timeout(ticks) => {
        var left: Ticks = ticks
        if chart.next_timeout(edit controller, edit left, conditions) is some(step) {
          read_all(step)
        }
      }
      :shift_timer(mode, ticks) => {
        _ = chart.shift_timer(edit controller, mode, ticks) catch _ { continue }
      }
      :read(mode) => {
        _ = (chart.is_active(controller, mode), chart.ticks_left(controller, mode))
        _ = (chart.ticks_until_timeout(controller), controller.save())
        _ = chart.restless_mode(controller, conditions)
        read_all(chart.entries(controller))
      }
      :restore(active, timers) => controller = chart.restore((active, timers)) catch _ { continue }
    }
  }

  controller
}

fn read_all<M: Enum>(step: Step<M>) {
  proved require is_readable(step)
  claim never panics

  for _ in step {
    invariant is_readable(_rest)
    decreases change_of(_rest).exits + change_of(_rest).entries
  }
}

pub fn run_a_large_chart(
  chart: LargeChart,
  calls: [(Call<Name, Name>, List<Numbered<64>>)],
) -> Controller<Name> {
  claim never panics
  claim terminates
  claim never allocates
  claim chart.is_valid(result) and chart.has_needed_timers(result)

  // Whenever it's saved, its own chart takes it back just as it was.
  claim identical(chart.restore(result.save()), result)

  run(chart, calls)
}

pub fn run_a_chart_of_variants(
  chart: Chart<Mode, Event, Condition>,
  calls: [(Call<Mode, Event>, List<Condition>)],
) -> Controller<Mode> {
  claim never panics
  claim terminates

  run(chart, calls)
}
