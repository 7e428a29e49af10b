// Lemmas about a chart's private tables, for `compile` and for the laws in proved.stet.
part of modes

pub proof fn an_alternative_is_active<Mode: Enum, Event: Enum, Condition: Enum>(
  chart: Chart<Mode, Event, Condition>,
  controller: Controller<Mode>,
  at: Size,
) {
  require chart.is_valid(controller), at < chart.subtrees().size

  spec group = chart.subtrees()[at]
  spec active = controller.state.active

  require group.kind == :alternatives, chart.numbering.is_in(active, group.mode)

  claim any child in group.children { chart.numbering.is_in(active, child.mode) }

  node = chart.machine.hierarchy.nodes[at]
  prove has_bit(active, at) and bits.overlap(active, node.children)
  chosen = bits.lowest(active & node.children)
  prove chart.numbering.is_in(active, chart.subtrees()[chosen].mode)
  unfold numbering.is_child(chart.subtrees()[chosen], group)
}

proof fn compiling_one_more<Mode: Enum, Event: Enum, Condition: Enum>(
  earlier: Chart<Mode, Event, Condition>,
  chart: Chart<Mode, Event, Condition>,
  transitions: [Transition<Mode, Event, Condition>],
  done: Size,
) {
  require done < transitions.size, earlier.has_compiled(transitions, done)
  require chart.has_added(earlier, transitions[done])
  claim chart.has_compiled(transitions, done + 1)

  unfold earlier.has_compiled(transitions, done)
  prove every at in 0..done { chart.has_in_order(transitions, at) } by {
    kept = transitions[at]
    if earlier.numbering.find(kept.from) is some(source) {
      rank = earlier.count_from(transitions[..at], trigger_of(kept.on), source)
      adding_keeps_rules(earlier, chart, transitions[done], kept, rank)
    }
  }

  prove every trigger: machine.Trigger, source: Bit {
    chart.machine.rule_count(trigger, source)
      == chart.count_from(transitions[..done + 1], trigger, source)
  }
}

proof fn adding_keeps_rules<Mode: Enum, Event: Enum, Condition: Enum>(
  earlier: Chart<Mode, Event, Condition>,
  chart: Chart<Mode, Event, Condition>,
  added: Transition<Mode, Event, Condition>,
  kept: Transition<Mode, Event, Condition>,
  rank: Int,
) {
  require chart.has_added(earlier, added), earlier.has_rule(kept, rank)
  claim chart.has_rule(kept, rank)
}

spec fn Chart.times_out_as_written(
  self,
  transitions: [Transition<Mode, Event, Condition>],
  mode: Bit,
) -> Bool {
  opaque

  @machine.always_times_out(mode) == @always_times_out(transitions, mode)
    and @machine.timeouts_all_leave(mode) == @timeouts_all_leave(transitions, mode)
}

proof fn timeouts_stay_as_written<Mode: Enum, Event: Enum, Condition: Enum>(
  earlier: Chart<Mode, Event, Condition>,
  chart: Chart<Mode, Event, Condition>,
  transitions: [Transition<Mode, Event, Condition>],
  done: Size,
  mode: Bit,
) {
  require done < transitions.size, earlier.times_out_as_written(transitions[..done], mode)
  require chart.has_added(earlier, transitions[done])
  claim chart.times_out_as_written(transitions[..done + 1], mode)

  added = transitions[done]
  trigger = trigger_of(added.on)
  is_ours = chart.is_timeout_of(added, mode)
  all_leave = earlier.timeouts_all_leave(transitions[..done], mode)
    and not (is_ours and chart.goes_inside(added, mode))
  is_sure = earlier.always_times_out(transitions[..done], mode)
    or (is_ours and all_leave and added.when.is_empty())

  prove chart.timeouts_all_leave(transitions[..done + 1], mode) == all_leave
  prove chart.always_times_out(transitions[..done + 1], mode) == is_sure
  if chart.numbering.find(added.from) is some(source)
      and chart.numbering.find(added.to) is some(target) {
    rank = earlier.machine.rule_count(trigger, source)
    prove every guards: Guards {
      if chart.machine.has_rule(trigger, source, rank, target, guards)
          and (guards == Guards {}) == added.when.is_empty() {
        chart.machine.timeouts_all_leave(mode) == all_leave
          and chart.machine.always_times_out(mode) == is_sure
      }
    } by {
      machine.adding_a_rule(earlier.machine, chart.machine, trigger, source, target, guards, mode)
    }
  }
}
