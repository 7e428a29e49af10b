// What the laws in proved.stet need to know about a chart's private tables.
part of modes

pub proof fn an_alternative_is_active<Mode: Enum, Event: Enum, Condition: Enum>(
  chart: Chart<Mode, Event, Condition>,
  controller: Controller<Mode>,
  at: Size,
) {
  require chart.is_valid(controller), at < chart.subtrees().size

  spec group = chart.subtrees()[at]
  spec active = controller.state.active

  require group.kind == :alternatives, chart.numbering.is_in(active, group.mode)

  claim any child in group.children { chart.numbering.is_in(active, child.mode) }

  node = chart.machine.hierarchy.nodes[at]
  prove has_bit(active, at) and bits.overlap(active, node.children)
  chosen = bits.lowest(active & node.children)
  prove chart.numbering.is_in(active, chart.subtrees()[chosen].mode)
  unfold numbering.is_child(chart.subtrees()[chosen], group)
}
