// Lemmas about the tree, mostly by induction from a mode up to the root.
part of hierarchy

proof fn root_holds(tree: Hierarchy, mode: Int) {
  require root < mode < tree.nodes.size
  decreases mode
  claim has_bit(tree.nodes[mode].ancestors, root)

  unfold inherits_ancestors(tree.nodes, mode)
  if tree.nodes[mode].parent != root { root_holds(tree, tree.nodes[mode].parent) }
}

proof fn parent_is_next(tree: Hierarchy, mode: Int) {
  require root < mode < tree.nodes.size
  claim every group in 0..64 {
    has_bit(tree.nodes[mode].ancestors, group) == tree.is_within(tree.nodes[mode].parent, group)
  }

  unfold inherits_ancestors(tree.nodes, mode)
}

proof fn lineage_is_a_path(tree: Hierarchy, target: Bit) {
  require target < tree.nodes.size
  decreases target
  claim tree.has_none_too_many(tree.lineage(target))

  if target != root {
    parent_is_next(tree, target)
    lineage_is_a_path(tree, tree.nodes[target].parent)
    prove tree.lineage(target) == tree.lineage(tree.nodes[target].parent) | bit(target) by {
      unfold inherits_ancestors(tree.nodes, target)
    }
  }
}
