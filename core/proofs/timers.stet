// Why modes that share a lane never meet in it.
part of timers

spec fn all_rivals(tree: Hierarchy, modes: u64) -> Bool {
  opaque

  every one in 0..64, other in 0..64 {
    if has_bit(modes, one) and has_bit(modes, other) { one == other or tree.are_rivals(one, other) }
  }
}

spec fn all_within(tree: Hierarchy, modes: u64, group: Int) -> Bool {
  opaque

  every mode in 0..64 {
    if has_bit(modes, mode) { tree.is_within(mode, group) }
  }
}

// Each of `modes` is within a child of `group` whose bit is `first` or higher.
spec fn in_children_from(tree: Hierarchy, modes: u64, group: Int, first: Int) -> Bool {
  opaque

  every mode in 0..64 {
    if has_bit(modes, mode) {
      any child in 1..tree.nodes.size {
        child >= first and tree.nodes[child].parent == group and tree.is_within(mode, child)
      }
    }
  }
}

inline spec fn modes_at(shares: [Share], at: Int) -> u64 {
  if 0 <= at < shares.size { shares[at].modes } else { 0 }
}

proof fn children_are_within(tree: Hierarchy, modes: u64, group: Int) {
  require in_children_from(tree, modes, group, group + 1)
  claim all_within(tree, modes, group)

  unfold in_children_from(tree, modes, group, group + 1)
  unfold all_within(tree, modes, group)
  prove every mode in 0..64, child in 1..tree.nodes.size {
    if tree.nodes[child].parent == group and tree.is_within(mode, child) {
      tree.is_within(mode, group)
    }
  } by {
    hierarchy.parent_is_next(tree, child)
    hierarchy.ancestors_nest(tree, mode, child)
  }
}

// What `share_lanes` needs to know as it hands a mode's shares to its parent.
proof fn passing_up(tree: Hierarchy, mode: Bit) {
  require mode < tree.nodes.size

  spec parent = tree.nodes[mode].parent
  claim all_rivals(tree, bit(mode)) and all_within(tree, bit(mode), mode)
  claim every group in 0..64, modes: u64 {
    if in_children_from(tree, modes, group, mode + 1) { in_children_from(tree, modes, group, mode) }
  }

  claim every modes: u64 {
    if mode != root and all_within(tree, modes, mode) {
      in_children_from(tree, modes, parent, mode)
    }
  }
}

proof fn alternatives_can_share(tree: Hierarchy, mode: Bit, theirs: u64, ours: u64) {
  require root < mode < tree.nodes.size, tree.is_alternative(mode)

  spec parent = tree.nodes[mode].parent

  require all_rivals(tree, theirs), in_children_from(tree, theirs, parent, mode + 1)
  require all_rivals(tree, ours), all_within(tree, ours, mode)

  claim all_rivals(tree, theirs | ours)
  claim in_children_from(tree, theirs | ours, parent, mode)

  unfold all_within(tree, ours, mode)
  unfold in_children_from(tree, theirs, parent, mode + 1)
  prove every one in 0..64, other in 0..64, child in mode + 1..tree.nodes.size {
    if has_bit(ours, one) and tree.nodes[child].parent == parent and tree.is_within(other, child) {
      tree.are_rivals(one, other) and tree.are_rivals(other, one)
    }
  } by {
    prove tree.are_alternatives(mode, child) and tree.are_alternatives(child, mode)
  }
}
