// Lemmas about the tree, mostly by induction from a mode up to the root.
part of hierarchy

proof fn root_holds(tree: Hierarchy, mode: Int) {
  require root < mode < tree.nodes.size
  decreases mode
  claim has_bit(tree.nodes[mode].ancestors, root)

  unfold inherits_ancestors(tree.nodes, mode)
  if tree.nodes[mode].parent != root { root_holds(tree, tree.nodes[mode].parent) }
}

pub proof fn parent_is_next(tree: Hierarchy, mode: Int) {
  require root < mode < tree.nodes.size
  claim every group in 0..64 {
    has_bit(tree.nodes[mode].ancestors, group) == tree.is_within(tree.nodes[mode].parent, group)
  }

  unfold inherits_ancestors(tree.nodes, mode)
}

proof fn lineage_is_a_path(tree: Hierarchy, target: Bit) {
  require target < tree.nodes.size
  decreases target
  claim tree.has_none_too_many(tree.lineage(target))

  if target != root {
    parent_is_next(tree, target)
    lineage_is_a_path(tree, tree.nodes[target].parent)
  }
}

pub proof fn groups_are_active(tree: Hierarchy, active: u64, mode: Int) {
  require tree.is_obeyed_by(active), has_bit(active, mode)
  decreases mode
  claim every group in 0..64 {
    if tree.is_within(mode, group) { has_bit(active, group) }
  }

  if mode != root {
    parent_is_next(tree, mode)
    groups_are_active(tree, active, tree.nodes[mode].parent)
  }
}

proof fn children_are_inside(tree: Hierarchy, group: Bit) {
  require group < tree.nodes.size

  spec node = tree.nodes[group]
  claim every child in 0..64 {
    if has_bit(node.children, child) { has_bit(node.descendants, child) }
  }
}

// A region that's active in two configurations can be copied from one to the other.
pub proof fn replacing_obeys(tree: Hierarchy, region: u64, active: u64, wanted: u64) {
  require tree.is_region(region)
  require tree.is_obeyed_by(active), overlap(active, region)
  require tree.is_obeyed_by(wanted), overlap(wanted, region)

  spec after = (active & ~region) | (region & wanted)
  claim tree.is_obeyed_by(after)

  prove every scope in 0..tree.nodes.size {
    if tree.is_region_of(scope, region) { tree.is_obeyed_by(after) }
  } by {
    scope_is_active(tree, scope, region, active)
    scope_is_active(tree, scope, region, wanted)
    prove every mode in 1..tree.nodes.size {
      mode == scope
        or has_bit(region, mode)
          == (tree.nodes[mode].parent == scope or has_bit(region, tree.nodes[mode].parent))
    } by {
      parent_is_next(tree, mode)
    }

    prove every mode in 0..64 {
      has_bit(after, mode)
        == if has_bit(region, mode) { has_bit(wanted, mode) } else { has_bit(active, mode) }
    }

    prove tree.has_none_too_many(after)
    prove tree.has_none_missing(after, tree.nodes.size)
  }
}

proof fn scope_is_active(tree: Hierarchy, scope: Int, region: u64, active: u64) {
  require tree.is_region_of(scope, region), tree.is_obeyed_by(active), overlap(active, region)
  claim has_bit(active, scope)

  prove every mode in 0..64 {
    if has_bit(active, mode) and has_bit(region, mode) { has_bit(active, scope) }
  } by {
    groups_are_active(tree, active, mode)
  }
}

// The groups around a mode are inside one another, in the order of their bits.
pub proof fn ancestors_nest(tree: Hierarchy, mode: Int, group: Int) {
  require tree.is_within(mode, group)
  decreases mode
  claim every outer in 0..64 {
    has_bit(tree.nodes[group].ancestors, outer)
      == (outer < group and has_bit(tree.nodes[mode].ancestors, outer))
  }

  if mode != group {
    parent_is_next(tree, mode)
    ancestors_nest(tree, tree.nodes[mode].parent, group)
  }
}

pub proof fn rival_is_inactive(tree: Hierarchy, active: u64, mode: Int, rival: Int) {
  require tree.is_obeyed_by(active), has_bit(active, mode), tree.are_rivals(mode, rival)
  claim not has_bit(active, rival)

  groups_are_active(tree, active, mode)
  if has_bit(active, rival) { groups_are_active(tree, active, rival) }
}

// So clearing the lanes of a region can't cancel a timer outside it.
pub proof fn rival_is_in_region(tree: Hierarchy, region: u64, active: u64, mode: Int, rival: Int) {
  require tree.is_region(region), tree.is_obeyed_by(active), overlap(active, region)
  require has_bit(active, mode), has_bit(region, rival), tree.are_rivals(mode, rival)
  claim has_bit(region, mode)

  prove every scope in 0..tree.nodes.size, left in 1..tree.nodes.size, right in 1..tree.nodes.size {
    if tree.is_region_of(scope, region)
        and tree.are_alternatives(left, right)
        and tree.is_within(mode, left)
        and tree.is_within(rival, right) {
      has_bit(region, mode)
    }
  } by {
    scope_is_active(tree, scope, region, active)
    groups_are_active(tree, active, scope)
    groups_are_active(tree, active, mode)
    prove not has_bit(active, right)
    ancestors_nest(tree, rival, scope)
    ancestors_nest(tree, rival, right)
    prove has_bit(tree.nodes[right].ancestors, scope)
    parent_is_next(tree, right)
    parent_is_next(tree, left)
    ancestors_nest(tree, mode, left)
  }
}

pub proof fn inside_is_inside(tree: Hierarchy, group: Int) {
  claim every mode in 0..64, middle in 0..64 {
    if tree.is_within(mode, middle) and tree.is_within(middle, group) {
      tree.is_within(mode, group)
    }
  } by {
    ancestors_nest(tree, mode, middle)
  }
}

// On its way down to the target, a transition has picked in no group before `scope`, and no mode
// inside `scope` holds both of its ends.
spec fn Hierarchy.is_frontier(self, scope: Int, source: Int, target: Int) -> Bool {
  opaque

  (every group in 0..scope { not @picks_in(group, source, target) })
    and every inner in scope + 1..64 {
      not (@is_within(source, inner) and @is_within(target, inner))
    }
}

proof fn nothing_is_picked_outside(tree: Hierarchy, scope: Bit, source: Bit, target: Bit) {
  require tree.is_within(source, scope), tree.is_within(target, scope)
  require every inner in scope + 1..64 {
    not (tree.is_within(source, inner) and tree.is_within(target, inner))
  }

  claim tree.is_frontier(scope, source, target)

  ancestors_nest(tree, target, scope)
}

proof fn going_down(tree: Hierarchy, scope: Bit, source: Bit, target: Bit) {
  require tree.is_inside(target, scope), tree.is_frontier(scope, source, target)

  spec node = tree.nodes[scope]
  claim if node.kind == :alternatives { tree.is_reach(node.descendants, source, target) }
  claim every child in 0..64 {
    if node.kind == :parallel and has_bit(node.children, child) and tree.is_within(target, child) {
      tree.is_frontier(child, source, target)
    }
  } by {
    parent_is_next(tree, child)
    ancestors_nest(tree, target, child)
  }

  inside_is_inside(tree, scope)
  if node.kind == :alternatives {
    prove every group in 0..64 {
      if tree.picks_in(group, source, target) { tree.is_within(group, scope) }
    } by {
      ancestors_nest(tree, target, group)
    }
  }
}
