// How the modes nest, as masks.
//
// A mode is a bit, and a configuration is a word with the bits of the active modes. Modes are
// numbered in the order they're written, so a group's bit is below those of all that's inside it.
part proofs/hierarchy

import ./bits { Bit, bit, has, highest, lowest, overlap, word_size }

// A mode with nothing inside it is a parallel group of no parts.
pub type Kind = alternatives | parallel

// The caller chooses how long a tick is.
pub type Ticks = Int where it >= 0
pub type TimerLength = Int where it >= 1

// A Bit in one byte. A larger Node makes each step measurably slower.
pub type SmallBit = u8 where it < word_size

pub data Node {
  kind: Kind,
  timer: TimerLength?,
  parent: SmallBit,  // The root is its own.
  ancestors: u64,
  children: u64 = 0,
  descendants: u64 = 0,
}

pub type Hierarchy { pub readonly nodes: List<Node> } where nodes.size <= word_size
  claim every mode, node in @nodes { mode == root or node.parent < mode }
  claim every mode, node in @nodes {
    every outer in 0..64 {
      if has_bit(node.ancestors, outer) { outer < mode }
    }
  }
  claim every mode in 1..@nodes.size { inherits_ancestors(@nodes, mode) }
  claim every group in 0..@nodes.size, mode in 0..64 {
    has_bit(@nodes[group].children, mode)
      == (root < mode < @nodes.size and @nodes[mode].parent == group)
  }
  claim every group in 0..@nodes.size, mode in 0..64 {
    has_bit(@nodes[group].descendants, mode)
      == (mode < @nodes.size and has_bit(@nodes[mode].ancestors, group))
  }

spec fn inherits_ancestors(nodes: [Node], mode: Int) -> Bool {
  opaque

  nodes.get(mode) is some(node)
    and nodes.get(node.parent) is some(group)
    and node.ancestors == group.ancestors | bit(node.parent)
}

pub const root = 0

pub fn Hierarchy.new() -> Hierarchy { Hierarchy { nodes: [] } }

pub inline spec fn Node.is_like(self, kind: Kind, timer: TimerLength?, parent: Int) -> Bool {
  @kind == kind and @timer == timer and @parent == parent
}

// Whether it has all the modes of `earlier`, in the same places.
pub spec fn Hierarchy.extends(self, earlier: Hierarchy) -> Bool {
  @nodes.size >= earlier.nodes.size and every mode, node in earlier.nodes {
    @nodes[mode].is_like(node.kind, node.timer, node.parent)
  }
}

// It has a root, and every group of alternatives has one to start in.
pub fn Hierarchy.is_complete(self) -> Bool {
  @nodes.size > 0 and @nodes.all(node => node.kind == :parallel or node.children != 0)
}

// Gives a mode the next bit, or returns none if the word is full. Only the root has no parent.
pub fn Hierarchy.add(edit self, kind: Kind, timer: TimerLength?, parent: Bit?) -> Bit? {
  require (parent is none) == @nodes.is_empty()
  claim if result is none { identical(self, old self) and @nodes.size == word_size }
  claim if result is some(added) {
    added == old @nodes.size
      and @nodes.size == added + 1
      and @nodes[added].is_like(kind, timer, parent else root)
  }

  claim @extends(old self)

  mode = try Bit.of(@nodes.size)
  var ancestors: u64 = 0
  if parent is some(group) {
    ancestors = @lineage(group)
    @nodes[group].children |= bit(mode)
  }

  spec before = @nodes
  for outer in 0..mode {
    invariant every at in 0..mode {
      @nodes[at]
        == if at < outer and has_bit(ancestors, at) {
          Node { ..before[at], descendants: before[at].descendants | bit(mode) }
        } else {
          before[at]
        }
    }

    if has(ancestors, outer) { @nodes[outer].descendants |= bit(mode) }
  }

  @nodes.push(Node { kind, timer, parent: u8(parent else root), ancestors })
  mode
}

// A mode and all the groups around it.
pub fn Hierarchy.lineage(self, mode: Bit) -> u64 { @nodes[mode].ancestors | bit(mode) }

// Whether `mode` is `group`, or is anywhere inside it.
pub inline spec fn Hierarchy.is_within(self, mode: Int, group: Int) -> Bool {
  0 <= mode < @nodes.size and (mode == group or has_bit(@nodes[mode].ancestors, group))
}

// The root is active, and so is the group around each active mode. An active group has all of its
// parts active, or exactly one of its alternatives.
pub spec fn Hierarchy.is_obeyed_by(self, active: u64) -> Bool {
  @has_none_too_many(active) and @has_none_missing(active, @nodes.size)
}

pub spec fn Hierarchy.has_none_too_many(self, active: u64) -> Bool {
  has_bit(active, root)
    and (every mode in 0..64 {
      if has_bit(active, mode) { mode < @nodes.size }
    })
    and (every mode in 1..@nodes.size {
      if has_bit(active, mode) { has_bit(active, @nodes[mode].parent) }
    })
    and (every one in 1..@nodes.size, other in 1..@nodes.size {
      if @is_alternative(one)
          and @nodes[one].parent == @nodes[other].parent
          and has_bit(active, one)
          and has_bit(active, other) {
        one == other
      }
    })
}

// It only looks at the groups before `end`.
pub spec fn Hierarchy.has_none_missing(self, active: u64, end: Int) -> Bool {
  every group, node in @nodes {
    if group < end and has_bit(active, group) {
      match node.kind {
        :alternatives => overlap(active, node.children)
        :parallel => every part in 0..64 {
          if has_bit(node.children, part) { has_bit(active, part) }
        }
      }
    }
  }
}

pub inline spec fn Hierarchy.is_alternative(self, mode: Int) -> Bool {
  require root < mode < @nodes.size

  @nodes[@nodes[mode].parent].kind == :alternatives
}

// Whether each alternative among `modes` holds the target, or else is the first in its group.
pub spec fn Hierarchy.takes_defaults(self, modes: u64, target: Int) -> Bool {
  every mode in 1..@nodes.size, earlier in 1..mode {
    if has_bit(modes, mode) and @are_alternatives(mode, earlier) { @is_within(target, mode) }
  }
}

// The configuration that has `target`, and the first alternative wherever that leaves a choice.
pub fn Hierarchy.configuration_with(self, target: Bit) -> u64 {
  require target < @nodes.size
  claim has_bit(result, target) and @is_obeyed_by(result)
  claim @takes_defaults(result, target)

  var active = @lineage(target)
  proof lineage_is_a_path(self, target)
  for mode, node in @nodes {
    // No group ever has two alternatives, and each that's done has all that it needs.
    invariant @has_none_too_many(active)
    invariant @has_none_missing(active, mode)

    if not has(active, mode) { continue }
    match node.kind {
      :parallel => active |= node.children
      :alternatives => if (active & node.children) == 0 { active |= bit(lowest(node.children)) }
    }
  }

  active
}

// Rivals are in different alternatives of one group, so they're never active together.
pub spec fn Hierarchy.are_rivals(self, one: Int, other: Int) -> Bool {
  opaque

  any left in 1..@nodes.size, right in 1..@nodes.size {
    @are_alternatives(left, right) and @is_within(one, left) and @is_within(other, right)
  }
}

pub spec fn Hierarchy.are_alternatives(self, one: Int, other: Int) -> Bool {
  root < one < @nodes.size
    and root < other < @nodes.size
    and one != other
    and @is_alternative(one)
    and @nodes[one].parent == @nodes[other].parent
}

// A region is what a transition can replace without disturbing the rest of the tree.
pub spec fn Hierarchy.is_region(self, modes: u64) -> Bool {
  opaque

  any scope in 0..@nodes.size { @is_region_of(scope, modes) }
}

// It has `scope` and all that's inside it, though a group of alternatives may itself be left out.
spec fn Hierarchy.is_region_of(self, scope: Int, modes: u64) -> Bool {
  0 <= scope < @nodes.size
    and (has_bit(modes, scope) or @nodes[scope].kind == :alternatives)
    and every mode in 0..64 {
      mode == scope or has_bit(modes, mode) == @is_within(mode, scope)
    }
}

// A transition picks an alternative in each group of them around its target, except where one
// alternative holds both of its ends.
pub spec fn Hierarchy.picks_in(self, group: Int, source: Int, target: Int) -> Bool {
  0 <= group < @nodes.size
    and @nodes[group].kind == :alternatives
    and @is_inside(target, group)
    and every inner in 0..64 {
      not (@is_inside(inner, group) and @is_within(source, inner) and @is_within(target, inner))
    }
}

pub inline spec fn Hierarchy.is_inside(self, mode: Int, group: Int) -> Bool {
  0 <= mode < @nodes.size and has_bit(@nodes[mode].ancestors, group)
}

// Whether `modes` has all that a transition may disturb, and nothing else. That's its target, and
// what's inside the target or a group that it picks in.
pub spec fn Hierarchy.is_reach(self, modes: u64, source: Int, target: Int) -> Bool {
  opaque

  every mode in 0..64 {
    has_bit(modes, mode)
      == (@is_within(mode, target)
        or any group in 0..64 { @is_inside(mode, group) and @picks_in(group, source, target) })
  }
}

// The modes that a transition replaces: it exits those that are active, and enters no others.
// Returns none if it goes from one part of a parallel group to another.
pub fn Hierarchy.replaced(self, source: Bit, target: Bit) -> u64? {
  require source < @nodes.size, target < @nodes.size
  claim if result is some(modes) { @is_reach(modes, source, target) }
  claim if result is some(modes) { @is_region(modes) and has_bit(modes, target) }
  claim if result is some(modes) { has_bit(modes, source) == not @is_inside(target, source) }
  claim if result is some(modes) {
    every active: u64 {
      if @is_obeyed_by(active) and has_bit(active, source) { overlap(active, modes) }
    }
  }

  path = @lineage(target)
  var scope = highest(path & @lineage(source))
  if scope != source and scope != target and @nodes[scope].kind == :parallel { return none }

  // The parts of a parallel group that don't hold the target are left alone.
  prove every active: u64 {
    if @is_obeyed_by(active) and has_bit(active, source) { has_bit(active, scope) }
  } by {
    groups_are_active(self, active, source)
  }

  proof nothing_is_picked_outside(self, scope, source, target)
  while scope != target {
    invariant @is_within(target, scope) and @is_frontier(scope, source, target)
    invariant every active: u64 {
      if @is_obeyed_by(active) and has_bit(active, source) { has_bit(active, scope) }
    }

    proof children_are_inside(self, scope)
    proof going_down(self, scope, source, target)
    if @nodes[scope].kind == :alternatives { return @nodes[scope].descendants }
    scope = lowest(path & @nodes[scope].children)
  }

  bit(target) | @nodes[target].descendants
}

// The first of `modes` that has none of the others inside it.
pub fn Hierarchy.first_innermost(self, modes: u64) -> Bit {
  require modes != 0
  claim has_bit(modes, result)
  claim every mode in 0..64 {
    if has_bit(modes, mode) and @is_within(mode, result) { mode == result }
  }

  var inner = modes
  loop {
    invariant inner != 0 and (inner & ~modes) == 0
    invariant every outer in 0..64, each in 0..64 {
      if has_bit(inner, outer) and has_bit(modes, each) and @is_within(each, outer) {
        has_bit(inner, each)
      }
    }

    mode = lowest(inner)
    proof inside_is_inside(self, mode)
    inner &= (inner - 1) & @nodes[mode].descendants
    if inner == 0 { return mode }
  }
}

// Whether a word from outside obeys the tree.
pub fn Hierarchy.is_configuration(self, active: u64) -> Bool {
  require @nodes.size > 0
  claim result == @is_obeyed_by(active)

  prove every mode in 1..@nodes.size { has_bit(@nodes[root].descendants, mode) } by {
    root_holds(self, mode)
  }

  proof bits.same_bits(active & ~@nodes[root].descendants, bit(root))
  if (active & ~@nodes[root].descendants) != bit(root) { return false }
  for mode, node in @nodes {
    invariant every group in 0..mode { @nodes[group].allows(has_bit(active, group), active) }

    if not node.allows(has(active, mode), active) { return false }
  }

  true
}

fn Node.allows(self, is_active: Bool, active: u64) -> Bool {
  claim result
    == if is_active and @kind == :alternatives {
      overlap(active, @children) and every one in 0..64, other in 0..64 {
        if has_bit(active, one)
            and has_bit(@children, one)
            and has_bit(active, other)
            and has_bit(@children, other) {
          one == other
        }
      }
    } else {
      every child in 0..64 {
        if has_bit(@children, child) { has_bit(active, child) == is_active }
      }
    }

  active_children = active & @children
  if not is_active { return active_children == 0 }
  match @kind {
    :alternatives => active_children.is_power_of_two()
    :parallel => active_children == @children
  }
}
