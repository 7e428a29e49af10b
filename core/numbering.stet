// Translates between a caller's modes and the bits that stand for them.
import xxh
import ./bits { Bit }
import ./description { Tree }
import ./enum { Enum }
import ./errors { ChartError }
import ./hierarchy { Hierarchy, root }

pub type Numbering<Mode: Enum> {
  pub readonly modes: List<Mode>,
  bit_by_position: List<Bit?>,

  // What the caller wrote for each bit.
  pub readonly subtrees: ProofOnly<List<Tree<Mode>>> = proof_only([]),
}
  claim @bit_by_position.size == Mode.count() and @subtrees.size == @modes.size
  claim every at, mode in @modes {
    @bit_by_position.get(mode.position()) is some(some(found)) and found == at
  }
  claim every position, slot in @bit_by_position {
    if slot is some(at) { at < @modes.size and @modes[at].position() == position }
  }
  claim every at, tree in @subtrees { identical(tree.mode, @modes[at]) }
  claim every tree in @subtrees { tree.kind == :parallel or tree.children.size > 0 }

// Each node has the kind, the timer and the parent that the caller gave its mode.
pub spec fn Numbering.describes(self, hierarchy: Hierarchy) -> Bool {
  hierarchy.nodes.size == @modes.size
    and (every at, node in hierarchy.nodes {
      node.kind == @subtrees[at].kind and node.timer == @subtrees[at].timer
    })
    and every at in 1..@modes.size {
      is_child(@subtrees[at], @subtrees[hierarchy.nodes[at].parent])
    }
}

pub spec fn is_child<Mode: Enum>(tree: Tree<Mode>, group: Tree<Mode>) -> Bool {
  opaque

  any child in group.children { identical(child, tree) }
}

// No child of the modes from `first` on has been left out.
pub spec fn Numbering.has_all_children(self, hierarchy: Hierarchy, first: Size) -> Bool {
  every group in first..@subtrees.size {
    every child in @subtrees[group].children { @has_child(hierarchy, group, child) }
  }
}

pub spec fn Numbering.has_child(self, hierarchy: Hierarchy, group: Int, child: Tree<Mode>) -> Bool {
  any at in 1..min(@subtrees.size, hierarchy.nodes.size) {
    identical(@subtrees[at], child) and hierarchy.nodes[at].parent == group
  }
}

// Gives each mode in the tree a bit, in the order they're written.
pub fn number<Mode: Enum>(tree: Tree<Mode>) -> (Numbering<Mode>, Hierarchy) fails ChartError<Mode> {
  claim if succeeds {
    result.0.describes(result.1) and result.0.has_all_children(result.1, root)
  }

  claim if succeeds {
    result.1.is_complete() and identical(result.0.subtrees.first(), some(tree))
  }

  var numbering = Numbering<Mode> { modes: [], bit_by_position: List.filled(Mode.count(), none) }
  var hierarchy = Hierarchy()
  numbering.add(edit hierarchy, tree, none)
  prove every group, node in hierarchy.nodes {
    if node.kind == :alternatives { node.children != 0 }
  } by {
    prove numbering.has_child(hierarchy, group, numbering.subtrees[group].children[0])
  }

  (numbering, hierarchy)
}

// Each call takes a bit or fails, so the recursion is shallow however deep the tree is.
fn Numbering.add(edit self, edit hierarchy: Hierarchy, tree: Tree<Mode>, parent: Bit?)
    fails ChartError<Mode> {
  spec first = old @modes.size
  proved require @describes(hierarchy)
  proved require if parent is some(group) {
    group < @modes.size and is_child(tree, @subtrees[group])
  }

  claim if succeeds {
    @describes(hierarchy) and @has_all_children(hierarchy, first)
  }

  claim if succeeds {
    hierarchy.extends(old hierarchy) and (old @subtrees + [tree]).is_prefix_of(@subtrees)
  }

  claim if succeeds {
    first < hierarchy.nodes.size and hierarchy.nodes[first].parent == (parent else root)
  }

  if @find(tree.mode) is not none { fail :repeated_mode(tree.mode) }
  if tree.kind == :alternatives and tree.children.is_empty() { fail :no_alternatives(tree.mode) }

  at = hierarchy.add(tree.kind, tree.timer, parent) else fail :too_many_modes
  @modes.push(tree.mode)
  @bit_by_position[tree.mode.position()] = at
  @subtrees = proof_only(@subtrees + [tree])
  for done, child in tree.children {
    invariant @describes(hierarchy) and @has_all_children(hierarchy, at + 1)
    invariant hierarchy.extends(old hierarchy) and (old @subtrees + [tree]).is_prefix_of(@subtrees)
    invariant at < hierarchy.nodes.size and hierarchy.nodes[at].parent == (parent else root)
    invariant every earlier in 0..done { @has_child(hierarchy, at, tree.children[earlier]) }

    @add(edit hierarchy, child, at)
  }
}

// Returns none for a mode that isn't in the tree.
pub fn Numbering.find(self, mode: Mode) -> Bit? { @bit_by_position[mode.position()] }

pub spec fn Numbering.is_in(self, word: u64, mode: Mode) -> Bool {
  @bit_by_position.get(mode.position()) is some(some(at)) and has_bit(word, at)
}

pub fn Numbering.bit_of(self, mode: Mode) -> Bit fails ChartError<Mode> {
  @find(mode) else fail :unknown_mode(mode)
}

// A hash of all that gives a controller's words their meaning.
pub fn Numbering.fingerprint(self, hierarchy: Hierarchy) -> u64 {
  var bytes = List<u8>()
  for at, node in hierarchy.nodes {
    bytes.put_le64(u64(@modes[at].position()))
    bytes.put_le64(node.ancestors)
    bytes.put_le64(u64(node.timer else 0))
    bytes.push(u8(Int(node.kind)))
  }

  xxh.xxh64(bytes)
}
