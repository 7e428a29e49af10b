// Translates between a caller's modes and the bits that stand for them.
import xxh
import ./bits { Bit }
import ./description { ChartError, Tree }
import ./enum { Enum }
import ./hierarchy { Hierarchy }

pub type Numbering<Mode: Enum> { pub readonly modes: List<Mode>, bit_by_position: List<Bit?> }

// Gives each mode in the tree a bit, in the order they're written.
pub fn number<Mode: Enum>(tree: Tree<Mode>) -> (Numbering<Mode>, Hierarchy) fails ChartError<Mode> {
  var numbering = Numbering<Mode> { modes: [], bit_by_position: List.filled(Mode.count(), none) }
  var hierarchy = Hierarchy()
  numbering.add(edit hierarchy, tree, none)
  (numbering, hierarchy)
}

// Each call takes a bit or fails, so the recursion is shallow however deep the tree is.
fn Numbering.add(edit self, edit hierarchy: Hierarchy, tree: Tree<Mode>, parent: Bit?)
    fails ChartError<Mode> {
  if @find(tree.mode) is not none { fail :repeated_mode(tree.mode) }
  if tree.kind == :alternatives and tree.children.is_empty() { fail :no_alternatives(tree.mode) }

  at = hierarchy.add(tree.kind, tree.timer, parent) else fail :too_many_modes
  @modes.push(tree.mode)
  @bit_by_position[tree.mode.position()] = at
  for child in tree.children { @add(edit hierarchy, child, at) }
}

// Returns none for a mode that isn't in the tree.
pub fn Numbering.find(self, mode: Mode) -> Bit? { @bit_by_position[mode.position()] }

pub fn Numbering.bit_of(self, mode: Mode) -> Bit fails ChartError<Mode> {
  @find(mode) else fail :unknown_mode(mode)
}

// A hash of all that gives a controller's words their meaning.
pub fn Numbering.fingerprint(self, hierarchy: Hierarchy) -> u64 {
  var bytes = List<u8>()
  for at, node in hierarchy.nodes {
    bytes.put_le64(u64(@modes[at].position()))
    bytes.put_le64(node.ancestors)
    bytes.put_le64(u64(node.timer else 0))
    bytes.push(u8(Int(node.kind)))
  }

  xxh.xxh64(bytes)
}
