// How the modes nest, as masks.
//
// A mode is a bit, and a configuration is a word with the bits of the active modes. Modes are
// numbered in the order they're written, so a group's bit is below those of all that's inside it.
import ./bits { Bit, bit, has, highest, lowest, word_size }

// A mode with nothing inside it is a parallel group of no parts.
pub type Kind = alternatives | parallel

// The caller chooses how long a tick is.
pub type Ticks = Int where it >= 0
pub type TimerLength = Int where it >= 1

pub data Node {
  kind: Kind,
  timer: TimerLength?,
  ancestors: u64,
  children: u64 = 0,
  descendants: u64 = 0,
}

pub type Hierarchy { pub readonly nodes: List<Node> } where nodes.size <= word_size

pub const root = 0

pub fn Hierarchy.new() -> Hierarchy { Hierarchy { nodes: [] } }

// Gives a mode the next bit, or returns none if the word is full. Only the root has no parent.
pub fn Hierarchy.add(edit self, kind: Kind, timer: TimerLength?, parent: Bit?) -> Bit? {
  mode = try Bit.of(@nodes.size)
  var ancestors: u64 = 0
  if parent is some(group) {
    ancestors = @lineage(group)
    @nodes[group].children |= bit(mode)
  }

  for outer in 0..mode {
    if has(ancestors, outer) { @nodes[outer].descendants |= bit(mode) }
  }

  @nodes.push(Node { kind, timer, ancestors })
  mode
}

// A mode and all the groups around it.
pub fn Hierarchy.lineage(self, mode: Bit) -> u64 { @nodes[mode].ancestors | bit(mode) }

// The configuration that has `target`, and the first alternative wherever that leaves a choice.
pub fn Hierarchy.configuration_with(self, target: Bit) -> u64 {
  var active = @lineage(target)
  for mode, node in @nodes {
    if not has(active, mode) { continue }
    match node.kind {
      :parallel => active |= node.children
      :alternatives => if (active & node.children) == 0 { active |= bit(lowest(node.children)) }
    }
  }

  active
}

// The modes that a transition replaces: it exits those that are active, and enters no others.
// Returns none if it goes from one part of a parallel group to another.
pub fn Hierarchy.replaced(self, source: Bit, target: Bit) -> u64? {
  path = @lineage(target)
  var scope = highest(path & @lineage(source))
  if scope != source and scope != target and @nodes[scope].kind == :parallel { return none }

  // The parts of a parallel group that don't hold the target are left alone.
  while scope != target {
    if @nodes[scope].kind == :alternatives { return @nodes[scope].descendants }
    scope = lowest(path & @nodes[scope].children)
  }

  bit(target) | @nodes[target].descendants
}

// The first of `modes` that has none of the others inside it.
pub fn Hierarchy.first_innermost(self, modes: u64) -> Bit {
  require modes != 0
  claim has(modes, result)

  var inner = modes
  loop {
    invariant inner != 0 and (inner & ~modes) == 0

    mode = lowest(inner)
    inner &= (inner - 1) & @nodes[mode].descendants
    if inner == 0 { return mode }
  }
}

// Whether a word from outside obeys the tree.
pub fn Hierarchy.is_configuration(self, active: u64) -> Bool {
  if (active & ~@nodes[root].descendants) != bit(root) { return false }
  for mode, node in @nodes {
    if not node.allows(has(active, mode), active & node.children) { return false }
  }

  true
}

fn Node.allows(self, is_active: Bool, active_children: u64) -> Bool {
  if not is_active { return active_children == 0 }
  match @kind {
    :alternatives => active_children.is_power_of_two()
    :parallel => active_children == @children
  }
}
