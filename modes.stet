// Nested and parallel state machines whose whole configuration is one integer.

pub module

import ./core/bits
import ./core/description
import ./core/enum
import ./core/hierarchy { Hierarchy, root }
import ./core/numbering { Numbering, number }

pub type Kind = hierarchy.Kind

pub trait Enum = enum.Enum
pub type Tree<Mode: Enum> = description.Tree<Mode>
pub type ChartError<Mode: Enum> = description.ChartError<Mode>

// A mode with nothing inside it.
pub fn leaf<Mode: Enum>(mode: Mode) -> Tree<Mode> { all_of(mode, []) }

// A group of alternatives. While it's active, so is exactly one of them. It starts in the first.
pub fn one_of<Mode: Enum>(mode: Mode, take alternatives: List<Tree<Mode>>) -> Tree<Mode> {
  Tree { mode, kind: :alternatives, children: alternatives }
}

// A parallel group. While it's active, so are all of its parts.
pub fn all_of<Mode: Enum>(mode: Mode, take parts: List<Tree<Mode>>) -> Tree<Mode> {
  Tree { mode, kind: :parallel, children: parts }
}

// A compiled description. It never changes, so any number of controllers can share it.
pub type Chart<Mode: Enum> { numbering: Numbering<Mode>, hierarchy: Hierarchy }

// One running machine. Use it only with the chart that it came from.
pub type Controller<Mode: Enum> { active: u64 }

pub fn Chart.compile(tree: Tree<Mode>) -> Chart<Mode> fails ChartError<Mode> {
  (numbering, hierarchy) = number(tree)
  Chart { numbering, hierarchy }
}

// Returns a controller in its first modes.
pub fn Chart.start(self) -> Controller<Mode> {
  Controller { active: @hierarchy.configuration_with(root) }
}

pub fn Chart.is_active(self, controller: Controller<Mode>, mode: Mode) -> Bool {
  @numbering.find(mode) is some(at) and bits.has(controller.active, at)
}
