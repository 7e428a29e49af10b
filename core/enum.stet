// Numbers the cases of a caller's own variant, so that tables can be indexed by them.
import type_parts { Nothing }

// Any variant whose cases hold nothing is an Enum, with no line to write.
pub trait Enum: Plain reads {
  count() -> Size uses nothing

  // Each value has a position of its own, below `count()`.
  position(self) -> Size uses nothing
}

every variant of Nothing is Enum {
  fn count() -> Size { Self.facts.size }
  fn position(self) -> Size {
    match self {
      for case(_) => case.index
    }
  }
}

// The Condition of a chart that has none.
Nothing is Enum {
  fn count() -> Size { 0 }
  fn position(self) -> Size { panic("this chart has no conditions") }
}
