// What guards may know about the world, as one word.
import ./bits { bit, word_size }
import ./enum { Enum }

// The conditions that are true. Their type may have up to 64 cases.
pub type Conditions<Condition: Enum> { pub readonly word: u64 }

// It leaves out a `position` that panics, as Nothing's does, so that it always has an answer.
pub spec fn Conditions.has(self, condition: Condition) -> Bool {
  if condition.position() returns at { has_bit(@word, at) }
}

pub fn Conditions.of(true_ones: [Condition]) -> Conditions<Condition> {
  var conditions = Conditions<Condition> { word: 0 }
  for condition in true_ones { conditions.set(condition, true) }
  conditions
}

pub fn Conditions.set(edit self, condition: Condition, is_true: Bool) {
  require Condition.count() <= word_size

  mask = bit(condition.position())
  @word = if is_true { @word | mask } else { @word & ~mask }
}
