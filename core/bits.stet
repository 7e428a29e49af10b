// Helpers for a word that's used as a set of bits.

pub const word_size = 64

pub type Bit = Int where 0 <= it < word_size

pub fn bit(at: Bit) -> u64 { u64(1) << at }

pub fn has(word: u64, at: Bit) -> Bool {
  claim result == has_bit(word, at)

  (word & bit(at)) != 0
}

pub fn lowest(word: u64) -> Bit {
  require word != 0
  claim has_bit(word, result)
  claim every at in 0..result { not has_bit(word, at) }
  claim word & (word - 1) == word & ~bit(result)

  word.trailing_zeros()
}

pub fn highest(word: u64) -> Bit {
  require word != 0
  claim has_bit(word, result)
  claim every at in 0..64 {
    if has_bit(word, at) { at <= result }
  }

  word_size - 1 - word.leading_zeros()
}

pub proof fn same_bits(one: u64, other: u64) {
  claim (one == other) == every at in 0..64 { has_bit(one, at) == has_bit(other, at) }
}

pub spec fn overlap(one: u64, other: u64) -> Bool {
  claim result == ((one & other) != 0)

  any at in 0..64 { has_bit(one, at) and has_bit(other, at) }
}

pub proof fn clearing_shrinks(word: u64, at: Bit, others: u64) {
  require has_bit(word, at)
  claim word & ~bit(at) & ~others <= word & ~bit(at) < word
}
