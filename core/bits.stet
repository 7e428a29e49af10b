// Helpers for a word that's used as a set of bits.

pub const word_size = 64

pub type Bit = Int where 0 <= it < word_size

pub fn bit(at: Bit) -> u64 { u64(1) << at }

pub fn has(word: u64, at: Bit) -> Bool { (word & bit(at)) != 0 }

pub fn lowest(word: u64) -> Bit {
  require word != 0
  claim has(word, result) by bits

  word.trailing_zeros()
}

pub fn highest(word: u64) -> Bit {
  require word != 0

  word_size - 1 - word.leading_zeros()
}
