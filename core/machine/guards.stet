// A transition's guards, as tests of the modes, the conditions and the timers' flags.
part of machine

// What a transition asks of a word: under `mask`, it has to equal `wanted`. A bit that has to be
// both set and clear is wanted but left out of the mask, so that no word will do.
pub data Test { mask: u64 = 0, wanted: u64 = 0 }

pub spec fn Test.is_met(self, word: u64) -> Bool {
  every at in 0..64 { has_bit(word & @mask, at) == has_bit(@wanted, at) }
}

pub fn Test.ask(edit self, at: Bit, is_set: Bool) {
  claim every word: u64 {
    @is_met(word) == ((old self).is_met(word) and has_bit(word, at) == is_set)
  }

  var zeros = @mask ^ @wanted
  if is_set { @wanted |= bit(at) } else { zeros |= bit(at) }
  @mask = zeros ^ @wanted
}

fn Test.wrong_bits(self, word: u64) -> u64 {
  claim (result == 0) == @is_met(word)

  (word & @mask) ^ @wanted
}

// `stopped` has the flags of the lanes that mustn't be running.
pub data Guards { modes: Test = Test {}, conditions: Test = Test {}, stopped: u64 = 0 }

pub fn Guards.pass(self, state: State, conditions: u64) -> Bool {
  claim result
    == (@modes.is_met(state.active)
      and @conditions.is_met(conditions)
      and not overlap(state.timers, @stopped))

  (@modes.wrong_bits(state.active) | @conditions.wrong_bits(conditions)) == 0
    and (state.timers & @stopped) == 0
}
