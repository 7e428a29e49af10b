// Why the tricks on a whole word do the right thing in each lane.
part of lanes

proof fn lane_bits(lanes: Lanes, lane: Lane) {
  require lanes.has(lane)
  claim every at in 0..64 {
    if lane.covers(at) {
      has_bit(lanes.flags, at) == (at == lane.bottom)
        and has_bit(lanes.tops, at) == (at == lane.top)
    }
  }
}

pub proof fn lanes_are_apart(lanes: Lanes, one: Lane, other: Lane) {
  require lanes.has(one), lanes.has(other)

  about lanes.has(one), lanes.has(other)
  claim one == other or one.top < other.bottom or other.top < one.bottom

  lane_bits(lanes, one)
}

pub proof fn same_bits_same_ticks(lane: Lane, one: u64, other: u64) {
  require every at in 0..64 {
    if lane.covers(at) { has_bit(one, at) == has_bit(other, at) }
  }

  claim lane.ticks(one) == lane.ticks(other)

  bits.same_bits(one & lane.mask(), other & lane.mask())
}

proof fn used_bit_is_in_a_lane(lanes: Lanes, at: Bit) {
  require has_bit(lanes.tops | lanes.below_tops, at)
  decreases at
  claim any lane: Lane { lanes.has(lane) and lane.covers(at) }

  if has_bit(lanes.flags, at) {
    flag_starts_a_lane(lanes, at, lanes.flags)
  } else {
    used_bit_is_in_a_lane(lanes, at - 1)
  }
}

proof fn top_ends_a_lane(lanes: Lanes, top: Bit) {
  require has_bit(lanes.tops, top)
  claim any lane: Lane { lanes.has(lane) and lane.top == top }

  used_bit_is_in_a_lane(lanes, top)
}

proof fn adding_packs(lanes: Lanes, lane: Lane) {
  require lane.bottom == lanes.tops.bit_width()

  spec flags = lanes.flags | bit(lane.bottom)
  spec tops = lanes.tops | bit(lane.top)
  claim not lanes.has(lane)
  claim are_packed(flags, tops, lanes.below_tops | (bit(lane.top) - bit(lane.bottom)))
  claim every each: Lane {
    if each == lane or lanes.has(each) {
      flags & each.mask() == bit(each.bottom) and tops & each.mask() == bit(each.top)
    }
  }

  next_bits_pack(lanes.flags, lanes.tops, lanes.below_tops, bit(lane.bottom), bit(lane.top))
  prove every at in 0..64 {
    if has_bit(lanes.tops, at) { at < lane.bottom }
  }

  prove every each: Lane {
    if each == lane or lanes.has(each) {
      flags & each.mask() == bit(each.bottom) and tops & each.mask() == bit(each.top)
    }
  } by {
    if each != lane {
      lane_bits(lanes, each)
      prove has_bit(lanes.tops, each.top)
    }

    bits_make_a_lane(flags, tops, each)
  }
}

// It takes the new lane's ends as masks, since shifts by two variables are too much for `by bits`.
proof fn next_bits_pack(flags: u64, tops: u64, below_tops: u64, bottom: u64, top: u64) {
  require are_packed(flags, tops, below_tops), (tops | below_tops) + 1 == bottom
  require bottom < top, top & (top -% 1) == 0
  claim are_packed(flags | bottom, tops | top, below_tops | (top -% bottom)) by bits
}

proof fn bits_make_a_lane(flags: u64, tops: u64, lane: Lane) {
  require every at in 0..64 {
    if lane.covers(at) {
      has_bit(flags, at) == (at == lane.bottom) and has_bit(tops, at) == (at == lane.top)
    }
  }

  claim flags & lane.mask() == bit(lane.bottom) and tops & lane.mask() == bit(lane.top)

  bits.same_bits(flags & lane.mask(), bit(lane.bottom))
  bits.same_bits(tops & lane.mask(), bit(lane.top))
}

proof fn flag_starts_a_lane(lanes: Lanes, bottom: Bit, word: u64) {
  require has_bit(lanes.flags, bottom), has_bit(word, bottom)

  spec tops_above = lanes.tops >> bottom
  claim tops_above != 0
  claim any each: Lane {
    lanes.has(each)
      and each.bottom == bottom
      and each.ticks(word) == ((word >> bottom) & (tops_above ^ (tops_above -% 1))) >> 1
  }

  prove tops_above != 0 by bits
  top = bottom + tops_above.trailing_zeros()
  lane = Lane { bottom, top }
  prove lanes.has(lane) by bits
  prove lane.count(word) == ((word >> bottom) & (tops_above ^ (tops_above -% 1))) >> 1 by bits
}

inline spec fn due_mask(lanes: Lanes, word: u64) -> u64 {
  flipped = word ^ lanes.flags
  ~(((flipped & lanes.below_tops) +% lanes.below_tops) | flipped) & lanes.tops
}

proof fn due_is_zero(lanes: Lanes, lane: Lane, word: u64) {
  require lanes.has(lane)
  claim has_bit(due_mask(lanes, word), lane.top) == (lane.ticks(word) == 0)

  prove has_bit(due_mask(lanes, word), lane.top) == (word & lane.mask() == bit(lane.bottom)) by bits
  prove (word & lane.mask() == bit(lane.bottom))
    == (lane.is_running(word) and lane.count(word) == 0) by bits
}

// A 1 in the count of each running lane.
spec fn ones(lanes: Lanes, word: u64) -> u64 { (word & lanes.flags) <<% 1 }

proof fn one_tick_in_lane(lanes: Lanes, lane: Lane, word: u64) {
  require lanes.has(lane), due_mask(lanes, word) == 0

  spec after = word -% ones(lanes, word)
  claim has_counted(lane.ticks(word), lane.ticks(after), 1)
  claim has_bit(word, lane.bottom) or after & lane.mask() == word & lane.mask()

  no_borrow(lanes, word)
  prove lane.is_running(word) or after & lane.mask() == word & lane.mask() by bits
  prove lane.is_running(after) == lane.is_running(word) by bits
  prove if lane.is_running(word) {
    (after & lane.mask()) + bit(lane.bottom + 1) == word & lane.mask()
  } by bits
}

proof fn one_tick(lanes: Lanes, word: u64) {
  require lanes.all_last(word, 1)

  spec after = word -% ones(lanes, word)
  claim ones(lanes, word) <= word and ones(lanes, after) == ones(lanes, word)
  claim lanes.have_counted(word, after, 1) and after & lanes.flags == word & lanes.flags

  if due_mask(lanes, word) != 0 {
    top_ends_a_lane(lanes, lowest(due_mask(lanes, word)))
    prove every lane: Lane {
      if lanes.has(lane) { not has_bit(due_mask(lanes, word), lane.top) }
    } by {
      due_is_zero(lanes, lane, word)
    }
  }

  prove every lane: Lane {
    if lanes.has(lane) { has_counted(lane.ticks(word), lane.ticks(after), 1) }
  } by {
    one_tick_in_lane(lanes, lane, word)
  }

  no_borrow(lanes, word)
  prove every at in 0..64 {
    if has_bit(after, at) != has_bit(word, at) { lanes.is_in_use(word, at) }
  } by {
    tick_stays_in_lanes(lanes, word, at)
  }
}

proof fn no_borrow(lanes: Lanes, word: u64) {
  require due_mask(lanes, word) == 0

  spec after = word -% ones(lanes, word)
  claim ones(lanes, word) <= word and after & lanes.flags == word & lanes.flags
  claim (after ^ word) & ~(lanes.tops | lanes.below_tops) == 0
}

proof fn tick_stays_in_lanes(lanes: Lanes, word: u64, at: Bit) {
  require due_mask(lanes, word) == 0, has_bit(word -% ones(lanes, word), at) != has_bit(word, at)
  claim lanes.is_in_use(word, at)

  no_borrow(lanes, word)
  prove not has_bit(((word -% ones(lanes, word)) ^ word) & ~(lanes.tops | lanes.below_tops), at)
  used_bit_is_in_a_lane(lanes, at)
  prove every lane: Lane {
    if lanes.has(lane) and lane.covers(at) { has_bit(word, lane.bottom) }
  } by {
    one_tick_in_lane(lanes, lane, word)
  }
}

// Multiplying is too much for a proof by bits, so this goes a tick at a time.
proof fn many_ticks(lanes: Lanes, word: u64, ticks: u64) {
  require lanes.all_last(word, ticks)
  decreases ticks
  claim ones(lanes, word) == (word & lanes.flags) << 1
  claim ones(lanes, word) * ticks <= word
    and lanes.have_counted(word, u64(word - ones(lanes, word) * ticks), ticks)
  claim u64(word - ones(lanes, word) * ticks) & lanes.flags == word & lanes.flags

  if ticks > 0 {
    one_tick(lanes, word)
    next = word -% ones(lanes, word)
    many_ticks(lanes, next, ticks - 1)
    prove next - ones(lanes, next) * (ticks - 1) == word - ones(lanes, word) * ticks
  }
}

pub proof fn no_more_are_due(lanes: Lanes, before: u64, after: u64) {
  require lanes.none_fell_due(before, after)

  spec were_due = lanes.due(before)
  spec are_due = lanes.due(after)
  claim are_due <= were_due

  // A subset of a word's bits is no larger as a number.
  prove are_due & were_due == are_due
}
