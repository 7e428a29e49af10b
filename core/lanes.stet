// Timers that count down side by side in one word.
//
// A lane's lowest bit says that it's running, and the bits above hold the ticks that are left. A
// stopped lane is all zeros. With the flags at the bottom, shifting them up gives a 1 in the count
// of each running lane, so one subtraction moves them all, though the lanes differ in width.
//
// A running lane with no ticks left is *due*, and has to be stopped before any more time passes.
part proofs/lanes

import ./bits { Bit, bit, lowest, word_size }

// The flag is at `bottom`, and the count is in the bits from there up to `top`.
pub data Lane { bottom: Bit, top: Bit } where bottom < top

pub inline spec fn Lane.covers(self, at: Int) -> Bool { @bottom <= at <= @top }

// The ticks that are left, or none if the lane is stopped.
pub spec fn Lane.ticks(self, word: u64) -> u64? {
  opaque

  claim (result is not none) == has_bit(word, @bottom)
  claim (result else 0) <= Int.max_value()

  if @is_running(word) { @count(word) } else { none }
}

pub fn Lane.mask(self) -> u64 {
  claim every at in 0..64 { has_bit(result, at) == @covers(at) }

  (bit(@top) - bit(@bottom)) | bit(@top)
}

// The word in which only this lane is running.
pub fn Lane.started(self, ticks: u64) -> u64 {
  require (ticks >> (@top - @bottom)) == 0
  claim @ticks(result) == ticks
  claim every at in 0..64 {
    if has_bit(result, at) { @covers(at) }
  }

  ((ticks << 1) | 1) << @bottom
}

pub fn Lane.is_running(self, word: u64) -> Bool { (word & bit(@bottom)) != 0 }

pub fn Lane.count(self, word: u64) -> u64 { (word & @mask()) >> (@bottom + 1) }

// How a word is divided. Each mask has that part of every lane, and lanes are packed from bit 0.
pub type Lanes { pub readonly flags: u64, tops: u64, below_tops: u64 }
  claim are_packed(@flags, @tops, @below_tops)

spec fn are_packed(flags: u64, tops: u64, below_tops: u64) -> Bool {
  opaque

  used = tops | below_tops
  (used & (used +% 1)) == 0
    and (tops & below_tops) == 0
    and below_tops <= tops
    and flags == ((tops <<% 1) | 1) & used
    and (flags & tops) == 0
}

pub spec fn Lanes.has(self, lane: Lane) -> Bool {
  opaque

  @flags & lane.mask() == bit(lane.bottom) and @tops & lane.mask() == bit(lane.top)
}

// Whether every running lane has at least `ticks` left.
pub spec fn Lanes.all_last(self, word: u64, ticks: Int) -> Bool {
  every lane: Lane {
    if @has(lane) and lane.ticks(word) is some(left) { left >= ticks }
  }
}

// Each running lane has lost `ticks`, and no other bit has changed.
pub spec fn Lanes.have_counted(self, before: u64, after: u64, ticks: Int) -> Bool {
  (every lane: Lane {
    if @has(lane) { has_counted(lane.ticks(before), lane.ticks(after), ticks) }
  })
    and every at in 0..64 {
      has_bit(after, at) == has_bit(before, at) or @is_in_use(before, at)
    }
}

pub inline spec fn has_counted(before: u64?, after: u64?, ticks: Int) -> Bool {
  if before is some(left) { after is some(now) and now == left - ticks } else { after is none }
}

pub spec fn Lanes.none_fell_due(self, before: u64, after: u64) -> Bool {
  opaque

  every lane: Lane {
    if @has(lane) and lane.ticks(after) == 0 { lane.ticks(before) == 0 }
  }
}

// Whether a bit is in a lane that's running.
pub spec fn Lanes.is_in_use(self, word: u64, at: Int) -> Bool {
  any lane: Lane {
    @has(lane) and lane.covers(at) and has_bit(word, lane.bottom)
  }
}

pub fn Lanes.new() -> Lanes { Lanes { flags: 0, tops: 0, below_tops: 0 } }

// The bits in a lane that can count down from `ticks`.
pub fn width_for(ticks: u64) -> Int { ticks.bit_width() + 1 }

pub fn Lanes.add(edit self, width: Int) -> Lane {
  require 2 <= width <= word_size - @tops.bit_width()
  claim not (old self).has(result)
  claim @has(result) and result.top - result.bottom + 1 == width
  claim every other: Lane {
    if (old self).has(other) { @has(other) }
  }

  bottom = @tops.bit_width()
  lane = Lane { bottom, top: bottom + width - 1 }
  proof adding_packs(self, lane)
  @flags |= bit(lane.bottom)
  @tops |= bit(lane.top)
  @below_tops |= bit(lane.top) - bit(lane.bottom)
  lane
}

// Takes `ticks` off every running lane. None may have fewer left, or it would borrow from the next.
pub inline fn Lanes.count_down(self, word: u64, ticks: u64) -> u64 {
  claim if @all_last(word, ticks) { @have_counted(word, result, ticks) }
  claim if @all_last(word, ticks) { result & @flags == word & @flags }

  proof if @all_last(word, ticks) { many_ticks(self, word, ticks) }
  word - ((word & @flags) << 1) * ticks
}

// The top bit of each lane that's due.
pub fn Lanes.due(self, word: u64) -> u64 {
  claim never panics
  claim every lane: Lane {
    if @has(lane) { has_bit(result, lane.top) == (lane.ticks(word) == 0) }
  }

  claim every at in 0..64 {
    if has_bit(result, at) {
      any lane: Lane { @has(lane) and lane.top == at }
    }
  }

  prove every at in 0..64 {
    if has_bit(@tops, at) {
      any lane: Lane { @has(lane) and lane.top == at }
    }
  } by {
    top_ends_a_lane(self, at)
  }

  prove every lane: Lane {
    if @has(lane) {
      has_bit(due_mask(self, word), lane.top) == (lane.ticks(word) == 0)
    }
  } by {
    due_is_zero(self, lane, word)
  }

  // Flipping the flags leaves just the due lanes empty. The sum carries any other bit to its top.
  flipped = word ^ @flags
  ~(((flipped & @below_tops) + @below_tops) | flipped) & @tops
}

// The ticks until some lane is due, or `limit` if that's sooner.
pub fn Lanes.ticks_until_due(self, word: u64, limit: u64) -> u64 {
  claim never panics
  claim result <= limit and @all_last(word, result)
  claim result == limit or any each: Lane { @has(each) and each.ticks(word) == result }

  var running = word & @flags, soonest = limit
  while running != 0 {
    invariant every each: Lane {
      if @has(each) and not has_bit(running, each.bottom) and each.ticks(word) is some(left) {
        left >= soonest
      }
    }

    bottom = lowest(running)
    proof flag_starts_a_lane(self, bottom, word)
    running &= running - 1
    tops_above = @tops >> bottom
    lane = (word >> bottom) & (tops_above ^ (tops_above - 1))
    soonest = min(soonest, lane >> 1)
  }

  soonest
}
