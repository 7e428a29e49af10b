// Timers that count down side by side in one word.
//
// A lane's lowest bit says that it's running, and the bits above hold the ticks that are left. A
// stopped lane is all zeros. With the flags at the bottom, shifting them up gives a 1 in the count
// of each running lane, so one subtraction moves them all, though the lanes differ in width.
//
// A running lane with no ticks left is *due*, and has to be stopped before any more time passes.
import ./bits { Bit, bit, lowest, word_size }

// The flag is at `bottom`, and the count is in the bits from there up to `top`.
pub data Lane { bottom: Bit, top: Bit } where bottom < top

pub fn Lane.mask(self) -> u64 { (bit(@top) - bit(@bottom)) | bit(@top) }

// The word in which only this lane is running.
pub fn Lane.started(self, ticks: u64) -> u64 {
  require (ticks >> (@top - @bottom)) == 0

  ((ticks << 1) | 1) << @bottom
}

pub fn Lane.is_running(self, word: u64) -> Bool { (word & bit(@bottom)) != 0 }

pub fn Lane.count(self, word: u64) -> u64 { (word & @mask()) >> (@bottom + 1) }

// How a word is divided. Each mask has that part of every lane, and lanes are packed from bit 0.
pub type Lanes { flags: u64, tops: u64, below_tops: u64 }

pub fn Lanes.new() -> Lanes { Lanes { flags: 0, tops: 0, below_tops: 0 } }

// The bits in a lane that can count down from `ticks`.
pub fn width_for(ticks: u64) -> Int { ticks.bit_width() + 1 }

pub fn Lanes.add(edit self, width: Int) -> Lane {
  require 2 <= width <= word_size - @tops.bit_width()

  bottom = @tops.bit_width()
  lane = Lane { bottom, top: bottom + width - 1 }
  @flags |= bit(lane.bottom)
  @tops |= bit(lane.top)
  @below_tops |= bit(lane.top) - bit(lane.bottom)
  lane
}

// Takes `ticks` off every running lane. None may have fewer left, or it would borrow from the next.
pub fn Lanes.count_down(self, word: u64, ticks: u64) -> u64 {
  word - ((word & @flags) << 1) * ticks
}

// The top bit of each lane that's due.
pub fn Lanes.due(self, word: u64) -> u64 {
  // Flipping the flags leaves just the due lanes empty. The sum carries any other bit to its top.
  flipped = word ^ @flags
  ~(((flipped & @below_tops) + @below_tops) | flipped) & @tops
}

// The ticks until some lane is due, or `limit` if that's sooner.
pub fn Lanes.ticks_until_due(self, word: u64, limit: u64) -> u64 {
  var running = word & @flags, soonest = limit
  while running != 0 {
    bottom = lowest(running)
    running &= running - 1
    tops_above = @tops >> bottom
    lane = (word >> bottom) & (tops_above ^ (tops_above - 1))
    soonest = min(soonest, lane >> 1)
  }

  soonest
}
