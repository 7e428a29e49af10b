// Gives each timed mode a lane. Modes that can't be active together share lanes, each as wide as
// its longest timer.
part proofs/timers

import ./bits { Bit, bit, has, lowest, word_size }
import ./hierarchy { Hierarchy, Ticks, root }
import ./lanes { Lane, Lanes, has_counted, same_bits_same_ticks, width_for }

data Timer { lane: Lane, length: u64 }
  where length >= 1 and (length >> (lane.top - lane.bottom)) == 0

pub type Timers {
  pub readonly lanes: Lanes,
  by_mode: List<Timer?>,
  sharers_by_top: [u64; word_size],
} where by_mode.size <= word_size
  claim every slot in @by_mode {
    if slot is some(timer) { @lanes.has(timer.lane) }
  }
  claim every top in 0..64, mode in 0..64 {
    has_bit(@sharers_by_top[top], mode)
      == (mode < @by_mode.size and @by_mode[mode] is some(timer) and timer.lane.top == top)
  }

pub spec fn Timers.length(self, mode: Int) -> u64? {
  if 0 <= mode < @by_mode.size and @by_mode[mode] is some(timer) { timer.length } else { none }
}

// Whether a bit is in a mode's lane.
spec fn Timers.covers(self, mode: Int, at: Int) -> Bool {
  0 <= mode < @by_mode.size and @by_mode[mode] is some(timer) and timer.lane.covers(at)
}

// Each mode has the timer that the tree gives it, and only rivals share a lane.
pub spec fn Timers.suit(self, tree: Hierarchy) -> Bool {
  @by_mode.size == tree.nodes.size
    and (every mode, node in tree.nodes { (@length(mode) else 0) == (node.timer else 0) })
    and every one in 0..64, other in 0..64, at in 0..64 {
      if @covers(one, at) and @covers(other, at) { one == other or tree.are_rivals(one, other) }
    }
}

pub data TooWide { bits: Int }

// A lane that has yet to be placed, and the modes that take turns in it.
data Share { width: Int, modes: u64 }

pub fn Timers.new(hierarchy: Hierarchy) -> Timers fails TooWide {
  claim if succeeds { result.suit(hierarchy) }

  shares = share_lanes(hierarchy)
  bits = shares.sum(share => share.width)
  if bits > word_size { fail TooWide { bits } }

  var lanes = Lanes(), placed = List<Lane>()
  for done, share in shares {
    invariant placed.size == done and every lane in placed { lanes.has(lane) }
    invariant every later in 0..done, earlier in 0..later { placed[earlier] != placed[later] }

    placed.push(lanes.add(share.width))
  }

  var by_mode = List<Timer?>.filled(hierarchy.nodes.size, none)
  var sharers_by_top: [u64; word_size] = [0; word_size]
  for mode, node in hierarchy.nodes {
    invariant every each, slot in by_mode {
      (slot?.length else 0) == if each < mode { hierarchy.nodes[each].timer else 0 } else { 0 }
    }

    invariant every each, slot in by_mode {
      if slot is some(timer) {
        any place, share in shares { has_bit(share.modes, each) and timer.lane == placed[place] }
      }
    }

    length = node.timer else continue
    at = shares.find_where(share => has(share.modes, mode)) else panic("every timer has a share")
    by_mode[mode] = Timer { lane: placed[at], length: u64(length) }
    sharers_by_top[placed[at].top] |= bit(mode)
  }

  Timers { lanes, by_mode, sharers_by_top }
}

// Works out the lanes that each mode needs, from the leaves up, and returns the root's.
// Saved controllers depend on the order of the result.
fn share_lanes(hierarchy: Hierarchy) -> List<Share> {
  claim every share in result { all_rivals(hierarchy, share.modes) }

  var needs = List.filled(hierarchy.nodes.size, List<Share>())
  for mode, node in reverse hierarchy.nodes {
    invariant every group in 0..needs.size {
      every share in needs[group] { all_rivals(hierarchy, share.modes) }
    }

    invariant every group in 0..mode {
      every share in needs[group] { in_children_from(hierarchy, share.modes, group, mode) }
    }

    proof {
      prove every share in needs[mode] { all_within(hierarchy, share.modes, mode) } by {
        children_are_within(hierarchy, share.modes, mode)
      }

      passing_up(hierarchy, mode)
    }

    if node.timer is some(length) {
      needs[mode].push(Share { width: width_for(u64(length)), modes: bit(mode) })
    }

    needs[mode].sort_by(share => -share.width)
    prove every share in needs[mode] {
      all_rivals(hierarchy, share.modes) and all_within(hierarchy, share.modes, mode)
    }

    if mode == root { break }

    shares = replace(edit needs[mode], [])
    parent = node.parent
    match hierarchy.nodes[parent].kind {
      :parallel => needs[parent].append(shares)
      :alternatives => {
        prove every theirs in needs[parent], ours in shares {
          all_rivals(hierarchy, theirs.modes | ours.modes)
            and in_children_from(hierarchy, theirs.modes | ours.modes, parent, mode)
        } by {
          alternatives_can_share(hierarchy, mode, theirs.modes, ours.modes)
        }

        overlay(edit needs[parent], shares)
      }
    }
  }

  needs[root]
}

// Both lists have their widest lanes first, which wastes the fewest bits.
fn overlay(edit shares: List<Share>, others: [Share]) {
  claim shares.size == max(old shares.size, others.size)
  claim every at, share in shares {
    share.modes == modes_at(old shares, at) | modes_at(others, at)
  }

  for at, other in others {
    invariant shares.size == max(old shares.size, at)

    if at < shares.size {
      shares[at].width = max(shares[at].width, other.width)
      shares[at].modes |= other.modes
    } else {
      shares.push(other)
    }
  }
}

// What's left in a mode's lane, or none if it's stopped or the mode has no timer.
pub spec fn Timers.ticks(self, word: u64, mode: Int) -> u64? {
  if 0 <= mode < @by_mode.size and @by_mode[mode] is some(timer) {
    timer.lane.ticks(word)
  } else {
    none
  }
}

// The word holds nothing but running timers of active modes, and none has more than its length.
pub spec fn Timers.are_possible(self, word: u64, active: u64) -> Bool {
  opaque

  (every mode in 0..64 {
    if has_bit(active, mode) { (@ticks(word, mode) else 0) <= (@length(mode) else 0) }
  })
    and every at in 0..64 {
      if has_bit(word, at) {
        any mode in 0..64 {
          has_bit(active, mode) and @covers(mode, at) and @ticks(word, mode) is not none
        }
      }
    }
}

// No two of these modes share a lane.
pub spec fn Timers.are_apart(self, modes: u64) -> Bool {
  opaque

  every one in 0..64, other in 0..64, at in 0..64 {
    if has_bit(modes, one) and has_bit(modes, other) and @covers(one, at) and @covers(other, at) {
      one == other
    }
  }
}

pub spec fn Timers.is_mask(self, word: u64, modes: u64) -> Bool {
  opaque

  every at in 0..64 {
    has_bit(word, at) == any mode in 0..64 { has_bit(modes, mode) and @covers(mode, at) }
  }
}

pub spec fn Timers.have_started(self, word: u64, modes: u64) -> Bool {
  @are_possible(word, modes) and every mode in 0..64 {
    if has_bit(modes, mode) { @ticks(word, mode) == @length(mode) }
  }
}

// All the bits in the lanes of these modes.
pub fn Timers.mask(self, modes: u64) -> u64 {
  claim @is_mask(result, modes)

  @union(modes, timer => timer.lane.mask())
}

// The word in which the timers of these modes have just started.
pub fn Timers.started(self, modes: u64) -> u64 {
  claim never panics
  claim if @are_apart(modes) { @have_started(result, modes) }

  word = @union(modes, timer => timer.lane.started(timer.length))
  proof if @are_apart(modes) { starting(self, modes, word) }
  word
}

fn Timers.union(self, modes: u64, bits_of: fn(Timer) -> u64) -> u64 {
  claim every at in 0..64 {
    has_bit(result, at) == any mode, slot in @by_mode {
      has_bit(modes, mode) and slot is some(timer) and has_bit(bits_of(timer), at)
    }
  }

  var word: u64 = 0
  for mode, slot in @by_mode {
    invariant every at in 0..64 {
      has_bit(word, at) == any done in 0..mode {
        has_bit(modes, done) and @by_mode[done] is some(timer) and has_bit(bits_of(timer), at)
      }
    }

    if has(modes, mode) and slot is some(timer) { word |= bits_of(timer) }
  }

  word
}

pub fn Timers.stopped(self, word: u64, mode: Bit) -> u64 {
  claim every at in 0..64 {
    has_bit(result, at) == (has_bit(word, at) and not @covers(mode, at))
  }

  timer = @by_mode[mode] else panic("only a mode with a timer can stop one")
  word & ~timer.lane.mask()
}

// The word in which an active mode's timer has `ticks` left.
pub fn Timers.with_ticks(self, word: u64, mode: Bit, ticks: u64) -> u64 {
  claim @ticks(result, mode) == ticks
  claim every at in 0..64 {
    @covers(mode, at) or has_bit(result, at) == has_bit(word, at)
  }

  timer = @by_mode[mode] else panic("only a mode with a timer can have ticks left")
  after = @stopped(word, mode) | timer.lane.started(ticks)
  proof same_bits_same_ticks(timer.lane, after, timer.lane.started(ticks))
  after
}

// The bit that's set while an active mode's timer is running. Returns none if it has no timer.
pub fn Timers.flag(self, mode: Bit) -> Bit? {
  claim (result is none) == (@length(mode) is none)
  claim if result is some(at) {
    every word: u64 { has_bit(word, at) == (@ticks(word, mode) is not none) }
  }

  (try @by_mode[mode]).lane.bottom
}

// The mode has to be active, or its lane may hold another mode's timer.
pub fn Timers.ticks_left(self, word: u64, mode: Bit) -> Ticks? {
  claim if @ticks(word, mode) is some(left) {
    result is some(ticks) and ticks == left
  } else {
    result is none
  }

  lane = (try @by_mode[mode]).lane
  if lane.is_running(word) { Int(lane.count(word)) } else { none }
}

// The active modes whose timers have run out.
pub fn Timers.due_modes(self, word: u64, active: u64) -> u64 {
  claim every mode in 0..64 {
    has_bit(result, mode) == (has_bit(active, mode) and @ticks(word, mode) == 0)
  }

  due = @lanes.due(word)
  var rest = due, modes: u64 = 0
  while rest != 0 {
    invariant rest & ~due == 0
    invariant every mode in 0..64 {
      has_bit(modes, mode)
        == (mode < @by_mode.size
          and @by_mode[mode] is some(timer)
          and has_bit(due & ~rest, timer.lane.top))
    }

    modes |= @sharers_by_top[lowest(rest)]
    rest &= rest - 1
  }

  modes & active
}

// Whether a word from outside holds only timers of active modes, none with more than its length.
pub fn Timers.allow(self, word: u64, active: u64) -> Bool {
  claim never panics
  claim if @are_apart(active) { result == @are_possible(word, active) }

  allowed = @union(active, timer => timer.allowed_bits(word))
  proof if @are_apart(active) { allowing(self, word, active, allowed) }
  (word & ~allowed) == 0
}

fn Timer.allowed_bits(self, word: u64) -> u64 {
  claim every at in 0..64 {
    has_bit(result, at)
      == (@lane.covers(at) and @lane.ticks(word) is some(left) and left <= @length)
  }

  if @lane.is_running(word) and @lane.count(word) <= @length { @lane.mask() } else { 0 }
}
