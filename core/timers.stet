// Gives each timed mode a lane. Modes that can't be active together share lanes, so the word only
// has to hold the timers that can run at once.
import ./bits { Bit, bit, has, highest, lowest, word_size }
import ./hierarchy { Hierarchy, Ticks, root }
import ./lanes { Lane, Lanes, width_for }

data Timer { lane: Lane, length: u64 }

pub type Timers {
  pub readonly lanes: Lanes,
  by_mode: List<Timer?>,
  sharers_by_top: [u64; word_size],
}

pub data TooWide { bits: Int }

// A lane that has yet to be placed, and the modes that take turns in it.
data Share { width: Int, modes: u64 }

pub fn Timers.new(hierarchy: Hierarchy) -> Timers fails TooWide {
  shares = share_lanes(hierarchy)
  bits = shares.sum(share => share.width)
  if bits > word_size { fail TooWide { bits } }

  var timers = Timers {
    lanes: Lanes(),
    by_mode: List.filled(hierarchy.nodes.size, none),
    sharers_by_top: [0; word_size],
  }

  for share in shares {
    lane = timers.lanes.add(share.width)
    timers.sharers_by_top[lane.top] = share.modes
    for mode, node in hierarchy.nodes {
      if has(share.modes, mode) and node.timer is some(length) {
        timers.by_mode[mode] = Timer { lane, length: u64(length) }
      }
    }
  }

  timers
}

// Works out the lanes that each mode needs, from the leaves up, and returns the root's.
// Saved controllers depend on the order of the result.
fn share_lanes(hierarchy: Hierarchy) -> List<Share> {
  var needs = List.filled(hierarchy.nodes.size, List<Share>())
  for mode, node in reverse hierarchy.nodes {
    if node.timer is some(length) {
      needs[mode].push(Share { width: width_for(u64(length)), modes: bit(mode) })
    }

    needs[mode].sort_by(share => -share.width)
    if mode == root { break }

    shares = replace(edit needs[mode], [])
    parent = highest(node.ancestors)
    match hierarchy.nodes[parent].kind {
      :parallel => needs[parent].append(shares)
      :alternatives => overlay(edit needs[parent], shares)
    }
  }

  needs[root]
}

// Both lists have their widest lanes first, which wastes the fewest bits.
fn overlay(edit shares: List<Share>, others: [Share]) {
  for at, other in others {
    if at < shares.size {
      shares[at].width = max(shares[at].width, other.width)
      shares[at].modes |= other.modes
    } else {
      shares.push(other)
    }
  }
}

// All the bits in the lanes of these modes.
pub fn Timers.mask(self, modes: u64) -> u64 { @union(modes, timer => timer.lane.mask()) }

// The word in which the timers of these modes have just started.
pub fn Timers.started(self, modes: u64) -> u64 {
  @union(modes, timer => timer.lane.started(timer.length))
}

fn Timers.union(self, modes: u64, bits_of: fn(Timer) -> u64) -> u64 {
  var word: u64 = 0
  for mode, slot in @by_mode {
    if has(modes, mode) and slot is some(timer) { word |= bits_of(timer) }
  }

  word
}

pub fn Timers.stopped(self, word: u64, mode: Bit) -> u64 {
  timer = @by_mode[mode] else panic("only a mode with a timer can stop one")
  word & ~timer.lane.mask()
}

// The mode has to be active, or its lane may hold another mode's timer.
pub fn Timers.ticks_left(self, word: u64, mode: Bit) -> Ticks? {
  lane = (try @by_mode[mode]).lane
  if lane.is_running(word) { Int(lane.count(word)) } else { none }
}

// The active modes that own the lanes in `due`, which is a result of `Lanes.due`.
pub fn Timers.owners(self, due: u64, active: u64) -> u64 {
  var rest = due, modes: u64 = 0
  while rest != 0 {
    modes |= @sharers_by_top[lowest(rest)]
    rest &= rest - 1
  }

  modes & active
}

// Whether a word from outside holds only timers of active modes, none with more than its length.
pub fn Timers.allow(self, word: u64, active: u64) -> Bool {
  word == @union(active, timer => {
    left = timer.lane.count(word)
    if timer.lane.is_running(word) and left <= timer.length { timer.lane.started(left) } else { 0 }
  })
}
