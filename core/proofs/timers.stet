// Why modes that share a lane never meet in it.
part of timers

spec fn all_rivals(tree: Hierarchy, modes: u64) -> Bool {
  opaque

  every one in 0..64, other in 0..64 {
    if has_bit(modes, one) and has_bit(modes, other) { one == other or tree.are_rivals(one, other) }
  }
}

spec fn all_within(tree: Hierarchy, modes: u64, group: Int) -> Bool {
  opaque

  every mode in 0..64 {
    if has_bit(modes, mode) { tree.is_within(mode, group) }
  }
}

// Each of `modes` is within a child of `group` whose bit is `first` or higher.
spec fn in_children_from(tree: Hierarchy, modes: u64, group: Int, first: Int) -> Bool {
  opaque

  every mode in 0..64 {
    if has_bit(modes, mode) {
      any child in 1..tree.nodes.size {
        child >= first and tree.nodes[child].parent == group and tree.is_within(mode, child)
      }
    }
  }
}

inline spec fn modes_at(shares: [Share], at: Int) -> u64 {
  if 0 <= at < shares.size { shares[at].modes } else { 0 }
}

proof fn children_are_within(tree: Hierarchy, modes: u64, group: Int) {
  require in_children_from(tree, modes, group, group + 1)
  claim all_within(tree, modes, group)

  prove every mode in 0..64, child in 1..tree.nodes.size {
    if tree.nodes[child].parent == group and tree.is_within(mode, child) {
      tree.is_within(mode, group)
    }
  } by {
    hierarchy.ancestors_nest(tree, mode, child)
  }
}

// What `share_lanes` needs to know as it hands a mode's shares to its parent.
proof fn passing_up(tree: Hierarchy, mode: Bit) {
  require mode < tree.nodes.size

  spec parent = tree.nodes[mode].parent
  claim all_rivals(tree, bit(mode)) and all_within(tree, bit(mode), mode)
  claim every group in 0..64, modes: u64 {
    if in_children_from(tree, modes, group, mode + 1) { in_children_from(tree, modes, group, mode) }
  }

  claim every modes: u64 {
    if mode != root and all_within(tree, modes, mode) {
      in_children_from(tree, modes, parent, mode)
    }
  }
}

proof fn alternatives_can_share(tree: Hierarchy, mode: Bit, theirs: u64, ours: u64) {
  require root < mode < tree.nodes.size, tree.is_alternative(mode)

  spec parent = tree.nodes[mode].parent

  require all_rivals(tree, theirs), in_children_from(tree, theirs, parent, mode + 1)
  require all_rivals(tree, ours), all_within(tree, ours, mode)

  claim all_rivals(tree, theirs | ours)
  claim in_children_from(tree, theirs | ours, parent, mode)

  // Each of theirs is in a later child, and those are all alternatives to this one.
  prove every child in mode + 1..tree.nodes.size {
    if tree.nodes[child].parent == parent {
      tree.are_alternatives(mode, child) and tree.are_alternatives(child, mode)
    }
  }
}

pub proof fn active_modes_are_apart(timers: Timers, tree: Hierarchy, active: u64, chosen: u64) {
  require timers.suit(tree), tree.is_obeyed_by(active)
  require every mode in 0..64 {
    if has_bit(chosen, mode) { has_bit(active, mode) }
  }

  claim timers.are_apart(chosen)

  prove every one in 0..64, other in 0..64 {
    if has_bit(active, one) and tree.are_rivals(one, other) { not has_bit(active, other) }
  } by {
    hierarchy.rival_is_inactive(tree, active, one, other)
  }
}

proof fn starting(timers: Timers, modes: u64, word: u64) {
  require timers.are_apart(modes)
  require every at in 0..64 {
    has_bit(word, at) == any mode, slot in timers.by_mode {
      has_bit(modes, mode) and slot is some(timer) and has_bit(timer.lane.started(timer.length), at)
    }
  }

  claim timers.have_started(word, modes)

  unfold timers.are_apart(modes)
  prove every mode, slot in timers.by_mode {
    if has_bit(modes, mode) and slot is some(timer) { timer.lane.ticks(word) == timer.length }
  } by {
    if slot is some(timer) {
      same_bits_same_ticks(timer.lane, word, timer.lane.started(timer.length))
    }
  }
}

proof fn allowing(timers: Timers, word: u64, active: u64, allowed: u64) {
  require timers.are_apart(active)
  require every at in 0..64 {
    has_bit(allowed, at) == any mode in 0..64 {
      has_bit(active, mode)
        and timers.covers(mode, at)
        and timers.ticks(word, mode) is some(left)
        and left <= (timers.length(mode) else 0)
    }
  }

  claim timers.are_possible(word, active) == (word & ~allowed == 0)

  bits.same_bits(word & ~allowed, 0)
}

// Clearing a region's lanes and starting some of its timers leaves the timers outside it alone.
pub proof fn replacing_timers(
  timers: Timers,
  word: u64,
  active: u64,
  region: u64,
  entered: u64,
  clear: u64,
  set: u64,
) {
  require timers.are_possible(word, active),
    timers.is_mask(clear, region),
    timers.have_started(set, entered)
  require every mode in 0..64 {
    if has_bit(entered, mode) { has_bit(region, mode) }
  }

  require timers.is_isolated(region, active)

  spec after = (word & ~clear) | set
  claim every mode in 0..64 {
    if has_bit(entered, mode) { timers.ticks(after, mode) == timers.length(mode) }
  }

  claim every mode in 0..64 {
    if has_bit(active, mode) and not has_bit(region, mode) {
      timers.ticks(after, mode) == timers.ticks(word, mode)
    }
  }

  claim timers.are_possible(after, (active & ~region) | entered)

  unfold timers.are_possible(set, entered)
  prove every mode in 0..64 {
    if has_bit(entered, mode) { timers.ticks(after, mode) == timers.ticks(set, mode) }
  } by {
    same_lane_bits(timers, mode, after, set)
  }

  prove every mode in 0..64 {
    if has_bit(active, mode) and not has_bit(region, mode) {
      timers.ticks(after, mode) == timers.ticks(word, mode)
    }
  } by {
    same_lane_bits(timers, mode, after, word)
  }
}

// No active mode outside the region shares a lane with a mode in it.
spec fn Timers.is_isolated(self, region: u64, active: u64) -> Bool {
  opaque

  every mode in 0..64, inner in 0..64, at in 0..64 {
    if has_bit(active, mode)
        and has_bit(region, inner)
        and @covers(mode, at)
        and @covers(inner, at) {
      has_bit(region, mode)
    }
  }
}

pub proof fn region_is_isolated(timers: Timers, tree: Hierarchy, region: u64, active: u64) {
  require timers.suit(tree),
    tree.is_region(region),
    tree.is_obeyed_by(active),
    bits.overlap(active, region)
  claim timers.is_isolated(region, active)

  prove every mode in 0..64, inner in 0..64 {
    if has_bit(active, mode) and has_bit(region, inner) and tree.are_rivals(mode, inner) {
      has_bit(region, mode)
    }
  } by {
    hierarchy.rival_is_in_region(tree, region, active, mode, inner)
  }
}

proof fn same_lane_bits(timers: Timers, mode: Int, one: u64, other: u64) {
  require every at in 0..64 {
    if timers.covers(mode, at) { has_bit(one, at) == has_bit(other, at) }
  }

  claim timers.ticks(one, mode) == timers.ticks(other, mode)

  if 0 <= mode < timers.by_mode.size and timers.by_mode[mode] is some(timer) {
    same_bits_same_ticks(timer.lane, one, other)
  }
}

pub proof fn counting_down(timers: Timers, word: u64, active: u64, after: u64, ticks: u64) {
  require timers.lanes.have_counted(word, after, ticks)
  claim every mode in 0..64 {
    has_counted(timers.ticks(word, mode), timers.ticks(after, mode), ticks)
  }

  claim if timers.are_possible(word, active) { timers.are_possible(after, active) }
}

pub proof fn running_lanes_are_owned(timers: Timers, word: u64, active: u64) {
  require timers.are_possible(word, active)
  claim every lane: Lane {
    if timers.lanes.has(lane) and has_bit(word, lane.bottom) {
      any mode in 0..64 {
        has_bit(active, mode)
          and timers.covers(mode, lane.bottom)
          and timers.ticks(word, mode) == lane.ticks(word)
      }
    }
  }

  claim (word == 0) == every mode in 0..64 {
    if has_bit(active, mode) { timers.ticks(word, mode) is none }
  }
}

// Stopping one timer, or giving it up to its length, leaves the others untouched.
pub proof fn changing_one_timer(timers: Timers, word: u64, active: u64, mode: Bit, after: u64) {
  require timers.are_possible(word, active), timers.are_apart(active), has_bit(active, mode)
  require if timers.ticks(after, mode) is some(left) {
    left <= (timers.length(mode) else 0)
  } else {
    every at in 0..64 { not (timers.covers(mode, at) and has_bit(after, at)) }
  }

  require every at in 0..64 {
    timers.covers(mode, at) or has_bit(after, at) == has_bit(word, at)
  }

  claim timers.are_possible(after, active)
  claim every other in 0..64 {
    if other != mode and has_bit(active, other) {
      timers.ticks(after, other) == timers.ticks(word, other)
    }
  }

  prove every other in 0..64 {
    if other != mode and has_bit(active, other) {
      timers.ticks(after, other) == timers.ticks(word, other)
    }
  } by {
    same_lane_bits(timers, other, after, word)
  }
}

// A timer that has just started has at least a tick to go, so a transition makes no lane due.
pub proof fn nothing_starts_due(
  timers: Timers,
  word: u64,
  region: u64,
  entered: u64,
  clear: u64,
  set: u64,
) {
  require timers.is_mask(clear, region), timers.have_started(set, entered)
  require every mode in 0..64 {
    if has_bit(entered, mode) { has_bit(region, mode) }
  }

  spec after = (word & ~clear) | set
  claim timers.lanes.none_fell_due(word, after)

  running_lanes_are_owned(timers, set, entered)
  prove every lane: Lane {
    if timers.lanes.has(lane) and lane.ticks(after) == 0 { lane.ticks(word) == 0 }
  } by {
    if has_bit(clear, lane.bottom) {
      same_bits_same_ticks(lane, after, set)
    } else {
      same_bits_same_ticks(lane, after, word)
    }
  }
}

pub proof fn fewer_are_due(timers: Timers, mode: Bit, word: u64, stopped: u64, after: u64) {
  require timers.ticks(word, mode) == 0, timers.lanes.none_fell_due(stopped, after)
  require every at in 0..64 {
    has_bit(stopped, at) == (has_bit(word, at) and not timers.covers(mode, at))
  }

  spec were_due = timers.lanes.due(word)
  spec are_due = timers.lanes.due(after)
  claim are_due < were_due

  if timers.by_mode[mode] is some(timer) {
    prove every lane: Lane {
      if timers.lanes.has(lane) and lane != timer.lane { lane.ticks(stopped) == lane.ticks(word) }
    } by {
      same_bits_same_ticks(lane, stopped, word)
    }

    prove timer.lane.ticks(stopped) is none
    prove has_bit(were_due, timer.lane.top) and not has_bit(are_due, timer.lane.top)
    bits.same_bits(are_due & were_due, are_due)
    prove are_due & were_due == are_due
  }
}

pub proof fn due_lane_has_a_mode(timers: Timers, word: u64, active: u64) {
  require timers.are_possible(word, active), timers.lanes.due(word) != 0
  claim any mode in 0..64 { has_bit(active, mode) and timers.ticks(word, mode) == 0 }

  running_lanes_are_owned(timers, word, active)
}
