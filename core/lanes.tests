import random

data Timer { lane: Lane, left: u64? }

// Fills a word with lanes of random widths, most of them running.
fn random_timers(edit rng: random.Rng) -> (Lanes, List<Timer>) {
  var lanes = Lanes(), timers = List<Timer>(), free = word_size
  widest = [2, 5, 20, 64][rng.below(4)]
  while free >= 2 {
    width = 2 + rng.below(min(free, widest) - 1)
    free -= width
    left = if rng.below(4) == 0 { none } else { some(rng.next() >> (65 - width)) }
    timers.push(Timer { lane: lanes.add(width), left })
  }

  (lanes, timers)
}

test "lanes of any widths count down as separate numbers would" (seed: u32) {
  var rng = random.new(seed), word: u64 = 0
  (lanes, timers) = random_timers(edit rng)
  for timer in timers {
    if timer.left is some(left) { word |= timer.lane.started(left) }
  }

  limit = [0, 1, 3, u64.max_value()][rng.below(4)]
  ticks = lanes.ticks_until_due(word, limit)
  expect ticks == (timers.filter_map(timer => timer.left) + [limit]).min()

  later = lanes.count_down(word, ticks)
  var due: u64 = 0
  for timer in timers {
    expect timer.lane.is_running(later) == (timer.left is not none)
    expect timer.lane.count(later) == (timer.left.map(left => left - ticks) else 0)
    if timer.left == ticks { due |= bit(timer.lane.top) }
  }

  expect lanes.due(later) == due
}

test "one lane can fill the word" {
  longest = u64(Int.max_value())
  var lanes = Lanes()
  word = lanes.add(width_for(longest)).started(longest)
  expect word == u64.max_value()
  expect lanes.due(lanes.count_down(word, longest - 1)) == 0
  expect lanes.due(lanes.count_down(word, longest)) == bit(63)
}
