import modes { Chart, Conditions, Guard, Transition, Tree, all_of, leaf, one_of }
import ./helpers { Numbered, actions }

type Mode = pump | cycle | heating | defrosting | fan | slow | fast | still | unused
type Event = go | stop
type Condition = cold | night
type Row = Transition<Mode, Event, Condition>

fn step(rows: [Row], true_ones: [Condition]) -> Text {
  tree: Tree<Mode> = all_of(:pump, [
    one_of(:cycle, [leaf(:heating), leaf(:defrosting)]),
    one_of(:fan, [leaf(:slow), leaf(:fast), leaf(:still)]),
  ])

  chart = Chart<Mode, Event, Condition>.compile(tree, rows)
  var controller = chart.start().0
  actions(chart.send(edit controller, :go, Conditions.of(true_ones)))
}

fn passes(when: [Guard<Mode, Condition>], true_ones: [Condition]) -> Bool {
  step([Row { from: :slow, on: :event(:go), to: :fast, when }], true_ones) == "-slow +fast"
}

test "every guard has to pass" {
  (is_cold, is_night) = (each(false, true), each(false, true))
  true_ones = Condition.all.filter(one => if one == :cold { is_cold } else { is_night })
  expect passes([:holds(:cold), :unless(:night)], true_ones) == (is_cold and not is_night)
  expect not passes([:holds(:cold), :unless(:cold)], true_ones)
}

test "guards that repeat or contradict each other all have to pass, in any order" {
  true_ones: List<Condition> = each([], [:cold])
  asked = [each(false, true), each(false, true), each(false, true)]
  when = asked.map(is_cold => {
    if is_cold { Guard<Mode, Condition>.holds(:cold) } else { :unless(:cold) }
  })

  expect passes(when, true_ones) == asked.all(is_cold => is_cold == true_ones.has(:cold))
}

test "a guard can test the modes of another part" {
  expect passes([:active(:heating), :inactive(:defrosting)], [])
  expect not passes([:active(:defrosting)], [])
  expect not passes([:inactive(:heating)], [])
  expect passes([:inactive(:unused)], []) fails :unknown_mode(:unused)
}

test "guards see the modes as they were before the event" {
  rows = [
    Row { from: :heating, on: :event(:go), to: :defrosting },
    Row { from: :slow, on: :event(:go), to: :still, when: [:active(:defrosting)] },
    Row { from: :slow, on: :event(:go), to: :fast, when: [:active(:heating)] },
  ]

  expect step(rows, []) == "-slow -heating +defrosting +fast"
}

test "an inner transition whose guard fails leaves the event to an outer one" {
  rows = [
    Row { from: :fan, on: :event(:go), to: :still },
    Row { from: :slow, on: :event(:go), to: :fast, when: [:holds(:cold)] },
  ]

  expect step(rows, [:cold]) == "-slow +fast"
  expect step(rows, []) == "-slow +still"
}

test "a condition can be set and cleared" {
  var conditions = Conditions<Condition>.of([:cold])
  conditions.set(:night, true)
  conditions.set(:cold, false)
  expect conditions.word == Conditions<Condition>.of([:night]).word
}

test "64 conditions fit, and 65 don't" {
  last = Numbered<64> { number: 63 }
  chart = Chart<Mode, Event, Numbered<64>>.compile(leaf(:pump), [
    Transition<Mode, Event, Numbered<64>> {
      from: :pump,
      on: :event(:go),
      to: :pump,
      when: [:holds(last)],
    },
  ])

  var controller = chart.start().0
  expect actions(chart.send(edit controller, :go, Conditions.of([last]))) == "-pump +pump"
  expect Chart<Mode, Event, Numbered<65>>.compile(leaf(:pump), []) fails :too_many_conditions
}

test "a guard on any of 64 conditions reads that one and no other" {
  all = List.filled_by(64, number => Numbered<64> { number })
  (tested, is_wanted) = (all[each(0..64)], each(false, true))
  chart = Chart<Mode, Event, Numbered<64>>.compile(leaf(:pump), [
    Transition<Mode, Event, Numbered<64>> {
      from: :pump,
      on: :event(:go),
      to: :pump,
      when: [if is_wanted { :holds(tested) } else { :unless(tested) }],
    },
  ])

  var controller = chart.start().0
  for true_one in all {
    has_moved = not chart.send(edit controller, :go, Conditions.of([true_one])).is_empty()
    expect has_moved == ((true_one == tested) == is_wanted)
  }
}
