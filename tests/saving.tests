import modes { Chart, Conditions, RestoreError, Ticks, Transition, Tree, all_of, leaf, one_of }
import ./helpers { actions }

type Mode = on | cycle | heating | defrosting | resting | fan | valve
type Event = go | stop
type Row = Transition<Mode, Event>

const timeouts: List<Row> = [
  Row { from: :heating, on: :timeout, to: :defrosting },
  Row { from: :resting, on: :timeout, to: :resting },
]

fn compile(rows: [Row] = timeouts) -> Chart<Mode, Event> {
  tree: Tree<Mode> = all_of(:on, [
    one_of(:cycle, [leaf(:heating, timer: 2), leaf(:defrosting, timer: 5)]),
    leaf(:resting, timer: 2),
  ])

  Chart.compile(tree, rows)
}

// Callers have stored these numbers, so a change to the layout would break their controllers.
test "the saved words keep their layout" {
  expect compile().start().0.save() == (0b10111, 0b10_1_010_1)
}

// Lanes of one width could swap places unnoticed, and each mode would get another's time.
test "stored words give each mode its own timer, even among lanes of one width" {
  tree: Tree<Mode> = all_of(
    :on,
    [
      one_of(
        :cycle,
        [
          leaf(:heating, timer: 7),
          all_of(:defrosting, [leaf(:fan, timer: 7), leaf(:valve, timer: 7)], timer: 7),
        ],
        timer: 15,
      ),
      leaf(:resting, timer: 7),
    ],
    timer: 7,
  )

  chart = Chart<Mode, Event>.compile(tree, [])
  heating = chart.restore((0b1000111, 0b001_1_000_0_000_0_011_1_101_1_0010_1))
  expect Mode.all.map(mode => chart.ticks_left(heating, mode)) == [1, 2, 3, none, 5, none, none]

  defrosting = chart.restore((0b1111011, 0b001_1_100_1_110_1_111_1_101_1_0010_1))
  expect Mode.all.map(mode => chart.ticks_left(defrosting, mode)) == [1, 2, none, 4, 5, 6, 7]
}

test "a controller that's saved between two timeouts of one tick still gets the second" {
  chart = compile()
  var controller = chart.start().0, ticks: Ticks = 2
  _ = chart.next_timeout(edit controller, edit ticks, Conditions.of([]))

  var restored = compile().restore(controller.save())
  expect chart.ticks_left(restored, :defrosting) == 5 and chart.ticks_until_timeout(restored) == 0
  step = try chart.next_timeout(edit restored, edit ticks, Conditions.of([]))
  expect actions(step) == "-resting +resting"
}

fn restores(chart: Chart<Mode, Event>, active: Int, timers: Int) -> Bool {
  _ = chart.restore((u64(active), u64(timers))) catch _ { return false }
  true
}

test "only the words that obey the tree are restored" {
  chart = compile([])
  expect List.filled_by(256, n => n).filter(n => restores(chart, n, 0)) == [0b10111, 0b11011]
  expect chart.restore((u64.max_value(), 0)) fails :impossible_modes
}

test "a restored timer is stopped, or has from 0 ticks up to its own mode's length" {
  chart = compile([])
  words = List.filled_by(512, n => n)
  expect words.count(n => restores(chart, 0b10111, n)) == 4 * 4
  expect words.count(n => restores(chart, 0b11011, n)) == 7 * 4
  expect chart.restore((0b10111, 0b011_1)) fails :impossible_timers
}

test "a mode that always times out is restored with any time left, but not with its timer stopped" {
  chart = compile()
  words = List.filled_by(512, n => n)
  expect words.count(n => restores(chart, 0b10111, n)) == 3 * 3
  expect words.count(n => restores(chart, 0b11011, n)) == 7 * 3
  expect chart.restore((0b10111, 0)) fails :impossible_timers
}

test "a mode with guarded timeouts that's restored with a stopped timer never times out" {
  chart = compile(timeouts.map(row => Row { ..row, when: [:active(:on)] }))
  var controller = chart.restore((0b10111, 0))
  chart.advance(edit controller, 1000, Conditions.of([]), _ => {})
  expect chart.is_active(controller, :heating) and chart.ticks_until_timeout(controller) is none
}

test "a refusal says which word was wrong" {
  expect "{RestoreError.impossible_modes}" == "the saved modes don't fit this chart"
  expect "{RestoreError.impossible_timers}" == "the saved timers don't fit the saved modes"
}
