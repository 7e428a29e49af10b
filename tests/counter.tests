// A counter that runs by automatic steps alone, to find the limit on how many may come in a row.
import modes { Chart, Conditions, Ticks, Transition, all_of, leaf, one_of }
import ./helpers { Numbered }

type Mode = Numbered<64>
type Event = go | stop
type Row = Transition<Mode, Event>

fn unit(digit: Size) -> Mode { Mode { number: 3 + digit } }

fn ten(digit: Size) -> Mode { Mode { number: 30 + digit } }

fn counter(units: Size, tens: Size) -> Chart<Mode, Event> {
  tree = all_of(Mode { number: 0 }, [
    one_of(Mode { number: 1 }, List.filled_by(units, digit => leaf(unit(digit)))),
    one_of(Mode { number: 2 }, List.filled_by(tens, digit => leaf(ten(digit)))),
  ])

  (last_unit, last_ten) = (unit(units - 1), ten(tens - 1))
  var rows: List<Row> = [
    Row { from: last_unit, on: :automatic, to: unit(0), when: [:inactive(last_ten)] },
  ]

  for to in 1..units {
    rows.push(Row { from: unit(to - 1), on: :automatic, to: unit(to) })
  }

  for to in 1..tens {
    rows.push(Row { from: ten(to - 1), on: :automatic, to: ten(to), when: [:active(last_unit)] })
  }

  Chart.compile(tree, rows)
}

test "64 automatic steps may follow in a row" {
  chart = counter(5, 13)
  var controller = chart.start().0, steps = 0
  expect chart.restless_mode(controller, Conditions.of([])) is none
  chart.advance(edit controller, 0, Conditions.of([]), _ => steps += 1)
  expect steps == 64
  expect chart.is_active(controller, unit(4)) and chart.is_active(controller, ten(12))
}

test "a controller that would take 65 takes none, and names the mode that the last would leave" {
  chart = counter(6, 11)
  var controller = chart.start().0, steps = 0
  chart.advance(edit controller, 0, Conditions.of([]), _ => steps += 1)
  expect steps == 0 and controller.save() == chart.start().0.save()
  expect chart.restless_mode(controller, Conditions.of([])) == unit(4)
}

test "a counter of any size takes all of its steps or none, though it's restored after each" {
  (units, tens) = (each(2..10), each(2..34))
  chart = counter(units, tens)
  var controller = chart.start().0, steps = 0, ticks: Ticks = 0
  while chart.next_timeout(edit controller, edit ticks, Conditions.of([])) is not none {
    steps += 1
    controller = chart.restore(controller.save())
  }

  needed = units * tens - 1
  expect steps == if needed <= 64 { needed } else { 0 }
}
