// Times a chart that's as large as they come. It has 64 modes in nine parallel rings, and nine
// timers that take 63 bits.
import modes { Chart, Conditions, Controller, Enum, Guard, Step, Transition, all_of, leaf, one_of }
import random

const ring_count = 9
const ring_size = 6

data Id { number: Size } where number < 64

Id is Enum {
  fn count() -> Size { 64 }
  fn position(self) -> Size { @number }
}

type Row = Transition<Id, Id>

// Each ring also has an event of its own, with the ring's number.
const turn_all = Id { number: ring_count }
const ignored = Id { number: ring_count + 1 }

fn group(ring: Size) -> Id { Id { number: 1 + ring * (ring_size + 1) } }

fn member(ring: Size, place: Size) -> Id {
  Id { number: group(ring).number + 1 + place % ring_size }
}

fn compile(more_rows: [Row] = []) -> Chart<Id, Id> {
  rings = List.filled_by(ring_count, ring => {
    one_of(
      group(ring),
      List.filled_by(ring_size, place => leaf(member(ring, place), timer: 63 - ring * place)),
    )
  })

  var rows = List<Row>()
  for ring in 0..ring_count {
    for place in 0..ring_size {
      turn = Row { from: member(ring, place), on: :timeout, to: member(ring, place + 1) }
      rows += [
        turn,
        Row { ..turn, on: :event(turn_all) },
        Row { ..turn, on: :event(Id { number: ring }) },
      ]
    }
  }

  Chart.compile(all_of(Id { number: 0 }, rings), rows + more_rows)
}

// Every ring turns automatically, whenever these guards pass.
fn automatic_rows(when: [Guard<Id>]) -> List<Row> {
  var rows = List<Row>()
  for ring in 0..ring_count {
    for place in 0..ring_size {
      rows.push(Row {
        from: member(ring, place),
        on: :automatic,
        to: member(ring, place + 1),
        when,
      })
    }
  }

  rows
}

// Reads every action, so that the compiler can't drop the work.
fn checksum(step: Step<Id>) -> Int {
  var sum = 0
  for action in step {
    match action {
      :exit(mode) => sum += mode.number
      :enter(mode) => sum += 2 * mode.number
    }
  }

  sum
}

fn time<E>(
  name: Str,
  chart: Chart<Id, Id>,
  calls: Size,
  call: fn(edit Controller<Id>, Size) -> Int fails E,
) fails E {
  var controller = chart.start().0, sum = 0
  start = Clock.monotonic()
  for turn in 0..calls { sum += call(edit controller, turn) }
  nanoseconds = (Clock.monotonic() - start).float_seconds() * 1e9 / F64(calls)

  // If nothing read the timers, the compiler could drop an event's work on them.
  sum += Int(controller.save().1 % 1000)
  Console.print("{name.pad_end(36)}{nanoseconds.to_fixed(1).pad_start(9)} ns  (checksum {sum})")
}

fn send(chart: Chart<Id, Id>, edit controller: Controller<Id>, event: Id) -> Int {
  checksum(chart.send(edit controller, event, Conditions.of([])))
}

fn advance(chart: Chart<Id, Id>, edit controller: Controller<Id>, ticks: Size) -> Int {
  var sum = 0
  chart.advance(edit controller, ticks, Conditions.of([]), step => sum += checksum(step))
  sum
}

fn main() {
  chart = compile()
  var rng = random.new(1)
  events = List.filled_by(4096, _ => Id { number: rng.below(ring_count) })
  many = 50_000_000

  time("an event that's ignored", chart, many, (edit it, _) => send(chart, edit it, ignored))
  time(
    "an event that moves one part",
    chart,
    many,
    (edit it, turn) => send(chart, edit it, events[turn % 4096]),
  )
  time(
    "an event that moves all nine",
    chart,
    many / 10,
    (edit it, _) => send(chart, edit it, turn_all),
  )
  time("a tick, with 0.2 timeouts", chart, many, (edit it, _) => advance(chart, edit it, 1))
  time(
    "1,000 ticks, with 170 timeouts",
    chart,
    many / 1000,
    (edit it, _) => advance(chart, edit it, 1000),
  )

  // The shifts take up to eight ticks off a timer, and then give them back.
  time("a shift", chart, many, (edit it, turn) => {
    ring = events[turn / 2 % 4096].number
    chart.shift_timer(edit it, member(ring, 0), if turn % 2 == 0 { -ring } else { ring })
  })

  resting = compile(automatic_rows([:inactive(group(0))]))
  restless = compile(automatic_rows([]))
  time(
    "a tick, with nine parts at rest",
    resting,
    many / 10,
    (edit it, _) => advance(resting, edit it, 1),
  )
  time(
    "a tick, with nine parts restless",
    restless,
    many / 1000,
    (edit it, _) => advance(restless, edit it, 1),
  )
  time("compiling the chart", chart, 1000, (edit _, _) => checksum(compile().start().1))
}
