import modes { Chart, Conditions, Transition, Tree, all_of, leaf, one_of }
import ./helpers { Numbered, actions }

type Mode = pump | on | cycle | heating | defrosting | fan | slow | fast | off | fault | unused
type Event = go | stop
type Row = Transition<Mode, Event>

fn compile(rows: [Row]) -> Chart<Mode, Event> {
  tree: Tree<Mode> = one_of(:pump, [
    all_of(:on, [
      one_of(:cycle, [leaf(:heating), leaf(:defrosting)]),
      one_of(:fan, [leaf(:slow), leaf(:fast)]),
    ]),
    leaf(:off),
    leaf(:fault),
  ])

  Chart.compile(tree, rows)
}

// The actions of each of several `go` events in a row, given its transitions.
fn steps(count: Size, moves: [(Mode, Mode)]) -> List<Text> {
  chart = compile(moves.map(((from, to)) => Row { from, on: :event(:go), to }))
  var controller = chart.start().0
  List.filled_by(count, _ => actions(chart.send(edit controller, :go, Conditions.of([]))))
}

fn step(moves: [(Mode, Mode)]) -> Text { steps(1, moves)[0] }

test "starting enters each group before what's inside it" {
  expect actions(compile([]).start().1) == "+pump +on +cycle +heating +fan +slow"
}

test "an event that no active mode handles does nothing" {
  chart = compile([
    Row { from: :on, on: :event(:stop), to: :off },
    Row { from: :off, on: :event(:go), to: :on },
  ])
  var controller = chart.start().0
  expect chart.send(edit controller, :go, Conditions.of([])).is_empty()
  expect not chart.send(edit controller, :stop, Conditions.of([])).is_empty()
}

test "a group is left from the inside out, and entered from the outside in" {
  expect steps(2, [(:on, :off), (:off, :fast)])
    == ["-slow -fan -heating -cycle -on +off", "-off +on +cycle +heating +fan +fast"]
}

test "parallel parts move together, and all their exits come before any entry" {
  expect step([(:slow, :fast), (:heating, :defrosting)]) == "-slow -heating +defrosting +fast"
}

test "an inner transition beats an outer one, whichever part it's in and whichever is written first" {
  expect step([(:on, :off), (:heating, :defrosting)]) == "-heating +defrosting"
  expect step([(:slow, :fast), (:pump, :off)]) == "-slow +fast"
  expect steps(2, [(:on, :off), (:slow, :fast)])
    == ["-slow +fast", "-fast -fan -heating -cycle -on +off"]
}

test "of one mode's transitions, the first wins" {
  expect step([(:slow, :fast), (:slow, :off)]) == "-slow +fast"
}

test "when two parts can't both have their way, the earlier one in the tree wins" {
  expect step([(:slow, :fault), (:heating, :off)]) == "-slow -fan -heating -cycle -on +off"
  expect step([(:slow, :fast), (:heating, :off)]) == "-slow -fan -heating -cycle -on +off"
  expect step([(:slow, :off), (:heating, :defrosting)]) == "-heating +defrosting"
}

test "the earlier part wins a clash even if the later one's transition is deeper" {
  expect step([(:slow, :fast), (:cycle, :off)]) == "-slow -fan -heating -cycle -on +off"
}

test "an inner transition that loses to another part still holds back an outer one" {
  expect step([(:heating, :defrosting), (:slow, :off), (:fan, :fast)]) == "-heating +defrosting"
}

test "a transition to its own mode, or to a group around it, restarts just that" {
  expect step([(:slow, :slow)]) == "-slow +slow"
  expect steps(2, [(:slow, :fast), (:fast, :fan)])[1] == "-fast -fan +fan +slow"
  expect steps(2, [(:on, :off), (:off, :pump)])[1]
    == "-off -pump +pump +on +cycle +heating +fan +slow"
}

test "a transition from a group to a mode inside it leaves neither the group nor its other parts" {
  expect step([(:fan, :fast)]) == "-slow +fast"
  expect step([(:on, :fast)]) == "-slow +fast"
  expect step([(:on, :fan)]) == "-slow -fan +fan +slow"
}

test "a transition from a group of alternatives restarts the one that already holds its target" {
  expect step([(:pump, :fast)]) == "-slow -fan -heating -cycle -on +on +cycle +heating +fan +fast"
}

test "a transition can't go from one parallel part to another" {
  expect step([(:heating, :fast)]) fails :crosses_parts(:heating, :fast)
  expect step([(:fan, :cycle)]) fails :crosses_parts(:fan, :cycle)
}

test "a transition can only name modes that are in the tree" {
  expect step([(:unused, :off)]) fails :unknown_mode(:unused)
  expect step([(:off, :unused)]) fails :unknown_mode(:unused)
}

test "a chart may have thousands of events" {
  rows = List.filled_by(2000, number => Transition<Mode, Numbered<2001>> {
    from: :pump,
    on: :event(Numbered { number }),
    to: :pump,
  })

  chart = Chart<Mode, Numbered<2001>>.compile(leaf(:pump), rows)
  var controller = chart.start().0
  number = each(0, 1999, 2000)
  expect chart.send(edit controller, Numbered { number }, Conditions.of([])).is_empty()
    == (number == 2000)
}
