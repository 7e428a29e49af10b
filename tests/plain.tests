// A plain statechart that walks its tree, and keeps a Set of modes and a Map of timers. It shares
// the package's description types, but none of its code.
import modes { Action, ChartError, ShiftError, Transition, Tree, Trigger }
import ./helpers { Numbered }

pub type Mode = Numbered<64>
pub type Event = go | stop | reset
pub type Condition = Numbered<64>
pub type Row = Transition<Mode, Event, Condition>

pub data Plain {
  tree: Tree<Mode>,
  rows: List<Row>,
  active: Set<Mode> = Set(),
  timers: Map<Mode, Int> = Map(),
}

// The modes that a transition leaves and enters.
data Move { exits: List<Mode> = [], entries: List<Mode> = [] }

pub fn Plain.start(edit self) -> List<Action<Mode>> {
  @perform(Move { entries: entering(@tree, @tree.mode) })
}

pub fn Plain.entries(self) -> List<Action<Mode>> {
  outer_first(@tree).filter(mode => @active.has(mode)).map(mode => Action<Mode>.enter(mode))
}

pub fn Plain.send(edit self, event: Event, facts: [Condition]) -> List<Action<Mode>> {
  @follow(@choose(@tree, :event(event), facts))
}

// Goes a tick at a time, and returns the actions of each step.
pub fn Plain.advance(edit self, ticks: Int, facts: [Condition]) -> List<List<Action<Mode>>> {
  var steps = @settle(facts)
  steps += @time_out(facts)
  for _ in 0..ticks {
    for _, edit left in @timers { left -= 1 }
    steps += @time_out(facts)
  }

  steps
}

// Delivers the timeout of each timer that has no ticks left.
fn Plain.time_out(edit self, facts: [Condition]) -> List<List<Action<Mode>>> {
  var steps = List<List<Action<Mode>>>()
  if not @timers.any((_, left) => left == 0) { return steps }
  for mode in inner_first(@tree) {
    if @timers.get(mode) != 0 { continue }
    _ = @timers.swap_remove(mode)
    steps.push(@follow(@first_enabled(mode, :timeout, facts)))
    steps += @settle(facts)
  }

  steps
}

// Takes all the automatic steps that follow, or none if there are too many.
pub fn Plain.settle(edit self, facts: [Condition]) -> List<List<Action<Mode>>> {
  (steps, after) = @try_automatic_steps(facts)
  if steps.size > 64 { return [] }
  self = after
  steps
}

pub fn Plain.restless_mode(self, facts: [Condition]) -> Mode? {
  actions = try @try_automatic_steps(facts).0.get(64)
  :exit(mode) = actions[0] else panic("a step begins with an exit")
  mode
}

// Returns the first 65 automatic steps that would follow, and where they would lead.
fn Plain.try_automatic_steps(self, facts: [Condition]) -> (List<List<Action<Mode>>>, Plain) {
  var trial = Plain { ..self, rows: @rows.filter(row => row.on == :automatic) }
  var steps = List<List<Action<Mode>>>()
  while steps.size < 65 {
    enabled = trial.choose(@tree, :automatic, facts)
    if enabled.is_empty() { break }
    steps.push(trial.follow(enabled))
  }

  (steps, Plain { ..trial, rows: @rows })
}

// Takes one automatic step, or else skips to the next timeout if it comes within `ticks`.
pub fn Plain.next_timeout(edit self, edit ticks: Int, facts: [Condition]) -> List<Action<Mode>>? {
  if 1 <= @try_automatic_steps(facts).0.size <= 64 {
    return @follow(@choose(@tree, :automatic, facts))
  }

  passed = min(ticks, @timers.values().min() else ticks)
  ticks -= passed
  for _, edit left in @timers { left -= passed }

  mode = try inner_first(@tree).first_where(each => @timers.get(each) == 0)
  _ = @timers.swap_remove(mode)
  @follow(@first_enabled(mode, :timeout, facts))
}

pub fn Plain.shift_timer(edit self, mode: Mode, ticks: Int) -> Int {
  had = @timers.get(mode) else fail ShiftError.not_running
  wanted = i128(had) + i128(ticks)
  for (each, timer) in timer_lengths(@tree) {
    if each == mode and timer is some(length) and wanted > length { fail ShiftError.too_long }
  }

  left = if wanted < 0 { 0 } else { Int(wanted) }
  @timers[mode] = left
  left
}

// A group only gets a trigger that nothing inside it wants.
fn Plain.choose(self, tree: Tree<Mode>, trigger: Trigger<Event>, facts: [Condition]) -> List<Row> {
  if not @active.has(tree.mode) { return [] }
  inner = tree.children.flat_map(child => @choose(child, trigger, facts))
  if inner.is_empty() { @first_enabled(tree.mode, trigger, facts) } else { inner }
}

fn Plain.first_enabled(self, mode: Mode, trigger: Trigger<Event>, facts: [Condition]) -> List<Row> {
  @rows.filter(row => row.from == mode and row.on == trigger and @passes(row, facts)).first_items(1)
}

fn Plain.passes(self, row: Row, facts: [Condition]) -> Bool {
  row.when.all(guard => match guard {
    :holds(condition) => facts.has(condition)
    :unless(condition) => not facts.has(condition)
    :active(mode) => @active.has(mode)
    :inactive(mode) => not @active.has(mode)
    :spent(mode) => @active.has(mode) and not @timers.has(mode)
  })
}

fn Plain.follow(edit self, rows: [Row]) -> List<Action<Mode>> {
  var whole = Move {}
  for row in rows {
    move = @plan(@tree, row)
    if move.exits.any(mode => whole.exits.has(mode)) { continue }
    whole.exits += move.exits
    whole.entries += move.entries
  }

  @perform(whole)
}

// Goes down toward the target, to where the source is no longer on the way and there's a choice.
fn Plain.plan(self, tree: Tree<Mode>, row: Row) -> Move {
  leaving = outer_first(tree).filter(mode => @active.has(mode))
  next = tree.children.first_where(child => holds(child, row.to))
    else return Move { exits: leaving, entries: entering(tree, row.to) }

  if tree.kind == :parallel or holds(next, row.from) { return @plan(next, row) }
  Move { exits: leaving[1..], entries: entering(next, row.to) }
}

fn Plain.perform(edit self, move: Move) -> List<Action<Mode>> {
  var actions = List<Action<Mode>>()
  for mode in reverse outer_first(@tree) {
    if not move.exits.has(mode) { continue }
    _ = @active.swap_remove(mode)
    _ = @timers.swap_remove(mode)
    actions.push(:exit(mode))
  }

  for (mode, timer) in timer_lengths(@tree) {
    if not move.entries.has(mode) { continue }
    @active.add(mode)
    if timer is some(length) { @timers[mode] = length }
    actions.push(:enter(mode))
  }

  actions
}

fn entering(tree: Tree<Mode>, target: Mode) -> List<Mode> {
  [tree.mode] + match tree.kind {
    :parallel => tree.children.flat_map(part => entering(part, target))
    :alternatives => entering(
      tree.children.first_where(child => holds(child, target)) else tree.children[0],
      target,
    )
  }
}

pub fn always_times_out(tree: Tree<Mode>, rows: [Row], mode: Mode) -> Bool {
  timeouts = rows.filter(row => row.from == mode and row.on == :timeout)
  last = timeouts.find_where(row => row.when.is_empty()) else return false
  children = subtrees(tree).filter(each => each.mode == mode).flat_map(each => each.children)
  timeouts[..last + 1].all(row => not children.any(child => holds(child, row.to)))
}

// All that's wrong with a description. `compile` may name any of them.
pub fn problems(tree: Tree<Mode>, rows: [Row]) -> List<ChartError<Mode>> {
  var found = List<ChartError<Mode>>(), seen = Set<Mode>(), timed = Set<Mode>()
  for each in subtrees(tree) {
    if seen.has(each.mode) { found.push(:repeated_mode(each.mode)) }
    if each.kind == :alternatives and each.children.is_empty() {
      found.push(:no_alternatives(each.mode))
    }

    seen.add(each.mode)
    if each.timer is not none { timed.add(each.mode) }
  }

  // A lane has a flag, and a bit for each place that its longest timer reaches.
  var bits = most_at_once(tree, 1)
  for place in 0..63 { bits += most_at_once(tree, 1 << place) }
  if bits > 64 { found.push(:timers_too_wide(bits)) }

  for row in rows {
    var named: List<Mode> = [row.from, row.to]
    for guard in row.when {
      if guard is :active(mode) | :inactive(mode) | :spent(mode) { named.push(mode) }
      if guard is :spent(mode) and seen.has(mode) and not timed.has(mode) {
        found.push(:no_timer(mode))
      }
    }

    for mode in named {
      if not seen.has(mode) { found.push(:unknown_mode(mode)) }
    }

    if row.on == :timeout and not timed.has(row.from) { found.push(:no_timer(row.from)) }
    if crosses_parts(tree, row) { found.push(:crosses_parts(row.from, row.to)) }
  }

  found
}

// How many timers of at least this length can be running together.
fn most_at_once(tree: Tree<Mode>, length: Int) -> Int {
  counts = tree.children.map(child => most_at_once(child, length))
  inside = if tree.kind == :parallel { counts.sum() } else { counts.max() else 0 }
  if (tree.timer else 0) >= length { inside + 1 } else { inside }
}

pub fn crosses_parts(tree: Tree<Mode>, row: Row) -> Bool {
  if tree.mode == row.from or tree.mode == row.to { return false }
  inner = tree.children.first_where(child => holds(child, row.from) and holds(child, row.to))
  if inner is some(child) { crosses_parts(child, row) } else { tree.kind == :parallel }
}

fn subtrees(tree: Tree<Mode>) -> List<Tree<Mode>> { [tree] + tree.children.flat_map(subtrees) }

pub fn holds(tree: Tree<Mode>, mode: Mode) -> Bool {
  tree.mode == mode or tree.children.any(child => holds(child, mode))
}

pub fn parent_of(tree: Tree<Mode>, mode: Mode) -> Mode? {
  child = try tree.children.first_where(each => holds(each, mode))
  parent_of(child, mode) else tree.mode
}

pub fn outer_first(tree: Tree<Mode>) -> List<Mode> {
  [tree.mode] + tree.children.flat_map(outer_first)
}

fn inner_first(tree: Tree<Mode>) -> List<Mode> { tree.children.flat_map(inner_first) + [tree.mode] }

fn timer_lengths(tree: Tree<Mode>) -> List<(Mode, Int?)> {
  [(tree.mode, tree.timer.map(length => Int(length)))] + tree.children.flat_map(timer_lengths)
}
