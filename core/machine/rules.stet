// Compiles transitions to rules, which test, clear and set masks.
part of machine

// What a transition does to a word.
data Update { clear: u64 = 0, set: u64 = 0 }

fn Update.applied_to(self, word: u64) -> u64 { (word & ~@clear) | @set }

// A compiled transition.
data Rule { guards: Guards, modes: Update, timers: Update }

// What `Machine.add` makes sure of. The rule clears a region that's active whenever its source is,
// and fills it from some configuration. It clears that region's lanes, and starts what it enters.
// Its guards read no more of a timer than its flag.
spec fn Rule.is_sound(self, source: Int, tree: Hierarchy, timers: Timers) -> Bool {
  opaque

  region = @modes.clear
  tree.is_region(region)
    and (every active: u64 {
      if tree.is_obeyed_by(active) and has_bit(active, source) { overlap(active, region) }
    })
    and (any wanted: u64 {
      tree.is_obeyed_by(wanted) and overlap(wanted, region) and @modes.set == region & wanted
    })
    and timers.is_mask(@timers.clear, region)
    and timers.have_started(@timers.set, @modes.set)
    and @guards.stopped & ~timers.lanes.flags == 0
}

pub type Trigger = event(Size) | timeout | automatic

// The rules for one trigger. `sources` has the modes that have any, so a step looks at no others.
type Handlers { sources: u64, by_source: List<List<Rule>> }

spec fn Handlers.are_sound(self, tree: Hierarchy, timers: Timers) -> Bool {
  @by_source.size == tree.nodes.size
    and (every source in 0..64 {
      has_bit(@sources, source) == (source < @by_source.size and @by_source[source].size > 0)
    })
    and every source, rules in @by_source {
      every rule in rules { rule.is_sound(source, tree, timers) }
    }
}

spec fn Machine.rules(self, trigger: Trigger, source: Bit) -> [Rule] {
  handlers = match trigger {
    :event(at) => @by_event.get(at)
    :timeout => some(@timeouts)
    :automatic => some(@automatic)
  }

  if handlers is some(found) { found.by_source.get(source) else [] } else { [] }
}

pub spec fn Machine.rule_count(self, trigger: Trigger, source: Bit) -> Int {
  @rules(trigger, source).size
}

// Whether the source's rule of this rank has these guards, replaces no more and no less than it
// should, and enters the target and otherwise first alternatives.
pub spec fn Machine.has_rule(
  self,
  trigger: Trigger,
  source: Bit,
  rank: Int,
  target: Bit,
  guards: Guards,
) -> Bool {
  @rules(trigger, source).get(rank) is some(rule)
    and rule.guards == guards
    and @hierarchy.is_reach(rule.modes.clear, source, target)
    and has_bit(rule.modes.clear, source) == not @hierarchy.is_inside(target, source)
    and has_bit(rule.modes.set, target)
    and @hierarchy.takes_defaults(rule.modes.set, target)
}

// Whether its only new rule is the source's last for this trigger.
pub spec fn Machine.has_added(self, earlier: Machine, trigger: Trigger, source: Bit) -> Bool {
  @rules(trigger, source).last() is some(rule) and every other: Trigger, mode: Bit {
    @rules(other, mode)
      == earlier.rules(other, mode) + if other == trigger and mode == source { [rule] } else { [] }
  }
}

pub type Refusal = crosses_parts | no_timer

// Compiles a transition. It ranks below those that its source already has.
pub fn Machine.add(edit self, trigger: Trigger, source: Bit, target: Bit, guards: Guards)
    fails Refusal {
  require (guards.stopped & ~@timers.lanes.flags) == 0
  claim identical(@hierarchy, old @hierarchy)
    and identical(@timers, old @timers)
    and @event_count() == (old self).event_count()
  claim if succeeds { @has_added(old self, trigger, source) }
  claim if succeeds {
    @has_rule(trigger, source, (old self).rule_count(trigger, source), target, guards)
  }

  if trigger is :timeout and @hierarchy.nodes[source].timer is none { fail :no_timer }

  replaced = @hierarchy.replaced(source, target) else fail :crosses_parts
  wanted = @hierarchy.configuration_with(target)
  entered = replaced & wanted
  modes = Update { clear: replaced, set: entered }

  // A mode elsewhere that shares one of these lanes can't be active along with the source.
  timers = Update { clear: @timers.mask(replaced), set: @timers.started(entered) }
  rule = Rule { guards, modes, timers }
  prove rule.is_sound(source, @hierarchy, @timers) by {
    active_modes_are_apart(@timers, @hierarchy, wanted, entered)
    prove overlap(wanted, replaced)
  }

  edit handlers = match trigger {
    :event(at) => @by_event[at]
    :timeout => @timeouts
    :automatic => @automatic
  }

  handlers.sources |= bit(source)
  handlers.by_source[source].push(rule)
}
