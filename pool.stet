// The watchers of one rule.
//
// Every combination of objects has a state, but few need a watcher of their own. A watcher at depth
// n has objects for the first n roles, and stands for each combination that begins with those,
// unless a deeper watcher does. The one watcher at depth 0, the root, stands for all the rest. When
// an event affects only some of a watcher's combinations, those split off as a deeper watcher.
import bitset { BitSet }
import ./combinations { Combinations, Key }
import ./futures { Futures }
import ./rules { Depth, Machine, RoleSet, State, Trigger }
import ./tracing { Slot }

pub type Pool {
  machine: Machine,
  futures: Futures,
  // There's a level for each depth.
  levels: List<Level>,
  // For each trigger, the levels that it can affect, deepest first.
  visits: List<List<Visit>>,
  // Scratch space, which is kept so that an event needn't allocate.
  splitting: List<Size> = [],
}

type Level {
  watchers: Combinations,
  // There's a state for each watcher.
  states: List<State> = [],
  // Combinations whose watchers have been freed, and which mustn't split off a second time.
  marks: Combinations,
}

type Visit { depth: Depth, index: Size }

pub fn Pool.new(take machine: Machine) -> Pool {
  var levels = List.filled_by(machine.role_count + 1, depth => Level {
    watchers: Combinations.new(depth),
    marks: Combinations.new(depth),
  })

  situations = machine.situations()
  var visits = List<List<Visit>>()
  for trigger in machine.triggers {
    var affected = List<Visit>()
    for depth in reverse 0..levels.size {
      if situations.any(((at, state)) => at == depth and trigger.affects(state)) {
        index = levels[depth].watchers.index_on(trigger.roles & rules.first_roles(depth))
        affected.push(Visit { depth, index })
      }
    }

    visits.push(affected)
  }

  levels[0].add([], rules.start_state)
  Pool { futures: Futures.new(machine), machine, levels, visits }
}

// The root isn't counted, since it watches no object.
pub fn Pool.watcher_count(self) -> Size { @levels[1..].sum(level => level.watchers.size) }

pub fn Pool.mark_count(self) -> Size { @levels.sum(level => level.marks.size) }

// Applies an event whose objects are in the key. It reports the objects of each watcher that the
// event is forbidden for, in an order that may depend on earlier collections.
pub fn Pool.observe(edit self, event: Size, key: Key, report: fn([Slot])) {
  trigger = @machine.triggers[event]

  // The deepest go first, so that a watcher which splits off doesn't get the event a second time.
  for visit in @visits[event] {
    if visit.depth >= trigger.depth() {
      @levels[visit.depth].advance(visit.index, trigger, key, report)
    } else {
      @splitting.clear()
      @levels[visit.depth].watchers.each_match(visit.index, key, row => @splitting.push(row))
      for row in @splitting { split(edit @levels, visit.depth, row, trigger, key, report) }
    }
  }
}

fn Level.add(edit self, key: [Slot], state: State) {
  @watchers.add(key)
  @states.push(state)
}

fn Level.has_split_off(self, key: [Slot]) -> Bool {
  @watchers.find(key) is not none or @marks.find(key) is not none
}

fn Level.advance(edit self, index: Size, trigger: Trigger, key: Key, report: fn([Slot])) {
  @watchers.each_match(index, key, row => {
    step = trigger.steps[@states[row]]
    @states[row] = step.next
    if step.is_violation { report(@watchers.objects(row)) }
  })
}

// Gives a watcher to the combination of a parent's objects and an event's, if the event affects it.
fn split(
  edit levels: [Level],
  depth: Depth,
  parent: Size,
  trigger: Trigger,
  key: Key,
  report: fn([Slot]),
) {
  state = levels[depth].states[parent]
  if not trigger.affects(state) { return }

  var child = key
  for role, slot in levels[depth].watchers.objects(parent) { child[role] = slot }

  // The parent no longer stands for a combination that has split off before.
  child_depth = trigger.depth()
  if levels[depth + 1..child_depth + 1].any(level => level.has_split_off(child)) { return }

  step = trigger.steps[state]
  levels[child_depth].add(child, step.next)
  if step.is_violation { report(child[..child_depth]) }
}

// Frees the watchers that have no future, and adds the dead slots that those which remain name.
pub fn Pool.sweep(edit self, dead_slots: BitSet, edit named: BitSet) {
  // The shallowest go first, since what's left of them decides which marks are needed.
  for depth in 1..@levels.size {
    sweep_level(edit @levels[depth], @levels[..depth], @futures, dead_slots)

    // Marks needn't be read, since one is only kept if a watcher names all of its dead objects.
    for slot in @levels[depth].watchers.slots {
      if dead_slots.has(slot) { named.add(slot) }
    }
  }
}

fn sweep_level(edit level: Level, shallower: [Level], futures: Futures, dead_slots: BitSet) {
  level.marks.retain(
    (_, objects) => needs_mark(shallower, futures, objects, dead_roles(objects, dead_slots))
  )

  var kept = 0
  level.watchers.retain((row, objects) => {
    state = level.states[row]
    dead = dead_roles(objects, dead_slots)
    if futures.has_future(state, dead) {
      level.states[kept] = state
      kept += 1
      return true
    }

    if needs_mark(shallower, futures, objects, dead) { level.marks.add(objects) }
    false
  })

  level.states.truncate(kept)
  level.states.shrink_to_fit()
}

fn dead_roles(objects: [Slot], dead_slots: BitSet) -> RoleSet {
  var dead: RoleSet = 0
  for role, slot in objects { dead |= u8(Int(dead_slots.has(slot)) << role) }
  dead
}

// A combination that's forgotten falls back to its nearest ancestor, and so takes on that watcher's
// state. It needs a mark if it could then split off again, and go on to report a false violation.
fn needs_mark(shallower: [Level], futures: Futures, objects: [Slot], dead: RoleSet) -> Bool {
  for depth, level in reverse shallower {
    // Splitting off from this depth or above would take an event on a dead object.
    if (dead >> depth) != 0 { return false }

    // An ancestor's mark covers this combination too.
    if level.marks.find(objects) is not none { return false }
    if level.watchers.find(objects) is some(row) {
      return futures.has_future(level.states[row], dead)
    }
  }

  panic("the root is an ancestor of every combination")
}
