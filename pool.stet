// The watchers of one rule.
//
// Every combination of objects has a state, but few need a watcher of their own. A watcher at depth
// n has objects for the first n roles, and stands for each combination that begins with those,
// unless a deeper watcher does. The one watcher at depth 0, the root, stands for all the rest. When
// an event affects only some of a watcher's combinations, those split off as a deeper watcher.
import bitset { BitSet }
import ./combinations { Combinations, Key, Row }
import ./futures { Futures }
import ./rules { Depth, Machine, RoleSet, State, Trigger }

pub type Pool {
  // There's a level for each depth.
  levels: List<Level>,
  // The violations of the latest event, in an order that may depend on earlier collections.
  pub reports: List<Report> = [],
  // Scratch space, which is kept so that an event needn't allocate.
  found: List<Row> = [],
}

// The objects of a watcher that an event was forbidden for.
pub data Report { depth: Depth, key: Key }

type Level {
  watchers: Combinations,
  // There's a state for each row.
  states: List<State> = [],
  // The rows that the next sweep has to look at, even if their objects live.
  suspects: BitSet = BitSet.new(),
  // Combinations whose watchers have been freed, and which mustn't split off a second time.
  marks: Combinations,
}

// What's worked out from a rule in advance. It never changes.
pub type Program {
  machine: Machine,
  futures: Futures,
  // For each trigger, the depths that it can affect, deepest first.
  visits: List<List<Depth>>,
}

pub fn Program.new(take machine: Machine) -> Program {
  situations = machine.situations()
  visits = machine.triggers.map(trigger => {
    affected = situations.filter(((_, state)) => trigger.affects(state))
    Set.of(affected.map(((depth, _)) => depth)).keys().sorted().reversed()
  })

  Program { futures: Futures.new(machine), machine, visits }
}

pub fn Pool.new(program: Program) -> Pool {
  var levels = List.filled_by(program.machine.role_count + 1, depth => Level {
    watchers: Combinations.new(depth),
    marks: Combinations.new(depth),
  })

  levels[0].add(program, [0; rules.max_roles], rules.start_state)
  Pool { levels }
}

// The root isn't counted, since it watches no object.
pub fn Pool.watcher_count(self) -> Size { @levels[1..].sum(level => level.watchers.size) }

pub fn Pool.mark_count(self) -> Size { @levels.sum(level => level.marks.size) }

// Applies an event whose objects are in the key, and adds its violations to `reports`.
pub fn Pool.observe(edit self, program: Program, event: Size, key: Key) {
  trigger = program.machine.triggers[event]

  // The deepest go first, so that a watcher which splits off doesn't get the event a second time.
  for depth in program.visits[event] {
    @found.clear()
    roles = trigger.roles & rules.first_roles(depth)
    @levels[depth].watchers.each_match(roles, key, row => @found.push(row))
    for at in 0..@found.size {
      if depth >= trigger.depth() {
        @advance(program, depth, @found[at], trigger)
      } else {
        @split(program, depth, @found[at], trigger, key)
      }
    }
  }
}

fn Pool.advance(edit self, program: Program, depth: Depth, row: Row, trigger: Trigger) {
  edit level = @levels[depth]
  step = trigger.steps[level.states[row]]
  level.set_state(program, row, step.next)
  if step.is_violation {
    @reports.push(Report { depth, key: level.watchers.key(row) })
  }
}

// Gives a watcher to the combination of a parent's objects and an event's, if the event affects it.
fn Pool.split(edit self, program: Program, depth: Depth, parent: Row, trigger: Trigger, key: Key) {
  state = @levels[depth].states[parent]
  if not trigger.affects(state) { return }

  var child = key
  for role in 0..depth { child[role] = @levels[depth].watchers.slot(parent, role) }

  // The parent no longer stands for a combination that has split off before.
  child_depth = trigger.depth()
  for edit level in @levels[depth + 1..child_depth + 1] {
    if level.watchers.find(child) is not none or level.marks.find(child) is not none { return }
  }

  step = trigger.steps[state]
  @levels[child_depth].add(program, child, step.next)
  if step.is_violation { @reports.push(Report { depth: child_depth, key: child }) }
}

fn Level.add(edit self, program: Program, key: Key, state: State) {
  row = @watchers.add(key)
  @states.grow_to(@watchers.row_count, state)
  @set_state(program, row, state)
}

fn Level.set_state(edit self, program: Program, row: Row, state: State) {
  @states[row] = state
  if not program.futures.has_future(state, 0) { @suspects.add(row) }
}

// Frees the watchers that have no future, and adds the dead slots that those which remain name.
// Only a watcher that has a dead object, or has entered a state with no future, can be freed.
pub fn Pool.sweep(edit self, program: Program, dead_slots: BitSet, edit named: BitSet) {
  // The shallowest go first, since what's left of them decides which marks are needed.
  for depth in 1..@levels.size {
    @levels.edit_item(depth, (edit shallower, edit level, _) => {
      level.sweep_marks(edit shallower, program.futures, dead_slots)
      level.sweep_watchers(edit shallower, program.futures, dead_slots, edit named)
    })
  }
}

fn Level.sweep_marks(edit self, edit shallower: [Level], futures: Futures, dead_slots: BitSet) {
  var needless = BitSet.new()
  @marks.each_row(row => {
    dead = dead_roles(@marks, row, dead_slots)
    if not needs_mark(edit shallower, futures, @marks.key(row), dead) { needless.add(row) }
  })

  @marks.remove_all(needless, BitSet.new())
  _ = @marks.compact()
}

fn Level.sweep_watchers(
  edit self,
  edit shallower: [Level],
  futures: Futures,
  dead_slots: BitSet,
  edit named: BitSet,
) {
  @watchers.find_naming(dead_slots, edit @suspects)
  var freed = BitSet.new(), unnamed = copy dead_slots
  for suspect in @suspects.iter() {
    row = u32(suspect)
    (key, dead) = (@watchers.key(row), dead_roles(@watchers, row, dead_slots))
    if futures.has_future(@states[row], dead) {
      // Marks needn't be read, since one is only kept if a watcher names all of its dead objects.
      for slot in key[..@watchers.width] {
        if unnamed.remove(slot) { named.add(slot) }
      }
    } else {
      freed.add(row)
      if needs_mark(edit shallower, futures, key, dead) { @marks.add(key) }
    }
  }

  @suspects.clear()
  @watchers.remove_all(freed, unnamed)
  if @watchers.compact() is some(old_rows) { @states = old_rows.map(row => @states[row]) }
}

fn dead_roles(set: Combinations, row: Row, dead_slots: BitSet) -> RoleSet {
  var dead: RoleSet = 0
  for role in 0..set.width { dead |= u8(Int(dead_slots.has(set.slot(row, role))) << role) }
  dead
}

// A combination that's forgotten falls back to its nearest ancestor, and so takes on that watcher's
// state. It needs a mark if it could then split off again, and go on to report a false violation.
fn needs_mark(edit shallower: [Level], futures: Futures, key: Key, dead: RoleSet) -> Bool {
  for depth, edit level in reverse shallower {
    // Splitting off from this depth or above would take an event on a dead object.
    if (dead >> depth) != 0 { return false }

    // An ancestor's mark covers this combination too.
    if level.marks.find(key) is not none { return false }
    if level.watchers.find(key) is some(row) { return futures.has_future(level.states[row], dead) }
  }

  panic("the root is an ancestor of every combination")
}
