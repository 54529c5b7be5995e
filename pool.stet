// The watchers of one rule.
//
// Every combination of objects has a state, but few need a watcher of their own. A watcher at depth
// n has objects for the first n roles, and stands for each combination that begins with those,
// unless a deeper watcher does. The one watcher at depth 0, the root, stands for all the rest. When
// an event affects only some of a watcher's combinations, those split off as a deeper watcher.
import bitset { BitSet }
import ./combinations { Combinations, Key, Row }
import ./futures { Futures }
import ./level { Level }
import ./program { Action, Program, Shortcut, Visit }
import ./rules { Depth, RoleSet, State }
import ./singles { Singles }
import ./tracing { Slot }

pub type Pool {
  root: State = rules.start_state,
  singles: Singles,
  // There's a level for each depth from 2.
  levels: List<Level>,
  // The violations of the latest event, in an order that may depend on earlier collections.
  pub reports: List<Report> = [],
  // Scratch space, which is kept so that an event needn't allocate.
  found: List<Row> = [],
}

// The objects of a watcher that an event was forbidden for.
pub data Report { depth: Depth, key: Key }

pub fn Pool.new(program: Program) -> Pool {
  Pool {
    singles: Singles.new(program.visits_every_single()),
    levels: List.filled_by(
      max(program.role_count - 1, 0),
      at => Level.new(at + 2, program.entries[at + 2]),
    ),
  }
}

inline fn Pool.level(self, depth: Depth) -> edit Level { @levels[depth - 2] }

// The root isn't counted, since it watches no object.
pub fn Pool.watcher_count(self) -> Size {
  @singles.size + @levels.sum(level => level.watchers.size)
}

pub fn Pool.mark_count(self) -> Size {
  @singles.mark_count + @levels.sum(level => level.marks.size)
}

// Whether the shortcut shows that its event does nothing to this object's watchers.
pub inline fn Pool.ignores(self, shortcut: Shortcut, slot: Slot) -> Bool {
  match shortcut {
    :unless_on_alert(depth, role) => not @level(depth).is_on_alert(role, slot)
    :if_marked => @singles.marks.has(slot)
  }
}

// Applies an event whose objects are in the key, and adds its violations to `reports`.
pub fn Pool.observe(edit self, futures: Futures, action: Action, key: Key) {
  // The deepest go first, so that a watcher which splits off doesn't get the event a second time.
  for visit in action.visits {
    if visit.depth == 0 {
      @visit_root(futures, action, key)
    } else if visit.depth > 1 {
      @visit_level(futures, action, visit, key)
    } else if visit.roles != 0 {
      @visit_single(futures, action, key[0], key)
    } else {
      for at in 0..@singles.roll.size { @visit_single(futures, action, @singles.roll[at], key) }
    }
  }
}

fn Pool.visit_root(edit self, futures: Futures, action: Action, key: Key) {
  if action.depth > 0 { return @split(futures, action, 0, @root, key) }
  step = action.trigger.steps[@root]
  @root = step.next
  if step.is_violation { @reports.push(Report { depth: 0, key }) }
}

fn Pool.visit_single(edit self, futures: Futures, action: Action, slot: Slot, key: Key) {
  state = @singles.states.get(slot) else return
  var own = key
  own[0] = slot
  if action.depth > 1 { return @split(futures, action, 1, state, own) }
  step = action.trigger.steps[state]
  @singles.set_state(futures, slot, step.next)
  if step.is_violation { @reports.push(Report { depth: 1, key: own }) }
}

fn Pool.visit_level(edit self, futures: Futures, action: Action, visit: Visit, key: Key) {
  @found.clear()
  @levels[visit.depth - 2].find_visited(visit, key, edit @found)
  for at in 0..@found.size {
    row = @found[at]
    edit level = @level(visit.depth)
    state = level.state(row)
    if not action.trigger.affects(state) { continue }
    var own = key
    for role in 0..visit.depth { own[role] = level.watchers.slot(row, role) }
    if action.depth > visit.depth {
      @split(futures, action, visit.depth, state, own)
    } else {
      step = action.trigger.steps[state]
      level.set_state(row, step.next)
      if step.is_violation { @reports.push(Report { depth: visit.depth, key: own }) }
    }
  }
}

// Gives a watcher to the child, which has a parent's objects and an event's, if the event affects
// it. The depth and the state are the parent's.
fn Pool.split(edit self, futures: Futures, action: Action, depth: Depth, state: State, child: Key) {
  if not action.trigger.affects(state) { return }

  // The parent no longer stands for a combination that has split off before.
  if depth == 0 and @singles.has_split_off(child[0]) { return }
  for deeper in max(depth + 1, 2)..=action.depth {
    if @level(deeper).has_split_off(child) { return }
  }

  step = action.trigger.steps[state]
  if action.depth == 1 {
    @singles.add(futures, child[0], step.next)
  } else {
    @level(action.depth).add(child, step.next)
  }

  if step.is_violation { @reports.push(Report { depth: action.depth, key: child }) }
}

// Frees the watchers that have no future, and adds the dead slots that those which remain name.
// Only a watcher that has a dead object, or has entered a state with no future, can be freed.
pub fn Pool.sweep(edit self, futures: Futures, dead_slots: BitSet, edit named: BitSet) {
  // The shallowest go first, since what's left of them decides which marks are needed.
  @singles.sweep(futures, @root, dead_slots, edit named)
  for depth in 2..@levels.size + 2 {
    @sweep_marks(futures, depth, dead_slots)
    @sweep_watchers(futures, depth, dead_slots, edit named)
  }
}

fn Pool.sweep_marks(edit self, futures: Futures, depth: Depth, dead_slots: BitSet) {
  var marks = replace(edit @level(depth).marks, Combinations.new(depth)), needless = BitSet.new()
  marks.each_row(row => {
    dead = dead_roles(marks, row, dead_slots)
    if not @needs_mark(futures, depth, marks.key(row), dead) { needless.add(row) }
  })

  marks.remove_all(needless, BitSet.new())
  _ = marks.compact()
  @level(depth).marks = marks
}

fn Pool.sweep_watchers(
  edit self,
  futures: Futures,
  depth: Depth,
  dead_slots: BitSet,
  edit named: BitSet,
) {
  var suspects = replace(edit @level(depth).suspects, BitSet.new())
  @level(depth).watchers.find_naming(dead_slots, edit suspects)
  var freed = BitSet.new(), unnamed = copy dead_slots
  for suspect in suspects.iter() {
    row = u32(suspect)
    key = @level(depth).watchers.key(row)
    dead = dead_roles(@level(depth).watchers, row, dead_slots)
    if futures.has_future(@level(depth).state(row), dead) {
      // Marks needn't be read, since one is only kept if a watcher names all of its dead objects.
      for slot in key[..depth] {
        if unnamed.remove(slot) { named.add(slot) }
      }
    } else {
      freed.add(row)
      if @needs_mark(futures, depth, key, dead) { @level(depth).marks.add(key) }
    }
  }

  @level(depth).remove_all(freed, unnamed)
}

fn dead_roles(set: Combinations, row: Row, dead_slots: BitSet) -> RoleSet {
  var dead: RoleSet = 0
  for role in 0..set.width { dead |= u8(Int(dead_slots.has(set.slot(row, role))) << role) }
  dead
}

// A combination that's forgotten falls back to its nearest ancestor, and so takes on that watcher's
// state. It needs a mark if it could then split off again, and go on to report a false violation.
fn Pool.needs_mark(edit self, futures: Futures, depth: Depth, key: Key, dead: RoleSet) -> Bool {
  // At each depth, it can't split off if that would take an event on a dead object, and an
  // ancestor's mark covers it too.
  for above in reverse 2..depth {
    edit level = @level(above)
    if (dead >> above) != 0 or level.marks.find(key) is not none { return false }
    if level.watchers.find(key) is some(row) { return futures.has_future(level.state(row), dead) }
  }

  if (dead >> 1) != 0 or @singles.marks.has(key[0]) { return false }
  if @singles.states.get(key[0]) is some(state) { return futures.has_future(state, dead) }
  dead == 0 and futures.has_future(@root, 0)
}
