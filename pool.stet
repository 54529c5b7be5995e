// The watchers of one rule.
//
// Every combination of objects has a state, but few need a watcher of their own. A watcher at depth
// n has objects for the first n roles, and stands for each combination that begins with those,
// unless a deeper watcher does. The one watcher at depth 0, the root, stands for all the rest. When
// an event affects only some of a watcher's combinations, those split off as a deeper watcher.
import bitset { BitSet }
import ./blocks { SparseSlots }
import ./combinations { Combinations, Key, Row }
import ./deferred { Deferred }
import ./futures { Futures }
import ./level { Level }
import ./program { Action, Deferral, Gate, Program, Visit }
import ./rules { Depth, RoleSet, State, Step }
import ./singles { Singles }
import ./tracing { Slot }

pub type Pool {
  root: State = rules.start_state,
  singles: Singles,
  // There's a level for each depth from 2.
  levels: List<Level>,
  // These are at the last depth, and aren't in its level.
  deferred: Deferred = Deferred.new(),
  // The violations that haven't been passed on yet.
  pub reports: List<Report> = [],
  // Scratch space, which is kept so that an event needn't allocate.
  found: List<Row> = [],
}

// The objects of a watcher that an event was forbidden for.
pub data Report { depth: Depth, key: Key }

// A row that a sweep has to look at, and its roles whose objects are dead.
pub data Suspect { row: Row, dead: RoleSet, is_kept: Bool = false }

// It takes the position of a table for each depth from 2.
pub fn Pool.new(program: Program, tables: [Size]) -> Pool {
  Pool {
    singles: Singles.new(program.visits_every_single()),
    levels: List.filled_by(
      tables.size,
      at => Level.new(at + 2, tables[at], program.entries[at + 2]),
    ),
  }
}

inline fn Pool.level(self, depth: Depth) -> edit Level { @levels[depth - 2] }

// The root isn't counted, since it watches no object.
pub fn Pool.watcher_count(self) -> Size {
  @singles.size + @deferred.size + @levels.sum(level => level.size)
}

pub fn Pool.mark_count(self) -> Size {
  @singles.mark_count + @levels.sum(level => level.marks.size)
}

pub inline fn Pool.is_shut(self, gate: Gate, slot: Slot) -> Bool {
  if gate.depth == 1 { return @singles.marks.has(slot) }
  not @levels[Int(gate.depth) - 2].is_on_alert(gate.role, slot)
}

// These three carry out shortcuts, and return false if the event has to make its visits.
pub inline fn Pool.start_single(edit self, futures: Futures, slot: Slot, state: State) -> Bool {
  if @singles.states.has(slot) { return false }
  if not @singles.marks.has(slot) { @singles.add(futures, slot, state) }
  true
}

pub inline fn Pool.step_pair(
  edit self,
  table: Combinations,
  row: Row,
  start: State,
  step_of: fn(State) -> Step,
) -> Bool {
  edit level = @level(2)
  state = level.state(row) else {
    level.add(table, row, start)
    return true
  }

  step = step_of(state)
  if not step.is_violation { level.set_state(table, row, step.next) }
  not step.is_violation
}

pub inline fn Pool.join_family(
  edit self,
  tables: [Combinations],
  program: Program,
  hub: Slot,
  newcomer: Slot,
) -> Bool {
  if not @deferred.is_new(newcomer) { return false }
  if @deferred.has_family(hub) {
    @deferred.join_family(hub, newcomer)
  } else {
    @start_family(
      tables,
      program.deferral else panic("only a deferral has families"),
      hub,
      newcomer,
    )
  }

  true
}

// Whether `step_pair` may be used for these objects.
pub inline fn Pool.can_step_pair(self, first: Slot, second: Slot) -> Bool {
  @level(2).marks.size == 0 and not @deferred.has_family(first) and not @deferred.has_family(second)
}

pub inline fn Pool.pair_table(self) -> Size { @level(2).table }

// Applies an event whose objects are in the key, and adds its violations to `reports`.
pub fn Pool.observe(
  edit self,
  edit tables: [Combinations],
  program: Program,
  action: Action,
  key: Key,
) {
  is_deferred = @prepare(edit tables, program, action, key)
  futures = program.futures

  // The deepest go first, so that a watcher which splits off doesn't get the event a second time.
  for visit in action.visits {
    if visit.depth == 0 {
      @visit_root(edit tables, futures, action, key)
    } else if visit.depth > 1 {
      if is_deferred and visit.depth == action.depth - 1 { continue }
      @visit_level(edit tables, action, visit, key)
    } else if visit.roles != 0 {
      @visit_single(edit tables, futures, action, key)
    } else {
      var own = key
      for at in 0..@singles.roll.size {
        own[0] = @singles.roll[at]
        @visit_single(edit tables, futures, action, own)
      }
    }
  }
}

// Writes the rows of the deferred watchers that the event could disturb. Returns true if it has
// deferred the event's own children instead.
inline fn Pool.prepare(
  edit self,
  edit tables: [Combinations],
  program: Program,
  action: Action,
  key: Key,
) -> Bool {
  deferral = program.deferral else return false
  hub = key[deferral.hub_role]
  match action.preparation {
    :nothing => {}
    :write_family => @write_family(edit tables, deferral, hub)
    :write_families(roles) => @write_families(edit tables, deferral, roles, key)
    :defer => {
      if @join_family(tables, program, hub, key[action.depth - 1]) { return true }
      @write_family(edit tables, deferral, hub)
    }
  }

  false
}

inline fn Pool.parent_level(self) -> read Level { @levels[@levels.size - 2] }

// Visits each of the hub's watchers that the deferred event affects, with its child's state.
inline fn Pool.each_parent(
  self,
  tables: [Combinations],
  deferral: Deferral,
  hub: Slot,
  visit: fn(Row, State),
) {
  level = @parent_level()
  tables[level.table].each_with(deferral.hub_role, hub, row => {
    if level.state(row) is some(state) and deferral.trigger.affects(state) {
      visit(row, deferral.trigger.steps[state].next)
    }
  })
}

fn Pool.start_family(
  edit self,
  tables: [Combinations],
  deferral: Deferral,
  hub: Slot,
  newcomer: Slot,
) {
  var parent_count: u32 = 0
  @each_parent(tables, deferral, hub, (_, _) => { parent_count += 1 })
  if parent_count > 0 { @deferred.start_family(hub, newcomer, parent_count) }
}

inline fn Pool.write_family(edit self, edit tables: [Combinations], deferral: Deferral, hub: Slot) {
  if @deferred.has_family(hub) { @write_rows(edit tables, deferral, hub) }
}

fn Pool.write_families(
  edit self,
  edit tables: [Combinations],
  deferral: Deferral,
  roles: RoleSet,
  key: Key,
) {
  if @deferred.size == 0 { return }
  table = @parent_level().table
  @found.clear()
  tables[table].each_match(roles, key, row => @found.push(row))
  for at in 0..@found.size {
    @write_family(edit tables, deferral, tables[table].slot(@found[at], deferral.hub_role))
  }
}

fn Pool.write_rows(edit self, edit tables: [Combinations], deferral: Deferral, hub: Slot) {
  var parents = List<(Key, State)>()
  @each_parent(tables, deferral, hub, (row, state) => {
    parents.push((tables[@parent_level().table].key(row), state))
  })

  family = @deferred.remove_family(hub)
  last_role = @levels.size
  edit level = @level(last_role + 1)
  edit table = tables[level.table]
  for (parent, state) in parents {
    var child = copy parent
    family.each_newcomer(newcomer => {
      child[last_role] = newcomer
      row = table.find_or_add(child)
      level.add(table, row, state)
    })
  }
}

inline fn Pool.visit_root(
  edit self,
  edit tables: [Combinations],
  futures: Futures,
  action: Action,
  key: Key,
) {
  if not action.trigger.affects(@root) { return }
  step = action.trigger.steps[@root]
  if action.depth == 0 {
    @root = step.next
  } else if @singles.has_split_off(key[0]) {
    return
  } else if action.depth == 1 {
    @singles.add(futures, key[0], step.next)
  } else {
    return @split(edit tables, 1, action.depth, key, step)
  }

  if step.is_violation { @reports.push(Report { depth: action.depth, key }) }
}

fn Pool.visit_single(
  edit self,
  edit tables: [Combinations],
  futures: Futures,
  action: Action,
  key: Key,
) {
  state = @singles.states.get(key[0]) else return
  if not action.trigger.affects(state) { return }
  step = action.trigger.steps[state]
  if action.depth > 1 { return @split(edit tables, 1, action.depth, key, step) }
  @singles.set_state(futures, key[0], step.next)
  if step.is_violation { @reports.push(Report { depth: 1, key }) }
}

fn Pool.visit_level(
  edit self,
  edit tables: [Combinations],
  action: Action,
  visit: Visit,
  key: Key,
) {
  table = @level(visit.depth).table
  @found.clear()
  @levels[visit.depth - 2].find_visited(edit tables[table], visit, key, edit @found)
  for at in 0..@found.size {
    row = @found[at]
    state = @level(visit.depth).state(row) else continue
    if not action.trigger.affects(state) { continue }
    step = action.trigger.steps[state]
    if action.depth > visit.depth {
      var child = key
      for role in 0..visit.depth { child[role] = tables[table].slot(row, role) }
      @split(edit tables, visit.depth, action.depth, child, step)
    } else {
      @level(visit.depth).set_state(tables[table], row, step.next)
      if step.is_violation {
        @reports.push(Report { depth: visit.depth, key: tables[table].key(row) })
      }
    }
  }
}

// Gives a watcher to the child, which has a parent's objects and an event's, and takes the parent's
// step. It has no watcher or mark between its parent and the depth `from`.
inline fn Pool.split(
  edit self,
  edit tables: [Combinations],
  from: Depth,
  depth: Depth,
  child: Key,
  step: Step,
) {
  // The parent no longer stands for a combination that has split off before.
  for between in from + 1..depth {
    edit level = @level(between)
    if level.is_marked(child) { return }
    if level.find_state(edit tables[level.table], child) is not none { return }
  }

  edit level = @level(depth)
  if level.is_marked(child) { return }
  edit table = tables[level.table]
  row = table.find_or_add(child)
  if level.state(row) is not none { return }
  level.add(table, row, step.next)
  if depth > 2 and depth == @levels.size + 1 { @deferred.note_written(child[depth - 1]) }
  if step.is_violation { @reports.push(Report { depth, key: child }) }
}

pub fn Pool.sweep_singles(
  edit self,
  futures: Futures,
  dead_slots: SparseSlots,
  edit named: BitSet,
) {
  @singles.sweep(futures, @root, dead_slots, edit named)
}

pub fn Pool.finished_rows(self, depth: Depth) -> read BitSet { @level(depth).finished }

pub fn Pool.sweep_marks(
  edit self,
  edit tables: [Combinations],
  futures: Futures,
  depth: Depth,
  dead_slots: SparseSlots,
) {
  if @level(depth).marks.size == 0 { return }
  var marks = replace(edit @level(depth).marks, Combinations.new(depth))
  var needless = List<Row>()
  marks.each_row(row => {
    dead = marks.roles_among(row, dead_slots)
    if not @needs_mark(edit tables, futures, depth, marks.key(row), dead) { needless.push(row) }
  })

  for row in needless { marks.remove(row, rules.first_roles(depth)) }
  if marks.would_be_sparse(marks.size) { marks.compact(_ => true) }
  @level(depth).marks = marks
}

// Frees each family that has a dead hub and no future, and writes the rows of the others that name
// a dead object. The suspects are the parents' level's, and it hasn't been swept yet.
pub fn Pool.sweep_deferred(
  edit self,
  edit tables: [Combinations],
  program: Program,
  suspects: [Suspect],
  dead_slots: SparseSlots,
) {
  deferral = program.deferral else return
  (table, futures) = (@parent_level().table, program.futures)
  for suspect in suspects {
    state = @parent_level().state(suspect.row) else continue
    step = deferral.trigger.steps[state]
    if step.next == state { continue }

    // If the parent goes too, its children need no marks: it leaves one if it could split off
    // again.
    can_free = rules.has_role(suspect.dead, deferral.hub_role)
      and not futures.has_future(state, suspect.dead)
      and not futures.has_future(step.next, suspect.dead)
    if not can_free {
      @write_family(edit tables, deferral, tables[table].slot(suspect.row, deferral.hub_role))
    }
  }

  @deferred.free_families(dead_slots)
  for hub in @deferred.hubs_with(dead_slots) { @write_rows(edit tables, deferral, hub) }
  @deferred.forget(dead_slots)
}

// Frees the suspects' watchers that have no future, and says that the others are kept. The rows are
// the suspects' too.
pub fn Pool.sweep_watchers(
  edit self,
  edit tables: [Combinations],
  futures: Futures,
  depth: Depth,
  rows: BitSet,
  edit suspects: [Suspect],
) {
  edit level = @level(depth)
  var may_need_marks = List<Suspect>()
  for edit suspect in suspects {
    state = level.state(suspect.row) else continue
    if futures.has_future(state, suspect.dead) {
      suspect.is_kept = true
    } else {
      level.remove(suspect.row)
      if not rules.has_role(suspect.dead, depth - 1) { may_need_marks.push(suspect) }
    }
  }

  table = level.table
  level.end_sweep(tables[table], rows)
  for suspect in may_need_marks {
    key = tables[table].key(suspect.row)
    if @needs_mark(edit tables, futures, depth, key, suspect.dead) { @level(depth).marks.add(key) }
  }
}

pub fn Pool.renumber(edit self, table: Combinations, old_rows: [Row]) {
  @level(table.width).renumber(table, old_rows)
}

// A combination that's forgotten falls back to its nearest ancestor, and so takes on that watcher's
// state. It needs a mark if it could then split off again, and go on to report a false violation.
fn Pool.needs_mark(
  edit self,
  edit tables: [Combinations],
  futures: Futures,
  depth: Depth,
  key: Key,
  dead: RoleSet,
) -> Bool {
  // At each depth, it can't split off if that would take an event on a dead object, and an
  // ancestor's mark covers it too.
  for above in reverse 2..depth {
    edit level = @level(above)
    if (dead >> above) != 0 or level.is_marked(key) { return false }
    if level.find_state(edit tables[level.table], key) is some(state) {
      return futures.has_future(state, dead)
    }
  }

  if (dead >> 1) != 0 or @singles.marks.has(key[0]) { return false }
  if @singles.states.get(key[0]) is some(state) { return futures.has_future(state, dead) }
  dead == 0 and futures.has_future(@root, 0)
}
