// The watchers of one rule.
//
// Every combination of objects has a state, but few need a watcher of their own. A watcher at depth
// n has objects for the first n roles, and stands for each combination that begins with those,
// unless a deeper watcher does. The one watcher at depth 0, the root, stands for all the rest. When
// an event affects only some of a watcher's combinations, those split off as a deeper watcher.
part pool_deferring, pool_shortcuts, pool_sweeping

import bitset { BitSet }
import ./blocks { SparseSlots }
import ./chains { Key, Row }
import ./combinations { Combinations }
import ./deferred { Deferred }
import ./futures { Futures }
import ./level { Level }
import ./lineage { Status }
import ./program { Action, Deferral, Gate, Program, Visit }
import ./rules { Depth, RoleSet, State, Step }
import ./singles { Singles }
import ./tracing { Slot }

pub type Pool {
  root: State = rules.start_state,
  singles: Singles,
  // There's a level for each depth from 2.
  levels: List<Level>,
  // These are at the last depth, and aren't in its level.
  deferred: Deferred = Deferred.new(),
  // The violations that haven't been passed on yet.
  pub reports: List<Report> = [],
  // Scratch space, which is kept so that an event needn't allocate.
  found: List<Row> = [],
}

// The objects of a watcher that an event was forbidden for.
pub data Report { depth: Depth, key: Key }

// It takes the position of a table for each depth from 2.
pub fn Pool.new(program: Program, tables: [Size]) -> Pool {
  Pool {
    singles: Singles.new(program.visits_every_single(), program.futures.machine),
    levels: List.filled_by(
      tables.size,
      at => Level.new(at + 2, tables[at], program.entries[at + 2]),
    ),
  }
}

inline fn Pool.level(self, depth: Depth) -> edit Level { @levels[depth - 2] }

// It may build indexes.
inline fn Pool.find_status(
  edit self,
  edit tables: [Combinations],
  depth: Depth,
  key: Key,
) -> Status {
  if depth == 0 { return :watcher(@root) }
  if depth == 1 { return @singles.find_status(key[0]) }
  edit level = @level(depth)
  level.find_status(edit tables[level.table], key)
}

// The root isn't counted, since it watches no object.
pub fn Pool.watcher_count(self) -> Size {
  @singles.size + @deferred.size + @levels.sum(level => level.size)
}

pub fn Pool.mark_count(self) -> Size {
  @singles.mark_count + @levels.sum(level => level.marks.size())
}

// Applies an event whose objects are in the key, and adds its violations to `reports`.
pub fn Pool.observe(
  edit self,
  edit tables: [Combinations],
  program: Program,
  action: Action,
  key: Key,
) {
  is_deferred = @prepare(edit tables, program, action, key)
  futures = program.futures

  // The deepest go first, so that a watcher which splits off doesn't get the event a second time.
  for visit in action.visits {
    if visit.depth == 0 {
      @visit_root(edit tables, futures, action, key)
    } else if visit.depth > 1 {
      if is_deferred and visit.depth == action.depth - 1 { continue }
      @visit_level(edit tables, action, visit, key)
    } else if visit.roles != 0 {
      @visit_single(edit tables, futures, action, key)
    } else {
      var own = key
      for at in 0..@singles.roll.size {
        own[0] = @singles.roll[at]
        @visit_single(edit tables, futures, action, own)
      }
    }
  }
}

inline fn Pool.visit_root(
  edit self,
  edit tables: [Combinations],
  futures: Futures,
  action: Action,
  key: Key,
) {
  if not action.trigger.affects(@root) { return }
  step = action.trigger.steps[@root]
  if action.depth == 0 {
    @root = step.next
  } else if @singles.find_status(key[0]) is not :absent {
    return
  } else if action.depth == 1 {
    @singles.add(futures, key[0], step.next)
  } else {
    return @split(edit tables, 1, action.depth, key, step)
  }

  if step.is_violation { @reports.push(Report { depth: action.depth, key }) }
}

fn Pool.visit_single(
  edit self,
  edit tables: [Combinations],
  futures: Futures,
  action: Action,
  key: Key,
) {
  :watcher(state) = @singles.find_status(key[0]) else return
  if not action.trigger.affects(state) { return }
  step = action.trigger.steps[state]
  if action.depth > 1 { return @split(edit tables, 1, action.depth, key, step) }
  @singles.set_state(futures, key[0], step.next)
  if step.is_violation { @reports.push(Report { depth: 1, key }) }
}

fn Pool.visit_level(
  edit self,
  edit tables: [Combinations],
  action: Action,
  visit: Visit,
  key: Key,
) {
  table = @level(visit.depth).table
  @levels[visit.depth - 2].find_visited(edit tables[table], visit, key, edit @found)
  for at in 0..@found.size {
    row = @found[at]
    state = @level(visit.depth).state(row) else continue
    if not action.trigger.affects(state) { continue }
    step = action.trigger.steps[state]
    if action.depth > visit.depth {
      var child = key
      for role in 0..visit.depth { child[role] = tables[table].slot(row, role) }
      @split(edit tables, visit.depth, action.depth, child, step)
    } else {
      @level(visit.depth).set_state(tables[table], row, step.next)
      if step.is_violation {
        @reports.push(Report { depth: visit.depth, key: tables[table].key(row) })
      }
    }
  }
}

// Gives a watcher to the child, which has a parent's objects and an event's, and takes the parent's
// step. It has no watcher or mark between its parent and the depth `from`.
inline fn Pool.split(
  edit self,
  edit tables: [Combinations],
  from: Depth,
  depth: Depth,
  child: Key,
  step: Step,
) {
  // The parent no longer stands for a combination that has split off before.
  for between in from + 1..depth {
    edit level = @level(between)
    if level.find_status(edit tables[level.table], child) is not :absent { return }
  }

  edit level = @level(depth)
  if level.is_marked(child) { return }
  edit table = tables[level.table]
  row = table.find_or_add(child)
  if level.state(row) is not none { return }
  level.add(table, row, step.next)
  if depth > 2 and depth == @levels.size + 1 { @deferred.note_written(child[depth - 1]) }
  if step.is_violation { @reports.push(Report { depth, key: child }) }
}
