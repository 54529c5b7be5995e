// The watchers of one rule.
//
// Every combination of objects has a state, but few need a watcher of their own. A watcher at depth
// n has objects for the first n roles, and stands for each combination that begins with those,
// unless a deeper watcher does. The one watcher at depth 0, the root, stands for all the rest. When
// an event affects only some of a watcher's combinations, those split off as a deeper watcher.
part pool_deferring
part pool_ending
part pool_marking
part pool_shortcuts
part pool_sweeping
part proofs/pool
part proofs/pool_events
part proofs/pool_deferring, proofs/pool_ending, proofs/pool_shortcuts, proofs/pool_sweeping

import bitset { BitSet }
import ./blocks { SparseSlots }
import ./combinations { Combinations, have_grown, have_same_rows }
import ./deferred { Deferred }
import ./family_marks { is_pair_of }
import ./futures { Futures, can_restart, can_violate, deaths_add_no_routes }
import ./level { Level }
import ./lineage { Run, Status, before_depth, nearest, outlook_of, own_step, run_of }
import ./marks { Batch }
import ./own_rows { TableChange }
import ./program { Action, Deferral, Gate, Program, Shortcut, Visit }
import ./rules { Depth, Machine, RoleSet, State, Step, Trigger, max_roles }
import ./singles { Singles }
import ./suspects { Suspect, are_suspects }
import ./terms { Key, Row, Slot, agree, matches, prefix, roles_in }

pub type Pool {
  root: State = rules.start_state,
  singles: Singles,
  // There's a level for each depth from 2.
  levels: List<Level>,
  // These are at the last depth, and aren't in its level.
  deferred: Deferred = Deferred.new(),
  // The violations that haven't been passed on yet.
  pub readonly reports: List<Report> = [],
  // Scratch space, which is kept so that an event needn't allocate.
  found: List<Row> = [],
  pub readonly program: ProofOnly<Program>,
}
  claim @levels.size == max(@program.role_count - 1, 0)
  claim every at, level in @levels {
    level.depth == at + 2 and level.on_entry == @program.entries[at + 2]
  }
  claim @singles.machine == @machine() and @singles.on_entry == @program.single_entries()
  // Each watcher is in a situation that the program was planned for.
  claim every depth in 0..=max_roles, key: Key {
    if @written(depth, key) is :watcher(state) { @program.can_be(depth, state) }
  }
  claim every slot: Slot {
    if @singles.status(slot) is :mark {
      any (depth, _) in @program.situations { depth == 1 }
    }
  }
  // An object that has a watcher or a mark in the last role isn't taken for a newcomer.
  claim every key: Key {
    if @program.deferral is some(deferral) and @written(@program.role_count, key) is not :absent {
      @deferred.written.has(key[deferral.parent_depth])
    }
  }
  claim every method except [level, parent_level] { @is_shaped_like(old self) }

// The objects of a watcher that an event was forbidden for.
pub data Report { depth: Depth, key: Key }

// What the pool has for the combination of the key's first few objects, whether deferred or not.
pub spec fn Pool.status(self, depth: Int, key: Key) -> Status {
  if depth == @program.role_count and @child_state(key) is some(state) {
    :watcher(state)
  } else {
    @written(depth, key)
  }
}

pub spec fn Pool.lineage(self, key: Key) -> [Status] {
  opaque

  claim result.size == max_roles + 1
    and every depth, status in result { status == @status(depth, key) }

  range_list(0, max_roles + 1).map(depth => @status(depth, key))
}

// The step that an event owes to a combination, going by the watcher that stands for it.
pub spec fn Pool.step_due(self, trigger: Trigger, event: Key, depth: Int, key: Key) -> Step? {
  if matches(key, event, trigger.roles) {
    own_step(run_of(@lineage(key), depth), trigger, depth)
  } else {
    none
  }
}

// Whether every combination has taken the step that it was due, and been reported once if that was
// a violation, and nothing else has changed. Visits and shortcuts both claim this.
pub spec fn Pool.is_after_event(self, before: Pool, trigger: Trigger, event: Key) -> Bool {
  opaque

  every depth in 0..=max_roles, key: Key {
    step = before.step_due(trigger, event, depth, key)
    @status(depth, key) == stepped(before.status(depth, key), step)
      and @times_reported(depth, key) == before.times_reported(depth, key) + violations_in(step)
  }
}

// It takes the position of a table for each depth from 2.
pub fn Pool.new(program: Program, tables: [Size]) -> Pool {
  require tables.size == max(program.role_count - 1, 0)
  claim identical(result.program, program) and result.reports.is_empty()
  claim every at, table in tables { result.table_at(at + 2) == table }
  claim result.is_new()

  claim every all: [Combinations] {
    if every at, table in tables { all.get(table)?.width() == at + 2 } { result.is_ready(all) }
  }

  Pool {
    singles: Singles.new(program.single_entries(), program.futures.machine),
    levels: List.filled_by(
      tables.size,
      at => Level.new(at + 2, tables[at], program.entries[at + 2]),
    ),
    program: proof_only(program),
  }
}

// It has the position of the table for each depth from 2.
pub fn Pool.table_positions(self) -> List<Size> {
  claim every table: Size { result.has(table) == @uses_table(table) }
  claim result.size == @levels.size and every at, table in result { table == @table_at(at + 2) }

  @levels.map(level => level.table)
}

pub fn Pool.table_position(self, depth: Depth) -> Size? { @levels.get(depth - 2)?.table }

pub fn Pool.update_own_rows(edit self, change: TableChange, table: Combinations) {
  proved require @level_fits(table.width(), table)
  claim @has_rows_of(old self, table)

  @levels[table.width() - 2].update_own_rows(change, table, edit @found)
}

inline fn Pool.level(self, depth: Depth) -> edit Level { @levels[depth - 2] }

// It may build indexes.
inline fn Pool.find_status(
  edit self,
  edit tables: [Combinations],
  depth: Depth,
  key: Key,
) -> Status {
  proved require @fits(tables)
  claim result == @written(depth, key) and @is_same_as(old self)
  claim @fits(tables) and have_same_rows(tables, old tables)

  if depth == 0 { return :watcher(@root) }
  if depth == 1 { return @singles.find_status(key[0]) }
  edit level = @level(depth)
  level.find_status(edit tables[level.table], key)
}

// The root isn't counted, since it watches no object.
pub fn Pool.watcher_count(self) -> Size {
  @singles.size + @deferred.size + @levels.sum(level => level.size)
}

pub fn Pool.mark_count(self) -> Size {
  @singles.mark_count + @levels.sum(level => level.marks.count())
}

// Replaces the list with the reports. The two trade their memory, so that neither has to allocate.
pub inline fn Pool.take_reports(edit self, edit reports: List<Report>) {
  claim identical(self, Pool { ..old self, reports: @reports })
    and @reports.is_empty()
    and reports == old @reports

  reports.clear()
  if not @reports.is_empty() { swap(edit @reports, edit reports) }
}

// Applies an event whose objects are in the key, and adds its violations to `reports`.
pub fn Pool.observe(
  edit self,
  edit tables: [Combinations],
  program: Program,
  action: Action,
  key: Key,
) {
  proved require @is_ready(tables) and identical(program, @program) and program.actions.has(action)
  claim @is_ready(tables) and have_grown(tables, old tables)
  claim @is_after_event(old self, action.trigger, key)

  if @defer(tables, program, action, key) { return }
  @prepare(edit tables, program, action, key)
  spec prepared = self
  @make_visits(edit tables, program.futures, action, key)
  proof visits_complete_event(old self, prepared, self, action.trigger, key)
}

inline fn Pool.make_visits(
  edit self,
  edit tables: [Combinations],
  futures: Futures,
  action: Action,
  key: Key,
) {
  proved require @can_visit(tables, action) and futures.machine == @machine()
  claim @fits(tables) and have_grown(tables, old tables)
  claim @is_after_visits(old self, action.trigger, key, 0)

  // The deepest go first, so that a watcher which splits off doesn't get the event a second time.
  spec var lowest = max_roles + 1
  for at, visit in action.visits {
    spec before = self
    @visit(edit tables, futures, action, visit, key)
    proof nothing_between_visits(old self, before, action, key, at, lowest, visit.depth + 1)
    proof one_more_visit(old self, before, self, action.trigger, key, visit.depth)
    spec lowest = visit.depth
  }

  proof nothing_between_visits(old self, self, action, key, action.visits.size, lowest, 0)
}

inline fn Pool.visit(
  edit self,
  edit tables: [Combinations],
  futures: Futures,
  action: Action,
  visit: Visit,
  key: Key,
) {
  proved require @can_visit(tables, action)
    and futures.machine == @machine()
    and action.visits.has(visit)
  claim @fits(tables) and have_grown(tables, old tables)
  claim @is_after_visit(old self, action.trigger, key, visit.depth, _ => true)

  if visit.depth == 0 {
    @visit_root(edit tables, futures, action, key)
  } else if visit.depth > 1 {
    @visit_level(edit tables, action, visit, key)
  } else if rules.has_role(visit.roles, 0) {
    // The event has the first role, so only its own object's watcher can match.
    prove visit.is_of(action.trigger) and has_bit(action.trigger.roles, 0)
    @visit_single(edit tables, futures, action, key, key[0])
    proof visit_is_complete(
      old self,
      old self,
      self,
      action.trigger,
      key,
      1,
      other => other[0] == key[0],
    )
  } else {
    @visit_singles(edit tables, futures, action, visit, key)
  }
}

inline fn Pool.visit_root(
  edit self,
  edit tables: [Combinations],
  futures: Futures,
  action: Action,
  key: Key,
) {
  proved require @can_visit(tables, action) and futures.machine == @machine()
  claim @fits(tables) and have_grown(tables, old tables)
  claim @is_after_visit(old self, action.trigger, key, 0, _ => true)

  if not action.trigger.affects(@root) { return }
  proof step_is_planned(self, action.trigger, 0, key, @root)

  // The combinations that take the root's step are those that begin with the event's objects.
  proof root_step_goes_to_child(self, action.trigger, key)
  step = action.trigger.steps[@root]
  if action.depth == 0 {
    @root = step.next
    @report(0, key, step)
  } else if @singles.find_status(key[0]) is not :absent {
    return
  } else if action.depth == 1 {
    @singles.add(futures, key[0], step.next)
    @report(1, key, step)
  } else {
    @split(edit tables, 1, action.depth, key, step)
    proof root_split_is_a_visit(old self, self, action.trigger, key)
  }
}

inline fn Pool.report(edit self, depth: Depth, key: Key, step: Step) {
  claim identical(self, Pool { ..old self, reports: @reports })
  claim every at in 0..=max_roles, other: Key {
    @times_reported(at, other)
      == (old self).times_reported(at, other)
        + Int(step.is_violation and at == depth and agree(other, key, depth))
  }

  if step.is_violation { @reports.push(Report { depth, key }) }
}

// The event lacks the first role, so it goes to the watchers on its rolls.
fn Pool.visit_singles(
  edit self,
  edit tables: [Combinations],
  futures: Futures,
  action: Action,
  visit: Visit,
  key: Key,
) {
  proved require @can_visit(tables, action) and futures.machine == @machine()
  proved require action.visits.has(visit) and visit.depth == 1 and not has_bit(visit.roles, 0)
  claim @fits(tables) and have_grown(tables, old tables)
  claim @is_after_visit(old self, action.trigger, key, 1, _ => true)

  prove visit.is_of(action.trigger) and visit.roles == 0
  var found = replace(edit @found, [])
  @singles.find_on(visit.rolls, edit found)
  prove every slot: Slot {
    if @singles.status(slot) is :watcher(state) and action.trigger.acts_on(state) {
      found.has(slot)
    }
  }

  for at, slot in found {
    invariant @is_shaped_like(old self) and @fits(tables) and have_grown(tables, old tables)
    invariant @is_after_visit(old self, action.trigger, key, 1, other => found[..at].has(other[0]))

    spec before = self
    @visit_single(edit tables, futures, action, key, slot)
    proof one_more_single(old self, before, self, action.trigger, key, found, at)
  }

  proof visit_is_complete(
    old self,
    old self,
    self,
    action.trigger,
    key,
    1,
    other => found.has(other[0]),
  )
  @found = found
}

fn Pool.visit_single(
  edit self,
  edit tables: [Combinations],
  futures: Futures,
  action: Action,
  key: Key,
  slot: Slot,
) {
  proved require @can_visit(tables, action) and futures.machine == @machine()
  proved require slot == key[0] or not has_bit(action.trigger.roles, 0)
  claim @fits(tables) and have_grown(tables, old tables)
  claim @is_after_visit(old self, action.trigger, key, 1, other => other[0] == slot)

  :watcher(state) = @singles.find_status(slot) else return
  if not action.trigger.affects(state) { return }
  var own = key
  own[0] = slot
  proof step_is_planned(self, action.trigger, 1, own, state)
  proof child_is_matched(action.trigger, key, own, 1)
  step = action.trigger.steps[state]
  if action.depth > 1 { return @split(edit tables, 1, action.depth, own, step) }
  @singles.set_state(futures, slot, step.next)
  @report(1, own, step)
}

fn Pool.visit_level(
  edit self,
  edit tables: [Combinations],
  action: Action,
  visit: Visit,
  key: Key,
) {
  proved require @can_visit(tables, action) and action.visits.has(visit) and visit.depth > 1
  claim @fits(tables) and have_grown(tables, old tables)
  claim @is_after_visit(old self, action.trigger, key, visit.depth, _ => true)

  table = @level(visit.depth).table
  var found = replace(edit @found, [])
  @level(visit.depth).find_visited(edit tables[table], visit, key, edit found)
  spec start = tables[table]
  prove every other: Key {
    if matches(other, key, action.trigger.roles)
        and (old self).written(visit.depth, other) is :watcher(state)
        and action.trigger.acts_on(state) {
      start.has_among(found, other)
    }
  } by {
    affected_rows_are_found(self, start, action, visit, key, found, other)
  }

  prove visit.is_of(action.trigger)
  spec listed = self
  @visit_rows(edit tables, action, visit.depth, found, key)
  proof visit_is_complete(
    old self,
    listed,
    self,
    action.trigger,
    key,
    visit.depth,
    other => start.has_among(found, other),
  )
  @found = found
}

inline fn Pool.visit_rows(
  edit self,
  edit tables: [Combinations],
  action: Action,
  depth: Depth,
  rows: [Row],
  key: Key,
) {
  spec start = (old tables)[(old self).table_at(depth)]
  proved require @can_visit(tables, action)
    and 2 <= depth <= @program.role_count
    and terms.is_distinct(rows)
  proved require every row in rows {
    start.is_match(row, before_depth(action.trigger.roles, depth), key)
  }

  claim @fits(tables) and have_grown(tables, old tables)
  claim @is_after_visit(old self, action.trigger, key, depth, other => start.has_among(rows, other))

  for at, row in rows {
    invariant @is_shaped_like(old self) and @fits(tables) and have_grown(tables, old tables)
    invariant @is_after_visit(
      old self,
      action.trigger,
      key,
      depth,
      other => start.has_among(rows[..at], other),
    )

    prove tables[@table_at(depth)].key_of(row) == start.key_of(row)
    spec before = self
    @visit_row(edit tables, action, depth, row, key)
    proof one_more_row(old self, before, self, action.trigger, key, depth, start, rows, at)
  }
}

inline fn Pool.visit_row(
  edit self,
  edit tables: [Combinations],
  action: Action,
  depth: Depth,
  row: Row,
  key: Key,
) {
  spec start = (old tables)[(old self).table_at(depth)]
  proved require @can_visit(tables, action) and 2 <= depth <= @program.role_count
  proved require start.is_match(row, before_depth(action.trigger.roles, depth), key)
  claim @fits(tables) and have_grown(tables, old tables)
  claim @is_after_visit(old self, action.trigger, key, depth, other => start.is_row_of(row, other))

  table = @level(depth).table
  proof level.states_are_in_rows(@levels[depth - 2], tables[table])
  state = @level(depth).state(row) else return
  if not action.trigger.affects(state) { return }
  step = action.trigger.steps[state]
  own = tables[table].key_over(row, key)
  proof step_is_planned(self, action.trigger, depth, own, state)
  proof child_is_matched(action.trigger, key, own, depth)
  if action.depth > depth { return @split(edit tables, depth, action.depth, own, step) }
  @level(depth).set_state(tables[table], row, step.next)
  @report(depth, own, step)
}

// Gives a watcher to the child, which has a parent's objects and an event's, and takes the parent's
// step. It has no watcher or mark between its parent and the depth `from`.
inline fn Pool.split(
  edit self,
  edit tables: [Combinations],
  from: Depth,
  depth: Depth,
  child: Key,
  step: Step,
) {
  proved require @fits(tables) and 1 <= from < depth and @program.can_be(depth, step.next)
  claim @fits(tables) and have_grown(tables, old tables) and identical(@singles, old @singles)
  claim @is_after_steps(old self, (at, key) => {
    if at == depth and agree(key, child, depth) and (old self).has_nothing_under(from, depth, key) {
      step
    } else {
      none
    }
  })

  // The parent no longer stands for a combination that has split off before.
  for between in from + 1..depth {
    invariant @is_same_as(old self) and @fits(tables) and have_same_rows(tables, old tables)
    invariant (old self).has_nothing_under(from, between - 1, child)

    if @find_status(edit tables, between, child) is not :absent { return }
  }

  // So only the child's own status decides whether it takes the step.
  prove every key: Key {
    if agree(key, child, depth) {
      (old self).has_nothing_under(from, depth, key)
          == ((old self).written(depth, child) is :absent)
        and (old self).written(depth, key) == (old self).written(depth, child)
    }
  }

  edit level = @level(depth)
  if not level.add_new(edit tables[level.table], child, step.next) { return }
  if depth > 2 and depth == @levels.size + 1 { @deferred.note_written(child[depth - 1]) }
  @report(depth, child, step)
}
