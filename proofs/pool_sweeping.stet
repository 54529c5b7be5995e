// Why a sweep changes no combination's outlook, and leaves nothing that it should have freed.
part of pool

pub spec fn Pool.outlook(self, depth: Int, key: Key, dead: BitSet) -> Run? {
  opaque

  outlook_of(@machine(), @lineage(key), depth, roles_in(key, depth, dead))
}

pub spec fn Pool.keeps_outlooks(self, before: Pool, dead: BitSet) -> Bool {
  @is_shaped_like(before) and @has_nothing_but(before) and every depth in 0..=max_roles, key: Key {
    @outlook(depth, key, dead) == before.outlook(depth, key, dead)
  }
}

// Whether a watcher of this combination, in this state, has a route to a violation that needs no
// event on a dead object.
pub spec fn Pool.has_future(self, depth: Int, key: Key, state: State, dead: BitSet) -> Bool {
  can_violate(@machine(), state, roles_in(key, depth, dead))
}

// Whether no watcher or mark has one of these objects.
pub spec fn Pool.names_none_of(self, is_among: fn(Slot) -> Bool) -> Bool {
  every depth in 1..=max_roles, key: Key {
    @status(depth, key) is :absent or every role in 0..depth { not is_among(key[role]) }
  }
}

// Whether the combination's ancestors alone would give it an outlook.
spec fn Pool.calls_for_mark(self, depth: Int, key: Key, dead: BitSet) -> Bool {
  opaque

  from = @nearest_written(depth - 1, key)
  @written(from, key) is :watcher(state)
    and can_restart(@machine(), state, roles_in(key, from, dead), depth)
    and every role in from..min(depth, max_roles) { not dead.has(key[role]) }
}

// This is `calls_for_mark`, given which of the combination's roles are dead.
spec fn Pool.can_split_again(self, depth: Int, key: Key, dead_roles: RoleSet) -> Bool {
  from = @nearest_written(depth - 1, key)
  @written(from, key) is :watcher(state)
    and can_restart(@machine(), state, dead_roles, depth)
    and every role in from..depth { not has_bit(dead_roles, role) }
}

// What a sweep leaves of this status.
spec fn Pool.swept(self, status: Status, depth: Int, key: Key, dead: BitSet) -> Status {
  if status is :absent or status is :watcher(state) and @has_future(depth, key, state, dead) {
    return status
  }

  if @calls_for_mark(depth, key, dead) { :mark } else { :absent }
}

// Whether some written combinations at one depth have been swept, and nothing else has changed.
spec fn Pool.has_swept(
  self,
  before: Pool,
  depth: Int,
  dead: BitSet,
  is_done: fn(Key) -> Bool,
) -> Bool {
  @is_shaped_like(before)
    and identical(@deferred, before.deferred)
    and @reports == before.reports
    and every at in 0..=max_roles, key: Key {
      status = before.written(at, key)
      @written(at, key)
        == if at == depth and is_done(key) { before.swept(status, at, key, dead) } else { status }
    }
}

// Whether each watcher down to this depth has a future, and each mark's dead objects are also a
// watcher's. Once their parents have been swept, the deferred watchers have no dead objects.
pub spec fn Pool.is_swept_to(self, deepest: Int, dead: BitSet) -> Bool {
  (every depth in 1..=min(deepest, max_roles), key: Key { @is_tidy(depth, key, dead) })
    and if @program.deferral is some(deferral) and deepest >= deferral.parent_depth {
      @has_living_children(dead)
    }
}

spec fn Pool.is_tidy(self, depth: Depth, key: Key, dead: BitSet) -> Bool {
  match @written(depth, key) {
    :absent => true
    :watcher(state) => @has_future(depth, key, state, dead)
    :mark => any above in 0..depth {
      @written(above, key) is :watcher(_) and every role in above..depth { not dead.has(key[role]) }
    }
  }
}

spec fn Pool.has_living_children(self, dead: BitSet) -> Bool {
  every key: Key {
    @child_state(key) is none or every role in 0..@program.role_count { not dead.has(key[role]) }
  }
}

// Whether the dead objects of the written watchers, down to this depth, are all named.
pub spec fn Pool.is_named_to(self, deepest: Int, dead: BitSet, named: BitSet) -> Bool {
  every depth in 1..=min(deepest, max_roles), key: Key {
    if @written(depth, key) is :watcher(_) {
      every role in 0..depth {
        if dead.has(key[role]) { named.has(key[role]) }
      }
    }
  }
}

pub spec fn has_added_only(named: BitSet, before: BitSet, dead: BitSet) -> Bool {
  every slot: Slot {
    if before.has(slot) { named.has(slot) } else { dead.has(slot) or not named.has(slot) }
  }
}

pub spec fn Pool.has_ancestors_of(self, other: Pool, depth: Int) -> Bool {
  every above in 0..min(depth, max_roles + 1), key: Key {
    @written(above, key) == other.written(above, key)
  }
}

pub spec fn Pool.is_written_like(self, other: Pool) -> Bool {
  @is_shaped_like(other)
    and @has_ancestors_of(other, max_roles + 1)
    and @deferred.has_children_of(other.deferred)
    and @reports == other.reports
}

pub spec fn Pool.has_finished_among(self, depth: Int, suspects: [Suspect]) -> Bool {
  every row: Row {
    if @is_finished(depth, row) {
      any suspect in suspects { suspect.row == row }
    }
  }
}

pub spec fn Pool.is_finished(self, depth: Int, row: Row) -> Bool {
  @levels.get(depth - 2) is some(level) and level.finished.has(row)
}

pub spec fn Pool.has_watcher_in(self, depth: Int, row: Row) -> Bool {
  @levels.get(depth - 2) is some(level) and level.state_of(row) is not none
}

pub spec fn Pool.level_fits(self, depth: Int, table: Combinations) -> Bool {
  @levels.get(depth - 2) is some(level) and level.fits(table)
}

// Whether the pool can do without each suspect that isn't kept.
pub spec fn Pool.has_kept(self, depth: Int, suspects: [Suspect], kept: BitSet) -> Bool {
  every suspect in suspects { kept.has(suspect.row) or @can_do_without(depth, suspect.row) }
}

pub spec fn Pool.is_after_level(
  self,
  before: Pool,
  depth: Int,
  suspects: [Suspect],
  kept: BitSet,
  dead: BitSet,
) -> Bool {
  @keeps_outlooks(before, dead)
    and @is_swept_to(depth, dead)
    and @has_ancestors_of(before, depth)
    and @has_kept(depth, suspects, kept)
}

pub spec fn Pool.is_done_to(self, depth: Int, dead: BitSet, named: BitSet) -> Bool {
  @is_swept_to(depth, dead) and @is_named_to(depth, dead, named)
}

// What a whole sweep promises. No outlook has changed, every watcher that's left has a future, and
// the only dead slots that a watcher, a mark or a family has are the named ones.
pub spec fn Pool.is_after_sweep(self, before: Pool, dead: BitSet, named: BitSet) -> Bool {
  @keeps_outlooks(before, dead)
    and @has_only_futures(dead)
    and @names_none_of(slot => dead.has(slot) and not named.has(slot))
}

// Whether it has no object that the other lacks.
pub spec fn Pool.has_nothing_but(self, before: Pool) -> Bool {
  every depth in 0..=max_roles, key: Key {
    if before.status(depth, key) is :absent { @status(depth, key) is :absent }
  }
}

// Whether they have the same watchers and marks, and differ only in how this table's level lists
// them. Its rows may have been renumbered, or other objects set apart.
pub spec fn Pool.is_rearranged(self, before: Pool, table: Combinations) -> Bool {
  @level_fits(table.width(), table) and @is_written_like(before) and every at, level in @levels {
    at == table.width() - 2 or identical(level, before.levels[at])
  }
}

// Whether it's been rearranged, and needs no row that it didn't before.
pub spec fn Pool.has_rows_of(self, before: Pool, table: Combinations) -> Bool {
  @is_rearranged(before, table) and every row: Row {
    if before.can_do_without(table.width(), row) { @can_do_without(table.width(), row) }
  }
}

pub spec fn Pool.is_forgetful(self, before: Pool, dead: BitSet, named: BitSet) -> Bool {
  identical(@levels, before.levels)
    and @reports == before.reports
    and @keeps_children_apart()
    and @is_after_sweep(before, dead, named)
}

pub spec fn Pool.can_do_without(self, depth: Int, row: Row) -> Bool {
  @levels.get(depth - 2) is some(level) and level.can_do_without(row)
}

proof fn same_ancestors_same_mark(
  a: Pool,
  b: Pool,
  depth: Int,
  key: Key,
  other: Key,
  dead: BitSet,
) {
  about a.calls_for_mark(depth, key, dead), b.calls_for_mark(depth, other, dead)
  claim if 1 <= depth <= max_roles
      and a.machine() == b.machine()
      and agree(key, other, depth)
      and a.has_ancestors_of(b, depth) {
    a.calls_for_mark(depth, key, dead) == b.calls_for_mark(depth, other, dead)
  }

  if 1 <= depth <= max_roles and agree(key, other, depth) and a.has_ancestors_of(b, depth) {
    prove every above in 0..depth { a.written(above, key) == b.written(above, other) }
    prove a.nearest_written(depth - 1, key) == b.nearest_written(depth - 1, other)
  }
}

// It makes no difference which object comes last, so long as it lives.
proof fn marks_go_by_dead_roles(pool: Pool, depth: Depth, key: Key, other: Key, dead: BitSet) {
  require depth > 0, agree(other, key, depth - 1)
  claim pool.calls_for_mark(depth, other, dead)
    == pool.can_split_again(depth, key, roles_in(other, depth, dead))

  prove every above in 0..depth { pool.written(above, other) == pool.written(above, key) }

  from = pool.nearest_written(depth - 1, key)
  prove pool.nearest_written(depth - 1, other) == from
}

proof fn dead_object_needs_no_mark(pool: Pool, depth: Depth, key: Key, dead: BitSet) {
  require depth > 0
  claim if dead.has(key[depth - 1]) { not pool.calls_for_mark(depth, key, dead) }
}

pub proof fn same_statuses_same_outlooks(before: Pool, after: Pool, dead: BitSet) {
  require after.has_statuses_of(before)
  claim after.keeps_outlooks(before, dead)

  // An outlook depends only on the lineage.
  prove every key: Key { after.lineage(key) == before.lineage(key) }
}

// This is where the code's sweeps meet the rule in lineage.stet.
proof fn sweeping_keeps_outlooks(before: Pool, after: Pool, swept_depth: Depth, dead: BitSet) {
  require after.is_shaped_like(before), 1 <= swept_depth <= max(before.program.role_count, 1)
  require every depth in 0..=max_roles, key: Key {
    status = before.status(depth, key)
    after.status(depth, key) == status
      or depth == swept_depth and after.status(depth, key) == before.swept(status, depth, key, dead)
  }

  claim after.keeps_outlooks(before, dead)

  prove every depth in 0..=max_roles, key: Key {
    after.outlook(depth, key, dead) == before.outlook(depth, key, dead)
  } by {
    roles = roles_in(key, depth, dead)
    (was, now) = (before.lineage(key), after.lineage(key))
    prove every at in 0..=max_roles { at == swept_depth or was[at] == now[at] }
    if swept_depth <= depth and was[swept_depth] != now[swept_depth] {
      prove every at in 0..=depth { before_depth(roles, at) == roles_in(key, at, dead) }

      prove nearest(was, swept_depth) == swept_depth
      from = before.nearest_written(swept_depth - 1, key)
      prove now[from] == before.written(from, key)
      prove every at in from + 1..swept_depth { now[at] == before.written(at, key) }
      prove nearest(now, swept_depth)
        == if now[swept_depth] is :absent { from } else { swept_depth }
      unfold before.calls_for_mark(swept_depth, key, dead)
      prove before_depth(roles, swept_depth) == roles_in(key, swept_depth, dead)
        and before_depth(roles, from) == roles_in(key, from, dead)
      prove outlook_of(before.machine(), was, swept_depth, roles) is none
      prove outlook_of(before.machine(), now, swept_depth, roles) is none
    }

    lineage.sweeps_keep_outlooks(before.machine(), was, now, depth, roles)
  }
}

proof fn singles_are_swept(before: Pool, after: Pool, dead: BitSet) {
  require after.is_shaped_like(before), after.root == before.root
  require identical(after.levels, before.levels), identical(after.deferred, before.deferred)
  require every slot: Slot {
    after.singles.status(slot)
      == singles.swept(before.singles.status(slot), before.machine(), before.root, dead.has(slot))
  }

  claim after.keeps_outlooks(before, dead) and after.is_swept_to(1, dead)

  prove every key: Key {
    after.written(1, key) == before.swept(before.written(1, key), 1, key, dead)
      and after.is_tidy(1, key, dead)
  } by {
    futures.same_roles(roles_in(key, 0, dead), 0)
    futures.same_roles(roles_in(key, 1, dead), u8(Int(dead.has(key[0]))))
    prove before.nearest_written(0, key) == 0 and after.written(0, key) is :watcher(_)
  }

  sweeping_keeps_outlooks(before, after, 1, dead)
}

// A watcher that has no dead object, and isn't finished, needn't be looked at.
proof fn others_have_futures(
  pool: Pool,
  table: Combinations,
  depth: Depth,
  suspects: [Suspect],
  dead: BitSet,
  key: Key,
) {
  require pool.level_fits(depth, table),
    are_suspects(suspects, table, dead),
    pool.has_finished_among(depth, suspects)
  claim if pool.written(depth, key) is :watcher(state)
      and not table.has_among(suspects.map(suspect => suspect.row), key) {
    pool.has_future(depth, key, state, dead)
  }

  level.states_are_in_rows(pool.levels[depth - 2], table)
  prove every row: Row {
    if table.is_row_of(row, key)
        and pool.written(depth, key) is :watcher(state)
        and every suspect in suspects { suspect.row != row } {
      pool.has_future(depth, key, state, dead)
    }
  } by {
    prove not table.names_any(row, dead) and not pool.is_finished(depth, row)
    futures.same_roles(roles_in(key, depth, dead), 0)
    prove pool.levels[depth - 2].state_of(row) is some(state)
      and not pool.program.entries[depth][state].is_finished
  }
}

// A deferred watcher with no dead object has a future, and so has its parent.
proof fn living_family_has_a_future(pool: Pool, key: Key, dead: BitSet) {
  require pool.has_living_children(dead)

  last = pool.program.role_count
  claim if pool.child_state(key) is some(child) {
    pool.has_future(last, key, child, dead)
      and pool.written(last - 1, key) is :watcher(state)
      and pool.has_future(last - 1, key, state, dead)
  }

  if pool.child_state(key) is not none
      and pool.program.deferral is some(deferral)
      and pool.written(last - 1, key) is :watcher(state) {
    futures.same_roles(roles_in(key, last, dead), 0)
    prove pool.program.can_be(last - 1, state)
    futures.no_future_lasts(pool.machine(), state, 0, deferral.trigger)
  }
}

proof fn level_is_swept(before: Pool, between: Pool, after: Pool, depth: Depth, dead: BitSet) {
  require 2 <= depth <= before.program.role_count,
    before.keeps_children_apart(),
    before.is_swept_to(depth - 1, dead)
  require if before.program.deferral is some(deferral) and depth >= deferral.parent_depth {
    before.has_living_children(dead)
  }

  require between.has_swept(before, depth, dead, key => before.written(depth, key) is :mark)
  require after.has_swept(between, depth, dead, key => between.written(depth, key) is :watcher(_))
  claim after.keeps_outlooks(before, dead) and after.is_swept_to(depth, dead)
  claim after.keeps_children_apart() and after.has_ancestors_of(before, depth)

  prove between.has_ancestors_of(before, depth)
  prove after.has_swept(before, depth, dead, _ => true)
  prove every key: Key { after.child_state(key) == before.child_state(key) } by {
    if before.program.deferral is some(deferral) and depth == deferral.parent_depth {
      living_family_has_a_future(before, key, dead)
    }
  }

  sweeping_keeps_outlooks(before, after, depth, dead)
  prove every at in 1..depth, key: Key { after.is_tidy(at, key, dead) } by {
    prove before.is_tidy(at, key, dead)
  }

  prove every key: Key { after.is_tidy(depth, key, dead) } by {
    from = before.nearest_written(depth - 1, key)
    prove after.written(from, key) == before.written(from, key)

    // A mark is only left under a watcher, with no dead object in between.
    unfold before.calls_for_mark(depth, key, dead)
  }
}

// What a whole sweep achieves.
pub proof fn Pool.swept_pool_is_clean(self, dead: BitSet, named: BitSet) {
  require @is_done_to(max_roles, dead, named)
  claim @names_none_of(slot => dead.has(slot) and not named.has(slot)) and @has_only_futures(dead)

  prove every depth in 1..=max_roles, key: Key {
    (@status(depth, key) is :absent
        or every role in 0..depth { not dead.has(key[role]) or named.has(key[role]) })
      and if @status(depth, key) is :watcher(state) { @has_future(depth, key, state, dead) }
  } by {
    if @program.deferral is not none { living_family_has_a_future(self, key, dead) }
  }
}

pub proof fn Pool.forgetting_changes_nothing(self, before: Pool, dead: BitSet, named: BitSet) {
  require @is_written_like(before),
    identical(@levels, before.levels),
    before.keeps_children_apart(),
    before.is_done_to(max_roles, dead, named)
  claim @is_forgetful(before, dead, named)

  @rearranging_changes_nothing(before, dead, named)
  @swept_pool_is_clean(dead, named)
}

pub proof fn Pool.rearranging_changes_nothing(self, before: Pool, dead: BitSet, named: BitSet) {
  require @is_written_like(before)
  claim @keeps_outlooks(before, dead) and @keeps_children_apart() == before.keeps_children_apart()
  claim every depth in 0..=max_roles {
    if before.is_done_to(depth, dead, named) { @is_done_to(depth, dead, named) }
  }

  prove every key: Key { @child_state(key) == before.child_state(key) }

  same_statuses_same_outlooks(before, self, dead)
  prove every depth in 1..=max_roles, key: Key {
    @is_tidy(depth, key, dead) == before.is_tidy(depth, key, dead)
  }
}

pub proof fn Pool.done_with_missing_level(self, depth: Int, dead: BitSet, named: BitSet) {
  require 2 <= depth <= max_roles, @is_done_to(depth - 1, dead, named)
  claim if @table_at(depth) < 0 { @is_done_to(depth, dead, named) }
}

pub proof fn Pool.kept_rows_are_named(
  self,
  before: Pool,
  table: Combinations,
  suspects: [Suspect],
  kept: BitSet,
  dead: BitSet,
  was_named: BitSet,
  named: BitSet,
) {
  depth = table.width()

  require @level_fits(depth, table),
    @is_after_level(before, depth, suspects, kept, dead),
    are_suspects(suspects, table, dead)
  require before.is_done_to(depth - 1, dead, was_named), has_added_only(named, was_named, dead)
  require every suspect in suspects {
    if kept.has(suspect.row) and table.key_of(suspect.row) is some(key) {
      every role in 0..depth { not dead.has(key[role]) or named.has(key[role]) }
    }
  }

  claim @is_done_to(depth, dead, named) and @is_done_to(depth - 1, dead, named)

  level.states_are_in_rows(@levels[depth - 2], table)
  prove every row: Row, key: Key {
    if table.is_row_of(row, key) and @written(depth, key) is :watcher(_) {
      every role in 0..depth { not dead.has(key[role]) or named.has(key[role]) }
    }
  } by {
    prove table.names_any(row, dead) and not @can_do_without(depth, row)
  }
}

pub proof fn Pool.watchers_have_rows(self, table: Combinations) {
  require @level_fits(table.width(), table)
  claim every row: Row {
    if @has_watcher_in(table.width(), row) { table.key_of(row) is not none }
  }
}

pub proof fn Pool.ready_without_rows(
  self,
  before: [Combinations],
  after: [Combinations],
  at: Int,
  rows: [Row],
) {
  require @is_ready(before), 0 <= at < before.size, differ_only_at(before, after, at)
  require every row: Row {
    after[at].key_of(row) == if rows.has(row) { none } else { before[at].key_of(row) }
  }

  require @table_at(before[at].width()) != at
    or every row in rows { @can_do_without(before[at].width(), row) }
  claim @is_ready(after)

  prove every own in @levels { after.get(own.table) is some(table) and own.fits(table) } by {
    if own.table == at { level.others_may_change_table(own, before[at], after[at]) }
  }
}

pub proof fn Pool.ready_after_rearranging(
  self,
  was: Pool,
  before: [Combinations],
  after: [Combinations],
  at: Int,
) {
  require was.is_ready(before), 0 <= at < before.size, differ_only_at(before, after, at)
  require if was.table_at(before[at].width()) == at {
    @is_rearranged(was, after[at])
  } else {
    identical(self, was)
  }

  claim @is_ready(after)

  prove every key: Key { @child_state(key) == was.child_state(key) }
}

pub spec fn Pool.has_only_futures(self, dead: BitSet) -> Bool {
  every depth in 1..=max_roles, key: Key {
    if @status(depth, key) is :watcher(state) { @has_future(depth, key, state, dead) }
  }
}

pub spec fn differ_only_at(before: [Combinations], after: [Combinations], at: Int) -> Bool {
  after.size == before.size and every other, table in after {
    if other == at { table.width() == before[at].width() } else { identical(table, before[other]) }
  }
}

pub proof fn Pool.outlook_is_of_lineage(self, depth: Int, key: Key, dead: BitSet) {
  claim @outlook(depth, key, dead)
    == outlook_of(@machine(), @lineage(key), depth, roles_in(key, depth, dead))
}

// After a sweep, the only dead objects that a watcher has are the named ones.
pub proof fn Pool.futures_go_by_named(self, before: Pool, dead: BitSet, named: BitSet) {
  require @is_after_sweep(before, dead, named),
    every slot: Slot { dead.has(slot) or not named.has(slot) }
  claim @has_only_futures(named)

  prove every depth in 1..=max_roles, key: Key {
    @status(depth, key) is :absent or roles_in(key, depth, dead) == roles_in(key, depth, named)
  } by {
    futures.same_roles(roles_in(key, depth, dead), roles_in(key, depth, named))
  }
}
