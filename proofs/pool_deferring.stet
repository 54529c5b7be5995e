// Why deferring a watcher, and writing its row later, makes no difference.
part of pool

// Whether the combinations that the closure gives a state have been written, unless they were
// already.
spec fn Pool.is_after_writing_some(
  self,
  before: Pool,
  tables: [Combinations],
  old_tables: [Combinations],
  state_of: fn(Key) -> State?,
) -> Bool {
  last = @program.role_count
  @has_grown_at_last(before, tables, old_tables)
    and identical(@deferred, before.deferred)
    and every key: Key {
      @written(last, key)
        == if before.written(last, key) is :absent and state_of(key) is some(state) {
          :watcher(state)
        } else {
          before.written(last, key)
        }
    }
}

// Whether only the last level, its table and the families have changed.
spec fn Pool.has_grown_at_last(
  self,
  before: Pool,
  tables: [Combinations],
  old_tables: [Combinations],
) -> Bool {
  @is_shaped_like(before)
    and @fits(tables)
    and have_grown(tables, old_tables)
    and @root == before.root
    and identical(@singles, before.singles)
    and @reports == before.reports
    and (every at in 0..@levels.size - 1 { identical(@levels[at], before.levels[at]) })
    and every at, table in tables {
      table.width() == @program.role_count or table.is_same_as(old_tables[at])
    }
}

// Whether some families have had their rows written, which changes no status.
spec fn Pool.is_after_writing(
  self,
  before: Pool,
  tables: [Combinations],
  old_tables: [Combinations],
) -> Bool {
  @has_grown_at_last(before, tables, old_tables)
    and @keeps_children_apart()
    and @has_statuses_of(before)
    and every hub: Slot, slot: Slot {
      if @deferred.has_child(hub, slot) { before.deferred.has_child(hub, slot) }
    }
}

// Whether some families have been freed or written, which changes no outlook.
spec fn Pool.is_after_ending(
  self,
  before: Pool,
  tables: [Combinations],
  old_tables: [Combinations],
  dead: BitSet,
) -> Bool {
  @has_grown_at_last(before, tables, old_tables)
    and @keeps_children_apart()
    and @keeps_outlooks(before, dead)
    and every hub: Slot, slot: Slot {
      if @deferred.has_child(hub, slot) { before.deferred.has_child(hub, slot) }
    }
}

// Whether the hub's watchers that the deferred event affects have a child for the newcomer.
spec fn Pool.is_after_joining(
  self,
  before: Pool,
  deferral: Deferral,
  hub: Slot,
  newcomer: Slot,
) -> Bool {
  @is_shaped_like(before)
    and @root == before.root
    and identical(@singles, before.singles)
    and identical(@levels, before.levels)
    and @reports == before.reports
    and every key: Key {
      if key[deferral.hub_role] == hub
          and key[deferral.parent_depth] == newcomer
          and before.written(deferral.parent_depth, key) is :watcher(state)
          and deferral.trigger.acts_on(state) {
        @child_state(key) == deferral.trigger.steps[state].next
      } else {
        @child_state(key) == before.child_state(key)
      }
    }
}

proof fn joining_completes_event(before: Pool, after: Pool, event: Key) {
  require before.program.deferral is some(deferral)
    and after.is_after_joining(
      before,
      deferral,
      event[deferral.hub_role],
      event[deferral.parent_depth],
    )
    and not before.deferred.written.has(event[deferral.parent_depth])
    and every hub: Slot {
      not before.deferred.has_child(hub, event[deferral.parent_depth])
    }

  claim before.program.deferral is some(deferral)
    and after.is_after_event(before, deferral.trigger, event)

  if before.program.deferral is some(deferral) {
    prove every depth in 0..=max_roles, key: Key {
      step = before.step_due(deferral.trigger, event, depth, key)
      after.status(depth, key) == stepped(before.status(depth, key), step)
        and violations_in(step) == 0
    } by {
      due_step_has_a_source(before, deferral.trigger, event, depth, key)
      prove matches(key, event, deferral.trigger.roles)
        == (key[deferral.hub_role] == event[deferral.hub_role]
          and key[deferral.parent_depth] == event[deferral.parent_depth])
    }
  }
}

// This is `state_of_children`, for claims.
spec fn Pool.children_of(self, deferral: Deferral, row: Row) -> State? {
  parents = try @levels.get(@levels.size - 2)
  state = try parents.state_of(row)
  if deferral.trigger.acts_on(state) { deferral.trigger.steps[state].next } else { none }
}

// Whether the combination's parent, if it would have a child, has a dead hub and no future, and
// nor would the child.
spec fn Pool.can_free_child(self, deferral: Deferral, key: Key, dead: BitSet) -> Bool {
  depth = deferral.parent_depth
  :watcher(state) = @written(depth, key) else return true
  not deferral.trigger.acts_on(state)
    or key.get(deferral.hub_role) is some(hub)
      and dead.has(hub)
      and not @has_future(depth, key, state, dead)
      and not @has_future(depth, key, deferral.trigger.steps[state].next, dead)
}

// Whether a deferred watcher can be freed if its parent has a dead object.
spec fn Pool.is_settled(self, deferral: Deferral, key: Key, dead: BitSet) -> Bool {
  @child_state(key) is none
    or @can_free_child(deferral, key, dead)
    or every role in 0..deferral.parent_depth { not dead.has(key[role]) }
}

proof fn freeing_families_keeps_outlooks(
  before: Pool,
  after: Pool,
  deferral: Deferral,
  dead: BitSet,
) {
  require before.program.deferral == deferral, before.keeps_children_apart()
  require after.is_shaped_like(before), after.has_ancestors_of(before, max_roles + 1)
  require every hub: Slot, slot: Slot {
    after.deferred.has_child(hub, slot)
      == (before.deferred.has_child(hub, slot) and not dead.has(hub))
  }

  require every key: Key { before.is_settled(deferral, key, dead) }
  claim after.keeps_outlooks(before, dead) and after.keeps_children_apart()

  last = before.program.role_count
  prove every key: Key {
    after.child_state(key)
      == if dead.has(key[deferral.hub_role]) { none } else { before.child_state(key) }
  }

  prove every key: Key {
    if dead.has(key[deferral.hub_role]) and before.child_state(key) is some(child) {
      before.swept(:watcher(child), last, key, dead) is :absent
    }
  } by {
    prove before.is_settled(deferral, key, dead)
      and before.nearest_written(last - 1, key) == last - 1
    unfold before.calls_for_mark(last, key, dead)
    if before.written(last - 1, key) is :watcher(parent) {
      futures.restarts_need_a_future(before.machine(), parent, roles_in(key, last - 1, dead), last)
    }

    if before.child_state(key) is some(child) {
      futures.deaths_add_no_routes(
        before.machine(),
        child,
        roles_in(key, last - 1, dead),
        roles_in(key, last, dead),
      )
    }
  }

  sweeping_keeps_outlooks(before, after, last, dead)
}

// Whether none of the family's watchers has a future, and these pairs are those that call for
// marks.
spec fn Pool.leaves_only_marks(
  self,
  deferral: Deferral,
  hub: Slot,
  parents: [Key],
  survivors: [Slot],
  dead: BitSet,
) -> Bool {
  last = @program.role_count
  every key: Key {
    is_marked = is_pair_of(key, parents, survivors, last - 1)
    if key.get(deferral.hub_role) == hub and @child_state(key) is some(child) {
      not @has_future(last, key, child, dead) and is_marked == @calls_for_mark(last, key, dead)
    } else {
      not is_marked
    }
  }
}

// A child calls for a mark if its newcomer lives, and its parent could start it again.
proof fn marks_go_by_parent(pool: Pool, key: Key, parent: State, dead: BitSet) {
  last = pool.program.role_count

  require last > 0, pool.written(last - 1, key) == :watcher(parent)

  claim pool.calls_for_mark(last, key, dead)
    == (not dead.has(key[last - 1])
      and can_restart(pool.machine(), parent, roles_in(key, last - 1, dead), last))
}

proof fn freeing_family_keeps_outlooks(
  before: Pool,
  after: Pool,
  deferral: Deferral,
  hub: Slot,
  parents: [Key],
  survivors: [Slot],
  dead: BitSet,
) {
  last = before.program.role_count

  require before.program.deferral == deferral, before.keeps_children_apart()
  require before.leaves_only_marks(deferral, hub, parents, survivors, dead)
  require after.is_shaped_like(before), after.has_ancestors_of(before, last)
  require every other: Slot, slot: Slot {
    after.deferred.has_child(other, slot)
      == (before.deferred.has_child(other, slot) and other != hub)
  }

  require every key: Key {
    after.written(last, key)
      == if is_pair_of(key, parents, survivors, last - 1) {
        :mark
      } else {
        before.written(last, key)
      }
  }

  claim after.keeps_outlooks(before, dead) and after.keeps_children_apart()

  prove every key: Key {
    after.child_state(key)
      == if key[deferral.hub_role] == hub { none } else { before.child_state(key) }
  }

  sweeping_keeps_outlooks(before, after, last, dead)
}
