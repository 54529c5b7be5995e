// Why deferring a watcher, and writing its row later, makes no difference.
part of pool

// Whether the combinations that the closure gives a state have been written, unless they were
// already.
spec fn Pool.is_after_writing_some(
  self,
  before: Pool,
  tables: [Combinations],
  old_tables: [Combinations],
  state_of: fn(Key) -> State?,
) -> Bool {
  last = @program.role_count
  @has_grown_at_last(before, tables, old_tables)
    and identical(@deferred, before.deferred)
    and every key: Key {
      @written(last, key)
        == if before.written(last, key) is :absent and state_of(key) is some(state) {
          :watcher(state)
        } else {
          before.written(last, key)
        }
    }
}

// Whether only the last level, its table and the families have changed.
spec fn Pool.has_grown_at_last(
  self,
  before: Pool,
  tables: [Combinations],
  old_tables: [Combinations],
) -> Bool {
  @is_shaped_like(before)
    and @fits(tables)
    and have_grown(tables, old_tables)
    and @root == before.root
    and identical(@singles, before.singles)
    and @reports == before.reports
    and (every at in 0..@levels.size - 1 { identical(@levels[at], before.levels[at]) })
    and every at, table in tables {
      table.width() == @program.role_count or table.is_same_as(old_tables[at])
    }
}

// Whether some families have had their rows written, which changes no status.
spec fn Pool.is_after_writing(
  self,
  before: Pool,
  tables: [Combinations],
  old_tables: [Combinations],
) -> Bool {
  @has_grown_at_last(before, tables, old_tables)
    and @keeps_children_apart()
    and @has_statuses_of(before)
    and every hub: Slot, slot: Slot {
      if @deferred.has_child(hub, slot) { before.deferred.has_child(hub, slot) }
    }
}

// Whether the hub's watchers that the deferred event affects have a child for the newcomer.
spec fn Pool.is_after_joining(
  self,
  before: Pool,
  deferral: Deferral,
  hub: Slot,
  newcomer: Slot,
) -> Bool {
  @is_shaped_like(before)
    and @root == before.root
    and identical(@singles, before.singles)
    and identical(@levels, before.levels)
    and @reports == before.reports
    and every key: Key {
      if key[deferral.hub_role] == hub
          and key[deferral.parent_depth] == newcomer
          and before.written(deferral.parent_depth, key) is :watcher(state)
          and deferral.trigger.acts_on(state) {
        @child_state(key) == deferral.trigger.steps[state].next
      } else {
        @child_state(key) == before.child_state(key)
      }
    }
}

proof fn joining_completes_event(before: Pool, after: Pool, event: Key) {
  require before.program.deferral is some(deferral)
    and after.is_after_joining(
      before,
      deferral,
      event[deferral.hub_role],
      event[deferral.parent_depth],
    )
    and not before.deferred.written.has(event[deferral.parent_depth])
    and every hub: Slot {
      not before.deferred.has_child(hub, event[deferral.parent_depth])
    }

  claim before.program.deferral is some(deferral)
    and after.is_after_event(before, deferral.trigger, event)

  if before.program.deferral is some(deferral) {
    prove every depth in 0..=max_roles, key: Key {
      step = before.step_due(deferral.trigger, event, depth, key)
      after.status(depth, key) == stepped(before.status(depth, key), step)
        and violations_in(step) == 0
    } by {
      due_step_has_a_source(before, deferral.trigger, event, depth, key)
      prove matches(key, event, deferral.trigger.roles)
        == (key[deferral.hub_role] == event[deferral.hub_role]
          and key[deferral.parent_depth] == event[deferral.parent_depth])
    }
  }
}

// This is `state_of_children`, for claims.
spec fn Pool.children_of(self, deferral: Deferral, row: Row) -> State? {
  parents = try @levels.get(@levels.size - 2)
  state = try parents.state_of(row)
  if deferral.trigger.acts_on(state) { deferral.trigger.steps[state].next } else { none }
}
