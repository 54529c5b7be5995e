// Why freeing a family without writing it changes no combination's outlook.
part of pool

// Whether some families have been freed or written, which changes no outlook.
spec fn Pool.is_after_ending(
  self,
  before: Pool,
  tables: [Combinations],
  old_tables: [Combinations],
  dead: BitSet,
) -> Bool {
  @has_grown_at_last(before, tables, old_tables)
    and @keeps_children_apart()
    and @keeps_outlooks(before, dead)
    and every hub: Slot, slot: Slot {
      if @deferred.has_child(hub, slot) { before.deferred.has_child(hub, slot) }
    }
}

// Whether the combination's parent, if it would have a child, has a dead hub, and the child would
// have no future and couldn't be started again.
spec fn Pool.can_free_child(self, deferral: Deferral, key: Key, dead: BitSet) -> Bool {
  depth = deferral.parent_depth
  :watcher(state) = @written(depth, key) else return true
  not deferral.trigger.acts_on(state)
    or key.get(deferral.hub_role) is some(hub)
      and dead.has(hub)
      and not can_restart(@machine(), state, roles_in(key, depth, dead), depth + 1)
      and not @has_future(depth, key, deferral.trigger.steps[state].next, dead)
}

// Whether a deferred watcher can be freed if its parent has a dead object.
spec fn Pool.is_settled(self, deferral: Deferral, key: Key, dead: BitSet) -> Bool {
  @child_state(key) is none
    or @can_free_child(deferral, key, dead)
    or every role in 0..deferral.parent_depth { not dead.has(key[role]) }
}

proof fn freeing_families_keeps_outlooks(
  before: Pool,
  after: Pool,
  deferral: Deferral,
  dead: BitSet,
) {
  require before.program.deferral == deferral, before.keeps_children_apart()
  require after.is_shaped_like(before), after.has_ancestors_of(before, max_roles + 1)
  require every hub: Slot, slot: Slot {
    after.deferred.has_child(hub, slot)
      == (before.deferred.has_child(hub, slot) and not dead.has(hub))
  }

  require every key: Key { before.is_settled(deferral, key, dead) }
  claim after.keeps_outlooks(before, dead) and after.keeps_children_apart()

  last = before.program.role_count
  prove every key: Key {
    after.child_state(key)
      == if dead.has(key[deferral.hub_role]) { none } else { before.child_state(key) }
  }

  prove every key: Key {
    if dead.has(key[deferral.hub_role]) and before.child_state(key) is some(child) {
      before.swept(:watcher(child), last, key, dead) is :absent
    }
  } by {
    prove before.is_settled(deferral, key, dead)
      and before.nearest_written(last - 1, key) == last - 1
    unfold before.calls_for_mark(last, key, dead)
    if before.child_state(key) is some(child) {
      futures.deaths_add_no_routes(
        before.machine(),
        child,
        roles_in(key, last - 1, dead),
        roles_in(key, last, dead),
      )
    }
  }

  sweeping_keeps_outlooks(before, after, last, dead)
}

// Whether none of the family's watchers has a future, and these pairs are those that call for
// marks.
spec fn Pool.leaves_only_marks(
  self,
  deferral: Deferral,
  hub: Slot,
  parents: [Key],
  survivors: [Slot],
  dead: BitSet,
) -> Bool {
  last = @program.role_count
  every key: Key {
    is_marked = is_pair_of(key, parents, survivors, last - 1)
    if key.get(deferral.hub_role) == hub and @child_state(key) is some(child) {
      not @has_future(last, key, child, dead) and is_marked == @calls_for_mark(last, key, dead)
    } else {
      not is_marked
    }
  }
}

// A child calls for a mark if its newcomer lives, and its parent could start it again.
proof fn marks_go_by_parent(pool: Pool, key: Key, parent: State, dead: BitSet) {
  last = pool.program.role_count

  require last > 0, pool.written(last - 1, key) == :watcher(parent)

  claim pool.calls_for_mark(last, key, dead)
    == (not dead.has(key[last - 1])
      and can_restart(pool.machine(), parent, roles_in(key, last - 1, dead), last))
}

proof fn freeing_family_keeps_outlooks(
  before: Pool,
  after: Pool,
  deferral: Deferral,
  hub: Slot,
  parents: [Key],
  survivors: [Slot],
  dead: BitSet,
) {
  last = before.program.role_count

  require before.program.deferral == deferral, before.keeps_children_apart()
  require before.leaves_only_marks(deferral, hub, parents, survivors, dead)
  require after.is_shaped_like(before), after.has_ancestors_of(before, last)
  require every other: Slot, slot: Slot {
    after.deferred.has_child(other, slot)
      == (before.deferred.has_child(other, slot) and other != hub)
  }

  require every key: Key {
    after.written(last, key)
      == if is_pair_of(key, parents, survivors, last - 1) {
        :mark
      } else {
        before.written(last, key)
      }
  }

  claim after.keeps_outlooks(before, dead) and after.keeps_children_apart()

  sweeping_keeps_outlooks(before, after, last, dead)
}
