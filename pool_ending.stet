// What a collection does with the families that name a dead object. If none of a family's watchers
// has a future, it can be freed without being written. Otherwise its rows are written, and swept.
part of pool

// For this many newcomers or fewer, a mark for each pair is cheaper than a family's lists.
const few_newcomers = 4

// What a sweep would do with the children that one parent has in a family, if they had rows.
type Fate = kept | marked | freed

// How a family ends. If it's freed, these parents' children leave marks, where their newcomers
// live.
type Ending = written | freed(List<Key>)

// A parent's children differ only in their newcomers, so one look in each table settles them all.
// The dead roles are the children's. This marks them just when `needs_mark` would, but needn't look
// for their nearest ancestor, which is the parent.
inline fn fate_of_children(
  futures: Futures,
  deferral: Deferral,
  parent: State,
  dead_roles: RoleSet,
) -> Fate {
  last_role = deferral.parent_depth
  if futures.has_future(deferral.trigger.steps[parent].next, dead_roles) { return :kept }
  if rules.has_role(dead_roles, last_role) { return :freed }
  if futures.has_restart(parent, dead_roles, last_role + 1) { :marked } else { :freed }
}

// Ends each family that names a dead object. The suspects are the parents' level's, and it hasn't
// been swept yet.
fn Pool.sweep_deferred(
  edit self,
  edit tables: [Combinations],
  futures: Futures,
  deferral: Deferral,
  suspects: [Suspect],
  dead_slots: SparseSlots,
) {
  spec dead = dead_slots.slots
  proved require @is_ready(tables)
    and @program.deferral == deferral
    and futures.machine == @machine()
  proved require are_suspects(suspects, tables[@table_at(deferral.parent_depth)], dead)
  claim @has_grown_at_last(old self, tables, old tables) and @keeps_children_apart()
  claim @keeps_outlooks(old self, dead) and @has_living_children(dead)

  @end_suspects_families(edit tables, futures, deferral, suspects, dead_slots)
  spec settled = self

  // A dead hub's family that's still here leaves nothing.
  @deferred.remove_families(dead_slots)
  spec freed = self
  proof freeing_families_keeps_outlooks(settled, freed, deferral, dead)

  // The only dead objects that are left in families are newcomers.
  hubs = @deferred.hubs_with(dead_slots)
  spec grown = tables
  for at, hub in hubs {
    invariant @is_after_ending(freed, tables, grown, dead)
    invariant every done in hubs[..at], slot: Slot { not @deferred.has_child(done, slot) }

    @end_family(edit tables, futures, deferral, hub, dead_slots)
  }

  prove every key: Key {
    @child_state(key) is none
      or @child_state(key) == settled.child_state(key) and not dead.has(key[deferral.hub_role])
  }
}

// Ends each suspect's family, unless its hub is dead and it leaves nothing. That's the usual case,
// and it's quicker to remove those families all at once.
fn Pool.end_suspects_families(
  edit self,
  edit tables: [Combinations],
  futures: Futures,
  deferral: Deferral,
  suspects: [Suspect],
  dead_slots: SparseSlots,
) {
  spec dead = dead_slots.slots
  spec start = (old tables)[(old self).table_at(deferral.parent_depth)]
  proved require @is_ready(tables)
    and @program.deferral == deferral
    and futures.machine == @machine()
  proved require are_suspects(suspects, start, dead)
  claim @is_after_ending(old self, tables, old tables, dead)
  claim every key: Key { @is_settled(deferral, key, dead) }

  table = @parent_level().table
  proof level.states_are_in_rows(@parent_level(), start)
  for at, suspect in suspects {
    invariant @is_after_ending(old self, tables, old tables, dead)
    invariant every done in suspects[..at], key: Key {
      if start.is_row_of(done.row, key) and @is_in_family(key) {
        (old self).can_free_child(deferral, key, dead)
      }
    }

    prove @levels[@levels.size - 2].state_of(suspect.row)
      == (old @levels)[@levels.size - 2].state_of(suspect.row)
    state = @parent_level().state(suspect.row) else continue
    if not deferral.trigger.affects(state) { continue }
    goes_with_hub = rules.has_role(suspect.dead, deferral.hub_role)
      and fate_of_children(futures, deferral, state, suspect.dead) is :freed
    if not goes_with_hub {
      hub = tables[table].slot(suspect.row, deferral.hub_role)
      @end_family(edit tables, futures, deferral, hub, dead_slots)
    }
  }

  prove every row: Row, key: Key {
    if start.is_row_of(row, key) { @is_settled(deferral, key, dead) }
  } by {
    prove start.names_any(row, dead)
      or every role in 0..deferral.parent_depth { not dead.has(key[role]) }
  }
}

fn Pool.end_family(
  edit self,
  edit tables: [Combinations],
  futures: Futures,
  deferral: Deferral,
  hub: Slot,
  dead_slots: SparseSlots,
) {
  spec dead = dead_slots.slots
  proved require @is_ready(tables)
    and @program.deferral == deferral
    and futures.machine == @machine()
  claim @is_after_ending(old self, tables, old tables, dead)
  claim every slot: Slot { not @deferred.has_child(hub, slot) }

  if not @deferred.has_family(hub) { return }
  var survivors = @deferred.newcomers_of(hub)
  newcomer_count = survivors.size
  survivors.retain(newcomer => not dead_slots.has(newcomer))
  table = tables[@parent_level().table]
  match @choose_ending(table, futures, deferral, hub, newcomer_count, survivors, dead_slots) {
    :freed(parents) =>
      @free_unwritten(edit tables, deferral, hub, parents, survivors, proof_only(dead))
    :written => {
      @write_rows(edit tables, deferral, hub)
      proof same_statuses_same_outlooks(old self, self, dead)
    }
  }
}

// A family is written if one of its watchers has a future, or if it's small and leaves marks. The
// survivors are the newcomers that live.
fn Pool.choose_ending(
  self,
  table: Combinations,
  futures: Futures,
  deferral: Deferral,
  hub: Slot,
  newcomer_count: Size,
  survivors: [Slot],
  dead_slots: SparseSlots,
) -> Ending {
  spec dead = dead_slots.slots
  proved require @level_fits(deferral.parent_depth, table)
    and @program.deferral == deferral
    and futures.machine == @machine()
  proved require every slot: Slot {
    survivors.has(slot) == (@deferred.has_child(hub, slot) and not dead.has(slot))
  }

  claim if result is :freed(parents) { @leaves_only_marks(deferral, hub, parents, survivors, dead) }

  proof level.states_are_in_rows(@parent_level(), table)
  last_role = deferral.parent_depth
  var rows = List<Row>(), parents = List<Key>()
  @parent_level().find_with(table, deferral.hub_role, hub, edit rows)
  for at, row in rows {
    invariant every key: Key {
      is_done = table.has_among(rows[..at], key) and @child_state(key) is not none
      is_pair_of(key, parents, survivors, last_role)
          == (is_done and @calls_for_mark(last_role + 1, key, dead))
        and if is_done and @child_state(key) is some(child) {
          not @has_future(last_role + 1, key, child, dead)
        }
    }

    state = @parent_level().state(row) else continue
    if not deferral.trigger.affects(state) { continue }
    spec child = deferral.trigger.steps[state].next
    roles = table.roles_among(row, dead_slots)
    child_roles = if survivors.is_empty() { rules.with_role(roles, last_role) } else { roles }
    fate = fate_of_children(futures, deferral, state, child_roles)
    if fate is :kept { return :written }
    prove every key: Key {
      if table.is_row_of(row, key) and @child_state(key) is not none {
        not @has_future(last_role + 1, key, child, dead)
          and @calls_for_mark(last_role + 1, key, dead)
            == (fate is :marked and survivors.has(key[last_role]))
      }
    } by {
      deaths_add_no_routes(@machine(), child, child_roles, roles_in(key, last_role + 1, dead))
      marks_go_by_parent(self, key, state, dead)
    }

    if fate is :marked { parents.push(table.key(row)) }
  }

  if newcomer_count <= few_newcomers and not parents.is_empty() {
    :written
  } else {
    :freed(parents)
  }
}

// Removes the hub's family, and leaves a mark for each of the parents with each of the survivors.
fn Pool.free_unwritten(
  edit self,
  edit tables: [Combinations],
  deferral: Deferral,
  hub: Slot,
  parents: [Key],
  survivors: [Slot],
  dead: ProofOnly<BitSet>,
) {
  proved require @is_ready(tables) and @program.deferral == deferral
  proved require @leaves_only_marks(deferral, hub, parents, survivors, dead)
  claim @is_after_ending(old self, tables, old tables, dead)
  claim every slot: Slot { not @deferred.has_child(hub, slot) }

  _ = @deferred.remove_family(hub)
  if not parents.is_empty() {
    @deferred.note_all_written(survivors)
    @level(deferral.parent_depth + 1).mark_family(parents, survivors)
  }

  proof freeing_family_keeps_outlooks(old self, self, deferral, hub, parents, survivors, dead)
}
