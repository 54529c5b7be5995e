// Decides when a watcher's row can wait, and when it has to be written. See deferred.stet.
part of pool

// For this many newcomers or fewer, a mark for each pair is cheaper than a family's lists.
const few_newcomers = 4

// Returns true if the event is the one whose children are deferred, and it has deferred them.
inline fn Pool.defer(
  edit self,
  tables: [Combinations],
  program: Program,
  action: Action,
  key: Key,
) -> Bool {
  proved require @is_ready(tables) and identical(program, @program) and program.actions.has(action)
  claim @is_ready(tables)
  claim if result {
    @is_after_event(old self, action.trigger, key)
  } else {
    identical(self, old self)
  }

  deferral = program.deferral else return false
  action.preparation is :defer
    and @join_family(tables, program, key[deferral.hub_role], key[deferral.parent_depth])
}

// Writes the rows of the deferred watchers that the event could disturb.
inline fn Pool.prepare(
  edit self,
  edit tables: [Combinations],
  program: Program,
  action: Action,
  key: Key,
) {
  proved require @is_ready(tables) and identical(program, @program) and program.actions.has(action)
  claim @is_ready(tables) and have_grown(tables, old tables) and @has_statuses_of(old self)
  claim @is_clear_for(action.trigger, key) and @reports == old @reports

  deferral = program.deferral else return
  prove action.preparation.is_enough(action.trigger, deferral, program.situations)
  match action.preparation {
    :nothing => {}
    :write_family | :defer => @write_family(edit tables, deferral, key[deferral.hub_role])
    :write_families(roles) => @write_families(edit tables, deferral, roles, key)
  }
}

inline fn Pool.parent_level(self) -> read Level { @levels[@levels.size - 2] }

// The state of the children that the deferred event gives to this row's watcher, if it gives any.
inline fn Pool.state_of_children(self, deferral: Deferral, row: Row) -> State? {
  claim result == @children_of(deferral, row)

  state = try @parent_level().state(row)
  if deferral.trigger.affects(state) { deferral.trigger.steps[state].next } else { none }
}

// Defers the children that the event gives the hub's watchers. Returns false if it can't.
pub inline fn Pool.join_family(
  edit self,
  tables: [Combinations],
  program: Program,
  hub: Slot,
  newcomer: Slot,
) -> Bool {
  proved require @is_ready(tables) and identical(program, @program)
  claim @is_ready(tables) and @reports == old @reports and (result or identical(self, old self))
  claim every event: Key {
    if result
        and program.deferral is some(deferral)
        and event[deferral.hub_role] == hub
        and event[deferral.parent_depth] == newcomer {
      @is_after_event(old self, deferral.trigger, event)
    }
  } by {
    if result { joining_completes_event(old self, self, event) }
  }

  if not @deferred.is_new(newcomer) { return false }
  if @deferred.has_family(hub) {
    @deferred.join_family(hub, newcomer)
  } else {
    @start_family(
      tables,
      program.deferral else panic("only a deferral has families"),
      hub,
      newcomer,
    )
  }

  true
}

fn Pool.start_family(
  edit self,
  tables: [Combinations],
  deferral: Deferral,
  hub: Slot,
  newcomer: Slot,
) {
  proved require @fits(tables) and @program.deferral == deferral
  proved require every other: Slot { not @deferred.has_child(other, newcomer) }
  claim @is_after_joining(old self, deferral, hub, newcomer)

  table = tables[@parent_level().table]
  proof level.states_are_in_rows(@parent_level(), table)
  @levels[@levels.size - 2].find_with(table, deferral.hub_role, hub, edit @found)
  parent_count = @found.count(row => @state_of_children(deferral, row) is not none)
  if parent_count > 0 { @deferred.start_family(hub, newcomer, u32(parent_count)) }
}

inline fn Pool.write_family(edit self, edit tables: [Combinations], deferral: Deferral, hub: Slot) {
  proved require @is_ready(tables) and @program.deferral == deferral
  claim @is_after_writing(old self, tables, old tables)
  claim every slot: Slot { not @deferred.has_child(hub, slot) }

  if @deferred.has_family(hub) { @write_rows(edit tables, deferral, hub) }
}

fn Pool.write_families(
  edit self,
  edit tables: [Combinations],
  deferral: Deferral,
  roles: RoleSet,
  key: Key,
) {
  proved require @is_ready(tables) and @program.deferral == deferral
  claim @is_after_writing(old self, tables, old tables)
  claim every other: Key {
    if matches(other, key, roles) and @written(deferral.parent_depth, other) is :watcher(_) {
      not @is_in_family(other)
    }
  }

  if not @deferred.may_have_families { return }
  table = @parent_level().table
  spec start = tables[table]
  proof level.states_are_in_rows(@parent_level(), start)
  var found = replace(edit @found, [])
  @parent_level().find_matches(edit tables[table], roles, key, edit found)
  prove every other: Key {
    if matches(other, key, roles) and @written(deferral.parent_depth, other) is :watcher(_) {
      start.has_among(found, other)
    }
  } by {
    prove start.has(other) and every row: Row {
      if start.is_row_of(row, other) { start.is_match(row, roles, key) }
    }
  }

  for at, row in found {
    invariant @is_after_writing(old self, tables, old tables)
    invariant every other: Key {
      if start.has_among(found[..at], other) { not @is_in_family(other) }
    }

    @write_family(edit tables, deferral, tables[table].slot(row, deferral.hub_role))
  }

  @found = found
}

fn Pool.write_rows(edit self, edit tables: [Combinations], deferral: Deferral, hub: Slot) {
  proved require @is_ready(tables) and @program.deferral == deferral
  claim @is_after_writing(old self, tables, old tables)
  claim every slot: Slot { not @deferred.has_child(hub, slot) }

  table = @parent_level().table
  spec start = tables[table]
  proof level.states_are_in_rows(@parent_level(), start)
  var parents = List<Row>()
  @parent_level().find_with(tables[table], deferral.hub_role, hub, edit parents)
  newcomers = @deferred.remove_family(hub)
  @deferred.note_all_written(newcomers)
  spec emptied = self
  for at, row in parents {
    invariant @is_after_writing_some(emptied, tables, old tables, key => {
      if start.has_among(parents[..at], key) { (old self).child_state(key) } else { none }
    })

    prove every key: Key {
      start.has_among(parents[..at + 1], key)
        == (start.has_among(parents[..at], key) or start.is_row_of(row, key))
    }

    prove every key: Key {
      if start.is_row_of(row, key) {
        (old self).child_state(key)
          == if newcomers.has(key[deferral.parent_depth]) {
            (old self).children_of(deferral, row)
          } else {
            none
          }
      }
    }

    prove @children_of(deferral, row) == (old self).children_of(deferral, row)
    state = @state_of_children(deferral, row) else continue
    parent = tables[table].key(row)
    prove every key: Key {
      start.is_row_of(row, key) == agree(key, parent, deferral.parent_depth)
    }

    proof if (old self).written(deferral.parent_depth, parent) is :watcher(own) {
      step_is_planned(old self, deferral.trigger, deferral.parent_depth, parent, own)
    }

    @write_children(edit tables, parent, newcomers, state)
  }

  prove every key: Key {
    if (old self).child_state(key) is not none {
      start.has_among(parents, key) == (key[deferral.hub_role] == hub)
    }
  } by {
    prove (old self).written(deferral.parent_depth, key) is :watcher(_) and start.has(key)
    prove every row: Row {
      if start.is_row_of(row, key) { parents.has(row) == (key[deferral.hub_role] == hub) }
    }
  }

  prove every key: Key {
    @child_state(key)
      == if key[deferral.hub_role] == hub { none } else { (old self).child_state(key) }
  }
}

fn Pool.write_children(
  edit self,
  edit tables: [Combinations],
  parent: Key,
  newcomers: [Slot],
  state: State,
) {
  spec last = (old @program).role_count - 1
  proved require @fits(tables)
    and @program.deferral is not none
    and @program.can_be(last + 1, state)
  proved require every newcomer in newcomers { @deferred.written.has(newcomer) }
  claim @is_after_writing_some(old self, tables, old tables, key => {
    if agree(key, parent, last) and newcomers.has(key[last]) { state } else { none }
  })

  last_role = @levels.size
  for at, newcomer in newcomers {
    invariant @is_after_writing_some(old self, tables, old tables, key => {
      if agree(key, parent, last) and newcomers[..at].has(key[last]) { state } else { none }
    })

    var child = parent
    child[last_role] = newcomer
    edit level = @level(last_role + 1)
    _ = level.add_new(edit tables[level.table], child, state)
  }
}

// Ends each family that names a dead object. The suspects are the parents' level's, and it hasn't
// been swept yet.
fn Pool.sweep_deferred(
  edit self,
  edit tables: [Combinations],
  futures: Futures,
  deferral: Deferral,
  suspects: [Suspect],
  dead_slots: SparseSlots,
) {
  spec dead = dead_slots.slots
  proved require @is_ready(tables)
    and @program.deferral == deferral
    and futures.machine == @machine()
  proved require are_suspects(suspects, tables[@table_at(deferral.parent_depth)], dead)
  claim @has_grown_at_last(old self, tables, old tables) and @keeps_children_apart()
  claim @keeps_outlooks(old self, dead) and @has_living_children(dead)

  @end_suspects_families(edit tables, futures, deferral, suspects, dead_slots)
  spec settled = self
  @deferred.free_families(dead_slots)
  spec freed = self
  proof freeing_families_keeps_outlooks(settled, freed, deferral, dead)
  hubs = @deferred.hubs_with(dead_slots)
  spec grown = tables
  for at, hub in hubs {
    invariant @is_after_ending(freed, tables, grown, dead)
    invariant every done in hubs[..at], slot: Slot { not @deferred.has_child(done, slot) }

    @end_family(edit tables, futures, deferral, hub, dead_slots)
  }

  prove every key: Key {
    @child_state(key) is none
      or @child_state(key) == settled.child_state(key) and not dead.has(key[deferral.hub_role])
  }
}

// Ends each suspect's family, unless it has a dead hub and no future, nor have its parents. That's
// the usual case, and it's quicker to free those families all at once.
fn Pool.end_suspects_families(
  edit self,
  edit tables: [Combinations],
  futures: Futures,
  deferral: Deferral,
  suspects: [Suspect],
  dead_slots: SparseSlots,
) {
  spec dead = dead_slots.slots
  spec start = (old tables)[(old self).table_at(deferral.parent_depth)]
  proved require @is_ready(tables)
    and @program.deferral == deferral
    and futures.machine == @machine()
  proved require are_suspects(suspects, start, dead)
  claim @is_after_ending(old self, tables, old tables, dead)
  claim every key: Key { @is_settled(deferral, key, dead) }

  table = @parent_level().table
  proof level.states_are_in_rows(@parent_level(), start)
  for at, suspect in suspects {
    invariant @is_after_ending(old self, tables, old tables, dead)
    invariant every done in suspects[..at], key: Key {
      if start.is_row_of(done.row, key) and @is_in_family(key) {
        (old self).can_free_child(deferral, key, dead)
      }
    }

    prove @levels[@levels.size - 2].state_of(suspect.row)
      == (old @levels)[@levels.size - 2].state_of(suspect.row)
    state = @parent_level().state(suspect.row) else continue
    if not deferral.trigger.affects(state) { continue }

    // The children of a freed parent need no marks, since it leaves one if they could come back.
    can_free = rules.has_role(suspect.dead, deferral.hub_role)
      and not futures.has_future(state, suspect.dead)
      and not futures.has_future(deferral.trigger.steps[state].next, suspect.dead)
    if not can_free {
      hub = tables[table].slot(suspect.row, deferral.hub_role)
      @end_family(edit tables, futures, deferral, hub, dead_slots)
    }
  }

  prove every row: Row, key: Key {
    if start.is_row_of(row, key) { @is_settled(deferral, key, dead) }
  } by {
    prove start.names_any(row, dead)
      or every role in 0..deferral.parent_depth { not dead.has(key[role]) }
  }
}

// Frees the hub's family if none of its watchers has a future, and otherwise writes their rows.
fn Pool.end_family(
  edit self,
  edit tables: [Combinations],
  futures: Futures,
  deferral: Deferral,
  hub: Slot,
  dead_slots: SparseSlots,
) {
  spec dead = dead_slots.slots
  proved require @is_ready(tables)
    and @program.deferral == deferral
    and futures.machine == @machine()
  claim @is_after_ending(old self, tables, old tables, dead)
  claim every slot: Slot { not @deferred.has_child(hub, slot) }

  if not @deferred.has_family(hub) { return }
  var survivors = @deferred.newcomers_of(hub)
  is_small = survivors.size <= few_newcomers
  survivors.retain(newcomer => not dead_slots.has(newcomer))
  table = @parent_level().table
  if @parents_to_mark(tables[table], futures, deferral, hub, survivors, dead_slots) is some(parents)
      and (parents.is_empty() or not is_small) {
    @free_family(edit tables, deferral, hub, parents, survivors, proof_only(dead))
  } else {
    @write_rows(edit tables, deferral, hub)
    proof same_statuses_same_outlooks(old self, self, dead)
  }
}

// Returns none if one of the family's watchers has a future. Otherwise it lists the parents that
// could start a child again for one of the survivors, which are the newcomers that live. A parent's
// children differ only in their newcomers, so one look in each table settles them all.
fn Pool.parents_to_mark(
  self,
  table: Combinations,
  futures: Futures,
  deferral: Deferral,
  hub: Slot,
  survivors: [Slot],
  dead_slots: SparseSlots,
) -> List<Key>? {
  spec dead = dead_slots.slots
  proved require @level_fits(deferral.parent_depth, table)
    and @program.deferral == deferral
    and futures.machine == @machine()
  proved require every slot: Slot {
    survivors.has(slot) == (@deferred.has_child(hub, slot) and not dead.has(slot))
  }

  claim if result is some(parents) { @leaves_only_marks(deferral, hub, parents, survivors, dead) }

  proof level.states_are_in_rows(@parent_level(), table)
  last_role = deferral.parent_depth
  var rows = List<Row>(), parents = List<Key>()
  @parent_level().find_with(table, deferral.hub_role, hub, edit rows)
  for at, row in rows {
    invariant every key: Key {
      is_done = table.has_among(rows[..at], key) and @child_state(key) is not none
      is_pair_of(key, parents, survivors, last_role)
          == (is_done and @calls_for_mark(last_role + 1, key, dead))
        and if is_done and @child_state(key) is some(child) {
          not @has_future(last_role + 1, key, child, dead)
        }
    }

    state = @parent_level().state(row) else continue
    child = @state_of_children(deferral, row) else continue
    roles = table.roles_among(row, dead_slots)
    child_roles = if survivors.is_empty() { rules.with_role(roles, last_role) } else { roles }
    if futures.has_future(child, child_roles) { return none }
    needs_marks = not survivors.is_empty() and futures.has_restart(state, roles, last_role + 1)
    prove every key: Key {
      if table.is_row_of(row, key) and @child_state(key) is not none {
        not @has_future(last_role + 1, key, child, dead)
          and @calls_for_mark(last_role + 1, key, dead)
            == (needs_marks and survivors.has(key[last_role]))
      }
    } by {
      deaths_add_no_routes(@machine(), child, child_roles, roles_in(key, last_role + 1, dead))
      marks_go_by_parent(self, key, state, dead)
    }

    if needs_marks { parents.push(table.key(row)) }
  }

  parents
}

// Leaves a mark for each of the parents with each of the survivors.
fn Pool.free_family(
  edit self,
  edit tables: [Combinations],
  deferral: Deferral,
  hub: Slot,
  parents: [Key],
  survivors: [Slot],
  dead: ProofOnly<BitSet>,
) {
  proved require @is_ready(tables) and @program.deferral == deferral
  proved require @leaves_only_marks(deferral, hub, parents, survivors, dead)
  claim @is_after_ending(old self, tables, old tables, dead)
  claim every slot: Slot { not @deferred.has_child(hub, slot) }

  _ = @deferred.remove_family(hub)
  if not parents.is_empty() {
    @deferred.note_all_written(survivors)
    @level(deferral.parent_depth + 1).mark_family(parents, survivors)
  }

  proof freeing_family_keeps_outlooks(old self, self, deferral, hub, parents, survivors, dead)
}
