// Decides when a watcher's row can wait, and when it has to be written. See deferred.stet.
part of pool

// Writes the rows of the deferred watchers that the event could disturb. Returns true if it has
// deferred the event's own children instead.
inline fn Pool.prepare(
  edit self,
  edit tables: [Combinations],
  program: Program,
  action: Action,
  key: Key,
) -> Bool {
  deferral = program.deferral else return false
  hub = key[deferral.hub_role]
  match action.preparation {
    :nothing => {}
    :write_family => @write_family(edit tables, deferral, hub)
    :write_families(roles) => @write_families(edit tables, deferral, roles, key)
    :defer => {
      if @join_family(tables, program, hub, key[action.depth - 1]) { return true }
      @write_family(edit tables, deferral, hub)
    }
  }

  false
}

inline fn Pool.parent_level(self) -> read Level { @levels[@levels.size - 2] }

// Visits each of the hub's watchers that the deferred event affects, with its child's state.
inline fn Pool.each_parent(
  self,
  tables: [Combinations],
  deferral: Deferral,
  hub: Slot,
  visit: fn(Row, State),
) {
  level = @parent_level()
  tables[level.table].each_with(deferral.hub_role, hub, row => {
    if level.state(row) is some(state) and deferral.trigger.affects(state) {
      visit(row, deferral.trigger.steps[state].next)
    }
  })
}

// Defers the children that the event gives the hub's watchers. Returns false if it can't.
pub inline fn Pool.join_family(
  edit self,
  tables: [Combinations],
  program: Program,
  hub: Slot,
  newcomer: Slot,
) -> Bool {
  if not @deferred.is_new(newcomer) { return false }
  if @deferred.has_family(hub) {
    @deferred.join_family(hub, newcomer)
  } else {
    @start_family(
      tables,
      program.deferral else panic("only a deferral has families"),
      hub,
      newcomer,
    )
  }

  true
}

fn Pool.start_family(
  edit self,
  tables: [Combinations],
  deferral: Deferral,
  hub: Slot,
  newcomer: Slot,
) {
  var parent_count: u32 = 0
  @each_parent(tables, deferral, hub, (_, _) => { parent_count += 1 })
  if parent_count > 0 { @deferred.start_family(hub, newcomer, parent_count) }
}

inline fn Pool.write_family(edit self, edit tables: [Combinations], deferral: Deferral, hub: Slot) {
  if @deferred.has_family(hub) { @write_rows(edit tables, deferral, hub) }
}

fn Pool.write_families(
  edit self,
  edit tables: [Combinations],
  deferral: Deferral,
  roles: RoleSet,
  key: Key,
) {
  if not @deferred.may_have_families { return }
  table = @parent_level().table
  tables[table].find_matches(roles, key, edit @found)
  for at in 0..@found.size {
    @write_family(edit tables, deferral, tables[table].slot(@found[at], deferral.hub_role))
  }
}

fn Pool.write_rows(edit self, edit tables: [Combinations], deferral: Deferral, hub: Slot) {
  var parents = List<(Key, State)>()
  @each_parent(tables, deferral, hub, (row, state) => {
    parents.push((tables[@parent_level().table].key(row), state))
  })

  newcomers = @deferred.remove_family(hub)
  last_role = @levels.size
  edit level = @level(last_role + 1)
  edit table = tables[level.table]
  for (parent, state) in parents {
    var child = copy parent
    for newcomer in newcomers {
      child[last_role] = newcomer
      row = table.find_or_add(child)
      level.add(table, row, state)
    }
  }
}

// Frees each family that has a dead hub and no future, and writes the rows of the others that name
// a dead object. The suspects are the parents' level's, and it hasn't been swept yet.
pub fn Pool.sweep_deferred(
  edit self,
  edit tables: [Combinations],
  program: Program,
  suspects: [Suspect],
  dead_slots: SparseSlots,
) {
  deferral = program.deferral else return
  (table, futures) = (@parent_level().table, program.futures)
  for suspect in suspects {
    state = @parent_level().state(suspect.row) else continue
    step = deferral.trigger.steps[state]
    if step.next == state { continue }

    // The children of a freed parent need no marks, since it leaves one if they could come back.
    can_free = rules.has_role(suspect.dead, deferral.hub_role)
      and not futures.has_future(state, suspect.dead)
      and not futures.has_future(step.next, suspect.dead)
    if not can_free {
      @write_family(edit tables, deferral, tables[table].slot(suspect.row, deferral.hub_role))
    }
  }

  @deferred.free_families(dead_slots)
  for hub in @deferred.hubs_with(dead_slots) { @write_rows(edit tables, deferral, hub) }
  @deferred.forget(dead_slots.slots)
}
