// What events do to families: when a watcher's row can wait, and when it has to be written. See
// deferred.stet.
part of pool

// Returns true if the event is the one whose children are deferred, and it has deferred them.
inline fn Pool.defer(
  edit self,
  tables: [Combinations],
  program: Program,
  action: Action,
  key: Key,
) -> Bool {
  proved require @is_ready(tables) and identical(program, @program) and program.actions.has(action)
  claim @is_ready(tables)
  claim if result {
    @is_after_event(old self, action.trigger, key)
  } else {
    identical(self, old self)
  }

  deferral = program.deferral else return false
  action.preparation is :defer
    and @join_family(tables, program, key[deferral.hub_role], key[deferral.parent_depth])
}

// Writes the rows of the deferred watchers that the event could disturb.
inline fn Pool.prepare(
  edit self,
  edit tables: [Combinations],
  program: Program,
  action: Action,
  key: Key,
) {
  proved require @is_ready(tables) and identical(program, @program) and program.actions.has(action)
  claim @is_ready(tables) and have_grown(tables, old tables) and @has_statuses_of(old self)
  claim @is_clear_for(action.trigger, key) and @reports == old @reports

  deferral = program.deferral else return
  prove action.preparation.is_enough(action.trigger, deferral, program.situations)
  match action.preparation {
    :nothing => {}
    :write_family | :defer => @write_family(edit tables, deferral, key[deferral.hub_role])
    :write_families(roles) => @write_families(edit tables, deferral, roles, key)
  }
}

inline fn Pool.parent_level(self) -> read Level { @levels[@levels.size - 2] }

// The state of the children that the deferred event gives to this row's watcher, if it gives any.
inline fn Pool.state_of_children(self, deferral: Deferral, row: Row) -> State? {
  claim result == @children_of(deferral, row)

  state = try @parent_level().state(row)
  if deferral.trigger.affects(state) { deferral.trigger.steps[state].next } else { none }
}

// Defers the children that the event gives the hub's watchers. Returns false if it can't.
pub inline fn Pool.join_family(
  edit self,
  tables: [Combinations],
  program: Program,
  hub: Slot,
  newcomer: Slot,
) -> Bool {
  proved require @is_ready(tables) and identical(program, @program)
  claim @is_ready(tables) and @reports == old @reports and (result or identical(self, old self))
  claim every event: Key {
    if result
        and program.deferral is some(deferral)
        and event[deferral.hub_role] == hub
        and event[deferral.parent_depth] == newcomer {
      @is_after_event(old self, deferral.trigger, event)
    }
  } by {
    if result { joining_completes_event(old self, self, event) }
  }

  if not @deferred.is_new(newcomer) { return false }
  if @deferred.has_family(hub) {
    @deferred.join_family(hub, newcomer)
  } else {
    @start_family(
      tables,
      program.deferral else panic("only a deferral has families"),
      hub,
      newcomer,
    )
  }

  true
}

fn Pool.start_family(
  edit self,
  tables: [Combinations],
  deferral: Deferral,
  hub: Slot,
  newcomer: Slot,
) {
  proved require @fits(tables) and @program.deferral == deferral
  proved require every other: Slot { not @deferred.has_child(other, newcomer) }
  claim @is_after_joining(old self, deferral, hub, newcomer)

  table = tables[@parent_level().table]
  proof level.states_are_in_rows(@parent_level(), table)
  @levels[@levels.size - 2].find_with(table, deferral.hub_role, hub, edit @found)
  parent_count = @found.count(row => @state_of_children(deferral, row) is not none)

  // If any combination is due a child, then its parent's row has been counted.
  prove every key: Key {
    if key[deferral.hub_role] == hub
        and (old self).written(deferral.parent_depth, key) is :watcher(state)
        and deferral.trigger.acts_on(state) {
      parent_count > 0
    }
  } by {
    prove table.has(key) and every row: Row {
      if table.is_row_of(row, key) { @found.has(row) and @children_of(deferral, row) is not none }
    }
  }

  if parent_count > 0 { @deferred.start_family(hub, newcomer, u32(parent_count)) }
}

inline fn Pool.write_family(edit self, edit tables: [Combinations], deferral: Deferral, hub: Slot) {
  proved require @is_ready(tables) and @program.deferral == deferral
  claim @is_after_writing(old self, tables, old tables)
  claim every slot: Slot { not @deferred.has_child(hub, slot) }

  if @deferred.has_family(hub) { @write_rows(edit tables, deferral, hub) }
}

fn Pool.write_families(
  edit self,
  edit tables: [Combinations],
  deferral: Deferral,
  roles: RoleSet,
  key: Key,
) {
  proved require @is_ready(tables) and @program.deferral == deferral
  claim @is_after_writing(old self, tables, old tables)
  claim every other: Key {
    if matches(other, key, roles) and @written(deferral.parent_depth, other) is :watcher(_) {
      not @is_in_family(other)
    }
  }

  if not @deferred.may_have_families { return }
  table = @parent_level().table
  spec start = tables[table]
  proof level.states_are_in_rows(@parent_level(), start)
  var found = replace(edit @found, [])
  @parent_level().find_matches(edit tables[table], roles, key, edit found)
  prove every other: Key {
    if matches(other, key, roles) and @written(deferral.parent_depth, other) is :watcher(_) {
      start.has_among(found, other)
    }
  } by {
    prove start.has(other) and every row: Row {
      if start.is_row_of(row, other) { start.is_match(row, roles, key) }
    }
  }

  for at, row in found {
    invariant @is_after_writing(old self, tables, old tables)
    invariant every other: Key {
      if start.has_among(found[..at], other) { not @is_in_family(other) }
    }

    @write_family(edit tables, deferral, tables[table].slot(row, deferral.hub_role))
  }

  @found = found
}

fn Pool.write_rows(edit self, edit tables: [Combinations], deferral: Deferral, hub: Slot) {
  proved require @is_ready(tables) and @program.deferral == deferral
  claim @is_after_writing(old self, tables, old tables)
  claim every slot: Slot { not @deferred.has_child(hub, slot) }

  table = @parent_level().table
  spec start = tables[table]
  proof level.states_are_in_rows(@parent_level(), start)
  var parents = List<Row>()
  @parent_level().find_with(tables[table], deferral.hub_role, hub, edit parents)
  newcomers = @deferred.remove_family(hub)
  @deferred.note_all_written(newcomers)
  spec emptied = self
  for at, row in parents {
    invariant @is_after_writing_some(emptied, tables, old tables, key => {
      if start.has_among(parents[..at], key) { (old self).child_state(key) } else { none }
    })

    prove every key: Key {
      start.has_among(parents[..at + 1], key)
        == (start.has_among(parents[..at], key) or start.is_row_of(row, key))
    }

    prove every key: Key {
      if start.is_row_of(row, key) {
        (old self).child_state(key)
          == if newcomers.has(key[deferral.parent_depth]) {
            (old self).children_of(deferral, row)
          } else {
            none
          }
      }
    }

    prove @children_of(deferral, row) == (old self).children_of(deferral, row)
    state = @state_of_children(deferral, row) else continue
    parent = tables[table].key(row)
    prove every key: Key {
      start.is_row_of(row, key) == agree(key, parent, deferral.parent_depth)
    }

    proof if (old self).written(deferral.parent_depth, parent) is :watcher(own) {
      step_is_planned(old self, deferral.trigger, deferral.parent_depth, parent, own)
    }

    @write_children(edit tables, parent, newcomers, state)
  }

  prove every key: Key {
    if (old self).child_state(key) is not none {
      start.has_among(parents, key) == (key[deferral.hub_role] == hub)
    }
  } by {
    prove (old self).written(deferral.parent_depth, key) is :watcher(_) and start.has(key)
    prove every row: Row {
      if start.is_row_of(row, key) { parents.has(row) == (key[deferral.hub_role] == hub) }
    }
  }

  prove every key: Key {
    @child_state(key)
      == if key[deferral.hub_role] == hub { none } else { (old self).child_state(key) }
  }
}

fn Pool.write_children(
  edit self,
  edit tables: [Combinations],
  parent: Key,
  newcomers: [Slot],
  state: State,
) {
  spec last = (old @program).role_count - 1
  proved require @fits(tables)
    and @program.deferral is not none
    and @program.can_be(last + 1, state)
  proved require every newcomer in newcomers { @deferred.written.has(newcomer) }
  claim @is_after_writing_some(old self, tables, old tables, key => {
    if agree(key, parent, last) and newcomers.has(key[last]) { state } else { none }
  })

  last_role = @levels.size
  for at, newcomer in newcomers {
    invariant @is_after_writing_some(old self, tables, old tables, key => {
      if agree(key, parent, last) and newcomers[..at].has(key[last]) { state } else { none }
    })

    var child = parent
    child[last_role] = newcomer
    edit level = @level(last_role + 1)
    _ = level.add_new(edit tables[level.table], child, state)
  }
}
