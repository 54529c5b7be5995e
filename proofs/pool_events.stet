// Why an event's visits, one depth at a time, add up to the step that each combination is due.
part of pool

spec fn Pool.can_visit(self, tables: [Combinations], action: Action) -> Bool {
  @fits(tables) and @program.actions.has(action)
}

spec fn Pool.has_nothing_under(self, from: Int, depth: Int, key: Key) -> Bool {
  every between in from + 1..=depth { @written(between, key) is :absent }
}

// The step that a combination is due from a written watcher at the depth `from`.
spec fn Pool.step_from(
  self,
  trigger: Trigger,
  event: Key,
  from: Int,
  depth: Int,
  key: Key,
) -> Step? {
  :watcher(state) = @written(from, key) else return none
  is_due = depth == max(from, trigger.depth())
    and matches(key, event, trigger.roles)
    and @has_nothing_under(from, depth, key)
  if is_due and trigger.acts_on(state) { trigger.steps[state] } else { none }
}

spec fn Pool.is_after_steps(self, before: Pool, step_of: fn(Int, Key) -> Step?) -> Bool {
  @deferred.has_children_of(before.deferred) and every depth in 0..=max_roles, key: Key {
    @written(depth, key) == stepped(before.written(depth, key), step_of(depth, key))
      and @times_reported(depth, key)
        == before.times_reported(depth, key) + violations_in(step_of(depth, key))
  }
}

// Whether some of the watchers at one depth have had the event.
spec fn Pool.is_after_visit(
  self,
  before: Pool,
  trigger: Trigger,
  event: Key,
  from: Int,
  is_done: fn(Key) -> Bool,
) -> Bool {
  @is_after_steps(before, (depth, key) => if is_done(key) {
    before.step_from(trigger, event, from, depth, key)
  } else {
    none
  })
}

// The depth of the written watcher or mark that stands for the combination.
spec fn Pool.nearest_written(self, depth: Int, key: Key) -> Int {
  opaque

  claim 0 <= result <= max(depth, 0)
    and @written(result, key) is not :absent
    and @has_nothing_under(result, depth, key)

  if depth <= 0 { return 0 }
  if @written(depth, key) is :absent { @nearest_written(depth - 1, key) } else { depth }
}

// Whether all of the watchers from some depth down have had the event.
spec fn Pool.is_after_visits(
  self,
  before: Pool,
  trigger: Trigger,
  event: Key,
  lowest: Int,
) -> Bool {
  @is_after_steps(before, (depth, key) => {
    from = before.nearest_written(depth, key)
    if from >= lowest { before.step_from(trigger, event, from, depth, key) } else { none }
  })
}

proof fn step_is_planned(pool: Pool, trigger: Trigger, depth: Depth, key: Key, state: State) {
  require pool.machine().triggers.has(trigger),
    pool.written(depth, key) == :watcher(state),
    trigger.acts_on(state)
  claim pool.program.can_be(max(depth, trigger.depth()), trigger.steps[state].next)
  claim every role in depth..trigger.depth() { has_bit(trigger.roles, role) }
}

proof fn child_is_planned(pool: Pool, key: Key) {
  claim if pool.child_state(key) is some(child) {
    pool.program.can_be(pool.program.role_count, child)
  }

  if pool.program.deferral is some(deferral)
      and pool.written(deferral.parent_depth, key) is :watcher(state)
      and deferral.trigger.acts_on(state) {
    step_is_planned(pool, deferral.trigger, deferral.parent_depth, key, state)
  }
}

// A visit that only goes to the watchers on alert misses none that the event affects.
proof fn affected_rows_are_found(
  pool: Pool,
  table: Combinations,
  action: Action,
  visit: Visit,
  event: Key,
  found: [Row],
  key: Key,
) {
  require pool.program.actions.has(action),
    action.visits.has(visit),
    pool.level_fits(visit.depth, table)

  own = pool.levels[visit.depth - 2]

  require own.has_found(table, visit, event, found), matches(key, event, action.trigger.roles)
  require own.status(key) is :watcher(state) and action.trigger.acts_on(state)

  claim table.has_among(found, key)

  level.states_are_in_rows(own, table)
  prove visit.is_of(action.trigger)
  if own.status(key) is :watcher(state) and visit.alerted_role is some(role) {
    prove action.is_alerted_by(pool.program.entries[visit.depth][state].alerts, visit.depth, state)
    prove own.calls_for_alert(state, role)
  }

  prove every row: Row {
    if table.is_row_of(row, key) { table.is_match(row, visit.roles, event) and found.has(row) }
  }
}

// A visit needn't go to the watchers that its event doesn't match or doesn't affect.
proof fn visit_is_complete(
  before: Pool,
  listed: Pool,
  after: Pool,
  trigger: Trigger,
  event: Key,
  from: Depth,
  is_done: fn(Key) -> Bool,
) {
  require listed.is_written_like(before),
    after.is_after_visit(listed, trigger, event, from, is_done)
  require every key: Key {
    if matches(key, event, trigger.roles)
        and before.written(from, key) is :watcher(state)
        and trigger.acts_on(state) {
      is_done(key)
    }
  }

  claim after.is_after_visit(before, trigger, event, from, _ => true)

  prove every depth in 0..=max_roles, key: Key {
    before.step_from(trigger, event, from, depth, key)
      == if is_done(key) { listed.step_from(trigger, event, from, depth, key) } else { none }
  }
}

proof fn one_more_row(
  start: Pool,
  before: Pool,
  after: Pool,
  trigger: Trigger,
  event: Key,
  from: Depth,
  table: Combinations,
  rows: [Row],
  at: Int,
) {
  require 0 <= at < rows.size, terms.is_distinct(rows)

  row = rows[at]

  require before.is_after_visit(
    start,
    trigger,
    event,
    from,
    key => table.has_among(rows[..at], key),
  )
  require after.is_after_visit(before, trigger, event, from, key => table.is_row_of(row, key))

  claim after.is_after_visit(
    start,
    trigger,
    event,
    from,
    key => table.has_among(rows[..at + 1], key),
  )

  prove every key: Key {
    table.has_among(rows[..at + 1], key)
      == (table.has_among(rows[..at], key) or table.is_row_of(row, key))
  }

  prove every key: Key {
    not (table.has_among(rows[..at], key) and table.is_row_of(row, key))
  }

  prove every depth in 0..=max_roles, key: Key {
    if table.is_row_of(row, key) {
      before.step_from(trigger, event, from, depth, key)
        == start.step_from(trigger, event, from, depth, key)
    }
  } by {
    prove every any_depth in 0..=max_roles {
      before.written(any_depth, key) == start.written(any_depth, key)
    }
  }
}

proof fn one_more_single(
  start: Pool,
  before: Pool,
  after: Pool,
  trigger: Trigger,
  event: Key,
  slots: [Slot],
  at: Int,
) {
  require 0 <= at < slots.size, terms.is_distinct(slots)
  require before.is_after_visit(start, trigger, event, 1, key => slots[..at].has(key[0]))
  require after.is_after_visit(before, trigger, event, 1, key => key[0] == slots[at])
  claim after.is_after_visit(start, trigger, event, 1, key => slots[..at + 1].has(key[0]))

  // The earlier visits have left this object's watchers as they were.
  prove not slots[..at].has(slots[at])
  prove every depth in 0..=max_roles, key: Key {
    if key[0] == slots[at] {
      before.step_from(trigger, event, 1, depth, key)
        == start.step_from(trigger, event, 1, depth, key)
    }
  } by {
    prove every any_depth in 0..=max_roles {
      before.written(any_depth, key) == start.written(any_depth, key)
    }
  }
}

proof fn root_step_goes_to_child(pool: Pool, trigger: Trigger, event: Key) {
  require trigger.acts_on(pool.root),
    every role in 0..trigger.depth() { has_bit(trigger.roles, role) }
  claim every depth in 0..=max_roles, key: Key {
    pool.step_from(trigger, event, 0, depth, key)
      == if depth == trigger.depth()
          and agree(key, event, depth)
          and pool.has_nothing_under(0, depth, key) {
            trigger.steps[pool.root]
          } else {
            none
          }
  }
}

proof fn root_split_is_a_visit(before: Pool, after: Pool, trigger: Trigger, event: Key) {
  require trigger.acts_on(before.root),
    every role in 0..trigger.depth() { has_bit(trigger.roles, role) }
  require trigger.depth() > 1, before.written(1, event) is :absent
  require after.is_after_steps(before, (at, key) => {
    if at == trigger.depth()
        and agree(key, event, trigger.depth())
        and before.has_nothing_under(1, trigger.depth(), key) {
      trigger.steps[before.root]
    } else {
      none
    }
  })

  claim after.is_after_visit(before, trigger, event, 0, _ => true)

  root_step_goes_to_child(before, trigger, event)

  // The child's first object has no watcher or mark of its own.
  prove every key: Key {
    if agree(key, event, trigger.depth()) {
      before.has_nothing_under(0, trigger.depth(), key)
        == before.has_nothing_under(1, trigger.depth(), key)
    }
  }
}

// The combinations that an event moves, of those that a parent stands for, begin as its child does.
proof fn child_is_matched(trigger: Trigger, event: Key, child: Key, from: Depth) {
  require every role in from..trigger.depth() { has_bit(trigger.roles, role) }
  require matches(child, event, trigger.roles)
  claim every key: Key {
    agree(key, child, max(from, trigger.depth()))
      == (agree(key, child, from) and matches(key, event, trigger.roles))
  }
}

// No watcher is affected at a depth that has no visit.
proof fn nothing_between_visits(
  start: Pool,
  pool: Pool,
  action: Action,
  event: Key,
  at: Int,
  lowest: Int,
  next: Int,
) {
  require start.program.actions.has(action), 0 <= at <= action.visits.size
  require lowest == if at == 0 { max_roles + 1 } else { action.visits[at - 1].depth }
  require next == if at == action.visits.size { 0 } else { action.visits[at].depth + 1 }
  require pool.is_after_visits(start, action.trigger, event, lowest)
  claim pool.is_after_visits(start, action.trigger, event, next)

  prove action.misses_no_watcher(start.machine(), start.program.situations)
  prove next <= lowest and every visit in action.visits { not (next <= visit.depth < lowest) }
  prove every depth in next..lowest, key: Key {
    if start.written(depth, key) is :watcher(state) { not action.trigger.acts_on(state) }
  }
}

proof fn one_more_visit(
  start: Pool,
  before: Pool,
  after: Pool,
  trigger: Trigger,
  event: Key,
  from: Depth,
) {
  require before.is_after_visits(start, trigger, event, from + 1)
  require after.is_after_visit(before, trigger, event, from, _ => true)
  claim after.is_after_visits(start, trigger, event, from)

  // The deeper visits have left this one's watchers, and those that could split off, as they were.
  prove every depth in 0..=max_roles, key: Key {
    before.step_from(trigger, event, from, depth, key)
      == if start.nearest_written(depth, key) == from {
        start.step_from(trigger, event, from, depth, key)
      } else {
        none
      }
  } by {
    prove before.written(from, key) == start.written(from, key)
    at = start.nearest_written(depth, key)
    if at > from {
      // A deeper watcher or mark still stands for the combination.
      prove before.written(at, key) is not :absent
    } else {
      prove every between in 0..=depth {
        before.written(between, key) == start.written(between, key)
      }
    }
  }
}

// Whether the event leaves alone each family that has its objects, and that family's parents.
spec fn Pool.is_clear_for(self, trigger: Trigger, event: Key) -> Bool {
  every key: Key {
    if @program.deferral is some(deferral)
        and @is_in_family(key)
        and matches(key, event, trigger.roles) {
      if @written(deferral.parent_depth, key) is :watcher(state) {
        not trigger.acts_on(state)
          and if @child_state(key) is some(child) { not trigger.acts_on(child) }
      } else {
        program.adds_no_parent(trigger, deferral, @program.situations)
      }
    }
  }
}

// A written watcher's step is the one that's due, unless a deferred one stands in between.
proof fn written_step_is_due(pool: Pool, trigger: Trigger, event: Key, depth: Depth, key: Key) {
  require pool.machine().triggers.has(trigger),
    pool.keeps_children_apart(),
    pool.is_clear_for(trigger, event)
  claim pool.step_due(trigger, event, depth, key)
    == pool.step_from(trigger, event, pool.nearest_written(depth, key), depth, key)

  from = pool.nearest_written(depth, key)
  if depth >= pool.program.role_count and pool.child_state(key) is not none {
    prove pool.lineage(key)[pool.program.role_count] is :watcher(_)
    prove nearest(pool.lineage(key), depth) == pool.program.role_count
    prove from == pool.program.role_count - 1
  } else {
    prove pool.lineage(key)[from] == pool.written(from, key)
    prove nearest(pool.lineage(key), depth) == from
    if pool.written(from, key) is :watcher(state) {
      prove pool.machine().skips_no_role(from, state)
    }
  }
}

proof fn visits_complete_event(
  start: Pool,
  prepared: Pool,
  after: Pool,
  trigger: Trigger,
  event: Key,
) {
  require prepared.has_statuses_of(start),
    prepared.reports == start.reports,
    after.is_shaped_like(prepared)
  require start.machine().triggers.has(trigger),
    prepared.keeps_children_apart(),
    prepared.is_clear_for(trigger, event)
  require after.is_after_visits(prepared, trigger, event, 0)
  claim after.is_after_event(start, trigger, event) and after.keeps_children_apart()

  prove every key: Key {
    after.child_state(key) == prepared.child_state(key)
      and (after.child_state(key) is none
        or after.written(start.program.role_count, key) is :absent)
  } by {
    families_are_spared(prepared, after, trigger, event, key)
  }

  prove every depth in 0..=max_roles, key: Key {
    step = start.step_due(trigger, event, depth, key)
    after.status(depth, key) == stepped(start.status(depth, key), step)
      and after.times_reported(depth, key) == start.times_reported(depth, key) + violations_in(step)
  } by {
    prove prepared.lineage(key) == start.lineage(key)
    written_step_is_due(prepared, trigger, event, depth, key)
    prove after.child_state(key) == prepared.child_state(key)
    prove after.written(depth, key)
      == stepped(prepared.written(depth, key), start.step_due(trigger, event, depth, key))
  }
}

proof fn families_are_spared(before: Pool, after: Pool, trigger: Trigger, event: Key, key: Key) {
  require after.is_shaped_like(before),
    before.keeps_children_apart(),
    before.is_clear_for(trigger, event)
  require after.is_after_visits(before, trigger, event, 0)
  claim after.child_state(key) == before.child_state(key)
  claim after.child_state(key) is none or after.written(before.program.role_count, key) is :absent

  if before.program.deferral is some(deferral) and before.is_in_family(key) {
    depth = deferral.parent_depth
    prove before.step_from(trigger, event, before.nearest_written(depth, key), depth, key) is none
    prove after.written(depth, key) == before.written(depth, key)
    if before.child_state(key) is not none { prove before.nearest_written(depth + 1, key) == depth }
  }
}

// An event that's due no step needn't be applied.

// A step comes from the nearest watcher, whose situation the program was planned for.
proof fn due_step_has_a_source(pool: Pool, trigger: Trigger, event: Key, depth: Depth, key: Key) {
  require pool.machine().triggers.has(trigger)

  from = nearest(pool.lineage(key), depth)
  claim pool.status(from, key) is not :absent
    and every between in from + 1..=depth { pool.status(between, key) is :absent }
  claim if pool.status(from, key) is :watcher(state) { pool.program.can_be(from, state) }
  claim pool.step_due(trigger, event, depth, key)
    == if matches(key, event, trigger.roles)
        and depth == max(from, trigger.depth())
        and pool.status(from, key) is :watcher(state)
        and trigger.acts_on(state) {
          trigger.steps[state]
        } else {
          none
        }

  if pool.status(from, key) is :watcher(state) { child_is_planned(pool, key) }
}

// A combination that takes a step has only its watcher's objects and the event's.
pub proof fn Pool.step_has_known_objects(
  self,
  trigger: Trigger,
  event: Key,
  depth: Depth,
  key: Key,
  is_unknown: fn(Slot) -> Bool,
) {
  require @machine().triggers.has(trigger), @names_none_of(is_unknown)
  require every role in 0..max_roles {
    not (has_bit(trigger.roles, role) and is_unknown(event[role]))
  }

  claim @step_due(trigger, event, depth, key) is none
    or every role in 0..depth { not is_unknown(key[role]) }
}

pub proof fn Pool.event_moves_run(
  self,
  after: Pool,
  trigger: Trigger,
  event: Key,
  depth: Depth,
  key: Key,
) {
  require after.has_taken(self, trigger, event)

  applies = trigger.depth() <= depth and matches(key, event, trigger.roles)
  claim run_of(after.lineage(key), depth)
    == if applies and run_of(@lineage(key), depth) is some(run) {
      run.after(trigger)
    } else {
      run_of(@lineage(key), depth)
    }

  prove every at in 0..=depth {
    after.lineage(key)[at]
      == if applies { lineage.status_after(@lineage(key), trigger, at) } else { @lineage(key)[at] }
  }

  if applies {
    lineage.events_move_runs(@lineage(key), after.lineage(key), trigger, depth)
  }
}
