// Why each shortcut does what its event's visits would.
part of pool

pub spec fn Pool.may_take(self, action: Action, shortcut: Shortcut) -> Bool {
  @program.actions.has(action) and @program.allows(action, shortcut) and @keeps_children_apart()
}

// Whether the object is marked, or has no watcher in a state that calls for the gate's alert.
pub spec fn Pool.is_quiet(self, gate: Gate, slot: Slot) -> Bool {
  if gate.depth == 1 { return @singles.status(slot) is :mark }
  @levels.get(gate.depth - 2) is some(level) and every key: Key {
    if key.get(gate.role) == slot and level.status(key) is :watcher(state) {
      not level.calls_for_alert(state, gate.role)
    }
  }
}

pub spec fn Pool.can_step(self, first: Slot, second: Slot) -> Bool {
  (every key: Key { @written(2, key) is not :mark }) and every slot: Slot {
    not @deferred.has_child(first, slot) and not @deferred.has_child(second, slot)
  }
}

pub spec fn Pool.pair_level_fits(self, table: Combinations) -> Bool {
  @levels.get(0) is some(level) and level.fits(table)
}

// An event that a gate skips would have done nothing.
pub proof fn shut_gate_skips_nothing(pool: Pool, action: Action, gate: Gate, event: Key) {
  require pool.may_take(action, :skip(gate)),
    event.get(gate.role) is some(slot) and pool.is_quiet(gate, slot)
  claim pool.is_after_event(pool, action.trigger, event)

  trigger = action.trigger
  prove action.depth == trigger.depth() and pool.machine().triggers.has(trigger)
  prove every depth in 0..=max_roles, key: Key {
    pool.step_due(trigger, event, depth, key) is none
  } by {
    due_step_has_a_source(pool, trigger, event, depth, key)
    from = nearest(pool.lineage(key), depth)
    if gate.depth > 1
        and pool.program.deferral is some(deferral)
        and pool.written(deferral.parent_depth, key) is :watcher(state) {
      prove pool.program.can_be(deferral.parent_depth, state)
      prove if pool.child_state(key) is some(child) and gate.depth == pool.program.role_count {
        not trigger.acts_on(child)
      }
    }

    prove pool.status(1, key) == pool.singles.status(key[0])
  }
}

pub proof fn start_is_planned(pool: Pool, action: Action, state: State) {
  require pool.program.actions.has(action), pool.program.always_starts(action.trigger, state)
  claim pool.root == rules.start_state
    and pool.program.can_be(action.depth, state)
    and action.depth == action.trigger.depth()
  claim pool.machine().triggers.has(action.trigger)
    and every role in 0..action.depth { has_bit(action.trigger.roles, role) }

  prove pool.written(0, terms.pair(0, 0)) == :watcher(pool.root)
}

// Whether the event's own combination, at the event's depth, is the only one that has changed.
spec fn Pool.is_after_own_step(
  self,
  before: Pool,
  action: Action,
  event: Key,
  status: Status,
) -> Bool {
  @is_shaped_like(before)
    and identical(@deferred, before.deferred)
    and @reports == before.reports
    and every depth in 0..=max_roles, key: Key {
      @written(depth, key)
        == if depth == action.depth and agree(key, event, depth) {
          status
        } else {
          before.written(depth, key)
        }
    }
}

proof fn single_start_is_a_visit(
  before: Pool,
  after: Pool,
  action: Action,
  state: State,
  event: Key,
) {
  require before.may_take(action, :start_single(state)), before.written(1, event) is not :watcher(_)
  require after.is_after_own_step(
    before,
    action,
    event,
    if before.written(1, event) is :mark { :mark } else { :watcher(state) },
  )
  claim after.is_after_event(before, action.trigger, event)

  start_is_planned(before, action, state)
  deep_watchers_are_spared(before, action, event)
  prove every key: Key {
    matches(key, event, action.trigger.roles) == agree(key, event, 1)
  }

  // The root's visit is the only one that would have done anything.
  prove after.is_after_visits(before, action.trigger, event, 0)
  visits_complete_event(before, before, after, action.trigger, event)
}

proof fn pair_step_is_a_visit(before: Pool, after: Pool, action: Action, start: State, event: Key) {
  require before.may_take(action, :step_pair(start)), before.can_step(event[0], event[1])

  step = if before.written(2, event) is :watcher(state) {
    action.trigger.steps.get(state)
  } else {
    Step { next: start }
  }

  require step is some(taken)
    and not taken.is_violation
    and after.is_after_own_step(before, action, event, :watcher(taken.next))

  claim after.is_after_event(before, action.trigger, event) and after.keeps_children_apart()

  start_is_planned(before, action, start)
  deep_watchers_are_spared(before, action, event)
  prove every key: Key {
    matches(key, event, action.trigger.roles) == agree(key, event, 2)
  }

  prove every key: Key { before.written(1, key) is :absent }

  prove after.is_after_visits(before, action.trigger, event, 0)
  visits_complete_event(before, before, after, action.trigger, event)
}

proof fn deep_watchers_are_spared(pool: Pool, action: Action, event: Key) {
  require pool.program.actions.has(action), pool.program.goes_no_deeper(action)
  claim every depth in action.depth + 1..=max_roles, key: Key {
    if pool.written(depth, key) is :watcher(state) { not action.trigger.acts_on(state) }
  }

  claim if pool.program.deferral is some(deferral) and action.depth < deferral.parent_depth {
    pool.is_clear_for(action.trigger, event)
  }

  prove every key: Key {
    if pool.child_state(key) is some(child) { pool.program.can_be(pool.program.role_count, child) }
  } by {
    child_is_planned(pool, key)
  }
}
