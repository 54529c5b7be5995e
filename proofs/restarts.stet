// What it means that a freed watcher could be started again, and what follows if it can't be.
part of futures

// Whether events that can still occur lead from this state to one that restarts a watcher. Such
// states are the smallest set that has all the restarts.
pub spec fn can_restart(machine: Machine, state: Int, dead: RoleSet, depth: Int) -> Bool {
  opaque

  every states: [Bool] {
    if has_all_restarts(states, machine, dead, depth) { states.get(state) == true }
  }
}

// Whether the event splits a watcher off at this depth or deeper, which is or could be reported.
pub spec fn restarts_now(
  machine: Machine,
  state: Int,
  dead: RoleSet,
  depth: Int,
  trigger: Trigger,
) -> Bool {
  trigger.depth() >= depth
    and trigger.steps.get(state) is some(step)
    and (step.is_violation or step.next != state and can_violate(machine, step.next, dead))
}

// Whether a set has each state in which an event that can still occur restarts a watcher, or leads
// into the set.
spec fn has_all_restarts(states: [Bool], machine: Machine, dead: RoleSet, depth: Int) -> Bool {
  states.size == machine.state_count and every trigger in machine.triggers {
    every state, step in trigger.steps {
      if (trigger.roles & dead) == 0
          and (restarts_now(machine, state, dead, depth, trigger) or states[step.next]) {
        states[state]
      }
    }
  }
}

spec fn are_restarts(table: [List<Bool>], machine: Machine, depth: Int) -> Bool {
  every dead, row in table {
    dead < 256
      and row.size == machine.state_count
      and every state, is_set in row { is_set == can_restart(machine, state, u8(dead), depth) }
  }
}

proof fn restarts_are_exact(
  machine: Machine,
  goals: [Bool],
  row: [Bool],
  dead: RoleSet,
  depth: Int,
) {
  require goals.size == machine.state_count, is_least_closed(row, goals, machine, dead)
  require every state, is_goal in goals {
    is_goal == any trigger in machine.triggers {
      (trigger.roles & dead) == 0 and restarts_now(machine, state, dead, depth, trigger)
    }
  }

  claim every state, is_set in row { is_set == can_restart(machine, state, dead, depth) }
}

// If a state can't restart a watcher, no event that can still occur does, or leads to one that can.
pub proof fn no_restart_lasts(
  machine: Machine,
  state: Size,
  dead: RoleSet,
  depth: Int,
  trigger: Trigger,
) {
  require machine.triggers.has(trigger)
  require every role in 0..rules.max_roles {
    not (has_bit(trigger.roles, role) and has_bit(dead, role))
  }

  claim if trigger.steps.get(state) is some(step) and not can_restart(machine, state, dead, depth) {
    not restarts_now(machine, state, dead, depth, trigger)
      and not can_restart(machine, step.next, dead, depth)
  }
}

pub proof fn restarts_need_a_future(machine: Machine, state: Int, dead: RoleSet, depth: Int) {
  claim if can_restart(machine, state, dead, depth) { can_violate(machine, state, dead) }

  // The states that have a future include every restart.
  with_future = range_list(0, machine.state_count).map(each => can_violate(machine, each, dead))
  prove every trigger in machine.triggers {
    every from, step in trigger.steps {
      if (trigger.roles & dead) == 0 and (step.is_violation or with_future[step.next]) {
        with_future[from]
      }
    }
  } by {
    no_future_lasts(machine, from, dead, trigger)
  }

  // So every state that can restart is among those with a future.
  prove has_all_restarts(with_future, machine, dead, depth)
}

// Neither more deaths nor a greater depth makes a restart possible.
pub proof fn restarts_narrow(
  machine: Machine,
  state: Int,
  dead: RoleSet,
  depth: Int,
  more: RoleSet,
  deeper: Int,
) {
  require depth <= deeper,
    every role in 0..rules.max_roles {
      if has_bit(dead, role) { has_bit(more, role) }
    }

  claim if can_restart(machine, state, more, deeper) { can_restart(machine, state, dead, depth) }

  prove every next: State {
    if can_violate(machine, next, more) { can_violate(machine, next, dead) }
  } by {
    deaths_add_no_routes(machine, next, dead, more)
  }
}
