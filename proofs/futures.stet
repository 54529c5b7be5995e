// Why the table is exact, and what follows from having no future.
part of futures

// Whether the link leads back along a move, by an event that can still occur.
spec fn is_move(link: Link, triggers: [Trigger], dead: RoleSet) -> Bool {
  link.from != link.to and any trigger in triggers {
    (trigger.roles & dead) == 0 and trigger.steps.get(link.to)?.next == link.from
  }
}

// Whether a set of states has the goals, and each state that an event which can still occur leads
// into it from.
spec fn is_closed(states: [Bool], goals: [Bool], machine: Machine, dead: RoleSet) -> Bool {
  tracing.includes(states, goals) and every trigger in machine.triggers {
    every state, step in trigger.steps {
      if (trigger.roles & dead) == 0 and states.get(step.next) == true { states.get(state) == true }
    }
  }
}

spec fn is_least_closed(states: [Bool], goals: [Bool], machine: Machine, dead: RoleSet) -> Bool {
  is_closed(states, goals, machine, dead) and every other: [Bool] {
    if is_closed(other, goals, machine, dead) { tracing.includes(other, states) }
  }
}

spec fn are_violations(goals: [Bool], machine: Machine, dead: RoleSet) -> Bool {
  goals.size == machine.state_count and every state, is_goal in goals {
    is_goal == any trigger in machine.triggers {
      (trigger.roles & dead) == 0 and trigger.steps[state].is_violation
    }
  }
}

proof fn row_is_exact(machine: Machine, goals: [Bool], row: [Bool], dead: RoleSet) {
  require are_violations(goals, machine, dead), is_least_closed(row, goals, machine, dead)
  claim every state, has_future in row { has_future == can_violate(machine, state, dead) }

  // The states that have a future are a closed set, so they include the row's.
  with_future = range_list(0, machine.state_count).map(state => can_violate(machine, state, dead))
  prove every trigger in machine.triggers {
    every state, step in trigger.steps {
      if (trigger.roles & dead) == 0 and (step.is_violation or with_future[step.next]) {
        with_future[state]
      }
    }
  } by {
    no_future_lasts(machine, state, dead, trigger)
  }

  // That's what it means for them to be closed.
  prove is_closed(with_future, goals, machine, dead)

  // The row is closed too, so it misses none of them.
  prove every state in 0..row.size {
    every route: Route {
      if is_route_to_violation(machine, state, dead, route.events) { row[state] }
    }
  } by {
    no_route_is_missed(machine, goals, row, state, dead, route.events)
  }
}

// A closed set has every state that a route starts from.
proof fn no_route_is_missed(
  machine: Machine,
  goals: [Bool],
  row: [Bool],
  state: Size,
  dead: RoleSet,
  route: [Int],
) {
  require are_violations(goals, machine, dead),
    is_closed(row, goals, machine, dead),
    state < row.size
  claim if is_route_to_violation(machine, state, dead, route) { row[state] }

  if route.first() is some(event) and machine.triggers.get(event) is some(trigger) {
    no_route_is_missed(machine, goals, row, trigger.steps[state].next, dead, route[1..])
  }
}

proof fn follow(machine: Machine, state: Int, dead: RoleSet, route: Route) {
  require is_route_to_violation(machine, state, dead, route.events)
  claim can_violate(machine, state, dead)
}

pub proof fn same_roles(a: RoleSet, b: RoleSet) {
  claim if every role in 0..rules.max_roles { has_bit(a, role) == has_bit(b, role) } { a == b }
}

// An event that can still occur is no violation in a state with no future, and leads to another.
pub proof fn no_future_lasts(machine: Machine, state: Size, dead: RoleSet, trigger: Trigger) {
  require machine.triggers.has(trigger)
  require every role in 0..rules.max_roles {
    not (has_bit(trigger.roles, role) and has_bit(dead, role))
  }

  claim if trigger.steps.get(state) is some(step) and not can_violate(machine, state, dead) {
    not step.is_violation and not can_violate(machine, step.next, dead)
  }

  prove (trigger.roles & dead) == 0

  if machine.triggers.find(trigger) is some(event) and trigger.steps.get(state) is some(step) {
    if step.is_violation { follow(machine, state, dead, Route { events: [event] }) }
    prove every rest: Route {
      if is_route_to_violation(machine, step.next, dead, rest.events) {
        can_violate(machine, state, dead)
      }
    } by {
      follow(machine, state, dead, Route { events: [event] + rest.events })
    }
  }
}

pub proof fn deaths_add_no_routes(machine: Machine, state: State, dead: RoleSet, more: RoleSet) {
  require every role in 0..rules.max_roles {
    if has_bit(dead, role) { has_bit(more, role) }
  }

  claim if can_violate(machine, state, more) { can_violate(machine, state, dead) }

  prove every route: Route {
    if is_route_to_violation(machine, state, more, route.events) {
      is_route_to_violation(machine, state, dead, route.events)
    }
  } by {
    route_avoids_fewer(machine, state, dead, more, route.events)
  }
}

proof fn route_avoids_fewer(
  machine: Machine,
  state: Int,
  dead: RoleSet,
  more: RoleSet,
  route: [Int],
) {
  require (dead & ~more) == 0
  claim if is_route_to_violation(machine, state, more, route) {
    is_route_to_violation(machine, state, dead, route)
  }

  if route.first() is some(event)
      and machine.triggers.get(event) is some(trigger)
      and trigger.steps.get(state) is some(step) {
    route_avoids_fewer(machine, step.next, dead, more, route[1..])
  }
}
