// Why the table is exact, and what follows from having no future.
part of futures

// Whether another pass would leave this state as it is.
spec fn is_settled(machine: Machine, row: [Bool], state: Int, dead: RoleSet) -> Bool {
  row[state] or every trigger in machine.triggers {
    step = trigger.steps[state]
    (trigger.roles & dead) != 0 or not (step.is_violation or row[step.next])
  }
}

// Once a row has stopped growing, it has every state that a route starts from.
proof fn no_route_is_missed(
  machine: Machine,
  row: [Bool],
  state: Size,
  dead: RoleSet,
  route: [Int],
) {
  require row.size == machine.state_count, state < row.size
  require every other in 0..row.size { is_settled(machine, row, other, dead) }
  claim if is_route_to_violation(machine, state, dead, route) { row[state] }

  if route.first() is some(event) and machine.triggers.get(event) is some(trigger) {
    no_route_is_missed(machine, row, trigger.steps[state].next, dead, route[1..])
  }
}

// A state that's added to a row has a route: its event, followed by the next state's route.
proof fn a_route_exists(machine: Machine, row: [Bool], state: Size, dead: RoleSet) {
  require row.size == machine.state_count, state < row.size
  require every other, has_future in row {
    if has_future { can_violate(machine, other, dead) }
  }

  require not is_settled(machine, row, state, dead)
  claim can_violate(machine, state, dead)

  found = machine.triggers.find_where(trigger => {
    step = trigger.steps[state]
    (trigger.roles & dead) == 0 and (step.is_violation or row[step.next])
  })

  if found is some(event) {
    step = machine.triggers[event].steps[state]
    if step.is_violation {
      follow(machine, state, dead, Route { events: [event] })
    } else {
      prove every rest: Route {
        if is_route_to_violation(machine, step.next, dead, rest.events) {
          can_violate(machine, state, dead)
        }
      } by {
        follow(machine, state, dead, Route { events: [event] + rest.events })
      }
    }
  }
}

proof fn follow(machine: Machine, state: Int, dead: RoleSet, route: Route) {
  require is_route_to_violation(machine, state, dead, route.events)
  claim can_violate(machine, state, dead)
}

pub proof fn same_roles(a: RoleSet, b: RoleSet) {
  claim if every role in 0..rules.max_roles { has_bit(a, role) == has_bit(b, role) } { a == b }
}

// An event that can still occur is no violation in a state with no future, and leads to another.
pub proof fn no_future_lasts(machine: Machine, state: State, dead: RoleSet, trigger: Trigger) {
  require machine.triggers.has(trigger)
  require every role in 0..rules.max_roles {
    not (has_bit(trigger.roles, role) and has_bit(dead, role))
  }

  claim if trigger.steps.get(state) is some(step) and not can_violate(machine, state, dead) {
    not step.is_violation and not can_violate(machine, step.next, dead)
  }

  prove (trigger.roles & dead) == 0

  if machine.triggers.find(trigger) is some(event) and trigger.steps.get(state) is some(step) {
    if step.is_violation { follow(machine, state, dead, Route { events: [event] }) }
    prove every rest: Route {
      if is_route_to_violation(machine, step.next, dead, rest.events) {
        can_violate(machine, state, dead)
      }
    } by {
      follow(machine, state, dead, Route { events: [event] + rest.events })
    }
  }
}

pub proof fn deaths_add_no_routes(machine: Machine, state: State, dead: RoleSet, more: RoleSet) {
  require every role in 0..rules.max_roles {
    if has_bit(dead, role) { has_bit(more, role) }
  }

  claim if can_violate(machine, state, more) { can_violate(machine, state, dead) }

  prove every route: Route {
    if is_route_to_violation(machine, state, more, route.events) {
      is_route_to_violation(machine, state, dead, route.events)
    }
  } by {
    route_avoids_fewer(machine, state, dead, more, route.events)
  }
}

proof fn route_avoids_fewer(
  machine: Machine,
  state: Int,
  dead: RoleSet,
  more: RoleSet,
  route: [Int],
) {
  require (dead & ~more) == 0
  claim if is_route_to_violation(machine, state, more, route) {
    is_route_to_violation(machine, state, dead, route)
  }

  if route.first() is some(event)
      and machine.triggers.get(event) is some(trigger)
      and trigger.steps.get(state) is some(step) {
    route_avoids_fewer(machine, step.next, dead, more, route[1..])
  }
}
