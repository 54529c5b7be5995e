// The table that's prepared from each rule. It says whether a watcher can still reach a violation,
// given its state and the roles whose objects have died.
import ./rules { Depth, Machine, RoleSet, State, Trigger }

// There's a row for each set of dead roles, and a column for each state.
pub type Futures { rows: List<List<Bool>> }

pub fn Futures.new(machine: Machine) -> Futures {
  // The table says yes exactly when some route to a violation involves no dead object.
  claim every dead: RoleSet {
    every state: State {
      if dead < 1 << machine.role_count and state < machine.state_count {
        result.has_future(state, dead) == can_violate(machine, state, dead)
      }
    }
  }

  Futures { rows: List.filled_by(1 << machine.role_count, dead => work_out_row(machine, u8(dead))) }
}

pub fn Futures.has_future(self, state: State, dead: RoleSet) -> Bool { @rows[dead][state] }

// Spreads backward from the violations, along the events that can still occur.
fn work_out_row(machine: Machine, dead: RoleSet) -> List<Bool> {
  claim result.size == machine.state_count
  claim every state, has_future in result { has_future == can_violate(machine, state, dead) }

  var row = List.filled(machine.state_count, false)
  loop {
    decreases row.count(has_future => not has_future)

    var has_grown = false

    // Rules tend to list their states from first to last, so this order needs the fewest passes.
    for state in reverse 0..row.size {
      invariant has_grown or every done in state..row.size { is_settled(machine, row, done, dead) }

      if not row[state] and leads_on(machine, row, state, dead) {
        prove can_violate(machine, state, dead) by { a_route_exists(machine, row, state, dead) }
        row[state] = true
        has_grown = true
      }
    }

    if not has_grown {
      prove every state in 0..row.size {
        every route: Route {
          if is_route_to_violation(machine, state, dead, route.events) { row[state] }
        }
      } by {
        no_route_is_missed(machine, row, state, dead, route.events)
      }

      return row
    }
  }
}

// Whether an event that can still occur is a violation, or moves to a state that's set in the row.
fn leads_on(machine: Machine, row: [Bool], state: Size, dead: RoleSet) -> Bool {
  machine.triggers.any(trigger => {
    step = trigger.steps[state]
    (trigger.roles & dead) == 0 and (step.is_violation or row[step.next])
  })
}

// Each event is given by its trigger's position.
pub spec data Route { events: List<Int> }

pub spec fn can_violate(machine: Machine, state: Int, dead: RoleSet) -> Bool {
  any route: Route { is_route_to_violation(machine, state, dead, route.events) }
}

// Whether the route gets from this state to a violation with no event that involves a dead role.
pub spec fn is_route_to_violation(
  machine: Machine,
  state: Int,
  dead: RoleSet,
  route: [Int],
) -> Bool {
  event = route.first() else return false
  trigger = machine.triggers.get(event) else return false
  step = trigger.steps.get(state) else return false
  (trigger.roles & dead) == 0
    and (step.is_violation or is_route_to_violation(machine, step.next, dead, route[1..]))
}

// Whether another pass would leave this state as it is.
spec fn is_settled(machine: Machine, row: [Bool], state: Int, dead: RoleSet) -> Bool {
  row[state] or every trigger in machine.triggers {
    step = trigger.steps[state]
    (trigger.roles & dead) != 0 or not (step.is_violation or row[step.next])
  }
}

// Once a row has stopped growing, it has every state that a route starts from.
proof fn no_route_is_missed(
  machine: Machine,
  row: [Bool],
  state: Size,
  dead: RoleSet,
  route: [Int],
) {
  require row.size == machine.state_count, state < row.size
  require every other in 0..row.size { is_settled(machine, row, other, dead) }
  claim if is_route_to_violation(machine, state, dead, route) { row[state] }

  if route.first() is some(event) and machine.triggers.get(event) is some(trigger) {
    no_route_is_missed(machine, row, trigger.steps[state].next, dead, route[1..])
  }
}

// A state that's added to a row has a route: its event, followed by the next state's route.
proof fn a_route_exists(machine: Machine, row: [Bool], state: Size, dead: RoleSet) {
  require row.size == machine.state_count, state < row.size
  require every other, has_future in row {
    if has_future { can_violate(machine, other, dead) }
  }

  require not is_settled(machine, row, state, dead)
  claim can_violate(machine, state, dead)

  found = machine.triggers.find_where(trigger => {
    step = trigger.steps[state]
    (trigger.roles & dead) == 0 and (step.is_violation or row[step.next])
  })

  if found is some(event) {
    step = machine.triggers[event].steps[state]
    if step.is_violation {
      follow(machine, state, dead, Route { events: [event] })
    } else {
      prove every rest: Route {
        if is_route_to_violation(machine, step.next, dead, rest.events) {
          can_violate(machine, state, dead)
        }
      } by {
        follow(machine, state, dead, Route { events: [event] + rest.events })
      }
    }
  }
}

proof fn follow(machine: Machine, state: Int, dead: RoleSet, route: Route) {
  require is_route_to_violation(machine, state, dead, route.events)
  claim can_violate(machine, state, dead)
}
