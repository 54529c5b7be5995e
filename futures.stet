// The table that's prepared from each rule. It says whether a watcher can still reach a violation,
// given its state and the roles whose objects have died.
part proofs/futures

import ./rules { Depth, Machine, RoleSet, State, Trigger }

// There's a row for each set of dead roles, and a column for each state.
pub type Futures { rows: List<List<Bool>>, pub readonly machine: ProofOnly<Machine> }
  claim @rows.size == 1 << @machine.role_count
  claim every dead, row in @rows {
    row.size == @machine.state_count
      and every state, has_future in row { has_future == can_violate(@machine, state, u8(dead)) }
  }

pub fn Futures.new(machine: Machine) -> Futures {
  claim result.machine == machine

  // The table says yes exactly when some route to a violation involves no dead object.
  claim every dead: RoleSet {
    every state: State {
      if dead < 1 << machine.role_count and state < machine.state_count {
        result.has_future(state, dead) == can_violate(machine, state, dead)
      }
    }
  }

  rows = List.filled_by(1 << machine.role_count, dead => work_out_row(machine, u8(dead)))
  Futures { rows, machine: proof_only(machine) }
}

pub fn Futures.has_future(self, state: State, dead: RoleSet) -> Bool {
  claim result == can_violate(@machine, state, dead)

  @rows[dead][state]
}

// Spreads backward from the violations, along the events that can still occur.
fn work_out_row(machine: Machine, dead: RoleSet) -> List<Bool> {
  claim result.size == machine.state_count
  claim every state, has_future in result { has_future == can_violate(machine, state, dead) }

  var row = List.filled(machine.state_count, false)
  loop {
    decreases row.count(has_future => not has_future)

    var has_grown = false

    // Rules tend to list their states from first to last, so this order needs the fewest passes.
    for state in reverse 0..row.size {
      invariant has_grown or every done in state..row.size { is_settled(machine, row, done, dead) }

      if not row[state] and leads_on(machine, row, state, dead) {
        prove can_violate(machine, state, dead) by { a_route_exists(machine, row, state, dead) }
        row[state] = true
        has_grown = true
      }
    }

    if not has_grown {
      prove every state in 0..row.size {
        every route: Route {
          if is_route_to_violation(machine, state, dead, route.events) { row[state] }
        }
      } by {
        no_route_is_missed(machine, row, state, dead, route.events)
      }

      return row
    }
  }
}

// Whether an event that can still occur is a violation, or moves to a state that's set in the row.
fn leads_on(machine: Machine, row: [Bool], state: Size, dead: RoleSet) -> Bool {
  machine.triggers.any(trigger => {
    step = trigger.steps[state]
    (trigger.roles & dead) == 0 and (step.is_violation or row[step.next])
  })
}

// Each event is given by its trigger's position.
pub spec data Route { events: List<Int> }

pub spec fn can_violate(machine: Machine, state: Int, dead: RoleSet) -> Bool {
  opaque

  any route: Route { is_route_to_violation(machine, state, dead, route.events) }
}

// Whether the route gets from this state to a violation with no event that involves a dead role.
pub spec fn is_route_to_violation(
  machine: Machine,
  state: Int,
  dead: RoleSet,
  route: [Int],
) -> Bool {
  event = route.first() else return false
  trigger = machine.triggers.get(event) else return false
  step = trigger.steps.get(state) else return false
  (trigger.roles & dead) == 0
    and (step.is_violation or is_route_to_violation(machine, step.next, dead, route[1..]))
}
