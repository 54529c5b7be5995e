// The tables that are prepared from each rule. They say whether a watcher can still reach a
// violation, and whether one that splits off from it can, given its state and its dead roles.
part proofs/futures, proofs/restarts

import ./rules { Depth, Machine, RoleSet, State, Trigger }
import ./tracing { Link }

// There's a row for each set of dead roles, and a column for each state.
pub type Futures {
  rows: List<List<Bool>>,
  // There's a table for each depth from 1. A watcher above that depth can't have its last role.
  restarts: List<List<List<Bool>>>,
  pub readonly machine: ProofOnly<Machine>,
}
  claim @rows.size == 1 << @machine.role_count
  claim every dead, row in @rows {
    row.size == @machine.state_count
      and every state, has_future in row { has_future == can_violate(@machine, state, u8(dead)) }
  }
  claim every last_role, table in @restarts { are_restarts(table, @machine, last_role + 1) }

pub fn Futures.new(machine: Machine) -> Futures {
  claim result.machine == machine

  // The table says yes exactly when some route to a violation involves no dead object.
  claim every dead: RoleSet {
    every state: State {
      if dead < 1 << machine.role_count and state < machine.state_count {
        result.has_future(state, dead) == can_violate(machine, state, dead)
      }
    }
  }

  rows = List.filled_by(1 << machine.role_count, dead => work_out_row(machine, u8(dead)))
  restarts = List.filled_by(max(machine.role_count, 1), last_role => {
    List.filled_by(
      1 << last_role,
      dead => work_out_restarts(machine, u8(dead), last_role + 1, rows[dead]),
    )
  })

  Futures { rows, restarts, machine: proof_only(machine) }
}

pub fn Futures.has_future(self, state: State, dead: RoleSet) -> Bool {
  claim result == can_violate(@machine, state, dead)

  @rows[dead][state]
}

// Whether a watcher above this depth can split one off, at the depth or deeper, that's reported.
pub fn Futures.has_restart(self, state: State, dead: RoleSet, depth: Depth) -> Bool {
  claim result == can_restart(@machine, state, dead, depth)

  @restarts[depth - 1][dead][state]
}

fn work_out_row(machine: Machine, dead: RoleSet) -> List<Bool> {
  claim result.size == machine.state_count
  claim every state, has_future in result { has_future == can_violate(machine, state, dead) }

  goals = List.filled_by(machine.state_count, state => {
    machine.triggers.any(
      trigger => (trigger.roles & dead) == 0 and trigger.steps[state].is_violation
    )
  })

  row = states_leading_to(goals, machine, dead)
  proof row_is_exact(machine, goals, row, dead)
  row
}

fn work_out_restarts(
  machine: Machine,
  dead: RoleSet,
  depth: Depth,
  has_future: [Bool],
) -> List<Bool> {
  proved require has_future.size == machine.state_count
    and every state, is_set in has_future { is_set == can_violate(machine, state, dead) }
  claim result.size == machine.state_count
  claim every state, is_set in result { is_set == can_restart(machine, state, dead, depth) }

  goals = List.filled_by(machine.state_count, state => {
    machine.triggers.any(trigger => {
      step = trigger.steps[state]
      (trigger.roles & dead) == 0
        and trigger.depth() >= depth
        and (step.is_violation or step.next != state and has_future[step.next])
    })
  })

  row = states_leading_to(goals, machine, dead)
  proof restarts_are_exact(machine, goals, row, dead, depth)
  row
}

// Spreads backward from the goals, along the events that can still occur. It takes and returns a
// flag for each state.
fn states_leading_to(goals: [Bool], machine: Machine, dead: RoleSet) -> List<Bool> {
  proved require goals.size == machine.state_count
  claim is_least_closed(result, goals, machine, dead)

  links = moves_backward(machine, dead)
  prove every states: [Bool] {
    tracing.is_closed(states, goals, links) == is_closed(states, goals, machine, dead)
  }

  tracing.reachable(goals, links)
}

fn moves_backward(machine: Machine, dead: RoleSet) -> List<Link> {
  claim every link: Link { result.has(link) == is_move(link, machine.triggers, dead) }

  var links = List<Link>()
  for at, trigger in machine.triggers {
    if (trigger.roles & dead) != 0 { continue }
    for state, step in trigger.steps {
      invariant every link: Link {
        links.has(link)
          == (is_move(link, machine.triggers[..at], dead)
            or link.to < state
              and link.from != link.to
              and trigger.steps[link.to].next == link.from)
      }

      if step.next != state { links.push(Link { from: step.next, to: u32(state) }) }
    }
  }

  links
}

// Each event is given by its trigger's position.
pub spec data Route { events: List<Int> }

pub spec fn can_violate(machine: Machine, state: Int, dead: RoleSet) -> Bool {
  opaque

  any route: Route { is_route_to_violation(machine, state, dead, route.events) }
}

// Whether the route gets from this state to a violation with no event that involves a dead role.
pub spec fn is_route_to_violation(
  machine: Machine,
  state: Int,
  dead: RoleSet,
  route: [Int],
) -> Bool {
  event = route.first() else return false
  trigger = machine.triggers.get(event) else return false
  step = trigger.steps.get(state) else return false
  (trigger.roles & dead) == 0
    and (step.is_violation or is_route_to_violation(machine, step.next, dead, route[1..]))
}
