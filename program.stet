// What's worked out from a rule in advance, so that an event has little left to decide.
import ./futures { Futures }
import ./rules { Depth, Machine, RoleSet, Trigger }

pub data Program {
  role_count: Depth,
  futures: Futures,
  // There's an action for each of the rule's events.
  actions: List<Action>,
}

pub data Action {
  trigger: Trigger,
  // The trigger's depth.
  depth: Depth,
  // The depths whose watchers it can affect, deepest first.
  visits: List<Visit>,
}

// The roles are those of the event's that a watcher at this depth has met.
pub data Visit { depth: Depth, roles: RoleSet }

pub fn Program.new(machine: Machine) -> Program {
  situations = machine.situations()
  actions = machine.triggers.map(trigger => {
    var visits = List<Visit>()
    for depth in reverse 0..=machine.role_count {
      if situations.any(((at, state)) => at == depth and trigger.affects(state)) {
        visits.push(Visit { depth, roles: trigger.roles & rules.first_roles(depth) })
      }
    }

    Action { trigger, depth: trigger.depth(), visits }
  })

  Program { role_count: machine.role_count, futures: Futures.new(machine), actions }
}

// Whether some event that lacks the first role can affect a watcher that has met only that one.
pub fn Program.visits_every_single(self) -> Bool {
  @actions.any(action => action.visits.any(visit => visit.depth == 1 and visit.roles == 0))
}
