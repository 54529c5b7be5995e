// What's worked out from a rule in advance, so that an event has little left to decide.
import ./futures { Futures }
import ./rules { Depth, Machine, RoleSet, State, Step, Trigger }

pub data Program {
  role_count: Depth,
  futures: Futures,
  // There's an action for each of the rule's events.
  actions: List<Action>,
  // These are by depth, and then by state.
  entries: List<List<Entry>>,
  deferral: Deferral?,
}

pub data Action {
  trigger: Trigger,
  // The trigger's depth.
  depth: Depth,
  // The depths whose watchers it can affect, deepest first.
  visits: List<Visit>,
  preparation: Preparation = :nothing,
}

// An event that gives the last role to watchers which have all the others, and whose children can
// be deferred. It finds the parents by one role, the hub's.
pub data Deferral { hub_role: Size, trigger: Trigger }

// What an event does about the deferred watchers, before its visits.
pub type Preparation =
  | nothing
  // It's the event that defers them.
  | defer
  // It writes the rows of its hub's family.
  | write_family
  // It writes the rows of each family that has a parent with its objects in these roles.
  | write_families(RoleSet)

pub data Visit {
  depth: Depth,
  // Those of the event's roles that a watcher at this depth has met.
  roles: RoleSet,
  // Whether it only goes to the watchers that are on alert. If so, it has one role.
  is_alerted: Bool,
}

// What has to be done when a watcher enters a state.
pub data Entry {
  // The state has no future, even with every object alive.
  is_finished: Bool,
  // The roles in which the watcher is put on alert.
  alerts: RoleSet,
}

type Situation = (Depth, State)

pub fn Program.new(machine: Machine) -> Program {
  (situations, futures) = (machine.situations(), Futures.new(machine))
  births = births_of(machine, situations)
  var actions = machine.triggers.map(trigger => Action {
    trigger,
    depth: trigger.depth(),
    visits: visits_of(trigger, situations, births),
  })

  entries = List.filled_by(machine.role_count + 1, depth => {
    List.filled_by(machine.state_count, state => Entry {
      is_finished: not futures.has_future(u32(state), 0),
      alerts: alerted_roles(actions, depth, u32(state)),
    })
  })

  deferral = plan_deferral(edit actions, machine.role_count, situations, futures)
  Program { role_count: machine.role_count, futures, actions, entries, deferral }
}

// Chooses an event whose children can be deferred, and gives every action its preparation.
fn plan_deferral(
  edit actions: [Action],
  role_count: Depth,
  situations: [Situation],
  futures: Futures,
) -> Deferral? {
  if role_count < 3 { return none }
  parent_depth = role_count - 1
  for event in 0..actions.size {
    trigger = copy actions[event].trigger
    hub = trigger.roles & rules.first_roles(parent_depth)
    if trigger.depth() < role_count or not hub.is_power_of_two() { continue }
    parents = situations.filter(((at, state)) => at == parent_depth and trigger.affects(state))
    steps = parents.map(((_, state)) => trigger.steps[state])

    // A violation has to be reported now, and a finished watcher freed by the next collection.
    if steps.is_empty() or steps.any(s => s.is_violation or not futures.has_future(s.next, 0)) {
      continue
    }

    preparations = actions.filter_map(action => preparation_for(action, parent_depth, hub, steps))
    if preparations.size < actions.size { continue }
    for at, edit action in actions { action.preparation = preparations[at] }
    actions[event].preparation = :defer
    return Deferral { hub_role: hub.trailing_zeros(), trigger }
  }

  none
}

// The steps lead to the children's states. Returns none if the event has no way to find the
// families that it could disturb.
fn preparation_for(
  action: Action,
  parent_depth: Depth,
  hub: RoleSet,
  steps: [Step],
) -> Preparation? {
  adds_parents = action.depth == parent_depth and action.splits()
  disturbs = adds_parents
    or action.visits.any(visit => visit.depth == parent_depth)
    or steps.any(step => action.trigger.affects(step.next))
  roles = action.trigger.roles & rules.first_roles(parent_depth)
  if not disturbs { return :nothing }
  if (roles & hub) != 0 { return :write_family }
  if adds_parents or roles == 0 { none } else { :write_families(roles) }
}

// Lists each depth and state that a watcher can have as it splits off.
fn births_of(machine: Machine, situations: [Situation]) -> List<Situation> {
  var births = Set<Situation>()
  for (depth, state) in situations {
    for trigger in machine.triggers {
      if trigger.depth() > depth and trigger.affects(state) {
        births.add((trigger.depth(), trigger.steps[state].next))
      }
    }
  }

  births.keys()
}

fn affects_any(trigger: Trigger, depth: Depth, situations: [Situation]) -> Bool {
  situations.any(((at, state)) => at == depth and trigger.affects(state))
}

fn visits_of(trigger: Trigger, situations: [Situation], births: [Situation]) -> List<Visit> {
  var visits = List<Visit>()
  for depth in reverse 0..=rules.max_roles {
    if not affects_any(trigger, depth, situations) { continue }
    roles = trigger.roles & rules.first_roles(depth)

    // If watchers could be born on alert, the alerts would only repeat the chains.
    is_alerted = depth > 1 and roles.is_power_of_two() and not affects_any(trigger, depth, births)
    visits.push(Visit { depth, roles, is_alerted })
  }

  visits
}

fn alerted_roles(actions: [Action], depth: Depth, state: State) -> RoleSet {
  var roles: RoleSet = 0
  for action in actions {
    if not action.trigger.affects(state) { continue }
    for visit in action.visits {
      if visit.depth == depth and visit.is_alerted { roles |= visit.roles }
    }
  }

  roles
}

pub fn Action.splits(self) -> Bool { @visits.any(visit => visit.depth < @depth) }

// A quick way to deal with the usual case of an event of one or two objects, which is never a
// violation. If it doesn't apply, it changes nothing, and the event makes its visits as usual.
pub type Shortcut =
  | no_shortcut
  | skip(Gate)
  // An object that's new to the rule gets a watcher in this state.
  | start_single(State)
  // A pair that's new to the rule gets a watcher in this state, and any other takes its step.
  | step_pair(State)
  // The first object is a hub, and the second is its newcomer.
  | join_family

// One bit that shows whether an event of one object could do anything. At depth 1, it can't if the
// object is marked. Deeper, it can't unless the object has a watcher on alert in this role.
pub data Gate { depth: u8, role: u8 }

pub const mark_gate = Gate { depth: 1, role: 0 }

// A gate travels in the caller's Event, so it can reach a monitor that has no place for it.
pub fn refuse_foreign_gate() -> never { panic("an Event is only for the monitor that made it") }

// The roles are those of the event's objects. A shortcut takes the objects in the roles' order.
pub fn Program.shortcut(self, event: Size, roles: [Size?]) -> Shortcut {
  action = @actions[event]
  if roles.size != action.trigger.roles.count_ones() { return :no_shortcut }
  if roles.size == 1 and action.visits is [visit] and visit.is_alerted {
    return :skip(Gate { depth: u8(visit.depth), role: u8(visit.roles.trailing_zeros()) })
  }

  if roles.size == 2 and action.preparation is :defer {
    if action.visits.all(visit => visit.depth >= @role_count - 1) { return :join_family }
  }

  // The rest are for an event that has all the roles of the watchers that it can affect.
  if roles.size != action.depth or action.visits.any(visit => visit.depth > action.depth) {
    return :no_shortcut
  }

  start = @start_by(action)
  if action.depth == 1 {
    return start.map(state => Shortcut.start_single(state)) else :skip(mark_gate)
  }

  has_singles = @actions.any(other => other.depth == 1 and other.splits())
  if action.depth == 2 and not has_singles and start is some(state) { return :step_pair(state) }
  :no_shortcut
}

// If the action always splits a watcher off from the root with no violation, returns its state.
fn Program.start_by(self, action: Action) -> State? {
  root_can_move = @actions.any(other => other.depth == 0 and other.visits.any(v => v.depth == 0))
  step = action.trigger.steps[rules.start_state]
  if root_can_move or step.is_violation or step.next == rules.start_state {
    none
  } else {
    step.next
  }
}

// Whether some event that lacks the first role can affect a watcher that has met only that one.
pub fn Program.visits_every_single(self) -> Bool {
  @actions.any(action => action.visits.any(visit => visit.depth == 1 and visit.roles == 0))
}
