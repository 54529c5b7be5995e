// What's worked out from a rule in advance, so that an event has little left to decide.
part proofs/program

import ./futures { Futures, can_violate }
import ./lineage { before_depth }
import ./rolls { RollNumber }
import ./rules { Depth, Machine, RoleSet, Situation, State, Step, Trigger, max_roles, only_role }
import ./terms { is_distinct }

pub type Program {
  pub readonly role_count: Depth,
  pub readonly futures: Futures,
  // Each depth and state that a watcher can have.
  pub readonly situations: List<Situation>,
  // There's an action for each of the rule's events.
  pub readonly actions: List<Action>,
  // These are by depth, and then by state.
  pub readonly entries: List<List<Entry>>,
  pub readonly deferral: Deferral?,
}
  claim @role_count == @futures.machine.role_count and @futures.machine.is_closed(@situations)
  claim every (depth, state) in @situations { @futures.machine.skips_no_role(depth, state) }
  claim @actions.size == @futures.machine.triggers.size
  claim every at, action in @actions {
    action.trigger == @futures.machine.triggers[at]
      and action.misses_no_watcher(@futures.machine, @situations)
  }
  claim @entries.size == @role_count + 1
  claim every depth, row in @entries { are_entries(row, depth, @futures.machine, @actions) }
  claim if @deferral is some(deferral) {
    deferral.is_safe(@futures.machine, @situations) and every action in @actions {
      action.preparation.is_enough(action.trigger, deferral, @situations)
    }
  }

pub data Action {
  trigger: Trigger,
  // The trigger's depth.
  depth: Depth,
  // The depths whose watchers it can affect, deepest first.
  visits: List<Visit>,
  preparation: Preparation = :nothing,
}

// An event that gives the last role to watchers which have all the others, and whose children can
// be deferred. It finds the parents by one role, the hub's.
pub data Deferral { hub_role: Size, parent_depth: Depth, trigger: Trigger }

// What an event does about the deferred watchers, before its visits.
pub type Preparation =
  | nothing
  // It's the event that defers them.
  | defer
  // It writes the rows of its hub's family.
  | write_family
  // It writes the rows of each family that has a parent with its objects in these roles.
  | write_families(RoleSet)

pub data Visit {
  depth: Depth,
  // Those of the event's roles that a watcher at this depth has met.
  roles: RoleSet,
  // Its one role, if it only goes to the watchers that are on alert.
  alerted_role: Size?,
  // If it has none of those roles, these rolls list the watchers that it affects.
  rolls: List<RollNumber>,
}

// What has to be done when a watcher enters a state.
pub data Entry {
  // The state has no future, even with every object alive.
  is_finished: Bool,
  // The roles in which the watcher is put on alert.
  alerts: RoleSet,
  roll: RollNumber?,
}

pub fn Program.new(machine: Machine) -> Program {
  claim result.futures.machine == machine

  (situations, futures) = (machine.situations(), Futures.new(machine))
  if machine.skipped_role(situations) is not none {
    panic("compile refuses a rule that skips roles")
  }

  births = births_of(machine, situations)
  (deferral, preparations) = plan_deferral(machine, situations, futures)
  rolls = List.filled_by(machine.role_count + 1, depth => rolls_at(depth, machine))
  actions = List.filled_by(machine.triggers.size, at => {
    trigger = machine.triggers[at]
    Action {
      trigger,
      depth: trigger.depth(),
      visits: visits_of(trigger, situations, births, rolls),
      preparation: preparations[at],
    }
  })

  entries = List.filled_by(
    machine.role_count + 1,
    depth => entries_at(depth, futures, actions, rolls[depth]),
  )
  Program { role_count: machine.role_count, futures, situations, actions, entries, deferral }
}

// It takes each state's roll.
fn entries_at(
  depth: Depth,
  futures: Futures,
  actions: [Action],
  rolls: [RollNumber?],
) -> List<Entry> {
  proved require rolls.size == futures.machine.state_count
  proved require every action in actions {
    every state: State { action.reads_roll(rolls.get(state) else none, depth, state) }
  }

  claim are_entries(result, depth, futures.machine, actions)

  List.filled_by(rolls.size, state => Entry {
    is_finished: not futures.has_future(u32(state), 0),
    alerts: alerted_roles(actions, depth, u32(state)),
    roll: rolls[state],
  })
}

// Gives a roll to each state that's affected by an event with none of the roles met at this depth.
// The states that the same such events affect get the same roll.
fn rolls_at(depth: Depth, machine: Machine) -> List<RollNumber?> {
  claim result.size == machine.state_count

  triggers = machine.triggers.filter(trigger => roles_met(trigger, depth) == 0)
  var numbers = Map<List<Bool>, RollNumber>(), rolls = List<RollNumber?>()
  for state in 0..machine.state_count {
    is_affected = triggers.map(trigger => trigger.affects(u32(state)))
    rolls.push(
      if is_affected.has(true) {
        numbers.get_or_insert(is_affected, u32(numbers.size))
      } else {
        none
      }
    )
  }

  rolls
}

// Lists the rolls of the states that the event affects, given each state's.
fn rolls_affected(trigger: Trigger, rolls: [RollNumber?]) -> List<RollNumber> {
  claim is_distinct(result) and every state: State {
    if trigger.acts_on(state) { rolls.get(state) is some(some(roll)) and result.has(roll) }
  }

  var affected = Set<RollNumber>()
  for at in 0..trigger.steps.size {
    invariant every state: State {
      if state < at and trigger.acts_on(state) {
        rolls.get(state) is some(some(roll)) and affected.has(roll)
      }
    }

    if trigger.affects(u32(at)) {
      affected.add(rolls[at] else panic("an affected state has a roll"))
    }
  }

  affected.keys()
}

// Chooses an event whose children can be deferred, and gives every action its preparation.
fn plan_deferral(
  machine: Machine,
  situations: [Situation],
  futures: Futures,
) -> (Deferral?, List<Preparation>) {
  proved require futures.machine == machine
  claim if result.0 is some(deferral) {
    deferral.is_safe(machine, situations)
      and result.1.size == machine.triggers.size
      and every at, trigger in machine.triggers {
        result.1[at].is_enough(trigger, deferral, situations)
      }
  }

  for event, trigger in machine.triggers {
    deferral = deferral_of(trigger, machine, situations, futures) else continue
    var preparations = List<Preparation>()
    for at, other in machine.triggers {
      preparation = preparation_for(other, deferral, situations) else break
      preparations.push(if at == event { :defer } else { preparation })
    }

    if preparations.size == machine.triggers.size { return (deferral, preparations) }
  }

  (none, List.filled(machine.triggers.size, Preparation.nothing))
}

// Returns none unless the event only splits watchers off from parents that it finds by one role.
fn deferral_of(
  trigger: Trigger,
  machine: Machine,
  situations: [Situation],
  futures: Futures,
) -> Deferral? {
  proved require futures.machine == machine and machine.triggers.has(trigger)
  claim if result is some(deferral) {
    deferral.trigger == trigger and deferral.is_safe(machine, situations)
  }

  if machine.role_count < 3 or trigger.depth() != machine.role_count { return none }
  parent_depth = machine.role_count - 1
  hub_role = try only_role(trigger.roles & rules.first_roles(parent_depth))
  if not affects_any(trigger, parent_depth, situations) { return none }
  for (depth, state) in situations {
    if depth > parent_depth or not trigger.affects(state) { continue }

    // A violation has to be reported now, and a finished watcher freed by the next collection.
    step = trigger.steps[state]
    if depth < parent_depth or step.is_violation or not futures.has_future(step.next, 0) {
      return none
    }
  }

  Deferral { hub_role, parent_depth, trigger }
}

// Returns none if the event has no quick way to find the families that it could disturb.
fn preparation_for(trigger: Trigger, deferral: Deferral, situations: [Situation]) -> Preparation? {
  claim if result is some(preparation) { preparation.is_enough(trigger, deferral, situations) }

  depth = deferral.parent_depth
  adds_parents = trigger.depth() == depth
    and situations.any(((at, state)) => at < depth and trigger.affects(state))
  disturbs = situations.any(((at, state)) => {
    at == depth
      and (trigger.affects(state)
        or deferral.trigger.affects(state) and trigger.affects(deferral.trigger.steps[state].next))
  })

  roles = roles_met(trigger, depth)
  if not adds_parents and not disturbs { return :nothing }
  if rules.has_role(roles, deferral.hub_role) { return :write_family }

  // An event with the last role is about one newcomer, but would search all of its objects'
  // parents.
  if adds_parents or roles == 0 or trigger.depth() > depth { return none }
  :write_families(roles)
}

// Those of the event's roles that a watcher at this depth has met.
fn roles_met(trigger: Trigger, depth: Depth) -> RoleSet {
  claim result == before_depth(trigger.roles, depth)

  roles = trigger.roles & rules.first_roles(depth)
  roles
}

// Lists each depth and state that a watcher can have as it splits off.
fn births_of(machine: Machine, situations: [Situation]) -> List<Situation> {
  claim every (depth, state) in situations { has_births(result, machine, depth, state) }

  var births = Set<Situation>()
  for at, (depth, state) in situations {
    for event, trigger in machine.triggers {
      invariant every (before, from) in situations[..at] {
        has_births(births.keys(), machine, before, from)
      }

      invariant every done in machine.triggers[..event] {
        if done.depth() > depth and done.acts_on(state) {
          births.has(done.situation_after(depth, state))
        }
      }

      if trigger.depth() > depth and trigger.affects(state) {
        births.add(trigger.situation_after(depth, state))
      }
    }
  }

  births.keys()
}

fn affects_any(trigger: Trigger, depth: Depth, situations: [Situation]) -> Bool {
  claim result == any (at, state) in situations { at == depth and trigger.acts_on(state) }

  situations.any(((at, state)) => at == depth and trigger.affects(state))
}

// It takes the states' rolls at each depth.
fn visits_of(
  trigger: Trigger,
  situations: [Situation],
  births: [Situation],
  rolls: [List<RollNumber?>],
) -> List<Visit> {
  claim every visit in result {
    rolls.get(visit.depth) is some(by_state) and every state: State {
      visit.reads_roll(trigger, by_state.get(state) else none, state)
    }
  }

  claim are_visits(result, trigger, situations, 0)
  claim every visit in result {
    if visit.alerted_role is not none { spares(trigger, visit.depth, births) }
  }

  var visits = List<Visit>()
  for depth in reverse 0..max_roles + 1 {
    if not affects_any(trigger, depth, situations) { continue }
    (roles, by_state) = (roles_met(trigger, depth), rolls[depth])

    // If watchers could be born on alert, the alerts would only repeat the chains.
    can_alert = depth > 1 and not affects_any(trigger, depth, births)
    visits.push(Visit {
      depth,
      roles,
      alerted_role: if can_alert { only_role(roles) } else { none },
      rolls: if roles == 0 { rolls_affected(trigger, by_state) } else { [] },
    })
  }

  visits
}

fn alerted_roles(actions: [Action], depth: Depth, state: State) -> RoleSet {
  claim every action in actions { action.is_alerted_by(result, depth, state) }

  var roles: RoleSet = 0
  for action in actions {
    if not action.trigger.affects(state) { continue }
    for visit in action.visits {
      if visit.depth == depth and visit.alerted_role is some(role) {
        roles = rules.with_role(roles, role)
      }
    }
  }

  roles
}

pub fn Action.splits(self) -> Bool { @visits.any(visit => visit.depth < @depth) }

// Whether the watchers at this depth can be in a table that other rules use. They all have to split
// off from a root that never moves, so that only a collection can leave a row to the other rules.
// And an event has to find them by one object or by all, since a search by some would meet such
// rows.
pub fn Program.can_share(self, depth: Depth) -> Bool {
  @situations.all(((at, state)) => at >= depth or (at, state) == (0, rules.start_state))
    and @actions.all(action => {
      count = roles_met(action.trigger, depth).count_ones()
      count <= 1 or count == depth
    })
}

// A quick way to deal with the usual case of an event of one or two objects, which is never a
// violation. If it doesn't apply, it changes nothing, and the event makes its visits as usual.
pub type Shortcut =
  | no_shortcut
  | skip(Gate)
  // An object that's new to the rule gets a watcher in this state.
  | start_single(State)
  // A pair that's new to the rule gets a watcher in this state, and any other takes its step.
  | step_pair(State)
  // The first object is a hub, and the second is its newcomer.
  | join_family

// One bit that shows whether an event of one object could do anything. At depth 1, it can't if the
// object is marked. Deeper, it can't unless the object has a watcher on alert in this role.
pub data Gate { depth: u8, role: u8 }

pub const mark_gate = Gate { depth: 1, role: 0 }

// This stands in for the guards on a gate's indexes, which would be inlined into the caller's code.
pub fn refuse_misplaced_gate() -> never { panic("a gate is only used for its own rule") }

// The roles are those of the event's objects. A shortcut takes the objects in the roles' order.
pub fn Program.shortcut(self, event: Size, roles: [Size?]) -> Shortcut {
  claim @allows(@actions[event], result)
  claim if result is :skip(_) { roles.size == 1 }

  action = @actions[event]
  if roles.size != action.trigger.roles.count_ones() { return :no_shortcut }
  if roles.size == 1 and action.visits is [visit] and visit.alerted_role is some(role) {
    return :skip(Gate { depth: u8(visit.depth), role: u8(role) })
  }

  if roles.size == 2 and @deferral is not none and action.preparation is :defer {
    return :join_family
  }

  // The rest are for an event that has all the roles of the watchers that it can affect.
  if roles.size != action.depth or action.visits.any(visit => visit.depth > action.depth) {
    return :no_shortcut
  }

  start = @start_by(action)
  if action.depth == 1 {
    return if start is some(state) { :start_single(state) } else { :skip(mark_gate) }
  }

  has_singles = @situations.any(((depth, _)) => depth == 1)
  if action.depth == 2 and not has_singles and start is some(state) { return :step_pair(state) }
  :no_shortcut
}

// If the action always splits a watcher off from the root with no violation, returns its state.
fn Program.start_by(self, action: Action) -> State? {
  claim if result is some(state) { @always_starts(action.trigger, state) }

  root_can_move = @situations.any(((depth, state)) => depth == 0 and state != rules.start_state)
  step = action.trigger.steps[rules.start_state]
  if root_can_move or step.is_violation or step.next == rules.start_state {
    none
  } else {
    step.next
  }
}

// Whether a watcher can have this depth and state.
pub spec fn Program.can_be(self, depth: Int, state: State) -> Bool {
  0 <= depth <= max_roles and @situations.has((depth, state))
}

// The entries at depth 1. A rule with no roles has none.
pub fn Program.single_entries(self) -> [Entry] {
  if @role_count == 0 { [] } else { @entries[1] }
}
