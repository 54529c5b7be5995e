// Rules as their authors write them, by name, and the numbered state machines that they become.

// A set of roles is a byte, and a rule's table has a row for each such set.
pub const max_roles = 8

// An event's role for an object that the rule doesn't care about.
const ignored = "_"

pub data Rule {
  name: Text,
  // The parts that objects play, in the order that events introduce them.
  roles: List<Text>,
  events: List<EventRoles>,
  // The state that every combination of objects begins in.
  start: Text,
  // An event that has no move from a state leaves the state as it is.
  moves: List<Move>,
  forbidden: List<Forbidden>,
}

// Gives the role of each object that an event comes with, or "_" to ignore that object.
pub data EventRoles { name: Text, roles: List<Text> }
pub data Move { from: Text, on: Text, to: Text }

// The event is a violation each time that it happens in this state.
pub data Forbidden { state: Text, on: Text }

// Whether they're the same but for how their events, moves and forbidden events are listed.
pub fn Rule.is_same_as(self, other: Rule) -> Bool {
  claim result == is_unchanged(self, other)

  @name == other.name
    and @roles == other.roles
    and @start == other.start
    and Set.of(@events) == Set.of(other.events)
    and Set.of(@moves) == Set.of(other.moves)
    and Set.of(@forbidden) == Set.of(other.forbidden)
}

// This is `is_same_as`, for claims.
pub spec fn is_unchanged(before: Rule, after: Rule) -> Bool {
  before.name == after.name
    and before.roles == after.roles
    and before.start == after.start
    and has_all_parts(before, after)
    and has_all_parts(after, before)
}

spec fn has_all_parts(rule: Rule, other: Rule) -> Bool {
  opaque

  (every event in other.events { rule.events.has(event) })
    and (every move in other.moves { rule.moves.has(move) })
    and every forbidden in other.forbidden { rule.forbidden.has(forbidden) }
}

pub data InvalidRule { rule: Text, flaw: Flaw }

pub type Flaw =
  | too_many_roles
  | repeated_name(Text)
  | unknown_role(Text)
  | unknown_event(Text)
  | conflicting_moves(Move)
  | unreachable_state(Text)
  | role_met_late(Text)
  | different_object_count(Text)
  // Only a reload is refused for this.
  | changed_object_count(Text)

InvalidRule is Shown {
  fn text(self) -> Text {
    reason = match @flaw {
      :too_many_roles => "it has more than {max_roles} roles"
      :repeated_name(name) => "the name {name} is repeated"
      :unknown_role(name) => "{name} isn't one of its roles"
      :unknown_event(name) => "{name} isn't one of its events"
      :conflicting_moves(move) => "{move.on} leads to two different states from {move.from}"
      :unreachable_state(name) => "no moves lead from the start to {name}"
      :role_met_late(name) => "a role that's listed after {name} can be met before it"
      :different_object_count(name) => "an earlier rule gives {name} a different number of objects"
      :changed_object_count(name) => "the monitor knows {name} with a different number of objects"
    }

    "rule {@rule}: {reason}"
  }
}

// Bit n stands for role n.
pub type RoleSet = u8

// How many roles a watcher has met. They're always the first ones.
pub type Depth = Int where 0 <= it <= max_roles

pub type State = u32
pub const start_state: State = 0

pub data Step { next: State, is_violation: Bool = false }

// What one event does to a machine.
pub data Trigger {
  roles: RoleSet,
  // The step that each state takes.
  steps: List<Step>,
}

// The triggers are in the order of the rule's events.
pub data Machine { role_count: Depth, state_count: Size, triggers: List<Trigger> }
  where 0 < state_count <= 1 << 32 and every trigger in triggers {
    trigger.roles < 1 << role_count
      and trigger.steps.size == state_count
      and every step in trigger.steps { step.next < state_count }
  }

pub fn first_roles(depth: Depth) -> RoleSet {
  claim every role in 0..max_roles { has_bit(result, role) == (role < depth) }

  u8((1 << depth) - 1)
}

pub inline fn has_role(roles: RoleSet, role: Size) -> Bool {
  claim result == has_bit(roles, role)

  ((roles >> role) & 1) == 1
}

pub fn with_role(roles: RoleSet, added: Size) -> RoleSet {
  claim every role in 0..max_roles {
    has_bit(result, role) == (has_bit(roles, role) or role == added)
  }

  claim has_bit(result, added)

  roles | u8(1 << added)
}

pub inline fn only_role(roles: RoleSet) -> Size? {
  claim if result is some(only) {
    only < max_roles and every role in 0..max_roles { has_bit(roles, role) == (role == only) }
  }

  if roles.is_power_of_two() { roles.trailing_zeros() } else { none }
}

// The least depth that includes all of the event's roles.
pub fn Trigger.depth(self) -> Depth {
  claim result == 0 or has_bit(@roles, result - 1)
  claim every role in result..max_roles { not has_bit(@roles, role) }

  @roles.bit_width()
}

pub fn Trigger.affects(self, state: State) -> Bool {
  claim result == @acts_on(state)

  step = @steps[state]
  step.next != state or step.is_violation
}

// This is `affects`, for claims.
pub spec fn Trigger.acts_on(self, state: State) -> Bool {
  @steps.get(state) is some(step) and (step.next != state or step.is_violation)
}

// Returns each rule's machine. It refuses the first rule that has a flaw, or that disagrees with an
// earlier one.
pub fn compile_all(rule_list: [Rule]) -> List<Machine> fails InvalidRule {
  claim if succeeds {
    result.size == rule_list.size and have_distinct_names(rule_list)
  }

  var machines = List<Machine>(), names = Set<Text>(), object_counts = Map<Text, Size>()
  for at, rule in rule_list {
    invariant every earlier in rule_list[..at] { names.has(earlier.name) }

    if not names.add(rule.name) {
      fail InvalidRule { rule: rule.name, flaw: :repeated_name(rule.name) }
    }

    machines.push(compile(rule))
    for event in rule.events {
      if object_counts.get_or_insert(event.name, event.roles.size) != event.roles.size {
        fail InvalidRule { rule: rule.name, flaw: :different_object_count(event.name) }
      }
    }
  }

  machines
}

pub spec fn have_distinct_names(rule_list: [Rule]) -> Bool {
  every later, rule in rule_list {
    every at in 0..later { rule_list[at].name != rule.name }
  }
}

pub fn compile(rule: Rule) -> Machine fails InvalidRule {
  build_machine(rule) catch flaw { fail InvalidRule { rule: rule.name, flaw } }
}

fn build_machine(rule: Rule) -> Machine {
  role_count = Depth.of(rule.roles.size) else fail Flaw.too_many_roles
  refuse_repeats(rule.roles)
  refuse_repeats(rule.events.map(event => event.name))

  states = number_states(rule)
  var triggers = List<Trigger>()
  for event in rule.events {
    steps = List.filled_by(states.size, state => Step { next: u32(state) })
    triggers.push(Trigger { roles: role_set(rule, event), steps })
  }

  var targets = Map<(Text, Text), Text>()
  for move in rule.moves {
    if targets.get_or_insert((move.from, move.on), move.to) != move.to {
      fail Flaw.conflicting_moves(move)
    }

    triggers[find_event(rule, move.on)].steps[states[move.from]].next = states[move.to]
  }

  for forbidden in rule.forbidden {
    triggers[find_event(rule, forbidden.on)].steps[states[forbidden.state]].is_violation = true
  }

  machine = Machine { role_count, state_count: states.size, triggers }
  check_routes(rule, machine, states)
  machine
}

fn refuse_repeats(names: [Text]) fails Flaw {
  var seen = Set<Text>()
  for name in names {
    if seen.has(name) { fail Flaw.repeated_name(name) }
    seen.add(name)
  }
}

fn number_states(rule: Rule) -> Map<Text, State> {
  var states = Map.of_pairs([(rule.start, start_state)])
  names = rule.moves.flat_map(move => [move.from, move.to]) + rule.forbidden.map(f => f.state)
  for name in names {
    if not states.has(name) { states.put(name, u32(states.size)) }
  }

  states
}

fn find_event(rule: Rule, name: Str) -> Size {
  rule.events.find_where(event => event.name == name) else fail Flaw.unknown_event(name)
}

// Returns none for an object that the rule ignores.
pub fn Rule.role_of(self, name: Str) -> Size? {
  if name == ignored { none } else { @roles.find_where(role => role == name) }
}

fn role_set(rule: Rule, event: EventRoles) -> RoleSet {
  names = event.roles.filter(name => name != ignored)
  refuse_repeats(names)
  var roles: RoleSet = 0
  for name in names {
    role = rule.role_of(name) else fail Flaw.unknown_role(name)
    roles |= u8(1 << role)
  }

  roles
}

fn check_routes(rule: Rule, machine: Machine, states: Map<Text, State>) {
  situations = machine.situations()

  // If roles could be skipped, two watchers could each claim the same combination of objects.
  if machine.skipped_role(situations) is some(role) { fail Flaw.role_met_late(rule.roles[role]) }

  // This is usually a misspelled state, which would silently hide violations.
  reached = Set.of(situations.map(((_, state)) => state))
  for name, state in states {
    if not reached.has(state) { fail Flaw.unreachable_state(name) }
  }
}

pub type Situation = (Depth, State)

// Returns a role that a watcher in one of these situations could skip.
pub fn Machine.skipped_role(self, situations: [Situation]) -> Size? {
  claim if result is none {
    every (depth, state) in situations { @skips_no_role(depth, state) }
  }

  for (depth, state) in situations {
    for trigger in @triggers {
      skipped = first_roles(trigger.depth()) & ~(first_roles(depth) | trigger.roles)
      if skipped != 0 and trigger.affects(state) { return skipped.trailing_zeros() }
    }
  }

  none
}

pub spec fn Machine.skips_no_role(self, depth: Int, state: State) -> Bool {
  every trigger in @triggers {
    if trigger.acts_on(state) {
      every role in depth..trigger.depth() { has_bit(trigger.roles, role) }
    }
  }
}

// Lists each depth and state that a watcher can have.
pub fn Machine.situations(self) -> List<Situation> {
  claim @is_closed(result)

  var found = Set<Situation>(), pending: List<Situation> = [(0, start_state)]
  while pending.pop() is some((depth, state)) {
    invariant @is_explored(found, pending)
    invariant every (at, each) in found { @stays_among(at, each, found, pending) }

    if found.has((depth, state)) { continue }
    found.add((depth, state))
    for done, trigger in @triggers {
      invariant @is_explored(found, pending) and depth <= @role_count and state < @state_count
      invariant every (at, each) in found {
        (at, each) == (depth, state) or @stays_among(at, each, found, pending)
      }

      invariant every other in @triggers[..done] {
        if other.acts_on(state) { pending.has(other.situation_after(depth, state)) }
      }

      if trigger.affects(state) { pending.push(trigger.situation_after(depth, state)) }
    }
  }

  found.keys()
}

pub fn Trigger.situation_after(self, depth: Depth, state: State) -> Situation {
  require state < @steps.size

  (max(depth, @depth()), @steps[state].next)
}

// Whether the situations include the first, and no event leads out of them.
pub spec fn Machine.is_closed(self, situations: [Situation]) -> Bool {
  situations.has((0, start_state)) and every (depth, state) in situations {
    depth <= @role_count and state < @state_count and every trigger in @triggers {
      if trigger.acts_on(state) { situations.has(trigger.situation_after(depth, state)) }
    }
  }
}

spec fn Machine.is_explored(self, found: Set<Situation>, pending: [Situation]) -> Bool {
  (found.has((0, start_state)) or pending.has((0, start_state)))
    and (every (depth, state) in found { depth <= @role_count and state < @state_count })
    and every (depth, state) in pending { depth <= @role_count and state < @state_count }
}

spec fn Machine.stays_among(
  self,
  depth: Depth,
  state: State,
  found: Set<Situation>,
  pending: [Situation],
) -> Bool {
  every trigger in @triggers {
    if trigger.acts_on(state) {
      found.has(trigger.situation_after(depth, state))
        or pending.has(trigger.situation_after(depth, state))
    }
  }
}
