// Makes up small rules. All of them have the same events, but give them different roles.
import random { Rng }
import watchers { EventRoles, Forbidden, Monitor, Move, Rule }

// Event n is named "n", and has this many objects.
pub const object_counts = [0, 1, 1, 1, 2, 2, 3]

pub fn random_rule(edit rng: Rng, name: Str) -> Rule {
  roles = List.filled_by(1 + rng.below(3), role => "role {role}")
  var rule = Rule { name, roles, events: [], start: "0", moves: [], forbidden: [] }
  for event, object_count in object_counts {
    var choices = roles + List.filled(if object_count > roles.size { 2 } else { rng.below(2) }, "_")
    rng.shuffle(edit choices)
    rule.events.push(EventRoles { name: "{event}", roles: choices[..object_count] })
  }

  state_count = 2 + rng.below(5)
  for _ in 0..4 + rng.below(24) {
    from = "{rng.below(state_count)}"
    on = "{rng.below(object_counts.size)}"
    move = Move { from, on, to: "{rng.below(state_count)}" }
    keep_if_valid(edit rule, Rule { ..rule, moves: rule.moves + [move] })
  }

  // A few forbidden events leave some states with a future, and some without.
  wanted = 1 + rng.below(2)
  for _ in 0..20 {
    if rule.forbidden.size == wanted { break }
    added = Forbidden { state: "{rng.below(state_count)}", on: "{rng.below(object_counts.size)}" }
    keep_if_valid(edit rule, Rule { ..rule, forbidden: rule.forbidden + [added] })
  }

  rule
}

fn keep_if_valid(edit rule: Rule, take changed: Rule) {
  _ = Monitor.new([changed]) catch _ { return }
  rule = changed
}

// Adds a few events, moves and forbidden events to a rule.
pub fn varied(take rule: Rule, edit rng: Rng) -> Rule {
  var states = Set.of(rule.moves.map(move => move.to)).keys() + [rule.start, "other"]
  for extra in 0..rng.below(3) {
    roles = rule.roles.filter(_ => rng.below(2) == 0)
    rule.events.push(EventRoles { name: "extra {extra} of {roles.size}", roles })
  }

  for _ in 0..rng.below(6) {
    (from, to) = (states[rng.below(states.size)], states[rng.below(states.size)])
    on = rule.events[rng.below(rule.events.size)].name
    keep_if_valid(
      edit rule,
      if rng.below(4) == 0 {
        Rule { ..rule, forbidden: rule.forbidden + [Forbidden { state: from, on }] }
      } else {
        Rule { ..rule, moves: rule.moves + [Move { from, on, to }] }
      },
    )
  }

  rule
}

pub type RoleCount = Int where 2 <= it <= 8

// Makes up a rule whose "join" events bring in its roles, one or two at a time, so that a watcher
// can meet them all. It forbids nothing until it's been through `with_surprises`.
pub fn random_relay(edit rng: Rng, role_count: Size) -> Rule {
  roles = List.filled_by(role_count, role => "role {role}")
  var rule = Rule { name: "relay", roles, events: [], start: "0", moves: [], forbidden: [] }
  var met = 0
  while met < role_count {
    next = min(met + if rng.below(4) == 0 { 2 } else { 1 }, role_count)
    var involved = copy roles[met..next]
    for _ in 0..if met == 0 { 0 } else { [0, 1, 1, 1, 1, 2][rng.below(6)] } {
      involved.push_unique(roles[if rng.below(2) == 0 { met - 1 } else { rng.below(met) }])
    }

    rng.shuffle(edit involved)
    rule.events.push(EventRoles { name: "join {met}", roles: involved })
    rule.moves.push(Move { from: "{met}", on: "join {met}", to: "{next}" })
    met = next
  }

  rule
}

// Adds events, moves and forbidden events to a relay. Two rules from one relay tend to share rows.
pub fn with_surprises(edit rng: Rng, relay: Rule, name: Str) -> Rule {
  var rule = Rule { ..relay, name }
  for extra in 0..2 + rng.below(4) {
    var roles = List<Text>()
    for _ in 0..[0, 1, 1, 1, 1, 2, 2, 3][rng.below(8)] {
      roles.push_unique(rng.choice(relay.roles + ["_"]) else panic("the list isn't empty"))
    }

    rule.events.push(EventRoles { name: "extra {extra} of {roles.size}", roles })
  }

  // Most of the changes are to the late states, since only deep watchers reach those.
  var states = [relay.start] + relay.moves.map(move => move.to)
  for _ in 0..4 + rng.below(12) {
    from = states[late_position(edit rng, states.size)]
    on = rule.events[late_position(edit rng, rule.events.size)].name
    to = if rng.below(2) == 0 { "new {states.size}" } else { rng.choice(states) else from }
    keep_if_valid(edit rule, Rule { ..rule, moves: rule.moves + [Move { from, on, to }] })
    if rule.moves.any(move => move.to == to) { states.push_unique(to) }
  }

  for _ in 0..2 + rng.below(3) {
    state = states[late_position(edit rng, states.size)]
    added = Forbidden { state, on: rule.events[late_position(edit rng, rule.events.size)].name }
    keep_if_valid(edit rule, Rule { ..rule, forbidden: rule.forbidden + [added] })
  }

  rule
}

fn late_position(edit rng: Rng, count: Size) -> Int { max(rng.below(count), rng.below(count)) }

// Makes up a list to reload. It has most of the running rules and a few from the stock, in any
// order, and lists each one's parts in any order.
pub fn random_list(edit rng: Rng, running: [Rule], stock: [Rule]) -> List<Rule> {
  var rules = running.filter(_ => rng.below(4) > 0)
  for rule in stock {
    if rng.below(4) > 0 { continue }
    rules.retain(other => other.name != rule.name)
    rules.push(rule)
  }

  rng.shuffle(edit rules)
  for edit rule in rules {
    rng.shuffle(edit rule.events)
    rng.shuffle(edit rule.moves)
    rng.shuffle(edit rule.forbidden)
  }

  rules
}
