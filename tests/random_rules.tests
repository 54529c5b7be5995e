// Makes up small rules. All of them have the same events, but give them different roles.
import random { Rng }
import watchers { EventRoles, Forbidden, Monitor, Move, Rule }

// Event n is named "n", and has this many objects.
pub const object_counts = [0, 1, 1, 1, 2, 2, 3]

pub fn random_rule(edit rng: Rng, name: Str) -> Rule {
  roles = List.filled_by(1 + rng.below(3), role => "role {role}")
  var rule = Rule { name, roles, events: [], start: "0", moves: [], forbidden: [] }
  for event, object_count in object_counts {
    var choices = roles + List.filled(if object_count > roles.size { 2 } else { rng.below(2) }, "_")
    rng.shuffle(edit choices)
    rule.events.push(EventRoles { name: "{event}", roles: choices[..object_count] })
  }

  state_count = 2 + rng.below(5)
  for _ in 0..4 + rng.below(24) {
    from = "{rng.below(state_count)}"
    on = "{rng.below(object_counts.size)}"
    move = Move { from, on, to: "{rng.below(state_count)}" }
    keep_if_valid(edit rule, Rule { ..rule, moves: rule.moves + [move] })
  }

  // A few forbidden events leave some states with a future, and some without.
  wanted = 1 + rng.below(2)
  for _ in 0..20 {
    if rule.forbidden.size == wanted { break }
    added = Forbidden { state: "{rng.below(state_count)}", on: "{rng.below(object_counts.size)}" }
    keep_if_valid(edit rule, Rule { ..rule, forbidden: rule.forbidden + [added] })
  }

  rule
}

pub fn keep_if_valid(edit rule: Rule, take changed: Rule) {
  _ = Monitor.new([changed]) catch _ { return }
  rule = changed
}
