// What a reload would do with each rule, and which lists it would refuse.
import watchers { Account, EventRoles, Forbidden, InvalidRule, Monitor, Move, Rule }
import ../test/samples {
  backward, crewed, stale_duty, renewable_roster, unbriefed, unfiled, used_twice,
}
import ./driver { refusal_of }

test "an account has the retired in the old list's order, and the others in the new one's" {
  named = ["f", "e", "d", "c", "b", "a"].map(name => Rule { ..used_twice(), name })
  var monitor = Monitor.new(named)
  _ = monitor.observe(monitor.event("use"), [monitor.allocate()])
  changed = ["b", "d"].map(name => Rule { ..unfiled(), name })
  rule_list = [unbriefed(), named[5], changed[0], named[1], stale_duty(), changed[1]]
  expect monitor.preview(rule_list) == Account {
    kept: ["a", "e"],
    added: ["unbriefed", "stale duty"],
    restarted: ["b", "d"],
    retired: ["f", "c"],
    dropped_watchers: 4,
  }
}

test "a rule is kept however its events, moves and forbidden events are listed" {
  var rule = renewable_roster()
  rule.forbidden.push(Forbidden { state: "current", on: "assign" })
  repeated = Rule {
    ..rule,
    moves: rule.moves + rule.moves,
    forbidden: rule.forbidden + rule.forbidden,
  }

  expect Monitor.new([rule]).preview([each(rule, backward(rule), repeated)])
    == Account { kept: ["stale roster"] }
}

test "a rule that differs in any other way is restarted" {
  // Either role can come first, and either state can be the start.
  rule = Rule {
    name: "turns",
    roles: ["a", "b"],
    events: ["meet", "part"].map(name => EventRoles { name, roles: ["a", "b"] }),
    start: "apart",
    moves: [
      Move { from: "apart", on: "meet", to: "near" },
      Move { from: "near", on: "part", to: "apart" },
    ],
    forbidden: [Forbidden { state: "apart", on: "part" }],
  }

  var other = rule
  match each(0..8) {
    0 => other.roles.reverse()
    1 => other.roles.push("c")
    2 => other.start = "near"
    3 => other.events[0].roles.reverse()
    4 => other.events.push(EventRoles { name: "wave", roles: [] })
    5 => other.moves.push(Move { from: "near", on: "meet", to: "near" })
    6 => (other.moves[0].to, other.moves[1].from) = ("close", "close")
    else => other.forbidden.clear()
  }

  expect Monitor.new([rule]).preview([other]) == Account { restarted: ["turns"] }
  expect Monitor.new([other]).preview([rule]) == Account { restarted: ["turns"] }
}

test "a list is refused as a new monitor would refuse it, ahead of a changed event" {
  // This has the same set of events as the running rule.
  stuttering = Rule { ..unfiled(), events: unfiled().events + unfiled().events }
  lost = Rule { ..used_twice(), start: "frseh" }
  rule_list: List<Rule> = each(
    [stuttering],
    [crewed(), lost],
    [crewed(), unfiled()],
    [crewed(), unbriefed(), unbriefed()],
  )
  expected = refusal_of(() => { _ = Monitor.new(rule_list) })
  expect expected.starts_with("rule ")
  expect refusal_of(() => { _ = Monitor.new([unfiled()]).preview(rule_list) }) == expected
}

test "a list can't change a known event's number of objects" {
  expect refusal_of(() => {
    _ = Monitor.new([unfiled()]).preview([used_twice(), crewed()])
  }) == "rule crewed: the monitor knows depart with a different number of objects"
}
