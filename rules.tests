import ./test/samples { renewable_roster }

fn flaw_of(rule: Rule) -> Flaw? {
  _ = compile(rule) catch e { return e.flaw }
  none
}

fn with_move(from: Str, on: Str, to: Str) -> Rule {
  var rule = renewable_roster()
  rule.moves.push(Move { from, on, to })
  rule
}

fn with_event(name: Str, roles: [Text]) -> Rule {
  var rule = renewable_roster()
  rule.events.push(EventRoles { name, roles })
  rule
}

test "a rule becomes a step for each event and state" {
  machine = compile(renewable_roster())
  expect machine.triggers.map(t => t.roles) == [0b11, 0b01, 0b10]
  expect machine.triggers.map(t => t.steps.map(s => s.next)) == [[1, 1, 1], [0, 2, 2], [0, 1, 2]]
  expect machine.triggers[2].steps.map(s => s.is_violation) == [false, false, true]
  expect machine.situations() == [(0, 0), (2, 1), (2, 2)]
}

test "an event can ignore some of its objects" {
  expect compile(with_event("swap", ["_", "roster", "_"])).triggers[3].roles == 0b10
}

test "a misspelled name is refused" {
  expect flaw_of(with_event("swap", ["rooster"])) == :unknown_role("rooster")
  expect flaw_of(with_move("stale", "chnage", "current")) == :unknown_event("chnage")
  expect flaw_of(with_move("stael", "change", "current")) == :unreachable_state("stael")
  misspelled = Rule { ..renewable_roster(), forbidden: [Forbidden { state: "stael", on: "use" }] }
  expect flaw_of(misspelled) == :unreachable_state("stael")
}

test "an ambiguous rule is refused" {
  expect flaw_of(Rule { ..renewable_roster(), roles: ["plan", "plan"] }) == :repeated_name("plan")
  expect flaw_of(with_event("use", ["plan"])) == :repeated_name("use")
  expect flaw_of(with_event("swap", ["plan", "plan"])) == :repeated_name("plan")
  expect flaw_of(with_move("current", "change", "current")) is some(:conflicting_moves(_))
  expect flaw_of(with_move("current", "change", "stale")) is none
}

test "roles have to be met in the order that they're listed" {
  expect flaw_of(with_move("unassigned", "change", "canceled")) is none
  expect flaw_of(with_move("unassigned", "use", "used")) == :role_met_late("plan")
}

test "a rule can have eight roles, and no more" {
  var rule = renewable_roster()
  rule.roles.append(["c", "d", "e", "f", "g", "h"])
  expect flaw_of(rule) is none
  rule.roles.push("i")
  expect flaw_of(rule) == :too_many_roles
}

test "a refusal names the rule and the mistake" {
  refusal = InvalidRule { rule: "stale roster", flaw: :unknown_event("chnage") }
  expect "{refusal}" == "rule stale roster: chnage isn't one of its events"
}
