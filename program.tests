import ./rules { EventRoles, Move, Rule }
import ./test/samples { stale_duty, renewable_roster, uncertified_plane }

fn program_of(rule: Rule) -> Program { Program.new(rules.compile(rule)) }

test "only an event that leaves new watchers alone waits for an alert" {
  program = program_of(renewable_roster())
  expect program.shortcut(1, [0]) == :no_shortcut
  expect program.shortcut(2, [1]) == :skip(Gate { depth: 2, role: 1 })
}

test "an event that starts a watcher has a shortcut, unless it's a violation" {
  expect program_of(stale_duty()).shortcut(0, [0, 1]) == :step_pair(1)
  expect program_of(stale_duty()).shortcut(1, [1, 2]) == :join_family
  expect program_of(uncertified_plane()).shortcut(0, [0]) == :start_single(1)
  expect program_of(uncertified_plane()).shortcut(1, [0]) == :skip(mark_gate)
}

// The events are assign, issue, change and sign in.
test "duties are deferred until their roster or one of its plans has an event" {
  preparations = program_of(stale_duty()).actions.map(action => action.preparation)
  expect preparations == [:write_family, :defer, :write_families(0b001), :nothing]
}

test "duties aren't deferred if an event on the duty alone could move their watchers" {
  var rule = stale_duty()
  rule.moves.push(Move { from: "issued", on: "sign in", to: "stale" })
  expect program_of(rule).deferral is none
}

test "duties aren't deferred if an event on a plan and a duty could move their watchers" {
  var rule = stale_duty()
  rule.events.push(EventRoles { name: "swap", roles: ["plan", "duty"] })
  rule.moves.push(Move { from: "issued", on: "swap", to: "stale" })
  expect program_of(rule).deferral is none
}

test "duties aren't deferred if issuing one also splits watchers off from the plans' own" {
  var rule = stale_duty()
  rule.events.push(EventRoles { name: "file", roles: ["plan"] })
  rule.moves.push(Move { from: "unassigned", on: "file", to: "filed" })
  expect program_of(rule).deferral is not none
  rule.moves.push(Move { from: "filed", on: "issue", to: "issued" })
  expect program_of(rule).deferral is none
}

test "states share a roll if the same events without their roles affect them" {
  var rule = renewable_roster()
  rule.events.append([
    EventRoles { name: "tick", roles: [] },
    EventRoles { name: "audit", roles: ["_"] },
  ])

  rule.moves.append([
    Move { from: "stale", on: "tick", to: "old" },
    Move { from: "old", on: "tick", to: "older" },
    Move { from: "older", on: "tick", to: "current" },
    Move { from: "old", on: "audit", to: "current" },
  ])

  // The states are unassigned, current, stale, old and older.
  program = program_of(rule)
  expect program.entries[2].map(entry => entry.roll) == [none, none, 0, 1, 0]
  expect program.actions[3].visits[0].rolls == [0, 1] and program.actions[4].visits[0].rolls == [1]
}
