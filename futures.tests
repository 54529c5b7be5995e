import ./rules { Move, Rule }
import ./test/samples { renewable_roster }

const plan: RoleSet = 0b01
const roster: RoleSet = 0b10

fn row_of(rule: Rule, dead: RoleSet) -> List<Bool> {
  machine = rules.compile(rule)
  futures = Futures.new(machine)
  List.filled_by(machine.state_count, state => futures.has_future(u32(state), dead))
}

// The states are unassigned, current and stale.
test "a dead plan can't change, but a roster that's already stale can still be used" {
  expect row_of(renewable_roster(), 0) == [true, true, true]
  expect row_of(renewable_roster(), plan) == [false, false, true]
  expect row_of(renewable_roster(), roster) == [false, false, false]
  expect row_of(renewable_roster(), plan | roster) == [false, false, false]
}

test "one route that avoids the dead object is enough" {
  var rule = renewable_roster()
  rule.moves.push(Move { from: "current", on: "use", to: "stale" })
  expect row_of(rule, plan) == [false, true, true]
}

test "a route may lead back through earlier states" {
  var rule = renewable_roster()
  rule.moves.push(Move { from: "stale", on: "change", to: "withdrawn" })
  rule.moves.push(Move { from: "withdrawn", on: "use", to: "stale" })
  expect row_of(rule, plan) == [false, false, true, true]
}

test "a rule that forbids nothing has no future" {
  expect row_of(Rule { ..renewable_roster(), forbidden: [] }, 0) == [false, false, false]
}

test "a pair's watcher can't be restarted once its plan is dead" {
  futures = Futures.new(rules.compile(renewable_roster()))
  expect futures.has_restart(rules.start_state, 0, 2)
  expect not futures.has_restart(rules.start_state, plan, 2)
}
