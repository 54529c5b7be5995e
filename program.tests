import ./rules { Move, Rule }
import ./samples { stale_duty, stale_roster }

fn program_of(rule: Rule) -> Program { Program.new(rules.compile(rule)) }

test "only an event that leaves new watchers alone waits for an alert" {
  shortcuts = program_of(stale_roster()).actions.map(action => action.shortcut())
  expect shortcuts == [none, none, :unless_on_alert(2, 1)]
}

// The events are assign, issue, change and sign in.
test "duties are deferred until their roster or one of its plans has an event" {
  preparations = program_of(stale_duty()).actions.map(action => action.preparation)
  expect preparations == [:write_family, :defer, :write_families(0b001), :nothing]
}

test "duties aren't deferred if an event on the duty alone could move their watchers" {
  var rule = stale_duty()
  rule.moves.push(Move { from: "issued", on: "sign in", to: "stale" })
  expect program_of(rule).deferral is none
}
