import ./samples { stale_duty, stale_roster }

test "rules share a table if the same events start their watchers" {
  var pools = Pools.new(), backward = Rule { ..stale_roster(), name: "backward" }
  backward.events[0].roles.reverse()
  for rule in [stale_roster(), stale_duty(), backward] { pools.add_rule(rule) }
  expect pools.users == [[0, 1], [1], [2]]
}

test "rules don't share a table if one could start a watcher that the other doesn't" {
  var pools = Pools.new()
  for name in ["first", "second"] { pools.add_rule(Rule { ..stale_duty(), name }) }
  expect pools.users == [[0, 1], [0], [1]]
}
