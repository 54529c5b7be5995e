import ./samples { stale_duty, stale_roster }

fn pools_for(rule_list: [Rule]) -> Pools { Pools.new(rule_list, rules.compile_all(rule_list)) }

test "rules share a table if the same events start their watchers" {
  var backward = Rule { ..stale_roster(), name: "backward" }
  backward.events[0].roles.reverse()
  expect pools_for([stale_roster(), stale_duty(), backward]).users == [[0, 1], [1], [2]]
}

test "rules don't share a table if one could start a watcher that the other doesn't" {
  pools = pools_for(["first", "second"].map(name => Rule { ..stale_duty(), name }))
  expect pools.users == [[0, 1], [0], [1]]
}
