import ./heap { ObjectHeap }
import ./test/samples { stale_duty, renewable_roster, unbriefed }

fn pools_for(rule_list: [Rule]) -> Pools { Pools.new(rule_list, rules.compile_all(rule_list)) }

test "rules share a table if the same events start their watchers" {
  var backward = Rule { ..renewable_roster(), name: "backward" }
  backward.events[0].roles.reverse()
  expect pools_for([renewable_roster(), stale_duty(), backward]).users == [[0, 1], [1], [2]]
}

test "rules don't share a table if one could start a watcher that the other doesn't" {
  pools = pools_for(["first", "second"].map(name => Rule { ..stale_duty(), name }))
  expect pools.users == [[0, 1], [0], [1]]
}

// It takes the position of each rule's pool, if that's kept.
fn Pools.change_to(edit self, rule_list: [Rule], kept: [Size?]) {
  @reload(rule_list, rules.compile_all(rule_list), kept)
}

test "rules that are added together share a table, but not with an older rule" {
  var pools = pools_for([renewable_roster()])
  pools.change_to([unbriefed(), renewable_roster(), stale_duty()], [none, 0, none])
  expect pools.users == [[1], [0, 2], [2]]
}

test "a dropped rule's tables go to the next rule that needs them" {
  var pools = pools_for([renewable_roster()])
  for _ in 0..3 {
    pools.change_to([renewable_roster(), stale_duty()], [0, none])
    expect pools.users == [[0], [1], [1]]
    pools.change_to([renewable_roster()], [0])
    expect pools.users == [[0], [], []]
  }
}

test "the rows that only a dropped rule watched are gone after the next sweep" {
  both = [renewable_roster(), unbriefed()]
  var pools = pools_for(both), heap = ObjectHeap.new(0), reports = List<Report>()
  roster = heap.allocate()
  for number in 0..10 {
    objects = [heap.allocate(), roster]
    for at, rule in both {
      pools.observe(pools.listener(at, rule, 0), objects, edit reports)
    }

    if number < 7 {
      pools.observe(pools.listener(1, both[1], 1), objects, edit reports)
    }
  }

  // Every object lives, and the second rule is done with the plans that were briefed.
  _ = pools.sweep(BitSet.new())
  expect pools.tables[0].size() == 10
  pools.change_to([unbriefed()], [1])
  _ = pools.sweep(BitSet.new())
  expect pools.tables[0].size() == 3
  pools.observe(pools.listener(0, unbriefed(), 2), [roster], edit reports)
  expect reports.size == 3

  pools.change_to([], [])
  expect pools.tables[0].row_count() == 0
}
