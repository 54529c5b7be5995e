// All of a roster's plans die, or all of its duties.
import watchers { EventRoles, Forbidden, Freed, Rule }
import ../test/samples { late_duty, stale_duty }
import ./driver { Driver }

// Roster #0 has plans #1 and #2, and duties #3 and #4.
fn small_family(rule: Rule) -> Driver {
  var driver = Driver.new([rule], 5)
  for plan in [1, 2] { driver.tell_allowed("assign", [plan, 0]) }
  for duty in [3, 4] { driver.tell_allowed("issue", [0, duty]) }
  driver
}

test "a changed plan's watchers outlive all of the plans" {
  var driver = small_family(stale_duty())
  driver.tell_allowed("change", [1])
  expect driver.let_die([1, 2]) == Freed { objects: 2, watchers: 4 }
  expect driver.monitor.watcher_count() == 2
  expect driver.tell("sign in", [3]) == ["stale duty: [#1, #0, #3]"]
}

test "watchers that need no event on a duty outlive all of the duties" {
  var rule = Rule { ..stale_duty(), forbidden: [Forbidden { state: "stale", on: "use" }] }
  rule.events.push(EventRoles { name: "use", roles: ["roster"] })
  var driver = small_family(rule)
  expect driver.let_die([3, 4]) == Freed { objects: 2, watchers: 0 }
  driver.tell_allowed("change", [2])
  expect driver.tell("use", [0]) == ["stale duty: [#2, #0, #3]", "stale duty: [#2, #0, #4]"]
}

test "a dead plan's duties leave marks if its roster could start them again" {
  // A large family's marks are kept in another way.
  duty_count = each(2, 100)
  var driver = small_family(late_duty())
  for _ in 2..duty_count { driver.tell_allowed("issue", [0, driver.allocate()]) }
  expect driver.let_die([1, 2]) == Freed { objects: 2, watchers: 2 * duty_count }
  expect driver.monitor.mark_count() == 2 * duty_count

  // The new duty takes the dead one's slot, but not its marks.
  expect driver.let_die([4]) == Freed { objects: 1, watchers: 0 }
  expect driver.monitor.mark_count() == 2 * (duty_count - 1)
  late = driver.allocate()
  driver.tell_allowed("close", [0])
  for duty in [3, late] { driver.tell_allowed("issue", [0, duty]) }
  driver.tell_allowed("close", [0])
  driver.tell_allowed("sign in", [3])
  expect driver.tell("sign in", [late]) == [1, 2].map(plan => "late duty: [#{plan}, #0, #{late}]")

  driver.let_die([0])
  expect driver.monitor.mark_count() == 0
}
