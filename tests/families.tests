// All of a roster's plans die, or all of its duties.
import watchers { EventRoles, Forbidden, Freed, Rule }
import ../samples { late_duty, stale_duty }
import ./reloads { Program }

// Roster #0 has plans #1 and #2, and duties #3 and #4.
fn small_family(rule: Rule) -> Program {
  var program = Program.new([rule], 5)
  for plan in [1, 2] { program.tell_allowed("assign", [plan, 0]) }
  for duty in [3, 4] { program.tell_allowed("issue", [0, duty]) }
  program
}

fn Program.allocate(edit self) -> Int {
  @objects.push(@monitor.allocate())
  @objects.size - 1
}

fn Program.lose(edit self, numbers: [Int]) -> Freed {
  for number in numbers { @monitor.release(@objects[number]) }
  @monitor.collect()
}

test "a changed plan's watchers outlive all of the plans" {
  var program = small_family(stale_duty())
  program.tell_allowed("change", [1])
  expect program.lose([1, 2]) == Freed { objects: 2, watchers: 4 }
  expect program.monitor.watcher_count() == 2
  expect program.tell("sign in", [3]) == ["stale duty: [#1, #0, #3]"]
}

test "watchers that need no event on a duty outlive all of the duties" {
  var rule = Rule { ..stale_duty(), forbidden: [Forbidden { state: "stale", on: "use" }] }
  rule.events.push(EventRoles { name: "use", roles: ["roster"] })
  var program = small_family(rule)
  expect program.lose([3, 4]) == Freed { objects: 2, watchers: 0 }
  program.tell_allowed("change", [2])
  expect program.tell("use", [0]) == ["stale duty: [#2, #0, #3]", "stale duty: [#2, #0, #4]"]
}

test "a dead plan's duties leave marks if its roster could start them again" {
  // A large family's marks are kept in another way.
  duty_count = each(2, 100)
  var program = small_family(late_duty())
  for _ in 2..duty_count { program.tell_allowed("issue", [0, program.allocate()]) }
  expect program.lose([1, 2]) == Freed { objects: 2, watchers: 2 * duty_count }
  expect program.monitor.mark_count() == 2 * duty_count

  // The new duty takes the dead one's slot, but not its marks.
  expect program.lose([4]) == Freed { objects: 1, watchers: 0 }
  expect program.monitor.mark_count() == 2 * (duty_count - 1)
  late = program.allocate()
  program.tell_allowed("close", [0])
  for duty in [3, late] { program.tell_allowed("issue", [0, duty]) }
  program.tell_allowed("close", [0])
  program.tell_allowed("sign in", [3])
  expect program.tell("sign in", [late]) == [1, 2].map(plan => "late duty: [#{plan}, #0, #{late}]")

  _ = program.lose([0])
  expect program.monitor.mark_count() == 0
}
