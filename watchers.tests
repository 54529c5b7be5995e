import clock { FakeRandom }
import sim
import tasks
import ./test/samples { stale_duty, renewable_roster, uncertified_plane }
import ./tests/driver { Driver }

test "a roster can't be used after its own plan changes, until it's assigned again" {
  var driver = Driver.new([renewable_roster()])
  (plan, roster, other_plan) = (driver.allocate(), driver.allocate(), driver.allocate())
  driver.tell_allowed("change", [plan])
  driver.tell_allowed("assign", [plan, roster])
  driver.tell_allowed("change", [other_plan])
  driver.tell_allowed("use", [roster])
  driver.tell_allowed("change", [plan])
  expect driver.tell("use", [roster]) == ["stale roster: [#0, #1]"]
  expect driver.tell("use", [roster]) == ["stale roster: [#0, #1]"]
  driver.tell_allowed("assign", [plan, roster])
  driver.tell_allowed("use", [roster])
  expect driver.monitor.watcher_count() == 1
}

test "a watcher gathers its objects from several events" {
  var driver = Driver.new([stale_duty()])
  (plan, roster) = (driver.allocate(), driver.allocate())
  (early, late) = (driver.allocate(), driver.allocate())
  driver.tell_allowed("assign", [plan, roster])
  driver.tell_allowed("issue", [roster, early])
  driver.tell_allowed("change", [plan])
  driver.tell_allowed("issue", [roster, late])
  driver.tell_allowed("sign in", [late])
  expect driver.tell("sign in", [early]) == ["stale duty: [#0, #1, #2]"]
}

test "an object's first event can be a violation" {
  var driver = Driver.new([uncertified_plane()])
  plane = driver.allocate()
  expect driver.tell("fly", [plane]) == ["uncertified plane: [#0]"]
  driver.tell_allowed("certify", [plane])
  driver.tell_allowed("fly", [plane])
}

test "violations are in the order of the rules, and then of the objects' numbers" {
  var driver = Driver.new([renewable_roster(), Rule { ..renewable_roster(), name: "again" }])
  roster = driver.allocate()
  plans = List.filled_by(3, _ => driver.allocate())
  for at in [1, 2, 0] {
    driver.tell_allowed("assign", [plans[at], roster])
    driver.tell_allowed("change", [plans[at]])
  }

  expect driver.tell("use", [roster]) == [
    "stale roster: [#1, #0]",
    "stale roster: [#2, #0]",
    "stale roster: [#3, #0]",
    "again: [#1, #0]",
    "again: [#2, #0]",
    "again: [#3, #0]",
  ]
}

test "rules that disagree with each other are refused" {
  expect Monitor.new([renewable_roster(), renewable_roster()]) fails InvalidRule {
    flaw: :repeated_name(_),
    ..,
  }

  var other = stale_duty()
  other.events[2].roles.push("_")
  expect Monitor.new([renewable_roster(), other]) fails InvalidRule {
    rule: "stale duty",
    flaw: :different_object_count("change"),
  }
}

test "an event needs a known name and the right number of objects" {
  var driver = Driver.new([renewable_roster()])
  plan = driver.allocate()
  expect driver.monitor.event("land") fails UnknownEvent { name: "land" }
  expect driver.tell("assign", [plan]) fails WrongObjectCount { expected: 2, given: 1, .. }
  expect driver.monitor.watcher_count() == 0
}

// Returns a driver in which a plan has been assigned a roster, and the two objects.
fn assigned(rule: Rule) -> (Driver, Int, Int) {
  var driver = Driver.new([rule])
  (plan, roster) = (driver.allocate(), driver.allocate())
  driver.tell_allowed("assign", [plan, roster])
  (driver, plan, roster)
}

test "a watcher is freed when its plan dies unchanged, though its roster lives" {
  var (driver, plan, roster) = assigned(renewable_roster())
  expect driver.monitor.collect() == Freed { objects: 0, watchers: 0 }
  expect driver.let_die([plan]) == Freed { objects: 1, watchers: 1 }
  expect driver.monitor.is_alive(driver.objects[roster]) and driver.monitor.mark_count() == 0
  expect driver.monitor.allocate().slot == driver.objects[plan].slot
  driver.tell_allowed("use", [roster])
}

test "a watcher outlives its changed plan, and keeps neither object alive" {
  var (driver, plan, roster) = assigned(renewable_roster())
  driver.tell_allowed("change", [plan])
  expect driver.let_die([plan]) == Freed { objects: 1, watchers: 0 }
  expect not driver.monitor.is_alive(driver.objects[plan])

  // A new plan isn't mistaken for the dead one, so assigning it doesn't clear the violation.
  driver.tell_allowed("assign", [driver.allocate(), roster])
  expect driver.tell("use", [roster]) == ["stale roster: [#0, #1]"]
  expect driver.let_die([roster]) == Freed { objects: 1, watchers: 2 }
}

test "a link keeps a plan alive, and so keeps its watcher" {
  var (driver, plan, roster) = assigned(renewable_roster())
  driver.monitor.link(driver.objects[roster], driver.objects[plan])
  expect driver.let_die([plan]) == Freed { objects: 0, watchers: 0 }
  driver.monitor.unlink(driver.objects[roster], driver.objects[plan])
  expect driver.monitor.collect() == Freed { objects: 1, watchers: 1 }
}

test "an event on a dead object is refused before any rule sees it" {
  var (driver, plan, roster) = assigned(renewable_roster())
  driver.let_die([roster])
  expect driver.monitor.allocate().slot == driver.objects[roster].slot
  expect driver.tell("assign", [plan, roster]) fails Misuse.dead_object(_)
  expect driver.monitor.watcher_count() == 0
}

test "a watcher that's done for good is freed, and isn't started again" {
  var driver = Driver.new([uncertified_plane()])
  plane = driver.allocate()
  driver.tell_allowed("certify", [plane])
  expect driver.monitor.collect() == Freed { objects: 0, watchers: 1 }
  driver.tell_allowed("fly", [plane])
  expect driver.monitor.watcher_count() == 0 and driver.monitor.mark_count() == 1
  expect driver.let_die([plane]) == Freed { objects: 1, watchers: 0 }
  expect driver.monitor.mark_count() == 0
}

test "a freed watcher isn't started again by a parent that has the same dead object" {
  // A duty can't be signed in to twice, unless it was withdrawn, which only a change undoes.
  var rule = stale_duty()
  rule.events.push(EventRoles { name: "withdraw", roles: ["duty"] })
  rule.moves.append([
    Move { from: "issued", on: "sign in", to: "stale" },
    Move { from: "issued", on: "withdraw", to: "withdrawn" },
    Move { from: "withdrawn", on: "change", to: "stale" },
  ])

  var (driver, plan, roster) = assigned(rule)
  duty = driver.allocate()
  driver.tell_allowed("issue", [roster, duty])
  driver.tell_allowed("withdraw", [duty])
  expect driver.let_die([plan]) == Freed { objects: 1, watchers: 1 }
  driver.tell_allowed("issue", [roster, duty])
  driver.tell_allowed("sign in", [duty])
  driver.tell_allowed("sign in", [duty])
  expect driver.monitor.mark_count() == 1

  // With the parent gone, nothing can start it.
  expect driver.let_die([roster]) == Freed { objects: 1, watchers: 1 }
  expect driver.monitor.mark_count() == 0
}

test "a mark goes when the object that could restart it dies, though its parent has a future" {
  // A plan isn't canceled while one of its duties is open, or canceled twice.
  rule = Rule {
    name: "canceled plan",
    roles: ["plan", "roster", "duty"],
    events: [
      EventRoles { name: "assign", roles: ["plan", "roster"] },
      EventRoles { name: "issue", roles: ["roster", "duty"] },
      EventRoles { name: "close", roles: ["duty"] },
      EventRoles { name: "cancel", roles: ["plan"] },
    ],
    start: "unassigned",
    moves: [
      Move { from: "unassigned", on: "assign", to: "assigned" },
      Move { from: "assigned", on: "issue", to: "open" },
      Move { from: "open", on: "close", to: "closed" },
      Move { from: "assigned", on: "cancel", to: "canceled" },
    ],
    forbidden: [
      Forbidden { state: "open", on: "cancel" },
      Forbidden { state: "canceled", on: "cancel" },
    ],
  }

  var (driver, plan, roster) = assigned(rule)
  duty = driver.allocate()
  driver.tell_allowed("issue", [roster, duty])
  driver.tell_allowed("close", [duty])
  expect driver.monitor.collect() == Freed { objects: 0, watchers: 1 }
  expect driver.monitor.mark_count() == 1

  // Only the roster could issue the duty again.
  expect driver.let_die([roster]) == Freed { objects: 1, watchers: 0 }
  expect driver.monitor.mark_count() == 0
  driver.tell_allowed("cancel", [plan])
  expect driver.tell("cancel", [plan]) == ["canceled plan: [#0, #1]"]
}

test "a roster that outlives many plans leaves nothing piled up" {
  var driver = Driver.new([renewable_roster(), stale_duty()])
  (roster, duty) = (driver.allocate(), driver.allocate())
  for _ in 0..100 {
    plan = driver.allocate()
    expect driver.objects[plan].slot == 2
    driver.tell_allowed("assign", [plan, roster])
    driver.tell_allowed("issue", [roster, duty])
    expect driver.let_die([plan]) == Freed { objects: 1, watchers: 3 }
  }

  expect driver.monitor.watcher_count() == 0 and driver.monitor.mark_count() == 0
}

test "a rule with eight roles is collected by whichever of them dies" {
  // Each event joins one more object, and the last event is forbidden a second time.
  roles = List.filled_by(8, role => "role {role}")
  var rule = Rule { name: "relay", roles, events: [], start: "0", moves: [], forbidden: [] }
  for role in 0..8 {
    rule.events.push(EventRoles { name: "join {role}", roles: roles[max(role - 1, 0)..role + 1] })
    rule.moves.push(Move { from: "{role}", on: "join {role}", to: "{role + 1}" })
  }

  rule.forbidden.push(Forbidden { state: "8", on: "join 7" })
  var driver = Driver.new([rule])
  objects = List.filled_by(8, _ => driver.allocate())
  for role in 0..8 {
    driver.tell_allowed("join {role}", objects[max(role - 1, 0)..role + 1])
  }

  dying = each(0..8)

  // The watcher that ends at the dead object is always freed. The deepest one needs the last two.
  expect driver.let_die([objects[dying]]).watchers == if dying == 6 { 2 } else { 1 }
  if dying < 6 {
    expect driver.tell("join 7", objects[6..]) == ["relay: [#0, #1, #2, #3, #4, #5, #6, #7]"]
  }
}

test "a monitor with no rules still collects objects" {
  var monitor = Monitor.new([])
  expect monitor.collect() == Freed { objects: 0, watchers: 0 }
  monitor.release(monitor.allocate())
  expect monitor.collect() == Freed { objects: 1, watchers: 0 }
}

test "rules that share a table keep their own watchers" {
  // Only the first rule's watcher has a future once its changed plan is dead.
  var driver = Driver.new([renewable_roster(), stale_duty()])
  (plan, roster) = (driver.allocate(), driver.allocate())
  driver.tell_allowed("assign", [plan, roster])
  driver.tell_allowed("change", [plan])
  expect driver.let_die([plan]) == Freed { objects: 1, watchers: 1 }
  driver.tell_allowed("issue", [roster, driver.allocate()])
  expect driver.monitor.watcher_count() == 1
  expect driver.tell("use", [roster]) == ["stale roster: [#0, #1]"]
}

test "if two monitors draw one identity, an event that has no place panics, and isn't skipped" {
  sim.allow_panics(1)
  rule_list = each(List<Rule>(), [uncertified_plane()])
  expect tasks.isolated(f: () => {
    use = with Random = FakeRandom.new() { Monitor.new([renewable_roster()]).event("use") }
    var monitor = with Random = FakeRandom.new() { Monitor.new(rule_list) }
    monitor.observe(use, [monitor.allocate()]).size
  }) fails tasks.StopReport { .. }
}

test "a rule still finds its own watchers among many that only another rule has kept" {
  var driver = Driver.new([renewable_roster(), stale_duty()])
  roster = driver.allocate()
  plans = List.filled_by(200, _ => driver.allocate())
  for plan in plans { driver.tell_allowed("assign", [plan, roster]) }

  // Only the first rule keeps the changed plans. The table is compacted once the others have gone.
  for plan in plans[..10] { driver.tell_allowed("change", [plan]) }
  for dying in [plans[..10], plans[11..]] { driver.let_die(dying) }

  (late_plan, duty) = (driver.allocate(), driver.allocate())
  driver.tell_allowed("assign", [late_plan, roster])
  driver.tell_allowed("issue", [roster, duty])
  for plan in [plans[10], late_plan] { driver.tell_allowed("change", [plan]) }
  expect driver.tell("sign in", [duty])
    == ["stale duty: [#11, #0, #202]", "stale duty: [#201, #0, #202]"]
  expect driver.tell("use", [roster]).size == 12
}
