import clock { FakeRandom }
import sim
import tasks
import ./samples { stale_duty, renewable_roster, uncertified_plane }

// Returns the event's violations as text.
fn Monitor.tell(edit self, name: Str, objects: [Object]) -> List<Text> {
  @observe(@event(name), objects).map(violation => "{violation}")
}

fn Monitor.tell_allowed(edit self, name: Str, objects: [Object]) {
  expect @tell(name, objects).is_empty()
}

test "a roster can't be used after its own plan changes, until it's assigned again" {
  var monitor = Monitor.new([renewable_roster()])
  (plan, roster, other_plan) = (monitor.allocate(), monitor.allocate(), monitor.allocate())
  monitor.tell_allowed("change", [plan])
  monitor.tell_allowed("assign", [plan, roster])
  monitor.tell_allowed("change", [other_plan])
  monitor.tell_allowed("use", [roster])
  monitor.tell_allowed("change", [plan])
  expect monitor.tell("use", [roster]) == ["stale roster: [#0, #1]"]
  expect monitor.tell("use", [roster]) == ["stale roster: [#0, #1]"]
  monitor.tell_allowed("assign", [plan, roster])
  monitor.tell_allowed("use", [roster])
  expect monitor.watcher_count() == 1
}

test "a watcher gathers its objects from several events" {
  var monitor = Monitor.new([stale_duty()])
  (plan, roster) = (monitor.allocate(), monitor.allocate())
  (early, late) = (monitor.allocate(), monitor.allocate())
  monitor.tell_allowed("assign", [plan, roster])
  monitor.tell_allowed("issue", [roster, early])
  monitor.tell_allowed("change", [plan])
  monitor.tell_allowed("issue", [roster, late])
  monitor.tell_allowed("sign in", [late])
  expect monitor.tell("sign in", [early]) == ["stale duty: [#0, #1, #2]"]
}

test "an object's first event can be a violation" {
  var monitor = Monitor.new([uncertified_plane()])
  plane = monitor.allocate()
  expect monitor.tell("fly", [plane]) == ["uncertified plane: [#0]"]
  monitor.tell_allowed("certify", [plane])
  monitor.tell_allowed("fly", [plane])
}

test "violations are in the order of the rules, and then of the objects' numbers" {
  var monitor = Monitor.new([renewable_roster(), Rule { ..renewable_roster(), name: "again" }])
  roster = monitor.allocate()
  plans = List.filled_by(3, _ => monitor.allocate())
  for at in [1, 2, 0] {
    monitor.tell_allowed("assign", [plans[at], roster])
    monitor.tell_allowed("change", [plans[at]])
  }

  expect monitor.tell("use", [roster]) == [
    "stale roster: [#1, #0]",
    "stale roster: [#2, #0]",
    "stale roster: [#3, #0]",
    "again: [#1, #0]",
    "again: [#2, #0]",
    "again: [#3, #0]",
  ]
}

test "rules that disagree with each other are refused" {
  expect Monitor.new([renewable_roster(), renewable_roster()]) fails InvalidRule {
    flaw: :repeated_name(_),
    ..,
  }

  var other = stale_duty()
  other.events[2].roles.push("_")
  expect Monitor.new([renewable_roster(), other]) fails InvalidRule {
    rule: "stale duty",
    flaw: :different_object_count("change"),
  }
}

test "an event needs a known name and the right number of objects" {
  var monitor = Monitor.new([renewable_roster()])
  plan = monitor.allocate()
  expect monitor.event("land") fails UnknownEvent { name: "land" }
  expect monitor.tell("assign", [plan]) fails WrongObjectCount { expected: 2, given: 1, .. }
  expect monitor.watcher_count() == 0
}

// Returns a monitor in which a plan has been assigned a roster, and the two objects.
fn assigned(rule: Rule) -> (Monitor, Object, Object) {
  var monitor = Monitor.new([rule])
  (plan, roster) = (monitor.allocate(), monitor.allocate())
  monitor.tell_allowed("assign", [plan, roster])
  (monitor, plan, roster)
}

test "a watcher is freed when its plan dies unchanged, though its roster lives" {
  var (monitor, plan, roster) = assigned(renewable_roster())
  expect monitor.collect() == Freed { objects: 0, watchers: 0 }
  monitor.release(plan)
  expect monitor.collect() == Freed { objects: 1, watchers: 1 }
  expect monitor.is_alive(roster) and monitor.mark_count() == 0
  expect monitor.allocate().slot == plan.slot
  monitor.tell_allowed("use", [roster])
}

test "a watcher outlives its changed plan, and keeps neither object alive" {
  var (monitor, plan, roster) = assigned(renewable_roster())
  monitor.tell_allowed("change", [plan])
  monitor.release(plan)
  expect monitor.collect() == Freed { objects: 1, watchers: 0 }
  expect not monitor.is_alive(plan)

  // A new plan isn't mistaken for the dead one, so assigning it doesn't clear the violation.
  monitor.tell_allowed("assign", [monitor.allocate(), roster])
  expect monitor.tell("use", [roster]) == ["stale roster: [#0, #1]"]
  monitor.release(roster)
  expect monitor.collect() == Freed { objects: 1, watchers: 2 }
}

test "a link keeps a plan alive, and so keeps its watcher" {
  var (monitor, plan, roster) = assigned(renewable_roster())
  monitor.link(roster, plan)
  monitor.release(plan)
  expect monitor.collect() == Freed { objects: 0, watchers: 0 }
  monitor.unlink(roster, plan)
  expect monitor.collect() == Freed { objects: 1, watchers: 1 }
}

test "an event on a dead object is refused before any rule sees it" {
  var (monitor, plan, roster) = assigned(renewable_roster())
  monitor.release(roster)
  _ = monitor.collect()
  expect monitor.allocate().slot == roster.slot
  expect monitor.tell("assign", [plan, roster]) fails Misuse.dead_object(_)
  expect monitor.watcher_count() == 0
}

test "a watcher that's done for good is freed, and isn't started again" {
  var monitor = Monitor.new([uncertified_plane()])
  plane = monitor.allocate()
  monitor.tell_allowed("certify", [plane])
  expect monitor.collect() == Freed { objects: 0, watchers: 1 }
  monitor.tell_allowed("fly", [plane])
  expect monitor.watcher_count() == 0 and monitor.mark_count() == 1
  monitor.release(plane)
  expect monitor.collect() == Freed { objects: 1, watchers: 0 }
  expect monitor.mark_count() == 0
}

test "a freed watcher isn't started again by a parent that has the same dead object" {
  // A duty can't be signed in to twice, unless it was withdrawn, which only a change undoes.
  var rule = stale_duty()
  rule.events.push(EventRoles { name: "withdraw", roles: ["duty"] })
  rule.moves.append([
    Move { from: "issued", on: "sign in", to: "stale" },
    Move { from: "issued", on: "withdraw", to: "withdrawn" },
    Move { from: "withdrawn", on: "change", to: "stale" },
  ])

  var (monitor, plan, roster) = assigned(rule)
  duty = monitor.allocate()
  monitor.tell_allowed("issue", [roster, duty])
  monitor.tell_allowed("withdraw", [duty])
  monitor.release(plan)
  expect monitor.collect() == Freed { objects: 1, watchers: 1 }
  monitor.tell_allowed("issue", [roster, duty])
  monitor.tell_allowed("sign in", [duty])
  monitor.tell_allowed("sign in", [duty])
  expect monitor.mark_count() == 1

  // With the parent gone, nothing can start it.
  monitor.release(roster)
  expect monitor.collect() == Freed { objects: 1, watchers: 1 }
  expect monitor.mark_count() == 0
}

test "a mark goes when the object that could restart it dies, though its parent has a future" {
  // A plan isn't canceled while one of its duties is open, or canceled twice.
  rule = Rule {
    name: "canceled plan",
    roles: ["plan", "roster", "duty"],
    events: [
      EventRoles { name: "assign", roles: ["plan", "roster"] },
      EventRoles { name: "issue", roles: ["roster", "duty"] },
      EventRoles { name: "close", roles: ["duty"] },
      EventRoles { name: "cancel", roles: ["plan"] },
    ],
    start: "unassigned",
    moves: [
      Move { from: "unassigned", on: "assign", to: "assigned" },
      Move { from: "assigned", on: "issue", to: "open" },
      Move { from: "open", on: "close", to: "closed" },
      Move { from: "assigned", on: "cancel", to: "canceled" },
    ],
    forbidden: [
      Forbidden { state: "open", on: "cancel" },
      Forbidden { state: "canceled", on: "cancel" },
    ],
  }

  var (monitor, plan, roster) = assigned(rule)
  duty = monitor.allocate()
  monitor.tell_allowed("issue", [roster, duty])
  monitor.tell_allowed("close", [duty])
  expect monitor.collect() == Freed { objects: 0, watchers: 1 }
  expect monitor.mark_count() == 1

  // Only the roster could issue the duty again.
  monitor.release(roster)
  expect monitor.collect() == Freed { objects: 1, watchers: 0 }
  expect monitor.mark_count() == 0
  monitor.tell_allowed("cancel", [plan])
  expect monitor.tell("cancel", [plan]) == ["canceled plan: [#0, #1]"]
}

test "a roster that outlives many plans leaves nothing piled up" {
  var monitor = Monitor.new([renewable_roster(), stale_duty()])
  (roster, duty) = (monitor.allocate(), monitor.allocate())
  for _ in 0..100 {
    plan = monitor.allocate()
    expect plan.slot == 2
    monitor.tell_allowed("assign", [plan, roster])
    monitor.tell_allowed("issue", [roster, duty])
    monitor.release(plan)
    expect monitor.collect() == Freed { objects: 1, watchers: 3 }
  }

  expect monitor.watcher_count() == 0 and monitor.mark_count() == 0
}

test "a rule with eight roles is collected by whichever of them dies" {
  // Each event joins one more object, and the last event is forbidden a second time.
  roles = List.filled_by(8, role => "role {role}")
  var rule = Rule { name: "relay", roles, events: [], start: "0", moves: [], forbidden: [] }
  for role in 0..8 {
    rule.events.push(EventRoles { name: "join {role}", roles: roles[max(role - 1, 0)..role + 1] })
    rule.moves.push(Move { from: "{role}", on: "join {role}", to: "{role + 1}" })
  }

  rule.forbidden.push(Forbidden { state: "8", on: "join 7" })
  var monitor = Monitor.new([rule])
  objects = List.filled_by(8, _ => monitor.allocate())
  for role in 0..8 {
    monitor.tell_allowed("join {role}", objects[max(role - 1, 0)..role + 1])
  }

  dying = each(0..8)
  monitor.release(objects[dying])

  // The watcher that ends at the dead object is always freed. The deepest one needs the last two.
  expect monitor.collect().watchers == if dying == 6 { 2 } else { 1 }
  if dying < 6 {
    expect monitor.tell("join 7", objects[6..]) == ["relay: [#0, #1, #2, #3, #4, #5, #6, #7]"]
  }
}

test "a monitor with no rules still collects objects" {
  var monitor = Monitor.new([])
  expect monitor.collect() == Freed { objects: 0, watchers: 0 }
  monitor.release(monitor.allocate())
  expect monitor.collect() == Freed { objects: 1, watchers: 0 }
}

test "rules that share a table keep their own watchers" {
  // Only the first rule's watcher has a future once its changed plan is dead.
  var monitor = Monitor.new([renewable_roster(), stale_duty()])
  (plan, roster) = (monitor.allocate(), monitor.allocate())
  monitor.tell_allowed("assign", [plan, roster])
  monitor.tell_allowed("change", [plan])
  monitor.release(plan)
  expect monitor.collect() == Freed { objects: 1, watchers: 1 }
  monitor.tell_allowed("issue", [roster, monitor.allocate()])
  expect monitor.watcher_count() == 1
  expect monitor.tell("use", [roster]) == ["stale roster: [#0, #1]"]
}

test "if two monitors draw one identity, an event that has no place panics, and isn't skipped" {
  sim.allow_panics(1)
  rule_list = each(List<Rule>(), [uncertified_plane()])
  expect tasks.isolated(f: () => {
    use = with Random = FakeRandom.new() { Monitor.new([renewable_roster()]).event("use") }
    var monitor = with Random = FakeRandom.new() { Monitor.new(rule_list) }
    monitor.observe(use, [monitor.allocate()]).size
  }) fails tasks.StopReport { .. }
}

test "a rule still finds its own watchers among many that only another rule has kept" {
  var monitor = Monitor.new([renewable_roster(), stale_duty()])
  roster = monitor.allocate()
  plans = List.filled_by(200, _ => monitor.allocate())
  for plan in plans { monitor.tell_allowed("assign", [plan, roster]) }

  // Only the first rule keeps the changed plans. The table is compacted once the others have gone.
  for plan in plans[..10] { monitor.tell_allowed("change", [plan]) }
  for dying in [plans[..10], plans[11..]] {
    for plan in dying { monitor.release(plan) }
    _ = monitor.collect()
  }

  (late_plan, duty) = (monitor.allocate(), monitor.allocate())
  monitor.tell_allowed("assign", [late_plan, roster])
  monitor.tell_allowed("issue", [roster, duty])
  for plan in [plans[10], late_plan] { monitor.tell_allowed("change", [plan]) }
  expect monitor.tell("sign in", [duty])
    == ["stale duty: [#11, #0, #202]", "stale duty: [#201, #0, #202]"]
  expect monitor.tell("use", [roster]).size == 12
}
