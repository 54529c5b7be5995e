import ./samples { stale_duty, stale_roster, uncertified_plane }

// Returns the event's violations as text.
fn Monitor.send(edit self, name: Str, objects: [Object]) -> List<Text> {
  @observe(@event(name), objects).map(violation => "{violation}")
}

fn Monitor.send_allowed(edit self, name: Str, objects: [Object]) {
  expect @send(name, objects).is_empty()
}

test "a roster can't be used after its own plan changes, until it's assigned again" {
  var monitor = Monitor.new([stale_roster()])
  (plan, roster, other_plan) = (monitor.allocate(), monitor.allocate(), monitor.allocate())
  monitor.send_allowed("change", [plan])
  monitor.send_allowed("assign", [plan, roster])
  monitor.send_allowed("change", [other_plan])
  monitor.send_allowed("use", [roster])
  monitor.send_allowed("change", [plan])
  expect monitor.send("use", [roster]) == ["stale roster: [#0, #1]"]
  expect monitor.send("use", [roster]) == ["stale roster: [#0, #1]"]
  monitor.send_allowed("assign", [plan, roster])
  monitor.send_allowed("use", [roster])
  expect monitor.watcher_count() == 1
}

test "a watcher gathers its objects from several events" {
  var monitor = Monitor.new([stale_duty()])
  (plan, roster) = (monitor.allocate(), monitor.allocate())
  (early, late) = (monitor.allocate(), monitor.allocate())
  monitor.send_allowed("assign", [plan, roster])
  monitor.send_allowed("issue", [roster, early])
  monitor.send_allowed("change", [plan])
  monitor.send_allowed("issue", [roster, late])
  monitor.send_allowed("sign in", [late])
  expect monitor.send("sign in", [early]) == ["stale duty: [#0, #1, #2]"]
}

test "an object's first event can be a violation" {
  var monitor = Monitor.new([uncertified_plane()])
  plane = monitor.allocate()
  expect monitor.send("fly", [plane]) == ["uncertified plane: [#0]"]
  monitor.send_allowed("certify", [plane])
  monitor.send_allowed("fly", [plane])
}

test "violations are in the order of the rules, and then of the objects' numbers" {
  var monitor = Monitor.new([stale_roster(), Rule { ..stale_roster(), name: "again" }])
  roster = monitor.allocate()
  plans = List.filled_by(3, _ => monitor.allocate())
  for at in [1, 2, 0] {
    monitor.send_allowed("assign", [plans[at], roster])
    monitor.send_allowed("change", [plans[at]])
  }

  expect monitor.send("use", [roster]) == [
    "stale roster: [#1, #0]",
    "stale roster: [#2, #0]",
    "stale roster: [#3, #0]",
    "again: [#1, #0]",
    "again: [#2, #0]",
    "again: [#3, #0]",
  ]
}

test "rules that disagree with each other are refused" {
  expect Monitor.new([stale_roster(), stale_roster()]) fails InvalidRule {
    flaw: :repeated_name(_),
    ..,
  }

  var other = stale_duty()
  other.events[2].roles.push("_")
  expect Monitor.new([stale_roster(), other]) fails InvalidRule {
    rule: "stale duty",
    flaw: :different_object_count("change"),
  }
}

test "an event needs a known name and the right number of objects" {
  var monitor = Monitor.new([stale_roster()])
  plan = monitor.allocate()
  expect monitor.event("land") fails UnknownEvent { name: "land" }
  expect monitor.send("assign", [plan]) fails WrongObjectCount { expected: 2, given: 1, .. }
  expect monitor.watcher_count() == 0
}
