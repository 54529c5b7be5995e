// An event is sent to one rule alone.
import watchers { EventNotInRule, Forbidden, Misuse, Move, Rule, UnknownRule }
import ../test/samples { renewable_roster, stale_roster, unbriefed, unfiled, used_twice }
import ./driver { Driver, refusal_of }

fn filed_twice() -> Rule {
  Rule {
    ..unfiled(),
    name: "filed twice",
    events: unfiled().events[..1],
    forbidden: [Forbidden { state: "filed", on: "file" }],
  }
}

test "an added rule catches up, and the older one doesn't hear an event twice" {
  var driver = Driver.new([filed_twice()], 2)
  driver.tell_allowed("file", [0])
  driver.reload([filed_twice(), unfiled()])
  driver.send_allowed("unfiled", "file", [0])
  driver.tell_allowed("depart", [0])
  expect driver.tell("depart", [1]) == ["unfiled: [#1]"]

  driver.send_allowed("unfiled", "file", [1])
  driver.tell_allowed("file", [1])
  expect driver.tell("file", [0]) == ["filed twice: [#0]"]
}

test "sent events start watchers, which are reported in order and outlive their objects" {
  var driver = Driver.new([stale_roster()], 4)
  for plan in 1..=3 { driver.tell_allowed("assign", [plan, 0]) }
  driver.tell_allowed("change", [2])
  driver.reload([stale_roster(), unbriefed()])
  for plan in [3, 1, 2] { driver.send_allowed("unbriefed", "assign", [plan, 0]) }
  driver.send_allowed("unbriefed", "brief", [2, 0])
  flight: List<Text> = ["unbriefed: [#1, #0]", "unbriefed: [#3, #0]"]
  expect driver.tell("fly", [0]) == flight
  expect driver.tell("use", [0]) == ["stale roster: [#2, #0]"]

  driver.let_die([1])
  expect driver.monitor.watcher_count() == 4
  expect driver.tell("fly", [0]) == flight
  expect driver.send("unbriefed", "fly", [0]) == flight
}

test "a send gives only its own rule's violations, and counts among that rule's events" {
  var driver = Driver.new([used_twice(), stale_roster()], 2)
  driver.tell_allowed("assign", [0, 1])
  driver.tell_allowed("change", [0])
  (stale, used) = ("stale roster: [#0, #1]", "used twice: [#1]")
  for _ in 0..2 { expect driver.send("stale roster", "use", [1]) == [stale] }
  expect driver.tell("use", [1]) == [stale]
  expect driver.send("used twice", "use", [1]) == [used]
  expect driver.tell("use", [1]) == [used, stale]
}

test "a name means the rule that's running under it now" {
  var driver = Driver.new([unfiled(), filed_twice()], 1)
  driver.send_allowed("unfiled", "file", [0])
  _ = driver.monitor.collect()
  expect driver.monitor.watcher_count() == 0 and driver.monitor.mark_count() == 1
  driver.tell_allowed("depart", [0])
  driver.reload([filed_twice(), unfiled()])
  driver.tell_allowed("depart", [0])

  driver.reload([filed_twice()])
  expect driver.send("unfiled", "file", [0]) fails UnknownRule { name: "unfiled" }
  driver.reload([unfiled(), filed_twice()])
  expect driver.tell("depart", [0]) == ["unfiled: [#0]"]
  driver.send_allowed("unfiled", "file", [0])
  driver.tell_allowed("depart", [0])
  driver.tell_allowed("file", [0])
}

test "a send is refused as observing would be, then for its rule, then for its event" {
  var driver = Driver.new([stale_roster(), unfiled()], 2), other = Driver.new([unfiled()], 1)
  driver.let_die([1])
  expect driver.refusal_to_send("unfield", "file", [0]) == "no running rule is named unfield"
  expect driver.refusal_to_send("stale roster", "file", [0])
    == "rule stale roster has no event named file"
  expect driver.refusal_to_send("unfield", "file", [1]) == "object #1 has been collected"
  expect driver.refusal_to_send("stale roster", "file", [0, 0]) == "file takes 1 object, not 2"

  (file, other_file) = (driver.events["file"], other.events["file"])
  for rule in ["unfiled", "unfield", "stale roster"] {
    expect refusal_of(() => {
      _ = driver.monitor.send(rule, other_file, driver.objects[..1])
    }) == "the event is another monitor's"

    expect refusal_of(() => { _ = driver.monitor.send(rule, file, other.objects) })
      == "object #0 is another monitor's"
  }

  expect driver.tell("depart", [0]) == ["unfiled: [#0]"]
}

test "a restarted rule catches up, except on a collected object" {
  var driver = Driver.new([stale_roster()], 3)
  amended = renewable_roster()
  for plan in [1, 2] { driver.tell_allowed("assign", [plan, 0]) }
  for plan in [1, 2] { driver.tell_allowed("change", [plan]) }
  driver.let_die([2])
  expect driver.reload([amended]).restarted == ["stale roster"]
  driver.tell_allowed("use", [0])

  driver.send_allowed("stale roster", "assign", [1, 0])
  driver.send_allowed("stale roster", "change", [1])
  expect driver.send("stale roster", "assign", [2, 0]) fails Misuse.dead_object(_)
  expect driver.tell("use", [0]) == ["stale roster: [#1, #0]"]
}

test "a living object can stand in for a collected one that the rule ignores" {
  var driver = Driver.new([], 2), rule = unfiled()
  driver.let_die([1])
  rule.events[0].roles.push("_")
  driver.reload([rule])
  expect driver.send("unfiled", "file", [0, 1]) fails Misuse.dead_object(_)
  expect driver.refusal_to_send("unfiled", "file", [0, 1]) == "object #1 has been collected"
  expect driver.tell("depart", [0]) == ["unfiled: [#0]"]

  driver.send_allowed("unfiled", "file", [0, 0])
  driver.tell_allowed("depart", [0])
}

test "a rule has the events that it lists now, even one that does nothing" {
  var driver = Driver.new([unfiled()], 1)
  driver.reload([Rule { ..unfiled(), forbidden: [] }])
  driver.send_allowed("unfiled", "depart", [0])
  driver.reload([Rule { ..filed_twice(), name: "unfiled" }])
  expect driver.send("unfiled", "depart", [0]) fails EventNotInRule {
    rule: "unfiled",
    event: "depart",
  }
}

test "rules that start the same watchers don't get each other's" {
  var driver = Driver.new([stale_roster(), unbriefed()], 3)
  driver.send_allowed("unbriefed", "assign", [1, 0])
  driver.send_allowed("stale roster", "assign", [2, 0])
  for plan in [1, 2] { driver.tell_allowed("change", [plan]) }
  expect driver.monitor.watcher_count() == 2
  expect driver.tell("use", [0]) == ["stale roster: [#2, #0]"]
  expect driver.tell("fly", [0]) == ["unbriefed: [#1, #0]"]

  driver.tell_allowed("assign", [1, 0])
  expect driver.monitor.watcher_count() == 3
  expect driver.tell("use", [0]) == ["stale roster: [#2, #0]"]
}
