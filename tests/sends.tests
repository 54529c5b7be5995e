// An event is sent to one rule alone.
import watchers { EventNotInRule, Forbidden, Misuse, Move, Rule, UnknownRule }
import ../samples { renewable_roster, stale_roster, unbriefed, unfiled, used_twice }
import ./reloads { Program }
import ./strangers { refusal_of }

// Returns the rule's violations as text.
fn Program.send(edit self, rule: Str, name: Str, numbers: [Int]) -> List<Text> {
  objects = numbers.map(number => @objects[number])
  @monitor.send(rule, @events[name], objects).map(violation => "{violation}")
}

fn Program.send_allowed(edit self, rule: Str, name: Str, numbers: [Int]) {
  expect @send(rule, name, numbers).is_empty()
}

fn Program.refusal(edit self, rule: Str, name: Str, numbers: [Int]) -> Text {
  refusal_of(() => { _ = @send(rule, name, numbers) })
}

fn Program.let_die(edit self, number: Int) {
  @monitor.release(@objects[number])
  _ = @monitor.collect()
}

fn filed_twice() -> Rule {
  Rule {
    ..unfiled(),
    name: "filed twice",
    events: unfiled().events[..1],
    forbidden: [Forbidden { state: "filed", on: "file" }],
  }
}

test "an added rule catches up, and the older one doesn't hear an event twice" {
  var program = Program.new([filed_twice()], 2)
  program.tell_allowed("file", [0])
  program.reload([filed_twice(), unfiled()])
  program.send_allowed("unfiled", "file", [0])
  program.tell_allowed("depart", [0])
  expect program.tell("depart", [1]) == ["unfiled: [#1]"]

  program.send_allowed("unfiled", "file", [1])
  program.tell_allowed("file", [1])
  expect program.tell("file", [0]) == ["filed twice: [#0]"]
}

test "sent events start watchers, which are reported in order and outlive their objects" {
  var program = Program.new([stale_roster()], 4)
  for plan in 1..=3 { program.tell_allowed("assign", [plan, 0]) }
  program.tell_allowed("change", [2])
  program.reload([stale_roster(), unbriefed()])
  for plan in [3, 1, 2] { program.send_allowed("unbriefed", "assign", [plan, 0]) }
  program.send_allowed("unbriefed", "brief", [2, 0])
  flight: List<Text> = ["unbriefed: [#1, #0]", "unbriefed: [#3, #0]"]
  expect program.tell("fly", [0]) == flight
  expect program.tell("use", [0]) == ["stale roster: [#2, #0]"]

  program.let_die(1)
  expect program.monitor.watcher_count() == 4
  expect program.tell("fly", [0]) == flight
  expect program.send("unbriefed", "fly", [0]) == flight
}

test "a send gives only its own rule's violations, and counts among that rule's events" {
  var program = Program.new([used_twice(), stale_roster()], 2)
  program.tell_allowed("assign", [0, 1])
  program.tell_allowed("change", [0])
  (stale, used) = ("stale roster: [#0, #1]", "used twice: [#1]")
  for _ in 0..2 { expect program.send("stale roster", "use", [1]) == [stale] }
  expect program.tell("use", [1]) == [stale]
  expect program.send("used twice", "use", [1]) == [used]
  expect program.tell("use", [1]) == [used, stale]
}

test "a name means the rule that's running under it now" {
  var program = Program.new([unfiled(), filed_twice()], 1)
  program.send_allowed("unfiled", "file", [0])
  _ = program.monitor.collect()
  expect program.monitor.watcher_count() == 0 and program.monitor.mark_count() == 1
  program.tell_allowed("depart", [0])
  program.reload([filed_twice(), unfiled()])
  program.tell_allowed("depart", [0])

  program.reload([filed_twice()])
  expect program.send("unfiled", "file", [0]) fails UnknownRule { name: "unfiled" }
  program.reload([unfiled(), filed_twice()])
  expect program.tell("depart", [0]) == ["unfiled: [#0]"]
  program.send_allowed("unfiled", "file", [0])
  program.tell_allowed("depart", [0])
  program.tell_allowed("file", [0])
}

test "a send is refused as observing would be, then for its rule, then for its event" {
  var program = Program.new([stale_roster(), unfiled()], 2), other = Program.new([unfiled()], 1)
  program.let_die(1)
  expect program.refusal("unfield", "file", [0]) == "no running rule is named unfield"
  expect program.refusal("stale roster", "file", [0]) == "rule stale roster has no event named file"
  expect program.refusal("unfield", "file", [1]) == "object #1 has been collected"
  expect program.refusal("stale roster", "file", [0, 0]) == "file takes 1 object, not 2"

  (file, other_file) = (program.events["file"], other.events["file"])
  for rule in ["unfiled", "unfield", "stale roster"] {
    expect refusal_of(() => {
      _ = program.monitor.send(rule, other_file, program.objects[..1])
    }) == "the event is another monitor's"

    expect refusal_of(() => { _ = program.monitor.send(rule, file, other.objects) })
      == "object #0 is another monitor's"
  }

  expect program.tell("depart", [0]) == ["unfiled: [#0]"]
}

test "a restarted rule catches up, except on a collected object" {
  var program = Program.new([stale_roster()], 3)
  amended = renewable_roster()
  for plan in [1, 2] { program.tell_allowed("assign", [plan, 0]) }
  for plan in [1, 2] { program.tell_allowed("change", [plan]) }
  program.let_die(2)
  expect program.reload([amended]).restarted == ["stale roster"]
  program.tell_allowed("use", [0])

  program.send_allowed("stale roster", "assign", [1, 0])
  program.send_allowed("stale roster", "change", [1])
  expect program.send("stale roster", "assign", [2, 0]) fails Misuse.dead_object(_)
  expect program.tell("use", [0]) == ["stale roster: [#1, #0]"]
}

test "a living object can stand in for a collected one that the rule ignores" {
  var program = Program.new([], 2), rule = unfiled()
  program.let_die(1)
  rule.events[0].roles.push("_")
  program.reload([rule])
  expect program.send("unfiled", "file", [0, 1]) fails Misuse.dead_object(_)
  expect program.refusal("unfiled", "file", [0, 1]) == "object #1 has been collected"
  expect program.tell("depart", [0]) == ["unfiled: [#0]"]

  program.send_allowed("unfiled", "file", [0, 0])
  program.tell_allowed("depart", [0])
}

test "a rule has the events that it lists now, even one that does nothing" {
  var program = Program.new([unfiled()], 1)
  program.reload([Rule { ..unfiled(), forbidden: [] }])
  program.send_allowed("unfiled", "depart", [0])
  program.reload([Rule { ..filed_twice(), name: "unfiled" }])
  expect program.send("unfiled", "depart", [0]) fails EventNotInRule {
    rule: "unfiled",
    event: "depart",
  }
}

test "rules that start the same watchers don't get each other's" {
  var program = Program.new([stale_roster(), unbriefed()], 3)
  program.send_allowed("unbriefed", "assign", [1, 0])
  program.send_allowed("stale roster", "assign", [2, 0])
  for plan in [1, 2] { program.tell_allowed("change", [plan]) }
  expect program.monitor.watcher_count() == 2
  expect program.tell("use", [0]) == ["stale roster: [#2, #0]"]
  expect program.tell("fly", [0]) == ["unbriefed: [#1, #0]"]

  program.tell_allowed("assign", [1, 0])
  expect program.monitor.watcher_count() == 3
  expect program.tell("use", [0]) == ["stale roster: [#2, #0]"]
}
