// A running monitor is given other rules.
import watchers {
  Account, Event, Freed, Misuse, Monitor, Move, Object, Rule, UnknownEvent, WrongObjectCount,
}
import ../samples {
  backward, crewed, renewable_roster, stale_roster, unbriefed, unfiled, used_twice,
}
import ./previews { flaw_in }

// Looks each event up as soon as the monitor has it, and never again. Objects go by their numbers.
pub data Program { monitor: Monitor, events: Map<Text, Event> = Map(), objects: List<Object> }

pub fn Program.new(rule_list: [Rule], object_count: Size) -> Program {
  var monitor = Monitor.new(rule_list)
  objects = List.filled_by(object_count, _ => monitor.allocate())
  var program = Program { monitor, objects }
  program.look_up(rule_list)
  program
}

fn Program.look_up(edit self, rule_list: [Rule]) {
  for event in rule_list.flat_map(rule => rule.events) {
    if not @events.has(event.name) { @events[event.name] = @monitor.event(event.name) }
  }
}

pub fn Program.reload(edit self, rule_list: [Rule]) -> ignorable Account {
  account = @monitor.reload(rule_list)
  @look_up(rule_list)
  account
}

// Returns the event's violations as text.
pub fn Program.tell(edit self, name: Str, numbers: [Int]) -> List<Text> {
  objects = numbers.map(number => @objects[number])
  @monitor.observe(@events[name], objects).map(violation => "{violation}")
}

pub fn Program.tell_allowed(edit self, name: Str, numbers: [Int]) {
  expect @tell(name, numbers).is_empty()
}

const stale = "stale roster: [#0, #1]"

test "a kept rule remembers a dead plan, and an added one starts afresh, in the new order" {
  var program = Program.new([stale_roster()], 3)
  program.tell_allowed("assign", [0, 1])
  program.tell_allowed("change", [0])
  program.monitor.release(program.objects[0])
  _ = program.monitor.collect()
  program.tell_allowed("use", [2])

  expect program.reload([used_twice(), backward(stale_roster())])
    == Account { kept: ["stale roster"], added: ["used twice"] }
  program.tell_allowed("use", [2])
  expect program.tell("use", [2]) == ["used twice: [#2]"]
  expect program.tell("use", [1]) == [stale]
  expect program.tell("use", [1]) == ["used twice: [#1]", stale]

  expect program.reload([backward(stale_roster()), used_twice()])
    == Account { kept: ["stale roster", "used twice"] }
  expect program.tell("use", [1]) == [stale, "used twice: [#1]"]
  expect program.monitor.allocate().number == 3
}

test "a retired rule leaves the counts at once, keeps its events, and comes back with no memory" {
  all = [unbriefed(), stale_roster(), unfiled()]
  var program = Program.new(all, 4)
  for plan in 1..=3 { program.tell_allowed("assign", [plan, 0]) }
  program.tell_allowed("brief", [1, 0])
  program.tell_allowed("file", [1])
  program.tell_allowed("change", [2])
  _ = program.monitor.collect()
  expect program.monitor.watcher_count() == 5 and program.monitor.mark_count() == 2

  expect program.reload([stale_roster()])
    == Account { kept: ["stale roster"], retired: ["unbriefed", "unfiled"], dropped_watchers: 2 }
  expect program.monitor.watcher_count() == 3 and program.monitor.mark_count() == 0
  program.tell_allowed("fly", [0])
  expect program.monitor.observe(program.monitor.event("fly"), [program.objects[0]]).is_empty()
  expect program.tell("fly", [0, 1]) fails WrongObjectCount { event: "fly", expected: 1, given: 2 }
  expect program.tell("use", [0]) == ["stale roster: [#2, #0]"]

  program.reload(all)
  program.tell_allowed("fly", [0])
  expect program.tell("depart", [1]) == ["unfiled: [#1]"]
}

test "an amended rule is restarted by a reload, and not by its preview" {
  var program = Program.new([stale_roster()], 2)
  amended = renewable_roster()
  program.tell_allowed("assign", [0, 1])
  program.tell_allowed("change", [0])
  account = Account { restarted: ["stale roster"], dropped_watchers: 1 }
  expect program.monitor.preview([amended]) == account
  expect program.tell("use", [1]) == [stale]

  expect program.reload([amended]) == account and program.monitor.watcher_count() == 0
  program.tell_allowed("change", [0])
  program.tell_allowed("use", [1])
  program.tell_allowed("assign", [0, 1])
  program.tell_allowed("change", [0])
  expect program.tell("use", [1]) == [stale]
  program.tell_allowed("assign", [0, 1])
  program.tell_allowed("use", [1])
}

test "a refused reload changes nothing, and nor does a preview" {
  var program = Program.new([stale_roster(), unfiled()], 2)
  program.tell_allowed("assign", [0, 1])
  program.tell_allowed("change", [0])
  expect flaw_in(() => { _ = program.monitor.reload([unbriefed(), unbriefed()]) })
    == "rule unbriefed: the name unbriefed is repeated"
  _ = program.monitor.preview([unbriefed()])
  expect program.monitor.event("fly") fails UnknownEvent { name: "fly" }
  expect program.tell("depart", [0]) == ["unfiled: [#0]"]

  program.reload([stale_roster()])
  refusal = "rule crewed: the monitor knows depart with a different number of objects"
  expect flaw_in(() => { _ = program.monitor.reload([crewed()]) }) == refusal
  expect flaw_in(() => { _ = program.monitor.preview([crewed()]) }) == refusal
  expect program.tell("use", [1]) == [stale]
}

test "a reload with no rules leaves the objects, holds and links, and collects nothing" {
  var program = Program.new([stale_roster()], 3)
  (first, second, third) = (program.objects[0], program.objects[1], program.objects[2])
  program.monitor.hold(first)
  program.monitor.link(first, second)
  for object in [second, third] { program.monitor.release(object) }
  expect program.reload([]) == Account { retired: ["stale roster"] }
  expect program.monitor.object_count() == 3

  expect program.monitor.collect().objects == 1 and not program.monitor.is_alive(third)
  expect program.tell("use", [2]) fails Misuse.dead_object(_)
  for objects in [0, 2] {
    program.monitor.release(first)
    expect program.monitor.collect() == Freed { objects, watchers: 0 }
  }
}

test "copies that are reloaded separately both take the events that they had when copied" {
  var program = Program.new([stale_roster()], 2)
  program.tell_allowed("assign", [0, 1])
  program.tell_allowed("change", [0])
  var twin = copy program
  program.reload([unfiled(), stale_roster()])
  twin.reload([unbriefed(), used_twice()])

  // It makes no difference which of them looked the event up, or when.
  twin.events["use"] = program.monitor.event("use")
  expect program.tell("use", [1]) == [stale]
  twin.tell_allowed("use", [1])
  expect twin.tell("use", [1]) == ["used twice: [#1]"]
}
