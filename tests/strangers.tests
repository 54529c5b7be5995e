// A monitor is given the objects and events of another.
import watchers {
  EventNotInRule, EventRoles, Forbidden, Misuse, Monitor, Rule, UnknownRule, WrongObjectCount,
}
import ../test/samples { renewable_roster }
import ./driver { refusal_of }

const foreign_event = "the event is another monitor's"

test "an event that's kept after its monitor is replaced is refused, and hides no violation" {
  old_use = Monitor.new([renewable_roster()]).event("use")
  var reloaded = renewable_roster()
  reloaded.events.swap(1, 2)
  var monitor = Monitor.new([reloaded])
  (assign, change, use) = (monitor.event("assign"), monitor.event("change"), monitor.event("use"))
  (plan, roster) = (monitor.allocate(), monitor.allocate())
  _ = monitor.observe(assign, [plan, roster])
  _ = monitor.observe(change, [plan])
  expect refusal_of(() => { _ = monitor.observe(old_use, [roster]) }) == foreign_event
  expect "{monitor.observe(use, [roster])}" == "[stale roster: [#0, #1]]"
}

test "a monitor with the very same rules is still another monitor" {
  var other = Monitor.new([renewable_roster()]), monitor = Monitor.new([renewable_roster()])
  (other_plan, other_roster) = (other.allocate(), other.allocate())
  (plan, roster) = (monitor.allocate(), monitor.allocate())
  expect plan != other_plan and not monitor.is_alive(other_plan)

  foreign_plan = "object #0 is another monitor's"
  expect refusal_of(() => monitor.hold(other_plan)) == foreign_plan
  expect refusal_of(() => monitor.release(other_plan)) == foreign_plan
  for (from, to) in [(other_plan, roster), (roster, other_plan)] {
    expect refusal_of(() => monitor.link(from, to)) == foreign_plan
    expect refusal_of(() => monitor.unlink(from, to)) == foreign_plan
  }

  (other_use, use) = (other.event("use"), monitor.event("use"))
  expect refusal_of(() => { _ = monitor.observe(other_use, [roster]) }) == foreign_event
  expect refusal_of(() => { _ = monitor.observe(use, [other_roster]) })
    == "object #1 is another monitor's"
  expect monitor.collect().objects == 0 and monitor.object_count() == 2
}

test "an ignored object is refused too, and so is an event with the wrong number of objects" {
  var other = Monitor.new([renewable_roster()])
  other_objects = List.filled_by(1_000, _ => other.allocate())
  rule = Rule {
    name: "no notes",
    roles: ["plan"],
    events: [EventRoles { name: "note", roles: ["plan", "_"] }],
    start: "new",
    moves: [],
    forbidden: [Forbidden { state: "new", on: "note" }],
  }

  var monitor = Monitor.new([rule])
  (note, other_use, plan) = (monitor.event("note"), other.event("use"), monitor.allocate())
  expect refusal_of(() => { _ = monitor.observe(note, [plan, other_objects[999]]) })
    == "object #999 is another monitor's"
  expect refusal_of(() => { _ = monitor.observe(other_use, []) }) == foreign_event
  expect monitor.watcher_count() == 0
}

test "a program can tell these refusals from the others" {
  var other = Monitor.new([renewable_roster()]), monitor = Monitor.new([renewable_roster()])
  (stranger, dead) = (other.allocate(), monitor.allocate())
  monitor.release(dead)
  _ = monitor.collect()
  expect monitor.link(dead, stranger) fails :foreign_object(_)
  expect monitor.observe(other.event("use"), [dead]) fails Misuse.foreign_event
}

test "a copy of a monitor takes the original's objects and events, and goes its own way" {
  var monitor = Monitor.new([renewable_roster()])
  (assign, change, use) = (monitor.event("assign"), monitor.event("change"), monitor.event("use"))
  (plan, roster) = (monitor.allocate(), monitor.allocate())
  _ = monitor.observe(assign, [plan, roster])
  var twin = copy monitor
  _ = twin.observe(change, [plan])
  expect twin.observe(use, [roster]).map(violation => violation.objects) == [[plan, roster]]
  expect monitor.observe(use, [roster]).is_empty()

  // They're one monitor as far as refusals go, so their later objects can't be told apart.
  later = twin.allocate()
  expect monitor.hold(later) fails :dead_object(_)
  expect monitor.allocate() == later
}
