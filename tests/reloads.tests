// A running monitor is given other rules.
import watchers {
  Account, Event, Freed, Misuse, Monitor, Move, Object, Rule, UnknownEvent, WrongObjectCount,
}
import ../test/samples {
  backward, crewed, renewable_roster, stale_roster, unbriefed, unfiled, used_twice,
}
import ./driver { Driver, refusal_of }

const stale = "stale roster: [#0, #1]"

test "a kept rule remembers a dead plan, and an added one starts afresh, in the new order" {
  var driver = Driver.new([stale_roster()], 3)
  driver.tell_allowed("assign", [0, 1])
  driver.tell_allowed("change", [0])
  driver.let_die([0])
  driver.tell_allowed("use", [2])

  expect driver.reload([used_twice(), backward(stale_roster())])
    == Account { kept: ["stale roster"], added: ["used twice"] }
  driver.tell_allowed("use", [2])
  expect driver.tell("use", [2]) == ["used twice: [#2]"]
  expect driver.tell("use", [1]) == [stale]
  expect driver.tell("use", [1]) == ["used twice: [#1]", stale]

  expect driver.reload([backward(stale_roster()), used_twice()])
    == Account { kept: ["stale roster", "used twice"] }
  expect driver.tell("use", [1]) == [stale, "used twice: [#1]"]
  expect driver.monitor.allocate().number == 3
}

test "a retired rule leaves the counts at once, keeps its events, and comes back with no memory" {
  all = [unbriefed(), stale_roster(), unfiled()]
  var driver = Driver.new(all, 4)
  for plan in 1..=3 { driver.tell_allowed("assign", [plan, 0]) }
  driver.tell_allowed("brief", [1, 0])
  driver.tell_allowed("file", [1])
  driver.tell_allowed("change", [2])
  _ = driver.monitor.collect()
  expect driver.monitor.watcher_count() == 5 and driver.monitor.mark_count() == 2

  expect driver.reload([stale_roster()])
    == Account { kept: ["stale roster"], retired: ["unbriefed", "unfiled"], dropped_watchers: 2 }
  expect driver.monitor.watcher_count() == 3 and driver.monitor.mark_count() == 0
  driver.tell_allowed("fly", [0])
  expect driver.monitor.observe(driver.monitor.event("fly"), [driver.objects[0]]).is_empty()
  expect driver.tell("fly", [0, 1]) fails WrongObjectCount { event: "fly", expected: 1, given: 2 }
  expect driver.tell("use", [0]) == ["stale roster: [#2, #0]"]

  driver.reload(all)
  driver.tell_allowed("fly", [0])
  expect driver.tell("depart", [1]) == ["unfiled: [#1]"]
}

test "an amended rule is restarted by a reload, and not by its preview" {
  var driver = Driver.new([stale_roster()], 2)
  amended = renewable_roster()
  driver.tell_allowed("assign", [0, 1])
  driver.tell_allowed("change", [0])
  account = Account { restarted: ["stale roster"], dropped_watchers: 1 }
  expect driver.monitor.preview([amended]) == account
  expect driver.tell("use", [1]) == [stale]

  expect driver.reload([amended]) == account and driver.monitor.watcher_count() == 0
  driver.tell_allowed("change", [0])
  driver.tell_allowed("use", [1])
  driver.tell_allowed("assign", [0, 1])
  driver.tell_allowed("change", [0])
  expect driver.tell("use", [1]) == [stale]
  driver.tell_allowed("assign", [0, 1])
  driver.tell_allowed("use", [1])
}

test "a refused reload changes nothing, and nor does a preview" {
  var driver = Driver.new([stale_roster(), unfiled()], 2)
  driver.tell_allowed("assign", [0, 1])
  driver.tell_allowed("change", [0])
  expect refusal_of(() => { _ = driver.monitor.reload([unbriefed(), unbriefed()]) })
    == "rule unbriefed: the name unbriefed is repeated"
  _ = driver.monitor.preview([unbriefed()])
  expect driver.monitor.event("fly") fails UnknownEvent { name: "fly" }
  expect driver.tell("depart", [0]) == ["unfiled: [#0]"]

  driver.reload([stale_roster()])
  refusal = "rule crewed: the monitor knows depart with a different number of objects"
  expect refusal_of(() => { _ = driver.monitor.reload([crewed()]) }) == refusal
  expect refusal_of(() => { _ = driver.monitor.preview([crewed()]) }) == refusal
  expect driver.tell("use", [1]) == [stale]
}

test "a reload with no rules leaves the objects, holds and links, and collects nothing" {
  var driver = Driver.new([stale_roster()], 3)
  (first, second, third) = (driver.objects[0], driver.objects[1], driver.objects[2])
  driver.monitor.hold(first)
  driver.monitor.link(first, second)
  for object in [second, third] { driver.monitor.release(object) }
  expect driver.reload([]) == Account { retired: ["stale roster"] }
  expect driver.monitor.object_count() == 3

  expect driver.monitor.collect().objects == 1 and not driver.monitor.is_alive(third)
  expect driver.tell("use", [2]) fails Misuse.dead_object(_)
  for objects in [0, 2] {
    driver.monitor.release(first)
    expect driver.monitor.collect() == Freed { objects, watchers: 0 }
  }
}

test "copies that are reloaded separately both take the events that they had when copied" {
  var driver = Driver.new([stale_roster()], 2)
  driver.tell_allowed("assign", [0, 1])
  driver.tell_allowed("change", [0])
  var twin = copy driver
  driver.reload([unfiled(), stale_roster()])
  twin.reload([unbriefed(), used_twice()])

  // It makes no difference which of them looked the event up, or when.
  twin.events["use"] = driver.monitor.event("use")
  expect driver.tell("use", [1]) == [stale]
  twin.tell_allowed("use", [1])
  expect twin.tell("use", [1]) == ["used twice: [#1]"]
}
