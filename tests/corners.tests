// Short histories at the edges of what a rule, a collection and a reload can do.
import watchers { Account, EventRoles, Forbidden, Freed, Move, Rule }
import ../test/samples { crewed, stale_roster, unfiled }
import ./driver { Driver, refusal_of }

test "a released object can be used and held again, until a collection finds it" {
  var driver = Driver.new([stale_roster()], 2)
  plan = driver.objects[0]
  driver.monitor.release(plan)
  driver.tell_allowed("assign", [0, 1])
  driver.monitor.hold(plan)
  expect driver.monitor.collect() == Freed { objects: 0, watchers: 0 }

  driver.monitor.release(plan)
  driver.tell_allowed("change", [0])
  expect driver.monitor.collect() == Freed { objects: 1, watchers: 0 }
  expect refusal_of(() => driver.monitor.hold(plan)) == "object #0 has been collected"
  expect driver.tell("use", [1]) == ["stale roster: [#0, #1]"]
}

test "one object can play two roles" {
  var driver = Driver.new([stale_roster()], 1)
  driver.tell_allowed("assign", [0, 0])
  driver.tell_allowed("change", [0])
  expect driver.tell("use", [0]) == ["stale roster: [#0, #0]"]
  expect driver.let_die([0]) == Freed { objects: 1, watchers: 1 }
}

test "a forbidden event that also has a move is reported once, even after a collection" {
  var rule = stale_roster()
  rule.moves.push(Move { from: "stale", on: "use", to: "reported" })
  var driver = Driver.new([rule], 2)
  driver.tell_allowed("assign", [0, 1])
  driver.tell_allowed("change", [0])
  expect driver.tell("use", [1]) == ["stale roster: [#0, #1]"]
  driver.tell_allowed("use", [1])
  expect driver.monitor.collect() == Freed { objects: 0, watchers: 1 }
  expect driver.monitor.mark_count() == 1

  driver.tell_allowed("assign", [0, 1])
  driver.tell_allowed("change", [0])
  driver.tell_allowed("use", [1])
  expect driver.let_die([0]) == Freed { objects: 1, watchers: 0 }
  expect driver.monitor.mark_count() == 0
}

test "of two violations whose objects begin alike, the shorter comes first" {
  rule = Rule {
    name: "open",
    roles: ["plan", "roster"],
    events: [
      EventRoles { name: "file", roles: ["plan"] },
      EventRoles { name: "assign", roles: ["plan", "roster"] },
      EventRoles { name: "audit", roles: [] },
    ],
    start: "new",
    moves: [
      Move { from: "new", on: "file", to: "filed" },
      Move { from: "filed", on: "assign", to: "staffed" },
    ],
    forbidden: ["filed", "staffed"].map(state => Forbidden { state, on: "audit" }),
  }

  var driver = Driver.new([rule], 3)
  for plan in [1, 0] { driver.tell_allowed("file", [plan]) }
  driver.tell_allowed("assign", [0, 2])
  expect driver.tell("audit", []) == ["open: [#0]", "open: [#0, #2]", "open: [#1]"]
}

test "a watcher outlives every object if a new one could fill its next role" {
  rule = Rule {
    name: "grounded",
    roles: ["plane", "gate"],
    events: [
      EventRoles { name: "ground", roles: ["plane"] },
      EventRoles { name: "open", roles: ["gate"] },
    ],
    start: "ready",
    moves: [Move { from: "ready", on: "ground", to: "grounded" }],
    forbidden: [Forbidden { state: "grounded", on: "open" }],
  }

  var driver = Driver.new([rule], 1)
  driver.tell_allowed("ground", [0])
  expect driver.let_die([0]) == Freed { objects: 1, watchers: 0 }
  expect driver.monitor.object_count() == 0 and driver.monitor.watcher_count() == 1
  expect driver.tell("open", [driver.allocate()]) == ["grounded: [#0, #1]"]
}

test "the dropped watchers include those that a collection would free, and no marks" {
  var driver = Driver.new([unfiled()], 2)
  driver.tell_allowed("file", [0])
  _ = driver.monitor.collect()
  driver.tell_allowed("file", [1])
  expect driver.monitor.watcher_count() == 1 and driver.monitor.mark_count() == 1
  var twin = copy driver.monitor
  expect twin.collect().watchers == 1

  account = Account { retired: ["unfiled"], dropped_watchers: 1 }
  expect driver.monitor.preview([]) == account and driver.reload([]) == account
  expect driver.monitor.watcher_count() == 0 and driver.monitor.mark_count() == 0
}

test "a reload that changes several events' numbers of objects is refused for the first" {
  var driver = Driver.new([unfiled()], 1), rule = crewed()
  rule.events.push(EventRoles { name: "file", roles: ["plan", "roster"] })
  for first in ["depart", "file"] {
    expect refusal_of(() => { driver.reload([rule]) })
      == "rule crewed: the monitor knows {first} with a different number of objects"
    rule.events.reverse()
  }

  expect driver.tell("depart", [0]) == ["unfiled: [#0]"]
}
