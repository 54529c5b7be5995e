// An airline checks that no crew roster is used after its flight plan has changed.
import watchers { EventRoles, Forbidden, Monitor, Move, Rule }

fn stale_roster() -> Rule {
  Rule {
    name: "stale roster",
    roles: ["plan", "roster"],
    events: [
      EventRoles { name: "assign", roles: ["plan", "roster"] },
      EventRoles { name: "change", roles: ["plan"] },
      EventRoles { name: "use", roles: ["roster"] },
    ],
    start: "unassigned",
    moves: [
      Move { from: "unassigned", on: "assign", to: "current" },
      Move { from: "current", on: "change", to: "stale" },
    ],
    forbidden: [Forbidden { state: "stale", on: "use" }],
  }
}

fn collect(edit monitor: Monitor, occasion: Str) {
  freed = monitor.collect()
  objects = freed.objects.with_noun("object", "objects")
  watchers_freed = freed.watchers.with_noun("watcher", "watchers")
  Console.print("{occasion}: freed {objects} and {watchers_freed}, {monitor.watcher_count()} left")
}

fn main() {
  var monitor = Monitor.new([stale_roster()])
  (assign, change, use) = (monitor.event("assign"), monitor.event("change"), monitor.event("use"))

  // One roster flies a thousand plans, which only the schedule refers to. One of them changes.
  (schedule, roster) = (monitor.allocate(), monitor.allocate())
  for flight in 0..1000 {
    plan = monitor.allocate()
    monitor.link(schedule, plan)
    monitor.release(plan)
    _ = monitor.observe(assign, [plan, roster])
    if flight == 415 { _ = monitor.observe(change, [plan]) }
  }

  collect(edit monitor, "schedule in use")

  // A dead plan can't change, so only the changed plan's watcher still has a future.
  monitor.release(schedule)
  collect(edit monitor, "schedule dropped")
  for violation in monitor.observe(use, [roster]) { Console.print("violation of {violation}") }

  monitor.release(roster)
  collect(edit monitor, "roster dropped")
}
