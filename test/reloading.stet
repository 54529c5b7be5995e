// Checks what the README says about the time and the memory that reloading and catching up take.
import bytes
import watchers { Monitor, Object, Rule }
import ./letter_rules { allocate_many }
import ./samples { stale_roster, unbriefed }
import ./timing { Timing, best_time, expect_count, expect_reports, judge, repeating }

fn size_of(monitor: Monitor) -> Int {
  bytes.memory_size(monitor) else panic("a monitor is plain data")
}

fn expect_as_small(load: Str, size: Int, yardstick: Int) {
  if size > yardstick + yardstick / 10 { panic("{load}: {size} bytes, against {yardstick}") }
}

fn assign_plans(edit monitor: Monitor, roster: Object, count: Size) -> List<Object> {
  (event, plans) = (monitor.event("assign"), allocate_many(edit monitor, count))
  for plan in plans { _ = monitor.observe(event, [plan, roster]) }
  plans
}

// Times reloading, and then flights on a roster whose plans only the older rule watches.
fn adding_a_rule(plan_count: Size) -> (Duration, Duration) {
  (one, both) = ([stale_roster()], [stale_roster(), unbriefed()])
  var monitor = Monitor.new(one)
  roster = monitor.allocate()
  plans = assign_plans(edit monitor, roster, plan_count)
  reloading = best_time(() => {
    for _ in 0..20 {
      _ = monitor.reload(one)
      _ = monitor.preview(both)
      _ = monitor.reload(both)
    }
  })

  expect_count("watchers", monitor.watcher_count(), plan_count)
  flying = best_time(() => {
    for _ in 0..20_000 { expect_reports(edit monitor, "fly", [roster], "[]") }
  })

  expect_reports(edit monitor, "assign", [plans[6], roster], "[]")
  expect_count("watchers", monitor.watcher_count(), plan_count + 1)
  expect_reports(edit monitor, "fly", [roster], "[unbriefed: [#7, #0]]")
  (reloading, flying)
}

fn time_adding_a_rule() -> List<Timing> {
  (many, few) = (adding_a_rule(100_000), adding_a_rule(100))
  [
    Timing { load: "reload among many watchers", time: many.0, yardstick: few.0 },
    Timing { load: "fly under an added rule", time: many.1, yardstick: few.1 },
  ]
}

fn go_back_and_forth(edit monitor: Monitor, roster: Object, rounds: Size) {
  (one, both) = ([stale_roster()], [stale_roster(), unbriefed()])
  for _ in 0..rounds {
    _ = monitor.reload(both)
    for plan in assign_plans(edit monitor, roster, 100) { monitor.release(plan) }
    freed = monitor.collect()
    expect_count("freed objects", freed.objects, 100)
    expect_count("freed watchers", freed.watchers, 100)
    expect_count("dropped watchers", monitor.reload(one).dropped_watchers, 100)
    expect_count("watchers", monitor.watcher_count(), 0)
  }
}

// There are 10,000 rounds, and the first and last hundred are timed.
fn time_back_and_forth() -> Timing {
  var monitor = Monitor.new([stale_roster()])
  roster = monitor.allocate()
  yardstick = best_time(() => go_back_and_forth(edit monitor, roster, 10))
  size = size_of(monitor)
  go_back_and_forth(edit monitor, roster, 9_800)
  time = best_time(() => go_back_and_forth(edit monitor, roster, 10))
  expect_as_small("reload back and forth", size_of(monitor), size)
  Timing { load: "reload back and forth", time, yardstick }
}

// Returns a monitor that has only `unbriefed` left, and its roster, which has had many briefings.
// The size is from before the later half of those.
fn after_dropping(others: [Rule]) -> (Monitor, Object, Int) {
  var monitor = Monitor.new(others + [unbriefed()])
  roster = monitor.allocate()
  for plan in assign_plans(edit monitor, roster, 20_000) {
    expect_reports(edit monitor, "brief", [plan, roster], "[]")
  }

  _ = monitor.collect()
  _ = monitor.reload([unbriefed()])
  _ = monitor.collect()
  plans = assign_plans(edit monitor, roster, 20_000)
  size = size_of(monitor)
  for plan in plans { expect_reports(edit monitor, "brief", [plan, roster], "[]") }
  _ = monitor.collect()
  (monitor, roster, size)
}

// A rule that shared its rows ends up as if it had always been alone.
fn time_dropping_a_rule() -> Timing {
  var (left, roster, size) = after_dropping([stale_roster()])
  var (alone, other_roster, size_alone) = after_dropping([])
  expect_as_small("drop a rule", size, size_alone)
  expect_as_small("drop a rule, and finish the other", size_of(left), size_of(alone))
  Timing {
    load: "fly after dropping a rule",
    time: repeating(edit left, "fly", [roster]),
    yardstick: repeating(edit alone, "fly", [other_roster]),
  }
}

fn send_plans(edit monitor: Monitor, rule: Str, roster: Object, plans: [Object]) {
  event = monitor.event("assign")
  for plan in plans { _ = monitor.send(rule, event, [plan, roster]) }
}

// Two rules are added together, so they share their rows, and they catch up one after the other.
// Times flights in between, and then more sends.
fn catching_up(plan_count: Size) -> (Duration, Duration) {
  var monitor = Monitor.new([])
  (roster, plans) = (monitor.allocate(), allocate_many(edit monitor, plan_count))
  _ = monitor.reload([stale_roster(), unbriefed()])
  send_plans(edit monitor, "stale roster", roster, plans)
  flying = repeating(edit monitor, "fly", [roster])

  send_plans(edit monitor, "unbriefed", roster, plans)
  expect_count("violations", monitor.observe(monitor.event("fly"), [roster]).size, plan_count)
  sending = best_time(() => {
    for rule in ["stale roster", "unbriefed"] {
      send_plans(edit monitor, rule, roster, allocate_many(edit monitor, 200))
    }
  })

  (flying, sending)
}

fn time_catching_up() -> List<Timing> {
  (many, few) = (catching_up(100_000), catching_up(100))
  [
    Timing { load: "fly while another rule catches up", time: many.0, yardstick: few.0 },
    Timing { load: "send among many watchers", time: many.1, yardstick: few.1 },
  ]
}

fn main() -> u8 {
  judge(time_adding_a_rule() + time_catching_up() + [time_back_and_forth(), time_dropping_a_rule()])
}
