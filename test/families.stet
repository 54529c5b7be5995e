// Checks that freeing all of a roster's watchers costs no more than its plans and duties do.
import unix
import watchers { Freed, Monitor, Object, Rule }
import ./letter_rules { allocate_many, rule_of }
import ./timing { Timing, expect_count, expect_reports, judge }

// A plan has the role a, a roster b, and a duty c.
const assign = "ab"
const issue = "bc"
const change = "a"
const sign = "c"

fn stale_duty() -> Rule {
  moves = [("new", assign, "ok"), ("ok", issue, "out"), ("out", change, "stale")]
  rule_of("stale duty", "abc", moves, ("stale", sign))
}

data Family { roster: Object, plans: List<Object>, duties: List<Object> }

// The roster has this many plans, and as many duties.
fn add_family(edit monitor: Monitor, count: Size) -> Family {
  roster = monitor.allocate()
  (plans, duties) = (allocate_many(edit monitor, count), allocate_many(edit monitor, count))
  for plan in plans { expect_reports(edit monitor, assign, [plan, roster], "[]") }
  for duty in duties { expect_reports(edit monitor, issue, [roster, duty], "[]") }
  Family { roster, plans, duties }
}

fn release_all(edit monitor: Monitor, objects: [Object]) {
  for object in objects { monitor.release(object) }
}

fn expect_collection(edit monitor: Monitor, expected: Freed, watchers_left: Size) {
  freed = monitor.collect()
  expect_count("freed objects", freed.objects, expected.objects)
  expect_count("freed watchers", freed.watchers, expected.watchers)
  expect_count("watchers", monitor.watcher_count(), watchers_left)
  expect_count("marks", monitor.mark_count(), 0)
}

fn lose_the_plans() {
  var monitor = Monitor.new([stale_duty()])
  Family { roster, plans, duties } = add_family(edit monitor, 5_000)
  release_all(edit monitor, plans)
  expect_collection(edit monitor, Freed { objects: 5_000, watchers: 25_005_000 }, 0)

  plan = monitor.allocate()
  expect_reports(edit monitor, assign, [plan, roster], "[]")
  expect_reports(edit monitor, issue, [roster, duties[0]], "[]")
  expect_reports(edit monitor, change, [plan], "[]")
  expect_reports(edit monitor, sign, [duties[0]], "[stale duty: [#10001, #0, #5001]]")
  expect_reports(edit monitor, sign, [duties[1]], "[]")
}

fn lose_the_duties() {
  var monitor = Monitor.new([stale_duty()])
  Family { roster, plans, duties } = add_family(edit monitor, 5_000)
  release_all(edit monitor, duties)
  expect_collection(edit monitor, Freed { objects: 5_000, watchers: 25_000_000 }, 5_000)

  duty = monitor.allocate()
  expect_reports(edit monitor, issue, [roster, duty], "[]")
  expect_reports(edit monitor, change, [plans[0]], "[]")
  expect_reports(edit monitor, sign, [duty], "[stale duty: [#1, #0, #10001]]")
}

fn lose_the_plans_of_many_rosters() {
  var monitor = Monitor.new([stale_duty()])
  for _ in 0..10_000 {
    family = add_family(edit monitor, 50)
    release_all(edit monitor, family.plans)
  }

  expect_collection(edit monitor, Freed { objects: 500_000, watchers: 25_500_000 }, 0)
}

fn time_whole_run<E>(load: Str, run: fn() fails E) -> Timing fails E {
  start = Clock.monotonic()
  run()
  Timing { load, time: Clock.monotonic() - start, yardstick: 1s, leeway: 1 }
}

fn main() -> u8 {
  code = judge([
    time_whole_run("lose the plans", lose_the_plans),
    time_whole_run("lose the duties", lose_the_duties),
    time_whole_run("lose the plans of many rosters", lose_the_plans_of_many_rosters),
  ])

  :ok(_, _, peak) = Process.resource_usage() else panic("a process can read its own usage")
  if peak >= 100_000_000 { panic("the peak was {peak / 1_000_000} MB") }
  code
}
