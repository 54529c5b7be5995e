// Checks that freeing all of a roster's watchers costs no more than its plans and duties do.
import random { Rng }
import unix
import watchers { Freed, Monitor, Object, Rule }
import ./letter_rules { allocate_many, rule_of }
import ./samples { stale_duty }
import ./timing { Timing, expect_count, expect_reports, judge, time_collection }

data Family { roster: Object, plans: List<Object>, duties: List<Object> }

// The roster has this many plans, and as many duties.
fn add_family(edit monitor: Monitor, count: Size) -> Family {
  roster = monitor.allocate()
  (plans, duties) = (allocate_many(edit monitor, count), allocate_many(edit monitor, count))
  for plan in plans { expect_reports(edit monitor, "assign", [plan, roster], "[]") }
  for duty in duties { expect_reports(edit monitor, "issue", [roster, duty], "[]") }
  Family { roster, plans, duties }
}

fn release_all(edit monitor: Monitor, objects: [Object]) {
  for object in objects { monitor.release(object) }
}

fn expect_collection(edit monitor: Monitor, expected: Freed, watchers_left: Size) {
  freed = monitor.collect()
  expect_count("freed objects", freed.objects, expected.objects)
  expect_count("freed watchers", freed.watchers, expected.watchers)
  expect_count("watchers", monitor.watcher_count(), watchers_left)
  expect_count("marks", monitor.mark_count(), 0)
}

fn lose_the_plans() {
  var monitor = Monitor.new([stale_duty()])
  Family { roster, plans, duties } = add_family(edit monitor, 5_000)
  release_all(edit monitor, plans)
  expect_collection(edit monitor, Freed { objects: 5_000, watchers: 25_005_000 }, 0)

  plan = monitor.allocate()
  expect_reports(edit monitor, "assign", [plan, roster], "[]")
  expect_reports(edit monitor, "issue", [roster, duties[0]], "[]")
  expect_reports(edit monitor, "change", [plan], "[]")
  expect_reports(edit monitor, "sign in", [duties[0]], "[stale duty: [#10001, #0, #5001]]")
  expect_reports(edit monitor, "sign in", [duties[1]], "[]")
}

fn lose_the_duties() {
  var monitor = Monitor.new([stale_duty()])
  Family { roster, plans, duties } = add_family(edit monitor, 5_000)
  release_all(edit monitor, duties)
  expect_collection(edit monitor, Freed { objects: 5_000, watchers: 25_000_000 }, 5_000)

  duty = monitor.allocate()
  expect_reports(edit monitor, "issue", [roster, duty], "[]")
  expect_reports(edit monitor, "change", [plans[0]], "[]")
  expect_reports(edit monitor, "sign in", [duty], "[stale duty: [#1, #0, #10001]]")
}

fn lose_the_plans_of_many_rosters() {
  var monitor = Monitor.new([stale_duty()])
  for _ in 0..10_000 {
    family = add_family(edit monitor, 50)
    release_all(edit monitor, family.plans)
  }

  expect_collection(edit monitor, Freed { objects: 500_000, watchers: 25_500_000 }, 0)
}

fn time_whole_run<E>(load: Str, run: fn() fails E) -> Timing fails E {
  start = Clock.monotonic()
  run()
  Timing { load, time: Clock.monotonic() - start, yardstick: 1s, leeway: 1 }
}

// In the variations, a plan has the role a, a roster b, and a duty c.
const assign = "ab"
const issue = "bc"

// A rule of the same shape as stale duty, and the roles whose objects all die.
data Variation {
  // The role x is an airline, which owns the plans.
  roles: Text,
  // This event makes a duty stale, and the next is then forbidden.
  spoiler: Text,
  forbidden: Text,
  // Whether the roster alone can spoil a duty that's issued after it closes. That calls for marks.
  can_close: Bool,
  // Whether every second plan is approved first. It then ignores a closing.
  has_approvals: Bool,
  // Whether another rule shares the rows of the plans with their roster.
  is_shared: Bool,
  dying: Text,
}

fn random_variation(edit rng: Rng) -> Variation {
  Variation {
    roles: ["abc", "bac", "xabc"][rng.below(3)],
    spoiler: ["a1", "b1", "ab1"][rng.below(3)],
    forbidden: ["a2", "b2", "c2", "ac2"][rng.below(4)],
    can_close: rng.below(2) == 0,
    has_approvals: rng.below(2) == 0,
    is_shared: rng.below(2) == 0,
    dying: ["a", "c", "ac", "ab", "bc", "abc"][rng.below(6)],
  }
}

fn Variation.rules(self) -> List<Rule> {
  var moves: List<(Str, Str, Str)> = [("new", assign, "ok")]
  if @roles.has('x') { moves = [("new", "xa", "owned"), ("owned", assign, "ok")] }
  moves.append([("ok", issue, "out"), ("out", @spoiler, "stale")])
  moves.append([("ok", "a3", "approved"), ("approved", issue, "out")])
  if @can_close {
    moves.append([("ok", "b4", "closed"), ("closed", issue, "late"), ("late", "b6", "stale")])
  }

  var rules: List<Rule> = [rule_of("variation", @roles, moves, ("stale", @forbidden))]
  if @is_shared {
    rules.push(rule_of("other", @roles.replace("x", ""), [("new", assign, "ok")], ("ok", "b5")))
  }

  rules
}

// Returns none if the collection keeps a watcher of a plan with a duty.
fn Variation.collecting(self, count: Size) -> Duration? {
  var monitor = Monitor.new(@rules())
  (airline, roster) = (monitor.allocate(), monitor.allocate())
  (plans, duties) = (allocate_many(edit monitor, count), allocate_many(edit monitor, count))
  for at, plan in plans {
    if @roles.has('x') { expect_reports(edit monitor, "xa", [airline, plan], "[]") }
    expect_reports(edit monitor, assign, [plan, roster], "[]")
    if @has_approvals and at % 2 == 0 { expect_reports(edit monitor, "a3", [plan], "[]") }
  }

  for duty in duties { expect_reports(edit monitor, issue, [roster, duty], "[]") }
  if @dying.has('a') { release_all(edit monitor, plans) }
  if @dying.has('b') { monitor.release(roster) }
  if @dying.has('c') { release_all(edit monitor, duties) }
  (time, _) = time_collection(edit monitor)
  if monitor.watcher_count() > 3 * count { return none }

  // The next collection reads whatever marks this one has left.
  time + time_collection(edit monitor).0
}

// Forty times the plans and duties take about forty times as long, and not 1,600.
fn time_variations() -> List<Timing> {
  var rng = random.new(0), timings = List<Timing>()
  while timings.size < 200 {
    variation = random_variation(edit rng)
    few = variation.collecting(20) else continue
    time = variation.collecting(800) else panic("the same watchers go, however many there are")
    timings.push(Timing { load: "collect {variation}", time, yardstick: few * 40 })
  }

  timings
}

fn main() -> u8 {
  runs = [
    time_whole_run("lose the plans", lose_the_plans),
    time_whole_run("lose the duties", lose_the_duties),
    time_whole_run("lose the plans of many rosters", lose_the_plans_of_many_rosters),
  ]

  code = judge(runs + time_variations())

  :ok(_, _, peak) = Process.resource_usage() else panic("a process can read its own usage")
  if peak >= 100_000_000 { panic("the peak was {peak / 1_000_000} MB") }
  code
}
