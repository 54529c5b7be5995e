// Runs millions of watchers through the built package, checks every count, and prints the times.
// An argument sets the number of flight plans.
import random
import watchers { Monitor, Object }
import ./samples { stale_roster }
import ./timing { time_step }

const plans_per_roster = 10

fn count_violations(edit monitor: Monitor, name: Str, objects: [Object]) -> Int {
  event = monitor.event(name)
  var count = 0
  for object in objects { count += monitor.observe(event, [object]).size }
  count
}

// The plans form one long chain, and each roster flies a few that are far apart.
fn run_a_season(plan_count: Size) {
  var monitor = Monitor.new([stale_roster()]), plans = List<Object>(), rng = random.new(1)
  assign = monitor.event("assign")
  rosters = List.filled_by(plan_count.ceil_div(plans_per_roster), _ => monitor.allocate())
  time_step("allocate and link {plan_count.with_commas()} plans", plan_count, () => {
    plans = List.filled_by(plan_count, _ => monitor.allocate())
    for at in 1..plan_count {
      monitor.link(plans[at - 1], plans[at])
      monitor.release(plans[at])
    }

    monitor.object_count() - rosters.size
  })

  time_step("assign each a roster", plan_count, () => {
    for plan in plans {
      _ = monitor.observe(assign, [plan, rosters[rng.below(rosters.size)]])
    }

    monitor.watcher_count()
  })

  time_step("use every roster", 0, () => count_violations(edit monitor, "use", rosters))
  changed = plans.filter(plan => plan.number % 100 == 0)
  time_step("change 1% of the plans", 0, () => count_violations(edit monitor, "change", changed))
  time_step("collect, with everything alive", 0, () => monitor.collect().watchers)
  monitor.release(plans[0])
  time_step(
    "collect, with the plans dead",
    plan_count - changed.size,
    () => monitor.collect().watchers,
  )
  time_step(
    "use every roster again",
    changed.size,
    () => count_violations(edit monitor, "use", rosters),
  )
  for roster in rosters { monitor.release(roster) }
  time_step("collect, with everything dead", changed.size, () => monitor.collect().watchers)
}

// One plan has every link and every watcher, so any search through those would take hours.
fn run_one_busy_plan(roster_count: Size) {
  var monitor = Monitor.new([stale_roster()])
  (assign, plan) = (monitor.event("assign"), monitor.allocate())
  rosters = List.filled_by(roster_count, _ => monitor.allocate())
  time_step(
    "link and assign {roster_count.with_commas()} rosters to one plan",
    roster_count,
    () => {
      for roster in rosters {
        monitor.link(plan, roster)
        monitor.release(roster)
        _ = monitor.observe(assign, [plan, roster])
      }

      monitor.watcher_count()
    },
  )

  time_step("change it, and use them all", roster_count, () => {
    count_violations(edit monitor, "change", [plan])
      + count_violations(edit monitor, "use", rosters)
  })

  time_step("unlink half, and collect", roster_count / 2, () => {
    for roster in rosters[..roster_count / 2] { monitor.unlink(plan, roster) }
    monitor.collect().watchers
  })
}

data NotAPositiveNumber {}

fn main() {
  var count = 2_000_000
  if Env.args() is [arg] { count = arg.to_int() else fail NotAPositiveNumber {} }
  if count < 1 { fail NotAPositiveNumber {} }
  run_a_season(count)
  run_one_busy_plan(count)
}
