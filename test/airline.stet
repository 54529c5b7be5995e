// Runs 60 days of a large airline's operations under three rules, and checks the totals.
// An argument sets another number of days.
import random { Rng }
import watchers { Event, Monitor, Object, Rule }
import ./samples { stale_duty, stale_roster, unfiled }

const days_kept = 30
const standing_roster_count = 2_000
const rosters_per_day = 5_000
const plans_per_roster = 4
const duties_per_roster = 5
const plans_per_standing_roster = 2
const checks_per_day = 70_000
const changes_per_day = 200

fn airline_rules() -> List<Rule> {
  [stale_roster(), stale_duty(), Rule { ..unfiled(), name: "unfiled plan" }]
}

data Events {
  assign: Event,
  issue: Event,
  file: Event,
  change: Event,
  use: Event,
  depart: Event,
  sign_in: Event,
}

// The schedule is the held object that links to the rest.
data Day {
  schedule: Object,
  rosters: List<Object> = [],
  plans: List<Object> = [],
  duties: List<Object> = [],
}

// The digest depends on each violation's rule and objects, and on their order.
data Totals {
  violations: Int = 0,
  digest: u64 = 0,
  freed_objects: Int = 0,
  freed_watchers: Int = 0,
}

type Airline {
  monitor: Monitor,
  events: Events,
  rng: Rng,
  standing_rosters: List<Object>,
  days: List<Day> = [],
  totals: Totals = Totals {},
}

fn Airline.new() -> Airline {
  var monitor = Monitor.new(airline_rules())
  events = Events {
    assign: monitor.event("assign"),
    issue: monitor.event("issue"),
    file: monitor.event("file"),
    change: monitor.event("change"),
    use: monitor.event("use"),
    depart: monitor.event("depart"),
    sign_in: monitor.event("sign in"),
  }

  standing_rosters = List.filled_by(standing_roster_count, _ => monitor.allocate())
  Airline { monitor, events, rng: random.new(1), standing_rosters }
}

fn Airline.observe(edit self, event: Event, objects: [Object]) {
  for violation in @monitor.observe(event, objects) {
    @totals.violations += 1
    @totals.digest = @totals.digest *% 31 +% u64(violation.rule.size)
    for object in violation.objects { @totals.digest = @totals.digest *% 31 +% u64(object.number) }
  }
}

fn Airline.allocate_under(edit self, schedule: Object) -> Object {
  object = @monitor.allocate()
  @monitor.link(schedule, object)
  @monitor.release(object)
  object
}

fn Airline.plan_day(edit self) {
  var day = Day { schedule: @monitor.allocate() }
  for _ in 0..rosters_per_day {
    roster = @allocate_under(day.schedule)
    day.rosters.push(roster)
    for _ in 0..plans_per_roster {
      plan = @allocate_under(day.schedule)
      day.plans.push(plan)
      @observe(@events.assign, [plan, roster])
      if @rng.below(1000) > 0 { @observe(@events.file, [plan]) }
    }

    for _ in 0..duties_per_roster {
      duty = @allocate_under(day.schedule)
      day.duties.push(duty)
      @observe(@events.issue, [roster, duty])
    }
  }

  for at in 0..standing_roster_count {
    for _ in 0..plans_per_standing_roster {
      @observe(@events.assign, [pick(edit @rng, day.plans), @standing_rosters[at]])
    }
  }

  @days.push(day)
}

fn pick(edit rng: Rng, objects: [Object]) -> Object { objects[rng.below(objects.size)] }

fn Airline.fly_day(edit self) {
  roster_count = standing_roster_count + @days.size * rosters_per_day
  for _ in 0..checks_per_day + changes_per_day {
    day = @rng.below(@days.size)
    choice = @rng.below(checks_per_day + changes_per_day)
    if choice >= checks_per_day {
      @observe(@events.change, [pick(edit @rng, @days[day].plans)])
    } else if choice % 3 == 0 {
      @observe(@events.depart, [pick(edit @rng, @days[day].plans)])
    } else if choice % 3 == 1 {
      @observe(@events.sign_in, [pick(edit @rng, @days[day].duties)])
    } else if @rng.below(roster_count) < standing_roster_count {
      @observe(@events.use, [pick(edit @rng, @standing_rosters)])
    } else {
      @observe(@events.use, [pick(edit @rng, @days[day].rosters)])
    }
  }
}

fn Airline.end_day(edit self) {
  if @days.size > days_kept { @monitor.release(@days.remove(0).schedule) }
  freed = @monitor.collect()
  @totals.freed_objects += freed.objects
  @totals.freed_watchers += freed.watchers
}

// Adds the time that the work takes to a total.
fn timed<E>(edit total: Duration, work: fn() fails E) {
  start = Clock.monotonic()
  work()
  total += Clock.monotonic() - start
}

// This came from the package as it was before it was tuned.
const expected_summary = "98319 violations (digest 10478841011171318469), "
  + "freed 1500030 objects and 5637420 watchers, "
  + "kept 1502030 objects, 4442064 watchers and 599424 marks"

fn Airline.summary(self) -> Text {
  "{@totals.violations} violations (digest {@totals.digest}), "
    + "freed {@totals.freed_objects} objects and {@totals.freed_watchers} watchers, "
    + "kept {@monitor.object_count()} objects, {@monitor.watcher_count()} watchers "
    + "and {@monitor.mark_count()} marks"
}

data NotAPositiveNumber {}
data WrongTotals { expected: Text }

fn main() {
  var day_count = 60
  if Env.args() is [arg] { day_count = arg.to_int() else fail NotAPositiveNumber {} }
  if day_count < 1 { fail NotAPositiveNumber {} }

  var airline = Airline.new(), planning = 0s, flying = 0s, collecting = 0s
  for _ in 0..day_count {
    timed(edit planning, () => airline.plan_day())
    timed(edit flying, () => airline.fly_day())
    timed(edit collecting, () => airline.end_day())
  }

  Log.line("planning {planning.ms()} ms, flying {flying.ms()} ms, collecting {collecting.ms()} ms")
  summary = airline.summary()
  Console.print(summary)
  if day_count == 60 and summary != expected_summary {
    fail WrongTotals { expected: expected_summary }
  }
}
