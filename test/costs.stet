// Checks what the README says about how long calls take. Each time is compared with another from
// the same run, so the speed of the machine doesn't matter.
import watchers { Monitor }
import ./letter_rules { allocate_many, rule_of }

// How many times longer than its yardstick a load may take.
const leeway = 8

data Timing { load: Text, time: Duration, yardstick: Duration }

// A busy machine makes some tries slower, but seldom all of them.
fn best_time<E>(work: fn() fails E) -> Duration fails E {
  var best = 24h
  for _ in 0..10 {
    start = Clock.monotonic()
    work()
    best = min(best, Clock.monotonic() - start)
  }

  best
}

// A plan has many rosters, each with a duty, and an event names the plan and one of the duties.
fn confirming_duties(roster_count: Size) -> Duration {
  moves = [("new", "ab", "assigned"), ("assigned", "bc", "issued"), ("issued", "ac", "confirmed")]
  var monitor = Monitor.new([rule_of("confirmed twice", "abc", moves, ("confirmed", "ac"))])
  (assign, issue, confirm) = (monitor.event("ab"), monitor.event("bc"), monitor.event("ac"))
  (plan, duties) = (monitor.allocate(), allocate_many(edit monitor, roster_count))
  for duty in duties {
    roster = monitor.allocate()
    _ = monitor.observe(assign, [plan, roster])
    _ = monitor.observe(issue, [roster, duty])
  }

  best_time(() => {
    for duty in duties[..200] { _ = monitor.observe(confirm, [plan, duty]) }
  })
}

fn main() -> u8 {
  timings = [
    Timing {
      load: "confirm the duties of a busy plan",
      time: confirming_duties(20_000),
      yardstick: confirming_duties(200),
    },
  ]

  too_slow = timings.filter(timing => timing.time > timing.yardstick * leeway)
  for timing in too_slow {
    Log.line("{timing.load}: {timing.time}, against {timing.yardstick}")
  }

  if too_slow.is_empty() { 0 } else { 1 }
}
