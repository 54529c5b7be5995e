// How the scripts take times and check counts. Most times are compared with another from the same
// run, so that the speed of the machine doesn't matter.
import watchers { Freed, Monitor, Object }

pub const tries = 10

// The leeway is how many times longer than its yardstick the load may take.
pub data Timing { load: Text, time: Duration, yardstick: Duration, leeway: Int = 8 }

// A busy machine makes some tries slower, but seldom all of them.
pub fn best_time<E>(work: fn() fails E) -> Duration fails E {
  var best = 24h
  for _ in 0..tries {
    start = Clock.monotonic()
    work()
    best = min(best, Clock.monotonic() - start)
  }

  best
}

// Returns the best time for collecting a copy of the monitor, and then collects the monitor itself.
pub fn time_collection(edit monitor: Monitor) -> (Duration, Freed) {
  var best = 24h
  for _ in 0..3 {
    var twin = copy monitor
    start = Clock.monotonic()
    _ = twin.collect()
    best = min(best, Clock.monotonic() - start)
  }

  (best, monitor.collect())
}

pub fn expect_count(what: Str, found: Int, expected: Int) {
  if found != expected { panic("there were {found} {what}, and not {expected}") }
}

// Prints how long the work takes, and checks the count that it returns.
pub fn time_step<E>(name: Str, expected: Int, work: fn() -> Int fails E) fails E {
  start = Clock.monotonic()
  found = work()
  Console.print("{(Clock.monotonic() - start).ms().with_commas().pad_start(7)} ms  {name}")
  expect_count("in the step \"{name}\"", found, expected)
}

pub fn expect_reports(edit monitor: Monitor, event: Str, objects: [Object], expected: Str) {
  found = "{monitor.observe(monitor.event(event), objects)}"
  if found != expected { panic("{event} gave {found}, and not {expected}") }
}

// Times an event that has to report nothing.
pub fn repeating(edit monitor: Monitor, name: Str, objects: [Object]) -> Duration {
  event = monitor.event(name)
  best_time(() => {
    for _ in 0..200 {
      if not monitor.observe(event, objects).is_empty() { panic("{name} was reported") }
    }
  })
}

// Logs the loads that were too slow, and returns the script's exit code.
pub fn judge(timings: [Timing]) -> u8 {
  too_slow = timings.filter(timing => timing.time > timing.yardstick * timing.leeway)
  for timing in too_slow {
    Log.line("{timing.load}: {timing.time}, against {timing.yardstick}")
  }

  if too_slow.is_empty() { 0 } else { 1 }
}
