// Checks that a collection's time grows in proportion to the heap. ../builds.sh runs this.
import watchers { Freed, Monitor }
import ../letter_rules { rule_of }
import ../timing { Timing, expect_count, judge }

// Returns the best time for collecting a copy of the monitor, and then collects the monitor itself.
fn time_collection(edit monitor: Monitor) -> (Duration, Freed) {
  var best = 24h
  for _ in 0..2 {
    var twin = copy monitor
    start = Clock.monotonic()
    _ = twin.collect()
    best = min(best, Clock.monotonic() - start)
  }

  (best, monitor.collect())
}

fn time_linked_objects() -> Timing {
  var monitor = Monitor.new([])
  root = monitor.allocate()
  for _ in 0..8_000_000 {
    object = monitor.allocate()
    monitor.link(root, object)
    monitor.release(object)
  }

  (time, freed) = time_collection(edit monitor)
  expect_count("freed objects", freed.objects, 0)
  expect_count("objects", monitor.object_count(), 8_000_001)
  Timing { load: "collect among linked objects", time, yardstick: 1s, leeway: 1 }
}

// Times the collection at which the plans die, and the next.
fn collecting_stale_plans(count: Size) -> List<Duration> {
  moves = [("new", "ab", "current"), ("current", "a", "stale")]
  var monitor = Monitor.new([rule_of("stale roster", "ab", moves, ("stale", "b"))])
  (assign, change, roster) = (monitor.event("ab"), monitor.event("a"), monitor.allocate())
  for _ in 0..count {
    plan = monitor.allocate()
    _ = monitor.observe(assign, [plan, roster])
    _ = monitor.observe(change, [plan])
    monitor.release(plan)
  }

  [count, 0].map(dying_count => {
    (time, freed) = time_collection(edit monitor)
    expect_count("freed objects", freed.objects, dying_count)
    expect_count("freed watchers", freed.watchers, 0)
    time
  })
}

fn time_stale_plans() -> List<Timing> {
  (many, few) = (collecting_stale_plans(8_000_000), collecting_stale_plans(2_000_000))
  List.filled_by(2, at => Timing {
    load: "collection {at + 1} of stale plans",
    time: many[at],
    yardstick: few[at] * 4,
    leeway: 3,
  })
}

fn main() -> u8 { judge([time_linked_objects()] + time_stale_plans()) }
