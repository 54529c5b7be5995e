// Times loads that miss the package's shortcuts, and checks a count from each. A search that's
// linear where it shouldn't be would make one of these take hours.
import random
import watchers { Monitor, Rule }
import ./letter_rules { allocate_many, rule_of }
import ./timing { time_step }

fn stale_pair() -> Rule {
  moves = [("new", "ab", "fresh"), ("fresh", "a", "stale"), ("stale", "ab", "fresh")]
  rule_of("stale pair", "ab", moves, ("stale", "b"))
}

fn many_tiny_monitors() -> Int {
  var count = 0
  for _ in 0..20_000 {
    var monitor = Monitor.new([stale_pair()])
    (a, b) = (monitor.allocate(), monitor.allocate())
    count += monitor.observe(monitor.event("ab"), [a, b]).size
    count += monitor.observe(monitor.event("a"), [a]).size
    count += monitor.observe(monitor.event("b"), [b]).size
  }

  count
}

fn many_tiny_collections() -> Int {
  var monitor = Monitor.new([stale_pair()]), count = 0
  (join, b) = (monitor.event("ab"), monitor.allocate())
  for _ in 0..500_000 {
    a = monitor.allocate()
    _ = monitor.observe(join, [a, b])
    monitor.release(a)
    count += monitor.collect().watchers
  }

  count
}

fn busy_objects_meet_at_random() -> Int {
  var monitor = Monitor.new([stale_pair()]), rng = random.new(1)
  (join, objects) = (monitor.event("ab"), allocate_many(edit monitor, 1_500))
  for _ in 0..2_000_000 {
    _ = monitor.observe(join, [objects[rng.below(objects.size)], objects[rng.below(objects.size)]])
  }

  for object in objects[..750] { monitor.release(object) }
  monitor.collect().watchers
}

fn watchers_go_on_and_off_alert() -> Int {
  var monitor = Monitor.new([stale_pair()]), count = 0
  (join, change, use) = (monitor.event("ab"), monitor.event("a"), monitor.event("b"))
  objects = allocate_many(edit monitor, 2_000)
  for pass in 0..2_000_000 {
    (a, b) = (objects[pass % 1_000], objects[1_000 + pass % 1_000])
    _ = monitor.observe(join, [a, b])
    count += monitor.observe(use, [b]).size
    _ = monitor.observe(change, [a])
    if pass % 7 == 0 { count += monitor.observe(use, [b]).size }
  }

  count
}

// With `can_defer`, each new triple is deferred and then written at once.
fn triples_all_get_rows(can_defer: Bool) -> Int {
  last = if can_defer { "a" } else { "c" }
  moves = [("new", "ab", "paired"), ("paired", "bc", "joined"), ("joined", last, "done")]
  var monitor = Monitor.new([rule_of("triple", "abc", moves, ("done", "c"))])
  (pair, join, finish) = (monitor.event("ab"), monitor.event("bc"), monitor.event(last))
  for _ in 0..50_000 {
    (hub, parents, newcomers) =
      (monitor.allocate(), allocate_many(edit monitor, 4), allocate_many(edit monitor, 5))
    for a in parents { _ = monitor.observe(pair, [a, hub]) }
    for c in newcomers {
      _ = monitor.observe(join, [hub, c])
      _ = monitor.observe(finish, [if can_defer { parents[0] } else { c }])
    }

    for object in parents + newcomers[1..] { monitor.release(object) }
  }

  monitor.collect().watchers
}

fn random_links_fragment_the_heap() -> Int {
  var monitor = Monitor.new([]), rng = random.new(1), count = 0
  var held = allocate_many(edit monitor, 200_000)
  for _ in 0..10 {
    for _ in 0..100_000 {
      (at, object) = (rng.below(held.size), monitor.allocate())
      if rng.below(2) == 0 { monitor.link(object, held[rng.below(held.size)]) }
      monitor.release(replace(edit held[at], object))
    }

    count += monitor.collect().objects
  }

  count
}

// The counts came from the package as it was before it was tuned.
fn main() {
  time_step("many tiny monitors", 20_000, () => many_tiny_monitors())
  time_step("many tiny collections", 500_000, () => many_tiny_collections())
  time_step("busy objects meet at random", 993_464, () => busy_objects_meet_at_random())
  time_step("watchers go on and off alert", 285_715, () => watchers_go_on_and_off_alert())
  time_step("triples can't be deferred", 800_000, () => triples_all_get_rows(false))
  time_step("deferred triples are all written", 1_150_000, () => triples_all_get_rows(true))
  time_step("random links fragment the heap", 931_038, () => random_links_fragment_the_heap())
}
