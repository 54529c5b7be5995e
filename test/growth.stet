// Checks that a collection's time grows in proportion to the heap.
import random { Rng }
import watchers { Monitor, Object }
import ./letter_rules { allocate_many, rule_of }
import ./samples { stale_roster }
import ./timing { Timing, expect_count, judge, time_collection }

fn time_linked_objects() -> Timing {
  var monitor = Monitor.new([])
  root = monitor.allocate()
  for _ in 0..8_000_000 {
    object = monitor.allocate()
    monitor.link(root, object)
    monitor.release(object)
  }

  (time, freed) = time_collection(edit monitor)
  expect_count("freed objects", freed.objects, 0)
  expect_count("objects", monitor.object_count(), 8_000_001)
  Timing { load: "collect among linked objects", time, yardstick: 1s, leeway: 1 }
}

// Times the collection at which the plans die, and the next.
fn collecting_stale_plans(count: Size) -> List<Duration> {
  var monitor = Monitor.new([stale_roster()])
  (assign, change, roster) = (monitor.event("assign"), monitor.event("change"), monitor.allocate())
  for _ in 0..count {
    plan = monitor.allocate()
    _ = monitor.observe(assign, [plan, roster])
    _ = monitor.observe(change, [plan])
    monitor.release(plan)
  }

  [count, 0].map(dying_count => {
    (time, freed) = time_collection(edit monitor)
    expect_count("freed objects", freed.objects, dying_count)
    expect_count("freed watchers", freed.watchers, 0)
    time
  })
}

fn time_stale_plans() -> List<Timing> {
  (many, few) = (collecting_stale_plans(8_000_000), collecting_stale_plans(2_000_000))
  List.filled_by(2, at => Timing {
    load: "collection {at + 1} of stale plans",
    time: many[at],
    yardstick: few[at] * 4,
    leeway: 3,
  })
}

// What keeps an object alive, if anything. A chain goes through one object in each block.
type Fate = held | linked_from_root | linked_from_chain | released

// A stretch of the heap. Each block begins with one group of objects, which has the first few of
// these events. There's a fate for each role, and then one for the rest of the block.
data Stretch { event_count: Size, fates: List<Fate> }

// A group has these in turn. Which deaths free its watchers depends on how many it has had.
const events: List<Text> = ["a1", "ab", "bc", "a2", "c"]

fn random_stretch(edit rng: Rng) -> Stretch {
  fates = List.filled_by(4, _ => Fate.all[rng.below(Fate.all.size)])
  Stretch { event_count: rng.below(events.size + 1), fates }
}

// Two of the rules share their rows, and the third defers its watchers. Some leave marks.
fn monitor_of_four_rules() -> Monitor {
  Monitor.new([
    rule_of("one", "a", [("new", "a1", "open"), ("open", "a2", "done")], ("open", "0")),
    rule_of("two", "ab", [("new", "ab", "open"), ("open", "a2", "done")], ("open", "b")),
    rule_of("twin", "ab", [("new", "ab", "open"), ("open", "a2", "stale")], ("stale", "b")),
    rule_of(
      "three",
      "abc",
      [("new", "ab", "open"), ("open", "bc", "out"), ("out", "a2", "stale")],
      ("stale", "c"),
    ),
  ])
}

// Returns the block's first object that's on the chain, or else the chain's old end.
fn add_block(edit monitor: Monitor, stretch: Stretch, root: Object, chain_end: Object) -> Object {
  objects = allocate_many(edit monitor, 64)
  for name in events[..stretch.event_count] {
    group = name.bytes.filter_map(letter => objects[try "abc".find(letter)])
    _ = monitor.observe(monitor.event(name), group)
  }

  for at, object in objects {
    fate = stretch.fates[min(at, 3)]
    if fate is :linked_from_root { monitor.link(root, object) }
    if fate is :linked_from_chain { monitor.link(chain_end, object) }
    if fate is not :held { monitor.release(object) }
  }

  objects[stretch.fates.find(:linked_from_chain) else return chain_end]
}

// Times two collections together, since the second finds the dead objects that are still named.
fn collecting(stretches: [Stretch], blocks_in_each: Size) -> Duration {
  var monitor = monitor_of_four_rules()
  root = monitor.allocate()
  var chain_end = root
  for stretch in stretches {
    for _ in 0..blocks_in_each {
      chain_end = add_block(edit monitor, stretch, root, chain_end)
    }
  }

  time_collection(edit monitor).0 + time_collection(edit monitor).0
}

// However the old objects and the new differ, 64 times as many take about 64 times as long.
fn time_random_heaps() -> List<Timing> {
  var rng = random.new(0)
  List.filled_by(24, _ => {
    stretches = [random_stretch(edit rng), random_stretch(edit rng)]
    Timing {
      load: "collect {stretches}",
      time: collecting(stretches, 64 * 256),
      yardstick: collecting(stretches, 256) * 64,
    }
  })
}

fn main() -> u8 {
  judge([time_linked_objects()] + time_stale_plans() + time_random_heaps())
}
