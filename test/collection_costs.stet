// Checks that a collection isn't slowed by the watchers that it leaves alone.
import watchers { Monitor, Object }
import ./crowd { Crowd }
import ./letter_rules { allocate_many, subsets_of }
import ./samples { stale_duty }
import ./timing { Timing, best_time, judge, tries }

const collections_per_try = 5

// Compares collections that each find one of the objects dead with those that find none.
fn time_deaths(load: Str, edit monitor: Monitor, take dying: List<Object>) -> Timing {
  yardstick = best_time(() => {
    for _ in 0..collections_per_try { _ = monitor.collect() }
  })

  time = best_time(() => {
    for _ in 0..collections_per_try {
      monitor.release(dying.pop() else panic("there's an object for each collection"))
      if monitor.collect().watchers == 0 { panic("each death frees a watcher") }
    }
  })

  Timing { load, time, yardstick }
}

fn time_one_duty_ending() -> Timing {
  var monitor = Monitor.new([stale_duty()])
  (assign, issue) = (monitor.event("assign"), monitor.event("issue"))
  duties = allocate_many(edit monitor, 200_000)
  for duty in duties {
    (plan, roster) = (monitor.allocate(), monitor.allocate())
    _ = monitor.observe(assign, [plan, roster])
    _ = monitor.observe(issue, [roster, duty])
  }

  time_deaths("collect one duty of many", edit monitor, duties)
}

// The first event leads to the state "moved", and the second leads on from there. If the groups
// have had the first, they may all be on alert for the second. A death in any role frees a watcher.
fn time_deaths_among(roles: Str, shared_count: Size, first: Str, second: Str) -> List<Timing> {
  moves = [("joined", first, "moved"), ("moved", second, "last")]
  var timings = List<Timing>()
  for has_moved in [false, true] {
    var crowd = Crowd.new(roles, shared_count, moves, ("last", "{roles}3"))
    for _ in 0..100_000 {
      group = crowd.add_group()
      if has_moved { crowd.tell(first, group) }
    }

    for role in shared_count..roles.size {
      dying = List.filled_by(tries * collections_per_try, _ => {
        group = crowd.add_group()
        if has_moved { crowd.tell(first, group) }
        group[role]
      })

      load =
        "collect role {role} of {roles}, with {shared_count} shared and events {first}, {second}"
      timings.push(time_deaths("{load}, moved: {has_moved}", edit crowd.monitor, dying))
    }
  }

  timings
}

// A collection that frees one group's watchers takes little longer than one that frees nothing.
fn time_collections() -> List<Timing> {
  var timings = List<Timing>()
  for roles in ["a", "ab", "abc"] {
    for shared_count in 0..roles.size {
      for first in roles[shared_count..].chars {
        for second in subsets_of(roles).filter(involved => involved.size <= 1) {
          timings += time_deaths_among(roles, shared_count, "{first}1", "{second}2")
        }
      }
    }
  }

  timings
}

fn main() -> u8 { judge([time_one_duty_ending()] + time_collections()) }
