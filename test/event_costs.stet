// Checks that an event, observed or sent, isn't slowed by the watchers that it leaves alone, or by
// another rule's combinations.
import watchers { Monitor }
import ./crowd { Crowd, joining }
import ./letter_rules { allocate_many, rule_of, subsets_of }
import ./samples { stale_roster, unbriefed }
import ./timing { Timing, best_time, expect_reports, judge, repeating }

// A plan has many rosters, each with a duty, and an event names the plan and one of the duties.
fn confirming_duties(roster_count: Size) -> Duration {
  moves = [("new", "ab", "assigned"), ("assigned", "bc", "issued"), ("issued", "ac", "confirmed")]
  var monitor = Monitor.new([rule_of("confirmed twice", "abc", moves, ("confirmed", "ac"))])
  (assign, issue, confirm) = (monitor.event("ab"), monitor.event("bc"), monitor.event("ac"))
  (plan, duties) = (monitor.allocate(), allocate_many(edit monitor, roster_count))
  for duty in duties {
    roster = monitor.allocate()
    _ = monitor.observe(assign, [plan, roster])
    _ = monitor.observe(issue, [roster, duty])
  }

  best_time(() => {
    for duty in duties[..200] { _ = monitor.observe(confirm, [plan, duty]) }
  })
}

// No gate opens while any plane is grounded.
fn opening_a_gate(plane_count: Size) -> Duration {
  (service, ground, clear, open) = ("a1", "a2", "a3", "b")
  moves = [("new", service, "ready"), ("ready", ground, "grounded"), ("grounded", clear, "ready")]
  var monitor = Monitor.new([rule_of("gates", "ab", moves, ("grounded", open))])
  (planes, gate) = (allocate_many(edit monitor, plane_count), monitor.allocate())
  for plane in planes { expect_reports(edit monitor, service, [plane], "[]") }
  time = repeating(edit monitor, open, [gate])

  expect_reports(edit monitor, ground, [planes[7]], "[]")
  expect_reports(edit monitor, open, [gate], "[gates: [#7, #{plane_count}]]")
  expect_reports(edit monitor, clear, [planes[7]], "[]")
  expect_reports(edit monitor, open, [gate], "[]")
  time
}

// The clock doesn't tick while any roster is stale.
fn ticking(plan_count: Size) -> Duration {
  (assign, change, reissue, tick) = ("ab1", "a", "ab2", "0")
  moves = [("new", assign, "current"), ("current", change, "stale"), ("stale", reissue, "current")]
  var monitor = Monitor.new([rule_of("audit", "ab", moves, ("stale", tick))])
  objects = allocate_many(edit monitor, plan_count + 1)
  roster = objects[0]
  for plan in objects[1..] { expect_reports(edit monitor, assign, [plan, roster], "[]") }
  time = repeating(edit monitor, tick, [])

  for number in [9, 7] {
    expect_reports(edit monitor, change, [objects[number]], "[]")
  }

  both = "[audit: [#7, #0], audit: [#9, #0]]"
  expect_reports(edit monitor, tick, [], both)
  monitor.release(objects[7])
  _ = monitor.collect()
  expect_reports(edit monitor, tick, [], both)
  expect_reports(edit monitor, reissue, [objects[9], roster], "[]")
  expect_reports(edit monitor, tick, [], "[audit: [#7, #0]]")
  time
}

// Nobody flies on a roster before its briefing. The stale roster rule has no flight event, but goes
// on watching the plans that have been briefed.
fn flying(plan_count: Size) -> Duration {
  var monitor = Monitor.new([stale_roster(), unbriefed()])
  roster = monitor.allocate()
  for plan in allocate_many(edit monitor, plan_count) {
    for event in ["assign", "brief"] { expect_reports(edit monitor, event, [plan, roster], "[]") }
  }

  counts = [monitor.collect().watchers, monitor.watcher_count(), monitor.mark_count()]
  if counts.any(count => count != plan_count) { panic("the collection's counts are {counts}") }
  time = repeating(edit monitor, "fly", [roster])

  expect_reports(edit monitor, "assign", [monitor.allocate(), roster], "[]")
  expect_reports(edit monitor, "fly", [roster], "[unbriefed: [#{plan_count + 1}, #0]]")
  time
}

fn event_among(group_count: Size, roles: Str, shared_count: Size, event: Str) -> Duration {
  var crowd = Crowd.new(roles, shared_count, [("joined", event, "moved")], ("moved", event))
  for _ in 0..group_count { crowd.add_group() }
  best_time(() => {
    for _ in 0..100 { crowd.tell(event, crowd.add_group()) }
  })
}

// An event on an object that only one group has takes no longer when there are more groups.
fn time_events() -> List<Timing> {
  var timings = List<Timing>()
  for roles in ["a", "ab", "abc", "abcd"] {
    for shared_count in 0..roles.size {
      for involved in subsets_of(roles) {
        if not roles[shared_count..].bytes.any(letter => involved.has(letter)) { continue }
        timings.push(Timing {
          load: "event {involved} of {roles}, with {shared_count} shared",
          time: event_among(20_000, roles, shared_count, "{involved}1"),
          yardstick: event_among(0, roles, shared_count, "{involved}1"),
        })
      }
    }
  }

  timings
}

// The event is forbidden for one group, and would move any in a long countdown. The other groups
// have left the countdown, or never begun it, and only a second such event could affect them.
fn stranger_among(group_count: Size, met: Str, unmet: Str, have_been_in: Bool) -> Duration {
  (event, second, enter, leave) = ("{unmet}0", "{unmet}1", "a2", "a3")
  states = List.filled_by(200, count => "{count}")
  moves = List.filled_by(states.size - 1, at => (states[at + 1][..], event[..], states[at][..]))
    + [("joined", enter, "199"), ("199", leave, "joined"), ("joined", "a4", "0")]
    + [("joined", second[..], "0")]
  var crowd = Crowd.new(met, 0, moves, ("0", event), unmet)
  for _ in 0..group_count {
    group = crowd.add_group()
    if have_been_in {
      for name in [enter, leave] { crowd.tell(name, group) }
    }
  }

  crowd.tell("a4", crowd.add_group())
  kind = crowd.monitor.event(event)
  best_time(() => {
    for _ in 0..400 {
      newcomers = allocate_many(edit crowd.monitor, unmet.size)
      if crowd.monitor.observe(kind, newcomers).size != 1 { panic("one group is reported") }
    }
  })
}

// An event that names none of a group's objects takes no longer when more groups ignore it.
fn time_strangers() -> List<Timing> {
  var timings = List<Timing>()
  for met in ["a", "ab", "abc", "abcdef"] {
    for unmet in ["", "x", "xy"] {
      for have_been_in in [false, true] {
        timings.push(Timing {
          load: "event ({unmet}) among groups of {met}, which have been affected: {have_been_in}",
          time: stranger_among(20_000, met, unmet, have_been_in),
          yardstick: stranger_among(0, met, unmet, have_been_in),
        })
      }
    }
  }

  timings
}

// Why a rule has no watcher for a group that another rule watches.
type Absence =
  | never_started
  | finished
  | object_died
  // Both rules' watchers were freed, and only the other's was started again.
  | only_other_restarted
  | sent_to_other
  // The rule was sent the group's events until it was done, and only then were the joins observed.
  | finished_first

// Two rules have the same joins, and the groups share all but their last object. Only one rule has
// the event, which may bring in a further role, x, and so defer watchers. If it doesn't, another
// event does so for the one group that the rule still watches.
fn event_beside(
  group_count: Size,
  roles: Str,
  joins: [Str],
  event: Str,
  absence: Absence,
  is_sent: Bool,
) -> Duration {
  last = roles[roles.size - 1..]
  (finish, permit, issue, use) = ("{roles}2", "3", "{last}x4", "{last}5")
  var moves = joining(joins) + [("joined", event, "moved"), ("joined", finish[..], "finished")]
  if not event.has('x') { moves.push(("joined", issue, "moved")) }
  if absence is :never_started {
    moves.push((replace(edit moves[joins.size - 1].0, "permitted"), permit, "permitted"))
  }

  other_state = if absence is :only_other_restarted { "new" } else { "joined" }
  var monitor = Monitor.new([
    rule_of("other", roles, joining(joins), (other_state, "6")),
    rule_of("own", "{roles}x", moves, ("moved", use)),
  ])

  shared_objects = allocate_many(edit monitor, roles.size - 1)
  var crowd = Crowd { monitor, roles, joins: joins.map(join => Text(join)), shared_objects }
  if absence is :sent_to_other { crowd.recipient = "other" }
  if absence is :finished_first { crowd.recipient = "own" }
  groups = List.filled_by(group_count, _ => crowd.add_group())
  for group in groups {
    if absence is :finished | :only_other_restarted | :finished_first { crowd.tell(finish, group) }
    if absence is :object_died { crowd.monitor.release(group[roles.size - 1]) }
  }

  crowd.recipient = none
  if absence is not :sent_to_other { _ = crowd.monitor.collect() }
  if absence is :only_other_restarted | :finished_first {
    for group in groups { crowd.join(group) }
  }

  if absence is not :never_started and not event.has('x') {
    (hub, newcomer) = (crowd.add_group()[roles.size - 1], crowd.monitor.allocate())
    _ = crowd.monitor.observe(crowd.monitor.event(issue), [hub, newcomer])
  }

  if is_sent { crowd.recipient = "own" }
  kind = crowd.monitor.event(event)
  var objects = event.bytes.filter_map(letter => shared_objects[try roles.find(letter)])
  if event.has('x') { objects.push(crowd.monitor.allocate()) }
  best_time(() => {
    for _ in 0..400 {
      if event.has('x') { objects[objects.size - 1] = crowd.monitor.allocate() }
      crowd.deliver(kind, objects)
    }
  })
}

// An event takes no longer when its objects are in more groups that only another rule watches.
fn time_other_rules() -> List<Timing> {
  var timings = List<Timing>()
  shapes: [(Str, [Str])] = [
    ("ab", ["ab"]),
    ("ab", ["a", "ab"]),
    ("abc", ["abc"]),
    ("abc", ["ab", "bc"]),
  ]
  for (roles, joins) in shapes {
    for involved in subsets_of(roles[..roles.size - 1]) {
      for event in ["{involved}1", "{involved}x1"] {
        for absence in Absence.all {
          load = "event {event} after {joins.join(" and ")}, with groups {absence.name}"
          for is_sent in [false, true] {
            timings.push(Timing {
              load: "{load}, sent: {is_sent}",
              time: event_beside(10_000, roles, joins, event, absence, is_sent),
              yardstick: event_beside(0, roles, joins, event, absence, is_sent),
            })
          }
        }
      }
    }
  }

  timings
}

fn main() -> u8 {
  timings = [
    Timing {
      load: "confirm the duties of a busy plan",
      time: confirming_duties(20_000),
      yardstick: confirming_duties(200),
    },
    Timing { load: "open a gate", time: opening_a_gate(40_000), yardstick: opening_a_gate(40) },
    Timing { load: "tick", time: ticking(1_000_000), yardstick: ticking(1_000) },
    Timing { load: "fly", time: flying(100_000), yardstick: flying(100) },
  ]

  judge(timings + time_events() + time_strangers() + time_other_rules())
}
