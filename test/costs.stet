// Checks what the README says about how long calls take.
import random
import watchers { Event, Monitor, Move, Object, Rule }
import ./letter_rules { allocate_many, rule_of }
import ./samples { stale_duty, stale_roster, unbriefed }
import ./timing { Timing, best_time, expect_reports, judge, repeating, tries }

const collections_per_try = 5

// A plan has many rosters, each with a duty, and an event names the plan and one of the duties.
fn confirming_duties(roster_count: Size) -> Duration {
  moves = [("new", "ab", "assigned"), ("assigned", "bc", "issued"), ("issued", "ac", "confirmed")]
  var monitor = Monitor.new([rule_of("confirmed twice", "abc", moves, ("confirmed", "ac"))])
  (assign, issue, confirm) = (monitor.event("ab"), monitor.event("bc"), monitor.event("ac"))
  (plan, duties) = (monitor.allocate(), allocate_many(edit monitor, roster_count))
  for duty in duties {
    roster = monitor.allocate()
    _ = monitor.observe(assign, [plan, roster])
    _ = monitor.observe(issue, [roster, duty])
  }

  best_time(() => {
    for duty in duties[..200] { _ = monitor.observe(confirm, [plan, duty]) }
  })
}

// No gate opens while any plane is grounded.
fn opening_a_gate(plane_count: Size) -> Duration {
  (service, ground, clear, open) = ("a1", "a2", "a3", "b")
  moves = [("new", service, "ready"), ("ready", ground, "grounded"), ("grounded", clear, "ready")]
  var monitor = Monitor.new([rule_of("gates", "ab", moves, ("grounded", open))])
  (planes, gate) = (allocate_many(edit monitor, plane_count), monitor.allocate())
  for plane in planes { expect_reports(edit monitor, service, [plane], "[]") }
  time = repeating(edit monitor, open, [gate])

  expect_reports(edit monitor, ground, [planes[7]], "[]")
  expect_reports(edit monitor, open, [gate], "[gates: [#7, #{plane_count}]]")
  expect_reports(edit monitor, clear, [planes[7]], "[]")
  expect_reports(edit monitor, open, [gate], "[]")
  time
}

// The clock doesn't tick while any roster is stale.
fn ticking(plan_count: Size) -> Duration {
  (assign, change, reissue, tick) = ("ab1", "a", "ab2", "0")
  moves = [("new", assign, "current"), ("current", change, "stale"), ("stale", reissue, "current")]
  var monitor = Monitor.new([rule_of("audit", "ab", moves, ("stale", tick))])
  objects = allocate_many(edit monitor, plan_count + 1)
  roster = objects[0]
  for plan in objects[1..] { expect_reports(edit monitor, assign, [plan, roster], "[]") }
  time = repeating(edit monitor, tick, [])

  for number in [9, 7] {
    expect_reports(edit monitor, change, [objects[number]], "[]")
  }

  both = "[audit: [#7, #0], audit: [#9, #0]]"
  expect_reports(edit monitor, tick, [], both)
  monitor.release(objects[7])
  _ = monitor.collect()
  expect_reports(edit monitor, tick, [], both)
  expect_reports(edit monitor, reissue, [objects[9], roster], "[]")
  expect_reports(edit monitor, tick, [], "[audit: [#7, #0]]")
  time
}

// Nobody flies on a roster before its briefing. The stale roster rule has no flight event, but goes
// on watching the plans that have been briefed.
fn flying(plan_count: Size) -> Duration {
  var monitor = Monitor.new([stale_roster(), unbriefed()])
  roster = monitor.allocate()
  for plan in allocate_many(edit monitor, plan_count) {
    for event in ["assign", "brief"] { expect_reports(edit monitor, event, [plan, roster], "[]") }
  }

  counts = [monitor.collect().watchers, monitor.watcher_count(), monitor.mark_count()]
  if counts.any(count => count != plan_count) { panic("the collection's counts are {counts}") }
  time = repeating(edit monitor, "fly", [roster])

  expect_reports(edit monitor, "assign", [monitor.allocate(), roster], "[]")
  expect_reports(edit monitor, "fly", [roster], "[unbriefed: [#{plan_count + 1}, #0]]")
  time
}

// Compares collections that each find one of the objects dead with those that find none.
fn time_deaths(load: Str, edit monitor: Monitor, take dying: List<Object>) -> Timing {
  yardstick = best_time(() => {
    for _ in 0..collections_per_try { _ = monitor.collect() }
  })

  time = best_time(() => {
    for _ in 0..collections_per_try {
      monitor.release(dying.pop() else panic("there's an object for each collection"))
      if monitor.collect().watchers == 0 { panic("each death frees a watcher") }
    }
  })

  Timing { load, time, yardstick }
}

fn time_one_duty_ending() -> Timing {
  var monitor = Monitor.new([stale_duty()])
  (assign, issue) = (monitor.event("assign"), monitor.event("issue"))
  duties = allocate_many(edit monitor, 200_000)
  for duty in duties {
    (plan, roster) = (monitor.allocate(), monitor.allocate())
    _ = monitor.observe(assign, [plan, roster])
    _ = monitor.observe(issue, [roster, duty])
  }

  time_deaths("collect one duty of many", edit monitor, duties)
}

// A monitor of many groups of objects, which have the same objects in their first few roles. Its
// rule joins a group's roles one at a time, and then makes whatever other moves it's given. Those
// may bring in further roles, which a group hasn't met.
type Crowd {
  monitor: Monitor,
  roles: Text,
  joins: List<Text>,
  shared_objects: List<Object>,
  // While there's one of these, events are sent to the rule with that name, and not observed.
  recipient: Text? = none,
}

fn joins_of(roles: Str) -> List<Str> {
  if roles.size == 1 { return [roles] }
  List.filled_by(roles.size - 1, at => roles[at..at + 2])
}

// The moves that take a group through each join in turn, from "new" to "joined".
fn joining(joins: [Str]) -> List<(Str, Str, Str)> {
  states = ["new"] + joins[..joins.size - 1] + ["joined"]
  List.filled_by(joins.size, at => (states[at], joins[at], states[at + 1]))
}

fn Crowd.new(
  roles: Str,
  shared_count: Size,
  later_moves: [(Str, Str, Str)],
  forbidden: (Str, Str),
  unmet_roles: Str = "",
) -> Crowd {
  joins = joins_of(roles)
  moves = joining(joins) + later_moves
  var monitor = Monitor.new([rule_of("crowd", roles + unmet_roles, moves, forbidden)])
  shared_objects = allocate_many(edit monitor, shared_count)
  Crowd { monitor, roles, joins: joins.map(join => Text(join)), shared_objects }
}

fn Crowd.tell(edit self, event: Str, group: [Object]) {
  objects = event.bytes.filter_map(letter => group[try @roles.find(letter)])
  @deliver(@monitor.event(event), objects)
}

fn Crowd.deliver(edit self, event: Event, objects: [Object]) {
  _ = if @recipient is some(rule) {
    @monitor.send(rule, event, objects)
  } else {
    @monitor.observe(event, objects)
  }
}

fn Crowd.join(edit self, group: [Object]) {
  for join in copy @joins { @tell(join, group) }
}

fn Crowd.add_group(edit self) -> ignorable List<Object> {
  group = @shared_objects + allocate_many(edit @monitor, @roles.size - @shared_objects.size)
  @join(group)
  group
}

fn subsets_of(letters: Str) -> List<Text> {
  var subsets: List<Text> = [""]
  for letter in letters.chars { subsets += subsets.map(subset => "{subset}{letter}") }
  subsets
}

fn event_among(group_count: Size, roles: Str, shared_count: Size, event: Str) -> Duration {
  var crowd = Crowd.new(roles, shared_count, [("joined", event, "moved")], ("moved", event))
  for _ in 0..group_count { crowd.add_group() }
  best_time(() => {
    for _ in 0..100 { crowd.tell(event, crowd.add_group()) }
  })
}

// An event on an object that only one group has takes no longer when there are more groups.
fn time_events() -> List<Timing> {
  var timings = List<Timing>()
  for roles in ["a", "ab", "abc", "abcd"] {
    for shared_count in 0..roles.size {
      for involved in subsets_of(roles) {
        if not roles[shared_count..].bytes.any(letter => involved.has(letter)) { continue }
        timings.push(Timing {
          load: "event {involved} of {roles}, with {shared_count} shared",
          time: event_among(20_000, roles, shared_count, "{involved}1"),
          yardstick: event_among(0, roles, shared_count, "{involved}1"),
        })
      }
    }
  }

  timings
}

// The event is forbidden for one group, and would move any in a long countdown. The other groups
// have left the countdown, or never begun it, and only a second such event could affect them.
fn stranger_among(group_count: Size, met: Str, unmet: Str, have_been_in: Bool) -> Duration {
  (event, second, enter, leave) = ("{unmet}0", "{unmet}1", "a2", "a3")
  states = List.filled_by(200, count => "{count}")
  moves = List.filled_by(states.size - 1, at => (states[at + 1][..], event[..], states[at][..]))
    + [("joined", enter, "199"), ("199", leave, "joined"), ("joined", "a4", "0")]
    + [("joined", second[..], "0")]
  var crowd = Crowd.new(met, 0, moves, ("0", event), unmet)
  for _ in 0..group_count {
    group = crowd.add_group()
    if have_been_in {
      for name in [enter, leave] { crowd.tell(name, group) }
    }
  }

  crowd.tell("a4", crowd.add_group())
  kind = crowd.monitor.event(event)
  best_time(() => {
    for _ in 0..400 {
      newcomers = allocate_many(edit crowd.monitor, unmet.size)
      if crowd.monitor.observe(kind, newcomers).size != 1 { panic("one group is reported") }
    }
  })
}

// An event that names none of a group's objects takes no longer when more groups ignore it.
fn time_strangers() -> List<Timing> {
  var timings = List<Timing>()
  for met in ["a", "ab", "abc", "abcdef"] {
    for unmet in ["", "x", "xy"] {
      for have_been_in in [false, true] {
        timings.push(Timing {
          load: "event ({unmet}) among groups of {met}, which have been affected: {have_been_in}",
          time: stranger_among(20_000, met, unmet, have_been_in),
          yardstick: stranger_among(0, met, unmet, have_been_in),
        })
      }
    }
  }

  timings
}

// Why a rule has no watcher for a group that another rule watches.
type Absence =
  | never_started
  | finished
  | object_died
  // Both rules' watchers were freed, and only the other's was started again.
  | only_other_restarted
  | sent_to_other
  // The rule was sent the group's events until it was done, and only then were the joins observed.
  | finished_first

// Two rules have the same joins, and the groups share all but their last object. Only one rule has
// the event, which may bring in a further role, x, and so defer watchers. If it doesn't, another
// event does so for the one group that the rule still watches.
fn event_beside(
  group_count: Size,
  roles: Str,
  joins: [Str],
  event: Str,
  absence: Absence,
  is_sent: Bool,
) -> Duration {
  last = roles[roles.size - 1..]
  (finish, permit, issue, use) = ("{roles}2", "3", "{last}x4", "{last}5")
  var moves = joining(joins) + [("joined", event, "moved"), ("joined", finish[..], "finished")]
  if not event.has('x') { moves.push(("joined", issue, "moved")) }
  if absence is :never_started {
    moves.push((replace(edit moves[joins.size - 1].0, "permitted"), permit, "permitted"))
  }

  other_state = if absence is :only_other_restarted { "new" } else { "joined" }
  var monitor = Monitor.new([
    rule_of("other", roles, joining(joins), (other_state, "6")),
    rule_of("own", "{roles}x", moves, ("moved", use)),
  ])

  shared_objects = allocate_many(edit monitor, roles.size - 1)
  var crowd = Crowd { monitor, roles, joins: joins.map(join => Text(join)), shared_objects }
  if absence is :sent_to_other { crowd.recipient = "other" }
  if absence is :finished_first { crowd.recipient = "own" }
  groups = List.filled_by(group_count, _ => crowd.add_group())
  for group in groups {
    if absence is :finished | :only_other_restarted | :finished_first { crowd.tell(finish, group) }
    if absence is :object_died { crowd.monitor.release(group[roles.size - 1]) }
  }

  crowd.recipient = none
  if absence is not :sent_to_other { _ = crowd.monitor.collect() }
  if absence is :only_other_restarted | :finished_first {
    for group in groups { crowd.join(group) }
  }

  if absence is not :never_started and not event.has('x') {
    (hub, newcomer) = (crowd.add_group()[roles.size - 1], crowd.monitor.allocate())
    _ = crowd.monitor.observe(crowd.monitor.event(issue), [hub, newcomer])
  }

  if is_sent { crowd.recipient = "own" }
  kind = crowd.monitor.event(event)
  var objects = event.bytes.filter_map(letter => shared_objects[try roles.find(letter)])
  if event.has('x') { objects.push(crowd.monitor.allocate()) }
  best_time(() => {
    for _ in 0..400 {
      if event.has('x') { objects[objects.size - 1] = crowd.monitor.allocate() }
      crowd.deliver(kind, objects)
    }
  })
}

// An event takes no longer when its objects are in more groups that only another rule watches.
fn time_other_rules() -> List<Timing> {
  var timings = List<Timing>()
  shapes: [(Str, [Str])] = [
    ("ab", ["ab"]),
    ("ab", ["a", "ab"]),
    ("abc", ["abc"]),
    ("abc", ["ab", "bc"]),
  ]
  for (roles, joins) in shapes {
    for involved in subsets_of(roles[..roles.size - 1]) {
      for event in ["{involved}1", "{involved}x1"] {
        for absence in Absence.all {
          load = "event {event} after {joins.join(" and ")}, with groups {absence.name}"
          for is_sent in [false, true] {
            timings.push(Timing {
              load: "{load}, sent: {is_sent}",
              time: event_beside(10_000, roles, joins, event, absence, is_sent),
              yardstick: event_beside(0, roles, joins, event, absence, is_sent),
            })
          }
        }
      }
    }
  }

  timings
}

// The first event leads to the state "moved", and the second leads on from there. If the groups
// have had the first, they may all be on alert for the second. A death in any role frees a watcher.
fn time_deaths_among(roles: Str, shared_count: Size, first: Str, second: Str) -> List<Timing> {
  moves = [("joined", first, "moved"), ("moved", second, "last")]
  var timings = List<Timing>()
  for has_moved in [false, true] {
    var crowd = Crowd.new(roles, shared_count, moves, ("last", "{roles}3"))
    for _ in 0..100_000 {
      group = crowd.add_group()
      if has_moved { crowd.tell(first, group) }
    }

    for role in shared_count..roles.size {
      dying = List.filled_by(tries * collections_per_try, _ => {
        group = crowd.add_group()
        if has_moved { crowd.tell(first, group) }
        group[role]
      })

      load =
        "collect role {role} of {roles}, with {shared_count} shared and events {first}, {second}"
      timings.push(time_deaths("{load}, moved: {has_moved}", edit crowd.monitor, dying))
    }
  }

  timings
}

// A collection that frees one group's watchers takes little longer than one that frees nothing.
fn time_collections() -> List<Timing> {
  var timings = List<Timing>()
  for roles in ["a", "ab", "abc"] {
    for shared_count in 0..roles.size {
      for first in roles[shared_count..].chars {
        for second in subsets_of(roles).filter(involved => involved.size <= 1) {
          timings += time_deaths_among(roles, shared_count, "{first}1", "{second}2")
        }
      }
    }
  }

  timings
}

fn preparing(rule: Rule) -> Duration {
  best_time(() => { _ = Monitor.new([rule]) })
}

// A plane has a limited number of flights left, and each state is how many. The list of moves
// starts from the last flight.
fn countdown(limit: Size) -> Rule {
  moves = List.filled_by(limit, left => Move { from: "{left + 1}", on: "a", to: "{left}" })
  Rule { ..rule_of("worn out", "a", [], ("0", "a")), start: "{limit}", moves }
}

fn time_countdown() -> Timing {
  rule = countdown(10_000)
  Timing {
    load: "prepare a countdown",
    time: preparing(rule),
    yardstick: preparing(Rule { ..rule, moves: rule.moves.reversed() }),
  }
}

// Each state leads to the next by one event, and to an earlier one by another. The moves are in a
// random order.
fn maze(state_count: Size, seed: Int) -> Rule {
  var rng = random.new(seed), moves = List<Move>()
  for state in 0..state_count {
    moves.push(Move { from: "{state}", on: "ab", to: "{state + 1}" })
    moves.push(Move { from: "{state + 1}", on: "b", to: "{rng.below(state + 1)}" })
  }

  rng.shuffle(edit moves)
  rule = rule_of("maze", "ab", [("0", "ab", "1"), ("1", "b", "0")], ("{state_count}", "ab"))
  Rule { ..rule, start: "0", moves }
}

// A rule takes time in proportion to its states, however they're listed.
fn time_rules() -> List<Timing> {
  List.filled_by(3, seed => Timing {
    load: "prepare maze {seed}",
    time: preparing(maze(12_800, seed)),
    yardstick: preparing(maze(100, seed)) * 128,
  })
}

fn main() -> u8 {
  timings = [
    Timing {
      load: "confirm the duties of a busy plan",
      time: confirming_duties(20_000),
      yardstick: confirming_duties(200),
    },
    Timing { load: "open a gate", time: opening_a_gate(40_000), yardstick: opening_a_gate(40) },
    Timing { load: "tick", time: ticking(1_000_000), yardstick: ticking(1_000) },
    Timing { load: "fly", time: flying(100_000), yardstick: flying(100) },
    time_one_duty_ending(),
    time_countdown(),
  ]
    + time_events()
    + time_strangers()
    + time_other_rules()
    + time_collections()
    + time_rules()

  judge(timings)
}
