// Checks rules about combinations of objects, with a small state machine, a watcher, for each one.
//
// Tell a Monitor about your objects, their links and their events, and it reports the violations.
// A collection frees the objects that you can't reach, and each watcher whose every route to a
// violation needs an event on a dead object. It never changes what's reported.

pub module

part reloading, sending, proofs/reloading, proofs/sending, proofs/watchers

import clock
import ./fidelity { are_latest, key_of }
import ./heap { Identity, ObjectHeap }
import ./history { Happening }
import ./pool { Report, count_reports, violations_in }
import ./pools { Listener, Pools }
import ./program { Gate }
import ./rules { Machine, is_unchanged, max_roles }
import ./terms

pub type Rule = rules.Rule
pub type EventRoles = rules.EventRoles
pub type Move = rules.Move
pub type Forbidden = rules.Forbidden
pub type InvalidRule = rules.InvalidRule
pub type Flaw = rules.Flaw
pub type Object = heap.Object
pub type Misuse = heap.Misuse

// A kind of event. Like an Object, it's refused by any monitor but the one that it came from. It
// says nothing of the rules that have it, since those may change.
pub type Event { position: Size, owner: Identity }

// The objects are in the order of the rule's roles, as far as the watcher has met them. Those that
// the event itself didn't involve may be dead.
pub data Violation { rule: Text, objects: List<Object> }

Violation is Shown {
  fn text(self) -> Text { "{@rule}: {@objects}" }
}

// What one collection freed.
pub data Freed { objects: Size, watchers: Size }

pub data UnknownEvent { name: Text }

UnknownEvent is Shown {
  fn text(self) -> Text { "no rule has an event named {@name}" }
}

pub data WrongObjectCount { event: Text, expected: Size, given: Size }

WrongObjectCount is Shown {
  fn text(self) -> Text {
    "{@event} takes {@expected.with_noun("object", "objects")}, not {@given}"
  }
}

pub type Monitor {
  objects: ObjectHeap,
  // Each is as it was written when it started, since its pool numbers its events in that order.
  rules: List<Rule>,
  pools: Pools,
  events: List<EventKind>,
  // Scratch space, which is kept so that an event needn't allocate it.
  reports: List<Report> = [],
  // Every event that each rule has had since it started. Only proofs read this.
  histories: ProofOnly<List<List<Happening>>>,
}
  claim @rules.size == @pools.pools.size and rules.have_distinct_names(@rules)
  claim every kind in @events { @pools.has_listeners(kind.listeners, kind.object_count) }
  // Each event reaches exactly the rules that have its name.
  claim are_wired(@events, @rules) and have_distinct_names(@events)
  // A new monitor is faithful, and nothing that a caller does can change that.
  claim every pub method {
    @objects.identity == old @objects.identity and if (old self).is_faithful() { @is_faithful() }
  }
  claim every pub method except [reload] { @is_set_up_like(old self) }
  claim every pub method except [observe, reload, send] { @histories == old @histories }

type EventKind {
  name: Text,
  object_count: Size,
  // These are in the order of their rules.
  listeners: List<Listener> = [],
  // If just one rule has the event, these are that rule and any gate that it has for it.
  rule: Size = 0,
  gate: Gate? = none,
}
  claim if @gate is not none {
    @listeners is [listener] and listener.rule == @rule and listener.gate() == @gate
  }

fn EventKind.add(edit self, take listener: Listener) {
  claim @name == old @name and @object_count == old @object_count
  claim @listeners == old @listeners + [listener]
  claim listener.roles.size == @object_count
  claim if (old @listeners).last() is some(last) { last.rule < listener.rule }

  if listener.roles.size != @object_count { panic("rules agree on an event's number of objects") }
  if @listeners.last() is some(last) and last.rule >= listener.rule {
    panic("a rule's events have different names")
  }

  @rule = listener.rule
  @gate = if @listeners.is_empty() { listener.gate() } else { none }
  @listeners.push(listener)
}

// Events that have the same name in several rules are the same event. The monitor draws a random
// identity, which its copies keep, to tell its own objects and events from another's.
pub fn Monitor.new(rule_list: [Rule]) -> Monitor fails InvalidRule uses Random.bytes {
  claim if succeeds {
    result.is_faithful() and every history in result.histories { history.is_empty() }
  }

  pools = Pools.new(rule_list, rules.compile_all(rule_list))
  events = event_kinds([], rule_list, pools)
  objects = ObjectHeap.new(u32(clock.random_id(1 << 32)))
  prove every pool in pools.pools { fidelity.is_faithful(pool, [], objects.census()) } by {
    fidelity.new_pool_is_faithful(pool, objects.census())
  }

  histories: ProofOnly<List<List<Happening>>> =
    proof_only(range_list(0, rule_list.size).map(_ => []))
  Monitor { objects, rules: rule_list, pools, events, histories }
}

// Lists the known events, in the same positions, and then the rules' other events. Each has a
// listener for each of these rules that has its name.
fn event_kinds(known: [EventKind], rule_list: [Rule], pools: Pools) -> List<EventKind> {
  proved require have_distinct_names(known)
  claim every kind in result { pools.has_listeners(kind.listeners, kind.object_count) }
  claim are_wired(result, rule_list) and have_distinct_names(result) and begins_with(result, known)

  var kinds = known.map(kind => EventKind { name: kind.name, object_count: kind.object_count })
  var positions = Map<Text, Size>()
  for position, kind in kinds {
    invariant is_index(positions, kinds[..position])

    positions[kind.name] = position
  }

  for position, rule in rule_list {
    for at, event in rule.events {
      invariant every kind in kinds { pools.has_listeners(kind.listeners, kind.object_count) }
      invariant is_index(positions, kinds) and begins_with(kinds, known)
      invariant is_wired_to(kinds, positions, rule_list, position, at)

      found = positions.get_or_insert(event.name, kinds.size)
      if found == kinds.size {
        kinds.push(EventKind { name: event.name, object_count: event.roles.size })
      }

      kinds[found].add(pools.listener(position, rule, at))
    }
  }

  kinds
}

// Look each event up once, and keep the result. It works for as long as the monitor does, even if
// a reload leaves no rule that has it.
pub fn Monitor.event(self, name: Str) -> Event fails UnknownEvent {
  claim if succeeds { @knows(result) and @events[result.position].name == name }

  position = @events.find_where(kind => kind.name == name) else fail UnknownEvent { name }
  Event { position, owner: @objects.identity }
}

// Returns a new object, which is held once.
pub inline fn Monitor.allocate(edit self) -> Object {
  claim @objects.is_after_allocating(old @objects, result) and @owns(result)

  // It's never mistaken for an earlier object, living or dead.
  claim every other: Object {
    @is_alive(other) == (other == result or (old self).is_alive(other))
  }

  object = @objects.allocate()
  prove every rule, pool in @pools.pools {
    if (old self).is_faithful() {
      fidelity.is_faithful(pool, @histories[rule], @objects.census())
    }
  } by {
    fidelity.allocating_keeps_faith(
      pool,
      @histories[rule],
      (old @objects).census(),
      @objects.census(),
      object,
    )
  }

  object
}

// An object lives while it's held, or has a link from one that lives. Holds and links are counted,
// so each needs its own release or unlink.
pub fn Monitor.hold(edit self, object: Object) fails Misuse {
  claim (fails :foreign_object(_)) == not @owns(object)
  claim succeeds == (old self).is_alive(object)
  claim if succeeds { @objects.is_after_hold(old @objects, object.slot, 1) }
  claim if fails { identical(self, old self) }

  @objects.hold(object)
}

pub inline fn Monitor.release(edit self, object: Object) fails Misuse {
  claim (fails :foreign_object(_)) == not @owns(object)
  claim succeeds == ((old self).is_alive(object) and (old @objects).hold_count(object.slot) > 0)
  claim if succeeds { @objects.is_after_hold(old @objects, object.slot, -1) }
  claim if fails { identical(self, old self) }

  @objects.release(object)
}

pub inline fn Monitor.link(edit self, from: Object, to: Object) fails Misuse {
  claim (fails :foreign_object(_)) == not (@owns(from) and @owns(to))
  claim succeeds == ((old self).is_alive(from) and (old self).is_alive(to))
  claim if succeeds { @objects.is_after_link(old @objects, from.slot, to.slot, 1) }
  claim if fails { identical(self, old self) }

  @objects.link(from, to)
}

pub fn Monitor.unlink(edit self, from: Object, to: Object) fails Misuse {
  claim (fails :foreign_object(_)) == not (@owns(from) and @owns(to))
  claim succeeds
    == ((old self).is_alive(from)
      and (old self).is_alive(to)
      and (old @objects).has_link(from.slot, to.slot))
  claim if succeeds { @objects.is_after_link(old @objects, from.slot, to.slot, -1) }
  claim if fails { identical(self, old self) }

  @objects.unlink(from, to)
}

// This is true of the monitor's own object until a collection finds that it can't be reached.
pub inline fn Monitor.is_alive(self, object: Object) -> Bool {
  claim never panics
  claim @owns(object) or not result

  @objects.is_alive(object)
}

// Returns the event's violations, in the order of the rules and then of the objects' numbers.
pub inline fn Monitor.observe(edit self, event: Event, objects: [Object]) -> List<Violation>
    fails Misuse | WrongObjectCount {
  claim (fails Misuse.foreign_event) == not @owns_event(event)
  claim (fails Misuse.foreign_object(_)) == (@owns_event(event) and not @owns_all(objects))
  claim if @knows(event) { succeeds == @accepts(event, objects) }
  claim if fails { identical(self, old self) }

  // No event holds or links an object, so no watcher can keep one alive.
  claim identical(@objects, old @objects)

  // The violations depend on the events so far and on nothing else, so no collection changes them.
  claim if succeeds and @knows(event) {
    @histories == (old self).histories_with(event, objects)
      and are_in_order(result, @rule_names())
      and if (old self).is_faithful() {
        every rule in 0..@rules.size {
          (old self).lists_violations_of(rule, event, objects, result)
        }
      }
  }

  if event.owner != @objects.identity { fail Misuse.foreign_event }
  is_skipped = objects is [object] and @can_skip(event, object)
  violations = if is_skipped { List<Violation>() } else { @dispatch(event, objects) }
  proof event_keeps_faith(old self, self, event, objects, violations)
  @histories = proof_only((old self).histories_with(event, objects))
  violations
}

// Whether each combination is listed once if its history makes the event a violation, and otherwise
// not.
spec fn Monitor.lists_violations_of(
  self,
  rule: Int,
  event: Event,
  objects: [Object],
  violations: [Violation],
) -> Bool {
  @rule_names().get(rule) is some(name)
    and @histories.get(rule) is some(history)
    and every depth in 0..=max_roles, combination: [Object] {
      if depth <= combination.size {
        times_listed(violations, name, combination, depth) == Int(
          @happening(rule, event, objects) is some(happening)
            and happening.is_violation(history, combination, depth)
        )
      }
    }
}

inline fn Monitor.dispatch(edit self, event: Event, objects: [Object]) -> List<Violation>
    fails Misuse | WrongObjectCount {
  claim never fails Misuse.foreign_event
  claim (fails Misuse.foreign_object(_)) == not @owns_all(objects)
  claim succeeds == @accepts(event, objects) and @has_all_but_pools_of(old self)
  claim if fails {
    identical(self, old self)
  } else {
    @has_applied(result, old @pools, @listeners_of(event), objects)
  }

  var done: Size? = 0
  if objects is [object] {
    done = @take_shortcuts_of_one(event, object)
  } else if objects is [first, second] {
    done = @take_shortcuts_of_two(event, first, second)
  }

  if done is some(count) { return @apply(event, objects, count, proof_only(old @pools)) }
  []
}

// Most events change nothing. This tells so from a few bits, without reading any watcher.
inline fn Monitor.can_skip(self, event: Event, object: Object) -> Bool {
  claim @owns(object) or not result
  claim if result {
    @accepts(event, [object]) and @pools.is_after_shortcuts(@pools, @listeners_of(event), [object])
  }

  @events.get(event.position) is some(kind)
    and kind.gate is some(gate)
    and @pools.is_shut(kind.rule, gate, object)
    and @is_alive(object)
}

// These two return the first listener that's still to be given the event, if there is one. They
// leave a call that has to be refused to `apply`.
fn Monitor.take_shortcuts_of_one(edit self, event: Event, object: Object) -> Size? {
  claim @is_after_shortcuts(old self, event, [object], result)

  kind = @events[event.position]
  if kind.object_count != 1 or not @objects.is_alive(object) { return 0 }
  done = @pools.take_shortcuts_of_one(kind.listeners, object)
  if done < kind.listeners.size { done } else { none }
}

fn Monitor.take_shortcuts_of_two(edit self, event: Event, first: Object, second: Object) -> Size? {
  claim @is_after_shortcuts(old self, event, [first, second], result)

  kind = @events[event.position]
  if kind.object_count != 2 or not @objects.is_alive(first) or not @objects.is_alive(second) {
    return 0
  }

  done = @pools.take_shortcuts_of_two(kind.listeners, first, second)
  if done < kind.listeners.size { done } else { none }
}

// Gives the event to each listener but the first few, which are done.
fn Monitor.apply(
  edit self,
  event: Event,
  objects: [Object],
  done: Size,
  start: ProofOnly<Pools>,
) -> List<Violation> fails Misuse | WrongObjectCount {
  proved require done <= @listeners_of(event).size
    and @pools.is_after_shortcuts(start, @listeners_of(event)[..done], objects)
  claim never fails Misuse.foreign_event
  claim (fails Misuse.foreign_object(_)) == not @owns_all(objects)
  claim succeeds == @accepts(event, objects) and @has_all_but_pools_of(old self)
  claim if fails {
    identical(self, old self)
  } else {
    @has_applied(result, start, @listeners_of(event), objects)
  }

  @check_objects(event, objects)
  kind = @events[event.position]
  proof shortcuts_report_nothing(self, start, kind.listeners[..done], objects)
  var violations = List<Violation>()
  for at in done..kind.listeners.size {
    invariant @has_all_but_pools_of(old self)
      and @has_applied(violations, start, kind.listeners[..at], objects)

    spec before = self
    listener = kind.listeners[at]
    @pools.observe(listener, objects, edit @reports)
    added = violations_from(@reports, @rules[listener.rule].name, @objects)
    proof one_more_rule(start, before, self, kind.listeners, at, objects, violations, added)
    if added.is_empty() { continue }
    if violations.is_empty() { violations = added } else { violations.append(added) }
  }

  violations
}

inline fn Monitor.check_objects(self, event: Event, objects: [Object])
    fails Misuse | WrongObjectCount {
  claim never fails Misuse.foreign_event
  claim (fails Misuse.foreign_object(_)) == not @owns_all(objects)
  claim succeeds == @accepts(event, objects)

  for object in objects { @objects.check_owner(object) }
  kind = @events[event.position]
  if objects.size != kind.object_count {
    fail WrongObjectCount { event: kind.name, expected: kind.object_count, given: objects.size }
  }

  for object in objects { @objects.check_alive(object) }
}

inline fn violations_from(reports: [Report], rule: Text, heap: ObjectHeap) -> List<Violation> {
  claim are_sorted(result, rule)
  claim every depth in 0..=max_roles, objects: [Object] {
    if depth <= objects.size {
      times_listed(result, rule, objects, depth)
        == if are_latest(heap.census(), objects, depth) {
          count_reports(reports, depth, key_of(objects))
        } else {
          0
        }
    }
  }

  var violations = List<Violation>()
  violations.reserve(reports.size)
  for at, report in reports {
    invariant every violation in violations {
      violation.rule == rule and violation.objects.size <= max_roles
    }

    invariant every depth in 0..=max_roles, objects: [Object] {
      if depth <= objects.size {
        times_listed(violations, rule, objects, depth)
          == if are_latest(heap.census(), objects, depth) {
            count_reports(reports[..at], depth, key_of(objects))
          } else {
            0
          }
      }
    }

    involved = objects_of(report, heap)
    proof pool.one_more_report(reports, at)
    violations.push(Violation { rule, objects: involved })
  }

  // Rows and slots both depend on when the collections were, but numbers don't.
  if violations.size > 1 { violations.sort_with(comes_before) }
  violations
}

inline fn objects_of(report: Report, heap: ObjectHeap) -> List<Object> {
  claim result.size == report.depth
  claim every depth in 0..=max_roles, objects: [Object] {
    if depth <= objects.size {
      lists(result, objects, depth)
        == (report.depth == depth
          and terms.agree(key_of(objects), report.key, depth)
          and are_latest(heap.census(), objects, depth))
    }
  }

  report.key[..report.depth].map(slot => heap.object_at(slot))
}

fn comes_before(a: Violation, b: Violation) -> Bool {
  claim result == is_before(a.objects, b.objects, 0)

  for role in 0..min(a.objects.size, b.objects.size) {
    (first, second) = (a.objects[role].number, b.objects[role].number)
    if first != second { return first < second }
  }

  a.objects.size < b.objects.size
}

// Frees the objects that can't be reached, and then the watchers that have no future. Call it when
// every object that you'll use again can be reached from one that you hold.
pub fn Monitor.collect(edit self) -> Freed {
  claim every object: Object {
    @is_alive(object) == ((old self).is_alive(object) and (old @objects).can_reach(object.slot))
  }

  claim @objects.keeps_references_of(old @objects)

  // Each watcher that's left has a route to a violation that needs no event on a dead object.
  claim every pool in @pools.pools { pool.has_only_futures(@objects.census().named) }

  before = (@object_count(), @watcher_count())
  dead = @objects.sweep()
  spec dead_slots = dead

  // A dead object's slot isn't reused while a watcher names it, or the next object there would
  // take over its past.
  @objects.recycle(@pools.sweep(dead))
  prove every rule, pool in @pools.pools {
    pool.has_only_futures(@objects.census().named)
      and if (old self).is_faithful() {
        fidelity.is_faithful(pool, @histories[rule], @objects.census())
      }
  } by {
    pool.futures_go_by_named((old @pools).pools[rule], dead_slots, @objects.census().named)
    if (old self).is_faithful() {
      fidelity.collecting_keeps_faith(
        (old @pools).pools[rule],
        pool,
        @histories[rule],
        (old @objects).census(),
        @objects.census(),
        dead_slots,
      )
    }
  }

  Freed { objects: before.0 - @object_count(), watchers: before.1 - @watcher_count() }
}

pub fn Monitor.object_count(self) -> Size { @objects.alive_count }

pub fn Monitor.watcher_count(self) -> Size { @pools.watcher_count() }

// A freed watcher leaves a mark for as long as a later event could wrongly start it again.
pub fn Monitor.mark_count(self) -> Size { @pools.mark_count() }
