// Checks rules about combinations of objects, with a small state machine, a watcher, for each one.
//
// Tell a Monitor about your objects, their links and their events, and it reports the violations.
// A collection frees the objects that you can't reach, and each watcher whose every route to a
// violation needs an event on a dead object. It never changes what's reported.

pub module

import ./heap { ObjectHeap }
import ./pools { Listener, Pools, more_rules_keep_listeners }
import ./program { Gate }
import ./rules

pub type Rule = rules.Rule
pub type EventRoles = rules.EventRoles
pub type Move = rules.Move
pub type Forbidden = rules.Forbidden
pub type InvalidRule = rules.InvalidRule
pub type Flaw = rules.Flaw
pub type Object = heap.Object
pub type Misuse = heap.Misuse

// A kind of event. Like an Object, it's only for use with the monitor that it came from.
pub type Event {
  position: Size,
  // If just one rule has the event, these are that rule and any gate that it has for it.
  rule: Size = 0,
  gate: Gate? = none,
}

// The objects are in the order of the rule's roles, as far as the watcher has met them. Those that
// the event itself didn't involve may be dead.
pub data Violation { rule: Text, objects: List<Object> }

Violation is Shown {
  fn text(self) -> Text { "{@rule}: {@objects}" }
}

// What one collection freed.
pub data Freed { objects: Size, watchers: Size }

pub data UnknownEvent { name: Text }

UnknownEvent is Shown {
  fn text(self) -> Text { "no rule has an event named {@name}" }
}

pub data WrongObjectCount { event: Text, expected: Size, given: Size }

WrongObjectCount is Shown {
  fn text(self) -> Text {
    "{@event} takes {@expected.with_noun("object", "objects")}, not {@given}"
  }
}

pub type Monitor {
  objects: ObjectHeap,
  rule_names: List<Text>,
  pools: Pools,
  events: List<EventKind>,
}
  claim @rule_names.size == @pools.pools.size and are_distinct(@rule_names)
  claim every kind in @events { @pools.has_listeners(kind.listeners, kind.object_count) }

// The listeners are in the order of their rules.
type EventKind { name: Text, object_count: Size, listeners: List<Listener> = [] }

// Events that have the same name in several rules are the same event.
pub fn Monitor.new(rule_list: [Rule]) -> Monitor fails InvalidRule {
  var rule_names = List<Text>()
  var pools = Pools.new()
  var events = Map<Text, EventKind>()
  var seen = Set<Text>()
  for rule in rule_list {
    invariant rule_names.size == pools.pools.size and every pool in pools.pools { pool.is_new() }
    invariant are_distinct(rule_names) and every name in rule_names { seen.has(name) }
    invariant every _, kind in events { pools.has_listeners(kind.listeners, kind.object_count) }

    if seen.has(rule.name) {
      fail InvalidRule { rule: rule.name, flaw: :repeated_name(rule.name) }
    }

    seen.add(rule.name)
    rule_names.push(rule.name)
    spec before = pools
    listeners = pools.add_rule(rule)
    proof more_rules_keep_listeners(before, pools)
    for at, event in rule.events {
      invariant every _, kind in events { pools.has_listeners(kind.listeners, kind.object_count) }

      edit kind = events.get_or_insert(event.name, EventKind {
        name: event.name,
        object_count: event.roles.size,
      })

      if kind.object_count != event.roles.size {
        fail InvalidRule { rule: rule.name, flaw: :different_object_count(event.name) }
      }

      if kind.listeners.last() is some(last) and last.rule >= listeners[at].rule {
        panic("a rule's events have different names")
      }

      kind.listeners.push(listeners[at])
    }
  }

  Monitor { objects: ObjectHeap.new(), rule_names, pools, events: events.values() }
}

// Look each event up once, and keep the result.
pub fn Monitor.event(self, name: Str) -> Event fails UnknownEvent {
  position = @events.find_where(kind => kind.name == name) else fail UnknownEvent { name }
  [listener] = @events[position].listeners else return Event { position }
  Event { position, rule: listener.rule, gate: listener.gate() }
}

// Returns a new object, which is held once.
pub inline fn Monitor.allocate(edit self) -> Object {
  claim @objects.is_after_allocating(old @objects, result)

  // It's never mistaken for an earlier object, living or dead.
  claim every other: Object {
    @is_alive(other) == (other == result or (old self).is_alive(other))
  }

  @objects.allocate()
}

// An object lives while it's held, or has a link from one that lives. Holds and links are counted,
// so each needs its own release or unlink.
pub fn Monitor.hold(edit self, object: Object) fails Misuse {
  claim succeeds == (old self).is_alive(object)
  claim if succeeds { @objects.is_after_hold(old @objects, object.slot, 1) }
  claim if fails { identical(self, old self) }

  @objects.hold(object)
}

pub inline fn Monitor.release(edit self, object: Object) fails Misuse {
  claim succeeds == ((old self).is_alive(object) and (old @objects).hold_count(object.slot) > 0)
  claim if succeeds { @objects.is_after_hold(old @objects, object.slot, -1) }
  claim if fails { identical(self, old self) }

  @objects.release(object)
}

pub inline fn Monitor.link(edit self, from: Object, to: Object) fails Misuse {
  claim succeeds == ((old self).is_alive(from) and (old self).is_alive(to))
  claim if succeeds { @objects.is_after_link(old @objects, from.slot, to.slot, 1) }
  claim if fails { identical(self, old self) }

  @objects.link(from, to)
}

pub fn Monitor.unlink(edit self, from: Object, to: Object) fails Misuse {
  claim succeeds
    == ((old self).is_alive(from)
      and (old self).is_alive(to)
      and (old @objects).has_link(from.slot, to.slot))
  claim if succeeds { @objects.is_after_link(old @objects, from.slot, to.slot, -1) }
  claim if fails { identical(self, old self) }

  @objects.unlink(from, to)
}

// This is true until a collection finds that the object can't be reached.
pub inline fn Monitor.is_alive(self, object: Object) -> Bool {
  claim never panics

  @objects.is_alive(object)
}

// Returns the event's violations, in the order of the rules and then of the objects' numbers.
pub inline fn Monitor.observe(edit self, event: Event, objects: [Object]) -> List<Violation>
    fails Misuse | WrongObjectCount {
  // No event holds or links an object, so no watcher can keep one alive.
  claim identical(@objects, old @objects)
  claim if fails { identical(self, old self) }
  claim if succeeds {
    every object in objects { @is_alive(object) }
  }

  var done = 0
  if objects is [object] {
    if @can_skip(event, object) { return [] }
    done = @take_shortcuts_of_one(event, object) else return []
  } else if objects is [first, second] {
    done = @take_shortcuts_of_two(event, first, second) else return []
  }

  @apply(event, objects, done)
}

// Most events change nothing. This tells so from a few bits, without reading any watcher.
inline fn Monitor.can_skip(self, event: Event, object: Object) -> Bool {
  event.gate is some(gate) and @pools.is_shut(event.rule, gate, object) and @is_alive(object)
}

// These two return the first listener that's still to be given the event, if there is one. They
// leave a call that has to be refused to `apply`.
fn Monitor.take_shortcuts_of_one(edit self, event: Event, object: Object) -> Size? {
  kind = @events[event.position]
  if kind.object_count != 1 or not @objects.is_alive(object) { return 0 }
  done = @pools.take_shortcuts_of_one(kind.listeners, object)
  if done < kind.listeners.size { done } else { none }
}

fn Monitor.take_shortcuts_of_two(edit self, event: Event, first: Object, second: Object) -> Size? {
  kind = @events[event.position]
  if kind.object_count != 2 or not @objects.is_alive(first) or not @objects.is_alive(second) {
    return 0
  }

  done = @pools.take_shortcuts_of_two(kind.listeners, first, second)
  if done < kind.listeners.size { done } else { none }
}

// Gives the event to each listener but the first few, which are done.
fn Monitor.apply(edit self, event: Event, objects: [Object], done: Size) -> List<Violation>
    fails Misuse | WrongObjectCount {
  kind = @events[event.position]
  if objects.size != kind.object_count {
    fail WrongObjectCount { event: kind.name, expected: kind.object_count, given: objects.size }
  }

  for object in objects { @objects.check_alive(object) }

  var violations = List<Violation>()
  for listener in kind.listeners[done..] {
    invariant @pools.has_rules_of(old @pools)

    first = violations.size
    for report in @pools.observe(listener, objects) {
      involved = report.key[..report.depth].map(slot => @objects.object_at(slot))
      violations.push(Violation { rule: @rule_names[listener.rule], objects: involved })
    }

    // Rows and slots both depend on when the collections were, but numbers don't.
    if violations.size - first > 1 { violations[first..].sort_with(comes_before) }
  }

  violations
}

fn comes_before(a: Violation, b: Violation) -> Bool {
  for role in 0..min(a.objects.size, b.objects.size) {
    if a.objects[role] != b.objects[role] { return a.objects[role].number < b.objects[role].number }
  }

  a.objects.size < b.objects.size
}

// Frees the objects that can't be reached, and then the watchers that have no future. Call it when
// every object that you'll use again can be reached from one that you hold.
pub fn Monitor.collect(edit self) -> Freed {
  claim every object: Object {
    @is_alive(object) == ((old self).is_alive(object) and (old @objects).can_reach(object.slot))
  }

  before = (@object_count(), @watcher_count())
  dead = @objects.sweep()

  // A dead object's slot isn't reused while a watcher names it, or the next object there would
  // take over its past.
  @objects.recycle(@pools.sweep(dead))
  Freed { objects: before.0 - @object_count(), watchers: before.1 - @watcher_count() }
}

pub fn Monitor.object_count(self) -> Size { @objects.alive_count }

pub fn Monitor.watcher_count(self) -> Size { @pools.watcher_count() }

// A freed watcher leaves a mark for as long as a later event could wrongly start it again.
pub fn Monitor.mark_count(self) -> Size { @pools.mark_count() }

spec fn are_distinct(names: [Text]) -> Bool {
  every later, name in names {
    every at in 0..later { names[at] != name }
  }
}
