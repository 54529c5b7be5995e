// The terms that the monitor's claims use, and how they follow from each rule's.
part of watchers

spec fn Monitor.rule_names(self) -> [Text] {
  opaque

  claim result.size == @rules.size and every at, rule in @rules { result[at] == rule.name }

  @rules.map(rule => rule.name)
}

// Whether each rule's watchers and marks stand for what its events have done.
spec fn Monitor.is_faithful(self) -> Bool {
  @objects.census().is_sound()
    and @histories.size == @pools.pools.size
    and every rule, pool in @pools.pools {
      fidelity.is_faithful(pool, @histories[rule], @objects.census())
    }
}

// These three say whether objects or an event have this monitor's identity.
spec fn Monitor.owns(self, object: Object) -> Bool { @objects.owns(object) }

spec fn Monitor.owns_all(self, objects: [Object]) -> Bool {
  every object in objects { @owns(object) }
}

spec fn Monitor.owns_event(self, event: Event) -> Bool { event.owner == @objects.identity }

// Whether the event came from this monitor.
spec fn Monitor.knows(self, event: Event) -> Bool {
  @owns_event(event) and event.position < @events.size
}

spec fn Monitor.listeners_of(self, event: Event) -> [Listener] {
  if @events.get(event.position) is some(kind) { kind.listeners } else { [] }
}

spec fn Monitor.accepts(self, event: Event, objects: [Object]) -> Bool {
  @events.get(event.position) is some(kind)
    and kind.object_count == objects.size
    and every object in objects { @objects.census().is_alive(object) }
}

// The event as a rule sees it, or none if the rule doesn't have it.
spec fn Monitor.happening(self, rule: Int, event: Event, objects: [Object]) -> Happening? {
  listener = try @listeners_of(event).first_where(each => each.rule == rule)
  Happening { trigger: @pools.action_of(listener).trigger, roles: listener.roles, objects }
}

// Each rule's history, once it has had the event.
spec fn Monitor.histories_with(self, event: Event, objects: [Object]) -> [List<Happening>] {
  range_list(0, @histories.size).map(rule => {
    if @happening(rule, event, objects) is some(last) {
      @histories[rule] + [last]
    } else {
      @histories[rule]
    }
  })
}

spec fn times_listed(violations: [Violation], rule: Text, objects: [Object], depth: Int) -> Int {
  violations.count(violation => violation.rule == rule and lists(violation.objects, objects, depth))
}

spec fn lists(involved: [Object], objects: [Object], depth: Int) -> Bool {
  involved.size == depth and every role, object in involved { objects.get(role) == object }
}

// Whether each violation is of a rule, and they're in the order of the rules and then the numbers.
spec fn are_in_order(violations: [Violation], names: [Text]) -> Bool {
  every later, violation in violations {
    violation.objects.size <= max_roles
      and names.find(violation.rule) is some(rule)
      and every at in 0..later {
        names.find(violations[at].rule) is some(earlier)
          and (earlier < rule
            or earlier == rule and not is_before(violation.objects, violations[at].objects, 0))
      }
  }
}

spec fn Monitor.is_set_up_like(self, other: Monitor) -> Bool {
  @objects.identity == other.objects.identity
    and identical(@rules, other.rules)
    and identical(@events, other.events)
    and @pools.has_rules_of(other.pools)
}

// Whether only the watchers have changed.
spec fn Monitor.has_all_but_pools_of(self, other: Monitor) -> Bool {
  @is_set_up_like(other) and identical(@objects, other.objects) and @histories == other.histories
}

// Whether the violations list the reports that a listener was due to make.
spec fn Monitor.has_reports(
  self,
  violations: [Violation],
  before: Pools,
  listener: Listener,
  objects: [Object],
) -> Bool {
  @rule_names().get(listener.rule) is some(name)
    and every depth in 0..=max_roles, combination: [Object] {
      if depth <= combination.size {
        times_listed(violations, name, combination, depth)
          == if are_latest(@objects.census(), combination, depth) {
            violations_in(before.step_due(listener, objects, depth, key_of(combination)))
          } else {
            0
          }
      }
    }
}

// Whether these listeners have had the event, and the violations are their reports.
spec fn Monitor.has_applied(
  self,
  violations: [Violation],
  before: Pools,
  listeners: [Listener],
  objects: [Object],
) -> Bool {
  @pools.is_after_event(before, listeners, objects)
    and are_in_order(violations, @rule_names())
    and (every listener in listeners { @has_reports(violations, before, listener, objects) })
    and every violation in violations {
      any listener in listeners { @rule_names().get(listener.rule) == violation.rule }
    }
}

proof fn shortcuts_report_nothing(
  monitor: Monitor,
  before: Pools,
  listeners: [Listener],
  objects: [Object],
) {
  require monitor.pools.is_after_shortcuts(before, listeners, objects)
  claim monitor.has_applied([], before, listeners, objects)
}

proof fn one_more_rule(
  start: Pools,
  before: Monitor,
  after: Monitor,
  listeners: [Listener],
  at: Int,
  objects: [Object],
  earlier: [Violation],
  added: [Violation],
) {
  require 0 <= at < listeners.size,
    start.has_listeners(listeners, objects.size),
    after.has_all_but_pools_of(before)

  listener = listeners[at]

  require before.has_applied(earlier, start, listeners[..at], objects),
    after.pools.is_after_event(before.pools, [listener], objects)
  require after.has_reports(added, before.pools, listener, objects),
    are_sorted(added, after.rule_names()[listener.rule])

  claim after.has_applied(earlier + added, start, listeners[..at + 1], objects)

  pools.one_more_listener(start, before.pools, after.pools, listeners, at, objects)
  names = after.rule_names()
  prove every violation in earlier {
    names.find(violation.rule) is some(rule) and rule < listener.rule
  }

  prove every violation in added { names.find(violation.rule) == listener.rule }
  prove are_in_order(earlier + added, names)
  prove every depth in 0..=max_roles, combination: [Object] {
    times_listed(earlier, names[listener.rule], combination, depth) == 0
  }

  prove after.has_reports(earlier + added, start, listener, objects)
  prove every done in listeners[..at] {
    after.has_reports(earlier + added, start, done, objects)
  } by {
    prove names[done.rule] != names[listener.rule]
    prove every depth in 0..=max_roles, combination: [Object] {
      times_listed(added, names[done.rule], combination, depth) == 0
    }
  }
}

spec fn are_sorted(violations: [Violation], name: Text) -> Bool {
  every later, violation in violations {
    violation.rule == name
      and violation.objects.size <= max_roles
      and every at in 0..later { not is_before(violation.objects, violations[at].objects, 0) }
  }
}

proof fn rule_reports_its_history(
  before: Monitor,
  after: Monitor,
  event: Event,
  objects: [Object],
  violations: [Violation],
  rule: Int,
) {
  require before.is_faithful(),
    before.accepts(event, objects),
    after.has_all_but_pools_of(before),
    0 <= rule < before.rule_names().size
  require after.has_applied(violations, before.pools, before.listeners_of(event), objects)
  claim fidelity.is_faithful(
    after.pools.pools[rule],
    before.histories_with(event, objects)[rule],
    before.objects.census(),
  )
  claim before.lists_violations_of(rule, event, objects, violations)

  if before.listeners_of(event).first_where(each => each.rule == rule) is some(listener) {
    listener_reports_its_history(before, after, event, listener, objects, violations)
  } else {
    prove identical(after.pools.pools[rule], before.pools.pools[rule])
    prove every violation in violations { violation.rule != before.rule_names()[rule] }
  }
}

// This holds whether the event was observed or sent.
proof fn listener_reports_its_history(
  before: Monitor,
  after: Monitor,
  event: Event,
  listener: Listener,
  objects: [Object],
  violations: [Violation],
) {
  rule = listener.rule

  require before.is_faithful(),
    before.accepts(event, objects),
    after.has_all_but_pools_of(before),
    before.listeners_of(event).has(listener)
  require after.pools.has_heard(before.pools, listener, objects),
    after.has_reports(violations, before.pools, listener, objects)

  claim fidelity.is_faithful(
    after.pools.pools[rule],
    before.histories_with(event, objects)[rule],
    before.objects.census(),
  )
  claim before.lists_violations_of(rule, event, objects, violations)

  prove before.listeners_of(event).first_where(each => each.rule == rule) == listener
  if before.happening(rule, event, objects) is some(happening) {
    prove before.pools.has_listener(listener) and listener.roles.size == objects.size
    prove fidelity.is_key_of(listener.key_for(objects), happening, before.objects.census())
    fidelity.observing_keeps_faith(
      before.pools.pools[rule],
      after.pools.pools[rule],
      before.histories[rule],
      before.objects.census(),
      happening,
      listener.key_for(objects),
    )
  }
}

proof fn event_keeps_faith(
  before: Monitor,
  after: Monitor,
  event: Event,
  objects: [Object],
  violations: [Violation],
) {
  require before.accepts(event, objects), after.has_all_but_pools_of(before)
  require after.has_applied(violations, before.pools, before.listeners_of(event), objects)
  claim every rule, pool in after.pools.pools {
    if before.is_faithful() {
      fidelity.is_faithful(
        pool,
        before.histories_with(event, objects)[rule],
        before.objects.census(),
      ) and before.lists_violations_of(rule, event, objects, violations)
    }
  } by {
    rule_reports_its_history(before, after, event, objects, violations, rule)
  }
}

// Whether the first objects' numbers come before the second's, going by those from one role on.
spec fn is_before(a: [Object], b: [Object], role: Int) -> Bool {
  decreases a.size - role

  second = b.get(role) else return false
  first = a.get(role) else return true
  if first.number == second.number {
    is_before(a, b, role + 1)
  } else {
    first.number < second.number
  }
}

proof fn order_is_strict(a: [Object], b: [Object], role: Int) {
  about is_before(a, b, role)
  claim not (is_before(a, b, role) and is_before(b, a, role))
}

proof fn order_has_no_gaps(a: [Object], b: [Object], c: [Object], role: Int) {
  about is_before(a, b, role), is_before(b, c, role)
  claim if is_before(a, c, role) { is_before(a, b, role) or is_before(b, c, role) }
}

spec fn Monitor.is_after_shortcuts(
  self,
  before: Monitor,
  event: Event,
  objects: [Object],
  next: Size?,
) -> Bool {
  done = next else @listeners_of(event).size
  @has_all_but_pools_of(before)
    and done <= @listeners_of(event).size
    and @pools.is_after_shortcuts(before.pools, @listeners_of(event)[..done], objects)
    and (@accepts(event, objects) or next == 0 and identical(self, before))
}
