// The terms that the claims on `send` use, and why it keeps every rule faithful.
part of watchers

spec fn Monitor.is_running(self, name: Str) -> Bool {
  any rule in @rules { rule.name == name }
}

// Whether the rule that's running under this name lists the event. It goes by the rule's text.
spec fn Monitor.rule_has(self, name: Str, event: Event) -> Bool {
  @events.get(event.position) is some(kind) and any rule in @rules {
    rule.name == name and any listed in rule.events { listed.name == kind.name }
  }
}

// Each rule's history, once just one of them has had the event.
spec fn Monitor.histories_with_sent(
  self,
  recipient: Int,
  event: Event,
  objects: [Object],
) -> [List<Happening>] {
  range_list(0, @histories.size).map(rule => {
    if rule == recipient { @histories_with(event, objects)[rule] } else { @histories[rule] }
  })
}

proof fn send_keeps_faith(
  before: Monitor,
  after: Monitor,
  event: Event,
  listener: Listener,
  objects: [Object],
  violations: [Violation],
) {
  require before.accepts(event, objects),
    after.has_all_but_pools_of(before),
    before.listeners_of(event).has(listener)
  require after.pools.is_after_send(before.pools, listener, objects),
    after.has_reports(violations, before.pools, listener, objects)
  claim if before.is_faithful() {
    before.lists_violations_of(listener.rule, event, objects, violations)
      and every rule, pool in after.pools.pools {
        fidelity.is_faithful(
          pool,
          before.histories_with_sent(listener.rule, event, objects)[rule],
          before.objects.census(),
        )
      }
  }

  if before.is_faithful() {
    listener_reports_its_history(before, after, event, listener, objects, violations)
    prove every rule, pool in after.pools.pools {
      if rule != listener.rule {
        fidelity.is_faithful(pool, before.histories[rule], before.objects.census())
      }
    } by {
      if rule != listener.rule {
        fidelity.same_statuses_keep_faith(
          before.pools.pools[rule],
          pool,
          before.histories[rule],
          before.objects.census(),
        )
      }
    }
  }
}
