// How events are matched to rules by name, and what a reload does to each rule.
part of watchers

spec fn have_distinct_names(kinds: [EventKind]) -> Bool {
  opaque

  every later, kind in kinds {
    every at in 0..later { kinds[at].name != kind.name }
  }
}

// Whether the known events have kept their positions, names and numbers of objects.
spec fn begins_with(kinds: [EventKind], known: [EventKind]) -> Bool {
  known.size <= kinds.size and every at, kind in known {
    kinds[at].name == kind.name and kinds[at].object_count == kind.object_count
  }
}

// Whether each event has a listener for each rule that has its name, and no others.
spec fn are_wired(kinds: [EventKind], rule_list: [Rule]) -> Bool {
  opaque

  every kind in kinds {
    kind.has_only_namesakes(rule_list) and every position, rule in rule_list {
      every at, event in rule.events { event.name != kind.name or kind.reaches(position, at) }
    }
  }
}

spec fn EventKind.has_only_namesakes(self, rule_list: [Rule]) -> Bool {
  every listener in @listeners {
    rule_list.get(listener.rule) is some(rule)
      and rule.events.get(listener.event)?.name == @name
      and listener.has_roles_in(rule)
  }
}

spec fn EventKind.reaches(self, rule: Int, event: Int) -> Bool {
  any listener in @listeners { listener.rule == rule and listener.event == event }
}

spec fn is_index(positions: Map<Text, Size>, kinds: [EventKind]) -> Bool {
  (every at, kind in kinds { positions.get(kind.name) is some(found) and found == at })
    and every name, at in positions { kinds.get(at)?.name == name }
}

// This is `are_wired` for the events that come before one of a rule's.
spec fn is_wired_to(
  kinds: [EventKind],
  positions: Map<Text, Size>,
  rule_list: [Rule],
  next_rule: Int,
  next_event: Int,
) -> Bool {
  (every kind in kinds { kind.has_only_namesakes(rule_list) })
    and every position, rule in rule_list {
      every at, event in rule.events {
        if position < next_rule or position == next_rule and at < next_event {
          positions.get(event.name) is some(found)
            and kinds.get(found) is some(kind)
            and kind.reaches(position, at)
        }
      }
    }
}

// Whether each listed rule has the position of the running rule that it leaves unchanged, if any.
spec fn are_kept(kept: [Size?], running: [Rule], listed: [Rule]) -> Bool {
  kept.size == listed.size and every at, rule in listed {
    (kept[at] else -1) < running.size and every position, other in running {
      is_unchanged(other, rule) == ((kept[at] else -1) == position)
    }
  }
}

// The history of the rule at this position, or an empty one.
spec fn Monitor.history_of(self, found: Size?) -> [Happening] {
  if found is some(position) and @histories.get(position) is some(history) { history } else { [] }
}

// Whether a rule has the watchers, marks and history that one had before, and hears each event that
// was known then just as that one did.
spec fn Monitor.goes_on(self, rule: Size, before: Monitor, was: Size) -> Bool {
  opaque

  identical(@pools.pools.get(rule), before.pools.pools.get(was))
    and @history_of(rule) == before.history_of(was)
    and every event: Event, objects: [Object] {
      if before.knows(event) {
        @happening(rule, event, objects) == before.happening(was, event, objects)
      }
    }
}

spec fn Monitor.starts_afresh(self, rule: Size) -> Bool {
  @pools.pools.get(rule) is some(pool) and pool.is_new() and @history_of(rule).is_empty()
}

proof fn kept_rule_goes_on(before: Monitor, after: Monitor, was: Size, rule: Size) {
  require was < before.rules.size, rule < after.rules.size, begins_with(after.events, before.events)
  require identical(after.rules[rule], before.rules[was]),
    identical(after.pools.pools[rule], before.pools.pools[was]),
    after.history_of(rule) == before.history_of(was)
  claim after.goes_on(rule, before, was)

  prove every event: Event, objects: [Object] {
    if before.knows(event) {
      after.happening(rule, event, objects) == before.happening(was, event, objects)
    }
  } by {
    kept_rule_hears_the_same(before, after, was, rule, event, objects)
  }
}

proof fn kept_rule_hears_the_same(
  before: Monitor,
  after: Monitor,
  was: Size,
  rule: Size,
  event: Event,
  objects: [Object],
) {
  require was < before.rules.size, rule < after.rules.size, begins_with(after.events, before.events)
  require identical(after.rules[rule], before.rules[was]),
    identical(after.pools.pools[rule], before.pools.pools[was])
  claim if before.knows(event) {
    after.happening(rule, event, objects) == before.happening(was, event, objects)
  }

  if before.knows(event) {
    (first, second) = (before.events[event.position], after.events[event.position])
    unfold are_wired(before.events, before.rules)
    unfold are_wired(after.events, after.rules)
    if first.listeners.first_where(each => each.rule == was) is some(listener) {
      prove second.reaches(rule, listener.event)
    }

    if second.listeners.first_where(each => each.rule == rule) is some(listener) {
      prove first.reaches(was, listener.event)
    }
  }
}
