// Gives an event to one rule alone, such as one that's catching up after a reload.
part of watchers

pub data UnknownRule { name: Text }

UnknownRule is Shown {
  fn text(self) -> Text { "no running rule is named {@name}" }
}

pub data EventNotInRule { rule: Text, event: Text }

EventNotInRule is Shown {
  fn text(self) -> Text { "rule {@rule} has no event named {@event}" }
}

// The rule that's running under this name takes the event as if it had been observed, and no other
// rule hears it. Returns that rule's violations, in the order of the objects' numbers.
pub fn Monitor.send(edit self, rule: Str, event: Event, objects: [Object]) -> List<Violation>
    fails Misuse | WrongObjectCount | UnknownRule | EventNotInRule {
  claim (fails Misuse.foreign_event) == not @owns_event(event)
  claim (fails Misuse.foreign_object(_)) == (@owns_event(event) and not @owns_all(objects))

  // The rule's name only matters if the event could have been observed.
  claim if @knows(event) and @accepts(event, objects) {
    succeeds == @rule_has(rule, event)
      and (fails UnknownRule { .. }) == not @is_running(rule)
      and (fails EventNotInRule { .. }) == (@is_running(rule) and not @rule_has(rule, event))
  } else {
    fails Misuse or fails WrongObjectCount { .. }
  }

  claim if fails { identical(self, old self) }
  claim identical(@objects, old @objects)

  // The named rule's history and violations are those that `observe` claims for it.
  claim if succeeds {
    are_sorted(result, rule) and every at, running in @rules {
      if running.name == rule and (old self).is_faithful() {
        @histories[at] == (old self).histories_with(event, objects)[at]
          and (old self).lists_violations_of(at, event, objects, result)
      }
    }
  }

  // No other rule can tell that anything was sent, now or later.
  claim every at, running in @rules {
    if running.name != rule {
      @history_of(at) == (old self).history_of(at)
        and @pools.pools[at].has_statuses_of((old @pools).pools[at])
    }
  }

  if event.owner != @objects.identity { fail Misuse.foreign_event }
  @check_objects(event, objects)
  at = @find_listener(rule, event)
  listener = @events[event.position].listeners[at]
  @pools.send(listener, objects, edit @reports)
  violations = violations_from(@reports, @rules[listener.rule].name, @objects)
  proof send_keeps_faith(old self, self, event, listener, objects, violations)
  @histories = proof_only((old self).histories_with_sent(listener.rule, event, objects))
  violations
}

// Returns the rule's position among the event's listeners. Only a refusal reads the other rules.
fn Monitor.find_listener(self, name: Str, event: Event) -> Size fails UnknownRule | EventNotInRule {
  claim succeeds == @rule_has(name, event) and (fails UnknownRule { .. }) == not @is_running(name)
  claim if succeeds {
    @listeners_of(event).get(result) is some(listener) and @rules[listener.rule].name == name
  }

  kind = @events[event.position]
  found = kind.listeners.find_where(listener => @rules[listener.rule].name == name)
  if found is some(at) { return at }
  if not @rules.any(rule => rule.name == name) { fail UnknownRule { name } }
  fail EventNotInRule { rule: name, event: kind.name }
}
