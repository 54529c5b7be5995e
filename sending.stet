// Gives an event to one rule alone, such as one that's catching up after a reload.
part of watchers

pub data UnknownRule { name: Text }

UnknownRule is Shown {
  fn text(self) -> Text { "no running rule is named {@name}" }
}

pub data EventNotInRule { rule: Text, event: Text }

EventNotInRule is Shown {
  fn text(self) -> Text { "rule {@rule} has no event named {@event}" }
}

// The rule that's running under this name takes the event as if it had been observed, and no other
// rule hears it. Returns that rule's violations, in the order of the objects' numbers.
pub fn Monitor.send(edit self, rule: Str, event: Event, objects: [Object]) -> List<Violation>
    fails Misuse | WrongObjectCount | UnknownRule | EventNotInRule {
  if event.owner != @objects.identity { fail Misuse.foreign_event }
  @check_objects(event, objects)
  at = @find_listener(rule, event)
  listener = @events[event.position].listeners[at]
  @pools.send(listener, objects, edit @reports)
  violations_from(@reports, @rules[listener.rule].name, @objects)
}

// Returns the rule's position among the event's listeners. Only a refusal reads the other rules.
fn Monitor.find_listener(self, name: Str, event: Event) -> Size fails UnknownRule | EventNotInRule {
  kind = @events[event.position]
  found = kind.listeners.find_where(listener => @rules[listener.rule].name == name)
  if found is some(at) { return at }
  if not @rules.any(rule => rule.name == name) { fail UnknownRule { name } }
  fail EventNotInRule { rule: name, event: kind.name }
}
