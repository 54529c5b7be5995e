// Fills a monitor with bystanders, for the scripts that check that those cost nothing.
import watchers { Event, Monitor, Object }
import ./letter_rules { allocate_many, rule_of }

// A monitor of many groups of objects, which have the same objects in their first few roles. Its
// rule joins a group's roles one at a time, and then makes whatever other moves it's given. Those
// may bring in further roles, which a group hasn't met.
pub data Crowd {
  monitor: Monitor,
  roles: Text,
  joins: List<Text>,
  shared_objects: List<Object>,
  // While there's one of these, events are sent to the rule with that name, and not observed.
  recipient: Text? = none,
}

fn joins_of(roles: Str) -> List<Str> {
  if roles.size == 1 { return [roles] }
  List.filled_by(roles.size - 1, at => roles[at..at + 2])
}

// The moves that take a group through each join in turn, from "new" to "joined".
pub fn joining(joins: [Str]) -> List<(Str, Str, Str)> {
  states = ["new"] + joins[..joins.size - 1] + ["joined"]
  List.filled_by(joins.size, at => (states[at], joins[at], states[at + 1]))
}

pub fn Crowd.new(
  roles: Str,
  shared_count: Size,
  later_moves: [(Str, Str, Str)],
  forbidden: (Str, Str),
  unmet_roles: Str = "",
) -> Crowd {
  joins = joins_of(roles)
  moves = joining(joins) + later_moves
  var monitor = Monitor.new([rule_of("crowd", roles + unmet_roles, moves, forbidden)])
  shared_objects = allocate_many(edit monitor, shared_count)
  Crowd { monitor, roles, joins: joins.map(join => Text(join)), shared_objects }
}

pub fn Crowd.tell(edit self, event: Str, group: [Object]) {
  objects = event.bytes.filter_map(letter => group[try @roles.find(letter)])
  @deliver(@monitor.event(event), objects)
}

pub fn Crowd.deliver(edit self, event: Event, objects: [Object]) {
  _ = if @recipient is some(rule) {
    @monitor.send(rule, event, objects)
  } else {
    @monitor.observe(event, objects)
  }
}

pub fn Crowd.join(edit self, group: [Object]) {
  for join in copy @joins { @tell(join, group) }
}

pub fn Crowd.add_group(edit self) -> ignorable List<Object> {
  group = @shared_objects + allocate_many(edit @monitor, @roles.size - @shared_objects.size)
  @join(group)
  group
}
