// A slow, plain monitor. It runs a state machine for every combination of objects from the outset,
// and never frees one. It shares only the rules' data types with the package.
import watchers { Rule }

// `met` says which roles have been in an event that did something.
data Run { objects: List<Int>, state: Text, met: List<Bool> }

pub type Model {
  object_count: Size,
  pub readonly rules: List<Rule>,
  runs: List<List<Run>>,
  // These have an item for each time that an object was held or linked.
  pub holds: List<Int> = [],
  pub links: List<(Int, Int)> = [],
}

// Objects are numbers below the count.
pub fn Model.new(rules: [Rule], object_count: Size) -> Model {
  Model { object_count, rules, runs: rules.map(rule => all_runs(rule, object_count)) }
}

pub fn Model.reload(edit self, rules: [Rule]) {
  @runs = rules.map(rule => {
    if find_same(@rules, rule) is some(at) { @runs[at] } else { all_runs(rule, @object_count) }
  })

  @rules = rules
}

// Finds the running rule that a reload would keep for this one.
pub fn find_same(running: [Rule], rule: Rule) -> Size? {
  running.find_where(other => {
    (other.name, other.roles, other.start) == (rule.name, rule.roles, rule.start)
      and have_same_items(other.events, rule.events)
      and have_same_items(other.moves, rule.moves)
      and have_same_items(other.forbidden, rule.forbidden)
  })
}

fn have_same_items<Item: Equal>(a: [Item], b: [Item]) -> Bool {
  a.all(item => b.has(item)) and b.all(item => a.has(item))
}

fn all_runs(rule: Rule, object_count: Size) -> List<Run> {
  var combinations: List<List<Int>> = [[]]
  for _ in rule.roles {
    // The extra object stands for all of those that are still to be allocated.
    combinations =
      combinations.flat_map(start => List.filled_by(object_count + 1, n => start + [n]))
  }

  combinations.map(objects => Run { objects, state: rule.start, met: rule.roles.map(_ => false) })
}

fn Run.met_objects(self) -> List<Int> {
  var found = List<Int>()
  for role, object in @objects {
    if @met[role] { found.push(object) }
  }

  found
}

fn next_state(rule: Rule, state: Str, event: Str) -> Text {
  rule.moves.first_where(move => move.from == state and move.on == event)?.to else state
}

fn is_forbidden(rule: Rule, state: Str, event: Str) -> Bool {
  rule.forbidden.any(forbidden => forbidden.state == state and forbidden.on == event)
}

// Returns each violation's rule and objects. If there's a recipient, no other rule hears the event.
pub fn Model.observe(
  edit self,
  name: Str,
  objects: [Int],
  recipient: Str? = none,
) -> List<(Text, List<Int>)> {
  var violations = List<(Text, List<Int>)>()
  for position, rule in @rules {
    if recipient is some(only) and only != rule.name { continue }
    event = rule.events.first_where(event => event.name == name) else continue
    var wanted = List<(Int, Int)>(), found = Set<List<Int>>()
    for at, role_name in event.roles {
      if rule.roles.find(role_name) is some(role) { wanted.push((role, objects[at])) }
    }

    for edit run in @runs[position] {
      if not wanted.all(((role, object)) => run.objects[role] == object) { continue }
      is_violation = is_forbidden(rule, run.state, name)
      next = next_state(rule, run.state, name)
      if is_violation or next != run.state {
        for (role, _) in wanted { run.met[role] = true }
      }

      run.state = next
      if is_violation { found.add(run.met_objects()) }
    }

    for involved in found.keys().sorted() { violations.push((rule.name, involved)) }
  }

  violations
}

// Counts the combinations of objects that have been met.
pub fn Model.watcher_count(self) -> Size {
  @runs.sum(runs => Set.of(runs.map(run => run.met_objects())).count(met => not met.is_empty()))
}

pub fn Model.reachable(self) -> List<Int> {
  var found = Set.of(@holds)
  for _ in @links {
    for (from, to) in @links {
      if found.has(from) { found.add(to) }
    }
  }

  found.keys()
}

// Counts the combinations that have been met, and that have a route to a violation on which no
// event involves a dead object.
pub fn Model.count_with_future(self) -> Size {
  alive = @reachable()
  var count = 0
  for position, rule in @rules {
    var seen = Set<List<Int>>()
    for run in @runs[position] {
      met = run.met_objects()
      if met.is_empty() or seen.has(met) { continue }
      seen.add(met)
      var dead_roles = List<Text>()
      for role, name in rule.roles {
        if run.met[role] and not alive.has(run.objects[role]) { dead_roles.push(name) }
      }

      if has_route(rule, run.state, dead_roles) { count += 1 }
    }
  }

  count
}

pub fn has_route(rule: Rule, start: Str, dead_roles: [Text]) -> Bool {
  possible = rule.events.filter(event => not event.roles.any(role => dead_roles.has(role)))
  var states: List<Text> = [start], at = 0
  while at < states.size {
    for event in possible {
      if is_forbidden(rule, states[at], event.name) { return true }
      states.push_unique(next_state(rule, states[at], event.name))
    }

    at += 1
  }

  false
}
