// The package's design with nothing done for speed: every search is a scan, and every collection
// looks at everything. Unlike the model, it can take hundreds of objects, and it has marks and
// slots.
import random { Rng }
import ../futures { Futures }
import ../rules { EventRoles, Machine, RoleSet, Rule, State, Trigger }
import ../watchers { Account }
import ./model { find_same }

// Each combination is a list of object numbers. The root's is empty.
type Pool {
  rule: Rule,
  machine: Machine,
  futures: Futures,
  watchers: Map<List<Int>, State>,
  marks: Set<List<Int>> = Set(),
}

pub type PlainMonitor {
  pools: List<Pool>,
  // These have an item for each time that an object was held or linked.
  pub holds: List<Int> = [],
  pub links: List<(Int, Int)> = [],
  pub readonly alive: Set<Int> = Set(),
  // The slot that each object was given.
  pub readonly slots: List<Int> = [],
  taken_slots: Set<Int> = Set(),
}

pub fn PlainMonitor.new(rule_list: [Rule]) -> PlainMonitor {
  pools = rule_list.map(rule => {
    machine = rules.compile(rule)
    watchers = Map.of_pairs([(List<Int>(), rules.start_state)])
    Pool { rule, futures: Futures.new(machine), machine, watchers }
  })

  PlainMonitor { pools }
}

pub fn PlainMonitor.reload(edit self, rule_list: [Rule]) -> Account {
  running = @pools.map(pool => pool.rule)
  var pools = PlainMonitor.new(rule_list).pools, account = Account {}
  for position, rule in rule_list {
    if find_same(running, rule) is some(at) {
      pools[position] = @pools[at]
      account.kept.push(rule.name)
    } else if running.any(other => other.name == rule.name) {
      account.restarted.push(rule.name)
    } else {
      account.added.push(rule.name)
    }
  }

  for pool in @pools {
    if account.kept.has(pool.rule.name) { continue }
    account.dropped_watchers += pool.watchers.size - 1
    if not account.restarted.has(pool.rule.name) { account.retired.push(pool.rule.name) }
  }

  @pools = pools
  account
}

pub fn PlainMonitor.allocate(edit self) {
  var slot = 0
  while @taken_slots.has(slot) { slot += 1 }
  @taken_slots.add(slot)
  @holds.push(@slots.size)
  @alive.add(@slots.size)
  @slots.push(slot)
}

// Returns each violation's rule and objects. If there's a recipient, no other rule hears the event.
pub fn PlainMonitor.observe(
  edit self,
  name: Str,
  objects: [Int],
  recipient: Str? = none,
) -> List<(Text, List<Int>)> {
  var violations = List<(Text, List<Int>)>()
  for edit pool in @pools {
    if recipient is some(only) and only != pool.rule.name { continue }
    event = pool.rule.events.find_where(event => event.name == name) else continue
    var key = List<Int?>.filled(pool.rule.roles.size, none)
    for at, role_name in pool.rule.events[event].roles {
      if pool.rule.role_of(role_name) is some(role) { key[role] = objects[at] }
    }

    for involved in pool.observe(pool.machine.triggers[event], key).sorted() {
      violations.push((pool.rule.name, involved))
    }
  }

  violations
}

// Returns the text of the refusal, for a send that could have been observed.
pub fn PlainMonitor.refusal_to_send(self, rule: Str, name: Str) -> Text? {
  pool =
    @pools.first_where(pool => pool.rule.name == rule) else return "no running rule is named {rule}"

  if pool.rule.events.any(event => event.name == name) { return none }
  "rule {rule} has no event named {name}"
}

fn Pool.observe(edit self, trigger: Trigger, key: [Int?]) -> List<List<Int>> {
  var affected = List<(List<Int>, State)>(), violations = List<List<Int>>()
  for objects, state in @watchers {
    if trigger.affects(state) and matches(objects, key) { affected.push((objects, state)) }
  }

  for (parent, state) in affected {
    var objects = copy parent, has_split_off = false
    while objects.size < trigger.depth() {
      objects.push(key[objects.size] else panic("the rule skips a role"))
      has_split_off = has_split_off or @watchers.has(objects) or @marks.has(objects)
    }

    if has_split_off { continue }
    @watchers[objects] = trigger.steps[state].next
    if trigger.steps[state].is_violation { violations.push(objects) }
  }

  violations
}

fn matches(objects: [Int], key: [Int?]) -> Bool {
  for role, object in objects {
    if key[role] is some(wanted) and wanted != object { return false }
  }

  true
}

pub fn PlainMonitor.collect(edit self) {
  @alive = Set.of(@holds)
  loop {
    before = @alive.size
    for (from, to) in @links {
      if @alive.has(from) { @alive.add(to) }
    }

    if @alive.size == before { break }
  }

  @links.retain(((from, _)) => @alive.has(from))
  @taken_slots = Set.of(@alive.map(object => @slots[object]))
  for edit pool in @pools {
    for depth in 1..=pool.rule.roles.size { pool.sweep(depth, @alive) }
    for objects, _ in pool.watchers {
      for object in objects { @taken_slots.add(@slots[object]) }
    }
  }
}

fn Pool.sweep(edit self, depth: Int, alive: Set<Int>) {
  for objects, state in copy @watchers {
    if objects.size == depth and not @futures.has_future(state, dead_roles(objects, alive)) {
      _ = @watchers.swap_remove(objects)
      @marks.add(objects)
    }
  }

  for objects in copy @marks {
    if objects.size == depth and not @needs_mark(objects, dead_roles(objects, alive)) {
      _ = @marks.swap_remove(objects)
    }
  }
}

fn dead_roles(objects: [Int], alive: Set<Int>) -> RoleSet {
  var dead: RoleSet = 0
  for role, object in objects { dead |= u8(Int(not alive.has(object)) << role) }
  dead
}

fn Pool.needs_mark(self, objects: [Int], dead: RoleSet) -> Bool {
  for depth in reverse 0..objects.size {
    if (dead >> depth) != 0 or @marks.has(objects[..depth]) { return false }
    if @watchers.get(objects[..depth]) is some(state) {
      return @can_report(state, dead, objects.size)
    }
  }

  panic("the root is an ancestor of every combination")
}

// Tries every sequence of events that can still occur, for one that leads a watcher in this state
// to meet at least this many roles, and to be reported then or later. It uses none of the tables.
fn Pool.can_report(self, start: State, dead: RoleSet, depth: Int) -> Bool {
  var found: List<(State, Bool)> = [(start, false)], at = 0
  while found.get(at) is some((state, was_deep)) {
    for trigger in @machine.triggers {
      if (trigger.roles & dead) != 0 or not trigger.affects(state) { continue }
      is_deep = was_deep or trigger.depth() >= depth
      if is_deep and trigger.steps[state].is_violation { return true }
      found.push_unique((trigger.steps[state].next, is_deep))
    }

    at += 1
  }

  false
}

pub fn PlainMonitor.watcher_count(self) -> Int { @pools.sum(pool => pool.watchers.size - 1) }

pub fn PlainMonitor.mark_count(self) -> Int { @pools.sum(pool => pool.marks.size) }

// Chooses a watcher and an event that affects it, and returns the event with the watcher's object
// for each of its places, if there is one. Random objects alone would seldom lead a watcher far.
pub fn PlainMonitor.suggest_event(self, edit rng: Rng) -> (Text, List<Int?>)? {
  if @pools.is_empty() { return none }
  pool = @pools[rng.below(@pools.size)]
  watchers = pool.watchers.entry_list()
  watcher = watchers[max(rng.below(watchers.size), watchers.size - 1 - rng.below(6))]
  var events = List<EventRoles>()
  for at, event in pool.rule.events {
    if pool.machine.triggers[at].affects(watcher.value) { events.push(event) }
  }

  event = try rng.choice(events)
  (event.name, event.roles.map(name => watcher.key.get(try pool.rule.role_of(name))))
}

pub fn PlainMonitor.deepest_mark(self) -> Size {
  @pools.flat_map(pool => pool.marks.map(objects => objects.size)).max() else 0
}
