// The watchers of all the rules.
//
// Rules that always start their watchers by the same events watch the same combinations, until a
// collection frees some or an event is sent to just one. They share a table of those, and each
// keeps only its states.
part pools_reloading, pools_sending, pools_sweeping, proofs/pools

import bitset { BitSet }
import ./blocks { SparseSlots }
import ./combinations { Combinations, have_grown }
import ./heap { Object }
import ./history { object_for }
import ./own_rows { Sweep, TableChange }
import ./pool { Pool, Report, count_reports, has_added_only, violations_in }
import ./program { Action, Gate, Program, Shortcut }
import ./rules { Depth, Machine, RoleSet, Rule, Step, Trigger, max_roles }
import ./suspects { Suspect, are_suspects }
import ./terms { Key, Row, Slot, pair, roles_in }

pub type Pools {
  // These two have an item for each rule.
  programs: List<Program> = [],
  pub readonly pools: List<Pool> = [],
  // These two have an item for each table. Its users are the rules that share it.
  tables: List<Combinations> = [],
  users: List<List<Size>> = [],
  // The tables that have no users. They're empty, and new rules take them over.
  spare: List<Size> = [],
  // The tables that have lost a user since the last sweep, and may have rows that no rule watches.
  untidy: BitSet = BitSet.new(),
}
  claim @programs.size == @pools.size
  claim every rule, pool in @pools {
    identical(pool.program, @programs[rule]) and pool.is_ready(@tables) and pool.reports.is_empty()
  }
  claim are_users(@users, @pools, @tables)

// The events that start the watchers at some depth, with the role of each of their objects. A rule
// that can't share its table there is given by its position instead.
type Origin = events(Depth, List<(Text, List<Int>)>) | rule(Depth, Size)

// One rule's part in an event.
pub type Listener {
  pub readonly rule: Size,
  // The event's position among the rule's.
  pub readonly event: Size,
  // The role that the rule gives to each of the event's objects, if any.
  pub readonly roles: List<Size?>,
  shortcut: Shortcut,
  // Whether the event has two objects, and the second has the earlier role.
  is_reversed: Bool,
}
  claim @is_reversed == (@roles is [some(first), some(second)] and second < first)
  claim @shortcut is not :skip(_) or @roles.size == 1

// Whether each listener's rule has had the event, and no other rule has changed at all. So rules
// that share rows can't disturb each other.
pub spec fn Pools.is_after_event(
  self,
  before: Pools,
  listeners: [Listener],
  objects: [Object],
) -> Bool {
  identical(@programs, before.programs)
    and (every listener in listeners { @has_heard(before, listener, objects) })
    and every rule, pool in @pools {
      identical(pool, before.pools[rule]) or any listener in listeners { listener.rule == rule }
    }
}

// It takes each rule's machine.
pub fn Pools.new(rule_list: [Rule], machines: [Machine]) -> Pools {
  claim result.pools.size == machines.size and every pool in result.pools { pool.is_new() }

  var pools = Pools {}, origins = Map<Origin, Size>()
  for at, machine in machines { pools.add_rule(rule_list[at], machine, edit origins) }

  pools
}

// The map has the tables that the rule may share, and gains those that it adds.
fn Pools.add_rule(edit self, rule: Rule, machine: Machine, edit origins: Map<Origin, Size>) {
  claim @has_one_more_rule(old self)

  program = Program.new(machine)
  var tables = List<Size>()
  for depth in 2..program.role_count + 1 {
    invariant tables.size == depth - 2 and are_users(@users, @pools, @tables)

    tables.push(@table_for(origin_of(rule, @pools.size, program, depth), depth, edit origins))
  }

  @add_pool(program, tables)
}

// Returns the position of the table for this origin, which it adds if there's none.
fn Pools.table_for(
  edit self,
  take origin: Origin,
  depth: Depth,
  edit origins: Map<Origin, Size>,
) -> Size {
  claim identical(@pools, old @pools) and identical(@programs, old @programs)
  claim @tables.get(result)?.width() == depth and @tables.size >= old @tables.size
  claim every at, table in old @tables { identical(@tables[at], table) }

  if origins.get(origin) is some(found) {
    if @tables[found].width() != depth { panic("an origin includes its depth") }
    return found
  }

  at = @unused_table(depth)
  origins.put(origin, at)
  at
}

fn Pools.unused_table(edit self, depth: Depth) -> Size {
  claim identical(@pools, old @pools) and identical(@programs, old @programs)
  claim @tables.get(result)?.width() == depth and @tables.size >= old @tables.size
  claim every at, table in old @tables { identical(@tables[at], table) }

  if @spare.find_last_where(at => @tables[at].width() == depth) is some(found) {
    return @spare.swap_remove(found)
  }

  @users.push([])
  @tables.push(Combinations.new(depth))
  @tables.size - 1
}

fn Pools.add_pool(edit self, take program: Program, tables: [Size]) {
  proved require every at, table in tables { @tables.get(table)?.width() == at + 2 }
  claim @has_one_more_rule(old self) and identical(@programs[old @pools.size], program)

  pool = Pool.new(program, tables)
  add_user(edit @users, @pools.size, pool)
  @pools.push(pool)
  @programs.push(program)
}

fn add_user(edit users: [List<Size>], rule: Size, pool: Pool) {
  proved require pool.has_distinct_tables()
  claim every table, listed in users {
    listed == if pool.uses_table(table) { (old users)[table] + [rule] } else { (old users)[table] }
  }

  tables = pool.table_positions()
  for at, table in tables {
    invariant every other, listed in users {
      listed
        == if tables[..at].has(other) { (old users)[other] + [rule] } else { (old users)[other] }
    }

    users[table].push(rule)
  }
}

// It takes the rule that was added at this position, and the event's position among that rule's.
pub fn Pools.listener(self, position: Size, rule: Rule, event: Size) -> Listener {
  claim @has_listener(result) and result.rule == position and result.event == event
  claim result.has_roles_in(rule)

  roles = rule.events[event].roles.map(name => rule.role_of(name))
  Listener.new(position, @programs[position], event, roles)
}

fn Listener.new(rule: Size, program: Program, event: Size, take roles: List<Size?>) -> Listener {
  claim result.rule == rule and result.event == event and result.roles == roles
  claim result.is_for(program)

  action = program.actions[event]
  for role in 0..max_roles {
    if rules.has_role(action.trigger.roles, role) != roles.has(role) {
      panic("an event has its trigger's roles")
    }
  }

  is_reversed = roles is [some(first), some(second)] and second < first
  Listener { rule, event, shortcut: program.shortcut(event, roles), roles, is_reversed }
}

fn origin_of(rule: Rule, position: Size, program: Program, depth: Depth) -> Origin {
  if not program.can_share(depth) { return :rule(depth, position) }
  var events = List<(Text, List<Int>)>()
  for at, action in program.actions {
    if action.depth <= depth and action.splits() {
      event = rule.events[at]
      events.push((event.name, event.roles.map(name => rule.role_of(name) else -1)))
    }
  }

  :events(depth, events.sorted())
}

// Tells the table's users of a change, but not the rule whose send made it.
fn Pools.update_own_rows(edit self, at: Size, change: TableChange, sender: Size? = none) {
  proved require at < @tables.size
  claim identical(self, Pools { ..old self, pools: @pools })
  claim every rule, pool in @pools {
    if @users[at].has(rule) {
      pool.has_rows_of((old @pools)[rule], @tables[at])
    } else {
      identical(pool, (old @pools)[rule])
    }
  }

  for rule in @users[at] {
    if rule != sender { @pools[rule].update_own_rows(change, @tables[at]) }
  }

  prove every rule, pool in @pools { pool.is_ready(@tables) } by {
    pool.ready_after_rearranging((old @pools)[rule], @tables, @tables, at)
  }
}

pub fn Pools.watcher_count(self) -> Size { @pools.sum(pool => pool.watcher_count()) }

pub fn Pools.mark_count(self) -> Size { @pools.sum(pool => pool.mark_count()) }

pub fn Listener.gate(self) -> Gate? {
  claim result is none or @roles.size == 1

  if @shortcut is :skip(gate) { gate } else { none }
}

// Whether the gate shows that its event does nothing to this object's watchers.
pub inline fn Pools.is_shut(self, rule: Size, gate: Gate, object: Object) -> Bool {
  claim every listener: Listener {
    if result and @has_listener(listener) and listener.rule == rule and listener.gate() == gate {
      @is_after_shortcuts(self, [listener], [object])
    }
  } by {
    if result { shut_gate_is_a_shortcut(self, listener, gate, object) }
  }

  pool = @pools.get(rule) else program.refuse_misplaced_gate()
  pool.is_shut(gate, object.slot)
}

// These two take each listener's shortcut in turn until one doesn't apply, and return how many did.
pub inline fn Pools.take_shortcuts_of_one(
  edit self,
  listeners: [Listener],
  object: Object,
) -> Size {
  proved require @has_listeners(listeners, 1)
  claim result <= listeners.size and @is_after_shortcuts(old self, listeners[..result], [object])

  for done, listener in listeners {
    invariant @is_after_shortcuts(old self, listeners[..done], [object])

    spec before = self
    if not @take_shortcut_of_one(listener, object) { return done }
    proof one_more_listener(old self, before, self, listeners, done, [object])
  }

  listeners.size
}

pub inline fn Pools.take_shortcuts_of_two(
  edit self,
  listeners: [Listener],
  a: Object,
  b: Object,
) -> Size {
  proved require @has_listeners(listeners, 2)
  claim result <= listeners.size and @is_after_shortcuts(old self, listeners[..result], [a, b])

  var search = Search {}
  for done, listener in listeners {
    invariant @is_after_shortcuts(old self, listeners[..done], [a, b]) and search.is_in(@tables)

    spec before = self
    if not @take_shortcut_of_two(listener, a, b, edit search) { return done }
    proof one_more_listener(old self, before, self, listeners, done, [a, b])
  }

  listeners.size
}

inline fn Pools.take_shortcut_of_one(edit self, listener: Listener, object: Object) -> Bool {
  proved require @has_listener(listener) and listener.roles.size == 1
  claim if result {
    @is_after_shortcuts(old self, [listener], [object])
  } else {
    @has_pools_of(old self)
  }

  if listener.shortcut is :skip(gate) { return @is_shut(listener.rule, gate, object) }
  :start_single(state) = listener.shortcut else return false
  spec action = @action_of(listener)
  proof one_object_key(self, listener, object)
  is_done = @pools[listener.rule].start_single(
    @programs[listener.rule].futures,
    object.slot,
    state,
    proof_only(action),
  )
  proof if is_done {
    (old @pools)[listener.rule].taken_quietly(
      @pools[listener.rule],
      action.trigger,
      listener.key_for([object]),
    )
  }

  is_done
}

// The last search for a pair. Rules that share a table can share that too.
type Search { table: Int = -1, first: Slot = 0, second: Slot = 0, row: Row = 0 }

inline fn Pools.take_shortcut_of_two(
  edit self,
  listener: Listener,
  a: Object,
  b: Object,
  edit search: Search,
) -> Bool {
  proved require @has_listener(listener) and listener.roles.size == 2 and search.is_in(@tables)
  claim if result {
    @is_after_shortcuts(old self, [listener], [a, b])
  } else {
    @has_pools_of(old self)
  }

  claim search.is_in(@tables)

  (first, second) = if listener.is_reversed { (b.slot, a.slot) } else { (a.slot, b.slot) }
  proof two_object_key(self, listener, a, b)
  rule = listener.rule
  var is_done = false
  if listener.shortcut is :step_pair(start) and @pools[rule].can_step_pair(first, second) {
    at = @pools[rule].pair_table()
    if at != search.table or first != search.first or second != search.second {
      search = Search { table: at, first, second, row: @tables[at].find_or_add_pair(first, second) }
    }

    prove every other in old @pools { other.is_ready(@tables) } by {
      pool.growth_leaves_pool_ready(other, old @tables, @tables)
    }

    is_done =
      @pools[rule].step_pair(@tables[at], search.row, start, @programs[rule], listener.event)
  } else if listener.shortcut is :join_family {
    is_done = @pools[rule].join_family(@tables, @programs[rule], first, second)
  }

  proof if is_done {
    (old @pools)[rule].taken_quietly(
      @pools[rule],
      (old self).action_of(listener).trigger,
      listener.key_for([a, b]),
    )
  }

  is_done
}

// Applies an event to one rule, and replaces the list with its violations. Their order may depend
// on earlier collections.
pub inline fn Pools.observe(
  edit self,
  listener: Listener,
  objects: [Object],
  edit reports: List<Report>,
) {
  proved require @has_listener(listener) and listener.roles.size == objects.size
  claim @is_after_event(old self, [listener], objects)
  claim every depth in 0..=max_roles, key: Key {
    count_reports(reports, depth, key)
      == violations_in((old self).step_due(listener, objects, depth, key))
  }

  (rule, key) = (listener.rule, listener.key(objects))
  program = @programs[rule]
  @pools[rule].observe(edit @tables, program, program.actions[listener.event], key)
  prove every other in old @pools { other.is_ready(@tables) } by {
    pool.growth_leaves_pool_ready(other, old @tables, @tables)
  }

  proof {
    (old @pools)[rule].taken(@pools[rule], program.actions[listener.event].trigger, key)
  }

  @pools[rule].take_reports(edit reports)
}

// Puts the objects in their roles.
inline fn Listener.key(self, objects: [Object]) -> Key {
  claim result == @key_for(objects)

  var key = [u32(0); max_roles]
  for at in reverse 0..@roles.size {
    invariant every role in 0..max_roles { key[role] == slot_for(@roles, objects, role, at) }

    if @roles[at] is some(role) { key[role] = objects[at].slot }
  }

  key
}
