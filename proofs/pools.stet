// The terms for claims about several rules at once.
part of pools

// Whether each table lists exactly the rules that use it, in order.
spec fn are_users(users: [List<Size>], pools: [Pool], tables: [Combinations]) -> Bool {
  users.size == tables.size and every at, rules in users {
    (every later, rule in rules {
      rule < pools.size and every before in 0..later { rules[before] < rule }
    })
      and every rule, pool in pools { rules.has(rule) == (pool.table_at(tables[at].width()) == at) }
  }
}

spec fn Listener.is_for(self, program: Program) -> Bool {
  program.actions.get(@event) is some(action)
    and program.allows(action, @shortcut)
    and every role in 0..max_roles { has_bit(action.trigger.roles, role) == @roles.has(role) }
}

// Whether it gives each object the role that the rule names for it.
pub spec fn Listener.has_roles_in(self, rule: Rule) -> Bool {
  rule.events.get(@event) is some(event)
    and @roles.size == event.roles.size
    and every at, name in event.roles { @roles[at] == rule.role_of(name) }
}

pub spec fn Pools.has_listener(self, listener: Listener) -> Bool {
  @programs.get(listener.rule) is some(program) and listener.is_for(program)
}

// Whether they could be an event's listeners, which are in the order of their rules.
pub spec fn Pools.has_listeners(self, listeners: [Listener], object_count: Int) -> Bool {
  every later, listener in listeners {
    @has_listener(listener)
      and listener.roles.size == object_count
      and every at in 0..later { listeners[at].rule < listener.rule }
  }
}

pub spec fn Pools.has_one_more_rule(self, before: Pools) -> Bool {
  @pools.size == before.pools.size + 1
    and @pools[before.pools.size].is_new()
    and every rule, pool in before.pools { identical(@pools[rule], pool) }
}

pub spec fn Pools.action_of(self, listener: Listener) -> Action {
  if @programs.get(listener.rule) is some(program)
      and program.actions.get(listener.event) is some(action) {
    return action
  }

  Action { trigger: Trigger { roles: 0, steps: [] }, depth: 0, visits: [] }
}

// The objects' slots, by the roles that the listener gives them.
pub spec fn Listener.key_for(self, objects: [Object]) -> Key {
  opaque

  claim every role in 0..max_roles { result[role] == slot_for(@roles, objects, role, 0) }

  [
    slot_for(@roles, objects, 0, 0),
    slot_for(@roles, objects, 1, 0),
    slot_for(@roles, objects, 2, 0),
    slot_for(@roles, objects, 3, 0),
    slot_for(@roles, objects, 4, 0),
    slot_for(@roles, objects, 5, 0),
    slot_for(@roles, objects, 6, 0),
    slot_for(@roles, objects, 7, 0),
  ]
}

pub spec fn slot_for(roles: [Size?], objects: [Object], role: Int, from: Int) -> Slot {
  object_for(roles, objects, role, from)?.slot else 0
}

// The step that the event owes to a combination of the listener's rule.
pub spec fn Pools.step_due(
  self,
  listener: Listener,
  objects: [Object],
  depth: Int,
  key: Key,
) -> Step? {
  pool = try @pools.get(listener.rule)
  pool.step_due(@action_of(listener).trigger, listener.key_for(objects), depth, key)
}

pub spec fn Pools.has_heard(self, before: Pools, listener: Listener, objects: [Object]) -> Bool {
  @pools.get(listener.rule) is some(pool)
    and before.pools.get(listener.rule) is some(was)
    and pool.has_taken(was, before.action_of(listener).trigger, listener.key_for(objects))
}

// Whether the listeners have had the event, and it was due no report from any of them.
pub spec fn Pools.is_after_shortcuts(
  self,
  before: Pools,
  listeners: [Listener],
  objects: [Object],
) -> Bool {
  @is_after_event(before, listeners, objects)
    and every listener in listeners { before.is_harmless(listener, objects) }
}

// Whether the listener's rule has had the event, and every other has the same watchers and marks.
pub spec fn Pools.is_after_send(
  self,
  before: Pools,
  listener: Listener,
  objects: [Object],
) -> Bool {
  @has_rules_of(before) and @has_heard(before, listener, objects) and every rule, pool in @pools {
    rule == listener.rule or pool.has_statuses_of(before.pools[rule])
  }
}

pub spec fn Pools.is_harmless(self, listener: Listener, objects: [Object]) -> Bool {
  @pools.get(listener.rule) is some(pool)
    and pool.is_harmless(@action_of(listener).trigger, listener.key_for(objects))
}

pub spec fn Pools.has_rules_of(self, other: Pools) -> Bool { identical(@programs, other.programs) }

spec fn Pools.has_pools_of(self, other: Pools) -> Bool {
  identical(@programs, other.programs) and identical(@pools, other.pools)
}

spec fn Search.is_in(self, tables: [Combinations]) -> Bool {
  @table == -1 or tables.get(@table) is some(table) and table.is_row_of(@row, pair(@first, @second))
}

pub proof fn one_more_listener(
  start: Pools,
  before: Pools,
  after: Pools,
  listeners: [Listener],
  at: Int,
  objects: [Object],
) {
  require 0 <= at < listeners.size, start.has_listeners(listeners, objects.size)
  require before.is_after_event(start, listeners[..at], objects),
    after.is_after_event(before, [listeners[at]], objects)
  claim after.is_after_event(start, listeners[..at + 1], objects)
  claim identical(before.pools[listeners[at].rule], start.pools[listeners[at].rule])
}

proof fn shut_gate_is_a_shortcut(pools: Pools, listener: Listener, gate: Gate, object: Object) {
  claim if pools.has_listener(listener)
      and listener.gate() == gate
      and pools.pools[listener.rule].is_quiet(gate, object.slot) {
    pools.is_after_shortcuts(pools, [listener], [object])
  }

  if pools.has_listener(listener)
      and listener.gate() == gate
      and pools.pools[listener.rule].is_quiet(gate, object.slot) {
    (own, action) = (pools.pools[listener.rule], pools.action_of(listener))
    one_object_key(pools, listener, object)
    pool.shut_gate_skips_nothing(own, action, gate, listener.key_for([object]))
    own.taken_quietly(own, action.trigger, listener.key_for([object]))
  }
}

proof fn one_object_key(pools: Pools, listener: Listener, object: Object) {
  require pools.has_listener(listener), listener.roles.size == 1

  action = pools.action_of(listener)
  claim every role in 0..max_roles {
    if has_bit(action.trigger.roles, role) { listener.key_for([object])[role] == object.slot }
  }

  claim action.depth != 1 or listener.key_for([object])[0] == object.slot
}

proof fn two_object_key(pools: Pools, listener: Listener, a: Object, b: Object) {
  require pools.has_listener(listener), listener.roles.size == 2

  (key, action) = (listener.key_for([a, b]), pools.action_of(listener))
  first = if listener.is_reversed { b.slot } else { a.slot }
  second = if listener.is_reversed { a.slot } else { b.slot }
  claim if listener.shortcut is :step_pair(_) { key[0] == first and key[1] == second }
  claim if listener.shortcut is :join_family {
    pools.programs[listener.rule].deferral is some(deferral)
      and action.trigger == deferral.trigger
      and key[deferral.hub_role] == first
      and key[deferral.parent_depth] == second
  }

  prove every low in 0..max_roles {
    every high in low + 1..max_roles {
      if listener.roles.has(low) and listener.roles.has(high) {
        key[low] == first and key[high] == second
      }
    }
  }

  if listener.shortcut is :step_pair(start) {
    pool.start_is_planned(pools.pools[listener.rule], action, start)
  }
}

spec fn Pools.keeps_outlooks(self, before: Pools, dead: BitSet) -> Bool {
  identical(@programs, before.programs)
    and every rule, pool in @pools { pool.keeps_outlooks(before.pools[rule], dead) }
}

// Whether these users of a table have swept their levels of it, and no other rule has changed.
spec fn Pools.is_after_users(
  self,
  before: Pools,
  at: Int,
  users: [Size],
  suspects: [Suspect],
  kept: BitSet,
  dead: BitSet,
) -> Bool {
  identical(@programs, before.programs)
    and @users == before.users
    and @tables.get(at) is some(table)
    and table.is_same_as(before.tables[at])
    and every rule, pool in @pools {
      if users.has(rule) {
        pool.is_after_level(before.pools[rule], table.width(), suspects, kept, dead)
      } else {
        identical(pool, before.pools[rule])
      }
    }
}

proof fn one_more_user(
  start: Pools,
  before: Pools,
  after: Pools,
  at: Int,
  position: Int,
  suspects: [Suspect],
  was_kept: BitSet,
  kept: BitSet,
  dead: BitSet,
) {
  require start.users.get(at) is some(users) and 0 <= position < users.size

  users = start.users[at]

  require before.is_after_users(start, at, users[..position], suspects, was_kept, dead)
  require after.is_after_users(before, at, [users[position]], suspects, kept, dead)
  require every row: Row {
    if was_kept.has(row) { kept.has(row) }
  }

  claim after.is_after_users(start, at, users[..position + 1], suspects, kept, dead)
}

// Whether some slots have gone from the first set to the second.
spec fn have_moved(from: BitSet, to: BitSet, old_from: BitSet, old_to: BitSet) -> Bool {
  every slot: Slot {
    (old_from.has(slot) or not from.has(slot))
      and to.has(slot) == (old_to.has(slot) or old_from.has(slot) and not from.has(slot))
  }
}

spec fn are_picked<Item: Exact>(picked: [Item], items: [Item], positions: [Size]) -> Bool {
  picked.size == positions.size and every at, position in positions {
    position < items.size and identical(picked[at], items[position])
  }
}
