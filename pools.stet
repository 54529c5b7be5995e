// The watchers of all the rules.
//
// Rules that start their watchers by the same events watch much the same combinations. They share
// a table of those, and each keeps only its states.
import bitset { BitSet }
import ./blocks { SparseSlots }
import ./chains { Row }
import ./combinations { Combinations }
import ./pool { Pool, Report, Suspect }
import ./program { Gate, Program, Shortcut }
import ./rules { Depth, Rule }
import ./tracing { Slot }

pub type Pools {
  // These two have an item for each rule.
  programs: List<Program> = [],
  pools: List<Pool> = [],
  // These two have an item for each table.
  tables: List<Combinations> = [],
  rules_by_origin: Map<Origin, List<Size>> = Map(),
}

// The events that start the watchers at some depth, with the role of each of their objects. It
// includes the shallower depths' events, since those supply the other objects.
data Origin { depth: Depth, events: List<(Text, List<Int>)> }

// One rule's part in an event.
pub type Listener {
  pub readonly rule: Size,
  // The event's position among the rule's.
  event: Size,
  // The role that the rule gives to each of the event's objects, if any.
  roles: List<Size?>,
  shortcut: Shortcut,
  // Whether the event has two objects, and the second has the earlier role.
  is_reversed: Bool,
}

pub fn Pools.new() -> Pools { Pools {} }

// Returns a listener for each of the rule's events.
pub fn Pools.add_rule(edit self, rule: Rule) -> ignorable List<Listener> fails rules.InvalidRule {
  program = Program.new(rules.compile(rule))
  var tables = List<Size>()
  for depth in 2..=program.role_count {
    table = @rules_by_origin.position_or_insert(origin_of(rule, program, depth), [])
    if table == @tables.size { @tables.push(Combinations.new(depth)) }
    @rules_by_origin.value_at(table).push(@pools.size)
    tables.push(table)
  }

  listeners = List.filled_by(rule.events.size, event => {
    roles = rule.events[event].roles.map(name => rule.role_of(name))
    is_reversed = roles is [some(first), some(second)] and second < first
    Listener {
      rule: @pools.size,
      event,
      shortcut: program.shortcut(event, roles),
      roles,
      is_reversed,
    }
  })

  @pools.push(Pool.new(program, tables))
  @programs.push(program)
  listeners
}

fn origin_of(rule: Rule, program: Program, depth: Depth) -> Origin {
  var events = List<(Text, List<Int>)>()
  for at, action in program.actions {
    if action.depth <= depth and action.splits() {
      event = rule.events[at]
      events.push((event.name, event.roles.map(name => rule.role_of(name) else -1)))
    }
  }

  Origin { depth, events: events.sorted() }
}

pub fn Pools.watcher_count(self) -> Size { @pools.sum(pool => pool.watcher_count()) }

pub fn Pools.mark_count(self) -> Size { @pools.sum(pool => pool.mark_count()) }

pub fn Listener.gate(self) -> Gate? {
  if @shortcut is :skip(gate) { gate } else { none }
}

pub inline fn Pools.is_shut(self, rule: Size, gate: Gate, slot: Slot) -> Bool {
  pool = @pools.get(rule) else program.refuse_foreign_gate()
  pool.is_shut(gate, slot)
}

// These two take each listener's shortcut in turn until one doesn't apply, and return how many did.
pub inline fn Pools.take_shortcuts_of_one(edit self, listeners: [Listener], slot: Slot) -> Size {
  for done, listener in listeners {
    edit pool = @pools[listener.rule]
    if listener.shortcut is :start_single(state) {
      if not pool.start_single(@programs[listener.rule].futures, slot, state) { return done }
    } else if not (listener.shortcut is :skip(gate) and pool.is_shut(gate, slot)) {
      return done
    }
  }

  listeners.size
}

pub inline fn Pools.take_shortcuts_of_two(
  edit self,
  listeners: [Listener],
  a: Slot,
  b: Slot,
) -> Size {
  // Rules that share a table give these objects the same roles, so they can share the search too.
  var searched_table = -1, row: Row = 0
  for done, listener in listeners {
    (first, second) = if listener.is_reversed { (b, a) } else { (a, b) }
    edit pool = @pools[listener.rule]
    if listener.shortcut is :step_pair(start) {
      if not pool.can_step_pair(first, second) { return done }
      at = pool.pair_table()
      edit table = @tables[at]
      if at != searched_table {
        (searched_table, row) = (at, table.find_or_add_pair(first, second))
      }

      is_done = pool.step_pair(table, row, start, state => {
        @programs[listener.rule].actions[listener.event].trigger.steps[state]
      })

      if not is_done { return done }
    } else if listener.shortcut is :join_family {
      if not pool.join_family(@tables, @programs[listener.rule], first, second) { return done }
    } else {
      return done
    }
  }

  listeners.size
}

// Applies an event to one rule. It reports the violations in an order that may depend on earlier
// collections.
pub inline fn Pools.observe(
  edit self,
  listener: Listener,
  slot_at: fn(Size) -> Slot,
  report: fn(Report),
) {
  var key = [u32(0); rules.max_roles]
  for at, found in listener.roles {
    if found is some(role) { key[role] = slot_at(at) }
  }

  edit pool = @pools[listener.rule]
  program = @programs[listener.rule]
  pool.observe(edit @tables, program, program.actions[listener.event], key)
  if pool.reports.is_empty() { return }
  for found in pool.reports { report(found) }
  pool.reports.clear()
}

// Frees the watchers that have no future, and returns the dead slots that the others name.
pub fn Pools.sweep(edit self, take dead: BitSet) -> BitSet {
  claim every slot: Slot {
    if result.has(slot) { dead.has(slot) }
  }

  dead_slots = SparseSlots.new(dead)
  var named = BitSet.new()

  // The shallowest go first, since what's left of them decides which marks are needed.
  for rule, edit pool in @pools {
    pool.sweep_singles(@programs[rule].futures, dead_slots, edit named)
  }

  for depth in 2..=rules.max_roles {
    for table in 0..@tables.size {
      if @tables[table].width() == depth { @sweep_table(table, dead_slots, edit named) }
    }
  }

  named
}

// Only a watcher that has a dead object, or has entered a state with no future, can be freed.
fn Pools.sweep_table(edit self, at: Size, dead_slots: SparseSlots, edit named: BitSet) {
  claim every slot: Slot {
    if named.has(slot) { (old named).has(slot) or dead_slots.has(slot) }
  }

  (depth, users) = (@tables[at].width(), @rules_by_origin.value_at(at))
  var rows = BitSet.new(), suspects = List<Suspect>()
  for rule in users { rows.add_all(@pools[rule].finished_rows(depth)) }
  @tables[at].find_naming(dead_slots, edit rows)
  for row in rows.iter() {
    suspects.push(Suspect { row: u32(row), dead: @tables[at].roles_among(u32(row), dead_slots) })
  }

  listed = suspects.map(suspect => suspect.row)
  for rule in users {
    program = @programs[rule]
    futures = program.futures
    if depth == program.role_count - 1 {
      @pools[rule].sweep_deferred(edit @tables, program, suspects, dead_slots)
    }

    @pools[rule].sweep_marks(edit @tables, futures, depth, dead_slots)
    @pools[rule].sweep_watchers(edit @tables, futures, depth, listed, edit suspects)
  }

  // Marks needn't be read, since one is only kept if a watcher names all of its dead objects.
  edit table = @tables[at]
  var unnamed = copy dead_slots
  for suspect in suspects {
    invariant every other: Slot {
      if unnamed.has(other) { dead_slots.has(other) }
    }

    invariant every other: Slot {
      if named.has(other) { (old named).has(other) or dead_slots.has(other) }
    }

    if not suspect.is_kept { continue }
    rows.remove(suspect.row)
    for role in 0..depth {
      invariant every other: Slot {
        if unnamed.has(other) { dead_slots.has(other) }
      }

      invariant every other: Slot {
        if named.has(other) { (old named).has(other) or dead_slots.has(other) }
      }

      slot = table.slot(suspect.row, role)
      if unnamed.remove(slot) { named.add(slot) }
    }
  }

  if table.would_be_sparse(rows.count()) {
    before: ProofOnly<Combinations> = proof_only(table)
    old_rows = table.compact(rows)
    for rule in users { @pools[rule].renumber(table, old_rows, before) }
    return
  }

  table.remove_all(suspects.filter_map(s => if s.is_kept { none } else { s.row }), unnamed)
}
