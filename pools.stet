// The watchers of all the rules.
//
// Rules that start their watchers by the same events watch much the same combinations. They share
// a table of those, and each keeps only its states.
import bitset { BitSet }
import ./combinations { Combinations, Key }
import ./pool { Pool, Report, Suspect }
import ./program { Program, Shortcut }
import ./rules { Depth, Rule }
import ./tracing { Slot }

pub type Pools {
  // These two have an item for each rule.
  pub readonly programs: List<Program> = [],
  pools: List<Pool> = [],
  // These two have an item for each table.
  tables: List<Combinations> = [],
  rules_by_origin: Map<Origin, List<Size>> = Map(),
}

// The events that start the watchers at some depth, with the role of each of their objects. It
// includes the shallower depths' events, since those supply the other objects.
data Origin { depth: Depth, events: List<(Text, List<Int>)> }

pub fn Pools.new() -> Pools { Pools {} }

pub fn Pools.add_rule(edit self, rule: Rule) fails rules.InvalidRule {
  program = Program.new(rules.compile(rule))
  var tables = List<Size>()
  for depth in 2..=program.role_count {
    table = @rules_by_origin.position_or_insert(origin_of(rule, program, depth), [])
    if table == @tables.size { @tables.push(Combinations.new(depth)) }
    @rules_by_origin.value_at(table).push(@pools.size)
    tables.push(table)
  }

  @pools.push(Pool.new(program, tables))
  @programs.push(program)
}

fn origin_of(rule: Rule, program: Program, depth: Depth) -> Origin {
  var events = List<(Text, List<Int>)>()
  for at, action in program.actions {
    if action.depth <= depth and action.splits() {
      event = rule.events[at]
      events.push((event.name, event.roles.map(name => rule.role_of(name) else -1)))
    }
  }

  Origin { depth, events: events.sorted() }
}

pub fn Pools.watcher_count(self) -> Size { @pools.sum(pool => pool.watcher_count()) }

pub fn Pools.mark_count(self) -> Size { @pools.sum(pool => pool.mark_count()) }

pub inline fn Pools.ignores(self, rule: Size, shortcut: Shortcut, slot: Slot) -> Bool {
  @pools[rule].ignores(shortcut, slot)
}

// Applies one of a rule's events, whose objects are in the key. It reports the violations in an
// order that may depend on earlier collections.
pub inline fn Pools.observe(edit self, rule: Size, event: Size, key: Key, report: fn(Report)) {
  edit pool = @pools[rule]
  program = @programs[rule]
  pool.observe(edit @tables, program, program.actions[event], key)
  if pool.reports.is_empty() { return }
  for found in pool.reports { report(found) }
  pool.reports.clear()
}

// Frees the watchers that have no future, and returns the dead slots that the others name.
pub fn Pools.sweep(edit self, dead_slots: BitSet) -> BitSet {
  var named = BitSet.new()

  // The shallowest go first, since what's left of them decides which marks are needed.
  for rule, edit pool in @pools {
    pool.sweep_singles(@programs[rule].futures, dead_slots, edit named)
  }

  for depth in 2..=rules.max_roles {
    for table in 0..@tables.size {
      if @tables[table].width == depth { @sweep_table(table, dead_slots, edit named) }
    }
  }

  named
}

// Only a watcher that has a dead object, or has entered a state with no future, can be freed.
fn Pools.sweep_table(edit self, at: Size, dead_slots: BitSet, edit named: BitSet) {
  (depth, users) = (@tables[at].width, @rules_by_origin.value_at(at))
  var rows = BitSet.new(), suspects = List<Suspect>(), kept = BitSet.new()
  for rule in users { rows.add_all(@pools[rule].finished_rows(depth)) }
  @tables[at].find_naming(dead_slots, edit rows)
  for row in rows.iter() {
    suspects.push(Suspect { row: u32(row), dead: @tables[at].roles_among(u32(row), dead_slots) })
  }

  for rule in users {
    program = @programs[rule]
    futures = program.futures
    if depth == program.role_count - 1 {
      @pools[rule].sweep_deferred(edit @tables, program, suspects, dead_slots)
    }

    @pools[rule].sweep_marks(edit @tables, futures, depth, dead_slots)
    @pools[rule].sweep_watchers(edit @tables, futures, depth, suspects, edit kept)
  }

  // Marks needn't be read, since one is only kept if a watcher names all of its dead objects.
  edit table = @tables[at]
  var unnamed = copy dead_slots
  for row in kept.iter() {
    for role in 0..depth {
      slot = table.slot(u32(row), role)
      if unnamed.remove(slot) { named.add(slot) }
    }
  }

  rows.remove_all(kept)
  table.remove_all(rows, unnamed)
  old_rows = table.compact() else return
  for rule in users { @pools[rule].renumber(table, old_rows) }
}
