// One rule's watchers and marks that have met the same number of objects, which is two or more.
// The watchers' objects are in a table that other rules may use too, and their states are here.
//
// Most watchers spend their lives in states that some events leave alone, as using a roster does
// until it's stale. Such an event needn't look at all of its object's watchers. A watcher is put on
// *alert* when it enters a state that the event affects, and the event only goes to those.
part proofs/level

import bitset { BitSet }
import ./blocks { SparseSlots }
import ./combinations { Combinations }
import ./family_marks { is_pair_of }
import ./lineage { Status }
import ./marks { Marks }
import ./own_rows { OwnRows, TableChange }
import ./program { Entry, Visit, roll_for }
import ./rolls { Rolls }
import ./row_lists { RowLists }
import ./rules { Depth, RoleSet, State }
import ./states { States }
import ./terms { Key, Row, Slot, agree, is_distinct, prefix }

pub type Level {
  pub readonly depth: Depth,
  // The table's position among the monitor's.
  pub readonly table: Size,
  pub readonly size: Size = 0,
  states: States,
  // What entering each state calls for.
  pub readonly on_entry: List<Entry>,
  // For each role, the watchers that are on alert, by their object in that role.
  alerts: List<RowLists>,
  rolls: Rolls = Rolls.new(),
  own_rows: OwnRows = OwnRows.new(),
  // The rows whose watchers have entered a state with no future.
  pub readonly finished: BitSet = BitSet.new(),
  pub readonly marks: Marks,
  // Each watcher's state by its objects. `fits` ties this to the states and the table.
  watchers: ProofOnly<SpecMap<Key, State>> = proof_only(SpecMap<Key, State>()),
}
  claim @alerts.size == @depth and @marks.depth() == @depth
  claim every key: Key { not (@watchers.has(prefix(key, @depth)) and @marks.has(key)) }
  claim every row: Row {
    if @states.of(row) is some(state) {
      state < @on_entry.size and if @on_entry[state].is_finished { @finished.has(row) }
    }
  }
  claim every row: Row { @rolls.roll_of(row) == roll_for(@on_entry, @states.of(row)) }
  claim every method { @is_shaped_like(old self) }

// What the level has for the combination. Nothing that another rule does can change it.
pub spec fn Level.status(self, key: Key) -> Status {
  opaque

  if @watchers.get(prefix(key, @depth)) is some(state) { return :watcher(state) }
  if @marks.has(key) { :mark } else { :absent }
}

// Whether the table has a row for each watcher, and the rows' states and lists are the watchers'.
pub spec fn Level.fits(self, table: Combinations) -> Bool {
  opaque

  table.width() == @depth
    and (every row: Row {
      @states.of(row)
        == if table.key_of(row) is some(key) { @watchers.get(prefix(key, @depth)) } else { none }
    })
    and (every key: Key {
      if @watchers.has(prefix(key, @depth)) { table.has(key) }
    })
    and @has_its_lists(table)
}

pub fn Level.new(depth: Depth, table: Size, take on_entry: List<Entry>) -> Level {
  claim result.depth == depth and result.table == table and result.on_entry == on_entry
  claim every key: Key { result.status(key) is :absent }
  claim every any_table: Combinations {
    if any_table.width() == depth { result.fits(any_table) }
  }

  alerts = List.filled_by(depth, _ => RowLists.new())
  Level {
    depth,
    table,
    states: States.new(on_entry.size),
    on_entry,
    alerts,
    marks: Marks.new(depth),
  }
}

pub inline fn Level.state(self, row: Row) -> State? {
  claim result == @state_of(row)

  @states.get(row)
}

// It may build indexes.
pub fn Level.find_status(edit self, edit table: Combinations, key: Key) -> Status {
  proved require @fits(table)
  claim result == @status(key) and @is_same_as(old self) and table.is_same_as(old table)

  if @is_marked(key) { return :mark }
  row = table.find(key) else return :absent
  if @state(row) is some(state) { :watcher(state) } else { :absent }
}

pub inline fn Level.is_marked(edit self, key: Key) -> Bool {
  claim result == (@status(key) is :mark) and @is_same_as(old self)

  @marks.is_marked(key)
}

pub inline fn Level.has_no_marks(self) -> Bool {
  claim if result {
    every key: Key { @status(key) is not :mark }
  }

  @marks.is_empty()
}

pub inline fn Level.is_on_alert(self, role: Size, slot: Slot) -> Bool {
  claim result or every table: Combinations, key: Key {
    if @fits(table) and key.get(role) == slot and @status(key) is :watcher(state) {
      not @calls_for_alert(state, role)
    }
  }

  alerts = @alerts.get(role) else program.refuse_misplaced_gate()
  alerts.has(slot)
}

// Lists the rows that match the key, though it may leave out those that the visit can't affect.
pub fn Level.find_visited(
  edit self,
  edit table: Combinations,
  visit: Visit,
  key: Key,
  edit found: List<Row>,
) {
  proved require @fits(table) and visit.has_its_role() and is_distinct(visit.rolls)
  claim table.is_same_as(old table) and @fits(table) and @has_statuses_of(old self)
  claim is_distinct(found) and every row in found { table.is_match(row, visit.roles, key) }
  claim @has_found(table, visit, key, found)

  if visit.roles == 0 { return @rolls.find(visit.rolls, edit found) }
  role = visit.alerted_role else return @find_matches(edit table, visit.roles, key, edit found)
  keep_wanted(edit @alerts[role], role, key[role], table, @states, @on_entry, edit found)
}

// Replaces the list with the matching rows that have watchers, and perhaps with some that don't. It
// may build an index.
pub inline fn Level.find_matches(
  self,
  edit table: Combinations,
  roles: RoleSet,
  key: Key,
  edit found: List<Row>,
) {
  proved require @fits(table)
  claim table.is_same_as(old table) and is_distinct(found)
  claim every row: Row {
    if found.has(row) {
      table.is_match(row, roles, key)
    } else {
      not table.is_match(row, roles, key) or @state_of(row) is none
    }
  }

  if rules.only_role(roles) is some(role) and @own_rows.find(role, key[role], edit found) { return }
  table.find_matches(roles, key, edit found)
}

// This is `find_matches` for one role, which needs no index.
pub inline fn Level.find_with(
  self,
  table: Combinations,
  role: Size,
  slot: Slot,
  edit found: List<Row>,
) {
  proved require @fits(table)
  claim every row: Row {
    has_slot = table.key_of(row) is some(key) and key.get(role) == slot
    if found.has(row) { has_slot } else { not has_slot or @state_of(row) is none }
  }

  if not @own_rows.find(role, slot, edit found) { table.find_with(role, slot, edit found) }
}

// The list is scratch space.
pub inline fn Level.update_own_rows(
  edit self,
  change: TableChange,
  table: Combinations,
  edit chain: List<Row>,
) {
  proved require @fits(table)
  claim @fits(table) and @has_rows_of(old self)

  @own_rows.follow(change, table, @states, not @marks.is_empty(), edit chain)
}

// Takes off alert those of the object's rows whose states no longer call for it, and lists the
// rest. A watcher that leaves its state stays on alert until then, so that a move needn't find it.
inline fn keep_wanted(
  edit alerts: RowLists,
  role: Size,
  slot: Slot,
  table: Combinations,
  states: States,
  on_entry: [Entry],
  edit kept: List<Row>,
) {
  proved require has_alerts(alerts, role, table, states, on_entry)
  claim has_alerts(alerts, role, table, states, on_entry) and is_distinct(kept)
  claim every row: Row { kept.has(row) == (alerts.slot_of(row) == slot) }

  alerts.retain(slot, edit kept, row => is_wanted(states, on_entry, row, role))
  for row in kept { table.prefetch(row) }
}

inline fn is_wanted(states: States, on_entry: [Entry], row: Row, role: Size) -> Bool {
  claim result == needs_alert(states, on_entry, row, role)
  claim never panics

  role < rules.max_roles
    and states.get(row) is some(state)
    and on_entry.get(state) is some(entry)
    and rules.has_role(entry.alerts, role)
}

// Gives the combination a watcher, and returns true, unless it has a watcher or a mark already.
pub inline fn Level.add_new(edit self, edit table: Combinations, key: Key, state: State) -> Bool {
  proved require @fits(table)
  claim @fits(table)
    and table.has_grown_from(old table)
    and result == ((old self).status(key) is :absent)
  claim every other: Key {
    @status(other)
      == if result and agree(other, key, @depth) {
        :watcher(state)
      } else {
        (old self).status(other)
      }
  }

  if @is_marked(key) { return false }
  row = table.find_or_add(key)
  if @state(row) is not none { return false }
  @add(table, row, state)
  true
}

// The row mustn't have a watcher of this rule already.
pub inline fn Level.add(edit self, table: Combinations, row: Row, state: State) {
  proved require @fits(table) and table.key_of(row) is some(key) and @status(key) is not :mark
  claim @fits(table) and @is_after_setting(old self, table, row, :watcher(state))

  @set_state(table, row, state)
  @size += 1
}

pub inline fn Level.set_state(edit self, table: Combinations, row: Row, state: State) {
  proved require @fits(table) and table.key_of(row) is some(key) and @status(key) is not :mark
  claim @fits(table) and @is_after_setting(old self, table, row, :watcher(state))

  @record(table, row, state)
  @watchers = proof_only(@watchers.with_entry(objects_of(table, row), state))
}

// Stores the row's state, and does what entering it calls for.
inline fn Level.record(edit self, table: Combinations, row: Row, state: State) {
  proved require table.width() == @depth and table.key_of(row) is not none and @has_its_lists(table)
  claim @has_its_lists(table) and @has_statuses_of(old self) and identical(@marks, old @marks)
  claim identical(@watchers, old @watchers)
  claim every other: Row {
    @state_of(other) == if other == row { state } else { (old self).state_of(other) }
  }

  entry = @on_entry[state]
  if entry.is_finished { @finished.add(row) }
  if entry.alerts != 0 { raise(edit @alerts, table, row, entry.alerts) }
  @rolls.put(row, entry.roll)
  @states.set(row, state)
  @own_rows.add(table, row, proof_only(@states))
}

fn raise(edit all: [RowLists], table: Combinations, row: Row, roles: RoleSet) {
  proved require all.size == table.width() and table.key_of(row) is not none
  claim every role, alerts in all { is_raised(alerts, (old all)[role], role, table, row, roles) }

  for role in 0..all.size {
    if rules.has_role(roles, role) { all[role].add(table.slot(row, role), row) }
  }
}

// Call `end_sweep` once all of a sweep's watchers have been freed.
pub inline fn Level.free(edit self, table: Combinations, row: Row, leaves_mark: Bool) {
  claim every other: Row {
    @state_of(other) == if other == row { none } else { (old self).state_of(other) }
  }

  proved require @fits(table) and table.key_of(row) is not none and @state_of(row) is not none
  claim @fits(table)
    and @is_after_setting(old self, table, row, if leaves_mark { :mark } else { :absent })

  @states.remove(row)
  @rolls.put(row, none)
  @own_rows.remove(table, row, proof_only(@states))
  @finished.remove(row)
  @size -= 1
  @watchers = proof_only(@watchers.without(objects_of(table, row)))
  if leaves_mark { @marks.add(table.key(row)) }
}

// Takes off alert those of the rows that have no watcher, so that the table can remove them.
pub fn Level.end_sweep(edit self, table: Combinations, rows: [Row]) {
  claim identical(@states, old @states)
  proved require @fits(table)
  claim @fits(table) and @has_statuses_of(old self)
  claim every row in rows { @state_of(row) is not none or @can_do_without(row) }

  for role in 0..@alerts.size {
    drop_freed(edit @alerts[role], role, table, @states, proof_only(@on_entry), rows)
  }
}

fn drop_freed(
  edit alerts: RowLists,
  role: Size,
  table: Combinations,
  states: States,
  on_entry: ProofOnly<List<Entry>>,
  rows: [Row],
) {
  proved require role < table.width() and has_alerts(alerts, role, table, states, on_entry)
  claim has_alerts(alerts, role, table, states, on_entry) and has_no_freed(alerts, states, rows)

  if alerts.is_empty() { return }
  for at, row in rows {
    invariant has_alerts(alerts, role, table, states, on_entry)
      and has_no_freed(alerts, states, rows[..at])

    if alerts.is_listed(row) and states.get(row) is none {
      alerts.remove(table.slot(row, role), row)
    }
  }
}

// Marks each of the parents with each of the newcomers.
pub fn Level.mark_family(edit self, parents: [Key], newcomers: [Slot]) {
  proved require every key: Key {
    if is_pair_of(key, parents, newcomers, @depth - 1) { @status(key) is :absent }
  }

  claim every table: Combinations {
    if (old self).fits(table) { @fits(table) }
  }

  claim every key: Key {
    @status(key)
      == if is_pair_of(key, parents, newcomers, @depth - 1) {
        :mark
      } else {
        (old self).status(key)
      }
  }

  @marks.add_family(parents, newcomers)
}

// Drops the marks of these batches, and those that are in none.
pub fn Level.drop_marks(edit self, needless: BitSet, dead: SparseSlots) {
  claim identical(@finished, old @finished)
  claim every table: Combinations {
    if (old self).fits(table) { @fits(table) }
  }

  claim every key: Key {
    @status(key)
      == if (old self).status(key) is :mark
          and not (old @marks).is_spared(needless, key, dead.slots) {
            :absent
          } else {
            (old self).status(key)
          }
  }

  @marks.drop(needless, dead)
}

// Follows a table that has been compacted.
pub fn Level.renumber(
  edit self,
  table: Combinations,
  old_rows: [Row],
  before: ProofOnly<Combinations>,
) {
  proved require @fits(before) and table.is_after_compacting(before, old_rows)
  proved require every row: Row {
    if @state_of(row) is not none { old_rows.has(row) }
  }

  claim @fits(table) and @has_statuses_of(old self)

  states = replace(edit @states, States.new(@on_entry.size))
  @alerts = List.filled_by(@depth, _ => RowLists.new())
  @rolls = Rolls.new()
  @own_rows.clear()
  @finished.clear()
  for row, old_row in old_rows {
    invariant @is_shaped_like(old self) and @has_its_lists(table)
    invariant identical(@watchers, old @watchers) and identical(@marks, old @marks)
    invariant every other: Row {
      @state_of(other) == if other < row { states.of(old_rows[other]) } else { none }
    }

    if states.get(old_row) is some(state) { @record(table, u32(row), state) }
  }

  prove every row: Row, key: Key {
    if old_rows.has(row) and before.is_row_of(row, key) { table.has(key) }
  } by {
    combinations.compacting_keeps_rows(table, before, old_rows, row, key)
  }
}
