// One rule's watchers and marks that have met the same number of objects, which is two or more.
// The watchers' objects are in a table that other rules may use too, and their states are here.
import bitset { BitSet }
import ./alerts { Alerts }
import ./chains { Key, Row }
import ./combinations { Combinations }
import ./program { Entry, Visit }
import ./rules { Depth, RoleSet, State }
import ./states { States }
import ./tracing { Slot }

pub type Level {
  // The table's position among the monitor's.
  pub readonly table: Size,
  pub readonly size: Size = 0,
  states: States,
  // What entering each state calls for.
  on_entry: List<Entry>,
  // These are by role.
  alerts: List<Alerts>,
  // The rows whose watchers have entered a state with no future.
  pub readonly finished: BitSet = BitSet.new(),
  // Combinations whose watchers have been freed, and which mustn't split off a second time.
  pub marks: Combinations,
}

pub fn Level.new(depth: Depth, table: Size, take on_entry: List<Entry>) -> Level {
  alerts = List.filled_by(depth, _ => Alerts.new())
  Level {
    table,
    states: States.new(on_entry.size),
    on_entry,
    alerts,
    marks: Combinations.new(depth),
  }
}

pub inline fn Level.state(self, row: Row) -> State? { @states.get(row) }

pub fn Level.find_state(self, edit table: Combinations, key: Key) -> State? {
  @state(try table.find(key))
}

pub inline fn Level.is_marked(edit self, key: Key) -> Bool {
  @marks.size() > 0 and @marks.find(key) is not none
}

pub inline fn Level.is_on_alert(self, role: Size, slot: Slot) -> Bool {
  alerts = @alerts.get(role) else program.refuse_foreign_gate()
  alerts.has(slot)
}

// Lists the rows that match the key, though it may leave out those that the visit can't affect.
pub fn Level.find_visited(
  edit self,
  edit table: Combinations,
  visit: Visit,
  key: Key,
  edit found: List<Row>,
) {
  role = visit.alerted_role else return table.find_matches(visit.roles, key, edit found)
  found.clear()
  @alerts[role].retain(key[role], row => {
    table.prefetch(row)
    is_wanted = @states.get(row) is some(state) and (@on_entry[state].alerts & visit.roles) != 0
    if is_wanted { found.push(row) }
    is_wanted
  })
}

// The row mustn't have a watcher of this rule already.
pub inline fn Level.add(edit self, table: Combinations, row: Row, state: State) {
  @size += 1
  @set_state(table, row, state)
}

pub inline fn Level.set_state(edit self, table: Combinations, row: Row, state: State) {
  @states.set(row, state)
  entry = @on_entry[state]
  if entry.is_finished { @finished.add(row) }
  if entry.alerts != 0 { @alert(table, row, entry.alerts) }
}

fn Level.alert(edit self, table: Combinations, row: Row, roles: RoleSet) {
  for role, edit alerts in @alerts {
    if rules.has_role(roles, role) { alerts.add(table.slot(row, role), row) }
  }
}

// Call `end_sweep` once all of a sweep's watchers have been removed.
pub inline fn Level.remove(edit self, row: Row) {
  @states.remove(row)
  @size -= 1
}

// The rows are the ones that were swept, and have to be in the table still.
pub fn Level.end_sweep(edit self, table: Combinations, rows: BitSet) {
  for role, edit alerts in @alerts {
    alerts.remove_freed(rows, row => @states.get(row) is none, row => table.slot(row, role))
  }

  @finished.clear()
}

// Follows a table that has been compacted.
pub fn Level.renumber(edit self, table: Combinations, old_rows: [Row]) {
  states = old_rows.map(row => @state(row))
  @states = States.new(@on_entry.size)
  @size = 0
  for edit alerts in @alerts { alerts = Alerts.new() }
  for row, found in states {
    if found is some(state) { @add(table, u32(row), state) }
  }
}
