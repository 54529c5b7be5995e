// One rule's watchers and marks that have met the same number of objects, which is two or more.
import bitset { BitSet }
import ./alerts { Alerts }
import ./combinations { Combinations, Key, Row }
import ./program { Entry, Visit }
import ./rules { Depth, RoleSet, State }
import ./tracing { Slot }

pub type Level {
  pub watchers: Combinations,
  // There's a state for each row.
  states: List<State> = [],
  // What entering each state calls for.
  on_entry: List<Entry>,
  // These are by role.
  alerts: List<Alerts>,
  // The rows that the next sweep has to look at, even if their objects live.
  pub suspects: BitSet = BitSet.new(),
  // Combinations whose watchers have been freed, and which mustn't split off a second time.
  pub marks: Combinations,
}

pub fn Level.new(depth: Depth, take on_entry: List<Entry>) -> Level {
  Level {
    watchers: Combinations.new(depth),
    on_entry,
    alerts: List.filled_by(depth, _ => Alerts.new()),
    marks: Combinations.new(depth),
  }
}

pub inline fn Level.state(self, row: Row) -> State { @states[row] }

pub inline fn Level.is_on_alert(self, role: Size, slot: Slot) -> Bool { @alerts[role].has(slot) }

// Adds the rows that match the key, though it may leave out those that the visit can't affect.
pub fn Level.find_visited(edit self, visit: Visit, key: Key, edit found: List<Row>) {
  if not visit.is_alerted {
    return @watchers.each_match(visit.roles, key, row => found.push(row))
  }

  role = visit.roles.trailing_zeros()
  @alerts[role].retain(key[role], row => {
    is_wanted = (@on_entry[@states[row]].alerts & visit.roles) != 0
    if is_wanted { found.push(row) }
    is_wanted
  })
}

pub fn Level.has_split_off(edit self, key: Key) -> Bool {
  @watchers.find(key) is not none or @marks.find(key) is not none
}

pub fn Level.add(edit self, key: Key, state: State) {
  row = @watchers.add(key)
  @states.grow_to(@watchers.row_count, state)
  @set_state(row, state)
}

pub inline fn Level.set_state(edit self, row: Row, state: State) {
  @states[row] = state
  entry = @on_entry[state]
  if entry.is_finished { @suspects.add(row) }
  if entry.alerts != 0 { @alert(row, entry.alerts) }
}

fn Level.alert(edit self, row: Row, roles: RoleSet) {
  for role, edit alerts in @alerts {
    if rules.has_role(roles, role) { alerts.add(@watchers.slot(row, role), row) }
  }
}

pub fn Level.remove_all(edit self, rows: BitSet, unnamed: BitSet) {
  for role, edit alerts in @alerts { alerts.remove_all(rows, row => @watchers.slot(row, role)) }
  @watchers.remove_all(rows, unnamed)
  old_rows = @watchers.compact() else return
  @states = old_rows.map(row => @states[row])
  for edit alerts in @alerts { alerts = Alerts.new() }
  for row in 0..@states.size { @set_state(u32(row), @states[row]) }
}
