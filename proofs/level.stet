// How a level's watchers depend on its table, which other rules change too.
part of level

pub spec fn Level.state_of(self, row: Row) -> State? { @states.of(row) }

pub spec fn Level.calls_for_alert(self, state: State, role: Int) -> Bool {
  @on_entry.get(state) is some(entry) and has_bit(entry.alerts, role)
}

pub spec fn Level.can_do_without(self, row: Row) -> Bool {
  @state_of(row) is none and every alerts in @alerts { alerts.slot_of(row) is none }
}

pub spec fn Level.is_shaped_like(self, other: Level) -> Bool {
  @depth == other.depth and @table == other.table and @on_entry == other.on_entry
}

// Whether they differ only in their marks' indexes.
pub spec fn Level.is_same_as(self, other: Level) -> Bool {
  @has_rows_of(other) and identical(@own_rows, other.own_rows)
}

// Whether they differ only in those indexes, and in which objects are set apart.
pub spec fn Level.has_rows_of(self, other: Level) -> Bool {
  @has_statuses_of(other)
    and @marks.is_same_as(other.marks)
    and identical(@watchers, other.watchers)
    and identical(@states, other.states)
    and identical(@alerts, other.alerts)
    and identical(@rolls, other.rolls)
    and identical(@finished, other.finished)
}

pub spec fn Level.has_statuses_of(self, other: Level) -> Bool {
  @is_shaped_like(other) and every key: Key { @status(key) == other.status(key) }
}

// Whether the row's combination has this status, and no other's has changed.
pub spec fn Level.is_after_setting(
  self,
  before: Level,
  table: Combinations,
  row: Row,
  status: Status,
) -> Bool {
  every key: Key {
    @status(key) == if table.is_row_of(row, key) { status } else { before.status(key) }
  }
}

spec fn needs_alert(states: States, on_entry: [Entry], row: Row, role: Int) -> Bool {
  states.of(row) is some(state)
    and on_entry.get(state) is some(entry)
    and has_bit(entry.alerts, role)
}

// Whether each row that needs to be on alert is, and no row is on alert for the wrong object.
spec fn has_alerts(
  alerts: RowLists,
  role: Int,
  table: Combinations,
  states: States,
  on_entry: [Entry],
) -> Bool {
  every row: Row {
    if alerts.slot_of(row) is some(slot) {
      table.key_of(row) is some(key) and key.get(role) == slot
    } else {
      not needs_alert(states, on_entry, row, role)
    }
  }
}

spec fn Level.has_its_lists(self, table: Combinations) -> Bool {
  (every role, alerts in @alerts { has_alerts(alerts, role, table, @states, @on_entry) })
    and @own_rows.fits(table, @states)
}

spec fn is_raised(
  alerts: RowLists,
  before: RowLists,
  role: Int,
  table: Combinations,
  row: Row,
  roles: RoleSet,
) -> Bool {
  every other: Row {
    if other == row and has_bit(roles, role) and before.slot_of(row) is none {
      table.key_of(row) is some(key) and alerts.slot_of(row) == key.get(role)
    } else {
      alerts.slot_of(other) == before.slot_of(other)
    }
  }
}

spec fn has_no_freed(alerts: RowLists, states: States, rows: [Row]) -> Bool {
  every row in rows { states.of(row) is not none or alerts.slot_of(row) is none }
}

pub proof fn later_roles_are_ignored(level: Level, a: Key, b: Key) {
  about level.status(a), level.status(b)
  claim if agree(a, b, level.depth) { level.status(a) == level.status(b) }
}

// A watcher's state is in its row, and nowhere else.
pub proof fn states_are_in_rows(level: Level, table: Combinations) {
  require level.fits(table)
  claim table.width() == level.depth
  claim every row: Row, key: Key {
    if table.is_row_of(row, key) {
      if level.state_of(row) is some(state) {
        level.status(key) == :watcher(state)
      } else {
        level.status(key) is not :watcher(_)
      }
    }
  }

  claim every row: Row {
    if level.state_of(row) is not none { table.key_of(row) is not none }
  }

  claim every key: Key {
    if level.status(key) is :watcher(_) { table.has(key) }
  }
}

// Another rule may add rows to the table, and may remove any that this one can do without.
pub proof fn others_may_change_table(level: Level, before: Combinations, after: Combinations) {
  require level.fits(before), after.width() == before.width()
  require every row: Row {
    if before.key_of(row) is not none {
      after.key_of(row) == before.key_of(row)
        or level.can_do_without(row) and after.key_of(row) is none
    }
  }

  claim level.fits(after)

  // A watcher keeps its row, so a row that's new can't have its combination.
  prove every row: Row, key: Key {
    if after.is_row_of(row, key) and level.status(key) is :watcher(_) { before.is_row_of(row, key) }
  } by {
    states_are_in_rows(level, before)
  }

  prove every row: Row {
    if before.key_of(row) is none and after.key_of(row) is some(key) {
      not level.watchers.has(prefix(key, level.depth))
    }
  }
}

pub proof fn same_level_fits(before: Level, after: Level, table: Combinations) {
  about after.is_same_as(before), before.fits(table)
  claim if after.is_same_as(before) and before.fits(table) { after.fits(table) }
}

spec fn objects_of(table: Combinations, row: Row) -> Key {
  prefix(table.key_of(row) else terms.pair(0, 0), table.width())
}

pub proof fn grown_table_fits(level: Level, before: Combinations, after: Combinations) {
  about level.fits(before), level.fits(after)
  claim if level.fits(before) and after.has_grown_from(before) { level.fits(after) }

  if level.fits(before) and after.has_grown_from(before) {
    others_may_change_table(level, before, after)
  }
}

pub proof fn marks_are_listed(level: Level) {
  claim every key: Key { (level.status(key) is :mark) == level.marks.has(key) }
}

// Whether the only matching watchers that are left out are those that needn't be on alert, or
// on the visit's rolls.
pub spec fn Level.has_found(
  self,
  table: Combinations,
  visit: Visit,
  key: Key,
  found: [Row],
) -> Bool {
  every row: Row {
    if table.is_match(row, visit.roles, key) and @state_of(row) is some(state) {
      found.has(row)
        or visit.alerted_role is some(role) and not @calls_for_alert(state, role)
        or visit.roles == 0
          and not (roll_for(@on_entry, state) is some(roll) and visit.rolls.has(roll))
    }
  }
}

pub proof fn fitting_table_has_its_width(level: Level, table: Combinations) {
  about level.fits(table)
  claim if level.fits(table) { table.width() == level.depth }
}
