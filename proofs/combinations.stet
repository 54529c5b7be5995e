// The terms that the searches' proofs use.
part of combinations

spec fn is_index_of(rows: Rows, index: HashIndex) -> Bool {
  index.roles < 1 << rows.width and every row: Row {
    if rows.key_of(row) is some(key) {
      index.key_of(row) is some(other) and agree(key, other, rows.width)
    } else {
      index.key_of(row) is none
    }
  }
}

spec fn Combinations.can_follow(self, route: Route, roles: RoleSet) -> Bool {
  match route {
    :chain(role) => role < @width() and has_bit(roles, role)
    :index(at) => @indexes.get(at) is some(index) and index.roles == roles
  }
}

spec fn Combinations.is_ahead(self, route: Route, at: Row, other: Row) -> Bool {
  match route {
    :chain(role) => @rows.is_ahead(role, at, other)
    :index(position) => @indexes.get(position) is some(index) and index.is_ahead(at, other)
  }
}

// Whether the only rows that have been added name one of the slots.
spec fn Combinations.has_found(self, before: BitSet, found: BitSet, slots: BitSet) -> Bool {
  every row: Row {
    if before.has(row) { found.has(row) } else { not found.has(row) or @names_any(row, slots) }
  }
}

spec fn is_renumbered(rows: Rows, before: Rows, old_rows: [Row]) -> Bool {
  rows.width == before.width and old_rows.size <= no_row and every row: Row {
    if old_rows.get(row) is some(old_row) {
      rows.key_of(row) is some(key)
        and before.key_of(old_row) is some(other)
        and agree(key, other, rows.width)
    } else {
      rows.key_of(row) is none
    }
  }
}

pub proof fn compacting_keeps_rows(
  after: Combinations,
  before: Combinations,
  old_rows: [Row],
  row: Row,
  key: Key,
) {
  require after.is_after_compacting(before, old_rows)
  claim if old_rows.has(row) and before.is_row_of(row, key) { after.has(key) }
}
