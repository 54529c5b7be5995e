// The rows that a sweep has to look at.
import bitset { BitSet }
import ./combinations { Combinations }
import ./rules { RoleSet }
import ./terms { Key, Row, roles_in }

// A row, and its roles whose objects are dead.
pub data Suspect { row: Row, dead: RoleSet }

pub spec fn Suspect.is_in(self, table: Combinations, dead: BitSet) -> Bool {
  every key: Key {
    if table.is_row_of(@row, key) { @dead == roles_in(key, table.width(), dead) }
  }
}

// Whether they have the right dead roles, and include every row that has a dead object.
pub spec fn are_suspects(suspects: [Suspect], table: Combinations, dead: BitSet) -> Bool {
  (every suspect in suspects { suspect.is_in(table, dead) }) and every row: Row {
    if table.names_any(row, dead) {
      any suspect in suspects { suspect.row == row }
    }
  }
}
