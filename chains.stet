// Chains of rows, which are linked both ways, and what it takes for one to miss no row.
import bitset { BitSet }
import ./futures
import ./rules { Depth, RoleSet, max_roles }
import ./tracing { Slot }

// The slot of each role's object. Only the roles that a call is about are read.
pub type Key = [Slot; max_roles]

// A combination's position. It only changes when its table is compacted.
pub type Row = u32

pub const no_row: Row = 0xffff_ffff

// A row's place in a chain. The newest row comes first.
pub data Neighbors { next: Row = no_row, previous: Row = no_row }

// Whether two keys have the same objects in the first few roles.
pub spec fn agree(a: Key, b: Key, depth: Int) -> Bool {
  every role in 0..max_roles { role >= depth or a[role] == b[role] }
}

// Whether two keys have the same objects in these roles.
pub spec fn matches(a: Key, b: Key, roles: RoleSet) -> Bool {
  every role in 0..max_roles { not has_bit(roles, role) or a[role] == b[role] }
}

// The key with just its first few roles, so that keys which agree become equal.
pub spec fn prefix(key: Key, depth: Int) -> Key {
  opaque

  claim every role in 0..max_roles {
    result[role] == if role < depth { key[role] } else { 0 }
  }

  [
    kept_slot(key, 0, depth),
    kept_slot(key, 1, depth),
    kept_slot(key, 2, depth),
    kept_slot(key, 3, depth),
    kept_slot(key, 4, depth),
    kept_slot(key, 5, depth),
    kept_slot(key, 6, depth),
    kept_slot(key, 7, depth),
  ]
}

spec fn kept_slot(key: Key, role: Int, depth: Int) -> Slot {
  if role < depth { key.get(role) else 0 } else { 0 }
}

pub proof fn prefixes_agree(a: Key, b: Key, depth: Int) {
  about prefix(a, depth), prefix(b, depth)
  claim (prefix(a, depth) == prefix(b, depth)) == agree(a, b, depth)
}

// Those of the key's first few roles whose objects are among the slots.
pub spec fn roles_in(key: Key, depth: Int, slots: BitSet) -> RoleSet {
  opaque

  claim every role in 0..max_roles {
    has_bit(result, role) == (role < depth and slots.has(key[role]))
  }

  if depth <= 0 { return 0 }
  earlier = roles_in(key, depth - 1, slots)
  if key.get(depth - 1) is some(slot) and slots.has(slot) {
    earlier | u8(1 << (depth - 1))
  } else {
    earlier
  }
}

pub fn roles_among(key: Key, depth: Depth, slots: BitSet) -> RoleSet {
  claim result == roles_in(key, depth, slots)

  var roles: RoleSet = 0
  for role in 0..depth {
    if slots.has(key[role]) { roles |= u8(1 << role) }
  }

  roles
}

pub proof fn same_slots_same_roles(a: Key, first: Int, b: Key, second: Int, slots: BitSet) {
  about roles_in(a, first, slots), roles_in(b, second, slots)
  claim if every role in 0..max_roles {
    (role < first and slots.has(a[role])) == (role < second and slots.has(b[role]))
  } {
    roles_in(a, first, slots) == roles_in(b, second, slots)
  }
}

pub spec fn is_distinct(items: [u32]) -> Bool {
  every later, item in items {
    every at in 0..later { items[at] != item }
  }
}

// The rows that are in use, and a log of the order in which they were added.
pub spec data Roll { keys: SpecMap<Row, Key>, log: List<Row> }

pub spec fn Roll.new() -> Roll { Roll { keys: SpecMap<Row, Key>(), log: [] } }

pub spec fn Roll.with_row(self, row: Row, key: Key) -> Roll {
  Roll { keys: @keys.with_entry(row, key), log: @log + [row] }
}

pub spec fn Roll.without(self, row: Row) -> Roll { Roll { keys: @keys.without(row), log: @log } }

// This is greater for a row that was added later.
pub spec fn stamp(log: [Row], row: Row) -> Int {
  opaque

  claim 0 <= result <= log.size

  last = log.last() else return 0
  if last == row { log.size } else { stamp(log[..log.size - 1], row) }
}

// Whether each group's chain leads from its head through all of the group's rows and no others,
// from the newest to the oldest. A group that has no head is being removed, and isn't judged.
pub spec fn is_chained(
  roll: Roll,
  group: fn(Key) -> u64,
  head: fn(u64) -> Row?,
  links: fn(Row) -> Neighbors,
) -> Bool {
  not roll.keys.has(no_row)
    and (every id: u64 {
      if head(id) is some(first) {
        roll.keys.get(first) is some(key) and group(key) == id and links(first).previous == no_row
      }
    })
    and (every row: Row {
      if roll.keys.get(row) is some(key) and head(group(key)) is some(first) {
        Neighbors { next, previous } = links(row)
        stamp(roll.log, row) <= stamp(roll.log, first)
          and (next == no_row or is_pair(roll, group, links, row, next))
          and if previous == no_row {
            first == row
          } else {
            is_pair(roll, group, links, previous, row)
          }
      }
    })
    and every row: Row, older: Row {
      if is_ahead(roll, group, row, older)
          and row != older
          and roll.keys.get(row) is some(key)
          and head(group(key)) is not none {
        is_ahead(roll, group, links(row).next, older)
      }
    }
}

spec fn is_pair(
  roll: Roll,
  group: fn(Key) -> u64,
  links: fn(Row) -> Neighbors,
  a: Row,
  b: Row,
) -> Bool {
  is_ahead(roll, group, a, b)
    and stamp(roll.log, b) < stamp(roll.log, a)
    and links(a).next == b
    and links(b).previous == a
}

// Whether a walk that's at one row has still to visit the other.
pub spec fn is_ahead(roll: Roll, group: fn(Key) -> u64, at: Row, other: Row) -> Bool {
  roll.keys.get(at) is some(a)
    and roll.keys.get(other) is some(b)
    and group(a) == group(b)
    and stamp(roll.log, other) <= stamp(roll.log, at)
}

// A row's links, once another has been put in front of a chain's first row.
pub spec fn after_push(row: Row, links: Neighbors, added: Row, first: Row?) -> Neighbors {
  if row == added { return Neighbors { next: first else no_row } }
  if row == first { Neighbors { next: links.next, previous: added } } else { links }
}

// A row's links, once the row that had these neighbors has been taken out.
pub spec fn after_removal(row: Row, links: Neighbors, gap: Neighbors) -> Neighbors {
  Neighbors {
    next: if row == gap.previous { gap.next } else { links.next },
    previous: if row == gap.next { gap.previous } else { links.previous },
  }
}

// A chain's first row, once the row that had these neighbors has been taken out of it.
pub spec fn head_after_removal(first: Row?, gap: Neighbors) -> Row? {
  if gap.previous != no_row { first } else if gap.next != no_row { gap.next } else { none }
}

pub proof fn push_keeps_chains(
  roll: Roll,
  group: fn(Key) -> u64,
  head: fn(u64) -> Row?,
  links: fn(Row) -> Neighbors,
  new_head: fn(u64) -> Row?,
  new_links: fn(Row) -> Neighbors,
  added: Row,
  key: Key,
) {
  require is_chained(roll, group, head, links), added != no_row, not roll.keys.has(added)
  require every row: Row {
    if roll.keys.get(row) is some(other) { head(group(other)) is not none }
  }

  require every id: u64 {
    new_head(id) == if id == group(key) { added } else { head(id) }
  }

  require every row: Row {
    if row == added or roll.keys.has(row) {
      new_links(row) == after_push(row, links(row), added, head(group(key)))
    }
  }

  claim is_chained(roll.with_row(added, key), group, new_head, new_links)

  prove every row: Row {
    stamp(roll.log + [added], row)
      == if row == added { roll.log.size + 1 } else { stamp(roll.log, row) }
  }
}

pub proof fn removal_keeps_chains(
  roll: Roll,
  group: fn(Key) -> u64,
  head: fn(u64) -> Row?,
  links: fn(Row) -> Neighbors,
  new_head: fn(u64) -> Row?,
  new_links: fn(Row) -> Neighbors,
  removed: Row,
  id: u64,
) {
  require is_chained(roll, group, head, links),
    roll.keys.get(removed) is some(key) and group(key) == id

  gap = if head(id) is none { Neighbors {} } else { links(removed) }

  require every other: u64 {
    new_head(other) == if other == id { head_after_removal(head(id), gap) } else { head(other) }
  }

  require every row: Row {
    if row != removed and roll.keys.has(row) {
      new_links(row) == after_removal(row, links(row), gap)
    }
  }

  claim is_chained(roll.without(removed), group, new_head, new_links)
  claim every row: Row {
    if row != removed and roll.keys.get(row) is some(key) and head(group(key)) is not none {
      new_head(group(key)) is not none
    }
  }
}
