// Chains of rows, which are linked both ways, and what it takes for one to miss no row.
import ./terms { Key, Row }

pub const no_row: Row = 0xffff_ffff

// A row's place in a chain. The newest row comes first.
pub data Neighbors { next: Row = no_row, previous: Row = no_row }

// The rows that are in use, and a log of the order in which they were added.
pub spec data Ledger { keys: SpecMap<Row, Key>, log: List<Row> }

pub spec fn Ledger.new() -> Ledger { Ledger { keys: SpecMap<Row, Key>(), log: [] } }

pub spec fn Ledger.with_row(self, row: Row, key: Key) -> Ledger {
  Ledger { keys: @keys.with_entry(row, key), log: @log + [row] }
}

pub spec fn Ledger.without(self, row: Row) -> Ledger {
  Ledger { keys: @keys.without(row), log: @log }
}

// This is greater for a row that was added later.
pub spec fn stamp(log: [Row], row: Row) -> Int {
  opaque

  claim 0 <= result <= log.size

  last = log.last() else return 0
  if last == row { log.size } else { stamp(log[..log.size - 1], row) }
}

// Whether each group's chain leads from its head through all of the group's rows and no others,
// from the newest to the oldest. A group that has no head is being removed, and isn't judged.
pub spec fn is_chained(
  ledger: Ledger,
  group: fn(Key) -> u64,
  head: fn(u64) -> Row?,
  links: fn(Row) -> Neighbors,
) -> Bool {
  not ledger.keys.has(no_row)
    and (every id: u64 {
      if head(id) is some(first) {
        ledger.keys.get(first) is some(key) and group(key) == id and links(first).previous == no_row
      }
    })
    and (every row: Row {
      if ledger.keys.get(row) is some(key) and head(group(key)) is some(first) {
        Neighbors { next, previous } = links(row)
        stamp(ledger.log, row) <= stamp(ledger.log, first)
          and (next == no_row or is_pair(ledger, group, links, row, next))
          and if previous == no_row {
            first == row
          } else {
            is_pair(ledger, group, links, previous, row)
          }
      }
    })
    and every row: Row, older: Row {
      if is_ahead(ledger, group, row, older)
          and row != older
          and ledger.keys.get(row) is some(key)
          and head(group(key)) is not none {
        is_ahead(ledger, group, links(row).next, older)
      }
    }
}

spec fn is_pair(
  ledger: Ledger,
  group: fn(Key) -> u64,
  links: fn(Row) -> Neighbors,
  a: Row,
  b: Row,
) -> Bool {
  is_ahead(ledger, group, a, b)
    and stamp(ledger.log, b) < stamp(ledger.log, a)
    and links(a).next == b
    and links(b).previous == a
}

// Whether a walk that's at one row has still to visit the other.
pub spec fn is_ahead(ledger: Ledger, group: fn(Key) -> u64, at: Row, other: Row) -> Bool {
  ledger.keys.get(at) is some(a)
    and ledger.keys.get(other) is some(b)
    and group(a) == group(b)
    and stamp(ledger.log, other) <= stamp(ledger.log, at)
}

// A row's links, once another has been put in front of a chain's first row.
pub spec fn after_push(row: Row, links: Neighbors, added: Row, first: Row?) -> Neighbors {
  if row == added { return Neighbors { next: first else no_row } }
  if row == first { Neighbors { next: links.next, previous: added } } else { links }
}

// A row's links, once the row that had these neighbors has been taken out.
pub spec fn after_removal(row: Row, links: Neighbors, gap: Neighbors) -> Neighbors {
  Neighbors {
    next: if row == gap.previous { gap.next } else { links.next },
    previous: if row == gap.next { gap.previous } else { links.previous },
  }
}

// A chain's first row, once the row that had these neighbors has been taken out of it.
pub spec fn head_after_removal(first: Row?, gap: Neighbors) -> Row? {
  if gap.previous != no_row { first } else if gap.next != no_row { gap.next } else { none }
}

pub proof fn push_keeps_chains(
  ledger: Ledger,
  group: fn(Key) -> u64,
  head: fn(u64) -> Row?,
  links: fn(Row) -> Neighbors,
  new_head: fn(u64) -> Row?,
  new_links: fn(Row) -> Neighbors,
  added: Row,
  key: Key,
) {
  require is_chained(ledger, group, head, links), added != no_row, not ledger.keys.has(added)
  require every row: Row {
    if ledger.keys.get(row) is some(other) { head(group(other)) is not none }
  }

  require every id: u64 {
    new_head(id) == if id == group(key) { added } else { head(id) }
  }

  require every row: Row {
    if row == added or ledger.keys.has(row) {
      new_links(row) == after_push(row, links(row), added, head(group(key)))
    }
  }

  claim is_chained(ledger.with_row(added, key), group, new_head, new_links)

  prove every row: Row {
    stamp(ledger.log + [added], row)
      == if row == added { ledger.log.size + 1 } else { stamp(ledger.log, row) }
  }
}

pub proof fn removal_keeps_chains(
  ledger: Ledger,
  group: fn(Key) -> u64,
  head: fn(u64) -> Row?,
  links: fn(Row) -> Neighbors,
  new_head: fn(u64) -> Row?,
  new_links: fn(Row) -> Neighbors,
  removed: Row,
  id: u64,
) {
  require is_chained(ledger, group, head, links),
    ledger.keys.get(removed) is some(key) and group(key) == id

  gap = if head(id) is none { Neighbors {} } else { links(removed) }

  require every other: u64 {
    new_head(other) == if other == id { head_after_removal(head(id), gap) } else { head(other) }
  }

  require every row: Row {
    if row != removed and ledger.keys.has(row) {
      new_links(row) == after_removal(row, links(row), gap)
    }
  }

  claim is_chained(ledger.without(removed), group, new_head, new_links)
  claim every row: Row {
    if row != removed and ledger.keys.get(row) is some(key) and head(group(key)) is not none {
      new_head(group(key)) is not none
    }
  }
}
