// Why each role's chains stay whole as rows come and go.
part of rows

spec fn has_chains(
  ledger: Ledger,
  cells: [Cell],
  width: Int,
  role: Int,
  heads: SlotMap<Row>,
) -> Bool {
  opaque

  chains.is_chained(
    ledger,
    key => slot_in(key, role),
    id => head_in(heads, id),
    row => cell_in(cells, width, row, role).neighbors,
  )
}

spec fn slot_in(key: Key, role: Int) -> u64 { key.get(role) else 0 }

spec fn head_in(heads: SlotMap<Row>, id: u64) -> Row? { heads.lookup(try u32.of(id)) }

spec fn pushed(row: Row, cell: Cell, added: Row, slot: Slot, first: Row?) -> Cell {
  Cell {
    slot: if row == added { slot } else { cell.slot },
    neighbors: after_push(row, cell.neighbors, added, first),
  }
}

// The neighbors that a cell leaves behind, which are none if its chain has been dropped.
spec fn gap_of(heads: SlotMap<Row>, cell: Cell) -> Neighbors {
  if heads.lookup(cell.slot) is none { Neighbors {} } else { cell.neighbors }
}

spec fn closed(row: Row, cell: Cell, gap: Neighbors) -> Cell {
  if row == no_row {
    cell
  } else {
    Cell { slot: cell.slot, neighbors: after_removal(row, cell.neighbors, gap) }
  }
}

spec fn is_unchained(before: SlotMap<Row>, after: SlotMap<Row>, cell: Cell) -> Bool {
  every slot: Slot {
    after.lookup(slot)
      == if slot == cell.slot {
        head_after_removal(before.lookup(slot), gap_of(before, cell))
      } else {
        before.lookup(slot)
      }
  }
}

proof fn push_keeps_role(
  before: Rows,
  cells: [Cell],
  heads: SlotMap<Row>,
  role: Int,
  added: Row,
  key: Key,
) {
  require 0 <= role < before.width, before.is_whole(), added != no_row, before.key_of(added) is none
  require every slot: Slot {
    heads.lookup(slot) == if slot == key[role] { added } else { before.heads[role].lookup(slot) }
  }

  require every row: Row {
    if row == added or before.key_of(row) is not none {
      cell_in(cells, before.width, row, role).neighbors == after_push(
        row,
        cell_in(before.cells, before.width, row, role).neighbors,
        added,
        before.heads[role].lookup(key[role]),
      )
    }
  }

  claim has_chains(before.ledger.with_row(added, key), cells, before.width, role, heads)

  old_heads = before.heads[role]
  chains.push_keeps_chains(
    before.ledger,
    each => slot_in(each, role),
    id => head_in(old_heads, id),
    row => cell_in(before.cells, before.width, row, role).neighbors,
    id => head_in(heads, id),
    row => cell_in(cells, before.width, row, role).neighbors,
    added,
    key,
  )
}

proof fn removal_keeps_role(
  before: Rows,
  cells: [Cell],
  heads: SlotMap<Row>,
  role: Int,
  removed: Row,
) {
  require 0 <= role < before.width, before.key_of(removed) is not none

  cell = cell_in(before.cells, before.width, removed, role)

  require is_unchained(before.heads[role], heads, cell)
  require every row: Row {
    if row != removed and row != no_row {
      cell_in(cells, before.width, row, role).neighbors == after_removal(
        row,
        cell_in(before.cells, before.width, row, role).neighbors,
        gap_of(before.heads[role], cell),
      )
    }
  }

  claim has_chains(before.ledger.without(removed), cells, before.width, role, heads)
  claim every row: Row {
    if row != removed and before.key_of(row) is some(key) and before.has_chain(role, key[role]) {
      heads.lookup(key[role]) is not none
    }
  }

  old_heads = before.heads[role]
  chains.removal_keeps_chains(
    before.ledger,
    each => slot_in(each, role),
    id => head_in(old_heads, id),
    row => cell_in(before.cells, before.width, row, role).neighbors,
    id => head_in(heads, id),
    row => cell_in(cells, before.width, row, role).neighbors,
    removed,
    cell.slot,
  )
}

spec fn is_after_setting(
  cells: [Cell],
  before: [Cell],
  width: Int,
  row: Row,
  role: Int,
  cell: Cell,
) -> Bool {
  every at in 0..width, other: Row {
    cell_in(cells, width, other, at)
      == if other == row and at == role { cell } else { cell_in(before, width, other, at) }
  }
}
