// Rows of objects. Those that have the same object in a role are chained together, and the chain
// starts from that object's slot. That finds them with no hashing, and lets a row be removed by
// itself.
part proofs/rows

import ./blocks { SparseSlots }
import ./chains { Ledger, Neighbors, after_push, after_removal, head_after_removal, no_row }
import ./rules { Depth, max_roles }
import ./slot_map { SlotMap }
import ./terms { Key, Row, Slot }

type Cell { slot: Slot, neighbors: Neighbors }

pub type Rows {
  pub readonly width: Depth,
  pub readonly size: Size = 0,
  // This includes the vacant rows.
  pub readonly count: Size = 0,
  // Row n's cells are at n * width..(n + 1) * width, one for each role.
  cells: List<Cell> = [],
  // For each role, the first row of each object's chain.
  pub readonly heads: List<SlotMap<Row>>,
  // The vacant rows are chained by their first cells, in which each is its own `previous`.
  first_vacant: Row = no_row,
  pub readonly ledger: ProofOnly<Ledger> = proof_only(Ledger.new()),
}
  claim @width > 0 and @heads.size == @width and @cells.size == @count * @width and @count <= no_row
  claim @size == @ledger.keys.size()
  claim every row: Row {
    @ledger.keys.has(row)
      == (row < @count and cell_in(@cells, @width, row, 0).neighbors.previous != row)
  }
  claim every role in 0..@width, row: Row {
    if @ledger.keys.get(row) is some(key) { cell_in(@cells, @width, row, role).slot == key[role] }
  }
  claim every role, heads in @heads { has_chains(@ledger, @cells, @width, role, heads) }

spec fn cell_in(cells: [Cell], width: Int, row: Row, role: Int) -> Cell {
  opaque

  cells.get(row * width + role) else Cell { slot: 0, neighbors: Neighbors {} }
}

// This is what the other claims mean by the rows' contents. It's none for a vacant row.
pub spec fn Rows.key_of(self, row: Row) -> Key? { @ledger.keys.get(row) }

pub spec fn Rows.has_chain(self, role: Int, slot: Slot) -> Bool {
  @heads.get(role) is some(heads) and heads.lookup(slot) is not none
}

// Whether no row is waiting to be removed after one of its chains was dropped.
pub spec fn Rows.is_whole(self) -> Bool {
  every role in 0..@width, row: Row {
    if @key_of(row) is some(key) { @has_chain(role, key[role]) }
  }
}

// Whether the next row will go at the end.
pub spec fn Rows.is_packed(self) -> Bool { @first_vacant == no_row }

// Whether a walk along a role's chain, which is at one row, has still to visit the other.
pub spec fn Rows.is_ahead(self, role: Int, at: Row, other: Row) -> Bool {
  chains.is_ahead(@ledger, key => slot_in(key, role), at, other)
}

pub fn Rows.new(width: Depth) -> Rows {
  claim result.count == 0 and result.is_packed()
  require width > 0
  claim result.width == width and every row: Row { result.key_of(row) is none }

  Rows { width, heads: List.filled_by(width, _ => SlotMap<Row>.new()) }
}

// These take the width, so that a constant can be folded in.
inline fn get_cell(cells: [Cell], width: Depth, row: Row, role: Size) -> Cell {
  claim result == cell_in(cells, width, row, role)

  cells[Int(row) * width + role]
}

inline fn set_cell(edit cells: [Cell], width: Depth, row: Row, role: Size, cell: Cell) {
  proved require role < width
  claim is_after_setting(cells, old cells, width, row, role, cell)

  cells[Int(row) * width + role] = cell
}

// These two store without reading the cell, which is seldom in the cache.
inline fn set_next(edit cells: [Cell], width: Depth, row: Row, role: Size, next: Row) {
  spec cell = cell_in(old cells, width, row, role)
  proved require role < width
  claim is_after_setting(cells, old cells, width, row, role, Cell {
    ..cell,
    neighbors: Neighbors { ..cell.neighbors, next },
  })

  cells[Int(row) * width + role].neighbors.next = next
}

inline fn set_previous(edit cells: [Cell], width: Depth, row: Row, role: Size, previous: Row) {
  spec cell = cell_in(old cells, width, row, role)
  proved require role < width
  claim is_after_setting(cells, old cells, width, row, role, Cell {
    ..cell,
    neighbors: Neighbors { ..cell.neighbors, previous },
  })

  cells[Int(row) * width + role].neighbors.previous = previous
}

pub inline fn Rows.is_used(self, row: Row) -> Bool {
  claim result == (@key_of(row) is not none)

  row < @count and get_cell(@cells, @width, row, 0).neighbors.previous != row
}

pub inline fn Rows.slot(self, row: Row, role: Size) -> Slot {
  claim if role < @width and @key_of(row) is some(key) { result == key[role] }

  get_cell(@cells, @width, row, role).slot
}

pub inline fn Rows.key(self, row: Row) -> Key {
  claim if @key_of(row) is some(key) { terms.agree(result, key, @width) }

  var key = [u32(0); max_roles]
  for role in 0..@width { key[role] = @slot(row, role) }
  key
}

pub inline fn Rows.prefetch(self, row: Row) { @cells.prefetch(Int(row) * @width) }

// Whether some row has this object in this role.
pub inline fn Rows.names(self, role: Size, slot: Slot) -> Bool {
  claim result == @has_chain(role, slot)

  @heads[role].has(slot)
}

// Returns the start of the chain of the rows that have this object in this role, or `no_row`.
pub inline fn Rows.first(self, role: Size, slot: Slot) -> Row {
  claim if @key_of(result) is some(key) {
    result != no_row and key.get(role) == slot
  } else {
    result == no_row
  }

  claim every row: Row {
    if @is_whole() and @key_of(row) is some(key) and key.get(role) == slot {
      @is_ahead(role, result, row)
    }
  }

  proof unfold has_chains(@ledger, @cells, @width, role, @heads.get(role) else SlotMap<Row>.new())
  if @heads[role].has(slot) { @heads[role].at(slot) } else { no_row }
}

pub inline fn Rows.next(self, role: Size, row: Row) -> Row {
  proved require role < @width and @is_whole() and @key_of(row) is not none
  claim if @key_of(result) is none {
    result == no_row
  } else {
    result != no_row and @is_ahead(role, row, result)
  }

  claim every other: Row {
    @is_ahead(role, result, other) == (@is_ahead(role, row, other) and other != row)
  }

  proof unfold has_chains(@ledger, @cells, @width, role, @heads[role])
  get_cell(@cells, @width, row, role).neighbors.next
}

// It takes the rows' width, so that a constant can be folded in.
pub inline fn Rows.add(edit self, width: Depth, key: Key) -> Row {
  require width == @width
  proved require @is_whole()
  claim if (old self).is_packed() {
    @is_packed() and result == old @count and @count == result + 1
  }

  claim @width == old @width
    and @is_whole()
    and result != no_row
    and (old self).key_of(result) is none
  claim every row: Row {
    @key_of(row) == if row == result { key } else { (old self).key_of(row) }
  }

  row = take_row(edit @cells, edit @count, edit @first_vacant, width)
  spec before = @cells
  for role in 0..width {
    invariant @cells.size == before.size and @heads.size == width
    invariant every at in 0..role, slot: Slot {
      @heads[at].lookup(slot) == if slot == key[at] { row } else { (old @heads)[at].lookup(slot) }
    }

    invariant every at in 0..width, other: Row {
      cell = cell_in(before, width, other, at)
      cell_in(@cells, width, other, at)
        == if at < role {
          pushed(other, cell, row, key[at], (old @heads)[at].lookup(key[at]))
        } else {
          cell
        }
    }

    chain(edit @cells, edit @heads[role], width, row, role, key[role])
  }

  @size += 1
  @ledger = proof_only(@ledger.with_row(row, key))
  prove every role, heads in @heads { has_chains(@ledger, @cells, width, role, heads) } by {
    push_keeps_role(old self, @cells, heads, role, row, key)
  }

  proof unfold has_chains(old @ledger, old @cells, width, 0, (old @heads)[0])
  row
}

inline fn take_row(
  edit cells: List<Cell>,
  edit count: Size,
  edit first_vacant: Row,
  width: Depth,
) -> Row {
  proved require cells.size == count * width and count <= no_row and width > 0
  claim cells.size == count * width and result < count <= no_row
  claim if old first_vacant == no_row { first_vacant == no_row and result == old count }
  claim if result < old count {
    count == old count and cell_in(cells, width, result, 0).neighbors.previous == result
  } else {
    count == old count + 1 and result == old count
  }

  claim every role in 0..width, row: Row {
    if row < old count {
      cell_in(cells, width, row, role) == cell_in(old cells, width, row, role)
    }
  }

  if first_vacant != no_row {
    links = get_cell(cells, width, first_vacant, 0).neighbors
    if first_vacant >= count or links.previous != first_vacant { panic("a vacant row is in use") }
    return replace(edit first_vacant, links.next)
  }

  if count == no_row { panic("a rule has 2^32 watchers") }
  for _ in 0..width { cells.push(Cell { slot: 0, neighbors: Neighbors {} }) }
  count += 1
  u32(count - 1)
}

inline fn chain(
  edit cells: [Cell],
  edit heads: SlotMap<Row>,
  width: Depth,
  row: Row,
  role: Size,
  slot: Slot,
) {
  proved require role < width
  claim every other: Slot {
    heads.lookup(other) == if other == slot { row } else { (old heads).lookup(other) }
  }

  claim every at in 0..width, other: Row {
    cell = cell_in(old cells, width, other, at)
    cell_in(cells, width, other, at)
      == if at == role { pushed(other, cell, row, slot, (old heads).lookup(slot)) } else { cell }
  }

  var next = no_row
  if heads.has(slot) {
    next = heads.at(slot)
    heads.set(slot, row)
    set_previous(edit cells, width, next, role, row)
  } else {
    heads.add(slot, row)
  }

  set_cell(edit cells, width, row, role, Cell { slot, neighbors: Neighbors { next } })
}

// Drops these objects' chains whole, which is quicker than taking out each of their rows. Those
// rows then have to be removed.
pub fn Rows.drop_chains(edit self, slots: SparseSlots) {
  claim @width == old @width and identical(@ledger, old @ledger)
  claim every role in 0..@width, slot: Slot {
    @has_chain(role, slot) == ((old self).has_chain(role, slot) and not slots.has(slot))
  }

  for role in 0..@width {
    invariant @heads.size == @width

    @heads[role].remove_all(slots)
  }
}

// Whether just this row has gone, and the others have kept their chains.
pub spec fn Rows.is_after_removing(self, before: Rows, row: Row) -> Bool {
  @width == before.width
    and (every other: Row {
      @key_of(other) == if other == row { none } else { before.key_of(other) }
    })
    and every role in 0..@width, other: Row {
      if @key_of(other) is some(key) and before.has_chain(role, key[role]) {
        @has_chain(role, key[role])
      }
    }
}

pub inline fn Rows.remove(edit self, row: Row) {
  require @is_used(row)
  claim @is_after_removing(old self, row)

  for role in 0..@width {
    invariant @cells.size == old @cells.size and @heads.size == @width
    invariant every at in 0..role {
      is_unchained((old @heads)[at], @heads[at], cell_in(old @cells, @width, row, at))
    }

    invariant every at in 0..@width, other: Row {
      cell = cell_in(old @cells, @width, other, at)
      cell_in(@cells, @width, other, at)
        == if at < role {
          closed(other, cell, gap_of((old @heads)[at], cell_in(old @cells, @width, row, at)))
        } else {
          cell
        }
    }

    unchain(edit @cells, edit @heads[role], @width, row, role)
  }

  set_next(edit @cells, @width, row, 0, @first_vacant)
  set_previous(edit @cells, @width, row, 0, row)
  @first_vacant = row
  @size -= 1
  @ledger = proof_only(@ledger.without(row))
  prove every role, heads in @heads {
    has_chains(@ledger, @cells, @width, role, heads) and every other: Row {
      if @ledger.keys.get(other) is some(key) and (old self).has_chain(role, key[role]) {
        heads.lookup(key[role]) is not none
      }
    }
  } by {
    removal_keeps_role(old self, @cells, heads, role, row)
  }

  proof unfold has_chains(old @ledger, old @cells, @width, 0, (old @heads)[0])
}

inline fn unchain(
  edit cells: [Cell],
  edit heads: SlotMap<Row>,
  width: Depth,
  row: Row,
  role: Size,
) {
  proved require role < width
  spec removed = cell_in(old cells, width, row, role)
  claim is_unchained(old heads, heads, removed)
  claim every at in 0..width, other: Row {
    cell = cell_in(old cells, width, other, at)
    cell_in(cells, width, other, at)
      == if at == role { closed(other, cell, gap_of(old heads, removed)) } else { cell }
  }

  Cell { slot, neighbors: Neighbors { next, previous } } = get_cell(cells, width, row, role)
  if not heads.has(slot) { return }
  if next != no_row { set_previous(edit cells, width, next, role, previous) }
  if previous != no_row {
    set_next(edit cells, width, previous, role, next)
  } else if next != no_row {
    heads.set(slot, next)
  } else {
    heads.remove(slot)
  }
}
