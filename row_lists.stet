// A list of rows for each object, in which a row can be added or removed with no search.
import bitset { BitSet }
import ./slot_map { SlotMap }
import ./terms { Row, Slot, is_distinct }

// A row is in at most one of the lists.
pub type RowLists {
  lists: SlotMap<RowList> = SlotMap.new(),
  listed: BitSet = BitSet.new(),
  // Where each row is among its object's `others`, so that it can be taken out with no search.
  positions: SlotMap<u32> = SlotMap.new(),
  slots: ProofOnly<SpecMap<Row, Slot>> = proof_only(SpecMap<Row, Slot>()),
}
  claim every row: Row { @listed.has(row) == @slots.has(row) }
  claim every slot: Slot, row: Row { has_row(@lists, slot, row) == (@slots.get(row) == slot) }
  claim has_positions(@lists, @positions)

// An object seldom lists more than one row, so that one takes no allocation.
type RowList { first: Row, others: Box<List<Row>>? = none }

spec fn others_at(lists: SlotMap<RowList>, slot: Slot) -> [Row] {
  if lists.lookup(slot) is some(list) and list.others is some(others) { others.value } else { [] }
}

spec fn has_row(lists: SlotMap<RowList>, slot: Slot, row: Row) -> Bool {
  lists.lookup(slot)?.first == row or others_at(lists, slot).has(row)
}

spec fn has_positions(lists: SlotMap<RowList>, positions: SlotMap<u32>) -> Bool {
  every slot: Slot {
    every at, row in others_at(lists, slot) {
      positions.lookup(row) is some(position)
        and position == at
        and lists.lookup(slot)?.first != row
    }
  }
}

// The object that the row is listed for, if any.
pub spec fn RowLists.slot_of(self, row: Row) -> Slot? { @slots.get(row) }

pub fn RowLists.new() -> RowLists {
  claim every row: Row { result.slot_of(row) is none }

  RowLists {}
}

pub inline fn RowLists.has(self, slot: Slot) -> Bool {
  claim result or every row: Row { @slot_of(row) != slot }

  @lists.has(slot)
}

pub fn RowLists.is_empty(self) -> Bool {
  claim if result {
    every row: Row { @slot_of(row) is none }
  }

  @listed.is_empty()
}

pub inline fn RowLists.is_listed(self, row: Row) -> Bool {
  claim result == (@slot_of(row) is not none)

  @listed.has(row)
}

// It does nothing to a row that's listed already.
pub fn RowLists.add(edit self, slot: Slot, row: Row) {
  claim every other: Row {
    @slot_of(other)
      == if other == row { (old self).slot_of(row) else slot } else { (old self).slot_of(other) }
  }

  if not @listed.add(row) { return }
  append(edit @lists, edit @positions, slot, row)
  @slots = proof_only(@slots.with_entry(row, slot))
}

inline fn append(edit lists: SlotMap<RowList>, edit positions: SlotMap<u32>, slot: Slot, row: Row) {
  proved require has_positions(lists, positions)
    and every owner: Slot { not has_row(lists, owner, row) }
  claim has_positions(lists, positions) and every owner: Slot, other: Row {
    has_row(lists, owner, other)
      == (has_row(old lists, owner, other) or owner == slot and other == row)
  }

  if not lists.has(slot) { return lists.add(slot, RowList { first: row }) }
  edit list = lists.at(slot)
  if edit list.others is some(others) {
    positions.add(row, u32(others.value.size))
    others.value.push(row)
  } else {
    positions.add(row, 0)
    list.others = Box.of([row])
  }
}

pub fn RowLists.remove(edit self, slot: Slot, row: Row) {
  proved require @slot_of(row) == slot
  claim every other: Row {
    @slot_of(other) == if other == row { none } else { (old self).slot_of(other) }
  }

  @listed.remove(row)
  take_out(edit @lists, edit @positions, slot, row)
  @slots = proof_only(@slots.without(row))
}

// The last of the object's rows fills the gap.
inline fn take_out(
  edit lists: SlotMap<RowList>,
  edit positions: SlotMap<u32>,
  slot: Slot,
  row: Row,
) {
  proved require has_positions(lists, positions) and has_row(lists, slot, row)
  proved require every owner: Slot, other: Row {
    owner == slot or not (has_row(lists, owner, other) and has_row(lists, slot, other))
  }

  claim has_positions(lists, positions) and every owner: Slot, other: Row {
    has_row(lists, owner, other)
      == (has_row(old lists, owner, other) and (owner != slot or other != row))
  }

  edit list = lists.at(slot)
  if edit list.others is some(others) and others.value.pop() is some(last) {
    positions.remove(last)
    if list.first == row {
      list.first = last
    } else if last != row {
      position = positions.remove(row)
      others.value[position] = last
      positions.add(last, position)
    }
  } else {
    lists.remove(slot)
  }
}

// Replaces the list with the object's rows.
pub inline fn RowLists.find(self, slot: Slot, edit found: List<Row>) {
  claim is_distinct(found) and every row: Row { found.has(row) == (@slot_of(row) == slot) }

  found.clear()
  if not @lists.has(slot) { return }
  list = @lists.at(slot)
  found.push(list.first)
  if list.others is some(others) { found.extend(others.value) }
}

// Removes each of the object's rows, unless `keep` says otherwise, and lists the kept ones.
pub inline fn RowLists.retain(
  edit self,
  slot: Slot,
  edit kept: List<Row>,
  keep: pure fn(Row) -> Bool,
) {
  claim is_distinct(kept)
  claim every row: Row {
    kept.has(row) == ((old self).slot_of(row) == slot and keep(row))
  }

  claim every row: Row {
    @slot_of(row)
      == if (old self).slot_of(row) == slot and not keep(row) {
        none
      } else {
        (old self).slot_of(row)
      }
  }

  @find(slot, edit kept)
  if kept.all(keep) { return }
  all = replace(edit kept, [])
  for at, row in all {
    invariant every other: Row { kept.has(other) == (all[..at].has(other) and keep(other)) }
    invariant every other: Row {
      @slot_of(other)
        == if all[..at].has(other) and not keep(other) { none } else { (old self).slot_of(other) }
    }

    if keep(row) { kept.push(row) } else { @remove(slot, row) }
  }
}
