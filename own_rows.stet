// Rules that share a table start the same watchers, but a collection may free one rule's and keep
// another's, and a send starts only one rule's. A rule that lacks the watcher then sets that row's
// objects *apart*. It lists its own rows for each of those, so that its events needn't walk the
// table's chain past the other rule's.
import bitset { BitSet }
import ./combinations { Combinations }
import ./row_lists { RowLists }
import ./states { States }
import ./terms { Row, Slot, is_distinct }

// A level's watchers whose objects in one role are set apart.
pub type OwnRows {
  pub readonly role: Size,
  apart: BitSet = BitSet.new(),
  lists: RowLists = RowLists.new(),
}
  claim every method { @role == old @role }

// Whether each watcher is listed if its object is set apart, and only watchers are listed.
pub spec fn OwnRows.fits(self, table: Combinations, states: States) -> Bool {
  @role < table.width() and every row: Row { @fits_row(table, states, row) }
}

// Whether it would fit, if one row hadn't gained or lost its watcher.
pub spec fn OwnRows.fits_all_but(self, table: Combinations, states: States, changed: Row) -> Bool {
  @role < table.width()
    and (@lists.slot_of(changed) is none or @lists.slot_of(changed) == @object_in(table, changed))
    and every row: Row { row == changed or @fits_row(table, states, row) }
}

spec fn OwnRows.fits_row(self, table: Combinations, states: States, row: Row) -> Bool {
  watched = if states.of(row) is none { none } else { @object_in(table, row) }
  if @lists.slot_of(row) is some(slot) { return watched == slot }
  not (watched is some(slot) and @apart.has(slot))
}

pub spec fn OwnRows.object_in(self, table: Combinations, row: Row) -> Slot? {
  key = try table.key_of(row)
  key.get(@role)
}

pub fn OwnRows.new(role: Size) -> OwnRows {
  claim result.role == role and every table: Combinations, states: States {
    if role < table.width() { result.fits(table, states) }
  }

  OwnRows { role }
}

// If the object is set apart in this role, replaces the list with its watchers' rows, and returns
// true.
pub inline fn OwnRows.find(self, role: Size, slot: Slot, edit found: List<Row>) -> Bool {
  claim every table: Combinations, states: States {
    if result and @fits(table, states) {
      role == @role and is_distinct(found) and every row: Row {
        found.has(row) == (states.of(row) is not none and @object_in(table, row) == slot)
      }
    }
  }

  if role != @role or not @apart.has(slot) { return false }
  @lists.find(slot, edit found)
  true
}

// Call one of these two once the row has gained or lost its watcher.
pub inline fn OwnRows.add(edit self, table: Combinations, row: Row, states: ProofOnly<States>) {
  proved require @fits_all_but(table, states, row)
    and table.key_of(row) is not none
    and states.of(row) is not none
  claim @fits(table, states)

  slot = table.slot(row, @role)
  if @apart.has(slot) { @lists.add(slot, row) }
}

pub inline fn OwnRows.remove(edit self, table: Combinations, row: Row, states: ProofOnly<States>) {
  proved require @fits_all_but(table, states, row) and states.of(row) is none
  claim @fits(table, states)

  if @lists.is_listed(row) { @lists.remove(table.slot(row, @role), row) }
}

// It reads the object's chain, unless it's set apart already. The list is scratch space.
pub fn OwnRows.set_apart(
  edit self,
  table: Combinations,
  states: States,
  slot: Slot,
  edit chain: List<Row>,
) {
  proved require @fits(table, states)
  claim @fits(table, states)

  if not @apart.add(slot) { return }
  table.find_with(@role, slot, edit chain)
  for at, row in chain {
    invariant every other: Row {
      @lists.slot_of(other)
        == if chain[..at].has(other) and states.of(other) is not none {
          slot
        } else {
          (old @lists).slot_of(other)
        }
    }

    if states.get(row) is not none { @lists.add(slot, row) }
  }
}

// No event can look for these objects' rows, and their slots may go to new objects.
pub fn OwnRows.forget(edit self, dead: BitSet) {
  claim every table: Combinations, states: States {
    if (old self).fits(table, states) { @fits(table, states) }
  }

  @apart.remove_all(dead)
}

// Leaves the same objects apart, for a level that has no watchers.
pub fn OwnRows.clear(edit self) {
  claim every table: Combinations, states: States {
    if @role < table.width() and (every row: Row { states.of(row) is none }) {
      @fits(table, states)
    }
  }

  @lists = RowLists.new()
}
