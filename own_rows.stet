// Setting objects apart, so that a rule isn't slowed by the rows that only other rules watch.
//
// Rules that share a table start the same watchers, but a collection may free one rule's and keep
// another's, and a send starts only one rule's. A rule that lacks the watcher then sets that row's
// objects *apart*. It lists its own rows for each of those, so that its events needn't walk the
// table's chain past the other rule's. This file decides when an object is set apart, and when that
// ends. The others only pass on a TableChange.
import bitset { BitSet }
import ./combinations { Combinations }
import ./row_lists { RowLists }
import ./rules
import ./states { States }
import ./suspects { Suspect }
import ./terms { Key, Row, Slot, is_distinct }

// What has happened to a table that a rule shares, or did until a reload.
pub type TableChange =
  // A send to another rule has added the row of these objects.
  | row_sent(Key)
  | swept(Sweep)
  // The rule has been left with the table to itself.
  | unshared

// The kept rows are the suspects that some rule still watches.
pub data Sweep { suspects: [Suspect], kept: read BitSet, dead: read BitSet }

// One level's lists. There's an item for each role in which an object has been set apart.
pub type OwnRows { by_role: List<RoleRows> = [] }

// Whether each watcher is listed if its object is set apart, and only watchers are listed.
pub spec fn OwnRows.fits(self, table: Combinations, states: States) -> Bool {
  every own in @by_role { own.fits(table, states) }
}

// Whether it would fit, if one row hadn't gained or lost its watcher.
pub spec fn OwnRows.fits_all_but(self, table: Combinations, states: States, changed: Row) -> Bool {
  every own in @by_role { own.fits_all_but(table, states, changed) }
}

pub fn OwnRows.new() -> OwnRows {
  claim every table: Combinations, states: States { result.fits(table, states) }

  OwnRows {}
}

// The states and the marks are the level's. The list is scratch space.
pub inline fn OwnRows.follow(
  edit self,
  change: TableChange,
  table: Combinations,
  states: States,
  has_marks: Bool,
  edit chain: List<Row>,
) {
  proved require @fits(table, states)
  claim @fits(table, states)

  match change {
    :row_sent(key) => @follow_send(key, table, states, edit chain)
    :swept(sweep) => @follow_sweep(sweep, table, states, has_marks, edit chain)
    :unshared => @by_role = []
  }
}

fn OwnRows.follow_send(
  edit self,
  key: Key,
  table: Combinations,
  states: States,
  edit chain: List<Row>,
) {
  proved require @fits(table, states)
  claim @fits(table, states)

  for role in 0..table.width() {
    // An object's only row isn't worth a list, and most new objects never get a second.
    if table.has_several(role, key[role]) { @set_apart(table, states, role, key[role], edit chain) }
  }
}

// Sets apart the objects of each row that other rules may go on watching without this one. They may
// have kept their watchers, or may start them again where this rule has a mark.
fn OwnRows.follow_sweep(
  edit self,
  sweep: Sweep,
  table: Combinations,
  states: States,
  has_marks: Bool,
  edit chain: List<Row>,
) {
  proved require @fits(table, states)
  claim @fits(table, states)

  // No event can look for a dead object's rows, and its slot may go to a new object.
  for edit own in @by_role { own.apart.remove_all(sweep.dead) }
  var seen = BitSet.new()
  for suspect in sweep.suspects {
    may_be_marked = suspect.dead == 0 and has_marks
    if not (sweep.kept.has(suspect.row) or may_be_marked) or states.get(suspect.row) is not none {
      continue
    }

    for role in 0..table.width() {
      if rules.has_role(suspect.dead, role) { continue }
      slot = table.slot(suspect.row, role)

      // One such row isn't worth a list. If it has a dead object, every sweep will count it again.
      if suspect.dead != 0 and seen.add(slot) { continue }
      @set_apart(table, states, role, slot, edit chain)
    }
  }
}

fn OwnRows.set_apart(
  edit self,
  table: Combinations,
  states: States,
  role: Size,
  slot: Slot,
  edit chain: List<Row>,
) {
  proved require @fits(table, states) and role < table.width()
  claim @fits(table, states)

  at = @by_role.find_where(own => own.role == role) else @by_role.size
  if at == @by_role.size { @by_role.push(RoleRows.new(role)) }
  @by_role[at].set_apart(table, states, slot, edit chain)
}

// If the object is set apart in this role, replaces the list with its watchers' rows, and returns
// true.
pub inline fn OwnRows.find(self, role: Size, slot: Slot, edit found: List<Row>) -> Bool {
  claim every table: Combinations, states: States {
    if result and @fits(table, states) {
      role < table.width() and is_distinct(found) and every row: Row {
        found.has(row)
          == (states.of(row) is not none
            and table.key_of(row) is some(key)
            and key.get(role) == slot)
      }
    }
  }

  for own in @by_role {
    if own.find(role, slot, edit found) { return true }
  }

  false
}

// Call one of these two once the row has gained or lost its watcher.
pub inline fn OwnRows.add(edit self, table: Combinations, row: Row, states: ProofOnly<States>) {
  proved require @fits_all_but(table, states, row)
    and table.key_of(row) is not none
    and states.of(row) is not none
  claim @fits(table, states)

  for edit own in @by_role { own.add(table, row, states) }
}

pub inline fn OwnRows.remove(edit self, table: Combinations, row: Row, states: ProofOnly<States>) {
  proved require @fits_all_but(table, states, row) and states.of(row) is none
  claim @fits(table, states)

  for edit own in @by_role { own.remove(table, row, states) }
}

// Leaves the same objects apart, for a level that has no watchers.
pub fn OwnRows.clear(edit self) {
  claim every table: Combinations, states: States {
    if (every own in old @by_role { own.role < table.width() })
        and (every row: Row { states.of(row) is none }) {
      @fits(table, states)
    }
  }

  for edit own in @by_role { own.lists = RowLists.new() }
}

// A level's watchers whose objects in one role are set apart.
type RoleRows { role: Size, apart: BitSet = BitSet.new(), lists: RowLists = RowLists.new() }
  claim every method { @role == old @role }

spec fn RoleRows.fits(self, table: Combinations, states: States) -> Bool {
  @role < table.width() and every row: Row { @fits_row(table, states, row) }
}

spec fn RoleRows.fits_all_but(self, table: Combinations, states: States, changed: Row) -> Bool {
  @role < table.width()
    and (@lists.slot_of(changed) is none or @lists.slot_of(changed) == @object_in(table, changed))
    and every row: Row { row == changed or @fits_row(table, states, row) }
}

spec fn RoleRows.fits_row(self, table: Combinations, states: States, row: Row) -> Bool {
  watched = if states.of(row) is none { none } else { @object_in(table, row) }
  if @lists.slot_of(row) is some(slot) { return watched == slot }
  not (watched is some(slot) and @apart.has(slot))
}

spec fn RoleRows.object_in(self, table: Combinations, row: Row) -> Slot? {
  key = try table.key_of(row)
  key.get(@role)
}

fn RoleRows.new(role: Size) -> RoleRows {
  claim result.role == role and every table: Combinations, states: States {
    if role < table.width() { result.fits(table, states) }
  }

  RoleRows { role }
}

inline fn RoleRows.find(self, role: Size, slot: Slot, edit found: List<Row>) -> Bool {
  claim every table: Combinations, states: States {
    if result and @fits(table, states) {
      role == @role and is_distinct(found) and every row: Row {
        found.has(row) == (states.of(row) is not none and @object_in(table, row) == slot)
      }
    }
  }

  if role != @role or not @apart.has(slot) { return false }
  @lists.find(slot, edit found)
  true
}

inline fn RoleRows.add(edit self, table: Combinations, row: Row, states: ProofOnly<States>) {
  proved require @fits_all_but(table, states, row)
    and table.key_of(row) is not none
    and states.of(row) is not none
  claim @fits(table, states)

  slot = table.slot(row, @role)
  if @apart.has(slot) { @lists.add(slot, row) }
}

inline fn RoleRows.remove(edit self, table: Combinations, row: Row, states: ProofOnly<States>) {
  proved require @fits_all_but(table, states, row) and states.of(row) is none
  claim @fits(table, states)

  if @lists.is_listed(row) { @lists.remove(table.slot(row, @role), row) }
}

// It reads the object's chain, unless it's set apart already.
fn RoleRows.set_apart(
  edit self,
  table: Combinations,
  states: States,
  slot: Slot,
  edit chain: List<Row>,
) {
  proved require @fits(table, states)
  claim @fits(table, states)

  if not @apart.add(slot) { return }
  table.find_with(@role, slot, edit chain)
  for at, row in chain {
    invariant every other: Row {
      @lists.slot_of(other)
        == if chain[..at].has(other) and states.of(other) is not none {
          slot
        } else {
          (old @lists).slot_of(other)
        }
    }

    if states.get(row) is not none { @lists.add(slot, row) }
  }
}
