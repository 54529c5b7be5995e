// Most watchers spend their lives in states that some events leave alone, as using a roster does
// until it's stale. Such an event needn't look at all of its object's watchers. A watcher is put on
// alert when it enters a state that the event affects, and the event only goes to those.
import bitset { BitSet }
import ./chains { Row, is_distinct }
import ./slot_map { SlotMap }
import ./tracing { Slot }

// The watchers of a level that are on alert, by their object in one role.
pub type Alerts {
  lists: SlotMap<RowList> = SlotMap.new(),
  listed: BitSet = BitSet.new(),
  slots: ProofOnly<SpecMap<Row, Slot>> = proof_only(SpecMap<Row, Slot>()),
}
  claim every row: Row { @listed.has(row) == @slots.has(row) }
  claim every slot: Slot, row: Row { rows_at(@lists, slot).has(row) == (@slots.get(row) == slot) }
  claim every slot: Slot { is_distinct(rows_at(@lists, slot)) }

// An object seldom has more than one watcher on alert, so that one takes no allocation.
type RowList { first: Row, others: Box<List<Row>>? = none }

spec fn rows_at(lists: SlotMap<RowList>, slot: Slot) -> [Row] {
  list = lists.lookup(slot) else return []
  if list.others is some(others) { [list.first] + others.value } else { [list.first] }
}

// The object that the row is on alert for, if any.
pub spec fn Alerts.slot_of(self, row: Row) -> Slot? { @slots.get(row) }

pub fn Alerts.new() -> Alerts {
  claim every row: Row { result.slot_of(row) is none }

  Alerts {}
}

pub inline fn Alerts.has(self, slot: Slot) -> Bool {
  claim result or every row: Row { @slot_of(row) != slot }

  @lists.has(slot)
}

pub fn Alerts.is_empty(self) -> Bool {
  claim if result {
    every row: Row { @slot_of(row) is none }
  }

  @listed.is_empty()
}

pub inline fn Alerts.is_listed(self, row: Row) -> Bool {
  claim result == (@slot_of(row) is not none)

  @listed.has(row)
}

// It does nothing to a row that's on alert already.
pub fn Alerts.add(edit self, slot: Slot, row: Row) {
  claim every other: Row {
    @slot_of(other)
      == if other == row { (old self).slot_of(row) else slot } else { (old self).slot_of(other) }
  }

  if not @listed.add(row) { return }
  append(edit @lists, slot, row)
  @slots = proof_only(@slots.with_entry(row, slot))
}

inline fn append(edit lists: SlotMap<RowList>, slot: Slot, row: Row) {
  claim rows_at(lists, slot) == rows_at(old lists, slot) + [row]
  claim every other: Slot {
    other == slot or identical(lists.lookup(other), (old lists).lookup(other))
  }

  if not lists.has(slot) { return lists.add(slot, RowList { first: row }) }
  edit list = lists.at(slot)
  if edit list.others is some(others) {
    others.value.push(row)
  } else {
    list.others = Box.of([row])
  }
}

// Replaces the list with the object's rows.
pub inline fn Alerts.find(self, slot: Slot, edit found: List<Row>) {
  claim found == rows_at(@lists, slot)

  found.clear()
  if not @lists.has(slot) { return }
  list = @lists.at(slot)
  found.push(list.first)
  if list.others is some(others) { found.extend(others.value) }
}

// Takes each of the object's rows off alert, unless `keep` says otherwise, and lists the kept ones.
// A watcher that leaves its state stays on alert until then, since finding it would take a search.
pub inline fn Alerts.retain(
  edit self,
  slot: Slot,
  edit kept: List<Row>,
  keep: pure fn(Row) -> Bool,
) {
  claim is_distinct(kept)
  claim every row: Row {
    kept.has(row) == ((old self).slot_of(row) == slot and keep(row))
  }

  claim every row: Row {
    @slot_of(row)
      == if (old self).slot_of(row) == slot and not keep(row) {
        none
      } else {
        (old self).slot_of(row)
      }
  }

  @find(slot, edit kept)
  if kept.all(keep) { return }
  all = replace(edit kept, [])
  for at, row in all {
    invariant is_distinct(kept)
    invariant every other: Row { kept.has(other) == (all[..at].has(other) and keep(other)) }
    invariant every other: Row {
      @slots.get(other)
        == if all[..at].has(other) and not keep(other) { none } else { (old @slots).get(other) }
    }

    invariant every other: Row { @listed.has(other) == @slots.has(other) }

    if keep(row) {
      kept.push(row)
    } else {
      @listed.remove(row)
      @slots = proof_only(@slots.without(row))
    }
  }

  replace_rows(edit @lists, slot, kept)
}

fn replace_rows(edit lists: SlotMap<RowList>, slot: Slot, rows: [Row]) {
  claim rows_at(lists, slot) == rows
  claim every other: Slot {
    other == slot or identical(lists.lookup(other), (old lists).lookup(other))
  }

  if rows.is_empty() {
    lists.remove(slot)
  } else {
    lists.set(slot, RowList {
      first: rows[0],
      others: if rows.size == 1 { none } else { Box.of(copy rows[1..]) },
    })
  }
}
