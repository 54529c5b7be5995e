// Most watchers spend their lives in states that some events leave alone, as using a roster does
// until it's stale. Such an event needn't look at all of its object's watchers. A watcher is put on
// alert when it enters a state that the event affects, and the event only goes to those.
import bitset { BitSet }
import ./chains { Row }
import ./slot_map { SlotMap }
import ./tracing { Slot }

// The watchers of a level that are on alert, by their object in one role.
pub type Alerts { rows: SlotMap<Rows> = SlotMap.new(), listed: BitSet = BitSet.new() }

// An object seldom has more than one watcher on alert, so that one takes no allocation.
type Rows { first: Row, others: Box<List<Row>>? = none }

pub fn Alerts.new() -> Alerts { Alerts {} }

pub inline fn Alerts.has(self, slot: Slot) -> Bool { @rows.has(slot) }

pub fn Alerts.add(edit self, slot: Slot, row: Row) {
  if not @listed.add(row) { return }
  edit rows = @rows.get(slot) else return @rows.add(slot, Rows { first: row })
  if edit rows.others is some(others) {
    others.value.push(row)
  } else {
    rows.others = Box.of([row])
  }
}

// Takes each of the object's rows off alert, unless `keep` says otherwise. A watcher that leaves
// its state stays listed until then, since finding it would take a search.
pub inline fn Alerts.retain(edit self, slot: Slot, keep: fn(Row) -> Bool) {
  edit rows = @rows.get(slot) else return
  if edit rows.others is some(others) {
    others.value.retain(row => {
      if keep(row) { return true }
      @listed.remove(row)
      false
    })
  }

  if keep(rows.first) { return }
  @listed.remove(rows.first)
  if edit rows.others is some(others) and others.value.pop() is some(next) {
    rows.first = next
  } else {
    @rows.remove(slot)
  }
}

// Of these rows, takes off alert the ones whose watchers have been freed.
pub inline fn Alerts.remove_freed(
  edit self,
  rows: BitSet,
  is_freed: fn(Row) -> Bool,
  slot_of: fn(Row) -> Slot,
) {
  if not @listed.has_any(rows) { return }
  for found in rows.iter() {
    row = u32(found)
    if @listed.has(row) and is_freed(row) { @retain(slot_of(row), other => not is_freed(other)) }
  }
}
