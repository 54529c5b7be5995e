// Most watchers spend their lives in states that some events leave alone, as using a roster does
// until it's stale. Such an event needn't look at all of its object's watchers. A watcher is put on
// alert when it enters a state that the event affects, and the event only goes to those.
import bitset { BitSet }
import ./combinations { Row }
import ./slot_map { SlotMap }
import ./tracing { Slot }

// The watchers of a level that are on alert, by their object in one role.
pub type Alerts { rows: SlotMap<List<Row>> = SlotMap.new(), listed: BitSet = BitSet.new() }

pub fn Alerts.new() -> Alerts { Alerts {} }

pub inline fn Alerts.has(self, slot: Slot) -> Bool { @rows.has(slot) }

pub fn Alerts.add(edit self, slot: Slot, row: Row) {
  if not @listed.add(row) { return }
  if edit @rows.get(slot) is some(rows) { rows.push(row) } else { @rows.add(slot, [row]) }
}

// Takes each of the object's rows off alert, unless `keep` says otherwise. A watcher that leaves
// its state stays listed until then, since finding it would take a search.
pub inline fn Alerts.retain(edit self, slot: Slot, keep: fn(Row) -> Bool) {
  edit rows = @rows.get(slot) else return
  rows.retain(row => {
    if keep(row) { return true }
    @listed.remove(row)
    false
  })

  if rows.is_empty() { @rows.remove(slot) }
}

// Of these rows, takes off alert the ones whose watchers have been freed.
pub inline fn Alerts.remove_freed(
  edit self,
  rows: BitSet,
  is_freed: fn(Row) -> Bool,
  slot_of: fn(Row) -> Slot,
) {
  var listed = copy @listed
  listed.retain_all(rows)
  for found in listed.iter() {
    row = u32(found)
    if @listed.has(row) and is_freed(row) { @retain(slot_of(row), other => not is_freed(other)) }
  }
}
