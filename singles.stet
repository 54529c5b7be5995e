// The watchers and marks that have met one object. They need no rows, since its slot finds them.
import bitset { BitSet }
import ./blocks { SparseSlots }
import ./futures { Futures }
import ./rules { State }
import ./slot_map { SlotMap }
import ./tracing { Slot }

pub type Singles {
  pub readonly states: SlotMap<State> = SlotMap.new(),
  pub readonly size: Size = 0,
  pub readonly marks: BitSet = BitSet.new(),
  pub readonly mark_count: Size = 0,
  // Every watcher's slot, which is only kept for a rule with an event that goes to them all.
  pub readonly roll: List<Slot> = [],
  keeps_roll: Bool,
  // The watchers that have entered a state with no future.
  finished: BitSet = BitSet.new(),
}

pub fn Singles.new(keeps_roll: Bool) -> Singles { Singles { keeps_roll } }

pub inline fn Singles.has_split_off(self, slot: Slot) -> Bool {
  @marks.has(slot) or @states.has(slot)
}

pub inline fn Singles.add(edit self, futures: Futures, slot: Slot, state: State) {
  @states.add(slot, state)
  @size += 1
  if @keeps_roll { @roll.push(slot) }
  if not futures.has_future(state, 0) { @finished.add(slot) }
}

pub fn Singles.set_state(edit self, futures: Futures, slot: Slot, state: State) {
  @states.set(slot, state)
  if not futures.has_future(state, 0) { @finished.add(slot) }
}

// Frees the watchers that have no future, and adds the dead slots that those which remain name.
pub fn Singles.sweep(
  edit self,
  futures: Futures,
  root: State,
  dead: SparseSlots,
  edit named: BitSet,
) {
  claim every slot: Slot {
    if named.has(slot) { (old named).has(slot) or dead.has(slot) }
  }

  if @size == 0 and @mark_count == 0 { return }
  var freed = copy @finished
  for slot in @states.keys_among(dead) {
    invariant every other: Slot {
      if named.has(other) { (old named).has(other) or dead.has(other) }
    }

    if futures.has_future(@states.at(slot), 1) { named.add(slot) } else { freed.add(slot) }
  }

  freed_count = freed.count()
  if freed_count > 0 {
    @size -= freed_count
    @roll.retain(slot => not freed.has(slot))
    @states.remove_all(SparseSlots.new(freed))
  }

  // A forgotten object falls back to the root, and can only split off again while it lives.
  if futures.has_future(root, 0) {
    @marks.add_all(@finished)
    @marks.remove_all(dead.slots)
  } else {
    @marks.clear()
  }

  @mark_count = @marks.count()
  @finished.clear()
}
