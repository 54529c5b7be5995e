// The watchers and marks that have met one object. They need no rows, since its slot finds them.
import bitset { BitSet }
import ./blocks { SparseSlots }
import ./chains { is_distinct }
import ./futures { Futures, can_restart, can_violate, deaths_add_no_routes }
import ./lineage { Status }
import ./rules { Machine, State }
import ./slot_map { SlotMap }
import ./tracing { Slot }

pub type Singles {
  states: SlotMap<State> = SlotMap.new(),
  pub readonly size: Size = 0,
  marks: BitSet = BitSet.new(),
  pub readonly mark_count: Size = 0,
  // Lists every watcher's slot. It's only kept for a rule with an event that goes to them all.
  pub readonly roll: List<Slot> = [],
  pub readonly keeps_roll: Bool,
  // The slots that are still on the roll, though their watchers have been freed.
  lapsed: BitSet = BitSet.new(),
  // The watchers that are in a state with no future.
  finished: BitSet = BitSet.new(),
  pub readonly machine: ProofOnly<Machine>,
}
  claim every slot: Slot { not (@marks.has(slot) and @states.lookup(slot) is not none) }
  claim every slot: Slot {
    @finished.has(slot)
      == (@states.lookup(slot) is some(state) and not can_violate(@machine, state, 0))
  }
  claim is_distinct(@roll)
  claim every slot: Slot {
    if @states.lookup(slot) is none {
      @roll.has(slot) == @lapsed.has(slot)
    } else {
      @roll.has(slot) == @keeps_roll and not @lapsed.has(slot)
    }
  }
  claim @keeps_roll or @roll.is_empty()
  claim every method { @keeps_roll == old @keeps_roll and @machine == old @machine }

pub spec fn Singles.status(self, slot: Slot) -> Status {
  if @states.lookup(slot) is some(state) { return :watcher(state) }
  if @marks.has(slot) { :mark } else { :absent }
}

// Whether the slot has a watcher in this state, and no other slot's status has changed.
pub spec fn Singles.is_after_setting(self, before: Singles, slot: Slot, state: State) -> Bool {
  every other: Slot {
    @status(other) == if other == slot { :watcher(state) } else { before.status(other) }
  }
}

pub fn Singles.new(keeps_roll: Bool, machine: ProofOnly<Machine>) -> Singles {
  claim result.keeps_roll == keeps_roll and result.machine == machine
  claim every slot: Slot { result.status(slot) is :absent }

  Singles { keeps_roll, machine }
}

pub inline fn Singles.is_marked(self, slot: Slot) -> Bool {
  claim result == (@status(slot) is :mark)

  @marks.has(slot)
}

pub inline fn Singles.find_status(self, slot: Slot) -> Status {
  claim result == @status(slot)

  if @marks.has(slot) { return :mark }
  if @states.has(slot) { :watcher(@states.at(slot)) } else { :absent }
}

pub inline fn Singles.add(edit self, futures: Futures, slot: Slot, state: State) {
  proved require futures.machine == @machine and @status(slot) is :absent
  claim @is_after_setting(old self, slot, state)

  @states.add(slot, state)
  @size += 1
  if @keeps_roll and not @lapsed.remove(slot) { @roll.push(slot) }
  if not futures.has_future(state, 0) { @finished.add(slot) }
}

pub fn Singles.set_state(edit self, futures: Futures, slot: Slot, state: State) {
  proved require futures.machine == @machine
  claim @is_after_setting(old self, slot, state) and @roll == old @roll

  @states.set(slot, state)
  if futures.has_future(state, 0) { @finished.remove(slot) } else { @finished.add(slot) }
}

// Frees the watchers that have no future, and adds the dead slots that those which remain name.
pub fn Singles.sweep(
  edit self,
  futures: Futures,
  root: State,
  dead: SparseSlots,
  edit named: BitSet,
) {
  proved require futures.machine == @machine
  claim every slot: Slot {
    @status(slot) == swept((old self).status(slot), @machine, root, dead.has(slot))
  }

  claim every slot: Slot {
    named.has(slot) == ((old named).has(slot) or dead.has(slot) and @status(slot) is not :absent)
  }

  var freed = copy @finished
  suspects = @states.keys_among(dead)
  for at, slot in suspects {
    invariant every other: Slot {
      is_seen = suspects[..at].has(other)
      is_kept = @states.lookup(other) is some(state) and can_violate(@machine, state, 1)
      freed.has(other) == (@finished.has(other) or is_seen and not is_kept)
        and named.has(other) == ((old named).has(other) or is_seen and is_kept)
    }

    if futures.has_future(@states.at(slot), 1) { named.add(slot) } else { freed.add(slot) }
  }

  prove every state: State {
    if can_violate(@machine, state, 1) { can_violate(@machine, state, 0) }
  } by {
    deaths_add_no_routes(@machine, state, 0, 1)
  }

  // A forgotten object falls back to the root, and can only split off again while it lives.
  if futures.has_restart(root, 0, 1) {
    @marks.add_all(@finished)
    @marks.remove_all(dead.slots)
  } else {
    @marks.clear()
  }

  @mark_count = @marks.count()
  @finished.clear()
  if freed.is_empty() { return }
  @size -= freed.count()
  if @keeps_roll { @lapsed.add_all(freed) }

  // Reading the whole roll is only worth it once most of it has lapsed.
  if @roll.size > 2 * @size {
    @roll.retain(slot => not @lapsed.has(slot))
    @lapsed.clear()
  }

  @states.remove_all(SparseSlots.new(freed))
}

// What a sweep leaves for an object that had this status.
pub spec fn swept(status: Status, machine: Machine, root: State, is_dead: Bool) -> Status {
  if status is :absent
      or status is :watcher(state) and can_violate(machine, state, u8(Int(is_dead))) {
    return status
  }

  if not is_dead and can_restart(machine, root, 0, 1) { :mark } else { :absent }
}
