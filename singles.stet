// The watchers and marks that have met one object. They need no rows, since its slot finds them.
import bitset { BitSet }
import ./blocks { SparseSlots }
import ./futures { Futures, can_restart, can_violate, deaths_add_no_routes }
import ./lineage { Status }
import ./program { Entry, roll_for }
import ./rolls { RollNumber, Rolls }
import ./rules { Machine, State }
import ./slot_map { SlotMap }
import ./terms { Slot, is_distinct }

pub type Singles {
  states: SlotMap<State> = SlotMap.new(),
  pub readonly size: Size = 0,
  marks: BitSet = BitSet.new(),
  pub readonly mark_count: Size = 0,
  // What entering each state calls for.
  pub readonly on_entry: List<Entry>,
  rolls: Rolls = Rolls.new(),
  // The watchers that are in a state with no future.
  finished: BitSet = BitSet.new(),
  pub readonly machine: ProofOnly<Machine>,
}
  claim every slot: Slot { not (@marks.has(slot) and @states.lookup(slot) is not none) }
  claim every slot: Slot {
    @finished.has(slot)
      == (@states.lookup(slot) is some(state) and not can_violate(@machine, state, 0))
  }
  claim every slot: Slot {
    @rolls.roll_of(slot) == roll_for(@on_entry, @states.lookup(slot))
  }
  claim every method { @on_entry == old @on_entry and @machine == old @machine }

pub spec fn Singles.status(self, slot: Slot) -> Status {
  if @states.lookup(slot) is some(state) { return :watcher(state) }
  if @marks.has(slot) { :mark } else { :absent }
}

// Whether the slot has a watcher in this state, and no other slot's status has changed.
pub spec fn Singles.is_after_setting(self, before: Singles, slot: Slot, state: State) -> Bool {
  every other: Slot {
    @status(other) == if other == slot { :watcher(state) } else { before.status(other) }
  }
}

pub fn Singles.new(take on_entry: List<Entry>, machine: ProofOnly<Machine>) -> Singles {
  claim result.on_entry == on_entry and result.machine == machine
  claim every slot: Slot { result.status(slot) is :absent }

  Singles { on_entry, machine }
}

pub inline fn Singles.is_marked(self, slot: Slot) -> Bool {
  claim result == (@status(slot) is :mark)

  @marks.has(slot)
}

pub inline fn Singles.find_status(self, slot: Slot) -> Status {
  claim result == @status(slot)

  if @marks.has(slot) { return :mark }
  if @states.has(slot) { :watcher(@states.at(slot)) } else { :absent }
}

// Replaces the list with the slots of the watchers that are on these rolls.
pub fn Singles.find_on(self, rolls: [RollNumber], edit found: List<Slot>) {
  proved require is_distinct(rolls)
  claim is_distinct(found) and every slot: Slot {
    if @status(slot) is :watcher(state)
        and roll_for(@on_entry, state) is some(roll)
        and rolls.has(roll) {
      found.has(slot)
    }
  }

  @rolls.find(rolls, edit found)
}

pub inline fn Singles.add(edit self, futures: Futures, slot: Slot, state: State) {
  proved require futures.machine == @machine and @status(slot) is :absent
  claim @is_after_setting(old self, slot, state)

  @states.add(slot, state)
  @size += 1
  @rolls.put(slot, @on_entry[state].roll)
  if not futures.has_future(state, 0) { @finished.add(slot) }
}

pub fn Singles.set_state(edit self, futures: Futures, slot: Slot, state: State) {
  proved require futures.machine == @machine
  claim @is_after_setting(old self, slot, state)

  @states.set(slot, state)
  @rolls.put(slot, @on_entry[state].roll)
  if futures.has_future(state, 0) { @finished.remove(slot) } else { @finished.add(slot) }
}

// Frees the watchers that have no future, and adds the dead slots that those which remain name.
pub fn Singles.sweep(
  edit self,
  futures: Futures,
  root: State,
  dead: SparseSlots,
  edit named: BitSet,
) {
  proved require futures.machine == @machine
  claim every slot: Slot {
    @status(slot) == swept((old self).status(slot), @machine, root, dead.has(slot))
  }

  claim every slot: Slot {
    named.has(slot) == ((old named).has(slot) or dead.has(slot) and @status(slot) is not :absent)
  }

  var freed = copy @finished
  suspects = @states.keys_among(dead)
  for at, slot in suspects {
    invariant every other: Slot {
      is_seen = suspects[..at].has(other)
      is_kept = @states.lookup(other) is some(state) and can_violate(@machine, state, 1)
      freed.has(other) == (@finished.has(other) or is_seen and not is_kept)
        and named.has(other) == ((old named).has(other) or is_seen and is_kept)
    }

    if futures.has_future(@states.at(slot), 1) { named.add(slot) } else { freed.add(slot) }
  }

  prove every state: State {
    if can_violate(@machine, state, 1) { can_violate(@machine, state, 0) }
  } by {
    deaths_add_no_routes(@machine, state, 0, 1)
  }

  // A forgotten object falls back to the root, and can only split off again while it lives.
  if futures.has_restart(root, 0, 1) {
    @marks.add_all(@finished)
    @marks.remove_all(dead.slots)
  } else {
    @marks.clear()
  }

  @mark_count = @marks.count()
  @finished.clear()
  if freed.is_empty() { return }
  @size -= freed.count()
  freed_slots = SparseSlots.new(freed)
  @rolls.remove_all(freed_slots)
  @states.remove_all(freed_slots)
}

// What a sweep leaves for an object that had this status.
pub spec fn swept(status: Status, machine: Machine, root: State, is_dead: Bool) -> Status {
  if status is :absent
      or status is :watcher(state) and can_violate(machine, state, u8(Int(is_dead))) {
    return status
  }

  if not is_dead and can_restart(machine, root, 0, 1) { :mark } else { :absent }
}
