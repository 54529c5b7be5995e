// The watchers whose rows haven't been written yet.
//
// Issuing a duty to a roster splits a watcher off from each of the roster's own, and usually
// nothing happens to those before they're freed. So only the duty is noted, under the roster. While
// the parents stay as they are, that gives each child's objects and state. The rows are written
// when an event or a death might tell the children apart, or change their parents.
import bitset { BitSet }
import ./blocks { SparseSlots }
import ./slot_map { SlotMap }
import ./tracing { Slot }

// The *hub* is the object that a family's parents have in common, and the *newcomers* are those
// that their children add.
pub type Deferred {
  families: SlotMap<Family> = SlotMap.new(),
  // The number of watchers.
  pub readonly size: Size = 0,
  // The newcomers that are in a family, and those that have been given a row.
  waiting: BitSet = BitSet.new(),
  written: BitSet = BitSet.new(),
}

// There's a watcher for each parent with each newcomer. The latest newcomers are a run of
// consecutive slots, so most families need no list.
pub type Family { parent_count: u32, first: Slot, last: Slot, earlier: Box<List<Slot>>? = none }

pub inline fn Family.each_newcomer(self, visit: fn(Slot)) {
  if @earlier is some(earlier) {
    for slot in earlier.value { visit(slot) }
  }

  for slot in Int(@first)..=@last { visit(u32(slot)) }
}

pub fn Deferred.new() -> Deferred { Deferred {} }

pub inline fn Deferred.has_family(self, hub: Slot) -> Bool { @families.has(hub) }

// Only an object that's new to its role can be deferred, since none of its children can exist yet.
pub inline fn Deferred.is_new(self, slot: Slot) -> Bool {
  not @waiting.has(slot) and not @written.has(slot)
}

pub inline fn Deferred.note_written(edit self, newcomer: Slot) { @written.add(newcomer) }

pub inline fn Deferred.start_family(edit self, hub: Slot, newcomer: Slot, parent_count: u32) {
  @families.add(hub, Family { parent_count, first: newcomer, last: newcomer })
  @waiting.add(newcomer)
  @size += parent_count
}

pub inline fn Deferred.join_family(edit self, hub: Slot, newcomer: Slot) {
  edit family = @families.at(hub)
  if Int(family.last) + 1 != newcomer { family.start_run(newcomer) }
  family.last = newcomer
  @waiting.add(newcomer)
  @size += family.parent_count
}

fn Family.start_run(edit self, first: Slot) {
  var earlier = @earlier.take() else Box.of(List<Slot>())
  @each_newcomer(slot => earlier.value.push(slot))
  @earlier = earlier
  @first = first
}

// The caller has to write the family's rows.
pub fn Deferred.remove_family(edit self, hub: Slot) -> Family {
  family = @families.remove(hub)
  family.each_newcomer(slot => {
    @waiting.remove(slot)
    @written.add(slot)
    @size -= family.parent_count
  })

  family
}

// Frees the families whose hubs are dead.
pub fn Deferred.free_families(edit self, dead_slots: SparseSlots) {
  for hub in @families.keys_among(dead_slots) {
    family = @families.at(hub)
    family.each_newcomer(slot => {
      @waiting.remove(slot)
      @size -= family.parent_count
    })
  }

  @families.remove_all(dead_slots)
}

// Lists the hubs of the families that have one of these newcomers.
pub fn Deferred.hubs_with(self, slots: SparseSlots) -> List<Slot> {
  var hubs = List<Slot>()
  if not @waiting.has_any(slots.slots) { return hubs }
  for hub in @families.keys() {
    var has_one = false
    @families.at(hub).each_newcomer(slot => { has_one = has_one or slots.has(slot) })
    if has_one { hubs.push(hub) }
  }

  hubs
}

// The slots may go to new objects.
pub fn Deferred.forget(edit self, dead_slots: SparseSlots) { @written.remove_all(dead_slots.slots) }
