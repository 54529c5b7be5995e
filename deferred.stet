// The watchers whose rows haven't been written yet.
//
// Issuing a duty to a roster splits a watcher off from each of the roster's own, and usually
// nothing happens to those before they're freed. So only the duty is noted, under the roster. While
// the parents stay as they are, that gives each child's objects and state. The rows are written
// when an event or a death might tell the children apart, or change their parents. A collection
// that frees all of the children never writes them.
import bitset { BitSet }
import ./blocks { SparseSlots }
import ./slot_map { SlotMap }
import ./terms { Slot }

// The *hub* is the object that a family's parents have in common, and the *newcomers* are those
// that their children add.
pub type Deferred {
  families: SlotMap<Family> = SlotMap.new(),
  // The newcomers that came before a family's latest run, by hub. Most families have none.
  earlier: Map<Slot, List<Slot>> = Map(),
  // The number of watchers.
  pub readonly size: Size = 0,
  // The newcomers that are in a family, and those that have been given a row or a mark.
  waiting: BitSet = BitSet.new(),
  pub readonly written: BitSet = BitSet.new(),
  // Whether a family has been started since a sweep last left none.
  pub readonly may_have_families: Bool = false,
  // Each waiting newcomer's hub, by slot. Newcomers tend to die with their hubs, so this is only
  // kept from the first time that one doesn't.
  hubs: List<Slot>? = none,
}
  claim every hub: Slot {
    @earlier.get(hub) is none or @families.lookup(hub) is not none
  }
  claim every hub: Slot, slot: Slot {
    if @has_child(hub, slot) and @hubs is some(hubs) { hubs.get(slot) == hub }
  }
  claim every hub: Slot, slot: Slot {
    if @has_child(hub, slot) { @waiting.has(slot) and @may_have_families }
  }
  // A newcomer is in only one family.
  claim every a: Slot, b: Slot, slot: Slot {
    if @has_child(a, slot) and @has_child(b, slot) { a == b }
  }

// There's a watcher for each parent with each newcomer. The latest newcomers are a run of
// consecutive slots.
type Family { parent_count: u32, first: Slot, last: Slot }
  claim @first <= @last

spec fn is_listed(earlier: Map<Slot, List<Slot>>, hub: Slot, newcomer: Slot) -> Bool {
  earlier.get(hub) is some(newcomers) and newcomers.has(newcomer)
}

// Whether the hub's family has this newcomer.
pub spec fn Deferred.has_child(self, hub: Slot, newcomer: Slot) -> Bool {
  @families.lookup(hub) is some(family) and family.first <= newcomer <= family.last
    or is_listed(@earlier, hub, newcomer)
}

pub spec fn Deferred.has_children_of(self, other: Deferred) -> Bool {
  every hub: Slot, slot: Slot { @has_child(hub, slot) == other.has_child(hub, slot) }
}

// Whether the only change is that the hub's family has this newcomer too.
pub spec fn Deferred.is_after_joining(self, before: Deferred, hub: Slot, newcomer: Slot) -> Bool {
  identical(@written, before.written) and every other: Slot, slot: Slot {
    @has_child(other, slot) == (before.has_child(other, slot) or other == hub and slot == newcomer)
  }
}

// Adds the newcomers of the hub's family to the list.
fn Deferred.list_into(self, hub: Slot, edit slots: List<Slot>) {
  require @families.has(hub)
  claim every slot: Slot {
    slots.has(slot) == ((old slots).has(slot) or @has_child(hub, slot))
  }

  if @earlier.get(hub) is some(earlier) { slots.extend(earlier) }
  family = @families.at(hub)
  add_run(edit slots, family.first, family.last)
}

inline fn add_run(edit slots: List<Slot>, first: Slot, last: Slot) {
  claim every slot: Slot {
    slots.has(slot) == ((old slots).has(slot) or first <= slot <= last)
  }

  for next in Int(first)..Int(last) + 1 { slots.push(u32(next)) }
}

pub fn Deferred.new() -> Deferred {
  claim every hub: Slot, slot: Slot { not result.has_child(hub, slot) }

  Deferred {}
}

pub inline fn Deferred.has_family(self, hub: Slot) -> Bool {
  claim result or every slot: Slot { not @has_child(hub, slot) }

  @families.has(hub)
}

// Only an object that's new to its role can be deferred, since none of its children can exist yet.
pub inline fn Deferred.is_new(self, slot: Slot) -> Bool {
  claim if result {
    not @written.has(slot) and every hub: Slot { not @has_child(hub, slot) }
  }

  not @waiting.has(slot) and not @written.has(slot)
}

pub inline fn Deferred.note_written(edit self, newcomer: Slot) {
  claim @has_children_of(old self)
  claim every slot: Slot {
    @written.has(slot) == ((old @written).has(slot) or slot == newcomer)
  }

  @written.add(newcomer)
}

pub fn Deferred.note_all_written(edit self, newcomers: [Slot]) {
  claim @has_children_of(old self)
  claim every slot: Slot {
    @written.has(slot) == ((old @written).has(slot) or newcomers.has(slot))
  }

  for newcomer in newcomers { @written.add(newcomer) }
}

pub inline fn Deferred.start_family(edit self, hub: Slot, newcomer: Slot, parent_count: u32) {
  proved require every other: Slot { not @has_child(other, newcomer) }
  claim @is_after_joining(old self, hub, newcomer)

  @families.add(hub, Family { parent_count, first: newcomer, last: newcomer })
  @waiting.add(newcomer)
  if edit @hubs is some(hubs) { note_hub(edit hubs, newcomer, hub) }
  @size += parent_count
  @may_have_families = true
}

pub inline fn Deferred.join_family(edit self, hub: Slot, newcomer: Slot) {
  require @has_family(hub)
  proved require every other: Slot { not @has_child(other, newcomer) }
  claim @is_after_joining(old self, hub, newcomer)

  edit family = @families.at(hub)
  prove @has_child(hub, family.first)
  if Int(family.last) + 1 == newcomer {
    family.last = newcomer
  } else {
    end_run(edit @earlier, hub, family.first, family.last)
    (family.first, family.last) = (newcomer, newcomer)
  }

  @waiting.add(newcomer)
  @size += family.parent_count
  if edit @hubs is some(hubs) { note_hub(edit hubs, newcomer, hub) }
}

fn note_hub(edit hubs: List<Slot>, newcomer: Slot, hub: Slot) {
  claim hubs.get(newcomer) == hub
  claim every slot, known in old hubs { slot == newcomer or hubs.get(slot) == known }

  hubs.grow_to(Int(newcomer) + 1, 0)
  hubs[newcomer] = hub
}

fn end_run(edit earlier: Map<Slot, List<Slot>>, hub: Slot, first: Slot, last: Slot) {
  claim every other: Slot {
    other == hub or identical(earlier.get(other), (old earlier).get(other))
  }

  claim every slot: Slot {
    is_listed(earlier, hub, slot) == (is_listed(old earlier, hub, slot) or first <= slot <= last)
  }

  add_run(edit earlier.get_or_insert(hub, []), first, last)
}

pub fn Deferred.newcomers_of(self, hub: Slot) -> List<Slot> {
  claim every slot: Slot { result.has(slot) == @has_child(hub, slot) }

  var newcomers = List<Slot>()
  @list_into(hub, edit newcomers)
  newcomers
}

// Returns the family's newcomers.
pub fn Deferred.remove_family(edit self, hub: Slot) -> List<Slot> {
  claim every slot: Slot { result.has(slot) == (old self).has_child(hub, slot) }
  claim identical(@written, old @written)
  claim every other: Slot, slot: Slot {
    @has_child(other, slot) == (other != hub and (old self).has_child(other, slot))
  }

  var newcomers = List<Slot>()
  @size -= disband(hub, @families.remove(hub), edit @earlier, edit @waiting, edit newcomers)
  newcomers
}

// This is quicker than removing each of their families in turn.
pub fn Deferred.remove_families(edit self, hubs: SparseSlots) {
  claim identical(@written, old @written)
  claim every hub: Slot, slot: Slot {
    @has_child(hub, slot) == ((old self).has_child(hub, slot) and not hubs.has(hub))
  }

  var newcomers = List<Slot>()
  listed = @families.keys_among(hubs)
  for at, next in listed {
    invariant every hub: Slot {
      identical(
        @earlier.get(hub),
        if listed[..at].has(hub) { none } else { (old @earlier).get(hub) },
      )
    }

    invariant every hub: Slot, slot: Slot {
      if (old self).has_child(hub, slot) and not hubs.has(hub) { @waiting.has(slot) }
    }

    @size -= disband(next, @families.at(next), edit @earlier, edit @waiting, edit newcomers)
  }

  @families.remove_all(hubs)
  @may_have_families = not @waiting.is_empty()
}

// Replaces the list with the family's newcomers, which stop waiting. Returns its number of
// watchers.
inline fn disband(
  hub: Slot,
  family: Family,
  edit earlier: Map<Slot, List<Slot>>,
  edit waiting: BitSet,
  edit newcomers: List<Slot>,
) -> Size {
  claim every other: Slot {
    identical(earlier.get(other), if other == hub { none } else { (old earlier).get(other) })
  }

  claim every slot: Slot {
    newcomers.has(slot)
        == (is_listed(old earlier, hub, slot) or family.first <= slot <= family.last)
      and waiting.has(slot) == ((old waiting).has(slot) and not newcomers.has(slot))
  }

  newcomers.clear()
  if earlier.swap_remove(hub) is some(listed) { newcomers.extend(listed) }
  add_run(edit newcomers, family.first, family.last)
  for at, newcomer in newcomers {
    invariant every slot: Slot {
      waiting.has(slot) == ((old waiting).has(slot) and not newcomers[..at].has(slot))
    }

    waiting.remove(newcomer)
  }

  newcomers.size * family.parent_count
}

// Lists the hub of each of these slots that's a newcomer. It may build the index of hubs.
pub fn Deferred.hubs_with(edit self, slots: SparseSlots) -> List<Slot> {
  claim @has_children_of(old self) and identical(@written, old @written)
  claim every hub: Slot, slot: Slot {
    if @has_child(hub, slot) and slots.has(slot) { result.has(hub) }
  }

  if not @waiting.has_any(slots.slots) { return [] }
  if @hubs is none { @hubs = @index_hubs() }
  hubs = @hubs else panic("the index has been built")
  var newcomers = copy slots.slots
  newcomers.retain_all(@waiting)
  blocks.list_of(newcomers).map(newcomer => hubs[newcomer])
}

fn Deferred.index_hubs(self) -> List<Slot> {
  claim every hub: Slot, slot: Slot {
    if @has_child(hub, slot) { result.get(slot) == hub }
  }

  var hubs = List<Slot>(), newcomers = List<Slot>()
  all = @families.keys()
  for at, next in all {
    invariant every hub: Slot, slot: Slot {
      if all[..at].has(hub) and @has_child(hub, slot) { hubs.get(slot) == hub }
    }

    newcomers.clear()
    @list_into(next, edit newcomers)
    for done, newcomer in newcomers {
      invariant every hub: Slot, slot: Slot {
        if all[..at].has(hub) and @has_child(hub, slot) { hubs.get(slot) == hub }
      }

      invariant every slot in newcomers[..done] { hubs.get(slot) == next }

      note_hub(edit hubs, newcomer, next)
    }
  }

  hubs
}

// The slots may go to new objects.
pub fn Deferred.forget(edit self, slots: BitSet) {
  claim @has_children_of(old self)
  claim every slot: Slot {
    @written.has(slot) == ((old @written).has(slot) and not slots.has(slot))
  }

  @written.remove_all(slots)
}
