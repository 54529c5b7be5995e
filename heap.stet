// The caller's objects, the links between them, and which of them the caller holds.
part proofs/heap

import bitset { BitSet }
import ./blocks { bit_of, block_of, block_size, has_slot, word_of, words_of }
import ./links { Links }
import ./terms { Slot }

// Tells one monitor from another. It's no wider than the room that an Object has to spare.
pub type Identity = u32

// Refers to an object without keeping it alive. Objects are numbered from 0 in the order that they
// were allocated. Slots are reused, but numbers never are.
pub type Object { pub readonly number: Size, pub readonly slot: Slot, owner: Identity }

Object is Equal

// Which slot an object got depends on when the collections were, so it's left out.
Object is Shown {
  fn text(self) -> Text { "#{@number}" }
}

pub type Misuse =
  | dead_object(Object)
  | not_held(Object)
  | not_linked(Object, Object)
  // Another monitor made these. They come ahead of any other reason to refuse a call.
  | foreign_object(Object)
  | foreign_event

Misuse is Shown {
  fn text(self) -> Text {
    match self {
      :dead_object(object) => "object {object} has been collected"
      :not_held(object) => "object {object} isn't held"
      :not_linked(from, to) => "object {from} has no link to {to}"
      :foreign_object(object) => "object {object} is another monitor's"
      :foreign_event => "the event is another monitor's"
    }
  }
}

// Objects that were allocated together usually have consecutive slots, so one offset turns each of
// a block's slots into its object's number. If none does, the block's numbers are listed.
type Block { alive: u64 = 0, offset: Offset = 0 }
type Offset = Int where listed <= it <= 1 << 56

const listed = -1

pub type ObjectHeap {
  pub readonly identity: Identity,
  // These two have an item for each block.
  blocks: List<Block> = [],
  numbers: List<Box<[Size; block_size]>?> = [],
  held: BitSet = BitSet.new(),
  // How many more times than once an object is held. The set has the map's keys, to save hashing.
  extra_holds: Map<Slot, Size> = Map(),
  held_again: BitSet = BitSet.new(),
  links: Links = Links.new(),
  // The slots of dead objects that can't be reused yet.
  named: BitSet = BitSet.new(),
  // No slot below this range is vacant. Those in it are, and they're in one block.
  next_slot: Size = 0,
  vacant_end: Size = 0,
  allocated_count: Size = 0,
  pub readonly alive_count: Size = 0,
} where next_slot <= vacant_end <= blocks.size * block_size <= 1 << 32
  // Only living objects are held or linked.
  claim every slot: Slot {
    if @held.has(slot) { is_set(@blocks, slot) }
  }
  claim every from: Slot, to: Slot {
    if @links.has(from, to) { is_set(@blocks, from) and is_set(@blocks, to) }
  }
  claim every slot: Slot { @held_again.has(slot) == @extra_holds.has(slot) }
  claim every slot, count in @extra_holds { count > 0 and @held.has(slot) }
  // The next slots are vacant, and have the next numbers.
  claim every slot in @next_slot..@vacant_end {
    not is_set(@blocks, slot)
      and not @named.has(slot)
      and number_at(@blocks, @numbers, slot) == @allocated_count + slot - @next_slot
  }
  claim every slot: Slot {
    if is_set(@blocks, slot) { number_at(@blocks, @numbers, slot) < @allocated_count }
  }
  claim @numbers.size == @blocks.size
  claim every at, block in @blocks { block.offset != listed or @numbers.get(at) is some(some(_)) }
  claim @alive_count == @blocks.sum(block => block.alive.count_ones())
  claim every slot: Slot {
    if @named.has(slot) { slot < @blocks.size * block_size }
  }
  claim every method { @identity == old @identity }

pub spec fn ObjectHeap.hold_count(self, slot: Slot) -> Int {
  Int(@held.has(slot)) + (@extra_holds.get(slot) else 0)
}

// Whether some path of links leads to the slot from one that's held.
pub spec fn ObjectHeap.can_reach(self, slot: Slot) -> Bool { @links.can_reach(@held, slot) }

// Whether all that has changed is that one slot's holds have, by this much.
pub spec fn ObjectHeap.is_after_hold(self, before: ObjectHeap, slot: Slot, change: Int) -> Bool {
  identical(@census(), before.census()) and identical(@links, before.links) and every other: Slot {
    @hold_count(other) == before.hold_count(other) + if other == slot { change } else { 0 }
  }
}

// Whether all that has changed is that one link's count has, by this much.
pub spec fn ObjectHeap.is_after_link(
  self,
  before: ObjectHeap,
  from: Slot,
  to: Slot,
  change: Int,
) -> Bool {
  identical(@census(), before.census())
    and identical(@held, before.held)
    and identical(@extra_holds, before.extra_holds)
    and @links.differs_from(before.links, from, to, change)
}

// Whether no hold has changed, and only the links from dead objects have gone.
pub spec fn ObjectHeap.keeps_references_of(self, before: ObjectHeap) -> Bool {
  every from: Slot, to: Slot {
    @hold_count(from) == before.hold_count(from)
      and @links.count(from, to)
        == if @is_occupied(from) { before.links.count(from, to) } else { 0 }
  }
}

pub spec fn ObjectHeap.has_link(self, from: Slot, to: Slot) -> Bool { @links.has(from, to) }

// Whether all that has changed is that this object is new, and is held once.
pub spec fn ObjectHeap.is_after_allocating(self, before: ObjectHeap, object: Object) -> Bool {
  @census().is_after_allocating(before.census(), object)
    and identical(@links, before.links)
    and every slot: Slot {
      @hold_count(slot) == before.hold_count(slot) + Int(slot == object.slot)
    }
}

pub fn ObjectHeap.new(identity: Identity) -> ObjectHeap { ObjectHeap { identity } }

// The new object is held once. It takes the lowest slot, so objects that are allocated together
// stay near each other.
pub inline fn ObjectHeap.allocate(edit self) -> Object {
  claim @is_after_allocating(old self, result)

  if @next_slot < @vacant_end { @take_next_slot() } else { @allocate_in_next_run() }
}

fn ObjectHeap.allocate_in_next_run(edit self) -> Object {
  claim @is_after_allocating(old self, result)

  @find_vacancies()
  @take_next_slot()
}

inline fn ObjectHeap.take_next_slot(edit self) -> Object {
  require @next_slot < @vacant_end
  claim @is_after_allocating(old self, result)

  object = Object { number: @allocated_count, slot: u32(@next_slot), owner: @identity }
  @blocks[block_of(object.slot)].alive |= bit_of(object.slot)
  @held.add(object.slot)
  @next_slot += 1
  @allocated_count += 1
  @alive_count += 1
  object
}

// Finds the next run of vacant slots, and gives them the next numbers.
fn ObjectHeap.find_vacancies(edit self) {
  claim @allocated_count == old @allocated_count and identical(@named, old @named)
  claim identical(@links, old @links)
    and identical(@held, old @held)
    and identical(@extra_holds, old @extra_holds)
  claim every slot: Slot { @is_occupied(slot) == (old self).is_occupied(slot) }
  claim every slot: Slot {
    if (old self).is_in_use(slot) { @number_of(slot) == (old self).number_of(slot) }
  }

  var at = @next_slot / block_size
  while at < @blocks.size and @taken_in(at) == u64.max_value() { at += 1 }
  if at == @blocks.size {
    if at * block_size > u32.max_value() { panic("all 2^32 slots are in use") }
    @blocks.push(Block {})
    @numbers.push(none)
  }

  taken = @taken_in(at)
  (from, to) = first_gap(taken)
  offset: Size = @allocated_count - (at * block_size + from)
  if taken == 0 {
    @blocks[at].offset = offset
    @numbers[at] = none
  } else if @blocks[at].offset != offset {
    if @blocks[at].offset != listed {
      @numbers[at] = list_numbers(at * block_size + replace(edit @blocks[at].offset, listed))
    }

    edit numbers = @numbers[at] else panic("a listed block has its numbers")
    number_run(edit numbers.value, from, to, @allocated_count)
  }

  (@next_slot, @vacant_end) = (at * block_size + from, at * block_size + to)
}

// Returns the range of the first run of bits that aren't set.
inline fn first_gap(word: u64) -> (Size, Size) {
  claim result.0 < result.1 <= block_size
  claim every at in 0..block_size {
    if result.0 <= at < result.1 { not has_bit(word, at) }
  }

  from = (~word).trailing_zeros()
  (from, min(from + (word >> from).trailing_zeros(), block_size))
}

fn ObjectHeap.taken_in(self, block: Size) -> u64 {
  claim every at in 0..block_size {
    has_bit(result, at)
      == (is_set(@blocks, block * block_size + at) or @named.has(block * block_size + at))
  }

  // Slots are only ever added to this set, so it has no empty blocks at its end.
  @blocks[block].alive | word_of(words_of(@named), block)
}

fn list_numbers(first: Size) -> Box<[Size; block_size]> {
  claim every at in 0..block_size { result.value[at] == first + at }

  var numbers = [Size(0); block_size]
  number_run(edit numbers, 0, block_size, first)
  Box.of(numbers)
}

fn number_run(edit numbers: [Size; block_size], from: Size, to: Size, first: Size) {
  claim every at, number in numbers {
    number == if from <= at < to { first + at - from } else { (old numbers)[at] }
  }

  for at in from..to { numbers[at] = first + at - from }
}

inline fn ObjectHeap.number_in(self, block: Block, slot: Slot) -> Int {
  if block.offset == listed { @listed_number(slot) } else { block.offset + slot }
}

fn ObjectHeap.listed_number(self, slot: Slot) -> Int {
  numbers = @numbers[block_of(slot)] else panic("a listed block has its numbers")
  numbers.value[slot % block_size]
}

pub inline fn ObjectHeap.owns(self, object: Object) -> Bool { object.owner == @identity }

pub inline fn ObjectHeap.is_alive(self, object: Object) -> Bool {
  claim never panics
  claim result
    == (@owns(object) and @is_occupied(object.slot) and @number_of(object.slot) == object.number)

  if not @owns(object) { return false }
  block = @blocks.get(block_of(object.slot)) else return false
  (block.alive & bit_of(object.slot)) != 0 and @number_in(block, object.slot) == object.number
}

pub inline fn ObjectHeap.check_owner(self, object: Object) fails Misuse {
  if not @owns(object) { fail :foreign_object(object) }
}

pub inline fn ObjectHeap.check_alive(self, object: Object) fails Misuse {
  @check_owner(object)
  if not @is_alive(object) { fail :dead_object(object) }
}

inline fn ObjectHeap.check_both_alive(self, from: Object, to: Object) fails Misuse {
  @check_owner(from)
  @check_owner(to)
  @check_alive(from)
  @check_alive(to)
}

// The slot has to be in use, though its object may be dead.
pub fn ObjectHeap.object_at(self, slot: Slot) -> Object {
  claim @owns(result) and result.slot == slot and result.number == @number_of(slot)

  Object { number: @number_in(@blocks[block_of(slot)], slot), slot, owner: @identity }
}

pub fn ObjectHeap.hold(edit self, object: Object) fails Misuse {
  claim succeeds == (old self).is_alive(object)
  claim if fails { identical(self, old self) } else { @is_after_hold(old self, object.slot, 1) }

  @check_alive(object)
  if not @held.add(object.slot) {
    @held_again.add(object.slot)
    @extra_holds.get_or_insert(object.slot, 0) += 1
  }
}

pub inline fn ObjectHeap.release(edit self, object: Object) fails Misuse {
  claim succeeds == ((old self).is_alive(object) and (old self).hold_count(object.slot) > 0)
  claim if fails { identical(self, old self) } else { @is_after_hold(old self, object.slot, -1) }

  @check_alive(object)
  if @held_again.has(object.slot) { return @release_extra(object.slot) }
  if not @held.has(object.slot) { fail :not_held(object) }
  @held.remove(object.slot)
}

fn ObjectHeap.release_extra(edit self, slot: Slot) {
  claim @is_after_hold(old self, slot, -1)

  edit count = @extra_holds[slot]
  count -= 1
  if count == 0 {
    _ = @extra_holds.swap_remove(slot)
    @held_again.remove(slot)
  }
}

pub inline fn ObjectHeap.link(edit self, from: Object, to: Object) fails Misuse {
  claim succeeds == ((old self).is_alive(from) and (old self).is_alive(to))
  claim if fails {
    identical(self, old self)
  } else {
    @is_after_link(old self, from.slot, to.slot, 1)
  }

  @check_both_alive(from, to)
  @links.add(from.slot, to.slot)
}

pub fn ObjectHeap.unlink(edit self, from: Object, to: Object) fails Misuse {
  claim succeeds
    == ((old self).is_alive(from)
      and (old self).is_alive(to)
      and (old self).has_link(from.slot, to.slot))
  claim if fails {
    identical(self, old self)
  } else {
    @is_after_link(old self, from.slot, to.slot, -1)
  }

  @check_both_alive(from, to)
  if not @links.remove(from.slot, to.slot) { fail :not_linked(from, to) }
}

// Ends the life of each object that can't be reached. Returns the slots of those, and of the
// objects that died earlier but were still named. Call `recycle` next.
pub fn ObjectHeap.sweep(edit self) -> BitSet {
  claim every from: Slot, to: Slot {
    @links.count(from, to) == if @is_occupied(from) { (old @links).count(from, to) } else { 0 }
  }

  claim every slot: Slot {
    if @is_occupied(slot) { (old self).is_occupied(slot) }
  }

  claim every slot: Slot {
    @is_occupied(slot) == (old self).can_reach(slot)
      and @number_of(slot) == (old self).number_of(slot)
      and @hold_count(slot) == (old self).hold_count(slot)
      and result.has(slot)
        == ((old self).is_named(slot) or (old self).is_occupied(slot) and not @is_occupied(slot))
  }

  reached = @links.trace(@held, @blocks.size)
  (reached_words, named_words) = (words_of(reached), words_of(@named))
  var dead = List.filled(@blocks.size, u64(0)), died_count = 0
  for at in 0..@blocks.size {
    invariant every slot: Slot {
      is_set(@blocks, slot)
        == if slot / block_size < at { reached.has(slot) } else { is_set(old @blocks, slot) }
    }

    invariant every slot: Slot {
      has_slot(dead, slot)
        == (slot / block_size < at
          and (@named.has(slot) or is_set(old @blocks, slot) and not reached.has(slot)))
    }

    invariant @alive_count - died_count == @blocks.sum(block => block.alive.count_ones())

    edit block = @blocks[at]
    died = block.alive & ~word_of(reached_words, at)
    block.alive ^= died
    died_count += died.count_ones()
    dead[at] = died | word_of(named_words, at)
  }

  @alive_count -= died_count

  // Every rule reads this set, and would otherwise pass over the empty blocks at its end.
  BitSet.of_words(dead[..(dead.find_last_where(word => word != 0) else -1) + 1])
}

// Offers the slots of dead objects for reuse, apart from those that something still names.
pub fn ObjectHeap.recycle(edit self, take named: BitSet) {
  proved require every slot: Slot {
    if named.has(slot) { @is_known(slot) }
  }

  claim identical(@named, named)

  @named = named
  (@next_slot, @vacant_end) = (0, 0)
}
