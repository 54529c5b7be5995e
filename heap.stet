// The caller's objects, the links between them, and which of them the caller holds.
import bitset { BitSet }
import ./blocks { bit_of, block_of, block_size, word_of }
import ./links { Links }
import ./tracing { Slot }

// Refers to an object without keeping it alive. Objects are numbered from 0 in the order that they
// were allocated. Slots are reused, but numbers never are.
pub type Object { pub readonly number: Size, pub readonly slot: Slot }

Object is Equal

// Which slot an object got depends on when the collections were, so it's left out.
Object is Shown {
  fn text(self) -> Text { "#{@number}" }
}

pub type Misuse = dead_object(Object) | not_held(Object) | not_linked(Object, Object)

Misuse is Shown {
  fn text(self) -> Text {
    match self {
      :dead_object(object) => "object {object} has been collected"
      :not_held(object) => "object {object} isn't held"
      :not_linked(from, to) => "object {from} has no link to {to}"
    }
  }
}

// Objects that were allocated together usually have consecutive slots, so one offset turns each of
// a block's slots into its object's number. If none does, the block's numbers are listed.
type Block { alive: u64 = 0, offset: Offset = 0 }
type Offset = Int where listed <= it <= 1 << 56

const listed = -1

pub type ObjectHeap {
  // These two have an item for each block.
  blocks: List<Block> = [],
  numbers: List<Box<[Size; block_size]>?> = [],
  held: BitSet = BitSet.new(),
  // How many more times than once an object is held. The set has the map's keys, to save hashing.
  extra_holds: Map<Slot, Size> = Map(),
  held_again: BitSet = BitSet.new(),
  links: Links = Links.new(),
  // The slots of dead objects that can't be reused yet.
  named: BitSet = BitSet.new(),
  // No slot below this range is vacant. Those in it are, and they're in one block.
  next_slot: Size = 0,
  vacant_end: Size = 0,
  allocated_count: Size = 0,
  pub readonly alive_count: Size = 0,
} where next_slot <= vacant_end <= blocks.size * block_size <= 1 << 32

pub fn ObjectHeap.new() -> ObjectHeap { ObjectHeap {} }

// The new object is held once. It takes the lowest slot, so objects that are allocated together
// stay near each other.
pub inline fn ObjectHeap.allocate(edit self) -> Object {
  if @next_slot < @vacant_end { @take_next_slot() } else { @allocate_in_next_run() }
}

fn ObjectHeap.allocate_in_next_run(edit self) -> Object {
  @find_vacancies()
  @take_next_slot()
}

inline fn ObjectHeap.take_next_slot(edit self) -> Object {
  require @next_slot < @vacant_end

  object = Object { number: @allocated_count, slot: u32(@next_slot) }
  @blocks[block_of(object.slot)].alive |= bit_of(object.slot)
  @held.add(object.slot)
  @next_slot += 1
  @allocated_count += 1
  @alive_count += 1
  object
}

// Finds the next run of vacant slots, and gives them the next numbers.
fn ObjectHeap.find_vacancies(edit self) {
  var at = @next_slot / block_size
  while at < @blocks.size and @taken_in(at) == u64.max_value() { at += 1 }
  if at == @blocks.size {
    if at * block_size > u32.max_value() { panic("all 2^32 slots are in use") }
    @blocks.push(Block {})
    @numbers.push(none)
  }

  taken = @taken_in(at)
  (start, skipped) = (at * block_size, (~taken).trailing_zeros())
  @next_slot = start + skipped
  @vacant_end = start + min(skipped + (taken >> skipped).trailing_zeros(), block_size)
  offset = @allocated_count - @next_slot
  if taken == 0 {
    @blocks[at].offset = offset
    @numbers[at] = none
  } else if @blocks[at].offset != offset {
    edit numbers = @list_numbers(at)
    for slot in @next_slot..@vacant_end { numbers[slot - start] = slot + offset }
  }
}

fn ObjectHeap.taken_in(self, block: Size) -> u64 { @blocks[block].alive | word_of(@named, block) }

fn ObjectHeap.list_numbers(edit self, block: Size) -> edit [Size; block_size] {
  offset = replace(edit @blocks[block].offset, listed)
  if offset != listed {
    var numbers = [Size(0); block_size]
    for at in 0..block_size { numbers[at] = block * block_size + at + offset }
    @numbers[block] = Box.of(numbers)
  }

  edit numbers = @numbers[block] else panic("a listed block has its numbers")
  numbers.value
}

inline fn ObjectHeap.number_in(self, block: Block, slot: Slot) -> Int {
  if block.offset == listed { @listed_number(slot) } else { block.offset + slot }
}

fn ObjectHeap.listed_number(self, slot: Slot) -> Int {
  numbers = @numbers[block_of(slot)] else panic("a listed block has its numbers")
  numbers.value[slot % block_size]
}

pub inline fn ObjectHeap.is_alive(self, object: Object) -> Bool {
  block = @blocks.get(block_of(object.slot)) else return false
  (block.alive & bit_of(object.slot)) != 0 and @number_in(block, object.slot) == object.number
}

pub inline fn ObjectHeap.check_alive(self, object: Object) fails Misuse {
  if not @is_alive(object) { fail :dead_object(object) }
}

// The slot has to be in use, though its object may be dead.
pub fn ObjectHeap.object_at(self, slot: Slot) -> Object {
  Object { number: @number_in(@blocks[block_of(slot)], slot), slot }
}

pub fn ObjectHeap.hold(edit self, object: Object) fails Misuse {
  @check_alive(object)
  if not @held.add(object.slot) {
    @held_again.add(object.slot)
    @extra_holds.get_or_insert(object.slot, 0) += 1
  }
}

pub inline fn ObjectHeap.release(edit self, object: Object) fails Misuse {
  @check_alive(object)
  if @held_again.has(object.slot) { return @release_extra(object.slot) }
  if not @held.remove(object.slot) { fail :not_held(object) }
}

fn ObjectHeap.release_extra(edit self, slot: Slot) {
  edit count = @extra_holds[slot]
  count -= 1
  if count == 0 {
    _ = @extra_holds.swap_remove(slot)
    @held_again.remove(slot)
  }
}

pub inline fn ObjectHeap.link(edit self, from: Object, to: Object) fails Misuse {
  @check_alive(from)
  @check_alive(to)
  @links.add(from.slot, to.slot)
}

pub fn ObjectHeap.unlink(edit self, from: Object, to: Object) fails Misuse {
  @check_alive(from)
  @check_alive(to)
  if not @links.remove(from.slot, to.slot) { fail :not_linked(from, to) }
}

// Ends the life of each object that can't be reached. Returns the slots of those, and of the
// objects that died earlier but were still named. Call `recycle` next.
pub fn ObjectHeap.sweep(edit self) -> BitSet {
  reached = @links.trace(@held, @blocks.size)
  var dead = List.filled(@blocks.size, u64(0)), died_count = 0
  for at, edit block in @blocks {
    died = block.alive & ~word_of(reached, at)
    block.alive ^= died
    died_count += died.count_ones()
    dead[at] = died | word_of(@named, at)
  }

  @alive_count -= died_count
  BitSet.of_words(dead)
}

// Offers the slots of dead objects for reuse, apart from those that something still names.
pub fn ObjectHeap.recycle(edit self, take named: BitSet) {
  @named = named
  (@next_slot, @vacant_end) = (0, 0)
}
