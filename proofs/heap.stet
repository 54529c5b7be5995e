// How the heap's blocks are read in its claims.
part of heap

spec fn is_set(blocks: [Block], slot: Int) -> Bool {
  slot >= 0
    and blocks.get(slot / block_size) is some(block)
    and has_bit(block.alive, slot % block_size)
}

spec fn number_at(blocks: [Block], numbers: [Box<[Size; block_size]>?], slot: Int) -> Int {
  if slot < 0 { return -1 }
  block = blocks.get(slot / block_size) else return -1
  if block.offset != listed { return block.offset + slot }
  if numbers.get(slot / block_size) is some(some(list)) {
    list.value[slot % block_size]
  } else {
    -1
  }
}

// Whether the slot has a living object, or a dead one that's still named.
pub spec fn ObjectHeap.is_in_use(self, slot: Slot) -> Bool { @is_occupied(slot) or @is_named(slot) }

pub spec fn ObjectHeap.is_occupied(self, slot: Slot) -> Bool { is_set(@blocks, slot) }

pub spec fn ObjectHeap.is_named(self, slot: Slot) -> Bool { @named.has(slot) }

pub spec fn ObjectHeap.number_of(self, slot: Slot) -> Int { number_at(@blocks, @numbers, slot) }

pub spec fn ObjectHeap.is_known(self, slot: Slot) -> Bool { slot < @blocks.size * block_size }

// Which object has each slot. It leaves out the holds and the links.
pub spec type Census {
  identity: Identity,
  blocks: List<Block>,
  numbers: List<Box<[Size; block_size]>?>,
  pub named: BitSet,
  pub next_number: Int,
}

pub spec fn ObjectHeap.census(self) -> Census {
  Census {
    identity: @identity,
    blocks: @blocks,
    numbers: @numbers,
    named: @named,
    next_number: @allocated_count,
  }
}

pub spec fn Census.is_occupied(self, slot: Slot) -> Bool { is_set(@blocks, slot) }

pub spec fn Census.number_of(self, slot: Slot) -> Int { number_at(@blocks, @numbers, slot) }

// Whether the slot has a living object, or a dead one that's still named.
pub spec fn Census.is_in_use(self, slot: Slot) -> Bool { @is_occupied(slot) or @named.has(slot) }

// Whether the object is the one that its slot is numbered for.
pub spec fn Census.is_latest(self, object: Object) -> Bool {
  object.owner == @identity and @number_of(object.slot) == object.number
}

pub spec fn Census.is_alive(self, object: Object) -> Bool {
  @is_occupied(object.slot) and @is_latest(object)
}

pub spec fn Census.is_sound(self) -> Bool {
  every slot: Slot {
    not (@is_occupied(slot) and @named.has(slot))
      and if @is_in_use(slot) { @number_of(slot) < @next_number }
  }
}

// Whether the object has the next number and a slot that wasn't in use, and nothing else is new.
pub spec fn Census.is_after_allocating(self, before: Census, object: Object) -> Bool {
  @identity == before.identity
    and object.number == before.next_number
    and @next_number == object.number + 1
    and not before.is_in_use(object.slot)
    and @is_latest(object)
    and identical(@named, before.named)
    and every slot: Slot {
      @is_occupied(slot) == (before.is_occupied(slot) or slot == object.slot)
        and if before.is_in_use(slot) { @number_of(slot) == before.number_of(slot) }
    }
}

// Whether `dead` has the slots in use whose objects aren't alive now, and only those are named.
pub spec fn Census.is_after_collecting(self, before: Census, dead: BitSet) -> Bool {
  @identity == before.identity and @next_number == before.next_number and every slot: Slot {
    dead.has(slot) == (before.is_in_use(slot) and not @is_occupied(slot))
      and @number_of(slot) == before.number_of(slot)
      and (before.is_occupied(slot) or not @is_occupied(slot))
      and (dead.has(slot) or not @named.has(slot))
  }
}
