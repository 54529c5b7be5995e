// A map from slots that needs no hashing, and takes little room for the slots that it lacks.
import ./blocks {
  SlotsIn, SparseSlots, add_slots, bit_of, block_of, block_size, rank, rank_in, word_of, words_of,
}
import ./terms { Slot }

// For each block, a word says which slots are keys, and a list has their values in order. The
// words are kept apart, so that a search for a missing key reads very little memory.
pub type SlotMap<Value: Owned> { words: List<u64> = [], values: List<List<Value>> = [] }
  claim @values.size == @words.size
  claim every block, word in @words { @values[block].size == rank(word, block_size) }

// This is what the other claims mean by the map's contents.
pub spec fn SlotMap.lookup(self, slot: Slot) -> Value? {
  (block, at) = (slot / block_size, slot % block_size)
  word = try @words.get(block)
  if has_bit(word, at) { @values[block][rank(word, at)] } else { none }
}

pub fn SlotMap.new() -> SlotMap<Value> {
  claim every slot: Slot { result.lookup(slot) is none }

  SlotMap {}
}

pub inline fn SlotMap.has(self, slot: Slot) -> Bool {
  claim result == (@lookup(slot) is not none)
  claim never panics

  @words.get(block_of(slot)) is some(word) and (word & bit_of(slot)) != 0
}

pub inline fn SlotMap.get(self, slot: Slot) -> edit Value? {
  if @has(slot) { @at(slot) } else { none }
}

// The slot has to be a key.
pub inline fn SlotMap.at(self, slot: Slot) -> edit Value {
  @values[block_of(slot)][rank_in(@words[block_of(slot)], slot)]
}

// The slot has to be a key.
pub inline fn SlotMap.set(edit self, slot: Slot, take value: Value) {
  require @has(slot)
  claim every other: Slot {
    identical(@lookup(other), if other == slot { some(value) } else { (old self).lookup(other) })
  }

  @at(slot) = value
}

// The slot mustn't be a key already.
pub inline fn SlotMap.add(edit self, slot: Slot, take value: Value) {
  require not @has(slot)
  claim every other: Slot {
    identical(@lookup(other), if other == slot { some(value) } else { (old self).lookup(other) })
  }

  block = block_of(slot)
  if block >= @words.size { @reach(block) }
  word = @words[block]
  @words[block] = word | bit_of(slot)
  proof blocks.rank_with_bit(word, @words[block], slot % block_size)
  if word < bit_of(slot) {
    proof blocks.rank_skips_gap(word, slot % block_size, block_size)
    @values[block].push(value)
  } else {
    @values[block].insert(rank_in(word, slot), value)
  }
}

fn SlotMap.reach(edit self, block: Size) {
  claim every slot: Slot { identical(@lookup(slot), (old self).lookup(slot)) }

  while @words.size <= block {
    @words.push(0)
    @values.push([])
  }
}

// The slot has to be a key.
pub fn SlotMap.remove(edit self, slot: Slot) -> ignorable Value {
  require @has(slot)
  claim identical(some(result), (old self).lookup(slot))
  claim every other: Slot {
    identical(@lookup(other), if other == slot { none } else { (old self).lookup(other) })
  }

  block = block_of(slot)
  word = @words[block]
  @words[block] = word ^ bit_of(slot)
  proof blocks.rank_with_bit(@words[block], word, slot % block_size)
  value = @values[block].remove(rank_in(word, slot))
  if @values[block].is_empty() { @values[block] = [] }
  value
}

pub fn SlotMap.keys(self) -> List<Slot> {
  claim every slot: Slot { result.has(slot) == (@lookup(slot) is not none) }

  var keys = List<Slot>()
  for block, word in @words { add_slots(edit keys, block, word) }

  keys
}

// Lists the keys that are in the set.
pub fn SlotMap.keys_among(self, slots: SparseSlots) -> List<Slot> {
  claim every slot: Slot {
    result.has(slot) == (@lookup(slot) is not none and slots.has(slot))
  }

  wanted = words_of(slots.slots)
  var keys = List<Slot>()
  for at, block in slots.blocks {
    invariant every slot: Slot {
      keys.has(slot)
        == (@lookup(slot) is not none
          and slots.has(slot)
          and slots.blocks[..at].has(u32(block_of(slot))))
    }

    word = @words.get(block) else continue
    add_slots(edit keys, block, word & word_of(wanted, block))
  }

  keys
}

pub fn SlotMap.remove_all(edit self, slots: SparseSlots) {
  claim every slot: Slot {
    identical(@lookup(slot), if slots.has(slot) { none } else { (old self).lookup(slot) })
  }

  unwanted = words_of(slots.slots)
  for at, block in slots.blocks {
    invariant every slot: Slot {
      is_removed = slots.has(slot) and slots.blocks[..at].has(u32(block_of(slot)))
      identical(@lookup(slot), if is_removed { none } else { (old self).lookup(slot) })
    }

    if block < @words.size { @remove_from(block, word_of(unwanted, block)) }
  }
}

inline fn SlotMap.remove_from(edit self, block: Size, unwanted: u64) {
  spec removed = SlotsIn { block, word: unwanted }
  claim every slot: Slot {
    identical(@lookup(slot), if removed.has(slot) { none } else { (old self).lookup(slot) })
  }

  word = @words[block]
  if (word & unwanted) == 0 { return }
  keep_values(edit @values[block], word, word & ~unwanted)
  @words[block] = word & ~unwanted
}

// There's a value for each of the word's bits, and only those for the kept bits stay.
fn keep_values<Value: Owned>(edit values: List<Value>, word: u64, kept: u64) {
  proved require values.size == rank(word, block_size)
  proved require every at in 0..block_size {
    if has_bit(kept, at) { has_bit(word, at) }
  }

  claim values.size == rank(kept, block_size)
  claim every at in 0..block_size {
    if has_bit(kept, at) {
      identical(values[rank(kept, at)], (old values)[rank(word, at)])
    }
  }

  var count = 0
  spec var from = 0
  for place in (SlotsIn { block: 0, word: kept }) {
    invariant 0 <= from <= block_size and count == rank(kept, from) <= rank(word, from)
    invariant every at: Slot { _rest.has(at) == (has_bit(kept, at) and at >= from) }
    invariant every at in rank(word, from)..values.size { identical(values[at], (old values)[at]) }
    invariant every at in 0..from {
      if has_bit(kept, at) {
        identical(values[rank(kept, at)], (old values)[rank(word, at)])
      }
    }

    proof blocks.rank_skips_gap(kept, from, place)
    values.swap(count, rank_in(word, place))
    count += 1
    spec from = place + 1
  }

  proof blocks.rank_skips_gap(kept, from, block_size)
  if count == 0 { values = [] } else { values.truncate(count) }
}
