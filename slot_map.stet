// A map from slots that needs no hashing, and takes little room for the slots that it lacks.
import ./blocks { SparseSlots, add_slots, bit_of, block_of, each_slot, rank_in, word_of }
import ./tracing { Slot }

// For each block, a word says which slots are keys, and a list has their values in order. The
// words are kept apart, so that a search for a missing key reads very little memory.
pub type SlotMap<Value: Owned> { words: List<u64> = [], values: List<List<Value>> = [] }

pub fn SlotMap.new() -> SlotMap<Value> { SlotMap {} }

pub inline fn SlotMap.has(self, slot: Slot) -> Bool {
  @words.get(block_of(slot)) is some(word) and (word & bit_of(slot)) != 0
}

pub inline fn SlotMap.get(self, slot: Slot) -> edit Value? {
  if @has(slot) { @at(slot) } else { none }
}

// The slot has to be a key.
pub inline fn SlotMap.at(self, slot: Slot) -> edit Value {
  @values[block_of(slot)][rank_in(@words[block_of(slot)], slot)]
}

// The slot mustn't be a key already.
pub inline fn SlotMap.add(edit self, slot: Slot, take value: Value) {
  block = block_of(slot)
  if block >= @words.size { @reach(block) }
  word = @words[block]
  @words[block] = word | bit_of(slot)
  if word < bit_of(slot) {
    @values[block].push(value)
  } else {
    @values[block].insert(rank_in(word, slot), value)
  }
}

fn SlotMap.reach(edit self, block: Size) {
  while @words.size <= block {
    @words.push(0)
    @values.push([])
  }
}

// The slot has to be a key.
pub fn SlotMap.remove(edit self, slot: Slot) -> ignorable Value {
  edit word = @words[block_of(slot)]
  word ^= bit_of(slot)
  @values[block_of(slot)].remove(rank_in(word, slot))
}

pub inline fn SlotMap.each(self, visit: fn(Slot, Value)) {
  for block, word in @words {
    each_slot(block, word, slot => visit(slot, @values[block][rank_in(word, slot)]))
  }
}

// Lists the keys that are in the set.
pub fn SlotMap.keys_among(self, slots: SparseSlots) -> List<Slot> {
  claim every slot: Slot { result.has(slot) == (@has(slot) and slots.has(slot)) }

  var keys = List<Slot>()
  for at, block in slots.blocks {
    invariant every slot: Slot {
      keys.has(slot)
        == (@has(slot) and slots.has(slot) and slots.blocks[..at].has(u32(block_of(slot))))
    }

    word = @words.get(block) else continue
    add_slots(edit keys, block, word & word_of(slots.slots, block))
  }

  keys
}

pub fn SlotMap.remove_all(edit self, slots: SparseSlots) {
  slots.each_word((block, unwanted) => {
    word = @words.get(block) else return
    if (word & unwanted) == 0 { return }
    edit values = @values[block]
    var kept = 0
    each_slot(block, word & ~unwanted, slot => {
      values.swap(kept, rank_in(word, slot))
      kept += 1
    })

    if kept == 0 { values = [] } else { values.truncate(kept) }
    @words[block] = word & ~unwanted
  })
}
