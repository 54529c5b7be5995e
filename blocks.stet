// Slots are grouped in blocks of 64, so that one word has a bit for each slot in a block.
part proofs/blocks

import bitset { BitSet }
import ./terms { Slot }

pub const block_size = 64

pub inline fn block_of(slot: Slot) -> Size { Int(slot) / block_size }

pub inline fn bit_of(slot: Slot) -> u64 { u64(1) << (slot % block_size) }

// Returns a word for each block, up to the last that has a slot in the set. Finding that one reads
// all the empty blocks after it, so call this before a loop over the blocks, and never inside one.
pub inline fn words_of(slots: BitSet) -> [u64] {
  claim every slot: Int { has_slot(result, slot) == slots.has(slot) }

  slots.key()
}

pub inline fn word_of(words: [u64], block: Size) -> u64 {
  claim every at in 0..block_size {
    has_bit(result, at) == has_slot(words, block * block_size + at)
  }

  words.get(block) else 0
}

// Whether the slot's bit is set, given a word for each block.
pub spec fn has_slot(words: [u64], slot: Int) -> Bool {
  slot >= 0 and words.get(slot / block_size) is some(word) and has_bit(word, slot % block_size)
}

// Counts the word's slots that come before this one.
pub inline fn rank_in(word: u64, slot: Slot) -> Size {
  claim result == rank(word, slot % block_size) by { low_bits_give_rank(word, slot % block_size) }

  (word & (bit_of(slot) - 1)).count_ones()
}

pub spec fn rank(word: u64, end: Int) -> Int {
  opaque

  claim 0 <= result <= max(end, 0)

  if end <= 0 { 0 } else { rank(word, end - 1) + Int(has_bit(word, end - 1)) }
}

// The slots whose bits are set in a block's word, in order.
pub data SlotsIn { block: Size, word: u64 }

pub spec fn SlotsIn.has(self, slot: Int) -> Bool {
  slot >= 0 and slot / block_size == @block and has_bit(@word, slot % block_size)
}

pub SlotsIn is Iterator {
  inline fn next(edit self) -> Slot? {
    claim @block == old @block
    claim if result is some(slot) { (old self).has(slot) } else { old @word == 0 }
    claim if result is some(slot) {
      every at in 0..block_size {
        if has_bit(@word, at) { at > slot % block_size }
      }
    }

    claim every slot: Slot { @has(slot) == ((old self).has(slot) and result != slot) }

    if @word == 0 { return none }
    slot = u32(@block * block_size + @word.trailing_zeros())
    @word &= @word - 1
    slot
  }
}

pub inline fn add_slots(edit slots: List<Slot>, block: Size, word: u64) {
  spec added = SlotsIn { block, word }
  claim every slot: Slot {
    slots.has(slot) == ((old slots).has(slot) or added.has(slot))
  }

  for found in (SlotsIn { block, word }) {
    invariant every slot: Slot {
      (slots.has(slot) or _rest.has(slot)) == ((old slots).has(slot) or added.has(slot))
    }

    slots.push(found)
  }
}

// This is quicker than `list`, and takes half the room.
pub fn list_of(set: BitSet) -> List<u32> {
  claim every number: u32 { result.has(number) == set.has(number) }

  var numbers = List<u32>()
  for block, word in words_of(set) {
    invariant every number: u32 {
      numbers.has(number) == (set.has(number) and block_of(number) < block)
    }

    add_slots(edit numbers, block, word)
  }

  numbers
}

// A set of slots that also lists the blocks which have any, so that a pass over it skips the rest.
pub type SparseSlots { pub readonly slots: BitSet, pub readonly blocks: List<u32> }
  claim every slot: Slot {
    if @slots.has(slot) { @blocks.has(u32(block_of(slot))) }
  }

pub fn SparseSlots.new(take slots: BitSet) -> SparseSlots {
  claim identical(result.slots, slots)

  var blocks = List<u32>()
  for block, word in words_of(slots) {
    invariant every slot: Slot {
      if slots.has(slot) and block_of(slot) < block { blocks.has(u32(block_of(slot))) }
    }

    if word != 0 { blocks.push(u32(block)) }
  }

  SparseSlots { slots, blocks }
}

pub inline fn SparseSlots.has(self, slot: Slot) -> Bool { @slots.has(slot) }

pub fn SparseSlots.remove(edit self, slot: Slot) -> ignorable Bool { @slots.remove(slot) }
