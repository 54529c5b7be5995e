// Slots are grouped in blocks of 64, so that one word has a bit for each slot in a block.
import bitset { BitSet }
import ./tracing { Slot }

pub const block_size = 64

pub inline fn block_of(slot: Slot) -> Size { Int(slot) / block_size }

pub inline fn bit_of(slot: Slot) -> u64 { u64(1) << (slot % block_size) }

// Returns the bits of the block's slots that are in the set.
pub inline fn word_of(slots: BitSet, block: Size) -> u64 { slots.key().get(block) else 0 }

// Counts the word's slots that come before this one.
pub inline fn rank_in(word: u64, slot: Slot) -> Size { (word & (bit_of(slot) - 1)).count_ones() }

pub inline fn each_slot(block: Size, word: u64, visit: fn(Slot)) {
  var left = word
  while left != 0 {
    visit(u32(block * block_size + left.trailing_zeros()))
    left &= left - 1
  }
}

// A set of slots that also lists the blocks which have any, so that a pass over it skips the rest.
pub type SparseSlots { pub readonly slots: BitSet, blocks: List<u32> }

pub fn SparseSlots.new(take slots: BitSet) -> SparseSlots {
  var blocks = List<u32>()
  for block, word in slots.key() {
    if word != 0 { blocks.push(u32(block)) }
  }

  SparseSlots { slots, blocks }
}

pub inline fn SparseSlots.has(self, slot: Slot) -> Bool { @slots.has(slot) }

pub fn SparseSlots.remove(edit self, slot: Slot) -> ignorable Bool { @slots.remove(slot) }

pub inline fn SparseSlots.each_word(self, visit: fn(Size, u64)) {
  for block in @blocks { visit(block, word_of(@slots, block)) }
}
