// How a bit's rank, which is the number of bits below it, depends on its word.
part of blocks

proof fn low_bits_give_rank(word: u64, end: Int) {
  require 0 <= end < block_size
  claim (word & ((u64(1) << end) - 1)).count_ones() == rank(word, end)

  if end > 0 {
    low_bits_give_rank(word, end - 1)
    one_more_bit(word, end - 1)
  }
}

proof fn one_more_bit(word: u64, at: Int) {
  require 0 <= at < block_size - 1
  claim (word & ((u64(1) << (at + 1)) - 1)).count_ones()
    == (word & ((u64(1) << at) - 1)).count_ones() + Int(has_bit(word, at))
}

pub proof fn all_bits_give_rank(word: u64) { claim word.count_ones() == rank(word, block_size) }

pub proof fn ranks_ascend(word: u64, a: Int, b: Int) {
  about rank(word, a), rank(word, b)
  claim if a < b { rank(word, a) + Int(has_bit(word, a)) <= rank(word, b) }
}

pub proof fn rank_skips_gap(word: u64, from: Int, to: Int) {
  require from <= to, every at in from..to { not has_bit(word, at) }
  claim rank(word, from) == rank(word, to)
}

pub proof fn rank_with_bit(less: u64, more: u64, added: Int) {
  require not has_bit(less, added), 0 <= added < block_size
  require every at in 0..block_size { has_bit(more, at) == (has_bit(less, at) or at == added) }
  claim every end in 0..=block_size { rank(more, end) == rank(less, end) + Int(added < end) }
}
