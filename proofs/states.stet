// Writing one code in a word leaves the others alone, which is shown a bit at a time.
part of states

proof fn write_bit(word: u64, width: Int, mask: u64, at: Size, code: u64, k: Int) {
  require 1 <= width <= 32, mask == (1 << width) - 1, at < 64, 0 <= k < 64, code <= mask
  claim has_bit(with_code(word, mask, at, code), k)
    == if at <= k < at + width { has_bit(code, k - at) } else { has_bit(word, k) }
  claim if has_bit(code, k) { k < width }
}

proof fn codes_are_apart(word: u64, width: Int, mask: u64, at: Size, code: u64, other: Size) {
  require 1 <= width <= 32, mask == (1 << width) - 1, code <= mask
  require at + width <= 64, other + width <= 64, other == at or (other - at).abs() >= width
  claim (with_code(word, mask, at, code) >> other) & mask
    == if other == at { code } else { (word >> other) & mask }

  (found, wanted) = (
    (with_code(word, mask, at, code) >> other) & mask,
    if other == at { code } else { (word >> other) & mask },
  )
  prove every k in 0..64 { has_bit(found, k) == has_bit(wanted, k) } by {
    write_bit(word, width, mask, at, code, k)
    if k < width { write_bit(word, width, mask, at, code, other + k) }
  }
}
