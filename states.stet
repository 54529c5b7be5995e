// The state of each row's watcher, if it has one, in as few bits as the rule's states need.
part proofs/states

import ./rules { State }
import ./terms { Row }

// A code is a state plus one, or 0 for none. Its width is a power of two, so it's within one word.
pub type States { words: List<u64> = [], width: Width, mask: u64 }
  claim @width is 1 | 2 | 4 | 8 | 16 | 32 and @mask == (1 << @width) - 1

// This is `get`, for other claims.
pub spec fn States.of(self, row: Row) -> State? {
  opaque

  code = @code_at(row * @width)
  if code == 0 { none } else { u32(code - 1) }
}

spec fn States.code_at(self, at: Int) -> u64 {
  claim result <= u32.max_value()

  if at >= 0 and @words.get(at / 64) is some(word) { (word >> (at % 64)) & @mask } else { 0 }
}

type Width = Int where 1 <= it <= 32

pub fn States.new(state_count: Size) -> States {
  claim every row: Row { result.of(row) is none }

  var width = 1
  while state_count >> width != 0 {
    invariant width is 1 | 2 | 4 | 8 | 16 | 32 | 64

    width *= 2
  }

  States { width, mask: (u64(1) << width) - 1 }
}

pub inline fn States.get(self, row: Row) -> State? {
  claim result == @of(row)

  at = Int(row) * @width
  word = @words.get(at / 64) else return none
  code = (word >> (at % 64)) & @mask
  if code == 0 { none } else { u32(code - 1) }
}

pub inline fn States.set(edit self, row: Row, state: State) {
  require state < @mask
  claim every other: Row {
    @of(other) == if other == row { state } else { (old self).of(other) }
  }

  @put(row, u64(state) + 1)
}

pub inline fn States.remove(edit self, row: Row) {
  claim every other: Row {
    @of(other) == if other == row { none } else { (old self).of(other) }
  }

  @put(row, 0)
}

inline fn States.put(edit self, row: Row, code: u64) {
  proved require code <= @mask
  claim @width == old @width
  claim every other: Row {
    @code_at(other * @width) == if other == row { code } else { (old self).code_at(other * @width) }
  }

  at = Int(row) * @width
  if at / 64 >= @words.size { @words.grow_to(at / 64 + 1, 0) }
  word = @words[at / 64]
  @words[at / 64] = with_code(word, @mask, at % 64, code)
  prove every other: Row {
    @code_at(other * @width) == if other == row { code } else { (old self).code_at(other * @width) }
  } by {
    prove other * @width % 64 + @width <= 64
      and at % 64 + @width <= 64
      and (other == row or (other * @width - at).abs() >= @width)

    if other * @width / 64 == at / 64 {
      codes_are_apart(word, @width, @mask, at % 64, code, other * @width % 64)
    }
  }
}

inline fn with_code(word: u64, mask: u64, at: Size, code: u64) -> u64 {
  (word & ~(mask <<% at)) | (code <<% at)
}
