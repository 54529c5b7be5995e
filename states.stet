// The state of each row's watcher, if it has one, in as few bits as the rule's states need.
import ./combinations { Row }
import ./rules { State }

// A code is a state plus one, or 0 for none. Its width is a power of two, so it's within one word.
pub type States { words: List<u64> = [], width: Width, mask: u64 }

type Width = Int where 1 <= it <= 32

pub fn States.new(state_count: Size) -> States {
  var width = 1
  while state_count >> width != 0 { width *= 2 }
  States { width, mask: (u64(1) << width) - 1 }
}

pub inline fn States.get(self, row: Row) -> State? {
  at = Int(row) * @width
  word = @words.get(at / 64) else return none
  code = (word >> (at % 64)) & @mask
  if code == 0 { none } else { u32(code - 1) }
}

pub inline fn States.set(edit self, row: Row, state: State) {
  at = Int(row) * @width
  while at / 64 >= @words.size { @words.push(0) }
  edit word = @words[at / 64]
  word = (word & ~(@mask << (at % 64))) | ((u64(state) + 1) << (at % 64))
}

pub inline fn States.remove(edit self, row: Row) {
  at = Int(row) * @width
  @words[at / 64] &= ~(@mask << (at % 64))
}
