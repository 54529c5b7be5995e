// The state of each row's watcher, if it has one.
import ./combinations { Row }
import ./rules { State }

// A code is a state plus one, or 0 for none.
pub type States { codes: List<u32> = [] }

pub fn States.new() -> States { States {} }

pub inline fn States.get(self, row: Row) -> State? {
  code = @codes.get(row) else 0
  if code == 0 { none } else { code - 1 }
}

pub inline fn States.set(edit self, row: Row, state: State) {
  @codes.grow_to(Int(row) + 1, 0)
  @codes[row] = state + 1
}

pub inline fn States.remove(edit self, row: Row) { @codes[row] = 0 }
