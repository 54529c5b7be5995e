// One rule's watchers and marks that have met the same number of objects, which is two or more.
import bitset { BitSet }
import ./combinations { Combinations, Key, Row }
import ./futures { Futures }
import ./rules { Depth, State }

pub type Level {
  pub watchers: Combinations,
  // There's a state for each row.
  states: List<State> = [],
  // The rows that the next sweep has to look at, even if their objects live.
  pub suspects: BitSet = BitSet.new(),
  // Combinations whose watchers have been freed, and which mustn't split off a second time.
  pub marks: Combinations,
}

pub fn Level.new(depth: Depth) -> Level {
  Level { watchers: Combinations.new(depth), marks: Combinations.new(depth) }
}

pub inline fn Level.state(self, row: Row) -> State { @states[row] }

pub fn Level.has_split_off(edit self, key: Key) -> Bool {
  @watchers.find(key) is not none or @marks.find(key) is not none
}

pub fn Level.add(edit self, futures: Futures, key: Key, state: State) {
  row = @watchers.add(key)
  @states.grow_to(@watchers.row_count, state)
  @set_state(futures, row, state)
}

pub fn Level.set_state(edit self, futures: Futures, row: Row, state: State) {
  @states[row] = state
  if not futures.has_future(state, 0) { @suspects.add(row) }
}

pub fn Level.remove_all(edit self, rows: BitSet, unnamed: BitSet) {
  @watchers.remove_all(rows, unnamed)
  if @watchers.compact() is some(old_rows) { @states = old_rows.map(row => @states[row]) }
}
