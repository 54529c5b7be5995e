// Frees the watchers that have no future, and keeps only the marks that are needed.
part of pool

// A row that a sweep has to look at, and its roles whose objects are dead.
pub data Suspect { row: Row, dead: RoleSet, is_kept: Bool = false }

pub fn Pool.sweep_singles(
  edit self,
  futures: Futures,
  dead_slots: SparseSlots,
  edit named: BitSet,
) {
  @singles.sweep(futures, @root, dead_slots, edit named)
}

pub fn Pool.finished_rows(self, depth: Depth) -> read BitSet { @level(depth).finished }

pub fn Pool.sweep_marks(
  edit self,
  edit tables: [Combinations],
  futures: Futures,
  depth: Depth,
  dead_slots: SparseSlots,
) {
  if @level(depth).marks.size() == 0 { return }
  var marks = replace(edit @level(depth).marks, Combinations.new(depth))
  var needless = List<Row>()
  for row in marks.used_rows() {
    dead = marks.roles_among(row, dead_slots)
    if not @needs_mark(edit tables, futures, depth, marks.key(row), dead) { needless.push(row) }
  }

  marks.remove_all(needless, SparseSlots.new(BitSet.new()))
  if marks.would_be_sparse(0) { marks.compact(BitSet.new()) }
  @level(depth).marks = marks
}

// Frees the suspects' watchers that have no future, and says that the others are kept. The rows are
// the suspects' too.
pub fn Pool.sweep_watchers(
  edit self,
  edit tables: [Combinations],
  futures: Futures,
  depth: Depth,
  rows: BitSet,
  edit suspects: [Suspect],
) {
  edit level = @level(depth)
  var may_need_marks = List<Suspect>()
  for edit suspect in suspects {
    state = level.state(suspect.row) else continue
    if futures.has_future(state, suspect.dead) {
      suspect.is_kept = true
    } else {
      level.remove(suspect.row)
      if not rules.has_role(suspect.dead, depth - 1) { may_need_marks.push(suspect) }
    }
  }

  table = level.table
  level.end_sweep(tables[table], rows)
  for suspect in may_need_marks {
    key = tables[table].key(suspect.row)
    if @needs_mark(edit tables, futures, depth, key, suspect.dead) {
      @level(depth).marks.find_or_add(key)
    }
  }
}

pub fn Pool.renumber(edit self, table: Combinations, old_rows: [Row]) {
  @level(table.width()).renumber(table, old_rows)
}

// A combination that's forgotten falls back to its nearest ancestor, and so takes on that watcher's
// state. It needs a mark if it could then split off again, and go on to report a false violation.
fn Pool.needs_mark(
  edit self,
  edit tables: [Combinations],
  futures: Futures,
  depth: Depth,
  key: Key,
  dead: RoleSet,
) -> Bool {
  // At each depth, it can't split off if that would take an event on a dead object, and an
  // ancestor's mark covers it too.
  for above in reverse 2..depth {
    edit level = @level(above)
    if (dead >> above) != 0 or level.is_marked(key) { return false }
    if level.find_state(edit tables[level.table], key) is some(state) {
      return futures.has_future(state, dead)
    }
  }

  if (dead >> 1) != 0 or @singles.marks.has(key[0]) { return false }
  if @singles.states.get(key[0]) is some(state) { return futures.has_future(state, dead) }
  dead == 0 and futures.has_future(@root, 0)
}
