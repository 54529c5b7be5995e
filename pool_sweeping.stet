// Frees the watchers that have no future, and keeps only the marks that are needed.
part of pool

// A row that a sweep has to look at, and its roles whose objects are dead.
pub data Suspect { row: Row, dead: RoleSet, is_kept: Bool = false }

pub fn Pool.sweep_singles(
  edit self,
  futures: Futures,
  dead_slots: SparseSlots,
  edit named: BitSet,
) {
  @singles.sweep(futures, @root, dead_slots, edit named)
}

pub fn Pool.finished_rows(self, depth: Depth) -> read BitSet { @level(depth).finished }

pub fn Pool.sweep_marks(
  edit self,
  edit tables: [Combinations],
  futures: Futures,
  depth: Depth,
  dead_slots: SparseSlots,
) {
  if @level(depth).marks.size() == 0 { return }
  var needless = List<Row>()
  for row in @level(depth).marks.used_rows() {
    (key, dead) = (@level(depth).marks.key(row), @level(depth).marks.roles_among(row, dead_slots))
    if not @needs_mark(edit tables, futures, depth, key, dead) { needless.push(row) }
  }

  @level(depth).drop_marks(needless)
}

// Frees the suspects' watchers that have no future, and says that the others are kept. The rows are
// the suspects' too.
pub fn Pool.sweep_watchers(
  edit self,
  edit tables: [Combinations],
  futures: Futures,
  depth: Depth,
  rows: [Row],
  edit suspects: [Suspect],
) {
  table = @level(depth).table
  for edit suspect in suspects {
    state = @level(depth).state(suspect.row) else continue
    if futures.has_future(state, suspect.dead) {
      suspect.is_kept = true
      continue
    }

    leaves_mark = not rules.has_role(suspect.dead, depth - 1)
      and @needs_mark(edit tables, futures, depth, tables[table].key(suspect.row), suspect.dead)
    @level(depth).free(tables[table], suspect.row, leaves_mark)
  }

  @level(depth).end_sweep(tables[table], rows)
}

pub fn Pool.renumber(
  edit self,
  table: Combinations,
  old_rows: [Row],
  before: ProofOnly<Combinations>,
) {
  @level(table.width()).renumber(table, old_rows, before)
}

// A combination that's forgotten falls back to its nearest ancestor, and so takes on that watcher's
// state. It needs a mark if it could then split off again, and go on to report a false violation.
fn Pool.needs_mark(
  edit self,
  edit tables: [Combinations],
  futures: Futures,
  depth: Depth,
  key: Key,
  dead: RoleSet,
) -> Bool {
  // At each depth, it can't split off if that would take an event on a dead object, and an
  // ancestor's mark covers it too.
  for above in reverse 0..depth {
    if rules.has_role(dead, above) { return false }
    match @find_status(edit tables, above, key) {
      :absent => {}
      :mark => return false
      :watcher(state) => return futures.has_future(state, dead)
    }
  }

  false
}
