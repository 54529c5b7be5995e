// Frees the watchers that have no future.
part of pool

pub fn Pool.sweep_singles(
  edit self,
  futures: Futures,
  dead_slots: SparseSlots,
  edit named: BitSet,
) {
  spec dead = dead_slots.slots
  proved require futures.machine == @machine() and @keeps_children_apart()
  claim identical(@levels, old @levels) and @keeps_children_apart() and @reports == old @reports
  claim @keeps_outlooks(old self, dead) and @is_done_to(1, dead, named)
  claim has_added_only(named, old named, dead)

  prove every slot: Slot {
    if @singles.status(slot) is :watcher(state) { @program.can_be(1, state) }
  } by {
    prove @written(1, terms.pair(slot, 0)) == @singles.status(slot)
  }

  @singles.sweep(futures, @root, dead_slots, edit named)
  proof singles_are_swept(old self, self, dead)
}

pub fn Pool.finished_rows(self, depth: Depth) -> read BitSet { @level(depth).finished }

pub inline fn Pool.watches(self, depth: Depth, row: Row) -> Bool {
  @level(depth).state(row) is not none
}

// Sweeps the watchers and marks at one depth, once the shallower ones have been. It adds the
// suspects whose watchers are kept.
pub fn Pool.sweep_level(
  edit self,
  edit tables: [Combinations],
  program: Program,
  depth: Depth,
  dead_slots: SparseSlots,
  suspects: [Suspect],
  edit kept: BitSet,
) {
  spec dead = dead_slots.slots
  spec table = (old self).table_at(depth)
  proved require @is_ready(tables)
    and identical(program, @program)
    and 2 <= depth <= program.role_count
  proved require @is_swept_to(depth - 1, dead)
    and are_suspects(suspects, tables[table], dead)
    and @has_finished_among(depth, suspects)
  claim @is_ready(tables)
    and have_grown(tables, old tables)
    and tables[table].is_same_as((old tables)[table])
  claim @is_after_level(old self, depth, suspects, kept, dead)
  claim @reports == old @reports and every row: Row {
    if (old kept).has(row) { kept.has(row) }
  }

  if program.deferral is some(deferral) and depth == deferral.parent_depth {
    @sweep_deferred(edit tables, program.futures, deferral, suspects, dead_slots)
  }

  spec before = self
  @sweep_marks(edit tables, program.futures, depth, dead_slots)
  spec between = self
  @sweep_watchers(edit tables, program.futures, depth, suspects, edit kept, proof_only(dead))
  proof level_is_swept(before, between, self, depth, dead)
}

fn Pool.sweep_watchers(
  edit self,
  edit tables: [Combinations],
  futures: Futures,
  depth: Depth,
  suspects: [Suspect],
  edit kept: BitSet,
  dead: ProofOnly<BitSet>,
) {
  spec start = (old tables)[(old self).table_at(depth)]
  proved require @fits(tables)
    and futures.machine == @machine()
    and 2 <= depth <= @program.role_count
  proved require are_suspects(suspects, start, dead) and @has_finished_among(depth, suspects)
  claim @fits(tables) and have_same_rows(tables, old tables) and @has_kept(depth, suspects, kept)
  claim every row: Row {
    if (old kept).has(row) { kept.has(row) }
  }

  claim @has_swept(old self, depth, dead, key => (old self).written(depth, key) is :watcher(_))

  spec rows = suspects.map(suspect => suspect.row)
  for at, suspect in suspects {
    invariant @fits(tables) and have_same_rows(tables, old tables)
    invariant @has_swept(
      old self,
      depth,
      dead,
      key => (old self).written(depth, key) is :watcher(_) and start.has_among(rows[..at], key),
    )
    invariant every row: Row {
      if (old kept).has(row) { kept.has(row) }
    }

    invariant every row in rows[..at] { kept.has(row) or @levels[depth - 2].state_of(row) is none }

    if @sweep_watcher(edit tables, futures, depth, suspect, dead) { kept.add(suspect.row) }
  }

  prove every key: Key {
    if (old self).written(depth, key) is :watcher(state) and not start.has_among(rows, key) {
      @has_future(depth, key, state, dead)
    }
  } by {
    others_have_futures(old self, start, depth, suspects, dead, key)
  }

  table = @level(depth).table
  @level(depth).end_sweep(tables[table], suspects.map(suspect => suspect.row))
}

// Returns true if the row has a watcher, and it's kept.
inline fn Pool.sweep_watcher(
  edit self,
  edit tables: [Combinations],
  futures: Futures,
  depth: Depth,
  suspect: Suspect,
  dead: ProofOnly<BitSet>,
) -> Bool {
  spec start = (old tables)[(old self).table_at(depth)]
  proved require @fits(tables)
    and futures.machine == @machine()
    and 2 <= depth <= @program.role_count
  proved require suspect.is_in(start, dead)
  claim @fits(tables) and have_same_rows(tables, old tables)
  claim @has_swept(
    old self,
    depth,
    dead,
    key => (old self).written(depth, key) is :watcher(_) and start.is_row_of(suspect.row, key),
  )
  claim result == (@levels[depth - 2].state_of(suspect.row) is not none)
  claim every row: Row {
    row == suspect.row or @levels[depth - 2].state_of(row) == (old @levels)[depth - 2].state_of(row)
  }

  table = @level(depth).table
  proof level.states_are_in_rows(@levels[depth - 2], tables[table])
  state = @level(depth).state(suspect.row) else return false
  if futures.has_future(state, suspect.dead) { return true }

  // The watcher in this row is the one that each of its keys has, and it has no future.
  prove every key: Key {
    if start.is_row_of(suspect.row, key) {
      @written(depth, key) == :watcher(state) and not @has_future(depth, key, state, dead)
    }
  }

  leaves_mark = @needs_mark(edit tables, futures, depth, :row(suspect.row), suspect.dead, dead)
  prove every key: Key {
    if start.is_row_of(suspect.row, key) {
      leaves_mark == (old self).calls_for_mark(depth, key, dead)
    }
  }

  @level(depth).free(tables[table], suspect.row, leaves_mark)
  false
}

pub fn Pool.renumber(
  edit self,
  table: Combinations,
  old_rows: [Row],
  before: ProofOnly<Combinations>,
) {
  spec depth = table.width()
  proved require table.is_after_compacting(before, old_rows) and @level_fits(depth, before)
  proved require every row: Row {
    if @has_watcher_in(depth, row) { old_rows.has(row) }
  }

  claim @is_rearranged(old self, table)

  @level(table.width()).renumber(table, old_rows, before)
}

// Nothing may name these slots, since they can go to new objects.
pub fn Pool.forget(edit self, slots: BitSet) {
  proved require @names_none_of(slot => slots.has(slot))
  claim identical(@levels, old @levels) and @is_written_like(old self)

  @deferred.forget(slots)
}
