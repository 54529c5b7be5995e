// Sweeps each table for all of the rules that share it.
part of pools

// Frees the watchers that have no future, and returns the dead slots that the others name.
pub fn Pools.sweep(edit self, take dead: BitSet) -> BitSet {
  claim identical(@programs, old @programs) and every slot: Slot {
    if result.has(slot) { dead.has(slot) }
  }

  claim every rule, pool in @pools { pool.is_after_sweep((old @pools)[rule], dead, result) }

  dead_slots = SparseSlots.new(dead)
  var named = BitSet.new()

  // The shallowest go first, since what's left of them decides which marks are needed.
  @sweep_singles(dead_slots, edit named)
  for depth in 2..max_roles + 1 {
    invariant @keeps_outlooks(old self, dead_slots.slots)
      and has_added_only(named, BitSet.new(), dead_slots.slots)

    @sweep_tables(depth, dead_slots, edit named)
  }

  @untidy.clear()
  @forget(dead_slots.slots, named)
  named
}

fn Pools.sweep_singles(edit self, dead_slots: SparseSlots, edit named: BitSet) {
  spec dead = dead_slots.slots
  claim @keeps_outlooks(old self, dead) and has_added_only(named, old named, dead)
  claim every pool in @pools { pool.is_done_to(1, dead, named) }

  for rule in 0..@pools.size {
    invariant every done in 0..rule { @pools[done].is_done_to(1, dead, named) }

    @sweep_singles_of(rule, dead_slots, edit named)
  }
}

inline fn Pools.sweep_singles_of(
  edit self,
  rule: Size,
  dead_slots: SparseSlots,
  edit named: BitSet,
) {
  spec dead = dead_slots.slots
  claim @keeps_outlooks(old self, dead) and has_added_only(named, old named, dead)
  claim every other, pool in @pools {
    if other == rule {
      pool.is_done_to(1, dead, named)
    } else {
      identical(pool, (old @pools)[other])
    }
  }

  @pools[rule].sweep_singles(@programs[rule].futures, dead_slots, edit named)
}

inline fn Pools.sweep_tables(edit self, depth: Depth, dead_slots: SparseSlots, edit named: BitSet) {
  spec dead = dead_slots.slots
  proved require depth >= 2 and every pool in @pools { pool.is_done_to(depth - 1, dead, named) }
  claim @keeps_outlooks(old self, dead) and has_added_only(named, old named, dead)
  claim every pool in @pools { pool.is_done_to(depth, dead, named) }

  for table in 0..@tables.size {
    invariant @keeps_outlooks(old self, dead)
      and has_added_only(named, old named, dead)
      and @tables.size == old @tables.size
    invariant every pool in @pools {
      pool.is_done_to(depth - 1, dead, named)
        and if 0 <= pool.table_at(depth) < table { pool.is_done_to(depth, dead, named) }
    }

    if @tables[table].width() == depth and not @users[table].is_empty() {
      @sweep_table(table, dead_slots, edit named)
    }
  }

  prove every pool in @pools { pool.is_done_to(depth, dead, named) } by {
    pool.done_with_missing_level(depth, dead, named)
  }
}

// Only a watcher that has a dead object, or has entered a state with no future, can be freed.
fn Pools.sweep_table(edit self, at: Size, dead_slots: SparseSlots, edit named: BitSet) {
  spec dead = dead_slots.slots
  spec width = (old @tables)[at].width()
  proved require at < @tables.size
    and every pool in @pools { pool.is_done_to(width - 1, dead, named) }
  claim @keeps_outlooks(old self, dead)
    and has_added_only(named, old named, dead)
    and @tables.size == old @tables.size
  claim every rule, pool in @pools {
    if pool.table_at(width) == at {
      pool.is_done_to(width, dead, named) and pool.is_done_to(width - 1, dead, named)
    } else {
      identical(pool, (old @pools)[rule])
    }
  }

  suspects = @find_suspects(at, dead_slots)
  kept = @sweep_users(at, dead_slots, suspects)
  spec swept = self
  var unnamed = copy dead_slots
  name_objects(@tables[at], suspects, kept, edit unnamed, edit named)
  prove every rule, pool in @pools {
    if pool.table_at(width) == at {
      pool.is_done_to(width, dead, named) and pool.is_done_to(width - 1, dead, named)
    }
  } by {
    pool.kept_rows_are_named(
      (old @pools)[rule],
      @tables[at],
      suspects,
      kept,
      dead,
      old named,
      named,
    )
  }

  if @users[at].size > 1 {
    @update_own_rows(at, :swept(Sweep { suspects, kept, dead: dead_slots.slots }))
  } else if @untidy.has(at) {
    @update_own_rows(at, :unshared)
  }

  @remove_rows(at, freed_rows(suspects, kept), unnamed)
  prove every rule, pool in @pools {
    pool.keeps_outlooks(swept.pools[rule], dead)
      and if pool.table_at(width) == at {
        pool.is_done_to(width, dead, named) and pool.is_done_to(width - 1, dead, named)
      }
  } by {
    pool.rearranging_changes_nothing(swept.pools[rule], dead, named)
  }
}

fn Pools.find_suspects(self, at: Size, dead_slots: SparseSlots) -> List<Suspect> {
  claim are_suspects(result, @tables[at], dead_slots.slots)
  claim every rule in @users[at] { @pools[rule].has_finished_among(@tables[at].width(), result) }

  table = @tables[at]
  var rows = BitSet.new()
  for position, rule in @users[at] {
    invariant every done in @users[at][..position], row: Row {
      if @pools[done].is_finished(table.width(), row) { rows.has(row) }
    }

    rows.add_all(@pools[rule].finished_rows(table.width()))
  }

  if @untidy.has(at) { @find_unwatched(at, edit rows) }
  table.find_naming(dead_slots, edit rows)
  listed = blocks.list_of(rows)
  var suspects = List<Suspect>()
  suspects.reserve(listed.size)
  for done, row in listed {
    invariant suspects.size == done and every position, suspect in suspects {
      suspect.row == listed[position] and suspect.is_in(table, dead_slots.slots)
    }

    suspects.push(Suspect { row, dead: table.roles_among(row, dead_slots) })
  }

  suspects
}

// Adds the rows that only dropped rules watched.
fn Pools.find_unwatched(self, at: Size, edit rows: BitSet) {
  claim every row: Row {
    if (old rows).has(row) { rows.has(row) }
  }

  (table, users) = (@tables[at], @users[at])
  for row in 0..table.row_count() {
    is_watched = users.any(rule => @pools[rule].watches(table.width(), u32(row)))
    if not is_watched and table.is_used(u32(row)) { rows.add(row) }
  }
}

// Returns the suspects that some rule still has a watcher for.
fn Pools.sweep_users(edit self, at: Size, dead_slots: SparseSlots, suspects: [Suspect]) -> BitSet {
  spec dead = dead_slots.slots
  spec width = (old @tables)[at].width()
  proved require at < @tables.size and are_suspects(suspects, @tables[at], dead)
  proved require every rule in @users[at] {
    @pools[rule].is_swept_to(width - 1, dead) and @pools[rule].has_finished_among(width, suspects)
  }

  claim @is_after_users(old self, at, (old @users)[at], suspects, result, dead)

  var kept = BitSet.new()
  for position in 0..@users[at].size {
    invariant @is_after_users(old self, at, (old @users)[at][..position], suspects, kept, dead)

    spec before = self
    spec kept_before = kept
    rule = @users[at][position]
    prove identical(@pools[rule], (old @pools)[rule])
    @sweep_user(rule, at, dead_slots, suspects, edit kept)
    proof one_more_user(old self, before, self, at, position, suspects, kept_before, kept, dead)
  }

  kept
}

inline fn Pools.sweep_user(
  edit self,
  rule: Size,
  at: Size,
  dead_slots: SparseSlots,
  suspects: [Suspect],
  edit kept: BitSet,
) {
  spec dead = dead_slots.slots
  spec width = (old @tables)[at].width()
  proved require at < @tables.size
    and @users[at].has(rule)
    and are_suspects(suspects, @tables[at], dead)
  proved require @pools[rule].is_swept_to(width - 1, dead)
    and @pools[rule].has_finished_among(width, suspects)
  claim @is_after_users(old self, at, [rule], suspects, kept, dead) and every row: Row {
    if (old kept).has(row) { kept.has(row) }
  }

  depth = @tables[at].width()
  @pools[rule].sweep_level(edit @tables, @programs[rule], depth, dead_slots, suspects, edit kept)
}

// Moves the kept rows' dead objects from one set to the other. Marks needn't be read, since one is
// only kept if a watcher names all of its dead objects.
fn name_objects(
  table: Combinations,
  suspects: [Suspect],
  kept: BitSet,
  edit unnamed: SparseSlots,
  edit named: BitSet,
) {
  claim have_moved(unnamed.slots, named, old unnamed.slots, old named)
  claim every suspect in suspects {
    not (kept.has(suspect.row) and table.names_any(suspect.row, unnamed.slots))
  }

  for suspect in suspects {
    if not kept.has(suspect.row) { continue }
    spec before = unnamed.slots
    for role in 0..table.width() {
      invariant every slot: Slot {
        if unnamed.slots.has(slot) { before.has(slot) }
      }

      invariant if table.key_of(suspect.row) is some(key) {
        every done in 0..role { not unnamed.slots.has(key[done]) }
      }

      slot = table.slot(suspect.row, role)
      if unnamed.remove(slot) { named.add(slot) }
    }
  }
}

fn freed_rows(suspects: [Suspect], kept: BitSet) -> List<Row> {
  claim every row: Row {
    result.has(row) == (not kept.has(row) and any suspect in suspects { suspect.row == row })
  }

  suspects.filter_map(suspect => if kept.has(suspect.row) { none } else { suspect.row })
}

// The slots are of objects whose rows are all among those being removed.
fn Pools.remove_rows(edit self, at: Size, rows: [Row], unnamed: SparseSlots) {
  spec width = (old @tables)[at].width()
  proved require at < @tables.size and every row: Row {
    if @tables[at].names_any(row, unnamed.slots) { rows.has(row) }
  }

  proved require every rule in @users[at] {
    every row in rows { @pools[rule].can_do_without(width, row) }
  }

  claim identical(@programs, old @programs) and @tables.size == old @tables.size
  claim every rule, pool in @pools {
    pool.is_written_like((old @pools)[rule])
      and (pool.table_at(width) == at or identical(pool, (old @pools)[rule]))
  }

  before = @tables[at].for_proofs()
  if not @tables[at].would_be_sparse(rows.size) {
    @tables[at].remove_all(rows, unnamed)
    prove every pool in @pools { pool.is_ready(@tables) } by {
      pool.ready_without_rows(old @tables, @tables, at, rows)
    }

    return
  }

  old_rows = @tables[at].compact(rows)
  for position, rule in @users[at] {
    invariant @pools.size == old @pools.size and every other, pool in @pools {
      if @users[at][..position].has(other) {
        pool.is_rearranged((old @pools)[other], @tables[at])
      } else {
        identical(pool, (old @pools)[other])
      }
    }

    prove identical(@pools[rule], (old @pools)[rule])
    proof @pools[rule].watchers_have_rows(before)
    @pools[rule].renumber(@tables[at], old_rows, before)
  }

  prove every rule, pool in @pools { pool.is_ready(@tables) } by {
    pool.ready_after_rearranging((old @pools)[rule], old @tables, @tables, at)
  }
}

// Lets go of the dead slots that nothing names, since they may go to new objects.
fn Pools.forget(edit self, dead: BitSet, named: BitSet) {
  proved require every pool in @pools { pool.is_done_to(max_roles, dead, named) }
  claim identical(@programs, old @programs)
    and every rule, pool in @pools { pool.is_after_sweep((old @pools)[rule], dead, named) }

  var recycled = copy dead
  recycled.remove_all(named)
  for rule in 0..@pools.size {
    invariant @pools.size == old @pools.size and every other, pool in @pools {
      if other < rule {
        pool.is_forgetful((old @pools)[other], dead, named)
      } else {
        identical(pool, (old @pools)[other])
      }
    }

    proof @pools[rule].swept_pool_is_clean(dead, named)
    @pools[rule].forget(recycled)
    proof @pools[rule].forgetting_changes_nothing((old @pools)[rule], dead, named)
  }
}
