// Decides when a freed watcher leaves a mark, and when a mark goes. `needs_mark` answers both.
// Singles and families apply the same rule to many combinations at once, and are proved to.
part of pool

// Whose mark is in question: a freed watcher's, by its row, or that of each combination which has
// all but its last object in this key.
type Candidate = row(Row) | children_of(Key)

spec fn Candidate.includes(self, table: Combinations, depth: Int, key: Key) -> Bool {
  match self {
    :row(row) => table.is_row_of(row, key)
    :children_of(parent) => agree(key, parent, depth - 1)
  }
}

// A combination that's forgotten falls back to its nearest ancestor, and so takes on that watcher's
// state. It needs a mark if it could then split off again, and go on to report a false violation.
// It can't split off if that would take an event on a dead object, such as its last, and an
// ancestor's mark covers it too.
inline fn Pool.needs_mark(
  edit self,
  edit tables: [Combinations],
  futures: Futures,
  depth: Depth,
  candidate: Candidate,
  dead_roles: RoleSet,
  dead: ProofOnly<BitSet>,
) -> Bool {
  spec start = (old tables)[(old self).table_at(depth)]
  proved require @fits(tables)
    and futures.machine == @machine()
    and 2 <= depth <= @program.role_count
  claim @is_same_as(old self) and @fits(tables) and have_same_rows(tables, old tables)
  claim every other: Key {
    if candidate.includes(start, depth, other) and dead_roles == roles_in(other, depth, dead) {
      result == (old self).calls_for_mark(depth, other, dead)
    }
  }

  // Most freed watchers have lost their last object, and then their rows needn't be read.
  if rules.has_role(dead_roles, depth - 1) { return false }
  key = match candidate {
    :row(row) => tables[@level(depth).table].key(row)
    :children_of(parent) => parent
  }

  prove every other: Key {
    if candidate.includes(start, depth, other) and dead_roles == roles_in(other, depth, dead) {
      @calls_for_mark(depth, other, dead) == @can_split_again(depth, key, dead_roles)
    }
  } by {
    marks_go_by_dead_roles(self, depth, key, other, dead)
  }

  @ask_nearest_ancestor(edit tables, futures, depth, key, dead_roles)
}

// Whether that ancestor could start the combination's watcher again. It may build indexes.
inline fn Pool.ask_nearest_ancestor(
  edit self,
  edit tables: [Combinations],
  futures: Futures,
  depth: Depth,
  key: Key,
  dead_roles: RoleSet,
) -> Bool {
  proved require @fits(tables) and futures.machine == @machine() and depth > 0
  claim @is_same_as(old self) and @fits(tables) and have_same_rows(tables, old tables)
  claim result == (old self).can_split_again(depth, key, dead_roles)

  for above in reverse 0..depth {
    invariant @is_same_as(old self) and @fits(tables) and have_same_rows(tables, old tables)
    invariant (old self).nearest_written(depth - 1, key) < above
    invariant every done in above..depth { not has_bit(dead_roles, done) }

    if rules.has_role(dead_roles, above) { return false }
    status = @find_status(edit tables, above, key)

    // The first ancestor that isn't absent is the nearest.
    prove (status is not :absent) == ((old self).nearest_written(depth - 1, key) == above)
    match status {
      :absent => {}
      :mark => return false
      :watcher(state) => return futures.has_restart(state, dead_roles, depth)
    }
  }

  panic("the root is an ancestor of every combination")
}

// Keeps only the marks that are still needed, at one depth. A mark that's in no batch has lost its
// last object, so it goes without being asked about.
fn Pool.sweep_marks(
  edit self,
  edit tables: [Combinations],
  futures: Futures,
  depth: Depth,
  dead_slots: SparseSlots,
) {
  spec dead = dead_slots.slots
  spec start = (old @levels)[depth - 2].marks
  proved require @fits(tables)
    and futures.machine == @machine()
    and 2 <= depth <= @program.role_count
  claim @fits(tables) and have_same_rows(tables, old tables)
  claim @has_swept(old self, depth, dead, key => (old self).written(depth, key) is :mark)
  claim identical(@levels[depth - 2].finished, (old @levels)[depth - 2].finished)

  if @level(depth).has_no_marks() { return }
  var needless = BitSet.new()
  for batch in 0..@level(depth).marks.batch_count() {
    invariant @is_same_as(old self) and @fits(tables) and have_same_rows(tables, old tables)
    invariant every other: Batch, key: Key {
      if start.is_in_batch(other, key, dead) {
        needless.has(other) == (other < batch and not (old self).calls_for_mark(depth, key, dead))
      }
    }

    (parent, roles) = @level(depth).marks.describe(batch, dead_slots) else continue
    if not @needs_mark(edit tables, futures, depth, :children_of(parent), roles, proof_only(dead)) {
      needless.add(batch)
    }
  }

  proof level.marks_are_listed(@levels[depth - 2])
  @level(depth).drop_marks(needless, dead_slots)
  prove every key: Key {
    @written(depth, key)
      == if (old self).written(depth, key) is :mark
          and not (old self).calls_for_mark(depth, key, dead) {
            :absent
          } else {
            (old self).written(depth, key)
          }
  } by {
    dead_object_needs_no_mark(old self, depth, key, dead)
    start.living_marks_are_in_batches(key, dead)
    prove start.is_spared(needless, key, dead)
      == (start.has(key) and (old self).calls_for_mark(depth, key, dead))
  }
}
