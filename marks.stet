// A level's marks: the combinations whose watchers have been freed, and which mustn't split off a
// second time. Only this file knows that they're kept in two shapes. pool_marking.stet decides
// which of them are needed.
import bitset { BitSet }
import ./blocks { SparseSlots }
import ./combinations { Combinations }
import ./family_marks { FamilyMarks, is_pair_of }
import ./rules { Depth, RoleSet }
import ./terms { Key, Slot, agree, roles_among, roles_in }

pub type Marks {
  // A watcher that had a row leaves its mark in one of these.
  rows: Combinations,
  // A family's watchers never had rows, and nor do their marks. Most levels have none.
  families: Box<FamilyMarks>? = none,
}
  claim if @families is some(marks) { marks.value.parent_depth == @depth() - 1 }
  claim every method { @depth() == (old self).depth() }

// A sweep judges marks in numbered batches, whose members all have the same fate. Each row is a
// batch. After those comes one for each of a family's parents, with all of its living newcomers.
pub type Batch = Size

pub spec fn Marks.has(self, key: Key) -> Bool {
  @rows.has(key) or @families is some(marks) and marks.value.has(key)
}

// Whether they differ only in their indexes.
pub spec fn Marks.is_same_as(self, other: Marks) -> Bool {
  @rows.is_same_as(other.rows) and identical(@families, other.families)
}

pub spec fn Marks.is_in_batch(self, batch: Int, key: Key, dead: BitSet) -> Bool {
  if batch < @rows.row_count() {
    return u32.of(batch) is some(row) and @rows.is_row_of(row, key)
  }

  @families is some(marks)
    and marks.value.has_under(batch - @rows.row_count(), key)
    and not dead.has(key[@depth() - 1])
}

// Whether the combination is in a batch other than these.
pub spec fn Marks.is_spared(self, needless: BitSet, key: Key, dead: BitSet) -> Bool {
  any batch: Batch { not needless.has(batch) and @is_in_batch(batch, key, dead) }
}

pub fn Marks.new(depth: Depth) -> Marks {
  claim result.depth() == depth and every key: Key { not result.has(key) }

  Marks { rows: Combinations.new(depth) }
}

pub inline fn Marks.depth(self) -> Depth { @rows.width() }

pub inline fn Marks.is_empty(self) -> Bool {
  claim if result {
    every key: Key { not @has(key) }
  }

  @rows.size() == 0 and @families is none
}

pub fn Marks.count(self) -> Size { @rows.size() + (@families?.value.size else 0) }

// It may build an index.
pub inline fn Marks.is_marked(edit self, key: Key) -> Bool {
  claim result == @has(key) and @is_same_as(old self)

  @rows.size() > 0 and @rows.find(key) is not none
    or @families is some(marks) and marks.value.is_marked(key)
}

pub inline fn Marks.add(edit self, key: Key) {
  claim every other: Key {
    @has(other) == ((old self).has(other) or agree(other, key, @depth()))
  }

  @rows.find_or_add(key)
}

// Marks each of the parents with each of the newcomers.
pub fn Marks.add_family(edit self, parents: [Key], newcomers: [Slot]) {
  claim every key: Key {
    @has(key) == ((old self).has(key) or is_pair_of(key, parents, newcomers, @depth() - 1))
  }

  var marks = @families.take() else Box.of(FamilyMarks.new(@depth() - 1))
  marks.value.add(parents, newcomers)
  @families = marks
}

pub fn Marks.batch_count(self) -> Size {
  claim every batch: Batch, key: Key, dead: BitSet {
    if @is_in_batch(batch, key, dead) { batch < result and @has(key) }
  }

  @rows.row_count() + (@families?.value.parent_count() else 0)
}

// Only a mark whose last object is dead can be left out of the batches.
pub proof fn Marks.living_marks_are_in_batches(self, key: Key, dead: BitSet) {
  require @depth() > 0
  claim if @has(key) and not dead.has(key[@depth() - 1]) {
    any batch: Batch { @is_in_batch(batch, key, dead) }
  }
}

// Returns what the batch's marks have in common: all but their last object, and their dead roles.
// It's none for a vacant row.
pub inline fn Marks.describe(self, batch: Batch, dead: SparseSlots) -> (Key, RoleSet)? {
  claim every other: Key {
    if @is_in_batch(batch, other, dead.slots) {
      result is some((parent, roles))
        and agree(other, parent, @depth() - 1)
        and roles == roles_in(other, @depth(), dead.slots)
    }
  }

  if batch < @rows.row_count() {
    row = u32(batch)
    return if @rows.is_used(row) { (@rows.key(row), @rows.roles_among(row, dead)) } else { none }
  }

  marks = try @families
  parent = marks.value.parent_at(batch - @rows.row_count())
  (parent, roles_among(parent, @depth() - 1, dead.slots))
}

// Drops the marks of these batches, and those that are in none.
pub fn Marks.drop(edit self, needless: BitSet, dead: SparseSlots) {
  claim every key: Key { @has(key) == (old self).is_spared(needless, key, dead.slots) }

  row_count = @rows.row_count()
  if edit @families is some(marks) {
    marks.value.retain(spared_parents(marks.value, row_count, needless), dead)
    if marks.value.is_empty() { @families = none }
  }

  var rows = blocks.list_of(needless)
  rows.retain(row => row < row_count)
  @rows.remove_all(rows, SparseSlots.new(BitSet.new()))
  if @rows.would_be_sparse(0) { @rows.close_gaps() }
}

// The families' batches are numbered from `first`.
fn spared_parents(marks: FamilyMarks, first: Batch, needless: BitSet) -> Set<Key> {
  claim every key: Key {
    result.has(key) == any at in 0..marks.parent_count() {
      not needless.has(first + at) and marks.parent_at(at) == key
    }
  }

  var parents = Set<Key>()
  for at in 0..marks.parent_count() {
    if not needless.has(first + at) { parents.add(marks.parent_at(at)) }
  }

  parents
}
