// The marks that whole families leave. If a parent could start its children again, it needs a mark
// with each living newcomer. Listing just the parents and the newcomers saves writing every pair.
import ./blocks { SparseSlots }
import ./rules { Depth, max_roles }
import ./terms { Key, Slot, agree, first_objects, prefix }

// Families are numbered as they're added.
type FamilyNumber = Size

pub type FamilyMarks {
  // The newcomers have the next role.
  pub readonly parent_depth: Depth,
  // Each newcomer's family.
  families: Map<Slot, FamilyNumber> = Map(),
  parents: Set<(FamilyNumber, Key)> = Set(),
  next_number: FamilyNumber = 0,
  // The number of marks.
  pub readonly size: Size = 0,
}
  claim @parent_depth < max_roles
  claim every _, family in @families { family < @next_number }
  claim every (family, _) in @parents { family < @next_number }
  claim every method { @parent_depth == old @parent_depth }

pub spec fn FamilyMarks.has(self, key: Key) -> Bool {
  @families.get(key[@parent_depth]) is some(family)
    and @parents.has((family, prefix(key, @parent_depth)))
}

pub fn FamilyMarks.new(parent_depth: Depth) -> FamilyMarks {
  require parent_depth < max_roles
  claim result.parent_depth == parent_depth and every key: Key { not result.has(key) }

  FamilyMarks { parent_depth }
}

pub fn FamilyMarks.is_empty(self) -> Bool {
  claim if result {
    every key: Key { not @has(key) }
  }

  @families.is_empty()
}

pub fn FamilyMarks.is_marked(self, key: Key) -> Bool {
  claim result == @has(key)

  family = @families.get(key[@parent_depth]) else return false
  @parents.has((family, first_objects(key, @parent_depth)))
}

// Marks each of the parents with each of the newcomers.
pub fn FamilyMarks.add(edit self, parents: [Key], newcomers: [Slot]) {
  require every newcomer in newcomers { not @families.has(newcomer) }
  claim every key: Key {
    @has(key) == ((old self).has(key) or is_pair_of(key, parents, newcomers, @parent_depth))
  }

  family = @next_number
  @next_number += 1
  for at, newcomer in newcomers {
    invariant every slot: Slot {
      @families.get(slot)
        == if newcomers[..at].has(slot) { family } else { (old @families).get(slot) }
    }

    @families[newcomer] = family
  }

  for at, parent in parents {
    invariant every number: FamilyNumber, key: Key {
      @parents.has((number, key))
        == ((old @parents).has((number, key))
          or number == family and any done in parents[..at] { key == prefix(done, @parent_depth) })
    }

    @parents.add((family, first_objects(parent, @parent_depth)))
  }

  @size += parents.size * newcomers.size
}

pub spec fn is_pair_of(key: Key, parents: [Key], newcomers: [Slot], parent_depth: Int) -> Bool {
  key.get(parent_depth) is some(newcomer)
    and newcomers.has(newcomer)
    and any parent in parents { agree(key, parent, parent_depth) }
}

// A parent is counted again for each of its families.
pub fn FamilyMarks.parent_count(self) -> Size { @parents.size }

pub fn FamilyMarks.parent_at(self, position: Size) -> Key { @parents.key_at(position).1 }

// Whether the combination has a mark, and begins with the parent at this position.
pub spec fn FamilyMarks.has_under(self, position: Int, key: Key) -> Bool {
  @has(key)
    and 0 <= position < @parents.size
    and @parents.key_at(position).1 == prefix(key, @parent_depth)
}

// Keeps only the marks that have one of these parents, and a living newcomer.
pub fn FamilyMarks.retain(edit self, kept: Set<Key>, dead: SparseSlots) {
  claim every key: Key {
    @has(key)
      == ((old self).has(key)
        and kept.has(prefix(key, @parent_depth))
        and not dead.has(key[@parent_depth]))
  }

  @families.retain((newcomer, _) => not dead.has(newcomer))
  living = Set.of(@families.values())
  prove every slot: Slot {
    if @families.get(slot) is some(family) { living.has(family) }
  }

  @parents.retain(((family, parent)) => living.has(family) and kept.has(parent))
  var parent_counts = Map<FamilyNumber, Int>()
  for (family, _) in @parents {
    invariant every entry in @parents { _rest.has(entry) or parent_counts.has(entry.0) }

    parent_counts.increment(family)
  }

  @families.retain((_, family) => parent_counts.has(family))
  @size = @families.values().sum(family => parent_counts[family])
}
