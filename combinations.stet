// A packed set of combinations of objects, in which any chosen set of roles can be looked up.
import ./rules { Depth, RoleSet, max_roles }
import ./tracing { Slot }

// This many neighboring slots get neighboring buckets, since objects that were allocated together
// tend to have their events together.
const run_size = 16

// The slot of each role's object. Only the roles that a call is about are read.
pub type Key = [Slot; max_roles]

// A combination's position. Rows are in the order that they were added.
pub type Row = Size

// Row n's objects are at slots[n * width..(n + 1) * width]. The first index is on every role.
pub type Combinations {
  width: Depth,
  pub readonly size: Size = 0,
  pub readonly slots: List<Slot> = [],
  indexes: List<Index>,
}

// A hash table with a bucket for each group of rows that agree on some roles. A bucket has its
// group's last row, and `previous` chains the rest, so a large group doesn't slow the search for a
// small one. An entry is a row plus one, and 0 means none.
type Index {
  roles: RoleSet,
  buckets: List<Bucket> = [Bucket {}, Bucket {}],
  group_count: Size = 0,
  previous: List<u32> = [],
}

// Keeping the hash here saves reading a row, and so a cache miss, for each bucket that's passed
// over or moved.
type Bucket { hash: u32 = 0, entry: u32 = 0 }

pub fn Combinations.new(width: Depth) -> Combinations {
  Combinations { width, indexes: [Index { roles: rules.first_roles(width) }] }
}

// Returns the index to pass to each_match, and adds it if it's new.
pub fn Combinations.index_on(edit self, roles: RoleSet) -> Size {
  require @size == 0, roles <= rules.first_roles(@width)

  if @indexes.find_where(index => index.roles == roles) is some(found) { return found }
  @indexes.push(Index { roles })
  @indexes.size - 1
}

pub fn Combinations.objects(self, row: Row) -> [Slot] { @slots[row * @width..][..@width] }

pub fn Combinations.find(self, key: [Slot]) -> Row? {
  if @size == 0 { return none }
  entry = @indexes[0].last_entry(@slots, @width, key)
  if entry == 0 { none } else { Int(entry) - 1 }
}

// Visits each row that agrees with the key on the index's roles, from last to first.
pub fn Combinations.each_match(self, index: Size, key: [Slot], visit: fn(Row)) {
  chosen = @indexes[index]
  var entry = chosen.last_entry(@slots, @width, key)
  while entry > 0 {
    visit(entry - 1)
    entry = chosen.previous[entry - 1]
  }
}

// The combination mustn't be in the set already.
pub fn Combinations.add(edit self, key: [Slot]) {
  @slots.extend(key[..@width])
  @size += 1
  for edit index in @indexes { index.add_next_row(@slots, @width) }
}

// Asks about each row in order, closes the gaps, and gives back the memory that's no longer needed.
pub fn Combinations.retain(edit self, keep: fn(Row, [Slot]) -> Bool) {
  var kept = 0
  for row in 0..@size {
    if keep(row, @objects(row)) {
      for role in 0..@width { @slots[kept * @width + role] = @slots[row * @width + role] }
      kept += 1
    }
  }

  if kept == @size { return }
  @size = kept
  @slots.truncate(kept * @width)
  @slots.shrink_to_fit()
  for edit index in @indexes {
    index = Index { roles: index.roles }
    for _ in 0..kept { index.add_next_row(@slots, @width) }
  }
}

fn Index.last_entry(self, slots: [Slot], width: Depth, key: [Slot]) -> u32 {
  @buckets[@find_bucket(slots, width, key, hash_of(@roles, key))].entry
}

// Returns the bucket of the key's group, or else the empty one where that would go.
fn Index.find_bucket(self, slots: [Slot], width: Depth, key: [Slot], hash: u32) -> Size {
  probe(@buckets, hash, bucket => {
    bucket.hash == hash and agree(@roles, key, slots[Int(bucket.entry - 1) * width..])
  })
}

fn Index.add_next_row(edit self, slots: [Slot], width: Depth) {
  row = @previous.size
  key = slots[row * width..]
  hash = hash_of(@roles, key)
  at = @find_bucket(slots, width, key, hash)
  @previous.push(@buckets[at].entry)
  if @buckets[at].entry == 0 { @group_count += 1 }
  @buckets[at] = Bucket { hash, entry: u32.of(row + 1) else panic("a rule has 2^32 watchers") }

  // A quarter of the buckets stay empty, which keeps a search short and makes sure that it ends.
  if @group_count * 4 > @buckets.size * 3 { @grow() }
}

fn Index.grow(edit self) {
  var larger = List.filled(@buckets.size * 2, Bucket {})
  for bucket in @buckets {
    if bucket.entry > 0 { larger[probe(larger, bucket.hash, _ => false)] = bucket }
  }

  @buckets = larger
}

// Returns the first bucket on the hash's path that's empty or matches. The number of buckets is a
// power of two, so an odd stride reaches them all, and this one steps clear of a whole run.
fn probe(buckets: [Bucket], hash: u32, matches: fn(Bucket) -> Bool) -> Size {
  mask = buckets.size - 1
  var at = Int(hash) & mask
  while buckets[at].entry > 0 and not matches(buckets[at]) { at = (at + run_size + 1) & mask }
  at
}

fn agree(roles: RoleSet, a: [Slot], b: [Slot]) -> Bool {
  var left = roles
  while left != 0 {
    role = left.trailing_zeros()
    if a[role] != b[role] { return false }
    left &= left - 1
  }

  true
}

fn hash_of(roles: RoleSet, key: [Slot]) -> u32 {
  var hash: u64 = 0, left = roles
  while left != 0 {
    slot = u64(key[left.trailing_zeros()])
    hash = mix(hash ^ (slot / run_size)) +% slot % run_size
    left &= left - 1
  }

  u32.wrap(hash)
}

fn mix(bits: u64) -> u64 {
  multiplier: u64 = 0x9e37_79b9_7f4a_7c15
  (bits *% multiplier) ^ bits.mul_high(multiplier)
}
