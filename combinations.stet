// A set of combinations of objects, in which any chosen set of roles can be looked up.
//
// The rows that have the same object in a role are chained together, and the chain starts from
// that object's slot. That finds them with no hashing, and lets a row be removed by itself.
import bitset { BitSet }
import ./blocks { SparseSlots }
import ./rules { Depth, RoleSet, has_role, max_roles }
import ./slot_map { SlotMap }
import ./tracing { Slot }

// A search for several roles reads this much of a chain, before it turns to a hash index.
const short_chain = 12

// The slot of each role's object. Only the roles that a call is about are read.
pub type Key = [Slot; max_roles]

// A combination's position. It only changes when the set is compacted.
pub type Row = u32

const no_row: Row = 0xffff_ffff

// A row's place in a chain. The newest row comes first.
type Neighbors { next: Row = no_row, previous: Row = no_row }

type Cell { slot: Slot, neighbors: Neighbors }

pub type Combinations {
  pub readonly width: Depth,
  pub readonly size: Size = 0,
  // This includes the vacant rows.
  pub readonly row_count: Size = 0,
  // Row n's cells are at n * width..(n + 1) * width, one for each role.
  cells: List<Cell> = [],
  // For each role, the first row of each object's chain.
  heads: List<SlotMap<Row>>,
  indexes: List<HashIndex> = [],
  // The vacant rows are chained by their first cells, in which each is its own `previous`.
  first_vacant: Row = no_row,
}

// Chains together the rows whose objects in some roles have the same hash.
type HashIndex { roles: RoleSet, heads: Map<u64, Row> = Map(), neighbors: List<Neighbors> = [] }

pub fn Combinations.new(width: Depth) -> Combinations {
  require width > 0

  Combinations { width, heads: List.filled_by(width, _ => SlotMap<Row>.new()) }
}

inline fn Combinations.cell(self, row: Row, role: Size) -> edit Cell {
  @cells[Int(row) * @width + role]
}

pub inline fn Combinations.slot(self, row: Row, role: Size) -> Slot { @cell(row, role).slot }

pub inline fn Combinations.prefetch(self, row: Row) { @cells.prefetch(Int(row) * @width) }

pub fn Combinations.key(self, row: Row) -> Key {
  var key = [u32(0); max_roles]
  for role in 0..@width { key[role] = @slot(row, role) }
  key
}

// Returns the roles in which the row has one of these objects.
pub inline fn Combinations.roles_among(self, row: Row, slots: SparseSlots) -> RoleSet {
  if @width == 2 {
    return u8(Int(slots.has(@slot(row, 0))) + 2 * Int(slots.has(@slot(row, 1))))
  }

  var roles: RoleSet = 0
  for role in 0..@width { roles |= u8(Int(slots.has(@slot(row, role))) << role) }
  roles
}

pub fn Combinations.find_or_add(edit self, key: Key) -> Row { @find(key) else @add(key) }

// This is `find_or_add` for a width of two, which is the usual case, and is quicker with no loops.
pub inline fn Combinations.find_or_add_pair(edit self, first: Slot, second: Slot) -> Row {
  if @heads[0].has(first) and @heads[1].has(second) or not @indexes.is_empty() {
    return @find_or_add([first, second, 0, 0, 0, 0, 0, 0])
  }

  row = @take_row(2)
  @chain(2, row, 0, first)
  @chain(2, row, 1, second)
  row
}

// The combination mustn't be in the set already.
pub fn Combinations.add(edit self, key: Key) -> ignorable Row {
  row = @take_row(@width)
  for role in 0..@width { @chain(@width, row, role, key[role]) }
  for edit index in @indexes { index.add(row, key) }
  row
}

// These two take the width, so that a constant can be folded in.
inline fn Combinations.take_row(edit self, width: Depth) -> Row {
  @size += 1
  if @first_vacant != no_row {
    return replace(edit @first_vacant, @cells[Int(@first_vacant) * width].neighbors.next)
  }

  if @row_count == no_row { panic("a rule has 2^32 watchers") }
  for _ in 0..width { @cells.push(Cell { slot: 0, neighbors: Neighbors {} }) }
  @row_count += 1
  u32(@row_count - 1)
}

inline fn Combinations.chain(edit self, width: Depth, row: Row, role: Size, slot: Slot) {
  var next = no_row
  edit heads = @heads[role]
  if heads.has(slot) {
    next = replace(edit heads.at(slot), row)
    @cells[Int(next) * width + role].neighbors.previous = row
  } else {
    heads.add(slot, row)
  }

  @cells[Int(row) * width + role] = Cell { slot, neighbors: Neighbors { next } }
}

pub fn Combinations.find(edit self, key: Key) -> Row? {
  var found: Row? = none
  @each_match(rules.first_roles(@width), key, row => { found = row })
  found
}

// Visits each row that has the key's objects in these roles. It may build an index.
pub inline fn Combinations.each_match(edit self, roles: RoleSet, key: Key, visit: fn(Row)) {
  if roles == 0 { return @each_row(visit) }
  for role in 0..@width {
    if has_role(roles, role) and not @heads[role].has(key[role]) { return }
  }

  if @role_to_follow(roles, key) is some(role) {
    @each_in_chain(role, @heads[role].at(key[role]), row => {
      if @matches(row, roles, key) { visit(row) }
    })
  } else {
    at = @index_on(roles)
    var row = @indexes[at].heads.get(hash_of(roles, key)) else no_row
    while row != no_row {
      if @matches(row, roles, key) { visit(row) }
      row = @indexes[at].neighbors[row].next
    }
  }
}

pub inline fn Combinations.each_with(self, role: Size, slot: Slot, visit: fn(Row)) {
  if @heads[role].get(slot) is some(head) { @each_in_chain(role, head, visit) }
}

pub inline fn Combinations.each_row(self, visit: fn(Row)) {
  for row in 0..@row_count {
    if @cell(u32(row), 0).neighbors.previous != row { visit(u32(row)) }
  }
}

inline fn Combinations.each_in_chain(self, role: Size, head: Row, visit: fn(Row)) {
  var row = head
  while row != no_row {
    visit(row)
    row = @cell(row, role).neighbors.next
  }
}

// Returns a role whose chain has few rows that don't match, unless there's an index to use.
fn Combinations.role_to_follow(self, roles: RoleSet, key: Key) -> Size? {
  if roles.is_power_of_two() { return roles.trailing_zeros() }
  if @indexes.any(index => index.roles == roles) { return none }
  for role in 0..@width {
    if not has_role(roles, role) { continue }
    var row = @heads[role].at(key[role])
    for _ in 0..short_chain {
      row = @cell(row, role).neighbors.next
      if row == no_row { return role }
    }
  }

  none
}

inline fn Combinations.matches(self, row: Row, roles: RoleSet, key: Key) -> Bool {
  for role in 0..@width {
    if has_role(roles, role) and @slot(row, role) != key[role] { return false }
  }

  true
}

fn Combinations.index_on(edit self, roles: RoleSet) -> Size {
  if @indexes.find_where(index => index.roles == roles) is some(found) { return found }
  var index = HashIndex { roles }
  @each_row(row => index.add(row, @key(row)))
  @indexes.push(index)
  @indexes.size - 1
}

// Adds each row that has one of these objects.
pub fn Combinations.find_naming(self, slots: SparseSlots, edit rows: BitSet) {
  // Chains jump about in memory, so if they have many of the rows, it's quicker to read them all.
  var budget = @row_count / 3
  for role, heads in @heads {
    for slot in heads.keys_among(slots) {
      if budget < 0 { break }
      @each_in_chain(role, heads.at(slot), row => {
        rows.add(row)
        budget -= 1
      })
    }
  }

  if budget >= 0 { return }
  @each_row(row => {
    if @roles_among(row, slots) != 0 { rows.add(row) }
  })
}

// Takes the row out of its chains in these roles. Each of its others has to be dropped whole, by
// `drop_chains`, which is quicker than taking out each of its rows.
pub inline fn Combinations.remove(edit self, row: Row, chained_roles: RoleSet) {
  var left = chained_roles
  while left != 0 {
    @unchain(row, left.trailing_zeros())
    left &= left - 1
  }

  for at in 0..@indexes.size {
    key = @key(row)
    @indexes[at].remove(row, key)
  }

  @cell(row, 0).neighbors = Neighbors { next: @first_vacant, previous: row }
  @first_vacant = row
  @size -= 1
}

// Every row that has one of these objects has to have been removed.
pub fn Combinations.drop_chains(edit self, slots: SparseSlots) {
  for edit heads in @heads { heads.remove_all(slots) }
}

fn Combinations.unchain(edit self, row: Row, role: Size) {
  slot = @slot(row, role)
  Neighbors { next, previous } = @cell(row, role).neighbors
  if next != no_row { @cell(next, role).neighbors.previous = previous }
  if previous != no_row {
    @cell(previous, role).neighbors.next = next
  } else if next != no_row {
    @heads[role].set(slot, next)
  } else {
    @heads[role].remove(slot)
  }
}

// Whether most rows would be vacant if this many were left, so that it's worth compacting.
pub fn Combinations.would_be_sparse(self, size: Size) -> Bool {
  @row_count > 32 and size * 4 < @row_count
}

// Keeps only some rows, closes the gaps and gives back the memory. Returns each row's old number.
pub inline fn Combinations.compact(edit self, keep: fn(Row) -> Bool) -> ignorable List<Row> {
  var packed = Combinations.new(@width), old_rows = List<Row>()
  @each_row(row => {
    if not keep(row) { return }
    packed.add(@key(row))
    old_rows.push(row)
  })

  self = packed
  old_rows
}

fn HashIndex.add(edit self, row: Row, key: Key) {
  next = @heads.put(hash_of(@roles, key), row) else no_row
  @neighbors.grow_to(Int(row) + 1, Neighbors {})
  @neighbors[row] = Neighbors { next }
  if next != no_row { @neighbors[next].previous = row }
}

fn HashIndex.remove(edit self, row: Row, key: Key) {
  Neighbors { next, previous } = @neighbors[row]
  if next != no_row { @neighbors[next].previous = previous }
  if previous != no_row {
    @neighbors[previous].next = next
  } else if next != no_row {
    @heads[hash_of(@roles, key)] = next
  } else {
    _ = @heads.swap_remove(hash_of(@roles, key))
  }
}

fn hash_of(roles: RoleSet, key: Key) -> u64 {
  var hash: u64 = 0
  for role in 0..max_roles {
    if has_role(roles, role) { hash = (hash +% u64(key[role])) *% 0x9e37_79b9_7f4a_7c15 }
  }

  hash
}
