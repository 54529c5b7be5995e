// A set of combinations of objects, in which any chosen set of roles can be looked up.
part proofs/combinations

import bitset { BitSet }
import ./blocks { SparseSlots }
import ./chains { no_row }
import ./futures
import ./hash_index { HashIndex }
import ./rows { Rows }
import ./rules { Depth, RoleSet, has_role, max_roles }
import ./terms { Key, Row, Slot, agree, is_distinct, matches, pair, roles_in }

// A search for several roles reads this much of a chain, before it turns to a hash index.
const short_chain = 12

pub type Combinations { rows: Rows, indexes: List<HashIndex> = [] }
  claim @rows.is_whole()
  claim every index in @indexes { is_index_of(@rows, index) }
  // No combination has two rows.
  claim every a: Row, b: Row {
    if @rows.key_of(a) is some(first)
        and @rows.key_of(b) is some(second)
        and agree(first, second, @rows.width) {
      a == b
    }
  }

// What a search walks along: a role's chain, or a hash index's.
type Route = chain(Size) | index(Size)

// This is what the other claims mean by the set's contents. It's none for a vacant row.
pub spec fn Combinations.key_of(self, row: Row) -> Key? { @rows.key_of(row) }

// Whether this is the row of the key's combination.
pub spec fn Combinations.is_row_of(self, row: Row, key: Key) -> Bool {
  @key_of(row) is some(own) and agree(own, key, @width())
}

pub spec fn Combinations.has(self, key: Key) -> Bool {
  any row: Row { @is_row_of(row, key) }
}

pub spec fn Combinations.has_among(self, rows: [Row], key: Key) -> Bool {
  any row in rows { @is_row_of(row, key) }
}

// Whether one of the row's objects is among the slots.
pub spec fn Combinations.names_any(self, row: Row, slots: BitSet) -> Bool {
  @key_of(row) is some(key) and any role in 0..@width() { slots.has(key[role]) }
}

// Whether they have the same rows, though perhaps not the same indexes.
pub spec fn Combinations.is_same_as(self, before: Combinations) -> Bool {
  identical(@rows, before.rows)
}

// Whether each row that was in use still has its combination.
pub spec fn Combinations.has_grown_from(self, before: Combinations) -> Bool {
  @width() == before.width() and every row: Row {
    before.key_of(row) is none or @key_of(row) == before.key_of(row)
  }
}

pub spec fn have_grown(tables: [Combinations], before: [Combinations]) -> Bool {
  tables.size == before.size and every at, table in tables { table.has_grown_from(before[at]) }
}

pub spec fn have_same_rows(tables: [Combinations], before: [Combinations]) -> Bool {
  tables.size == before.size and every at, table in tables { table.is_same_as(before[at]) }
}

// Whether this is the key's row, and no other row has changed.
pub spec fn Combinations.is_after_adding(self, before: Combinations, row: Row, key: Key) -> Bool {
  @width() == before.width() and @is_row_of(row, key) and every other: Row {
    @key_of(other) == before.key_of(other) or other == row and before.key_of(row) is none
  }
}

pub fn Combinations.new(width: Depth) -> Combinations {
  claim result.width() == width and every row: Row { result.key_of(row) is none }

  Combinations { rows: Rows.new(width) }
}

// An importer's release only takes a proof-only table that's made straight from a real one.
pub inline fn Combinations.for_proofs(self) -> ProofOnly<Combinations> {
  claim identical(result, self)

  proof_only(self)
}

pub inline fn Combinations.width(self) -> Depth { @rows.width }

pub inline fn Combinations.size(self) -> Size {
  claim if result == 0 {
    every row: Row { @key_of(row) is none }
  }

  @rows.size
}

// This includes the vacant rows.
pub inline fn Combinations.row_count(self) -> Size { @rows.count }

pub inline fn Combinations.is_used(self, row: Row) -> Bool { @rows.is_used(row) }

pub inline fn Combinations.slot(self, row: Row, role: Size) -> Slot { @rows.slot(row, role) }

pub inline fn Combinations.key(self, row: Row) -> Key { @rows.key(row) }

// Returns the key with the row's objects in its first roles.
pub inline fn Combinations.key_over(self, row: Row, key: Key) -> Key {
  claim every role in @width()..max_roles { result[role] == key[role] }
  claim @key_of(row) is none or @is_row_of(row, result)

  var own = key
  for role in 0..@width() { own[role] = @slot(row, role) }
  own
}

pub inline fn Combinations.prefetch(self, row: Row) { @rows.prefetch(row) }

// Returns the roles in which the row has one of these objects.
pub inline fn Combinations.roles_among(self, row: Row, slots: SparseSlots) -> RoleSet {
  claim every key: Key {
    if @is_row_of(row, key) { result == roles_in(key, @width(), slots.slots) }
  } by {
    futures.same_roles(result, roles_in(key, @width(), slots.slots))
  }

  claim if @key_of(row) is some(key) {
    every role in 0..max_roles {
      has_bit(result, role) == (role < @width() and slots.has(key[role]))
    }
  }

  if @width() == 2 {
    return u8(Int(slots.has(@slot(row, 0))) + 2 * Int(slots.has(@slot(row, 1))))
  }

  var roles: RoleSet = 0
  for role in 0..@width() {
    invariant if @key_of(row) is some(key) {
      every done in 0..max_roles {
        has_bit(roles, done) == (done < role and slots.has(key[done]))
      }
    }

    roles |= u8(Int(slots.has(@slot(row, role))) << role)
  }

  roles
}

pub fn Combinations.find_or_add(edit self, key: Key) -> ignorable Row {
  claim every other: Key {
    @has(other) == ((old self).has(other) or agree(other, key, @width()))
  }

  claim @is_after_adding(old self, result, key)

  @find(key) else @add(key)
}

// This is `find_or_add` for a width of two, which is the usual case, and is quicker with no loops.
pub inline fn Combinations.find_or_add_pair(edit self, first: Slot, second: Slot) -> Row {
  claim @is_after_adding(old self, result, pair(first, second))

  if @rows.names(0, first) and @rows.names(1, second) or not @indexes.is_empty() {
    return @find_or_add(pair(first, second))
  }

  @rows.add(2, pair(first, second))
}

fn Combinations.add(edit self, key: Key) -> ignorable Row {
  proved require not @has(key)
  claim @is_after_adding(old self, result, key)

  row = @rows.add(@rows.width, key)
  for at in 0..@indexes.size {
    invariant every done in 0..at { is_index_of(@rows, @indexes[done]) }
    invariant every left in at..@indexes.size { identical(@indexes[left], (old @indexes)[left]) }

    @indexes[at].add(row, key)
  }

  row
}

// It may build an index.
pub fn Combinations.find(edit self, key: Key) -> Row? {
  claim @is_same_as(old self)
  claim if result is some(row) { @is_row_of(row, key) } else { not @has(key) }

  roles = rules.first_roles(@width())
  route = @choose_route(roles, key) else return none
  var row = @first(route, roles, key)
  while row != no_row {
    invariant every other: Row {
      if @is_row_of(other, key) { @is_ahead(route, row, other) }
    }

    if @row_matches(row, roles, key) { return row }
    row = @next(route, row)
  }

  none
}

// Whether the row has the key's objects in these roles.
pub spec fn Combinations.is_match(self, row: Row, roles: RoleSet, key: Key) -> Bool {
  @key_of(row) is some(own) and matches(own, key, roles)
}

// Replaces the list with the rows that match. It may build an index.
pub inline fn Combinations.find_matches(
  edit self,
  roles: RoleSet,
  key: Key,
  edit found: List<Row>,
) {
  require roles < 1 << @width()
  claim @is_same_as(old self)
  claim is_distinct(found) and every row: Row { found.has(row) == @is_match(row, roles, key) }

  found.clear()
  route = @choose_route(roles, key) else return
  var row = @first(route, roles, key)
  while row != no_row {
    invariant every other: Row {
      if @is_match(other, roles, key) {
        found.has(other) or @is_ahead(route, row, other)
      } else {
        not found.has(other)
      }
    }

    invariant is_distinct(found) and every other in found { not @is_ahead(route, row, other) }

    if @row_matches(row, roles, key) { found.push(row) }
    row = @next(route, row)
  }
}

// Replaces the list with the rows that have this object in this role.
pub inline fn Combinations.find_with(self, role: Size, slot: Slot, edit found: List<Row>) {
  require role < @width()
  claim every row: Row {
    found.has(row) == (@key_of(row) is some(key) and key[role] == slot)
  }

  found.clear()
  var row = @rows.first(role, slot)
  while row != no_row {
    invariant row == no_row or @key_of(row) is some(key) and key[role] == slot
    invariant every other: Row {
      if @key_of(other) is some(key) and key[role] == slot {
        found.has(other) or @rows.is_ahead(role, row, other)
      } else {
        not found.has(other)
      }
    }

    found.push(row)
    row = @rows.next(role, row)
  }
}

// Whether more than one row has this object in this role.
pub fn Combinations.has_several(self, role: Size, slot: Slot) -> Bool {
  require role < @width()

  first = @rows.first(role, slot)
  first != no_row and @rows.next(role, first) != no_row
}

pub fn Combinations.used_rows(self) -> List<Row> {
  claim every row: Row { result.has(row) == (@key_of(row) is not none) }
  claim every later, row in result {
    every at in 0..later { result[at] < row }
  }

  var used = List<Row>()
  used.reserve(@rows.size)
  for at in 0..@rows.count {
    invariant every row: Row { used.has(row) == (row < at and @key_of(row) is not none) }

    if @rows.is_used(u32(at)) { used.push(u32(at)) }
  }

  used
}

// Returns none if it finds that no row matches.
inline fn Combinations.choose_route(edit self, roles: RoleSet, key: Key) -> Route? {
  proved require roles < 1 << @width()
  claim @is_same_as(old self)
  claim if result is some(route) {
    @can_follow(route, roles)
  } else {
    every row: Row { not @is_match(row, roles, key) }
  }

  for role in 0..@width() {
    if has_role(roles, role) and not @rows.names(role, key[role]) { return none }
  }

  if @role_to_follow(roles, key) is some(role) { return :chain(role) }
  :index(@index_on(roles))
}

inline fn Combinations.first(self, route: Route, roles: RoleSet, key: Key) -> Row {
  proved require @can_follow(route, roles)
  claim (result == no_row) == (@key_of(result) is none)
  claim every row: Row {
    if @is_match(row, roles, key) { @is_ahead(route, result, row) }
  }

  match route {
    :chain(role) => @rows.first(role, key[role])
    :index(at) => @indexes[at].first(key)
  }
}

inline fn Combinations.next(self, route: Route, row: Row) -> Row {
  proved require @key_of(row) is not none and if route is :chain(role) { role < @width() }
  claim (result == no_row) == (@key_of(result) is none)
  claim every other: Row {
    @is_ahead(route, result, other) == (@is_ahead(route, row, other) and other != row)
  }

  match route {
    :chain(role) => @rows.next(role, row)
    :index(at) => @indexes[at].next(row)
  }
}

// Returns a role whose chain has few rows that don't match, unless there's an index to use.
fn Combinations.role_to_follow(self, roles: RoleSet, key: Key) -> Size? {
  proved require roles < 1 << @width()
  claim if result is some(role) { role < @width() and has_bit(roles, role) }

  if roles.is_power_of_two() { return roles.trailing_zeros() }
  if @indexes.any(index => index.roles == roles) { return none }
  for role in 0..@width() {
    if not has_role(roles, role) { continue }
    var row = @rows.first(role, key[role])
    for _ in 0..short_chain {
      if row != no_row { row = @rows.next(role, row) }
      if row == no_row { return role }
    }
  }

  none
}

inline fn Combinations.row_matches(self, row: Row, roles: RoleSet, key: Key) -> Bool {
  proved require roles < 1 << @width() and @key_of(row) is not none
  claim result == @is_match(row, roles, key)

  for role in 0..@width() {
    if has_role(roles, role) and @slot(row, role) != key[role] { return false }
  }

  true
}

fn Combinations.index_on(edit self, roles: RoleSet) -> Size {
  proved require roles < 1 << @width()
  claim @is_same_as(old self) and @can_follow(:index(result), roles)

  if @indexes.find_where(index => index.roles == roles) is some(found) { return found }
  var index = HashIndex.new(roles)
  for at in 0..@rows.count {
    invariant index.roles == roles and every row: Row {
      if row < at and @key_of(row) is some(key) {
        index.key_of(row) is some(other) and agree(key, other, @width())
      } else {
        index.key_of(row) is none
      }
    }

    if @rows.is_used(u32(at)) { index.add(u32(at), @key(u32(at))) }
  }

  @indexes.push(index)
  @indexes.size - 1
}

// Adds each row that has one of these objects.
pub fn Combinations.find_naming(self, slots: SparseSlots, edit found: BitSet) {
  claim every row: Row {
    found.has(row) == ((old found).has(row) or @names_any(row, slots.slots))
  }

  // Chains jump about in memory, so if they have many of the rows, it's quicker to read them all.
  var budget = @rows.count / 3
  for role, heads in @rows.heads {
    invariant @has_found(old found, found, slots.slots)

    spec before = found
    named = heads.keys_among(slots)
    for at, slot in named {
      invariant @has_found(old found, found, slots.slots) and every row: Row {
        if before.has(row) { found.has(row) }
      }

      invariant every row: Row {
        if @key_of(row) is some(key) and named[..at].has(key[role]) { found.has(row) }
      }

      if budget < 0 { return @scan_for(slots, edit found) }
      budget -= @add_chain(role, slot, edit found)
    }

    if budget < 0 { return @scan_for(slots, edit found) }
  }
}

// Returns the chain's length.
inline fn Combinations.add_chain(self, role: Size, slot: Slot, edit found: BitSet) -> Size {
  proved require role < @width()
  claim every row: Row {
    found.has(row) == ((old found).has(row) or @key_of(row) is some(key) and key[role] == slot)
  }

  var row = @rows.first(role, slot), length: Size = 0
  while row != no_row {
    invariant row == no_row or @key_of(row) is some(key) and key[role] == slot
    invariant every other: Row {
      if @key_of(other) is some(key) and key[role] == slot {
        found.has(other) or @rows.is_ahead(role, row, other)
      } else {
        found.has(other) == (old found).has(other)
      }
    }

    found.add(row)
    length += 1
    row = @rows.next(role, row)
  }

  length
}

fn Combinations.scan_for(self, slots: SparseSlots, edit found: BitSet) {
  claim every row: Row {
    found.has(row) == ((old found).has(row) or @names_any(row, slots.slots))
  }

  for at in 0..@rows.count {
    invariant every row: Row {
      found.has(row) == ((old found).has(row) or row < at and @names_any(row, slots.slots))
    }

    if @rows.is_used(u32(at)) and @roles_among(u32(at), slots) != 0 { found.add(at) }
  }
}

// The slots are of objects whose rows are all among those being removed.
pub fn Combinations.remove_all(edit self, removed: [Row], unnamed: SparseSlots) {
  proved require every row: Row {
    if @names_any(row, unnamed.slots) { removed.has(row) }
  }

  claim every key: Key {
    @has(key)
      == ((old self).has(key) and every row in removed { not (old self).is_row_of(row, key) })
  }

  claim @width() == (old self).width()
  claim every row: Row {
    @key_of(row) == if removed.has(row) { none } else { (old self).key_of(row) }
  }

  @rows.drop_chains(unnamed)
  for at, row in removed {
    invariant every other: Row {
      @rows.key_of(other) == if removed[..at].has(other) { none } else { (old @rows).key_of(other) }
    }

    invariant every role in 0..@rows.width, other: Row {
      if @rows.key_of(other) is some(key) and not removed.has(other) {
        @rows.has_chain(role, key[role])
      }
    }

    remove_row(edit @rows, edit @indexes, row)
  }
}

inline fn remove_row(edit rows: Rows, edit indexes: [HashIndex], row: Row) {
  require rows.is_used(row)
  proved require every index in indexes { is_index_of(rows, index) }
  claim every index in indexes { is_index_of(rows, index) }
  claim rows.is_after_removing(old rows, row)

  for at in 0..indexes.size { indexes[at].remove(row, rows.key(row)) }

  rows.remove(row)
}

// Whether most rows would be vacant if this many were removed, so that it's worth compacting.
pub fn Combinations.would_be_sparse(self, removed_count: Size) -> Bool {
  @rows.count > 32 and (@rows.size - removed_count) * 4 < @rows.count
}

// Removes some rows, closes the gaps and gives back the memory. Returns each row's old number.
pub fn Combinations.compact(edit self, removed_rows: [Row]) -> ignorable List<Row> {
  claim @is_after_compacting(old self, result)
  claim every row: Row {
    result.has(row) == ((old self).key_of(row) is not none and not removed_rows.has(row))
  }

  var removed = BitSet.new()
  for at, row in removed_rows {
    invariant every other: Row { removed.has(other) == removed_rows[..at].has(other) }

    removed.add(row)
  }

  var packed = Rows.new(@width()), old_rows = List<Row>()
  for at in 0..@rows.count {
    invariant packed.is_whole() and packed.is_packed() and packed.count == old_rows.size
    invariant is_renumbered(packed, @rows, old_rows)
    invariant every row: Row {
      old_rows.has(row) == (row < at and @key_of(row) is not none and not removed.has(row))
    }

    invariant every later, row in old_rows {
      row < at and every before in 0..later { old_rows[before] < row }
    }

    if removed.has(at) or not @rows.is_used(u32(at)) { continue }
    _ = packed.add(packed.width, @key(u32(at)))
    old_rows.push(u32(at))
  }

  self = Combinations { rows: packed }
  old_rows
}

pub fn Combinations.close_gaps(edit self) {
  claim @width() == (old self).width() and every key: Key { @has(key) == (old self).has(key) }

  old_rows = @compact([])
  prove every row: Row, key: Key {
    if (old self).is_row_of(row, key) { @has(key) }
  } by {
    compacting_keeps_rows(self, old self, old_rows, row, key)
  }
}

// Whether each row has the combination that the one with its old number had.
pub spec fn Combinations.is_after_compacting(self, before: Combinations, old_rows: [Row]) -> Bool {
  is_renumbered(@rows, before.rows, old_rows)
}
