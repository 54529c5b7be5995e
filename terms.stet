// The terms that every part of the package uses for objects and their combinations. Roles and
// states are in rules.stet.
import bitset { BitSet }
import ./rules { Depth, RoleSet, max_roles }

// An object's place in the heap.
pub type Slot = u32

// A combination's position. It only changes when its table is compacted.
pub type Row = u32

// The slot of each role's object. Only the roles that a call is about are read.
pub type Key = [Slot; max_roles]

pub inline fn pair(first: Slot, second: Slot) -> Key { [first, second, 0, 0, 0, 0, 0, 0] }

// Whether two keys have the same objects in the first few roles.
pub spec fn agree(a: Key, b: Key, depth: Int) -> Bool {
  every role in 0..max_roles { role >= depth or a[role] == b[role] }
}

// Whether two keys have the same objects in these roles.
pub spec fn matches(a: Key, b: Key, roles: RoleSet) -> Bool {
  every role in 0..max_roles { not has_bit(roles, role) or a[role] == b[role] }
}

// The key with just its first few roles, so that keys which agree become equal.
pub spec fn prefix(key: Key, depth: Int) -> Key {
  opaque

  claim every role in 0..max_roles {
    result[role] == if role < depth { key[role] } else { 0 }
  }

  [
    kept_slot(key, 0, depth),
    kept_slot(key, 1, depth),
    kept_slot(key, 2, depth),
    kept_slot(key, 3, depth),
    kept_slot(key, 4, depth),
    kept_slot(key, 5, depth),
    kept_slot(key, 6, depth),
    kept_slot(key, 7, depth),
  ]
}

spec fn kept_slot(key: Key, role: Int, depth: Int) -> Slot {
  if role < depth { key.get(role) else 0 } else { 0 }
}

pub proof fn prefixes_agree(a: Key, b: Key, depth: Int) {
  about prefix(a, depth), prefix(b, depth)
  claim (prefix(a, depth) == prefix(b, depth)) == agree(a, b, depth)
}

// This is `prefix`, for code.
pub fn first_objects(key: Key, depth: Depth) -> Key {
  claim result == prefix(key, depth)

  var first = key
  for role in depth..max_roles { first[role] = 0 }
  first
}

// Those of the key's first few roles whose objects are among the slots.
pub spec fn roles_in(key: Key, depth: Int, slots: BitSet) -> RoleSet {
  opaque

  claim every role in 0..max_roles {
    has_bit(result, role) == (role < depth and slots.has(key[role]))
  }

  if depth <= 0 { return 0 }
  earlier = roles_in(key, depth - 1, slots)
  if key.get(depth - 1) is some(slot) and slots.has(slot) {
    earlier | u8(1 << (depth - 1))
  } else {
    earlier
  }
}

pub fn roles_among(key: Key, depth: Depth, slots: BitSet) -> RoleSet {
  claim result == roles_in(key, depth, slots)

  var roles: RoleSet = 0
  for role in 0..depth {
    if slots.has(key[role]) { roles |= u8(1 << role) }
  }

  roles
}

pub proof fn same_slots_same_roles(a: Key, first: Int, b: Key, second: Int, slots: BitSet) {
  about roles_in(a, first, slots), roles_in(b, second, slots)
  claim if every role in 0..max_roles {
    (role < first and slots.has(a[role])) == (role < second and slots.has(b[role]))
  } {
    roles_in(a, first, slots) == roles_in(b, second, slots)
  }
}

pub spec fn is_distinct(items: [u32]) -> Bool {
  every later, item in items {
    every at in 0..later { items[at] != item }
  }
}
