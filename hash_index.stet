// Chains together the rows whose objects in some roles have the same hash.
part proofs/hash_index

import ./chains { Ledger, Neighbors, no_row }
import ./rules { RoleSet, has_role, max_roles }
import ./terms { Key, Row, matches }

pub type HashIndex {
  pub readonly roles: RoleSet,
  heads: Map<u64, Row> = Map(),
  neighbors: List<Neighbors> = [],
  ledger: ProofOnly<Ledger> = proof_only(Ledger.new()),
}
  claim has_chains(@ledger, @roles, @heads, @neighbors)
  claim every row: Row {
    if @ledger.keys.get(row) is some(key) {
      row < @neighbors.size and @heads.has(hash(@roles, key))
    }
  }

pub spec fn HashIndex.key_of(self, row: Row) -> Key? { @ledger.keys.get(row) }

// Whether a walk that's at one row has still to visit the other.
pub spec fn HashIndex.is_ahead(self, at: Row, other: Row) -> Bool {
  chains.is_ahead(@ledger, key => hash(@roles, key), at, other)
}

pub fn HashIndex.new(roles: RoleSet) -> HashIndex {
  claim result.roles == roles and every row: Row { result.key_of(row) is none }

  HashIndex { roles }
}

// Returns the start of a chain that has every row which matches the key, or `no_row`.
pub fn HashIndex.first(self, key: Key) -> Row {
  claim (result == no_row) == (@key_of(result) is none)
  claim every row: Row {
    if @key_of(row) is some(other) and matches(other, key, @roles) { @is_ahead(result, row) }
  }

  @heads.get(hash_of(@roles, key)) else no_row
}

pub inline fn HashIndex.next(self, row: Row) -> Row {
  proved require @key_of(row) is not none
  claim (result == no_row) == (@key_of(result) is none)
  claim every other: Row {
    @is_ahead(result, other) == (@is_ahead(row, other) and other != row)
  }

  @neighbors[row].next
}

pub fn HashIndex.add(edit self, row: Row, key: Key) {
  proved require row != no_row and @key_of(row) is none
  claim @roles == old @roles
  claim every other: Row {
    @key_of(other) == if other == row { key } else { (old self).key_of(other) }
  }

  next = @heads.put(hash_of(@roles, key), row) else no_row
  @neighbors.grow_to(Int(row) + 1, Neighbors {})
  @neighbors[row] = Neighbors { next }
  if next != no_row { @neighbors[next].previous = row }
  @ledger = proof_only(@ledger.with_row(row, key))
  proof push_keeps_index(old self, @heads, @neighbors, row, key)
}

pub fn HashIndex.remove(edit self, row: Row, key: Key) {
  proved require @key_of(row) is some(own) and matches(own, key, @roles)
  claim @roles == old @roles
  claim every other: Row {
    @key_of(other) == if other == row { none } else { (old self).key_of(other) }
  }

  Neighbors { next, previous } = @neighbors[row]
  if next != no_row { @neighbors[next].previous = previous }
  if previous != no_row {
    @neighbors[previous].next = next
  } else if next != no_row {
    @heads[hash_of(@roles, key)] = next
  } else {
    _ = @heads.swap_remove(hash_of(@roles, key))
  }

  @ledger = proof_only(@ledger.without(row))
  proof removal_keeps_index(old self, @heads, @neighbors, row, hash(@roles, key))
}

fn hash_of(roles: RoleSet, key: Key) -> u64 {
  claim result == hash(roles, key)

  var total: u64 = 0
  for role in 0..max_roles {
    if has_role(roles, role) { total = mix(total, key[role]) }
  }

  total
}

inline fn mix(total: u64, slot: u32) -> u64 { (total +% u64(slot)) *% 0x9e37_79b9_7f4a_7c15 }
