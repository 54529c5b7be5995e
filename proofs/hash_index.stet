// Why an index's chains stay whole as rows come and go.
part of hash_index

spec fn has_chains(
  ledger: Ledger,
  roles: RoleSet,
  heads: Map<u64, Row>,
  neighbors: [Neighbors],
) -> Bool {
  chains.is_chained(
    ledger,
    key => hash(roles, key),
    id => heads.get(id),
    row => links_of(neighbors, row),
  )
}

spec fn links_of(neighbors: [Neighbors], row: Row) -> Neighbors {
  neighbors.get(row) else Neighbors {}
}

spec fn hash(roles: RoleSet, key: Key) -> u64 {
  opaque

  hash_up_to(roles, key, max_roles)
}

spec fn hash_up_to(roles: RoleSet, key: Key, end: Int) -> u64 {
  if end <= 0 or end > max_roles { return 0 }
  before = hash_up_to(roles, key, end - 1)
  if has_bit(roles, end - 1) { mix(before, key[end - 1]) } else { before }
}

proof fn matching_keys_hash_alike(roles: RoleSet, a: Key, b: Key) {
  about hash(roles, a), hash(roles, b)
  claim if matches(a, b, roles) { hash(roles, a) == hash(roles, b) }
}

proof fn push_keeps_index(
  before: HashIndex,
  heads: Map<u64, Row>,
  neighbors: [Neighbors],
  added: Row,
  key: Key,
) {
  require added != no_row, before.key_of(added) is none

  own = hash(before.roles, key)

  require every id: u64 {
    heads.get(id) == if id == own { added } else { before.heads.get(id) }
  }

  require every row: Row {
    if row == added or before.key_of(row) is not none {
      links_of(neighbors, row)
        == chains.after_push(row, links_of(before.neighbors, row), added, before.heads.get(own))
    }
  }

  claim has_chains(before.ledger.with_row(added, key), before.roles, heads, neighbors)

  chains.push_keeps_chains(
    before.ledger,
    each => hash(before.roles, each),
    id => before.heads.get(id),
    row => links_of(before.neighbors, row),
    id => heads.get(id),
    row => links_of(neighbors, row),
    added,
    key,
  )
}

proof fn removal_keeps_index(
  before: HashIndex,
  heads: Map<u64, Row>,
  neighbors: [Neighbors],
  removed: Row,
  own: u64,
) {
  require before.key_of(removed) is some(key) and hash(before.roles, key) == own

  gap = links_of(before.neighbors, removed)

  require every id: u64 {
    heads.get(id)
      == if id == own {
        chains.head_after_removal(before.heads.get(id), gap)
      } else {
        before.heads.get(id)
      }
  }

  require every row: Row {
    if before.key_of(row) is not none {
      links_of(neighbors, row) == chains.after_removal(row, links_of(before.neighbors, row), gap)
    }
  }

  claim has_chains(before.ledger.without(removed), before.roles, heads, neighbors)
  claim every row: Row {
    if row != removed and before.key_of(row) is some(key) { heads.has(hash(before.roles, key)) }
  }

  chains.removal_keeps_chains(
    before.ledger,
    each => hash(before.roles, each),
    id => before.heads.get(id),
    row => links_of(before.neighbors, row),
    id => heads.get(id),
    row => links_of(neighbors, row),
    removed,
    own,
  )
}
