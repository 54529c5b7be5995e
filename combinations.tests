import random

fn key_of(slots: [Int]) -> Key {
  var key = [u32(0); max_roles]
  for role, slot in slots { key[role] = u32(slot) }
  key
}

fn Combinations.rows_matching(edit self, roles: RoleSet, key: Key) -> List<Row> {
  var rows = List<Row>()
  @find_matches(roles, key, edit rows)
  rows.sorted()
}

fn plain_matches(model: Map<Row, Key>, roles: RoleSet, key: Key) -> List<Row> {
  model
    .filter((_, other) => {
      [0, 1, 2].all(role => ((roles >> role) & 1) == 0 or other[role] == key[role])
    })
    .keys()
    .sorted()
}

test "every set of roles finds what a search of a plain map finds" {
  var rng = random.new(each(0..4))
  spread = each(3, 7, 40)
  var set = Combinations.new(3), model = Map<Row, Key>()
  for step in 1..400 {
    key = key_of(List.filled_by(3, _ => rng.below(spread)))
    found = plain_matches(model, 0b111, key).first()
    expect set.find(key) == found
    for roles in 0..8 {
      expect set.rows_matching(u8(roles), key) == plain_matches(model, u8(roles), key)
    }

    if found is none { expect model.put(set.find_or_add(key), key) is none }
    if step % 150 == 0 {
      unnamed = SparseSlots.new(BitSet.of([Size(key[0])]))
      var rows = BitSet.new()
      set.find_naming(unnamed, edit rows)
      for row, other in model {
        expect rows.has(row) == other[..3].has(key[0])
        if other[1] % 3 == key[1] % 3 { rows.add(row) }
      }

      set.remove_all(rows.list().map(row => u32(row)), unnamed)
      model.retain((row, _) => not rows.has(row))
    }

    expect set.size() == model.size
  }

  for row, key in model { expect set.key(row) == key }

  // Only the middle spread makes every object's chain long.
  if spread == 7 { expect not set.indexes.is_empty() }
}

test "removing rows gives back their memory" {
  var set = Combinations.new(1)
  for slot in 0..1000 { set.find_or_add(key_of([slot])) }
  expect set.would_be_sparse(999) and not set.would_be_sparse(500)
  set.remove_all([7], SparseSlots.new(BitSet.new()))
  expect set.compact(List.filled_by(1000, row => u32(row)).filter(row => row != 7 and row != 500))
    == [500]
  expect set.find(key_of([500])) == 0 and set.row_count() == 1
}
