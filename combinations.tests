import random

fn matches(set: Combinations, index: Size, key: [Slot]) -> List<Row> {
  var rows = List<Row>()
  set.each_match(index, key, row => rows.push(row))
  rows.reversed()
}

fn plain_matches(model: [List<Slot>], roles: RoleSet, key: [Slot]) -> List<Row> {
  var rows = List<Row>()
  for row, other in model {
    is_match = [0, 1, 2].all(role => ((roles >> role) & 1) == 0 or other[role] == key[role])
    if is_match { rows.push(row) }
  }

  rows
}

test "every index finds what a search of a plain list finds" {
  var rng = random.new(each(0..4))
  spread = each(3, 40)
  var set = Combinations.new(3), model = List<List<Slot>>()
  indexes = List.filled_by(8, roles => set.index_on(u8(roles)))
  for step in 1..400 {
    key = List.filled_by(3, _ => u32(rng.below(spread)))
    expect set.find(key) == model.find(key)
    for roles, index in indexes {
      expect matches(set, index, key) == plain_matches(model, u8(roles), key)
    }

    if not model.has(key) {
      set.add(key)
      model.push(key)
    }

    if step % 150 == 0 {
      set.retain((_, objects) => objects[1] % 3 != key[1] % 3)
      model.retain(objects => objects[1] % 3 != key[1] % 3)
    }

    expect set.size == model.size
  }

  for row, objects in model { expect set.objects(row) == objects }
}

test "there's one combination of no objects" {
  var set = Combinations.new(0)
  expect set.find([]) is none
  set.add([])
  expect set.find([]) == 0 and matches(set, 0, []) == [0]
  set.retain((_, _) => false)
  expect set.find([]) is none
}

test "removing rows gives back their memory" {
  var set = Combinations.new(1)
  for slot in 0..1000 { set.add([u32(slot)]) }
  set.retain((row, _) => row == 500)
  expect set.find([500]) == 0 and set.indexes[0].buckets.size == 2
}
