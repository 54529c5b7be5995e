import bitset { BitSet }

fn Rolls.members_of(self, rolls: [RollNumber]) -> List<Member> {
  var found = List<Member>()
  @find(rolls, edit found)
  found.sorted()
}

test "a member is on the last roll that it was put on, and no other" {
  var rolls = Rolls.new()
  for member in [u32(5), 70, 900] { rolls.put(member, 0) }
  rolls.put(5, 2)
  rolls.put(70, 0)
  expect rolls.members_of([0]) == [70, 900] and rolls.members_of([1, 2, 3]) == [5]
  rolls.put(900, none)
  rolls.remove_all(SparseSlots.new(BitSet.of([5, 6])))
  expect rolls.members_of([0, 1, 2]) == [70]
}
