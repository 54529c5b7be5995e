// An event that has none of a watcher's roles, such as a clock's tick, can't find it by an object.
// So a watcher is listed on a roll while it's in a state that such an event affects. States share a
// roll if the same such events affect them, so an event reads no watcher that it leaves alone.
import ./blocks { SparseSlots }
import ./slot_map { SlotMap }
import ./terms { is_distinct }

// A roll's position among those of one depth.
pub type RollNumber = u32

// A member is a watcher's row, or its slot if it has only one object.
pub type Member = u32

pub type Rolls { lists: List<List<Member>> = [], places: SlotMap<Place> = SlotMap.new() }
  claim every roll, list in @lists {
    every position, member in list {
      @places.lookup(member) is some(place) and place.roll == roll and place.position == position
    }
  }
  claim every member: Member {
    if @places.lookup(member) is some(place) {
      @lists.get(place.roll) is some(list) and list.get(place.position) == member
    }
  }

data Place { roll: RollNumber, position: u32 }

// The roll that the member is on, if any.
pub spec fn Rolls.roll_of(self, member: Member) -> RollNumber? { @places.lookup(member)?.roll }

pub fn Rolls.new() -> Rolls {
  claim every member: Member { result.roll_of(member) is none }

  Rolls {}
}

// Leaves the member on just this roll, or on none.
pub inline fn Rolls.put(edit self, member: Member, roll: RollNumber?) {
  claim every other: Member {
    @roll_of(other) == if other == member { roll } else { (old self).roll_of(other) }
  }

  if @places.has(member) {
    if @places.at(member).roll == roll { return }
    @remove(member)
  }

  if roll is some(number) { @add(member, number) }
}

fn Rolls.add(edit self, member: Member, roll: RollNumber) {
  claim every other: Member {
    @roll_of(other) == if other == member { roll } else { (old self).roll_of(other) }
  }

  @lists.grow_to(Int(roll) + 1, [])
  @places.add(member, Place { roll, position: u32(@lists[roll].size) })
  @lists[roll].push(member)
}

// The last on its roll fills the gap.
fn Rolls.remove(edit self, member: Member) {
  claim every other: Member {
    @roll_of(other) == if other == member { none } else { (old self).roll_of(other) }
  }

  place = @places.remove(member)
  last = @lists[place.roll].pop() else panic("a member's roll isn't empty")
  if last == member { return }
  @lists[place.roll][place.position] = last
  @places.set(last, place)
}

pub fn Rolls.remove_all(edit self, members: SparseSlots) {
  claim every member: Member {
    @roll_of(member) == if members.has(member) { none } else { (old self).roll_of(member) }
  }

  listed = @places.keys_among(members)
  for at, next in listed {
    invariant every member: Member {
      @roll_of(member) == if listed[..at].has(member) { none } else { (old self).roll_of(member) }
    }

    @remove(next)
  }
}

// Replaces the list with the members of these rolls.
pub fn Rolls.find(self, rolls: [RollNumber], edit found: List<Member>) {
  proved require is_distinct(rolls)
  claim is_distinct(found) and every member: Member {
    found.has(member) == (@roll_of(member) is some(roll) and rolls.has(roll))
  }

  found.clear()
  for at, next in rolls {
    invariant is_distinct(found) and every member: Member {
      found.has(member) == (@roll_of(member) is some(roll) and rolls[..at].has(roll))
    }

    if @lists.get(next) is some(list) { found.extend(list) }
  }
}
