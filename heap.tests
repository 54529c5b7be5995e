test "an object lives while it's held, or linked from one that lives" {
  var heap = ObjectHeap.new(1)
  plan = heap.allocate()
  roster = heap.allocate()
  heap.link(plan, roster)
  heap.link(roster, plan)
  heap.release(roster)
  expect heap.sweep().is_empty()
  heap.release(plan)
  expect heap.sweep().list() == [0, 1]
  expect heap.alive_count == 0 and heap.links.is_empty()
}

test "holds and links are counted" {
  var heap = ObjectHeap.new(1)
  plan = heap.allocate()
  roster = heap.allocate()
  heap.hold(plan)
  heap.release(plan)
  heap.link(plan, roster)
  heap.link(plan, roster)
  heap.release(roster)
  heap.unlink(plan, roster)
  expect heap.sweep().is_empty()
  heap.unlink(plan, roster)
  expect heap.sweep().list() == [1]
}

test "a slot is reused once nothing names it, and its old object stays dead" {
  var heap = ObjectHeap.new(1)
  first = heap.allocate()
  heap.release(first)
  _ = heap.sweep()
  heap.recycle(BitSet.of([0]))
  expect heap.allocate().slot == 1 and heap.object_at(0) == first
  heap.recycle(BitSet.new())
  third = heap.allocate()
  expect third.slot == first.slot and third.number == 2
  expect heap.is_alive(third) and not heap.is_alive(first)
}

test "a misuse is refused, and changes nothing" {
  var heap = ObjectHeap.new(1)
  dead = heap.allocate()
  held = heap.allocate()
  loose = heap.allocate()
  heap.release(dead)
  _ = heap.sweep()
  heap.release(loose)
  before = copy heap
  expect heap.hold(dead) fails :dead_object(_)
  expect heap.release(dead) fails :dead_object(_)
  expect heap.link(held, dead) fails :dead_object(_)
  expect heap.link(dead, held) fails :dead_object(_)
  expect heap.unlink(held, dead) fails :dead_object(_)
  expect heap.unlink(dead, held) fails :dead_object(_)
  expect heap.release(loose) fails :not_held(_)
  expect heap.unlink(held, loose) fails :not_linked(_, _)
  expect heap == before
}

test "a block whose numbers aren't consecutive lists them, until it's empty again" {
  var heap = ObjectHeap.new(1)
  var objects = List.filled_by(2 * block_size, _ => heap.allocate())
  for object in objects[3..block_size + 5] { heap.release(object) }
  _ = heap.sweep()
  heap.recycle(BitSet.of([10]))
  newer = List.filled_by(2 * block_size, _ => heap.allocate())
  for object in objects {
    expect heap.is_alive(object) == not (3 <= object.number < 69)
  }

  for object in newer + [objects[10]] { expect heap.object_at(object.slot) == object }
  expect heap.numbers.map(numbers => numbers is not none) == [true, true, false]

  for object in (objects + newer).filter(object => heap.is_alive(object)) { heap.release(object) }
  _ = heap.sweep()
  heap.recycle(BitSet.new())
  expect heap.is_alive(heap.allocate()) and heap.numbers[0] is none
}
