test "an object lives while it's held, or linked from one that lives" {
  var heap = ObjectHeap.new()
  plan = heap.allocate()
  roster = heap.allocate()
  heap.link(plan, roster)
  heap.link(roster, plan)
  heap.release(roster)
  expect heap.sweep() == [true, true]
  heap.release(plan)
  expect heap.sweep() == [false, false]
  expect heap.alive_count == 0 and heap.links.is_empty()
}

test "holds and links are counted" {
  var heap = ObjectHeap.new()
  plan = heap.allocate()
  roster = heap.allocate()
  heap.hold(plan)
  heap.release(plan)
  heap.link(plan, roster)
  heap.link(plan, roster)
  heap.release(roster)
  heap.unlink(plan, roster)
  expect heap.sweep() == [true, true]
  heap.unlink(plan, roster)
  expect heap.sweep() == [true, false]
}

test "a slot is reused once nothing names it, and its old object stays dead" {
  var heap = ObjectHeap.new()
  first = heap.allocate()
  heap.release(first)
  _ = heap.sweep()
  heap.recycle([true])
  expect heap.allocate().slot == 1 and heap.object_at(0) == first
  heap.recycle([false, false])
  third = heap.allocate()
  expect third.slot == first.slot and third.number == 2
  expect heap.is_alive(third) and not heap.is_alive(first)
}

test "a misuse is refused, and changes nothing" {
  var heap = ObjectHeap.new()
  dead = heap.allocate()
  held = heap.allocate()
  loose = heap.allocate()
  heap.release(dead)
  _ = heap.sweep()
  heap.release(loose)
  before = copy heap
  expect heap.hold(dead) fails :dead_object(_)
  expect heap.release(dead) fails :dead_object(_)
  expect heap.link(held, dead) fails :dead_object(_)
  expect heap.link(dead, held) fails :dead_object(_)
  expect heap.unlink(held, dead) fails :dead_object(_)
  expect heap.unlink(dead, held) fails :dead_object(_)
  expect heap.release(loose) fails :not_held(_)
  expect heap.unlink(held, loose) fails :not_linked(_, _)
  expect heap == before
}
