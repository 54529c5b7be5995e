// The caller's objects, the links between them, and which of them the caller holds.
import ./tracing { Link, Slot }

// Refers to an object without keeping it alive. Objects are numbered from 0 in the order that they
// were allocated. Slots are reused, but numbers never are.
pub type Object { pub readonly number: Size, pub readonly slot: Slot }

Object is Equal

// Which slot an object got depends on when the collections were, so it's left out.
Object is Shown {
  fn text(self) -> Text { "#{@number}" }
}

pub type Misuse = dead_object(Object) | not_held(Object) | not_linked(Object, Object)

Misuse is Shown {
  fn text(self) -> Text {
    match self {
      :dead_object(object) => "object {object} has been collected"
      :not_held(object) => "object {object} isn't held"
      :not_linked(from, to) => "object {from} has no link to {to}"
    }
  }
}

type Cell { number: Size, holds: u32, is_alive: Bool }

pub type ObjectHeap {
  cells: List<Cell> = [],
  vacant: List<Slot> = [],
  // How many times each link was made, so that unlinking takes no search.
  links: Map<Link, Size> = Map(),
  allocated_count: Size = 0,
  pub readonly alive_count: Size = 0,
}

pub fn ObjectHeap.new() -> ObjectHeap { ObjectHeap {} }

// The new object is held once.
pub fn ObjectHeap.allocate(edit self) -> Object {
  cell = Cell { number: @allocated_count, holds: 1, is_alive: true }
  slot = @vacant.pop() else { Slot.of(@cells.size) else panic("all 2^32 slots are in use") }
  if slot < @cells.size { @cells[slot] = cell } else { @cells.push(cell) }
  @allocated_count += 1
  @alive_count += 1
  Object { number: cell.number, slot }
}

pub fn ObjectHeap.is_alive(self, object: Object) -> Bool {
  @cells.get(object.slot) is some(cell) and cell.is_alive and cell.number == object.number
}

pub fn ObjectHeap.check_alive(self, object: Object) fails Misuse {
  if not @is_alive(object) { fail :dead_object(object) }
}

// Returns the slot's latest object, which may be dead.
pub fn ObjectHeap.object_at(self, slot: Slot) -> Object {
  Object { number: @cells[slot].number, slot }
}

pub fn ObjectHeap.hold(edit self, object: Object) fails Misuse {
  @check_alive(object)
  @cells[object.slot].holds += 1
}

pub fn ObjectHeap.release(edit self, object: Object) fails Misuse {
  @check_alive(object)
  edit cell = @cells[object.slot]
  if cell.holds == 0 { fail :not_held(object) }
  cell.holds -= 1
}

pub fn ObjectHeap.link(edit self, from: Object, to: Object) fails Misuse {
  @check_alive(from)
  @check_alive(to)
  @links.get_or_insert(Link { from: from.slot, to: to.slot }, 0) += 1
}

pub fn ObjectHeap.unlink(edit self, from: Object, to: Object) fails Misuse {
  @check_alive(from)
  @check_alive(to)
  link = Link { from: from.slot, to: to.slot }
  edit count = @links.get(link) else fail :not_linked(from, to)
  if count > 1 { count -= 1 } else { _ = @links.swap_remove(link) }
}

// Ends the life of each object that can't be reached, and returns which slots are still alive.
pub fn ObjectHeap.sweep(edit self) -> List<Bool> {
  is_alive = tracing.reachable(@cells.map(cell => cell.holds > 0), @links.keys())
  for slot, edit cell in @cells { cell.is_alive = is_alive[slot] }
  @links.retain((link, _) => is_alive[link.from])
  @alive_count = is_alive.count(alive => alive)
  is_alive
}

// Offers the slots of dead objects for reuse, apart from those that something still names.
pub fn ObjectHeap.recycle(edit self, is_named: [Bool]) {
  @vacant.clear()

  // The lowest slot is taken first, so objects that are allocated together stay near each other.
  for slot, cell in reverse @cells {
    if not cell.is_alive and not is_named[slot] { @vacant.push(u32(slot)) }
  }
}
