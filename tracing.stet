// Finds the objects that can be reached from the roots.
import ./terms { Slot }

pub data Link { from: Slot, to: Slot }

// Takes and returns a flag for each slot. It doesn't recurse, so a chain can be of any length.
pub fn reachable(is_root: [Bool], links: [Link]) -> List<Bool> {
  require is_root.size <= 1 << 32, links.size < 1 << 32
  require every link in links { link.from < is_root.size and link.to < is_root.size }

  // Nothing that can be reached is missed, and nothing else is included.
  claim is_closed(result, is_root, links)
  claim is_needed(result, is_root, links)

  outgoing = Outgoing.new(is_root.size, links)
  var is_reached = copy is_root, pending = List<Slot>()
  for slot, is_held in is_root {
    invariant every link in links {
      if link.from < slot and is_root[link.from] { pending.has(link.from) }
    }

    if is_held { pending.push(u32(slot)) }
  }

  while pending.pop() is some(slot) {
    invariant includes(is_reached, is_root) and is_needed(is_reached, is_root, links)
    invariant every waiting in pending { waiting < is_root.size and is_reached[waiting] }

    // A slot that's been reached has had its links followed, or is waiting to.
    invariant every link in links {
      if is_reached[link.from] { is_reached[link.to] or pending.has(link.from) }
    }

    var left = outgoing.last[slot]
    while left > 0 {
      invariant is_reached[slot]
        and (left == 0 or (left <= links.size and links[left - 1].from == slot))
      invariant every at, link in links {
        if is_reached[link.from] {
          is_reached[link.to] or pending.has(link.from) or (link.from == slot and at < left)
        }
      }

      target = links[left - 1].to
      if not is_reached[target] {
        is_reached[target] = true
        pending.push(target)
      }

      left = outgoing.previous[left - 1]
    }
  }

  is_reached
}

// Chains together the links that leave each slot, from last to first. An entry is a link's position
// plus one, and 0 ends a chain.
type Outgoing { last: List<u32>, previous: List<u32> }

fn Outgoing.new(slot_count: Size, links: [Link]) -> Outgoing {
  require links.size < 1 << 32, every link in links { link.from < slot_count }
  claim result.last.size == slot_count and result.previous.size == links.size
  claim every slot, entry in result.last { is_last_before(links, slot, links.size, entry) }
  claim every at, entry in result.previous { is_last_before(links, links[at].from, at, entry) }

  var last = List.filled(slot_count, u32(0)), previous = List.filled(links.size, u32(0))
  for at, link in links {
    previous[at] = last[link.from]
    last[link.from] = u32(at + 1)
  }

  Outgoing { last, previous }
}

// Whether the entry stands for the last link out of the slot that's before the end.
spec fn is_last_before(links: [Link], slot: Int, end: Int, entry: Int) -> Bool {
  0 <= entry <= end <= links.size
    and (entry == 0 or links[entry - 1].from == slot)
    and every at in entry..end { links[at].from != slot }
}

pub spec fn includes(larger: [Bool], smaller: [Bool]) -> Bool {
  larger.size == smaller.size and every slot, is_set in smaller {
    if is_set { larger[slot] }
  }
}

// Whether a set of slots has every root, and has no link that leads out of it.
pub spec fn is_closed(slots: [Bool], is_root: [Bool], links: [Link]) -> Bool {
  includes(slots, is_root) and every link in links {
    if slots.get(link.from) == true { slots.get(link.to) == true }
  }
}

// Whether every closed set has these slots.
pub spec fn is_needed(slots: [Bool], is_root: [Bool], links: [Link]) -> Bool {
  every other: [Bool] {
    if is_closed(other, is_root, links) { includes(other, slots) }
  }
}
