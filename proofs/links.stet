// Why a search of just the objects that have links finds all that can be reached.
part of links

spec fn Links.stands_for_one(self, sources: Sources, link: Link) -> Bool {
  any from: Slot, to: Slot {
    @has(from, to)
      and sources.has(from)
      and sources.has(to)
      and link.from == sources.place(from)
      and link.to == sources.place(to)
  }
}

proof fn held_is_reached(links: Links, held: BitSet, slot: Slot) {
  about links.can_reach(held, slot)
  claim if held.has(slot) { links.can_reach(held, slot) }
}

proof fn target_is_reached(links: Links, held: BitSet, from: Slot, to: Slot) {
  about links.can_reach(held, from), links.has(from, to)
  claim if links.can_reach(held, from) and links.has(from, to) { links.can_reach(held, to) }

  prove every path: Path {
    if links.is_path(held, path.slots, from) and links.has(from, to) { links.can_reach(held, to) }
  } by {
    follow(links, held, Path { slots: path.slots + [from] }, to)
  }
}

proof fn follow(links: Links, held: BitSet, path: Path, end: Slot) {
  require links.is_path(held, path.slots, end)
  claim links.can_reach(held, end)
}

pub proof fn last_step(links: Links, held: BitSet, slot: Slot) {
  claim if links.can_reach(held, slot) {
    held.has(slot) or any from: Slot { links.has(from, slot) and links.can_reach(held, from) }
  }
}

proof fn positions_differ(sources: Sources) {
  claim every slot: Slot {
    if sources.has(slot) { sources.place(slot) < sources.count }
  } by {
    blocks.all_bits_give_rank(sources.words[slot / block_size])
  }

  claim every a: Slot, b: Slot {
    if sources.has(a) and sources.has(b) and a < b { sources.place(a) < sources.place(b) }
  }
}

proof fn sources_are_traced(
  links: Links,
  sources: Sources,
  held: BitSet,
  is_root: [Bool],
  between: [Link],
  is_reached: [Bool],
) {
  require every bundle, _ in links.targets { sources.has(bundle.from) }
  require is_root.size == sources.count
  require every slot: Slot {
    if sources.has(slot) { is_root.get(sources.place(slot)) == held.has(slot) }
  }

  require every link in between { links.stands_for_one(sources, link) }
  require every from: Slot, to: Slot {
    if links.has(from, to) and sources.has(to) { sources.is_listed(between, from, to) }
  }

  require tracing.is_closed(is_reached, is_root, between),
    tracing.is_needed(is_reached, is_root, between)
  claim every slot: Slot {
    if sources.has(slot) {
      is_reached.get(sources.place(slot)) == links.can_reach(held, slot)
    }
  }

  // The sources that paths lead to are a closed set, so the search finds no others.
  positions_differ(sources)
  with_path = range_list(0, sources.count).map(at => has_path(links, sources, held, at))
  prove every slot: Slot {
    if sources.has(slot) {
      with_path.get(sources.place(slot)) == links.can_reach(held, slot)
    }
  }

  prove tracing.is_closed(with_path, is_root, between)
  prove every slot: Slot, path: Path {
    if sources.has(slot) and links.is_path(held, path.slots, slot) {
      is_reached.get(sources.place(slot)) == true
    }
  } by {
    path_is_found(links, sources, held, is_reached, path.slots, slot)
  }
}

spec fn has_path(links: Links, sources: Sources, held: BitSet, position: Int) -> Bool {
  every slot: Slot {
    if sources.has(slot) and sources.place(slot) == position { links.can_reach(held, slot) }
  }
}

proof fn path_is_found(
  links: Links,
  sources: Sources,
  held: BitSet,
  is_reached: [Bool],
  path: [Slot],
  end: Slot,
) {
  require every bundle, _ in links.targets { sources.has(bundle.from) }
  require every slot: Slot {
    if sources.has(slot) and held.has(slot) { is_reached.get(sources.place(slot)) == true }
  }

  require every from: Slot, to: Slot {
    if links.has(from, to) and sources.has(to) and is_reached.get(sources.place(from)) == true {
      is_reached.get(sources.place(to)) == true
    }
  }

  claim if sources.has(end) and links.is_path(held, path, end) {
    is_reached.get(sources.place(end)) == true
  }

  if path.last() is some(last) {
    path_is_found(links, sources, held, is_reached, path[..path.size - 1], last)
  }
}

// This is `position`, for proofs.
spec fn Sources.place(self, slot: Slot) -> Int {
  block = slot / block_size
  if block < @words.size {
    @counts_before[block] + blocks.rank(@words[block], slot % block_size)
  } else {
    0
  }
}

spec fn Sources.is_listed(self, between: [Link], from: Slot, to: Slot) -> Bool {
  any link in between { link.from == @place(from) and link.to == @place(to) }
}
