// The links between objects. An object's links to one block of slots are kept together, as a
// bundle with a bit for each target, and a trace follows a whole bundle at once.
part proofs/links

import bitset { BitSet }
import ./blocks { SlotsIn, bit_of, block_of, block_size, has_slot, rank_in, word_of, words_of }
import ./terms { Slot }
import ./tracing { Link }

data Bundle { from: Slot, block: u32 }

pub type Links {
  targets: Map<Bundle, u64> = Map(),
  // How many more times than once a link was made.
  repeats: Map<Link, Size> = Map(),
  // A guess at the next link's position in `targets`, which saves hashing if it's right.
  latest: Size = 0,
}
  claim every link, count in @repeats { count > 0 and is_link(@targets, link.from, link.to) }

spec fn is_link(targets: Map<Bundle, u64>, from: Slot, to: Slot) -> Bool {
  targets.get(Bundle { from, block: u32(to / block_size) }) is some(word)
    and has_bit(word, to % block_size)
}

pub spec fn Links.has(self, from: Slot, to: Slot) -> Bool { is_link(@targets, from, to) }

// How many times the link has been made, less the times that it has been removed.
pub spec fn Links.count(self, from: Slot, to: Slot) -> Int {
  Int(@has(from, to)) + (@repeats.get(Link { from, to }) else 0)
}

// Whether one link's count has changed by this much, and no other's has.
pub spec fn Links.differs_from(self, before: Links, from: Slot, to: Slot, change: Int) -> Bool {
  every a: Slot, b: Slot {
    @count(a, b) == before.count(a, b) + if a == from and b == to { change } else { 0 }
  }
}

pub spec data Path { slots: List<Slot> }

// Whether some path of links leads to the slot from one that's held.
pub spec fn Links.can_reach(self, held: BitSet, slot: Slot) -> Bool {
  any path: Path { @is_path(held, path.slots, slot) }
}

// The path lists the slots that come before the end.
pub spec fn Links.is_path(self, held: BitSet, path: [Slot], end: Slot) -> Bool {
  last = path.last() else return held.has(end)
  @has(last, end) and @is_path(held, path[..path.size - 1], last)
}

pub fn Links.new() -> Links {
  claim every from: Slot, to: Slot { not result.has(from, to) }

  Links {}
}

pub fn Links.is_empty(self) -> Bool { @targets.is_empty() and @repeats.is_empty() }

pub inline fn Links.add(edit self, from: Slot, to: Slot) {
  claim @differs_from(old self, from, to, 1)

  bundle = Bundle { from, block: u32(block_of(to)) }
  if @latest < @targets.size and @targets.key_at(@latest) == bundle {
    set_bit(edit @targets.value_at(@latest), edit @repeats, from, to)
  } else {
    @add_elsewhere(from, to)
  }
}

fn Links.add_elsewhere(edit self, from: Slot, to: Slot) {
  claim @differs_from(old self, from, to, 1)

  @latest = @targets.position_or_insert(Bundle { from, block: u32(block_of(to)) }, 0)
  set_bit(edit @targets.value_at(@latest), edit @repeats, from, to)
}

inline fn set_bit(edit word: u64, edit repeats: Map<Link, Size>, from: Slot, to: Slot) {
  if (word & bit_of(to)) == 0 { word |= bit_of(to) } else { count_repeat(edit repeats, from, to) }
}

fn count_repeat(edit repeats: Map<Link, Size>, from: Slot, to: Slot) {
  repeats.get_or_insert(Link { from, to }, 0) += 1
}

// Returns false if there's no such link.
pub fn Links.remove(edit self, from: Slot, to: Slot) -> Bool {
  claim result == (old self).has(from, to)
  claim if result { @differs_from(old self, from, to, -1) } else { identical(self, old self) }

  link = Link { from, to }
  if edit @repeats.get(link) is some(count) {
    if count > 1 { count -= 1 } else { _ = @repeats.swap_remove(link) }
    return true
  }

  bundle = Bundle { from, block: u32(block_of(to)) }
  edit word = @targets.get(bundle) else return false
  if (word & bit_of(to)) == 0 { return false }
  word ^= bit_of(to)
  if word == 0 { _ = @targets.swap_remove(bundle) }
  true
}

// Returns the slots that can be reached from the held ones, and drops the links from the others.
pub fn Links.trace(edit self, held: BitSet, block_count: Size) -> BitSet {
  proved require every slot: Slot {
    if held.has(slot) { slot < block_count * block_size }
  }

  claim every slot: Slot { result.has(slot) == (old self).can_reach(held, slot) }
  claim every from: Slot, to: Slot {
    @count(from, to) == if result.has(from) { (old self).count(from, to) } else { 0 }
  }

  if @targets.is_empty() {
    prove every slot: Slot { @can_reach(held, slot) == held.has(slot) } by {
      last_step(self, held, slot)
    }

    return held
  }

  var dropped = List<Bundle>()
  reached = BitSet.of_words(@search(held, block_count, edit dropped))
  if dropped.is_empty() { return reached }

  // `retain` hashes every bundle that stays, so it's only quicker if many go.
  if dropped.size * 4 < @targets.size {
    for at, bundle in dropped {
      invariant every other: Bundle {
        @targets.get(other)
          == if dropped[..at].has(other) { none } else { (old @targets).get(other) }
      }

      _ = @targets.swap_remove(bundle)
    }
  } else {
    @targets.retain((bundle, _) => reached.has(bundle.from))
  }

  prove every from: Slot, to: Slot {
    is_link(@targets, from, to) == (is_link(old @targets, from, to) and reached.has(from))
  }

  @repeats.retain((link, _) => reached.has(link.from))
  reached
}

// Returns a word of the slots that can be reached for each block, and lists the others' bundles.
fn Links.search(self, held: BitSet, block_count: Size, edit dropped: List<Bundle>) -> List<u64> {
  proved require dropped.is_empty()
  proved require every slot: Slot {
    if held.has(slot) { slot < block_count * block_size }
  }

  claim every slot: Slot { has_slot(result, slot) == @can_reach(held, slot) }
  claim every bundle: Bundle {
    dropped.has(bundle) == (@targets.has(bundle) and not @can_reach(held, bundle.from))
  }

  sources = Sources.new(@targets, block_count)
  is_reached = @trace_sources(sources, held)
  held_words = words_of(held)
  var words = List.filled_by(block_count, block => word_of(held_words, block))
  for bundle, word in @targets {
    invariant every slot: Slot {
      if has_slot(words, slot) { @can_reach(held, slot) }
    }

    invariant every slot: Slot {
      if held.has(slot) { has_slot(words, slot) }
    }

    invariant every from: Slot, to: Slot {
      if @has(from, to) and @can_reach(held, from) {
        has_slot(words, to) or _rest.has(Bundle { from, block: u32(to / block_size) })
      }
    }

    invariant every other: Bundle {
      dropped.has(other)
        == (@targets.has(other) and not _rest.has(other) and not @can_reach(held, other.from))
    }

    prove sources.has(bundle.from) and @targets.get(bundle) == word
    prove every slot: Slot {
      if slot / block_size == bundle.block {
        @has(bundle.from, slot) == has_bit(word, slot % block_size)
      }
    }

    if is_reached[sources.position(bundle.from)] {
      add_word(edit words, bundle.block, word)
    } else {
      dropped.push(bundle)
    }
  }

  prove every slot: Slot {
    if @can_reach(held, slot) { has_slot(words, slot) }
  } by {
    last_step(self, held, slot)
  }

  words
}

inline fn add_word(edit words: [u64], block: Size, word: u64) {
  claim every slot: Slot {
    has_slot(words, slot)
      == (has_slot(old words, slot)
        or slot / block_size == block and has_bit(word, slot % block_size))
  }

  words[block] |= word
}

// A path only passes through objects that have links, so the search leaves out all the rest.
fn Links.trace_sources(self, sources: Sources, held: BitSet) -> List<Bool> {
  proved require every bundle, _ in @targets { sources.has(bundle.from) }
  claim every slot: Slot {
    if sources.has(slot) { result.get(sources.place(slot)) == @can_reach(held, slot) }
  }

  (is_root, between) = (sources.flags_of(held), @links_between(sources))
  is_reached = tracing.reachable(is_root, between)
  proof sources_are_traced(self, sources, held, is_root, between, is_reached)
  is_reached
}

fn Links.links_between(self, sources: Sources) -> List<Link> {
  proved require every bundle, _ in @targets { sources.has(bundle.from) }
  claim every link in result { @stands_for_one(sources, link) }
  claim every from: Slot, to: Slot {
    if @has(from, to) and sources.has(to) { sources.is_listed(result, from, to) }
  }

  var between = List<Link>()
  for bundle, word in @targets {
    invariant every link in between { @stands_for_one(sources, link) }
    invariant every from: Slot, to: Slot {
      if @has(from, to) and sources.has(to) {
        sources.is_listed(between, from, to)
          or _rest.has(Bundle { from, block: u32(to / block_size) })
      }
    }

    spec before = between
    for to in (SlotsIn { block: bundle.block, word: word & sources.words[bundle.block] }) {
      invariant _rest.block == bundle.block
      invariant every left: Slot {
        if _rest.has(left) { @has(bundle.from, left) and sources.has(left) }
      }

      invariant every link in between { @stands_for_one(sources, link) }
      invariant every link in before { between.has(link) }
      invariant every done: Slot {
        if done / block_size == bundle.block and @has(bundle.from, done) and sources.has(done) {
          _rest.has(done) or sources.is_listed(between, bundle.from, done)
        }
      }

      between.push(Link { from: sources.position(bundle.from), to: sources.position(to) })
    }
  }

  between
}

// The objects that have links, numbered in the order of their slots. Each list has an item for
// each block.
type Sources { words: List<u64>, counts_before: List<u32>, count: u32 }
  claim @counts_before.size == @words.size
  claim every block, word in @words { @counts_before[block] + word.count_ones() <= @count }
  claim every later in 0..@words.size {
    every block in 0..later {
      @counts_before[block] + @words[block].count_ones() <= @counts_before[later]
    }
  }

spec fn Sources.has(self, slot: Slot) -> Bool { has_slot(@words, slot) }

fn Sources.new(targets: Map<Bundle, u64>, block_count: Size) -> Sources {
  claim every bundle, _ in targets { result.has(bundle.from) }

  var words = List.filled(block_count, u64(0))
  for bundle, _ in targets { words[block_of(bundle.from)] |= bit_of(bundle.from) }

  var counts_before = List.filled(words.size, u32(0)), count: u32 = 0
  for at, word in words {
    invariant every block in 0..at { counts_before[block] + words[block].count_ones() <= count }
    invariant every later in 0..at {
      every block in 0..later {
        counts_before[block] + words[block].count_ones() <= counts_before[later]
      }
    }

    counts_before[at] = count
    count += u32(word.count_ones())
  }

  Sources { words, counts_before, count }
}

inline fn Sources.position(self, slot: Slot) -> u32 {
  claim result == @place(slot)

  @counts_before[block_of(slot)] + u32(rank_in(@words[block_of(slot)], slot))
}

// Says for each source whether it's in the set.
fn Sources.flags_of(self, slots: BitSet) -> List<Bool> {
  claim result.size == @count
  claim every slot: Slot {
    if @has(slot) { result.get(@place(slot)) == slots.has(slot) }
  }

  proof positions_differ(self)
  slot_words = words_of(slots)
  var flags = List.filled(@count, false)
  for block, word in @words {
    for found in (SlotsIn { block, word: word & word_of(slot_words, block) }) {
      invariant every slot: Slot {
        if _rest.has(slot) { @has(slot) and slots.has(slot) }
      }

      invariant every slot: Slot {
        if @has(slot) {
          flags.get(@place(slot))
            == (slots.has(slot) and slot / block_size <= block and not _rest.has(slot))
        }
      }

      flags[@position(found)] = true
    }
  }

  flags
}
