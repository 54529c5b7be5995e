// The links between objects. An object's links to one block of slots are kept together, as a
// bundle with a bit for each target, and a trace follows a whole bundle at once.
import bitset { BitSet }
import ./blocks { bit_of, block_of, each_slot, rank_in, word_of }
import ./tracing { Link, Slot }

data Bundle { from: Slot, block: u32 }

pub type Links {
  targets: Map<Bundle, u64> = Map(),
  // How many more times than once a link was made.
  repeats: Map<Link, Size> = Map(),
  // A guess at the next link's position in `targets`, which saves hashing if it's right.
  latest: Size = 0,
}

pub fn Links.new() -> Links { Links {} }

pub fn Links.is_empty(self) -> Bool { @targets.is_empty() and @repeats.is_empty() }

pub inline fn Links.add(edit self, from: Slot, to: Slot) {
  bundle = Bundle { from, block: u32(block_of(to)) }
  if @latest >= @targets.size or @targets.key_at(@latest) != bundle {
    return @add_elsewhere(bundle, to)
  }

  @add_to_latest(from, to)
}

fn Links.add_elsewhere(edit self, bundle: Bundle, to: Slot) {
  @latest = @targets.position_or_insert(bundle, 0)
  @add_to_latest(bundle.from, to)
}

inline fn Links.add_to_latest(edit self, from: Slot, to: Slot) {
  require @latest < @targets.size

  edit word = @targets.value_at(@latest)
  if (word & bit_of(to)) == 0 { word |= bit_of(to) } else { @repeat(from, to) }
}

fn Links.repeat(edit self, from: Slot, to: Slot) {
  @repeats.get_or_insert(Link { from, to }, 0) += 1
}

// Returns false if there's no such link.
pub fn Links.remove(edit self, from: Slot, to: Slot) -> Bool {
  link = Link { from, to }
  if edit @repeats.get(link) is some(count) {
    if count > 1 { count -= 1 } else { _ = @repeats.swap_remove(link) }
    return true
  }

  bundle = Bundle { from, block: u32(block_of(to)) }
  edit word = @targets.get(bundle) else return false
  if (word & bit_of(to)) == 0 { return false }
  word ^= bit_of(to)
  if word == 0 { _ = @targets.swap_remove(bundle) }
  true
}

// Returns the slots that can be reached from the held ones, and drops the links from the others.
pub fn Links.trace(edit self, held: BitSet, block_count: Size) -> BitSet {
  if @targets.is_empty() { return held }
  sources = Sources.new(@targets, block_count)
  is_reached = @trace_sources(sources, held)
  var words = List.filled_by(block_count, block => word_of(held, block)), dropped = List<Bundle>()
  for bundle, word in @targets {
    if is_reached[sources.position(bundle.from)] {
      words[bundle.block] |= word
    } else {
      dropped.push(bundle)
    }
  }

  reached = BitSet.of_words(words)
  if dropped.is_empty() { return reached }

  // `retain` hashes every bundle that stays, so it's only quicker if many go.
  if dropped.size * 4 < @targets.size {
    for bundle in dropped { _ = @targets.swap_remove(bundle) }
  } else {
    @targets.retain((bundle, _) => reached.has(bundle.from))
  }

  @repeats.retain((link, _) => reached.has(link.from))
  reached
}

// A path only passes through objects that have links, so the search leaves out all the rest.
fn Links.trace_sources(self, sources: Sources, held: BitSet) -> List<Bool> {
  var is_root = List<Bool>(), between = List<Link>()
  for block, word in sources.words { each_slot(block, word, slot => is_root.push(held.has(slot))) }

  for bundle, word in @targets {
    each_slot(bundle.block, word & sources.words[bundle.block], to => {
      between.push(Link { from: sources.position(bundle.from), to: sources.position(to) })
    })
  }

  tracing.reachable(is_root, between)
}

// The objects that have links, numbered in the order of their slots. Each list has an item for
// each block.
type Sources { words: List<u64>, counts_before: List<u32> }

fn Sources.new(targets: Map<Bundle, u64>, block_count: Size) -> Sources {
  var words = List.filled(block_count, u64(0)), count = 0
  for bundle, _ in targets { words[block_of(bundle.from)] |= bit_of(bundle.from) }
  counts_before = words.map(word => {
    before = u32(count)
    count += word.count_ones()
    before
  })

  Sources { words, counts_before }
}

inline fn Sources.position(self, slot: Slot) -> u32 {
  @counts_before[block_of(slot)] + u32(rank_in(@words[block_of(slot)], slot))
}
