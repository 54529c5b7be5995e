// These are spread over three blocks, and include both ends of one.
const slots: List<Slot> = [0, 1, 63, 64, 65, 127, 128, 150]

type Few = Int where 0 <= it < 8

test "bundles reach what single links reach" (
  roots: List<Few>,
  added: List<(Few, Few)>,
  removed: List<(Few, Few)>,
) {
  var links = Links.new(), plain = List<Link>()
  for (from, to) in added {
    links.add(slots[from], slots[to])
    plain.push(Link { from: slots[from], to: slots[to] })
  }

  for (from, to) in removed {
    found = plain.find(Link { from: slots[from], to: slots[to] })
    expect links.remove(slots[from], slots[to]) == (found is not none)
    if found is some(at) { plain.remove(at) }
  }

  held = BitSet.of(roots.map(root => Size(slots[root])))
  expected = tracing.reachable(List.filled_by(192, slot => held.has(slot)), plain)
  reached = links.trace(held, 3)
  expect List.filled_by(192, slot => reached.has(slot)) == expected

  // Only the links from the objects that were reached are left.
  for link in plain {
    expect links.remove(link.from, link.to) == expected[link.from]
  }

  expect links.is_empty()
}
