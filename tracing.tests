type Few = u32 where it < 8

test "it finds what following links until nothing changes finds" (
  roots: List<Few>,
  pairs: List<(Few, Few)>,
) {
  links = pairs.map(((from, to)) => Link { from, to })
  is_root = List.filled_by(8, slot => roots.any(root => root == slot))
  var expected = copy is_root
  for _ in 0..8 {
    for link in links {
      if expected[link.from] { expected[link.to] = true }
    }
  }

  expect reachable(is_root, links) == expected
}

test "a cycle doesn't keep itself alive" {
  links = [Link { from: 1, to: 2 }, Link { from: 2, to: 1 }, Link { from: 2, to: 0 }]
  expect reachable([true, false, false], links) == [true, false, false]
}

test "an empty heap has nothing to reach" { expect reachable([], []).is_empty() }
