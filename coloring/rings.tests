type Node = Int where 0 <= it < 9

fn pairs_of(drawn: [(Node, Node)]) -> List<Pair> {
  drawn.filter(((a, b)) => a != b).map(((first, second)) => Pair { first, second })
}

test "the ring leaves out branches, detours and later pairs" {
  pairs = pairs_of([(0, 3), (3, 4), (4, 5), (5, 2), (0, 1), (1, 6), (1, 2), (2, 0), (6, 2)])
  expect first_odd_ring(pairs, 7).sorted() == [4, 6, 7]
}

test "any list that isn't two-sided has an odd ring" (drawn: List<(Node, Node)>) {
  pairs = pairs_of(drawn)
  ring = first_odd_ring(pairs, 9).map(at => pairs[at])
  expect if sides.is_two_sided(pairs, 9) { ring.is_empty() } else { ring.size % 2 == 1 }
  for node in 0..9 { expect ring.count(pair => pair.has(node)) is 0 | 2 }
}
