import ./samples { board_after_a_round }

// A triangle with one side listed twice, and a branch at node 0. Pairs 0 and 1 have been played.
fn triangle() -> Board {
  board_after_a_round([[(1, 2), (0, 3)], [(0, 1)], [(0, 1)], [(0, 2)], [(3, 4)], [(4, 5)]])
}

test "the grounds for two extra rounds are an odd ring and a pair that's listed twice" {
  grounds = Grounds.search(triangle())
  expect grounds.extras_allowed() == 2
  expect [0, 1, 2, 3, 4, 5, 6].filter(id => grounds.has(id)) == [0, 2, 3, 4]
}

test "a two-sided list has none" {
  expect Grounds.search(board_after_a_round([[(0, 1)], [(0, 1)]])).extras_allowed() == 0
}

test "they're only forgotten if the leaver would keep some and hand over others" {
  var grounds = Grounds.search(triangle())
  leaver = each(0..6)
  grounds.forget_if_split(triangle(), leaver)
  expect grounds.extras_allowed() == if leaver is 1 | 2 { 0 } else { 2 }
}

test "they're only looked for after many misses" {
  var grounds = Grounds.new()
  for _ in 0..misses_per_search { grounds.count_miss_or_search(triangle()) }
  expect grounds.extras_allowed() == 0
  grounds.count_miss_or_search(triangle())
  expect grounds.extras_allowed() == 2
}
