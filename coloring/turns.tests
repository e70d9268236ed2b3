fn order_of(pairs: [(Size, Size)]) -> List<PairId> {
  in_turns(pairs.map(((first, second)) => Pair { first, second }))
}

expect order_of([(5, 6), (1, 2), (2, 3)]) == [0, 1, 2]

test "repeats are spread evenly, whichever way round they're given" {
  expect order_of([(0, 1), (1, 0), (0, 1), (1, 0), (1, 2), (1, 2), (2, 3)]) == [0, 4, 1, 6, 2, 5, 3]
}
