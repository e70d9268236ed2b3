fn sample_pairs() -> List<Pair> {
  [(0, 1), (1, 2), (1, 0), (0, 1), (2, 1)].map(((first, second)) => Pair { first, second })
}

test "a pair's listings are counted together, whichever way round they're given" {
  counts = RepeatCounts.of(sample_pairs(), keeps_earlier: true)
  expect counts.earlier == [0, 0, 1, 2, 1] and counts.most == 3 and counts.at_limit is none
  expect sample_pairs().map(pair => counts.total(pair)) == [3, 2, 3, 3, 2]
}

test "counting stops at the listing that reaches the limit" {
  counts = RepeatCounts.of(sample_pairs(), limit: 2, keeps_earlier: true)
  expect counts.earlier == [0, 0, 1] and counts.most == 2
  expect counts.at_limit == Pair { first: 1, second: 0 }
}
