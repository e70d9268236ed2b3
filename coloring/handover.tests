import ./samples { board_after_a_round }

test "only the open pairs change hands, and the loads follow them" {
  var board = board_after_a_round([[(0, 1)], [(2, 0)], [(0, 3)]])
  expect board.open_pairs_of(0) == [1, 2] and board.open_pairs_of(1) == []
  var grounds = Grounds.new()
  hand_over(edit board, edit grounds, [1, 2], 0, 5)
  expect board.pairs.map(pair => (pair.first, pair.second)) == [(0, 1), (2, 5), (5, 3)]
  expect board.loads.counts == [1, 1, 1, 1, 0, 2] and board.busiest_load() == 2
  expect board.open_loads.counts == [0, 0, 1, 1, 0, 2]
  expect mend(edit board, edit grounds) == []
}

test "a pair waits if the substitute is busy, and then gets the round that's added for it" {
  var board = board_after_a_round([[(0, 1)], [(0, 2), (1, 3)]])
  var grounds = Grounds.new()
  hand_over(edit board, edit grounds, [1], 0, 1)
  expect board.waiting_pairs() == [1] and board.rounds.size == 3
  expect mend(edit board, edit grounds) == [Move { pair: 1, from: 1, to: 2 }]
}
