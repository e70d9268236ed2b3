import ./samples { board_after_a_round }

test "a played round's pairs don't count as open" {
  board = board_after_a_round([[(0, 1), (2, 3)], [(0, 2)], [(0, 3)]])
  expect board.open_round_count() == 2 and board.open_pair_count() == 2
  expect board.open_loads.counts == [2, 0, 1, 1] and board.busiest_load() == 3
}

test "a node's spare round is an open one, which is added if it has none" {
  var board = board_after_a_round([[(0, 1)], [(2, 3)]])
  _ = board.add_pair(Pair { first: 2, second: 4 })
  expect board.first_free_round_wrapping(2) == 2
    and board.first_free_round_wrapping(4, start: each(0, 1, 3)) == 1
}

test "a search for room goes on from the first open round, and no further than it's asked to" {
  open = List.filled_by<List<(NodeId, NodeId)>>(300, round => [(Size(round == 9), 2 + round)])
  var board = board_after_a_round([[(2, 3)]] + open)
  id = board.add_pair(Pair { first: 0, second: 400 })
  expect board.first_shared_round_wrapping(id, 201, 110) == 10
    and board.first_shared_round_wrapping(id, 201, 109) is none

  _ = board.lift(250)
  expect board.first_shared_round_wrapping(id, 201, 110) == 250
}
