import ./samples { board_after_a_round, board_of }

test "a two-sided list may have no extra round, and any other one for each listing of a pair" {
  expect allowed(board_of([[(0, 1)], [(1, 0)], [(1, 2)]]), 5) == 0

  triangle = board_of([[(0, 1)], [(1, 2)], [(1, 0)], [(2, 0)], [(0, 1)]])
  expect [0, 1, 2, 3, 4].map(wanted => allowed(triangle, wanted)) == [0, 1, 2, 3, 3]
}

test "a two-sided list is trimmed to its open load, and the last rounds' pairs wait" {
  var board = board_after_a_round([[(0, 1)], [(0, 1)], [(2, 3), (4, 5)], [(6, 7)]])
  var grounds = Grounds.new()
  trim(edit board, edit grounds)
  expect board.rounds.size == 2 and board.round_of == [0, 1, none, none, none]
}

test "any other list keeps the extra rounds that it may have" {
  var board = board_of([[(0, 1)], [(1, 2)], [(2, 0)], [(3, 4)]])
  var grounds = Grounds.new()
  trim(edit board, edit grounds)
  expect board.rounds.size == 3 and board.round_of == [0, 1, 2, none]
  trim(edit board, edit grounds)
  expect board.rounds.size == 3
}

test "no more rounds are added than the list may have" {
  var board = board_of([[(0, 1)], [(1, 2)], [(2, 0)], [(0, 1)], [(0, 1)]])
  add(edit board, 1)
  expect board.extra_round_count() == 2
  add(edit board, 5)
  expect board.extra_round_count() == 3
}
