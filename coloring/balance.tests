import ./samples { board_after_a_round, board_of }

fn sizes(board: Board) -> List<Size> {
  List.filled_by(board.rounds.size, round => board.round_size(round))
}

test "one full round is shared among empty ones" {
  var board = board_of([List.filled_by(11, i => (2 * i, 2 * i + 1)), [], [], []])
  even_out(edit board)
  expect sizes(board).sorted() == [2, 3, 3, 3]
}

test "whole chains are swapped when no pair can move by itself" {
  var board = board_of([[(0, 1), (2, 3), (4, 5), (6, 7)], [(1, 2), (5, 6)]])
  even_out(edit board)
  expect board.round_of == [1, 1, 0, 0, 0, 1]
}

test "a pair that can move by itself goes before a longer chain" {
  var board = board_of([[(0, 1), (2, 3), (4, 5)], [(1, 2)]])
  even_out(edit board)
  expect board.round_of == [0, 0, 1, 1]
}

test "a cycle and a chain with as many pairs in each round are passed over" {
  var board = board_of([[(0, 1), (2, 3), (4, 5), (7, 8), (9, 10)], [(1, 2), (3, 0), (5, 6)]])
  even_out(edit board)
  expect board.round_of == [0, 0, 0, 1, 0, 1, 1, 1]
}

test "the largest round gives to the smallest, and one between them is left alone" {
  var board = board_of([[(0, 1), (2, 3), (4, 5)], [(6, 7), (8, 9), (10, 11), (12, 13)], [(14, 15)]])
  even_out(edit board)
  expect board.round_of == [0, 0, 0, 2, 1, 1, 1, 2]
}

test "a played round is left as it is, and doesn't count toward the average" {
  played = List.filled_by<(NodeId, NodeId)>(each(1, 9), i => (2 * i, 2 * i + 1))
  var board = board_after_a_round([played, [(0, 1), (2, 3), (4, 5)], [(6, 7)]])
  even_out(edit board)
  expect sizes(board) == [played.size, 2, 2]
}
