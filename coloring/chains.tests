import ./board { Pair }
import ./samples { board_of }

test "a swap follows the chain to its end, and leaves other pairs alone" {
  var board = board_of([[(0, 1), (2, 3), (4, 5)], [(1, 2)], [(0, 3)]])
  expect swap_chain(edit board, 0, 0, 1) == 3
  expect board.round_of == [1, 1, 0, 0, 2]
}

test "the shorter chain is the one that's swapped" {
  var board = board_of([[(0, 1), (2, 3)], [(1, 2), (4, 5)]])
  pair = each(Pair { first: 0, second: 4 }, Pair { first: 4, second: 0 })
  late = board.add_pair(pair)
  first_spare = board.first_free_round_wrapping(pair.first)
  second_spare = board.first_free_round_wrapping(pair.second)
  expect make_room(edit board, late, first_spare, second_spare) == 1
  expect board.round_of == [0, 0, 1, 0, none]
}

test "no chain makes room for the third side of a triangle" {
  var board = board_of([[(0, 1)], [(1, 2)]])
  late = board.add_pair(Pair { first: 0, second: 2 })
  expect make_room(edit board, late, 1, 0) is none
  expect board.round_of == [0, 1, none]
}
