import ./board { Pair }
import ./samples { board_after_a_round, board_of }

// In these tests the center is node 0, and the waiting pair is (0, 1).
const waiting = Pair { first: 0, second: 1 }

test "a pair steps aside to a round in which the center is free" {
  var board = board_of([[(1, 3)], [(0, 2)]])
  id = board.add_pair(waiting)
  expect place_by_fan(edit board, id)
  expect board.round_of == [0, 0, 1]
}

test "when two tips offer one round, the earlier takes it if the chain ends elsewhere" {
  var board = board_of([[(0, 2)], [(0, 3)], [(1, 4)]])
  id = board.add_pair(waiting)
  expect place_by_fan(edit board, id)
  expect board.round_of == [0, 2, 2, 1]
}

test "when two tips offer one round, the later takes it if the chain ends at the earlier" {
  var board = board_of([[(0, 2)], [(0, 3), (4, 5)], [(3, 4), (5, 1)]])
  id = board.add_pair(waiting)
  expect place_by_fan(edit board, id)
  expect board.round_of == [1, 2, 2, 1, 1, 0]
}

test "a fan with no round to spare gives up, and changes nothing" {
  var board = board_of([[(0, 2)], [(1, 2)]])
  id = board.add_pair(waiting)
  expect not place_by_fan(edit board, id)
  expect board.round_of == [0, 1, none]
}

test "a fan doesn't use a played round, even if it has room" {
  var board = board_after_a_round([[(3, 4)], [(0, 2)], [(1, 2)]])
  id = board.add_pair(waiting)
  expect not place_by_fan(edit board, id)
  expect board.round_of == [0, 1, 2, none]
}

test "a sampled fan looks on from each stop, and never before the first" {
  var board = board_of([[(0, 2)], [(0, 3)], [(1, 2)]])
  id = board.add_pair(waiting)
  expect not place_by_sampled_fan(edit board, id, [2])
  expect board.round_of == [0, 1, 2, none]
  expect place_by_sampled_fan(edit board, id, [1])
  expect board.round_of == [0, 2, 2, 1]
}
