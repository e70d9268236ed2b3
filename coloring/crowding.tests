import ./board { Pair }

fn needed_for(pairs: [(Size, Size)], stuck: NodeId = 0) -> Size {
  var board = Board.new()
  for (first, second) in pairs { _ = board.add_pair(Pair { first, second }) }
  rounds_needed(board, stuck)
}

test "three busy nodes need a round for each of their pairs, whoever else there is" {
  triangle: List<(Size, Size)> = [(4, 5), (5, 6), (6, 4)]
  expect needed_for(triangle + triangle) == 6
  expect needed_for([(0, 1), (2, 3), (3, 4)] + triangle + triangle) == 6
}

test "four nodes can have two pairs in each round" {
  expect needed_for([(0, 1), (0, 2), (0, 3), (1, 2), (1, 3), (2, 3)]) == 3
}

test "a group that isn't the busiest is found from any of its nodes" {
  pentagon: List<(Size, Size)> = [(0, 1), (1, 2), (2, 3), (3, 4), (4, 0)]
  hub: List<(Size, Size)> = List.filled_by(12, node => (12, node))
  expect needed_for(hub + List.filled(5, pentagon).join([]), stuck: each(0..5)) == 13
}
