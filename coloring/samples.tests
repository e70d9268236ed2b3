import ./board { Board, NodeId, Pair }

// Makes a board with these pairs in these rounds. The pairs are numbered as they're written.
pub fn board_of(rounds: [List<(NodeId, NodeId)>]) -> Board {
  var board = Board.new()
  for pairs in rounds {
    round = board.add_round()
    for (first, second) in pairs {
      id = board.add_pair(Pair { first, second })
      board.place(id, round)
    }
  }

  board
}

// The same, with the first round played.
pub fn board_after_a_round(rounds: [List<(NodeId, NodeId)>]) -> Board {
  var board = board_of(rounds)
  _ = board.settle()
  board.play_up_to(1)
  board
}
