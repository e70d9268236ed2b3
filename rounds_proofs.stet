// Lemmas that carry what's proved about the nodes' numbers over to their names. None of it is
// compiled.

part of rounds

proof fn numbers_split_as_names_do<Node: Key + Copy + Owned>(
  pairs: [Pair],
  nodes: Set<Node>,
  left: [Node],
  is_left: [Bool],
) {
  require are_numbered(pairs, nodes.size), is_left.size == nodes.size
  require every id, node in nodes.keys() { is_left[id] == left.has(node) }
  claim splits(pairs, is_left) == is_split_by(named(pairs, nodes), left)
}

// A late pair that has an easy round by its nodes' names has the same one on the board.
proof fn easy_round_is_the_boards<Node: Key + Copy + Owned>(
  before: Schedule<Node>,
  nodes: Set<Node>,
  board: Board,
  first: Node,
  second: Node,
) {
  require board.has_added(before.board), are_numbered(board.pairs, nodes.size)
  require before.nodes.keys().is_prefix_of(nodes.keys())
  require named(board.pairs, nodes) == before.listed() + [(first, second)]
  claim if before.easy_round(first, second) is some(round) {
    board.is_first_easy(before.board.pairs.size, round) and board.is_level()
  }

  late = before.board.pairs.size
  ids = board.pairs[late]
  prove named(board.pairs, nodes)[late] == (first, second)
  prove every id, pair in before.board.pairs {
    are_apart(before.listed()[id], (first, second))
      == not (pair.has(ids.first) or pair.has(ids.second))
  } by {
    prove named(board.pairs, nodes)[id] == before.listed()[id]
  }

  prove every round in 0..before.board.rounds.size {
    before.size(round) == before.board.size(round)
  } by {
    settled_size_is_right(before.board, round)
  }

  prove every round in 0..before.board.rounds.size {
    before.is_easy(round, first, second) == before.board.is_easy(ids, round)
  } by {
    booking_is_right(before.board, ids.first, round)
    booking_is_right(before.board, ids.second, round)
    prove every id, pair in before.board.pairs {
      if before.assignment()[id] == round {
        not before.board.is_free(pair.first, round) and not before.board.is_free(pair.second, round)
      }
    }
  }

  if before.easy_round(first, second) is some(round) {
    prove before.board.is_easy(ids, round)
    free_rounds_add_up(before.board, ids.first)
    free_rounds_add_up(before.board, ids.second)
    prove range_list(0, before.board.rounds.size)[round] == round
    prove before.board.free_round_count(ids.first) > 0
      and before.board.free_round_count(ids.second) > 0
    prove identical(board.rounds, before.board.rounds)
    prove every earlier in 0..round { not before.is_easy(earlier, first, second) } by {
      prove range_list(0, before.board.rounds.size)[earlier] == earlier
    }
  }
}
