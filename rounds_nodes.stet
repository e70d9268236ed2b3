// The private helpers that go from a caller's nodes to the board's numbers.

part of rounds

// Numbers the pairs' nodes, and returns a board on which all the pairs wait to be placed.
fn enter_all<Node: Key + Copy + Owned>(edit nodes: Set<Node>, pairs: [(Node, Node)]) -> Board
    fails SelfPair {
  claim fails == pairs.any(pair => pair.0 == pair.1)
  claim if fails refused { pairs.find_where(pair => pair.0 == pair.1) == refused.pair }
  claim if succeeds {
    are_numbered(result.pairs, nodes.size) and named(result.pairs, nodes) == pairs
  }

  claim if succeeds { result.is_new() and result.rounds.size <= result.pairs.size }

  var board = Board.new()
  for at, (first, second) in pairs {
    invariant are_numbered(board.pairs, nodes.size) and named(board.pairs, nodes) == pairs[..at]
    invariant board.is_new() and board.rounds.size <= board.pairs.size
    invariant every pair in pairs[..at] { pair.0 != pair.1 }

    _ = enter(edit nodes, edit board, first, second)
  }

  board
}

// Adds a pair to the board, where it waits to be placed.
fn enter<Node: Key + Copy + Owned>(
  edit nodes: Set<Node>,
  edit board: Board,
  first: Node,
  second: Node,
) -> Size fails SelfPair {
  proved require are_numbered(board.pairs, nodes.size)
  claim are_numbered(board.pairs, nodes.size)
  claim if succeeds {
    named(board.pairs, nodes) == named(old board.pairs, old nodes) + [(first, second)]
  }

  claim (old nodes).keys().is_prefix_of(nodes.keys())
  claim if succeeds {
    result == old board.pairs.size and board.has_added(old board)
  }

  if first == second { fail SelfPair { pair: board.pairs.size } }

  first_id = number(edit nodes, first)
  second_id = number(edit nodes, second)
  board.add_pair(Pair { first: first_id, second: second_id })
}

// Returns a node's number, and gives it the next one if it's new.
fn number<Node: Key + Copy + Owned>(edit nodes: Set<Node>, node: Node) -> NodeId {
  claim result < nodes.size and nodes.keys()[result] == node
  claim (old nodes).keys().is_prefix_of(nodes.keys())

  if nodes.position(node) is some(id) { return id }
  nodes.add(node)
  nodes.size - 1
}

// Returns the leaver's open pairs, if the substitute can take them over.
fn Schedule.pairs_to_hand_over(self, leaver: Node, substitute: Node) -> List<Size>
    fails BadSubstitution {
  claim if succeeds { @is_refusal(none, leaver, substitute) }
  claim if fails reason { @is_refusal(reason, leaver, substitute) }
  claim if succeeds {
    is_ascending(result) and every id: Size { result.has(id) == @is_open_pair_of(leaver, id) }
  }

  if leaver == substitute { fail :same_node }
  pairs = @open_pairs_of(leaver)
  if pairs.is_empty() { fail :no_open_pair }
  prove @is_open_pair_of(leaver, pairs[0])

  own = Set.of(@open_pairs_of(substitute))
  for at, pair in pairs {
    invariant every earlier in pairs[..at] { not own.has(earlier) }

    if own.has(pair) { fail :meets_leaver(pair) }
  }

  pairs
}

// Returns a node's open pairs, in order.
fn Schedule.open_pairs_of(self, node: Node) -> List<Size> {
  claim is_ascending(result) and every id: Size { result.has(id) == @is_open_pair_of(node, id) }

  @board.open_pairs_of(@nodes.position(node) else return [])
}
