// Lemmas that carry what's proved about the nodes' numbers over to their names. None of it is
// compiled.

part of rounds

proof fn numbers_split_as_names_do<Node: Key + Copy + Owned>(
  pairs: [Pair],
  nodes: Set<Node>,
  left: [Node],
  is_left: [Bool],
) {
  require are_numbered(pairs, nodes.size), are_numbered(pairs, is_left.size)
  require every id, node in nodes.keys() { (is_left.get(id) == true) == left.has(node) }
  claim splits(pairs, is_left) == is_split_by(named(pairs, nodes), left)
}

// A late pair that has an easy round by its nodes' names has the same one on the board.
proof fn easy_round_is_the_boards<Node: Key + Copy + Owned>(
  before: Schedule<Node>,
  nodes: Set<Node>,
  board: Board,
  first: Node,
  second: Node,
) {
  require board.has_added(before.board), are_numbered(board.pairs, nodes.size)
  require before.nodes.keys().is_prefix_of(nodes.keys())
  require named(board.pairs, nodes) == before.listed() + [(first, second)]
  claim if before.easy_round(first, second) is some(round) {
    board.is_first_easy(before.board.pairs.size, round) and board.is_level()
  }

  late = before.board.pairs.size
  ids = board.pairs[late]
  prove named(board.pairs, nodes)[late] == (first, second)
  prove every id, pair in before.board.pairs {
    are_apart(before.listed()[id], (first, second))
      == not (pair.has(ids.first) or pair.has(ids.second))
  } by {
    prove named(board.pairs, nodes)[id] == before.listed()[id]
  }

  prove every round in 0..before.board.rounds.size {
    before.round_size(round) == before.board.round_size(round)
  } by {
    settled_size_is_right(before.board, round)
  }

  prove every round in 0..before.board.rounds.size {
    before.is_easy(round, first, second) == before.board.is_easy(ids, round)
  } by {
    booking_is_right(before.board, ids.first, round)
    booking_is_right(before.board, ids.second, round)
    prove every id, pair in before.board.pairs {
      if before.assignment()[id] == round {
        not before.board.is_free(pair.first, round) and not before.board.is_free(pair.second, round)
      }
    }
  }

  if before.easy_round(first, second) is some(round) {
    prove before.board.is_easy(ids, round)
    free_rounds_add_up(before.board, ids.first)
    free_rounds_add_up(before.board, ids.second)
    prove range_list(0, before.board.rounds.size)[round] == round
    prove range_list(before.board.played, before.board.rounds.size)[round - before.board.played]
      == round
    prove before.board.free_round_count(ids.first) > 0
      and before.board.free_round_count(ids.second) > 0
    prove identical(board.rounds, before.board.rounds)
    prove every earlier in 0..round { not before.is_easy(earlier, first, second) } by {
      prove range_list(0, before.board.rounds.size)[earlier] == earlier
    }
  }
}

// A split of the names gives one of their numbers, and the other way round.
proof fn names_split_if_numbers_do<Node: Key + Copy + Owned>(pairs: [Pair], nodes: Set<Node>) {
  require are_numbered(pairs, nodes.size)
  claim (any left: List<Node> { is_split_by(named(pairs, nodes), left) })
    == any is_left: List<Bool> { splits(pairs, is_left) }

  prove every left: List<Node> {
    if is_split_by(named(pairs, nodes), left) {
      splits(pairs, nodes.keys().map(node => left.has(node)))
    }
  }

  prove every is_left: List<Bool> {
    if splits(pairs, is_left) {
      any left: List<Node> { is_split_by(named(pairs, nodes), left) }
    }
  } by {
    left = nodes.keys().filter(node => is_left.get(nodes.position(node) else 0) == true)
    numbers_split_as_names_do(pairs, nodes, left, is_left)
  }
}

proof fn listings_by_name<Node: Key + Copy + Owned>(pairs: [Pair], nodes: Set<Node>) {
  require are_numbered(pairs, nodes.size)
  claim every id, pair in pairs {
    listings(pairs, pair.first, pair.second)
      == times_in(named(pairs, nodes), named(pairs, nodes)[id])
  }
}

proof fn loads_by_name<Node: Key + Copy + Owned>(pairs: [Pair], nodes: Set<Node>) {
  require are_numbered(pairs, nodes.size)
  claim every id, node in nodes.keys() { load_in(named(pairs, nodes), node) == load_of(pairs, id) }
  claim every node: Node { nodes.has(node) or load_in(named(pairs, nodes), node) == 0 }
}

proof fn stranger_has_no_pair<Node: Key + Copy + Owned>(
  pairs: [Pair],
  nodes: Set<Node>,
  rounds: [Size],
  start: Int,
  node: Node,
) {
  require are_numbered(pairs, nodes.size)
  claim nodes.has(node) or load_from(named(pairs, nodes), rounds, start, node) == 0
}

proof fn open_load_by_name<Node: Key + Copy + Owned>(board: Board, nodes: Set<Node>) {
  require are_numbered(board.pairs, nodes.size), board.is_settled()

  spec pairs = named(board.pairs, nodes)
  claim every node: Node {
    load_from(pairs, board.settled, board.played, node) <= board.open_load()
  }

  claim board.open_load() == 0 or any node: Node {
    load_from(pairs, board.settled, board.played, node) == board.open_load()
  }

  open_load_is_right(board)
  prove every id, node in nodes.keys() {
    load_from(pairs, board.settled, board.played, node) == board.open_load_of(id)
  } by {
    later_loads_add_up(board, board.played, id)
    prove load_from(pairs, board.settled, board.played, node) == board.load_from(board.played, id)
  }

  prove every node: Node {
    nodes.has(node) or load_from(pairs, board.settled, board.played, node) == 0
  } by {
    stranger_has_no_pair(board.pairs, nodes, board.settled, board.played, node)
  }

  prove every id: NodeId { id < nodes.size or board.open_load_of(id) <= 0 }
}

proof fn clashes_by_name<Node: Key + Copy + Owned>(
  pairs: [Pair],
  nodes: Set<Node>,
  rounds: [Size],
) {
  require are_numbered(pairs, nodes.size)
  claim every a: Int {
    every b: Int {
      clash(named(pairs, nodes), rounds, a, b) == is_clash(pairs, rounds, a, b)
    }
  }
}

proof fn evenness_by_name(board: Board) {
  require has_records(board, board.settled, board.played)
  claim are_open_rounds_even(board.settled, board.played) == board.is_level()

  prove every round in 0..board.rounds.size {
    board.settled.count(other => other == round) == board.round_size(round)
  }
}

proof fn extra_rounds_by_name<Node: Key + Copy + Owned>(
  pairs: [Pair],
  nodes: Set<Node>,
  extra: Int,
) {
  require are_numbered(pairs, nodes.size)
  claim allows_extra(named(pairs, nodes), extra)
    == (extra <= 0
      or (has_listings(pairs, extra) and not any is_left: List<Bool> { splits(pairs, is_left) }))

  names_split_if_numbers_do(pairs, nodes)
  listings_by_name(pairs, nodes)
}

proof fn fewness_by_name<Node: Key + Copy + Owned>(board: Board, nodes: Set<Node>) {
  require are_numbered(board.pairs, nodes.size), has_records(board, board.settled, board.played)

  spec pairs = named(board.pairs, nodes)
  claim are_open_rounds_few(pairs, board.settled, board.played) == board.has_few_rounds()

  extra = board.open_round_count() - board.open_load()
  extra_rounds_by_name(board.pairs, nodes, extra)
  open_load_by_name(board, nodes)
}

// No reason to refuse applies to what's read out of a schedule.
proof fn schedule_has_no_fault<Node: Key + Copy + Owned>(schedule: Schedule<Node>) {
  claim is_verdict(none, schedule.listed(), schedule.assignment(), schedule.board.played)
  claim has_records(schedule.board, schedule.assignment(), schedule.board.played)

  board = schedule.board
  prove every round in 0..board.rounds.size { board.settled.has(round) } by {
    settled_size_is_right(board, round)
  }

  prove board.rounds.size == 0 or board.settled.has(board.rounds.size - 1)
  prove has_records(board, board.settled, board.played)
  prove has_no_gap_before(board.settled, rounds_named(board.settled))
  prove every pair in schedule.listed() { pair.0 != pair.1 }
  prove has_no_clash_before(board.pairs, board.settled, board.pairs.size)
  clashes_by_name(board.pairs, schedule.nodes, board.settled)
  prove are_clear_before(schedule.listed(), board.settled, board.pairs.size)
  evenness_by_name(board)
  fewness_by_name(board, schedule.nodes)
}

// The verdict that `restore` gives by the nodes' numbers is the right one for their names.
proof fn verdict_by_name<Node: Key + Copy + Owned>(
  verdict: BadRecords?,
  board: Board,
  nodes: Set<Node>,
  rounds: [Size],
  played: Size,
) {
  require are_numbered(board.pairs, nodes.size), rounds.size == board.pairs.size
  require is_boards_verdict(verdict, board, rounds, played)
  claim is_verdict(verdict, named(board.pairs, nodes), rounds, played)

  pairs = named(board.pairs, nodes)
  prove every pair in pairs { pair.0 != pair.1 }
  clashes_by_name(board.pairs, nodes, rounds)
  prove are_clear_before(pairs, rounds, pairs.size)
    == has_no_clash_before(board.pairs, rounds, pairs.size)
  if has_records(board, rounds, played) {
    evenness_by_name(board)
    fewness_by_name(board, nodes)
  }
}

// What `hand_over` does by the nodes' numbers is right for their names. If the records would resume
// with just the names changed, it leaves nothing to mend.
proof fn hand_over_by_name<Node: Key + Copy + Owned>(
  before: Schedule<Node>,
  nodes: Set<Node>,
  board: Board,
  ids: [Size],
  leaver: NodeId,
  substitute: NodeId,
) {
  require before.nodes.keys().is_prefix_of(nodes.keys()), max(leaver, substitute) < nodes.size
  require every id in ids {
    before.board.is_in_from(before.board.played, leaver, id)
      and not before.board.pairs[id].has(substitute)
  }

  require has_replaced(before.board, board, ids, leaver, substitute)
  require board.settled == before.board.settled, board.played == before.board.played
  require if handover.is_free_for(before.board, ids, substitute) {
    board.round_of == before.board.round_of and board.rounds.size == before.board.rounds.size
  }

  claim are_numbered(board.pairs, nodes.size)
  claim are_handed_over(
    before.listed(),
    named(board.pairs, nodes),
    ids,
    nodes.keys()[leaver],
    nodes.keys()[substitute],
  )
  claim if is_verdict(none, named(board.pairs, nodes), board.settled, board.played) {
    board.is_settled() and board.is_level() and board.has_few_rounds()
  }

  replacing_by_name(before.board, before.nodes, board, nodes, ids, leaver, substitute)
  if is_verdict(none, named(board.pairs, nodes), board.settled, board.played) {
    clashes_by_name(board.pairs, nodes, board.settled)
    substitute_was_free(before.board, board, ids, leaver, substitute)
    schedule_has_no_fault(before)
    records_are_kept(before.board, board)
    evenness_by_name(board)
    fewness_by_name(board, nodes)
  }
}

proof fn replacing_by_name<Node: Key + Copy + Owned>(
  before: Board,
  old_nodes: Set<Node>,
  after: Board,
  nodes: Set<Node>,
  ids: [Size],
  leaver: NodeId,
  substitute: NodeId,
) {
  require old_nodes.keys().is_prefix_of(nodes.keys()), max(leaver, substitute) < nodes.size
  require are_numbered(before.pairs, old_nodes.size)
  require every id in ids { before.pairs.get(id) is some(pair) and pair.has(leaver) }
  require has_replaced(before, after, ids, leaver, substitute)
  claim are_numbered(after.pairs, nodes.size)
  claim are_handed_over(
    named(before.pairs, old_nodes),
    named(after.pairs, nodes),
    ids,
    nodes.keys()[leaver],
    nodes.keys()[substitute],
  )
}

// If the substitute had been busy in one of the leaver's rounds, there would now be a clash.
proof fn substitute_was_free(
  before: Board,
  after: Board,
  ids: [Size],
  leaver: NodeId,
  substitute: NodeId,
) {
  require before.is_settled(), has_replaced(before, after, ids, leaver, substitute)
  require every id in ids {
    before.is_in_from(before.played, leaver, id) and not before.pairs[id].has(substitute)
  }

  require has_no_clash_before(after.pairs, before.settled, after.pairs.size)
  claim handover.is_free_for(before, ids, substitute)

  prove every id in ids { before.is_free(substitute, before.settled[id]) } by {
    booking_is_right(before, substitute, before.settled[id])
  }
}

proof fn records_are_kept(before: Board, after: Board) {
  require has_records(before, before.settled, before.played)
  require after.settled == before.settled, after.played == before.played
  require after.round_of == before.round_of, after.rounds.size == before.rounds.size
  claim has_records(after, after.settled, after.played)
}

// A pair has two different nodes, so the leaver isn't in one that it has handed over.
proof fn open_pairs_change_hands<Node: Key + Copy + Owned>(
  before: Schedule<Node>,
  after: Schedule<Node>,
  ids: [Size],
  leaver: Node,
  substitute: Node,
) {
  require leaver != substitute, after.board.played == before.board.played
  require every id: Size { ids.has(id) == before.is_open_pair_of(leaver, id) }
  require are_handed_over(before.listed(), after.listed(), ids, leaver, substitute)
  require keeps_played(before.assignment(), after.assignment(), before.board.played)
  claim every id: Size {
    not after.is_open_pair_of(leaver, id)
      and if before.is_open_pair_of(leaver, id) { after.is_open_pair_of(substitute, id) }
  }

  prove every pair in before.listed() { pair.0 != pair.1 }
}
