// Lemmas that count the rounds in which a node is busy or free. None of it is compiled.

part of board

// How many open rounds a node is free in.
pub spec fn Board.free_round_count(self, node: NodeId) -> Int {
  range_list(@played, @rounds.size).count(round => not @rounds[round].has(node))
}

// A node is free in all but one open round for each of its open pairs that's placed.
pub proof fn free_rounds_add_up(board: Board, node: NodeId) {
  claim board.free_round_count(node) >= board.open_round_count() - board.open_load_of(node)
  claim (board.free_round_count(node) == board.open_round_count() - board.open_load_of(node))
    == every id, pair in board.pairs {
      if pair.has(node) { board.round_of[id] is not none }
    }

  bookings_add_up(board, node, _ => true)
  prove range_list(0, board.rounds.size).count(round => board.booked_pair(node, round) is not none)
    == board.rounds.count(bookings => bookings.has(node))
  count_join(
    board.rounds[..board.played],
    board.rounds[board.played..],
    bookings => bookings.has(node),
  )
  prove board.free_round_count(node)
    == board.rounds[board.played..].count(bookings => not bookings.has(node))
}

// There's an open round for each of a node's open pairs, and one that's waiting isn't using its
// own.
proof fn has_a_spare_round(board: Board, node: NodeId) {
  require any id, pair in board.pairs { pair.has(node) and board.is_waiting(id) }
  claim any round in board.played..board.rounds.size { board.is_free(node, round) }

  free_rounds_add_up(board, node)
  open_load_is_right(board)
}

// A waiting pair counts toward its nodes' open loads.
proof fn has_an_open_load(board: Board, node: NodeId) {
  require any id, pair in board.pairs { pair.has(node) and board.is_waiting(id) }
  claim board.open_load_of(node) > 0

  free_rounds_add_up(board, node)
}

// Once every pair is placed, the busiest node has a different open pair in each of its rounds.
pub proof fn open_load_is_within_pairs(board: Board) {
  require board.is_complete()
  claim board.open_load() <= board.open_pair_count()

  open_load_is_right(board)
  prove every node: NodeId { board.open_load_of(node) <= board.open_pair_count() } by {
    free_rounds_add_up(board, node)
    open = board.rounds[board.played..]
    prove open.count(bookings => bookings.has(node)) <= open.sum(bookings => bookings.size / 2)
  }
}

pub spec fn Board.booked_pair(self, node: NodeId, round: Int) -> Pair? {
  @pairs.get(try (try @rounds.get(round)).get(node))
}

// A node's placed pairs each have a round of their own, so one can be counted for the other. This
// counts those that pass a test. The rounds fall short only if such a pair is waiting.
pub proof fn bookings_add_up(board: Board, node: NodeId, test: fn(Pair) -> Bool) {
  spec booked = range_list(0, board.rounds.size)
    .count(round => board.booked_pair(node, round) is some(pair) and test(pair))

  spec listed =
    board.pairs.count(pair => (pair.first == node or pair.second == node) and test(pair))
  claim booked <= listed
  claim (booked == listed) == every id, pair in board.pairs {
    if pair.has(node) and test(pair) { board.round_of[id] is not none }
  }

  // Count a table of rounds by pairs, first by its rows and then by its columns.
  rounds = range_list(0, board.rounds.size)
  ids = range_list(0, board.pairs.size)
  passes = board.pairs.map(test)
  prove every round in rounds {
    row(board, node, passes, round) == ids.sum(id => cell(board, node, passes, round, id))
  } by {
    at: Int = board.rounds[round].get(node) else -1
    has_one_term(ids.size, at, id => cell(board, node, passes, round, id))
  }

  prove every id in ids {
    column(board, node, passes, id) == rounds.sum(round => cell(board, node, passes, round, id))
  } by {
    at: Int = board.round_of[id] else -1
    has_one_term(rounds.size, at, round => cell(board, node, passes, round, id))
  }

  sum_by_rows_or_columns(
    rounds,
    ids,
    (round, id) => cell(board, node, passes, round, id),
    round => row(board, node, passes, round),
    id => column(board, node, passes, id),
  )

  prove booked == rounds.sum(round => row(board, node, passes, round))
  prove listed == ids.count(id => passes[id] and board.pairs[id].has(node))
  prove listed - booked
    == ids.count(id => passes[id] and board.pairs[id].has(node) and board.round_of[id] is none)
  prove every id in 0..ids.size { ids[id] == id }
}

spec fn cell(board: Board, node: NodeId, passes: [Bool], round: Int, id: Int) -> Int {
  Int(
    board.rounds.get(round) is some(bookings)
      and bookings.get(node) == id
      and passes.get(id) == true
  )
}

spec fn row(board: Board, node: NodeId, passes: [Bool], round: Int) -> Int {
  Int(
    board.rounds.get(round) is some(bookings)
      and bookings.get(node) is some(id)
      and passes.get(id) == true
  )
}

spec fn column(board: Board, node: NodeId, passes: [Bool], id: Int) -> Int {
  Int(
    board.pairs.get(id) is some(pair)
      and pair.has(node)
      and board.round_of.get(id) is some(some(_))
      and passes.get(id) == true
  )
}

proof fn has_one_term(size: Int, at: Int, term: fn(Int) -> Int) {
  require every other in 0..size { other == at or term(other) == 0 }
  claim range_list(0, size).sum(term) == if 0 <= at < size { term(at) } else { 0 }
}

// The open rounds hold the open pairs that are placed.
pub proof fn open_pairs_add_up(board: Board) {
  spec placed = board.rounds[board.played..].sum(bookings => bookings.size / 2)
  claim placed <= board.open_pair_count()
  claim (placed == board.open_pair_count()) == board.is_complete()
  claim placed + board.round_of.count(round => round is none) == board.open_pair_count()
  claim if (every round in board.played..board.rounds.size { board.round_size(round) > 0 }) {
    board.open_round_count() <= placed
  }
}

// How many settled pairs a node is in, from this round on.
pub spec fn Board.load_from(self, start: Int, node: NodeId) -> Int {
  range_list(0, @pairs.size).count(id => @is_in_from(start, node, id))
}

pub spec fn Board.is_in_from(self, start: Int, node: NodeId, id: Int) -> Bool {
  @pairs.get(id) is some(pair)
    and pair.has(node)
    and @settled.get(id) is some(round)
    and round >= start
}

// Each round in which a node is busy has one of its pairs.
pub proof fn later_loads_add_up(board: Board, start: Int, node: NodeId) {
  require board.is_settled(), 0 <= start <= board.rounds.size
  decreases start
  claim board.load_from(start, node)
    == load_of(board.pairs, node) - board.rounds[..start].count(bookings => bookings.has(node))

  if start > 0 {
    later_loads_add_up(board, start - 1, node)
    ids = range_list(0, board.pairs.size)
    if board.rounds[start - 1].get(node) is some(booked) {
      count_differs_at(
        ids,
        booked,
        id => board.is_in_from(start - 1, node, id),
        id => board.is_in_from(start, node, id),
      )
    } else {
      count_same(
        ids,
        id => board.is_in_from(start - 1, node, id),
        id => board.is_in_from(start, node, id),
      )
    }
  }
}

// Once every pair is placed, a node is busy in one open round for each of its open pairs.
pub proof fn open_load_is_booked(board: Board, node: NodeId, round: Round) {
  require board.is_settled(), board.is_open(round)
  claim if board.is_free(node, round) {
    board.open_load_of(node) < board.open_round_count()
  } else {
    board.open_load_of(node) > 0
  }

  free_rounds_add_up(board, node)
  open = range_list(board.played, board.rounds.size)
  prove open[round - board.played] == round
  count_range(open, other => not board.rounds[other].has(node))
}
