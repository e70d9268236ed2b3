// The terms that claims about a board are written in, and lemmas about them. None of it is
// compiled.

part of board

pub spec fn Board.is_settled(self) -> Bool {
  @settled.size == @pairs.size and every id, round in @settled { @round_of[id] == round }
}

// Whether pairs have only been added, so that they're all waiting and there's no extra round.
pub spec fn Board.is_new(self) -> Bool {
  @played == 0
    and @settled.is_empty()
    and @rounds.size == @open_load()
    and every id in 0..@pairs.size { @is_waiting(id) }
}

pub spec fn Board.is_open(self, round: Int) -> Bool { @played <= round < @rounds.size }

pub spec fn Board.is_waiting(self, id: PairId) -> Bool {
  id < @pairs.size and @round_of[id] is none
}

// Whether these are all the waiting pairs, each once.
pub spec fn Board.are_waiting(self, ids: [PairId]) -> Bool {
  ids.all_distinct(id => id) and every id: PairId { ids.has(id) == @is_waiting(id) }
}

pub spec fn Board.is_complete(self) -> Bool {
  every round in @round_of { round is not none }
}

// Whether the same pairs are waiting as before, apart from those that have been placed.
pub spec fn Board.has_placed(self, before: Board, placed: [PairId]) -> Bool {
  @pairs == before.pairs and every id in 0..@pairs.size {
    (@round_of[id] is none) == (before.round_of[id] is none and not placed.has(id))
  }
}

// Whether no round has changed but these two, which may be the same one.
pub spec fn Board.keeps_rounds_except(self, before: Board, a: Round, b: Round) -> Bool {
  @rounds.size == before.rounds.size and every round in 0..@rounds.size {
    round == a or round == b or identical(@rounds[round], before.rounds[round])
  }
}

pub spec fn Board.has_no_empty_round(self) -> Bool {
  every round in 0..@rounds.size { @round_size(round) > 0 }
}

// Whether no open round has two pairs more than another.
pub spec fn Board.is_level(self) -> Bool {
  every a in @played..@rounds.size {
    every b in @played..@rounds.size { @round_size(a) <= @round_size(b) + 1 }
  }
}

// Whether a round is one of the smallest open ones, and has room for a pair.
pub spec fn Board.is_easy(self, pair: Pair, round: Int) -> Bool {
  @is_open(round)
    and @is_free(pair.first, round)
    and @is_free(pair.second, round)
    and every other in @played..@rounds.size { @round_size(round) <= @round_size(other) }
}

pub spec fn Board.is_first_easy(self, id: Int, round: Int) -> Bool {
  @pairs.get(id) is some(pair)
    and @is_easy(pair, round)
    and every earlier in 0..round { not @is_easy(pair, earlier) }
}

// Whether one more pair is waiting, and the rounds are as they were if its nodes had any to spare.
pub spec fn Board.has_added(self, before: Board) -> Bool {
  @pairs.last() is some(pair)
    and @pairs == before.pairs + [pair]
    and @round_of == before.round_of + [none]
    and @played == before.played
    and if max(before.open_load_of(pair.first), before.open_load_of(pair.second))
        < before.open_round_count() {
          identical(@rounds, before.rounds)
        }
}

// Whether the substitute has taken the leaver's place in these pairs, and no other has changed.
pub spec fn has_replaced(
  before: Board,
  after: Board,
  ids: [PairId],
  leaver: NodeId,
  substitute: NodeId,
) -> Bool {
  after.pairs.size == before.pairs.size and every id, pair in before.pairs {
    after.pairs[id].first
        == (if ids.has(id) and pair.first == leaver { substitute } else { pair.first })
      and after.pairs[id].second
        == (if ids.has(id) and pair.second == leaver { substitute } else { pair.second })
  }
}

// The bounds of König's and Vizing's theorems, for the open rounds.
pub spec fn Board.has_few_rounds(self) -> Bool {
  (every is_left: List<Bool> {
    if splits(@pairs, is_left) { @open_round_count() == @open_load() }
  }) and has_listings(@pairs, @open_round_count() - @open_load())
}

// Whether the moves are exactly the differences between two lists of each pair's round, in order.
pub spec fn are_moves(moves: [Move], before: [Round], after: [Round]) -> Bool {
  before.size <= after.size
    and (every move in moves {
      move.pair < before.size
        and move.from == before[move.pair]
        and move.to == after[move.pair]
        and move.from != move.to
    })
    and (every id, round in before {
      round == after[id] or any move in moves { move.pair == id }
    })
    and every at in 1..moves.size { moves[at - 1].pair < moves[at].pair }
}

// Whether the first `played` rounds have the same pairs in two lists of each pair's round.
pub spec fn keeps_played(before: [Round], after: [Round], played: Int) -> Bool {
  (every id, round in before {
    if round < played { after.get(id) == round }
  })
    and every id, round in after {
      if round < played { before.get(id) == round }
    }
}

// Whether each node is booked in all the rounds that it has marked.
spec fn are_booked(marks: Marks, rounds: [Map<NodeId, PairId>]) -> Bool {
  opaque

  every node: NodeId {
    every round: Round {
      if marks.has(node, round) { round < rounds.size and rounds[round].has(node) }
    }
  }
}

pub spec fn is_ascending(ids: [PairId]) -> Bool {
  every later, id in ids {
    every earlier in 0..later { ids[earlier] < id }
  }
}

pub spec fn are_numbered(pairs: [Pair], node_count: Int) -> Bool {
  every pair in pairs { pair.first < node_count and pair.second < node_count }
}

pub spec fn load_of(pairs: [Pair], node: Int) -> Int {
  pairs.count(pair => pair.first == node or pair.second == node)
}

// How many open pairs a node is in.
pub spec fn Board.open_load_of(self, node: NodeId) -> Int {
  load_of(@pairs, node) - @rounds[..@played].count(bookings => bookings.has(node))
}

// Whether each pair has a node on each side.
pub spec fn splits(pairs: [Pair], is_left: [Bool]) -> Bool {
  every pair in pairs {
    max(pair.first, pair.second) < is_left.size and is_left[pair.first] != is_left[pair.second]
  }
}

pub proof fn booking_is_right(board: Board, node: NodeId, round: Round) {
  require round < board.rounds.size
  claim if board.rounds[round].get(node) is some(id) {
    id < board.pairs.size and board.round_of[id] == round and board.pairs[id].has(node)
  }
}

pub proof fn busiest_load_is_right(board: Board) {
  claim every node: NodeId { load_of(board.pairs, node) <= board.busiest_load() }
  claim board.busiest_load() == 0
    or any node: NodeId { load_of(board.pairs, node) == board.busiest_load() }
}

pub proof fn open_load_is_right(board: Board) {
  claim every node: NodeId { board.open_load_of(node) <= board.open_load() }
  claim board.open_load() == 0 or any node: NodeId { board.open_load_of(node) == board.open_load() }
  claim if board.played == 0 { board.open_load() == board.busiest_load() }
}

pub proof fn settled_size_is_right(board: Board, round: Round) {
  require board.is_settled(), round < board.rounds.size
  claim board.settled.count(other => other == round) == board.round_size(round)
}
