// Gives one node's open pairs to another, and then mends the open rounds.
import ./balance
import ./board {
  Board, Move, NodeId, PairId, are_moves, is_ascending, keeps_played, open_load_is_booked,
  open_load_is_right, open_load_is_within_pairs,
}
import ./extras
import ./fitting
import ./grounds { Grounds, grounds_are_enough }

// Puts the substitute in the leaver's place in each of these pairs. One stays in its round if the
// substitute is free then, and otherwise it's left waiting.
pub fn hand_over(edit board: Board, ids: [PairId], leaver: NodeId, substitute: NodeId) {
  proved require board.is_settled() and is_ascending(ids) and substitute < Size.max_items()
  proved require every id in ids {
    board.is_in_from(board.played, leaver, id) and not board.pairs[id].has(substitute)
  }

  claim has_replaced(old board, board, ids, leaver, substitute)
  claim board.open_round_count() <= max((old board).open_round_count(), board.open_load())
  claim if is_free_for(old board, ids, substitute) {
    board.round_of == old board.round_of and board.rounds.size == old board.rounds.size
  }

  for at, id in ids {
    invariant has_replaced(old board, board, ids[..at], leaver, substitute)
    invariant every other in ids[at..] { board.round_of[other] == board.settled[other] }
    invariant board.open_round_count()
      == max((old board).open_round_count(), board.open_load_of(substitute))
    invariant if is_free_for(old board, ids, substitute) {
      board.round_of == old board.round_of
        and board.rounds.size == old board.rounds.size
        and is_free_for(board, ids[at..], substitute)
    }

    prove if board.is_settled() and board.is_free(substitute, board.settled[id]) {
      board.open_load_of(substitute) < board.open_round_count()
    } by {
      open_load_is_booked(board, substitute, board.settled[id])
    }

    round = board.lift(id)
    board.replace_node(id, leaver, substitute)
    if board.fits(id, round) { board.place(id, round) }
  }

  proof open_load_is_right(board)
}

// Places the waiting pairs in open rounds that are few and even, and returns the moves.
pub fn mend(edit board: Board, edit known: Grounds) -> List<Move> {
  proved require board.settled.size == board.pairs.size and known.hold_for(board.pairs)
  proved require board.open_round_count() <= max(board.open_pair_count(), board.open_load())
  claim board.pairs == old board.pairs and board.is_settled() and known.hold_for(board.pairs)
  claim board.is_level() and board.has_no_empty_round() and board.has_few_rounds()
  claim are_moves(result, old board.settled, board.settled)
  claim keeps_played(old board.settled, board.settled, board.played)
  claim if (old board).is_settled() and (old board).is_level() and (old board).has_few_rounds() {
    result.is_empty()
  }

  trim(edit board, edit known)
  fitting.fit_again(edit board, board.waiting_pairs())
  proof open_load_is_within_pairs(board)
  balance.even_out(edit board)
  spec mended = board
  moves = board.settle()

  // With nothing to mend, a first move would go nowhere, and no such move is reported.
  prove if identical(mended, old board) and mended.is_settled() and moves.size > 0 {
    moves[0].from == moves[0].to
  }

  moves
}

// The list may have become two-sided, or have fewer repeats, and so be allowed fewer rounds.
fn trim(edit board: Board, edit known: Grounds) {
  proved require known.hold_for(board.pairs)
  claim board.pairs == old board.pairs and board.rounds.size <= old board.rounds.size
  claim board.has_few_rounds() and known.hold_for(board.pairs)
  claim if (old board).has_few_rounds() { identical(board, old board) }

  proof grounds_are_enough(known, board.pairs, board.extra_round_count())
  if board.extra_round_count() <= known.extra_round_count() { return }
  extras.trim(edit board)
  known.miss(board)
}

// Whether the substitute has taken the leaver's place in these pairs, and no other has changed.
pub spec fn has_replaced(
  before: Board,
  after: Board,
  ids: [PairId],
  leaver: NodeId,
  substitute: NodeId,
) -> Bool {
  after.pairs.size == before.pairs.size and every id, pair in before.pairs {
    after.pairs[id].first
        == (if ids.has(id) and pair.first == leaver { substitute } else { pair.first })
      and after.pairs[id].second
        == (if ids.has(id) and pair.second == leaver { substitute } else { pair.second })
  }
}

// Whether a node is free in the rounds that these pairs were settled in.
pub spec fn is_free_for(board: Board, ids: [PairId], node: NodeId) -> Bool {
  every id in ids {
    board.settled.get(id) is some(round)
      and round < board.rounds.size
      and board.is_free(node, round)
  }
}
