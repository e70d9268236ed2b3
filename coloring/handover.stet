// Gives one node's open pairs to another, and then mends the open rounds.
import ./board {
  Board, Move, NodeId, PairId, are_moves, has_replaced, is_ascending, keeps_played,
  open_load_is_booked, open_load_is_right, open_load_is_within_pairs,
}
import ./extras
import ./fitting
import ./grounds { Grounds, grounds_outlast_a_hand_over }
import ./settling

// Puts the substitute in the leaver's place in `ids`, which are all the leaver's open pairs. One
// stays in its round if the substitute is free then, and otherwise it's left waiting.
pub fn hand_over(
  edit board: Board,
  edit grounds: Grounds,
  ids: [PairId],
  leaver: NodeId,
  substitute: NodeId,
) {
  proved require board.is_settled() and is_ascending(ids) and substitute < Size.max_items()
  proved require every id: PairId { ids.has(id) == board.is_in_from(board.played, leaver, id) }
  proved require every id in ids { not board.pairs[id].has(substitute) }
  proved require grounds.hold_for(board.pairs)
  claim has_replaced(old board, board, ids, leaver, substitute) and grounds.hold_for(board.pairs)
  claim board.open_round_count() <= max((old board).open_round_count(), board.open_load())
  claim if is_free_for(old board, ids, substitute) {
    board.round_of == old board.round_of and board.rounds.size == old board.rounds.size
  }

  grounds.forget_if_split(board, leaver)
  for at, id in ids {
    invariant has_replaced(old board, board, ids[..at], leaver, substitute)
    invariant every other in ids[at..] { board.round_of[other] == board.settled[other] }
    invariant board.open_round_count()
      == max((old board).open_round_count(), board.open_load_of(substitute))
    invariant if is_free_for(old board, ids, substitute) {
      board.round_of == old board.round_of
        and board.rounds.size == old board.rounds.size
        and is_free_for(board, ids[at..], substitute)
    }

    prove if board.is_settled() and board.is_free(substitute, board.settled[id]) {
      board.open_load_of(substitute) < board.open_round_count()
    } by {
      open_load_is_booked(board, substitute, board.settled[id])
    }

    round = board.lift(id)
    board.replace_node(id, leaver, substitute)
    if board.fits(id, round) { board.place(id, round) }
  }

  proof open_load_is_right(board)
  proof grounds_outlast_a_hand_over(grounds, old board, board, ids, leaver, substitute)
}

// Places the waiting pairs in open rounds that are few and even, and returns the moves.
pub fn mend(edit board: Board, edit grounds: Grounds) -> List<Move> {
  proved require board.settled.size == board.pairs.size and grounds.hold_for(board.pairs)
  proved require board.open_round_count() <= max(board.open_pair_count(), board.open_load())
  claim board.pairs == old board.pairs and board.is_settled() and grounds.hold_for(board.pairs)
  claim board.is_level() and board.has_no_empty_round() and board.has_few_rounds()
  claim are_moves(result, old board.settled, board.settled)
  claim keeps_played(old board.settled, board.settled, board.played)
  claim if (old board).is_settled() and (old board).is_level() and (old board).has_few_rounds() {
    result.is_empty()
  }

  // The list may have become two-sided, or have fewer repeats, and so be allowed fewer rounds.
  extras.trim(edit board, edit grounds)
  fitting.fit_displaced_pairs(edit board, board.waiting_pairs())
  proof open_load_is_within_pairs(board)
  settling.even_out_and_settle(edit board)
}

// Whether a node is free in the rounds that these pairs were settled in.
pub spec fn is_free_for(board: Board, ids: [PairId], node: NodeId) -> Bool {
  every id in ids {
    board.settled.get(id) is some(round)
      and round < board.rounds.size
      and board.is_free(node, round)
  }
}
