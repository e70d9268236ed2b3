// The end of every change to a board, which evens out its open rounds and reports what moved.
import ./balance
import ./board { Board, Move, PairId, are_moves, keeps_played }
import ./fitting

// Evens out the open rounds, accepts them, and returns the moves since they were last accepted.
// Every pair has to be placed.
pub fn even_out_and_settle(edit board: Board) -> List<Move> {
  proved require board.is_complete()
  claim board.pairs == old board.pairs and board.rounds.size == old board.rounds.size
  claim board.is_settled() and board.is_level()
  claim if board.open_round_count() <= board.open_pair_count() { board.has_no_empty_round() }
  claim are_moves(result, old board.settled, board.settled)
  claim keeps_played(old board.settled, board.settled, board.played)
  claim if (old board).is_level() { board.round_of == old board.round_of }

  spec is_untouched = (old board).is_level()
    and every id, round in old board.settled { (old board).round_of[id] == round }
  claim if is_untouched { result.is_empty() }

  balance.even_out(edit board)
  moves = board.settle()

  // If no pair has left its round, a first move would go nowhere, and no such move is reported.
  prove if is_untouched and moves.size > 0 { moves[0].from == moves[0].to }

  moves
}

// Places the one pair that's waiting, evens out the open rounds, and returns the moves. It's apart
// from `Schedule.add` so that an importer, who proves that again for each type of node, has little
// left to prove.
pub fn settle_late(edit board: Board, pair: PairId) -> List<Move> {
  proved require pair == board.settled.size and board.pairs.size == pair + 1
  proved require board.is_waiting(pair)
  proved require every id, round in board.settled { board.round_of[id] == round }
  claim board.pairs == old board.pairs and board.is_settled() and board.is_level()
  claim if (old board).open_round_count() <= board.open_pair_count() { board.has_no_empty_round() }
  claim if (old board).has_few_rounds() { board.has_few_rounds() }
  claim are_moves(result, old board.settled, board.settled)
  claim keeps_played(old board.settled, board.settled, board.played)
  claim every round: Size {
    if (old board).is_first_easy(pair, round) and (old board).is_level() {
      board.settled[pair] == round and result.is_empty()
    }
  }

  fitting.fit_late_pair(edit board, pair)
  even_out_and_settle(edit board)
}
