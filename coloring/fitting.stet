// Finds a round for one waiting pair.
import ./board { Board, PairId, Round }
import ./chains

// Places a waiting pair and returns its round. The search for a round that already has room begins
// at `start`.
pub fn fit(edit board: Board, id: PairId, start: Round) -> Round {
  round =
    round_with_room(board, id, start) else chains.make_room(edit board, id) else board.open_round()

  board.place(id, round)
  round
}

fn round_with_room(board: Board, id: PairId, start: Round) -> Round? {
  for round in start..board.rounds.size {
    if board.fits(id, round) { return round }
  }

  for round in 0..start {
    if board.fits(id, round) { return round }
  }

  none
}
