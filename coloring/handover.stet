// Gives one node's open pairs to another, and then mends the open rounds.
import ./balance
import ./board { Board, Move, NodeId, PairId }
import ./extras
import ./fitting

// Puts the substitute in the leaver's place in each of these pairs. One stays in its round if the
// substitute is free then, and otherwise it's left waiting.
pub fn hand_over(edit board: Board, ids: [PairId], leaver: NodeId, substitute: NodeId) {
  for id in ids {
    round = board.lift(id)
    board.replace_node(id, leaver, substitute)
    if board.fits(id, round) { board.place(id, round) }
  }
}

// Places the waiting pairs in open rounds that are few and even, and returns the moves.
pub fn mend(edit board: Board) -> List<Move> {
  // The list may have become two-sided, or have fewer repeats, and so be allowed fewer rounds.
  extras.trim(edit board)
  fitting.fit_again(edit board, board.waiting_pairs())
  balance.even_out(edit board)
  board.settle()
}
