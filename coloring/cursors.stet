// A quick search for room, for boards that have many rounds with few pairs in each.
//
// A search of all those rounds for each pair would take quadratic time. So each node has a cursor,
// which goes round and round the open rounds and stops wherever the node is free. It passes those
// that a busy node has used up once in each lap, and not once for each pair.
import ./board { Board, NodeId, PairId, Round, free_rounds_add_up }
import ./chains

// This many looks cost about as much as swapping a short chain.
const min_reach = 64

// The board's marks let one look pass this many rounds that have no room.
const rounds_per_look = 64

// Finds or makes room for a waiting pair, and returns the round. `cursors` has the round that each
// node looks in next, counting from the first open one. It gives up once a search of all the open
// rounds would have been as quick.
pub fn find_room(edit board: Board, id: PairId, start: Round, edit cursors: [Round]) -> Round? {
  proved require board.is_waiting(id)
    and board.played <= start <= board.rounds.size
    and cursors.size == board.node_count()
  claim board.has_placed(old board, []) and board.rounds.size == old board.rounds.size
  claim if result is some(round) { board.is_open(round) and board.fits(id, round) }
  claim terminates

  pair = board.pairs[id]
  proof free_rounds_add_up(board, pair.first)

  // A chain can be as long as a round is large, so it's cheaper to take that many looks first.
  round_count = board.open_round_count()
  reach = max(min_reach, board.open_pair_count() / round_count)
  if round_count <= reach { return none }
  if board.round_with_room(id, start, rounds_per_look * reach) is some(round) { return round }

  // On a two-sided graph the first try works. Elsewhere, other rounds have other chains.
  var work = 0
  while work < round_count {
    decreases round_count - work

    (first_spare, first_passed) = advance(board, pair.first, edit cursors[pair.first])
    (second_spare, second_passed) = advance(board, pair.second, edit cursors[pair.second])
    if chains.make_room(edit board, id, first_spare, second_spare) is some(round) { return round }
    work += first_passed + second_passed + reach
  }

  none
}

// Moves a cursor past its node's next free round. Returns that round, and how many came before it.
fn advance(board: Board, node: NodeId, edit cursor: Round) -> (Round, Size) {
  proved require any id, pair in board.pairs { pair.has(node) and board.is_waiting(id) }
  proved require board.open_round_count() > 0
  claim board.is_open(result.0) and board.is_free(node, result.0)

  start = board.played + cursor % board.open_round_count()
  spare = board.spare_round(node, start)
  cursor = spare - board.played + 1
  (spare, (spare - start).floor_mod(board.open_round_count()))
}
