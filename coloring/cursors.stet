// Finds free rounds quickly, on boards that have many rounds with few pairs in each.
//
// A search of all those rounds for each pair would take quadratic time. So each node has a cursor,
// which goes round and round the open rounds and stops wherever the node is free. It passes those
// that a busy node has used up once in each lap, and not once for each pair.
import ./board { Board, NodeId, Round }

pub type Cursors {
  // The round that each node looks in next, counting from the first open one.
  pub readonly positions: List<Round>,
}

pub fn Cursors.new(board: Board) -> Cursors {
  Cursors { positions: List.filled(board.node_count(), 0) }
}

// Moves a cursor past its node's next free round. Returns that round, and how many came before it.
pub fn Cursors.advance(edit self, board: Board, node: NodeId) -> (Round, Size) {
  proved require any id, pair in board.pairs { pair.has(node) and board.is_waiting(id) }
  proved require board.open_round_count() > 0 and node < @positions.size
  claim board.is_open(result.0) and board.is_free(node, result.0)
  claim @positions.size == old @positions.size

  start = board.played + @positions[node] % board.open_round_count()
  spare = board.first_free_round_wrapping(node, start)
  @positions[node] = spare - board.played + 1
  (spare, (spare - start).floor_mod(board.open_round_count()))
}
