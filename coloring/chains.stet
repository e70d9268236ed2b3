// Alternating paths, also known as Kempe chains.
//
// A node has at most one pair in each round, so the pairs of two rounds join up into paths and
// cycles. All the pairs on such a path can trade rounds without a clash, and only the nodes at its
// two ends notice a difference in when they're free.
import ./board { Board, NodeId, PairId, Round }

// Swaps two rounds along the chain from `start`, so that it's free in `busy` and not in `free`.
// Returns the node at the chain's other end.
pub fn swap_chain(edit board: Board, start: NodeId, busy: Round, free: Round) -> NodeId {
  require board.is_free(start, free)

  var held = board.pair_at(start, busy) else panic("a chain starts where a node is busy")
  var node = start, from = busy, to = free
  _ = board.lift(held)
  loop {
    // The held pair goes to the round that the next pair on the chain is lifted from.
    node = board.pairs[held].other(node)
    next = board.pair_at(node, to) else break
    _ = board.lift(next)
    board.place(held, to)
    (held, from, to) = (next, to, from)
  }

  board.place(held, to)
  node
}

// Makes room for a waiting pair that no round has room for, and returns the round. It always works
// on a two-sided graph. Elsewhere the chain may join the pair's nodes, and then nothing changes.
pub fn make_room(edit board: Board, id: PairId) -> Round? {
  var node = board.pairs[id].first, partner = board.pairs[id].second
  var free = board.spare_round(node), busy = board.spare_round(partner)
  if not has_shorter_chain(board, node, partner, busy, free) {
    (node, partner, free, busy) = (partner, node, busy, free)
  }

  if swap_chain(edit board, node, busy, free) != partner { return busy }

  // Both nodes have traded their free rounds, which is no help.
  _ = swap_chain(edit board, node, free, busy)
  none
}

// Whether the chain that leaves `node` in `busy` is no longer than the one that leaves `partner` in
// `free`. Either would do, but the shorter moves fewer pairs. They're walked in step, so that the
// longer one's length costs nothing.
fn has_shorter_chain(
  board: Board,
  node: NodeId,
  partner: NodeId,
  busy: Round,
  free: Round,
) -> Bool {
  var ours = node, theirs = partner, our_round = busy, their_round = free
  loop {
    ours = board.partner(ours, our_round) else return true
    theirs = board.partner(theirs, their_round) else return false
    (our_round, their_round) = (their_round, our_round)
  }
}
