// Where a chain leads, and why it ends. None of it is compiled.
//
// A walk leaves its start by that node's pair in the round `busy`, goes on by a pair in the round
// `free`, and so on in turn. It's a chain if the start has no pair in `free`.
import ./board { Board, NodeId, Round }

pub spec fn starts_chain(board: Board, start: NodeId, busy: Round, free: Round) -> Bool {
  busy < board.rounds.size and free < board.rounds.size and board.is_free(start, free)
}

// The node that a walk has reached after this many pairs, unless it has ended sooner.
pub spec fn walk(board: Board, start: NodeId, busy: Round, free: Round, steps: Int) -> NodeId? {
  decreases steps

  if steps <= 0 { return start }
  node = try walk(board, start, busy, free, steps - 1)
  across(board, node, if steps % 2 == 1 { busy } else { free })
}

// The node that this one meets in a round.
pub spec fn across(board: Board, node: NodeId, round: Round) -> NodeId? {
  (try board.booked_pair(node, round)).other(node)
}

// How many pairs a chain has.
pub spec fn length(board: Board, start: NodeId, busy: Round, free: Round) -> Int {
  claim 0 <= result <= 2 * board.node_count()

  steps_within(board, start, busy, free, 2 * board.node_count())
}

spec fn steps_within(board: Board, start: NodeId, busy: Round, free: Round, limit: Int) -> Int {
  decreases limit
  claim 0 <= result <= max(limit, 0)

  if limit <= 0 { return 0 }
  if walk(board, start, busy, free, limit) is not none { return limit }
  steps_within(board, start, busy, free, limit - 1)
}

// A chain has an end, so a walk along it can take as many steps as its length, and no more.
pub proof fn chain_ends(board: Board, start: NodeId, busy: Round, free: Round, steps: Int) {
  require starts_chain(board, start, busy, free)
  claim (walk(board, start, busy, free, steps) is not none)
    == (steps <= length(board, start, busy, free))

  limit = 2 * board.node_count()
  steps_are_reached(board, start, busy, free, steps, limit)
  if steps > limit and walk(board, start, busy, free, steps) is not none {
    // Every second node on the way would be a new one, and there aren't that many.
    turns = range_list(0, board.node_count() + 1)
    prove every turn in 0..turns.size {
      walk(board, start, busy, free, 2 * turn) is some(node) and node < board.node_count()
    } by {
      earlier_steps_are_reached(board, start, busy, free, 2 * turn + 1, steps)
    }

    prove every later in 0..turns.size {
      every turn in 0..later {
        walk(board, start, busy, free, 2 * turn) != walk(board, start, busy, free, 2 * later)
      }
    } by {
      chains_never_merge(board, start, start, busy, free, 2 * turn, 2 * later)
    }

    pigeonhole_in_range(
      turns,
      turn => Int(walk(board, start, busy, free, 2 * turn) else 0),
      0,
      board.node_count(),
    )
  }
}

// Whether a chain from this node has one pair more in `large` than in `small`.
pub spec fn is_uneven(board: Board, start: NodeId, large: Round, small: Round) -> Bool {
  starts_chain(board, start, large, small) and length(board, start, large, small) % 2 == 1
}

// More nodes are busy in just the larger round than in just the smaller. If all their chains were
// even, each of the first kind would lead to one of the second, and no two to the same one.
pub proof fn has_an_uneven_chain(board: Board, large: Round, small: Round) {
  require large < board.rounds.size, small < board.rounds.size
  require board.round_size(large) > board.round_size(small)
  claim any node in board.rounds[large].keys() { is_uneven(board, node, large, small) }

  nodes = board.rounds[large].keys()
  if not nodes.any(node => is_uneven(board, node, large, small)) {
    prove every node in nodes {
      board.rounds[small].has(counterpart(board, node, large, small))
    } by {
      even_chain_crosses_over(board, node, large, small)
    }

    prove every later in 0..nodes.size {
      every at in 0..later {
        counterpart(board, nodes[at], large, small)
          != counterpart(board, nodes[later], large, small)
      }
    } by {
      (a, b) = (nodes[at], nodes[later])
      even_chain_crosses_over(board, a, large, small)
      even_chain_crosses_over(board, b, large, small)
      if board.is_free(a, small) and board.is_free(b, small) {
        chains_never_merge(
          board,
          a,
          b,
          large,
          small,
          length(board, a, large, small),
          length(board, b, large, small),
        )
      }
    }

    pigeonhole(nodes, node => counterpart(board, node, large, small), board.rounds[small].keys())
  }
}

// The other end of a node's chain, or the node itself if it's busy in both rounds.
spec fn counterpart(board: Board, node: NodeId, large: Round, small: Round) -> NodeId {
  if not starts_chain(board, node, large, small) { return node }
  walk(board, node, large, small, length(board, node, large, small)) else node
}

proof fn even_chain_crosses_over(board: Board, start: NodeId, large: Round, small: Round) {
  require large < board.rounds.size, small < board.rounds.size
  require not board.is_free(start, large), not is_uneven(board, start, large, small)
  claim if board.is_free(start, small) {
    walk(board, start, large, small, length(board, start, large, small)) is some(end)
      and board.is_free(end, large)
      and not board.is_free(end, small)
  }

  if board.is_free(start, small) {
    steps = length(board, start, large, small)
    chain_ends(board, start, large, small, steps + 1)
    meeting_is_mutual(board, walk(board, start, large, small, steps) else 0, large)
  }
}

proof fn steps_are_reached(
  board: Board,
  start: NodeId,
  busy: Round,
  free: Round,
  steps: Int,
  limit: Int,
) {
  decreases limit
  claim if steps <= limit {
    (walk(board, start, busy, free, steps) is not none)
      == (steps <= steps_within(board, start, busy, free, limit))
  }

  if limit > 0 {
    steps_are_reached(board, start, busy, free, steps, limit - 1)
  }
}

proof fn earlier_steps_are_reached(
  board: Board,
  start: NodeId,
  busy: Round,
  free: Round,
  earlier: Int,
  later: Int,
) {
  decreases later
  claim if earlier <= later and walk(board, start, busy, free, later) is not none {
    walk(board, start, busy, free, earlier) is not none
  }

  if later > 0 {
    earlier_steps_are_reached(board, start, busy, free, earlier, later - 1)
  }
}

// Each step can be retraced, so chains that reach a node in the same round are the same chain.
proof fn chains_never_merge(
  board: Board,
  a: NodeId,
  b: NodeId,
  busy: Round,
  free: Round,
  a_steps: Int,
  b_steps: Int,
) {
  require starts_chain(board, a, busy, free), starts_chain(board, b, busy, free)
  require a_steps >= 0, b_steps >= 0, a_steps % 2 == b_steps % 2
  decreases a_steps
  claim if walk(board, a, busy, free, a_steps) is some(node)
      and walk(board, b, busy, free, b_steps) == node {
    a == b and a_steps == b_steps
  }

  round = if a_steps % 2 == 1 { busy } else { free }
  meeting_is_mutual(board, walk(board, a, busy, free, a_steps - 1) else 0, round)
  if a_steps > 0 and b_steps > 0 {
    chains_never_merge(board, a, b, busy, free, a_steps - 1, b_steps - 1)
  }
}

proof fn meeting_is_mutual(board: Board, node: NodeId, round: Round) {
  require round < board.rounds.size
  claim (across(board, node, round) is none) == board.is_free(node, round)
  claim if across(board, node, round) is some(partner) {
    across(board, partner, round) == node and not board.is_free(partner, round)
  }
}
