// Alternating paths, also known as Kempe chains.
//
// A node has at most one pair in each round, so the pairs of two rounds join up into paths and
// cycles. All the pairs on such a path can trade rounds without a clash, and only the nodes at its
// two ends notice a difference in when they're free.
import ./board { Board, NodeId, PairId, Round, booking_is_right, splits }
import ./walks { across, chain_ends, length, starts_chain, walk }

// Swaps two rounds along the chain from `start`, so that it's free in `busy` and not in `free`.
// Returns the node at the chain's other end.
pub fn swap_chain(edit board: Board, start: NodeId, busy: Round, free: Round) -> NodeId {
  proved require board.is_open(busy) and board.is_open(free)
  proved require board.is_free(start, free) and not board.is_free(start, busy)
  claim result != start and is_swap(old board, board, start, result, busy, free)
  claim board.keeps_rounds_except(old board, busy, free)

  // A chain that ends in the round where it began has one pair more in that round.
  claim board.round_size(busy)
    == (old board).round_size(busy) - Int((old board).is_free(result, free))
  claim board.round_size(free)
    == (old board).round_size(free) + Int((old board).is_free(result, free))
  claim (old board).is_free(result, free) == (length(old board, start, busy, free) % 2 == 1)
  claim terminates

  // Each pair crosses to the other side, so a chain that's even ends on the side where it began.
  claim every is_left: List<Bool> {
    if splits(board.pairs, is_left) {
      (is_left[result] == is_left[start]) == (old board).is_free(result, busy)
    }
  }

  spec var passed = SpecSet<NodeId>().with_key(start)
  spec var steps = 0
  var held = board.pair_at(start, busy) else panic("a chain starts where a node is busy")
  var node = start, from = busy, to = free
  _ = board.lift(held)
  loop {
    decreases length(old board, start, busy, free) - steps
    invariant (from == busy and to == free) or (from == free and to == busy)
    invariant steps >= 0 and (from == busy) == (steps % 2 == 0)
    invariant walk(old board, start, busy, free, steps) == node
      and (old board).round_of[held] == from
    invariant board.keeps_rounds_except(old board, busy, free)
    invariant board.round_size(busy) == (old board).round_size(busy) - 1
      and board.round_size(free) == (old board).round_size(free)
    invariant board.is_waiting(held)
      and is_either((old board).round_of[held], busy, free)
      and not (old board).is_free(board.pairs[held].other(node), from)
      and board.pairs[held].has(node)
    invariant every id in 0..board.pairs.size {
      id == held or stays_within((old board).round_of[id], board.round_of[id], busy, free)
    }

    invariant every is_left: List<Bool> {
      if splits(board.pairs, is_left) {
        max(node, start) < is_left.size and (is_left[node] == is_left[start]) == (from == busy)
      }
    }

    // The chain never comes back to a node, since the held pair is the only way out of those
    // passed.
    invariant passed.has(start)
      and passed.has(node)
      and not passed.has(board.pairs[held].other(node))
    invariant every id, pair in board.pairs {
      if id != held and is_either((old board).round_of[id], busy, free) {
        passed.has(pair.first) == passed.has(pair.second)
      }
    }

    // Apart from the start, only the held pair's nodes have changed when they're free.
    invariant not is_free_after_start(old board, start, busy, node, to)
    invariant every other: NodeId {
      board.is_free(other, to)
        == (other == node or is_free_after_start(old board, start, busy, other, to))
    }

    invariant every other: NodeId {
      board.is_free(other, from)
        == (other == board.pairs[held].other(node)
          or is_free_after_start(old board, start, busy, other, from))
    }

    // The held pair goes to the round that the next pair on the chain is lifted from.
    prove across(old board, node, from) == board.pairs[held].other(node)
    node = board.pairs[held].other(node)
    spec steps += 1
    prove walk(old board, start, busy, free, steps) == node
    proof chain_ends(old board, start, busy, free, steps)
    spec passed = passed.with_key(node)
    proof booking_is_right(board, node, to)
    next = board.pair_at(node, to) else break
    prove next != held and is_either((old board).round_of[next], busy, free)
    spec beyond = board.pairs[next].other(node)
    prove not passed.has(beyond) and not board.is_free(beyond, to)
    _ = board.lift(next)
    board.place(held, to)
    (held, from, to) = (next, to, from)
  }

  prove (old board).is_free(node, to)
  proof chain_ends(old board, start, busy, free, steps + 1)
  board.place(held, to)
  node
}

// Given a free round for each of a waiting pair's nodes, makes room for the pair in one of them,
// and returns it. It always works on a two-sided graph. Elsewhere the chain may join the pair's
// nodes, and then nothing changes.
pub fn make_room(edit board: Board, id: PairId, first_spare: Round, second_spare: Round) -> Round? {
  proved require board.is_waiting(id) and board.is_open(first_spare) and board.is_open(second_spare)
  proved require board.is_free(board.pairs[id].first, first_spare)
  proved require board.is_free(board.pairs[id].second, second_spare)
  claim board.has_placed(old board, []) and board.rounds.size == old board.rounds.size
  claim if result is some(round) { board.is_open(round) and board.fits(id, round) }
  claim every is_left: List<Bool> {
    if splits(board.pairs, is_left) { result is not none }
  }

  if board.fits(id, first_spare) { return first_spare }
  if board.fits(id, second_spare) { return second_spare }

  var node = board.pairs[id].first, partner = board.pairs[id].second
  var free = first_spare, busy = second_spare
  if not has_shorter_chain(board, node, partner, busy, free) {
    (node, partner, free, busy) = (partner, node, busy, free)
  }

  if swap_chain(edit board, node, busy, free) != partner { return busy }

  // Both nodes have traded their free rounds, which is no help.
  _ = swap_chain(edit board, node, free, busy)
  none
}

// Whether the chain that leaves `node` in `busy` is no longer than the one that leaves `partner` in
// `free`. Either would do, but the shorter moves fewer pairs. They're walked in step, so that the
// longer one's length costs nothing.
fn has_shorter_chain(
  board: Board,
  node: NodeId,
  partner: NodeId,
  busy: Round,
  free: Round,
) -> Bool {
  proved require starts_chain(board, node, busy, free)
  claim terminates

  var ours = node, theirs = partner, our_round = busy, their_round = free
  spec var steps = 0
  loop {
    decreases length(board, node, busy, free) - steps
    invariant steps >= 0 and walk(board, node, busy, free, steps) == ours
    invariant (our_round, their_round) == if steps % 2 == 0 { (busy, free) } else { (free, busy) }

    spec steps += 1
    proof chain_ends(board, node, busy, free, steps)
    ours = board.partner(ours, our_round) else return true
    theirs = board.partner(theirs, their_round) else return false
    (our_round, their_round) = (their_round, our_round)
  }
}

// What swapping two rounds along a chain from `start` to `end` does to a board.
pub spec fn is_swap(
  before: Board,
  after: Board,
  start: NodeId,
  end: NodeId,
  busy: Round,
  free: Round,
) -> Bool {
  after.pairs == before.pairs
    and after.rounds.size == before.rounds.size
    and busy < before.rounds.size
    and free < before.rounds.size
    and (every id in 0..before.pairs.size {
      stays_within(before.round_of[id], after.round_of[id], busy, free)
    })
    and before.is_free(end, busy) != before.is_free(end, free)
    and every node: NodeId {
      if node == start or node == end {
        after.is_free(node, busy) == before.is_free(node, free)
          and after.is_free(node, free) == before.is_free(node, busy)
      } else {
        after.is_free(node, busy) == before.is_free(node, busy)
          and after.is_free(node, free) == before.is_free(node, free)
      }
    }
}

// A pair in one of the two rounds is still in one of them, and any other is where it was.
spec fn stays_within(before: Round?, after: Round?, busy: Round, free: Round) -> Bool {
  if is_either(before, busy, free) { is_either(after, busy, free) } else { after == before }
}

spec fn is_either(round: Round?, busy: Round, free: Round) -> Bool {
  round == busy or round == free
}

// Whether a node would be free in one of the two rounds, if only the start had traded them.
spec fn is_free_after_start(
  before: Board,
  start: NodeId,
  busy: Round,
  node: NodeId,
  round: Round,
) -> Bool {
  if node == start {
    round == busy
  } else {
    round < before.rounds.size and before.is_free(node, round)
  }
}
