// Evens out the sizes of the open rounds.
import ./board { Board, NodeId, Round, open_pairs_add_up }
import ./chains
import ./walks { chain_ends, has_an_uneven_chain, is_uneven, length, walk }

// Moves pairs until no open round has two more than another. Every pair has to be placed.
pub fn even_out(edit board: Board) {
  proved require board.is_complete()
  claim board.has_placed(old board, []) and board.rounds.size == old board.rounds.size
  claim board.is_level()
  claim if board.open_round_count() <= board.open_pair_count() { board.has_no_empty_round() }
  claim if (old board).is_level() { identical(board, old board) }
  claim terminates

  if board.open_round_count() == 0 { return }
  low = board.open_pair_count() / board.open_round_count()

  // The last two steps would be enough. The first saves moves, as each of its own mends two rounds.
  level(edit board, low + 1, low)
  level(edit board, low, low)
  proof sizes_add_up(board, low)

  // If no round is over the average rounded down, none can be under it either.
  prove every round in board.played..board.rounds.size { board.round_size(round) >= low }
  level(edit board, low + 1, low + 1)
  proof sizes_add_up(board, low + 1)
}

// Moves pairs from rounds that are over the ceiling to those that are under the floor, until there
// are no more of one kind or the other.
fn level(edit board: Board, ceiling: Size, floor: Size) {
  proved require floor <= ceiling
  claim board.has_placed(old board, []) and board.rounds.size == old board.rounds.size
  claim if (old board).is_level() { identical(board, old board) }
  claim (every round in board.played..board.rounds.size { board.round_size(round) <= ceiling })
    or every round in board.played..board.rounds.size { board.round_size(round) >= floor }
  claim every round in board.played..board.rounds.size {
    board.round_size(round) >= min((old board).round_size(round), ceiling)
  }

  var large = board.played, small = board.played
  while large < board.rounds.size and small < board.rounds.size {
    decreases (2 * board.rounds.size - large - small, board.round_size(large))
    invariant every round in board.played..board.rounds.size {
      (round >= large or board.round_size(round) <= ceiling)
        and (round >= small or board.round_size(round) >= floor)
        and board.round_size(round) >= min((old board).round_size(round), ceiling)
    }

    excess = board.round_size(large) - ceiling
    room = floor - board.round_size(small)
    if excess <= 0 {
      large += 1
    } else if room <= 0 {
      small += 1
    } else {
      transfer(edit board, large, small, min(excess, room))
    }
  }
}

// Makes one round smaller by `count` pairs, and another larger, by swapping chains that have one
// pair more in the first. There's such a chain for as long as that round is the larger.
fn transfer(edit board: Board, large: Round, small: Round, count: Size) {
  proved require board.is_open(large) and board.is_open(small) and large != small
  proved require board.round_size(large) - count >= board.round_size(small) + count
  claim has_shifted(old board, board, large, small)
  claim board.round_size(large) == (old board).round_size(large) - count

  goal = board.round_size(large) - count

  // Short chains go first, as they move fewer pairs, and most often single pairs are enough.
  var at: Size = 0
  while at < board.rounds[large].size and board.round_size(large) > goal {
    decreases board.rounds[large].size - at
    invariant has_shifted(old board, board, large, small) and board.round_size(large) >= goal

    // If a pair moves, its nodes leave the round, and one that's yet to be seen takes this
    // position.
    node = board.rounds[large].key_at(at)
    if not swap_if_uneven(edit board, node, large, small, 1) { at += 1 }
  }

  if board.round_size(large) == goal { return }

  // A swap leaves every other chain as it was, so the ends of the longer ones only have to be found
  // once.
  ends = ends_in(board, large, small)
  var longest: Size = 1
  while board.round_size(large) > goal {
    decreases (board.round_size(large), board.node_count() - longest)
    invariant has_shifted(old board, board, large, small) and board.round_size(large) >= goal
    invariant has_all_ends(board, ends, large, small) and longest >= 1

    // A chain can't have more of the large round's pairs than there are nodes.
    longest = min(2 * longest, board.node_count())
    swap_chains(edit board, ends, large, small, longest, goal)
  }
}

// Swaps the uneven chains that aren't too long, until the large round is down to its goal.
fn swap_chains(
  edit board: Board,
  ends: [NodeId],
  large: Round,
  small: Round,
  longest: Size,
  goal: Size,
) {
  proved require board.is_open(large) and board.is_open(small)
  proved require has_all_ends(board, ends, large, small)
  proved require board.round_size(large) > goal
    and board.round_size(large) > board.round_size(small)
  claim has_shifted(old board, board, large, small) and has_all_ends(board, ends, large, small)
  claim goal <= board.round_size(large) <= (old board).round_size(large)

  // A limit of the number of nodes lets any chain through, so then at least one is swapped.
  claim if longest >= board.node_count() { board.round_size(large) < (old board).round_size(large) }

  proof has_an_uneven_chain(board, large, small)
  spec sure = ends.find_where(node => is_uneven(board, node, large, small)) else 0
  prove sure < ends.size and is_uneven(board, ends[sure], large, small)
  for at, node in ends {
    invariant board.round_size(large) < (old board).round_size(large)
      or (identical(board, old board) and (at <= sure or longest < board.node_count()))

    if board.round_size(large) == goal { return }
    _ = swap_if_uneven(edit board, node, large, small, longest)
  }
}

// Swaps the chain from this node if it's uneven and isn't too long, and says whether it did.
fn swap_if_uneven(
  edit board: Board,
  start: NodeId,
  large: Round,
  small: Round,
  longest: Size,
) -> Bool {
  proved require board.is_open(large) and board.is_open(small)
  claim result
    == (is_uneven(old board, start, large, small)
      and length(old board, start, large, small) < 2 * longest)
  claim result or identical(board, old board)
  claim has_shifted(old board, board, large, small)
  claim board.round_size(large) == (old board).round_size(large) - Int(result)
  claim every node: NodeId {
    if is_end(board, node, large, small) { is_end(old board, node, large, small) }
  }

  if not starts_uneven_chain(board, start, large, small, longest) { return false }
  _ = chains.swap_chain(edit board, start, large, small)
  true
}

// Returns the nodes that are busy in the large round and free in the small one.
fn ends_in(board: Board, large: Round, small: Round) -> List<NodeId> {
  proved require large < board.rounds.size and small < board.rounds.size
  claim has_all_ends(board, result, large, small)

  board.rounds[large].keys().filter(node => not board.rounds[small].has(node))
}

// Whether a chain begins at this node with a pair in the large round and ends with one too, and has
// at most `longest` of that round's pairs.
fn starts_uneven_chain(
  board: Board,
  start: NodeId,
  large: Round,
  small: Round,
  longest: Size,
) -> Bool {
  proved require large < board.rounds.size and small < board.rounds.size
  claim result
    == (is_uneven(board, start, large, small) and length(board, start, large, small) < 2 * longest)
  claim if result {
    board.is_free(start, small) and not board.is_free(start, large)
  }

  if not board.is_free(start, small) { return false }
  var node = start
  for turn in 0..longest {
    invariant walk(board, start, large, small, 2 * turn) == node
    invariant turn == 0 or not board.is_free(start, large)

    proof chain_ends(board, start, large, small, 2 * turn + 1)
    proof chain_ends(board, start, large, small, 2 * turn + 2)
    node = board.partner(node, large) else return false
    prove walk(board, start, large, small, 2 * turn + 1) == node
    node = board.partner(node, small) else return true
  }

  false
}

spec fn is_end(board: Board, node: NodeId, large: Round, small: Round) -> Bool {
  board.rounds.get(large) is some(in_large)
    and board.rounds.get(small) is some(in_small)
    and in_large.has(node)
    and not in_small.has(node)
}

spec fn has_all_ends(board: Board, ends: [NodeId], large: Round, small: Round) -> Bool {
  large < board.rounds.size and small < board.rounds.size and every node: NodeId {
    if is_end(board, node, large, small) { ends.has(node) }
  }
}

// Whether the only change is that pairs have moved between two rounds.
spec fn has_shifted(before: Board, after: Board, a: Round, b: Round) -> Bool {
  after.has_placed(before, [])
    and after.keeps_rounds_except(before, a, b)
    and a < before.rounds.size
    and b < before.rounds.size
    and after.round_size(a) + after.round_size(b) == before.round_size(a) + before.round_size(b)
}

// The open rounds can't all be on one side of the average.
proof fn sizes_add_up(board: Board, size: Int) {
  require board.is_complete()
  claim if (every round in board.played..board.rounds.size { board.round_size(round) >= size }) {
    board.open_pair_count() >= size * board.open_round_count()
  }

  claim if (every round in board.played..board.rounds.size { board.round_size(round) <= size })
      and board.open_pair_count() >= size * board.open_round_count() {
    every round in board.played..board.rounds.size { board.round_size(round) == size }
  }

  open_pairs_add_up(board)
}
