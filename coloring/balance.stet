// Evens out the sizes of the rounds.
import ./board { Board, NodeId, Round }
import ./chains

// Moves pairs until no round has two more than another. Every pair has to be placed.
pub fn even_out(edit board: Board) {
  proved require board.is_complete()
  claim board.has_placed(old board, []) and board.rounds.size == old board.rounds.size
  claim board.is_even()

  if board.rounds.is_empty() { return }
  low = board.pairs.size / board.rounds.size

  // The last two steps would be enough. The first saves moves, as each of its own mends two rounds.
  level(edit board, low + 1, low)
  level(edit board, low, low)
  proof sizes_add_up(board, low)

  // If no round is over the average rounded down, none can be under it either.
  prove every round in 0..board.rounds.size { board.size(round) >= low }
  level(edit board, low + 1, low + 1)
  proof sizes_add_up(board, low + 1)
}

// Moves pairs from rounds that are over the ceiling to those that are under the floor, until there
// are no more of one kind or the other.
fn level(edit board: Board, ceiling: Size, floor: Size) {
  proved require floor <= ceiling
  claim board.has_placed(old board, []) and board.rounds.size == old board.rounds.size
  claim (every round in 0..board.rounds.size { board.size(round) <= ceiling })
    or every round in 0..board.rounds.size { board.size(round) >= floor }
  claim every round in 0..board.rounds.size {
    board.size(round) >= min((old board).size(round), ceiling)
  }

  var large: Round = 0, small: Round = 0
  while large < board.rounds.size and small < board.rounds.size {
    invariant every round in 0..board.rounds.size {
      (round >= large or board.size(round) <= ceiling)
        and (round >= small or board.size(round) >= floor)
        and board.size(round) >= min((old board).size(round), ceiling)
    }

    excess = board.size(large) - ceiling
    room = floor - board.size(small)
    if excess <= 0 {
      large += 1
    } else if room <= 0 {
      small += 1
    } else {
      transfer(edit board, large, small, min(excess, room))
    }
  }
}

// Makes one round smaller by `count` pairs, and another larger, by swapping chains that have one
// pair more in the first. There's such a chain for as long as that round is the larger.
fn transfer(edit board: Board, large: Round, small: Round, count: Size) {
  proved require large < board.rounds.size and small < board.rounds.size and large != small
  claim has_shifted(old board, board, large, small)
  claim board.size(large) == (old board).size(large) - count

  goal = board.size(large) - count

  // Short chains go first, as they move fewer pairs, and most often single pairs are enough. A swap
  // leaves every other chain as it was, so the ends of the longer ones only have to be found once.
  var ends = List<NodeId>(), at: Size = 0
  while at < board.rounds[large].size and board.size(large) > goal {
    invariant has_shifted(old board, board, large, small) and board.size(large) >= goal

    node = board.rounds[large].key_at(at)
    if starts_uneven_chain(board, node, large, small, 1) {
      // The pair's nodes leave the round, and one that's yet to be seen takes this position.
      _ = chains.swap_chain(edit board, node, large, small)
    } else {
      if board.is_free(node, small) { ends.push(node) }
      at += 1
    }
  }

  var longest: Size = 1
  while board.size(large) > goal {
    invariant has_shifted(old board, board, large, small) and board.size(large) >= goal

    if longest >= board.pairs.size { panic("the larger round has an uneven chain") }
    longest *= 2
    for node in ends {
      invariant has_shifted(old board, board, large, small) and board.size(large) >= goal

      if board.size(large) > goal and starts_uneven_chain(board, node, large, small, longest) {
        _ = chains.swap_chain(edit board, node, large, small)
      }
    }
  }
}

// Whether a chain begins at this node with a pair in the large round and ends with one too, and has
// at most `longest` of that round's pairs.
fn starts_uneven_chain(
  board: Board,
  start: NodeId,
  large: Round,
  small: Round,
  longest: Size,
) -> Bool {
  claim if result {
    board.is_free(start, small) and not board.is_free(start, large)
  }

  if not board.is_free(start, small) { return false }
  var node = start
  for _ in 0..longest {
    node = board.partner(node, large) else return false
    node = board.partner(node, small) else return true
  }

  false
}

// Whether the only change is that pairs have moved between two rounds.
spec fn has_shifted(before: Board, after: Board, a: Round, b: Round) -> Bool {
  after.has_placed(before, [])
    and after.keeps_rounds_except(before, a, b)
    and a < before.rounds.size
    and b < before.rounds.size
    and after.rounds[a].size + after.rounds[b].size == before.rounds[a].size + before.rounds[b].size
}

// The rounds can't all be on one side of the average.
proof fn sizes_add_up(board: Board, size: Int) {
  require board.is_complete()
  claim if (every round in 0..board.rounds.size { board.size(round) >= size }) {
    board.pairs.size >= size * board.rounds.size
  }

  claim if (every round in 0..board.rounds.size { board.size(round) <= size })
      and board.pairs.size >= size * board.rounds.size {
    every round in 0..board.rounds.size { board.size(round) == size }
  }

  prove board.rounds.sum(bookings => bookings.size / 2) == board.pairs.size
}
