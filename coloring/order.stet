// The order in which waiting pairs are placed. A new list's repeats may be made to take turns, and
// a queue then keeps to the order that it's given for as long as that goes well.
import ./attempts { Scale }
import ./board { Board, Pair, PairId }
import ./repeat_counts { RepeatCounts }
import ./scramble { scramble }

// Moving this many pairs takes a fraction of a second.
const max_moves = 2_000_000

// Returns the pairs' numbers, with each pair's repeats spread evenly among the rest. Pairs that
// aren't repeated keep their order.
//
// Repeats that are placed together fill thousands of rounds alike, so if that pattern leaves no
// room for a later pair, no chain or fan does either. Taking turns gives the rounds some variety.
pub fn in_turns(pairs: [Pair]) -> List<PairId> {
  claim result.size == pairs.size and result.all_distinct(id => id)
  claim every id in result { id < pairs.size }
  claim every id in 0..pairs.size { result.has(id) }

  // Each listing gets the middle of its equal share of the way from 0 to 1.
  counts = RepeatCounts.of(pairs, keeps_earlier: true)
  ids: List<PairId> = List.filled_by(pairs.size, id => id)
  turns = ids.map(id => (F64(counts.earlier[id]) + 0.5) / F64(counts.total(pairs[id])))
  ids.sorted_by(id => turns[id])
}

// Hands out waiting pairs in the order that they're given, unless that turns out to be a bad one.
//
// In some orders, pair after pair swaps a chain that runs back through all those before it, which
// takes quadratic time. If the rest are scattered, those that are still waiting cut the chains
// short. That isn't done from the start, as a tidy list is usually quickest as it is, and is less
// likely to take an extra round.
pub type Queue {
  // The next pair is last.
  pub readonly ids: List<PairId>,
  // The board's count of placements at which the rest are scattered, or none once they have been.
  scatter_at: u64?,
}

pub fn Queue.of(board: Board, ids: [PairId], patience: Size = max_moves) -> Queue {
  claim if board.are_waiting(ids) { board.are_waiting(result.ids) }

  Queue { ids: ids.reversed(), scatter_at: board.hints.placement_count +% u64(ids.size + patience) }
}

pub fn Queue.next(edit self, board: Board) -> PairId? {
  proved require board.are_waiting(@ids)
  claim if result is some(id) {
    board.is_waiting(id)
      and @ids.size == old @ids.size - 1
      and @ids.all_distinct(other => other)
      and every other: PairId { @ids.has(other) == (other != id and board.is_waiting(other)) }
  } else {
    board.is_complete()
  }

  if @scatter_at is some(count)
      and board.hints.placement_count >= count
      and Scale.of(board).scatters {
    @ids = @ids.sorted_by(scramble)
    @scatter_at = none
  }

  @ids.pop()
}
