// Extra rounds, which are the open ones beyond the open load. A two-sided list may have none, and
// any other as many as one pair has listings.
import ./board { Board, Pair, booking_is_right, splits }
import ./repeat_counts { RepeatCounts }
import ./repeats { has_listings }
import ./sides

// Returns how many extra rounds the list may have, up to the number that's wanted.
pub fn allowed(board: Board, wanted: Size) -> Size {
  claim result <= wanted and may_have(board.pairs, result)
  claim (result == wanted) == may_have(board.pairs, wanted)

  if wanted == 0 or sides.is_two_sided(board.pairs, board.node_count()) { return 0 }
  RepeatCounts.of(board.pairs, limit: wanted).most
}

// Adds this many empty rounds, or as many of them as the list may have.
pub fn add(edit board: Board, count: Size) {
  proved require board.open_round_count() + count <= board.open_pair_count()
  claim board.has_placed(old board, [])
  claim old board.rounds.size <= board.rounds.size <= old board.rounds.size + count
  claim if (old board).has_few_rounds() { board.has_few_rounds() }

  extra = board.extra_round_count()
  for _ in extra..allowed(board, extra + count) { _ = board.add_round() }
}

// Removes the last rounds, for as long as there are too many. Their pairs are left waiting.
pub fn trim(edit board: Board) {
  claim board.pairs == old board.pairs and board.rounds.size <= old board.rounds.size
  claim board.has_few_rounds()
  claim if (old board).has_few_rounds() { identical(board, old board) }

  end = board.played + board.open_load() + allowed(board, board.extra_round_count())
  while board.rounds.size > end {
    decreases board.rounds.size

    last = board.rounds.size - 1
    while not board.rounds[last].is_empty() {
      decreases board.round_size(last)

      proof booking_is_right(board, board.rounds[last].key_at(0), last)
      _ = board.lift(board.rounds[last].value_at(0))
    }

    board.remove_round()
  }
}

pub spec fn may_have(pairs: [Pair], extra: Int) -> Bool {
  (every is_left: List<Bool> {
    if splits(pairs, is_left) { extra == 0 }
  }) and has_listings(pairs, extra)
}
