// Decides how many extra rounds a list may have, which are the open ones beyond the open load. A
// two-sided list may have none, and any other as many as one pair has listings.
//
// Working that out can take a look at every pair, so `trim` first asks the schedule's `Grounds`.
// They only save time, and never change an answer.
import ./board { Board, Pair, booking_is_right, splits }
import ./grounds { Grounds, grounds_are_enough }
import ./repeat_counts { RepeatCounts }
import ./repeats { has_listings }
import ./sides

// Returns how many extra rounds the list may have, up to the number that's wanted.
fn allowed(board: Board, wanted: Size) -> Size {
  claim result <= wanted and may_have(board.pairs, result)
  claim (result == wanted) == may_have(board.pairs, wanted)

  if wanted == 0 or sides.is_two_sided(board.pairs, board.node_count()) { return 0 }
  RepeatCounts.of(board.pairs, limit: wanted).most
}

// Whether the list may have all the extra rounds that it has.
pub fn are_allowed(board: Board) -> Bool {
  claim result == board.has_few_rounds()

  allowed(board, board.extra_round_count()) == board.extra_round_count()
}

// Adds this many empty rounds, or as many of them as the list may have.
pub fn add(edit board: Board, count: Size) {
  proved require board.open_round_count() + count <= board.open_pair_count()
  claim board.has_placed(old board, [])
  claim old board.rounds.size <= board.rounds.size <= old board.rounds.size + count
  claim if (old board).has_few_rounds() { board.has_few_rounds() }

  extra = board.extra_round_count()
  for _ in extra..allowed(board, extra + count) { _ = board.add_round() }
}

// Removes the last rounds, for as long as there are too many. Their pairs are left waiting.
pub fn trim(edit board: Board, edit grounds: Grounds) {
  proved require grounds.hold_for(board.pairs)
  claim board.pairs == old board.pairs and board.rounds.size <= old board.rounds.size
  claim board.has_few_rounds() and grounds.hold_for(board.pairs)
  claim if (old board).has_few_rounds() { identical(board, old board) }

  proof grounds_are_enough(grounds, board.pairs, board.extra_round_count())
  if board.extra_round_count() <= grounds.extras_allowed() { return }
  keep_only(edit board, allowed(board, board.extra_round_count()))
  grounds.count_miss_or_search(board)
}

// Removes all but this many of the extra rounds.
fn keep_only(edit board: Board, count: Size) {
  proved require count <= board.extra_round_count()
  claim board.pairs == old board.pairs and board.rounds.size <= old board.rounds.size
  claim board.extra_round_count() == count
  claim if count == (old board).extra_round_count() { identical(board, old board) }

  end = board.played + board.open_load() + count
  while board.rounds.size > end {
    decreases board.rounds.size

    last = board.rounds.size - 1
    while not board.rounds[last].is_empty() {
      decreases board.round_size(last)

      proof booking_is_right(board, board.rounds[last].key_at(0), last)
      _ = board.lift(board.rounds[last].value_at(0))
    }

    board.remove_round()
  }
}

spec fn may_have(pairs: [Pair], extra: Int) -> Bool {
  (every is_left: List<Bool> {
    if splits(pairs, is_left) { extra == 0 }
  }) and has_listings(pairs, extra)
}
