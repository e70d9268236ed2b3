// Adds many rounds at once, for a batch whose pairs keep taking new ones.
//
// Repeated pairs may need thousands of extra rounds. Adding those one at a time would take a failed
// search of all the others for each.
import ./board { Board, PairId, open_load_is_right }
import ./crowding
import ./extras

// How a batch gets more rounds.
// - `:forbidden`: it gets none, and gives up at the first pair that would need a whole fan.
// - `:for_crowding`: it gets as many as a crowded group of nodes is sure to need. That goes by the
//   whole list, so it's only for a board with no round played.
// - `:in_proportion`: the more it has had, the more it gets at once.
pub type Growth = forbidden | for_crowding | in_proportion

// `:in_proportion` adds one round for each this many that the batch has had. That makes the failed
// searches few, and wastes at most an eighth of those rounds if no more are needed after all.
const proportion_divisor = 8

// How a batch stands when one of its pairs has just taken a new round.
pub data Shortage {
  pair: PairId,
  // How many of the batch's pairs have taken one, including this.
  times: Size,
  // How many rounds the batch has had, both singly and many at once.
  rounds_added: Size,
  pairs_waiting: Size,
}

pub fn Growth.add_rounds(self, edit board: Board, shortage: Shortage) {
  proved require shortage.pair < board.pairs.size and board.extra_round_count() > 0
  proved require board.open_round_count() + shortage.pairs_waiting <= board.open_pair_count()
  proved require if self is :for_crowding { board.played == 0 }
  claim board.has_placed(old board, []) and board.rounds.size >= old board.rounds.size
  claim board.open_round_count() <= board.open_pair_count()
  claim if (old board).has_few_rounds() { board.has_few_rounds() }

  match self {
    :forbidden => {}
    :for_crowding => {
      // Only repeated pairs take a second extra round. Another group may run out of room later, so
      // this is asked again, but less and less often.
      if shortage.times < 2 or not shortage.times.is_power_of_two() { return }
      needed = crowding.rounds_needed(board, board.pairs[shortage.pair].first)
      proof open_load_is_right(board)
      for _ in board.rounds.size..needed { _ = board.add_round() }
    }
    :in_proportion => {
      count = min(shortage.rounds_added / proportion_divisor, shortage.pairs_waiting)
      extras.add(edit board, count)
    }
  }
}
