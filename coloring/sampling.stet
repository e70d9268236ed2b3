// Tries fans for one pair over samples of the open rounds, as a fan over all of them is slow.
import ./board { Board, PairId, Round }
import ./fans
import ./hints { RecentRounds }
import ./scramble { scramble }

// A sample is tried once the chains have cost this many looks for each round of its size.
const looks_per_sample = 16

// The first sample is due after about two short chains, so a pair that one chain places takes none.
const first_size = 8

// Each sample is this many times the last, so the earlier ones add less than a third to its cost.
const size_factor = 4

// The run from each recent round is a sample's size divided by this. With eight such runs, two
// thirds of a sample is where pairs have lately found room.
const run_divisor = 4

pub type FanSampler {
  // Where pairs had gone before this one's chains were swapped, which also counts as placing.
  recent: RecentRounds,
  next_size: Size,
}
  claim @next_size > 0

pub fn FanSampler.new(board: Board) -> FanSampler {
  FanSampler { recent: board.hints.recent_rounds, next_size: first_size }
}

// Tries a fan over each sample that has come due, now that the chains have cost this many looks.
// Says whether one placed the pair.
pub fn FanSampler.place_if_due(edit self, edit board: Board, id: PairId, looks: Int) -> Bool {
  proved require board.is_waiting(id)
  claim if result { board.has_placed(old board, [id]) } else { identical(board, old board) }
  claim board.rounds.size == old board.rounds.size

  round_count = board.open_round_count()
  while looks_per_sample * @next_size <= min(looks, round_count) {
    decreases round_count - @next_size
    invariant identical(board, old board)

    stops = sample(board, id, @recent, @next_size)
    if fans.place_by_sampled_fan(edit board, id, stops) { return true }
    @next_size *= size_factor
  }

  false
}

// Returns rounds for a fan to look in, in order. There are `size` spread over the open ones, which
// differ from pair to pair. More follow the recent rounds, since rounds that are alike come in
// runs.
fn sample(board: Board, id: PairId, recent: RecentRounds, size: Size) -> List<Round> {
  proved require 0 < size <= board.open_round_count() / looks_per_sample

  stride = board.open_round_count() / size
  first = board.played + scramble(id) % stride
  var stops = List.filled_by<Round>(size, at => first + at * stride)
  for start in recent {
    for round in start..min(start + size / run_divisor, board.rounds.size) { stops.push(round) }
  }

  stops.sorted()
}
