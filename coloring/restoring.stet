// Puts pairs in the rounds that a caller's records name, if those keep the rules.
import ./board { Board, NodeId, Pair, PairId, Round, splits }
import ./repeats { has_listings, listings }
import ./sides
import ./turns { either_way }

// Why records were refused. If there are several reasons, it's the first of these.
pub type BadRecords =
  | self_pair(PairId)
  | clash(pair: PairId, earlier: PairId)
  | empty_round(Round)
  | too_many_played
  | uneven
  | too_many_open_rounds

pub BadRecords is Shown {
  fn text(self) -> Text {
    match self {
      :self_pair(pair) => "pair {pair} has the same node on both sides"
      :clash(pair, earlier) => "pair {pair} shares a round and a node with pair {earlier}"
      :empty_round(round) => "round {round} is empty"
      :too_many_played => "more rounds have been played than there are"
      :uneven => "one open round has at least two pairs more than another"
      :too_many_open_rounds => "there are too many open rounds for the open pairs"
    }
  }
}

// Gives each of a new board's pairs its round, and marks the first few rounds as played. A board
// that has been refused is of no further use.
pub fn restore(edit board: Board, rounds: [Round], played: Size) fails BadRecords {
  proved require board.is_new() and rounds.size == board.pairs.size
  claim board.pairs == old board.pairs
  claim if succeeds { has_records(board, rounds, played) }
  claim if succeeds { board.is_level() and board.has_few_rounds() }

  // A round's number can be huge, so nothing is sized by one until the rounds before it have pairs.
  if first_clash(board.pairs, rounds) is some((pair, earlier)) { fail :clash(pair, earlier) }
  if first_empty_round(rounds) is some(round) { fail :empty_round(round) }
  if played > round_count(rounds) { fail :too_many_played }

  place_all(edit board, rounds)
  board.play_up_to(played)
  if not is_level(board) { fail :uneven }
  if not has_few_rounds(board) { fail :too_many_open_rounds }
}

// The last round is the highest that's named.
fn round_count(rounds: [Round]) -> Int {
  if rounds.max() is some(last) { last + 1 } else { 0 }
}

// Returns the first pair that shares a round and a node with an earlier one, and the first of
// those.
fn first_clash(pairs: [Pair], rounds: [Round]) -> (PairId, PairId)? {
  proved require rounds.size == pairs.size

  var booked_by = Map<(Round, NodeId), PairId>()
  for id, pair in pairs {
    first_booker = booked_by.put((rounds[id], pair.first), id) else id
    second_booker = booked_by.put((rounds[id], pair.second), id) else id
    earlier = min(first_booker, second_booker)
    if earlier < id { return (id, earlier) }
  }

  none
}

fn first_empty_round(rounds: [Round]) -> Round? {
  named = Set.of(rounds)
  for round in 0..round_count(rounds) {
    if not named.has(round) { return round }
  }

  none
}

fn place_all(edit board: Board, rounds: [Round]) {
  for _ in board.rounds.size..round_count(rounds) { _ = board.add_round() }
  for id, round in rounds { board.place(id, round) }
  _ = board.settle()
}

fn is_level(board: Board) -> Bool {
  claim result == board.is_level()

  sizes = List.filled_by(board.open_round_count(), at => board.size(board.played + at))
  smallest = sizes.min() else return true
  sizes.all(size => size <= smallest + 1)
}

fn has_few_rounds(board: Board) -> Bool {
  claim result == board.has_few_rounds()

  extra = board.open_round_count() - board.open_load()
  extra == 0
    or (not sides.is_two_sided(board.pairs, board.loads.size) and has_repeats(board.pairs, extra))
}

// Whether some pair is listed at least this many times, either way round.
fn has_repeats(pairs: [Pair], times: Int) -> Bool {
  proved require times > 0
  claim result == has_listings(pairs, times)

  var counts = Map<(NodeId, NodeId), Size>()
  for pair in pairs {
    edit count = counts.get_or_insert(either_way(pair), 0)
    count += 1
    if count >= times { return true }
  }

  false
}

// Whether a board has just these rounds, with none empty, and this many of them played.
pub spec fn has_records(board: Board, rounds: [Round], played: Size) -> Bool {
  board.is_settled()
    and board.settled == rounds
    and board.played == played
    and board.has_no_empty_round()
}
