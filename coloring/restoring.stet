// Puts pairs in the rounds that a caller's records name, if those keep the rules.
import ./board {
  Board, NodeId, Pair, PairId, Round, booking_is_right, open_load_is_booked, open_load_is_right,
}
import ./extras

// Why records were refused. If there are several reasons, it's the first of these.
pub type BadRecords =
  | self_pair(PairId)
  | clash(pair: PairId, earlier: PairId)
  | empty_round(Round)
  | too_many_played
  | uneven
  | too_many_open_rounds

pub BadRecords is Shown {
  fn text(self) -> Text {
    match self {
      :self_pair(pair) => "pair {pair} has the same node on both sides"
      :clash(pair, earlier) => "pair {pair} shares a round and a node with pair {earlier}"
      :empty_round(round) => "round {round} is empty"
      :too_many_played => "more rounds have been played than there are"
      :uneven => "one open round has at least two pairs more than another"
      :too_many_open_rounds => "there are too many open rounds for the open pairs"
    }
  }
}

// Gives each of a new board's pairs its round, and marks the first few rounds as played. A board
// that has been refused is of no further use.
pub fn restore(edit board: Board, rounds: [Round], played: Size) fails BadRecords {
  proved require board.is_new() and rounds.size == board.pairs.size
  claim board.pairs == old board.pairs
  claim if succeeds { is_boards_verdict(none, board, rounds, played) }
  claim if fails reason { is_boards_verdict(reason, board, rounds, played) }

  // A round's number can be huge, so nothing is sized by one until the rounds before it have pairs.
  if first_clash(board.pairs, rounds) is some((pair, earlier)) { fail :clash(pair, earlier) }
  if first_empty_round(rounds) is some(round) { fail :empty_round(round) }
  if played > round_count(rounds) { fail :too_many_played }

  place_all(edit board, rounds)
  board.play_up_to(played)
  if not is_level(board) { fail :uneven }
  if not extras.are_allowed(board) { fail :too_many_open_rounds }
}

// The last round is the highest that's named.
fn round_count(rounds: [Round]) -> Int {
  claim result == rounds_named(rounds)

  if rounds.max() is some(last) { last + 1 } else { 0 }
}

// Returns the first pair that shares a round and a node with an earlier one, and the first of
// those.
fn first_clash(pairs: [Pair], rounds: [Round]) -> (PairId, PairId)? {
  proved require rounds.size == pairs.size
  claim if result is some((pair, earlier)) {
    is_first_clash(pairs, rounds, pair, earlier)
  } else {
    has_no_clash_before(pairs, rounds, pairs.size)
  }

  var booked_by = Map<(Round, NodeId), PairId>()
  for id, pair in pairs {
    invariant has_no_clash_before(pairs, rounds, id)
    invariant every other in 0..id {
      booked_by.get((rounds[other], pairs[other].first)) == other
        and booked_by.get((rounds[other], pairs[other].second)) == other
    }

    invariant every key: (Round, NodeId) {
      if booked_by.get(key) is some(other) {
        other < id and rounds[other] == key.0 and pairs[other].has(key.1)
      }
    }

    first_booker = booked_by.put((rounds[id], pair.first), id) else id
    second_booker = booked_by.put((rounds[id], pair.second), id) else id
    earlier = min(first_booker, second_booker)
    if earlier < id { return (id, earlier) }
  }

  none
}

fn first_empty_round(rounds: [Round]) -> Round? {
  claim if result is some(round) {
    is_first_gap(rounds, round)
  } else {
    has_no_gap_before(rounds, rounds_named(rounds))
  }

  named = Set.of(rounds)
  for round in 0..round_count(rounds) {
    if not named.has(round) { return round }
  }

  none
}

fn place_all(edit board: Board, rounds: [Round]) {
  proved require board.is_new() and rounds.size == board.pairs.size
  proved require has_no_clash_before(board.pairs, rounds, rounds.size)
  proved require has_no_gap_before(rounds, rounds_named(rounds))
  claim board.pairs == old board.pairs and has_records(board, rounds, 0)

  for count in board.rounds.size..round_count(rounds) {
    invariant board.rounds.size == count

    _ = board.add_round()
  }

  for id, round in rounds {
    invariant every other in 0..rounds.size {
      if other < id { board.round_of[other] == rounds[other] } else { board.is_waiting(other) }
    }

    proof booking_is_right(board, board.pairs[id].first, round)
    proof booking_is_right(board, board.pairs[id].second, round)
    board.place(id, round)
  }

  _ = board.settle()
  prove board.settled == rounds
  proof rounds_are_all_named(board)
}

fn is_level(board: Board) -> Bool {
  claim result == board.is_level()

  sizes = List.filled_by(board.open_round_count(), at => board.round_size(board.played + at))
  smallest = sizes.min() else return true
  sizes.all(size => size <= smallest + 1)
}

// Whether this is the first reason to refuse the records, or none, given the board that's left.
pub spec fn is_boards_verdict(
  verdict: BadRecords?,
  board: Board,
  rounds: [Round],
  played: Size,
) -> Bool {
  has_no_clash = has_no_clash_before(board.pairs, rounds, rounds.size)
  has_no_gap = has_no_clash and has_no_gap_before(rounds, rounds_named(rounds))
  is_restored = has_no_gap and has_records(board, rounds, played)
  match verdict {
    some(:self_pair(_)) => false
    some(:clash(pair, earlier)) => is_first_clash(board.pairs, rounds, pair, earlier)
    some(:empty_round(round)) => has_no_clash and is_first_gap(rounds, round)
    some(:too_many_played) => has_no_gap and played > rounds_named(rounds)
    some(:uneven) => is_restored and not board.is_level()
    some(:too_many_open_rounds) => is_restored and board.is_level() and not board.has_few_rounds()
    none => is_restored and board.is_level() and board.has_few_rounds()
  }
}

// Whether a board has just these rounds, with none empty, and this many of them played.
pub spec fn has_records(board: Board, rounds: [Round], played: Size) -> Bool {
  board.is_settled()
    and board.settled == rounds
    and board.played == played
    and board.rounds.size == rounds_named(rounds)
    and board.has_no_empty_round()
}

// How many rounds there are, up to the highest that's named.
pub spec fn rounds_named(rounds: [Round]) -> Int {
  claim every round in rounds { round < result }
  claim result == 0 or any round in rounds { round == result - 1 }
  claim result >= 0

  last = rounds.last() else return 0
  max(rounds_named(rounds[..rounds.size - 1]), last + 1)
}

pub spec fn has_no_gap_before(rounds: [Round], end: Int) -> Bool {
  every round in 0..end {
    any named in rounds { named == round }
  }
}

// Whether this is the first round before the last that isn't named.
pub spec fn is_first_gap(rounds: [Round], round: Round) -> Bool {
  round < rounds_named(rounds) and not rounds.has(round) and has_no_gap_before(rounds, round)
}

pub spec fn is_clash(pairs: [Pair], rounds: [Round], a: Int, b: Int) -> Bool {
  pairs.get(a) is some(one)
    and pairs.get(b) is some(other)
    and rounds.get(a) == rounds.get(b)
    and (one.has(other.first) or one.has(other.second))
}

pub spec fn has_no_clash_before(pairs: [Pair], rounds: [Round], end: Int) -> Bool {
  every pair in 0..end {
    every earlier in 0..pair { not is_clash(pairs, rounds, pair, earlier) }
  }
}

pub spec fn is_first_clash(pairs: [Pair], rounds: [Round], pair: Int, earlier: Int) -> Bool {
  earlier < pair
    and is_clash(pairs, rounds, pair, earlier)
    and has_no_clash_before(pairs, rounds, pair)
    and every other in 0..earlier { not is_clash(pairs, rounds, pair, other) }
}

// A board with no more rounds than its busiest node needs has that node in its last one, so it has
// none beyond those that are named.
proof fn rounds_are_all_named(board: Board) {
  require board.is_settled(), board.played == 0
  require board.rounds.size == max(board.open_load(), rounds_named(board.settled))
  require has_no_gap_before(board.settled, rounds_named(board.settled))
  claim board.rounds.size == rounds_named(board.settled) and board.has_no_empty_round()

  open_load_is_right(board)
  prove every node: NodeId {
    if board.rounds.size > 0 and board.open_load_of(node) == board.rounds.size {
      board.rounds.size <= rounds_named(board.settled)
    }
  } by {
    last = board.rounds.size - 1
    open_load_is_booked(board, node, last)
  }
}
