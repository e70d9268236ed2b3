// A quick search for room, for boards that have many rounds with few pairs in each.
//
// A search of all those rounds for each pair would take quadratic time. So each node has a cursor,
// which goes round and round the open rounds and stops wherever the node is free. It passes those
// that a busy node has used up once in each lap, and not once for each pair.
import ./board { Board, NodeId, PairId, Round, free_rounds_add_up }
import ./chains
import ./fans
import ./hints { RecentRounds }
import ./marks { block_size }
import ./scramble { scramble }

// This many looks cost about as much as swapping a short chain.
const min_reach = 64

// The board's marks let one look pass this many rounds that have no room.
const rounds_per_look = block_size

// A sampled fan is tried once the chains have cost this many looks for each round in its sample.
const looks_per_sample = 16

// Places a waiting pair, or gives up and returns false once a search of all the open rounds would
// have been as quick. `cursors` has the round that each node looks in next, counting from the first
// open one.
pub fn place_quickly(edit board: Board, id: PairId, start: Round, edit cursors: [Round]) -> Bool {
  proved require board.is_waiting(id)
    and board.played <= start <= board.rounds.size
    and cursors.size == board.node_count()
  claim if result { board.has_placed(old board, [id]) } else { board.has_placed(old board, []) }
  claim board.rounds.size == old board.rounds.size
  claim terminates

  pair = board.pairs[id]
  proof free_rounds_add_up(board, pair.first)

  // A chain can be as long as a round is large, so it's cheaper to take that many looks first.
  round_count = board.open_round_count()
  reach = max(min_reach, board.open_pair_count() / round_count)
  if round_count <= reach { return false }
  is_large = board.is_large()
  nearby = if is_large { rounds_per_look * reach } else { reach }
  if board.first_shared_round_wrapping(id, start, nearby) is some(round) {
    board.place(id, round)
    return true
  }

  // On a two-sided graph the first try works. Elsewhere, other rounds have other chains.
  recent = board.hints.recent_rounds
  var work = 0, sample_size: Size = 8
  while work < round_count {
    decreases round_count - work
    invariant board.has_placed(old board, []) and board.rounds.size == old board.rounds.size

    (first_spare, first_passed) = advance(board, pair.first, edit cursors[pair.first])
    (second_spare, second_passed) = advance(board, pair.second, edit cursors[pair.second])
    if chains.make_room(edit board, id, first_spare, second_spare) is some(round) {
      board.place(id, round)
      return true
    }

    // Every chain may close an odd cycle, so fans are tried too, over larger and larger samples.
    work += first_passed + second_passed + reach
    while is_large and looks_per_sample * sample_size <= min(work, round_count) {
      decreases round_count - sample_size

      stops = sample(board, id, recent, sample_size)
      if fans.place_by_sampled_fan(edit board, id, stops) { return true }
      sample_size *= 4
    }
  }

  false
}

// Returns rounds for a fan to look in, in order. There are `size` spread over the open ones, which
// differ from pair to pair. More follow the recent rounds, since rounds that are alike come in
// runs.
fn sample(board: Board, id: PairId, recent: RecentRounds, size: Size) -> List<Round> {
  proved require 0 < size <= board.open_round_count() / looks_per_sample

  stride = board.open_round_count() / size
  first = board.played + scramble(id) % stride
  var stops = List.filled_by<Round>(size, at => first + at * stride)
  for start in recent {
    for round in start..min(start + size / 4, board.rounds.size) { stops.push(round) }
  }

  stops.sorted()
}

// Moves a cursor past its node's next free round. Returns that round, and how many came before it.
fn advance(board: Board, node: NodeId, edit cursor: Round) -> (Round, Size) {
  proved require any id, pair in board.pairs { pair.has(node) and board.is_waiting(id) }
  proved require board.open_round_count() > 0
  claim board.is_open(result.0) and board.is_free(node, result.0)

  start = board.played + cursor % board.open_round_count()
  spare = board.first_free_round_wrapping(node, start)
  cursor = spare - board.played + 1
  (spare, (spare - start).floor_mod(board.open_round_count()))
}
