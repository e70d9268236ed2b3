// What's tried for a waiting pair. The attempts are made in this order, until one places it:
//
// 1. A nearby round in which both its nodes are free.
// 2. Swapping a chain (chains.stet), for each two rounds that its nodes' cursors come to
//    (cursors.stet).
// 3. Between those chains, fans over larger and larger samples of the rounds (sampling.stet).
// 4. Any open round in which both its nodes are free.
// 5. Swapping a chain, for the first round that each node is free in.
// 6. A fan over all the open rounds (fans.stet).
// 7. A new round.
//
// The first three are `place_quickly`, and spare each pair of a batch a search of all the rounds.
// The rest are `place_thoroughly`, which is where a late pair begins. `Scale` has all that differs
// on a large board.
import ./board { Board, PairId, Round, free_rounds_add_up, open_pairs_add_up, splits }
import ./chains
import ./cursors { Cursors }
import ./fans
import ./marks { block_size }
import ./sampling { FanSampler }

// A large board takes shortcuts that can cost a round, or leave a schedule in which late pairs move
// more. An everyday one is quick enough without them.
//
// - `rounds_per_look`: attempt 1 goes this many times as far, as marks let a look pass a block.
// - `samples_fans`: whether attempt 3 is made.
// - `scatters`: whether a batch in a slow order is scattered (order.stet).
pub table Scale | rounds_per_look: Size | samples_fans: Bool | scatters: Bool {
  everyday      | 1                     | false              | false
  large         | block_size            | true               | true
}

const max_everyday_pairs = 10_000

pub fn Scale.of(board: Board) -> Scale {
  if board.open_pair_count() > max_everyday_pairs { :large } else { :everyday }
}

// This many looks cost about as much as swapping a short chain.
const min_reach = 64

// Makes attempts 1 to 3, looking from `start` on. It gives up and returns false once a search of
// all the open rounds would have been as quick.
pub fn place_quickly(edit board: Board, id: PairId, start: Round, edit cursors: Cursors) -> Bool {
  proved require board.is_waiting(id)
    and board.played <= start <= board.rounds.size
    and cursors.positions.size == board.node_count()
  claim if result { board.has_placed(old board, [id]) } else { board.has_placed(old board, []) }
  claim board.rounds.size == old board.rounds.size
  claim cursors.positions.size == board.node_count()
  claim terminates

  proof free_rounds_add_up(board, board.pairs[id].first)

  // A chain can be as long as a round is large, so it's cheaper to take that many looks first.
  reach = max(min_reach, board.open_pair_count() / board.open_round_count())
  if board.open_round_count() <= reach { return false }
  nearby = Scale.of(board).rounds_per_look * reach
  if board.first_shared_round_wrapping(id, start, nearby) is some(round) {
    board.place(id, round)
    return true
  }

  place_by_cursors(edit board, id, edit cursors, reach)
}

// Makes attempts 2 and 3, until they've cost a look for each open round. Each chain counts as
// `chain_cost` looks.
fn place_by_cursors(
  edit board: Board,
  id: PairId,
  edit cursors: Cursors,
  chain_cost: Size,
) -> Bool {
  proved require board.is_waiting(id) and cursors.positions.size == board.node_count()
  proved require chain_cost > 0
  claim if result { board.has_placed(old board, [id]) } else { board.has_placed(old board, []) }
  claim board.rounds.size == old board.rounds.size
  claim cursors.positions.size == board.node_count()
  claim terminates

  pair = board.pairs[id]
  round_count = board.open_round_count()
  var looks = 0, sampler = FanSampler.new(board)

  // On a two-sided graph the first chain works. Elsewhere, other rounds have other chains.
  while looks < round_count {
    decreases round_count - looks
    invariant board.has_placed(old board, []) and board.rounds.size == old board.rounds.size

    (first_spare, first_passed) = cursors.advance(board, pair.first)
    (second_spare, second_passed) = cursors.advance(board, pair.second)
    if chains.make_room(edit board, id, first_spare, second_spare) is some(round) {
      board.place(id, round)
      return true
    }

    // Every chain may close an odd cycle, which only a fan gets past.
    looks += first_passed + second_passed + chain_cost
    if Scale.of(board).samples_fans and sampler.place_if_due(edit board, id, looks) { return true }
  }

  false
}

// Makes attempts 4 to 7, looking from `start` on, and says whether the pair was placed. It always
// is, unless `may_give_up` lets it stop after attempt 5.
pub fn place_thoroughly(
  edit board: Board,
  id: PairId,
  start: Round,
  may_give_up: Bool = false,
) -> Bool {
  proved require board.is_waiting(id) and board.played <= start <= board.rounds.size
  claim if result {
    board.has_placed(old board, [id])
  } else {
    may_give_up and board.has_placed(old board, [])
  }

  claim if may_give_up { board.rounds.size == old board.rounds.size }
  claim board.open_round_count() <= max((old board).open_round_count(), board.open_pair_count())
  claim if (old board).has_few_rounds() { board.has_few_rounds() }
  claim if start < old board.rounds.size and (old board).fits(id, start) {
    has_only_placed(old board, board, id, start)
  }

  claim if board.rounds.size > old board.rounds.size {
    board.rounds.size == old board.rounds.size + 1
      and every round in board.played..old board.rounds.size { not (old board).fits(id, round) }
  }

  if room_without_fan(edit board, id, start) is some(round) {
    board.place(id, round)
  } else if may_give_up {
    return false
  } else if not fans.place_by_fan(edit board, id) {
    proof has_a_pair_for_each_round(old board, id)
    round = board.add_round()
    board.place(id, round)
  }

  true
}

// Makes attempts 4 and 5, and returns the round that they find.
fn room_without_fan(edit board: Board, id: PairId, start: Round) -> Round? {
  proved require board.is_waiting(id) and board.played <= start <= board.rounds.size
  claim board.has_placed(old board, []) and board.rounds.size == old board.rounds.size
  claim if result is some(round) {
    board.is_open(round) and board.fits(id, round)
  } else {
    (every round in board.played..board.rounds.size { not (old board).fits(id, round) })
      and every is_left: List<Bool> { not splits(board.pairs, is_left) }
  }

  claim if start < board.rounds.size and (old board).fits(id, start) {
    result == start and identical(board, old board)
  }

  if board.first_shared_round_wrapping(id, start, board.open_round_count()) is some(round) {
    return round
  }

  pair = board.pairs[id]
  first_spare = board.first_free_round_wrapping(pair.first)
  second_spare = board.first_free_round_wrapping(pair.second)
  chains.make_room(edit board, id, first_spare, second_spare)
}

// Whether the only change is that this pair has gone in this round.
spec fn has_only_placed(before: Board, after: Board, id: PairId, round: Round) -> Bool {
  id < before.pairs.size
    and round < before.rounds.size
    and after.round_of == before.round_of.with_item_at(id, round)
    and after.keeps_rounds_except(before, round, round)
    and after.round_size(round) == before.round_size(round) + 1
}

// If no open round has room for a waiting pair, none is empty, so the open pairs outnumber them.
proof fn has_a_pair_for_each_round(board: Board, id: PairId) {
  require board.is_waiting(id),
    every round in board.played..board.rounds.size { not board.fits(id, round) }
  claim board.open_round_count() < board.open_pair_count()

  open_pairs_add_up(board)
}
