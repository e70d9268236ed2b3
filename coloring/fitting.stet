// Finds open rounds for a new list, a late pair, or the pairs that a substitution has displaced.
// attempts.stet has what's tried for each pair, and order.stet the order in which they come.
import ./attempts { place_quickly, place_thoroughly }
import ./board { Board, PairId, Round, open_pairs_add_up }
import ./cursors { Cursors }
import ./growth { Growth, Shortage }
import ./order { Queue, in_turns }

// Looking in this many rounds takes a fraction of a second.
const max_looks = 10_000_000

// Places all the pairs of a board on which none has a round yet.
pub fn fit_new_list(edit board: Board) {
  proved require board.played == 0 and every id in 0..board.pairs.size { board.is_waiting(id) }
  claim board.is_complete()
  claim board.open_round_count() <= max((old board).open_round_count(), board.open_pair_count())
  claim if (old board).has_few_rounds() { board.has_few_rounds() }

  // Some lists with repeats fit best as they're listed, and it's quick to find out.
  order = in_turns(board.pairs)
  if not order.is_sorted() {
    as_listed = List.filled_by<PairId>(board.pairs.size, id => id)
    if fit_batch(edit board, as_listed, :forbidden) { return }
    lift_all(edit board)
  }

  _ = fit_batch(edit board, order, :for_crowding)
}

// Places a pair among those that are settled. It tries the smallest open round that has room for
// it, since any other may have to give up a pair to stay even.
pub fn fit_late_pair(edit board: Board, id: PairId) {
  proved require board.is_waiting(id)
  claim board.has_placed(old board, [id])
  claim board.open_round_count() <= max((old board).open_round_count(), board.open_pair_count())
  claim if (old board).has_few_rounds() { board.has_few_rounds() }
  claim every round: Round {
    if (old board).is_first_easy(id, round) and (old board).is_level() {
      board.round_of == (old board.round_of).with_item_at(id, round) and board.is_level()
    }
  }

  var best: Round? = none
  for round in board.played..board.rounds.size {
    invariant if best is some(other) { board.played <= other < round and board.fits(id, other) }
    invariant every earlier in board.played..round {
      if board.fits(id, earlier) {
        best is some(other)
          and board.round_size(other) + Int(earlier < other) <= board.round_size(earlier)
      }
    }

    is_smaller = best is not some(other) or board.round_size(round) < board.round_size(other)
    if is_smaller and board.fits(id, round) { best = round }
  }

  _ = place_thoroughly(edit board, id, best else board.played)
}

// Places pairs that have lost their rounds. It treats them as late pairs, which moves few others,
// unless there are too many to search all the open rounds for each.
pub fn fit_displaced_pairs(edit board: Board, ids: [PairId]) {
  proved require board.are_waiting(ids)
  claim board.pairs == old board.pairs and board.is_complete()
  claim board.open_round_count() <= max((old board).open_round_count(), board.open_pair_count())
  claim if (old board).has_few_rounds() { board.has_few_rounds() }
  claim if ids.is_empty() { identical(board, old board) }

  if ids.size > max_looks / max(board.open_round_count(), 1) {
    _ = fit_batch(edit board, ids, :in_proportion)
  } else {
    var queue = Queue.of(board, ids)
    while queue.next(board) is some(id) {
      decreases queue.ids.size

      fit_late_pair(edit board, id)
    }
  }
}

// Places all the waiting pairs, and says whether it did. It only gives up if growth is forbidden.
fn fit_batch(edit board: Board, ids: [PairId], growth: Growth) -> Bool {
  proved require board.are_waiting(ids)
  proved require if growth is :for_crowding { board.played == 0 }
  claim board.pairs == old board.pairs
  claim if result { board.is_complete() } else { growth is :forbidden }
  claim if growth is :forbidden { board.rounds.size == old board.rounds.size }
  claim board.open_round_count() <= max((old board).open_round_count(), board.open_pair_count())
  claim if (old board).has_few_rounds() { board.has_few_rounds() }

  rounds_at_first = board.rounds.size
  var start = board.played, shortages: Size = 0
  var cursors = Cursors.new(board), queue = Queue.of(board, ids)
  while queue.next(board) is some(id) {
    decreases queue.ids.size

    // The queue has just the pairs that are waiting, so all are placed once it's empty.
    invariant board.are_waiting(queue.ids)

    if not place_quickly(edit board, id, start, edit cursors) {
      spec before = board
      rounds_before = board.rounds.size
      is_placed = place_thoroughly(edit board, id, start, may_give_up: growth is :forbidden)
      if not is_placed { return false }
      if board.rounds.size > rounds_before {
        proof has_a_pair_for_each_waiting(before, queue.ids + [id])
        shortages += 1
        growth.add_rounds(edit board, Shortage {
          pair: id,
          times: shortages,
          rounds_added: board.rounds.size - rounds_at_first,
          pairs_waiting: queue.ids.size,
        })
      }
    }

    // Each search starts where the last one ended, which fills the rounds evenly.
    start = board.placed_round(id) + 1
  }

  true
}

fn lift_all(edit board: Board) {
  proved require board.played == 0
  claim board.pairs == old board.pairs and board.rounds.size == old board.rounds.size
  claim every id in 0..board.pairs.size { board.is_waiting(id) }

  for id in 0..board.pairs.size {
    if board.round_of[id] is not none { _ = board.lift(id) }
  }
}

// If no open round is empty, there are enough open pairs to give each waiting one a new round.
proof fn has_a_pair_for_each_waiting(board: Board, ids: [PairId]) {
  require board.are_waiting(ids)
  require every round in board.played..board.rounds.size { board.round_size(round) > 0 }
  claim board.open_round_count() + ids.size <= board.open_pair_count()

  open_pairs_add_up(board)
  all = range_list(0, board.pairs.size)
  waiting = all.filter(id => board.round_of[id] is none)
  prove every id in ids { waiting.has(id) } by { prove all[id] == id }
  pigeonhole(ids, id => Int(id), waiting)

  // These are the open pairs that the open rounds don't hold.
  prove waiting.size == board.round_of.count(round => round is none)
}
