// Finds open rounds for waiting pairs.
import ./attempts { place_quickly, place_thoroughly }
import ./board { Board, PairId, Round, open_load_is_right, open_pairs_add_up }
import ./crowding
import ./cursors { Cursors }
import ./extras
import ./order { Queue, in_turns }

// Looking in this many rounds takes a fraction of a second.
const max_looks = 10_000_000

// Places all the pairs of a board on which none has a round yet.
pub fn fit_all(edit board: Board) {
  proved require board.played == 0 and every id in 0..board.pairs.size { board.is_waiting(id) }
  claim board.is_complete()
  claim board.open_round_count() <= max((old board).open_round_count(), board.open_pair_count())
  claim if (old board).has_few_rounds() { board.has_few_rounds() }

  // Some lists with repeats fit best as they're listed, and it's quick to find out.
  order = in_turns(board.pairs)
  if not order.is_sorted() and fit_as_listed(edit board) { return }

  // Each search starts where the last one ended, which fills the rounds evenly.
  var start: Round = 0, opened = 0
  var cursors = Cursors.new(board)
  var queue = Queue.of(board, order)
  while queue.next(board) is some(id) {
    decreases queue.ids.size

    // The queue has just the pairs that are waiting, so all are placed once it's empty.
    invariant board.are_waiting(queue.ids)
    invariant board.played == 0 and board.played_pair_count == 0
    invariant if (old board).has_few_rounds() { board.has_few_rounds() }

    rounds_before = board.rounds.size
    if not place_quickly(edit board, id, start, edit cursors) {
      _ = place_thoroughly(edit board, id, start)
    }

    start = board.placed_round(id) + 1
    if board.rounds.size == rounds_before { continue }

    // Only repeated pairs take a second extra round, and they may need thousands more. Opening
    // those one at a time would take a failed search of all the others for each. Another group may
    // run out of room later, so this is asked again, but less and less often.
    opened += 1
    if opened >= 2 and opened.is_power_of_two() {
      needed = crowding.rounds_needed(board, board.pairs[id].first)
      proof open_load_is_right(board)
      for _ in board.rounds.size..needed { _ = board.add_round() }
    }
  }
}

// Places all the pairs in order, with no extra round. If one would need a whole fan, it leaves them
// all waiting and returns false.
fn fit_as_listed(edit board: Board) -> Bool {
  proved require board.played == 0 and every id in 0..board.pairs.size { board.is_waiting(id) }
  claim board.pairs == old board.pairs and board.rounds.size == old board.rounds.size
  claim every id in 0..board.pairs.size { board.is_waiting(id) != result }

  var start: Round = 0
  var cursors = Cursors.new(board)
  var queue = Queue.of(board, List.filled_by<PairId>(board.pairs.size, id => id))
  while queue.next(board) is some(id) {
    decreases queue.ids.size
    invariant board.are_waiting(queue.ids)

    if not place_quickly(edit board, id, start, edit cursors) {
      if not place_thoroughly(edit board, id, start, may_give_up: true) {
        lift_all(edit board)
        return false
      }
    }

    start = board.placed_round(id) + 1
  }

  true
}

fn lift_all(edit board: Board) {
  proved require board.played == 0
  claim board.pairs == old board.pairs and board.rounds.size == old board.rounds.size
  claim every id in 0..board.pairs.size { board.is_waiting(id) }

  for id in 0..board.pairs.size {
    invariant every other in 0..id { board.is_waiting(other) }

    if board.round_of[id] is not none { _ = board.lift(id) }
  }
}

// Places a pair among those that are settled. It tries the smallest open round that has room for
// it, since any other may have to give up a pair to stay even.
pub fn fit_late(edit board: Board, id: PairId) {
  proved require board.is_waiting(id)
  claim board.has_placed(old board, [id])
  claim board.open_round_count() <= max((old board).open_round_count(), board.open_pair_count())
  claim if (old board).has_few_rounds() { board.has_few_rounds() }
  claim every round: Round {
    if (old board).is_first_easy(id, round) and (old board).is_level() {
      board.round_of == (old board.round_of).with_item_at(id, round) and board.is_level()
    }
  }

  var best: Round? = none
  for round in board.played..board.rounds.size {
    invariant if best is some(other) { board.played <= other < round and board.fits(id, other) }
    invariant every earlier in board.played..round {
      if board.fits(id, earlier) {
        best is some(other)
          and board.round_size(other) + Int(earlier < other) <= board.round_size(earlier)
      }
    }

    is_smaller = best is not some(other) or board.round_size(round) < board.round_size(other)
    if is_smaller and board.fits(id, round) { best = round }
  }

  _ = place_thoroughly(edit board, id, best else board.played)
}

// Places pairs that have lost their rounds. It treats them as late pairs, which moves few others,
// unless there are too many to search all the open rounds for each.
pub fn fit_again(edit board: Board, ids: [PairId]) {
  proved require board.are_waiting(ids)
  claim board.pairs == old board.pairs and board.is_complete()
  claim board.open_round_count() <= max((old board).open_round_count(), board.open_pair_count())
  claim if (old board).has_few_rounds() { board.has_few_rounds() }
  claim if ids.is_empty() { identical(board, old board) }

  if ids.size > max_looks / max(board.open_round_count(), 1) {
    fit_many(edit board, ids)
  } else {
    var queue = Queue.of(board, ids)
    while queue.next(board) is some(id) {
      decreases queue.ids.size

      fit_late(edit board, id)
    }
  }
}

fn fit_many(edit board: Board, ids: [PairId]) {
  proved require board.are_waiting(ids)
  claim board.pairs == old board.pairs and board.is_complete()
  claim board.open_round_count() <= max((old board).open_round_count(), board.open_pair_count())
  claim if (old board).has_few_rounds() { board.has_few_rounds() }

  first_added = board.rounds.size
  var start = board.played
  var cursors = Cursors.new(board)
  var queue = Queue.of(board, ids)
  while queue.next(board) is some(id) {
    decreases queue.ids.size
    invariant board.are_waiting(queue.ids)

    if not place_quickly(edit board, id, start, edit cursors) {
      spec before = board
      rounds_before = board.rounds.size
      _ = place_thoroughly(edit board, id, start)

      // Repeated pairs may need thousands more rounds, and adding those one at a time would take a
      // failed search of all the others for each. So the more have been added, the more come at
      // once.
      if board.rounds.size > rounds_before {
        proof has_a_pair_for_each_waiting(before, queue.ids + [id])
        extras.add(edit board, min((board.rounds.size - first_added) / 8, queue.ids.size))
      }
    }

    start = board.placed_round(id) + 1
  }
}

// If no open round is empty, there are enough open pairs to give each waiting one a new round.
proof fn has_a_pair_for_each_waiting(board: Board, ids: [PairId]) {
  require board.are_waiting(ids)
  require every round in board.played..board.rounds.size { board.round_size(round) > 0 }
  claim board.open_round_count() + ids.size <= board.open_pair_count()

  open_pairs_add_up(board)
  all = range_list(0, board.pairs.size)
  waiting = all.filter(id => board.round_of[id] is none)
  prove every id in ids { waiting.has(id) } by { prove all[id] == id }
  pigeonhole(ids, id => Int(id), waiting)

  // These are the open pairs that the open rounds don't hold.
  prove waiting.size == board.round_of.count(round => round is none)
}
