// The Misra-Gries method, for when an odd cycle keeps a single chain from making room.
//
// A fan is a list of pairs that share one node, its center. The other node of each is its tip. The
// first pair is waiting, and each of the others is in an open round that an earlier tip is free in.
// So if one of them can be put somewhere else, that earlier pair can take its round, and so on back
// to the first.
//
// Misra and Gries follow one free round from each tip. Following all of them moves fewer pairs, and
// copes with repeated pairs, which lead back to a tip that's already there.
import ./board {
  Board, NodeId, PairId, Round, booking_is_right, bookings_add_up, free_rounds_add_up,
  open_load_is_right,
}
import ./chains
import ./repeats { few_join_a_group, has_listings, joins_any }

// `heir` is the position in the fan of the blade that can take over this one's round.
type Blade { pair: PairId, tip: NodeId, heir: Size }

// Places a waiting pair, or else returns false and changes nothing. It only gives up if it runs out
// of tips, which can't happen once there are as many rounds as Vizing's bound allows.
pub fn place_by_fan(edit board: Board, id: PairId) -> Bool {
  proved require board.is_waiting(id)
  claim if result { board.has_placed(old board, [id]) } else { identical(board, old board) }
  claim board.rounds.size == old board.rounds.size
  claim result or has_listings(board.pairs, board.open_round_count() - board.open_load() + 1)

  stops = List.filled_by<Round>(board.open_round_count(), at => board.played + at)
  place_by_sampled_fan(edit board, id, stops)
}

// The same, but each tip only offers the first round that it's free in from each of these stops,
// which should be in order. So it may give up when a whole fan wouldn't.
pub fn place_by_sampled_fan(edit board: Board, id: PairId, stops: [Round]) -> Bool {
  proved require board.is_waiting(id)
  claim if result { board.has_placed(old board, [id]) } else { identical(board, old board) }
  claim board.rounds.size == old board.rounds.size

  spec is_whole = are_all_open_rounds(old board, stops)
  claim if is_whole and not result {
    has_listings(board.pairs, board.open_round_count() - board.open_load() + 1)
  }

  center = board.pairs[id].first
  var fan: List<Blade> = [Blade { pair: id, tip: board.pairs[id].second, heir: 0 }]
  var tips = Set.of([fan[0].tip])

  // For each round that a tip was found to be free in, the position of that tip's blade.
  var offered_by = Map<Round, Size>()
  var at: Size = 0
  while at < fan.size {
    decreases board.node_count() - at
    invariant identical(board, old board)
    invariant is_fan(board, fan, fan.size - 1) and fan[0].pair == id
    invariant every blade in fan { tips.has(blade.tip) }
    invariant are_offers(board, fan, offered_by, at, 0)
    invariant every node in tips {
      any blade in fan { blade.tip == node }
    }

    invariant at <= fan.size
    invariant if is_whole { are_followed(board, center, fan, tips, offered_by, at, 0) }

    // No node is a tip twice.
    proof pigeonhole_in_range(fan, blade => blade.tip, 0, board.node_count())

    var next = board.played
    for passed, stop in stops {
      invariant identical(board, old board)
      invariant at < fan.size and is_fan(board, fan, fan.size - 1) and fan[0].pair == id
      invariant every blade in fan { tips.has(blade.tip) }
      invariant are_offers(board, fan, offered_by, at, next) and next >= board.played
      invariant every node in tips {
        any blade in fan { blade.tip == node }
      }

      invariant if is_whole {
        next >= board.played + passed
          and are_followed(board, center, fan, tips, offered_by, at, next)
      }

      if stop < next { continue }
      round = board.first_free_round(fan[at].tip, stop) else break
      next = round + 1
      pair = board.pair_at(center, round) else {
        rotate(edit board, fan, at, round)
        return true
      }

      if offered_by.get(round) is some(earlier) {
        // Two tips are free in this round. A swap frees it at the center too, and can take it from
        // only one of them, as a chain has only one other end.
        spare = board.first_free_round_wrapping(center)
        end = chains.swap_chain(edit board, center, round, spare)
        rotate(edit board, fan, if end == fan[earlier].tip { at } else { earlier }, round)
        return true
      }

      offered_by[round] = at
      tip = board.pairs[pair].other(center)
      prove every blade in fan { blade.pair != pair }
      if tips.add(tip) { fan.push(Blade { pair, tip, heir: at }) }
    }

    at += 1
  }

  spec all_tips = fan.map(blade => blade.tip)
  prove every node in tips { all_tips.has(node) }
  proof if is_whole { stuck_fan_has_repeats(board, id, all_tips, offered_by) }
  false
}

// Moves one blade's pair to a round that has room for it, and passes each round that's left behind
// to its heir, until the waiting pair has one.
fn rotate(edit board: Board, fan: [Blade], last: Size, room: Round) {
  proved require is_fan(board, fan, last)
    and board.is_open(room)
    and board.fits(fan[last].pair, room)
  claim board.has_placed(old board, [fan[0].pair]) and board.rounds.size == old board.rounds.size

  var at = last, round = room
  while at > 0 {
    invariant is_fan(board, fan, at) and board.is_open(round) and board.fits(fan[at].pair, round)
    invariant board.has_placed(old board, []) and board.rounds.size == old board.rounds.size

    left = board.lift(fan[at].pair)
    board.place(fan[at].pair, round)
    (at, round) = (fan[at].heir, left)
  }

  board.place(fan[0].pair, round)
}

spec fn are_all_open_rounds(board: Board, rounds: [Round]) -> Bool {
  rounds.size == board.open_round_count()
    and every at, round in rounds { round == board.played + at }
}

// Whether the blades up to `last` make a fan, whose center is the waiting pair's first node.
spec fn is_fan(board: Board, fan: [Blade], last: Int) -> Bool {
  0 <= last < fan.size
    and board.is_waiting(fan[0].pair)
    and (every at in 0..last + 1 { is_spoke(board, board.pairs[fan[0].pair].first, fan[at]) })
    and (every at in 0..last + 1 {
      every earlier in 0..at { fan[earlier].tip != fan[at].tip }
    })
    and every at in 1..last + 1 {
      fan[at].heir < at
        and board.round_of[fan[at].pair] is some(round)
        and board.is_open(round)
        and board.is_free(fan[fan[at].heir].tip, round)
    }
}

spec fn is_spoke(board: Board, center: NodeId, blade: Blade) -> Bool {
  board.pairs.get(blade.pair) is some(pair) and pair.has(center) and pair.other(center) == blade.tip
}

// Whether the offers are those of a search that has got as far as this blade and round.
spec fn are_offers(
  board: Board,
  fan: [Blade],
  offered_by: Map<Round, Size>,
  at: Int,
  round: Int,
) -> Bool {
  (every offer: Round {
    if offered_by.get(offer) is some(blade) {
      blade < fan.size
        and (blade < at or (blade == at and offer < round))
        and board.is_open(offer)
        and board.is_free(fan[blade].tip, offer)
    }
  })
    and every later in 1..fan.size {
      board.round_of.get(fan[later].pair) is some(some(offer))
        and offered_by.get(offer) == fan[later].heir
    }
}

// Whether the search has noted each round that a tip is free in, as far as this blade and round,
// and has added the node that the center meets then to the tips.
spec fn are_followed(
  board: Board,
  center: NodeId,
  fan: [Blade],
  tips: Set<NodeId>,
  offered_by: Map<Round, Size>,
  at: Int,
  round: Int,
) -> Bool {
  every position, blade in fan {
    every offer in board.played..board.rounds.size {
      if (position < at or (position == at and offer < round)) and board.is_free(blade.tip, offer) {
        offered_by.get(offer) == position
          and board.partner(center, offer) is some(partner)
          and tips.has(partner)
      }
    }
  }
}

// When a fan runs out of tips, each has rounds of its own to spare, and in all of those the center
// meets a tip. With the waiting pair, that's more pairs than the tips could have with few repeats.
proof fn stuck_fan_has_repeats(
  board: Board,
  id: PairId,
  tips: [NodeId],
  offered_by: Map<Round, Size>,
) {
  require board.is_waiting(id), tips.has(board.pairs[id].second)
  require are_offered_once(board, tips, offered_by)
  require every tip in tips {
    every round in board.played..board.rounds.size {
      if board.is_free(tip, round) {
        board.partner(board.pairs[id].first, round) is some(partner) and tips.has(partner)
      }
    }
  }

  claim has_listings(board.pairs, board.open_round_count() - board.open_load() + 1)

  center = board.pairs[id].first
  spare = board.open_round_count() - board.open_load()
  if not has_listings(board.pairs, spare + 1) {
    few_join_a_group(board.pairs, center, tips, spare)
    offers_add_up(board, tips, offered_by)
    bookings_add_up(board, center, pair => joins_any(pair, center, tips))
    prove joins_any(board.pairs[id], center, tips)

    // The center meets a tip in each round that's offered.
    spec meets_a_tip = range_list(board.played, board.rounds.size).count(
      round => board.booked_pair(center, round) is some(pair) and joins_any(pair, center, tips)
    )
    prove every round in board.played..board.rounds.size {
      if tips.any(tip => not board.rounds[round].has(tip)) {
        board.booked_pair(center, round) is some(pair) and joins_any(pair, center, tips)
      }
    } by {
      booking_is_right(board, center, round)
    }

    prove offer_count(board, tips) <= meets_a_tip
  }
}

spec fn are_offered_once(board: Board, tips: [NodeId], offered_by: Map<Round, Size>) -> Bool {
  every position, tip in tips {
    every round in board.played..board.rounds.size {
      if board.is_free(tip, round) { offered_by.get(round) == position }
    }
  }
}

// How many open rounds at least one of the tips is free in.
spec fn offer_count(board: Board, tips: [NodeId]) -> Int {
  range_list(board.played, board.rounds.size)
    .count(round => tips.any(tip => not board.rounds[round].has(tip)))
}

proof fn offers_add_up(board: Board, tips: [NodeId], offered_by: Map<Round, Size>) {
  require are_offered_once(board, tips, offered_by)
  decreases tips.size
  claim offer_count(board, tips) >= tips.size * (board.open_round_count() - board.open_load())

  if tips.last() is some(last) {
    others = tips[..tips.size - 1]
    offers_add_up(board, others, offered_by)
    free_rounds_add_up(board, last)
    open_load_is_right(board)
    prove offer_count(board, tips) == offer_count(board, others) + board.free_round_count(last)
  }
}
