// The Misra-Gries method, for when an odd cycle keeps a single chain from making room.
//
// A fan is a list of pairs that share one node, its center. The other node of each is its tip. The
// first pair is waiting, and each of the others is in a round that an earlier tip is free in. So if
// one of them can be put somewhere else, that earlier pair can take its round, and so on back to
// the first.
//
// Misra and Gries follow one free round from each tip. Following all of them moves fewer pairs, and
// copes with repeated pairs, which lead back to a tip that's already there.
import ./board { Board, NodeId, PairId, Round }
import ./chains

// `heir` is the position in the fan of the blade that can take over this one's round.
type Blade { pair: PairId, tip: NodeId, heir: Size }

// Places a waiting pair, or else returns false and changes nothing. It only gives up if it runs out
// of tips, which can't happen if no pair is repeated and no node has as many pairs as there are
// rounds.
pub fn place_by_fan(edit board: Board, id: PairId) -> Bool {
  center = board.pairs[id].first
  var fan: List<Blade> = [Blade { pair: id, tip: board.pairs[id].second, heir: 0 }]
  var tips = Set.of([fan[0].tip])

  // For each round that a tip was found to be free in, the position of that tip's blade.
  var offered_by = Map<Round, Size>()
  var at: Size = 0
  while at < fan.size {
    for round in 0..board.rounds.size {
      if not board.is_free(fan[at].tip, round) { continue }
      pair = board.pair_at(center, round) else {
        rotate(edit board, fan, at, round)
        return true
      }

      if offered_by.get(round) is some(earlier) {
        // Two tips are free in this round. A swap frees it at the center too, and can take it from
        // only one of them, as a chain has only one other end.
        end = chains.swap_chain(edit board, center, round, board.spare_round(center))
        rotate(edit board, fan, if end == fan[earlier].tip { at } else { earlier }, round)
        return true
      }

      offered_by[round] = at
      tip = board.pairs[pair].other(center)
      if tips.add(tip) { fan.push(Blade { pair, tip, heir: at }) }
    }

    at += 1
  }

  false
}

// Moves one blade's pair to a round that has room for it, and passes each round that's left behind
// to its heir, until the waiting pair has one.
fn rotate(edit board: Board, fan: [Blade], last: Size, room: Round) {
  var at = last, round = room
  while at > 0 {
    left = board.lift(fan[at].pair)
    board.place(fan[at].pair, round)
    (at, round) = (fan[at].heir, left)
  }

  board.place(fan[0].pair, round)
}
