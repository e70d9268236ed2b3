// The Misra-Gries method, for when an odd cycle keeps a single chain from making room.
//
// A fan is a list of pairs that share one node, its center. The other node of each is its tip. The
// first pair is waiting, and each tip is free in the round of the next pair. So if the last pair
// can be put somewhere else, each of the others can take the round of the one after it.
import ./board { Board, NodeId, PairId, Round }
import ./chains

// Places a waiting pair, or else returns false and changes nothing. It only gives up if a tip runs
// out of free rounds, which can't happen if there's a round to spare and no pair is repeated.
pub fn place_by_fan(edit board: Board, id: PairId) -> Bool {
  center = board.pairs[id].first
  var fan: List<PairId> = [id]

  // The position in the fan of the pair whose tip offered each round.
  var offered_by = Map<Round, Size>()

  // Repeated pairs can lead back to a tip, which then has to offer a later round.
  var next_offer = Map<NodeId, Round>()
  loop {
    last_tip = tip(board, center, fan[fan.size - 1])
    offer = board.free_round(last_tip, next_offer.get(last_tip) else 0) else return false
    next = board.pair_at(center, offer) else {
      rotate(edit board, fan, offer)
      return true
    }

    if offered_by.get(offer) is some(earlier) {
      // Two tips are free in this round. A swap frees it at the center too, and can take it from
      // only one of them, as a chain has only one other end.
      end = chains.swap_chain(edit board, center, offer, board.spare_round(center))
      size = if end == tip(board, center, fan[earlier]) { fan.size } else { earlier + 1 }
      rotate(edit board, fan[..size], offer)
      return true
    }

    offered_by[offer] = fan.size - 1
    next_offer[last_tip] = offer + 1
    fan.push(next)
  }
}

fn tip(board: Board, center: NodeId, id: PairId) -> NodeId { board.pairs[id].other(center) }

// Moves the fan's last pair to a round that has room for it, and gives each of the others the round
// that the one after it has left.
fn rotate(edit board: Board, fan: [PairId], room: Round) {
  var round = room
  for at in reverse 1..fan.size {
    left = board.lift(fan[at])
    board.place(fan[at], round)
    round = left
  }

  board.place(fan[0], round)
}
