// A few pairs that show why a list may have extra rounds, so that a substitution needn't go through
// all the others to find out. They still show it after one node takes over from another, unless the
// leaver keeps some of them and hands over others.
import ./board { Board, NodeId, Pair, PairId, has_replaced, splits }
import ./repeat_counts { RepeatCounts, either_way }
import ./repeats { has_listings, joins, listings }
import ./rings
import ./scramble { scramble }
import ./sides

// Finding grounds takes about as long as going through all the pairs this many times.
const misses_per_search = 32

pub type Grounds {
  // Pairs that aren't two-sided, even by themselves.
  ring: Set<PairId> = Set(),
  // Listings of one pair.
  repeats: Set<PairId> = Set(),
  // How many substitutions these have been too few for.
  misses: Size = 0,
}

pub fn Grounds.new() -> Grounds {
  claim every board: Board { result.hold_for(board.pairs) }

  Grounds {}
}

// How many extra rounds these are grounds for.
pub fn Grounds.extras_allowed(self) -> Size { @repeats.size }

// Call this when these were too few for a board's extra rounds. It usually just counts the miss,
// but once the misses have cost as much as a search, it searches the whole list for new grounds.
pub fn Grounds.count_miss_or_search(edit self, board: Board) {
  claim if (old self).hold_for(board.pairs) { @hold_for(board.pairs) }

  if @misses < misses_per_search { @misses += 1 } else { self = Grounds.search(board) }
}

// Forgets these grounds if a node that's about to leave is in both played and open pairs of them.
pub fn Grounds.forget_if_split(edit self, board: Board, leaver: NodeId) {
  proved require board.is_settled()
  claim if (old self).hold_for(board.pairs) { @hold_for(board.pairs) }
  claim @are_unsplit(board, leaver)

  if @have_pair_of(board, leaver, 0, board.played)
      and @have_pair_of(board, leaver, board.played, board.rounds.size) {
    self = Grounds {}
  }
}

fn Grounds.have_pair_of(self, board: Board, node: NodeId, start: Size, end: Size) -> Bool {
  proved require board.is_settled() and start <= end <= board.rounds.size
  claim result or @have_none_of(board, node, start, end)

  board.rounds[start..end].any(bookings => bookings.get(node) is some(id) and @has(id))
}

fn Grounds.has(self, id: PairId) -> Bool { @ring.has(id) or @repeats.has(id) }

// Finds grounds that are likely to last. The pairs are scattered, or else whoever goes through the
// nodes in order would split the first grounds, and then the next, and so on. Pairs that are all
// open or all played can't be split, so the commoner kind goes first.
fn Grounds.search(board: Board) -> Grounds {
  claim result.hold_for(board.pairs)

  is_mostly_open = board.open_pair_count() > board.played_pair_count
  order = List.filled_by<PairId>(board.pairs.size, id => id).sorted_by(id => {
    is_played = board.round_of[id] is some(round) and round < board.played
    (is_played == is_mostly_open, scramble(id))
  })

  scattered = order.map(id => board.pairs[id])
  ring = rings.first_odd_ring(scattered, board.node_count()).map(at => order[at])
  if sides.is_two_sided(ring.map(id => board.pairs[id]), board.node_count()) { return Grounds {} }
  proof ring_is_odd(board, ring)

  wanted = board.extra_round_count()
  if wanted == 0 { return Grounds {} }
  repeated = RepeatCounts.of(scattered, limit: wanted).at_limit else return Grounds {}
  nodes = either_way(repeated)
  repeats = order.filter(id => either_way(board.pairs[id]) == nodes)
  Grounds { ring: Set.of(ring), repeats: Set.of(repeats) }
}

// The rest isn't compiled.

pub spec fn Grounds.hold_for(self, pairs: [Pair]) -> Bool {
  opaque

  @repeats.size == 0 or (is_odd(pairs, @ring.keys()) and are_alike(pairs, @repeats.keys()))
}

// Whether every split leaves one of these pairs on one side.
spec fn is_odd(pairs: [Pair], ids: [PairId]) -> Bool {
  (every id in ids { id < pairs.size }) and every is_left: List<Bool> {
    any id in ids { is_one_sided(pairs[id], is_left) }
  }
}

spec fn is_one_sided(pair: Pair, is_left: [Bool]) -> Bool {
  (is_left.get(pair.first) == true) == (is_left.get(pair.second) == true)
}

spec fn are_alike(pairs: [Pair], ids: [PairId]) -> Bool {
  (every id in ids { id < pairs.size })
    and every id in ids { joins(pairs[id], pairs[ids[0]].first, pairs[ids[0]].second) }
}

// Whether a node's pairs among these are all played or all open.
pub spec fn Grounds.are_unsplit(self, board: Board, node: NodeId) -> Bool {
  @have_none_of(board, node, 0, board.played)
    or @have_none_of(board, node, board.played, board.rounds.size)
}

spec fn Grounds.have_none_of(self, board: Board, node: NodeId, start: Int, end: Int) -> Bool {
  every id, round in board.settled {
    not (@has(id) and board.pairs[id].has(node) and start <= round < end)
  }
}

pub proof fn grounds_are_enough(grounds: Grounds, pairs: [Pair], extra: Int) {
  claim if grounds.hold_for(pairs) and 0 < extra <= grounds.extras_allowed() {
    has_listings(pairs, extra) and every is_left: List<Bool> { not splits(pairs, is_left) }
  }

  if grounds.hold_for(pairs) and grounds.repeats.size > 0 {
    ids = grounds.repeats.keys()
    pair = pairs[ids[0]]
    all = range_list(0, pairs.size)
    alike = all.filter(id => joins(pairs[id], pair.first, pair.second))
    prove every id in ids { alike.has(id) } by { prove all[id] == id }
    pigeonhole(ids, id => Int(id), alike)

    // The repeats are different listings of one pair, so it has at least that many.
    prove alike.size == listings(pairs, pair.first, pair.second)
  }
}

pub proof fn grounds_outlast_a_late_pair(grounds: Grounds, before: [Pair], after: [Pair]) {
  require before.is_prefix_of(after)
  claim if grounds.hold_for(before) { grounds.hold_for(after) }
}

pub proof fn grounds_outlast_a_hand_over(
  grounds: Grounds,
  before: Board,
  after: Board,
  ids: [PairId],
  leaver: NodeId,
  substitute: NodeId,
) {
  require before.is_settled(), grounds.hold_for(before.pairs), grounds.are_unsplit(before, leaver)
  require every id: PairId { ids.has(id) == before.is_in_from(before.played, leaver, id) }
  require has_replaced(before, after, ids, leaver, substitute)
  claim grounds.hold_for(after.pairs)

  // One node is in the leaver's place in all of these pairs, even if that's still the leaver.
  is_handed_over = grounds.have_none_of(before, leaver, 0, before.played)
  heir = if is_handed_over { substitute } else { leaver }
  if grounds.repeats.size > 0 {
    prove every id, pair in before.pairs {
      if grounds.has(id) { is_renamed(pair, after.pairs[id], leaver, heir) }
    }

    renamed_ring_is_odd(before, after.pairs, grounds.ring.keys(), leaver, heir)
    prove are_alike(after.pairs, grounds.repeats.keys())
  }
}

spec fn is_renamed(before: Pair, after: Pair, from: NodeId, to: NodeId) -> Bool {
  after.first == (if before.first == from { to } else { before.first })
    and after.second == (if before.second == from { to } else { before.second })
}

// A split of the new pairs would split the old ones too, with the old node on the new one's side.
proof fn renamed_ring_is_odd(board: Board, after: [Pair], ids: [PairId], from: NodeId, to: NodeId) {
  require is_odd(board.pairs, ids), after.size == board.pairs.size
  require every id in ids { is_renamed(board.pairs[id], after[id], from, to) }
  claim is_odd(after, ids)

  prove every is_left: List<Bool> {
    any id in ids { is_one_sided(after[id], is_left) }
  } by {
    was_left = List.filled_by(board.node_count(), node => {
      is_left.get(if node == from { to } else { node }) == true
    })

    prove any id in ids { is_one_sided(board.pairs[id], was_left) }
  }
}

proof fn ring_is_odd(board: Board, ids: [PairId]) {
  require every id in ids { id < board.pairs.size }
  require every is_left: List<Bool> { not splits(ids.map(id => board.pairs[id]), is_left) }
  claim is_odd(board.pairs, ids)

  prove every is_left: List<Bool> {
    any id in ids { is_one_sided(board.pairs[id], is_left) }
  } by {
    sized = List.filled_by(board.node_count(), node => is_left.get(node) == true)
    prove not splits(ids.map(id => board.pairs[id]), sized)
  }
}
