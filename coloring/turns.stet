// The order in which pairs are placed.
import ./board { NodeId, Pair, PairId }

// The usual multiplier for hashing, which is the ratio's first 64 bits after the point.
const golden_ratio: u64 = 0x9E37_79B9_7F4A_7C15

// Returns the pairs' numbers, with each pair's repeats spread evenly among the rest. Pairs that
// aren't repeated keep their order.
//
// Repeats that are placed together fill thousands of rounds alike, so if that pattern leaves no
// room for a later pair, no chain or fan does either. Taking turns gives the rounds some variety.
pub fn in_turns(pairs: [Pair]) -> List<PairId> {
  claim result.size == pairs.size and result.all_distinct(id => id)
  claim every id in result { id < pairs.size }
  claim every id in 0..pairs.size { result.has(id) }

  // How many times each pair is listed, and how many of those come before each listing.
  var counts = Map<(NodeId, NodeId), Size>(), earlier = List<Size>()
  for id, pair in pairs {
    invariant earlier.size == id and every _, count in counts { count <= id }
    invariant every other in pairs[..id] { counts.has(either_way(other)) }

    edit count = counts.get_or_insert(either_way(pair), 0)
    earlier.push(count)
    count += 1
  }

  // Each listing gets the middle of its equal share of the way from 0 to 1.
  ids: List<PairId> = List.filled_by(pairs.size, id => id)
  turns = ids.map(id => (F64(earlier[id]) + 0.5) / F64(counts[either_way(pairs[id])]))
  ids.sorted_by(id => turns[id])
}

// The same for a pair and its repeats, whichever way round they're given.
pub fn either_way(pair: Pair) -> (NodeId, NodeId) {
  (min(pair.first, pair.second), max(pair.first, pair.second))
}

// A number that looks random, and is the same on every run.
pub fn scramble(id: PairId) -> Size {
  bits = u64(id) *% golden_ratio
  Size(((bits ^ (bits >> 32)) *% golden_ratio) >> 32)
}
