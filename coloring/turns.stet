// The order in which pairs are placed.
import ./board { Pair, PairId }
import ./repeat_counts { RepeatCounts }

// The usual multiplier for hashing, which is the ratio's first 64 bits after the point.
const golden_ratio: u64 = 0x9E37_79B9_7F4A_7C15

// Returns the pairs' numbers, with each pair's repeats spread evenly among the rest. Pairs that
// aren't repeated keep their order.
//
// Repeats that are placed together fill thousands of rounds alike, so if that pattern leaves no
// room for a later pair, no chain or fan does either. Taking turns gives the rounds some variety.
pub fn in_turns(pairs: [Pair]) -> List<PairId> {
  claim result.size == pairs.size and result.all_distinct(id => id)
  claim every id in result { id < pairs.size }
  claim every id in 0..pairs.size { result.has(id) }

  // Each listing gets the middle of its equal share of the way from 0 to 1.
  counts = RepeatCounts.of(pairs)
  ids: List<PairId> = List.filled_by(pairs.size, id => id)
  turns = ids.map(id => (F64(counts.earlier[id]) + 0.5) / F64(counts.total(pairs[id])))
  ids.sorted_by(id => turns[id])
}

// A number that looks random, and is the same on every run.
pub fn scramble(id: PairId) -> Size {
  bits = u64(id) *% golden_ratio
  Size(((bits ^ (bits >> 32)) *% golden_ratio) >> 32)
}
