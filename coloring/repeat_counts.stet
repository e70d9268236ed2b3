// Counts how many times each pair is listed, either way round.
import ./board { NodeId, Pair }
import ./repeats { has_listings, listings }

pub type RepeatCounts {
  // The most listings that were counted for any pair.
  pub readonly most: Size,
  // The listing at which counting stopped, if one reached the limit.
  pub readonly at_limit: Pair?,
  // For each listing, how many of the same pair came before it. It's empty unless it was asked for.
  pub readonly earlier: List<Size>,
  totals: Map<(NodeId, NodeId), Size>,
}

// Counts the listings in order, and stops as soon as one pair has reached the limit.
pub fn RepeatCounts.of(
  pairs: [Pair],
  limit: Size = Size.largest(),
  keeps_earlier: Bool = false,
) -> RepeatCounts {
  proved require limit > 0
  claim result.most <= limit and has_listings(pairs, result.most)
  claim (result.most == limit) == has_listings(pairs, limit)
  claim if keeps_earlier and limit > pairs.size { result.earlier.size == pairs.size }

  var totals = Map<(NodeId, NodeId), Size>(), earlier = List<Size>(), most: Size = 0
  for at, pair in pairs {
    invariant every a: NodeId {
      every b: NodeId {
        if a <= b { (totals.get((a, b)) else 0) == listings(pairs[..at], a, b) }
      }
    }

    invariant every key: (NodeId, NodeId) { (totals.get(key) else 0) <= most }
    invariant most < limit and has_listings(pairs, most)
    invariant most <= at and if keeps_earlier { earlier.size == at }

    edit total = totals.get_or_insert(either_way(pair), 0)
    if keeps_earlier { earlier.push(total) }
    total += 1
    prove total == listings(pairs[..at + 1], pair.first, pair.second)

    most = max(most, total)
    if most == limit {
      return RepeatCounts { most, at_limit: pair, earlier, totals }
    }
  }

  RepeatCounts { most, at_limit: none, earlier, totals }
}

// How many listings were counted for this pair.
pub fn RepeatCounts.total(self, pair: Pair) -> Size { @totals.get(either_way(pair)) else 0 }

// The same for a pair and its repeats, whichever way round they're given.
pub fn either_way(pair: Pair) -> (NodeId, NodeId) {
  (min(pair.first, pair.second), max(pair.first, pair.second))
}
