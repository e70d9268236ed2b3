// How often pairs are repeated, and what that says about a group's pairs. None of it is compiled.
import ./board { NodeId, Pair }

// Whether some pair is listed at least this many times, either way round.
pub spec fn has_listings(pairs: [Pair], times: Int) -> Bool {
  times <= 0 or any pair in pairs { listings(pairs, pair.first, pair.second) >= times }
}

pub spec fn listings(pairs: [Pair], a: Int, b: Int) -> Int {
  pairs.count(pair => joins(pair, a, b))
}

pub spec fn joins(pair: Pair, a: Int, b: Int) -> Bool {
  (pair.first == a and pair.second == b) or (pair.first == b and pair.second == a)
}

// Whether a pair is between this node and one of the group.
pub spec fn joins_any(pair: Pair, node: Int, group: [NodeId]) -> Bool {
  (pair.first == node and group.has(pair.second)) or (pair.second == node and group.has(pair.first))
}

// If no pair is listed more than `times`, a node meets a group at most that often for each member.
pub proof fn few_join_a_group(pairs: [Pair], node: Int, group: [NodeId], times: Int) {
  require times >= 0, not has_listings(pairs, times + 1)
  decreases group.size
  claim pairs.count(pair => joins_any(pair, node, group)) <= group.size * times

  if group.size > 0 {
    few_join_a_group(pairs, node, group[1..], times)
    few_join_a_node(pairs, node, group[0], times)
  }
}

proof fn few_join_a_node(pairs: [Pair], a: Int, b: Int, times: Int) {
  require times >= 0, not has_listings(pairs, times + 1)
  claim listings(pairs, a, b) <= times
}
