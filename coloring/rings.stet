// Finds an odd ring of pairs, which is what keeps a list from being two-sided.
import ./board { NodeId, Pair, are_numbered }
import ./sides

// Returns the positions of the pairs in an odd ring, or an empty list if there isn't one. It's the
// shortest that's closed by the first pair to close any.
pub fn first_odd_ring(pairs: [Pair], node_count: Size) -> List<Size> {
  proved require are_numbered(pairs, node_count) and node_count <= Size.max_items()
  claim every at in result { at < pairs.size }

  // The earlier pairs are two-sided, so any path through them between this one's nodes will do.
  last = sides.two_sided_count(pairs, node_count)
  closing = pairs.get(last) else return []
  ways = ways_to(pairs[..last], node_count, closing.first)

  var ring: List<Size> = [last], node = closing.second
  for _ in 0..ways.size {
    at = ways.get(node) else break
    ring.push(at)
    node = pairs[at].other(node)
  }

  ring
}

// For each other node that has a path to the goal, the position of the first pair on the shortest.
fn ways_to(pairs: [Pair], node_count: Size, goal: NodeId) -> Map<NodeId, Size> {
  proved require are_numbered(pairs, node_count) and goal < node_count <= Size.max_items()
  claim every _, at in result { at < pairs.size }

  var pairs_of = List.filled(node_count, List<Size>())
  for at, pair in pairs {
    invariant every positions in pairs_of {
      every position in positions { position < pairs.size }
    }

    pairs_of[pair.first].push(at)
    pairs_of[pair.second].push(at)
  }

  // A map keeps its keys in order, so it's also the queue of nodes to go on from.
  var ways = Map<NodeId, Size>(), node = goal
  for done in 0..node_count {
    invariant every other, at in ways { other < node_count and at < pairs.size }

    for at in pairs_of[node] {
      partner = pairs[at].other(node)
      if partner != goal and not ways.has(partner) { ways[partner] = at }
    }

    if done >= ways.size { break }
    node = ways.key_at(done)
  }

  ways
}
