// Detects two-sided (bipartite) graphs.
import graph { UnionFind }
import ./board { Pair }

// Whether the nodes can be split in two, so that each pair has one node on each side.
pub fn is_two_sided(pairs: [Pair]) -> Bool {
  // Each set holds statements that are all true or all false.
  var equivalent = UnionFind.new()
  for pair in pairs {
    _ = equivalent.union(on_left(pair.first), on_right(pair.second))
    _ = equivalent.union(on_right(pair.first), on_left(pair.second))
    if equivalent.find(on_left(pair.first)) == equivalent.find(on_right(pair.first)) {
      return false
    }
  }

  true
}

// These number the statements "this node is on the left" and "this node is on the right".
fn on_left(node: Size) -> Size { 2 * node }
fn on_right(node: Size) -> Size { 2 * node + 1 }
