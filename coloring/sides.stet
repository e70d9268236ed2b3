// Detects two-sided (bipartite) graphs, by a union-find whose links also say which side a node is
// on.
import ./board { NodeId, Pair, are_numbered, splits }

// Ties a node's side to that of an earlier node. A root is tied to itself.
data Link { to: NodeId, is_across: Bool }

// Whether the nodes can be split in two, so that each pair has one node on each side.
pub fn is_two_sided(pairs: [Pair], node_count: Size) -> Bool {
  proved require are_numbered(pairs, node_count)
  claim result == any is_left: List<Bool> { splits(pairs, is_left) }

  two_sided_count(pairs, node_count) == pairs.size
}

// How many pairs come before the first that closes an odd ring, or all of them if none does.
pub fn two_sided_count(pairs: [Pair], node_count: Size) -> Size {
  proved require are_numbered(pairs, node_count)
  claim (result == pairs.size) == any is_left: List<Bool> { splits(pairs, is_left) }

  var links = List.filled_by(node_count, node => Link { to: node, is_across: false })
  proof any_split_can_be_sized(pairs, links)
  for at, pair in pairs {
    // The links allow the same splits as the pairs so far do.
    invariant links.size == node_count and is_forest(links)
    invariant every is_left: List<Bool> {
      if is_left.size == node_count { obeys(is_left, links) == splits(pairs[..at], is_left) }
    }

    first = link_to_root(edit links, pair.first)
    second = link_to_root(edit links, pair.second)
    are_roots_across = first.is_across == second.is_across
    if first.to != second.to {
      links[max(first.to, second.to)] = Link {
        to: min(first.to, second.to),
        is_across: are_roots_across,
      }
    } else if are_roots_across {
      return at
    }
  }

  proof can_be_obeyed(links)
  pairs.size
}

// Follows the links from a node to its root, and shortens the path as it goes.
fn link_to_root(edit links: [Link], start: NodeId) -> Link {
  proved require is_forest(links) and start < links.size
  claim is_forest(links) and result.to < links.size and links[result.to].to == result.to
  claim every node, link in old links {
    if link.to == node { links[node].to == node }
  }

  claim every is_left: List<Bool> {
    if is_left.size == links.size {
      obeys(is_left, links) == obeys(is_left, old links)
        and if obeys(is_left, links) { (is_left[start] != is_left[result.to]) == result.is_across }
    }
  }

  var node = start, is_across = false
  while links[node].to != node {
    decreases node

    // A shortcut allows the same splits, and `is_across` compares this node's side with the
    // start's.
    invariant every is_left: List<Bool> {
      if is_left.size == links.size {
        obeys(is_left, links) == obeys(is_left, old links)
          and if obeys(is_left, links) { (is_left[start] != is_left[node]) == is_across }
      }
    }

    near = links[node]
    far = links[near.to]
    shortcut = Link { to: far.to, is_across: near.is_across != far.is_across }
    links[node] = shortcut
    (node, is_across) = (shortcut.to, is_across != shortcut.is_across)
  }

  Link { to: node, is_across }
}

spec fn is_forest(links: [Link]) -> Bool {
  every node, link in links { link.to < node or (link.to == node and not link.is_across) }
}

// Whether a split puts each node on the side that its link says.
spec fn obeys(is_left: [Bool], links: [Link]) -> Bool {
  is_left.size == links.size and every node, link in links {
    link.to < links.size and (is_left[node] != is_left[link.to]) == link.is_across
  }
}

// The split that has every root on the right.
spec fn is_on_left(links: [Link], node: Int) -> Bool {
  decreases node

  link = links.get(node) else return false
  link.to < node and is_on_left(links, link.to) != link.is_across
}

proof fn can_be_obeyed(links: List<Link>) {
  require is_forest(links), links.size <= Size.max_items()
  claim any is_left: List<Bool> { obeys(is_left, links) }

  is_left = List.filled_by(links.size, node => is_on_left(links, node))
  prove obeys(is_left, links)
}

// A split needs a side for each node, and no more.
proof fn any_split_can_be_sized(pairs: [Pair], links: List<Link>) {
  require are_numbered(pairs, links.size), links.size <= Size.max_items()
  claim every is_left: List<Bool> {
    if splits(pairs, is_left) {
      any sized: List<Bool> { sized.size == links.size and splits(pairs, sized) }
    }
  } by {
    sized = List.filled_by(links.size, node => is_left.get(node) == true)
    prove splits(pairs, sized)
  }
}
