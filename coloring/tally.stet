// A count for each node, and the highest of them, which stays known as the counts go down.

pub type Tally {
  pub readonly counts: List<Size> = [],
  pub readonly highest: Size = 0,
  // For each number from 0, how many nodes have a count that's over it. Without this, lowering the
  // highest count would take a search of all the nodes.
  over: List<Size> = [],
}
  claim every count in @counts { count <= @highest }
  claim (@highest == 0 or @counts.has(@highest)) and @highest <= @over.size
  claim every number, nodes in @over { nodes == @counts.count(count => count > number) }

pub fn Tally.new() -> Tally { Tally {} }

// Adds counts of 0, until there are this many.
pub fn Tally.grow_to(edit self, size: Size) {
  claim @counts.size == max(old @counts.size, size) and @highest == old @highest
  claim every node, count in @counts { count == ((old @counts).get(node) else 0) }

  @counts.grow_to(size, 0)
}

pub fn Tally.raise(edit self, node: Size) {
  proved require node < @counts.size
  claim @counts == (old @counts).with_item_at(node, (old @counts)[node] + 1)
  claim @highest == max(old @highest, @counts[node])

  count = @counts[node]
  if count == @over.size { @over.push(0) }
  @over[count] += 1
  @counts[node] = count + 1
  @highest = max(@highest, count + 1)
}

pub fn Tally.lower(edit self, node: Size) {
  proved require node < @counts.size and @counts[node] > 0
  claim @counts == (old @counts).with_item_at(node, (old @counts)[node] - 1)

  count = @counts[node] - 1
  @counts[node] = count
  @over[count] -= 1
  if @over[count] == 0 { @highest = count }
}

// Lowers the counts of several different nodes by one.
pub fn Tally.lower_each(edit self, nodes: [Size]) {
  proved require nodes.all_distinct(node => node)
  proved require every node in nodes { node < @counts.size and @counts[node] > 0 }
  claim @counts.size == old @counts.size
  claim every node, count in @counts { count == (old @counts)[node] - Int(nodes.has(node)) }
  claim old @highest - 1 <= @highest <= old @highest

  for node in nodes { @lower(node) }
}
