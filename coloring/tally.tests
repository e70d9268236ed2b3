type Node = Int where 0 <= it < 4

test "the highest count only falls when the last node that has it does" {
  var tally = Tally.new()
  tally.grow_to(3)
  for node in [0, 0, 1, 1, 2] { tally.raise(node) }
  tally.lower(0)
  expect tally.highest == 2
  tally.lower(1)
  expect tally.highest == 1 and tally.counts == [1, 1, 1]
}

test "the highest count is right after any steps" (steps: List<(Node, Bool)>) {
  var tally = Tally.new()
  for (node, is_down) in steps {
    tally.grow_to(node + 1)
    if is_down and tally.counts[node] > 0 { tally.lower(node) } else { tally.raise(node) }
    expect tally.highest == tally.counts.max()
  }
}
