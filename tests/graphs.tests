// Families of graphs that leave little room to spare.
import random

// Each node on the left meets each node on the right.
pub fn all_across(left: Size, right: Size) -> List<(Int, Int)> {
  var pairs = List<(Int, Int)>()
  for a in 0..left {
    for b in 0..right { pairs.push((a, left + b)) }
  }

  pairs
}

// Shuffles the pairs, and turns about half of them round.
pub fn shuffled(pairs: [(Int, Int)], seed: Int) -> List<(Int, Int)> {
  var rng = random.new(seed)
  var result = pairs.map(((a, b)) => if rng.chance(0.5) { (a, b) } else { (b, a) })
  rng.shuffle(edit result)
  result
}
