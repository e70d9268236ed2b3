// Families of graphs that leave little room to spare.
import random

// Each node on the left meets each node on the right.
pub fn all_across(left: Size, right: Size) -> List<(Int, Int)> {
  var pairs = List<(Int, Int)>()
  for a in 0..left {
    for b in 0..right { pairs.push((a, left + b)) }
  }

  pairs
}

// Every node meets every other.
pub fn round_robin(size: Size) -> List<(Int, Int)> {
  var pairs = List<(Int, Int)>()
  for a in 0..size {
    for b in a + 1..size { pairs.push((a, b)) }
  }

  pairs
}

// Each node has three pairs, and yet three rounds aren't enough.
pub fn petersen() -> List<(Int, Int)> {
  var pairs = List<(Int, Int)>()
  for a in 0..5 {
    pairs.extend([(a, (a + 1) % 5), (a, 5 + a), (5 + a, 5 + (a + 2) % 5)])
  }

  pairs
}

pub fn repeated(pairs: [(Int, Int)], times: Size) -> List<(Int, Int)> {
  pairs.flat_map(pair => List.filled(times, pair))
}

// Shuffles the pairs, and turns about half of them round.
pub fn shuffled(pairs: [(Int, Int)], seed: Int) -> List<(Int, Int)> {
  var rng = random.new(seed)
  var result = pairs.map(((a, b)) => if rng.chance(0.5) { (a, b) } else { (b, a) })
  rng.shuffle(edit result)
  result
}
