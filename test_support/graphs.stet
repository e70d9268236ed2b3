// Families of graphs that leave little room to spare, and ways to reorder their pairs.
import random

pub type Pairs = List<(Int, Int)>

// Each node on the left meets each node on the right.
pub fn all_across(left: Size, right: Size) -> Pairs {
  List.filled_by(left * right, i => (i / right, left + i % right))
}

// Every node meets every other, this many times in a row.
pub fn round_robin(size: Size, times: Size = 1) -> Pairs {
  var pairs = Pairs()
  for a in 0..size {
    for b in a + 1..size { pairs.grow_by(times, (a, b)) }
  }

  pairs
}

// Each node meets the one that's `step` along, and the first node follows the last.
pub fn ring(size: Size, step: Size = 1) -> Pairs {
  List.filled_by(size, i => (i, (i + step) % size))
}

// Each node meets the one that's `step` along, if there is one.
pub fn line(size: Size, step: Size) -> Pairs { List.filled_by(size - step, i => (i, i + step)) }

// A grid that wraps around. With an odd width it has odd cycles.
pub fn torus(width: Size) -> Pairs {
  var pairs = Pairs()
  for y in 0..width {
    for x in 0..width {
      pairs.push((y * width + x, y * width + (x + 1) % width))
      pairs.push((y * width + x, (y + 1) % width * width + x))
    }
  }

  pairs
}

// Two triangles that share no node.
pub fn two_triangles(times: Size) -> Pairs {
  triangle = round_robin(3, times)
  triangle + triangle.map(((a, b)) => (a + 3, b + 3))
}

// Each node has three pairs, and yet three rounds aren't enough.
pub fn petersen() -> Pairs {
  var pairs = Pairs()
  for a in 0..5 {
    pairs.extend([(a, (a + 1) % 5), (a, 5 + a), (5 + a, 5 + (a + 2) % 5)])
  }

  pairs
}

// Lists each pair this many times in a row.
pub fn repeated(pairs: [(Int, Int)], times: Size) -> Pairs {
  pairs.flat_map(pair => List.filled(times, pair))
}

// Shuffles the pairs, and leaves each the way round that it was.
pub fn shuffled(take pairs: Pairs, seed: Int = 2) -> Pairs {
  var rng = random.new(seed)
  rng.shuffle(edit pairs)
  pairs
}

// Shuffles the pairs, and turns about half of them round.
pub fn flipped_and_shuffled(pairs: [(Int, Int)], seed: Int) -> Pairs {
  var rng = random.new(seed)
  var result = pairs.map(((a, b)) => if rng.chance(0.5) { (a, b) } else { (b, a) })
  rng.shuffle(edit result)
  result
}
