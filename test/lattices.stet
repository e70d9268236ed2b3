// Schedules lines, rings and grids, whose few rounds are huge, and fails if one takes too long.
// Each should take a second or two, while swapping a long chain for each pair takes minutes.
import random
import ../test_support/checks { schedule_in_time }
import ../test_support/graphs { Pairs, line, ring }

// All the links down, and then all those across.
fn grid(size: Size, width: Size) -> Pairs {
  line(size, width) + line(size, 1).filter(pair => pair.1 % width != 0)
}

// A part for each of a few steps. A step of 1 and an even one keep it from being two-sided.
fn drawn_steps(edit rng: random.Rng) -> Pairs {
  var steps: List<Size> = [1, 2 + 2 * rng.below(4)]
  if rng.chance(0.5) { steps.push(9 + rng.below(12)) }
  rng.shuffle(edit steps)
  size = 50_000 + rng.below(100)
  is_ring = rng.chance(0.5)
  steps.flat_map(step => if is_ring { ring(size, step) } else { line(size, step) })
}

fn main() {
  for width in 2..=22 {
    schedule_in_time("grid {width} wide", grid(150_000, width), 0)
  }

  for seed in 0..20 {
    var rng = random.new(seed)
    schedule_in_time("steps, seed {seed}", drawn_steps(edit rng), 1)
  }

  schedule_in_time("line", line(100_000, 2) + line(100_000, 1), 1)
  schedule_in_time("ring", ring(100_000, 2) + ring(100_000, 1), 1)
  schedule_in_time("grid", grid(500_000, 10), 0)
}
