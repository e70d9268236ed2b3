// Schedules about a million pairs among nodes that nearly all meet, and fails if it takes too long.
// Each should take a few seconds, while looking for room a round at a time takes up to 20.
import random
import ../test_support/checks { schedule_in_time }
import ../test_support/graphs { Pairs, round_robin, shuffled }

// Each node in turn sends to each of the others.
fn league(size: Size) -> Pairs {
  all: Pairs = List.filled_by(size * size, i => (i / size, i % size))
  all.filter(((a, b)) => a != b)
}

// Each node meets all those outside its own group, up to three times.
fn drawn_groups(edit rng: random.Rng) -> Pairs {
  count = 3 + rng.below(8)
  times = 1 + rng.below(3)
  size = (2_300_000 * count / (count - 1) / times).isqrt()
  once = round_robin(size).filter(((a, b)) => a * count / size != b * count / size)
  pairs = List.filled(times, once).join([])
  if rng.chance(0.5) { shuffled(pairs) } else { pairs }
}

fn main() {
  for seed in 0..4 {
    var rng = random.new(seed)
    schedule_in_time("groups, seed {seed}", drawn_groups(edit rng), 3)
  }

  schedule_in_time("home and away", league(1_000), 2)
}
