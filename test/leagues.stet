// Schedules a million pairs among nodes that nearly all meet, and fails if that takes too long.
// Each should take a few seconds, while looking for room a round at a time takes up to 20.
import ./large { Pairs }
import ./pace { run }

// Each node in turn sends to each of the others.
fn league(size: Size) -> Pairs {
  all: Pairs = List.filled_by(size * size, i => (i / size, i % size))
  all.filter(((a, b)) => a != b)
}

fn main() { run("home and away", league(1_000), 2) }
