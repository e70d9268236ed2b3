// Lists with repeats take few rounds, and not just no more than Vizing's bound.
import random
import rounds { Schedule }
import ../test_support/graphs { flipped_and_shuffled, repeated, ring, round_robin }

// A round has room for ten of the 2,100 pairs.
test "a ring of 21 takes no more rounds for having its repeats together" {
  expect Schedule<Int>.of(repeated(ring(21), 100)).round_count() == 210
}

// No schedule can have fewer rounds than this, as a round holds at most one pair for every two
// members of any group.
fn fewest_possible(pairs: [(Int, Int)], node_count: Size) -> Int {
  var fewest = 0
  for node in 0..node_count {
    fewest = max(fewest, pairs.count(((a, b)) => node == a or node == b))
  }

  for group in 0..1 << node_count {
    room = group.count_ones() / 2
    within = pairs.count(((a, b)) => (group >> a) & (group >> b) & 1 == 1)
    if room > 0 { fewest = max(fewest, within.ceil_div(room)) }
  }

  fewest
}

test "repeats among a few nodes take within 2% of the fewest possible rounds, in any order" {
  set_time_limit(120s)
  for seed in 0..100 {
    var rng = random.new(seed)
    node_count = 4 + rng.below(6)
    kinds = if rng.chance(0.5) { ring(node_count) } else { round_robin(node_count) }
    spread = 1 + rng.below(100)
    together =
      flipped_and_shuffled(kinds, seed).flat_map(pair => List.filled(100 - rng.below(spread), pair))
    fewest = fewest_possible(together, node_count)
    for pairs in [together, flipped_and_shuffled(together, seed)] {
      expect Schedule<Int>.of(pairs).round_count() <= fewest + fewest.ceil_div(50)
    }
  }
}

// Taking turns would cost most of these a round.
test "a league in which each match is listed with its return has no extra round" {
  teams = 2 * each(2..=12)
  expect Schedule<Int>.of(repeated(round_robin(teams), 2)).round_count() == 2 * (teams - 1)
}
