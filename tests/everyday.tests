// Speed on large lists mustn't be bought with more rounds or moves on lists of everyday size. The
// limits here are totals that the package has reached, so lower them whenever it does better.
import random
import rounds { Schedule }
import ../test_support/graphs { flipped_and_shuffled, line, repeated, round_robin }

// Up to 3,000 pairs, among a few nodes with many repeats or among more nodes with few.
fn drawn_list(seed: Int) -> List<(Int, Int)> {
  var rng = random.new(seed)
  all = flipped_and_shuffled(round_robin(4 + rng.below(if rng.chance(0.5) { 6 } else { 60 })), seed)
  kinds = all.first_items(3 + rng.below(all.size))
  pairs = repeated(kinds, 1 + rng.below(3_000 / kinds.size))
  if rng.chance(0.5) { flipped_and_shuffled(pairs, seed) } else { pairs }
}

test "everyday lists take few extra rounds, and their late pairs and substitutions few moves" {
  set_time_limit(120s)
  var extra_rounds = 0, late_moves = 0, substitution_moves = 0
  for seed in 0..200 {
    var schedule = Schedule<Int>.of(drawn_list(seed))
    extra_rounds += schedule.round_count() - schedule.busiest_load()
    for node in 1..4 { late_moves += schedule.add(0, node).moves.size }
    for node in 2..6 {
      substitution = schedule.substitute(1, node) catch _ { continue }
      substitution_moves += substitution.moves.size
    }
  }

  expect extra_rounds <= 2_006 and late_moves <= 953 and substitution_moves <= 58_142
}

test "a line of everyday size takes no extra round for being in a slow order" {
  set_time_limit(120s)
  expect Schedule<Int>.of(line(5_000, 2) + line(5_000, 1)).round_count() == 4
}
