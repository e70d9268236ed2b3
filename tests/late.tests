import random
import rounds { Addition, Move, Schedule, SelfPair }
import ../test_support/graphs { all_across, flipped_and_shuffled, repeated, round_robin }
import ../test_support/readout { assignment }
import ./rules { SmallNode, expect_late_pair_fits, expect_rules, without_self_pairs }

// Schedules the first few pairs together and adds the rest one at a time.
fn expect_late_pairs_fit(pairs: [(Int, Int)], early_count: Size) {
  var schedule = Schedule<Int>.of(pairs[..early_count])
  for late in early_count..pairs.size { expect_late_pair_fits(edit schedule, pairs[..late + 1]) }
}

test "a late pair moves another out of its way, and says so" {
  var schedule = Schedule<Int>.of([(1, 2), (3, 4), (2, 5), (6, 7)])
  expect assignment(schedule) == [0, 1, 1, 0]
  expect schedule.add(1, 3)
    == Addition { pair: 4, round: 1, moves: [Move { pair: 1, from: 1, to: 0 }] }
}

test "README.md's example of a late pair that moves most others moves five of six" {
  var schedule = Schedule<Int>.of([(1, 3), (3, 6), (1, 5), (2, 6), (2, 4), (1, 6)])
  expect schedule.add(2, 5).moves.size == 5
}

test "a new round is filled from the others" {
  var schedule = Schedule<Int>.of([(1, 2), (3, 4), (5, 6), (7, 8), (9, 10)])
  addition = schedule.add(1, 3)
  expect addition.round == 1 and addition.moves.size == 2
  expect schedule.rounds().map(round => round.size) == [3, 3]
}

test "a late pair of a node with itself is refused, and changes nothing" {
  var schedule = Schedule<Int>.of([(1, 2), (2, 3)])
  node = each(2, 9)
  expect schedule.add(node, node) fails SelfPair { pair: 2 }
  expect assignment(schedule) == [0, 1]
  expect_rules(schedule, [(1, 2), (2, 3)])
}

test "any late pairs keep the rules" (
  early: List<(SmallNode, SmallNode)>,
  late: List<(SmallNode, SmallNode)>,
) {
  early_pairs = without_self_pairs(early)
  expect_late_pairs_fit(early_pairs + without_self_pairs(late), early_pairs.size)
}

test "tight graphs keep the rules as they grow" {
  pairs = each(all_across(7, 7), round_robin(9), round_robin(10), repeated(round_robin(5), 4))
  expect_late_pairs_fit(flipped_and_shuffled(pairs, each(0..8)), each(0, 30))
}

test "a late pair doesn't shuffle the listings of a repeated pair among themselves" {
  pairs = repeated(round_robin(5), 50)
  var schedule = Schedule<Int>.of(pairs[..pairs.size - 10])
  for (first, second) in pairs.last_items(10) {
    expect schedule.add(first, second).moves.size <= 10
  }
}

// Generated lists are short, and these are long enough for chains and fans of some length.
test "random graphs of up to 300 pairs keep the rules as they grow" {
  set_time_limit(120s)
  for seed in 0..300 {
    var rng = random.new(seed)
    node_count = 3 + rng.below(40)
    choices = flipped_and_shuffled(round_robin(node_count), seed)
    kinds = choices.first_items(1 + rng.below(150))
    pairs = kinds + List.filled_by(rng.below(2) * rng.below(150), _ => kinds[rng.below(kinds.size)])
    expect_late_pairs_fit(pairs, max(pairs.size - 5, 0))
  }
}
