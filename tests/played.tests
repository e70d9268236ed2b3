import random
import rounds { Addition, BadPlayedCount, Schedule, SelfPair }
import ../test_support/graphs { all_across, flipped_and_shuffled, repeated, round_robin }
import ../test_support/readout { assignment }
import ./rules { SmallNode, expect_late_pair_fits, expect_rules, resumed, without_self_pairs }

test "a late pair passes over a played round, and the number played only goes up" {
  var schedule = Schedule<Text>.of([("A", "B"), ("A", "C"), ("A", "D")])
  expect schedule.played_count() == 0
  schedule.mark_played(1)
  expect schedule.busiest_load() == 3 and schedule.open_load() == 2
  expect schedule.add("E", "F") == Addition { pair: 3, round: 1, moves: [] }

  schedule.mark_played(2)
  schedule.mark_played(2)
  asked = each(1, 4, -1, Int.max_value())
  expect schedule.mark_played(asked) fails BadPlayedCount { asked, played: 2, round_count: 3 }
  expect schedule.played_count() == 2 and schedule.open_load() == 1
  expect assignment(schedule) == [0, 1, 2, 1]
}

expect "{BadPlayedCount { asked: 4, played: 2, round_count: 3 }}"
  == "the number of rounds played has to be from 2 to 3, and not 4"

test "when every round is played, late pairs share a new one" {
  var schedule = Schedule<Text>.of([("A", "B")])
  schedule.mark_played(1)
  expect schedule.open_load() == 0
  expect schedule.add("C", "D") == Addition { pair: 1, round: 1, moves: [] }
  expect schedule.add("E", "F") == Addition { pair: 2, round: 1, moves: [] }
  expect schedule.add("G", "H") == Addition { pair: 3, round: 1, moves: [] }
  expect schedule.rounds().map(round => round.size) == [1, 3]
  expect schedule.is_two_sided() and schedule.busiest_load() == 1
}

test "a refused late pair adds no round, even when every round is played" {
  var schedule = Schedule<Int>.of([(1, 2)])
  schedule.mark_played(1)
  expect schedule.add(3, 3) fails SelfPair { pair: 1 }
  expect_rules(schedule, [(1, 2)], played: 1)
}

// Adds the late pairs one at a time. Before each, it plays as many more rounds as `plays` says, or
// as there are. The schedule has to resume every time, and goes on from that every third time.
fn expect_event_keeps_rules(pairs: [(Int, Int)], early_count: Size, plays: fn(Size) -> Size) {
  var schedule = Schedule<Int>.of(pairs[..early_count])
  for late in early_count..pairs.size {
    before = schedule.rounds()
    played = min(schedule.played_count() + plays(late - early_count), before.size)
    schedule.mark_played(played)
    expect schedule.rounds() == before
    expect_rules(schedule, pairs[..late], played)
    again = resumed(schedule)
    if late % 3 == 0 { schedule = again }
    expect_late_pair_fits(edit schedule, pairs[..late + 1])
  }
}

test "any late pairs keep the rules while rounds are played" (
  early: List<(SmallNode, SmallNode)>,
  late: List<(SmallNode, SmallNode)>,
  plays: List<SmallNode>,
) {
  early_pairs = without_self_pairs(early)
  pairs = early_pairs + without_self_pairs(late)
  expect_event_keeps_rules(pairs, early_pairs.size, step => (plays.get(step) else 0) / 4)
}

test "tight graphs keep the rules as they grow and are played" {
  pairs = each(all_across(7, 7), round_robin(9), round_robin(10), repeated(round_robin(5), 4))
  gap = each(4, 100)
  expect_event_keeps_rules(
    flipped_and_shuffled(pairs, each(0..8)),
    20,
    step => Int(step % gap == 0),
  )
}

test "random events of up to 300 pairs keep the rules" {
  set_time_limit(120s)
  for seed in 0..200 {
    var rng = random.new(seed)
    size = 3 + rng.below(15)
    kinds = flipped_and_shuffled(
      if rng.chance(0.5) { all_across(size, size) } else { round_robin(size) },
      seed,
    )
    pairs = kinds.first_items(150)
      + List.filled_by(rng.below(2) * rng.below(150), _ => kinds[rng.below(kinds.size)])
    expect_event_keeps_rules(pairs, max(pairs.size - 12, 0), _ => rng.below(4) / 2)
  }
}
