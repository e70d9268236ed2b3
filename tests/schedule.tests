import rounds { BadPlayedCount, Meeting, Schedule, SelfPair }
import ../test_support/graphs {
  all_across, flipped_and_shuffled, petersen, repeated, ring, round_robin,
}
import ./rules { SmallNode, expect_rules, without_self_pairs }

test "meetings come back with their names, the way round that they were given" {
  schedule = Schedule<Text>.of([("Ann", "Bo"), ("Cy", "Ann"), ("Bo", "Di")])
  expect schedule.round_count() == 2
  expect schedule.meeting(1) == Meeting<Text> { pair: 1, first: "Cy", second: "Ann" }
  expect schedule.rounds().map(round => round.map(meeting => meeting.pair)) == [[0], [1, 2]]
}

test "no pairs take no rounds" { expect Schedule<Int>.of([]).rounds().is_empty() }

test "no pairs are two-sided, and have no load, no leaver and no round to play" {
  var schedule = Schedule<Text>.of([])
  expect schedule.is_two_sided() and schedule.busiest_load() == 0 and schedule.open_load() == 0
  expect schedule.substitute("A", "B") fails :no_open_pair
  expect schedule.mark_played(1) fails BadPlayedCount { asked: 1, played: 0, round_count: 0 }
}

test "a pair that's listed twice meets twice" {
  expect Schedule<Int>.of([(1, 2), (2, 1), (1, 2)]).rounds().map(round => round.size) == [1, 1, 1]
}

test "the first pair of a node with itself is refused" {
  expect Schedule<Int>.of([(1, 2), (3, 3), (4, 4)]) fails SelfPair { pair: 1 }
  expect "{SelfPair { pair: 1 }}" == "pair 1 has the same node on both sides"
}

test "any list of pairs keeps the rules" (drawn: List<(SmallNode, SmallNode)>) {
  pairs = without_self_pairs(drawn)
  expect_rules(Schedule<Int>.of(pairs), pairs)
}

test "two sides take as many rounds as the busiest node has pairs, repeats or not" (
  drawn: List<(SmallNode, SmallNode)>,
) {
  pairs = drawn.map(((left, right)) => (Int(left), 100 + right))
  schedule = Schedule<Int>.of(pairs)
  expect schedule.round_count() == schedule.busiest_load()
  expect_rules(schedule, pairs)
}

test "every candidate meets every panel with no idle round, in any order" {
  size = each(1..=12)
  pairs = flipped_and_shuffled(all_across(size, size), each(0..5))
  schedule = Schedule<Int>.of(pairs)
  expect schedule.round_count() == size
  expect_rules(schedule, pairs)
}

test "a round robin takes at most one round more than each node has pairs" {
  size = each(2..=24)
  pairs = flipped_and_shuffled(round_robin(size), each(0..5))
  schedule = Schedule<Int>.of(pairs)
  expect schedule.round_count() <= size
  expect_rules(schedule, pairs)
}

test "the Petersen graph takes four rounds" {
  pairs = flipped_and_shuffled(petersen(), each(0..20))
  schedule = Schedule<Int>.of(pairs)
  expect schedule.round_count() == 4
  expect_rules(schedule, pairs)
}

test "every graph on six nodes keeps the rules" {
  set_time_limit(120s)
  all = round_robin(6)
  for chosen in 0..1 << all.size {
    var pairs = List<(Int, Int)>()
    for at, pair in all {
      if (chosen >> at) & 1 == 1 { pairs.push(pair) }
    }

    expect_rules(Schedule<Int>.of(pairs), pairs)
  }
}

test "a round robin that's played several times keeps the rules" {
  pairs = flipped_and_shuffled(repeated(round_robin(each(3..=9)), each(2..=5)), each(0..5))
  expect_rules(Schedule<Int>.of(pairs), pairs)
}

test "three nodes that keep meeting take a round for each pair" {
  expect Schedule<Int>.of(repeated(round_robin(3), 4)).round_count() == 12
}

test "a ring is two-sided if its size is even, and otherwise takes a third round" {
  size = each(3..=12)
  schedule = Schedule<Int>.of(flipped_and_shuffled(ring(size), each(0..3)))
  expect schedule.is_two_sided() == (size % 2 == 0)
  expect schedule.round_count() == 2 + size % 2
}

data Server { rack: Text, slot: Int }

test "a node can be a record" {
  (a, b, c) =
    (Server { rack: "a", slot: 1 }, Server { rack: "a", slot: 2 }, Server { rack: "b", slot: 1 })
  schedule = Schedule<Server>.of([(a, b), (b, c)])
  expect schedule.round_count() == 2 and schedule.meeting(1).second == c
}

test "none is one node like any other" {
  var schedule = Schedule<Int?>.of([(1, none), (2, none)])
  expect schedule.round_count() == 2
  expect schedule.add(none, none) fails SelfPair { pair: 2 }
}
