import rounds { Meeting, Schedule, SelfPair }
import ./rules { SmallNode, expect_rules, without_self_pairs }

test "meetings come back with their names, the way round that they were given" {
  schedule = Schedule<Text>.of([("Ann", "Bo"), ("Cy", "Ann"), ("Bo", "Di")])
  expect schedule.round_count() == 2
  expect schedule.meeting(1) == Meeting<Text> { pair: 1, first: "Cy", second: "Ann" }
  expect schedule.rounds().map(round => round.map(meeting => meeting.pair)) == [[0], [1, 2]]
}

test "no pairs take no rounds" { expect Schedule<Int>.of([]).rounds().is_empty() }

test "a pair that's listed twice meets twice" {
  expect Schedule<Int>.of([(1, 2), (2, 1), (1, 2)]).rounds().map(round => round.size) == [1, 1, 1]
}

test "the first pair of a node with itself is refused" {
  expect Schedule<Int>.of([(1, 2), (3, 3), (4, 4)]) fails SelfPair { pair: 1 }
  expect "{SelfPair { pair: 1 }}" == "pair 1 has the same node on both sides"
}

test "any list of pairs keeps the rules" (drawn: List<(SmallNode, SmallNode)>) {
  pairs = without_self_pairs(drawn)
  expect_rules(Schedule<Int>.of(pairs), pairs)
}
