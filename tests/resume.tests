import random
import rounds { Addition, BadRecords, Schedule }
import ../test_support/graphs { round_robin }
import ../test_support/readout { assignment, moves_between, records_of }
import ./notation { resume }
import ./rules { SmallNode, expect_late_pair_fits, expect_rules, first_fault, resumed }

test "a late pair swaps open pairs, though a played round has room for it" {
  var schedule = resume("CZ0 CU1 CV2 AX1 BY2", played: 1)
  before = assignment(schedule)
  expect before == [0, 1, 2, 1, 2]

  addition = schedule.add("A", "Y")
  after = assignment(schedule)
  expect schedule.round_count() == 3 and after[0] == 0 and not after[1..].has(0)
  expect after[3] == after[4] and addition.round == after[5] and after[5] == 3 - after[3]

  expect addition.moves == moves_between(before, after)
  expect (after[3] != before[3]) != (after[4] != before[4])
}

test "a new round is filled from the open ones alone" {
  var schedule = resume("AB0 CD0 EF0 GH0 AD1 CB1 EH1 GF1", played: 1)
  addition = schedule.add("A", "F")
  rounds = schedule.rounds()
  expect rounds[0].map(meeting => meeting.pair) == [0, 1, 2, 3]
  expect rounds[1..].map(round => round.size).sorted() == [2, 3]
  expect addition.moves.size > 0 and addition.moves.all(move => move.from == 1 and move.to == 2)
}

test "a late pair in a copy leaves the original as it was" {
  original = resume("AB0 CD0", played: 0)
  var changed = copy original
  expect changed.add("A", "C") == Addition { pair: 2, round: 1, moves: [] }
  expect original.pair_count() == 2 and original.round_count() == 1
}

test "a list isn't two-sided even if its triangle has been played, so it may have an extra round" {
  records = "AB0 BC1 CA2 DE3"
  expect resume(records, played: 0) fails :too_many_open_rounds
  schedule = resume(records, played: 2)
  expect schedule.open_load() == 1 and not schedule.is_two_sided() and schedule.round_count() == 4
}

test "a repeat allows another extra round, even if it has been played" {
  expect resume("AB0 BC1 CA2 DE3 FG4", played: 2) fails :too_many_open_rounds
  expect resume("BA0 AB1 BC2 CA3 DE4 FG5", played: 3).round_count() == 6
}

test "a two-sided list may have no extra open round" {
  expect resume("AB0 CD1", played: 0) fails :too_many_open_rounds
  expect assignment(resume("AB0 CD1", played: each(1, 2))) == [0, 1]
}

test "a self-pair is refused ahead of an earlier clash" {
  expect resume("AB0 AC0 DD0", played: 0) fails :self_pair(2)
}

test "a clash names the first earlier pair, whichever node it shares" {
  expect resume("AB0 CD0 {each("DA", "AD")}0", played: 0) fails :clash(2, 0)
}

test "a huge round is refused at once, for a clash in it or else for an empty one before it" {
  huge = each(1_000_000_000_000, Size.largest())
  expect resume("AB0 AC{huge}", played: 0) fails :empty_round(1)
  expect resume("AB{huge} AC{huge}", played: 0) fails :clash(1, 0)
}

test "only the open rounds have to be even" {
  records = "AB0 CD0 EF0 AD1"
  expect resume(records, played: 0) fails :uneven
  expect assignment(resume(records, played: 1)) == [0, 0, 0, 1]
  expect resume(records, played: 3) fails :too_many_played
}

test "no pairs resume with no rounds, and none played" {
  var schedule = resume("", played: 0)
  expect schedule.round_count() == 0
  schedule.mark_played(0)
  addition = schedule.add("A", "B")
  expect addition.pair == 0 and addition.round == 0
  expect resume("", played: 1) fails :too_many_played
}

test "each reason can be read" {
  expect "{BadRecords.self_pair(2)}" == "pair 2 has the same node on both sides"
  expect "{BadRecords.clash(2, 0)}" == "pair 2 shares a round and a node with pair 0"
  expect "{BadRecords.empty_round(1)}" == "round 1 is empty"
  expect "{BadRecords.too_many_played}" == "more rounds have been played than there are"
  expect "{BadRecords.uneven}" == "one open round has at least two pairs more than another"
  expect "{BadRecords.too_many_open_rounds}" == "there are too many open rounds for the open pairs"
}

// Checks that records are refused for the right reason, or else resume as they are and can take a
// late pair. Returns the reason.
fn expect_verdict(records: [(Int, Int, Size)], played: Size) -> BadRecords? {
  fault = first_fault(records, played)
  var schedule = Schedule<Int>.resume(records, played) catch reason {
    expect fault == reason
    return fault
  }

  expect fault is none and records_of(schedule) == records
  pairs = records.map(((a, b, _)) => (a, b))
  expect_rules(schedule, pairs, played)
  expect_late_pair_fits(edit schedule, pairs + [(0, 1)])
  none
}

test "any records are refused for the first rule that they break, or resume as they are" (
  drawn: List<(SmallNode, SmallNode, Size)>,
  played: Size,
) {
  _ = expect_verdict(drawn.map(((a, b, round)) => (Int(a), Int(b), round)), played)
}

// Generated records nearly always break one of the first rules, so these are built round by round,
// and only a few have a stray pair.
test "handmade records get each of the verdicts, and always the right one" {
  set_time_limit(120s)
  var faults = List<BadRecords>(), accepted = 0
  for seed in 0..10_000 {
    var rng = random.new(seed), records = List<(Int, Int, Size)>()
    var nodes = List.filled_by<Int>(2 + rng.below(7), node => node)
    round_count = rng.below(7)
    for round in 0..round_count {
      rng.shuffle(edit nodes)
      for at in 0..1 + rng.below(nodes.size / 2) {
        records.push((nodes[2 * at], nodes[2 * at + 1], round))
      }
    }

    while rng.chance(0.2) { records.push((rng.below(8), rng.below(8), rng.below(9))) }
    rng.shuffle(edit records)
    match expect_verdict(records, rng.below(round_count + 2)) {
      some(fault) => faults.push(fault)
      none => accepted += 1
    }
  }

  expect accepted > 1000
  expect faults.any(fault => fault is :self_pair(_)) and faults.any(fault => fault is :clash(_, _))
  expect faults.any(fault => fault is :empty_round(_)) and faults.has(:too_many_played)
  expect faults.has(:uneven) and faults.has(:too_many_open_rounds)
}

test "a round robin of 200 teams resumes halfway through, and again after each of 100 rematches" {
  set_time_limit(120s)
  pairs = round_robin(200)
  var original = Schedule<Int>.of(pairs)
  original.mark_played(100)
  past = original.rounds()[..100]

  var schedule = resumed(original), rng = random.new(1)
  for _ in 0..100 {
    (first, second) = pairs[rng.below(pairs.size)]
    _ = schedule.add(first, second)
    rounds = resumed(schedule).rounds()
    expect rounds[..100] == past
    expect rounds[100..].all(a => rounds[100..].all(b => a.size <= b.size + 1))
  }
}
