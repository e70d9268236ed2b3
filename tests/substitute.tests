import rounds { Addition, BadSubstitution, Move, Schedule, Substitution }
import ../test_support/graphs { round_robin }
import ../test_support/readout { assignment, records_of }
import ./notation { records, resume }
import ./rules { resumed }

fn after_z_takes_over() -> Schedule<Text> {
  var schedule = resume("AB0 AC1 DA2", played: 1)
  expect schedule.busiest_load() == 3
  expect schedule.substitute("A", "Z") == Substitution { pairs: [1, 2], moves: [] }
  schedule
}

test "a substitute takes the leaver's place in the open pairs alone" {
  schedule = after_z_takes_over()
  expect records_of(schedule) == records("AB0 ZC1 DZ2") and schedule.played_count() == 1
  expect schedule.busiest_load() == 2 and schedule.open_load() == 2
}

test "the leaver can come back as a substitute" {
  var schedule = after_z_takes_over()
  expect schedule.substitute("Z", "A") == Substitution { pairs: [1, 2], moves: [] }
  expect records_of(schedule) == records("AB0 AC1 DA2") and schedule.busiest_load() == 3
}

test "the leaver can come back in a late pair" {
  var schedule = after_z_takes_over()
  expect schedule.add("A", "E") == Addition { pair: 3, round: 1, moves: [] }
  expect records_of(schedule) == records("AB0 ZC1 DZ2 AE1")
}

test "repeats change hands each way round, and keep their rounds" {
  var schedule = Schedule<Text>.of([("A", "B"), ("A", "C"), ("B", "A")])
  before = assignment(schedule)
  expect schedule.substitute("B", "Z") == Substitution { pairs: [0, 2], moves: [] }
  expect records_of(schedule) == records("AZ{before[0]} AC{before[1]} ZA{before[2]}")
  expect schedule.round_count() == 3
}

test "a substitute may have played pairs of its own" {
  var schedule = resume("AB0 CD0 AD1", played: 1)
  expect schedule.substitute("A", "C") == Substitution { pairs: [2], moves: [] }
  expect records_of(schedule) == records("AB0 CD0 CD1")
  expect schedule.busiest_load() == 2 and schedule.open_load() == 1
}

test "none can be a substitute" {
  var schedule = Schedule<Int?>.resume([(1, 2, 0), (3, 4, 0), (1, 3, 1), (2, 4, 1)], 1)
  expect schedule.substitute(4, none) == Substitution { pairs: [3], moves: [] }
  expect records_of(schedule) == [(1, 2, 0), (3, 4, 0), (1, 3, 1), (2, none, 1)]
}

test "a leaver with no open pair is refused, unless the substitute is the same node" {
  var schedule = resume("AB0 AC1", played: 1)
  idle = each("B", "Q")
  same = each("A", "Q")
  expect schedule.substitute(idle, "Z") fails :no_open_pair
  expect schedule.substitute(same, same) fails :same_node
  expect records_of(schedule) == records("AB0 AC1")
  expect schedule.rounds() == resume("AB0 AC1", played: 1).rounds()
  expect schedule.round_count() == 2 and schedule.played_count() == 1
  expect schedule.busiest_load() == 2 and schedule.open_load() == 1 and schedule.is_two_sided()
}

test "a leaver whose pairs are all played can hand over a late one" {
  var schedule = resume("AB0 AC1", played: 2)
  expect schedule.substitute("A", "Z") fails :no_open_pair
  expect schedule.add("A", "D") == Addition { pair: 2, round: 2, moves: [] }
  expect schedule.substitute("A", "Z") == Substitution { pairs: [2], moves: [] }
}

test "a substitute who has yet to meet the leaver is refused, with their first open pair" {
  var schedule = resume("AB0 AC1 BA3 AB2", played: 1)
  expect schedule.substitute("A", "B") fails :meets_leaver(2)
  expect records_of(schedule) == records("AB0 AC1 BA3 AB2")
}

test "a substitute who has already met the leaver isn't refused" {
  var schedule = resume("AB0 AC1", played: 1)
  expect schedule.substitute("A", "B") == Substitution { pairs: [1], moves: [] }
  expect records_of(schedule) == records("AB0 BC1")
}

expect "{BadSubstitution.same_node}" == "the leaver and the substitute are the same node"
expect "{BadSubstitution.no_open_pair}" == "the leaver has no open pair"
expect "{BadSubstitution.meets_leaver(2)}" == "the substitute has yet to meet the leaver, in pair 2"

test "a pair moves when the substitute is busy in its round" {
  var schedule = resume("AB0 CD0 EF0 EG1 HI1", played: 0)
  expect schedule.substitute("A", "C")
    == Substitution { pairs: [0], moves: [Move { pair: 0, from: 0, to: 1 }] }
}

test "a round is added when the substitute has more open pairs than there are rounds" {
  var schedule = resume("AB0 CD0", played: 0)
  expect schedule.substitute("A", "C").moves == [Move { pair: 0, from: 0, to: 1 }]
  expect schedule.round_count() == 2 and schedule.open_load() == 2
}

test "a round is added when the substitute closes a triangle" {
  var schedule = resume("AB0 BC1 CD0", played: 0)
  expect schedule.substitute("A", "D")
    == Substitution { pairs: [0], moves: [Move { pair: 0, from: 0, to: 2 }] }
  expect not schedule.is_two_sided() and schedule.round_count() == 3 and schedule.open_load() == 2
}

test "the extra round goes when the list becomes two-sided" {
  var schedule = resume("AB0 BC1 CA2 DE3", played: 2)
  expect schedule.substitute("A", "Z").moves == [Move { pair: 3, from: 3, to: 2 }]
  expect schedule.is_two_sided() and schedule.round_count() == 3
}

test "the extra round goes when a substitute opens a ring that has a played pair" {
  var schedule = resume("AB0 CD0 BC1 DE2 EA3", played: 1)
  expect schedule.substitute("A", "Z")
    == Substitution { pairs: [4], moves: [Move { pair: 4, from: 3, to: 1 }] }
  expect schedule.is_two_sided() and schedule.round_count() == 3
}

test "an extra round goes when a pair has fewer repeats, and one that's still allowed stays" {
  var schedule = resume("AB0 BC1 CA2 AB3 DE4 FG5", played: 3)
  expect schedule.substitute("A", "Z").moves == [Move { pair: 5, from: 5, to: 3 }]
  expect not schedule.is_two_sided() and schedule.round_count() == 5
}

test "a new team takes over halfway through a round robin of 200" {
  var schedule = Schedule<Int>.of(round_robin(200))
  schedule.mark_played(100)
  before = records_of(schedule)
  past = schedule.rounds()[..100]
  open = schedule.rounds()[100..].join([])
  pairs = open.filter(meeting => meeting.first == 0).map(meeting => meeting.pair).sorted()

  expect schedule.substitute(0, 200) == Substitution { pairs, moves: [] }
  expect records_of(schedule)
    == before.map(((a, b, round)) => (if a == 0 and round >= 100 { 200 } else { a }, b, round))
  expect schedule.rounds()[..100] == past
  _ = resumed(schedule)
}
