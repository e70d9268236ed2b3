// Large schedules, recorded by their checksums. They're on both sides of the size at which the
// shortcuts begin. A change to how rounds are chosen may fairly change these numbers.
import rounds { Schedule }
import ../test_support/graphs { line, repeated }
import ../test_support/readout { assignment }

// The sum of each pair's number times its round.
fn checksum(schedule: Schedule<Int>) -> Int {
  var sum = 0
  for pair, round in assignment(schedule) { sum += pair * round }
  sum
}

test "a line in a slow order gets its recorded schedule, just under and just over 10,000 pairs" {
  set_time_limit(120s)
  (node_count, recorded) = each((5_001, (9_999, 4, 74_991_251)), (5_002, (10_001, 5, 103_354_598)))
  schedule = Schedule<Int>.of(line(node_count, 2) + line(node_count, 1))
  expect (schedule.pair_count(), schedule.round_count(), checksum(schedule)) == recorded
}

test "many repeats get their recorded schedule, before and after a substitution" {
  set_time_limit(120s)
  var schedule = Schedule<Int>.of(repeated([(7, 4), (4, 1), (3, 0), (7, 0), (7, 2)], 10_000))
  expect schedule.round_count() == 30_000 and checksum(schedule) == 25_665_616_675_000
  expect schedule.substitute(0, 1).moves.size == 30_000
  expect schedule.round_count() == 30_000 and checksum(schedule) == 16_165_665_218_185
}
