// The rules in NOTES.md, worked out from the list of pairs alone, as a user could.
import rounds { Addition, BadRecords, Schedule }
import ../test_support/readout { assignment, moves_between, records_of }

// There are few nodes, so that generated pairs often share one.
pub type SmallNode = Int where 0 <= it < 9

// Leaves out the generated pairs that name one node twice. Their refusal has its own tests.
pub fn without_self_pairs(pairs: [(SmallNode, SmallNode)]) -> List<(Int, Int)> {
  pairs.filter(((a, b)) => a != b).map(((a, b)) => (Int(a), Int(b)))
}

fn busiest_load(pairs: [(Int, Int)]) -> Int {
  var loads = Map<Int, Int>()
  for (a, b) in pairs {
    loads.increment(a)
    loads.increment(b)
  }

  loads.values().max() else 0
}

// The most times that one pair is listed, either way round.
fn most_listings(pairs: [(Int, Int)]) -> Int {
  var listings = Map<(Int, Int), Int>()
  for (a, b) in pairs { listings.increment((min(a, b), max(a, b))) }
  listings.values().max() else 0
}

// Gives one node a side, puts its partners on the other, and so on until nothing changes.
fn is_two_sided(pairs: [(Int, Int)]) -> Bool {
  var sides = Map<Int, Bool>()
  while pairs.first_where(((a, _)) => not sides.has(a)) is some((start, _)) {
    sides[start] = true
    loop {
      known = sides.size
      for (a, b) in pairs {
        if sides.get(a) is some(side) and not sides.has(b) { sides[b] = not side }
        if sides.get(b) is some(side) and not sides.has(a) { sides[a] = not side }
      }

      if sides.size == known { break }
    }
  }

  pairs.all(((a, b)) => sides[a] != sides[b])
}

// Checks that no node is in a round twice, and that the rounds hold each pair once.
fn expect_valid(schedule: Schedule<Int>, pairs: [(Int, Int)]) {
  var times_seen = List.filled(pairs.size, 0)
  rounds = schedule.rounds()
  for round, meetings in rounds {
    var busy = Set<Int>()
    for meeting in meetings {
      expect busy.add(meeting.first) and busy.add(meeting.second)
      expect (meeting.first, meeting.second) == pairs[meeting.pair]
      expect schedule.round_of(meeting.pair) == round
      times_seen[meeting.pair] += 1
    }
  }

  expect times_seen.all(times => times == 1)
  expect schedule.pair_count() == pairs.size and schedule.round_count() == rounds.size
}

fn expect_even(schedule: Schedule<Int>, played: Size) {
  sizes = schedule.rounds().map(round => round.size)
  expect not sizes.has(0)
  smallest = sizes[played..].min() else return
  expect sizes[played..].all(size => size <= smallest + 1)
}

pub fn expect_rules(schedule: Schedule<Int>, pairs: [(Int, Int)], played: Size = 0) {
  expect schedule.played_count() == played
  expect_valid(schedule, pairs)
  expect_even(schedule, played)
  expect schedule.busiest_load() == busiest_load(pairs)

  open = schedule.rounds()[played..]
  open_load = busiest_load(open.flat_map(round => round.map(meeting => pairs[meeting.pair])))
  expect schedule.open_load() == open_load
  expect open_load <= open.size <= open_load + most_listings(pairs)
  expect schedule.is_two_sided() == is_two_sided(pairs)
  if schedule.is_two_sided() { expect open.size == open_load }
}

// The first rule that these records break, in the order that README.md gives.
pub fn first_fault(records: [(Int, Int, Size)], played: Size) -> BadRecords? {
  for pair, (a, b, _) in records {
    if a == b { return :self_pair(pair) }
  }

  for pair, (a, b, round) in records {
    for earlier, (c, d, other_round) in records[..pair] {
      shares_node = a == c or a == d or b == c or b == d
      if round == other_round and shares_node { return :clash(pair, earlier) }
    }
  }

  var sizes = List<Size>()
  while records.any(record => record.2 >= sizes.size) {
    size = records.count(record => record.2 == sizes.size)
    if size == 0 { return :empty_round(sizes.size) }
    sizes.push(size)
  }

  if played > sizes.size { return :too_many_played }
  open_sizes = sizes[played..]
  if open_sizes.any(a => open_sizes.any(b => a > b + 1)) { return :uneven }

  pairs = records.map(((a, b, _)) => (a, b))
  open_pairs = records.filter(record => record.2 >= played).map(((a, b, _)) => (a, b))
  allowed = busiest_load(open_pairs) + if is_two_sided(pairs) { 0 } else { most_listings(pairs) }
  if open_sizes.size > allowed { :too_many_open_rounds } else { none }
}

// Resumes a schedule from what can be read out of it, and checks that every query agrees.
pub fn resumed(schedule: Schedule<Int>) -> Schedule<Int> {
  again = Schedule<Int>.resume(records_of(schedule), schedule.played_count())
  expect records_of(again) == records_of(schedule) and again.rounds() == schedule.rounds()
  expect again.round_count() == schedule.round_count()
  expect again.played_count() == schedule.played_count()
  expect again.busiest_load() == schedule.busiest_load()
  expect again.open_load() == schedule.open_load()
  expect again.is_two_sided() == schedule.is_two_sided()
  again
}

// Adds the last of the pairs to a schedule of the others. It checks the rules, and compares the
// report with what really changed.
pub fn expect_late_pair_fits(edit schedule: Schedule<Int>, pairs: [(Int, Int)]) {
  late = pairs.size - 1
  (first, second) = pairs[late]
  played = schedule.played_count()
  past = schedule.rounds()[..played]
  before = assignment(schedule)
  easy_round = smallest_open_round_with_room(schedule, first, second)
  addition = schedule.add(first, second)
  after = assignment(schedule)
  moves = moves_between(before, after)

  expect addition == Addition { pair: late, round: after[late], moves }
  if easy_round is some(round) { expect addition.round == round and moves.is_empty() }
  expect schedule.rounds()[..played] == past
  expect_rules(schedule, pairs, played)
}

// Returns the first open round that no other is smaller than, and that has both nodes free.
fn smallest_open_round_with_room(schedule: Schedule<Int>, first: Int, second: Int) -> Size? {
  open = schedule.rounds()[schedule.played_count()..]
  skipped = try open.find_where(round => {
    busy = round.flat_map(meeting => [meeting.first, meeting.second])
    open.all(other => other.size >= round.size) and not busy.has(first) and not busy.has(second)
  })

  schedule.played_count() + skipped
}
