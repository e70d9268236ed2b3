// Compares substitutions with a plain model, which changes the names in the records by hand.
import random
import rounds { BadSubstitution, Schedule, Substitution }
import ../test_support/graphs { all_across, flipped_and_shuffled, repeated, round_robin }
import ../test_support/readout { assignment, moves_between, records_of }
import ./rules {
  SmallNode, expect_late_pair_fits, expect_rules, first_fault, resumed, without_self_pairs,
}

fn pairs_of(records: [(Int, Int, Size)]) -> List<(Int, Int)> { records.map(((a, b, _)) => (a, b)) }

fn expect_substitution(edit schedule: Schedule<Int>, leaver: Int, substitute: Int) {
  before = records_of(schedule)
  played = schedule.played_count()
  var renamed = copy before, pairs = List<Size>()
  for pair, (a, b, round) in before {
    if round < played or (a != leaver and b != leaver) { continue }
    renamed[pair] = if a == leaver { (substitute, b, round) } else { (a, substitute, round) }
    pairs.push(pair)
  }

  refusal: BadSubstitution? = if leaver == substitute {
    :same_node
  } else if pairs.is_empty() {
    :no_open_pair
  } else {
    renamed.find_where(((a, b, _)) => a == b).map(pair => BadSubstitution.meets_leaver(pair))
  }

  substitution = schedule.substitute(leaver, substitute) catch reason {
    expect reason == refusal and records_of(schedule) == before
    expect_rules(schedule, pairs_of(before), played)
    return
  }

  moves = moves_between(before.map(record => record.2), assignment(schedule))
  expect refusal is none and substitution == Substitution { pairs, moves }
  expect moves.all(move => move.from >= played and move.to >= played)
  expect moves.is_empty() == (first_fault(renamed, played) is none)
  expect_rules(schedule, pairs_of(renamed), played)
  _ = resumed(schedule)
}

type Step = substitute(SmallNode, SmallNode) | add(SmallNode, SmallNode) | play | resume

fn take_step(edit schedule: Schedule<Int>, step: Step) {
  match step {
    :substitute(leaver, substitute) => expect_substitution(edit schedule, leaver, substitute)
    :add(a, b) if a != b => {
      expect_late_pair_fits(edit schedule, pairs_of(records_of(schedule)) + [(Int(a), Int(b))])
    }
    :add(_, _) => {}
    :play => schedule.mark_played(min(schedule.played_count() + 1, schedule.round_count()))
    :resume => schedule = resumed(schedule)
  }
}

test "any steps keep the rules" (early: List<(SmallNode, SmallNode)>, steps: List<Step>) {
  var schedule = Schedule<Int>.of(without_self_pairs(early))
  for step in steps { take_step(edit schedule, step) }
}

// Handmade records can have all the extra rounds that are allowed, which `of` seldom leaves.
test "every substitution in small handmade schedules keeps the rules" {
  set_time_limit(120s)

  // Once a node has left and come back many times, a schedule remembers why it has extra rounds.
  returns = each(0, 20)
  var rng = random.new(1), accepted = 0
  while accepted < 300 {
    round_count = 3 + rng.below(5)
    records: List<(Int, Int, Size)> = List.filled_by(round_count + rng.below(4), pair => {
      (rng.below(6), rng.below(6), pair % round_count)
    })

    var schedule = Schedule<Int>.resume(records, rng.below(round_count)) catch _ { continue }
    accepted += 1
    node = records[round_count - 1].0
    for _ in 0..returns {
      _ = schedule.substitute(node, 9)
      _ = schedule.substitute(9, node)
    }

    for leaver in 0..6 {
      for substitute in 0..7 {
        var changed = copy schedule
        expect_substitution(edit changed, leaver, substitute)
      }
    }
  }
}

// Two tight graphs share no node, so that a substitute from the other one is nearly always busy.
test "substitutions between tight graphs keep the rules as they're played" {
  set_time_limit(120s)
  graph = each(all_across(6, 6), round_robin(9), round_robin(10), repeated(round_robin(5), 4))
  seed = each(0..8)
  var schedule =
    Schedule<Int>.of(flipped_and_shuffled(graph + graph.map(((a, b)) => (a + 12, b + 12)), seed))
  var rng = random.new(seed)
  for _ in 0..12 {
    expect_substitution(edit schedule, rng.below(24), rng.below(25))
    if rng.chance(0.5) { take_step(edit schedule, :play) }
  }
}
