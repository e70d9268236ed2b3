// The same calls always give the same schedule.
import rounds { Addition, Schedule, Substitution }
import ../test_support/graphs { all_across, flipped_and_shuffled, petersen, repeated, round_robin }
import ../test_support/readout { assignment }
import ./rules { SmallNode, without_self_pairs }

// What a caller is told of the late pairs, and then each pair's round.
data History { additions: List<Addition>, rounds: List<Size> }

// The last third of the pairs are late.
fn history<Node: Key + Copy + Owned>(pairs: [(Node, Node)]) -> History {
  early_count = pairs.size - pairs.size / 3
  var schedule = Schedule<Node>.of(pairs[..early_count])
  additions = pairs[early_count..].map(((first, second)) => schedule.add(first, second))
  History { additions, rounds: assignment(schedule) }
}

// Other names have other hashes and another order, so this would notice a choice made by either.
fn expect_repeatable(pairs: [(Int, Int)]) {
  first = history(pairs)
  expect history(pairs) == first
  expect history(pairs.map(((a, b)) => (-a, -b))) == first
  expect history(pairs.map(((a, b)) => ("node {a}", "node {b}"))) == first
}

test "the same calls give the same schedule and moves, whatever the nodes are called" (
  drawn: List<(SmallNode, SmallNode)>,
) {
  expect_repeatable(without_self_pairs(drawn))
}

test "tight graphs, which need chains, fans and extra rounds, get the same schedule each time" {
  pairs = each(all_across(7, 7), round_robin(9), petersen(), repeated(round_robin(5), 6))
  expect_repeatable(flipped_and_shuffled(pairs, each(0..8)))
}

// After a round is played, each node of the first copy of a graph gives way to one of the second.
fn substitutions<Node: Key + Copy + Owned>(
  pairs: [(Int, Int)],
  name: fn(Int) -> Node,
) -> List<Substitution?> {
  both = pairs + pairs.map(((a, b)) => (a + 20, b + 20))
  var schedule = Schedule<Node>.of(both.map(((a, b)) => (name(a), name(b))))
  schedule.mark_played(1)
  List.filled_by(5, node => schedule.substitute(name(node), name(20 + node / 2)) catch _ { none })
}

test "the same substitutions give the same moves, whatever the nodes are called" {
  pairs = flipped_and_shuffled(
    each(all_across(7, 7), petersen(), repeated(round_robin(5), 6)),
    each(0..4),
  )
  first = substitutions(pairs, node => node)
  expect first.any(done => done is some(substitution) and not substitution.moves.is_empty())
  expect substitutions(pairs, node => node) == first
  expect substitutions(pairs, node => -node) == first
  expect substitutions(pairs, node => "node {node}") == first
}

// The tests above compare calls in one process, and this compares one run with the next. A change
// to how rounds are chosen may fairly change these numbers.
test "a schedule is the same on every run" {
  expect history(round_robin(7)).rounds
    == [0, 1, 5, 3, 4, 6, 2, 3, 4, 6, 1, 4, 5, 0, 3, 6, 1, 2, 2, 0, 5]
  expect history(repeated(round_robin(5), 3)).rounds == [
    0, 1, 2, 3, 4, 5, 13, 14, 8, 12, 10, 11, 6, 7, 8, 9, 10, 11, 3, 4, 5, 12, 1, 2, 9, 14, 13, 6, 0,
    7,
  ]
}
