// Replaces the nodes one by one in schedules that have extra rounds, and fails if that takes too
// long. It should take a second or so, while looking at all the pairs for each node takes minutes.
import random
import rounds { Schedule }
import ../test_support/graphs { Pairs, ring, torus }
import ../test_support/jobs { Broken, run_within }
import ../test_support/readout { records_of }

const time_limit = 10s

fn replace_odd_ring() {
  size = 200_001
  var schedule = Schedule<Int>.of(ring(size))
  for node in 0..size {
    substitution = schedule.substitute(node, size + node)
    if substitution.pairs.size != 2 or not substitution.moves.is_empty() {
      fail Broken { graph: "odd ring", rule: "two pairs change hands, and nothing moves" }
    }
  }

  if schedule.rounds().map(round => round.size) != [66_667, 66_667, 66_667] {
    fail Broken { graph: "odd ring", rule: "three equal rounds" }
  }
}

// About 100,000 pairs. Their odd rings are long or short, few or many, and first or last.
fn shapes(edit rng: random.Rng) -> List<(Text, Pairs)> {
  size = 2 * (25_000 + rng.below(100))
  length = 3 + 2 * rng.below(3)
  small: Pairs = ring(length).map(((a, b)) => (-1 - a, -1 - b))
  many: Pairs = List.filled_by(2 * size, i => (i, i / length * length + (i + 1) % length))
  [
    ("long ring", ring(2 * size + 1)),
    ("long ring, twice", ring(size + 1) + ring(size + 1)),
    ("small ring first", small + ring(2 * size)),
    ("small ring last", ring(2 * size) + small),
    ("repeated small ring", ring(2 * size) + List.filled(8, small).join([])),
    ("many small rings", many),
    ("many repeated rings", List.filled(8, copy many[..size / 4]).join([])),
    ("torus", torus(size.isqrt() | 1)),
  ]
}

fn replace_all(pairs: Pairs, played: Size, leavers: [Int]) {
  var schedule = Schedule<Int>.of(pairs)
  schedule.mark_played(played)
  for leaver in leavers {
    _ = schedule.substitute(leaver, 1_000_000 + leaver) catch :no_open_pair { continue }
  }

  // Records only resume if they keep every rule.
  _ = Schedule<Int>.resume(records_of(schedule), played)
}

fn run<E: Copy>(graph: Str, replace_nodes: fn() fails E) {
  started = Clock.monotonic()
  run_within(time_limit, graph, () => replace_nodes())
  Console.print("{graph}: {(Clock.monotonic() - started).ms()} ms")
}

fn main() {
  var rng = random.new(1)
  for played in 0..3 {
    for (shape, pairs) in shapes(edit rng) {
      var leavers = Set.of(pairs.map(pair => pair.0)).keys()
      if rng.chance(0.5) { rng.shuffle(edit leavers) }
      run("{shape}, {played} played", () => replace_all(pairs, played, leavers))
    }
  }

  run("odd ring", () => replace_odd_ring())
}
