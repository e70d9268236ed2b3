// Makes a substitution among a few nodes that keep meeting, and fails if it takes too long. Each
// should take a second or so, while a search of all the rounds for each pair takes minutes.
import random
import rounds { Schedule }
import ../test_support/checks { broken_rule }
import ../test_support/graphs { Pairs, repeated, shuffled }
import ../test_support/jobs { Broken, run_within }

const time_limit = 10s

// Lists each kind of pair `times` times in a row, and returns the schedule after the substitution.
fn run(graph: Str, kinds: Pairs, times: Size, leaver: Int, substitute: Int) -> Schedule<Int> {
  var pairs = repeated(kinds, times)
  before = Schedule<Int>.of(pairs)
  started = Clock.monotonic()
  (schedule, substitution) = run_within(time_limit, graph, () => {
    var after = copy before
    done = after.substitute(leaver, substitute)
    (after, done)
  })

  elapsed = Clock.monotonic() - started

  var changed = List<Size>()
  for pair in 0..pairs.size {
    (a, b) = pairs[pair]
    if a != leaver and b != leaver { continue }
    pairs[pair] = if a == leaver { (substitute, b) } else { (a, substitute) }
    changed.push(pair)
  }

  if substitution.pairs != changed { fail Broken { graph, rule: "reports what changed hands" } }

  // Two kinds of pair may have become one.
  extra_rounds = if schedule.is_two_sided() { 0 } else { 2 * times }
  if broken_rule(schedule, pairs, extra_rounds) is some(rule) { fail Broken { graph, rule } }
  Console.print("{graph}: {schedule.round_count()} rounds in {elapsed.ms()} ms")
  schedule
}

// A path from node 0 to node 1, which closes into an odd ring when 1 takes over. Some of its nodes
// also meet others, and so fill rounds that the ring will need.
fn path_with_branches(edit rng: random.Rng) -> Pairs {
  path: List<Int> = if rng.chance(0.7) { [0, 2, 3, 1] } else { [0, 2, 3, 4, 5, 1] }
  var kinds: Pairs = List.filled_by(path.size - 1, at => (path[at], path[at + 1]))
  for _ in 0..1 + rng.below(4) { kinds.push((path[rng.below(path.size)], 6 + rng.below(4))) }
  shuffled(kinds.map(((a, b)) => if rng.chance(0.5) { (a, b) } else { (b, a) }), rng.below(100))
}

fn main() {
  for seed in 0..200 {
    var rng = random.new(seed)
    kinds = path_with_branches(edit rng)
    _ = run("path with branches, seed {seed}", kinds, 150_000 / kinds.size, 0, 1)
  }

  six = run("six nodes", [(7, 4), (4, 1), (3, 0), (7, 0), (7, 2)], 50_000, 0, 1)
  if six.open_load() != 150_000 or six.round_count() > 153_000 {
    fail Broken { graph: "six nodes", rule: "within 2% of an open load of 150,000" }
  }
}
