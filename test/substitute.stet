// Makes one substitution among a million pairs, in several shapes. It fails if that takes too long,
// as it would if each pair that loses its round took a search of all the others.
import rounds { Schedule }
import ../test_support/jobs { Broken, run_within }
import ../test_support/readout { assignment, moves_between }

type Records = List<(Int, Int, Size)>

const size = 1_000_000

// Each shape should take a few seconds.
const time_limit = 40s

const leaver = -1
const substitute = -2

fn run_substitution(graph: Str, records: Records, played: Size, round_count: Size) {
  var schedule = Schedule<Int>.resume(records, played)
  started = Clock.monotonic()
  substitution = schedule.substitute(leaver, substitute)
  elapsed = Clock.monotonic() - started

  var after = Records(), pairs = List<Size>()
  for pair, (a, b, from) in records {
    to = schedule.round_of(pair)
    changes_hands = a == leaver and from >= played
    if changes_hands { pairs.push(pair) }
    after.push((if changes_hands { substitute } else { a }, b, to))
  }

  moves = moves_between(records.map(record => record.2), assignment(schedule))
  if substitution.pairs != pairs or substitution.moves != moves {
    fail Broken { graph, rule: "reports what changed" }
  }

  if Schedule<Int>.resume(after, played).rounds() != schedule.rounds() {
    fail Broken { graph, rule: "resumes with the names changed" }
  }

  if schedule.round_count() != round_count { fail Broken { graph, rule: "{round_count} rounds" } }
  Console.print("{graph}: {pairs.size} change hands and {moves.size} move in {elapsed.ms()} ms")
}

// The leaver is always first in its pairs. `round_count` is how many rounds there should be after.
fn run(graph: Str, records: Records, played: Size, round_count: Size) {
  run_within(time_limit, graph, () => run_substitution(graph, records, played, round_count))
}

// Each of these pairs is listed `times` times, in as many rounds from its first.
fn in_blocks(times: Size, kinds: [(Int, Int, Size)]) -> Records {
  kinds.flat_map(((a, b, first)) => List.filled_by(times, i => (a, b, Size(first + i))))
}

fn main() {
  half = size / 2
  run("a new server", List.filled_by(size, i => (leaver, i, i)), half, size)

  two_servers: Records = List.filled_by(size, i => (leaver - i % 2, i, i / 2))
  run("two servers", two_servers, half / 2, half + half / 2)

  // The leaver's partner is busy whenever the substitute is free, so each pair takes a chain.
  n = size / 4
  run("chains", in_blocks(n, [(leaver, 0, 0), (substitute, 1, 0), (0, 2, n), (1, 3, n)]), 0, 2 * n)

  // The path closes into a triangle, which needs a round for each pair.
  path = in_blocks(n, [(leaver, 0, 0), (substitute, 1, 0), (0, 1, n), (2, 3, n)])
  run("triangle", path, 0, 3 * n)

  // The leaver's one open pair closes a triangle, without which a ring may have only two rounds.
  triangle: Records = [(leaver, -3, 0), (-3, -4, 1), (leaver, -4, 2)]
  ring: Records = List.filled_by(size - 4, i => (i, (i + 1) % (size - 4), 2 + i % 3))
  run("an extra round goes", triangle + ring, 2, 4)

  // The same with repeats, which had allowed an extra round for each of the last pairs.
  repeats = in_blocks(n, [(leaver, -3, 0), (-3, -4, n), (leaver, -4, 2 * n), (0, 1, 3 * n)])
  run("many extra rounds go", repeats, 2 * n, 3 * n)
}
