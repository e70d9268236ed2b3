// Resumes a million pairs of several shapes, and plays their rounds one at a time, with a few late
// pairs on the way. It fails if that takes too long, as it would if each round played took a search
// of all the nodes or rounds.
import rounds { Schedule }
import ../test_support/jobs { Broken, run_within }

type Records = List<(Int, Int, Size)>

const size = 1_000_000

// Each shape should take about a second.
const time_limit = 20s

const late_count = 10

fn run_event(graph: Str, records: Records) {
  started = Clock.monotonic()
  var schedule = Schedule<Int>.resume(records, 0)
  resumed = Clock.monotonic()
  for pair, (_, _, round) in records {
    if schedule.round_of(pair) != round { fail Broken { graph, rule: "nothing moved" } }
  }

  halfway = schedule.round_count() / 2
  play(graph, edit schedule, halfway)
  for (first, second, _) in records.first_items(late_count) { _ = schedule.add(first, second) }
  play(graph, edit schedule, schedule.round_count())
  finished = Clock.monotonic()

  for pair, (_, _, round) in records {
    if min(round, schedule.round_of(pair)) < halfway and schedule.round_of(pair) != round {
      fail Broken { graph, rule: "played rounds stay as they are" }
    }
  }

  Console.print(
    "{graph}: {schedule.round_count()} rounds, resumed in {(resumed - started).ms()} ms"
  )
  Console.print("  played with {late_count} late pairs in {(finished - resumed).ms()} ms")
}

fn play(graph: Str, edit schedule: Schedule<Int>, end: Size) {
  for played in schedule.played_count() + 1..=end {
    schedule.mark_played(played)
    if schedule.open_load() > schedule.round_count() - played {
      fail Broken { graph, rule: "an open round for each of a node's open pairs" }
    }
  }
}

fn run(graph: Str, record_of: fn(Size) -> (Int, Int, Size)) {
  records = List.filled_by(size, record_of)
  run_within(time_limit, graph, () => run_event(graph, records))
}

fn main() {
  width = size.isqrt()
  run("one server", i => (-1, i, i))
  run("two servers", i => (-1 - i % 2, i, i / 2))
  run("all across", i => (i / width, width + i % width, (i / width + i) % width))
  run("even ring", i => (i, (i + 1) % size, i % 2))
  run("triangle", i => (i % 3, (i + 1) % 3, i))
}
