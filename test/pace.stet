// Schedules lists that have tens of thousands of rounds, and fails if one takes too long. Each
// should take a fraction of a second, while a search of all the rounds for each pair takes a
// minute.
import rounds { Schedule }
import tasks
import ./large { Broken, Pairs, broken_rule }

const size = 200_000

// This is CPU time, so a busy machine doesn't use it up.
const time_limit = 5s

fn run(graph: Str, pairs: Pairs, extra_rounds: Size) {
  started = Clock.monotonic()
  limits = tasks.Limits { cpu: :total(time_limit) }
  schedule = tasks.isolated(
    limits: limits,
    () => Schedule<Int>.of(pairs),
  ) catch tasks.StopReport(_) {
    fail Broken { graph, rule: "done within {time_limit}" }
  }

  elapsed = Clock.monotonic() - started

  if broken_rule(schedule, pairs, extra_rounds) is some(rule) { fail Broken { graph, rule } }
  Console.print("{graph}: {schedule.round_count()} rounds in {elapsed.ms()} ms")
}

// Each of two servers has a batch of clients, and then they take turns with the rest.
fn two_batches_then_turns() -> Pairs {
  List.filled_by(size, i => (if i < size / 2 { i / (size / 4) } else { i % 2 }, 2 + i))
}

fn main() { run("two batches, then turns", two_batches_then_turns(), 0) }
