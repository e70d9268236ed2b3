// Replaces the nodes one by one in schedules that have extra rounds, and fails if that takes too
// long. It should take a second or so, while looking at all the pairs for each node takes minutes.
import rounds { Schedule }
import tasks
import ./large { Broken, ring }

// This is CPU time, so a busy machine doesn't use it up.
const time_limit = 10s

fn replace_odd_ring() {
  size = 200_001
  var schedule = Schedule<Int>.of(ring(size))
  for node in 0..size {
    substitution = schedule.substitute(node, size + node)
    if substitution.pairs.size != 2 or not substitution.moves.is_empty() {
      fail Broken { graph: "odd ring", rule: "two pairs change hands, and nothing moves" }
    }
  }

  if schedule.rounds().map(round => round.size) != [66_667, 66_667, 66_667] {
    fail Broken { graph: "odd ring", rule: "three equal rounds" }
  }
}

fn run<E: Copy>(graph: Str, replace_nodes: fn() fails E) {
  started = Clock.monotonic()
  limits = tasks.Limits { cpu: :total(time_limit) }
  tasks.isolated(limits: limits, () => replace_nodes()) catch tasks.StopReport(_) {
    fail Broken { graph, rule: "done within {time_limit}" }
  }

  Console.print("{graph}: {(Clock.monotonic() - started).ms()} ms")
}

fn main() { run("odd ring", () => replace_odd_ring()) }
