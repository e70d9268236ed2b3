// Schedules large graphs of awkward shapes, adds late pairs, checks the rules and prints the times.
import random
import rounds { Schedule }
import ./checks { broken_rule }
import ./graphs { Pairs, all_across, ring, round_robin, shuffled, torus, two_triangles }
import ./jobs { Broken }

// Each node on the left has `load` pairs, and so does each on the right. Some pairs repeat.
fn regular_two_sided(side_size: Size, load: Size) -> Pairs {
  var rng = random.new(1), pairs = Pairs(), right = List.filled_by(side_size, i => side_size + i)
  for _ in 0..load {
    rng.shuffle(edit right)
    for left in 0..side_size { pairs.push((left, right[left])) }
  }

  pairs
}

// A ring, and a hub that meets all of it.
fn wheel(size: Size) -> Pairs { ring(size) + List.filled_by(size, i => (i, size)) }

const late_count = 100

// The graph's last pairs are the late ones, as they're the hardest to fit.
fn run(graph: Str, pairs: Pairs, extra_rounds: Size) {
  started = Clock.monotonic()
  var schedule = Schedule<Int>.of(pairs[..pairs.size - late_count])
  scheduled = Clock.monotonic()
  var move_count = 0
  for (a, b) in pairs.last_items(late_count) { move_count += schedule.add(a, b).moves.size }
  finished = Clock.monotonic()

  if broken_rule(schedule, pairs, extra_rounds) is some(rule) { fail Broken { graph, rule } }
  Console.print("{graph}: {pairs.size} pairs, busiest {schedule.busiest_load()}")
  Console.print("  {schedule.round_count()} rounds in {(scheduled - started).ms()} ms")
  Console.print("  {late_count} late pairs, {move_count} moves, {(finished - scheduled).ms()} ms")
}

// Runs each shape with about this many pairs.
pub fn run_all(size: Size) {
  width = size.isqrt()
  players = (2 * size).isqrt()
  run("sparse and two-sided", shuffled(regular_two_sided(size / 3, 3)), 0)
  run("all across", all_across(width, width), 0)
  run("all across, shuffled", shuffled(all_across(width, width)), 0)
  run("five hubs, shuffled", shuffled(all_across(5, size / 5)), 0)
  run("round robin", round_robin(players + 1), 1)
  run("round robin, shuffled", shuffled(round_robin(players)), 1)
  run("torus", torus((size / 2).isqrt() | 1), 1)
  run("odd ring, shuffled", shuffled(ring(size | 1)), 1)
  run("wheel", wheel(size / 2), 1)
  run("wheel, shuffled", shuffled(wheel(size / 2)), 1)
}

// Runs each shape in which pairs are listed up to this many times. There are then nearly as many
// rounds as pairs, so a search of all the rounds is a long one.
pub fn run_repeats(repeats: Size) {
  run("five nodes with many repeats", round_robin(5, repeats), repeats)
  run("five nodes with many repeats, shuffled", shuffled(round_robin(5, repeats)), repeats)
  fewer = repeats / 20
  run("21 nodes with fewer repeats", round_robin(21, fewer), fewer)
  run("21 nodes with fewer repeats, shuffled", shuffled(round_robin(21, fewer)), fewer)
  run("two triangles", two_triangles(repeats), repeats)
  for seed in 1..=3 {
    run("two triangles, shuffle {seed}", shuffled(two_triangles(repeats), seed), repeats)
  }
}
