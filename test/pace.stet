// Schedules lists that have tens of thousands of rounds, and fails if one takes too long. Each
// should take a second or less, while a search of all the rounds for each pair takes a minute.
import random
import ../test_support/checks { schedule_in_time }
import ../test_support/graphs { Pairs, ring, round_robin, shuffled, two_triangles }

const size = 200_000

// Each of two servers has a batch of clients, and then they take turns with the rest.
fn two_batches_then_turns() -> Pairs {
  List.filled_by(size, i => (if i < size / 2 { i / (size / 4) } else { i % 2 }, 2 + i))
}

// Merges the streams in batches. In each, some of them take turns for a while.
fn in_batches(edit rng: random.Rng, take streams: List<Pairs>) -> Pairs {
  var pairs = Pairs()
  while not streams.is_empty() {
    rng.shuffle(edit streams)
    active = 1 + rng.below(min(streams.size, 3))
    for _ in 0..1 + rng.below(size / 4) {
      for edit stream in streams[..active] {
        if stream.pop() is some(pair) { pairs.push(pair) }
      }
    }

    streams.retain(stream => not stream.is_empty())
  }

  pairs
}

// A stream for each of a few servers, whose clients may or may not be shared. No pair repeats.
fn servers(edit rng: random.Rng) -> List<Pairs> {
  count = 2 + rng.below(4)
  load = size / count
  stride = rng.below(2) * load
  List.filled_by(count, server => List.filled_by(load, i => (server, count + server * stride + i)))
}

// A stream for each of a few pairs between two sides, which it keeps repeating.
fn repeats_across(edit rng: random.Rng) -> List<Pairs> {
  count = 4 + rng.below(8)
  List.filled_by(count, _ => List.filled(size / count, (rng.below(4), 4 + rng.below(4))))
}

// A few odd groups that keep meeting among themselves, and so need extra rounds. A server that's
// busier than any of their members has a pair with each.
fn crowded_groups(edit rng: random.Rng) -> Pairs {
  count = 1 + rng.below(3)
  var pairs = Pairs(), busiest = 0
  for group in 0..count {
    members = 3 + 2 * rng.below(3)
    kinds = if rng.chance(0.5) { ring(members) } else { round_robin(members) }
    times = size / count / kinds.size / 2 - rng.below(100)
    for (a, b) in kinds { pairs.grow_by(times, (10 * group + a, 10 * group + b)) }
    for member in 0..members { pairs.push((10 * group + member, -1)) }
    busiest = max(busiest, 2 * kinds.size * times / members)
  }

  pairs + List.filled_by(busiest, i => (-1, 100 + i))
}

// A stream for each pair of a few nodes, which it keeps repeating. Some are longer than others.
fn repeats_among_few(edit rng: random.Rng) -> List<Pairs> {
  kinds = round_robin(4 + rng.below(9))
  mean = size / kinds.size
  spread = 1 + rng.below(mean)
  kinds.map(pair => List.filled(mean - spread / 2 + rng.below(spread), pair))
}

fn main() {
  schedule_in_time("two batches, then turns", two_batches_then_turns(), 0)
  schedule_in_time("two triangles", shuffled(two_triangles(size / 6), 3), size / 6)
  schedule_in_time("21 nodes, with the repeats together", round_robin(21, size / 210), size / 210)
  for seed in 0..10 {
    var rng = random.new(seed)
    schedule_in_time("servers, seed {seed}", in_batches(edit rng, servers(edit rng)), 0)
    schedule_in_time(
      "repeats across, seed {seed}",
      in_batches(edit rng, repeats_across(edit rng)),
      0,
    )

    // The first two servers meet a client that they share, and each other.
    triangle: Pairs = [(0, -1), (1, -1), (0, 1)]
    schedule_in_time(
      "servers that meet, seed {seed}",
      in_batches(edit rng, servers(edit rng) + [triangle]),
      1,
    )
    schedule_in_time(
      "crowded groups, seed {seed}",
      shuffled(crowded_groups(edit rng), seed),
      size / 6,
    )
    schedule_in_time(
      "repeats among few, seed {seed}",
      in_batches(edit rng, repeats_among_few(edit rng)),
      size / 4,
    )
  }
}
