# rounds

Turns a list of pairwise jobs, such as file transfers, interviews or matches, into few, evenly
filled rounds, in which nobody has two jobs at once. In graph terms, it colors edges.

Add it to a project with `stet add PATH/TO/THIS/FOLDER local/rounds`, and then:

```stet
import local/rounds { Schedule }

fn main() {
  var schedule = Schedule<Text>.of([("Ann", "Bo"), ("Cy", "Di"), ("Bo", "Eve"), ("Fay", "Gus")])

  addition = schedule.add("Ann", "Cy")  // A late pair.
  for move in addition.moves {
    Console.print("pair {move.pair} moves from round {move.from} to {move.to}")
  }

  for round, meetings in schedule.rounds() {
    for meeting in meetings { Console.print("{round}: {meeting.first} meets {meeting.second}") }
  }
}
```

demo/main.stet is a longer example. A node can be any key, such as a name or an id. Pairs are
numbered from 0 in the order that they're given, and so are rounds. A pair that's listed twice meets
twice. The same calls always give the same schedule, in the same version of this package. Giving
`of` a pair isn't the same as adding it later, so to get a schedule back, repeat the calls as they
were made.

| Call | What it does |
|-|-|
| `Schedule<Node>.of(pairs)` | Schedules all the pairs. It fails with `SelfPair` if one names the same node twice. |
| `add(first, second)` | Fits in a late pair, or fails in the same way. It returns the pair's number, its round and the earlier pairs that moved. |
| `rounds()` | Returns each round's meetings. |
| `round_of(pair)`, `meeting(pair)` | Return a pair's round and its nodes. They panic if there's no pair with that number. |
| `pair_count()`, `round_count()` | Count the pairs and the rounds. |
| `busiest_load()` | How many pairs the busiest node is in. No schedule can have fewer rounds. |
| `is_two_sided()` | Says whether the nodes fall into two groups that only meet each other. |

## How many rounds

| The pairs | Rounds |
|-|-|
| Two-sided, with or without repeats | Exactly `busiest_load()` |
| Any others without repeats | At most one more |
| Any others | At most `busiest_load()` plus the most times that one pair is listed |

Round sizes differ by at most one. All of this also holds after each late pair.

A pair goes in a round where both its nodes are free. If none turns up, two rounds are swapped along
an alternating path, which always works on a two-sided graph. If the path closes an odd cycle, the
Misra-Gries method takes over, and if that fails too, a round is added. So a graph that isn't
two-sided may take the extra round even when some schedule could do without it, and a late pair may
move more pairs than it strictly has to.

With many repeats, the third bound is loose, and the number of rounds depends on the order of the
list. Most lists that were tried came within 2% of the fewest possible, and the worst took about 10%
more. Adding the pairs one at a time can take more rounds than giving them to `of`.

## Speed

On one core, `of` took 0.2 to 6 seconds and under 350 MB for a million pairs, with or without
repeats, depending on their shape (slow/million.stet).

Two things can be much slower, as their time grows with the square of the size:

- **Adding most of the pairs late.** Each `add` looks at every round, and took up to 0.1 seconds
  among a million pairs. Adding 100,000 pairs of one node took about a minute, while `of` takes a
  fraction of a second for them.
- **Some lists that aren't two-sided and have thousands of repeats,** where odd rings of pairs leave
  almost no room to spare. The worst that was found took 35 seconds for 200,000 pairs.

## What's proved

Any list without a self-pair gets a schedule, and any late pair of two different nodes gets a round.
Each of `Schedule`'s calls ends, and none panics, unless `round_of` or `meeting` is given a number
that no pair has.

These hold after `of` and after every `add`, for any pairs:

- No node is in a round twice.
- The rounds hold each listed pair exactly once, and nothing else.
- `busiest_load()` is the most pairs that any node is in.
- `is_two_sided()` is true exactly when the nodes can be split in two with every pair across, and
  then there are exactly `busiest_load()` rounds.
- Otherwise the extra rounds are no more than the most times that one pair is listed, so there's at
  most one without repeats.
- No round is empty, or has two pairs more than another.
- `add` reports exactly the pairs whose round changed, each with its old round and its new one.
- If one of the smallest rounds has room for a late pair, it goes in the first such round, and
  nothing moves.
- A call fails only if a pair names one node twice. `SelfPair` has the number of the first such
  pair, and `add` then changes nothing.

### Where the proofs stop

- They're checked for Int and Text nodes, and they assume that Stet's standard library is right.
- They don't limit time or memory, and a program that runs out of memory still stops.
- `stet add` still counts calls of `panic`, unproved guards and loops that may not end, because it
  doesn't read the claims that rule those out. The guards stay in the built code. For the same
  reason, a program with its own `must not panic` or `must terminate` line is refused. To have the
  same proved for your own nodes, put `claim never panics` and `claim terminates` on your function
  that makes the calls, as slow/importer.sh does for five kinds of node.

### What's only tested

- That the same calls give the same schedule. The compiler checks that `of` and `add` use no clock,
  random numbers or other outside input. Tests compare repeated calls, the same calls with the nodes
  renamed, and two recorded schedules.
- How few pairs a late pair moves when no smallest round has room, which only has examples.
- That lists with repeats come near the fewest possible rounds, for drawn rings and round robins.
- That `of` takes no more than 10 seconds for 200,000 pairs, for drawn lists of busy servers,
  repeats and crowded groups (test/pace.stet). The times under Speed are measured by hand.
- The wording of `SelfPair`'s message.

The tests also work out the rules from the list of pairs alone, without the proofs' definitions, for
every graph on six nodes, for generated ones, and for large ones of awkward shapes. The scripts in
slow/ take minutes, so CI doesn't run them.
