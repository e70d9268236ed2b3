# rounds

This package turns a list of jobs that each take two parties, such as file transfers, interviews or
matches, into a few evenly filled rounds. Nobody has two jobs in the same round. It can also fit in
a late pair, keep the rounds that have been played as they are, and hand one party's remaining jobs
to a substitute. In graph terms, it colors edges, so the parties are called *nodes*.

## Scheduling a list and adding a late pair

Add the package to your project with `stet add PATH/TO/THIS/FOLDER local/rounds`. Then put this in
src/main.stet, and run it with `stet run`:

```stet
import local/rounds { Schedule }

fn print_rounds(schedule: Schedule<Text>) {
  for round, meetings in schedule.rounds() {
    names = meetings.map(meeting => "{meeting.first} meets {meeting.second}")
    Console.print("Round {round}: {names.join(", ")}")
  }
}

fn main() {
  var schedule = Schedule<Text>.of([("Ann", "Bo"), ("Cy", "Di"), ("Bo", "Eve"), ("Fay", "Gus")])
  print_rounds(schedule)

  addition = schedule.add("Ann", "Cy")
  Console.print("The late pair is number {addition.pair}, and goes in round {addition.round}.")
  for move in addition.moves {
    Console.print("Pair {move.pair} moves from round {move.from} to round {move.to}.")
  }

  print_rounds(schedule)
}
```

It prints:

```text
Round 0: Ann meets Bo, Fay meets Gus
Round 1: Cy meets Di, Bo meets Eve
The late pair is number 4, and goes in round 1.
Pair 1 moves from round 1 to round 0.
Round 0: Ann meets Bo, Cy meets Di, Fay meets Gus
Round 1: Bo meets Eve, Ann meets Cy
```

`Schedule.of` gives each pair a round, and `add` fits in one more. Ann and Cy weren't free in the
same round, so `add` moved Cy's other meeting, and reported that.

Pairs are numbered from 0 in the order that they're given, and rounds are numbered from 0 too. A
pair that's listed twice meets twice. A node can be any key, such as a name or an id, or an optional
one with `none` for a bye. `none` is one node like any other, so a round has at most one bye.

The same calls always give the same schedule, in the same version of this package. Giving `of` a
pair isn't the same as adding it later, so to get a schedule back, resume it (see below).

## The calls

| Call | What it does |
|-|-|
| `Schedule<Node>.of(pairs)` | Schedules all the pairs. It fails with `SelfPair` if one names the same node twice. |
| `add(first, second)` | Fits a late pair in an open round, or fails in the same way. It returns the pair's number, its round and the earlier pairs that moved. |
| `mark_played(count)` | Says that the first `count` rounds have been played. It fails with `BadPlayedCount` if more have been already, or there aren't that many. |
| `substitute(leaver, substitute)` | Gives the leaver's open pairs to the substitute. It returns their numbers and the pairs that moved, or fails with `BadSubstitution`. |
| `Schedule<Node>.resume(records, played)` | Makes a schedule from each pair's nodes and round, and the number of rounds played. It fails with `BadRecords` if they break a rule. |
| `rounds()` | Returns each round's meetings. |
| `round_of(pair)`, `meeting(pair)` | Return a pair's round and its nodes. They panic if there's no pair with that number. |
| `pair_count()`, `round_count()` | Count the pairs and the rounds, played or not. |
| `played_count()` | Says how many rounds have been played. |
| `busiest_load()` | Says how many pairs the busiest node is in. No schedule can have fewer rounds. |
| `open_load()` | Returns the most open pairs that any node is in, or 0. |
| `is_two_sided()` | Says whether the nodes fall into two groups that only meet each other, as candidates and interviewers do. |

## Once the event has begun

Call `mark_played` as rounds are played, and they'll never gain or lose a pair. The other rounds are
*open*, and so are their pairs. A late pair goes in an open round, and only open pairs move for it.
If every round has been played, it gets a new one.

To keep a schedule from one run of your program to the next, save its records and resume from them:

```stet
records = List.filled_by(schedule.pair_count(), pair => {
  meeting = schedule.meeting(pair)
  (meeting.first, meeting.second, schedule.round_of(pair))
})

played = schedule.played_count()

// In a later run:
var resumed = Schedule<Text>.resume(records, played)
```

Nothing moves, though later pairs may be fitted differently than if you had never stopped. Records
can be handmade too. Their last round is the highest that they name. Bad ones are never repaired,
and `BadRecords` is the first of these that applies, which also prints as a sentence:

| Reason | What's wrong |
|-|-|
| `:self_pair(pair)` | This is the first pair that names the same node twice. |
| `:clash(pair, earlier)` | This is the first pair that shares a round and a node with an earlier one, and the first of those. |
| `:empty_round(round)` | This is the first round before the last that has no pair. |
| `:too_many_played` | More rounds have been played than there are. |
| `:uneven` | One open round has at least two pairs more than another. |
| `:too_many_open_rounds` | There are more open rounds than the next table allows. |

## When someone leaves

```stet
substitution = schedule.substitute("Ann", "Zoe")
for pair in substitution.pairs { Console.print("Zoe takes over pair {pair}") }
for move in substitution.moves { Console.print("pair {move.pair} moves to round {move.to}") }
```

The substitute takes the leaver's place, first or second, in each of the leaver's open pairs. Played
pairs still say who really met. Every query then goes by the list as it now stands, and the leaver
may come back in a late pair or as a substitute. A substitute may have open pairs of its own.

Pairs keep their numbers, and nothing moves if the rules hold with every pair where it was.
Otherwise open pairs move, including some that didn't change hands, and rounds may be added or
removed at the end. That happens for two reasons:

- The substitute already has a pair in one of the leaver's open rounds.
- The list has become two-sided, or has fewer repeats, and so may have fewer rounds (see below).

`BadSubstitution` is the first of these that applies, and also prints as a sentence:

| Reason | What's wrong |
|-|-|
| `:same_node` | The leaver and the substitute are the same node. |
| `:no_open_pair` | The leaver has no open pair, or isn't in the list at all. |
| `:meets_leaver(pair)` | This is the first open pair of the two, in which the substitute would have to meet itself. |

## How many rounds

Until a round is played, they're all open, and `open_load()` is `busiest_load()`.

| All the pairs, played or not | Open rounds |
|-|-|
| Two-sided, with or without repeats | Exactly `open_load()` |
| Any others without repeats | At most `open_load()` plus one |
| Any others | At most `open_load()` plus the most times that one pair is listed |

The open rounds' sizes differ by at most one, and no round is empty. All of this also holds after
each late pair and substitution, and as rounds are played.

A pair goes in a round where both its nodes are free. If none turns up, two rounds are swapped along
an alternating path, which always works on a two-sided list. If the path closes an odd cycle, the
Misra-Gries method takes over, and if that fails too, a round is added.

## Limits

**A late pair or a substitution can move most pairs where moving one would do.** For example, if you
schedule (1, 3), (3, 6), (1, 5), (2, 6), (2, 4) and (1, 6), and then add (2, 5), five of the six
pairs move. It would have been enough to move (2, 4).

**A list that isn't two-sided may take the extra round even when some schedule could do without
it.** If a list has over 10,000 pairs, and its order makes the paths very long, the rest of it is
placed in a scattered order. That's much quicker, but likelier to take the extra round.

**With many repeats, the number of rounds depends on the order of the list,** and the third bound
above is loose. Most lists that were tried came within 2% of the fewest possible, and the worst took
about 16% more. Adding the pairs one at a time can take more rounds than giving them to `of`. So can
a substitution, by up to a third where it closed an odd ring of repeated pairs.

## Speed

These times were measured by hand, on one core.

| Job | Time | Script |
|-|-|-|
| `of`, for a million pairs of many shapes, in under 400 MB | 0.2 to 5 s | slow/million.stet |
| `of`, for a grid of a million pairs in a bad order | 1.5 to 3 s | test/lattices.stet |
| `of`, for a home and away league of 1,000 (12 s for 2,000) | 3 s | test/leagues.stet |
| Resuming a million pairs, or marking each of their rounds as played | under 1 s | test/event.stet |
| One substitution among a million pairs | up to 2 s | test/substitute.stet |
| One that closes a triangle, among six nodes and 250,000 pairs | 0.3 s | test/repeats.stet |
| Replacing all 200,001 nodes of a ring, one by one | 0.4 s | test/turnover.stet |

These are slower, and their time can grow with the square of the size:

- **Many late pairs or substitutions, when there are very many rounds.** Each call looks at every
  round, and an `add` took up to 0.1 seconds among a million pairs. Adding 100,000 pairs of one node
  took about a minute, and so did replacing its 100,000 partners one by one. `of` takes a fraction
  of a second for them.
- **Some lists that aren't two-sided and have thousands of repeats,** where odd rings of pairs leave
  almost no room to spare. Of 1,000 drawn lists of 240,000 pairs among a few nodes, about 7 took
  over 5 seconds. The worst `of` that was found took 15 to 25 seconds for 200,000 pairs. The worst
  substitution took 3 seconds among 240,000, and 20 among a million.
- **Substitutions that keep cutting long odd rings,** where there's an extra round, and every odd
  ring has both played and open pairs. Each then looks at all the pairs. For a ring with two ways
  round each link, 25,000 of them took 27 seconds among 100,000 pairs.

## What's proved

Any list without a self-pair gets a schedule, and any late pair of two different nodes gets a round.
Each of `Schedule`'s calls ends, and none panics, unless `round_of` or `meeting` is given a number
that no pair has.

These hold after `of` and `resume`, and after every `add`, `mark_played` and `substitute`, for any
pairs:

- No node is in a round twice.
- The rounds hold each listed pair exactly once, and nothing else.
- `busiest_load()` is the most pairs that any node is in, and `open_load()` the most open pairs.
- `is_two_sided()` is true exactly when the nodes fall into two groups that only meet each other,
  played pairs included. There are then exactly `open_load()` open rounds.
- Otherwise the number of open rounds is at most `open_load()` plus the most times that one pair is
  listed. Without repeats, that's at most one extra round.
- No round is empty, and no open round has two pairs more than another.
- A round that has been played stays played, and never gains or loses a pair. Its pairs keep their
  nodes.

And each call does what it says:

- `add` and `substitute` report exactly the pairs whose round changed, each with its old round and
  its new one.
- If one of the smallest open rounds has room for a late pair, it goes in the first such round, and
  nothing moves.
- `of` and `add` fail only if a pair names one node twice. `SelfPair` has the number of the first
  such pair, and `add` then changes nothing.
- `mark_played` moves nothing. It fails exactly when its number is below `played_count()` or above
  `round_count()`, and then changes nothing.
- `resume` gives exactly the pairs, rounds and number played that it was given. It fails exactly
  when one of the reasons for `BadRecords` applies, and gives the first. It never refuses what's
  read out of a schedule.
- `substitute` puts the substitute in the leaver's place in exactly the leaver's open pairs, and
  lists them in order. They stay open, the leaver has none left, and no other pair's nodes change.
- `substitute` moves nothing if leaving every pair in its round would break none of the rules above.
- `substitute` fails exactly when one of the reasons for `BadSubstitution` applies. It gives the
  first, and changes nothing.

### Where the proofs stop

- They're checked for Int, Text, `Int?` and `Text?` nodes (test/nodes.stet). Every kind of node runs
  the same code.
- They assume that Stet's standard library is right.
- They don't limit time or memory, and a program that runs out of memory still stops.
- `stet add` still counts calls of `panic`, unproved guards and loops that may not end, because it
  doesn't read the claims that rule those out. The guards stay in the built code. For the same
  reason, a program with its own `must not panic` or `must terminate` line is refused. To have the
  same proved for your own nodes, put `claim never panics` and `claim terminates` on your function
  that makes the calls, as slow/importer.sh does for seven kinds of node.

## What's only tested

**The same calls give the same schedule.** The compiler checks that `of`, `add` and `substitute` use
no clock, random numbers or other outside input. Tests repeat calls, make them again with the nodes
renamed, and compare small and large schedules with recorded ones.

**Schedules are usually better than the proved bounds.** Drawn rings and round robins with repeats
have to come within 2% of the fewest possible rounds. Drawn lists of up to 3,000 pairs may take no
more rounds and moves, in total, than was recorded. There are only examples of how few pairs move
when some have to, and of a substitution removing no more rounds than it must.

**Large jobs finish in good time.** The scripts in test/ try many awkward shapes, and fail if one
takes more processor time than this:

| Job | Limit | Scripts |
|-|-|-|
| `of`, for lists of up to about a million pairs | 10 s | pace, lattices, leagues |
| A substitution that closes an odd ring of repeats, among up to 250,000 pairs | 10 s | repeats |
| Replacing every node in turn, among up to 200,001 pairs | 10 s | turnover |
| Resuming a million pairs, and playing all their rounds | 20 s | event |
| One substitution among a million pairs | 40 s | substitute |

A test also checks that records with a huge round number are refused at once.

**The package works as it's described here.** Tests check the wording of each failure's message, and
that the first example prints what's shown. slow/importer.sh checks that a program which imports the
package can be released.

The proved rules are tested as well, without the proofs' definitions. The tests work them out from
the list of pairs alone, for every graph on six nodes, for generated graphs, and for large ones of
awkward shapes. They compare the answers of `resume` and `substitute` with a plain model's.

## Where things are

| Place | What's there |
|-|-|
| rounds.stet | It has the public types and calls. The rounds_*.stet files have their helpers, the definitions for their claims, and their lemmas. |
| coloring/ | These modules choose the rounds, and their own tests are beside them. Start with fitting.stet and attempts.stet. |
| demo/ | This is another example. |
| tests/ | These test the public calls, and `stet test` runs them. |
| test/ | These scripts run as whole programs, mostly to time large lists. `stet test --scripts` runs them too. |
| test_support/ | These are the graphs and helpers for tests/, test/ and slow/. |
| slow/ | These scripts take minutes, so CI doesn't run them. |

There's both a tests/ and a test/ because those are Stet's own names for the two jobs. It looks for
scripts only in test/.
