# Reviews

## 2027-01-07, at be162ba

I found no wrong schedule, and two bugs of speed. Times are for an optimized build with Int nodes.

### Bugs

1. **`of` takes minutes for some plain lists with no repeats, two-sided ones included.**

   ```stet
   // A line of 100,000 nodes. Each meets the one two along, and then each meets the next one.
   n = 100_000
   line = List.filled_by(n - 2, i => (i, i + 2)) + List.filled_by(n - 1, i => (i, i + 1))

   // A grid that's 10 wide, which is two-sided: all the links down, and then all those across.
   m = 500_000
   across = List.filled_by(m, i => (i, i + 1)).filter(pair => pair.0 % 10 != 9)
   grid = List.filled_by(m - 10, i => (i, i + 10)) + across
   ```

   | List | Pairs | `of` took | With its two parts swapped |
   |-|-|-|-|
   | `line` | 199,997 | 337 s | 0.13 s |
   | `line`, with n = 50,000 | 99,997 | 56 s | |
   | `line`, with n = 25,000 | 49,997 | 10 s | |
   | `grid` | 949,990 | 456 s | 0.57 s |
   | `grid`, with m = 100,000 | 189,990 | 9 s | |

   Each should take seconds at most. README.md gives 0.2 to 6 seconds for a million pairs, and says
   that the only slow lists are some that aren't two-sided and have thousands of repeats. The time
   grows at least with the square of the size. It's as bad with the line closed into a ring, and a
   grid 6 wide that wraps around both ways took 26 s for 200,000 pairs. Of open grids 2 to 20 wide,
   the slow ones were 10, 14 and 18 wide.

2. **A substitution among six nodes takes minutes, where `of` schedules the result in 0.06 s.**

   ```stet
   n = 50_000
   kinds = [(7, 4), (4, 1), (3, 0), (7, 0), (7, 2)]
   var schedule = Schedule<Int>.of(kinds.flat_map(pair => List.filled(n, pair)))
   _ = schedule.substitute(0, 1)
   ```

   The substitution took 290 s for these 250,000 pairs, 65 s with n = 25,000 and 14 s with n =
   12,000. It should take seconds at most, as `of` gets the same 150,000 rounds for the changed list
   in 0.06 s. README.md warns of such lists, but gives the worst substitution as 3 minutes among a
   million pairs, and this one takes longer among a quarter as many. It isn't a lone case: at least
   6 of 1,200 drawn lists of 60,000 pairs took over 9 s.

### Known gaps that could hurt a user, for the owner to decide

- **A substitution can move most pairs when moving one would do.** Resume BC 2, AF 1, EG 2, BD 1, AH
  2, EH 0, AB 0, with none played, and let G take over from C. Six of the seven pairs move, though
  the records also resume with just EG moved to round 1. The ticket says that pairs keep "their
  rounds where they can". NOTES.md has this as an open question.
- **A substitution can make an event a third longer than it has to be.** List each of (5, 0), (2,
  1), (4, 1), (5, 2), (3, 2) and (4, 3) 100 times in a row, and let 1 take over from 0. The 300
  rounds become 400, though `of` fits the changed list in 300. That's within rule 4, and README.md
  says so. None of 16,200 drawn lists did worse.

### What else I tried

- 12,000 drawn schedules, each with 12 substitutions, late pairs and played counts, against a
  separate model of the rules. Every query, reported move and decision to refuse was right.
- 38 regular shapes of about 200,000 pairs (ladders, rings, grids, a hypercube and hubs), each in
  six orders and followed by three substitutions. Only the shapes in bug 1 took over 1.5 s.
- An empty list, the lowest Int as the number played, and a round numbered 2^56.
- README.md's examples, released from a program that imports the package, and slow/importer.sh.
- Each rule that README.md calls proved, against its claims. They say what it says, but the project
  only proves `resume`, `mark_played`, `substitute` and `is_two_sided` for Int nodes. With calls for
  Text added to a copy of the demo, `stet prove --thorough` passed for those too.

## 2027-01-07, at ef7741b

This looks where the review above didn't, at the same code. I found no wrong schedule, but one kind
of node that stops a program's release, and two more bugs of speed.

### Bugs

1. **A program that calls `add` with optional nodes can't be released.** Here `none` is a bye.

   ```stet
   import local/rounds { Schedule }

   fn main() {
     var schedule = Schedule<Int?>.of([(1, 2), (2, none)])
     Console.print("{schedule.add(1, none).round}")
   }
   ```

   Make this the src/main.stet of `stet new . tool empty`, as slow/importer.sh does. It should
   release, as README.md says that "a node can be any key", and it has no claim or `must` line of
   its own. It builds, and rightly prints 2. But `stet release` fails, even with `--thorough`: "the
   proof obligation on rounds_proofs.stet:48 isn't proved", for `easy_round_is_the_boards<Int?>`.
   `Text?` fails too. With `substitute` in place of `add` it releases, and so it does with a record
   that has an optional field.

2. **`of` takes minutes when every node sends to every other, as in a home and away league.**

   ```stet
   n = 2_000
   all = List.filled_by(n * n, i => (i / n, i % n)).filter(pair => pair.0 != pair.1)
   ```

   | n | Pairs | `of` | `of` for one direction, then `resume` with that played twice |
   |-|-|-|-|
   | 1,000 | 999,000 | 24 s, 1,999 rounds | 0.6 s, 1,998 rounds |
   | 2,000 | 3,998,000 | 198 s, 3,999 rounds | 2.3 s, 3,998 rounds |

   It should take a few seconds. README.md gives 0.2 to 6 seconds for a million pairs, "with or
   without repeats", and only warns of thousands of repeats. Here each pair is listed twice.

3. **Replacing the nodes one by one takes minutes if the schedule has an extra round.**

   ```stet
   n = 200_001
   var schedule = Schedule<Int>.of(List.filled_by(n, i => (i, (i + 1) % n)))
   for node in 0..n { _ = schedule.substitute(node, n + node) }
   ```

   Each call gives two pairs to a new node, and nothing moves. The loop took 341 s, and 76 s with
   n = 100,001. It should take about as long as with n = 200,000, which is 0.2 s. README.md names
   two things whose time grows with the square of the size, and this isn't one of them. One call
   takes only 2 ms, so it hurts just those who replace many thousands of nodes.

### Known gaps that could hurt a user, for the owner to decide

- **With repeats, `of` can take 16% more rounds than are needed,** where README.md gives the worst
  as about 10%. List each of (0, 2), (3, 1), (4, 5), (4, 2), (1, 5), (3, 0), (4, 0), (2, 1) and
  (5, 3) 100 times in a row. `of` takes 347 rounds. But each three of those in turn fill a round,
  and such records resume with 300. Of 4,025 lists drawn from 3 to 5 full rounds and repeated 100
  times, 1,063 were over 2% too long, and 82 over 10%. The example is within rule 4.
- **A late pair can move nearly every other when moving one would do.** Schedule (1, 3), (3, 6),
  (1, 5), (2, 6), (2, 4) and (1, 6), and add (2, 5). Five of the six pairs move, though it's enough
  to move (2, 4) to round 1. Of 40,000 drawn late pairs among 5 to 12 nodes, 710 moved three or more
  where one would do. None moved anything where no move was needed for the same number of rounds.

### What else I tried

- Fifteen kinds of node in an importing program, through every call: u8, u64, i128, the lowest and
  highest Int, Char, odd Text, variants, lists, arrays, decimals and types with a `where`. All gave
  the same answers, and all but `Int?` released. The claims of slow/importer.sh also proved for
  eight more kinds. Every failure's message was right.
- 34 shapes of about a million pairs (drawn regular graphs, interviews, hubs and dense groups), each
  in four orders and followed by 20 late pairs and four tries at a substitution. With four running
  at once, the slowest apart from bug 2's shape were three or five groups that each meet all the
  others, at up to 14 s.
- 1,200 drawn lists of about 200,000 pairs with repeats. No two-sided one took over 1.5 s. The
  slowest took 40 s, and is of the kind that README.md warns of.
- Single round robins of 4 to 40 teams, for each even number. All got the fewest rounds.
- A million late pairs while rounds are played (1 s), ids that are multiples of 2^32 (no slower),
  and a million pairs in one round or in a million (under 230 MB).
