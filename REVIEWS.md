# Reviews

## 2027-01-07, at be162ba

I found no wrong schedule, and two bugs of speed. Times are for an optimized build with Int nodes.

### Bugs

1. **`of` takes minutes for some plain lists with no repeats, two-sided ones included.**

   ```stet
   // A line of 100,000 nodes. Each meets the one two along, and then each meets the next one.
   n = 100_000
   line = List.filled_by(n - 2, i => (i, i + 2)) + List.filled_by(n - 1, i => (i, i + 1))

   // A grid that's 10 wide, which is two-sided: all the links down, and then all those across.
   m = 500_000
   across = List.filled_by(m, i => (i, i + 1)).filter(pair => pair.0 % 10 != 9)
   grid = List.filled_by(m - 10, i => (i, i + 10)) + across
   ```

   | List | Pairs | `of` took | With its two parts swapped |
   |-|-|-|-|
   | `line` | 199,997 | 337 s | 0.13 s |
   | `line`, with n = 50,000 | 99,997 | 56 s | |
   | `line`, with n = 25,000 | 49,997 | 10 s | |
   | `grid` | 949,990 | 456 s | 0.57 s |
   | `grid`, with m = 100,000 | 189,990 | 9 s | |

   Each should take seconds at most. README.md gives 0.2 to 6 seconds for a million pairs, and says
   that the only slow lists are some that aren't two-sided and have thousands of repeats. The time
   grows at least with the square of the size. It's as bad with the line closed into a ring, and a
   grid 6 wide that wraps around both ways took 26 s for 200,000 pairs. Of open grids 2 to 20 wide,
   the slow ones were 10, 14 and 18 wide.

2. **A substitution among six nodes takes minutes, where `of` schedules the result in 0.06 s.**

   ```stet
   n = 50_000
   kinds = [(7, 4), (4, 1), (3, 0), (7, 0), (7, 2)]
   var schedule = Schedule<Int>.of(kinds.flat_map(pair => List.filled(n, pair)))
   _ = schedule.substitute(0, 1)
   ```

   The substitution took 290 s for these 250,000 pairs, 65 s with n = 25,000 and 14 s with n =
   12,000. It should take seconds at most, as `of` gets the same 150,000 rounds for the changed list
   in 0.06 s. README.md warns of such lists, but gives the worst substitution as 3 minutes among a
   million pairs, and this one takes longer among a quarter as many. It isn't a lone case: at least
   6 of 1,200 drawn lists of 60,000 pairs took over 9 s.

### Known gaps that could hurt a user, for the owner to decide

- **A substitution can move most pairs when moving one would do.** Resume BC 2, AF 1, EG 2, BD 1, AH
  2, EH 0, AB 0, with none played, and let G take over from C. Six of the seven pairs move, though
  the records also resume with just EG moved to round 1. The ticket says that pairs keep "their
  rounds where they can". NOTES.md has this as an open question.
- **A substitution can make an event a third longer than it has to be.** List each of (5, 0), (2,
  1), (4, 1), (5, 2), (3, 2) and (4, 3) 100 times in a row, and let 1 take over from 0. The 300
  rounds become 400, though `of` fits the changed list in 300. That's within rule 4, and README.md
  says so. None of 16,200 drawn lists did worse.

### What else I tried

- 12,000 drawn schedules, each with 12 substitutions, late pairs and played counts, against a
  separate model of the rules. Every query, reported move and decision to refuse was right.
- 38 regular shapes of about 200,000 pairs (ladders, rings, grids, a hypercube and hubs), each in
  six orders and followed by three substitutions. Only the shapes in bug 1 took over 1.5 s.
- An empty list, the lowest Int as the number played, and a round numbered 2^56.
- README.md's examples, released from a program that imports the package, and slow/importer.sh.
- Each rule that README.md calls proved, against its claims. They say what it says, but the project
  only proves `resume`, `mark_played`, `substitute` and `is_two_sided` for Int nodes. With calls for
  Text added to a copy of the demo, `stet prove --thorough` passed for those too.
