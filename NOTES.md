# Notes

## Open questions about the spec
- **May a pair be listed twice?** The spec sets a bound for graphs "without repeated pairs", so
  repeats are taken to be allowed. Each listing is a meeting of its own, and none is merged or
  refused.
- **How many rounds may a graph take that has repeats and isn't two-sided?** The spec doesn't say,
  and one extra round isn't always enough. It gets Vizing's bound: the busiest node's count, plus
  the most times that one pair is listed. In practice it's mostly within 2% of the fewest possible,
  but can be about 10% over. Getting closer would take a much larger algorithm than Misra-Gries,
  which might also help the lists of this kind that are slow (README.md, Speed).
- **Are the rounds evened out again after a late pair?** Taken as yes, so that every rule holds at
  all times. The price is that a late pair that opens a new round moves enough pairs to fill it.
- **Should a late pair move as few others as it can?** The spec only asks that moves are reported,
  so the first chain that works is used. On one two-sided list of 1,190 pairs that moved 200, where
  another chain would have moved 8. Comparing more chains would move fewer, and make `add` slower.
- **Will callers build a large schedule by `add` alone?** Taken as no, since the spec speaks of "a
  late pair". Each `add` looks at every round, so 100,000 for one node take about a minute. An index
  of the rounds by size would be needed to avoid that.
- **Does a schedule have to outlive the program?** Taken as no. It can't be saved or given its
  rounds, and `of` on the longer list may reshuffle the rounds without reporting any moves. A caller
  has to repeat the same calls, with the same version. The alternative is a call that takes each
  pair's round and checks it.

## Rules that must always hold
1. Nobody has two meetings in the same round.
2. Every pair that I list is scheduled exactly once, and nothing else is.
3. If my pairs are two-sided, they take exactly as many rounds as the busiest node has pairs.
4. Any other list without repeated pairs takes at most one round more than that. With repeats, the
   extra rounds are at most the most times that I list one pair.
5. No round has two pairs more than another, and none is empty.
6. When I add a late pair, I'm told of every pair that moved, and of none that didn't.
7. Only a node that's paired with itself is refused, and a refusal changes nothing. Any other list
   gets a schedule, with no crash and no endless wait.
8. I'm told that my pairs are two-sided exactly when they are.
9. The same calls always give me the same schedule.

## Other rules
- (a, b) and (b, a) count as repeats of one pair. Each is handed back the way round that it was
  given.
- A pair that's moved and then moved back during one addition isn't reported.
