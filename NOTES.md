# Notes

## Rules that must always hold
A round is open until I say that it has been played, and so are its pairs. The open load is the most
open pairs that any node is in. Being two-sided and the times that a pair is listed go by my whole
list, played pairs included. After a substitution, every rule goes by the list as it then stands.

1. Nobody has two meetings in the same round.
2. Every pair that I list is scheduled exactly once and keeps its number, and nothing else is
   scheduled. Each repeat of a pair is a meeting of its own.
3. If my pairs are two-sided, there are exactly as many open rounds as the open load. Otherwise
   there are at most the open load plus the most times that I list one pair.
4. I'm told that my pairs are two-sided exactly when they are.
5. No open round has two pairs more than another, and no round is empty.
6. When I add a late pair or make a substitution, I'm told of every pair that ends up in another
   round, and of no other.
7. Once a round is played, it never gains or loses a pair, and its pairs always say who really met.
   Saying how many rounds have been played moves nothing.
8. A substitute gets every open pair that the leaver had, first or second as the leaver was, and the
   leaver is left with none. I'm told their numbers, in order. No other pair's nodes change, and
   nothing moves if the rules hold with every pair where it was.
9. Any schedule that I read out resumes exactly as it was, and so do handmade records that keep
   these rules.
10. A refusal changes nothing. Any call that isn't refused is carried out, with no crash and no
    endless wait. These are the only refusals:
    - A list or a late pair, if a node is paired with itself.
    - A number of rounds played, if it's below those already played or above the number of rounds.
    - A substitution, if the two are the same node, or else if the leaver has no open pair, or if
      the two have an open pair with each other.
    - Records, if they break one of these rules. They're never repaired.
11. The same calls always give me the same schedule.
12. I can release a program whose nodes are optional, whichever calls it makes.

## Other rules
- (a, b) and (b, a) count as repeats of one pair. Each is handed back the way round that it was
  given.
- Resuming takes its rounds and its number played as `Size`, so it has no reason for a negative one.
- The shortcuts for large lists, which can cost more rounds or moves, are only taken when there are
  over 10,000 open pairs.
- When a substitution leaves too many open rounds, the last ones are removed, and no more of them
  than rule 3 calls for.
