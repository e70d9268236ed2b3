# Notes

## Open questions about the spec
None.

## Rules that must always hold
A round is open until I say that it has been played, and so are its pairs. The open load is the most
open pairs that any node is in. Being two-sided and the times that a pair is listed go by my whole
list, played pairs included. After a substitution, every rule goes by the list as it then stands.

1. Nobody has two meetings in the same round.
2. Every pair that I list is scheduled exactly once, and nothing else is. Each repeat of a pair is a
   meeting of its own.
3. If my pairs are two-sided, there are exactly as many open rounds as the open load.
4. Otherwise there are at most the open load plus the most times that I list one pair.
5. No open round has two pairs more than another, and no round is empty.
6. When I add a late pair or make a substitution, I'm told of every pair that moved, and of none
   that didn't.
7. A list or a late pair is only refused if a node is paired with itself. Any other gets its rounds,
   with no crash and no endless wait.
8. I'm told that my pairs are two-sided exactly when they are.
9. The same calls always give me the same schedule.
10. Once a round is played, it never gains or loses a pair.
11. Saying how many rounds have been played moves nothing. It's refused only if the number is below
    those already played, or above the number of rounds.
12. Any schedule that I read out resumes exactly as it was, and so do handmade records that keep
    these rules. Records that break one are refused, never repaired.
13. A refusal changes nothing.
14. After a substitution, the leaver has no open pair, and the substitute has every one that the
    leaver had, first or second as the leaver was. I'm told their numbers, in order.
15. No other pair's nodes change, so played pairs always say who really met. Pairs keep their
    numbers, and nothing moves if the rules hold with every pair where it was.
16. A substitution is only refused if the two are the same node, or else if the leaver has no open
    pair, or if the two have an open pair with each other.
17. I can release a program whose nodes are optional, whichever calls it makes.

## Other rules
- (a, b) and (b, a) count as repeats of one pair. Each is handed back the way round that it was
  given.
- A pair that's moved and then moved back during one addition isn't reported.
- Saying that a negative number of rounds has been played is refused, like any other that's too low.
- Resuming takes its rounds and its number played as `Size`, so it has no reason for a negative one.
- A substitute may have open pairs of its own. Where it would have two in a round, one of them moves.
- When pairs have to move for a late pair or a substitution, they needn't be the fewest.
- Speed on large lists isn't bought with more rounds or moves on lists of everyday size, which is
  taken to be up to 10,000 open pairs.
- A substitution can leave too many open rounds, by making the list two-sided or its repeats fewer.
  The last rounds are then removed, no more of them than rules 3 and 4 call for.
