# Notes

## Open questions about the spec
- **What should resuming say to a negative round, or a negative number played?** None of the six
  reasons fits, and no schedule can give one. So both are a `Size`, like the numbers that are read
  out, and a program that reads its records from a file has to convert them with `Size.of`. The
  alternative is to take any Int, and add a seventh reason.

## Rules that must always hold
A round is open until I say that it has been played, and so are its pairs. The open load is the most
open pairs that any node is in. Being two-sided and the times that a pair is listed go by my whole
list, played pairs included.

1. Nobody has two meetings in the same round.
2. Every pair that I list is scheduled exactly once, and nothing else is. Each repeat of a pair is a
   meeting of its own.
3. If my pairs are two-sided, there are exactly as many open rounds as the open load.
4. Otherwise there are at most the open load plus the most times that I list one pair.
5. No open round has two pairs more than another, and no round is empty.
6. When I add a late pair, I'm told of every pair that moved, and of none that didn't.
7. A list or a late pair is only refused if a node is paired with itself. Any other gets its rounds,
   with no crash and no endless wait.
8. I'm told that my pairs are two-sided exactly when they are.
9. The same calls always give me the same schedule.
10. Once a round is played, it never gains or loses a pair.
11. Saying how many rounds have been played moves nothing. It's refused only if the number is below
    those already played, or above the number of rounds.
12. Any schedule that I read out resumes exactly as it was, and so do handmade records that keep
    these rules. Records that break one are refused, never repaired.
13. A refusal changes nothing.

## Other rules
- (a, b) and (b, a) count as repeats of one pair. Each is handed back the way round that it was
  given.
- A pair that's moved and then moved back during one addition isn't reported.
- Saying that a negative number of rounds has been played is refused, like any other that's too low.
