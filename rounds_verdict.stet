// What `resume` has to say to any records, in terms of the records alone. None of it is compiled.
//
// Each function here takes the pairs, and then each pair's round.

part of rounds

// Whether the verdict is the first reason to refuse these records, or none if there isn't any.
pub spec fn is_verdict<Node: Key + Copy + Owned>(
  verdict: BadRecords?,
  pairs: [(Node, Node)],
  rounds: [Size],
  played: Size,
) -> Bool {
  if pairs.find_where(pair => pair.0 == pair.1) is some(first) {
    verdict is some(:self_pair(pair)) and pair == first
  } else if not are_clear_before(pairs, rounds, pairs.size) {
    verdict is some(:clash(pair, earlier))
      and earlier < pair
      and clash(pairs, rounds, pair, earlier)
      and are_clear_before(pairs, rounds, pair)
      and every other in 0..earlier { not clash(pairs, rounds, pair, other) }
  } else if not has_no_gap_before(rounds, rounds_named(rounds)) {
    verdict is some(:empty_round(round)) and is_first_gap(rounds, round)
  } else if played > rounds_named(rounds) {
    verdict is some(:too_many_played)
  } else if not are_open_rounds_even(rounds, played) {
    verdict is some(:uneven)
  } else if not are_open_rounds_few(pairs, rounds, played) {
    verdict is some(:too_many_open_rounds)
  } else {
    verdict is none
  }
}

// Whether the pairs with these numbers share a round and a node.
spec fn clash<Node: Key + Copy + Owned>(
  pairs: [(Node, Node)],
  rounds: [Size],
  a: Int,
  b: Int,
) -> Bool {
  pairs.get(a) is some(one)
    and pairs.get(b) is some(other)
    and rounds.get(a) == rounds.get(b)
    and not are_apart(one, other)
}

// Whether no two of the pairs before this one clash.
spec fn are_clear_before<Node: Key + Copy + Owned>(
  pairs: [(Node, Node)],
  rounds: [Size],
  end: Int,
) -> Bool {
  every pair in 0..end {
    every earlier in 0..pair { not clash(pairs, rounds, pair, earlier) }
  }
}

spec fn are_open_rounds_even(rounds: [Size], played: Size) -> Bool {
  every a in played..rounds_named(rounds) {
    every b in played..rounds_named(rounds) {
      rounds.count(round => round == a) <= rounds.count(round => round == b) + 1
    }
  }
}

// Whether some node has a pair for each open round, apart from the extra ones that are allowed.
spec fn are_open_rounds_few<Node: Key + Copy + Owned>(
  pairs: [(Node, Node)],
  rounds: [Size],
  played: Size,
) -> Bool {
  open = rounds_named(rounds) - played
  open == 0 or any node: Node {
    allows_extra(pairs, open - load_from(pairs, rounds, played, node))
  }
}

// A two-sided list may have no extra round, and any other as many as one pair has listings.
spec fn allows_extra<Node: Key + Copy + Owned>(pairs: [(Node, Node)], extra: Int) -> Bool {
  extra <= 0
    or (not (any left: List<Node> { is_split_by(pairs, left) })
      and any pair in pairs { extra <= times_in(pairs, pair) })
}
