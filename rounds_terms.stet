// The definitions that the claims in rounds.stet are written in. None of it is compiled.
//
// Don't make a tuple of nodes inside an `every` or an `any`, as the prover can't follow that for
// optional nodes.

part of rounds

// All the pairs that have been given, in order, with the nodes that they have now.
pub spec fn Schedule.listed(self) -> [(Node, Node)] { named(@board.pairs, @nodes) }

// Each pair's round.
pub spec fn Schedule.assignment(self) -> [Size] { @board.settled }

// Whether these rounds hold each of the first `count` pairs once, in its own round and in order,
// and nothing else.
spec fn Schedule.are_rounds_up_to(self, rounds: [List<Meeting<Node>>], count: Int) -> Bool {
  (every round, meetings in rounds {
    every at, meeting in meetings {
      meeting.pair < count
        and (meeting.first, meeting.second) == @listed()[meeting.pair]
        and @assignment()[meeting.pair] == round
        and every earlier in 0..at { meetings[earlier].pair < meeting.pair }
    }
  })
    and every pair in 0..count {
      any meeting in rounds[@assignment()[pair]] { meeting.pair == pair }
    }
}

// Whether the pair with this number is open, and has this node.
pub spec fn Schedule.is_open_pair_of(self, node: Node, id: Int) -> Bool {
  @listed().get(id) is some(pair)
    and (pair.0 == node or pair.1 == node)
    and @assignment().get(id) is some(round)
    and round >= @board.played
}

// Whether this is the first reason to refuse a substitution, or none if there isn't any.
pub spec fn Schedule.is_refusal(
  self,
  reason: BadSubstitution?,
  leaver: Node,
  substitute: Node,
) -> Bool {
  if leaver == substitute {
    reason is some(:same_node)
  } else if not any id: Size { @is_open_pair_of(leaver, id) } {
    reason is some(:no_open_pair)
  } else if any id: Size {
    @is_open_pair_of(leaver, id) and @is_open_pair_of(substitute, id)
  } {
    reason is some(:meets_leaver(pair))
      and @is_open_pair_of(leaver, pair)
      and @is_open_pair_of(substitute, pair)
      and every id in 0..pair {
        not (@is_open_pair_of(leaver, id) and @is_open_pair_of(substitute, id))
      }
  } else {
    reason is none
  }
}

// Whether the substitute has taken the leaver's place in these pairs, and no other has changed.
pub spec fn are_handed_over<Node: Key + Copy + Owned>(
  before: [(Node, Node)],
  after: [(Node, Node)],
  ids: [Size],
  leaver: Node,
  substitute: Node,
) -> Bool {
  after.size == before.size and every id, pair in before {
    if not ids.has(id) {
      after[id] == pair
    } else if pair.0 == leaver {
      after[id] == (substitute, pair.1)
    } else {
      after[id] == (pair.0, substitute)
    }
  }
}

// How many pairs a node is in.
pub spec fn Schedule.load(self, node: Node) -> Int { load_in(@listed(), node) }

spec fn load_in<Node: Key + Copy + Owned>(pairs: [(Node, Node)], node: Node) -> Int {
  pairs.count(pair => pair.0 == node or pair.1 == node)
}

// How many pairs a node is in, from this round on.
pub spec fn load_from<Node: Key + Copy + Owned>(
  pairs: [(Node, Node)],
  rounds: [Size],
  start: Int,
  node: Node,
) -> Int {
  range_list(0, pairs.size).count(id => {
    pairs.get(id) is some(pair)
      and (pair.0 == node or pair.1 == node)
      and rounds.get(id) is some(round)
      and round >= start
  })
}

// How many times a pair is listed, either way round.
pub spec fn Schedule.times_listed(self, pair: (Node, Node)) -> Int { times_in(@listed(), pair) }

spec fn times_in<Node: Key + Copy + Owned>(pairs: [(Node, Node)], pair: (Node, Node)) -> Int {
  pairs.count(other => other == pair or other == (pair.1, pair.0))
}

// The first of the smallest open rounds in which neither of these nodes has a pair.
pub spec fn Schedule.easy_round(self, first: Node, second: Node) -> Int? {
  range_list(0, @board.rounds.size).find_where(round => @is_easy(round, first, second))
}

spec fn Schedule.is_easy(self, round: Int, first: Node, second: Node) -> Bool {
  round >= @board.played
    and (every other in @board.played..@board.rounds.size {
      @round_size(round) <= @round_size(other)
    })
    and @is_free(first, round)
    and @is_free(second, round)
}

spec fn Schedule.is_free(self, node: Node, round: Int) -> Bool {
  every id, pair in @listed() {
    if @assignment().get(id) == round { pair.0 != node and pair.1 != node }
  }
}

spec fn Schedule.round_size(self, round: Int) -> Int {
  @assignment().count(other => other == round)
}

// Whether each pair has exactly one node on the left.
pub spec fn is_split_by<Node: Key + Copy + Owned>(pairs: [(Node, Node)], left: [Node]) -> Bool {
  every pair in pairs { left.has(pair.0) != left.has(pair.1) }
}

// Whether no pair is listed twice, either way round.
spec fn are_different<Node: Key + Copy + Owned>(pairs: [(Node, Node)]) -> Bool {
  every later, (a, b) in pairs {
    every earlier in 0..later { pairs[earlier] != (a, b) and pairs[earlier] != (b, a) }
  }
}

spec fn are_apart<Node: Key + Copy + Owned>(a: (Node, Node), b: (Node, Node)) -> Bool {
  a.0 != b.0 and a.0 != b.1 and a.1 != b.0 and a.1 != b.1
}

spec fn named<Node: Key + Copy + Owned>(pairs: [Pair], nodes: Set<Node>) -> [(Node, Node)] {
  pairs.map(pair => (nodes.keys()[pair.first], nodes.keys()[pair.second]))
}

// The rest is what `resume` has to say to any records, in terms of the records alone. Those are
// given as the pairs, and then each pair's round.

// Whether the verdict is the first reason to refuse these records, or none if there isn't any.
pub spec fn is_verdict<Node: Key + Copy + Owned>(
  verdict: BadRecords?,
  pairs: [(Node, Node)],
  rounds: [Size],
  played: Size,
) -> Bool {
  if pairs.find_where(pair => pair.0 == pair.1) is some(first) {
    verdict is some(:self_pair(pair)) and pair == first
  } else if not are_clear_before(pairs, rounds, pairs.size) {
    verdict is some(:clash(pair, earlier))
      and earlier < pair
      and clash(pairs, rounds, pair, earlier)
      and are_clear_before(pairs, rounds, pair)
      and every other in 0..earlier { not clash(pairs, rounds, pair, other) }
  } else if not has_no_gap_before(rounds, rounds_named(rounds)) {
    verdict is some(:empty_round(round)) and is_first_gap(rounds, round)
  } else if played > rounds_named(rounds) {
    verdict is some(:too_many_played)
  } else if not are_open_rounds_even(rounds, played) {
    verdict is some(:uneven)
  } else if not are_open_rounds_few(pairs, rounds, played) {
    verdict is some(:too_many_open_rounds)
  } else {
    verdict is none
  }
}

// Whether the pairs with these numbers share a round and a node.
spec fn clash<Node: Key + Copy + Owned>(
  pairs: [(Node, Node)],
  rounds: [Size],
  a: Int,
  b: Int,
) -> Bool {
  pairs.get(a) is some(one)
    and pairs.get(b) is some(other)
    and rounds.get(a) == rounds.get(b)
    and not are_apart(one, other)
}

// Whether no two of the pairs before this one clash.
spec fn are_clear_before<Node: Key + Copy + Owned>(
  pairs: [(Node, Node)],
  rounds: [Size],
  end: Int,
) -> Bool {
  every pair in 0..end {
    every earlier in 0..pair { not clash(pairs, rounds, pair, earlier) }
  }
}

spec fn are_open_rounds_even(rounds: [Size], played: Size) -> Bool {
  every a in played..rounds_named(rounds) {
    every b in played..rounds_named(rounds) {
      rounds.count(round => round == a) <= rounds.count(round => round == b) + 1
    }
  }
}

// Whether some node has a pair for each open round, apart from the extra ones that are allowed.
spec fn are_open_rounds_few<Node: Key + Copy + Owned>(
  pairs: [(Node, Node)],
  rounds: [Size],
  played: Size,
) -> Bool {
  open = rounds_named(rounds) - played
  open == 0 or any node: Node {
    allows_extra(pairs, open - load_from(pairs, rounds, played, node))
  }
}

// A two-sided list may have no extra round, and any other as many as one pair has listings.
spec fn allows_extra<Node: Key + Copy + Owned>(pairs: [(Node, Node)], extra: Int) -> Bool {
  extra <= 0
    or (not (any left: List<Node> { is_split_by(pairs, left) })
      and any pair in pairs { extra <= times_in(pairs, pair) })
}
