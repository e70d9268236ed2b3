// Turns a list of pairwise jobs into few, evenly filled rounds, in which nobody has two jobs at
// once. In graph terms, the pairs are edges and the rounds are their colors.
//
// Pairs are numbered from 0 in the order that they were given, and rounds are numbered from 0 too.
// The first few rounds may have been played. The others are open, and so are their pairs.
//
// This file has the public types and calls. The words that their claims use are defined in
// rounds_terms.stet.
//
// The calls that choose rounds say `uses nothing`, so that no clock or random number can make the
// same calls give another schedule.
//
// Give every public call `claim never panics` and `claim terminates`. A `must not panic` line would
// say the same here, but would fail the release of each program that imports this
// (slow/importer.sh).

pub module

must be proved

part rounds_nodes, rounds_proofs, rounds_terms

import ./coloring/board as boards {
  Board, NodeId, Pair, are_moves, are_numbered, booking_is_right, busiest_load_is_right,
  free_rounds_add_up, has_replaced, is_ascending, keeps_played, later_loads_add_up, load_of,
  open_load_is_right, open_pairs_add_up, settled_size_is_right, splits,
}
import ./coloring/fitting
import ./coloring/grounds { Grounds, grounds_outlast_a_late_pair }
import ./coloring/handover
import ./coloring/repeats { has_listings, listings }
import ./coloring/restoring {
  has_no_clash_before, has_no_gap_before, has_records, is_boards_verdict, is_clash, is_first_gap,
  rounds_named,
}
import ./coloring/settling
import ./coloring/sides

// A round for each pair. A node can be any key, such as a name or an id.
pub type Schedule<Node: Key + Copy + Owned> {
  // A node's position here is its number on the board.
  nodes: Set<Node>,
  board: Board,
  // Why the list may have its extra rounds, if that has been worked out.
  grounds: Grounds = Grounds.new(),
}
  claim are_numbered(@board.pairs, @nodes.size)
  claim @board.is_settled() and @board.is_level() and @board.has_no_empty_round()
  claim @board.has_few_rounds()
  claim @grounds.hold_for(@board.pairs)
  // Once a round is played, it stays so, and never gains or loses a pair.
  claim every method {
    @board.played >= old @board.played
      and keeps_played((old self).assignment(), @assignment(), old @board.played)
  }
  // Its pairs always say who really met.
  claim every method {
    every id, round in (old self).assignment() {
      if round < old @board.played { @listed().get(id) == (old self).listed().get(id) }
    }
  }

// A pair, as it was given, and its number.
pub data Meeting<Node: Key + Copy + Owned> { pair: Size, first: Node, second: Node }

// A pair that has changed rounds. Its fields are `pair`, `from` and `to`.
pub type Move = boards.Move

// A late pair's number and round, and the earlier pairs that moved for it, in order of their
// numbers.
pub data Addition { pair: Size, round: Size, moves: List<Move> }

// The pairs that changed hands, and any pairs that moved, both in order of their numbers.
pub data Substitution { pairs: List<Size>, moves: List<Move> }

// The pair with this number names the same node twice.
pub data SelfPair { pair: Size }

SelfPair is Shown {
  fn text(self) -> Text { "pair {@pair} has the same node on both sides" }
}

// The number of rounds played can't be `asked`, as it has to be from `played` to `round_count`.
pub data BadPlayedCount { asked: Int, played: Size, round_count: Size }

BadPlayedCount is Shown {
  fn text(self) -> Text {
    "the number of rounds played has to be from {@played} to {@round_count}, and not {@asked}"
  }
}

// Why `substitute` refused. It's the first of these that applies:
// - `:same_node`: the leaver and the substitute are the same node.
// - `:no_open_pair`: the leaver has no open pair, or isn't in the list at all.
// - `:meets_leaver(pair)`: this is the first open pair of the two, in which the substitute would
//   have to meet itself.
pub type BadSubstitution = same_node | no_open_pair | meets_leaver(Size)

BadSubstitution is Shown {
  fn text(self) -> Text {
    match self {
      :same_node => "the leaver and the substitute are the same node"
      :no_open_pair => "the leaver has no open pair"
      :meets_leaver(pair) => "the substitute has yet to meet the leaver, in pair {pair}"
    }
  }
}

// Why `resume` refused some records. It's the first of these that applies:
// - `:self_pair(pair)`: this is the first pair that names the same node twice.
// - `:clash(pair, earlier)`: this is the first pair that shares a round and a node with an earlier
//   one, and the first of those.
// - `:empty_round(round)`: this is the first round before the last that has no pair.
// - `:too_many_played`: more rounds have been played than there are.
// - `:uneven`: one open round has at least two pairs more than another.
// - `:too_many_open_rounds`: there are more than the open load allows (see `round_count`).
pub type BadRecords = restoring.BadRecords

// Schedules all the pairs. A pair that's listed twice meets twice.
pub fn Schedule.of(pairs: [(Node, Node)]) -> Schedule<Node> fails SelfPair uses nothing {
  claim never panics
  claim terminates
  claim fails == pairs.any(pair => pair.0 == pair.1)
  claim if fails refused { pairs.find_where(pair => pair.0 == pair.1) == refused.pair }
  claim if succeeds { result.listed() == pairs and result.played_count() == 0 }

  var nodes = Set<Node>()
  var board = enter_all(edit nodes, pairs)
  fitting.fit_new_list(edit board)
  _ = settling.even_out_and_settle(edit board)
  Schedule { nodes, board }
}

// Makes a schedule from a caller's records, with nothing moved. They have each pair's two nodes and
// its round, in the order of the pairs' numbers. The last round is the highest that they name, and
// the first `played` have been played.
pub fn Schedule.resume(records: [(Node, Node, Size)], played: Size) -> Schedule<Node>
    fails BadRecords uses nothing {
  claim never panics
  claim terminates

  spec pairs = records.map(record => (record.0, record.1))
  spec rounds = records.map(record => record.2)
  claim if succeeds {
    result.listed() == pairs
      and result.assignment() == rounds
      and result.played_count() == played
      and result.round_count() == rounds_named(rounds)
  }

  // Records are refused exactly when they break a rule, and for the first that they break.
  claim if succeeds { is_verdict(none, pairs, rounds, played) }
  claim if fails reason { is_verdict(reason, pairs, rounds, played) }

  // What's read out of any schedule is accepted.
  claim every saved: Schedule<Node> {
    if saved.listed() == pairs and saved.assignment() == rounds and saved.played_count() == played {
      succeeds
    }
  } by {
    schedule_has_no_fault(saved)
  }

  var nodes = Set<Node>()
  var board = enter_all(edit nodes, records.map(record => (record.0, record.1))) catch refused {
    fail BadRecords.self_pair(refused.pair)
  }

  restoring.restore(edit board, records.map(record => record.2), played) catch reason {
    proof verdict_by_name(reason, board, nodes, rounds, played)
    fail reason
  }

  proof verdict_by_name(none, board, nodes, rounds, played)
  Schedule { nodes, board }
}

// Fits one more pair in an open round. Afterward the open rounds are as few and as even as `of`
// guarantees, and to keep them so, it may move other open pairs or add a round at the end.
pub fn Schedule.add(edit self, first: Node, second: Node) -> Addition fails SelfPair uses nothing {
  claim never panics
  claim terminates
  claim fails == (first == second)
  claim if fails { identical(self, old self) }
  claim if fails refused { refused.pair == @pair_count() }
  claim if succeeds {
    @listed() == (old self).listed() + [(first, second)]
      and result.pair == (old self).pair_count()
      and result.round == @round_of(result.pair)
  }

  claim if succeeds {
    are_moves(result.moves, (old self).assignment(), @assignment())
  }

  // The pair goes in an open round, and the others only move between open rounds.
  claim @played_count() == (old self).played_count()
  claim if succeeds {
    result.round >= @played_count()
      and every move in result.moves { min(move.from, move.to) >= @played_count() }
  }

  // If one of the smallest open rounds has room, the pair goes in the first such, and nothing
  // moves.
  claim if succeeds and (old self).easy_round(first, second) is some(round) {
    result.round == round and result.moves.is_empty()
  }

  proof open_pairs_add_up(@board)
  pair = enter(edit @nodes, edit @board, first, second)
  proof easy_round_is_the_boards(old self, @nodes, @board, first, second)
  moves = settling.settle_late(edit @board, pair)
  proof grounds_outlast_a_late_pair(@grounds, old @board.pairs, @board.pairs)

  // An importer's proof that `add` returns fails for some nodes if this calls `round_of`.
  Addition { pair, round: @board.settled[pair], moves }
}

// Puts the substitute in the leaver's place in each of the leaver's open pairs. Nothing moves if
// the rules hold with every pair where it is. Otherwise it moves open pairs, and may add or remove
// rounds at the end.
pub fn Schedule.substitute(edit self, leaver: Node, substitute: Node) -> Substitution
    fails BadSubstitution uses nothing {
  claim never panics
  claim terminates
  claim if succeeds { (old self).is_refusal(none, leaver, substitute) }
  claim if fails reason { (old self).is_refusal(reason, leaver, substitute) }
  claim if fails { identical(self, old self) }

  // The leaver's open pairs change hands, and no other pair's nodes change.
  claim if succeeds {
    is_ascending(result.pairs) and every id: Size {
      result.pairs.has(id) == (old self).is_open_pair_of(leaver, id)
    }
  }

  claim if succeeds {
    are_handed_over((old self).listed(), @listed(), result.pairs, leaver, substitute)
  }

  // The leaver is left with no open pair, and the substitute has them all.
  claim if succeeds {
    every id: Size {
      not @is_open_pair_of(leaver, id)
        and if (old self).is_open_pair_of(leaver, id) { @is_open_pair_of(substitute, id) }
    }
  } by {
    open_pairs_change_hands(old self, self, result.pairs, leaver, substitute)
  }

  claim @played_count() == (old self).played_count()
  claim if succeeds {
    are_moves(result.moves, (old self).assignment(), @assignment())
      and every move in result.moves { min(move.from, move.to) >= @played_count() }
  }

  // If the records would resume with just the names changed, nothing moves.
  claim if succeeds and is_verdict(none, @listed(), (old self).assignment(), @played_count()) {
    result.moves.is_empty()
  }

  pairs = @pairs_to_hand_over(leaver, substitute)
  leaver_id = number(edit @nodes, leaver)
  substitute_id = number(edit @nodes, substitute)

  // An importer's proof that this returns needs these two steps (slow/importer.sh).
  prove every id: Size {
    pairs.has(id) == @board.is_in_from(@board.played, leaver_id, id)
  }

  prove every id in pairs { not @board.pairs[id].has(substitute_id) }

  proof open_pairs_add_up(@board)
  handover.hand_over(edit @board, edit @grounds, pairs, leaver_id, substitute_id)
  proof hand_over_by_name(old self, @nodes, @board, pairs, leaver_id, substitute_id)
  Substitution { pairs, moves: handover.mend(edit @board, edit @grounds) }
}

// Says that the first `count` rounds have been played, so that they never change again. It fails if
// more have been played already, or there aren't that many.
pub fn Schedule.mark_played(edit self, count: Int) fails BadPlayedCount {
  claim never panics
  claim terminates
  claim fails == (count < (old self).played_count() or count > (old self).round_count())
  claim if fails { identical(self, old self) } else { @played_count() == count }
  claim if fails refused {
    refused.asked == count
      and refused.played == @played_count()
      and refused.round_count == @round_count()
  }

  // Nothing moves.
  claim @listed() == (old self).listed() and @assignment() == (old self).assignment()
  claim @round_count() == (old self).round_count()

  if count < @board.played or count > @board.rounds.size {
    fail BadPlayedCount { asked: count, played: @board.played, round_count: @board.rounds.size }
  }

  @board.play_up_to(count)
}

// How many rounds have been played.
pub fn Schedule.played_count(self) -> Size {
  claim never panics
  claim terminates

  @board.played
}

pub fn Schedule.pair_count(self) -> Size {
  claim never panics
  claim terminates
  claim result == @listed().size

  @board.pairs.size
}

// How many rounds there are, played or open.
pub fn Schedule.round_count(self) -> Size {
  claim never panics
  claim terminates
  claim result >= @busiest_load()

  // There are at least as many open rounds as the open load. Any others are extra.
  spec fewest = @played_count() + @open_load()
  claim result >= fewest

  // If the nodes can be split so that each pair has one on the left, there's no extra round.
  claim every left: Set<Node> {
    if @listed().all(pair => left.has(pair.0) != left.has(pair.1)) { result == fewest }
  } by {
    is_left = @nodes.keys().map(node => left.has(node))
    numbers_split_as_names_do(@board.pairs, @nodes, left.keys(), is_left)
  }

  // Without repeated pairs, there's at most one.
  claim if are_different(@listed()) { result <= fewest + 1 } by {
    prove every id, pair in @board.pairs { listings(@board.pairs, pair.first, pair.second) <= 1 }
  }

  // With them, the extra rounds are no more than the times that some pair is listed.
  claim result == fewest or any pair in @listed() { result <= fewest + @times_listed(pair) } by {
    listings_by_name(@board.pairs, @nodes)
  }

  @board.rounds.size
}

// How many pairs the busiest node is in. No schedule can have fewer rounds than this.
pub fn Schedule.busiest_load(self) -> Size {
  claim never panics
  claim terminates
  claim every node: Node { @load(node) <= result }
  claim result == 0 or any node: Node { @load(node) == result }

  proof busiest_load_is_right(@board)
  proof loads_by_name(@board.pairs, @nodes)
  @board.busiest_load()
}

// The most open pairs that any node is in, or 0. There can't be fewer open rounds than this.
pub fn Schedule.open_load(self) -> Size {
  claim never panics
  claim terminates
  claim every node: Node {
    load_from(@listed(), @assignment(), @played_count(), node) <= result
  }

  claim result == 0 or any node: Node {
    load_from(@listed(), @assignment(), @played_count(), node) == result
  }

  claim if @played_count() == 0 { result == @busiest_load() }

  proof open_load_by_name(@board, @nodes)
  @board.open_load()
}

// Whether the nodes fall into two groups that only meet each other, as candidates and interviewers
// do. If so, the number of open rounds is `open_load()`. It looks at every pair, played or not.
pub fn Schedule.is_two_sided(self) -> Bool {
  claim never panics
  claim terminates
  claim result == any left: List<Node> { is_split_by(@listed(), left) }
  claim if result { @round_count() == @played_count() + @open_load() }

  proof names_split_if_numbers_do(@board.pairs, @nodes)
  sides.is_two_sided(@board.pairs, @nodes.size)
}

// Returns the nodes of the pair with this number.
pub fn Schedule.meeting(self, pair: Size) -> Meeting<Node> {
  require pair < @pair_count()
  claim never panics
  claim terminates
  claim result.pair == pair and (result.first, result.second) == @listed()[pair]

  ids = @board.pairs[pair]
  Meeting { pair, first: @nodes.key_at(ids.first), second: @nodes.key_at(ids.second) }
}

// Returns the round of the pair with this number.
pub fn Schedule.round_of(self, pair: Size) -> Size {
  require pair < @pair_count()
  claim never panics
  claim terminates
  claim result == @assignment()[pair] and result < @round_count()

  // No other pair in this round has either of this pair's nodes.
  claim every other, nodes in @listed() {
    if other != pair and @assignment()[other] == result { are_apart(nodes, @listed()[pair]) }
  }

  @board.settled[pair]
}

// Returns each round's meetings, in the order that their pairs were given.
pub fn Schedule.rounds(self) -> List<List<Meeting<Node>>> {
  claim never panics
  claim terminates
  claim result.size == @round_count()
  claim @are_rounds_up_to(result, @pair_count())

  // Nobody has two meetings in the same round.
  claim every meetings in result {
    every j, b in meetings {
      every a in meetings[..j] {
        a.first != b.first and a.first != b.second and a.second != b.first and a.second != b.second
      }
    }
  }

  // No round is empty, and no open round has two meetings more than another.
  claim every meetings in result { meetings.size >= 1 }
  claim every a in @played_count()..result.size {
    every b in @played_count()..result.size { result[a].size <= result[b].size + 1 }
  }

  var rounds = List.filled(@round_count(), List<Meeting<Node>>())
  for pair in 0..@pair_count() {
    invariant rounds.size == @round_count() and @are_rounds_up_to(rounds, pair)

    invariant every round, meetings in rounds {
      meetings.size == @board.round_of[..pair].count_of(round)
    }

    rounds[@round_of(pair)].push(@meeting(pair))
  }

  prove every round, meetings in rounds { meetings.size == @board.rounds[round].size / 2 }

  rounds
}
