// Turns a list of pairwise jobs into few, evenly filled rounds, in which nobody has two jobs at
// once. In graph terms, the pairs are edges and the rounds are their colors.
//
// Pairs are numbered from 0 in the order that they were given, and rounds are numbered from 0 too.
// The first few rounds may have been played. The others are open, and so are their pairs.
//
// The calls that choose rounds say `uses nothing`, so that no clock or random number can make the
// same calls give another schedule.
//
// Give every public call `claim never panics` and `claim terminates`. A `must not panic` line would
// say the same here, but would fail the release of each program that imports this
// (slow/importer.sh).

pub module

must be proved

part rounds_proofs, rounds_verdict

import ./coloring/board as boards {
  Board, NodeId, Pair, are_moves, are_numbered, booking_is_right, busiest_load_is_right,
  free_rounds_add_up, has_replaced, is_ascending, keeps_played, later_loads_add_up, load_of,
  open_load_is_right, open_pairs_add_up, settled_size_is_right, splits,
}
import ./coloring/fitting
import ./coloring/grounds { Grounds, grounds_outlast_a_late_pair }
import ./coloring/handover
import ./coloring/repeats { has_listings, listings }
import ./coloring/restoring {
  has_no_clash_before, has_no_gap_before, has_records, is_boards_verdict, is_clash, is_first_gap,
  rounds_named,
}
import ./coloring/settling
import ./coloring/sides

// A round for each pair. A node can be any key, such as a name or an id.
pub type Schedule<Node: Key + Copy + Owned> {
  // A node's position here is its number on the board.
  nodes: Set<Node>,
  board: Board,
  // Why the list may have its extra rounds, if that has been worked out.
  grounds: Grounds = Grounds.new(),
}
  claim are_numbered(@board.pairs, @nodes.size)
  claim @board.is_settled() and @board.is_level() and @board.has_no_empty_round()
  claim @board.has_few_rounds()
  claim @grounds.hold_for(@board.pairs)
  // Once a round is played, it stays so, and never gains or loses a pair.
  claim every method {
    @board.played >= old @board.played
      and keeps_played((old self).assignment(), @assignment(), old @board.played)
  }
  // Its pairs always say who really met.
  claim every method {
    every id, round in (old self).assignment() {
      if round < old @board.played { @listed().get(id) == (old self).listed().get(id) }
    }
  }

// A pair, as it was given, and its number.
pub data Meeting<Node: Key + Copy + Owned> { pair: Size, first: Node, second: Node }

// A pair that has changed rounds. Its fields are `pair`, `from` and `to`.
pub type Move = boards.Move

// A late pair's number and round, and the earlier pairs that moved for it, in order of their
// numbers.
pub data Addition { pair: Size, round: Size, moves: List<Move> }

// The pairs that changed hands, and any pairs that moved, both in order of their numbers.
pub data Substitution { pairs: List<Size>, moves: List<Move> }

// The pair with this number names the same node twice.
pub data SelfPair { pair: Size }

SelfPair is Shown {
  fn text(self) -> Text { "pair {@pair} has the same node on both sides" }
}

// The number of rounds played can't be `asked`, as it has to be from `played` to `round_count`.
pub data BadPlayedCount { asked: Int, played: Size, round_count: Size }

BadPlayedCount is Shown {
  fn text(self) -> Text {
    "the number of rounds played has to be from {@played} to {@round_count}, and not {@asked}"
  }
}

// Why `substitute` refused. It's the first of these that applies:
// - `:same_node`: the leaver and the substitute are the same node.
// - `:no_open_pair`: the leaver has no open pair, or isn't in the list at all.
// - `:meets_leaver(pair)`: this is the first open pair of the two, in which the substitute would
//   have to meet itself.
pub type BadSubstitution = same_node | no_open_pair | meets_leaver(Size)

BadSubstitution is Shown {
  fn text(self) -> Text {
    match self {
      :same_node => "the leaver and the substitute are the same node"
      :no_open_pair => "the leaver has no open pair"
      :meets_leaver(pair) => "the substitute has yet to meet the leaver, in pair {pair}"
    }
  }
}

// Why `resume` refused some records. It's the first of these that applies:
// - `:self_pair(pair)`: this is the first pair that names the same node twice.
// - `:clash(pair, earlier)`: this is the first pair that shares a round and a node with an earlier
//   one, and the first of those.
// - `:empty_round(round)`: this is the first round before the last that has no pair.
// - `:too_many_played`: more rounds have been played than there are.
// - `:uneven`: one open round has at least two pairs more than another.
// - `:too_many_open_rounds`: there are more than the open load allows (see `round_count`).
pub type BadRecords = restoring.BadRecords

// Schedules all the pairs. A pair that's listed twice meets twice.
pub fn Schedule.of(pairs: [(Node, Node)]) -> Schedule<Node> fails SelfPair uses nothing {
  claim never panics
  claim terminates
  claim fails == pairs.any(pair => pair.0 == pair.1)
  claim if fails refused { pairs.find_where(pair => pair.0 == pair.1) == refused.pair }
  claim if succeeds { result.listed() == pairs and result.played_count() == 0 }

  var nodes = Set<Node>()
  var board = enter_all(edit nodes, pairs)
  fitting.fit_new_list(edit board)
  _ = settling.even_out_and_settle(edit board)
  Schedule { nodes, board }
}

// Makes a schedule from a caller's records, with nothing moved. They have each pair's two nodes and
// its round, in the order of the pairs' numbers. The last round is the highest that they name, and
// the first `played` have been played.
pub fn Schedule.resume(records: [(Node, Node, Size)], played: Size) -> Schedule<Node>
    fails BadRecords uses nothing {
  claim never panics
  claim terminates

  spec pairs = records.map(record => (record.0, record.1))
  spec rounds = records.map(record => record.2)
  claim if succeeds {
    result.listed() == pairs
      and result.assignment() == rounds
      and result.played_count() == played
      and result.round_count() == rounds_named(rounds)
  }

  // Records are refused exactly when they break a rule, and for the first that they break.
  claim if succeeds { is_verdict(none, pairs, rounds, played) }
  claim if fails reason { is_verdict(reason, pairs, rounds, played) }

  // What's read out of any schedule is accepted.
  claim every saved: Schedule<Node> {
    if saved.listed() == pairs and saved.assignment() == rounds and saved.played_count() == played {
      succeeds
    }
  } by {
    schedule_has_no_fault(saved)
  }

  var nodes = Set<Node>()
  var board = enter_all(edit nodes, records.map(record => (record.0, record.1))) catch refused {
    fail BadRecords.self_pair(refused.pair)
  }

  restoring.restore(edit board, records.map(record => record.2), played) catch reason {
    proof verdict_by_name(reason, board, nodes, rounds, played)
    fail reason
  }

  proof verdict_by_name(none, board, nodes, rounds, played)
  Schedule { nodes, board }
}

// Fits one more pair in an open round. Afterward the open rounds are as few and as even as `of`
// guarantees, and to keep them so, it may move other open pairs or add a round at the end.
pub fn Schedule.add(edit self, first: Node, second: Node) -> Addition fails SelfPair uses nothing {
  claim never panics
  claim terminates
  claim fails == (first == second)
  claim if fails { identical(self, old self) }
  claim if fails refused { refused.pair == @pair_count() }
  claim if succeeds {
    @listed() == (old self).listed() + [(first, second)]
      and result.pair == (old self).pair_count()
      and result.round == @round_of(result.pair)
  }

  claim if succeeds {
    are_moves(result.moves, (old self).assignment(), @assignment())
  }

  // The pair goes in an open round, and the others only move between open rounds.
  claim @played_count() == (old self).played_count()
  claim if succeeds {
    result.round >= @played_count()
      and every move in result.moves { min(move.from, move.to) >= @played_count() }
  }

  // If one of the smallest open rounds has room, the pair goes in the first such, and nothing
  // moves.
  claim if succeeds and (old self).easy_round(first, second) is some(round) {
    result.round == round and result.moves.is_empty()
  }

  proof open_pairs_add_up(@board)
  pair = enter(edit @nodes, edit @board, first, second)
  proof easy_round_is_the_boards(old self, @nodes, @board, first, second)
  moves = settling.settle_late(edit @board, pair)
  proof grounds_outlast_a_late_pair(@grounds, old @board.pairs, @board.pairs)

  // An importer's proof that `add` returns fails for some nodes if this calls `round_of`.
  Addition { pair, round: @board.settled[pair], moves }
}

// Puts the substitute in the leaver's place in each of the leaver's open pairs. Nothing moves if
// the rules hold with every pair where it is. Otherwise it moves open pairs, and may add or remove
// rounds at the end.
pub fn Schedule.substitute(edit self, leaver: Node, substitute: Node) -> Substitution
    fails BadSubstitution uses nothing {
  claim never panics
  claim terminates
  claim if succeeds { (old self).is_refusal(none, leaver, substitute) }
  claim if fails reason { (old self).is_refusal(reason, leaver, substitute) }
  claim if fails { identical(self, old self) }

  // The leaver's open pairs change hands, and no other pair's nodes change.
  claim if succeeds {
    is_ascending(result.pairs) and every id: Size {
      result.pairs.has(id) == (old self).is_open_pair_of(leaver, id)
    }
  }

  claim if succeeds {
    are_handed_over((old self).listed(), @listed(), result.pairs, leaver, substitute)
  }

  // The leaver is left with no open pair, and the substitute has them all.
  claim if succeeds {
    every id: Size {
      not @is_open_pair_of(leaver, id)
        and if (old self).is_open_pair_of(leaver, id) { @is_open_pair_of(substitute, id) }
    }
  } by {
    open_pairs_change_hands(old self, self, result.pairs, leaver, substitute)
  }

  claim @played_count() == (old self).played_count()
  claim if succeeds {
    are_moves(result.moves, (old self).assignment(), @assignment())
      and every move in result.moves { min(move.from, move.to) >= @played_count() }
  }

  // If the records would resume with just the names changed, nothing moves.
  claim if succeeds and is_verdict(none, @listed(), (old self).assignment(), @played_count()) {
    result.moves.is_empty()
  }

  pairs = @pairs_to_hand_over(leaver, substitute)
  leaver_id = number(edit @nodes, leaver)
  substitute_id = number(edit @nodes, substitute)

  // An importer's proof that this returns needs these two steps (slow/importer.sh).
  prove every id: Size {
    pairs.has(id) == @board.is_in_from(@board.played, leaver_id, id)
  }

  prove every id in pairs { not @board.pairs[id].has(substitute_id) }

  proof open_pairs_add_up(@board)
  handover.hand_over(edit @board, edit @grounds, pairs, leaver_id, substitute_id)
  proof hand_over_by_name(old self, @nodes, @board, pairs, leaver_id, substitute_id)
  Substitution { pairs, moves: handover.mend(edit @board, edit @grounds) }
}

// Says that the first `count` rounds have been played, so that they never change again. It fails if
// more have been played already, or there aren't that many.
pub fn Schedule.mark_played(edit self, count: Int) fails BadPlayedCount {
  claim never panics
  claim terminates
  claim fails == (count < (old self).played_count() or count > (old self).round_count())
  claim if fails { identical(self, old self) } else { @played_count() == count }
  claim if fails refused {
    refused.asked == count
      and refused.played == @played_count()
      and refused.round_count == @round_count()
  }

  // Nothing moves.
  claim @listed() == (old self).listed() and @assignment() == (old self).assignment()
  claim @round_count() == (old self).round_count()

  if count < @board.played or count > @board.rounds.size {
    fail BadPlayedCount { asked: count, played: @board.played, round_count: @board.rounds.size }
  }

  @board.play_up_to(count)
}

// How many rounds have been played.
pub fn Schedule.played_count(self) -> Size {
  claim never panics
  claim terminates

  @board.played
}

pub fn Schedule.pair_count(self) -> Size {
  claim never panics
  claim terminates
  claim result == @listed().size

  @board.pairs.size
}

// How many rounds there are, played or open.
pub fn Schedule.round_count(self) -> Size {
  claim never panics
  claim terminates
  claim result >= @busiest_load()

  // There are at least as many open rounds as the open load. Any others are extra.
  spec fewest = @played_count() + @open_load()
  claim result >= fewest

  // If the nodes can be split so that each pair has one on the left, there's no extra round.
  claim every left: Set<Node> {
    if @listed().all(pair => left.has(pair.0) != left.has(pair.1)) { result == fewest }
  } by {
    is_left = @nodes.keys().map(node => left.has(node))
    numbers_split_as_names_do(@board.pairs, @nodes, left.keys(), is_left)
  }

  // Without repeated pairs, there's at most one.
  claim if are_different(@listed()) { result <= fewest + 1 } by {
    prove every id, pair in @board.pairs { listings(@board.pairs, pair.first, pair.second) <= 1 }
  }

  // With them, the extra rounds are no more than the times that some pair is listed.
  claim result == fewest or any pair in @listed() { result <= fewest + @times_listed(pair) } by {
    listings_by_name(@board.pairs, @nodes)
  }

  @board.rounds.size
}

// How many pairs the busiest node is in. No schedule can have fewer rounds than this.
pub fn Schedule.busiest_load(self) -> Size {
  claim never panics
  claim terminates
  claim every node: Node { @load(node) <= result }
  claim result == 0 or any node: Node { @load(node) == result }

  proof busiest_load_is_right(@board)
  proof loads_by_name(@board.pairs, @nodes)
  @board.busiest_load()
}

// The most open pairs that any node is in, or 0. There can't be fewer open rounds than this.
pub fn Schedule.open_load(self) -> Size {
  claim never panics
  claim terminates
  claim every node: Node {
    load_from(@listed(), @assignment(), @played_count(), node) <= result
  }

  claim result == 0 or any node: Node {
    load_from(@listed(), @assignment(), @played_count(), node) == result
  }

  claim if @played_count() == 0 { result == @busiest_load() }

  proof open_load_by_name(@board, @nodes)
  @board.open_load()
}

// Whether the nodes fall into two groups that only meet each other, as candidates and interviewers
// do. If so, the number of open rounds is `open_load()`. It looks at every pair, played or not.
pub fn Schedule.is_two_sided(self) -> Bool {
  claim never panics
  claim terminates
  claim result == any left: List<Node> { is_split_by(@listed(), left) }
  claim if result { @round_count() == @played_count() + @open_load() }

  proof names_split_if_numbers_do(@board.pairs, @nodes)
  sides.is_two_sided(@board.pairs, @nodes.size)
}

// Returns the nodes of the pair with this number.
pub fn Schedule.meeting(self, pair: Size) -> Meeting<Node> {
  require pair < @pair_count()
  claim never panics
  claim terminates
  claim result.pair == pair and (result.first, result.second) == @listed()[pair]

  ids = @board.pairs[pair]
  Meeting { pair, first: @nodes.key_at(ids.first), second: @nodes.key_at(ids.second) }
}

// Returns the round of the pair with this number.
pub fn Schedule.round_of(self, pair: Size) -> Size {
  require pair < @pair_count()
  claim never panics
  claim terminates
  claim result == @assignment()[pair] and result < @round_count()

  // No other pair in this round has either of this pair's nodes.
  claim every other, nodes in @listed() {
    if other != pair and @assignment()[other] == result { are_apart(nodes, @listed()[pair]) }
  }

  @board.settled[pair]
}

// Returns each round's meetings, in the order that their pairs were given.
pub fn Schedule.rounds(self) -> List<List<Meeting<Node>>> {
  claim never panics
  claim terminates
  claim result.size == @round_count()
  claim @are_rounds_up_to(result, @pair_count())

  // Nobody has two meetings in the same round.
  claim every meetings in result {
    every j, b in meetings {
      every a in meetings[..j] {
        a.first != b.first and a.first != b.second and a.second != b.first and a.second != b.second
      }
    }
  }

  // No round is empty, and no open round has two meetings more than another.
  claim every meetings in result { meetings.size >= 1 }
  claim every a in @played_count()..result.size {
    every b in @played_count()..result.size { result[a].size <= result[b].size + 1 }
  }

  var rounds = List.filled(@round_count(), List<Meeting<Node>>())
  for pair in 0..@pair_count() {
    invariant rounds.size == @round_count() and @are_rounds_up_to(rounds, pair)

    invariant every round, meetings in rounds {
      meetings.size == @board.round_of[..pair].count_of(round)
    }

    rounds[@round_of(pair)].push(@meeting(pair))
  }

  prove every round, meetings in rounds { meetings.size == @board.rounds[round].size / 2 }

  rounds
}

// Returns the leaver's open pairs, if the substitute can take them over.
fn Schedule.pairs_to_hand_over(self, leaver: Node, substitute: Node) -> List<Size>
    fails BadSubstitution {
  claim if succeeds { @is_refusal(none, leaver, substitute) }
  claim if fails reason { @is_refusal(reason, leaver, substitute) }
  claim if succeeds {
    is_ascending(result) and every id: Size { result.has(id) == @is_open_pair_of(leaver, id) }
  }

  if leaver == substitute { fail :same_node }
  pairs = @open_pairs_of(leaver)
  if pairs.is_empty() { fail :no_open_pair }
  prove @is_open_pair_of(leaver, pairs[0])

  own = Set.of(@open_pairs_of(substitute))
  for at, pair in pairs {
    invariant every earlier in pairs[..at] { not own.has(earlier) }

    if own.has(pair) { fail :meets_leaver(pair) }
  }

  pairs
}

// Returns a node's open pairs, in order.
fn Schedule.open_pairs_of(self, node: Node) -> List<Size> {
  claim is_ascending(result) and every id: Size { result.has(id) == @is_open_pair_of(node, id) }

  @board.open_pairs_of(@nodes.position(node) else return [])
}

// Numbers the pairs' nodes, and returns a board on which all the pairs wait to be placed.
fn enter_all<Node: Key + Copy + Owned>(edit nodes: Set<Node>, pairs: [(Node, Node)]) -> Board
    fails SelfPair {
  claim fails == pairs.any(pair => pair.0 == pair.1)
  claim if fails refused { pairs.find_where(pair => pair.0 == pair.1) == refused.pair }
  claim if succeeds {
    are_numbered(result.pairs, nodes.size) and named(result.pairs, nodes) == pairs
  }

  claim if succeeds { result.is_new() and result.rounds.size <= result.pairs.size }

  var board = Board.new()
  for at, (first, second) in pairs {
    invariant are_numbered(board.pairs, nodes.size) and named(board.pairs, nodes) == pairs[..at]
    invariant board.is_new() and board.rounds.size <= board.pairs.size
    invariant every pair in pairs[..at] { pair.0 != pair.1 }

    _ = enter(edit nodes, edit board, first, second)
  }

  board
}

// Adds a pair to the board, where it waits to be placed.
fn enter<Node: Key + Copy + Owned>(
  edit nodes: Set<Node>,
  edit board: Board,
  first: Node,
  second: Node,
) -> Size fails SelfPair {
  proved require are_numbered(board.pairs, nodes.size)
  claim are_numbered(board.pairs, nodes.size)
  claim if succeeds {
    named(board.pairs, nodes) == named(old board.pairs, old nodes) + [(first, second)]
  }

  claim (old nodes).keys().is_prefix_of(nodes.keys())
  claim if succeeds {
    result == old board.pairs.size and board.has_added(old board)
  }

  if first == second { fail SelfPair { pair: board.pairs.size } }

  first_id = number(edit nodes, first)
  second_id = number(edit nodes, second)
  board.add_pair(Pair { first: first_id, second: second_id })
}

// Returns a node's number, and gives it the next one if it's new.
fn number<Node: Key + Copy + Owned>(edit nodes: Set<Node>, node: Node) -> NodeId {
  claim result < nodes.size and nodes.keys()[result] == node
  claim (old nodes).keys().is_prefix_of(nodes.keys())

  if nodes.position(node) is some(id) { return id }
  nodes.add(node)
  nodes.size - 1
}

// The claims above are written in terms of these definitions, which are never compiled. Don't make
// a tuple of nodes inside an `every` or an `any`, as the prover can't follow that for optional
// nodes.

// All the pairs that have been given, in order, with the nodes that they have now.
pub spec fn Schedule.listed(self) -> [(Node, Node)] { named(@board.pairs, @nodes) }

// Each pair's round.
pub spec fn Schedule.assignment(self) -> [Size] { @board.settled }

// Whether these rounds hold each of the first `count` pairs once, in its own round and in order,
// and nothing else.
spec fn Schedule.are_rounds_up_to(self, rounds: [List<Meeting<Node>>], count: Int) -> Bool {
  (every round, meetings in rounds {
    every at, meeting in meetings {
      meeting.pair < count
        and (meeting.first, meeting.second) == @listed()[meeting.pair]
        and @assignment()[meeting.pair] == round
        and every earlier in 0..at { meetings[earlier].pair < meeting.pair }
    }
  })
    and every pair in 0..count {
      any meeting in rounds[@assignment()[pair]] { meeting.pair == pair }
    }
}

// Whether the pair with this number is open, and has this node.
pub spec fn Schedule.is_open_pair_of(self, node: Node, id: Int) -> Bool {
  @listed().get(id) is some(pair)
    and (pair.0 == node or pair.1 == node)
    and @assignment().get(id) is some(round)
    and round >= @board.played
}

// Whether this is the first reason to refuse a substitution, or none if there isn't any.
pub spec fn Schedule.is_refusal(
  self,
  reason: BadSubstitution?,
  leaver: Node,
  substitute: Node,
) -> Bool {
  if leaver == substitute {
    reason is some(:same_node)
  } else if not any id: Size { @is_open_pair_of(leaver, id) } {
    reason is some(:no_open_pair)
  } else if any id: Size {
    @is_open_pair_of(leaver, id) and @is_open_pair_of(substitute, id)
  } {
    reason is some(:meets_leaver(pair))
      and @is_open_pair_of(leaver, pair)
      and @is_open_pair_of(substitute, pair)
      and every id in 0..pair {
        not (@is_open_pair_of(leaver, id) and @is_open_pair_of(substitute, id))
      }
  } else {
    reason is none
  }
}

// Whether the substitute has taken the leaver's place in these pairs, and no other has changed.
pub spec fn are_handed_over<Node: Key + Copy + Owned>(
  before: [(Node, Node)],
  after: [(Node, Node)],
  ids: [Size],
  leaver: Node,
  substitute: Node,
) -> Bool {
  after.size == before.size and every id, pair in before {
    if not ids.has(id) {
      after[id] == pair
    } else if pair.0 == leaver {
      after[id] == (substitute, pair.1)
    } else {
      after[id] == (pair.0, substitute)
    }
  }
}

// How many pairs a node is in.
pub spec fn Schedule.load(self, node: Node) -> Int { load_in(@listed(), node) }

spec fn load_in<Node: Key + Copy + Owned>(pairs: [(Node, Node)], node: Node) -> Int {
  pairs.count(pair => pair.0 == node or pair.1 == node)
}

// How many pairs a node is in, from this round on.
pub spec fn load_from<Node: Key + Copy + Owned>(
  pairs: [(Node, Node)],
  rounds: [Size],
  start: Int,
  node: Node,
) -> Int {
  range_list(0, pairs.size).count(id => {
    pairs.get(id) is some(pair)
      and (pair.0 == node or pair.1 == node)
      and rounds.get(id) is some(round)
      and round >= start
  })
}

// How many times a pair is listed, either way round.
pub spec fn Schedule.times_listed(self, pair: (Node, Node)) -> Int { times_in(@listed(), pair) }

spec fn times_in<Node: Key + Copy + Owned>(pairs: [(Node, Node)], pair: (Node, Node)) -> Int {
  pairs.count(other => other == pair or other == (pair.1, pair.0))
}

// The first of the smallest open rounds in which neither of these nodes has a pair.
pub spec fn Schedule.easy_round(self, first: Node, second: Node) -> Int? {
  range_list(0, @board.rounds.size).find_where(round => @is_easy(round, first, second))
}

spec fn Schedule.is_easy(self, round: Int, first: Node, second: Node) -> Bool {
  round >= @board.played
    and (every other in @board.played..@board.rounds.size {
      @round_size(round) <= @round_size(other)
    })
    and @is_free(first, round)
    and @is_free(second, round)
}

spec fn Schedule.is_free(self, node: Node, round: Int) -> Bool {
  every id, pair in @listed() {
    if @assignment().get(id) == round { pair.0 != node and pair.1 != node }
  }
}

spec fn Schedule.round_size(self, round: Int) -> Int {
  @assignment().count(other => other == round)
}

// Whether each pair has exactly one node on the left.
pub spec fn is_split_by<Node: Key + Copy + Owned>(pairs: [(Node, Node)], left: [Node]) -> Bool {
  every pair in pairs { left.has(pair.0) != left.has(pair.1) }
}

// Whether no pair is listed twice, either way round.
spec fn are_different<Node: Key + Copy + Owned>(pairs: [(Node, Node)]) -> Bool {
  every later, (a, b) in pairs {
    every earlier in 0..later { pairs[earlier] != (a, b) and pairs[earlier] != (b, a) }
  }
}

spec fn are_apart<Node: Key + Copy + Owned>(a: (Node, Node), b: (Node, Node)) -> Bool {
  a.0 != b.0 and a.0 != b.1 and a.1 != b.0 and a.1 != b.1
}

spec fn named<Node: Key + Copy + Owned>(pairs: [Pair], nodes: Set<Node>) -> [(Node, Node)] {
  pairs.map(pair => (nodes.keys()[pair.first], nodes.keys()[pair.second]))
}
