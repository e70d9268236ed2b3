// Turns a list of pairwise jobs into few, evenly filled rounds, in which nobody has two jobs at
// once. In graph terms, the pairs are edges and the rounds are their colors.
//
// Pairs are numbered from 0 in the order that they were given, and rounds are numbered from 0 too.

pub module

import ./coloring/balance
import ./coloring/board as boards { Board, NodeId, Pair }
import ./coloring/fitting
import ./coloring/sides

// A round for each pair. A node can be any key, such as a name or an id.
pub type Schedule<Node: Key + Copy + Owned> {
  // A node's position here is its number on the board.
  nodes: Set<Node>,
  board: Board,
}

// A pair, as it was given, and its number.
pub data Meeting<Node: Key + Copy + Owned> { pair: Size, first: Node, second: Node }

// A pair that has changed rounds. Its fields are `pair`, `from` and `to`.
pub type Move = boards.Move

// A late pair's number and round, and the earlier pairs that moved for it, in order of their
// numbers.
pub data Addition { pair: Size, round: Size, moves: List<Move> }

// The pair with this number names the same node twice.
pub data SelfPair { pair: Size }

SelfPair is Shown {
  fn text(self) -> Text { "pair {@pair} has the same node on both sides" }
}

// Schedules all the pairs. A pair that's listed twice meets twice.
pub fn Schedule.of(pairs: [(Node, Node)]) -> Schedule<Node> fails SelfPair {
  var nodes = Set<Node>(), board = Board.new()
  for (first, second) in pairs { _ = enter(edit nodes, edit board, first, second) }
  fitting.fit_all(edit board)
  balance.even_out(edit board)
  _ = board.settle()
  Schedule { nodes, board }
}

// Fits in one more pair. Afterward the rounds are as few and as even as `of` guarantees, and to
// keep them so, it may move other pairs or add a round at the end.
pub fn Schedule.add(edit self, first: Node, second: Node) -> Addition fails SelfPair {
  pair = enter(edit @nodes, edit @board, first, second)
  fitting.fit_late(edit @board, pair)
  balance.even_out(edit @board)
  moves = @board.settle()
  Addition { pair, round: @round_of(pair), moves }
}

pub fn Schedule.pair_count(self) -> Size { @board.pairs.size }

pub fn Schedule.round_count(self) -> Size { @board.rounds.size }

// How many pairs the busiest node is in. No schedule can have fewer rounds than this.
pub fn Schedule.busiest_load(self) -> Size { @board.busiest_load }

// Whether the nodes fall into two groups that only meet each other, as candidates and interviewers
// do. If so, `round_count()` equals `busiest_load()`. It looks at every pair.
pub fn Schedule.is_two_sided(self) -> Bool { sides.is_two_sided(@board.pairs) }

// Returns the nodes of the pair with this number.
pub fn Schedule.meeting(self, pair: Size) -> Meeting<Node> {
  require pair < @pair_count()

  ids = @board.pairs[pair]
  Meeting { pair, first: @nodes.key_at(ids.first), second: @nodes.key_at(ids.second) }
}

// Returns the round of the pair with this number.
pub fn Schedule.round_of(self, pair: Size) -> Size {
  require pair < @pair_count()

  @board.settled[pair]
}

// Returns each round's meetings, in the order that their pairs were given.
pub fn Schedule.rounds(self) -> List<List<Meeting<Node>>> {
  var rounds = List.filled(@round_count(), List<Meeting<Node>>())
  for pair in 0..@pair_count() { rounds[@round_of(pair)].push(@meeting(pair)) }
  rounds
}

// Adds a pair to the board, where it waits to be placed.
fn enter<Node: Key + Copy + Owned>(
  edit nodes: Set<Node>,
  edit board: Board,
  first: Node,
  second: Node,
) -> Size fails SelfPair {
  if first == second { fail SelfPair { pair: board.pairs.size } }

  first_id = number(edit nodes, first)
  second_id = number(edit nodes, second)
  board.add_pair(Pair { first: first_id, second: second_id })
}

// Returns a node's number, and gives it the next one if it's new.
fn number<Node: Key + Copy + Owned>(edit nodes: Set<Node>, node: Node) -> NodeId {
  if nodes.position(node) is some(id) { return id }
  nodes.add(node)
  nodes.size - 1
}
