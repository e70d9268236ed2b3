// The pairs and the rounds that they're in, with everything known by its number.
//
// `place` and `lift` are the only ways to change a pair's round, so the methods that choose rounds
// can't book a node twice, or change a round that has been played. A pair's nodes can only change
// while it has no round.

part board_counts, board_facts, board_search

import ./hints { Hints }
import ./marks { Marks }
import ./repeats { has_listings }
import ./tally { Tally }

pub type NodeId = Size
pub type PairId = Size
pub type Round = Size

pub data Pair { first: NodeId, second: NodeId } where first != second

pub fn Pair.has(self, node: NodeId) -> Bool { node == @first or node == @second }

pub fn Pair.other(self, node: NodeId) -> NodeId {
  if node == @first { @second } else { @first }
}

// The same pair, with the substitute in the leaver's place.
pub fn Pair.replacing(self, leaver: NodeId, substitute: NodeId) -> Pair {
  proved require @has(leaver) and not @has(substitute)

  if leaver == @first {
    Pair { ..self, first: substitute }
  } else {
    Pair { ..self, second: substitute }
  }
}

// A pair that has changed rounds.
pub data Move { pair: PairId, from: Round, to: Round }

pub type Board {
  pub readonly pairs: List<Pair> = [],
  // How many pairs each node is in.
  pub readonly loads: Tally = Tally.new(),
  // A pair has no round while it waits to be placed.
  pub readonly round_of: List<Round?> = [],
  // For each round, the pair that each busy node is in. A table of nodes by rounds would take
  // quadratic memory when one node meets all the others.
  pub readonly rounds: List<Map<NodeId, PairId>> = [],
  // Each pair's round as of the last `settle`. Pairs that were added since then aren't here.
  pub readonly settled: List<Round> = [],
  // The settled pairs that have been lifted since, so that finding the moves needn't visit the
  // rest.
  lifted: Set<PairId> = Set(),
  // How many rounds have been played, and how many pairs they have. The other rounds are open, and
  // so are the other pairs, including those that are waiting.
  pub readonly played: Size = 0,
  pub readonly played_pair_count: Size = 0,
  // How many open pairs each node is in.
  pub readonly open_loads: Tally = Tally.new(),
  // Aids to searching, which `place` and `lift` keep up to date.
  pub readonly hints: Hints = Hints.new(),
}
  claim @round_of.size == @pairs.size and @settled.size <= @pairs.size
  claim are_numbered(@pairs, @loads.counts.size)
  claim every node, load in @loads.counts { load == load_of(@pairs, node) }
  claim @loads.highest <= @rounds.size
  // A placed pair has booked both of its nodes. Each node has one booking in a round, so no two
  // pairs can clash.
  claim every id, pair in @pairs {
    if @round_of[id] is some(round) {
      round < @rounds.size
        and @rounds[round].get(pair.first) == id
        and @rounds[round].get(pair.second) == id
    }
  }
  // There are no other bookings.
  claim every round in 0..@rounds.size {
    every node: NodeId {
      if @rounds[round].get(node) is some(id) {
        id < @pairs.size and @round_of[id] == round and @pairs[id].has(node)
      }
    }
  }
  // So a round has two bookings for each of its pairs.
  claim every round, bookings in @rounds { bookings.size == 2 * @round_of.count_of(round) }
  claim @rounds.sum(bookings => bookings.size / 2) == @round_of.count(round => round is not none)
  claim are_booked(@hints.busy, @rounds)
  claim every id in @lifted { id < @settled.size }
  // A settled pair that hasn't been lifted is where it was.
  claim every id, round in @settled { @lifted.has(id) or @round_of[id] == round }
  // There's an open round for each of a node's open pairs.
  claim @played + @open_loads.highest <= @rounds.size
  claim @open_loads.counts.size == @loads.counts.size
  claim every node, load in @open_loads.counts {
    load == @loads.counts[node] - @rounds[..@played].count(bookings => bookings.has(node))
  }
  claim @played_pair_count == @rounds[..@played].sum(bookings => bookings.size / 2)
  claim @played_pair_count <= @pairs.size
  claim every round in 0..@played { @rounds[round].size >= 2 }
  // A played round has the same pairs as when it was last settled.
  claim every id, round in @settled { round >= @played or @round_of[id] == round }
  claim every id, placed in @round_of {
    if placed is some(round) and round < @played { @settled.get(id) == round }
  }

pub fn Board.new() -> Board { Board {} }

// How many pairs a round has.
pub fn Board.round_size(self, round: Round) -> Size {
  proved require round < @rounds.size

  @rounds[round].size / 2
}

pub fn Board.node_count(self) -> Size { @loads.counts.size }

// The most pairs that any node is in.
pub fn Board.busiest_load(self) -> Size { @loads.highest }

pub fn Board.open_round_count(self) -> Size { @rounds.size - @played }

pub fn Board.open_pair_count(self) -> Size { @pairs.size - @played_pair_count }

// The most open pairs that any node is in.
pub fn Board.open_load(self) -> Size { @open_loads.highest }

// How many open rounds there are beyond the open load.
pub fn Board.extra_round_count(self) -> Size { @open_round_count() - @open_load() }

pub fn Board.placed_round(self, id: PairId) -> Round {
  proved require id < @pairs.size and not @is_waiting(id)

  @round_of[id] else panic("the pair isn't waiting")
}

pub fn Board.is_free(self, node: NodeId, round: Round) -> Bool {
  proved require round < @rounds.size

  not @rounds[round].has(node)
}

pub fn Board.pair_at(self, node: NodeId, round: Round) -> PairId? {
  proved require round < @rounds.size

  @rounds[round].get(node)
}

// Returns a node's open pairs, in order.
pub fn Board.open_pairs_of(self, node: NodeId) -> List<PairId> {
  proved require @is_settled()
  claim every id: PairId { result.has(id) == @is_in_from(@played, node, id) }
  claim is_ascending(result)

  var ids = List<PairId>()
  for round in @played..@rounds.size {
    invariant ids.all_distinct(id => id)
    invariant every id: PairId {
      ids.has(id) == (@is_in_from(@played, node, id) and @settled[id] < round)
    }

    if @pair_at(node, round) is some(id) { ids.push(id) }
  }

  ids.sorted()
}

// Returns the pairs that are waiting, in order, if none has been added since the last `settle`.
pub fn Board.waiting_pairs(self) -> List<PairId> {
  proved require @settled.size == @pairs.size
  claim @are_waiting(result)

  @lifted.keys().filter(id => @round_of[id] is none).sorted()
}

// Returns the node that this one meets in a round.
pub fn Board.partner(self, node: NodeId, round: Round) -> NodeId? {
  proved require round < @rounds.size

  @pairs[try @pair_at(node, round)].other(node)
}

// Whether both of a pair's nodes are free in a round.
pub fn Board.fits(self, id: PairId, round: Round) -> Bool {
  proved require id < @pairs.size and round < @rounds.size

  @is_free(@pairs[id].first, round) and @is_free(@pairs[id].second, round)
}

// Adds a pair, which waits to be placed, and makes sure that there's an open round for each of a
// node's open pairs.
pub fn Board.add_pair(edit self, pair: Pair) -> PairId {
  claim @pairs == old @pairs + [pair] and @has_added(old self)
  claim if (old self).has_few_rounds() { @has_few_rounds() }
  claim if (old self).is_new() { @is_new() }

  @loads.grow_to(max(pair.first, pair.second) + 1)
  @loads.raise(pair.first)
  @loads.raise(pair.second)
  @open_loads.grow_to(@loads.counts.size)
  @open_loads.raise(pair.first)
  @open_loads.raise(pair.second)
  if @rounds.size < @played + @open_loads.highest { @rounds.push(Map()) }
  @pairs.push(pair)
  @round_of.push(none)
  @pairs.size - 1
}

// Puts the substitute in the leaver's place in a waiting pair, and makes sure that there's an open
// round for each of its open pairs.
pub fn Board.replace_node(edit self, id: PairId, leaver: NodeId, substitute: NodeId) {
  proved require @is_waiting(id) and @pairs[id].has(leaver) and not @pairs[id].has(substitute)
  proved require substitute < Size.max_items()
  claim @pairs == (old @pairs).with_item_at(id, (old @pairs)[id].replacing(leaver, substitute))
  claim @open_load_of(substitute) == (old self).open_load_of(substitute) + 1
  claim @open_round_count() == max((old self).open_round_count(), @open_load_of(substitute))
  claim every round, bookings in old @rounds { identical(@rounds[round], bookings) }

  proof has_an_open_load(self, leaver)
  @loads.grow_to(substitute + 1)
  @loads.lower(leaver)
  @loads.raise(substitute)
  @open_loads.grow_to(@loads.counts.size)
  @open_loads.lower(leaver)
  @open_loads.raise(substitute)
  if @rounds.size < @played + @open_loads.highest { @rounds.push(Map()) }
  @pairs[id] = @pairs[id].replacing(leaver, substitute)
}

// Adds an empty round after the others.
pub fn Board.add_round(edit self) -> Round {
  claim result == old @rounds.size and @rounds.size == result + 1 and @rounds[result].is_empty()

  @rounds.push(Map())
  @rounds.size - 1
}

// Removes the last round, which has to be empty and extra.
pub fn Board.remove_round(edit self) {
  proved require @extra_round_count() > 0 and @round_size(@rounds.size - 1) == 0
  claim @rounds.size == old @rounds.size - 1

  _ = @rounds.pop()
}

pub fn Board.place(edit self, id: PairId, round: Round) {
  proved require @is_waiting(id) and @is_open(round) and @fits(id, round)
  claim @round_of == (old @round_of).with_item_at(id, round)
  claim @keeps_rounds_except(old self, round, round)
    and @round_size(round) == (old self).round_size(round) + 1
  claim every node: NodeId {
    @is_free(node, round) == ((old self).is_free(node, round) and not @pairs[id].has(node))
  }

  Pair { first, second } = @pairs[id]
  @rounds[round][first] = id
  @rounds[round][second] = id
  @round_of[id] = round

  @hints.note_placement(round)
  @hints.note_busy(first, round, @loads.counts[first])
  @hints.note_busy(second, round, @loads.counts[second])
}

// Takes a pair out of its round, and returns that round.
pub fn Board.lift(edit self, id: PairId) -> Round {
  proved require id < @pairs.size and @round_of[id] is some(round) and @is_open(round)
  claim (old @round_of)[id] == result and @round_of == (old @round_of).with_item_at(id, none)
  claim @is_open(result) and @keeps_rounds_except(old self, result, result)
  claim @round_size(result) == (old self).round_size(result) - 1
  claim every node: NodeId {
    @is_free(node, result) == ((old self).is_free(node, result) or @pairs[id].has(node))
  }

  round = @placed_round(id)
  @rounds[round].swap_remove(@pairs[id].first)
  @rounds[round].swap_remove(@pairs[id].second)
  @hints.note_free(@pairs[id].first, round)
  @hints.note_free(@pairs[id].second, round)
  @round_of[id] = none
  if id < @settled.size { @lifted.add(id) }
  round
}

// Accepts the current rounds, and returns the pairs whose round differs from the last one that was
// accepted, in order. Every pair has to be placed.
pub fn Board.settle(edit self) -> List<Move> {
  proved require @is_complete()
  claim @is_settled()
  claim are_moves(result, old @settled, @settled)
  claim keeps_played(old @settled, @settled, @played)

  var moves = List<Move>()
  ids = @lifted.keys().sorted()
  for at, id in ids {
    invariant every other, round in @settled {
      if ids[..at].has(other) { @round_of[other] == round } else { round == (old @settled)[other] }
    }

    // The moves so far account for all that has changed in the settled rounds.
    invariant are_moves(moves, old @settled, @settled)

    move = Move { pair: id, from: @settled[id], to: @placed_round(id) }
    if move.from != move.to { moves.push(move) }
    @settled[id] = move.to
  }

  @lifted = Set()
  for id in @settled.size..@pairs.size {
    invariant @settled.size == id

    @settled.push(@placed_round(id))
  }

  moves
}

// Marks the open rounds before this one as played.
pub fn Board.play_up_to(edit self, end: Round) {
  proved require @is_settled() and @played <= end <= @rounds.size and @has_no_empty_round()
  claim @played == end
  claim if (old self).has_few_rounds() { @has_few_rounds() }

  for round in @played..end {
    invariant @played == round

    @play_next()
  }
}

fn Board.play_next(edit self) {
  proved require @is_settled() and @played < @rounds.size and @round_size(@played) > 0
  claim @played == old @played + 1
  claim if (old self).has_few_rounds() { @has_few_rounds() }

  proof open_pairs_add_up(self)
  prove every node, load in @open_loads.counts {
    if @is_free(node, @played) { load < @open_round_count() } else { load > 0 }
  } by {
    open_load_is_booked(self, node, @played)
  }

  prove every node in @rounds[@played].keys() { node < @node_count() } by {
    booking_is_right(self, node, @played)
  }

  @open_loads.lower_each(@rounds[@played].keys())
  @played_pair_count += @rounds[@played].size / 2
  @played += 1
}
