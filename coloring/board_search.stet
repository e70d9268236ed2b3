// Searches for a round that's free for one node, or shared, which is to say free for two.
//
// A wrapping search stays among the open rounds, and goes on from the last of them to the first.
// Any other only goes forward.

part of board

// Returns the first round from `start` on in which a node is free.
pub inline fn Board.first_free_round(self, node: NodeId, start: Round) -> Round? {
  claim if result is some(round) { start <= round < @rounds.size and @is_free(node, round) }
  claim every round in start..(result else @rounds.size) { not @is_free(node, round) }

  // A fan goes through long runs of free rounds, and takes a third longer without this.
  if start < @rounds.size and @is_free(node, start) { return start }
  @first_shared_round(node, node, start, @rounds.size)
}

// Returns the first open round from `start` on in which a node is free, or else the first of all
// the open ones. It's for a node that has a waiting pair.
pub fn Board.first_free_round_wrapping(self, node: NodeId, start: Round = 0) -> Round {
  proved require any id, pair in @pairs { pair.has(node) and @is_waiting(id) }
  claim @is_open(result) and @is_free(node, result)

  // An importer's proof that this can't panic needs the lemma (slow/importer.sh).
  proof has_a_spare_round(self, node)
  @first_free_round(node, max(start, @played))
    else @first_free_round(node, @played)
    else panic("there's an open round for each of a node's open pairs")
}

// Returns the first round in a range in which both nodes are free. They may be the same node.
fn Board.first_shared_round(self, a: NodeId, b: NodeId, start: Round, end: Round) -> Round? {
  proved require end <= @rounds.size
  claim if result is some(round) {
    start <= round < end and @is_free(a, round) and @is_free(b, round)
  }

  claim every round in start..(result else end) { not (@is_free(a, round) and @is_free(b, round)) }

  var round = start
  while round < end {
    decreases end - round
    invariant every passed in start..round { not (@is_free(a, passed) and @is_free(b, passed)) }

    marked = @hints.busy.run(a, b, round)
    if marked == 0 and @is_free(a, round) and @is_free(b, round) { return round }
    round = min(round + max(marked, 1), end)
  }

  none
}

// Returns the first round that has room for a pair, out of this many open ones. They begin at
// `start`, and the first open round follows the last.
pub fn Board.first_shared_round_wrapping(self, id: PairId, start: Round, count: Size) -> Round? {
  proved require id < @pairs.size and @played <= start <= @rounds.size
  claim if result is some(round) {
    @is_open(round) and @fits(id, round)
  } else if count >= @open_round_count() {
    every round in @played..@rounds.size { not @fits(id, round) }
  }

  claim if count > 0 and start < @rounds.size and @fits(id, start) { result == start }

  Pair { first, second } = @pairs[id]
  end = start + min(count, @open_round_count())
  @first_shared_round(first, second, start, min(end, @rounds.size))
    else @first_shared_round(first, second, @played, max(end - @open_round_count(), @played))
}
