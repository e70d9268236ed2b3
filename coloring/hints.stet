// What a board notes as pairs come and go, to make searches quicker. None of it is part of the
// schedule.
import ./board { NodeId, Round }
import ./marks { Marks, block_size }

// How many of the latest placements are remembered. A sampled fan looks on from each of them, so a
// few are enough to show where pairs are finding room, and more would make every sample larger.
const recent_count = 8

// A node with this many pairs or fewer can't hold up a search, so it gets no marks.
const light_load = 16

pub type RecentRounds = [Round; recent_count]

pub type Hints {
  // Most of the rounds in which the busier nodes are booked, which a search for room can skip.
  pub readonly busy: Marks = Marks.new(),
  // How many times a pair has been put in a round, as a measure of work. It wraps around.
  pub readonly placement_count: u64 = 0,
  // Where the last few went, in no order. These rounds may no longer be open.
  pub readonly recent_rounds: RecentRounds = [0; recent_count],
}

pub fn Hints.new() -> Hints { Hints {} }

pub fn Hints.note_placement(edit self, round: Round) {
  @recent_rounds[Int(@placement_count % recent_count)] = round
  @placement_count = @placement_count +% 1
}

// Notes that a node is busy in a round, if that's worth the memory. `load` is its number of pairs.
pub fn Hints.note_busy(edit self, node: NodeId, round: Round, load: Size) {
  proved require node < Size.max_items() and round < Size.max_items()

  // Marks take a word for each block up to the last, and a node may have a word for each pair.
  if load > light_load + round / block_size { @busy.add(node, round) }
}

pub fn Hints.note_free(edit self, node: NodeId, round: Round) { @busy.remove(node, round) }
