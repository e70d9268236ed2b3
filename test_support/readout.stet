// What a user can work out from a schedule's queries.
import rounds { Move, Schedule }

// Each pair's nodes and round, as `resume` takes them.
pub fn records_of<Node: Key + Copy + Owned>(schedule: Schedule<Node>) -> List<(Node, Node, Size)> {
  List.filled_by(schedule.pair_count(), pair => {
    meeting = schedule.meeting(pair)
    (meeting.first, meeting.second, schedule.round_of(pair))
  })
}

// Each pair's round.
pub fn assignment<Node: Key + Copy + Owned>(schedule: Schedule<Node>) -> List<Size> {
  List.filled_by(schedule.pair_count(), pair => schedule.round_of(pair))
}

// The moves that should be reported, given each pair's round before and after a call.
pub fn moves_between(before: [Size], after: [Size]) -> List<Move> {
  var moves = List<Move>()
  for pair, from in before {
    if after[pair] != from { moves.push(Move { pair, from, to: after[pair] }) }
  }

  moves
}
