import ./board { NodeId, Pair }
import ./samples { board_after_a_round, board_of }

// Returns the round that a pair is placed in, and leaves it waiting again.
fn find_room(edit board: Board, id: PairId, start: Round, edit cursors: Cursors) -> Round? {
  if place_quickly(edit board, id, start, edit cursors) { board.lift(id) } else { none }
}

test "a cursor finds room that's out of reach, and goes on from there next time" {
  var board = board_of([])
  for client in 1..=200 { _ = board.add_pair(Pair { first: 0, second: client }) }
  for id in 0..198 { board.place(id, id) }

  var cursors = Cursors.new(board)
  expect find_room(edit board, 198, 0, edit cursors) == 198
  expect find_room(edit board, 198, 0, edit cursors) == 199
  expect find_room(edit board, 198, 0, edit cursors) == 198
}

test "a chain is swapped when the two nodes are never free together" {
  var board = board_of(List.filled_by(200, round => [(round % 2, 2 + round)]))
  id = board.add_pair(Pair { first: 0, second: 1 })
  var cursors = Cursors.new(board)
  round = find_room(edit board, id, 0, edit cursors) else panic("the graph is two-sided")
  expect board.fits(id, round)
}

test "a cursor that comes round again passes over a played round" {
  open = List.filled_by<List<(NodeId, NodeId)>>(200, round => [(Size(round == 100), 2 + round)])
  var board = board_after_a_round([[(2, 3)]] + open)
  id = board.add_pair(Pair { first: 0, second: 300 })
  var cursors = Cursors.new(board)
  expect find_room(edit board, id, 190, edit cursors) == 101
  expect find_room(edit board, id, 190, edit cursors) == 101
}

test "the search gives up when every chain closes a triangle" {
  var board = board_of(List.filled_by(200, round => [(round % 2, 2)]))
  id = board.add_pair(Pair { first: 0, second: 1 })
  before = board.round_of
  var cursors = Cursors.new(board)
  expect find_room(edit board, id, 0, edit cursors) is none
  expect board.round_of == before
}

test "a fan is tried when every chain closes a triangle, and a round has no pair of it" {
  triangle = List.filled_by<List<(NodeId, NodeId)>>(20_000, round => [(round / 10_000, 2)])
  var board = board_of(triangle + [[(0, 3), (1, 4)]])
  id = board.add_pair(Pair { first: 0, second: 1 })
  var cursors = Cursors.new(board)
  expect place_quickly(edit board, id, 0, edit cursors)
  expect board.rounds.size == 20_001 and not board.round_of.has(none)
}

test "the third side of a triangle takes a new round, unless the search may give up" {
  var board = board_of([[(0, 1)], [(1, 2)]])
  id = board.add_pair(Pair { first: 0, second: 2 })
  expect not place_thoroughly(edit board, id, 0, may_give_up: true)
  expect board.round_of == [0, 1, none] and board.rounds.size == 2
  expect place_thoroughly(edit board, id, 0)
  expect board.round_of == [0, 1, 2]
}
