fn order_of(pairs: [(Size, Size)]) -> List<PairId> {
  in_turns(pairs.map(((first, second)) => Pair { first, second }))
}

expect order_of([(5, 6), (1, 2), (2, 3)]) == [0, 1, 2]

test "repeats are spread evenly, whichever way round they're given" {
  expect order_of([(0, 1), (1, 0), (0, 1), (1, 0), (1, 2), (1, 2), (2, 3)]) == [0, 4, 1, 6, 2, 5, 3]
}

// Places 20,000 pairs that share no node, and moves each this many times. Returns their order.
fn order_with(moves_each: Size) -> List<PairId> {
  var board = Board.new(), order = List<PairId>()
  ids = List.filled_by(20_000, at => board.add_pair(Pair { first: 2 * at, second: 2 * at + 1 }))
  var queue = Queue.of(board, ids, patience: 30_000)
  while queue.next(board) is some(id) {
    order.push(id)
    board.place(id, 0)
    for _ in 0..moves_each {
      round = board.lift(id)
      board.place(id, round)
    }
  }

  order
}

test "pairs keep their order for as long as few move" {
  expect order_with(1) == List.filled_by<PairId>(20_000, id => id)
}

test "once many have moved the rest are scattered, and each still comes once" {
  order = order_with(9)
  expect order[..5_000] == order_with(0)[..5_000] and not order.is_sorted()
  expect order.sorted() == order_with(0)
}
