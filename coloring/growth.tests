import ./board { Pair }

// A triangle with each side listed 20 times, which needs 60 rounds. It begins with 40.
fn rounds_after(growth: Growth, times: Size, rounds_added: Size, pairs_waiting: Size) -> Size {
  var board = Board.new()
  for at in 0..60 {
    _ = board.add_pair(Pair { first: at % 3, second: (at + 1) % 3 })
  }

  growth.add_rounds(edit board, Shortage { pair: 0, times, rounds_added, pairs_waiting })
  board.rounds.size
}

test "a crowded group gets all its rounds at the second shortage, the fourth, and so on" {
  expect [1, 2, 3, 4].map(times => rounds_after(:for_crowding, times, times, 20))
    == [40, 60, 40, 60]
}

test "growth in proportion adds an eighth, but no more rounds than there are waiting pairs" {
  expect [7, 8, 40].map(added => rounds_after(:in_proportion, 1, added, 3)) == [40, 41, 43]
}
