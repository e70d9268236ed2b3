test "only the latest placements are remembered, and all are counted" {
  var hints = Hints.new()
  for round in 0..10 { hints.note_placement(round) }
  expect hints.placement_count == 10 and hints.recent_rounds.sorted() == [2, 3, 4, 5, 6, 7, 8, 9]
}

test "a node needs more pairs to be marked in a later block" {
  var hints = Hints.new()
  (round, load) = each((0, 17), (130, 19))
  hints.note_busy(0, round, load - 1)
  hints.note_busy(1, round, load)
  expect hints.busy.run(0, 0, round) == 0 and hints.busy.run(1, 1, round) == 1

  hints.note_free(1, round)
  expect hints.busy.run(1, 1, round) == 0
}
