test "a run passes the rounds that either node has marked, and stops at a gap" {
  var marks = Marks.new()
  for round in 3..40 { marks.add(round % 2, round) }
  expect marks.run(0, 1, 5) == 35 and marks.run(1, 1, 5) == 1
  expect marks.run(0, 1, 2) == 0 and marks.run(7, 8, 5) == 0
}

test "whole blocks are passed at once, until one of their marks is removed" {
  var marks = Marks.new()
  for round in 0..5_000 { marks.add(0, round) }
  expect marks.run(0, 0, 10) == 4_086
  marks.remove(0, 130)
  expect marks.run(0, 0, 10) == 118 and marks.run(0, 0, 128) == 2
}
