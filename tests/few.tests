// Lists with repeats take few rounds, and not just no more than Vizing's bound.
import rounds { Schedule }
import ./graphs { repeated }

fn ring(size: Size) -> List<(Int, Int)> { List.filled_by(size, i => (i, (i + 1) % size)) }

// A round has room for ten of the 2,100 pairs.
test "a ring of 21 takes no more rounds for having its repeats together" {
  expect Schedule<Int>.of(repeated(ring(21), 100)).round_count() == 210
}
