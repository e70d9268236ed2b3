// Schedules lines, rings and grids, whose few rounds are huge, and fails if one takes too long.
// Each should take a second or two, while swapping a long chain for each pair takes minutes.
import ./large { Pairs }
import ./pace { run }

// Each node meets the one that's `step` along, if there is one.
fn along_line(size: Size, step: Size) -> Pairs { List.filled_by(size - step, i => (i, i + step)) }

fn around_ring(size: Size, step: Size) -> Pairs {
  List.filled_by(size, i => (i, (i + step) % size))
}

// All the links down, and then all those across.
fn grid(size: Size, width: Size) -> Pairs {
  along_line(size, width) + along_line(size, 1).filter(pair => pair.1 % width != 0)
}

fn main() {
  run("line", along_line(100_000, 2) + along_line(100_000, 1), 1)
  run("ring", around_ring(100_000, 2) + around_ring(100_000, 1), 1)
  run("grid", grid(500_000, 10), 0)
}
